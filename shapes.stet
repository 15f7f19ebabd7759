// Lifts the literals out of expression trees so that similar ones share a shape, and learns from a
// workload which positions really vary.

pub module

// Every index and sum is proved to be safe, apart from a group's count.
must only panic explicitly

part expr, depth, marks, shape, repeat, fill, workload, variety, template, notation

// The terms that the promises are written in. Start from proved.stet.
part meaning, alike, truth

// The terms for a shape's insides. One that serves only a loop or the printer is beside that code.
part spelling, standard

// The lemmas.
part proofs/places, proofs/values, proofs/structure, proofs/sharing, proofs/one_way, proofs/reports

import json
import ./pattern { Pattern, Source, are_always_equal, are_slots_in_order, never_varies }
import ./scope { Level, Scope, refers_to }
