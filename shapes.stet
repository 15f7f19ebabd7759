// Lifts the literals out of expression trees so that similar ones share a shape, and learns from a
// workload which positions really vary.

pub module

part expr, marks, shape, fill, workload, template, notation, meaning, alike, standard, lemmas

import json
import ./pattern { Pattern }
