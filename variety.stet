// Keeps track of what the any-type and repeat marks leave out of a shape: the types that a group's
// `any` slots have held, and the lengths of its repeats.

part of shapes

// The most common type comes first, and ties are in the order that they were first seen.
pub data AnySlot { slot: Size, types: List<TypeCount> }

// How many expressions had a value of this type, which is the one that `slot_type` gives.
pub data TypeCount { slot_type: SlotType, count: Int }

// The fewest and the most items that a repeat has had.
pub data RepeatSlot { slot: Size, fewest: Size, most: Size }

type Variety { any_slots: List<TypeTally> = [], repeats: List<RepeatSlot> = [] }

// The counts are in the order that their types were first seen.
type TypeTally { slot: Size, counts: Map<SlotType, Int> }

spec fn Variety.describes(self, slots: [SlotType], rows: [List<Expr>]) -> Bool {
  @any_slots.map(tally => tally.slot) == any_slots_in(slots)
    and (every tally in @any_slots { tally.describes(rows) })
    and are_the_repeats(@repeats, slots, rows)
}

// What `are_the_types` asks of a report, but with the types in the order that they were first seen.
spec fn TypeTally.describes(self, rows: [List<Expr>]) -> Bool {
  (every seen, count in @counts { is_count_of(seen, count, @slot, rows) })
    and (every row in rows {
      any seen, _ in @counts { has_type_at(row, @slot, seen) }
    })
    and every i in 0..@counts.size {
      every j in i + 1..@counts.size {
        first_row_with(@counts.key_at(i), @slot, rows)
          < first_row_with(@counts.key_at(j), @slot, rows)
      }
    }
}

fn Variety.new(slots: [SlotType], row: [Expr]) -> Variety {
  proved require have_types(row, slots)
  claim result.describes(slots, [row])

  var variety = Variety {}
  for slot, value in row {
    if slots[slot] is :any {
      variety.any_slots.push(TypeTally {
        slot,
        counts: Map.of_pairs([(literal_value_type(value), 1)]),
      })
    } else if slots[slot] is :repeat(_) {
      length = items_of(value).size
      variety.repeats.push(RepeatSlot { slot, fewest: length, most: length })
    }
  }

  variety
}

fn Variety.add(
  edit self,
  row: [Expr],
  slots: ProofOnly<List<SlotType>>,
  rows: ProofOnly<List<List<Expr>>>,
) {
  proved require @describes(slots, rows), have_types(row, slots)
  claim @describes(slots, rows + [row])

  for edit tally in @any_slots { tally.add(row, rows) }
  for edit repeat in @repeats { repeat.add(row, rows) }
}

fn TypeTally.add(edit self, row: [Expr], rows: ProofOnly<List<List<Expr>>>) {
  proved require @describes(rows), has_type_at(row, @slot, :any)
  claim @slot == old @slot and @describes(rows + [row])

  @counts.get_or_insert(literal_value_type(row[@slot]), 0) += 1
}

fn RepeatSlot.add(edit self, row: [Expr], rows: ProofOnly<List<List<Expr>>>) {
  proved require @spans(rows), row.get(@slot) is some(:list(_))
  claim @slot == old @slot and @spans(rows + [row])

  length = items_of(row[@slot]).size
  @fewest = min(@fewest, length)
  @most = max(@most, length)
}

fn TypeTally.report(self, rows: ProofOnly<List<List<Expr>>>) -> AnySlot {
  proved require @describes(rows)
  claim result.slot == @slot and are_the_types(result.types, @slot, rows)

  var types = @counts.map((seen, count) => TypeCount { slot_type: seen, count })
  types.sort_by(seen => -seen.count)
  AnySlot { slot: @slot, types }
}
