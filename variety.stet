// Keeps track of what the any-type and repeat marks leave out of a shape: the types that a group's
// `any` slots have held, and the lengths of its repeats.

part of shapes

// The most common type comes first, and ties are in the order that they were first seen.
pub data AnySlot { slot: Size, types: List<TypeCount> }

// How many expressions had a value of this type, which is the one that `slot_type` gives.
pub data TypeCount { slot_type: SlotType, count: Int }

// The fewest and the most items that a repeat has had.
pub data RepeatSlot { slot: Size, fewest: Size, most: Size }

type Variety { any_slots: List<TypeTally> = [], repeats: List<RepeatSlot> = [] }

// The counts are in the order that their types were first seen.
type TypeTally { slot: Size, counts: Map<SlotType, Int> }

fn Variety.new(slots: [SlotType], row: [Expr]) -> Variety {
  proved require have_types(row, slots)
  claim result.describes(slots, [row])

  var variety = Variety {}
  for slot, value in row {
    if slots[slot] is :any {
      variety.any_slots.push(TypeTally { slot, counts: Map.of_pairs([(constant_type(value), 1)]) })
    } else if slots[slot] is :repeat(_) {
      length = items_of(value).size
      variety.repeats.push(RepeatSlot { slot, fewest: length, most: length })
    }
  }

  variety
}

fn Variety.add(edit self, row: [Expr]) {
  for edit tally in @any_slots {
    tally.counts.get_or_insert(constant_type(row[tally.slot]), 0) += 1
  }

  for edit repeat in @repeats {
    length = items_of(row[repeat.slot]).size
    repeat.fewest = min(repeat.fewest, length)
    repeat.most = max(repeat.most, length)
  }
}

fn TypeTally.report(self) -> AnySlot {
  var types = @counts.map((seen, count) => TypeCount { slot_type: seen, count })
  types.sort_by(seen => -seen.count)
  AnySlot { slot: @slot, types }
}
