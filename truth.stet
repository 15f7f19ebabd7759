// What a true and complete report says. This is only for claims.

part of shapes

// Whether a group's count and slots are right, given what was extracted from every expression.
pub spec fn Group.is_true_of(self, added: [Extracted]) -> Bool {
  rows = rows_of(@shape, added)
  @count == rows.size
    and rows.size > 0
    and are_the_constants(@constant_slots, @shape.slots.size, rows)
    and are_the_equal_sets(@equal_slots, @shape.slots.size, rows)
    and are_the_any_slots(@any_slots, @shape.slots, rows)
    and are_the_repeats(@repeats, @shape.slots, rows)
}

// The values of each expression that has this shape, in the order that they were added.
pub spec fn rows_of(shape: Shape, added: [Extracted]) -> [List<Expr>] {
  added.filter(each => each.shape == shape).map(each => each.bindings.values)
}

// Each listed slot has its value in every row, each slot that never varies is listed, and they're
// in order.
spec fn are_the_constants(constants: [ConstantSlot], width: Int, rows: [List<Expr>]) -> Bool {
  (every constant in constants {
    constant.slot < width and every row in rows { row.get(constant.slot) == constant.value }
  })
    and (every slot in 0..width {
      if never_varies(slot, rows) {
        any constant in constants { constant.slot == slot }
      }
    })
    and every at in 1..constants.size { constants[at - 1].slot < constants[at].slot }
}

// Each set has all the slots that always equal its first, and no others. Any two slots that are
// always equal are in a set, and the sets are in order, so that none is repeated.
spec fn are_the_equal_sets(sets: [List<Size>], width: Int, rows: [List<Expr>]) -> Bool {
  (every slots in sets {
    slots.size > 1
      and are_slots_in_order(slots, width)
      and every slot in 0..width { slots.has(slot) == are_always_equal(slots[0], slot, rows) }
  })
    and (every i in 0..width {
      every j in 0..width {
        if i != j and are_always_equal(i, j, rows) {
          any slots in sets { slots.has(i) }
        }
      }
    })
    and every at in 1..sets.size { sets[at - 1][0] < sets[at][0] }
}

// Each slot of any type is listed once, in order, with the types that it has held.
spec fn are_the_any_slots(listed: [AnySlot], slots: [SlotType], rows: [List<Expr>]) -> Bool {
  listed.map(each => each.slot) == any_slots_in(slots)
    and every each in listed { are_the_types(each.types, each.slot, rows) }
}

spec fn any_slots_in(slots: [SlotType]) -> [Int] {
  range_list(0, slots.size).filter(slot => slots.get(slot) is some(:any))
}

// The most common type comes first, and ties go by which was seen first. None is listed twice.
spec fn are_the_types(types: [TypeCount], slot: Int, rows: [List<Expr>]) -> Bool {
  (every seen in types { is_count_of(seen.slot_type, seen.count, slot, rows) })
    and (every row in rows {
      any seen in types { has_type_at(row, slot, seen.slot_type) }
    })
    and every i, first in types {
      every j, second in types {
        if i < j {
          first.count > second.count
            or (first.count == second.count
              and first_row_with(first.slot_type, slot, rows)
                < first_row_with(second.slot_type, slot, rows))
        }
      }
    }
}

spec fn is_count_of(seen: SlotType, count: Int, slot: Int, rows: [List<Expr>]) -> Bool {
  is_plain(seen) and count > 0 and count == rows.count(row => has_type_at(row, slot, seen))
}

spec fn first_row_with(seen: SlotType, slot: Int, rows: [List<Expr>]) -> Int {
  rows.find_where(row => has_type_at(row, slot, seen)) else rows.size
}

spec fn has_type_at(row: [Expr], slot: Int, seen: SlotType) -> Bool {
  row.get(slot) is some(value) and has_type(value, seen)
}

// Each repeat is listed once, in order, with the fewest and the most items that it has had.
spec fn are_the_repeats(listed: [RepeatSlot], slots: [SlotType], rows: [List<Expr>]) -> Bool {
  listed.map(each => each.slot) == repeats_in(slots) and every each in listed { each.spans(rows) }
}

spec fn repeats_in(slots: [SlotType]) -> [Int] {
  range_list(0, slots.size).filter(slot => slots.get(slot) is some(:repeat(_)))
}

spec fn RepeatSlot.spans(self, rows: [List<Expr>]) -> Bool {
  (every row in rows { @fewest <= length_at(row, @slot) <= @most })
    and (any row in rows { length_at(row, @slot) == @fewest })
    and any row in rows { length_at(row, @slot) == @most }
}

spec fn length_at(row: [Expr], slot: Int) -> Int {
  if row.get(slot) is some(:list(entries)) { entries.size } else { 0 }
}

// Whether an expression has the group's shape, its constants, and equal values in its equal slots.
pub spec fn Group.is_matched_by(self, extracted: Extracted) -> Bool {
  values = extracted.bindings.values
  extracted.shape == @shape
    and (every constant in @constant_slots { values.get(constant.slot) == constant.value })
    and every slots in @equal_slots {
      every i in slots {
        every j in slots { values.get(i) == values.get(j) }
      }
    }
}

// The largest group comes first, and ties go by id. No group can be listed twice.
pub spec fn are_in_order(groups: [Group]) -> Bool {
  every i, first in groups {
    every j, second in groups {
      if i < j {
        first.count > second.count or (first.count == second.count and first.id < second.id)
      }
    }
  }
}

// Whether this is a true report on the workload's group of that id.
pub spec fn Workload.is_reported_by(self, group: Group) -> Bool {
  group.id < @tallies.size
    and @tallies.key_at(group.id) == group.shape
    and group.is_true_of(@added)
    and group.template.shape == group.shape
    and group.template.marks == @marks
    and group.template.pattern.describes(rows_of(group.shape, @added))
}

// Whether the expression has been added, and the group with this id has its shape.
pub spec fn Workload.covers(self, id: Size, extracted: Extracted) -> Bool {
  id < @tallies.size and @tallies.key_at(id) == extracted.shape and @added.has(extracted)
}
