// Proves that a group's template asks of an expression just what the group's report says.

part of shapes

pub proof fn template_follows_report(workload: Workload, group: Group, extracted: Extracted) {
  require workload.is_reported_by(group)
  require extracted.bindings.values.size == extracted.shape.slots.size
  claim group.template.admits(extracted) == group.is_matched_by(extracted)

  if extracted.shape != group.shape { return }
  pattern = group.template.pattern
  rows = rows_of(group.shape, workload.added)
  constants_follow(pattern, rows, group.constant_slots, extracted.bindings.values)
  equal_sets_follow(pattern, rows, group.equal_slots, extracted.bindings.values)
}

proof fn constants_follow(
  pattern: Pattern,
  rows: [List<Expr>],
  constants: [ConstantSlot],
  row: [Expr],
) {
  require pattern.describes(rows), row.size == pattern.sources.size
  require are_the_constants(constants, row.size, rows)
  claim (every constant in constants { row.get(constant.slot) == constant.value })
    == every slot, source in pattern.sources {
      if source is :constant(value) { row[slot] == value }
    }
}

proof fn equal_sets_follow(pattern: Pattern, rows: [List<Expr>], sets: [List<Size>], row: [Expr]) {
  require pattern.describes(rows), row.size == pattern.sources.size
  require are_the_equal_sets(sets, row.size, rows)
  claim (every slots in sets {
    every i in slots {
      every j in slots { row.get(i) == row.get(j) }
    }
  })
    == every i in 0..row.size {
      every j in 0..row.size {
        if pattern.sources[i] == pattern.sources[j] { row[i] == row[j] }
      }
    }

  prove every slots in sets {
    every slot in 0..row.size {
      slots.has(slot) == (pattern.sources[slots[0]] == pattern.sources[slot])
    }
  }

  prove every i in 0..row.size {
    every j in 0..row.size {
      if i != j and pattern.sources[i] == pattern.sources[j] {
        any slots in sets { slots.has(i) and slots.has(j) }
      }
    }
  }
}
