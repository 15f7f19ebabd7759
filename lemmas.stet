// Facts about the terms in meaning.stet that take an induction.

part of shapes

// A node's values can be moved to another list, and more names can be lifted.
proof fn still_holds(
  node: Node,
  expr: Expr,
  values: [Expr],
  first: Int,
  names: [Text],
  moved: [Expr],
  moved_first: Int,
  more_names: [Text],
) {
  require holds(node, expr, values, first, names), names.is_prefix_of(more_names)
  require 0 <= first, first + slots_in(node) <= values.size
  require 0 <= moved_first, moved_first + slots_in(node) <= moved.size
  require every slot in first..first + slots_in(node) {
    values[slot] == moved[slot - first + moved_first]
  }

  claim holds(node, expr, moved, moved_first, more_names)

  if node is :list(nodes) | :call(_, nodes) and expr is :list(exprs) | :call(_, exprs) {
    prove every at, child in nodes {
      holds(child, exprs[at], moved, moved_first + slots_before(nodes, at), more_names)
    } by {
      skip = slots_before(nodes, at)
      still_holds(
        child,
        exprs[at],
        values,
        first + skip,
        names,
        moved,
        moved_first + skip,
        more_names,
      )
    }
  }

  if node is :bind(_, inner) and expr is :bind(_, body) {
    still_holds(inner, body, values, first, names, moved, moved_first, more_names)
  }
}

// Lifting more values and names doesn't disturb the nodes that have been made.
proof fn each_still_holds(
  nodes: [Node],
  exprs: [Expr],
  first: Int,
  before: Bindings,
  after: Bindings,
) {
  require each_holds(nodes, exprs, before.values, first, before.names)
  require 0 <= first, first + slots_before(nodes, nodes.size) == before.values.size
  require before.values.is_prefix_of(after.values), before.names.is_prefix_of(after.names)
  claim each_holds(nodes, exprs, after.values, first, after.names)

  prove every at, node in nodes {
    holds(node, exprs[at], after.values, first + slots_before(nodes, at), after.names)
  } by {
    own = first + slots_before(nodes, at)
    still_holds(node, exprs[at], before.values, own, before.names, after.values, own, after.names)
  }
}

proof fn slots_count_one_each(nodes: [Node]) {
  require every node in nodes { node is :slot(_) }
  claim every at in 0..=nodes.size { slots_before(nodes, at) == at }
  claim binds_before(nodes, nodes.size) == 0
  decreases nodes.size

  if nodes.size > 0 { slots_count_one_each(nodes[..nodes.size - 1]) }
}

proof fn spelled_in_range(
  node: Node,
  expr: Expr,
  scope: [Text],
  values: [Expr],
  first: Int,
  names: [Text],
) {
  require has_shape(node, expr, scope), holds(node, expr, values, first, names)
  claim stays_in_range(node, scope.size, names.size) and accepts(node, values, first)

  if node is :list(nodes) | :call(_, nodes) and expr is :list(exprs) | :call(_, exprs) {
    prove every at, child in nodes {
      stays_in_range(child, scope.size, names.size)
        and accepts(child, values, first + slots_before(nodes, at))
    } by {
      spelled_in_range(child, exprs[at], scope, values, first + slots_before(nodes, at), names)
    }
  }

  if node is :bind(_, inner) and expr is :bind(local, body) {
    spelled_in_range(inner, body, scope + [local], values, first, names)
  }
}

proof fn typed_values_are_accepted(node: Node, slots: [SlotType], values: [Expr], first: Int) {
  require has_slots(node, slots, first), have_types(values, slots)
  claim accepts(node, values, first)

  match node {
    :list(nodes) | :call(_, nodes) => {
      prove every at, child in nodes {
        accepts(child, values, first + slots_before(nodes, at))
      } by {
        typed_values_are_accepted(child, slots, values, first + slots_before(nodes, at))
      }
    }
    :bind(_, inner) => typed_values_are_accepted(inner, slots, values, first)
    else => {}
  }
}

proof fn accepted_values_are_typed(node: Node, slots: [SlotType], values: [Expr]) {
  require has_slots(node, slots, 0), accepts(node, values, 0)
  require slots.size == slots_in(node), values.size == slots.size
  claim have_types(values, slots)

  prove every slot, value in values { has_type(value, slots[slot]) } by {
    accepted_value_is_typed(node, slots, values, 0, slot)
  }
}

proof fn accepted_value_is_typed(
  node: Node,
  slots: [SlotType],
  values: [Expr],
  first: Int,
  slot: Int,
) {
  require has_slots(node, slots, first), accepts(node, values, first)
  require first <= slot < first + slots_in(node)
  claim 0 <= slot < slots.size and slot < values.size and has_type(values[slot], slots[slot])

  match node {
    :list(nodes) | :call(_, nodes) => {
      at = child_with_slot(nodes, slot - first)
      accepted_value_is_typed(nodes[at], slots, values, first + slots_before(nodes, at), slot)
    }
    :bind(_, inner) => accepted_value_is_typed(inner, slots, values, first, slot)
    else => {}
  }
}

pub proof fn kept_alike(shape: Shape, a: Expr, b: Expr, path: [Size], marks: [Mark]) {
  require shape.keeps(a, marks), shape.keeps(b, marks)
  claim structural_at(a, path, marks) == structural_at(b, path, marks)

  node_kept_alike(shape.root, top(a, marks), top(b, marks), path, marks)
}

proof fn node_kept_alike(node: Node, a: Place, b: Place, path: [Size], marks: [Mark]) {
  require a.fills(node), b.fills(node), a.stands_as(b), a.marks == marks
  claim structural_at(a.expr, path, marks) == structural_at(b.expr, path, marks)
  decreases path.size

  step = path.first() else return
  match node {
    :slot(_) => {
      // Both expressions are constants here, so the path reaches nothing structural in either.
      constant_has_no_structure(a.expr, path, marks)

      // The same holds for b.
      constant_has_no_structure(b.expr, path, marks)
    }
    :list(nodes) if step < nodes.size => {
      node_kept_alike(nodes[step], a.child(step), b.child(step), path[1..], marks)
    }
    :call(operator, nodes) if step < nodes.size and not is_marked(operator, step, marks) => {
      node_kept_alike(nodes[step], a.child(step), b.child(step), path[1..], marks)
    }
    :bind(_, inner) => node_kept_alike(inner, a.child(0), b.child(0), path[1..], marks)
    else => {}
  }
}

proof fn constant_has_no_structure(expr: Expr, path: [Size], marks: [Mark]) {
  require is_constant(expr)
  claim structural_at(expr, path, marks) is none
  decreases path.size

  if path.first() is some(step) and expr is :list(items) and step < items.size {
    constant_has_no_structure(items[step], path[1..], marks)
  }
}

// A group's template asks of an expression just what its report says.
pub proof fn template_follows_report(workload: Workload, group: Group, extracted: Extracted) {
  require workload.is_reported_by(group)
  require extracted.bindings.values.size == extracted.shape.slots.size
  claim group.template.admits(extracted) == group.is_matched_by(extracted)

  if extracted.shape != group.shape { return }
  pattern = group.template.pattern
  rows = rows_of(group.shape, workload.added)
  constants_follow(pattern, rows, group.constant_slots, extracted.bindings.values)
  equal_sets_follow(pattern, rows, group.equal_slots, extracted.bindings.values)
}

proof fn constants_follow(
  pattern: Pattern,
  rows: [List<Expr>],
  constants: [ConstantSlot],
  row: [Expr],
) {
  require pattern.describes(rows), row.size == pattern.sources.size
  require are_the_constants(constants, row.size, rows)
  claim (every constant in constants { row.get(constant.slot) == constant.value })
    == every slot, source in pattern.sources {
      if source is :constant(value) { row[slot] == value }
    }
}

proof fn equal_sets_follow(pattern: Pattern, rows: [List<Expr>], sets: [List<Size>], row: [Expr]) {
  require pattern.describes(rows), row.size == pattern.sources.size
  require are_the_equal_sets(sets, row.size, rows)
  claim (every slots in sets {
    every i in slots {
      every j in slots { row.get(i) == row.get(j) }
    }
  })
    == every i in 0..row.size {
      every j in 0..row.size {
        if pattern.sources[i] == pattern.sources[j] { row[i] == row[j] }
      }
    }

  prove every slots in sets {
    every slot in 0..row.size {
      slots.has(slot) == (pattern.sources[slots[0]] == pattern.sources[slot])
    }
  }

  prove every i in 0..row.size {
    every j in 0..row.size {
      if i != j and pattern.sources[i] == pattern.sources[j] {
        any slots in sets { slots.has(i) and slots.has(j) }
      }
    }
  }
}
