// Facts about the terms in meaning.stet that take an induction.

part of shapes

// Lifting more values and names doesn't disturb the nodes that have been made.
proof fn still_spells(node: Node, expr: Expr, scope: [Text], before: Bindings, after: Bindings) {
  require node_spells(node, expr, scope, before.values, before.names)
  require before.values.is_prefix_of(after.values), before.names.is_prefix_of(after.names)
  claim node_spells(node, expr, scope, after.values, after.names)

  if node is :list(nodes) | :call(_, nodes) and expr is :list(exprs) | :call(_, exprs) {
    prove every at, child in nodes {
      node_spells(child, exprs[at], scope, after.values, after.names)
    } by {
      still_spells(child, exprs[at], scope, before, after)
    }
  }

  if node is :bind(_, inner) and expr is :bind(local, body) {
    still_spells(inner, body, scope + [local], before, after)
  }
}

proof fn slots_count_one_each(nodes: [Node]) {
  require every node in nodes { node is :slot(_) }
  claim every at in 0..=nodes.size { slots_before(nodes, at) == at }
  claim binds_before(nodes, nodes.size) == 0
  decreases nodes.size

  if nodes.size > 0 { slots_count_one_each(nodes[..nodes.size - 1]) }
}

proof fn spelled_in_range(node: Node, expr: Expr, scope: [Text], bindings: Bindings) {
  require node_spells(node, expr, scope, bindings.values, bindings.names)
  claim stays_in_range(node, scope.size, bindings.values.size, bindings.names.size)

  if node is :list(nodes) | :call(_, nodes) and expr is :list(exprs) | :call(_, exprs) {
    prove every at, child in nodes {
      stays_in_range(child, scope.size, bindings.values.size, bindings.names.size)
    } by {
      spelled_in_range(child, exprs[at], scope, bindings)
    }
  }

  if node is :bind(_, inner) and expr is :bind(local, body) {
    spelled_in_range(inner, body, scope + [local], bindings)
  }
}

pub proof fn kept_alike(shape: Shape, a: Expr, b: Expr, path: [Size], marks: [Mark]) {
  require shape.keeps(a, marks), shape.keeps(b, marks)
  claim structural_at(a, path, marks) == structural_at(b, path, marks)

  node_kept_alike(shape.root, a, b, path, marks)
}

proof fn node_kept_alike(node: Node, a: Expr, b: Expr, path: [Size], marks: [Mark]) {
  require node_keeps(node, a, marks), node_keeps(node, b, marks)
  claim structural_at(a, path, marks) == structural_at(b, path, marks)
  decreases path.size

  step = path.first() else return
  match (node, a, b) {
    (:slot(_), _, _) => {
      // Both expressions are constants here, so the path reaches nothing structural in either.
      constant_has_no_structure(a, path, marks)

      // The same holds for b.
      constant_has_no_structure(b, path, marks)
    }
    (:list(nodes), :list(xs), :list(ys)) if step < nodes.size => {
      node_kept_alike(nodes[step], xs[step], ys[step], path[1..], marks)
    }
    (:call(operator, nodes), :call(_, xs), :call(_, ys)) if step < nodes.size => {
      if not is_marked(operator, step, marks) {
        node_kept_alike(nodes[step], xs[step], ys[step], path[1..], marks)
      }
    }
    (:bind(_, inner), :bind(_, x), :bind(_, y)) => node_kept_alike(inner, x, y, path[1..], marks)
    else => {}
  }
}

proof fn constant_has_no_structure(expr: Expr, path: [Size], marks: [Mark]) {
  require is_constant(expr)
  claim structural_at(expr, path, marks) is none
  decreases path.size

  if path.first() is some(step) and expr is :list(items) and step < items.size {
    constant_has_no_structure(items[step], path[1..], marks)
  }
}

// A group's template asks of an expression just what its report says.
pub proof fn template_follows_report(workload: Workload, group: Group, extracted: Extracted) {
  require workload.is_reported_by(group)
  require extracted.bindings.values.size == extracted.shape.slots.size
  claim group.template.admits(extracted) == group.is_matched_by(extracted)

  if extracted.shape != group.shape { return }
  pattern = group.template.pattern
  rows = rows_of(group.shape, workload.added)
  constants_follow(pattern, rows, group.constant_slots, extracted.bindings.values)
  equal_sets_follow(pattern, rows, group.equal_slots, extracted.bindings.values)
}

proof fn constants_follow(
  pattern: Pattern,
  rows: [List<Expr>],
  constants: [ConstantSlot],
  row: [Expr],
) {
  require pattern.describes(rows), row.size == pattern.sources.size
  require are_the_constants(constants, row.size, rows)
  claim (every constant in constants { row.get(constant.slot) == constant.value })
    == every slot, source in pattern.sources {
      if source is :constant(value) { row[slot] == value }
    }
}

proof fn equal_sets_follow(pattern: Pattern, rows: [List<Expr>], sets: [List<Size>], row: [Expr]) {
  require pattern.describes(rows), row.size == pattern.sources.size
  require are_the_equal_sets(sets, row.size, rows)
  claim (every slots in sets {
    every i in slots {
      every j in slots { row.get(i) == row.get(j) }
    }
  })
    == every i in 0..row.size {
      every j in 0..row.size {
        if pattern.sources[i] == pattern.sources[j] { row[i] == row[j] }
      }
    }

  prove every slots in sets {
    every slot in 0..row.size {
      slots.has(slot) == (pattern.sources[slots[0]] == pattern.sources[slot])
    }
  }

  prove every i in 0..row.size {
    every j in 0..row.size {
      if i != j and pattern.sources[i] == pattern.sources[j] {
        any slots in sets { slots.has(i) and slots.has(j) }
      }
    }
  }
}
