// Facts about the terms in meaning.stet that take an induction.

part of shapes

// Lifting more values and names doesn't disturb the nodes that have been made.
proof fn still_spells(node: Node, expr: Expr, scope: [Text], before: Bindings, after: Bindings) {
  require node_spells(node, expr, scope, before.values, before.names)
  require before.values.is_prefix_of(after.values), before.names.is_prefix_of(after.names)
  claim node_spells(node, expr, scope, after.values, after.names)

  if node is :list(nodes) | :call(_, nodes) and expr is :list(exprs) | :call(_, exprs) {
    prove every at, child in nodes {
      node_spells(child, exprs[at], scope, after.values, after.names)
    } by {
      still_spells(child, exprs[at], scope, before, after)
    }
  }

  if node is :bind(_, inner) and expr is :bind(local, body) {
    still_spells(inner, body, scope + [local], before, after)
  }
}

pub proof fn kept_alike(shape: Shape, a: Expr, b: Expr, path: [Size], marks: [Mark]) {
  require shape.keeps(a, marks), shape.keeps(b, marks)
  claim structural_at(a, path, marks) == structural_at(b, path, marks)

  node_kept_alike(shape.root, a, b, path, marks)
}

proof fn node_kept_alike(node: Node, a: Expr, b: Expr, path: [Size], marks: [Mark]) {
  require node_keeps(node, a, marks), node_keeps(node, b, marks)
  claim structural_at(a, path, marks) == structural_at(b, path, marks)
  decreases path.size

  step = path.first() else return
  match (node, a, b) {
    (:slot(_), _, _) => {
      // Both expressions are constants here, so the path reaches nothing structural in either.
      constant_has_no_structure(a, path, marks)

      // The same holds for b.
      constant_has_no_structure(b, path, marks)
    }
    (:list(nodes), :list(xs), :list(ys)) if step < nodes.size => {
      node_kept_alike(nodes[step], xs[step], ys[step], path[1..], marks)
    }
    (:call(operator, nodes), :call(_, xs), :call(_, ys)) if step < nodes.size => {
      if not is_marked(operator, step, marks) {
        node_kept_alike(nodes[step], xs[step], ys[step], path[1..], marks)
      }
    }
    (:bind(_, inner), :bind(_, x), :bind(_, y)) => node_kept_alike(inner, x, y, path[1..], marks)
    else => {}
  }
}

proof fn constant_has_no_structure(expr: Expr, path: [Size], marks: [Mark]) {
  require is_constant(expr)
  claim structural_at(expr, path, marks) is none
  decreases path.size

  if path.first() is some(step) and expr is :list(items) and step < items.size {
    constant_has_no_structure(items[step], path[1..], marks)
  }
}

// Expressions that fill the same standard shape are alike.
pub proof fn one_shape_means_alike(
  a: Expr,
  of_a: Extracted,
  b: Expr,
  of_b: Extracted,
  marks: [Mark],
) {
  require of_a.is_from(a, marks), of_b.is_from(b, marks), of_a.shape == of_b.shape
  claim are_alike(a, b, marks)

  one_node_means_alike(
    of_a.shape.root,
    of_a.shape.slots,
    Filled { expr: a, scope: [], bindings: of_a.bindings },
    Filled { expr: b, scope: [], bindings: of_b.bindings },
    marks,
  )
}

// An expression, the names of the binds around it, and the bindings of the whole that it's part of.
spec data Filled { expr: Expr, scope: List<Text>, bindings: Bindings }

spec fn fills(filled: Filled, node: Node, slots: [SlotType]) -> Bool {
  have_types(filled.bindings.values, slots)
    and node_spells(node, filled.expr, filled.scope, filled.bindings.values, filled.bindings.names)
}

proof fn only_slots_are_constant(node: Node, slots: [SlotType], filled: Filled, marks: [Mark]) {
  require fills(filled, node, slots), follows_marks(node, marks)
  claim is_constant(filled.expr) == (node is :slot(_))

  if node is :list(nodes) and filled.expr is :list(items) {
    prove every at, child in nodes { is_constant(items[at]) == (child is :slot(_)) } by {
      only_slots_are_constant(child, slots, Filled { ..filled, expr: items[at] }, marks)
    }
  }
}

proof fn one_node_means_alike(node: Node, slots: [SlotType], a: Filled, b: Filled, marks: [Mark]) {
  require fills(a, node, slots), fills(b, node, slots), follows_marks(node, marks)
  claim alike_in(a.expr, a.scope, b.expr, b.scope, marks)

  only_slots_are_constant(node, slots, a, marks)
  only_slots_are_constant(node, slots, b, marks)
  match (node, a.expr, b.expr) {
    (:list(nodes), :list(xs), :list(ys)) => {
      prove every at, child in nodes { alike_in(xs[at], a.scope, ys[at], b.scope, marks) } by {
        one_node_means_alike(
          child,
          slots,
          Filled { ..a, expr: xs[at] },
          Filled { ..b, expr: ys[at] },
          marks,
        )
      }
    }
    (:call(operator, nodes), :call(_, xs), :call(_, ys)) => {
      prove every at, child in nodes {
        if not is_marked(operator, at, marks) { alike_in(xs[at], a.scope, ys[at], b.scope, marks) }
      } by {
        one_node_means_alike(
          child,
          slots,
          Filled { ..a, expr: xs[at] },
          Filled { ..b, expr: ys[at] },
          marks,
        )
      }

      prove every at, child in nodes {
        if is_marked(operator, at, marks) {
          xs[at] == ys[at] and means_the_same_in(xs[at], a.scope, b.scope)
        }
      }
    }
    (:bind(_, inner), :bind(x, left), :bind(y, right)) => {
      one_node_means_alike(
        inner,
        slots,
        Filled { ..a, expr: left, scope: a.scope + [x] },
        Filled { ..b, expr: right, scope: b.scope + [y] },
        marks,
      )
    }
    else => {}
  }
}
