// Proves that expressions of one shape are the same at each structural position.

part of shapes

pub proof fn kept_alike(
  a: Expr,
  of_a: Extracted,
  b: Expr,
  of_b: Extracted,
  path: [Size],
  marks: [Mark],
) {
  require of_a.is_from(a, marks), of_b.is_from(b, marks), of_a.shape == of_b.shape
  claim structural_at(a, path, marks) == structural_at(b, path, marks)

  node_kept_alike(of_a.shape.root, top(a, marks), top(b, marks), path)
}

proof fn node_kept_alike(node: Node, a: Place, b: Place, path: [Size]) {
  require a.fills(node), b.fills(node), a.stands_as(b)
  claim structural_in(a.expr, path, a.marks, a.marking)
    == structural_in(b.expr, path, b.marks, b.marking)
  decreases path.size

  if a.marking.is_structural { return }
  step = path.first() else return
  match node {
    :slot(:name) => {}
    :slot(_) => {
      // Both expressions are literal values here, so the path reaches nothing structural in either.
      literal_value_has_no_structure(a.expr, path, a.marks, a.marking)

      // The same holds for b.
      literal_value_has_no_structure(b.expr, path, b.marks, b.marking)
    }
    :repeat(item) if a.expr is :list(xs) and b.expr is :list(ys) => {
      node_kept_alike(
        item,
        a.child(min(step, xs.size - 1)),
        b.child(min(step, ys.size - 1)),
        path[1..],
      )
    }
    :list(nodes) => {
      at = min(step, nodes.size - 1)
      node_kept_alike(nodes[at], a.child(at), b.child(at), path[1..])
    }
    :call(_, nodes) if step < nodes.size => {
      node_kept_alike(nodes[step], a.child(step), b.child(step), path[1..])
    }
    :bind(_, inner) => node_kept_alike(inner, a.child(0), b.child(0), path[1..])
    else => {}
  }
}

proof fn literal_value_has_no_structure(expr: Expr, path: [Size], marks: [Mark], marking: Marking) {
  require is_literal_value(expr), not marking.is_structural
  claim structural_in(expr, path, marks, marking) is none
  decreases path.size

  if path.first() is some(step) and expr is :list(items) and items.size > 0 {
    literal_value_has_no_structure(
      items[min(step, items.size - 1)],
      path[1..],
      marks,
      inner_marking(marking),
    )
  }
}
