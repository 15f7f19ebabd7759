// Facts about the terms in meaning.stet that take an induction.

part of shapes

// Lifting more values and names doesn't disturb the nodes that have been made.
proof fn still_spells(node: Node, expr: Expr, scope: [Text], before: Bindings, after: Bindings) {
  require node_spells(node, expr, scope, before.values, before.names)
  require before.values.is_prefix_of(after.values), before.names.is_prefix_of(after.names)
  claim node_spells(node, expr, scope, after.values, after.names)

  if node is :list(nodes) | :call(_, nodes) and expr is :list(exprs) | :call(_, exprs) {
    prove every at, child in nodes {
      node_spells(child, exprs[at], scope, after.values, after.names)
    } by {
      still_spells(child, exprs[at], scope, before, after)
    }
  }

  if node is :bind(_, inner) and expr is :bind(local, body) {
    still_spells(inner, body, scope + [local], before, after)
  }
}
