// Proves that expressions share a shape just if they're alike, and that they stay alike when
// any-type, repeat and name marks are added.

part of shapes

proof fn only_slots_are_literal(node: Node, place: Place) {
  require place.fills(node), not place.marking.is_structural
  claim is_literal_value(place.expr) == (node is :slot(slot) and slot is not :name)

  if node is :list(nodes) and place.expr is :list(items) {
    prove every at, child in nodes { is_literal_value(items[at]) == (child is :slot(_)) } by {
      only_slots_are_literal(child, place.child(at))
    }
  }

  if node is :repeat(item) { only_slots_are_literal(item, place.child(0)) }
}

proof fn binds_are_counted(node: Node, place: Place) {
  require place.fills(node), not place.marking.is_structural
  claim binds_a_name(place.expr, place.marks) == (binds_in(node) > 0)

  match (node, place.expr) {
    (:slot(_), :literal(_) | :list(_)) => literal_value_binds_nothing(place.expr, place.marks)
    (:repeat(item), :list(items)) => {
      prove every at, each in items { not binds_a_name(each, place.marks) } by {
        binds_are_counted(item, place.child(at))
      }
    }
    (:list(nodes) | :call(_, nodes), :list(exprs) | :call(_, exprs)) => {
      prove every at, child in nodes {
        if child is not :structural(_, _) {
          binds_a_name(exprs[at], place.marks) == (binds_in(child) > 0)
        }
      } by {
        binds_are_counted(child, place.child(at))
      }
    }
    else => {}
  }
}

proof fn literal_value_binds_nothing(expr: Expr, marks: [Mark]) {
  require is_literal_value(expr)
  claim not binds_a_name(expr, marks)
}

// Expressions that fill the same standard shape are alike.
pub proof fn one_shape_means_alike(
  a: Expr,
  of_a: Extracted,
  b: Expr,
  of_b: Extracted,
  marks: [Mark],
) {
  require of_a.is_from(a, marks), of_b.is_from(b, marks), of_a.shape == of_b.shape
  claim are_alike(a, b, marks)

  one_node_means_alike(of_a.shape.root, top(a, marks), top(b, marks))
}

proof fn one_node_means_alike(node: Node, a: Place, b: Place) {
  require a.fills(node), b.fills(node), a.stands_as(b)
  claim a.is_like(b)

  if a.marking.is_structural { return }

  // a is a literal value just if the node is a slot, and not one for a name.
  only_slots_are_literal(node, a)

  // The same holds for b, so either both are literal values or neither is.
  only_slots_are_literal(node, b)
  match node {
    :list(nodes) | :call(_, nodes) => {
      prove every at, child in nodes { a.child(at).is_like(b.child(at)) } by {
        one_node_means_alike(child, a.child(at), b.child(at))
      }
    }
    :repeat(item) if a.expr is :list(xs) and b.expr is :list(ys) => {
      binds_are_counted(node, a)
      prove every i, x in xs {
        every j, y in ys {
          alike_in(x, a.scope, y, b.scope, a.marks, inner_marking(a.marking))
        }
      } by {
        one_node_means_alike(item, a.child(i), b.child(j))
      }
    }
    :bind(_, inner) => one_node_means_alike(inner, a.child(0), b.child(0))
    else => {}
  }
}

// Expressions that are alike can't fill two different standard shapes.
pub proof fn alike_means_one_shape(
  a: Expr,
  of_a: Extracted,
  b: Expr,
  of_b: Extracted,
  marks: [Mark],
) {
  require of_a.is_from(a, marks), of_b.is_from(b, marks), are_alike(a, b, marks)
  claim of_a.shape == of_b.shape

  alike_means_one_node(of_a.shape.root, top(a, marks), of_b.shape.root, top(b, marks), 0)
  prove every slot, wanted in of_a.shape.slots { wanted == of_b.shape.slots[slot] } by {
    same_type(of_a.shape.root, of_a.shape.slots, of_b.shape.slots, 0, slot)
  }
}

proof fn alike_means_one_node(m: Node, a: Place, n: Node, b: Place, first_bind: Int) {
  require a.fills(m), is_numbered(m, first_bind)
  require b.fills(n), is_numbered(n, first_bind)
  require a.stands_as(b), a.is_like(b)
  claim m == n

  if a.marking.is_structural { return }

  only_slots_are_literal(m, a)
  only_slots_are_literal(n, b)
  if m is :repeat(left) and n is :repeat(right) {
    alike_means_one_node(left, a.child(0), right, b.child(0), first_bind)
  }

  // A list can't be like a repeat, since its items would all be the repeat's, and it would be one
  // too.
  if m is :repeat(left) and n is :list(ns) {
    prove every at, child in ns { child == left } by {
      like = if a.child(0).is_like(b.child(at)) { 0 } else { at }
      alike_means_one_node(
        left,
        a.child(like),
        child,
        b.child(at),
        first_bind + binds_before(ns, at),
      )
    }
  }

  if m is :list(ms) and n is :repeat(right) {
    prove every at, child in ms { child == right } by {
      like = if a.child(at).is_like(b.child(0)) { 0 } else { at }
      alike_means_one_node(
        child,
        a.child(at),
        right,
        b.child(like),
        first_bind + binds_before(ms, at),
      )
    }
  }

  // For the same reason, two lists that aren't repeats can only be alike item by item.
  if m is :list(ms)
      and n is :list(ns)
      and not (ms.size == ns.size and every at in 0..ms.size { a.child(at).is_like(b.child(at)) }) {
    binds_are_counted(m, a)
    prove every at, child in ms { child == ns[0] } by {
      alike_means_one_node(child, a.child(at), ns[0], b.child(0), first_bind)
    }

    prove false
  }

  if m is :list(ms) | :call(_, ms) and n is :list(ns) | :call(_, ns) {
    // Two children are numbered from the same place if those before them are the same.
    prove every at, child in ms {
      if ms[..at] == ns[..at] { child == ns[at] }
    } by {
      alike_means_one_node(
        child,
        a.child(at),
        ns[at],
        b.child(at),
        first_bind + binds_before(ms, at),
      )
    }

    equal_in_turn(ms, ns)
  }

  if m is :bind(_, left) and n is :bind(_, right) {
    alike_means_one_node(left, a.child(0), right, b.child(0), first_bind + 1)
  }
}

proof fn equal_in_turn(ms: [Node], ns: [Node]) {
  require ms.size == ns.size
  require every at in 0..ms.size {
    if ms[..at] == ns[..at] { ms[at] == ns[at] }
  }

  claim ms == ns
  decreases ms.size

  if ms.size > 0 { equal_in_turn(ms[..ms.size - 1], ns[..ms.size - 1]) }
}

proof fn same_type(node: Node, a: [SlotType], b: [SlotType], first: Int, slot: Int) {
  require has_slots(node, a, first), has_slots(node, b, first)
  require first <= slot < first + slots_in(node)
  claim a.get(slot) == b.get(slot)

  match node {
    :list(nodes) | :call(_, nodes) => {
      at = child_with_slot(nodes, slot - first)
      same_type(nodes[at], a, b, first + slots_before(nodes, at), slot)
    }
    :bind(_, inner) => same_type(inner, a, b, first, slot)
    :repeat(item) if a[first] is :repeat(xs) and b[first] is :repeat(ys) => {
      prove every at, x in xs { x == ys[at] } by { same_type(item, xs, ys, 0, at) }
    }
    else => {}
  }
}

// Expressions that are alike stay alike when any-type, repeat and name marks are added.
pub proof fn still_alike(a: Expr, b: Expr, marks: [Mark], more: [Mark]) {
  require are_alike(a, b, marks), adds_no_structure(marks, more)
  claim are_alike(a, b, more)

  still_like(a, top(a, marks), top(a, more), top(b, marks))
}

// Whether it lets vary all that `other` does, and is structural just if `other` is.
spec fn Marking.merges_as_much_as(self, other: Marking) -> Bool {
  @is_structural == other.is_structural
    and (@is_any or not other.is_any)
    and (@is_repeat or not other.is_repeat)
    and (@is_name or not other.is_name)
}

// `a` and `remarked` are the places of `expr` under the old marks and the new ones.
proof fn still_like(expr: Expr, a: Place, remarked: Place, b: Place) {
  require a.expr == expr, remarked.expr == expr, a.scope == remarked.scope
  require adds_no_structure(a.marks, remarked.marks)
  require remarked.marking.merges_as_much_as(a.marking), a.is_like(b)
  claim remarked.is_like(b)

  if a.marking.is_structural { return }

  match (expr, b.expr) {
    (:list(xs), :list(ys)) => {
      still_binds(expr, a.marks, remarked.marks)
      prove every i, x in xs {
        every j, y in ys {
          if alike_in(x, a.scope, y, b.scope, a.marks, inner_marking(a.marking)) {
            alike_in(x, a.scope, y, b.scope, remarked.marks, inner_marking(remarked.marking))
          }
        }
      } by {
        still_like(x, a.child(i), remarked.child(i), b.child(j))
      }
    }
    (:call(_, xs), :call(_, _)) => {
      prove every at, x in xs { remarked.child(at).is_like(b.child(at)) } by {
        still_like(x, a.child(at), remarked.child(at), b.child(at))
      }
    }
    (:bind(_, body), :bind(_, _)) => still_like(body, a.child(0), remarked.child(0), b.child(0))
    else => {}
  }
}

proof fn still_binds(expr: Expr, marks: [Mark], more: [Mark]) {
  require adds_no_structure(marks, more)
  claim binds_a_name(expr, marks) == binds_a_name(expr, more)

  if expr is :list(children) | :call(_, children) {
    prove every child in children { binds_a_name(child, marks) == binds_a_name(child, more) } by {
      still_binds(child, marks, more)
    }
  }
}
