// The inductions that show which expressions share a shape.

part of shapes

// Part of an expression, with the names of the binds around it and what the marks say of it.
spec data Place { expr: Expr, scope: List<Text>, marks: List<Mark>, marking: Marking }

spec fn top(expr: Expr, marks: [Mark]) -> Place {
  Place { expr, scope: [], marks, marking: no_marking() }
}

// Steps into an item, an argument or a bind's body.
spec fn Place.child(self, at: Int) -> Place {
  match @expr {
    :list(items) if 0 <= at < items.size => Place {
      ..self,
      expr: items[at],
      marking: inner_marking(@marking),
    }
    :call(operator, arguments) if 0 <= at < arguments.size => {
      marking = argument_marking(@marking, operator, at, @marks)
      Place { ..self, expr: arguments[at], marking }
    }
    :bind(local, body) => Place {
      ..self,
      expr: body,
      scope: @scope + [local],
      marking: inner_marking(@marking),
    }
    else => self
  }
}

// Whether the marks say the same of both.
spec fn Place.stands_as(self, other: Place) -> Bool {
  @marks == other.marks and @marking == other.marking
}

// Whether the node is this place's shape, in the form that the marks ask for.
spec fn Place.fills(self, node: Node) -> Bool {
  has_shape(node, @expr, @scope) and follows_marks(node, @marks, @marking)
}

spec fn Place.is_like(self, other: Place) -> Bool {
  alike_in(@expr, @scope, other.expr, other.scope, @marks, @marking)
}

proof fn only_slots_are_literal(node: Node, place: Place) {
  require place.fills(node), not place.marking.is_structural
  claim is_literal_value(place.expr) == (node is :slot(slot) and slot is not :name)

  if node is :list(nodes) and place.expr is :list(items) {
    prove every at, child in nodes { is_literal_value(items[at]) == (child is :slot(_)) } by {
      only_slots_are_literal(child, place.child(at))
    }
  }

  if node is :repeat(item) { only_slots_are_literal(item, place.child(0)) }
}

proof fn binds_are_counted(node: Node, place: Place) {
  require place.fills(node), not place.marking.is_structural
  claim binds_a_name(place.expr, place.marks) == (binds_in(node) > 0)

  match (node, place.expr) {
    (:slot(_), :literal(_) | :list(_)) => literal_value_binds_nothing(place.expr, place.marks)
    (:repeat(item), :list(items)) => {
      prove every at, each in items { not binds_a_name(each, place.marks) } by {
        binds_are_counted(item, place.child(at))
      }
    }
    (:list(nodes) | :call(_, nodes), :list(exprs) | :call(_, exprs)) => {
      prove every at, child in nodes {
        if child is not :structural(_, _) {
          binds_a_name(exprs[at], place.marks) == (binds_in(child) > 0)
        }
      } by {
        binds_are_counted(child, place.child(at))
      }
    }
    else => {}
  }
}

proof fn literal_value_binds_nothing(expr: Expr, marks: [Mark]) {
  require is_literal_value(expr)
  claim not binds_a_name(expr, marks)
}

// Expressions that fill the same standard shape are alike.
pub proof fn one_shape_means_alike(
  a: Expr,
  of_a: Extracted,
  b: Expr,
  of_b: Extracted,
  marks: [Mark],
) {
  require of_a.is_from(a, marks), of_b.is_from(b, marks), of_a.shape == of_b.shape
  claim are_alike(a, b, marks)

  one_node_means_alike(of_a.shape.root, top(a, marks), top(b, marks))
}

proof fn one_node_means_alike(node: Node, a: Place, b: Place) {
  require a.fills(node), b.fills(node), a.stands_as(b)
  claim a.is_like(b)

  if a.marking.is_structural { return }

  // a is a literal value just if the node is a slot, and not one for a name.
  only_slots_are_literal(node, a)

  // The same holds for b, so either both are literal values or neither is.
  only_slots_are_literal(node, b)
  match node {
    :list(nodes) | :call(_, nodes) => {
      prove every at, child in nodes { a.child(at).is_like(b.child(at)) } by {
        one_node_means_alike(child, a.child(at), b.child(at))
      }
    }
    :repeat(item) if a.expr is :list(xs) and b.expr is :list(ys) => {
      binds_are_counted(node, a)
      prove every i, x in xs {
        every j, y in ys {
          alike_in(x, a.scope, y, b.scope, a.marks, inner_marking(a.marking))
        }
      } by {
        one_node_means_alike(item, a.child(i), b.child(j))
      }
    }
    :bind(_, inner) => one_node_means_alike(inner, a.child(0), b.child(0))
    else => {}
  }
}

// Expressions that are alike can't fill two different standard shapes.
pub proof fn alike_means_one_shape(
  a: Expr,
  of_a: Extracted,
  b: Expr,
  of_b: Extracted,
  marks: [Mark],
) {
  require of_a.is_from(a, marks), of_b.is_from(b, marks), are_alike(a, b, marks)
  claim of_a.shape == of_b.shape

  alike_means_one_node(of_a.shape.root, top(a, marks), of_b.shape.root, top(b, marks), 0)
  prove every slot, wanted in of_a.shape.slots { wanted == of_b.shape.slots[slot] } by {
    same_type(of_a.shape.root, of_a.shape.slots, of_b.shape.slots, 0, slot)
  }
}

proof fn alike_means_one_node(m: Node, a: Place, n: Node, b: Place, first_bind: Int) {
  require a.fills(m), is_numbered(m, first_bind)
  require b.fills(n), is_numbered(n, first_bind)
  require a.stands_as(b), a.is_like(b)
  claim m == n

  if a.marking.is_structural {
    kept_whole_alike(m, a, n, b)
    return
  }

  only_slots_are_literal(m, a)
  only_slots_are_literal(n, b)
  if m is :repeat(left) and n is :repeat(right) {
    alike_means_one_node(left, a.child(0), right, b.child(0), first_bind)
  }

  // A list can't be like a repeat, since its items would all be the repeat's, and it would be one
  // too.
  if m is :repeat(left) and n is :list(ns) {
    prove every at, child in ns { child == left } by {
      like = if a.child(0).is_like(b.child(at)) { 0 } else { at }
      alike_means_one_node(
        left,
        a.child(like),
        child,
        b.child(at),
        first_bind + binds_before(ns, at),
      )
    }
  }

  if m is :list(ms) and n is :repeat(right) {
    prove every at, child in ms { child == right } by {
      like = if a.child(at).is_like(b.child(0)) { 0 } else { at }
      alike_means_one_node(
        child,
        a.child(at),
        right,
        b.child(like),
        first_bind + binds_before(ms, at),
      )
    }
  }

  // For the same reason, two lists that aren't repeats can only be alike item by item.
  if m is :list(ms)
      and n is :list(ns)
      and not (ms.size == ns.size and every at in 0..ms.size { a.child(at).is_like(b.child(at)) }) {
    binds_are_counted(m, a)
    prove every at, child in ms { child == ns[0] } by {
      alike_means_one_node(child, a.child(at), ns[0], b.child(0), first_bind)
    }

    prove false
  }

  if m is :list(ms) | :call(_, ms) and n is :list(ns) | :call(_, ns) {
    // Two children are numbered from the same place if those before them are the same.
    prove every at, child in ms {
      if ms[..at] == ns[..at] { child == ns[at] }
    } by {
      alike_means_one_node(
        child,
        a.child(at),
        ns[at],
        b.child(at),
        first_bind + binds_before(ms, at),
      )
    }

    equal_in_turn(ms, ns)
  }

  if m is :bind(_, left) and n is :bind(_, right) {
    alike_means_one_node(left, a.child(0), right, b.child(0), first_bind + 1)
  }
}

proof fn equal_in_turn(ms: [Node], ns: [Node]) {
  require ms.size == ns.size
  require every at in 0..ms.size {
    if ms[..at] == ns[..at] { ms[at] == ns[at] }
  }

  claim ms == ns
  decreases ms.size

  if ms.size > 0 { equal_in_turn(ms[..ms.size - 1], ns[..ms.size - 1]) }
}

proof fn kept_whole_alike(m: Node, a: Place, n: Node, b: Place) {
  require has_shape(m, a.expr, a.scope), is_kept_whole(m)
  require has_shape(n, b.expr, b.scope), is_kept_whole(n)
  require a.expr == b.expr, means_the_same_in(a.expr, a.scope, b.scope)
  claim m == n
}

// Returns the child that has this slot, counting from the first child's first slot.
spec fn child_with_slot(nodes: [Node], slot: Int) -> Int {
  require 0 <= slot < slots_before(nodes, nodes.size)
  claim 0 <= result < nodes.size
  claim slots_before(nodes, result) <= slot < slots_before(nodes, result) + slots_in(nodes[result])

  last = nodes.size - 1
  if slot >= slots_before(nodes, last) { last } else { child_with_slot(nodes[..last], slot) }
}

proof fn same_type(node: Node, a: [SlotType], b: [SlotType], first: Int, slot: Int) {
  require has_slots(node, a, first), has_slots(node, b, first)
  require first <= slot < first + slots_in(node)
  claim a.get(slot) == b.get(slot)

  match node {
    :list(nodes) | :call(_, nodes) => {
      at = child_with_slot(nodes, slot - first)
      same_type(nodes[at], a, b, first + slots_before(nodes, at), slot)
    }
    :bind(_, inner) => same_type(inner, a, b, first, slot)
    :repeat(item) if a[first] is :repeat(xs) and b[first] is :repeat(ys) => {
      prove every at, x in xs { x == ys[at] } by { same_type(item, xs, ys, 0, at) }
    }
    else => {}
  }
}

// Expressions that are alike stay alike when any-type, repeat and name marks are added.
pub proof fn still_alike(a: Expr, b: Expr, marks: [Mark], more: [Mark]) {
  require are_alike(a, b, marks), adds_no_structure(marks, more)
  claim are_alike(a, b, more)

  still_like(a, top(a, marks), top(a, more), top(b, marks))
}

// Whether it lets vary all that `other` does, and is structural just if `other` is.
spec fn Marking.merges_as_much_as(self, other: Marking) -> Bool {
  @is_structural == other.is_structural
    and (@is_any or not other.is_any)
    and (@is_repeat or not other.is_repeat)
    and (@is_name or not other.is_name)
}

// `a` and `remarked` are the places of `expr` under the old marks and the new ones.
proof fn still_like(expr: Expr, a: Place, remarked: Place, b: Place) {
  require a.expr == expr, remarked.expr == expr, a.scope == remarked.scope
  require adds_no_structure(a.marks, remarked.marks)
  require remarked.marking.merges_as_much_as(a.marking), a.is_like(b)
  claim remarked.is_like(b)

  if a.marking.is_structural { return }

  match (expr, b.expr) {
    (:list(xs), :list(ys)) => {
      still_binds(expr, a.marks, remarked.marks)
      prove every i, x in xs {
        every j, y in ys {
          if alike_in(x, a.scope, y, b.scope, a.marks, inner_marking(a.marking)) {
            alike_in(x, a.scope, y, b.scope, remarked.marks, inner_marking(remarked.marking))
          }
        }
      } by {
        still_like(x, a.child(i), remarked.child(i), b.child(j))
      }
    }
    (:call(_, xs), :call(_, _)) => {
      prove every at, x in xs { remarked.child(at).is_like(b.child(at)) } by {
        still_like(x, a.child(at), remarked.child(at), b.child(at))
      }
    }
    (:bind(_, body), :bind(_, _)) => still_like(body, a.child(0), remarked.child(0), b.child(0))
    else => {}
  }
}

proof fn still_binds(expr: Expr, marks: [Mark], more: [Mark]) {
  require adds_no_structure(marks, more)
  claim binds_a_name(expr, marks) == binds_a_name(expr, more)

  if expr is :list(children) | :call(_, children) {
    prove every child in children { binds_a_name(child, marks) == binds_a_name(child, more) } by {
      still_binds(child, marks, more)
    }
  }
}

// An expression fills just one standard shape, and with just one set of bindings.
pub proof fn extracts_one_way(expr: Expr, one: Extracted, other: Extracted, marks: [Mark]) {
  require one.is_from(expr, marks), other.is_from(expr, marks)
  claim one == other

  one_shape_means_alike(expr, one, expr, one, marks)
  alike_means_one_shape(expr, one, expr, other, marks)
  a = Held { values: one.bindings.values, names: one.bindings.names }
  b = Held { values: other.bindings.values, names: other.bindings.names }
  prove every slot, value in a.values { value == b.values[slot] } by {
    same_value(one.shape.root, expr, a, b, 0, slot)
  }

  prove every index, local in a.names { local == b.names[index] } by {
    same_name(one.shape.root, expr, a, b, 0, 0, index)
  }
}

// The values and names that an expression might hold.
spec data Held { values: List<Expr>, names: List<Text> }

spec fn Held.are_in(self, node: Node, expr: Expr, first: Int) -> Bool {
  holds(node, expr, @values, first, @names)
}

proof fn same_value(node: Node, expr: Expr, a: Held, b: Held, first: Int, slot: Int) {
  require a.are_in(node, expr, first), b.are_in(node, expr, first)
  require first <= slot < first + slots_in(node)
  claim a.values.get(slot) == b.values.get(slot)

  match (node, expr) {
    (:list(nodes) | :call(_, nodes), :list(exprs) | :call(_, exprs)) => {
      at = child_with_slot(nodes, slot - first)
      same_value(nodes[at], exprs[at], a, b, first + slots_before(nodes, at), slot)
    }
    (:bind(_, inner), :bind(_, body)) => same_value(inner, body, a, b, first, slot)
    (:repeat(item), :list(items))
        if a.values[first] is :list(xs) and b.values[first] is :list(ys) => {
      prove every at, entry in xs { entry == ys[at] } by {
        if entry is :list(left) and ys[at] is :list(right) {
          prove every inner, value in left { value == right[inner] } by {
            same_value(
              item,
              items[at],
              Held { ..a, values: left },
              Held { ..b, values: right },
              0,
              inner,
            )
          }
        }
      }
    }
    else => {}
  }
}

// Returns the child that has this bind, counting from the first child's first bind.
spec fn child_with_bind(nodes: [Node], index: Int) -> Int {
  require 0 <= index < binds_before(nodes, nodes.size)
  claim 0 <= result < nodes.size
  claim binds_before(nodes, result) <= index < binds_before(nodes, result) + binds_in(nodes[result])

  last = nodes.size - 1
  if index >= binds_before(nodes, last) { last } else { child_with_bind(nodes[..last], index) }
}

proof fn same_name(
  node: Node,
  expr: Expr,
  a: Held,
  b: Held,
  first_slot: Int,
  first_bind: Int,
  index: Int,
) {
  require a.are_in(node, expr, first_slot), b.are_in(node, expr, first_slot)
  require is_numbered(node, first_bind), first_bind <= index < first_bind + binds_in(node)
  claim a.names.get(index) == b.names.get(index)

  match (node, expr) {
    (:list(nodes) | :call(_, nodes), :list(exprs) | :call(_, exprs)) => {
      at = child_with_bind(nodes, index - first_bind)
      next_slot = first_slot + slots_before(nodes, at)
      next_bind = first_bind + binds_before(nodes, at)
      same_name(nodes[at], exprs[at], a, b, next_slot, next_bind, index)
    }
    (:bind(_, inner), :bind(_, body)) if index > first_bind =>
      same_name(inner, body, a, b, first_slot, first_bind + 1, index)
    else => {}
  }
}

// Whether the template admits an expression, and finds these bindings in it.
spec fn Template.reads(self, extracted: Extracted, bindings: Bindings) -> Bool {
  @admits(extracted)
    and extracted.bindings.names == bindings.names
    and @pattern.first_slots.map(slot => extracted.bindings.values[slot]) == bindings.values
}

// What's extracted from a filled template is the template's shape and the values that it was given.
proof fn template_extracts_one_way(
  template: Template,
  expr: Expr,
  bindings: Bindings,
  extracted: Extracted,
) {
  require template.spells(expr, bindings), extracted.is_from(expr, template.marks)
  claim template.reads(extracted, bindings)

  values = template.pattern.row_for(bindings.values)
  given = Extracted { shape: template.shape, bindings: Bindings { ..bindings, values } }
  extracts_one_way(expr, given, extracted, template.marks)
}
