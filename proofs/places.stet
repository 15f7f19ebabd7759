// How an induction steps down a tree: into a part of an expression, or to the child that has some
// slot or bind.

part of shapes

// Part of an expression, with the names of the binds around it and what the marks say of it.
spec data Place { expr: Expr, scope: List<Text>, marks: List<Mark>, marking: Marking }

spec fn top(expr: Expr, marks: [Mark]) -> Place {
  Place { expr, scope: [], marks, marking: no_marking() }
}

// Steps into an item, an argument or a bind's body.
spec fn Place.child(self, at: Int) -> Place {
  match @expr {
    :list(items) if 0 <= at < items.size => Place {
      ..self,
      expr: items[at],
      marking: inner_marking(@marking),
    }
    :call(operator, arguments) if 0 <= at < arguments.size => {
      marking = argument_marking(@marking, operator, at, @marks)
      Place { ..self, expr: arguments[at], marking }
    }
    :bind(local, body) => Place {
      ..self,
      expr: body,
      scope: @scope + [local],
      marking: inner_marking(@marking),
    }
    else => self
  }
}

// Whether the marks say the same of both.
spec fn Place.stands_as(self, other: Place) -> Bool {
  @marks == other.marks and @marking == other.marking
}

// Whether the node is this place's shape, in the form that the marks ask for.
spec fn Place.fills(self, node: Node) -> Bool {
  has_shape(node, @expr, @scope) and follows_marks(node, @marks, @marking)
}

spec fn Place.is_like(self, other: Place) -> Bool {
  alike_in(@expr, @scope, other.expr, other.scope, @marks, @marking)
}

// Returns the child that has this slot, counting from the first child's first slot.
spec fn child_with_slot(nodes: [Node], slot: Int) -> Int {
  require 0 <= slot < slots_before(nodes, nodes.size)
  claim 0 <= result < nodes.size
  claim slots_before(nodes, result) <= slot < slots_before(nodes, result) + slots_in(nodes[result])

  last = nodes.size - 1
  if slot >= slots_before(nodes, last) { last } else { child_with_slot(nodes[..last], slot) }
}

// Returns the child that has this bind, counting from the first child's first bind.
spec fn child_with_bind(nodes: [Node], index: Int) -> Int {
  require 0 <= index < binds_before(nodes, nodes.size)
  claim 0 <= result < nodes.size
  claim binds_before(nodes, result) <= index < binds_before(nodes, result) + binds_in(nodes[result])

  last = nodes.size - 1
  if index >= binds_before(nodes, last) { last } else { child_with_bind(nodes[..last], index) }
}
