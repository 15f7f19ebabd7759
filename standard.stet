// The form that `extract` gives every shape, for claims to name. An expression fills just one shape
// of this form, which is why similar expressions share theirs.

part of shapes

// Whether this is a standard shape, and the bindings that make `expr` of it.
pub spec fn Extracted.is_from(self, expr: Expr, marks: [Mark]) -> Bool {
  @shape.is_standard(marks) and @shape.spells(expr, @bindings.values, @bindings.names)
}

pub spec fn Shape.is_standard(self, marks: [Mark]) -> Bool {
  follows_marks(@root, marks, unmarked) and is_numbered(@root, 0) and binds_in(@root) == @name_count
}

// Whether just the marked arguments are structural, just the marked slots are of any type, just
// the marked names that aren't local are slots, and every literal list has been folded, as has
// every marked list that can be a repeat.
spec fn follows_marks(node: Node, marks: [Mark], marking: Marking) -> Bool {
  if marking.is_structural { return is_kept_whole(node) }

  match node {
    :slot(:name) => marking.is_name
    :slot(slot) => if marking.is_any { slot is :any } else { is_plain(slot) }
    :repeat(item) => marking.is_repeat
      and item is not :slot(_)
      and binds_in(item) == 0
      and follows_marks(item, marks, inner_marking(marking))
    :name(_) => not marking.is_name
    :local(_) => true
    :structural(_, _) => false
    :list(nodes) => (any child in nodes { child is not :slot(_) })
      and not (marking.is_repeat
        and binds_in(node) == 0
        and every child in nodes { child == nodes[0] })
      and every child in nodes { follows_marks(child, marks, inner_marking(marking)) }
    :call(operator, nodes) => every at, child in nodes {
      follows_marks(child, marks, argument_marking(marking, operator, at, marks))
    }
    :bind(_, inner) => follows_marks(inner, marks, inner_marking(marking))
  }
}

// The marking of one argument of `operator`, or of one item of a list if that's none.
spec fn child_marking(outer: Marking, operator: Str?, at: Int, marks: [Mark]) -> Marking {
  called = operator else return inner_marking(outer)
  argument_marking(outer, called, at, marks)
}

spec fn is_kept_whole(node: Node) -> Bool {
  node is :structural(kept, used) and lists_free_names(used, kept)
}

// Whether binds are numbered from left to right, starting with this number.
spec fn is_numbered(node: Node, first: Int) -> Bool {
  claim if binds_in(node) == 0 { result }

  match node {
    :slot(_) | :repeat(_) | :structural(_, _) | :name(_) | :local(_) => true
    :list(nodes) | :call(_, nodes) => every at, child in nodes {
      is_numbered(child, first + binds_before(nodes, at))
    }
    :bind(index, inner) => index == first and is_numbered(inner, first + 1)
  }
}

spec fn slots_in(node: Node) -> Int {
  claim result >= 0

  match node {
    :slot(_) | :repeat(_) => 1
    :structural(_, _) | :name(_) | :local(_) => 0
    :list(nodes) | :call(_, nodes) => nodes.sum(child => slots_in(child))
    :bind(_, inner) => slots_in(inner)
  }
}

spec fn binds_in(node: Node) -> Int {
  claim result >= 0

  match node {
    :slot(_) | :repeat(_) | :structural(_, _) | :name(_) | :local(_) => 0
    :list(nodes) | :call(_, nodes) => nodes.sum(child => binds_in(child))
    :bind(_, inner) => 1 + binds_in(inner)
  }
}

spec fn slots_before(nodes: [Node], at: Int) -> Int {
  require 0 <= at <= nodes.size

  nodes[..at].sum(child => slots_in(child))
}

spec fn binds_before(nodes: [Node], at: Int) -> Int {
  require 0 <= at <= nodes.size

  nodes[..at].sum(child => binds_in(child))
}
