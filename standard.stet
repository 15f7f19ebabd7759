// The form that `extract` gives every shape. An expression fills just one shape of this form, which
// is why similar expressions share theirs. None of this is compiled.

part of shapes

// Whether this is a standard shape, and the bindings that make `expr` of it.
pub spec fn Extracted.is_from(self, expr: Expr, marks: [Mark]) -> Bool {
  @shape.is_standard(marks) and @shape.spells(expr, @bindings.values, @bindings.names)
}

pub spec fn Shape.is_standard(self, marks: [Mark]) -> Bool {
  follows_marks(@root, marks, no_marking())
    and is_numbered(@root, 0)
    and binds_in(@root) == @name_count
}

// Whether just the marked arguments are structural, just the marked slots are of any type, just
// the marked names that aren't local are slots, and every literal list has been folded, as has
// every marked list that can be a repeat.
spec fn follows_marks(node: Node, marks: [Mark], marking: Marking) -> Bool {
  if marking.is_structural { return is_kept_whole(node) }

  match node {
    :slot(:name) => marking.is_name
    :slot(slot) => if marking.is_any { slot is :any } else { is_plain(slot) }
    :repeat(item) => marking.is_repeat
      and item is not :slot(_)
      and binds_in(item) == 0
      and follows_marks(item, marks, inner_marking(marking))
    :name(_) => not marking.is_name
    :local(_) => true
    :structural(_, _) => false
    :list(nodes) => (any child in nodes { child is not :slot(_) })
      and not (marking.is_repeat
        and binds_in(node) == 0
        and every child in nodes { child == nodes[0] })
      and every child in nodes { follows_marks(child, marks, inner_marking(marking)) }
    :call(operator, nodes) => every at, child in nodes {
      follows_marks(child, marks, argument_marking(marking, operator, at, marks))
    }
    :bind(_, inner) => follows_marks(inner, marks, inner_marking(marking))
  }
}

spec fn is_kept_whole(node: Node) -> Bool {
  node is :structural(kept, used) and lists_free_names(used, kept)
}

// Whether there's a reference for each of the expression's free names, and for nothing else.
spec fn lists_free_names(used: [Reference], expr: Expr) -> Bool {
  spellings = with_free_names([], expr, [])
  used.size == spellings.size
    and every at, reference in used { reference.spelling == spellings[at] }
}

// Returns `found`, and then each other name that's free in `expr` and isn't in `bound`, in the
// order that they first appear.
spec fn with_free_names(found: [Text], expr: Expr, bound: [Text]) -> [Text] {
  claim every spelling: Text {
    result.has(spelling)
      == (found.has(spelling) or (is_free(spelling, expr) and not bound.has(spelling)))
  }

  match expr {
    :literal(_) => found
    :name(spelling) => if found.has(spelling) or bound.has(spelling) {
      found
    } else {
      found + [spelling]
    }
    :list(children) | :call(_, children) =>
      with_first_free_names(found, children, children.size, bound)
    :bind(local, body) => with_free_names(found, body, bound + [local])
  }
}

// The same, for the first `count` of some expressions.
spec fn with_first_free_names(found: [Text], exprs: [Expr], count: Int, bound: [Text]) -> [Text] {
  require 0 <= count <= exprs.size
  claim every spelling: Text {
    result.has(spelling)
      == (found.has(spelling)
        or (not bound.has(spelling) and any at in 0..count { is_free(spelling, exprs[at]) }))
  }

  if count == 0 { return found }
  with_free_names(with_first_free_names(found, exprs, count - 1, bound), exprs[count - 1], bound)
}

// Whether binds are numbered from left to right, starting with this number.
spec fn is_numbered(node: Node, first: Int) -> Bool {
  claim if binds_in(node) == 0 { result }

  match node {
    :slot(_) | :repeat(_) | :structural(_, _) | :name(_) | :local(_) => true
    :list(nodes) | :call(_, nodes) => every at, child in nodes {
      is_numbered(child, first + binds_before(nodes, at))
    }
    :bind(index, inner) => index == first and is_numbered(inner, first + 1)
  }
}
