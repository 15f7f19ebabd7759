// How a shape, with values and names in it, spells an expression, and how its slots and binds are
// counted. `extract` and `fill` make their claims in these terms, and the promises in proved.stet
// follow from those claims. None of this is compiled.

part of shapes

// Whether `expr` is this shape with these values and names in it.
pub spec fn Shape.spells(self, expr: Expr, values: [Expr], names: [Text]) -> Bool {
  have_types(values, @slots)
    and names.size == @name_count
    and has_shape(@root, expr, [])
    and holds(@root, expr, values, 0, names)
}

// Whether `expr` is this template with these bindings in it.
pub spec fn Template.spells(self, expr: Expr, bindings: Bindings) -> Bool {
  bindings.values.size == @pattern.first_slots.size
    and @shape.spells(expr, @pattern.row_for(bindings.values), bindings.names)
}

// Whether an expression has the template's shape, and its values follow the pattern.
pub spec fn Template.admits(self, extracted: Extracted) -> Bool {
  extracted.shape == @shape and @pattern.admits(extracted.bindings.values)
}

// Whether `expr` is this node with some values and names in it, inside the binds of `scope`.
spec fn has_shape(node: Node, expr: Expr, scope: [Text]) -> Bool {
  match node {
    :slot(slot) => has_type(expr, slot)
      and if expr is :name(written) { refers_to(written, none, scope) }
    :repeat(item) => expr is :list(items)
      and items.size > 0
      and every each in items { has_shape(item, each, scope) }
    :structural(kept, used) => {
      kept == expr
        and every reference in used { refers_to(reference.spelling, reference.level, scope) }
    }
    :name(spelling) =>
      expr is :name(written) and written == spelling and refers_to(written, none, scope)
    :local(level) => expr is :name(written) and refers_to(written, level, scope)
    :list(nodes) => {
      expr is :list(items)
        and items.size == nodes.size
        and every at, child in nodes { has_shape(child, items[at], scope) }
    }
    :call(operator, nodes) => {
      expr is :call(called, arguments)
        and called == operator
        and arguments.size == nodes.size
        and every at, child in nodes { has_shape(child, arguments[at], scope) }
    }
    :bind(_, inner) => expr is :bind(local, body) and has_shape(inner, body, scope + [local])
  }
}

// Whether `expr` has `values` at the node's slots, from `first` on, and `names` at its binds.
spec fn holds(node: Node, expr: Expr, values: [Expr], first: Int, names: [Text]) -> Bool {
  match node {
    :slot(_) => 0 <= first < values.size and values[first] == expr
    :repeat(item) => {
      0 <= first < values.size
        and values[first] is :list(entries)
        and expr is :list(items)
        and entries.size == items.size
        and every at, entry in entries {
          entry is :list(row)
            and row.size == slots_in(item)
            and holds(item, items[at], row, 0, names)
        }
    }
    :structural(_, _) | :name(_) | :local(_) => true
    :list(nodes) | :call(_, nodes) => {
      expr is :list(exprs) | :call(_, exprs)
        and exprs.size == nodes.size
        and every at, child in nodes {
          holds(child, exprs[at], values, first + slots_before(nodes, at), names)
        }
    }
    :bind(index, inner) => {
      expr is :bind(local, body)
        and index < names.size
        and names[index] == local
        and holds(inner, body, values, first, names)
    }
  }
}

// The same, for a row of nodes and as many of `exprs`.
spec fn each_holds(
  nodes: [Node],
  exprs: [Expr],
  values: [Expr],
  first: Int,
  names: [Text],
) -> Bool {
  nodes.size <= exprs.size and every at, node in nodes {
    holds(node, exprs[at], values, first + slots_before(nodes, at), names)
  }
}

// Whether `slots` lists the types of the node's slots, from `first` on.
spec fn has_slots(node: Node, slots: [SlotType], first: Int) -> Bool {
  match node {
    :slot(slot) => 0 <= first < slots.size and slots[first] == slot
    :repeat(item) => {
      0 <= first < slots.size
        and slots[first] is :repeat(types)
        and types.size == slots_in(item)
        and has_slots(item, types, 0)
    }
    :structural(_, _) | :name(_) | :local(_) => true
    :list(nodes) | :call(_, nodes) => every at, child in nodes {
      has_slots(child, slots, first + slots_before(nodes, at))
    }
    :bind(_, inner) => has_slots(inner, slots, first)
  }
}

// Whether each of the node's slots can take its value, from `first` on.
spec fn accepts(node: Node, values: [Expr], first: Int) -> Bool {
  match node {
    :slot(slot) => 0 <= first < values.size and has_type(values[first], slot)
    :repeat(item) => {
      0 <= first < values.size
        and values[first] is :list(entries)
        and entries.size > 0
        and every entry in entries {
          entry is :list(row) and row.size == slots_in(item) and accepts(item, row, 0)
        }
    }
    :structural(_, _) | :name(_) | :local(_) => true
    :list(nodes) | :call(_, nodes) => every at, child in nodes {
      accepts(child, values, first + slots_before(nodes, at))
    }
    :bind(_, inner) => accepts(inner, values, first)
  }
}

// Whether a node that's inside `depth` binds only uses names and binds that exist.
spec fn stays_in_range(node: Node, depth: Int, name_count: Int) -> Bool {
  match node {
    :slot(_) | :name(_) => true
    :structural(_, used) => every reference in used {
      if reference.level is some(level) { level < depth }
    }
    :local(level) => level < depth
    :repeat(item) => stays_in_range(item, depth, name_count)
    :list(nodes) | :call(_, nodes) => every child in nodes {
      stays_in_range(child, depth, name_count)
    }
    :bind(index, inner) => index < name_count and stays_in_range(inner, depth + 1, name_count)
  }
}

spec fn slots_in(node: Node) -> Int {
  claim result >= 0

  match node {
    :slot(_) | :repeat(_) => 1
    :structural(_, _) | :name(_) | :local(_) => 0
    :list(nodes) | :call(_, nodes) => nodes.sum(child => slots_in(child))
    :bind(_, inner) => slots_in(inner)
  }
}

spec fn binds_in(node: Node) -> Int {
  claim result >= 0

  match node {
    :slot(_) | :repeat(_) | :structural(_, _) | :name(_) | :local(_) => 0
    :list(nodes) | :call(_, nodes) => nodes.sum(child => binds_in(child))
    :bind(_, inner) => 1 + binds_in(inner)
  }
}

spec fn slots_before(nodes: [Node], at: Int) -> Int {
  require 0 <= at <= nodes.size

  nodes[..at].sum(child => slots_in(child))
}

spec fn binds_before(nodes: [Node], at: Int) -> Int {
  require 0 <= at <= nodes.size

  nodes[..at].sum(child => binds_in(child))
}
