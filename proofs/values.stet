// Proves facts about the values in a shape's slots: that they stay in place as more are lifted or
// folded, that they have the slots' types, and that none is a name without a name mark.

part of shapes

// A node's values can be moved to another list, and more names can be lifted.
proof fn still_holds(
  node: Node,
  expr: Expr,
  values: [Expr],
  first: Int,
  names: [Text],
  moved: [Expr],
  moved_first: Int,
  more_names: [Text],
) {
  require holds(node, expr, values, first, names), names.is_prefix_of(more_names)
  require 0 <= first, first + slots_in(node) <= values.size
  require 0 <= moved_first, moved_first + slots_in(node) <= moved.size
  require every slot in first..first + slots_in(node) {
    values[slot] == moved[slot - first + moved_first]
  }

  claim holds(node, expr, moved, moved_first, more_names)

  if node is :list(nodes) | :call(_, nodes) and expr is :list(exprs) | :call(_, exprs) {
    prove every at, child in nodes {
      holds(child, exprs[at], moved, moved_first + slots_before(nodes, at), more_names)
    } by {
      skip = slots_before(nodes, at)
      still_holds(
        child,
        exprs[at],
        values,
        first + skip,
        names,
        moved,
        moved_first + skip,
        more_names,
      )
    }
  }

  if node is :bind(_, inner) and expr is :bind(_, body) {
    still_holds(inner, body, values, first, names, moved, moved_first, more_names)
  }

  if node is :repeat(item) and expr is :list(items) and values[first] is :list(entries) {
    prove every at, entry in entries {
      entry is :list(row) and holds(item, items[at], row, 0, more_names)
    } by {
      if entry is :list(own) {
        still_holds(item, items[at], own, 0, names, own, 0, more_names)
      }
    }
  }
}

// Lifting more values and names doesn't disturb the nodes that have been made.
proof fn each_still_holds(
  nodes: [Node],
  exprs: [Expr],
  first: Int,
  before: Bindings,
  after: Bindings,
) {
  require each_holds(nodes, exprs, before.values, first, before.names)
  require 0 <= first, first + slots_before(nodes, nodes.size) == before.values.size
  require before.values.is_prefix_of(after.values), before.names.is_prefix_of(after.names)
  claim each_holds(nodes, exprs, after.values, first, after.names)

  prove every at, node in nodes {
    holds(node, exprs[at], after.values, first + slots_before(nodes, at), after.names)
  } by {
    own = first + slots_before(nodes, at)
    still_holds(node, exprs[at], before.values, own, before.names, after.values, own, after.names)
  }
}

proof fn same_nodes_count_the_same(nodes: [Node]) {
  require nodes.size > 0, every node in nodes { node == nodes[0] }
  claim every at in 0..=nodes.size { slots_before(nodes, at) == at * slots_in(nodes[0]) }
  decreases nodes.size

  if nodes.size > 1 { same_nodes_count_the_same(nodes[..nodes.size - 1]) }
}

// The items of a repeat hold their values just as well once those are in entries.
proof fn entries_hold(
  nodes: [Node],
  items: [Expr],
  values: [Expr],
  first: Int,
  names: [Text],
  entries: [Expr],
) {
  require nodes.size > 0, every node in nodes { node == nodes[0] }
  require entries.size == nodes.size, each_holds(nodes, items, values, first, names)
  require every at, entry in entries {
    is_entry_of(entry, values, first + at * slots_in(nodes[0]), slots_in(nodes[0]))
  }

  claim every at, entry in entries {
    entry is :list(row)
      and row.size == slots_in(nodes[0])
      and holds(nodes[0], items[at], row, 0, names)
  } by {
    same_nodes_count_the_same(nodes)
    if entry is :list(own) {
      still_holds(
        nodes[at],
        items[at],
        values,
        first + slots_before(nodes, at),
        names,
        own,
        0,
        names,
      )
    }
  }
}

proof fn slots_count_one_each(nodes: [Node]) {
  require every node in nodes { node is :slot(_) }
  claim every at in 0..=nodes.size { slots_before(nodes, at) == at }
  claim binds_before(nodes, nodes.size) == 0
  decreases nodes.size

  if nodes.size > 0 { slots_count_one_each(nodes[..nodes.size - 1]) }
}

proof fn spelled_in_range(
  node: Node,
  expr: Expr,
  scope: [Text],
  values: [Expr],
  first: Int,
  names: [Text],
) {
  require has_shape(node, expr, scope), holds(node, expr, values, first, names)
  claim stays_in_range(node, scope.size, names.size) and accepts(node, values, first)

  if node is :list(nodes) | :call(_, nodes) and expr is :list(exprs) | :call(_, exprs) {
    prove every at, child in nodes {
      stays_in_range(child, scope.size, names.size)
        and accepts(child, values, first + slots_before(nodes, at))
    } by {
      spelled_in_range(child, exprs[at], scope, values, first + slots_before(nodes, at), names)
    }
  }

  if node is :bind(_, inner) and expr is :bind(local, body) {
    spelled_in_range(inner, body, scope + [local], values, first, names)
  }

  if node is :repeat(item) and expr is :list(items) and values[first] is :list(entries) {
    prove every at, entry in entries {
      stays_in_range(item, scope.size, names.size) and entry is :list(row) and accepts(item, row, 0)
    } by {
      if entry is :list(own) { spelled_in_range(item, items[at], scope, own, 0, names) }
    }
  }
}

proof fn typed_values_are_accepted(node: Node, slots: [SlotType], values: [Expr], first: Int) {
  require has_slots(node, slots, first), have_types(values, slots)
  claim accepts(node, values, first)

  match node {
    :list(nodes) | :call(_, nodes) => {
      prove every at, child in nodes {
        accepts(child, values, first + slots_before(nodes, at))
      } by {
        typed_values_are_accepted(child, slots, values, first + slots_before(nodes, at))
      }
    }
    :bind(_, inner) => typed_values_are_accepted(inner, slots, values, first)
    :repeat(item) if slots[first] is :repeat(types) and values[first] is :list(entries) => {
      prove every entry in entries { entry is :list(row) and accepts(item, row, 0) } by {
        if entry is :list(own) { typed_values_are_accepted(item, types, own, 0) }
      }
    }
    else => {}
  }
}

proof fn accepted_values_are_typed(node: Node, slots: [SlotType], values: [Expr]) {
  require has_slots(node, slots, 0), accepts(node, values, 0)
  require slots.size == slots_in(node), values.size == slots.size
  claim have_types(values, slots)

  prove every slot, value in values { has_type(value, slots[slot]) } by {
    accepted_value_is_typed(node, slots, values, 0, slot)
  }
}

proof fn accepted_value_is_typed(
  node: Node,
  slots: [SlotType],
  values: [Expr],
  first: Int,
  slot: Int,
) {
  require has_slots(node, slots, first), accepts(node, values, first)
  require first <= slot < first + slots_in(node)
  claim 0 <= slot < slots.size and slot < values.size and has_type(values[slot], slots[slot])

  match node {
    :list(nodes) | :call(_, nodes) => {
      at = child_with_slot(nodes, slot - first)
      accepted_value_is_typed(nodes[at], slots, values, first + slots_before(nodes, at), slot)
    }
    :bind(_, inner) => accepted_value_is_typed(inner, slots, values, first, slot)
    :repeat(item) if slots[first] is :repeat(types) and values[first] is :list(entries) => {
      prove every entry in entries { entry is :list(row) and have_types(row, types) } by {
        if entry is :list(own) {
          prove every at, value in own { has_type(value, types[at]) } by {
            accepted_value_is_typed(item, types, own, 0, at)
          }
        }
      }
    }
    else => {}
  }
}

pub proof fn lifts_no_names(expr: Expr, extracted: Extracted, marks: [Mark]) {
  require extracted.is_from(expr, marks)
  require every mark in marks { mark is not :name(_, _) | :name_from(_, _) }
  claim every slot, value in extracted.bindings.values { is_literal_value(value) } by {
    slot_takes_no_names(extracted.shape.root, top(expr, marks), extracted.shape.slots, 0, slot)
  }
}

proof fn slot_takes_no_names(node: Node, place: Place, slots: [SlotType], first: Int, slot: Int) {
  require every mark in place.marks { mark is not :name(_, _) | :name_from(_, _) }
  require place.fills(node), not place.marking.is_name, has_slots(node, slots, first)
  require first <= slot < first + slots_in(node)
  claim 0 <= slot < slots.size and not takes_names(slots[slot])

  match node {
    :list(nodes) | :call(_, nodes) => {
      at = child_with_slot(nodes, slot - first)
      slot_takes_no_names(nodes[at], place.child(at), slots, first + slots_before(nodes, at), slot)
    }
    :bind(_, inner) => slot_takes_no_names(inner, place.child(0), slots, first, slot)
    :repeat(item) if slots[first] is :repeat(types) => {
      prove every at, inner in types { not takes_names(inner) } by {
        slot_takes_no_names(item, place.child(0), types, 0, at)
      }
    }
    else => {}
  }
}
