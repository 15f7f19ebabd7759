// Proves that extracting what was filled gives back the same shape, values and names.

part of shapes

// An expression fills just one standard shape, and with just one set of bindings.
pub proof fn extracts_one_way(expr: Expr, one: Extracted, other: Extracted, marks: [Mark]) {
  require one.is_from(expr, marks), other.is_from(expr, marks)
  claim one == other

  one_shape_means_alike(expr, one, expr, one, marks)
  alike_means_one_shape(expr, one, expr, other, marks)
  a = Held { values: one.bindings.values, names: one.bindings.names }
  b = Held { values: other.bindings.values, names: other.bindings.names }
  prove every slot, value in a.values { value == b.values[slot] } by {
    same_value(one.shape.root, expr, a, b, 0, slot)
  }

  prove every index, local in a.names { local == b.names[index] } by {
    same_name(one.shape.root, expr, a, b, 0, 0, index)
  }
}

// The values and names that an expression might hold.
spec data Held { values: List<Expr>, names: List<Text> }

spec fn Held.are_in(self, node: Node, expr: Expr, first: Int) -> Bool {
  holds(node, expr, @values, first, @names)
}

proof fn same_value(node: Node, expr: Expr, a: Held, b: Held, first: Int, slot: Int) {
  require a.are_in(node, expr, first), b.are_in(node, expr, first)
  require first <= slot < first + slots_in(node)
  claim a.values.get(slot) == b.values.get(slot)

  match (node, expr) {
    (:list(nodes) | :call(_, nodes), :list(exprs) | :call(_, exprs)) => {
      at = child_with_slot(nodes, slot - first)
      same_value(nodes[at], exprs[at], a, b, first + slots_before(nodes, at), slot)
    }
    (:bind(_, inner), :bind(_, body)) => same_value(inner, body, a, b, first, slot)
    (:repeat(item), :list(items))
        if a.values[first] is :list(xs) and b.values[first] is :list(ys) => {
      prove every at, entry in xs { entry == ys[at] } by {
        if entry is :list(left) and ys[at] is :list(right) {
          prove every inner, value in left { value == right[inner] } by {
            same_value(
              item,
              items[at],
              Held { ..a, values: left },
              Held { ..b, values: right },
              0,
              inner,
            )
          }
        }
      }
    }
    else => {}
  }
}

proof fn same_name(
  node: Node,
  expr: Expr,
  a: Held,
  b: Held,
  first_slot: Int,
  first_bind: Int,
  index: Int,
) {
  require a.are_in(node, expr, first_slot), b.are_in(node, expr, first_slot)
  require is_numbered(node, first_bind), first_bind <= index < first_bind + binds_in(node)
  claim a.names.get(index) == b.names.get(index)

  match (node, expr) {
    (:list(nodes) | :call(_, nodes), :list(exprs) | :call(_, exprs)) => {
      at = child_with_bind(nodes, index - first_bind)
      next_slot = first_slot + slots_before(nodes, at)
      next_bind = first_bind + binds_before(nodes, at)
      same_name(nodes[at], exprs[at], a, b, next_slot, next_bind, index)
    }
    (:bind(_, inner), :bind(_, body)) if index > first_bind =>
      same_name(inner, body, a, b, first_slot, first_bind + 1, index)
    else => {}
  }
}

// Whether the template admits an expression, and finds these bindings in it.
spec fn Template.reads(self, extracted: Extracted, bindings: Bindings) -> Bool {
  @admits(extracted)
    and extracted.bindings.names == bindings.names
    and @pattern.first_slots.map(slot => extracted.bindings.values[slot]) == bindings.values
}

// What's extracted from a filled template is the template's shape and the values that it was given.
proof fn template_extracts_one_way(
  template: Template,
  expr: Expr,
  bindings: Bindings,
  extracted: Extracted,
) {
  require template.spells(expr, bindings), extracted.is_from(expr, template.marks)
  claim template.reads(extracted, bindings)

  values = template.pattern.row_for(bindings.values)
  given = Extracted { shape: template.shape, bindings: Bindings { ..bindings, values } }
  extracts_one_way(expr, given, extracted, template.marks)
}
