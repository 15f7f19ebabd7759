// The terms that the claims are written in. None of this is compiled.

part of shapes

// A literal value is a literal or a literal list, which is a list of literal values.
pub spec fn is_literal_value(expr: Expr) -> Bool {
  match expr {
    :literal(_) => true
    :list(items) => every item in items { is_literal_value(item) }
    :name(_) | :call(_, _) | :bind(_, _) => false
  }
}

pub spec fn has_type(value: Expr, slot: SlotType) -> Bool {
  claim if result { is_literal_value(value) == not takes_names(slot) }

  match slot {
    :null => value is :literal(:null)
    :bool => value is :literal(:bool(_))
    :int => value is :literal(:int(_))
    :float => value is :literal(:float(_))
    :text => value is :literal(:text(_))
    :custom(wanted) => value is :literal(:custom(type_name, _)) and type_name == wanted
    :list => value is :list(_) and is_literal_value(value)
    :any => is_literal_value(value)
    :name => value is :name(_)
    :repeat(types) => value is :list(entries) and entries.size > 0 and every entry in entries {
      entry is :list(values)
        and values.size == types.size
        and every at, wanted in types { has_type(values[at], wanted) }
    }
  }
}

// Whether it's the type of a name slot, or of a repeat that has one.
pub spec fn takes_names(slot: SlotType) -> Bool {
  slot is :name or (slot is :repeat(types) and any inner in types { takes_names(inner) })
}

// Whether it's a type that a slot can have without a mark. A literal value has just one.
pub spec fn is_plain(slot: SlotType) -> Bool { slot is not :any | :repeat(_) | :name }

pub spec fn have_types(values: [Expr], slots: [SlotType]) -> Bool {
  values.size == slots.size and every at, value in values { has_type(value, slots[at]) }
}

// An expression with nothing inside it has depth 1. Any other is one deeper than the deepest thing
// inside it.
pub spec fn depth_of(expr: Expr) -> Int {
  claim result >= 1

  match expr {
    :literal(_) | :name(_) => 1
    :list(children) | :call(_, children) => 1 + greatest_depth(children, children.size)
    :bind(_, body) => 1 + depth_of(body)
  }
}

// The depth of the deepest of the first `count` expressions, or 0 if there are none.
spec fn greatest_depth(exprs: [Expr], count: Int) -> Int {
  require 0 <= count <= exprs.size
  claim result >= 0 and every at in 0..count { depth_of(exprs[at]) <= result }
  claim if count > 0 {
    any at in 0..count { depth_of(exprs[at]) == result }
  }

  if count == 0 { return 0 }
  max(greatest_depth(exprs, count - 1), depth_of(exprs[count - 1]))
}

// Whether the deepest of these has this depth.
spec fn have_depth(exprs: [read Expr], depth: Int) -> Bool {
  (every expr in exprs { depth_of(expr) <= depth })
    and any expr in exprs { depth_of(expr) == depth }
}

// Whether `expr` uses this name outside every bind of it.
pub spec fn is_free(spelling: Str, expr: Expr) -> Bool {
  match expr {
    :literal(_) => false
    :name(written) => written == spelling
    :list(children) | :call(_, children) => any child in children { is_free(spelling, child) }
    :bind(local, body) => local != spelling and is_free(spelling, body)
  }
}

// Returns `found`, and then each other name that's free in `expr` and isn't in `bound`, in the
// order that they first appear.
spec fn with_free_names(found: [Text], expr: Expr, bound: [Text]) -> [Text] {
  claim every spelling: Text {
    result.has(spelling)
      == (found.has(spelling) or (is_free(spelling, expr) and not bound.has(spelling)))
  }

  match expr {
    :literal(_) => found
    :name(spelling) => if found.has(spelling) or bound.has(spelling) {
      found
    } else {
      found + [spelling]
    }
    :list(children) | :call(_, children) =>
      with_first_free_names(found, children, children.size, bound)
    :bind(local, body) => with_free_names(found, body, bound + [local])
  }
}

// The same, for the first `count` of some expressions.
spec fn with_first_free_names(found: [Text], exprs: [Expr], count: Int, bound: [Text]) -> [Text] {
  require 0 <= count <= exprs.size
  claim every spelling: Text {
    result.has(spelling)
      == (found.has(spelling)
        or (not bound.has(spelling) and any at in 0..count { is_free(spelling, exprs[at]) }))
  }

  if count == 0 { return found }
  with_free_names(with_first_free_names(found, exprs, count - 1, bound), exprs[count - 1], bound)
}

// Whether there's a reference for each of the expression's free names, and for nothing else.
spec fn lists_free_names(used: [Reference], expr: Expr) -> Bool {
  spellings = with_free_names([], expr, [])
  used.size == spellings.size
    and every at, reference in used { reference.spelling == spellings[at] }
}

// Whether `expr` is this shape with these values and names in it.
pub spec fn Shape.spells(self, expr: Expr, values: [Expr], names: [Text]) -> Bool {
  have_types(values, @slots)
    and names.size == @name_count
    and has_shape(@root, expr, [])
    and holds(@root, expr, values, 0, names)
}

// Whether `expr` is this node with some values and names in it, inside the binds of `scope`.
spec fn has_shape(node: Node, expr: Expr, scope: [Text]) -> Bool {
  match node {
    :slot(slot) => has_type(expr, slot)
      and if expr is :name(written) { refers_to(written, none, scope) }
    :repeat(item) => expr is :list(items)
      and items.size > 0
      and every each in items { has_shape(item, each, scope) }
    :structural(kept, used) => {
      kept == expr
        and every reference in used { refers_to(reference.spelling, reference.level, scope) }
    }
    :name(spelling) =>
      expr is :name(written) and written == spelling and refers_to(written, none, scope)
    :local(level) => expr is :name(written) and refers_to(written, level, scope)
    :list(nodes) => {
      expr is :list(items)
        and items.size == nodes.size
        and every at, child in nodes { has_shape(child, items[at], scope) }
    }
    :call(operator, nodes) => {
      expr is :call(called, arguments)
        and called == operator
        and arguments.size == nodes.size
        and every at, child in nodes { has_shape(child, arguments[at], scope) }
    }
    :bind(_, inner) => expr is :bind(local, body) and has_shape(inner, body, scope + [local])
  }
}

// Whether `expr` has `values` at the node's slots, from `first` on, and `names` at its binds.
spec fn holds(node: Node, expr: Expr, values: [Expr], first: Int, names: [Text]) -> Bool {
  match node {
    :slot(_) => 0 <= first < values.size and values[first] == expr
    :repeat(item) => {
      0 <= first < values.size
        and values[first] is :list(entries)
        and expr is :list(items)
        and entries.size == items.size
        and every at, entry in entries {
          entry is :list(row)
            and row.size == slots_in(item)
            and holds(item, items[at], row, 0, names)
        }
    }
    :structural(_, _) | :name(_) | :local(_) => true
    :list(nodes) | :call(_, nodes) => {
      expr is :list(exprs) | :call(_, exprs)
        and exprs.size == nodes.size
        and every at, child in nodes {
          holds(child, exprs[at], values, first + slots_before(nodes, at), names)
        }
    }
    :bind(index, inner) => {
      expr is :bind(local, body)
        and index < names.size
        and names[index] == local
        and holds(inner, body, values, first, names)
    }
  }
}

// The same, for a row of nodes and as many of `exprs`.
spec fn each_holds(
  nodes: [Node],
  exprs: [Expr],
  values: [Expr],
  first: Int,
  names: [Text],
) -> Bool {
  nodes.size <= exprs.size and every at, node in nodes {
    holds(node, exprs[at], values, first + slots_before(nodes, at), names)
  }
}

// Whether `slots` lists the types of the node's slots, from `first` on.
spec fn has_slots(node: Node, slots: [SlotType], first: Int) -> Bool {
  match node {
    :slot(slot) => 0 <= first < slots.size and slots[first] == slot
    :repeat(item) => {
      0 <= first < slots.size
        and slots[first] is :repeat(types)
        and types.size == slots_in(item)
        and has_slots(item, types, 0)
    }
    :structural(_, _) | :name(_) | :local(_) => true
    :list(nodes) | :call(_, nodes) => every at, child in nodes {
      has_slots(child, slots, first + slots_before(nodes, at))
    }
    :bind(_, inner) => has_slots(inner, slots, first)
  }
}

// Whether each of the node's slots can take its value, from `first` on.
spec fn accepts(node: Node, values: [Expr], first: Int) -> Bool {
  match node {
    :slot(slot) => 0 <= first < values.size and has_type(values[first], slot)
    :repeat(item) => {
      0 <= first < values.size
        and values[first] is :list(entries)
        and entries.size > 0
        and every entry in entries {
          entry is :list(row) and row.size == slots_in(item) and accepts(item, row, 0)
        }
    }
    :structural(_, _) | :name(_) | :local(_) => true
    :list(nodes) | :call(_, nodes) => every at, child in nodes {
      accepts(child, values, first + slots_before(nodes, at))
    }
    :bind(_, inner) => accepts(inner, values, first)
  }
}

// Whether `entry` is the list of `width` values from `first` on.
spec fn is_entry_of(entry: Expr, values: [Expr], first: Int, width: Int) -> Bool {
  0 <= first <= first + width <= values.size
    and entry is :list(row)
    and row == values[first..first + width]
}

pub spec fn is_marked_structural(operator: Str, at: Int, marks: [Mark]) -> Bool {
  any mark in marks {
    (mark is :argument(marked, position) and marked == operator and position == at)
      or (mark is :arguments_from(marked, first) and marked == operator and first <= at)
  }
}

pub spec fn is_marked_any(operator: Str, at: Int, marks: [Mark]) -> Bool {
  any mark in marks {
    (mark is :any_type(marked, position) and marked == operator and position == at)
      or (mark is :any_type_from(marked, first) and marked == operator and first <= at)
  }
}

pub spec fn is_marked_repeat(operator: Str, at: Int, marks: [Mark]) -> Bool {
  any mark in marks {
    (mark is :repeat(marked, position) and marked == operator and position == at)
      or (mark is :repeat_from(marked, first) and marked == operator and first <= at)
  }
}

pub spec fn is_marked_name(operator: Str, at: Int, marks: [Mark]) -> Bool {
  any mark in marks {
    (mark is :name(marked, position) and marked == operator and position == at)
      or (mark is :name_from(marked, first) and marked == operator and first <= at)
  }
}

// What the marks say of a list's item or a bind's body, given what they say of the list or bind.
spec fn inner_marking(outer: Marking) -> Marking { Marking { is_any: outer.is_any } }

// What the marks say of one argument, given what they say of the call. A structural mark wins.
spec fn argument_marking(outer: Marking, operator: Str, at: Int, marks: [Mark]) -> Marking {
  if is_marked_structural(operator, at, marks) { return Marking { is_structural: true } }

  Marking {
    is_any: outer.is_any or is_marked_any(operator, at, marks),
    is_repeat: is_marked_repeat(operator, at, marks),
    is_name: is_marked_name(operator, at, marks),
  }
}

// Each step of a path picks an item, an argument or (if it's 0) a bind's body. This returns what's
// at the first structural position that the path reaches, or none if it doesn't reach one. A list
// that's marked as a repeat may differ in length, so a step past its end picks its last item.
pub spec fn structural_at(expr: Expr, path: [Size], marks: [Mark]) -> Expr? {
  structural_in(expr, path, marks, unmarked)
}

spec fn structural_in(expr: Expr, path: [Size], marks: [Mark], marking: Marking) -> Expr? {
  decreases path.size

  if marking.is_structural { return expr }
  step = path.first() else return none
  match expr {
    :call(operator, arguments) if step < arguments.size => {
      own = argument_marking(marking, operator, step, marks)
      structural_in(arguments[step], path[1..], marks, own)
    }
    :list(items) if step < items.size or (marking.is_repeat and items.size > 0) => {
      structural_in(items[min(step, items.size - 1)], path[1..], marks, inner_marking(marking))
    }
    :bind(_, body) if step == 0 => structural_in(body, path[1..], marks, inner_marking(marking))
    else => none
  }
}

// Whether some values follow the pattern and have the slots' types. So each constant has its slot's
// type, and slots that share a parameter have a value in common.
spec fn keeps_types(pattern: Pattern, slots: [SlotType]) -> Bool {
  pattern.sources.size == slots.size
    and any row: List<Expr> { pattern.admits(row) and have_types(row, slots) }
}

// Whether every slot that has this parameter, up to `end`, takes the value.
spec fn Template.all_take(self, value: Expr, parameter: Size, end: Int) -> Bool {
  every slot, wanted in @shape.slots {
    if slot < end and @pattern.sources.get(slot) is some(:parameter(used)) and used == parameter {
      has_type(value, wanted)
    }
  }
}

// Whether `wanted` takes just what the parameter's first slot and its others up to `end` all take.
spec fn Template.is_narrowed(self, wanted: SlotType, parameter: Size, end: Int) -> Bool {
  @pattern.first_slots.get(parameter) is some(first)
    and @shape.slots.get(first) is some(own)
    and every value: Expr {
      has_type(value, wanted) == (has_type(value, own) and @all_take(value, parameter, end))
    }
}

// Whether an expression has the template's shape, and its values follow the pattern.
pub spec fn Template.admits(self, extracted: Extracted) -> Bool {
  extracted.shape == @shape and @pattern.admits(extracted.bindings.values)
}

// Whether `expr` is this template with these bindings in it.
pub spec fn Template.spells(self, expr: Expr, bindings: Bindings) -> Bool {
  bindings.values.size == @pattern.first_slots.size
    and @shape.spells(expr, @pattern.row_for(bindings.values), bindings.names)
}

// Whether a refusal is true of these bindings, where these types and this many names were wanted.
pub spec fn FillError.is_true_of(
  self,
  bindings: Bindings,
  types: [SlotType],
  name_count: Size,
) -> Bool {
  if not have_types(bindings.values, types) { return @faults_values(bindings.values, types) }
  if bindings.names.size == name_count { return @faults_name(bindings.names) }

  self is :wrong_name_count(counts)
    and counts.expected == name_count
    and counts.given == bindings.names.size
}

// Whether it gives the right counts, or else the first value of the wrong type.
spec fn FillError.faults_values(self, values: [Expr], types: [SlotType]) -> Bool {
  if values.size != types.size {
    return self is :wrong_value_count(counts)
      and counts.expected == types.size
      and counts.given == values.size
  }

  self is :wrong_type(at, wanted)
    and at < types.size
    and wanted == types[at]
    and not has_type(values[at], wanted)
    and have_types(values[..at], types[..at])
}

// Whether it's about a name, and any that it calls captured is one of these.
spec fn FillError.faults_name(self, locals: [Text]) -> Bool {
  self is :structural_name(_) or (self is :captured(local) and locals.has(local))
}

// Whether a node that's inside `depth` binds only uses names and binds that exist.
spec fn stays_in_range(node: Node, depth: Int, name_count: Int) -> Bool {
  match node {
    :slot(_) | :name(_) => true
    :structural(_, used) => every reference in used {
      if reference.level is some(level) { level < depth }
    }
    :local(level) => level < depth
    :repeat(item) => stays_in_range(item, depth, name_count)
    :list(nodes) | :call(_, nodes) => every child in nodes {
      stays_in_range(child, depth, name_count)
    }
    :bind(index, inner) => index < name_count and stays_in_range(inner, depth + 1, name_count)
  }
}

// Whether there's something to print in each of the node's slots, from `first` on.
spec fn Filling.suits(self, node: Node, first: Int) -> Bool {
  match self {
    :types(types) => any own: List<SlotType> {
      has_slots(node, own, first)
        and own.size == types.size
        and every slot, taken in types { keeps_repeats(taken, own[slot]) }
    }
    :values(values) => accepts(node, values, first)
    :sources(sources, types) => (any row: List<Expr> {
      accepts(node, row, first) and row.size == sources.size and every slot, source in sources {
        if source is :constant(value) { row[slot] == value }
      }
    })
      and any own: List<SlotType> {
        has_slots(node, own, first) and all_keep_repeats(types, sources, own)
      }
  }
}

// Whether `taken` has a repeat of the same width wherever `own` has one.
spec fn keeps_repeats(taken: SlotType, own: SlotType) -> Bool {
  claim if taken == own { result }

  :repeat(own_types) = own else return true
  taken is :repeat(types)
    and types.size == own_types.size
    and every at, inner in own_types { keeps_repeats(types[at], inner) }
}

// The same, for the type of each slot's parameter.
spec fn all_keep_repeats(types: [SlotType], sources: [Source], own: [SlotType]) -> Bool {
  own.size == sources.size and every slot, source in sources {
    if source is :parameter(parameter) {
      parameter < types.size and keeps_repeats(types[parameter], own[slot])
    }
  }
}
