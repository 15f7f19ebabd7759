// The terms that the promises use for values, types, depth, marks and refusals. alike.stet and
// truth.stet have those for sharing a shape and for reports. None of this is compiled.

part of shapes

// A literal value is a literal or a literal list, which is a list of literal values.
pub spec fn is_literal_value(expr: Expr) -> Bool {
  match expr {
    :literal(_) => true
    :list(items) => every item in items { is_literal_value(item) }
    :name(_) | :call(_, _) | :bind(_, _) => false
  }
}

pub spec fn has_type(value: Expr, slot: SlotType) -> Bool {
  claim if result { is_literal_value(value) == not takes_names(slot) }

  match slot {
    :null => value is :literal(:null)
    :bool => value is :literal(:bool(_))
    :int => value is :literal(:int(_))
    :float => value is :literal(:float(_))
    :text => value is :literal(:text(_))
    :custom(wanted) => value is :literal(:custom(type_name, _)) and type_name == wanted
    :list => value is :list(_) and is_literal_value(value)
    :any => is_literal_value(value)
    :name => value is :name(_)
    :repeat(types) => value is :list(entries) and entries.size > 0 and every entry in entries {
      entry is :list(values)
        and values.size == types.size
        and every at, wanted in types { has_type(values[at], wanted) }
    }
  }
}

// Whether it's the type of a name slot, or of a repeat that has one.
pub spec fn takes_names(slot: SlotType) -> Bool {
  slot is :name or (slot is :repeat(types) and any inner in types { takes_names(inner) })
}

// Whether it's a type that a slot can have without a mark. A literal value has just one.
pub spec fn is_plain(slot: SlotType) -> Bool { slot is not :any | :repeat(_) | :name }

pub spec fn have_types(values: [Expr], slots: [SlotType]) -> Bool {
  values.size == slots.size and every at, value in values { has_type(value, slots[at]) }
}

// An expression with nothing inside it has depth 1. Any other is one deeper than the deepest thing
// inside it.
pub spec fn depth_of(expr: Expr) -> Int {
  claim result >= 1

  match expr {
    :literal(_) | :name(_) => 1
    :list(children) | :call(_, children) => 1 + greatest_depth(children, children.size)
    :bind(_, body) => 1 + depth_of(body)
  }
}

// The depth of the deepest of the first `count` expressions, or 0 if there are none.
spec fn greatest_depth(exprs: [Expr], count: Int) -> Int {
  require 0 <= count <= exprs.size
  claim result >= 0 and every at in 0..count { depth_of(exprs[at]) <= result }
  claim if count > 0 {
    any at in 0..count { depth_of(exprs[at]) == result }
  }

  if count == 0 { return 0 }
  max(greatest_depth(exprs, count - 1), depth_of(exprs[count - 1]))
}

// Whether `expr` uses this name outside every bind of it.
pub spec fn is_free(spelling: Str, expr: Expr) -> Bool {
  match expr {
    :literal(_) => false
    :name(written) => written == spelling
    :list(children) | :call(_, children) => any child in children { is_free(spelling, child) }
    :bind(local, body) => local != spelling and is_free(spelling, body)
  }
}

pub spec fn is_marked_structural(operator: Str, at: Int, marks: [Mark]) -> Bool {
  any mark in marks {
    (mark is :argument(marked, position) and marked == operator and position == at)
      or (mark is :arguments_from(marked, first) and marked == operator and first <= at)
  }
}

pub spec fn is_marked_any(operator: Str, at: Int, marks: [Mark]) -> Bool {
  any mark in marks {
    (mark is :any_type(marked, position) and marked == operator and position == at)
      or (mark is :any_type_from(marked, first) and marked == operator and first <= at)
  }
}

pub spec fn is_marked_repeat(operator: Str, at: Int, marks: [Mark]) -> Bool {
  any mark in marks {
    (mark is :repeat(marked, position) and marked == operator and position == at)
      or (mark is :repeat_from(marked, first) and marked == operator and first <= at)
  }
}

pub spec fn is_marked_name(operator: Str, at: Int, marks: [Mark]) -> Bool {
  any mark in marks {
    (mark is :name(marked, position) and marked == operator and position == at)
      or (mark is :name_from(marked, first) and marked == operator and first <= at)
  }
}

// What the marks say of a whole expression. This and the next two share no constant or default with
// marks.stet, which is proved against them.
spec fn no_marking() -> Marking {
  Marking { is_structural: false, is_any: false, is_repeat: false, is_name: false }
}

// What the marks say of a list's item or a bind's body, given what they say of the list or bind.
spec fn inner_marking(outer: Marking) -> Marking {
  Marking { ..no_marking(), is_any: outer.is_any }
}

// What the marks say of one argument, given what they say of the call. A structural mark wins.
spec fn argument_marking(outer: Marking, operator: Str, at: Int, marks: [Mark]) -> Marking {
  if is_marked_structural(operator, at, marks) {
    return Marking { ..no_marking(), is_structural: true }
  }

  Marking {
    is_structural: false,
    is_any: outer.is_any or is_marked_any(operator, at, marks),
    is_repeat: is_marked_repeat(operator, at, marks),
    is_name: is_marked_name(operator, at, marks),
  }
}

// Each step of a path picks an item, an argument or (if it's 0) a bind's body. This returns what's
// at the first structural position that the path reaches, or none if it doesn't reach one. A list
// that's marked as a repeat may differ in length, so a step past its end picks its last item.
pub spec fn structural_at(expr: Expr, path: [Size], marks: [Mark]) -> Expr? {
  structural_in(expr, path, marks, no_marking())
}

spec fn structural_in(expr: Expr, path: [Size], marks: [Mark], marking: Marking) -> Expr? {
  decreases path.size

  if marking.is_structural { return expr }
  step = path.first() else return none
  match expr {
    :call(operator, arguments) if step < arguments.size => {
      own = argument_marking(marking, operator, step, marks)
      structural_in(arguments[step], path[1..], marks, own)
    }
    :list(items) if step < items.size or (marking.is_repeat and items.size > 0) => {
      structural_in(items[min(step, items.size - 1)], path[1..], marks, inner_marking(marking))
    }
    :bind(_, body) if step == 0 => structural_in(body, path[1..], marks, inner_marking(marking))
    else => none
  }
}

// Whether every slot that has this parameter, up to `end`, takes the value.
spec fn Template.all_take(self, value: Expr, parameter: Size, end: Int) -> Bool {
  every slot, wanted in @shape.slots {
    if slot < end and @pattern.sources.get(slot) is some(:parameter(used)) and used == parameter {
      has_type(value, wanted)
    }
  }
}

// Whether a refusal is true of these bindings, where these types and this many names were wanted.
pub spec fn FillError.is_true_of(
  self,
  bindings: Bindings,
  types: [SlotType],
  name_count: Size,
) -> Bool {
  if not have_types(bindings.values, types) { return @faults_values(bindings.values, types) }
  if bindings.names.size == name_count { return @faults_name(bindings.names) }

  self is :wrong_name_count(counts)
    and counts.expected == name_count
    and counts.given == bindings.names.size
}

// Whether it gives the right counts, or else the first value of the wrong type.
spec fn FillError.faults_values(self, values: [Expr], types: [SlotType]) -> Bool {
  if values.size != types.size {
    return self is :wrong_value_count(counts)
      and counts.expected == types.size
      and counts.given == values.size
  }

  self is :wrong_type(at, wanted)
    and at < types.size
    and wanted == types[at]
    and not has_type(values[at], wanted)
    and have_types(values[..at], types[..at])
}

// Whether it's about a name, and any that it calls captured is one of these.
spec fn FillError.faults_name(self, locals: [Text]) -> Bool {
  self is :structural_name(_) or (self is :captured(local) and locals.has(local))
}
