// A shape that's been tightened to what a group's expressions have in common.

part of shapes

// Slots that never varied hold their values, and slots that were always equal share a parameter.
// Parameters are numbered afresh, from left to right.
pub type Template { shape: Shape, marks: Frozen<List<Mark>>, pattern: Pattern }
  claim @shape.is_standard(@marks) and keeps_types(@pattern, @shape.slots)

Template is Equal

// Whether some values follow the pattern and have the slots' types. So each constant has its slot's
// type, and slots that share a parameter have a value in common.
spec fn keeps_types(pattern: Pattern, slots: [SlotType]) -> Bool {
  pattern.sources.size == slots.size
    and any row: List<Expr> { pattern.admits(row) and have_types(row, slots) }
}

// A parameter takes just the values that all of its slots take.
pub fn Template.parameters(self) -> List<SlotType> {
  claim result.size == @pattern.first_slots.size
  claim every parameter, wanted in result {
    every value: Expr {
      has_type(value, wanted) == @all_take(value, parameter, @shape.slots.size)
    }
  }

  claim all_keep_repeats(result, @pattern.sources, @shape.slots)

  var types = @pattern.first_slots.map(slot => @shape.slots[slot])
  for slot, source in @pattern.sources {
    invariant every parameter, wanted in types { @is_narrowed(wanted, parameter, slot) }

    if source is :parameter(parameter) and types[parameter] != @shape.slots[slot] {
      types[parameter] = common_type(types[parameter], @shape.slots[slot])
    }
  }

  types
}

// Whether `wanted` takes just what the parameter's first slot and its others up to `end` all take.
spec fn Template.is_narrowed(self, wanted: SlotType, parameter: Size, end: Int) -> Bool {
  @pattern.first_slots.get(parameter) is some(first)
    and @shape.slots.get(first) is some(own)
    and every value: Expr {
      has_type(value, wanted) == (has_type(value, own) and @all_take(value, parameter, end))
    }
}

fn common_type(a: SlotType, b: SlotType) -> SlotType {
  proved require any value: Expr { has_type(value, a) and has_type(value, b) }
  claim every value: Expr {
    has_type(value, result) == (has_type(value, a) and has_type(value, b))
  }

  claim every own: SlotType {
    if keeps_repeats(a, own) or keeps_repeats(b, own) { keeps_repeats(result, own) }
  }

  match (a, b) {
    (:repeat(xs), :repeat(ys)) =>
      :repeat(List.filled_by(xs.size, at => common_type(xs[at], ys[at])))
    (:any, _) | (:list, :repeat(_)) => b
    else => a
  }
}

pub fn Template.fits(self, expr: Expr) -> Bool {
  claim result == @admits(extract(expr, @marks))

  @extract(expr) is not none
}

// Returns a value for each parameter and a name for each bind, or none if `expr` doesn't fit.
pub fn Template.extract(self, expr: Expr) -> Bindings? {
  claim (result is not none) == @admits(extract(expr, @marks))
  claim if result is some(bindings) { @spells(expr, bindings) }
  claim every bindings: Bindings {
    if @spells(expr, bindings) { result == bindings }
  }

  extracted = extract(expr, @marks)
  prove every bindings: Bindings {
    if @spells(expr, bindings) { @reads(extracted, bindings) }
  } by {
    template_extracts_one_way(self, expr, bindings, extracted)
  }

  if extracted.shape != @shape { return none }
  values = try @pattern.arguments_in(extracted.bindings.values)
  Bindings { values, names: extracted.bindings.names }
}

// Returns the expression that fits this template and has these bindings.
pub fn Template.fill(self, bindings: Bindings) -> Expr fails FillError {
  claim if succeeds {
    @spells(result, bindings) and have_types(bindings.values, @parameters())
  }

  claim every expr: Expr {
    if @spells(expr, bindings) { succeeds and result == expr }
  }

  claim if fails FillError(error) { error.is_true_of(bindings, @parameters(), @shape.name_count) }

  // These are checked first so that a failure gives a parameter's position, and not a slot's.
  check_values(bindings.values, @parameters())
  @shape.fill(Bindings { values: @pattern.row_for(bindings.values), names: bindings.names })
}
