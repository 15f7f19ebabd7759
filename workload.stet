// Groups expressions by their shapes, and reports what each group has in common.

part of shapes

// It keeps a summary for each shape, and not the expressions. It grows with each new shape, and
// with each new custom type that an `any` slot holds.
pub type Workload {
  pub readonly marks: List<Mark>,
  pub readonly depth_limit: Int,
  shared_marks: Frozen<List<Mark>>,  // Templates share this, so that groups don't each copy them.
  tallies: Map<Shape, Tally>,
  // What was extracted from each expression. This is only for claims, and is never stored.
  pub readonly added: ProofOnly<List<Extracted>> = proof_only([]),
}
  claim @shared_marks.value == @marks
  claim every extracted in @added { @tallies.has(extracted.shape) }
  claim every shape, tally in @tallies {
    shape.is_standard(@marks) and keeps_types(tally.pattern, shape.slots)
  }
  claim every shape, tally in @tallies {
    tally.rows == rows_of(shape, @added) and tally.slots == shape.slots
  }

type Tally {
  count: Int,
  pattern: Pattern,
  variety: Variety,
  slots: ProofOnly<List<SlotType>>,
  rows: ProofOnly<List<List<Expr>>>,
}
  claim @count == @rows.size and @pattern.describes(@rows)
  claim have_types(@rows[0], @slots) and @variety.describes(@slots, @rows)

fn Tally.new(slots: [SlotType], row: [Expr]) -> Tally {
  proved require have_types(row, slots)
  claim result.rows == [row] and result.slots == slots

  Tally {
    count: 1,
    pattern: Pattern(row),
    variety: Variety(slots, row),
    slots: proof_only(slots),
    rows: proof_only([row]),
  }
}

fn Tally.add(edit self, row: [Expr]) {
  proved require have_types(row, @slots)
  claim @rows == old @rows + [row] and @slots == old @slots

  @pattern = @pattern.widened(row)
  @variety.add(row, @slots, @rows)
  @count += 1
  @rows = proof_only(@rows + [row])
}

// A report on the expressions of one shape. It doesn't change when more are added.
pub data Group {
  id: Size,  // Groups are numbered from 0, in the order that their shapes were first seen.
  shape: Shape,
  count: Int,
  // The slots that had the same value in every expression, in order.
  constant_slots: List<ConstantSlot>,
  // Each set of two or more slots that were equal to each other in every expression, whether or
  // not they varied. The sets are in order of their first slots.
  equal_slots: List<List<Size>>,
  any_slots: List<AnySlot>,   // In order. This leaves out the slots inside repeats.
  repeats: List<RepeatSlot>,  // So does this.
  template: Template,
}

pub data ConstantSlot { slot: Size, value: Expr }

// The default limit suits a native program. README.md gives one for builds with a smaller stack.
pub fn Workload.new(take marks: List<Mark> = [], depth_limit: Int = 50_000) -> Workload {
  claim result.marks == marks and result.depth_limit == depth_limit and result.added == []

  Workload { marks, depth_limit, shared_marks: Frozen.of(marks), tallies: Map() }
}

// Returns the id of the group that `expr` joined. It fails if `expr` is deeper than the limit.
pub fn Workload.add(edit self, expr: Expr) -> ignorable Size fails DepthError {
  claim fails == (depth_of(expr) > @depth_limit)
  claim if fails DepthError(error) { error.limit == @depth_limit and identical(self, old self) }

  // A refusal is no use if the stack has already overflowed.
  claim before extract(given, _) { depth_of(given) <= old @depth_limit }

  claim @marks == old @marks and @depth_limit == old @depth_limit
  claim if succeeds {
    @added == old @added + [extract(expr, @marks)]
      and @covers(result, extract(expr, @marks))
      and @tallies.size == max(old @tallies.size, result + 1)
      and result <= old @tallies.size
  }

  claim every id: Size {
    every earlier: Extracted {
      if (old self).covers(id, earlier) { @covers(id, earlier) }
    }
  }

  if not is_within_depth(expr, @depth_limit) { fail DepthError { limit: @depth_limit } }

  Extracted { shape, bindings } = extract(expr, @marks)
  @added = proof_only(@added + [Extracted { shape, bindings }])
  if @tallies.position(shape) is some(id) {
    @tallies.value_at(id).add(bindings.values)
    return id
  }

  tally = Tally(shape.slots, bindings.values)
  @tallies[shape] = tally
  @tallies.size - 1
}

pub fn Workload.group(self, id: Int) -> Group? {
  claim (result is not none) == (0 <= id < @tallies.size)
  claim if result is some(group) { @is_reported_by(group) and group.id == id }

  if 0 <= id < @tallies.size { @report(id) } else { none }
}

// The largest group comes first. Groups of the same size are in order of their ids.
pub fn Workload.groups(self) -> List<Group> {
  claim every group in result { @is_reported_by(group) }
  claim every id in 0..@tallies.size {
    any group in result { group.id == id }
  }

  claim every extracted in @added {
    any group in result { group.shape == extracted.shape }
  }

  claim are_in_order(result)

  var groups = List.filled_by(@tallies.size, id => @report(id))
  groups.sort_by(group => -group.count)
  groups
}

fn Workload.report(self, id: Size) -> Group {
  proved require id < @tallies.size
  claim result.id == id and @is_reported_by(result)

  shape = @tallies.key_at(id)
  tally = @tallies.value_at(id)
  Group {
    id,
    shape,
    count: tally.count,
    constant_slots: constant_slots(tally.pattern),
    equal_slots: tally.pattern.equal_slots(),
    any_slots: tally.variety.any_slots.map(types => types.report(tally.rows)),
    repeats: tally.variety.repeats,
    template: Template { shape, marks: @shared_marks, pattern: tally.pattern },
  }
}

fn constant_slots(learned: Pattern) -> List<ConstantSlot> {
  claim every constant in result {
    learned.sources.get(constant.slot) is some(:constant(value)) and value == constant.value
  }

  claim every slot, source in learned.sources {
    if source is :constant(_) {
      any constant in result { constant.slot == slot }
    }
  }

  claim every at in 1..result.size { result[at - 1].slot < result[at].slot }

  var constants = List<ConstantSlot>()
  for slot, source in learned.sources {
    if source is :constant(value) { constants.push(ConstantSlot { slot, value }) }
  }

  constants
}
