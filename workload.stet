// Groups expressions by their shapes, and reports what each group has in common.

part of shapes

// It keeps a summary for each shape, and not the expressions, so it only grows with new shapes.
pub type Workload { pub readonly marks: List<Mark>, tallies: Map<Shape, Tally> }

type Tally { count: Int, pattern: Pattern }

// A report on the expressions of one shape. It doesn't change when more are added.
pub data Group {
  id: Size,  // Groups are numbered from 0, in the order that their shapes were first seen.
  shape: Shape,
  count: Int,
  // The slots that had the same value in every expression, in order.
  constant_slots: List<ConstantSlot>,
  // Each set of two or more slots that were equal to each other in every expression, whether or
  // not they varied. The sets are in order of their first slots.
  equal_slots: List<List<Size>>,
  template: Template,
}

pub data ConstantSlot { slot: Size, value: Expr }

pub fn Workload.new(take marks: List<Mark> = []) -> Workload { Workload { marks, tallies: Map() } }

// Returns the id of the group that `expr` joined.
pub fn Workload.add(edit self, expr: Expr) -> ignorable Size {
  claim @marks == old @marks
  claim @covers(result, extract(expr, @marks))
  claim every id: Size {
    every earlier: Extracted {
      if (old self).covers(id, earlier) { @covers(id, earlier) }
    }
  }

  Extracted { shape, bindings } = extract(expr, @marks)
  if @tallies.position(shape) is some(id) {
    edit tally = @tallies.value_at(id)
    tally.pattern = tally.pattern.widened(bindings.values)
    tally.count += 1
    return id
  }

  @tallies[shape] = Tally { count: 1, pattern: Pattern(bindings.values) }
  @tallies.size - 1
}

pub fn Workload.group(self, id: Int) -> Group? {
  if 0 <= id < @tallies.size { @report(id) } else { none }
}

// The largest group comes first. Groups of the same size are in order of their ids.
pub fn Workload.groups(self) -> List<Group> {
  var groups = List.filled_by(@tallies.size, id => @report(id))
  groups.sort_by(group => -group.count)
  groups
}

fn Workload.report(self, id: Size) -> Group {
  shape = @tallies.key_at(id)
  tally = @tallies.value_at(id)
  Group {
    id,
    shape,
    count: tally.count,
    constant_slots: constant_slots(tally.pattern),
    equal_slots: tally.pattern.equal_slots(),
    template: Template { shape, marks: @marks, pattern: tally.pattern },
  }
}

fn constant_slots(learned: Pattern) -> List<ConstantSlot> {
  var constants = List<ConstantSlot>()
  for slot, source in learned.sources {
    if source is :constant(value) { constants.push(ConstantSlot { slot, value }) }
  }

  constants
}
