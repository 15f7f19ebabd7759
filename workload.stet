// Groups expressions by their shapes.

part of shapes

// It keeps a summary for each shape, and not the expressions, so it only grows with new shapes.
pub type Workload { marks: List<Mark>, tallies: Map<Shape, Tally> }

type Tally { count: Int }

// A report on the expressions of one shape. It doesn't change when more are added.
pub data Group {
  id: Size,  // Groups are numbered from 0, in the order that their shapes were first seen.
  shape: Shape,
  count: Int,
}

pub fn Workload.new(take marks: List<Mark> = []) -> Workload { Workload { marks, tallies: Map() } }

// Returns the id of the group that `expr` joined.
pub fn Workload.add(edit self, expr: Expr) -> ignorable Size {
  extracted = extract(expr, @marks)
  id = @tallies.position_or_insert(extracted.shape, Tally { count: 0 })
  @tallies.value_at(id).count += 1
  id
}

pub fn Workload.group(self, id: Int) -> Group? {
  if 0 <= id < @tallies.size { @report(id) } else { none }
}

// The largest group comes first. Groups of the same size are in order of their ids.
pub fn Workload.groups(self) -> List<Group> {
  var groups = List.filled_by(@tallies.size, id => @report(id))
  groups.sort_by(group => -group.count)
  groups
}

fn Workload.report(self, id: Size) -> Group {
  Group { id, shape: @tallies.key_at(id), count: @tallies.value_at(id).count }
}
