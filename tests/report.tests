import random
import shapes { ConstantSlot, Expr, Group, Workload, call, float, int, list }

fn group_of(rows: [List<Expr>]) -> Group {
  var workload = Workload()
  for row in rows { expect workload.add(call("f", row)) == 0 }
  workload.group(0) else panic("no rows")
}

fn group_of_ints(rows: List<List<Int>>) -> Group { group_of(rows.map(row => row.map(int))) }

test "slots that never vary and slots that are always equal are reported" {
  group = group_of_ints([[1, 7, 1, 3], [2, 7, 2, 2], [5, 7, 5, 4]])
  expect group.constant_slots == [ConstantSlot { slot: 1, value: int(7) }]
  expect group.equal_slots == [[0, 2]]
}

test "in a group of one, every slot is constant" {
  group = group_of_ints([[4, 5, 4]])
  expect group.constant_slots.map(constant => constant.slot) == [0, 1, 2]
  expect group.equal_slots == [[0, 2]]
}

test "slots that part together stay equal to each other" {
  expect group_of_ints([[1, 1, 1, 1], [2, 3, 2, 3]]).equal_slots == [[0, 2], [1, 3]]
}

test "one exception counts, however early it came" {
  group = group_of_ints([[1, 2], [3, 3], [3, 3], [3, 3]])
  expect group.constant_slots.is_empty() and group.equal_slots.is_empty()
}

test "lists are compared item by item, and floats by their bits" {
  nan = float(0.0 / 0.0)
  up = list([int(1), int(2)])
  down = list([int(2), int(1)])
  group = group_of([[up, up, up, nan, float(0.0)], [down, up, down, nan, float(-0.0)]])
  expect group.constant_slots.map(constant => constant.slot) == [1, 3]
  expect group.equal_slots == [[0, 2]]
}

test "the report agrees with a comparison of whole columns" {
  var rng = random.new(3)
  for _ in 0..3000 {
    width = rng.below(7)
    rows = List.filled_by(1 + rng.below(4), _ => List.filled_by(width, _ => rng.below(3)))
    columns = List.filled_by(width, slot => rows.map(row => row[slot]))

    var constants = List<ConstantSlot>(), sets = List<List<Size>>()
    for slot, column in columns {
      if column.all(n => n == column[0]) {
        constants.push(ConstantSlot { slot, value: int(column[0]) })
      }

      var same = List<Size>()
      for other in 0..width {
        if columns[other] == column { same.push(other) }
      }

      if same.size > 1 and same[0] == slot { sets.push(same) }
    }

    group = group_of_ints(rows)
    expect group.count == rows.size
    expect group.constant_slots == constants
    expect group.equal_slots == sets
  }
}
