import random
import shapes { Bindings, ConstantSlot, Expr, Group, call, float, int, list }
import ./helpers { group_of }
import ./samples { one_of, sample_values }

fn group_of_rows(rows: [List<Expr>]) -> Group {
  group_of(rows.map(row => call("f", row)), under: [])
}

fn group_of_ints(rows: List<List<Int>>) -> Group { group_of_rows(rows.map(row => row.map(int))) }

test "slots that never vary and slots that are always equal are reported" {
  group = group_of_ints([[1, 7, 1, 3], [2, 7, 2, 2], [5, 7, 5, 4]])
  expect group.constant_slots == [ConstantSlot { slot: 1, value: int(7) }]
  expect group.equal_slots == [[0, 2]]
}

test "in a group of one, every slot is constant" {
  group = group_of_ints([[4, 5, 4]])
  expect group.constant_slots.map(constant => constant.slot) == [0, 1, 2]
  expect group.equal_slots == [[0, 2]]
}

test "slots that part together stay equal to each other" {
  expect group_of_ints([[1, 1, 1, 1], [2, 3, 2, 3]]).equal_slots == [[0, 2], [1, 3]]
}

test "one exception counts, however early it came" {
  group = group_of_ints([[1, 2], [3, 3], [3, 3], [3, 3]])
  expect group.constant_slots.is_empty() and group.equal_slots.is_empty()
}

test "lists are compared item by item, and floats by their bits" {
  nan = float(0.0 / 0.0)
  up = list([int(1), int(2)])
  down = list([int(2), int(1)])
  group = group_of_rows([[up, up, up, nan, float(0.0)], [down, up, down, nan, float(-0.0)]])
  expect group.constant_slots.map(constant => constant.slot) == [1, 3]
  expect group.equal_slots == [[0, 2]]
}

test "a slot of any type can be constant, or equal to another" {
  value = sample_values[each(0..sample_values.size)][0]
  group = group_of_rows([[value, int(8), value], [value, int(9), value]])
  expect group.constant_slots == [ConstantSlot { slot: 0, value }, ConstantSlot { slot: 2, value }]
  expect group.equal_slots == [[0, 2]]
}

test "one exception counts, however late it came" {
  group = group_of_ints(List.filled_by(70_000, n => [7, 7, n, n]) + [[7, 8, 0, 1]])
  expect group.count == 70_001
  expect group.constant_slots == [ConstantSlot { slot: 0, value: int(7) }]
  expect group.equal_slots.is_empty()
}

fn expect_report_of(rows: [List<Expr>]) {
  width = rows[0].size
  columns = List.filled_by(width, slot => rows.map(row => row[slot]))

  var constants = List<ConstantSlot>(), sets = List<List<Size>>()
  for slot, column in columns {
    if column.all(value => value == column[0]) {
      constants.push(ConstantSlot { slot, value: column[0] })
    }

    var same = List<Size>()
    for other in 0..width {
      if columns[other] == column { same.push(other) }
    }

    if same.size > 1 and same[0] == slot { sets.push(same) }
  }

  group = group_of_rows(rows)
  expect group.count == rows.size
  expect group.constant_slots == constants
  expect group.equal_slots == sets
}

test "the report agrees with a comparison of whole columns" {
  var rng = random.new(3)
  for _ in 0..3000 {
    width = rng.below(7)
    expect_report_of(
      List.filled_by(1 + rng.below(4), _ => List.filled_by(width, _ => int(rng.below(3))))
    )
  }
}

// Returns the values that each slot can hold. It uses two types, so that slots are often equal.
fn sample_choices(edit rng: random.Rng, width: Size) -> List<List<Expr>> {
  types = List.filled_by(2, _ => sample_values[rng.below(sample_values.size)])
  List.filled_by(width, _ => types[rng.below(2)])
}

// Most values are the same as in `usual`, so that constants and equal slots last for many rows.
fn sample_row(usual: [Expr], choices: [List<Expr>], edit rng: random.Rng) -> List<Expr> {
  List.filled_by(usual.size, slot => {
    if rng.below(8) == 0 { one_of(choices[slot], edit rng) } else { usual[slot] }
  })
}

test "the report agrees with whole columns for every type, and for long and wide groups" {
  (width, most_rows, rounds) = each((6, 4, 1000), (12, 40, 100), (300, 6, 3))
  var rng = random.new(5)
  for _ in 0..rounds {
    choices = sample_choices(edit rng, width)
    usual = choices.map(values => one_of(values, edit rng))
    expect_report_of(
      List.filled_by(1 + rng.below(most_rows), _ => sample_row(usual, choices, edit rng))
    )
  }
}

test "a template fits just the rows that keep to the report" {
  var rng = random.new(6), fitted = 0, refused = 0
  for _ in 0..2000 {
    choices = sample_choices(edit rng, 6)
    usual = choices.map(values => one_of(values, edit rng))
    group =
      group_of_rows(List.filled_by(1 + rng.below(6), _ => sample_row(usual, choices, edit rng)))

    row = sample_row(usual, choices, edit rng)
    keeps_to_it = group.constant_slots.all(constant => row[constant.slot] == constant.value)
      and group.equal_slots.all(slots => slots.all(slot => row[slot] == row[slots[0]]))
    expect group.template.fits(call("f", row)) == keeps_to_it
    if keeps_to_it { fitted += 1 } else { refused += 1 }

    // Each parameter stands for the first of some varying slots that are equal.
    var values = List<Expr>()
    for slot, value in row {
      is_constant = group.constant_slots.any(constant => constant.slot == slot)
      is_repeat = group.equal_slots.any(slots => slots[1..].has(slot))
      if not is_constant and not is_repeat { values.push(value) }
    }

    filled = group.template.fill(Bindings { values })
    expect group.template.extract(filled) == Bindings { values }
    expect (filled == call("f", row)) == keeps_to_it
  }

  expect fitted > 300 and refused > 300
}
