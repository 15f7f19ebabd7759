// What a report says of a group's `any` slots and repeats.

import random
import shapes {
  AnySlot, ConstantSlot, Expr, Group, RepeatSlot, SlotType, TypeCount, call, custom, float, int,
  list, null, slot_type, text,
}
import ./helpers { batch, group_of, insert, row }
import ./samples { one_of, sample_values }

fn types_seen(group: Group) -> List<Text> {
  group.any_slots.map(each => {
    "{each.slot}: {each.types.map(seen => "{seen.slot_type} {seen.count}").join(", ")}"
  })
}

test "each any slot's types are counted, the most common first" {
  group = group_of([
    row([int(1), text("a")]),
    row([int(2), null()]),
    row([int(3), null()]),
    row([float(4.5), list([int(7)])]),
  ])

  expect types_seen(group) == ["0: int 3, float 1", "1: null 2, text 1, list 1"]
}

test "ties go by which was seen first, and not by which reached its count first" {
  values: List<Expr> = [
    custom("date", "1"),
    null(),
    custom("time", "1"),
    null(),
    custom("date", "2"),
  ]
  expect types_seen(group_of(values.map(value => row([value]))))
    == [`0: "date" 2, null 2, "time" 1`]
}

test "a repeat's fewest and most items are reported" {
  expect group_of([batch([1]), batch([2, 3, 4])]).repeats
    == [RepeatSlot { slot: 0, fewest: 1, most: 3 }]
  expect group_of([batch([1, 2])]).repeats == [RepeatSlot { slot: 0, fewest: 2, most: 2 }]
}

test "other slots aren't reported, and nor are those inside a repeat" {
  group =
    group_of([call("g", [int(1), insert([row([int(1), batch([1, 2])])]), row([null()]), list([])])])
  expect types_seen(group) == ["2: null 1"]
  expect group.repeats == [RepeatSlot { slot: 1, fewest: 1, most: 1 }]
  expect group.constant_slots.map(constant => constant.slot) == [0, 1, 2, 3]
}

test "a repeat is constant, or equal to another, by its whole value" {
  group =
    group_of([1, 2].map(n => call("g", [batch([7, 8]), batch([n]), batch([n, n]), batch([n])])))
  expect group.constant_slots
    == [ConstantSlot { slot: 0, value: list([list([int(7)]), list([int(8)])]) }]
  expect group.equal_slots == [[1, 3]]
}

// Takes the most common of the types that are left, until none is.
fn counted(column: [Expr]) -> List<TypeCount> {
  var left: List<SlotType> = column.filter_map(slot_type), counts = List<TypeCount>()
  while left.max_by(seen => left.count(other => other == seen)) is some(most) {
    count = left.count(other => other == most)
    first = left.filter(seen => left.count(other => other == seen) == count)[0]
    counts.push(TypeCount { slot_type: first, count })
    left = left.filter(other => other != first)
  }

  counts
}

test "the types and lengths agree with whole columns" {
  values = sample_values.flat_map(same_type => same_type)
  var rng = random.new(9)
  for _ in 0..500 {
    count = 1 + rng.below(30)
    columns = List.filled_by(2, _ => List.filled_by(count, _ => one_of(values, edit rng)))
    lengths = List.filled_by(2, _ => List.filled_by(count, _ => 1 + rng.below(9)))
    group = group_of(List.filled_by(count, n => call("g", [
      batch(List.filled(lengths[0][n], 1)),
      row([columns[0][n], batch(List.filled(lengths[1][n], 1)), columns[1][n]]),
    ])))

    expect group.any_slots
      == [0, 1].map(at => AnySlot { slot: 2 * at + 1, types: counted(columns[at]) })
    expect group.repeats == [0, 1].map(at => {
      sorted = lengths[at].sorted()
      RepeatSlot { slot: 2 * at, fewest: sorted[0], most: sorted[count - 1] }
    })
  }
}
