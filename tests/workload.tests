import shapes { Expr, Mark, Workload, call, int, name, text }

fn equals(column: Str, value: Expr) -> Expr { call("=", [name(column), value]) }

test "an empty workload has no groups" {
  expect Workload().groups().is_empty()
  expect Workload().group(each(-1, 0)) is none
}

test "groups are listed by size, and then by when they were first seen" {
  var workload = Workload()
  expect workload.add(equals("age", int(1))) == 0
  expect workload.add(equals("id", int(1))) == 1
  expect workload.add(equals("id", text("1"))) == 2
  expect workload.add(equals("id", int(2))) == 1

  lines = workload.groups().map(group => "{group.id}: {group.count} of {group.shape}")
  expect lines == ["1: 2 of =(id, $0:int)", "0: 1 of =(age, $0:int)", "2: 1 of =(id, $0:text)"]
  expect workload.group(1)?.count == 2
  expect workload.group(3) is none
}

test "many groups are listed in order, with ties by their ids" {
  var workload = Workload()
  for round in 0..3 {
    for id in 0..300 {
      if id % 3 >= round { expect workload.add(equals("c{id}", int(round))) == id }
    }
  }

  groups = workload.groups()
  expect groups.size == 300
  for at, group in groups {
    expect group.count == 3 - at / 100
    expect group.id == at % 100 * 3 + group.count - 1
    expect workload.group(group.id) == group
  }
}

test "a report doesn't change when more is added" {
  var workload = Workload()
  workload.add(equals("id", int(1)))
  before = workload.groups()[0]
  workload.add(equals("id", int(2)))
  expect before.count == 1 and "{before.template}" == "=(id, 1)"
  expect "{workload.groups()[0].template}" == "=(id, $0:int)"
}

test "a workload uses its marks" {
  var workload = Workload([:argument("=", 1)])
  for n in [1, 2, 2] { workload.add(equals("id", int(n))) }
  expect workload.groups().map(group => "{group.shape}") == [`=(id, {2})`, `=(id, {1})`]
}

test "a workload's marks read as a list" {
  marks: List<Mark> = [:argument("=", 1), :arguments_from("f", 0)]
  workload = Workload(marks)
  expect workload.marks == marks and workload.marks.size == 2 and workload.marks[0] == marks[0]
  expect Workload(workload.marks).marks == marks
  expect Workload(workload.marks + marks).marks.size == 4
  for mark in workload.marks { expect marks.has(mark) }
}

test "templates from two workloads are equal if their marks are too" {
  var one = Workload([:argument("f", 0)]), other = Workload([:argument(each("f", "g"), 0)])
  one.add(int(1))
  other.add(int(1))
  expect (one.groups()[0].template == other.groups()[0].template) == (one.marks == other.marks)
}
