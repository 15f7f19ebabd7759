import shapes { Bindings, Mark, Workload, bind, call, extract, float, int, list, name, null, text }
import ./helpers { g, limit, marks, row, shape_of }
import ./samples { sample_values }

test "values of different types share a shape, and a name doesn't" {
  var workload = Workload(marks)
  workload.add(row([int(1), text("a")]))
  workload.add(row([int(2), null()]))
  workload.add(row([int(3), null()]))
  workload.add(row([float(4.5), list([int(7)])]))
  workload.add(row([int(5), name("x")]))

  lines = workload.groups().map(group => "{group.count} of {group.shape}")
  expect lines == ["4 of row($0:any, $1:any)", "1 of row($0:any, x)"]
}

test "an any slot takes every literal and literal list, and keeps it exactly" {
  shape = shape_of(row([int(1)]))
  for value in sample_values.flat_map(values => values) {
    expect shape.fill(Bindings { values: [value] }) == row([value])
    expect extract(row([value]), marks).bindings.values == [value]
  }
}

test "an any slot takes nothing else" {
  other = each(name("x"), g(int(1)), bind("x", int(1)), list([int(1), list([name("x")])]))
  shape = shape_of(row([int(1), text("a")]))
  expect shape.fill(Bindings { values: [int(1), other] }) fails :wrong_type(1, :any)
}

test "the mark covers its arguments however deep, and no others" {
  deep = bind("x", g(list([int(1), name("x"), list([int(2)])])))
  expr = call("f", [int(0), deep, int(3)])
  expect "{extract(expr, [:any_type("f", 1)]).shape}"
    == "f($0:int, #0 => g([$1:any, #0, $2:any]), $3:int)"
  expect "{extract(expr, [:any_type_from("f", 1)]).shape}"
    == "f($0:int, #0 => g([$1:any, #0, $2:any]), $3:any)"
}

test "a structural mark wins inside an argument of any type" {
  shape = shape_of(row([g(int(1)), limit(int(10))]))
  expect "{shape}" == `row(g($0:any), limit({10}))`
  expect shape == shape_of(row([g(null()), limit(int(10))]))
  expect shape != shape_of(row([g(int(1)), limit(null())]))
}

test "a structural mark wins on the same argument, and around it" {
  both = marks + [Mark.argument("row", 1)]
  expect "{extract(row([int(1), int(2)]), each(both, both.reversed())).shape}" == `row($0:any, {2})`
  expect "{shape_of(limit(row([int(1)])))}" == `limit({row(1)})`
}

test "1 and 1.0 are different values in an any slot" {
  var workload = Workload(marks)
  workload.add(row([int(1), int(1)]))
  workload.add(row([float(1.0), int(1)]))

  group = workload.groups()[0]
  expect group.equal_slots.is_empty() and "{group.template}" == "row($0:any, 1)"
  expect not group.template.fits(row([int(1), float(1.0)]))
}

test "a template fits types that it hasn't seen" {
  var workload = Workload(marks)
  for n in [1, 2] { workload.add(row([int(n)])) }

  template = workload.groups()[0].template
  expect template.parameters() == [:any] and template.fits(row([text("a")]))
  expect template.fill(Bindings { values: [null()] }) == row([null()])
}

test "a parameter that an any slot shares with an int slot is an int" {
  var workload = Workload(marks)
  for n in [7, 8] { workload.add(call("g", [row([int(n)]), int(n)])) }

  group = workload.groups()[0]
  expect group.equal_slots == [[0, 1]] and group.template.parameters() == [:int]
  expect "{group.template}" == "g(row($0:int), $0:int)"
  expect "{group.template.fill(Bindings { values: [int(9)] })}" == "g(row(9), 9)"
  expect group.template.fill(Bindings { values: [null()] }) fails :wrong_type(0, :int)
}

test "it's an int wherever the int slot is" {
  typed = each(0..3)
  var workload = Workload(marks)
  for n in [7, 8] {
    workload.add(call("g", List.filled_by(3, at => if at == typed {
      int(n)
    } else {
      row([int(n)])
    })))
  }

  expect workload.groups()[0].template.parameters() == [:int]
}
