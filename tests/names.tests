import shapes {
  Bindings, Expr, FillError, Mark, Shape, Workload, bind, call, custom, extract, int, list, name,
  null, slot_type, text,
}

const marks: List<Mark> = [
  :name("select", 0),
  :name_from("join", 0),
  :any_type_from("row", 0),
  :repeat("insert", 1),
  :argument("limit", 0),
]

fn shape_of(expr: Expr) -> Shape { extract(expr, marks).shape }

fn select(source: Expr, wanted: Expr = int(1)) -> Expr { call("select", [source, wanted]) }

// select(source, =(column, id))
fn lookup(source: Str, id: Int, column: Str = "id") -> Expr {
  select(name(source), call("=", [name(column), int(id)]))
}

fn join(sources: List<Text>) -> Expr { call("join", sources.map(source => name(source))) }

fn row(value: Expr) -> Expr { call("row", [value]) }

test "one statement makes one group, whichever shard it reads" {
  var workload = Workload(marks)
  workload.add(lookup("orders_1", 7))
  workload.add(lookup("orders_2", 8))
  workload.add(lookup("orders_1", 7, column: "buyer"))

  lines = workload.groups().map(group => "{group.count} of {group.shape}")
  expect lines == ["2 of select($0:name, =(id, $1:int))", "1 of select($0:name, =(buyer, $1:int))"]
  expect extract(lookup("orders_1", 7), marks).bindings
    == Bindings { values: [name("orders_1"), int(7)] }
}

test "a name slot is filled with a name, and with nothing else" {
  shape = shape_of(lookup("orders_1", 7))
  expect shape.fill(Bindings { values: [name("orders_9"), int(5)] }) == lookup("orders_9", 5)

  other = each(
    text("orders_9"),
    custom("name", "orders_9"),
    null(),
    list([name("orders_9")]),
    call("orders_9", []),
    bind("t", name("t")),
  )

  expect shape.fill(Bindings { values: [other, int(5)] }) fails :wrong_type(0, :name)
  expect "{FillError.wrong_type(0, :name)}" == "value 0 should be of type name"
}

test "no other slot takes a name" {
  values: List<Expr> = [name("orders_9"), each(name("total"), list([name("total")]))]
  expect shape_of(lookup("orders_1", 7)).fill(Bindings { values }) fails :wrong_type(1, :int)
  expect shape_of(select(name("a"), list([]))).fill(Bindings { values }) fails :wrong_type(1, :list)
  expect shape_of(row(select(name("a")))).fill(Bindings { values }) fails :wrong_type(1, :any)
  expect slot_type(values[1]) is none
}

test "the mark covers its arguments and no others, and its slots are numbered with the rest" {
  expr = call("f", [name("a"), int(1), name("b"), int(2), name("c")])
  expect "{extract(expr, [:name("f", 2)]).shape}" == "f(a, $0:int, $1:name, $2:int, c)"

  extracted = extract(expr, [:name_from("f", 1)])
  expect "{extracted.shape}" == "f(a, $0:int, $1:name, $2:int, $3:name)"
  expect "{extracted.bindings.values}" == "[1, b, 2, c]"
}

test "the mark has no effect on what isn't a name, and doesn't reach inside it" {
  expect "{shape_of(select(text("orders")))}" == "select($0:text, $1:int)"
  expect "{shape_of(select(call("f", [name("a")])))}" == "select(f(a), $0:int)"
  expect "{shape_of(select(list([name("a"), name("b")])))}" == "select([a, b], $0:int)"
  expect "{shape_of(select(bind("x", name("a"))))}" == "select(#0 => a, $0:int)"
}

test "the mark has no effect on a local name" {
  expr = call("f", [bind("a", join(["a", "b"])), join(["a"])])
  expect "{shape_of(expr)}" == "f(#0 => join(#0, $0:name), join($1:name))"
  expect shape_of(bind("a", join(["a"]))) != shape_of(bind("a", join(["b"])))
}

test "a name that a bind would capture is refused, and the same name outside it isn't" {
  shape = shape_of(call("f", [bind("x", join(["a"])), join(["b"])]))
  expect shape.fill(Bindings { values: [name("x"), name("b")], names: ["x"] }) fails :captured("x")
  expect shape.fill(Bindings { values: [name("a"), name("b")], names: ["a"] }) fails :captured("a")

  filled = shape.fill(Bindings { values: [name("x"), name("y")], names: ["y"] })
  expect "{filled}" == "f(y => join(x), join(y))"
}

test "a structural mark wins on the same argument, and around it" {
  both = marks + [Mark.argument("join", 1)]
  expect "{extract(join(["a", "b"]), each(both, both.reversed())).shape}" == `join($0:name, {b})`
  expect "{shape_of(call("limit", [select(name("a"))]))}" == `limit({select(a, 1)})`
}

test "an any-type mark doesn't change a name slot's type" {
  expect "{shape_of(row(select(name("a"))))}" == "row(select($0:name, $1:any))"

  both = marks + [Mark.any_type_from("join", 0)]
  expect "{extract(call("join", [name("a"), text("a")]), both).shape}" == "join($0:name, $1:any)"
}

test "one argument may have a name mark and a repeat mark" {
  both = marks + [Mark.repeat_from("join", 0)]
  expr = call("join", [name("a"), list([name("b"), name("b")]), list([name("b"), name("c")])])
  expect "{extract(expr, both).shape}" == "join($0:name, $1:repeat(b), [b, c])"
}
