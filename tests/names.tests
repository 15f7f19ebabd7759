import shapes {
  AnySlot, Bindings, ConstantSlot, Expr, FillError, Mark, RepeatSlot, TypeCount, Workload, bind,
  call, custom, extract, int, list, name, null, slot_type, text,
}
import ./helpers { group_of, insert, marks, row, select, shape_of }

// select(source, =(column, id))
fn lookup(source: Str, id: Int, column: Str = "id") -> Expr {
  select(name(source), call("=", [name(column), int(id)]))
}

fn join(sources: List<Text>) -> Expr { call("join", sources.map(source => name(source))) }

test "one statement makes one group, whichever shard it reads" {
  var workload = Workload(marks)
  workload.add(lookup("orders_1", 7))
  workload.add(lookup("orders_2", 8))
  workload.add(lookup("orders_1", 7, column: "buyer"))

  lines = workload.groups().map(group => "{group.count} of {group.shape}")
  expect lines == ["2 of select($0:name, =(id, $1:int))", "1 of select($0:name, =(buyer, $1:int))"]
  expect extract(lookup("orders_1", 7), marks).bindings
    == Bindings { values: [name("orders_1"), int(7)] }
}

test "a name slot is filled with a name, and with nothing else" {
  shape = shape_of(lookup("orders_1", 7))
  expect shape.fill(Bindings { values: [name("orders_9"), int(5)] }) == lookup("orders_9", 5)

  other = each(
    text("orders_9"),
    custom("name", "orders_9"),
    null(),
    list([name("orders_9")]),
    call("orders_9", []),
    bind("t", name("t")),
  )

  expect shape.fill(Bindings { values: [other, int(5)] }) fails :wrong_type(0, :name)
  expect "{FillError.wrong_type(0, :name)}" == "value 0 should be of type name"
}

test "no other slot takes a name" {
  values: List<Expr> = [name("orders_9"), each(name("total"), list([name("total")]))]
  expect shape_of(lookup("orders_1", 7)).fill(Bindings { values }) fails :wrong_type(1, :int)
  expect shape_of(select(name("a"), list([]))).fill(Bindings { values }) fails :wrong_type(1, :list)
  expect shape_of(row([select(name("a"))])).fill(Bindings { values }) fails :wrong_type(1, :any)
  expect slot_type(values[1]) is none
}

test "the mark covers its arguments and no others, and its slots are numbered with the rest" {
  expr = call("f", [name("a"), int(1), name("b"), int(2), name("c")])
  expect "{extract(expr, [:name("f", 2)]).shape}" == "f(a, $0:int, $1:name, $2:int, c)"

  extracted = extract(expr, [:name_from("f", 1)])
  expect "{extracted.shape}" == "f(a, $0:int, $1:name, $2:int, $3:name)"
  expect "{extracted.bindings.values}" == "[1, b, 2, c]"
}

test "the mark has no effect on what isn't a name, and doesn't reach inside it" {
  expect "{shape_of(select(text("orders")))}" == "select($0:text, $1:int)"
  expect "{shape_of(select(call("f", [name("a")])))}" == "select(f(a), $0:int)"
  expect "{shape_of(select(list([name("a"), name("b")])))}" == "select([a, b], $0:int)"
  expect "{shape_of(select(bind("x", name("a"))))}" == "select(#0 => a, $0:int)"
}

test "the mark has no effect on a local name" {
  expr = call("f", [bind("a", join(["a", "b"])), join(["a"])])
  expect "{shape_of(expr)}" == "f(#0 => join(#0, $0:name), join($1:name))"
  expect shape_of(bind("a", join(["a"]))) != shape_of(bind("a", join(["b"])))
}

test "a name that a bind would capture is refused, and the same name outside it isn't" {
  shape = shape_of(call("f", [bind("x", join(["a"])), join(["b"])]))
  expect shape.fill(Bindings { values: [name("x"), name("b")], names: ["x"] }) fails :captured("x")
  expect shape.fill(Bindings { values: [name("a"), name("b")], names: ["a"] }) fails :captured("a")

  filled = shape.fill(Bindings { values: [name("x"), name("y")], names: ["y"] })
  expect "{filled}" == "f(y => join(x), join(y))"
}

test "a structural mark wins on the same argument, and around it" {
  both = marks + [Mark.argument("join", 1)]
  expect "{extract(join(["a", "b"]), each(both, both.reversed())).shape}" == `join($0:name, {b})`
  expect "{shape_of(call("limit", [select(name("a"))]))}" == `limit({select(a, 1)})`
}

test "an any-type mark doesn't change a name slot's type" {
  expect "{shape_of(row([select(name("a"))]))}" == "row(select($0:name, $1:any))"

  both = marks + [Mark.any_type_from("join", 0)]
  expect "{extract(call("join", [name("a"), text("a")]), both).shape}" == "join($0:name, $1:any)"
}

test "one argument may have a name mark and a repeat mark" {
  both = marks + [Mark.repeat_from("join", 0)]
  expr = call("join", [name("a"), list([name("b"), name("b")]), list([name("b"), name("c")])])
  expect "{extract(expr, both).shape}" == "join($0:name, $1:repeat(b), [b, c])"
}

test "a name slot can be constant, or equal to another" {
  group = group_of([join(["a", "a", "users"]), join(["b", "b", "users"])])
  expect group.equal_slots == [[0, 1]]
  expect group.constant_slots == [ConstantSlot { slot: 2, value: name("users") }]

  template = group.template
  expect "{template}" == "join($0:name, $0:name, users)" and template.parameters() == [:name]
  expect template.fits(join(["c", "c", "users"]))
  expect not template.fits(join(["c", "d", "users"]))
  expect not template.fits(join(["c", "c", "Users"]))
  expect template.fill(Bindings { values: [name("c")] }) == join(["c", "c", "users"])
  expect template.fill(Bindings { values: [text("c")] }) fails :wrong_type(0, :name)
}

test "a name isn't equal to a text of its spelling, and a constant one is quoted as any name is" {
  expr = call("join", [name("null"), text("null"), name("a b"), name("")])
  group = group_of([expr])
  expect group.equal_slots.is_empty() and "{group.template}" == "{expr}"
}

test "a template refuses a local name that would capture its constant or its parameter" {
  template = group_of(["a", "b"].map(source => bind("x", join([source, "users"])))).template
  values: List<Expr> = [name("c")]
  expect template.fill(Bindings { values, names: ["y"] }) == bind("y", join(["c", "users"]))

  local = each("c", "users")
  expect template.fill(Bindings { values, names: [local] }) fails :captured(hidden)
    and hidden == local
  expect not template.fits(bind(local, join(["c", "users"])))
}

test "a report gives the types seen for an any slot, and not for a name slot" {
  expect group_of([row([select(name("a"))])]).any_slots
    == [AnySlot { slot: 1, types: [TypeCount { slot_type: :int, count: 1 }] }]
}

// A repeat's value that has just one entry.
fn one_entry(values: List<Expr>) -> Expr { list([list(values)]) }

test "a name slot can be one of the slots of a repeat's item" {
  expr = insert([select(name("a"), int(1)), select(name("b"), int(2))])
  extracted = extract(expr, marks)
  shape = extracted.shape
  expect "{shape}" == "insert(t, $0:repeat(select($0:name, $1:int)))"
  expect "{extracted.bindings.values}" == "[[[a, 1], [b, 2]]]"
  expect shape.fill(extracted.bindings) == expr

  expect "{shape.fill(Bindings { values: [one_entry([name("c"), int(3)])] })}"
    == "insert(t, [select(c, 3)])"
  wrong = each(one_entry([text("c"), int(3)]), one_entry([name("c"), name("d")]))
  expect shape.fill(Bindings { values: [wrong] }) fails :wrong_type(0, :repeat([:name, :int]))
}

test "in a repeat too, a local name gets no slot, and a name that would be captured is refused" {
  items: List<Expr> = [join(["a"]), join(["x"])]
  expect "{shape_of(bind("x", insert(items)))}" == "#0 => insert(t, [join($0:name), join(#0)])"

  extracted = extract(bind("y", insert(items)), marks)
  expect "{extracted.shape}" == "#0 => insert(t, $0:repeat(join($0:name)))"
  expect extracted.shape.fill(Bindings { ..extracted.bindings, names: ["x"] }) fails :captured("x")
}

test "a repeat of names is reported, and a constant one prints as its items" {
  batch = insert([join(["a"]), join(["b"])])
  expect "{group_of([batch, batch]).template}" == "insert(t, [join(a), join(b)])"
  expect group_of([batch, insert([join(["c"])])]).repeats
    == [RepeatSlot { slot: 0, fewest: 1, most: 2 }]
}

test "two repeats of names can share a parameter" {
  template = group_of(["a", "b"].map(source => call("g", [
    insert([row([select(name(source))])]),
    insert([select(name(source))]),
  ]))).template

  expect template.parameters() == [:repeat([:name, :int])]
  expect "{template.fill(Bindings { values: [one_entry([name("c"), int(3)])] })}"
    == "g(insert(t, [row(select(c, 3))]), insert(t, [select(c, 3)]))"
}
