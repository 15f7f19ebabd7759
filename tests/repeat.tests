import shapes { Bindings, Expr, FillError, Mark, bind, call, extract, int, list, name, null, text }
import ./helpers { batch, f, group_of, insert, limit, marks, now, row, shape_of }

// [[1], [2], …]
fn entries(ids: List<Int>) -> Expr { list(ids.map(id => list([int(id)]))) }

test "batches of any length share a shape, and have an entry for each item" {
  one = extract(batch([1]), marks)
  three = extract(batch([2, 3, 4]), marks)
  expect one.shape == three.shape and "{one.shape}" == "insert(t, $0:repeat([$0:int, now()]))"
  expect one.shape.slots == [:repeat([:int])]
  expect "{one.bindings.values}" == "[[[1]]]" and "{three.bindings.values}" == "[[[2], [3], [4]]]"
}

test "a repeat is filled with an item for each entry" {
  filled = shape_of(batch([1])).fill(Bindings { values: [entries([8, 9])] })
  expect "{filled}" == "insert(t, [[8, now()], [9, now()]])"
}

test "a repeat takes only entries with the right number and types of values" {
  value = each(
    list([]),
    list([int(8)]),
    list([list([int(8), int(9)])]),
    list([list([int(8)]), list([text("a")])]),
    list([list([])]),
    list([list([name("x")])]),
    list([f(int(8))]),
    int(8),
  )

  expect shape_of(batch([1])).fill(Bindings { values: [value] }) fails :wrong_type(0, :repeat([
    :int,
  ]))

  after_an_int = shape_of(call("g", [int(0), batch([1])]))
  expect after_an_int.fill(Bindings { values: [int(0), value] }) fails :wrong_type(1, _)
}

test "a refusal says what a repeat takes" {
  error = FillError.wrong_type(2, :repeat([:any, :repeat([]), :custom("date")]))
  expect "{error}" == `value 2 should be of type [[any, [[], ...], "date"], ...]`
}

test "the items have to have one shape, under all the marks" {
  expect "{shape_of(insert([f(int(1)), f(null())]))}" == "insert(t, [f($0:int), f($1:null)])"
  expect "{shape_of(insert([row([int(1)]), row([null()])]))}" == "insert(t, $0:repeat(row($0:any)))"
  expect "{shape_of(insert([now(), now(), name("x")]))}" == "insert(t, [now(), now(), x])"
  expect "{shape_of(row([insert([f(int(1)), f(null())])]))}"
    == "row(insert(t, $0:repeat(f($0:any))))"
}

test "repeats of different items are different shapes, even if they take the same values" {
  expect shape_of(insert([f(int(1))])) != shape_of(batch([1]))
}

test "the mark has no effect on a literal list, or on what isn't a list" {
  expect "{shape_of(insert([]))}" == "insert(t, $0:list)"
  expect "{shape_of(insert([list([int(1)]), list([int(2)])]))}" == "insert(t, $0:list)"

  other = each(int(1), name("x"), call("g", [now(), now()]), bind("x", list([now(), now()])))
  expr = call("insert", [name("t"), other])
  expect extract(expr, marks) == extract(expr)
}

test "only the marked lists are repeats, and not those inside them" {
  twice = list([now(), now()])
  expr = call("g", [twice, list([twice]), twice])
  expect "{extract(expr, [:repeat("g", 1)]).shape}"
    == "g([now(), now()], $0:repeat([now(), now()]), [now(), now()])"
  expect "{extract(expr, [:repeat_from("g", 1)]).shape}"
    == "g([now(), now()], $0:repeat([now(), now()]), $1:repeat(now()))"
}

test "an item with no slots has an empty entry" {
  extracted = extract(insert([now(), now()]), marks)
  expect "{extracted.shape}" == "insert(t, $0:repeat(now()))"
  expect extracted.bindings.values == [list([list([]), list([])])]
  expect extracted.shape.fill(extracted.bindings) == insert([now(), now()])
}

test "a repeat is one slot among others, and its own are numbered from 0" {
  items = [1, 3].map(n => call("g", [int(n), int(n + 1)]))
  expr = call("g", [text("a"), insert(items), null()])
  extracted = extract(expr, marks)
  expect "{extracted.shape}" == "g($0:text, insert(t, $1:repeat(g($0:int, $1:int))), $2:null)"
  expect "{extracted.bindings.values}" == `["a", [[1, 2], [3, 4]], null]`
  expect extracted.shape.fill(extracted.bindings) == expr
}

test "one argument may be a repeat and of any type" {
  both = marks + [Mark.any_type("insert", 1)]
  expect "{extract(insert([f(int(1)), f(null())]), both).shape}"
    == "insert(t, $0:repeat(f($0:any)))"
  expect "{extract(insert([int(1)]), both).shape}" == "insert(t, $0:any)"
}

test "a structural mark wins inside a repeat, on it and around it" {
  same = insert([limit(int(1)), limit(int(1))])
  expect "{shape_of(same)}" == `insert(t, $0:repeat(limit({1})))`
  expect shape_of(same) != shape_of(insert([limit(int(2))]))
  expect "{shape_of(insert([limit(int(1)), limit(int(2))]))}"
    == `insert(t, [limit({1}), limit({2})])`

  both = marks + [Mark.argument("insert", 1)]
  expect "{extract(insert([now()]), each(both, both.reversed())).shape}" == `insert(t, {[now()]})`
  expect "{shape_of(limit(insert([now()])))}" == `limit({insert(t, [now()])})`
}

// local => insert(t, [f(local, y, 1), f(local, y, 2), …])
fn using(local: Str, ids: List<Int>) -> Expr {
  bind(local, insert(ids.map(id => call("f", [name(local), name("y"), int(id)]))))
}

test "items may use names that are bound around the list" {
  shape = shape_of(using("x", [1, 2]))
  expect shape == shape_of(using("z", [3]))
  expect "{shape}" == "#0 => insert(t, $0:repeat(f(#0, y, $0:int)))"

  values: List<Expr> = [entries([5])]
  expect "{shape.fill(Bindings { values, names: ["z"] })}" == "z => insert(t, [f(z, y, 5)])"
  expect shape.fill(Bindings { values, names: ["y"] }) fails :captured("y")
}

test "a list that binds a name isn't a repeat, unless the bind is structural" {
  a = bind("a", name("a"))
  expect "{shape_of(insert([a, bind("b", name("b"))]))}" == "insert(t, [#0 => #0, #1 => #1])"
  expect "{shape_of(insert([f(a)]))}" == "insert(t, [f(#0 => #0)])"
  expect "{shape_of(insert([limit(a), limit(a)]))}" == `insert(t, $0:repeat(limit({a => a})))`
}

test "an item may hold a repeat of its own" {
  expr = insert([insert([f(int(1)), f(int(2))], "u"), insert([f(int(3))], "u")])
  extracted = extract(expr, marks)
  expect "{extracted.shape}" == "insert(t, $0:repeat(insert(u, $0:repeat(f($0:int)))))"
  expect extracted.bindings.values.map(value => "{value}") == ["[[[[1], [2]]], [[[3]]]]"]
  expect extracted.shape.fill(extracted.bindings) == expr

  empty_inside = list([list([entries([1])]), list([list([])])])
  expect extracted.shape.fill(Bindings { values: [empty_inside] }) fails :wrong_type(0, _)
}

test "a template fits batches of lengths that it hasn't seen" {
  template = group_of([batch([1]), batch([2, 3, 4])]).template
  expect "{template}" == "insert(t, $0:repeat([$0:int, now()]))"
  expect template.extract(batch([5, 6, 7, 8])) == Bindings { values: [entries([5, 6, 7, 8])] }
  expect template.fill(Bindings { values: [entries([5, 6, 7, 8])] }) == batch([5, 6, 7, 8])
}

test "a repeat is constant only by its whole value, and then prints as its items" {
  constant = group_of([batch([1, 2]), batch([1, 2])]).template
  expect "{constant}" == "insert(t, [[1, now()], [2, now()]])"
  expect constant.fill(Bindings {}) == batch([1, 2]) and not constant.fits(batch([1]))

  expect group_of([batch([1]), batch([1, 1])]).template.fits(batch([2]))
}

test "a constant repeat prints its local names, structural positions and inner repeats" {
  inner = insert([1, 2].map(n => call("g", [name("x"), int(n), limit(int(3))])), "u")
  expect "{group_of([bind("x", call("g", [insert([inner]), int(4)]))]).template}"
    == `#0 => g(insert(t, [insert(u, [g(#0, 1, limit({3})), g(#0, 2, limit({3}))])]), 4)`
}

test "a parameter that a repeat shares with a list or an any slot takes only the repeat's values" {
  is_any = each(false, true)
  is_first = each(false, true)
  template = group_of([1, 2].map(n => {
    other = if is_any { row([entries([n])]) } else { entries([n]) }
    call("g", if is_first { [batch([n]), other] } else { [other, batch([n])] })
  })).template

  expect template.parameters() == [:repeat([:int])]
  expect template.fits(template.fill(Bindings { values: [entries([3, 4])] }))
  expect template.fill(Bindings { values: [list([])] }) fails :wrong_type(0, :repeat([:int]))
}

test "a parameter that two repeats share takes only the entries that both take" {
  template = group_of([1, 2].map(n => call("g", [
    insert([list([row([int(n)]), text("a")])]),
    insert([list([int(n), row([text("a")])])]),
    list([list([int(n), text("a")])]),
  ]))).template

  expect template.parameters() == [:repeat([:int, :text])]
  expect "{template}"
    == "g(insert(t, $0:repeat([row($0:int), $1:text])), "
      + "insert(t, $0:repeat([$0:int, row($1:text)])), $0:[[int, text], ...])"
  expect template.fits(template.fill(Bindings { values: [list([list([int(9), text("")])])] }))

  entry = each(list([null(), text("")]), list([int(9), null()]))
  expect template.fill(Bindings { values: [list([entry])] }) fails :wrong_type(0, _)
}
