import shapes { Bindings, Counts, Expr, Shape, bind, call, extract, int, name }

fn shape_of(expr: Expr) -> Shape { extract(expr).shape }

// outer => inner => left - right
fn difference(outer: Str, inner: Str, left: Str, right: Str) -> Expr {
  bind(outer, bind(inner, call("-", [name(left), name(right)])))
}

test "local names are standardized, and other names aren't" {
  extracted = extract(difference("a", "b", "b", "total"))
  expect "{extracted.shape}" == "#0 => #1 => -(#1, total)"
  expect extracted.bindings.names == ["a", "b"]
  expect extracted.shape == shape_of(difference("x", "y", "y", "total"))
}

test "which bind a name refers to is part of the shape" {
  expect shape_of(difference("a", "b", "a", "b")) != shape_of(difference("b", "a", "a", "b"))
  expect shape_of(bind("a", name("a"))) != shape_of(bind("b", name("a")))
}

test "an inner bind hides an outer one of the same spelling" {
  expect shape_of(difference("a", "a", "a", "a")) == shape_of(difference("x", "y", "y", "y"))
}

test "a name is local only inside its bind" {
  expr = call("f", [name("x"), bind("x", name("x")), name("x"), bind("x", name("x"))])
  extracted = extract(expr)
  expect "{extracted.shape}" == "f(x, #0 => #0, x, #1 => #1)"
  expect extracted.shape.fill(extracted.bindings) == expr
}

test "a name that looks like a standard one isn't taken for it" {
  expect shape_of(bind("a", name("#0"))) != shape_of(bind("a", name("a")))
}

test "a shape can be filled with other names" {
  shape = shape_of(difference("a", "b", "a", "b"))
  expect shape.fill(Bindings { names: ["b", "a"] }) == difference("b", "a", "b", "a")
}

test "too few or too many names are refused" {
  shape = shape_of(difference("a", "b", "a", "b"))
  given = each(0, 1, 3)
  names = List.filled_by(given, n => "x{n}")
  expect shape.fill(Bindings { names }) fails :wrong_name_count(counts)
    and counts == Counts { expected: 2, given }
}

test "a shape with no binds takes no names" {
  bindings = Bindings { values: [int(1)], names: ["a"] }
  expect shape_of(int(1)).fill(bindings) fails :wrong_name_count(Counts { expected: 0, given: 1 })
}

test "a name that would capture another is refused" {
  shape = shape_of(difference("a", "b", "a", "total"))
  expect shape.fill(Bindings { names: ["x", "x"] }) fails :captured("x")
  expect shape.fill(Bindings { names: ["x", "total"] }) fails :captured("total")
}

test "a name may be repeated where it captures nothing" {
  shape = shape_of(difference("a", "b", "b", "total"))
  expect shape.fill(Bindings { names: ["x", "x"] }) == difference("x", "x", "x", "total")
}
