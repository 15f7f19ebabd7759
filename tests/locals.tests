import shapes { Bindings, Counts, Expr, bind, call, extract, int, name }
import ./helpers { unmarked_shape_of }

// outer => inner => left - right
fn difference(outer: Str, inner: Str, left: Str, right: Str) -> Expr {
  bind(outer, bind(inner, call("-", [name(left), name(right)])))
}

test "local names are standardized, and other names aren't" {
  extracted = extract(difference("a", "b", "b", "total"))
  expect "{extracted.shape}" == "#0 => #1 => -(#1, total)"
  expect extracted.bindings.names == ["a", "b"]
  expect extracted.shape == unmarked_shape_of(difference("x", "y", "y", "total"))
}

test "which bind a name refers to is part of the shape" {
  expect unmarked_shape_of(difference("a", "b", "a", "b"))
    != unmarked_shape_of(difference("b", "a", "a", "b"))
  expect unmarked_shape_of(bind("a", name("a"))) != unmarked_shape_of(bind("b", name("a")))
}

test "an inner bind hides an outer one of the same spelling" {
  expect unmarked_shape_of(difference("a", "a", "a", "a"))
    == unmarked_shape_of(difference("x", "y", "y", "y"))
}

test "a name is local only inside its bind" {
  expr = call("f", [name("x"), bind("x", name("x")), name("x"), bind("x", name("x"))])
  extracted = extract(expr)
  expect "{extracted.shape}" == "f(x, #0 => #0, x, #1 => #1)"
  expect extracted.shape.fill(extracted.bindings) == expr
}

test "a name that looks like a standard one isn't taken for it" {
  expect unmarked_shape_of(bind("a", name("#0"))) != unmarked_shape_of(bind("a", name("a")))
}

test "a shape can be filled with other names" {
  shape = unmarked_shape_of(difference("a", "b", "a", "b"))
  expect shape.fill(Bindings { names: ["b", "a"] }) == difference("b", "a", "b", "a")
}

test "too few or too many names are refused" {
  shape = unmarked_shape_of(difference("a", "b", "a", "b"))
  given = each(0, 1, 3)
  names = List.filled_by(given, n => "x{n}")
  expect shape.fill(Bindings { names }) fails :wrong_name_count(counts)
    and counts == Counts { expected: 2, given }
}

test "a shape with no binds takes no names" {
  bindings = Bindings { values: [int(1)], names: ["a"] }
  expect unmarked_shape_of(int(1)).fill(bindings) fails :wrong_name_count(Counts {
    expected: 0,
    given: 1,
  })
}

test "a name that would capture another is refused" {
  shape = unmarked_shape_of(difference("a", "b", "a", "total"))
  expect shape.fill(Bindings { names: ["x", "x"] }) fails :captured("x")
  expect shape.fill(Bindings { names: ["x", "total"] }) fails :captured("total")
}

test "a name may be repeated where it captures nothing" {
  shape = unmarked_shape_of(difference("a", "b", "b", "total"))
  expect shape.fill(Bindings { names: ["x", "x"] }) == difference("x", "x", "x", "total")
}
