import shapes { Bindings, Expr, Mark, bind, call, extract, float, int, list, name }
import ./helpers { shape_of }

fn round(places: Expr) -> Expr { call("round", [float(1.25), places]) }

test "only the marked arguments are left alone" {
  three: List<Expr> = [int(1), int(2), int(3)]
  expect "{shape_of(call("round", three))}" == `round($0:int, {2}, $1:int)`
  expect "{shape_of(call("order_by", three))}" == `order_by($0:int, {2}, {3})`
  expect "{shape_of(call("floor", three))}" == "floor($0:int, $1:int, $2:int)"
  expect "{shape_of(call("round", [int(1)]))}" == "round($0:int)"
}

test "marks apply at any depth" {
  expr = call("f", [list([bind("x", call("round", [round(int(1)), int(2)]))])])
  expect "{shape_of(expr)}" == `f([#0 => round(round($0:float, {1}), {2})])`
}

test "any difference inside a structural position changes the shape" {
  places: List<Expr> = [
    int(1),
    int(2),
    list([]),
    list([int(1)]),
    list([int(1), int(1)]),
    call("-", [int(1)]),
    call("-", [int(2)]),
    bind("a", name("a")),
    bind("b", name("b")),
    float(0.0),
    float(-0.0),
  ]
  i = each(0..places.size)
  j = each(0..places.size)
  expect (shape_of(round(places[i])) == shape_of(round(places[j]))) == (i == j)
}

test "a local name at a structural position keeps its spelling and its bind" {
  uses_a = round(name("a"))
  expect "{shape_of(bind("a", bind("b", uses_a)))}" == `#0 => #1 => round($0:float, {a; a is #0})`
  expect shape_of(bind("a", uses_a)) != shape_of(bind("b", round(name("b"))))
  expect shape_of(bind("a", uses_a)) != shape_of(bind("b", uses_a))
  expect shape_of(bind("a", bind("b", uses_a))) != shape_of(bind("b", bind("a", uses_a)))
}

test "a bind inside a structural position doesn't hold on to an outer one" {
  own_a = round(bind("a", name("a")))
  expect shape_of(bind("a", own_a)) == shape_of(bind("b", own_a))
}

test "filling can't change what a structural name refers to" {
  shape = shape_of(bind("a", bind("b", round(call("+", [name("a"), name("n")])))))
  values: List<Expr> = [float(2.0)]
  expect shape.fill(Bindings { values, names: ["z", "b"] }) fails :structural_name("a")
  expect shape.fill(Bindings { values, names: ["a", "a"] }) fails :captured("a")
  expect shape.fill(Bindings { values, names: ["a", "n"] }) fails :captured("n")
  expect shape_of(shape.fill(Bindings { values, names: ["a", "z"] })) == shape
}

// Each of these uses an `a` that it doesn't bind.
const uses_of_a: List<Expr> = [
  list([name("a")]),
  list([int(1), list([name("n"), name("a")])]),
  call("f", [name("n"), name("a")]),
  bind("x", name("a")),
  call("f", [bind("a", name("a")), name("a")]),
  call("f", [name("a"), bind("a", name("a"))]),
  bind("x", call("f", [bind("a", bind("y", name("x"))), name("a")])),
  round(name("a")),
]

test "a local name is found wherever it is in a structural position" {
  kept = round(uses_of_a[each(0..uses_of_a.size)])
  shape = shape_of(bind("a", bind("b", kept)))
  expect shape != shape_of(bind("b", bind("a", kept)))
  expect shape == shape_of(bind("a", bind("z", kept)))

  values: List<Expr> = [float(1.25)]
  expect shape.fill(Bindings { values, names: ["z", "b"] }) fails :structural_name("a")
  expect shape.fill(Bindings { values, names: ["a", "a"] }) fails :captured("a")
  expect shape_of(bind("b", kept)).fill(Bindings { values, names: ["a"] }) fails :captured("a")
}

test "an expression is restored under any marks" (expr: Expr, any_marks: List<Mark>) {
  extracted = extract(expr, any_marks)
  expect extracted.shape.fill(extracted.bindings) == expr
}
