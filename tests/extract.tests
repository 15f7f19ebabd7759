import shapes { Expr, Shape, bool, call, custom, extract, float, int, list, name, null, text }
import ./helpers { unmarked_shape_of }

test "each literal becomes a typed slot, from left to right" {
  literals: List<Expr> = [null(), bool(true), int(1), float(1.0), text("a"), custom("date", "1/8")]
  extracted = extract(call("f", literals))
  expect "{extracted.shape}" == `f($0:null, $1:bool, $2:int, $3:float, $4:text, $5:"date")`
  expect extracted.bindings.values == literals
}

test "a literal's value doesn't affect the shape, but its type does" {
  expect unmarked_shape_of(call("+", [int(1), int(1)]))
    == unmarked_shape_of(call("+", [int(2), int(3)]))
  expect unmarked_shape_of(int(1)) != unmarked_shape_of(float(1.0))
  expect unmarked_shape_of(custom("date", "1")) != unmarked_shape_of(custom("time", "1"))
  expect unmarked_shape_of(custom("int", "1")) != unmarked_shape_of(int(1))
}

test "literal lists of any length fold into one slot" {
  rows = list([list([int(1), text("a")]), list([])])
  items = each(list([]), list([int(1)]), list([int(1), null(), text("a")]), rows)
  extracted = extract(call("in", [name("id"), items]))
  expect "{extracted.shape}" == "in(id, $0:list)"
  expect extracted.bindings.values == [items]
}

test "a list with anything but literals keeps its length" {
  expect "{unmarked_shape_of(list([int(1), name("a"), list([int(2), int(3)])]))}"
    == "[$0:int, a, $1:list]"
  expect "{unmarked_shape_of(list([list([call("now", [])])]))}" == "[[now()]]"
}

test "operators, names and the number of arguments are part of the shape" {
  expect unmarked_shape_of(call("f", [int(1)])) != unmarked_shape_of(call("g", [int(1)]))
  expect unmarked_shape_of(call("f", [int(1)])) != unmarked_shape_of(call("f", [int(1), int(2)]))
  expect unmarked_shape_of(name("a")) != unmarked_shape_of(name("b"))
}

test "shapes can be a Map's keys" {
  var counts = Map<Shape, Int>()
  for expr in [int(1), text("a"), int(2)] { counts.increment(unmarked_shape_of(expr)) }
  expect counts.values() == [2, 1]
}
