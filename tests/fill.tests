import shapes { Bindings, Counts, Expr, call, extract, float, int, list, name, text }

fn query(limit: Expr, tags: Expr) -> Expr {
  call("and", [call("<", [name("price"), limit]), call("in", [name("tag"), tags])])
}

test "filling a shape with what was extracted restores the expression" (expr: Expr) {
  extracted = extract(expr)
  expect extracted.shape.fill(extracted.bindings) == expr
}

test "odd floats are restored exactly" {
  expr = float(each(-0.0, F64.infinity(), F64.from_bits(0x7ff8_0000_0000_0123)))
  extracted = extract(expr)
  expect extracted.shape.fill(extracted.bindings) == expr
}

test "a shape can be filled with other values" {
  shape = extract(query(int(5), list([]))).shape
  tags = list([text("a"), text("b")])
  expect shape.fill(Bindings { values: [int(9), tags] }) == query(int(9), tags)
}

test "too few or too many values are refused" {
  shape = extract(query(int(5), list([]))).shape
  given = each(0, 1, 3)
  expect shape.fill(Bindings { values: List.filled(given, int(1)) }) fails :wrong_value_count(
    counts
  ) and counts == Counts { expected: 2, given }
}

test "a value of the wrong type is refused" {
  shape = extract(query(int(5), list([]))).shape
  not_int = each(text("5"), list([int(5)]), name("secret"), call("drop", []))
  expect shape.fill(Bindings { values: [not_int, list([])] }) fails :wrong_type(0, :int)
  not_list = each(int(1), list([name("secret")]), list([list([call("drop", [])])]))
  expect shape.fill(Bindings { values: [int(5), not_list] }) fails :wrong_type(1, :list)
}
