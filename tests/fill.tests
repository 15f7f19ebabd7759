import shapes {
  Bindings, Counts, Expr, FillError, Float, call, extract, float, int, list, name, text,
}

fn query(limit: Expr, tags: Expr) -> Expr {
  call("and", [call("<", [name("price"), limit]), call("in", [name("tag"), tags])])
}

test "filling a shape with what was extracted restores the expression" (expr: Expr) {
  extracted = extract(expr)
  expect extracted.shape.fill(extracted.bindings) == expr
}

test "odd floats are restored exactly" {
  expr = float(each(-0.0, F64.infinity(), 0.0 / 0.0))
  extracted = extract(expr)
  expect extracted.shape.fill(extracted.bindings) == expr
}

// An F64 has only one NaN, so these are built from their bits.
test "a NaN keeps its sign and its payload" {
  bits: u64 = each(0x7ff8_0000_0000_0123, 0xfff8_0000_0000_0000, 0x7ff0_0000_0000_0001)
  nan = Expr.literal(:float(Float { bits }))
  expect nan != float(0.0 / 0.0)

  extracted = extract(nan)
  expect extracted.shape == extract(float(1.0)).shape
  expect extracted.shape.fill(extracted.bindings) is :literal(:float(restored))
    and restored.bits == bits
}

test "a shape can be filled with other values" {
  shape = extract(query(int(5), list([]))).shape
  tags = list([text("a"), text("b")])
  expect shape.fill(Bindings { values: [int(9), tags] }) == query(int(9), tags)
}

test "too few or too many values are refused" {
  shape = extract(query(int(5), list([]))).shape
  given = each(0, 1, 3)
  expect shape.fill(Bindings { values: List.filled(given, int(1)) }) fails :wrong_value_count(
    counts
  ) and counts == Counts { expected: 2, given }
}

test "a value of the wrong type is refused" {
  shape = extract(query(int(5), list([]))).shape
  not_int = each(text("5"), list([int(5)]), name("secret"), call("drop", []))
  expect shape.fill(Bindings { values: [not_int, list([])] }) fails :wrong_type(0, :int)
  not_list = each(int(1), list([name("secret")]), list([list([call("drop", [])])]))
  expect shape.fill(Bindings { values: [int(5), not_list] }) fails :wrong_type(1, :list)
}

fn message(error: FillError) -> Text { "{error}" }

test message {
  :wrong_value_count(Counts { expected: 2, given: 3 }) => "expected 2 values, but got 3"
  :wrong_value_count(Counts { expected: 1, given: 0 }) => "expected 1 value, but got 0"
  :wrong_name_count(Counts { expected: 0, given: 1 })  => "expected 0 names, but got 1"
  :wrong_name_count(Counts { expected: 1, given: 2 })  => "expected 1 name, but got 2"
  :wrong_type(3, :int)                                 => "value 3 should be of type int"
  :wrong_type(0, :custom("date"))                      => `value 0 should be of type "date"`
  :captured("x")                                       => "the local name x would hide another of that spelling"
  :captured("x\n")                                     => `the local name name"x\n" would hide another of that spelling`
  :structural_name("x")                                => "the local name x is structural, so it can't change"
  :structural_name("")                                 => `the local name name"" is structural, so it can't change`
}
