import shapes { bind, bool, call, custom, float, int, list, name, null, text }

test "a tree prints as nested calls" {
  query = call("and", [call("=", [name("u.id"), int(-7)]), call("in", [name("tag"), list([])])])
  expect "{query}" == "and(=(u.id, -7), in(tag, []))"
  expect "{call("let", [int(1), bind("x", name("x"))])}" == "let(1, x => x)"
}

test "literals of different types print differently" {
  literals = list([null(), bool(true), int(1), float(1.0), text("1"), custom("decimal", "1")])
  expect "{literals}" == `[null, true, 1, 1.0, "1", decimal "1"]`
  floats = list([float(-0.0), float(2.5), float(0.0 / 0.0), float(F64.infinity())])
  expect "{floats}" == "[-0.0, 2.5, NaN, Infinity]"
}

test "odd names and texts are quoted" {
  odd = list([name(""), name("null"), name("-1"), name("$0"), name("a, b"), text("a\n\"")])
  expect "{odd}" == `[name"", name"null", name"-1", name"$0", name"a, b", "a\n\""]`
}

test "floats are compared by their bits" {
  expect float(0.0 / 0.0) == float(0.0 / 0.0)
  expect float(0.0) != float(-0.0)
}
