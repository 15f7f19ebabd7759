import json
import random
import shapes { Expr, Shape, bind, bool, call, custom, extract, float, int, list, name, null, text }
import ./samples { sample_batches, sample_expr, sample_mixed_marks, sample_structural_marks }

test "a tree prints as nested calls" {
  query = call("and", [call("=", [name("u.id"), int(-7)]), call("in", [name("tag"), list([])])])
  expect "{query}" == "and(=(u.id, -7), in(tag, []))"
  expect "{call("let", [int(1), bind("x", name("x"))])}" == "let(1, x => x)"
}

test "literals of different types print differently" {
  literals = list([null(), bool(true), int(1), float(1.0), text("1"), custom("decimal", "1")])
  expect "{literals}" == `[null, true, 1, 1.0, "1", decimal "1"]`
  floats = list([float(-0.0), float(2.5), float(0.0 / 0.0), float(F64.infinity())])
  expect "{floats}" == "[-0.0, 2.5, NaN, Infinity]"
}

test "odd names and texts are quoted" {
  odd = list([name(""), name("null"), name("-1"), name("$0"), name("a, b"), text("a\n\"")])
  expect "{odd}" == `[name"", name"null", name"-1", name"$0", name"a, b", "a\n\""]`
}

test "floats are compared by their bits" {
  expect float(0.0 / 0.0) == float(0.0 / 0.0)
  expect float(0.0) != float(-0.0)
}

test "a local name prints as its bind's number, and not as its depth" {
  kept = call("keep", [list([name("b"), name("n"), name("a"), name("b")])])
  expr = call("f", [bind("x", name("x")), bind("a", bind("b", call("g", [name("a"), kept])))])
  shape = extract(expr, [:argument("keep", 0)]).shape
  expect "{shape}" == `f(#0 => #0, #1 => #2 => g(#1, keep({[b, n, a, b]; b is #2; a is #1})))`
}

test "an odd name is quoted wherever it's printed" {
  odd = each("", "a b", "#0", "1st", "a-b", "é", "true", "false", "NaN", "Infinity")
  quoted = "name\"{odd}\""
  expr = call(odd, [name(odd), bind(odd, call("keep", [name(odd)]))])
  expect "{expr}" == "{quoted}({quoted}, {quoted} => keep({quoted}))"

  shape = extract(expr, [:argument("keep", 0)]).shape
  expect "{shape}" == "{quoted}({quoted}, #0 => keep(\{{quoted}; {quoted} is #0}))"
  expect "{custom(odd, "\"")}" == "{quoted} \"\\\"\""
}

test "words and symbols aren't quoted" {
  plain = each("_", "Z", "a_9.z", "<=", "+-*/%<>=!&|^~?@")
  expect "{name(plain)}" == plain
}

test "a float never prints like an int" {
  floats = list([float(0.0), float(-3.0), float(1e15), float(1e300), float(-F64.infinity())])
  expect "{floats}" == "[0.0, -3.0, 1000000000000000.0, 1e+300, -Infinity]"
}

test "a value prints in full" (number: F64, whole: Int, words: Text) {
  if number.is_finite() { expect "{float(number)}".to_float()?.bits() == number.bits() }
  expect "{int(whole)}".to_int() == whole
  expect json.decode<Text>("{text(words)}") == words
}

test "expressions that differ print differently, and so do shapes" {
  var rng = random.new(8), exprs = Map<Text, Expr>(), seen = Map<Text, Shape>()
  for _ in 0..10_000 {
    expr = sample_expr(edit rng, 2)
    shape = extract(expr, sample_structural_marks(edit rng)).shape
    expect exprs.get_or_insert("{expr}", expr) == expr
    expect seen.get_or_insert("{shape}", shape) == shape
  }

  expect exprs.size > 2000 and seen.size > 2000
}

test "shapes that differ print differently under every mix of marks" {
  var rng = random.new(12), seen = Map<Text, Shape>()
  for _ in 0..10_000 {
    shape = extract(sample_batches(edit rng, 1), sample_mixed_marks(edit rng)).shape
    expect seen.get_or_insert("{shape}", shape) == shape
  }

  expect seen.keys().count(line => line.contains(":repeat(")) > 500
}
