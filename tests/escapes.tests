// Characters that could disguise a line of a log are never printed raw.

import shapes { Expr, Mark, call, custom, extract, name, text }

const marks: List<Mark> = [:any_type_from("row", 0), :repeat("insert", 1), :argument("limit", 0)]

test "texts, names, custom types and spellings print with escapes, and keep their characters" {
  words = text("a\u{202e}b\u{2028}c\u{9b}d")
  odd_name = name("n\u{2066}")
  literal = custom("d\u{85}", "s\u{200f}")
  kept = call("limit", [text("\u{7f}")])
  expect "{words}" == `"a\u202eb\u2028c\u009bd"`
  expect "{odd_name}" == `name"n\u2066"`
  expect "{literal}" == `name"d\u0085" "s\u200f"`
  expect "{extract(literal, marks).shape}" == `$0:"d\u0085"`
  expect "{extract(kept, marks).shape}" == `limit({"\u007f"})`

  for expr in [words, odd_name, literal, kept] {
    extracted = extract(expr, marks)
    expect extracted.shape.fill(extracted.bindings) == expr
  }
}

test "other characters print as they are, and a backslash is still doubled" {
  expect "{text("é 日本\u{a0}\u{200d}\u{202f}")}" == "\"é 日本\u{a0}\u{200d}\u{202f}\""
  expect "{text(`\u202e`)}" == `"\\u202e"`
}
