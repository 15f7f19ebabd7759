// Characters that could disguise a line of a log are never printed raw.

import json
import shapes {
  Bindings, Expr, FillError, Literal, Mark, SlotType, Workload, bind, call, custom, extract, list,
  name, text,
}
import ./helpers { marks }

test "texts, names, custom types and spellings print with escapes, and keep their characters" {
  words = text("a\u{202e}b\u{2028}c\u{9b}d")
  odd_name = name("n\u{2066}")
  literal = custom("d\u{85}", "s\u{200f}")
  kept = call("limit", [text("\u{7f}")])
  expect "{words}" == `"a\u202eb\u2028c\u009bd"`
  expect "{odd_name}" == `name"n\u2066"`
  expect "{literal}" == `name"d\u0085" "s\u200f"`
  expect "{extract(literal, marks).shape}" == `$0:"d\u0085"`
  expect "{extract(kept, marks).shape}" == `limit({"\u007f"})`

  for expr in [words, odd_name, literal, kept] {
    extracted = extract(expr, marks)
    expect extracted.shape.fill(extracted.bindings) == expr
  }
}

test "other characters print as they are, and a backslash is still doubled" {
  expect "{text("é 日本\u{a0}\u{200d}\u{202f}")}" == "\"é 日本\u{a0}\u{200d}\u{202f}\""
  expect "{text(`\u202e`)}" == `"\\u202e"`
}

fn marks_of(operator: Str) -> List<Mark> {
  [
    :argument(operator, 0),
    :arguments_from(operator, 1),
    :any_type(operator, 2),
    :any_type_from(operator, 3),
    :repeat(operator, 4),
    :repeat_from(operator, 5),
    :name(operator, 6),
    :name_from(operator, 7),
  ]
}

// Prints each of the package's types that can hold a text, with `word` wherever one can go.
fn every_print_of(word: Str) -> List<Text> {
  parts = call(word, [text(word), name(word), custom(word, word)])
  exprs = ["1", "2"].map(varying => call("f", [
    parts,
    bind(word, call("limit", [parts])),
    call("row", [custom(word, word), custom(word, varying)]),
    call("insert", [name("t"), list([parts])]),
    call("insert", [name("t"), list([call(word, [custom(word, varying)])])]),
  ]))

  var workload = Workload(marks)
  for expr in exprs {
    _ = workload.add(expr) catch e { panic("{e}") }
  }

  group = workload.groups()[0]
  wanted = SlotType.repeat([:custom(word)])
  refusals: List<FillError> = [:wrong_type(0, wanted), :captured(word), :structural_name(word)]
  [
    "{exprs[0]}",
    "{Literal.text(word)} {Literal.custom(word, word)}",
    "{wanted}",
    "{group.shape}",
    "{group.template}",
    "{group}",
    "{extract(exprs[0], marks)}",
    "{Bindings { values: [parts], names: [word] }}",
    "{marks_of(word)}",
    "{refusals}",
  ]
}

// The characters that README.md lists as escaped, as the first and last of each range.
const escaped_ranges: List<(Int, Int)> = [
  (0x7f, 0x9f),
  (0x61c, 0x61c),
  (0x200e, 0x200f),
  (0x2028, 0x202e),
  (0x2066, 0x2069),
]

test "wherever a character past ASCII's printable ones is printed, it's escaped just if it's listed" {
  set_time_limit(120s)
  plane = each(0..=16)
  var word = "", expected = ""
  for code in max(0x7f, plane << 16)..(plane + 1) << 16 {
    c = Char.of(u32(code)) else continue
    word.push_char(c)
    is_listed = escaped_ranges.any(((first, last)) => first <= code <= last)
    expected.add(if is_listed { "\\u{code.hex(4)}" } else { "{c}" })
  }

  usual = every_print_of("¤")
  for at, printed in every_print_of(word) {
    is_right = usual[at].contains("¤") and printed == usual[at].replace("¤", expected)
    expect (at, is_right) == (at, true)  // The texts themselves are too long to show.
  }
}

test "a listed character is escaped when it's the only odd one" {
  (first, last) = escaped_ranges[each(0..escaped_ranges.size)]
  for code in first..=last {
    c = Char.of(u32(code)) else panic("not a character")
    expected = every_print_of("a¤").map(line => line.replace("¤", "\\u{code.hex(4)}"))
    expect every_print_of("a{c}") == expected
  }
}

// Stet prints these by their parts.
type PlainMark =
  | argument(Text, Size)
  | arguments_from(Text, Size)
  | any_type(Text, Size)
  | any_type_from(Text, Size)
  | repeat(Text, Size)
  | repeat_from(Text, Size)
  | name(Text, Size)
  | name_from(Text, Size)

data PlainBindings { values: List<Expr>, names: List<Text> }

test "the rest of ASCII prints as JSON has it, or as Stet does in marks and in bindings' names" {
  var word = ""
  for byte in 0..0x7f { word.push_char(Char(u8(byte))) }
  expect "{text(word)}" == json.quote(word)

  plain_marks: List<PlainMark> = [
    :argument(word, 0),
    :arguments_from(word, 1),
    :any_type(word, 2),
    :any_type_from(word, 3),
    :repeat(word, 4),
    :repeat_from(word, 5),
    :name(word, 6),
    :name_from(word, 7),
  ]

  expect "{marks_of(word)}" == "{plain_marks}"
  values = List.filled(each(0, 2), text(word))
  names = List.filled(each(0, 2), word)
  expect "Plain{Bindings { values, names }}" == "{PlainBindings { values, names }}"
}

test "a character never prints like the text of its escape" {
  pieces = ["", "\u{202e}", "\u{7f}", `\`, `"`, "u202e", "u007f", "x7f"]
  var words = Map<(Size, Text), Text>()
  for a in pieces {
    for b in pieces {
      for c in pieces {
        word = "{a}{b}{c}"
        for at, printed in every_print_of(word) {
          expect words.get_or_insert((at, printed), word) == word
        }
      }
    }
  }
}
