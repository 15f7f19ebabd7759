// Prints expressions, types, marks, shapes and templates for people to read, as in
// `and(=(id, 7), in(tag, $0:list))`.

part of shapes

const word_bytes = ascii_set_where(c => c is 'a'..='z' | 'A'..='Z' | '0'..='9' | '_' | '.')
const symbol_bytes = ascii_set("+-*/%<>=!&|^~?@")

Expr is Shown {
  fn text(self) -> Text {
    var out = ""
    write_expr(self, edit out)
    out
  }
}

Literal is Shown {
  fn text(self) -> Text {
    match self {
      :null => "null"
      :bool(value) => "{value}"
      :int(value) => "{value}"
      :float(value) => float_text(value.value())
      :text(value) => quoted(value)
      :custom(type_name, spelling) => "{name_text(type_name)} {quoted(spelling)}"
    }
  }
}

// A repeat's type prints as the value that it takes, as in `[[int, text], ...]`.
SlotType is Shown {
  fn text(self) -> Text {
    var out = ""
    write_type(self, edit out)
    out
  }
}

// Marks and bindings print as Stet would print them by their parts, but for the escapes. It quotes
// a text that's in a tuple or a list.
Mark is Shown {
  fn text(self) -> Text {
    escaped(match self {
      :argument(operator, at) => "argument{(operator, at)}"
      :arguments_from(operator, at) => "arguments_from{(operator, at)}"
      :any_type(operator, at) => "any_type{(operator, at)}"
      :any_type_from(operator, at) => "any_type_from{(operator, at)}"
      :repeat(operator, at) => "repeat{(operator, at)}"
      :repeat_from(operator, at) => "repeat_from{(operator, at)}"
      :name(operator, at) => "name{(operator, at)}"
      :name_from(operator, at) => "name_from{(operator, at)}"
    })
  }
}

Bindings is Shown {
  fn text(self) -> Text {
    "Bindings \{ values: {@values}, names: {escaped("{@names}")} }"
  }
}

Shape is Shown {
  fn text(self) -> Text { @text_with(:types(@slots)) }
}

Template is Shown {
  fn text(self) -> Text {
    types = @parameters()
    proof template_can_be_printed(self, types)
    @shape.text_with(:sources(@pattern.sources, types))
  }
}

// What to print in a node's slots.
type Filling =
  | types([SlotType])
  | values([Expr])
  | sources([Source], [SlotType])  // The types are those of the parameters.

// Whether there's something to print in each of the node's slots, from `first` on.
spec fn Filling.suits(self, node: Node, first: Int) -> Bool {
  match self {
    :types(types) => any own: List<SlotType> {
      has_slots(node, own, first)
        and own.size == types.size
        and every slot, taken in types { keeps_repeats(taken, own[slot]) }
    }
    :values(values) => accepts(node, values, first)
    :sources(sources, types) => (any row: List<Expr> {
      accepts(node, row, first) and row.size == sources.size and every slot, source in sources {
        if source is :constant(value) { row[slot] == value }
      }
    })
      and any own: List<SlotType> {
        has_slots(node, own, first) and all_keep_repeats(types, sources, own)
      }
  }
}

// Whether `taken` has a repeat of the same width wherever `own` has one.
spec fn keeps_repeats(taken: SlotType, own: SlotType) -> Bool {
  claim if taken == own { result }

  :repeat(own_types) = own else return true
  taken is :repeat(types)
    and types.size == own_types.size
    and every at, inner in own_types { keeps_repeats(types[at], inner) }
}

// The same, for the type of each slot's parameter.
spec fn all_keep_repeats(types: [SlotType], sources: [Source], own: [SlotType]) -> Bool {
  own.size == sources.size and every slot, source in sources {
    if source is :parameter(parameter) {
      parameter < types.size and keeps_repeats(types[parameter], own[slot])
    }
  }
}

proof fn template_can_be_printed(template: Template, types: [SlotType]) {
  require all_keep_repeats(types, template.pattern.sources, template.shape.slots)
  claim Filling.sources(template.pattern.sources, types).suits(template.shape.root, 0)

  prove every row: List<Expr> {
    if have_types(row, template.shape.slots) { accepts(template.shape.root, row, 0) }
  } by {
    typed_values_are_accepted(template.shape.root, template.shape.slots, row, 0)
  }
}

fn Shape.text_with(self, filling: Filling) -> Text {
  proved require filling.suits(@root, 0)

  var printer = Printer {}, next = 0
  printer.write(@root, filling, edit next)
  printer.out
}

// `scope` has the number of each bind around the node that's being printed.
type Printer { scope: List<Size> = [], out: Text = "" }

spec fn Printer.can_write(self, node: Node) -> Bool {
  any name_count: Size { stays_in_range(node, @scope.size, name_count) }
}

// `next` is the number of the node's first slot.
fn Printer.write(edit self, node: Node, filling: Filling, edit next: Int) {
  proved require @can_write(node), filling.suits(node, next)
  claim @scope == old @scope and next == old next + slots_in(node)

  match node {
    :slot(_) | :repeat(_) => {
      @write_slot(node, filling, next)
      next += 1
    }
    :structural(expr, used) => {
      @out.add("\{{expr}")
      for reference in used {
        level = reference.level else continue
        @out.add("; {name_text(reference.spelling)} is #{@scope[level]}")
      }

      @out.add("}")
    }
    :name(spelling) => @out.add(name_text(spelling))
    :local(level) => @out.add("#{@scope[level]}")
    :list(items) => {
      @out.add("[")
      @write_each(items, filling, edit next)
      @out.add("]")
    }
    :call(operator, arguments) => {
      @out.add("{name_text(operator)}(")
      @write_each(arguments, filling, edit next)
      @out.add(")")
    }
    :bind(index, body) => {
      @out.add("#{index} => ")
      @scope.push(index)
      @write(body, filling, edit next)
      _ = @scope.pop()
    }
  }
}

fn Printer.write_each(edit self, nodes: [Node], filling: Filling, edit next: Int) {
  proved require every node in nodes { @can_write(node) }
  proved require every at, node in nodes { filling.suits(node, next + slots_before(nodes, at)) }
  claim @scope == old @scope and next == old next + slots_before(nodes, nodes.size)

  for at, node in nodes {
    if at > 0 { @out.add(", ") }
    @write(node, filling, edit next)
  }
}

fn Printer.write_slot(edit self, node: Node, filling: Filling, slot: Int) {
  proved require node is :slot(_) | :repeat(_), @can_write(node), filling.suits(node, slot)
  claim @scope == old @scope

  match filling {
    :types(types) => @write_typed(node, slot, types[slot])
    :values(values) => @write_value(node, values[slot])
    :sources(sources, types) => match sources[slot] {
      :constant(value) => @write_value(node, value)
      :parameter(parameter) => @write_typed(node, parameter, types[parameter])
    }
  }
}

// The types all come from `taken`, since a template may take fewer values than the node's own do.
fn Printer.write_typed(edit self, node: Node, number: Int, taken: SlotType) {
  proved require @can_write(node)
  proved require if node is :repeat(item) {
    taken is :repeat(types) and Filling.types(types).suits(item, 0)
  }

  claim @scope == old @scope

  :repeat(item) = node else return @out.add("${number}:{taken}")
  :repeat(types) = taken else never
  var next = 0
  @out.add("${number}:repeat(")
  @write(item, :types(types), edit next)
  @out.add(")")
}

// A repeat is written out as its items, since its value would look like a literal list of them.
fn Printer.write_value(edit self, node: Node, value: Expr) {
  proved require @can_write(node)
  proved require if node is :repeat(_) { accepts(node, [value], 0) }
  claim @scope == old @scope

  :repeat(item) = node else return write_expr(value, edit @out)
  @out.add("[")
  for at, entry in items_of(value) {
    if at > 0 { @out.add(", ") }
    var next = 0
    @write(item, :values(items_of(entry)), edit next)
  }

  @out.add("]")
}

fn write_expr(expr: Expr, edit out: Text) {
  match expr {
    :literal(literal) => out.add("{literal}")
    :name(spelling) => out.add(name_text(spelling))
    :list(items) => {
      out.add("[")
      write_exprs(items, edit out)
      out.add("]")
    }
    :call(operator, arguments) => {
      out.add("{name_text(operator)}(")
      write_exprs(arguments, edit out)
      out.add(")")
    }
    :bind(local, body) => {
      out.add("{name_text(local)} => ")
      write_expr(body, edit out)
    }
  }
}

fn write_exprs(exprs: [Expr], edit out: Text) {
  for at, expr in exprs {
    if at > 0 { out.add(", ") }
    write_expr(expr, edit out)
  }
}

fn write_type(slot: SlotType, edit out: Text) {
  match slot {
    :null => out.add("null")
    :bool => out.add("bool")
    :int => out.add("int")
    :float => out.add("float")
    :text => out.add("text")
    :custom(type_name) => out.add(quoted(type_name))
    :list => out.add("list")
    :any => out.add("any")
    :name => out.add("name")
    :repeat(types) => {
      out.add("[[")
      for at, inner in types {
        if at > 0 { out.add(", ") }
        write_type(inner, edit out)
      }

      out.add("], ...]")
    }
  }
}

// A whole float gets a ".0", so that it doesn't look like an int.
fn float_text(value: F64) -> Text {
  if value.bits() == 1 << 63 { return "-0.0" }  // Interpolation would drop this sign.
  digits = "{value}"
  if digits.bytes.all(c => c.is_digit() or c == '-') { "{digits}.0" } else { digits }
}

// A name that could be mistaken for a literal or for punctuation is quoted, as in `name"a b"`.
fn name_text(spelling: Str) -> Text {
  if is_plain_name(spelling) { spelling } else { "name{quoted(spelling)}" }
}

fn is_plain_name(spelling: Str) -> Bool {
  first = spelling.get(0) else return false
  if spelling is "null" | "true" | "false" | "NaN" | "Infinity" { return false }
  allowed = if first.is_letter() or first == '_' { word_bytes } else { symbol_bytes }
  spelling.bytes.all(c => allowed.has(c))
}

fn quoted(words: Str) -> Text { escaped(json.quote(words)) }

// `printed` has to be quoted already, with its backslashes doubled, or a character would look like
// the text of its escape.
fn escaped(take printed: Text) -> Text {
  // Each such character starts with one of these bytes. Counting them is much faster than decoding.
  if printed.bytes.count(byte => byte is 0x7f | 0xc2 | 0xd8 | 0xe2) == 0 { return printed }

  var out = ""
  for c in printed.chars {
    if can_disguise_a_line(c) { out.add("\\u{Int(c).hex(4)}") } else { out.push_char(c) }
  }

  out
}

// The controls that quoting leaves raw, the line and paragraph separators, and the direction marks.
fn can_disguise_a_line(c: Char) -> Bool {
  Int(c) is 0x7f..=0x9f | 0x61c | 0x200e | 0x200f | 0x2028..=0x202e | 0x2066..=0x2069
}
