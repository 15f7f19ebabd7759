// Prints trees for people to read, as in `and(=(id, 7), in(tag, $0:list))`.

part of shapes

const word_bytes = ascii_set_where(c => c is 'a'..='z' | 'A'..='Z' | '0'..='9' | '_' | '.')
const symbol_bytes = ascii_set("+-*/%<>=!&|^~?@")

Expr is Shown {
  fn text(self) -> Text {
    var out = ""
    write_expr(self, edit out)
    out
  }
}

Literal is Shown {
  fn text(self) -> Text {
    match self {
      :null => "null"
      :bool(value) => "{value}"
      :int(value) => "{value}"
      :float(value) => float_text(value.value())
      :text(value) => json.quote(value)
      :custom(type_name, spelling) => "{name_text(type_name)} {json.quote(spelling)}"
    }
  }
}

SlotType is Shown {
  fn text(self) -> Text {
    match self {
      :null => "null"
      :bool => "bool"
      :int => "int"
      :float => "float"
      :text => "text"
      :custom(type_name) => json.quote(type_name)
      :list => "list"
    }
  }
}

Shape is Shown {
  fn text(self) -> Text {
    @text_with(List.filled_by(@slots.size, slot => "${slot}:{@slots[slot]}"))
  }
}

Template is Shown {
  fn text(self) -> Text {
    types = @parameters()
    @shape.text_with(@pattern.sources.map(source => match source {
      :constant(value) => "{value}"
      :parameter(parameter) => "${parameter}:{types[parameter]}"
    }))
  }
}

fn Shape.text_with(self, take slots: List<Text>) -> Text {
  proved require slots.size == @slots.size

  var printer = Printer { slots }
  printer.write(@root)
  printer.out
}

// `slots` has the text to print for each slot, and `scope` has the number of each bind around the
// node that's being printed.
type Printer { slots: List<Text>, scope: List<Size> = [], out: Text = "" }

spec fn Printer.can_write(self, node: Node) -> Bool {
  any name_count: Size { stays_in_range(node, @scope.size, @slots.size, name_count) }
}

fn Printer.write(edit self, node: Node) {
  proved require @can_write(node)
  claim @scope == old @scope and @slots == old @slots

  match node {
    :slot(slot) => @out.add(@slots[slot])
    :structural(expr, used) => {
      @out.add("\{{expr}")
      for reference in used {
        level = reference.level else continue
        @out.add("; {name_text(reference.spelling)} is #{@scope[level]}")
      }

      @out.add("}")
    }
    :name(spelling) => @out.add(name_text(spelling))
    :local(level) => @out.add("#{@scope[level]}")
    :list(items) => {
      @out.add("[")
      @write_each(items)
      @out.add("]")
    }
    :call(operator, arguments) => {
      @out.add("{name_text(operator)}(")
      @write_each(arguments)
      @out.add(")")
    }
    :bind(index, body) => {
      @out.add("#{index} => ")
      @scope.push(index)
      @write(body)
      _ = @scope.pop()
    }
  }
}

fn Printer.write_each(edit self, nodes: [Node]) {
  proved require every node in nodes { @can_write(node) }
  claim @scope == old @scope and @slots == old @slots

  for at, node in nodes {
    if at > 0 { @out.add(", ") }
    @write(node)
  }
}

fn write_expr(expr: Expr, edit out: Text) {
  match expr {
    :literal(literal) => out.add("{literal}")
    :name(spelling) => out.add(name_text(spelling))
    :list(items) => {
      out.add("[")
      write_exprs(items, edit out)
      out.add("]")
    }
    :call(operator, arguments) => {
      out.add("{name_text(operator)}(")
      write_exprs(arguments, edit out)
      out.add(")")
    }
    :bind(local, body) => {
      out.add("{name_text(local)} => ")
      write_expr(body, edit out)
    }
  }
}

fn write_exprs(exprs: [Expr], edit out: Text) {
  for at, expr in exprs {
    if at > 0 { out.add(", ") }
    write_expr(expr, edit out)
  }
}

// A whole float gets a ".0", so that it doesn't look like an int.
fn float_text(value: F64) -> Text {
  if value.bits() == 1 << 63 { return "-0.0" }  // Interpolation would drop this sign.
  digits = "{value}"
  if digits.bytes.all(c => c.is_digit() or c == '-') { "{digits}.0" } else { digits }
}

// A name that could be mistaken for a literal or for punctuation is quoted, as in `name"a b"`.
fn name_text(spelling: Str) -> Text {
  if is_plain_name(spelling) { spelling } else { "name{json.quote(spelling)}" }
}

fn is_plain_name(spelling: Str) -> Bool {
  first = spelling.get(0) else return false
  if spelling is "null" | "true" | "false" | "NaN" | "Infinity" { return false }
  allowed = if first.is_letter() or first == '_' { word_bytes } else { symbol_bytes }
  spelling.bytes.all(c => allowed.has(c))
}
