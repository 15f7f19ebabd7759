// Puts a shape and bindings back together.

part of shapes

pub type FillError =
  | wrong_value_count(Counts)
  | wrong_type(Size, SlotType)  // The value's position, and the type that it should have.

pub data Counts { expected: Size, given: Size }

FillError is Shown {
  fn text(self) -> Text {
    match self {
      :wrong_value_count(counts) => {
        "expected {counts.expected.with_noun("value", "values")}, but got {counts.given}"
      }
      :wrong_type(at, expected) => "value {at} should be of type {expected}"
    }
  }
}

// Returns the expression that has this shape and these bindings.
pub fn Shape.fill(self, bindings: Bindings) -> Expr fails FillError {
  check_values(bindings.values, @slots)
  build(@root, bindings)
}

fn check_values(values: [Expr], types: [SlotType]) fails FillError {
  if values.size != types.size {
    fail :wrong_value_count(Counts { expected: types.size, given: values.size })
  }

  for at, value in values {
    if slot_type(value) != types[at] { fail :wrong_type(at, types[at]) }
  }
}

fn build(node: Node, bindings: Bindings) -> Expr {
  match node {
    :slot(slot) => bindings.values[slot]
    :name(spelling) => :name(spelling)
    :list(items) => :list(build_each(items, bindings))
    :call(operator, arguments) => :call(operator, build_each(arguments, bindings))
    :bind(local, body) => :bind(local, build(body, bindings))
  }
}

fn build_each(nodes: [Node], bindings: Bindings) -> List<Expr> {
  var exprs = List<Expr>()
  for node in nodes { exprs.push(build(node, bindings)) }
  exprs
}
