// Takes an expression apart into its shape and the bindings that were lifted out of it.

part of shapes

// What's left of an expression without its literals. Shapes can be compared, and be a Map's keys.
pub type Shape { root: Node, pub readonly slots: List<SlotType> }

Shape is Equal

// A `list` slot holds a list of any length, whose items are literals of any type or such lists.
pub type SlotType = null | bool | int | float | text | custom(Text) | list

// What sets an expression apart from others of its shape. Each value is a literal or a literal
// list, and they're in the order that they appear, from left to right.
pub data Bindings { values: List<Expr> = [] }

pub data Extracted { shape: Shape, bindings: Bindings }

type Node =
  | slot(Size)  // This is a position in `Bindings.values`.
  | name(Text)
  | list(List<Node>)
  | call(Text, List<Node>)
  | bind(Text, Node)

pub fn extract(expr: Expr) -> Extracted {
  var bindings = Bindings {}
  root = lift(expr, edit bindings)
  Extracted { shape: Shape { root, slots: bindings.values.filter_map(slot_type) }, bindings }
}

// Returns the type of slot that can hold `expr`, or none if it isn't a literal or a literal list.
pub fn slot_type(expr: Expr) -> SlotType? {
  match expr {
    :literal(literal) => literal.slot_type()
    :list(items) => if items.all(item => slot_type(item) is not none) { :list } else { none }
    :name(_) | :call(_, _) | :bind(_, _) => none
  }
}

fn Literal.slot_type(self) -> SlotType {
  match self {
    :null => :null
    :bool(_) => :bool
    :int(_) => :int
    :float(_) => :float
    :text(_) => :text
    :custom(type_name, _) => :custom(type_name)
  }
}

fn lift(expr: Expr, edit lifted: Bindings) -> Node {
  match expr {
    :literal(_) => lift_value(expr, edit lifted)
    :list(_) if slot_type(expr) is not none => lift_value(expr, edit lifted)
    :list(items) => :list(lift_each(items, edit lifted))
    :name(spelling) => :name(spelling)
    :call(operator, arguments) => :call(operator, lift_each(arguments, edit lifted))
    :bind(local, body) => :bind(local, lift(body, edit lifted))
  }
}

fn lift_each(exprs: [Expr], edit lifted: Bindings) -> List<Node> {
  var nodes = List<Node>()
  for expr in exprs { nodes.push(lift(expr, edit lifted)) }
  nodes
}

fn lift_value(value: Expr, edit lifted: Bindings) -> Node {
  slot = lifted.values.size
  lifted.values.push(value)
  :slot(slot)
}
