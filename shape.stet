// Takes an expression apart into its shape and the bindings that were lifted out of it.

part of shapes

// What's left of an expression once its literal values, its local names and the names that have a
// name mark are lifted out. Structural positions stay as they're written. Shapes can be compared,
// and be a Map's keys.
pub type Shape { root: Node, pub readonly slots: List<SlotType>, pub readonly name_count: Size }
  claim stays_in_range(@root, 0, @name_count)
  claim @slots.size == slots_in(@root) and has_slots(@root, @slots, 0)

Shape is Equal

pub type SlotType =
  | null
  | bool
  | int
  | float
  | text
  | custom(Text)
  | list  // A list of any length, whose items are literals of any type or such lists.
  | any   // Any literal, or any such list.
  // A list of one entry or more. Each entry is a list of one item's values, which have these types.
  | repeat(List<SlotType>)
  | name  // A name that isn't local where the slot is.

// What sets an expression apart from others of its shape. There's a value for each slot, and a name
// for each `bind`. Both are in the order that they appear, left to right.
pub data Bindings { values: List<Expr> = [], names: List<Text> = [] }

pub data Extracted { shape: Shape, bindings: Bindings }

// Slots aren't numbered, so that two parts of an expression can be compared by their nodes. They
// take their values in turn, from left to right.
type Node =
  | slot(SlotType)
  | repeat(Node)  // This is one slot. It holds the shape of its items, which has slots of its own.
  | structural(Expr, List<Reference>)  // The references are those of its free names.
  | name(Text)  // This is never local.
  | local(Level)
  | list(List<Node>)
  | call(Text, List<Node>)
  | bind(Size, Node)  // This is a position in `Bindings.names`.

// A use of a name, and the bind that it refers to, if it's local.
data Reference { spelling: Text, level: Level? }

// Whatever is at a position that `marks` call structural stays in the shape, exactly as it's
// written.
pub fn extract(expr: Expr, marks: [Mark] = []) -> Extracted {
  claim result.is_from(expr, marks)
  claim never panics except ["deep recursion", "deep values"]

  var bindings = Bindings {}, scope = Scope()
  root = lift(expr, unmarked, marks, edit scope, edit bindings)
  proof spelled_in_range(root, expr, [], bindings.values, 0, bindings.names)
  slots = slot_types(root, room: bindings.values.size)
  proof accepted_values_are_typed(root, slots, bindings.values)
  Extracted { shape: Shape { root, slots, name_count: bindings.names.size }, bindings }
}

fn slot_types(node: Node, room: Size = 0) -> List<SlotType> {
  claim result.size == slots_in(node) and has_slots(node, result, 0)

  var types = List<SlotType>()
  types.reserve(room)
  add_slot_types(node, edit types)
  types
}

fn add_slot_types(node: Node, edit types: List<SlotType>) {
  claim (old types).is_prefix_of(types) and types.size == old types.size + slots_in(node)
  claim every longer: List<SlotType> {
    if types.is_prefix_of(longer) { has_slots(node, longer, old types.size) }
  }

  match node {
    :slot(slot) => types.push(slot)
    :repeat(item) => types.push(:repeat(slot_types(item)))
    :structural(_, _) | :name(_) | :local(_) => {}
    :list(nodes) | :call(_, nodes) => for child in nodes { add_slot_types(child, edit types) }
    :bind(_, inner) => add_slot_types(inner, edit types)
  }
}

// Returns the type of slot that `expr` gets where there are no marks, or none if it isn't a literal
// or a literal list.
pub fn slot_type(expr: Expr) -> SlotType? {
  claim (result is not none) == is_literal_value(expr)
  claim if result is some(slot) { has_type(expr, slot) and is_plain(slot) }

  match expr {
    :literal(literal) => literal.slot_type()
    :list(items) => if items.all(item => slot_type(item) is not none) { :list } else { none }
    :name(_) | :call(_, _) | :bind(_, _) => none
  }
}

// The same, without going through a list that's known to be literal.
fn literal_value_type(value: Expr) -> SlotType {
  proved require is_literal_value(value)
  claim has_type(value, result) and is_plain(result)

  if value is :literal(literal) { literal.slot_type() } else { :list }
}

fn Literal.slot_type(self) -> SlotType {
  match self {
    :null => :null
    :bool(_) => :bool
    :int(_) => :int
    :float(_) => :float
    :text(_) => :text
    :custom(type_name, _) => :custom(type_name)
  }
}

// Returns the node for `expr`, and adds its values and local names to `lifted`. `marking` is what
// the marks say of the position that it's in.
fn lift(
  expr: Expr,
  marking: Marking,
  marks: [Mark],
  edit scope: Scope,
  edit lifted: Bindings,
) -> Node {
  claim scope.names == old scope.names
  claim (old lifted.values).is_prefix_of(lifted.values)
    and (old lifted.names).is_prefix_of(lifted.names)
  claim has_shape(result, expr, scope.names)
  claim holds(result, expr, lifted.values, old lifted.values.size, lifted.names)
  claim follows_marks(result, marks, marking)
  claim if not marking.is_structural {
    (result is :slot(slot) and slot is not :name) == is_literal_value(expr)
  }

  claim is_numbered(result, old lifted.names.size)
  claim lifted.values.size == old lifted.values.size + slots_in(result)
  claim lifted.names.size == old lifted.names.size + binds_in(result)

  if marking.is_structural { return :structural(expr, references(expr, scope)) }

  match expr {
    :list(items) if items.any(item => item is not :literal(_)) => {
      // Fold the items after they're lifted. To ask first whether they're all literal would go
      // through nested lists again at every level.
      first = lifted.values.size
      name_count = lifted.names.size
      nodes = lift_each(items, none, marking, marks, edit scope, edit lifted)
      if nodes.any(node => node is not :slot(_)) {
        is_repeat =
          marking.is_repeat and lifted.names.size == name_count and are_all_the_same(nodes)
        return if is_repeat { fold_repeat(nodes, expr, first, edit lifted) } else { :list(nodes) }
      }

      proof slots_count_one_each(nodes)
      prove lifted.values[first..] == items
      lifted.values.push(:list(lifted.values.split_off(first)))
      slot_for(expr, marking)
    }
    :name(spelling) if scope.resolve(spelling) is some(level) => :local(level)
    :name(spelling) if not marking.is_name => :name(spelling)
    // A separate arm for names would take more stack at every level.
    :literal(_) | :name(_) | :list(_) => {
      lifted.values.push(expr)
      slot_for(expr, marking)
    }
    :call(operator, arguments) =>
      :call(operator, lift_each(arguments, operator, marking, marks, edit scope, edit lifted))
    :bind(local, body) => {
      index = lifted.names.size
      lifted.names.push(local)
      scope.enter(local)
      node = lift(body, marking.inner(), marks, edit scope, edit lifted)
      scope.leave()
      :bind(index, node)
    }
  }
}

// `operator` is the one that `exprs` are arguments of, or none for the items of a list. `outer`
// is the marking of that call or list.
fn lift_each(
  exprs: [Expr],
  operator: Str?,
  outer: Marking,
  marks: [Mark],
  edit scope: Scope,
  edit lifted: Bindings,
) -> List<Node> {
  claim scope.names == old scope.names
  claim (old lifted.values).is_prefix_of(lifted.values)
    and (old lifted.names).is_prefix_of(lifted.names)
  claim result.size == exprs.size
  claim every at, node in result {
    follows_marks(node, marks, child_marking(outer, operator, at, marks))
  }

  claim if operator is none {
    every at, node in result { (node is :slot(_)) == is_literal_value(exprs[at]) }
  }

  claim every at, node in result {
    is_numbered(node, old lifted.names.size + binds_before(result, at))
  }

  claim lifted.values.size == old lifted.values.size + result.sum(node => slots_in(node))
  claim lifted.names.size == old lifted.names.size + result.sum(node => binds_in(node))
  claim every at, node in result { has_shape(node, exprs[at], scope.names) }
  claim each_holds(result, exprs, lifted.values, old lifted.values.size, lifted.names)

  var nodes = List<Node>()
  for at, expr in exprs {
    invariant nodes.size == at and scope.names == old scope.names

    // The nodes so far are the shapes of their expressions.
    invariant every done, node in nodes { has_shape(node, exprs[done], scope.names) }

    // Their values and names are in `lifted`, in order.
    invariant each_holds(nodes, exprs, lifted.values, old lifted.values.size, lifted.names)

    // The prover can find these, but only after a long search.
    invariant lifted.values.size == old lifted.values.size + slots_before(nodes, at)
    invariant lifted.names.size == old lifted.names.size + binds_before(nodes, at)

    // Their binds are numbered from left to right.
    invariant every done, node in nodes {
      is_numbered(node, old lifted.names.size + binds_before(nodes, done))
    }

    marking = if operator is some(called) {
      outer.of_argument(called, at, marks)
    } else {
      outer.inner()
    }

    spec before = lifted
    node = lift(expr, marking, marks, edit scope, edit lifted)
    proof each_still_holds(nodes, exprs, old lifted.values.size, before, lifted)
    nodes.push(node)
  }

  nodes
}

// The marking of one argument of `operator`, or of one item of a list if that's none.
spec fn child_marking(outer: Marking, operator: Str?, at: Int, marks: [Mark]) -> Marking {
  called = operator else return inner_marking(outer)
  argument_marking(outer, called, at, marks)
}

// Without these, `a => b => f(a)` and `b => a => f(a)` would share a shape if f's argument were
// structural.
fn references(expr: Expr, scope: Scope) -> List<Reference> {
  claim every reference in result { refers_to(reference.spelling, reference.level, scope.names) }
  claim lists_free_names(result, expr)

  free_names(expr).map(spelling => Reference { spelling, level: scope.resolve(spelling) })
}

fn slot_for(value: Expr, marking: Marking) -> Node {
  proved require is_literal_value(value) or value is :name(_)

  if value is :name(_) { return :slot(:name) }
  :slot(if marking.is_any { :any } else { literal_value_type(value) })
}
