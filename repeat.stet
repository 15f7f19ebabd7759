// Folds a list whose items have one shape into one slot, and unfolds it again.

part of shapes

// Lifts an argument that's marked as a repeat.
fn lift_repeat(
  expr: Expr,
  is_any: Bool,
  marks: [Mark],
  edit scope: Scope,
  edit lifted: Bindings,
) -> Node {
  first = lifted.values.size
  name_count = lifted.names.size
  var node = lift(expr, is_any, marks, edit scope, edit lifted)
  if lifted.names.size == name_count { fold_repeat(edit node, first, edit lifted.values) }
  node
}

// Makes a repeat of `node`, if it's such a list. Its values are the last ones, from `first` on.
fn fold_repeat(edit node: Node, first: Size, edit values: List<Expr>) {
  :list(items) = edit node else return

  // The first item isn't compared with itself, which would go through nested repeats again at every
  // level.
  if items[1..].any(item => item != items[0]) { return }

  entries = split_entries(edit values, first, items.size)
  values.push(:list(entries))
  node = :repeat(items.swap_remove(0))
}

// Moves the values from `first` on into `count` lists of the same length.
fn split_entries(edit values: List<Expr>, first: Size, count: Size) -> List<Expr> {
  width = (values.size - first) / count
  var entries = List<Expr>()
  for at in reverse 0..count { entries.push(:list(values.split_off(first + at * width))) }
  entries.reverse()
  entries
}

// Returns what's in a repeat's value, or in one of its entries.
fn items_of(value: Expr) -> [Expr] {
  proved require value is :list(_)

  :list(items) = value else never
  items
}

fn build_repeat(item: Node, value: Expr, names: [Text], edit scope: Scope) -> Expr fails FillError {
  var exprs = List<Expr>()
  for entry in items_of(value) {
    var next: Size = 0
    exprs.push(build(item, items_of(entry), edit next, names, edit scope))
  }

  :list(exprs)
}
