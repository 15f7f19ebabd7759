// Folds a list whose items have one shape into one slot, and unfolds it again.

part of shapes

// `items` were lifted from the list `expr`, and have the values from `first` on. This replaces
// those with one value, which has an entry for each item.
fn fold_repeat(take items: List<Node>, expr: Expr, first: Size, edit lifted: Bindings) -> Node {
  proved require items.size > 0, every item in items { item == items[0] }
  proved require expr is :list(_), holds(:list(items), expr, lifted.values, first, lifted.names)
  proved require lifted.values.size == first + slots_before(items, items.size)
  claim result is :repeat(item) and item == (old items)[0]
  claim holds(result, expr, lifted.values, first, lifted.names) and lifted.names == old lifted.names
  claim lifted.values.size == first + 1 and lifted.values[..first] == (old lifted.values)[..first]

  spec before = lifted.values
  proof same_nodes_count_the_same(items)
  width = (lifted.values.size - first) / items.size
  entries = split_entries(edit lifted.values, first, items.size, width)
  proof entries_hold(items, items_of(expr), before, first, lifted.names, entries)
  lifted.values.push(:list(entries))
  :repeat(items.swap_remove(0))
}

// The first isn't compared with itself, which would go through nested repeats again at every level.
fn are_all_the_same(nodes: [Node]) -> Bool {
  proved require nodes.size > 0
  claim result == every node in nodes { node == nodes[0] }

  nodes[1..].all(node => node == nodes[0])
}

// Moves the values from `first` on into `count` lists of `width` each.
fn split_entries(edit values: List<Expr>, first: Size, count: Size, width: Size) -> List<Expr> {
  proved require values.size == first + count * width
  claim values == (old values)[..first] and result.size == count
  claim every at, entry in result { is_entry_of(entry, old values, first + at * width, width) }

  var entries = List<Expr>()
  for at in reverse 0..count {
    invariant entries.size == count - at and values == (old values)[..first + at * width]
    invariant every done, entry in entries {
      is_entry_of(entry, old values, first + (count - 1 - done) * width, width)
    }

    entries.push(:list(values.split_off(first + at * width)))
  }

  entries.reverse()
  entries
}

// Whether `entry` is the list of `width` values from `first` on.
spec fn is_entry_of(entry: Expr, values: [Expr], first: Int, width: Int) -> Bool {
  0 <= first <= first + width <= values.size
    and entry is :list(row)
    and row == values[first..first + width]
}

// Returns what's in a repeat's value, or in one of its entries.
fn items_of(value: Expr) -> [Expr] {
  proved require value is :list(_)
  claim value is :list(items) and result == items

  :list(items) = value else never
  items
}

// Returns the list that a repeat of `item` makes of its one value.
fn build_repeat(item: Node, value: Expr, names: [Text], edit scope: Scope) -> Expr fails FillError {
  proved require stays_in_range(item, scope.names.size, names.size),
    accepts(:repeat(item), [value], 0)
  claim if succeeds {
    scope.names == old scope.names
      and has_shape(:repeat(item), result, scope.names)
      and holds(:repeat(item), result, [value], 0, names)
  }

  claim every expr: Expr {
    if has_shape(:repeat(item), expr, old scope.names)
        and holds(:repeat(item), expr, [value], 0, names) {
      succeeds and result == expr
    }
  }

  claim if fails FillError(error) { error.faults_name(old scope.names + names) }

  entries = items_of(value)
  var exprs = List<Expr>()
  for done, entry in entries {
    invariant exprs.size == done and scope.names == old scope.names
    invariant every at, expr in exprs {
      every other: Expr {
        if has_shape(item, other, scope.names)
            and holds(item, other, items_of(entries[at]), 0, names) {
          other == expr
        }
      }
    }

    var next: Size = 0
    exprs.push(build(item, items_of(entry), edit next, names, edit scope))
  }

  :list(exprs)
}
