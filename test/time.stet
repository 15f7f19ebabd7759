// No call may take much longer on a deep expression than on a flat one of the same size.
import shapes { Expr, bind, extract, int, list, name }
import tasks

const depth = 20_000
const width = 200_000

// Each call here takes some tens of milliseconds, and one that took `depth` times `width` steps
// would need many seconds.
fn is_quick(title: Str, work: fn() -> Bool) -> Bool {
  is_right = tasks.isolated(tasks.Limits { cpu: :total(2s) }, work) catch tasks.StopReport(report) {
    Log.line("{title}: {report}")
    return false
  }

  if not is_right { Log.line("{title}: wrong answer") }
  is_right
}

// A list of one item, which is moved and not copied.
fn only(take item: Expr) -> List<Expr> {
  var items = List<Expr>()
  items.push(item)
  items
}

fn nested_lists_are_quick() -> Bool {
  var expr = list(List.filled_by(width, int) + [name("x")])
  for _ in 0..depth { expr = list(only(expr)) }
  is_quick("a name at the end of nested lists", () => extract(expr).shape.slots.size == width)
}

fn nested_binds_are_quick() -> Bool {
  var expr = list(List.filled_by(width, n => name("c{n % 10_000}")))
  for level in 0..depth { expr = bind("v{level}", expr) }
  is_quick("columns inside nested binds", () => extract(expr).shape.name_count == depth)
}

fn main() -> u8 {
  results = [nested_lists_are_quick(), nested_binds_are_quick()]
  if results.has(false) { 1 } else { 0 }
}
