// The limits that README.md calls safe really are, however an expression nests.
// test/small_stacks.sh runs the tests whose titles say "in any build" as JavaScript and as Wasm.

import shapes {
  DepthError, Expr, Mark, Workload, bind, call, extract, int, is_within_depth, list, name,
}

const marks: List<Mark> = [:argument("keep", 0), :any_type("row", 0), :repeat("batch", 0)]

// A call with a repeat mark takes the most stack, whether or not its argument is a list.
type Level = call | marked_call | list | bind

const nestings: List<List<Level>> = [
  [:call],
  [:marked_call],
  [:list],
  [:bind],
  [:list, :marked_call],
  [:marked_call, :list, :bind],
]

// A list literal would copy `item`.
fn only(take item: Expr) -> List<Expr> {
  var items = List<Expr>()
  items.push(item)
  items
}

fn nested(depth: Int, top: Str, nesting: [Level], take leaf: Expr) -> Expr {
  var expr = leaf
  for level in 0..depth - 2 {
    expr = match nesting[level % nesting.size] {
      :call => call("f", only(expr))
      :marked_call => call("batch", only(expr))
      :list => list(only(expr))
      :bind => bind("v{level}", expr)
    }
  }

  call(top, only(expr))
}

fn expect_safe(limit: Int, top: Str, nesting: [Level]) {
  // These make a group, compare with its constants, widen them, and may make another group.
  var workload = Workload(marks, limit)
  for leaf in [int(1), int(1), int(2), name("x")] {
    expect workload.add(nested(limit, top, nesting, leaf)) succeeds
  }

  expect workload.add(nested(limit + 1, top, nesting, int(1))) fails DepthError { limit }

  // The limit is just as safe for the calls that a caller guards.
  expr = nested(limit, top, nesting, int(1))
  expect is_within_depth(expr, limit)
  extracted = extract(expr, marks)
  expect extracted.shape.fill(extracted.bindings) == expr

  groups = workload.groups()
  template = groups[0].template
  expect template.extract(expr) is some(bindings) and template.fill(bindings) == expr
  expect "{expr}{extracted}{groups}".size > limit
}

test "the default limit is safe in a native program" {
  set_time_limit(120s)
  expect_safe(Workload().depth_limit, each("f", "keep", "row"), nestings[each(0..nestings.size)])
}

test "in any build, a limit of 500 is safe" {
  expect_safe(500, each("f", "keep", "row"), nestings[each(0..nestings.size)])
}
