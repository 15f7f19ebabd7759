// The limits that README.md calls safe really are, however an expression nests.
// test/small_stacks.sh runs the tests whose titles say "in any build" as JavaScript and as Wasm.

import shapes { DepthError, Expr, Mark, Workload, call, extract, int, is_within_depth, name }
import ./deep { Layer, layered, moved_in, nested }

// Each of these marks a call's only argument, so that every level is one deeper.
const marks: List<Mark> = [:argument("keep", 0), :any_type("row", 0), :repeat("batch", 0)]

// A list that's the argument of `batch` is a repeat.
const nestings: List<List<Layer>> = [
  [:call("f")],
  [:call("batch")],
  [:list],
  [:bind],
  [:list, :call("batch")],
  [:call("batch"), :list, :bind],
]

fn of_depth(depth: Int, top: Str, nesting: [Layer], take leaf: Expr) -> Expr {
  call(top, moved_in(nested(depth - 2, leaf, (level, inner) => layered(nesting, level, inner))))
}

fn expect_safe(limit: Int, top: Str, nesting: [Layer]) {
  // These make a group, compare with its constants, widen them, and may make another group.
  var workload = Workload(marks, limit)
  for leaf in [int(1), int(1), int(2), name("x")] {
    expect workload.add(of_depth(limit, top, nesting, leaf)) succeeds
  }

  expect workload.add(of_depth(limit + 1, top, nesting, int(1))) fails DepthError { limit }

  // The limit is just as safe for the calls that a caller guards.
  expr = of_depth(limit, top, nesting, int(1))
  expect is_within_depth(expr, limit)
  extracted = extract(expr, marks)
  expect extracted.shape.fill(extracted.bindings) == expr

  groups = workload.groups()
  template = groups[0].template
  expect template.extract(expr) is some(bindings) and template.fill(bindings) == expr
  expect "{expr}{extracted}{groups}".size > limit
}

test "the default limit is safe in a native program" {
  set_time_limit(120s)
  expect_safe(Workload().depth_limit, each("f", "keep", "row"), nestings[each(0..nestings.size)])
}

test "in any build, a limit of 500 is safe" {
  expect_safe(500, each("f", "keep", "row"), nestings[each(0..nestings.size)])
}
