import random
import shapes { DepthError, Expr, Workload, bind, call, extract, int, is_within_depth, list, name }
import ./deep { moved_in, nested }
import ./helpers { f, g, marks }
import ./samples { sample_batches, sample_expr, sample_mixed_marks }

// or(or(a, 1), 1) is a chain of two.
fn chain(length: Size) -> Expr {
  nested(length, name("a"), (_, inner) => call("or", moved_in(inner, after: [int(1)])))
}

test "a very long chain leaves the workload with what it had learned" {
  var workload = Workload()
  workload.add(chain(1))
  before = workload.groups()
  expect workload.add(chain(each(1_000_000, 100_000, 50_000))) fails DepthError { limit: 50_000 }
  expect workload.groups() == before
}

test "with no limit given, a chain of 49,999 is added" {
  var workload = Workload(marks)
  expect workload.add(chain(49_999)) == 0
  expect workload.add(chain(50_000)) fails DepthError { limit: 50_000 }
  expect workload.groups().map(group => group.count) == [1]
}

test "in any build, a limit of 500 takes a chain of 499 and no more" {
  var workload = Workload(marks, depth_limit: 500)
  expect workload.add(chain(499)) == 0
  expect workload.add(chain(each(500, 100_000))) fails DepthError { limit: 500 }
}

test "calls, binds and structural positions all count, and a refusal doesn't use up an id" {
  var workload = Workload(marks, depth_limit: 3)
  expect workload.add(f(g(int(1)))) == 0

  h = call("h", [int(1)])
  for deep in [f(g(h)), call("limit", [g(h)]), bind("x", f(g(name("x"))))] {
    expect workload.add(deep) fails DepthError { limit: 3 }
  }

  expect workload.add(f(g(call("h", [])))) == 1
  expect workload.add(f(list([list([])]))) == 2
  expect workload.add(f(g(int(2)))) == 0
  expect workload.groups().map(group => group.count) == [2, 1, 1]
}

test "a literal list counts, though its depth isn't in the shape" {
  var workload = Workload(marks, depth_limit: 3)
  deep = f(list([list([int(2)])]))
  expect workload.add(f(list([int(1)]))) == 0
  expect workload.add(deep) fails DepthError { limit: 3 }
  expect workload.groups().map(group => "{group.count} of {group.template}") == ["1 of f([1])"]
  expect "{extract(deep, marks).shape}" == "f($0:list)"
}

test "a refusal gives the limit" {
  expect "{DepthError { limit: 500 }}" == "the expression is deeper than the limit of 500"
}

test is_within_depth {
  f(g(int(1))), 3               => true
  f(g(int(1))), 2               => false
  name("a"), 1                  => true
  name("a"), 0                  => false
  name("a"), Int.min_value()    => false
  f(g(int(1))), Int.max_value() => true
}

test "in any build, asking doesn't panic, however deep the expression or the limit" {
  deep = chain(1_000_000)
  expect not is_within_depth(deep, 500) and not is_within_depth(deep, 1_000_000)
  expect is_within_depth(deep, 1_000_001)
}

fn depth(expr: Expr) -> Int {
  match expr {
    :literal(_) | :name(_) => 1
    :list(children) | :call(_, children) => 1 + (children.map(depth).max() else 0)
    :bind(_, body) => 1 + depth(body)
  }
}

test "a workload with a limit is like one that was never given the deeper expressions" {
  var rng = random.new(14), added = 0, refused = 0
  for _ in 0..500 {
    chosen = sample_mixed_marks(edit rng)
    limit = rng.below(7)
    var limited = Workload(chosen, limit), model = Workload(chosen)
    for n in 0..10 {
      expr = if n % 2 == 0 { sample_expr(edit rng) } else { sample_batches(edit rng, 2) }
      expect is_within_depth(expr, limit) == (depth(expr) <= limit)
      if depth(expr) <= limit {
        expect limited.add(expr) == model.add(expr)
        added += 1
      } else {
        expect limited.add(expr) fails DepthError { limit }
        refused += 1
      }
    }

    expect limited.groups() == model.groups()
  }

  expect added > 1000 and refused > 1000
}
