import shapes { DepthError, Expr, Workload, call, int, name }

// or(or(a, 1), 1) is a chain of two.
fn chain(length: Size) -> Expr {
  var expr = name("a")
  for _ in 0..length {
    var arguments: List<Expr> = [int(1)]
    arguments.insert(0, expr)  // A list literal would copy it.
    expr = call("or", arguments)
  }

  expr
}

test "a very long chain leaves the workload with what it had learned" {
  var workload = Workload()
  workload.add(chain(1))
  before = workload.groups()
  expect workload.add(chain(each(1_000_000, 100_000))) fails DepthError { limit: 50_000 }
  expect workload.groups() == before
}
