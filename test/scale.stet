// Runs large workloads and large expressions through every call. It panics on a wrong answer.
import shapes { Expr, Mark, Workload, bind, call, extract, float, int, list, name, null, text }
import /tests/deep { moved_in, nested }

fn verify(holds: Bool, what: Str) {
  if not holds { panic("{what}") }
}

fn many_queries(count: Int, shape_count: Int) {
  var workload = Workload([:argument("limit", 0)])
  for n in 0..count {
    alias = "t{n % 7}"
    workload.add(bind(alias, call("select", [
      call("limit", [int(n % shape_count)]),
      call("=", [name(alias), int(n)]),
      call("=", [name("owner"), int(n)]),
      call("=", [name("region"), text("eu")]),
      call("in", [name("item"), list(List.filled_by(n % 11, int))]),
    ])))
  }

  groups = workload.groups()
  verify(groups.size == shape_count, "wrong number of groups")
  for group in groups {
    verify(group.count == count / shape_count, "wrong count")
    verify(group.equal_slots == [[0, 1]], "wrong equal slots")
    verify(group.constant_slots.any(constant => constant.slot == 2), "the region is constant")
  }
}

// Five statements, of which one has six nullable columns, one is a batch and one has a price that's
// an int or a float.
fn five_statements(count: Int, chosen: List<Mark>) -> List<shapes.Group> {
  var workload = Workload(chosen)
  for n in 0..count {
    turn = n / 5
    workload.add(match n % 5 {
      0 => call("row", List.filled_by(6, at => if (turn >> at) % 2 == 0 { null() } else { int(n) }))
      1 => batch(1 + turn % 39, n)
      2 => call("price", [if turn % 2 == 0 { int(n) } else { float(1.5) }])
      3 => call("=", [name("id"), int(n)])
      else => call("in", [name("id"), list(List.filled_by(turn % 11, int))])
    })
  }

  workload.groups()
}

// The busiest statement, with 4,103 of 20,000 queries, reads one of 64 shards. Five others share
// the rest.
fn sharded_statements(chosen: List<Mark>) -> List<shapes.Group> {
  var workload = Workload(chosen)
  for n in 0..20_000 {
    (source, column) = if n < 4103 { ("orders_{n % 64}", "id") } else { ("users", "c{n % 5}") }
    workload.add(call("from", [name(source), call("=", [name(column), int(n)])]))
  }

  workload.groups()
}

fn batch(length: Int, seed: Int) -> Expr {
  rows = List.filled_by(length, n => {
    list([int(n + seed), call("row", [text("a")]), call("now", [])])
  })

  call("insert", [name("t"), list(rows)])
}

const marks: List<Mark> = [
  :argument("keep", 0),
  :any_type_from("row", 0),
  :any_type("price", 0),
  :repeat("insert", 1),
  :name_from("from", 0),
]

// `make` returns a different expression of the same shape for each seed.
fn large_expressions(make: fn(Int) -> Expr) {
  var workload = Workload(marks)
  for seed in 0..3 { verify(workload.add(make(seed)) == 0, "the shapes differ") }
  template = workload.groups()[0].template

  expr = make(1)
  extracted = extract(expr, marks.filter(mark => mark is not :argument(_, _)))
  verify(extracted.shape.fill(extracted.bindings) == expr, "the shape didn't restore it")
  bindings = template.extract(expr) else panic("the template doesn't fit")
  verify(template.fill(bindings) == expr, "the template didn't restore it")
  verify(["{expr}", "{extracted.shape}", "{template}"].all(line => line.size > 0), "not printed")
}

fn timed(title: Str, work: fn() fails shapes.FillError | shapes.DepthError) {
  start = Clock.monotonic()
  work()
  Console.print("{title}: {(Clock.monotonic() - start).ms()} ms")
}

fn main() {
  depth = (Env.args().first()?.to_int()) else 2000
  timed("200,000 queries of 10 shapes", () => many_queries(200_000, 10))
  timed("200,000 queries of 50,000 shapes", () => many_queries(200_000, 50_000))
  timed("20,000 queries of five statements", () => {
    verify(five_statements(20_000, []).size == 107, "wrong number of groups without marks")
    counts = five_statements(20_000, marks).map(group => group.count)
    verify(counts == List.filled(5, 4000), "wrong groups with marks")
  })

  timed("20,000 queries over 64 shards", () => {
    verify(sharded_statements([]).size == 69, "wrong number of groups without a name mark")
    groups = sharded_statements(marks)
    verify(groups.size == 6 and groups[0].count == 4103, "wrong groups with a name mark")
    verify("{groups[0].template}" == "from($0:name, =(id, $1:int))", "wrong template")
  })

  timed("200,000 name slots", () => {
    large_expressions(seed => call("from", List.filled_by(200_000, n => name("t{n / 2 * seed}"))))
  })

  timed("a batch of 100,000 names", () => {
    large_expressions(seed => call("insert", [
      name("t"),
      list(List.filled_by(100_000 + seed, n => call("from", [name("t{n}"), int(seed)]))),
    ]))
  })

  timed("a batch of 100,000 rows", () => large_expressions(seed => batch(100_000 + seed, seed)))
  timed("200,000 slots of any type", () => {
    large_expressions(seed => call("row", List.filled_by(200_000, n => {
      if n % 3 == seed { null() } else { int(n / 6) }
    })))
  })

  timed("a list of 200,000 literals", () => {
    large_expressions(seed => list(List.filled_by(200_000, n => int(n + seed))))
  })

  timed("200,000 slots", () => {
    large_expressions(seed => call("f", List.filled_by(200_000, n => int(n / 2 * seed))))
  })

  timed("200,000 structural names", () => {
    large_expressions(_ => call("keep", [list(List.filled_by(200_000, n => name("c{n}")))]))
  })

  timed("{depth} nested calls", () => {
    large_expressions(seed => {
      nested(depth, int(0), (_, inner) => call("or", moved_in(inner, after: [int(seed)])))
    })
  })

  timed("{depth} nested lists", () => {
    large_expressions(seed => {
      nested(depth, name("x"), (_, inner) => list(moved_in(inner, before: [int(seed)])))
    })
  })

  timed("{depth} nested binds", () => {
    large_expressions(seed => {
      used = list(List.filled_by(depth, level => name("v{level}_{seed}")))
      nested(depth, used, (level, inner) => bind("v{level}_{seed}", inner))
    })
  })
}
