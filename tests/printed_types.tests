// The types that a template prints are the types that it takes.

import shapes { Bindings, Expr, Group, Mark, Workload, call, int, list, name, null }

const marks: List<Mark> = [:any_type_from("row", 0), :repeat("insert", 1), :argument("limit", 0)]

fn insert(items: List<Expr>) -> Expr { call("insert", [name("t"), list(items)]) }

// f(insert(t, [row(value)]), insert(t, [item]))
fn two_inserts(value: Expr, item: Expr) -> Expr {
  call("f", [insert([call("row", [value])]), insert([item])])
}

fn g(value: Int) -> Expr { call("g", [int(value)]) }

fn group_of(exprs: List<Expr>) -> Group {
  var workload = Workload(marks)
  for expr in exprs { expect workload.add(expr) == 0 }
  workload.groups()[0]
}

test "a slot in a repeat prints with the type that the repeat's parameter takes there" {
  group = group_of([1, 2].map(n => two_inserts(int(n), g(n))))
  expect "{group.template}"
    == "f(insert(t, $0:repeat(row($0:int))), insert(t, $0:repeat(g($0:int))))"
  expect "{group.shape}" == "f(insert(t, $0:repeat(row($0:any))), insert(t, $1:repeat(g($0:int))))"
  expect group.template.fill(Bindings { values: [list([list([null()])])] }) fails :wrong_type(0, _)
}

test "a repeat with a parameter of its own keeps its types" {
  group = group_of([two_inserts(int(1), g(1)), two_inserts(int(2), g(7))])
  expect "{group.template}"
    == "f(insert(t, $0:repeat(row($0:any))), insert(t, $1:repeat(g($0:int))))"
}

test "an any slot in a repeat prints as the inner repeat that it's equal to" {
  group = group_of([1, 2].map(n => two_inserts(list([list([int(n)])]), insert([g(n)]))))
  expect "{group.template}"
    == "f(insert(t, $0:repeat(row($0:[[int], ...]))), "
      + "insert(t, $0:repeat(insert(t, $0:repeat(g($0:int))))))"
}
