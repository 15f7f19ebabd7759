// The marks that most tests use, and short ways to write an expression and to ask about it.

import shapes { Expr, Group, Mark, Shape, Workload, call, extract, int, list, name }

// No mark names `f`, `g` or `now`.
pub const marks: List<Mark> = [
  :argument("limit", 0),
  :argument("round", 1),
  :arguments_from("order_by", 1),
  :any_type_from("row", 0),
  :repeat("insert", 1),
  :name("select", 0),
  :name_from("join", 0),
]

pub fn shape_of(expr: Expr) -> Shape { extract(expr, marks).shape }

pub fn unmarked_shape_of(expr: Expr) -> Shape { extract(expr).shape }

// The report on some expressions, which all have to have one shape.
pub fn group_of(exprs: List<Expr>, under: List<Mark> = marks) -> Group {
  var workload = Workload(under)
  for expr in exprs { expect workload.add(expr) == 0 }
  workload.groups()[0]
}

pub fn f(value: Expr) -> Expr { call("f", [value]) }

pub fn g(value: Expr) -> Expr { call("g", [value]) }

pub fn now() -> Expr { call("now", []) }

pub fn limit(value: Expr) -> Expr { call("limit", [value]) }

pub fn row(values: List<Expr>) -> Expr { call("row", values) }

pub fn select(source: Expr, wanted: Expr = int(1)) -> Expr { call("select", [source, wanted]) }

pub fn insert(items: List<Expr>, into: Str = "t") -> Expr {
  call("insert", [name(into), list(items)])
}

// insert(t, [[1, now()], [2, now()], …])
pub fn batch(ids: List<Int>) -> Expr { insert(ids.map(id => list([int(id), now()]))) }
