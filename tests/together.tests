// Cases where features meet: marks of each kind, templates, local names and the limit on depth.

import shapes {
  Bindings, DepthError, Expr, Mark, Template, Workload, bind, call, extract, int, list, name, null,
  text,
}
import ./helpers { f, g, group_of, insert, limit, marks, now, select }

test "one argument may have an any-type, a repeat and a name mark, in any order or twice" {
  once: List<Mark> = [:any_type_from("all", 0), :repeat_from("all", 0), :name_from("all", 0)]
  expr = call("all", [
    name("a"),
    int(1),
    list([g(int(1)), g(text("x"))]),
    list([name("b"), name("c")]),
    bind("x", list([2, 3].map(n => call("g", [name("x"), int(n)])))),
  ])

  expect "{extract(expr, each(once, once + once, once.reversed(), (once + once).reversed())).shape}"
    == "all($0:name, $1:any, $2:repeat(g($0:any)), [b, c], #0 => [g(#0, $3:any), g(#0, $4:any)])"
}

// What filling gives, or why it's refused.
fn outcome(template: Template, values: List<Expr>, names: List<Text>) -> Text {
  filled = template.fill(Bindings { values, names }) catch e { return "{e}" }
  "{filled}"
}

test "filling checks the count of values, their types, the count of names and then each name" {
  template = group_of([
    bind("x", call("select", [name("a"), int(1), text("p")])),
    bind("x", call("select", [name("b"), int(2), text("q")])),
  ]).template

  expect outcome(template, [name("y"), null()], []) == "expected 3 values, but got 2"
  expect outcome(template, [name("y"), null(), null()], []) == "value 1 should be of type int"

  values: List<Expr> = [name("y"), int(3), text("r")]
  expect outcome(template, values, []) == "expected 1 name, but got 0"
  expect outcome(template, values, ["y"]) == "the local name y would hide another of that spelling"
  expect outcome(template, values, ["z"]) == `z => select(y, 3, "r")`
}

// f(insert(t, [now(), …]), insert(t, [today(), …]))
fn two_batches(nows: Size, todays: Size) -> Expr {
  call("f", [insert(List.filled(nows, now())), insert(List.filled(todays, call("today", [])))])
}

test "repeats whose items have no slots are equal if their lengths are" {
  group = group_of([two_batches(1, 1), two_batches(2, 2)])
  expect group.equal_slots == [[0, 1]]

  template = group.template
  expect "{template}" == "f(insert(t, $0:repeat(now())), insert(t, $0:repeat(today())))"
  expect template.parameters().map(parameter => "{parameter}") == ["[[], ...]"]
  expect template.fill(Bindings { values: [list(List.filled(3, list([])))] }) == two_batches(3, 3)
  expect not template.fits(two_batches(2, 1))
}

test "a template doesn't tighten a name inside a repeat that varies" {
  template = group_of([1, 2].map(n => insert([select(name("orders"), int(n))]))).template
  expect "{template}" == "insert(t, $0:repeat(select($0:name, $1:int)))"
  expect template.fits(insert([select(name("users"), int(1)), select(name("items"), int(5))]))
}

// let(value, local => limit(local))
fn limited_by(local: Str, value: Int) -> Expr {
  call("let", [int(value), bind(local, limit(name(local)))])
}

test "a structural local name keeps its spelling, and the value that's bound to it can vary" {
  var workload = Workload(marks)
  exprs = [limited_by("p", 2), limited_by("p", 3), limited_by("q", 2)]
  expect exprs.map(expr => workload.add(expr)) == [0, 0, 1]

  group = workload.group(0) else panic("no group")
  expect "{group.template}" == `let($0:int, #0 => limit({p; p is #0}))`
  expect outcome(group.template, [int(4)], ["p"]) == "let(4, p => limit(p))"
  expect outcome(group.template, [int(4)], ["q"])
    == "the local name p is structural, so it can't change"
}

test "a template isn't held to its workload's limit on depth" {
  var workload = Workload(marks, depth_limit: 3)
  for n in [1, 2] { expect workload.add(f(list([int(n)]))) == 0 }

  deep = list([list([int(3)])])
  expect workload.add(f(deep)) fails DepthError { limit: 3 }

  template = workload.groups()[0].template
  expect "{template}" == "f($0:list)" and template.fits(f(deep))
  expect template.fill(Bindings { values: [deep] }) == f(deep)
}

test "a negative limit refuses even a name" {
  var workload = Workload(marks, depth_limit: -1)
  expect workload.add(name("a")) fails error
    and "{error}" == "the expression is deeper than the limit of -1"
  expect workload.groups().is_empty()
}

fn summary(workload: Workload) -> List<Text> {
  workload.groups().map(group => "{group.count} of {group.template}")
}

test "a copy of a workload keeps its limit, and learns without the original" {
  var original = Workload(marks, depth_limit: 2)
  original.add(f(int(1)))

  var copied = copy original
  copied.add(f(int(2)))
  expect summary(copied) == ["2 of f($0:int)"]
  expect copied.add(f(g(int(2)))) fails DepthError { limit: 2 }
  expect summary(original) == ["1 of f(1)"]
}
