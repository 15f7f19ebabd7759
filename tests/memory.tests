// No call may need much more memory than its input and its answer do.

import shapes { Expr, Mark, Workload, call, custom, extract, int, list, name, text }
import tasks

// Each input here takes about a megabyte or less. A test fails if it goes over the limit.
const limits = tasks.Limits { memory: 16 << 20 }

test "a template turns down one long list among many short ones, without copying it for each" {
  var workload = Workload()
  for n in 0..2 { workload.add(call("f", List.filled(2000, list([int(n)])))) }
  template = workload.groups()[0].template

  lopsided = call("f", [list(List.filled_by(2000, int))] + List.filled(1999, list([])))
  expect not tasks.isolated(limits, () => template.fits(lopsided))
}

test "a report doesn't copy the marks for each group" {
  var workload = Workload(List.filled_by(500, n => Mark.argument("operator{n}", 0)))
  for n in 0..2000 { workload.add(name("column{n}")) }
  expect tasks.isolated(limits, () => workload.groups().size) == 2000
}

// Makes every call on a workload of `seen`, and tries its largest group's template on `other`.
fn use_everything(marks: [Mark], seen: [Expr], other: Expr) {
  var workload = Workload(marks)
  ids = seen.map(expr => workload.add(expr))
  groups = workload.groups()
  expect List.filled_by(groups.size, id => workload.group(id)).all(group => group is not none)

  for expr in [seen[0], other] {
    extracted = extract(expr, marks)
    expect extracted.shape.fill(extracted.bindings) == expr

    template = groups[0].template
    bindings = template.extract(expr)
    expect template.fits(expr) == (bindings is not none)
    if bindings is some(found) { expect template.fill(found) == expr }
    expect ["{expr}", "{extracted.shape}", "{template}"].all(line => not line.is_empty())
  }

  expect groups[0].id == ids[0]
}

type ValueKind = list | text | custom

fn value_of(kind: ValueKind, tag: Int, length: Size) -> Expr {
  match kind {
    :list => list(List.filled(length, int(tag)))
    :text => text("{tag}".pad_end(length * 50))
    :custom => custom("blob", "{tag}".pad_end(length * 50))
  }
}

// What a group's slots have in common.
type Slots = constant | equal | paired | unrelated

const width = 1000

// The value in `long_slot`, if there is one, is about as large as all the others together.
fn wide_call(kind: ValueKind, slots: Slots, number: Int, long_slot: Int?) -> Expr {
  call("f", List.filled_by(width, slot => {
    tag = match slots {
      :constant => 0
      :equal => number
      :paired => number + slot / 2
      :unrelated => number + slot
    }

    value_of(kind, tag, if long_slot == slot { width } else { 1 })
  }))
}

test "memory stays in proportion, wherever one value is much longer than the rest" {
  kind = each(ValueKind.all)
  slots = each(Slots.all)
  long_row = each(0..3)
  long_slot = each(0, width - 1)
  rows = List.filled_by(3, number => {
    wide_call(kind, slots, number, if number == long_row { long_slot } else { none })
  })

  tasks.isolated(limits, () => use_everything([], rows[..2], rows[2]))
}

test "memory stays in proportion, however many marks, shapes and expressions there are" {
  (mark_count, operator_size) = each((0, 1), (1000, 1), (1, 50_000))
  shape_count = each(1, 1000)
  marks = List.filled_by(mark_count, n => Mark.argument("{n}".pad_end(operator_size), 0))
  exprs = List.filled_by(1000, n => call("=", [name("column{n % shape_count}"), int(n)]))
  tasks.isolated(limits, () => use_everything(marks, exprs, int(0)))
}

test "a workload doesn't keep the batches and the any values that it has seen" {
  marks: List<Mark> = [:any_type("f", 0), :repeat("f", 1)]
  count = tasks.isolated(limits, () => {
    var workload = Workload(marks)
    for n in 0..500 {
      items = List.filled(1 + n % 2, call("g", [value_of(:text, n, width)]))
      workload.add(call("f", [value_of(ValueKind.all[n % 3], n, width), list(items)]))
    }

    workload.groups()[0].count
  })

  expect count == 500
}
