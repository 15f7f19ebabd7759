// No call may need much more memory than its input and its answer do.

import shapes { Mark, Workload, call, int, list, name }
import tasks

// Each input here takes about a megabyte or less. A test fails if it goes over the limit.
const limits = tasks.Limits { memory: 16 << 20 }

test "a template turns down one long list among many short ones, without copying it for each" {
  var workload = Workload()
  for n in 0..2 { workload.add(call("f", List.filled(2000, list([int(n)])))) }
  template = workload.groups()[0].template

  lopsided = call("f", [list(List.filled_by(2000, int))] + List.filled(1999, list([])))
  expect not tasks.isolated(limits, () => template.fits(lopsided))
}

test "a report doesn't copy the marks for each group" {
  var workload = Workload(List.filled_by(500, n => Mark.argument("operator{n}", 0)))
  for n in 0..2000 { workload.add(name("column{n}")) }
  expect tasks.isolated(limits, () => workload.groups().size) == 2000
}
