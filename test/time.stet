// No call may take much longer on a deep expression than on a flat one of the same size.

import shapes { Expr, Mark, Workload, call, extract, int, list, name, text }
import tasks
import /tests/deep { Layer, layered, moved_in, nested }

const depth = 50_000           // README.md says that this many levels work.
const depth_limit = depth + 4  // There's a call above those levels, and up to three more below.
const width = 200_000

// Going through one expression takes some tens of milliseconds. A call that took `depth` times
// `width` steps would need many seconds.
const limits = tasks.Limits { cpu: :total(3s) }

fn is_quick(title: Str, work: fn() -> Bool fails shapes.FillError | shapes.DepthError) -> Bool {
  is_right = tasks.isolated(limits, work) catch e {
    Log.line("{title}: {e}")
    return false
  }

  if not is_right { Log.line("{title}: wrong answer") }
  is_right
}

fn nested_lists_are_quick() -> Bool {
  bottom = list(List.filled_by(width, int) + [name("x")])
  expr = nested(depth, bottom, (_, inner) => list(moved_in(inner)))
  is_quick("a name at the end of nested lists", () => extract(expr).shape.slots.size == width)
}

fn inside_binds(take bottom: Expr) -> Expr {
  nested(depth, bottom, (level, inner) => layered([:bind], level, inner))
}

fn nested_binds_are_quick() -> Bool {
  expr = inside_binds(list(List.filled_by(width, n => name("c{n % 10_000}"))))
  is_quick("columns inside nested binds", () => extract(expr).shape.name_count == depth)
}

fn name_slots_are_quick() -> Bool {
  expr = inside_binds(call("join", List.filled_by(width, n => name("c{n % 10_000}"))))
  every_call_is_quick("name slots inside nested binds", expr, [:name_from("join", 0)])
}

// What the long list at the bottom of a deep expression holds.
type Bottom = literals | literals_then_name | columns | locals

const nestings: List<List<Layer>> = [[:call("f")], [:list], [:bind], [:call("f"), :list, :bind]]

fn deep_and_wide(nesting: [Layer], bottom: Bottom) -> Expr {
  wide = list(List.filled_by(width, n => match bottom {
    :literals => int(n)
    :literals_then_name => if n < width - 1 { int(n) } else { name("x") }
    :columns => name("c{n % depth}")
    :locals => name("v{n % depth}")
  }))

  expr = nested(depth, wide, (level, inner) => layered(nesting, level, inner, before: [int(level)]))
  call("top", moved_in(expr))
}

fn every_call_is_quick(title: Str, expr: Expr, marks: [Mark]) -> Bool {
  is_quick("{title}, as a shape", () => {
    extracted = extract(expr, marks)
    extracted.shape.fill(extracted.bindings) == expr and "{expr}{extracted.shape}".size > width
  })
    and is_quick("{title}, in a workload", () => {
      var workload = Workload(marks, depth_limit)
      for _ in 0..2 { workload.add(expr) }
      template = workload.groups()[0].template
      template.extract(expr) is some(bindings)
        and template.fill(bindings) == expr
        and "{template}".size > width
    })
}

const merging_marks: List<Mark> = [:any_type("top", 0), :repeat_from("f", 0)]

// A repeat at every other level, around one long batch. With `other`, no level but the last has
// items of one shape.
fn nested_repeats(other: [Expr]) -> Expr {
  batch = list(List.filled_by(width, n => call("g", [int(n)])))
  expr = nested(depth / 2, batch, (level, inner) => {
    list(moved_in(call("f", moved_in(inner, before: [int(level)])), before: other))
  })

  call("f", moved_in(expr))
}

// The items of every list differ only at their last leaves, so each comparison goes all the way.
// allow(may-not-terminate): Each call has one level less to make.
fn nearly_alike(levels: u8, last: u8) -> Expr {
  if levels == 0 { return name("c{last}") }

  first = nearly_alike(levels - 1, levels)
  call("f", moved_in(list(moved_in(nearly_alike(levels - 1, last), before: [first]))))
}

// Many repeats of two different item shapes, which all have the same value.
fn shared_repeats_are_quick() -> Bool {
  is_quick("repeats that share a parameter", () => {
    var workload = Workload(merging_marks)
    for n in 0..2 {
      workload.add(call("f", List.filled_by(width / 4, at => {
        list([call(if at % 2 == 0 { "top" } else { "g" }, [int(n)])])
      })))
    }

    template = workload.groups()[0].template
    template.parameters() == [:repeat([:int])] and "{template}".size > width
  })
}

// Two nests of repeats with the same value, so the any slots of one print with the other's types.
fn deep_shared_repeats_are_quick() -> Bool {
  is_quick("nested repeats that share a parameter", () => {
    var workload = Workload(merging_marks, depth_limit)
    for n in 0..2 {
      workload.add(call("both", ["top", "g"].map(operator => {
        batch = list(List.filled_by(width / 4, _ => call(operator, [int(n)])))
        nested(depth - 1, batch, (level, inner) => layered([:call("f"), :list], level, inner))
      })))
    }

    printed = "{workload.groups()[0].template}"
    printed.contains("top($0:int)") and not printed.contains("any")
  })
}

fn escapes_are_quick() -> Bool {
  is_quick("a long text of direction marks", () => {
    "{text("a\u{202e}".repeat(width))}" == "\"{`a\u202e`.repeat(width)}\""
  })
}

fn main() -> u8 {
  var results: List<Bool> = [nested_lists_are_quick(), nested_binds_are_quick()]
  for nesting in nestings {
    for bottom in Bottom.all {
      expr = deep_and_wide(nesting, bottom)
      title = "{bottom} in {nesting}"
      results.push(every_call_is_quick(title, expr, []))
      results.push(every_call_is_quick("structural {title}", expr, [:argument("top", 0)]))
      results.push(every_call_is_quick("marked {title}", expr, merging_marks))
    }
  }

  results.push(every_call_is_quick("nested repeats", nested_repeats([]), merging_marks))
  results.push(
    every_call_is_quick("nested unlike items", nested_repeats([name("x")]), merging_marks)
  )
  results.push(every_call_is_quick("nearly alike items", nearly_alike(17, 0), merging_marks))
  results.push(shared_repeats_are_quick())
  results.push(deep_shared_repeats_are_quick())
  results.push(name_slots_are_quick())
  results.push(escapes_are_quick())

  if results.has(false) { 1 } else { 0 }
}
