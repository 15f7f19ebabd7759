// Compares shapes with a model that looks at two expressions side by side, and extracts nothing.

import random
import shapes {
  Bindings, Expr, Extracted, FillError, Literal, Mark, SlotType, Workload, bind, extract,
}
import ./samples {
  rebatched, resharded, sample_batches, sample_expr, sample_marks, sample_merging_mark,
  sample_mixed_marks, sample_name, sample_name_mark, sample_of_type, varied,
}

fn is_constant(expr: Expr) -> Bool {
  expr is :literal(_) or (expr is :list(items) and items.all(is_constant))
}

fn have_same_type(a: Literal, b: Literal) -> Bool {
  match (a, b) {
    (:null, :null) | (:bool(_), :bool(_)) | (:int(_), :int(_)) => true
    (:float(_), :float(_)) | (:text(_), :text(_)) => true
    (:custom(x, _), :custom(y, _)) => x == y
    else => false
  }
}

// `binds` has the names of each pair of binds that's been passed, innermost first.
fn mean_the_same(a: Str, b: Str, binds: [(Text, Text)]) -> Bool {
  for (x, y) in binds {
    if x == a or y == b { return x == a and y == b }
  }

  a == b
}

fn is_marked(operator: Str, at: Int, marks: [Mark]) -> Bool {
  marks.has(:argument(operator, at))
    or marks.any(
      mark => mark is :arguments_from(marked, first) and marked == operator and first <= at
    )
}

// The marks of one kind, as if they were structural.
fn any_type_marks(marks: [Mark]) -> List<Mark> {
  marks.filter_map(mark => match mark {
    :any_type(operator, at) => Mark.argument(operator, at)
    :any_type_from(operator, at) => Mark.arguments_from(operator, at)
    else => none
  })
}

fn repeat_marks(marks: [Mark]) -> List<Mark> {
  marks.filter_map(mark => match mark {
    :repeat(operator, at) => Mark.argument(operator, at)
    :repeat_from(operator, at) => Mark.arguments_from(operator, at)
    else => none
  })
}

fn name_marks(marks: [Mark]) -> List<Mark> {
  marks.filter_map(mark => match mark {
    :name(operator, at) => Mark.argument(operator, at)
    :name_from(operator, at) => Mark.arguments_from(operator, at)
    else => none
  })
}

fn are_both_free_names(a: Expr, b: Expr, binds: [(Text, Text)]) -> Bool {
  a is :name(x) and b is :name(y) and binds.all(pair => pair.0 != x and pair.1 != y)
}

fn binds_a_name(expr: Expr, marks: [Mark]) -> Bool {
  match expr {
    :literal(_) | :name(_) => false
    :list(items) => items.any(item => binds_a_name(item, marks))
    :call(operator, arguments) => List
      .filled_by(arguments.size, at => {
        not is_marked(operator, at, marks) and binds_a_name(arguments[at], marks)
      })
      .has(true)
    :bind(_, _) => true
  }
}

// Returns the first item of an argument that a repeat mark makes one slot of.
fn repeated_item(expr: Expr, locals: [Text], marks: [Mark], is_any: Bool) -> Expr? {
  :list(items) = expr else return none
  if is_constant(expr) or binds_a_name(expr, marks) { return none }
  binds = locals.map(local => (copy local, copy local))
  if items.all(item => are_alike(items[0], item, binds, marks, is_any)) { items[0] } else { none }
}

fn are_alike(
  a: Expr,
  b: Expr,
  binds: List<(Text, Text)>,
  marks: [Mark],
  is_any: Bool = false,
) -> Bool {
  if is_any and is_constant(a) and is_constant(b) { return true }

  match (a, b) {
    (:literal(x), :literal(y)) => have_same_type(x, y)
    (:name(x), :name(y)) => mean_the_same(x, y, binds)
    (:list(_), :list(_)) if is_constant(a) and is_constant(b) => true
    (:list(xs), :list(ys)) => xs.size == ys.size
      and List
        .filled_by(xs.size, at => are_alike(xs[at], ys[at], binds, marks, is_any))
        .all(it => it)
    (:call(f, xs), :call(g, ys)) => f == g and are_all_alike(f, xs, ys, binds, marks, is_any)
    (:bind(x, left), :bind(y, right)) => are_alike(left, right, [(x, y)] + binds, marks, is_any)
    else => false
  }
}

fn are_all_alike(
  operator: Str,
  xs: [Expr],
  ys: [Expr],
  binds: List<(Text, Text)>,
  marks: [Mark],
  is_in_any: Bool,
) -> Bool {
  if xs.size != ys.size { return false }
  for at, x in xs {
    if is_marked(operator, at, marks) and x != ys[at] { return false }
    if is_marked(operator, at, name_marks(marks)) and are_both_free_names(x, ys[at], binds) {
      continue
    }

    is_any = is_in_any or is_marked(operator, at, any_type_marks(marks))
    if is_marked(operator, at, repeat_marks(marks))
        and repeated_item(x, binds.map(pair => pair.0), marks, is_any) is some(left)
        and repeated_item(ys[at], binds.map(pair => pair.1), marks, is_any) is some(right) {
      if not are_alike(left, right, binds, marks, is_any) { return false }
    } else if not are_alike(x, ys[at], binds, marks, is_any) {
      return false
    }
  }

  true
}

test "expressions share a shape exactly when the model finds them alike" {
  var rng = random.new(1), alike = 0, unlike = 0, unlike_by_marks = 0
  for _ in 0..20_000 {
    marks = sample_marks(edit rng)
    a = sample_expr(edit rng)
    b = varied(a, edit rng)
    expected = are_alike(a, b, [], marks)
    expect (extract(a, marks).shape == extract(b, marks).shape) == expected
    if not expected { unlike += 1 } else if a != b { alike += 1 }
    if not expected and are_alike(a, b, [], []) { unlike_by_marks += 1 }
  }

  expect alike > 1000 and unlike > 1000 and unlike_by_marks > 50
}

test "the same holds under every mix of marks, and one more never splits a group" {
  var rng = random.new(10), unlike = 0, merged_by_any = 0, merged_by_repeat = 0
  for _ in 0..20_000 {
    marks = sample_mixed_marks(edit rng)
    a = sample_batches(edit rng)
    b = rebatched(a, edit rng)
    expected = are_alike(a, b, [], marks)
    expect (extract(a, marks).shape == extract(b, marks).shape) == expected
    if not expected {
      unlike += 1
      continue
    }

    more = marks + [sample_merging_mark(edit rng)]
    expect extract(a, more).shape == extract(b, more).shape

    without_any = marks.filter(mark => mark is not :any_type(_, _) | :any_type_from(_, _))
    without_repeat = marks.filter(mark => mark is not :repeat(_, _) | :repeat_from(_, _))
    if not are_alike(a, b, [], without_any) { merged_by_any += 1 }
    if not are_alike(a, b, [], without_repeat) { merged_by_repeat += 1 }
  }

  expect unlike > 1000 and merged_by_any > 100 and merged_by_repeat > 100
}

test "it holds where names differ too, and a name mark never splits a group" {
  var rng = random.new(12), unlike = 0, merged = 0, merged_in_repeat = 0
  for _ in 0..20_000 {
    marks = sample_mixed_marks(edit rng) + List.filled_by(3, _ => sample_name_mark(edit rng))
    a = resharded(sample_batches(edit rng, 2), edit rng)
    b = resharded(rebatched(a, edit rng), edit rng)
    shape = extract(a, marks).shape
    expected = are_alike(a, b, [], marks)
    expect (shape == extract(b, marks).shape) == expected
    if not expected {
      unlike += 1
      continue
    }

    more = marks + [sample_name_mark(edit rng)]
    expect extract(a, more).shape == extract(b, more).shape

    if not are_alike(a, b, [], marks.filter(mark => mark is not :name(_, _) | :name_from(_, _))) {
      merged += 1
      if shape.slots.any(is_repeat_of_names) { merged_in_repeat += 1 }
    }
  }

  expect unlike > 1000 and merged > 300 and merged_in_repeat > 30
}

fn is_repeat_of_names(slot: SlotType) -> Bool { slot is :repeat(types) and types.has(:name) }

test "under every mix of marks, a shape and a template restore, and keep their shape when filled" {
  var rng = random.new(11), repeats = 0, repeat_parameters = 0
  for _ in 0..2000 {
    marks = sample_mixed_marks(edit rng)
    expr = sample_batches(edit rng)
    Extracted { shape, bindings } = extract(expr, marks)
    expect shape.fill(bindings) == expr

    given = Bindings { ..bindings, values: shape.slots.map(slot => sample_of_type(slot, edit rng)) }
    other = shape.fill(given)
    expect extract(other, marks) == Extracted { shape, bindings: given }

    var workload = Workload(marks)
    expect workload.add(expr) == 0 and workload.add(other) == 0
    template = workload.groups()[0].template
    for member in [expr, other] {
      expect template.extract(member) is some(found) and template.fill(found) == member
    }

    values = template.parameters().map(parameter => sample_of_type(parameter, edit rng))
    arguments = Bindings { ..bindings, values }
    expect template.extract(template.fill(arguments)) == arguments
    if shape.slots.any(slot => slot is :repeat(_)) { repeats += 1 }
    if template.parameters().any(slot => slot is :repeat(_)) { repeat_parameters += 1 }
  }

  expect repeats > 300 and repeat_parameters > 300
}

test "a name slot's value is put in or refused as captured, and never changes the shape" {
  var rng = random.new(13), refused = 0, changed = 0
  for _ in 0..10_000 {
    marks = sample_mixed_marks(edit rng)
    expr = bind("a", sample_batches(edit rng, 2))
    Extracted { shape, bindings } = extract(expr, marks)
    given = Bindings {
      ..bindings,
      values: bindings.values.map(value => resharded(value, edit rng)),
    }

    filled = shape.fill(given) catch e {
      expect e is :captured(local) and bindings.names.has(local)
      refused += 1
      continue
    }

    expect extract(filled, marks) == Extracted { shape, bindings: given }
    if filled != expr { changed += 1 }
  }

  expect refused > 100 and changed > 100
}

test "a shape is restored with its own names, and other names never change it" {
  var rng = random.new(2), refused = 0, renamed = 0
  for _ in 0..10_000 {
    marks = sample_marks(edit rng)
    expr = sample_expr(edit rng)
    extracted = extract(expr, marks)
    expect extracted.shape.fill(extracted.bindings) == expr

    names = extracted.bindings.names.map(_ => sample_name(edit rng))
    bindings = Bindings { ..extracted.bindings, names }
    filled = extracted.shape.fill(bindings) catch e {
      expect e is :captured(_) | :structural_name(_)
      refused += 1
      continue
    }

    again = extract(filled, marks)
    expect again.shape == extracted.shape and again.bindings == bindings
    if filled != expr { renamed += 1 }
  }

  expect refused > 300 and renamed > 300
}

// A bind's name as it's written, and the name that it's been given.
data Renamed { was: Text, now: Text }

// Renames each bind by taking from `names`, and fails at the first use of a name that this breaks.
fn renamed(
  expr: Expr,
  binds: List<Renamed>,
  is_kept: Bool,
  marks: [Mark],
  edit names: List<Text>,
) -> Expr fails FillError {
  match expr {
    :literal(_) => expr
    :name(was) => {
      binder = binds.find_last_where(pair => pair.was == was)
      now = if binder is some(at) { binds[at].now } else { was }
      if is_kept and now != was { fail :structural_name(was) }
      if binds.find_last_where(pair => pair.now == now) != binder { fail :captured(now) }
      :name(now)
    }
    :list(items) => :list(items.map(item => renamed(item, binds, is_kept, marks, edit names)))
    :call(operator, arguments) => :call(operator, List.filled_by(arguments.size, at => {
      renamed(arguments[at], binds, is_kept or is_marked(operator, at, marks), marks, edit names)
    }))
    :bind(was, body) => {
      now = if is_kept { was } else { names.remove(0) }
      :bind(now, renamed(body, binds + [Renamed { was, now }], is_kept, marks, edit names))
    }
  }
}

test "new names are put in, or refused for the first use that they'd break, as the model says" {
  is_mixed = each(false, true)
  var rng = random.new(7), captured = 0, structural = 0
  for _ in 0..10_000 {
    marks = if is_mixed { sample_mixed_marks(edit rng) } else { sample_marks(edit rng) }
    expr = if is_mixed {
      bind("a", bind("b", sample_batches(edit rng, 2)))
    } else {
      sample_expr(edit rng)
    }

    extracted = extract(expr, marks)
    var names = extracted.bindings.names.map(_ => sample_name(edit rng))
    bindings = Bindings { ..extracted.bindings, names }

    expected = renamed(expr, [], false, marks, edit names) catch refusal {
      expect extracted.shape.fill(bindings) fails error and error == refusal
      if refusal is :captured(_) { captured += 1 } else { structural += 1 }
      continue
    }

    expect extracted.shape.fill(bindings) == expected
  }

  expect captured > 300 and structural > 30
}
