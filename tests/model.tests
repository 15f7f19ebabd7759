// Compares shapes with a model that looks at two expressions side by side, and extracts nothing.
// It also fills random shapes and templates, and checks the refusals against a model of renaming.

import random { Rng }
import shapes {
  Bindings, Expr, Extracted, FillError, Literal, Mark, SlotType, Workload, bind, extract,
}
import ./samples {
  rebatched, resharded, sample_any_type_or_repeat_mark, sample_batches, sample_expr,
  sample_mixed_marks, sample_name, sample_name_mark, sample_of_type, sample_structural_marks,
  varied,
}

fn is_literal_value(expr: Expr) -> Bool {
  expr is :literal(_) or (expr is :list(items) and items.all(is_literal_value))
}

fn have_same_type(a: Literal, b: Literal) -> Bool {
  match (a, b) {
    (:null, :null) | (:bool(_), :bool(_)) | (:int(_), :int(_)) => true
    (:float(_), :float(_)) | (:text(_), :text(_)) => true
    (:custom(x, _), :custom(y, _)) => x == y
    else => false
  }
}

// `binds` has the names of each pair of binds that's been passed, innermost first.
fn mean_the_same(a: Str, b: Str, binds: [(Text, Text)]) -> Bool {
  for (x, y) in binds {
    if x == a or y == b { return x == a and y == b }
  }

  a == b
}

type Kind = structural | any_type | repeat | name

fn kind_of(mark: Mark) -> Kind {
  match mark {
    :argument(_, _) | :arguments_from(_, _) => :structural
    :any_type(_, _) | :any_type_from(_, _) => :any_type
    :repeat(_, _) | :repeat_from(_, _) => :repeat
    :name(_, _) | :name_from(_, _) => :name
  }
}

fn covers(mark: Mark, operator: Str, at: Int) -> Bool {
  match mark {
    :argument(of, only) | :any_type(of, only) | :repeat(of, only) | :name(of, only) =>
      of == operator and at == only
    :arguments_from(of, first)
      | :any_type_from(of, first)
      | :repeat_from(of, first)
      | :name_from(of, first) => of == operator and at >= first
  }
}

fn has_mark(kind: Kind, operator: Str, at: Int, marks: [Mark]) -> Bool {
  marks.any(mark => kind_of(mark) == kind and covers(mark, operator, at))
}

fn are_both_free_names(a: Expr, b: Expr, binds: [(Text, Text)]) -> Bool {
  a is :name(x) and b is :name(y) and binds.all(pair => pair.0 != x and pair.1 != y)
}

fn binds_a_name(expr: Expr, marks: [Mark]) -> Bool {
  match expr {
    :literal(_) | :name(_) => false
    :list(items) => items.any(item => binds_a_name(item, marks))
    :call(operator, arguments) => List
      .filled_by(arguments.size, at => {
        not has_mark(:structural, operator, at, marks) and binds_a_name(arguments[at], marks)
      })
      .has(true)
    :bind(_, _) => true
  }
}

// Returns the first item of an argument that a repeat mark makes one slot of.
fn repeated_item(expr: Expr, locals: [Text], marks: [Mark], is_any: Bool) -> Expr? {
  :list(items) = expr else return none
  if is_literal_value(expr) or binds_a_name(expr, marks) { return none }
  binds = locals.map(local => (copy local, copy local))
  if items.all(item => are_alike(items[0], item, binds, marks, is_any)) { items[0] } else { none }
}

fn are_alike(
  a: Expr,
  b: Expr,
  binds: List<(Text, Text)>,
  marks: [Mark],
  is_any: Bool = false,
) -> Bool {
  if is_any and is_literal_value(a) and is_literal_value(b) { return true }

  match (a, b) {
    (:literal(x), :literal(y)) => have_same_type(x, y)
    (:name(x), :name(y)) => mean_the_same(x, y, binds)
    (:list(_), :list(_)) if is_literal_value(a) and is_literal_value(b) => true
    (:list(xs), :list(ys)) => xs.size == ys.size
      and List
        .filled_by(xs.size, at => are_alike(xs[at], ys[at], binds, marks, is_any))
        .all(it => it)
    (:call(f, xs), :call(g, ys)) => f == g and are_all_alike(f, xs, ys, binds, marks, is_any)
    (:bind(x, left), :bind(y, right)) => are_alike(left, right, [(x, y)] + binds, marks, is_any)
    else => false
  }
}

fn are_all_alike(
  operator: Str,
  xs: [Expr],
  ys: [Expr],
  binds: List<(Text, Text)>,
  marks: [Mark],
  is_in_any: Bool,
) -> Bool {
  if xs.size != ys.size { return false }
  for at, x in xs {
    if has_mark(:structural, operator, at, marks) and x != ys[at] { return false }
    if has_mark(:name, operator, at, marks) and are_both_free_names(x, ys[at], binds) { continue }

    is_any = is_in_any or has_mark(:any_type, operator, at, marks)
    if has_mark(:repeat, operator, at, marks)
        and repeated_item(x, binds.map(pair => pair.0), marks, is_any) is some(left)
        and repeated_item(ys[at], binds.map(pair => pair.1), marks, is_any) is some(right) {
      if not are_alike(left, right, binds, marks, is_any) { return false }
    } else if not are_alike(x, ys[at], binds, marks, is_any) {
      return false
    }
  }

  true
}

// Two expressions, and the marks that they're compared under.
data Pair { a: Expr, b: Expr, marks: List<Mark> }

fn Pair.is_alike(self) -> Bool { are_alike(@a, @b, [], @marks) }

fn Pair.shares_a_shape(self) -> Bool { extract(@a, @marks).shape == extract(@b, @marks).shape }

fn Pair.adding(self, mark: Mark) -> Pair { Pair { ..self, marks: @marks + [mark] } }

fn Pair.without(self, kind: Kind) -> Pair {
  Pair { ..self, marks: @marks.filter(mark => kind_of(mark) != kind) }
}

// Draws many pairs, and expects each to share a shape just if the model finds it alike. It hands
// each to `then`, with the model's answer.
fn compare_with_model(seed: Int, sample: fn(edit Rng) -> Pair, then: fn(Pair, Bool, edit Rng)) {
  var rng = random.new(seed), unlike = 0
  for _ in 0..20_000 {
    pair = sample(edit rng)
    is_alike = pair.is_alike()
    expect pair.shares_a_shape() == is_alike
    if not is_alike { unlike += 1 }
    then(pair, is_alike, edit rng)
  }

  expect unlike > 1000
}

fn sample_trees(edit rng: Rng) -> Pair {
  marks = sample_structural_marks(edit rng)
  a = sample_expr(edit rng)
  Pair { a, b: varied(a, edit rng), marks }
}

test "under structural marks, expressions share a shape exactly when the model finds them alike" {
  var alike = 0, split_by_marks = 0
  compare_with_model(1, sample_trees, (pair, is_alike, _) => {
    if is_alike and pair.a != pair.b { alike += 1 }
    if not is_alike and pair.without(:structural).is_alike() { split_by_marks += 1 }
  })

  expect alike > 1000 and split_by_marks > 50
}

fn sample_rebatched(edit rng: Rng) -> Pair {
  marks = sample_mixed_marks(edit rng)
  a = sample_batches(edit rng)
  Pair { a, b: rebatched(a, edit rng), marks }
}

test "batches share a shape as the model says, and an any-type or repeat mark never splits them" {
  var merged_by_any = 0, merged_by_repeat = 0
  compare_with_model(10, sample_rebatched, (pair, is_alike, rng) => {
    if not is_alike { return }
    expect pair.adding(sample_any_type_or_repeat_mark(edit rng)).shares_a_shape()
    if not pair.without(:any_type).is_alike() { merged_by_any += 1 }
    if not pair.without(:repeat).is_alike() { merged_by_repeat += 1 }
  })

  expect merged_by_any > 100 and merged_by_repeat > 100
}

fn sample_resharded(edit rng: Rng) -> Pair {
  marks = sample_mixed_marks(edit rng) + List.filled_by(3, _ => sample_name_mark(edit rng))
  a = resharded(sample_batches(edit rng, 2), edit rng)
  Pair { a, b: resharded(rebatched(a, edit rng), edit rng), marks }
}

test "batches whose names differ share a shape as the model says, and a name mark never splits them" {
  var merged = 0, merged_in_repeat = 0
  compare_with_model(12, sample_resharded, (pair, is_alike, rng) => {
    if not is_alike { return }
    expect pair.adding(sample_name_mark(edit rng)).shares_a_shape()
    if not pair.without(:name).is_alike() {
      merged += 1
      if extract(pair.a, pair.marks).shape.slots.any(is_repeat_of_names) { merged_in_repeat += 1 }
    }
  })

  expect merged > 300 and merged_in_repeat > 30
}

fn is_repeat_of_names(slot: SlotType) -> Bool { slot is :repeat(types) and types.has(:name) }

test "under every mix of marks, a shape and a template restore, and keep their shape when filled" {
  var rng = random.new(11), repeats = 0, repeat_parameters = 0
  for _ in 0..2000 {
    marks = sample_mixed_marks(edit rng)
    expr = sample_batches(edit rng)
    Extracted { shape, bindings } = extract(expr, marks)
    expect shape.fill(bindings) == expr

    given = Bindings { ..bindings, values: shape.slots.map(slot => sample_of_type(slot, edit rng)) }
    other = shape.fill(given)
    expect extract(other, marks) == Extracted { shape, bindings: given }

    var workload = Workload(marks)
    expect workload.add(expr) == 0 and workload.add(other) == 0
    template = workload.groups()[0].template
    for member in [expr, other] {
      expect template.extract(member) is some(found) and template.fill(found) == member
    }

    values = template.parameters().map(parameter => sample_of_type(parameter, edit rng))
    arguments = Bindings { ..bindings, values }
    expect template.extract(template.fill(arguments)) == arguments
    if shape.slots.any(slot => slot is :repeat(_)) { repeats += 1 }
    if template.parameters().any(slot => slot is :repeat(_)) { repeat_parameters += 1 }
  }

  expect repeats > 300 and repeat_parameters > 300
}

test "a name slot's value is put in or refused as captured, and never changes the shape" {
  var rng = random.new(13), refused = 0, changed = 0
  for _ in 0..10_000 {
    marks = sample_mixed_marks(edit rng)
    expr = bind("a", sample_batches(edit rng, 2))
    Extracted { shape, bindings } = extract(expr, marks)
    given = Bindings {
      ..bindings,
      values: bindings.values.map(value => resharded(value, edit rng)),
    }

    filled = shape.fill(given) catch e {
      expect e is :captured(local) and bindings.names.has(local)
      refused += 1
      continue
    }

    expect extract(filled, marks) == Extracted { shape, bindings: given }
    if filled != expr { changed += 1 }
  }

  expect refused > 100 and changed > 100
}

test "a shape is restored with its own names, and other names never change it" {
  var rng = random.new(2), refused = 0, renamed = 0
  for _ in 0..10_000 {
    marks = sample_structural_marks(edit rng)
    expr = sample_expr(edit rng)
    extracted = extract(expr, marks)
    expect extracted.shape.fill(extracted.bindings) == expr

    names = extracted.bindings.names.map(_ => sample_name(edit rng))
    bindings = Bindings { ..extracted.bindings, names }
    filled = extracted.shape.fill(bindings) catch e {
      expect e is :captured(_) | :structural_name(_)
      refused += 1
      continue
    }

    again = extract(filled, marks)
    expect again.shape == extracted.shape and again.bindings == bindings
    if filled != expr { renamed += 1 }
  }

  expect refused > 300 and renamed > 300
}

// A bind's name as it's written, and the name that it's been given.
data Renamed { was: Text, now: Text }

// Renames each bind by taking from `names`, and fails at the first use of a name that this breaks.
fn renamed(
  expr: Expr,
  binds: List<Renamed>,
  is_kept: Bool,
  marks: [Mark],
  edit names: List<Text>,
) -> Expr fails FillError {
  match expr {
    :literal(_) => expr
    :name(was) => {
      binder = binds.find_last_where(pair => pair.was == was)
      now = if binder is some(at) { binds[at].now } else { was }
      if is_kept and now != was { fail :structural_name(was) }
      if binds.find_last_where(pair => pair.now == now) != binder { fail :captured(now) }
      :name(now)
    }
    :list(items) => :list(items.map(item => renamed(item, binds, is_kept, marks, edit names)))
    :call(operator, arguments) => :call(operator, List.filled_by(arguments.size, at => {
      renamed(
        arguments[at],
        binds,
        is_kept or has_mark(:structural, operator, at, marks),
        marks,
        edit names,
      )
    }))
    :bind(was, body) => {
      now = if is_kept { was } else { names.remove(0) }
      :bind(now, renamed(body, binds + [Renamed { was, now }], is_kept, marks, edit names))
    }
  }
}

test "new names are put in, or refused for the first use that they'd break, as the model says" {
  is_mixed = each(false, true)
  var rng = random.new(7), captured = 0, structural = 0
  for _ in 0..10_000 {
    marks = if is_mixed { sample_mixed_marks(edit rng) } else { sample_structural_marks(edit rng) }
    expr = if is_mixed {
      bind("a", bind("b", sample_batches(edit rng, 2)))
    } else {
      sample_expr(edit rng)
    }

    extracted = extract(expr, marks)
    var names = extracted.bindings.names.map(_ => sample_name(edit rng))
    bindings = Bindings { ..extracted.bindings, names }

    expected = renamed(expr, [], false, marks, edit names) catch refusal {
      expect extracted.shape.fill(bindings) fails error and error == refusal
      if refusal is :captured(_) { captured += 1 } else { structural += 1 }
      continue
    }

    expect extracted.shape.fill(bindings) == expected
  }

  expect captured > 300 and structural > 30
}
