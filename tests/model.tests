// Compares shapes with a model that looks at two expressions side by side, and extracts nothing.

import random
import shapes { Bindings, Expr, FillError, Literal, Mark, extract }
import ./samples { sample_expr, sample_marks, sample_name, varied }

fn is_constant(expr: Expr) -> Bool {
  expr is :literal(_) or (expr is :list(items) and items.all(is_constant))
}

fn have_same_type(a: Literal, b: Literal) -> Bool {
  match (a, b) {
    (:null, :null) | (:bool(_), :bool(_)) | (:int(_), :int(_)) => true
    (:float(_), :float(_)) | (:text(_), :text(_)) => true
    (:custom(x, _), :custom(y, _)) => x == y
    else => false
  }
}

// `binds` has the names of each pair of binds that's been passed, innermost first.
fn mean_the_same(a: Str, b: Str, binds: [(Text, Text)]) -> Bool {
  for (x, y) in binds {
    if x == a or y == b { return x == a and y == b }
  }

  a == b
}

fn is_marked(operator: Str, at: Int, marks: [Mark]) -> Bool {
  marks.has(:argument(operator, at))
    or marks.any(
      mark => mark is :arguments_from(marked, first) and marked == operator and first <= at
    )
}

fn are_alike(a: Expr, b: Expr, binds: List<(Text, Text)>, marks: [Mark]) -> Bool {
  match (a, b) {
    (:literal(x), :literal(y)) => have_same_type(x, y)
    (:name(x), :name(y)) => mean_the_same(x, y, binds)
    (:list(_), :list(_)) if is_constant(a) and is_constant(b) => true
    (:list(xs), :list(ys)) => are_all_alike(none, xs, ys, binds, marks)
    (:call(f, xs), :call(g, ys)) => f == g and are_all_alike(f, xs, ys, binds, marks)
    (:bind(x, left), :bind(y, right)) => are_alike(left, right, [(x, y)] + binds, marks)
    else => false
  }
}

fn are_all_alike(
  operator: Str?,
  xs: [Expr],
  ys: [Expr],
  binds: List<(Text, Text)>,
  marks: [Mark],
) -> Bool {
  if xs.size != ys.size { return false }
  for at, x in xs {
    if operator is some(called) and is_marked(called, at, marks) and x != ys[at] { return false }
    if not are_alike(x, ys[at], binds, marks) { return false }
  }

  true
}

test "expressions share a shape exactly when the model finds them alike" {
  var rng = random.new(1), alike = 0, unlike = 0, unlike_by_marks = 0
  for _ in 0..20_000 {
    marks = sample_marks(edit rng)
    a = sample_expr(edit rng)
    b = varied(a, edit rng)
    expected = are_alike(a, b, [], marks)
    expect (extract(a, marks).shape == extract(b, marks).shape) == expected
    if not expected { unlike += 1 } else if a != b { alike += 1 }
    if not expected and are_alike(a, b, [], []) { unlike_by_marks += 1 }
  }

  expect alike > 1000 and unlike > 1000 and unlike_by_marks > 50
}

test "a shape is restored with its own names, and other names never change it" {
  var rng = random.new(2), refused = 0, renamed = 0
  for _ in 0..10_000 {
    marks = sample_marks(edit rng)
    expr = sample_expr(edit rng)
    extracted = extract(expr, marks)
    expect extracted.shape.fill(extracted.bindings) == expr

    names = extracted.bindings.names.map(_ => sample_name(edit rng))
    bindings = Bindings { ..extracted.bindings, names }
    filled = extracted.shape.fill(bindings) catch e {
      expect e is :captured(_) | :structural_name(_)
      refused += 1
      continue
    }

    again = extract(filled, marks)
    expect again.shape == extracted.shape and again.bindings == bindings
    if filled != expr { renamed += 1 }
  }

  expect refused > 300 and renamed > 300
}

// A bind's name as it's written, and the name that it's been given.
data Renamed { was: Text, now: Text }

// Renames each bind by taking from `names`, and fails at the first use of a name that this breaks.
fn renamed(
  expr: Expr,
  binds: List<Renamed>,
  is_kept: Bool,
  marks: [Mark],
  edit names: List<Text>,
) -> Expr fails FillError {
  match expr {
    :literal(_) => expr
    :name(was) => {
      binder = binds.find_last_where(pair => pair.was == was)
      now = if binder is some(at) { binds[at].now } else { was }
      if is_kept and now != was { fail :structural_name(was) }
      if binds.find_last_where(pair => pair.now == now) != binder { fail :captured(now) }
      :name(now)
    }
    :list(items) => :list(items.map(item => renamed(item, binds, is_kept, marks, edit names)))
    :call(operator, arguments) => :call(operator, List.filled_by(arguments.size, at => {
      renamed(arguments[at], binds, is_kept or is_marked(operator, at, marks), marks, edit names)
    }))
    :bind(was, body) => {
      now = if is_kept { was } else { names.remove(0) }
      :bind(now, renamed(body, binds + [Renamed { was, now }], is_kept, marks, edit names))
    }
  }
}

test "new names are put in, or refused for the first use that they'd break, as the model says" {
  var rng = random.new(7), captured = 0, structural = 0
  for _ in 0..10_000 {
    marks = sample_marks(edit rng)
    expr = sample_expr(edit rng)
    extracted = extract(expr, marks)
    var names = extracted.bindings.names.map(_ => sample_name(edit rng))
    bindings = Bindings { ..extracted.bindings, names }

    expected = renamed(expr, [], false, marks, edit names) catch refusal {
      expect extracted.shape.fill(bindings) fails error and error == refusal
      if refusal is :captured(_) { captured += 1 } else { structural += 1 }
      continue
    }

    expect extracted.shape.fill(bindings) == expected
  }

  expect captured > 300 and structural > 30
}
