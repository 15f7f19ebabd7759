// Compares shapes with a model that looks at two expressions side by side, and extracts nothing.

import random
import shapes { Bindings, Expr, Literal, extract }
import ./samples { sample_expr, sample_marks, sample_name, varied }

fn is_constant(expr: Expr) -> Bool {
  expr is :literal(_) or (expr is :list(items) and items.all(is_constant))
}

fn have_same_type(a: Literal, b: Literal) -> Bool {
  match (a, b) {
    (:null, :null) | (:bool(_), :bool(_)) | (:int(_), :int(_)) => true
    (:float(_), :float(_)) | (:text(_), :text(_)) => true
    (:custom(x, _), :custom(y, _)) => x == y
    else => false
  }
}

// `binds` has the names of each pair of binds that's been passed, innermost first.
fn mean_the_same(a: Str, b: Str, binds: [(Text, Text)]) -> Bool {
  for (x, y) in binds {
    if x == a or y == b { return x == a and y == b }
  }

  a == b
}

fn are_alike(a: Expr, b: Expr, binds: List<(Text, Text)>, is_marked: Bool) -> Bool {
  if is_marked and a != b { return false }
  match (a, b) {
    (:literal(x), :literal(y)) => have_same_type(x, y)
    (:name(x), :name(y)) => mean_the_same(x, y, binds)
    (:list(_), :list(_)) if is_constant(a) and is_constant(b) => true
    (:list(xs), :list(ys)) => are_all_alike("", xs, ys, binds)
    (:call(f, xs), :call(g, ys)) => f == g and are_all_alike(f, xs, ys, binds)
    (:bind(x, left), :bind(y, right)) => are_alike(left, right, [(x, y)] + binds, false)
    else => false
  }
}

fn are_all_alike(operator: Str, xs: [Expr], ys: [Expr], binds: List<(Text, Text)>) -> Bool {
  if xs.size != ys.size { return false }
  for at, x in xs {
    is_marked = (operator == "round" and at == 1) or (operator == "order_by" and at >= 2)
    if not are_alike(x, ys[at], binds, is_marked) { return false }
  }

  true
}

test "expressions share a shape exactly when the model finds them alike" {
  var rng = random.new(1), alike = 0, unlike = 0
  for _ in 0..5000 {
    a = sample_expr(edit rng)
    b = varied(a, edit rng)
    expected = are_alike(a, b, [], false)
    expect (extract(a, sample_marks).shape == extract(b, sample_marks).shape) == expected
    if not expected { unlike += 1 } else if a != b { alike += 1 }
  }

  expect alike > 300 and unlike > 300
}

test "a shape is restored with its own names, and other names never change it" {
  var rng = random.new(2), refused = 0, renamed = 0
  for _ in 0..5000 {
    expr = sample_expr(edit rng)
    extracted = extract(expr, sample_marks)
    expect extracted.shape.fill(extracted.bindings) == expr

    names = extracted.bindings.names.map(_ => sample_name(edit rng))
    bindings = Bindings { ..extracted.bindings, names }
    filled = extracted.shape.fill(bindings) catch e {
      expect e is :captured(_) | :structural_name(_)
      refused += 1
      continue
    }

    again = extract(filled, sample_marks)
    expect again.shape == extracted.shape and again.bindings == bindings
    if filled != expr { renamed += 1 }
  }

  expect refused > 300 and renamed > 300
}
