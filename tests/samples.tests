// Random expressions from a tiny vocabulary, so that names clash and values repeat.

import random { Rng }
import shapes { Expr, Mark, bind, call, custom, int, list, name, null, text }

pub const sample_marks: List<Mark> = [:argument("round", 1), :arguments_from("order_by", 2)]

pub fn sample_name(edit rng: Rng) -> Text { ["a", "b", "c"][rng.below(3)] }

fn sample_literal(edit rng: Rng) -> Expr {
  match rng.below(8) {
    0 => null()
    1 => text(sample_name(edit rng))
    2 => custom(sample_name(edit rng), "1")
    else => int(rng.below(2))
  }
}

pub fn sample_expr(edit rng: Rng, depth: Int = 4) -> Expr {
  match rng.below(if depth > 0 { 10 } else { 3 }) {
    0 | 1 => sample_literal(edit rng)
    2 => name(sample_name(edit rng))
    3 => list(sample_exprs(edit rng, depth - 1))
    4 | 5 => bind(sample_name(edit rng), sample_expr(edit rng, depth - 1))
    else => call(["f", "round", "order_by"][rng.below(3)], sample_exprs(edit rng, depth - 1))
  }
}

fn sample_exprs(edit rng: Rng, depth: Int) -> List<Expr> {
  List.filled_by(rng.below(5), _ => sample_expr(edit rng, depth))
}

// Makes a few small changes, which may or may not change the shape.
pub fn varied(expr: Expr, edit rng: Rng) -> Expr {
  changes = rng.below(4) == 0
  match expr {
    :literal(:int(_)) if changes => int(rng.below(3))
    :literal(_) if rng.below(12) == 0 => sample_literal(edit rng)
    :name(_) if changes => name(sample_name(edit rng))
    :literal(_) | :name(_) => expr
    :list(items) if changes => list(items + [int(0)])
    :list(items) => list(items.map(item => varied(item, edit rng)))
    :call(operator, arguments) => call(operator, arguments.map(each => varied(each, edit rng)))
    :bind(local, body) => {
      bind(if changes { sample_name(edit rng) } else { local }, varied(body, edit rng))
    }
  }
}
