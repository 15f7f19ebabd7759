// Random expressions and marks from a tiny vocabulary, so that names clash and values repeat.

import random { Rng }
import shapes {
  Expr, Mark, SlotType, bind, bool, call, custom, float, int, list, name, null, slot_type, text,
}

pub fn sample_name(edit rng: Rng) -> Text { ["a", "b", "A"][rng.below(3)] }

fn sample_operator(edit rng: Rng) -> Text { ["f", "F", ""][rng.below(3)] }

// These may be none at all, overlap, or name a position that no call has.
pub fn sample_structural_marks(edit rng: Rng) -> List<Mark> {
  List.filled_by(rng.below(4), _ => {
    operator = sample_operator(edit rng)
    position = rng.below(5)
    if rng.below(2) == 0 {
      Mark.argument(operator, position)
    } else {
      Mark.arguments_from(operator, position)
    }
  })
}

pub fn sample_any_type_or_repeat_mark(edit rng: Rng) -> Mark {
  operator = sample_operator(edit rng)
  position = rng.below(2)
  match rng.below(6) {
    0 => :any_type(operator, position)
    1 => :any_type_from(operator, position)
    2 => :repeat(operator, position)
    else => :repeat_from(operator, position)
  }
}

pub fn sample_name_mark(edit rng: Rng) -> Mark {
  operator = sample_operator(edit rng)
  position = rng.below(2)
  if rng.below(3) == 0 { :name(operator, position) } else { :name_from(operator, position) }
}

pub fn sample_mixed_marks(edit rng: Rng) -> List<Mark> {
  var marks = sample_structural_marks(edit rng)
  for _ in 0..rng.below(8) {
    marks.insert(rng.below(marks.size + 1), sample_any_type_or_repeat_mark(edit rng))
  }

  for _ in 0..rng.below(4) {
    marks.insert(rng.below(marks.size + 1), sample_name_mark(edit rng))
  }

  marks
}

// Each row has values of one type.
pub const sample_values: List<List<Expr>> = [
  [null()],
  [bool(false), bool(true)],
  [int(0), int(1), int(2)],
  [float(0.0), float(-0.0), float(0.0 / 0.0)],
  [text(""), text("a"), text("A")],
  [custom("date", "1"), custom("date", "01")],
  [custom("int", "1"), custom("int", "")],
  [list([]), list([int(0), null()]), list([null(), int(0)]), list([list([])])],
]

pub fn one_of(exprs: [Expr], edit rng: Rng) -> Expr { exprs[rng.below(exprs.size)] }

pub fn sample_value(edit rng: Rng) -> Expr {
  one_of(sample_values[rng.below(sample_values.size)], edit rng)
}

pub fn sample_of_type(wanted: SlotType, edit rng: Rng) -> Expr {
  match wanted {
    :any => sample_value(edit rng)
    :name => name(["c", "d"][rng.below(2)])  // No sample binds these.
    :repeat(types) => list(List.filled_by(1 + rng.below(3), _ => {
      list(types.map(inner => sample_of_type(inner, edit rng)))
    }))
    else => one_of(sample_values.filter(row => slot_type(row[0]) == wanted)[0], edit rng)
  }
}

pub fn sample_expr(edit rng: Rng, depth: Int = 4) -> Expr {
  match rng.below(if depth > 0 { 10 } else { 3 }) {
    0 => sample_value(edit rng)
    1 | 2 => name(sample_name(edit rng))
    3 => list(sample_exprs(edit rng, depth - 1))
    4..=6 => bind(sample_name(edit rng), sample_expr(edit rng, depth - 1))
    else => call(sample_operator(edit rng), sample_exprs(edit rng, depth - 1))
  }
}

fn sample_exprs(edit rng: Rng, depth: Int) -> List<Expr> {
  List.filled_by(rng.below(5), _ => sample_expr(edit rng, depth))
}

// Makes a few small changes, which may or may not change the shape.
pub fn varied(expr: Expr, edit rng: Rng) -> Expr {
  if rng.below(40) == 0 { return sample_expr(edit rng, 1) }

  changes = rng.below(4) == 0
  match expr {
    :literal(_) if rng.below(12) == 0 => sample_value(edit rng)
    :literal(_) if changes and sample_values.first_where(row => row.has(expr)) is some(row) => {
      one_of(row, edit rng)
    }
    :name(_) if changes => name(sample_name(edit rng))
    :literal(_) | :name(_) => expr
    :list(items) if changes => list(items + [int(0)])
    :list(items) => list(varied_each(items, edit rng))
    :call(operator, arguments) => match rng.below(30) {
      0 => call(sample_operator(edit rng), arguments)
      1 => call(operator, arguments + [sample_value(edit rng)])
      2 if not arguments.is_empty() => call(operator, arguments[..arguments.size - 1])
      3 => call(operator, arguments.reversed())
      4 => list(arguments)
      else => call(operator, varied_each(arguments, edit rng))
    }
    :bind(outer, :bind(inner, body)) if changes => bind(inner, bind(outer, body))
    :bind(local, body) => {
      bind(if changes { sample_name(edit rng) } else { local }, varied(body, edit rng))
    }
  }
}

fn varied_each(exprs: [Expr], edit rng: Rng) -> List<Expr> {
  exprs.map(expr => varied(expr, edit rng))
}

// A call whose arguments are often lists of items that are alike, or nearly so.
pub fn sample_batches(edit rng: Rng, depth: Int = 3) -> Expr {
  if depth == 0 { return sample_expr(edit rng, rng.below(2)) }

  expr = call(
    sample_operator(edit rng),
    List.filled_by(1 + rng.below(3), _ => {
      item = sample_batches(edit rng, rng.below(depth))
      if rng.below(3) == 0 { return item }
      list(List.filled_by(1 + rng.below(3), _ => rebatched(item, edit rng)))
    }),
  )

  if rng.below(5) == 0 { bind(sample_name(edit rng), expr) } else { expr }
}

// Changes some literals and the lengths of some lists, and now and then something else.
pub fn rebatched(expr: Expr, edit rng: Rng) -> Expr {
  if rng.below(50) == 0 { return varied(expr, edit rng) }

  match expr {
    :literal(_) if rng.below(6) == 0 => sample_value(edit rng)
    :literal(_) | :name(_) => expr
    :list(items) if not items.is_empty() and rng.below(4) == 0 => {
      list(List.filled_by(1 + rng.below(3), _ => one_of(items, edit rng)))
    }
    :list(items) => list(items.map(item => rebatched(item, edit rng)))
    :call(operator, arguments) => call(operator, arguments.map(each => rebatched(each, edit rng)))
    :bind(local, body) => bind(local, rebatched(body, edit rng))
  }
}

// Changes some of the names that are used, which may make them local or stop them being so.
pub fn resharded(expr: Expr, edit rng: Rng) -> Expr {
  match expr {
    :name(_) if rng.below(3) == 0 => name(sample_name(edit rng))
    :literal(_) | :name(_) => expr
    :list(items) => list(items.map(item => resharded(item, edit rng)))
    :call(operator, arguments) => call(operator, arguments.map(each => resharded(each, edit rng)))
    :bind(local, body) => bind(local, resharded(body, edit rng))
  }
}
