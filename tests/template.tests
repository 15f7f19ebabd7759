import random
import shapes { Bindings, Counts, Expr, Template, Workload, bind, call, extract, int, name, text }
import ./samples { sample_expr, sample_structural_marks, varied }

fn query(
  currency: Str,
  sender: Int,
  payer: Int,
  memo: Str,
  row: Str = "r",
  places: Int = 2,
) -> Expr {
  rounded = call("round", [name(row), int(places)])
  bind(row, call("pay", [text(currency), int(sender), int(payer), text(memo), rounded]))
}

fn learned() -> Template {
  var workload = Workload([:argument("round", 1)])
  workload.add(query("EUR", 1, 1, "rent"))
  workload.add(query("EUR", 2, 2, "food", row: "p"))
  workload.groups()[0].template
}

test "a template inlines constants, and merges equal slots" {
  expect "{learned()}" == `#0 => pay("EUR", $0:int, $0:int, $1:text, round(#0, {2}))`
  expect learned().parameters() == [:int, :text]
}

test "a template fits new expressions that follow its pattern" {
  expr = query("EUR", 9, 9, "toys", row: "z")
  bindings = Bindings { values: [int(9), text("toys")], names: ["z"] }
  expect learned().extract(expr) == bindings
  expect learned().fill(bindings) == expr
}

test "a template doesn't fit what breaks its pattern" {
  expect not learned().fits(query("USD", 1, 1, "rent"))
  expect not learned().fits(query("EUR", 1, 2, "rent"))
  expect not learned().fits(query("EUR", 1, 1, "rent", places: 3))
  expect not learned().fits(int(1))
}

test "a template's failures are about its parameters" {
  expect learned().fill(Bindings { values: [int(1), int(2)], names: ["r"] }) fails :wrong_type(
    1,
    :text,
  )

  one_value = Bindings { values: [int(1)], names: ["r"] }
  expect learned().fill(one_value) fails :wrong_value_count(Counts { expected: 2, given: 1 })
  no_names = Bindings { values: [int(1), text("")] }
  expect learned().fill(no_names) fails :wrong_name_count(Counts { expected: 1, given: 0 })
}

test "each expression of a mixed workload is counted once, and restored by its group's template" {
  var rng = random.new(4)
  for _ in 0..200 {
    originals = List.filled_by(3, _ => sample_expr(edit rng))
    exprs = List.filled_by(20, _ => varied(originals[rng.below(3)], edit rng))
    marks = sample_structural_marks(edit rng)
    var workload = Workload(marks)
    ids = exprs.map(expr => workload.add(expr))

    groups = workload.groups()
    expect groups.sum(group => group.count) == exprs.size
    for group in groups {
      expect group.count == ids.count(id => id == group.id)
      for at, expr in exprs {
        is_member = ids[at] == group.id
        expect (extract(expr, marks).shape == group.shape) == is_member
        expect group.template.fits(expr) == is_member
        if group.template.extract(expr) is some(bindings) {
          expect group.template.fill(bindings) == expr
        }
      }
    }
  }
}
