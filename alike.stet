// Which expressions ought to share a shape. This is only for claims, and it compares two
// expressions side by side, so that it owes nothing to how shapes are made.

part of shapes

// Whether two expressions differ only in the values of their literals, the contents of their
// literal lists, the spelling of their local names, the types of their `any` values, the lengths of
// their repeats and their marked names that aren't local, and not at all at a structural position.
pub spec fn are_alike(a: Expr, b: Expr, marks: [Mark]) -> Bool {
  alike_in(a, [], b, [], marks, no_marking())
}

spec fn alike_in(
  a: Expr,
  a_scope: [Text],
  b: Expr,
  b_scope: [Text],
  marks: [Mark],
  marking: Marking,
) -> Bool {
  if marking.is_structural { return a == b and means_the_same_in(a, a_scope, b_scope) }
  if is_literal_value(a) or is_literal_value(b) {
    return if marking.is_any {
      is_literal_value(a) and is_literal_value(b)
    } else {
      have_same_type(a, b)
    }
  }

  inner = inner_marking(marking)
  match a {
    :literal(_) => false
    :name(x) => b is :name(y)
      and (mean_the_same(x, a_scope, y, b_scope)
        or (marking.is_name and binder(x, a_scope) is none and binder(y, b_scope) is none))
    :list(xs) => b is :list(ys)
      and ((xs.size == ys.size
          and every at, x in xs { alike_in(x, a_scope, ys[at], b_scope, marks, inner) })
        // Repeats can differ in length, if each item of one is like each item of the other.
        or (marking.is_repeat and not binds_a_name(a, marks) and every x in xs {
          every y in ys { alike_in(x, a_scope, y, b_scope, marks, inner) }
        }))
    :call(operator, xs) => b is :call(called, ys)
      and called == operator
      and xs.size == ys.size
      and every at, x in xs {
        alike_in(x, a_scope, ys[at], b_scope, marks, argument_marking(marking, operator, at, marks))
      }
    :bind(x, left) =>
      b is :bind(y, right) and alike_in(left, a_scope + [x], right, b_scope + [y], marks, inner)
  }
}

// Whether `more` is `marks` with some any-type, repeat and name marks added, in any order.
pub spec fn adds_no_structure(marks: [Mark], more: [Mark]) -> Bool {
  (every mark in marks { more.has(mark) }) and every mark in more {
    marks.has(mark) or mark is not :argument(_, _) | :arguments_from(_, _)
  }
}

// Whether there's a bind outside the structural positions.
spec fn binds_a_name(expr: Expr, marks: [Mark]) -> Bool {
  match expr {
    :literal(_) | :name(_) => false
    :list(items) => any item in items { binds_a_name(item, marks) }
    :call(operator, arguments) => any at, argument in arguments {
      not is_marked_structural(operator, at, marks) and binds_a_name(argument, marks)
    }
    :bind(_, _) => true
  }
}

spec fn have_same_type(a: Expr, b: Expr) -> Bool {
  match a {
    :literal(:null) => has_type(b, :null)
    :literal(:bool(_)) => has_type(b, :bool)
    :literal(:int(_)) => has_type(b, :int)
    :literal(:float(_)) => has_type(b, :float)
    :literal(:text(_)) => has_type(b, :text)
    :literal(:custom(type_name, _)) => b is :literal(:custom(other, _)) and other == type_name
    :list(_) => has_type(a, :list) and has_type(b, :list)
    :name(_) | :call(_, _) | :bind(_, _) => false
  }
}

// Two names mean the same if they refer to the same bind, or if they aren't local and are spelled
// alike.
spec fn mean_the_same(x: Str, x_scope: [Text], y: Str, y_scope: [Text]) -> Bool {
  binder(x, x_scope) == binder(y, y_scope) and (binder(x, x_scope) is not none or x == y)
}

spec fn means_the_same_in(expr: Expr, a_scope: [Text], b_scope: [Text]) -> Bool {
  every spelling: Text {
    if is_free(spelling, expr) { binder(spelling, a_scope) == binder(spelling, b_scope) }
  }
}

// The position of the innermost bind of this spelling, if there is one.
spec fn binder(spelling: Str, scope: [Text]) -> Int? {
  scope.find_last_where(local => local == spelling)
}
