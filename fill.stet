// Puts a shape and bindings back together.

part of shapes

pub type FillError =
  | wrong_value_count(Counts)
  | wrong_type(Size, SlotType)  // The value's position, and the type that it should have.
  | wrong_name_count(Counts)
  // A bind that was given this name would capture a use of it that refers to something else.
  | captured(Text)
  // A structural position uses this local name, so its bind can't be given another.
  | structural_name(Text)

pub data Counts { expected: Size, given: Size }

FillError is Shown {
  fn text(self) -> Text {
    match self {
      :wrong_value_count(counts) => {
        "expected {counts.expected.with_noun("value", "values")}, but got {counts.given}"
      }
      :wrong_type(at, expected) => "value {at} should be of type {expected}"
      :wrong_name_count(counts) => {
        "expected {counts.expected.with_noun("name", "names")}, but got {counts.given}"
      }
      :captured(local) => "the local name {name_text(local)} would hide another of that spelling"
      :structural_name(local) =>
        "the local name {name_text(local)} is structural, so it can't change"
    }
  }
}

// Returns the expression that has this shape and these bindings.
pub fn Shape.fill(self, bindings: Bindings) -> Expr fails FillError {
  claim if succeeds { @spells(result, bindings.values, bindings.names) }
  claim every expr: Expr {
    if @spells(expr, bindings.values, bindings.names) { succeeds and result == expr }
  }

  claim if fails FillError(error) { error.is_true_of(bindings, @slots, @name_count) }

  check_values(bindings.values, @slots)
  if bindings.names.size != @name_count {
    fail :wrong_name_count(Counts { expected: @name_count, given: bindings.names.size })
  }

  proof typed_values_are_accepted(@root, @slots, bindings.values, 0)
  var scope = Scope(), next: Size = 0
  build(@root, bindings.values, edit next, bindings.names, edit scope)
}

fn check_values(values: [Expr], types: [SlotType]) fails FillError {
  claim succeeds == have_types(values, types)
  claim if fails FillError(error) { error.faults_values(values, types) }

  if values.size != types.size {
    fail :wrong_value_count(Counts { expected: types.size, given: values.size })
  }

  for at, value in values {
    if not types[at].takes(value) { fail :wrong_type(at, types[at]) }
  }
}

fn SlotType.takes(self, value: Expr) -> Bool {
  claim result == has_type(value, self)

  match self {
    :any => slot_type(value) is not none
    :repeat(types) => value is :list(entries)
      and not entries.is_empty()
      and entries.all(entry => is_entry(entry, types))
    :name => value is :name(_)
    else => slot_type(value) == self
  }
}

fn is_entry(entry: Expr, types: [SlotType]) -> Bool {
  claim result == (entry is :list(values) and have_types(values, types))

  :list(values) = entry else return false
  if values.size != types.size { return false }
  for at, value in values {
    if not types[at].takes(value) { return false }
  }

  true
}

// The node's slots take `values` in turn, from `next` on.
fn build(node: Node, values: [Expr], edit next: Size, names: [Text], edit scope: Scope) -> Expr
    fails FillError {
  proved require stays_in_range(node, scope.names.size, names.size), accepts(node, values, next)
  claim if succeeds {
    scope.names == old scope.names
      and next == old next + slots_in(node)
      and has_shape(node, result, scope.names)
      and holds(node, result, values, old next, names)
  }

  claim every expr: Expr {
    if has_shape(node, expr, old scope.names) and holds(node, expr, values, old next, names) {
      succeeds and result == expr
    }
  }

  claim if fails FillError(error) { error.faults_name(old scope.names + names) }

  match node {
    :slot(_) => {
      // A name that a bind captured would be local, and so give the expression another shape.
      if values[next] is :name(spelling) { check_name(spelling, none, scope) }
      next += 1
      values[next - 1]
    }
    :repeat(item) => {
      next += 1
      build_repeat(item, values[next - 1], names, edit scope)
    }
    :structural(expr, used) => {
      for reference in used { check_name(reference.spelling, reference.level, scope) }
      expr
    }
    :name(spelling) => {
      check_name(spelling, none, scope)
      :name(spelling)
    }
    :local(level) => {
      check_name(scope.names[level], level, scope)
      :name(scope.names[level])
    }
    :list(items) => :list(build_each(items, values, edit next, names, edit scope))
    :call(operator, arguments) =>
      :call(operator, build_each(arguments, values, edit next, names, edit scope))
    :bind(index, body) => {
      local = names[index]
      scope.enter(local)
      expr = build(body, values, edit next, names, edit scope)
      scope.leave()
      :bind(local, expr)
    }
  }
}

// `level` is the bind that the name has to refer to, or none if it mustn't be local.
fn check_name(spelling: Str, level: Level?, scope: Scope) fails FillError {
  proved require if level is some(at) { at < scope.names.size }
  claim succeeds == refers_to(spelling, level, scope.names)
  claim if fails FillError(error) { error.faults_name(scope.names) }

  if level is some(at) and scope.names[at] != spelling { fail :structural_name(spelling) }
  if scope.resolve(spelling) != level { fail :captured(spelling) }
}

fn build_each(
  nodes: [Node],
  values: [Expr],
  edit next: Size,
  names: [Text],
  edit scope: Scope,
) -> List<Expr> fails FillError {
  proved require every node in nodes { stays_in_range(node, scope.names.size, names.size) }
  proved require every at, node in nodes { accepts(node, values, next + slots_before(nodes, at)) }
  claim if succeeds {
    scope.names == old scope.names
      and next == old next + slots_before(nodes, nodes.size)
      and result.size == nodes.size
      and (every at, node in nodes { has_shape(node, result[at], scope.names) })
      and each_holds(nodes, result, values, old next, names)
  }

  claim every wanted: List<Expr> {
    if wanted.size == nodes.size
        and (every at, node in nodes { has_shape(node, wanted[at], old scope.names) })
        and each_holds(nodes, wanted, values, old next, names) {
      succeeds and result == wanted
    }
  }

  claim if fails FillError(error) { error.faults_name(old scope.names + names) }

  var exprs = List<Expr>()
  for done, node in nodes {
    invariant exprs.size == done and scope.names == old scope.names
    invariant next == old next + slots_before(nodes, done)
    invariant every at, expr in exprs {
      every other: Expr {
        if has_shape(nodes[at], other, scope.names)
            and holds(nodes[at], other, values, old next + slots_before(nodes, at), names) {
          other == expr
        }
      }
    }

    exprs.push(build(node, values, edit next, names, edit scope))
  }

  exprs
}
