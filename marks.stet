// How callers say which positions are structural, may hold a value of any type, are repeats, or may
// hold any name.

part of shapes

// Names an operator, and some of its arguments, counting from 0. To mark just one place in one
// expression, wrap it in an operator of your own, and mark that operator's argument.
// Each `_from` covers that argument and all those after it.
pub type Mark =
  // Structural: the argument stays in the shape as it's written, whatever other marks say. A local
  // name there keeps its spelling, but the value that's bound to it can still vary.
  | argument(Text, Size)
  | arguments_from(Text, Size)
  // Every slot for a literal or a literal list in the argument, however deep, has the type `any`.
  | any_type(Text, Size)
  | any_type_from(Text, Size)
  // If the argument is a list whose items all have one shape, it's one slot, whatever its length.
  // That leaves out a literal list, and one that has a `bind` outside its structural positions.
  | repeat(Text, Size)
  | repeat_from(Text, Size)
  // If the argument is a name that isn't local, it's a slot of the type `name`. This doesn't reach
  // inside a call or a list.
  | name(Text, Size)
  | name_from(Text, Size)

// What the marks say of one position in an expression.
type Marking {
  is_structural: Bool = false,
  is_any: Bool = false,  // Only this one passes on to the positions inside.
  is_repeat: Bool = false,
  is_name: Bool = false,
}

const unmarked = Marking {}
const structural = Marking { is_structural: true }

// The marking of an item, if this is a list's, or of the body, if it's a bind's.
fn Marking.inner(self) -> Marking {
  claim result == inner_marking(self)

  Marking { is_any: @is_any }
}

// The marking of an argument, if this is the marking of a call of `operator`.
fn Marking.of_argument(self, operator: Str, at: Size, marks: [Mark]) -> Marking {
  claim result == argument_marking(self, operator, at, marks)

  // One loop for all the kinds would be a third slower on a long list of structural marks.
  var has_other_kinds = false
  for mark in marks {
    match mark {
      :argument(marked, position) => if marked == operator and at == position { return structural }
      :arguments_from(marked, first) => if marked == operator and at >= first { return structural }
      else => has_other_kinds = true
    }
  }

  var marking = @inner()
  if not has_other_kinds { return marking }

  for mark in marks {
    match mark {
      :argument(_, _) | :arguments_from(_, _) => {}
      :any_type(marked, position) => if marked == operator and at == position {
        marking.is_any = true
      }
      :any_type_from(marked, first) => if marked == operator and at >= first {
        marking.is_any = true
      }
      :repeat(marked, position) => if marked == operator and at == position {
        marking.is_repeat = true
      }
      :repeat_from(marked, first) => if marked == operator and at >= first {
        marking.is_repeat = true
      }
      :name(marked, position) => if marked == operator and at == position { marking.is_name = true }
      :name_from(marked, first) => if marked == operator and at >= first { marking.is_name = true }
    }
  }

  marking
}
