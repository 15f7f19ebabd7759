// How callers say which positions are structural.

part of shapes

// Names an operator, and some of its arguments, counting from 0. To mark just one place in one
// expression, wrap it in an operator of your own, and mark that operator's argument.
pub type Mark =
  | argument(Text, Size)
  | arguments_from(Text, Size)  // This argument, and all those after it.

fn is_structural(operator: Str, at: Size, marks: [Mark]) -> Bool {
  claim result == is_marked(operator, at, marks)

  marks.any(mark => match mark {
    :argument(marked, position) => marked == operator and at == position
    :arguments_from(marked, first) => marked == operator and at >= first
  })
}
