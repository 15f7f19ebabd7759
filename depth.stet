// Keeps out expressions that are so deep that going through them would overflow the stack.

part of shapes

// An expression was deeper than its workload's limit.
pub data DepthError { limit: Int }

// An expression with nothing inside it has depth 1. Any other is one deeper than the deepest thing
// inside it.
pub spec fn depth_of(expr: Expr) -> Int {
  claim result >= 1

  match expr {
    :literal(_) | :name(_) => 1
    :list(children) | :call(_, children) =>
      1 + (children.map(child => depth_of(child)).max() else 0)
    :bind(_, body) => 1 + depth_of(body)
  }
}
