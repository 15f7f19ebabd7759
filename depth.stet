// Keeps out expressions that are so deep that going through them would overflow the stack.

part of shapes

// An expression was deeper than its workload's limit.
pub data DepthError { limit: Int }

DepthError is Shown {
  fn text(self) -> Text { "the expression is deeper than the limit of {@limit}" }
}

// Whether the depth of `expr` is at most `limit`. This doesn't recurse, so it's safe for any
// expression and any limit.
pub fn is_within_depth(expr: Expr, limit: Int) -> Bool {
  claim result == (depth_of(expr) <= limit)
  claim never panics

  var level: List<read Expr> = [expr], below = List<read Expr>()
  for done in 0..limit {
    invariant below.is_empty() and have_depth(level, depth_of(expr) - done)

    for at, outer in level {
      invariant every inner in below { depth_of(inner) < depth_of(expr) - done }
      invariant every seen in level[..at] {
        depth_of(seen) == 1 or any inner in below { depth_of(inner) == depth_of(seen) - 1 }
      }

      match outer {
        :literal(_) | :name(_) => {}
        :list(children) | :call(_, children) => for child in children { below.push(child) }
        :bind(_, body) => below.push(body)
      }
    }

    if below.is_empty() { return true }
    swap(edit level, edit below)
    below.clear()
  }

  false
}

// Whether the deepest of these has this depth.
spec fn have_depth(exprs: [read Expr], depth: Int) -> Bool {
  (every expr in exprs { depth_of(expr) <= depth })
    and any expr in exprs { depth_of(expr) == depth }
}
