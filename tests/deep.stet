// Builds very deep expressions. This isn't a .tests file, so that the scripts in test/ can use it.

import shapes { Expr, bind, call, list }

// Wraps `innermost` this many times. `wrap` is given each level's number, from the inside out.
pub fn nested(count: Int, take innermost: Expr, wrap: fn(Int, take Expr) -> Expr) -> Expr {
  var expr = innermost
  for level in 0..count { expr = wrap(level, expr) }
  expr
}

// Returns `before + [inner] + after`. Writing that would copy all of `inner` at every level.
pub fn moved_in(take inner: Expr, before: [Expr] = [], after: [Expr] = []) -> List<Expr> {
  var items = copy before
  items.push(inner)
  items.extend(after)
  items
}

// A call of some operator, a list or a bind.
pub type Layer = call(Text) | list | bind

// Takes the layers in turn, by `level`. A call or a list starts with `before`, and a bind's name is
// `v` and the level.
pub fn layered(layers: [Layer], level: Int, take inner: Expr, before: [Expr] = []) -> Expr {
  match layers[level % layers.size] {
    :call(operator) => call(operator, moved_in(inner, before))
    :list => list(moved_in(inner, before))
    :bind => bind("v{level}", inner)
  }
}
