// The package's promises, stated for its real functions. This file is only here for its proofs.

import ./shapes { Expr, Mark, extract }

// Filling a shape with its extracted values and names restores the expression exactly.
pub fn extract_then_fill(expr: Expr, marks: [Mark]) -> Expr {
  claim succeeds and result == expr

  extracted = extract(expr, marks)
  extracted.shape.fill(extracted.bindings)
}
