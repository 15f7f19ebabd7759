// The package's main promises, stated for its real functions, in the terms of meaning.stet,
// alike.stet and truth.stet. The others are claims on the `pub` functions themselves. Nothing calls
// this file, which is only here to be proved.

import ./shapes {
  Bindings, Expr, Extracted, Group, Mark, Template, Workload, adds_no_structure, depth_of,
  is_literal_value, lifts_no_names, alike_means_one_shape, are_alike, extract, extracts_one_way,
  kept_alike, one_shape_means_alike, still_alike, structural_at, template_follows_report,
}

// Filling a shape with its extracted values and names restores the expression exactly.
pub fn extract_then_fill(expr: Expr, marks: [Mark]) -> Expr {
  claim succeeds and result == expr

  extracted = extract(expr, marks)
  extracted.shape.fill(extracted.bindings)
}

// Expressions that differ at a structural position never share a shape. That includes a position
// that only one of them has, unless it's in an item that one of two repeats has more of.
pub fn share_a_shape(a: Expr, b: Expr, marks: [Mark], path: [Size]) -> Bool {
  claim if structural_at(a, path, marks) != structural_at(b, path, marks) { not result }

  of_a = extract(a, marks)
  of_b = extract(b, marks)
  proof if of_a.shape == of_b.shape { kept_alike(a, of_a, b, of_b, path, marks) }
  of_a.shape == of_b.shape
}

// Expressions share a shape exactly when they differ only in the values of their literals, the
// contents of their literal lists, the spelling of their local names, the types of their `any`
// values, the lengths of their repeats and their marked names that aren't local.
pub fn have_one_shape(a: Expr, b: Expr, marks: [Mark]) -> Bool {
  claim result == are_alike(a, b, marks)

  of_a = extract(a, marks)
  of_b = extract(b, marks)
  proof if of_a.shape == of_b.shape { one_shape_means_alike(a, of_a, b, of_b, marks) }
  proof if are_alike(a, b, marks) { alike_means_one_shape(a, of_a, b, of_b, marks) }
  of_a.shape == of_b.shape
}

// Adding any-type, repeat and name marks never splits a group.
pub fn stay_together(a: Expr, b: Expr, marks: [Mark], more: [Mark]) -> Bool {
  claim if adds_no_structure(marks, more) { result }

  if not have_one_shape(a, b, marks) { return true }
  proof if adds_no_structure(marks, more) { still_alike(a, b, marks, more) }
  have_one_shape(a, b, more)
}

// Without a name mark, no name is ever handed out as a value, or in one.
pub fn values_of(expr: Expr, marks: [Mark]) -> List<Expr> {
  spec has_name_mark = any mark in marks { mark is :name(_, _) | :name_from(_, _) }

  claim has_name_mark or every value in result { is_literal_value(value) }

  extracted = extract(expr, marks)
  proof if not has_name_mark { lifts_no_names(expr, extracted, marks) }
  extracted.bindings.values
}

// Filling never gives an expression of some other shape, and it puts in just what it was given.
pub fn fill_then_extract(expr: Expr, marks: [Mark], bindings: Bindings) -> Bool {
  claim if succeeds { result }

  given = Extracted { shape: extract(expr, marks).shape, bindings }
  filled = given.shape.fill(bindings)
  again = extract(filled, marks)
  proof extracts_one_way(filled, given, again, marks)
  again == given
}

// A tightened template fits every expression in its group, and restores it exactly, whatever was
// added or refused before or after it.
pub fn add_then_refill(edit workload: Workload, expr: Expr, later: [Expr]) -> Expr? {
  claim if depth_of(expr) <= workload.depth_limit { succeeds and result == expr }

  extracted = extract(expr, workload.marks)
  id = workload.add(expr)
  for other in later {
    invariant workload.marks == old workload.marks and workload.covers(id, extracted)

    _ = workload.add(other) catch _ { continue }
  }

  group = try workload.group(id)
  if not group.template.fits(expr) { return none }
  group.template.fill(try group.template.extract(expr))
}

// What `extract` makes of each expression that a workload took, and the workload's report.
pub data Reported { added: List<Extracted>, groups: List<Group> }

// The report on any workload is true. Each expression that's within the limit is in just one of its
// groups, and the others leave no trace.
pub fn report_on(exprs: [Expr], marks: [Mark], depth_limit: Int) -> Reported {
  spec within = exprs.filter(expr => depth_of(expr) <= depth_limit)

  claim result.added.size == within.size
  claim every at, expr in within { result.added[at] == extract(expr, marks) }

  claim every group in result.groups { group.is_true_of(result.added) }
  claim every extracted in result.added {
    any group in result.groups { group.shape == extracted.shape }
  }

  claim every i, one in result.groups {
    every j, other in result.groups { i == j or one.shape != other.shape }
  }

  var workload = Workload(marks, depth_limit), added = List<Extracted>()
  for expr in exprs {
    invariant workload.marks == marks and workload.added == added

    _ = workload.add(expr) catch _ { continue }
    added.push(extract(expr, marks))
  }

  Reported { added, groups: workload.groups() }
}

// A template fits an expression exactly when it has the group's shape and keeps to its report.
pub fn fits_its_report(workload: Workload, id: Size, expr: Expr) -> Bool {
  claim if workload.group(id) is some(group) {
    result == group.is_matched_by(extract(expr, workload.marks))
  }

  group = workload.group(id) else return false
  proof template_follows_report(workload, group, extract(expr, workload.marks))
  group.template.fits(expr)
}

// A template that's filled gives an expression that fits it, with just the bindings it was given.
pub fn fill_template_then_extract(template: Template, bindings: Bindings) -> Bool {
  claim if succeeds { result }

  filled = template.fill(bindings)
  template.extract(filled) == bindings and template.fits(filled)
}

// A template restores every expression that fits it, and not just those that it has seen.
pub fn extract_then_fill_template(template: Template, expr: Expr) -> Expr? {
  claim if template.fits(expr) { succeeds and result == expr }

  template.fill(try template.extract(expr))
}
