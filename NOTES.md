# Notes

## Open questions about the spec
- **Is a list's slot typed by its items?** Decided: no. Lists "of any length" have to share a slot, and an empty list has no item type. So `[]`, `[1, 2]` and `["a", null]` all fill a slot of type `list`.
- **Is a local name at a structural position standardized?** Decided: no, since two expressions that differ there would then share a shape. Its spelling and the binder that it refers to are both part of the shape.
- **Are two slots that never vary, and hold the same value, also "always equal"?** Decided: yes, so they're in both parts of the report.
- **Does a structural position that holds a local name also fix the value that's bound to it?** Decided: no, just the name. So `let p = 2 in round(x, p)` and `let p = 3 in round(x, p)` share a shape even if round's places are marked. The package can't tell which argument of a `let` is its value. A caller can mark that argument too, or a `bind` could be made to carry its value.
- **Should an expression that's too deep be refused?** Decided: no, since the spec gives no limit, so it overflows the stack and panics. The alternative is a limit on depth, which `extract`, `add` and `fits` would fail with, and every caller would have to handle.

## Rules that must always hold
1. Filling a shape with the values and names that were extracted gives my expression back exactly.
2. Expressions that differ at a position that I marked as structural never share a shape.
3. A tightened template still fits every expression in its group.
4. Expressions share a shape exactly when they differ only in the values of their literals, the contents of their literal lists and the spelling of their local names, all outside the structural positions.
5. The report is true and complete: each expression is counted once, and a slot is called constant, or equal to another, exactly when it was so in every expression of the group.
6. Filling never gives me an expression of some other shape. A value of the wrong type is refused, and so is a name that would change what another name refers to.

## Other rules that a user would notice
- A list of literal lists, such as the rows of an insert, is a literal list too. A list with anything else in it keeps its length, and its literals get slots of their own.
- `null` is a type of its own, so `x = null` and `x = 1` have different shapes.
- Values are equal only if they're written alike. Floats are compared by their bits, lists in order, and custom literals by their spelling. Names and operators are case-sensitive.
- `float` makes the same value of every NaN. To keep a NaN's sign and payload, build its `Float` from the bits.
- A name refers to the innermost `bind` of its spelling. Any other name stays in the shape.
- Filling reports the first fault that it finds. It checks the number of values, their types from the left, the number of names, and then the names.
- Filling refuses a new name for a `bind` that a structural position refers to.
- Printing escapes a text as JSON does, so Unicode's other control characters and its direction marks come out as they are. Every NaN prints as `NaN`.
- A mark for an operator or a position that doesn't occur has no effect.
- A template leaves local names free, even if every expression in its group used the same ones.
- Groups of the same size are listed in the order that they were first seen.
