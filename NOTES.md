# Notes

## Open questions about the spec
- **Is a list's slot typed by its items?** Decided: no. Lists "of any length" have to share a slot, and an empty list has no item type. So `[]`, `[1, 2]` and `["a", null]` all fill a slot of type `list`.
- **Is a local name at a structural position standardized?** Decided: no, since two expressions that differ there would then share a shape. Its spelling and the binder that it refers to are both part of the shape.
- **Are two slots that never vary, and hold the same value, also "always equal"?** Decided: yes, so they're in both parts of the report.

## Rules that must always hold
1. Filling a shape with the values and names that were extracted gives my expression back exactly.
2. Expressions that differ at a position that I marked as structural never share a shape.
3. A tightened template still fits every expression in its group.
4. Expressions share a shape exactly when they differ only in the values of their literals, the contents of their literal lists and the spelling of their local names.
5. The report is true and complete: each expression is counted once, and a slot is called constant, or equal to another, exactly when it was so in every expression of the group.
6. Filling never gives me an expression of some other shape. A value of the wrong type is refused, and so is a name that would change what another name refers to.
