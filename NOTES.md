# Notes

## Open questions about the spec
None.

## Rules that must always hold
1. Filling a shape with the values and names that were extracted gives my expression back exactly.
2. Expressions that differ at a position that I marked as structural never share a shape.
3. A tightened template still fits every expression in its group.
4. Expressions share a shape exactly when they differ only in the values of their literals, the contents of their literal lists, the spelling of their local names, the types of their `any` values, the lengths of their repeats and the names in their `name` slots, all outside the structural positions.
5. The report is true and complete: each expression is counted once, and a slot is called constant, or equal to another, exactly when it was so in every expression of the group. Its types, counts and lengths are exactly those of the group's expressions.
6. Filling never gives me an expression of some other shape. A value of the wrong type is refused, and so is a name that would change what another name refers to.
7. Adding an any-type mark, a repeat mark or a name mark never splits a group.
8. Under a limit that's safe for my build, no expression is deep enough to make adding it panic. Adding refuses exactly those that are over the limit, and a refusal changes nothing.
9. Nothing that's printed holds a raw U+007F to U+009F, U+061C, U+200E, U+200F, U+2028 to U+202E or U+2066 to U+2069, and escaping them never makes two expressions or shapes print alike.
10. The types that a template prints are the types that it takes.

These hold under every mix of marks.

## Other rules that a user would notice
- A list that isn't a literal list keeps its length unless it's a repeat, and its literals get slots of their own.
- A name refers to the innermost `bind` of its spelling. Any other name stays in the shape, unless a name mark makes a slot of it.
- A local name at a structural position isn't standardized. Its spelling and the `bind` that it refers to are part of the shape, so filling refuses a new name for that `bind`.
- A template leaves local names free, even if every expression in its group used the same ones.
- A mark for an operator or a position that doesn't occur has no effect.
- Values are equal only if they're written alike. Floats are compared by their bits, lists in order, and custom literals by their spelling. Operators are case-sensitive, as names are.
- `float` makes the same value of every NaN. To keep a NaN's sign and payload, build its `Float` from the bits. Every NaN prints as `NaN`.
- Two slots that never vary, and hold the same value, are reported both as constant and as equal.
- An `any` slot's report counts each custom type by its own name, and every literal list as `list`.
- Filling reports the first fault that it finds. It checks the number of values, their types from the left, the number of names, and then each use of a name from the left, including those in `name` slots. A wrong value anywhere inside nested repeats is refused at the outermost one's slot.
- A template prints a constant repeat as its items, as in `insert(t, [[1, now()]])`, and one that varies as its item's shape. A repeat's type prints as the value that it takes, as in `[[int, text], ...]`.
- `Log.line` quotes a mark or a `Bindings` as one text, as it does an expression.
- A limit on depth may be any Int. One below 1 refuses every expression.
