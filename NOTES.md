# Notes

## Open questions about the spec
- **Does a structural position that only the longer of two batches has keep them apart?** Decided: no, since a repeat is one slot whatever its length. `[limit(1)]` and `[limit(1), limit(1)]` share `repeat(limit({1}))`. Every item of both has to have the same thing there.
- **How does a template print a repeat?** Decided: a constant one prints as its items, as in `insert(t, [[1, now()]])`, since its value `[[1]]` would look like another query. One that varies prints with its own item shape, even if it shares its parameter with a slot that takes fewer values. Every other slot prints with its parameter's type.

## Rules that must always hold
1. Filling a shape with the values and names that were extracted gives my expression back exactly.
2. Expressions that differ at a position that I marked as structural never share a shape.
3. A tightened template still fits every expression in its group.
4. Expressions share a shape exactly when they differ only in the values of their literals, the contents of their literal lists, the spelling of their local names, the types of their `any` values and the lengths of their repeats, all outside the structural positions.
5. The report is true and complete: each expression is counted once, and a slot is called constant, or equal to another, exactly when it was so in every expression of the group. Its types, counts and lengths are exactly those of the group's expressions.
6. Filling never gives me an expression of some other shape. A value of the wrong type is refused, and so is a name that would change what another name refers to.
7. Adding an any-type mark or a repeat mark never splits a group.

These hold under every mix of marks.

## Other rules that a user would notice
- An any-type mark gives the type `any` to every slot for a literal or a literal list in its argument, however deep. Such a slot takes any literal or literal list, and nothing else. Values stay exact, so 1 and 1.0 differ.
- A repeat mark makes one slot of a list whose items all have the same shape, where they stand and under all the marks, even if there's only one item. Its value has an entry for each item, which is the list of that item's values. An item may hold a repeat, and use names that are bound around the list.
- A repeat mark has no effect on a literal list, an empty list, an argument that isn't a list, a list whose items differ in shape, or a list that binds a name outside its structural positions.
- A repeat is filled with one entry or more, each with the right number and types of values. Anything else is refused as a value of the wrong type, at the outermost repeat's slot.
- One argument may have both of those marks. A structural mark wins over both: on the same argument, inside it or around it.
- A report gives the types that each `any` slot saw and their counts, most common first and then in the order first seen, and the fewest and most items of each repeat. A repeat is constant, or equal to another slot, by its whole value, and the slots inside it aren't reported.
- The types and lengths that were seen don't limit what a template fits. A parameter that slots of different types share takes only the values that all of them take.
- A list's slot isn't typed by its items, so `[]`, `[1, 2]` and `["a", null]` all fill a slot of type `list`.
- A local name at a structural position isn't standardized. Its spelling and the `bind` that it refers to are part of the shape, but the value that's bound to it isn't.
- Two slots that never vary, and hold the same value, are reported both as constant and as equal.
- An expression that's too deep isn't refused. It overflows the stack, and panics.
- A list of literal lists, such as the rows of an insert, is a literal list too. A list with anything else in it keeps its length unless it's a repeat, and its literals get slots of their own.
- `null` is a type of its own, so `x = null` and `x = 1` have different shapes unless the slot is of any type.
- Values are equal only if they're written alike. Floats are compared by their bits, lists in order, and custom literals by their spelling. Names and operators are case-sensitive.
- `float` makes the same value of every NaN. To keep a NaN's sign and payload, build its `Float` from the bits.
- A name refers to the innermost `bind` of its spelling. Any other name stays in the shape.
- Filling reports the first fault that it finds. It checks the number of values, their types from the left, the number of names, and then the names.
- Filling refuses a new name for a `bind` that a structural position refers to.
- Printing escapes a text as JSON does, so Unicode's other control characters and its direction marks come out as they are. Every NaN prints as `NaN`.
- A mark for an operator or a position that doesn't occur has no effect.
- A template leaves local names free, even if every expression in its group used the same ones.
- Groups of the same size are listed in the order that they were first seen.
