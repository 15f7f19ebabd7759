# shapes
A service may receive thousands of queries or formulas that differ only in their literals. This Stet package groups them, and learns which parts of each group really vary. You give it expression trees, since it doesn't parse text.

**In JavaScript or Wasm, the default limit on depth isn't safe.** Pass `depth_limit: 500` to `Workload` there, as [Depth](#depth) explains.

## The idea
- A **literal** is a null, a bool, an int, a float, a text or a value of a type of your own. A **literal list** holds only literals and other literal lists.
- An expression's **shape** is what's left when those are lifted out. Each leaves a **slot**, which has a number and a type. So `=(id, 7)` and `=(id, 8)` share the shape `=(id, $0:int)`. A literal list leaves one slot of the type `list`, whatever its length and the types of its items.
- A **local name** is one that the expression binds itself, such as a table's alias. Its spelling is lifted out too, so `x => f(x)` and `y => f(y)` share the shape `#0 => f(#0)`.
- The values and names that were lifted out are the **bindings**. To **fill** a shape is to put bindings into it, which gives an expression again.
- A **mark** changes how one of an operator's arguments is treated. For example, an argument that you mark as **structural** stays in the shape as it's written, and prints in braces, as in `limit({10})`.
- A **workload** sorts the expressions that you add into a **group** for each shape. It reports which of a group's slots were **constant**, meaning that they never varied, and which were always equal to each other.
- A group's **template** is its shape, tightened to what was seen. The constant slots hold their values, and the others become **parameters**, with one for each set of equal slots.

## A first program
Make a program with `stet new DIR tool empty`, and add the package there with `stet add PATH/TO/THIS/FOLDER local/shapes`. Then put this in src/main.stet, and run `stet run`. The comments show what it prints.

```stet
import local/shapes { Bindings, Expr, Workload, call, extract, int, list, name, text }

fn query(user: Int, items: List<Int>) -> Expr {
  call("orders", [text("eu"), int(user), int(user), list(items.map(int)), call("limit", [int(10)])])
}

fn main() {
  extracted = extract(call("=", [name("id"), int(7)]))
  Console.print("{extracted.shape}")                           // =(id, $0:int)
  Console.print("{extracted.shape.fill(extracted.bindings)}")  // =(id, 7)

  // This marks the first argument of `limit` as structural.
  var workload = Workload([:argument("limit", 0)])
  workload.add(query(17, [1, 2, 3]))
  workload.add(query(42, []))

  group = workload.groups()[0]
  Console.print("{group.shape}")        // orders($0:text, $1:int, $2:int, $3:list, limit({10}))
  Console.print("{group.equal_slots}")  // [[1, 2]]
  Console.print("{group.template}")     // orders("eu", $0:int, $0:int, $1:list, limit({10}))

  filled = group.template.fill(Bindings { values: [int(5), list([int(9)])] })
  Console.print("{filled}")  // orders("eu", 5, 5, [9], limit(10))
}
```
For a longer example, with local names, run `stet run demo/main.stet` in this folder.

## The calls
| Call | What it does |
|-|-|
| `null`, `bool`, `int`, `float`, `text`, `custom` | These make a literal. `custom("date", "2027-01-08")` is for a type of your own. |
| `name`, `list`, `call`, `bind` | These make the rest of a tree. `bind("x", body)` makes `x` local to `body`, so `let x = 1 in x` is `call("let", [int(1), bind("x", name("x"))])`. |
| `extract(expr, marks)` | It returns the `shape`, and the `bindings`, which have a value for each slot and a name for each `bind`. Shapes can be compared, and be a Map's keys. |
| `shape.fill(bindings)` | It puts an expression together. It fails on a wrong count or type, or on a name that would change what another name refers to. |
| `Workload(marks, depth_limit)`, `workload.add(expr)` | A workload keeps a summary of each shape, and not the expressions. `add` returns the id of the expression's group, and fails if the expression is too deep. |
| `workload.groups()`, `workload.group(id)` | These report a group's `shape`, `count`, `constant_slots`, `equal_slots` and `template`, and the `any_slots` and `repeats` that [Marks](#marks) explains. The largest group comes first. |
| `template.fits(expr)`, `template.extract(expr)` | These say whether an expression matches the template, and return its bindings if it does. |
| `template.fill(bindings)`, `template.parameters()` | These fill the template with a value for each parameter, and list the types that those have to have. |
| `is_within_depth(expr, limit)` | It says whether an expression is within a limit on depth, without adding it. |

A template only knows what it has seen: in a group of one, every slot is constant. So look at `count` before you rely on it. Reports and templates hold real values from the workload, which may be secrets, so take care where you log them.

## Marks
A mark names an operator and the position of an argument, counting from 0, as in `:argument("limit", 0)`. To mark one place in one expression, wrap it in an operator of your own and mark that. There are four kinds.

| Kind | For one argument | For it and all later ones | What it does |
|-|-|-|-|
| Structural | `:argument` | `:arguments_from` | The whole argument stays in the shape as it's written. |
| Any-type | `:any_type` | `:any_type_from` | Every slot for a literal or a literal list in the argument, however deep, has the type `any`. |
| Repeat | `:repeat` | `:repeat_from` | If the argument is a list whose items all have the same shape, it's one slot, whatever its length. That slot is called a **repeat**. |
| Name | `:name` | `:name_from` | If the argument is a name that isn't local, it's a slot of the type `name`. |

One argument may have several of the last three. A structural mark wins over them all, whether it's on the same argument, inside it or around it.

### Structural marks
Use one where a different value makes a different query. Under `:argument("limit", 0)`, `limit(10)` and `limit(20)` have different shapes.

**Marking a local name as structural doesn't fix the value that's bound to it.** `let p = 2 in round(x, p)` and `let p = 3 in round(x, p)` share a shape even if round's places are marked. To keep them apart, mark the `let`'s value too.

### Any-type marks
Under `:any_type_from("row", 0)`, `row(1, "a")` and `row(4.5, null)` share `row($0:any, $1:any)`. Such a slot takes any literal or literal list, and nothing else. Values stay exact, so 1 and 1.0 still differ. A group's `any_slots` gives the types that each has held and their counts, most common first, with ties in the order first seen.

### Repeat marks
Under `:repeat("insert", 1)`, `insert(t, [[2, now()], [3, now()]])` has the shape `insert(t, $0:repeat([$0:int, now()]))`, and so does a batch of one.
- The item's slots are numbered from 0. The repeat's value has an entry for each item, which is the list of that item's values: here, `[[2], [3]]`. Its `SlotType` is `:repeat([:int])`, the types of an entry.
- Filling takes one entry or more, each with the right number and types of values. Anything else fails with `wrong_type`, at the repeat's slot.
- Items are compared where they stand, under all the marks. They may hold repeats of their own, and use names that are bound around the list.
- The mark has no effect on a literal list (including `[]`), an argument that isn't a list, a list whose items differ in shape, or a list that has a `bind` outside its structural positions.
- A group's `repeats` gives the fewest and the most items of each. A repeat is constant, or equal to another slot, by its whole value, and the slots inside it aren't reported. So once a repeat has varied, its template takes any values of the right types inside it.

### Name marks
Under `:name("select", 0)`, `select(orders_1, =(id, 7))` and `select(orders_2, =(id, 8))` share `select($0:name, =(id, $1:int))`. The first one's values are `name("orders_1")` and `int(7)`.
- The mark has no effect on a local name, or on an argument that isn't a name. It doesn't reach inside a call or a list, so mark each place where the name is used.
- A `name` slot takes only a name, and no other slot takes one, even under an any-type mark. A name that a `bind` around the slot would capture fails with `captured`.
- It can be constant, equal to another slot, or one of the slots of a repeat's item. Names are equal if they're spelled exactly alike, and a template prints a constant one as the name itself.
- A name of any spelling fills the slot. If it comes from outside, check that it's one that you allow.

### Marks and templates
The types and lengths that were seen don't limit what a template fits. Where slots of different types share a parameter, it takes only the values that all of them take. A template prints the types that it takes, even inside a repeat, so a slot that its shape prints as `row($0:any)` may be `row($0:int)` there.

## Depth
An expression with nothing inside it has depth 1, as `a`, `[]` and `now()` do. Any other is one deeper than the deepest thing inside it. Calls, binds and lists all count, even in a literal list or at a structural position.

Most calls recurse, and overflowing the stack is a panic, so a workload has a limit on depth. It's 50,000 unless you give one. Choose one that's safe for your build:

| Build | A safe limit |
|-|-|
| A native program, with its default stack of 64 MiB | 50,000 |
| JavaScript or Wasm | 500. **The default isn't safe there.** |
| Native code with less stack, as with `--stack` or in a library that another language calls | 500 for each MiB that's free |

Adding an expression that's deeper than the limit fails with `DepthError { limit }`, and leaves the workload just as it was. This program skips such a query, and carries on:

```stet
import local/shapes { Workload, call, name }

fn main() {
  var deep = name("a")
  for _ in 0..500 { deep = call("not", [deep]) }

  var workload = Workload(depth_limit: 500)
  for query in [deep, name("a")] {
    _ = workload.add(query) catch e {
      Console.print("{e}")  // the expression is deeper than the limit of 500
    }
  }

  Console.print("{workload.groups().size}")  // 1
}
```
Under a safe limit you can add any expression, and use or print any report. `is_within_depth` is safe for any expression and any limit. No other call checks the depth, so if an expression comes from outside, ask `is_within_depth(expr, workload.depth_limit)` before you:
- pass it to `extract`, `slot_type`, `template.fits` or `template.extract`
- pass it as a value to `shape.fill` or `template.fill`. A list or a repeat's value can make the result deeper than either it or the shape, so ask about the result too.
- print it, compare it with `==`, or use it as a key in a Map or a Set.

## Printing
The notation in these examples is for people, and isn't read back.

Whatever the package prints has escapes for the characters that could disguise a line of a log. Those below U+0020 are escaped as in JSON, or as Stet does in a mark or in the names of `Bindings`. U+007F to U+009F, U+061C, U+200E, U+200F, U+2028 to U+202E and U+2066 to U+2069 print as in `\u202e`. The values themselves don't change, so a Text that you take out of one, such as `bindings.names[0]`, is yours to escape.

## What's proved
The compiler proves the following for every expression, set of marks and workload, as long as the call finishes. proved.stet states the main promises, and the rest are claims on the calls themselves. The terms that they use are defined in meaning.stet, alike.stet and truth.stet.

### Shapes
- Filling a shape with its extracted values and names succeeds, and restores the expression exactly.
- Expressions that differ at a structural position never share a shape. Repeats of different lengths can still share one, if every item of both has the same thing there.
- Expressions share a shape exactly when their structural positions are written alike, each name there refers to the same `bind` (or to none), and elsewhere they differ only in:
  - the values of their literals, but not their types, so `x = 1`, `x = 1.5` and `x = null` are three shapes
  - the contents of their literal lists
  - the spelling of their local names
  - what the marks let vary: the types in `any` slots, the lengths of repeats and the names in `name` slots.
- Adding any-type, repeat or name marks never splits a group.
- Without a name mark, every value that's extracted is a literal or a literal list, and never a name.
- If filling a shape succeeds, the result has that shape under the same marks, and extracting it gives back just the values and names that were put in. So no value has the wrong type, and no name is captured or left unbound, even at a structural position or in a `name` slot.

### Reports
- `add` refuses exactly the expressions that are deeper than the limit, before it starts to take them apart. The refusal gives the limit, and changes nothing. Below, an expression counts as added only if it wasn't refused.
- `groups()` has one group for each shape that was added, and no others. The largest comes first, and ties are in the order that they were first seen.
- A group's `count` is the number of expressions of its shape. `constant_slots` and `equal_slots` list just the slots that were constant, or equal, in all of them, in order and each once.
- `any_slots` lists each `any` slot in order, with just the types that it held and how many expressions had each, most common first and then as first seen. `repeats` lists each repeat in order, with exactly its fewest and most items.

### Templates
- The template of the group that an expression joined fits it, whatever is added before or after.
- A template fits an expression exactly when it has the group's shape, the reported constants, and equal values in the reported equal slots. So a slot that has varied takes any value of its type. That includes any name in a `name` slot, and any values inside a repeat, even where they never changed.
- A template's parameters are numbered from left to right, by where each first appears. Each one's type takes exactly the values that all of its slots take.
- A template restores every expression that it fits. If filling it succeeds, it fits the result, and extracts just the values and names that were put in.

### Refusals and panics
- When a shape or a template refuses bindings, it gives the right counts, or the first value of the wrong type and the type that was wanted. If the counts and types are right, it can only refuse a name.
- `is_within_depth` gives the right answer, and never panics, however deep the expression is.
- The package's own code never uses an index that's out of range, or reaches a line that it marks as impossible.

The proofs rely on what Stet's standard library claims of its lists, Maps, Sets and sort. They don't rule out running out of memory (see Size), or of stack in the calls that recurse (see Depth). A count that passes 2^63 - 1 is checked at run time, and panics.

## What's only tested
- Printing is only tested, including the text of a refusal. The escapes are tried on every character, in each type that's printed, and random templates' printed types are compared with their parameters.
- Only tests check which name a refusal is about, and whether it's called `captured` or `structural_name`.
- The calls that make a tree, such as `int` and `bind`, are only tested, and so is `Float.value`. The proofs start from the `Expr` that they return.
- The time and memory that a call takes are only tested (see Size).
- Only tests show that 50,000 levels fit on a native program's stack, and 500 on that of JavaScript or Wasm. tests/stack.tests tries each way of nesting, but not in a browser. The figure for less stack comes from measuring by hand, where a level took less than 1 KB.

In case a claim is itself wrong, tests also compare shapes and refusals with a model on random trees and marks, and reports with whole columns of values.

## Size
A small query takes about 2 µs to add. Time is linear in an expression's size, however it nests, with one small exception: where marked lists are nested in each other and their items are nearly alike but not quite, a node may be compared up to log2(size) times. The worst such tree that was tried, of 12 million nodes, took less than twice as long as it did without marks. A batch of 100,000 rows of three columns takes about 70 ms to add. Each argument of a call is compared with each mark, so hundreds of marks make that several times slower.

A workload never forgets a shape, so its memory grows with each new one, and with each new custom type that an `any` slot holds. A batch with one unlike row isn't a repeat, so batches whose rows vary in shape can each make a new group. The ids that `add` returns show how many groups there are.

test/scale.stet runs 200,000 queries, 50,000 shapes, a batch of 100,000 rows, a statement over 64 shards and single expressions of 200,000 nodes. test/time.stet puts a time limit on expressions that are both deep and wide, and tests/memory.tests puts a memory limit on lopsided ones.

## Working on the package
Start from shapes.stet, which lists the package's parts. Each file's first lines say what's in it, and NOTES.md has the rules that must always hold. The tests are in tests/, and the scripts that try large inputs are in test/. To check a change, run `stet prove --thorough`, and then `stet test --thorough --scripts`.
