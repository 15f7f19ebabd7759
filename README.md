# shapes
A Stet package that lifts the literals out of expression trees so that similar ones share a shape, and learns from a workload which positions really vary.

Add it with `stet add PATH/TO/THIS/FOLDER local/shapes`, and translate your queries or formulas into its `Expr`:

```stet
import local/shapes { Bindings, Expr, Workload, call, extract, int, list, name, text }

fn query(user: Int, items: List<Int>) -> Expr {
  call("orders", [text("eu"), int(user), int(user), list(items.map(int)), call("limit", [int(10)])])
}

fn main() {
  extracted = extract(call("=", [name("id"), int(7)]))
  Console.print("{extracted.shape}")                           // =(id, $0:int)
  Console.print("{extracted.shape.fill(extracted.bindings)}")  // =(id, 7)

  var workload = Workload([:argument("limit", 0)])  // The limit is structural.
  workload.add(query(17, [1, 2, 3]))
  workload.add(query(42, []))

  group = workload.groups()[0]
  Console.print("{group.shape}")        // orders($0:text, $1:int, $2:int, $3:list, limit({10}))
  Console.print("{group.equal_slots}")  // [[1, 2]]
  Console.print("{group.template}")     // orders("eu", $0:int, $0:int, $1:list, limit({10}))

  filled = group.template.fill(Bindings { values: [int(5), list([int(9)])] })
  Console.print("{filled}")  // orders("eu", 5, 5, [9], limit(10))
}
```
demo/main.stet is a longer example, with local names.

## Using it
| Call | What it does |
|-|-|
| `null`, `bool`, `int`, `float`, `text`, `custom` | Make a literal. `custom("date", "2027-01-08")` is for a type of your own. |
| `name`, `list`, `call`, `bind` | Make the rest of a tree. `bind("x", body)` makes `x` local to `body`, so `let x = 1 in x` is `call("let", [int(1), bind("x", name("x"))])`. |
| `extract(expr, marks)` | Returns the `shape`, and the `bindings`: a value for each slot and a name for each `bind`. Shapes can be compared, and be a Map's keys. |
| `shape.fill(bindings)` | Puts an expression together. It fails on a wrong count or type, or a name that would change what another refers to. |
| `Workload(marks)`, `add(expr)` | Groups expressions as they come, and returns each one's group id. It keeps a summary of each shape, and not the expressions. |
| `workload.groups()`, `group(id)` | Report each group's `shape`, `count`, `constant_slots`, `equal_slots` and `template`, the largest group first. |
| `template.fits(expr)`, `extract(expr)`, `fill(bindings)`, `parameters()` | Use the tighter template, where constant slots hold their values and equal slots share a parameter. |

A mark is `:argument(operator, position)`, or `:arguments_from(operator, position)` for that argument and all later ones. Positions count from 0. The whole argument stays in the shape as it's written. To mark one place in one expression, wrap it in an operator of your own and mark that.

In print, `$0:int` is a slot, `#0` is a local name and `{…}` is a structural position. The notation is for people, and isn't read back.

A template only knows what it has seen: in a group of one, every slot is constant. So look at `count` before you rely on it. Reports and templates hold real values from the workload, so take care where you log them.

## What's proved
These hold for every expression, set of marks and workload, for calls that return. proved.stet states the main ones, in terms that are defined in meaning.stet, alike.stet and truth.stet.

Shapes:
- Filling a shape with its extracted values and names succeeds, and restores the expression exactly.
- Expressions that differ at a structural position never share a shape.
- Expressions share a shape exactly when they differ only in the values of their literals, the contents of their literal lists and the spelling of their local names. Their structural positions have to be written alike, with each name there referring to the same `bind`, or to none.
- If filling a shape succeeds, the result has that shape under the same marks, and extracting it gives back just the values and names that were put in. So no value has the wrong type, and no name is captured or left unbound, even at a structural position.

Reports:
- `groups()` has one group for each shape that was added, and no others. The largest comes first, and ties are in the order that they were first seen.
- A group's `count` is the number of expressions of its shape. `constant_slots` and `equal_slots` list just the slots that were constant, or equal, in all of them, in order and without repeats.

Templates:
- The template of the group that an expression joined fits it, whatever is added before or after.
- A template fits an expression exactly when it has the group's shape, the reported constants, and equal values in the reported equal slots.
- A template's parameters are numbered from left to right, by where each first appears.
- A template restores every expression that it fits. If filling it succeeds, it fits the result, and extracts just the values and names that were put in.

Refusals and panics:
- When a shape or a template refuses bindings, it gives the right counts, or the first value of the wrong type and the type that was wanted. If the counts and types are right, it can only refuse a name.
- No index in the package's own code is out of range, and its one `panic` is never reached.

The proofs rely on what Stet's standard library claims of its lists, Maps, Sets and sort. They don't rule out running out of stack or memory (see Size). A count that passes 2^63 - 1 is checked at run time, and panics.

## What's only tested
- How everything prints, including the text of a refusal.
- Which name a refusal is about, and whether it's called `captured` or `structural_name`.
- The calls that make a tree, such as `int` and `bind`, and `Float.value`. The proofs start from the `Expr` that they return.
- How much time and memory a call takes (see Size).

In case a claim is itself wrong, tests also compare shapes and refusals with a model on random trees and marks, and reports with whole columns of values.

## Size
A small query takes about 2 µs to add. Time is linear in an expression's size, however it nests. Each argument of a call is compared with each mark, so hundreds of marks make that several times slower. A workload never forgets a shape, so its memory grows with each new one.

The calls recurse, so an expression's depth is limited by the stack, and overflowing it is a panic. 50,000 levels work in a native program, and a browser's stack holds far fewer. Limit the depth in your parser if the input is untrusted.

test/scale.stet runs 200,000 queries, 50,000 shapes and single expressions of 200,000 nodes. test/time.stet puts a time limit on expressions that are both deep and wide, and tests/memory.tests puts a memory limit on lopsided ones.
