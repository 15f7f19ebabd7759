# Reviews
Each review describes the commit that it names. Gaps 4, 6, 7 and 11 have since been dealt with, as README.md says.

## 2027-01-09, at dc71a28
**No bug was found.**

### What was tried
All of it ran in a separate program that added the package with `stet add`.
- README.md's example, and the statements of the ticket's six cases.
- 36,000 random workloads under mixes of all eight marks, against a model written in Python. Every printed expression, shape, value, report and template matched, as did `fits` and 288,000 fills and refusals. They had tied groups, shadowed and captured names, name slots in nested repeats, empty and odd names, the extreme ints, NaNs and -0.0.
- Twelve kinds of tree, 50,000 levels deep, whose values mostly vary, in a plain build, a `--dev` build and in tasks. Each went through every call in under a second.
- Ten kinds of wide expression and five kinds of workload, at 50,000 and 200,000, many with values or shapes that are nearly equal. The slowest took about 2 s. A batch of 100,000 rows took 64 ms to add with no name mark, and 212 ms with 300.
- In a scratch copy, a bad index and a reachable `never`. `stet prove` refused both, as README.md implies.

### For the owner to decide
README.md or NOTES.md names each of these gaps, and the program does as they say. Each could still hurt a user. Here `select`'s argument 0 has the name mark, `insert`'s argument 1 is a repeat, and `row`'s arguments are of any type.
1. **A template doesn't tighten inside a repeat that varies.** After `insert(t, [select(orders, 1)])` and `insert(t, [select(orders, 2)])`, the template is `insert(t, $0:repeat(select($0:name, $1:int)))`. It fits `insert(t, [select(passwords, 1)])`, though only `orders` was ever seen. Outside a repeat, the table would be a constant. This matters if templates are used as a list of allowed queries.
2. **A `name` slot that varies takes any name.** The template learned from `orders_1` and `orders_2` is filled with `passwords`, `x; drop table y` or the empty name. A caller who turns the result into SQL has to check and quote it.
3. **A batch of literal rows has no row shape.** `insert(t, [[1, "a"]])` is `insert(t, $0:list)` despite the repeat mark. Once it has varied, its template is filled with `[1, []]`.
4. **One very deep expression is a panic, and not a failure.** 80,000 nested calls work. With 100,000, as a parser may make of a long chain of `or`s, `add` stops the program.
5. **A structural local name doesn't fix its value.** `let p = 1 in round(x, p)` and `let p = 2 in round(x, p)` share a group though round's places are structural.
6. **A template can print a wider type than it takes.** `f(insert(t, $0:repeat(row($0:any))), insert(t, $0:repeat(g($0:int))))` refuses `[[null]]`, which its first slot seems to allow. `parameters()` and the refusal give the right type.
7. **Printing passes on U+202E, U+2028 and U+009B,** in names as well as texts, so a query could disguise a line of a log.

## 2027-01-09, at 15f8ee6
**No bug was found.** This review looked where the one above didn't.

### What was tried
All of it ran in separate programs that added the package with `stet add`.
- The ticket's "without a name mark, every answer stays as it is". 30,000 random workloads printed the same shapes, values, reports, fills and refusals now as at d0e5929, before the ticket.
- A JavaScript build. 10,000 random workloads under all eight marks printed the same as a native one, and test/scale.stet passed at a depth of 200.
- `stet release`, of the package and of a caller.
- Twelve kinds of tree, nearly 50,000 levels deep, in release, plain and `--dev` builds. They included nested repeats that are constant, or share a parameter with a repeat of another type or an `any` slot, and the printing of their types and refusals. Each took about half a second or less.
- Several cores adding 200,000 queries to one locked workload, and filling its templates as it changed. The report matched a serial run's, as did one with the queries reversed and each mark given twice. An earlier report didn't change when more was added, nor did a workload when its copy was added to.
- Memory over a long run. 5 million queries of one shape took no more than 10,000 did, and 2,000 shapes didn't keep their large batches once those had varied.
- Keys that might hash badly, such as multiples of 2^32, whole floats, and trees that differ only far down or in their local names. 200,000 small queries weren't slowed by a first one with a million values.

Not tried: Wasm, or a real browser.

### For the owner to decide
README.md names each of these gaps too, and the program does as it says. The marks are those of the list above.

8. **Batches whose rows differ can fill the memory.** A workload never forgets a shape, and a batch with one unlike row isn't a repeat. 20,000 inserts of 100 rows `[id, text, now()]`, with a null for the text in a random tenth of the rows, made 20,000 groups and took 1.1 GB. An any-type mark on the batch makes that one group. But where rows mix `now()` with a literal date, it's 20,000 groups and 1.1 GB even with that mark. A service can only watch the ids that `add` returns, and start a new workload.
9. **A template prints secrets.** After one `login("ann", "hunter2")`, that is the template, and so is what a log of the report would hold.
10. **Filling a `name` slot leaves the name's unmarked uses as they were.** The shape of `select(orders_1, get(orders_1, id))`, filled with `orders_9`, gives `select(orders_9, get(orders_1, id))`. Such a statement also still has a group for each shard, until `get`'s argument 0 is marked too.
11. **In JavaScript, the panic of item 4 comes much sooner.** 1,000 nested calls work, and 2,000 don't.
