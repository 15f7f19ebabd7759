// The types that a template prints are the types that it takes.

import random { Rng }
import shapes { Bindings, Expr, SlotType, call, int, list, null }
import ./helpers { g, group_of, insert, row }
import ./samples { sample_of_type }

// f(insert(t, [row(value)]), insert(t, [item]))
fn two_inserts(value: Expr, item: Expr) -> Expr {
  call("f", [insert([row([value])]), insert([item])])
}

test "a slot in a repeat prints with the type that the repeat's parameter takes there" {
  group = group_of([1, 2].map(n => two_inserts(int(n), g(int(n)))))
  expect "{group.template}"
    == "f(insert(t, $0:repeat(row($0:int))), insert(t, $0:repeat(g($0:int))))"
  expect "{group.shape}" == "f(insert(t, $0:repeat(row($0:any))), insert(t, $1:repeat(g($0:int))))"
  expect group.template.fill(Bindings { values: [list([list([null()])])] }) fails :wrong_type(0, _)
}

test "a repeat with a parameter of its own keeps its types" {
  group = group_of([two_inserts(int(1), g(int(1))), two_inserts(int(2), g(int(7)))])
  expect "{group.template}"
    == "f(insert(t, $0:repeat(row($0:any))), insert(t, $1:repeat(g($0:int))))"
}

test "an any slot in a repeat prints as the inner repeat that it's equal to" {
  group = group_of([1, 2].map(n => two_inserts(list([list([int(n)])]), insert([g(int(n))]))))
  expect "{group.template}"
    == "f(insert(t, $0:repeat(row($0:[[int], ...]))), "
      + "insert(t, $0:repeat(insert(t, $0:repeat(g($0:int))))))"
}

fn sample_type(edit rng: Rng, depth: Int) -> SlotType {
  if depth > 0 and rng.below(4) > 0 {
    return :repeat(List.filled_by(rng.below(4), _ => sample_type(edit rng, depth - 1)))
  }

  [SlotType.int, :text, :null, :list, :custom("date")][rng.below(5)]
}

// The kinds of slot that one value can be in.
type Holder = plain | any | repeat(List<Holder>)

fn sample_holder(held: SlotType, edit rng: Rng) -> Holder {
  if held is :repeat(types) and rng.below(4) > 0 {
    return :repeat(types.map(inner => sample_holder(inner, edit rng)))
  }

  if rng.below(2) == 0 { :plain } else { :any }
}

// Each slot is the only argument of a call.
fn holding(holder: Holder, value: Expr) -> Expr {
  match holder {
    :plain => g(value)
    :any => row([value])
    :repeat(holders) => insert(inside(value).map(entry => {
      call("item", List.filled_by(holders.size, at => holding(holders[at], inside(entry)[at])))
    }))
  }
}

fn inside(value: Expr) -> List<Expr> {
  :list(items) = value else panic("not a list")
  items
}

data PrintedSlot { number: Int, written_type: Text }

// Reads the slots up to the `)` that closes the current call. A repeat's type is made of those that
// its item prints.
fn read_slots(edit rest: Str) -> List<PrintedSlot> {
  var slots = List<PrintedSlot>()
  while rest.get(0) is some(byte) {
    rest = rest[1..]
    if byte == ')' { break }
    if byte == '(' { slots.append(read_slots(edit rest)) }
    if byte != '$' { continue }

    colon = rest.find_or_end(':')
    number = rest[..colon].to_int() else panic("no number")
    rest = rest[colon + 1..]
    if rest.strip_prefix("repeat(") is some(item) {
      rest = item
      types = read_slots(edit rest).map(slot => slot.written_type)
      slots.push(PrintedSlot { number, written_type: "[[{types.join(", ")}], ...]" })
    } else {
      slots.push(PrintedSlot { number, written_type: rest[..rest.find_or_end(')')] })
    }
  }

  slots
}

fn slots_in(printed: Str) -> List<PrintedSlot> {
  var rest = printed
  read_slots(edit rest)
}

test "every slot of a template prints its parameter's type, and every slot of a shape its own" {
  var rng = random.new(15), narrowed = 0
  for _ in 0..2000 {
    // Each of two values is in several slots.
    types = List.filled_by(2, _ => sample_type(edit rng, 3))
    sources = List.filled_by(1 + rng.below(5), _ => rng.below(2))
    holders = sources.map(source => sample_holder(types[source], edit rng))
    group = group_of(List.filled_by(3, _ => {
      values = types.map(wanted => sample_of_type(wanted, edit rng))
      call("f", List.filled_by(sources.size, at => holding(holders[at], values[sources[at]])))
    }))

    parameters = group.template.parameters()
    printed = slots_in("{group.template}")
    expect printed.size == sources.size - group.constant_slots.size
    for slot in printed { expect slot.written_type == "{parameters[slot.number]}" }

    expect slots_in("{group.shape}") == List.filled_by(sources.size, number => {
      PrintedSlot { number, written_type: "{group.shape.slots[number]}" }
    })

    if group.constant_slots.is_empty()
        and group.shape.slots.any(own => own is :repeat(_) and not parameters.has(own)) {
      narrowed += 1
    }
  }

  expect narrowed > 300
}
