// Learns what rows of values have in common. Here a row is the values of one expression's slots.

import ./shapes { Expr }

// Where a slot gets its value.
pub type Source = constant(Expr) | parameter(Size)

// The tightest description of the rows seen so far. A slot is a constant if it has only had one
// value, and two slots have the same source if they've been equal in every row.
pub type Pattern {
  pub readonly sources: List<Source>,
  pub readonly first_slots: List<Size>,  // The first slot that uses each parameter.
}
  claim every source in @sources {
    if source is :parameter(parameter) { parameter < @first_slots.size }
  }
  claim every parameter, slot in @first_slots {
    slot < @sources.size and @sources[slot] is :parameter(used) and used == parameter
  }
  // Parameters are numbered from left to right, by the slots where they first appear.
  claim every slot, source in @sources {
    if source is :parameter(parameter) { @first_slots[parameter] <= slot }
  }
  claim are_slots_in_order(@first_slots, @sources.size)

pub fn Pattern.new(row: [Expr]) -> Pattern {
  claim result.admits(row)
  claim every source in result.sources { source is :constant(_) }
  claim result.describes([row])

  Pattern { sources: row.map(value => Source.constant(value)), first_slots: [] }
}

// Loosens the pattern just enough to admit one more row.
pub fn Pattern.widened(self, row: [Expr]) -> Pattern {
  require row.size == @sources.size
  claim result.admits(row)
  claim every earlier: List<Expr> {
    if @admits(earlier) { result.admits(earlier) }
  }

  // It loosens nothing else.
  claim every slot, source in @sources {
    if source is :constant(value) and value == row[slot] { result.sources[slot] == source }
  }

  claim every i in 0..row.size {
    every j in 0..row.size {
      (result.sources[i] == result.sources[j]) == (@sources[i] == @sources[j] and row[i] == row[j])
    }
  }

  // Two slots go on sharing a parameter if they had the same source, and are equal in this row.
  var parameters = Map<(Source, Expr), Size>(), sources = List<Source>()
  for slot, source in @sources {
    invariant sources.size == slot

    // Each parameter is listed under the old source and the new value of its first slot.
    invariant every parameter, entry in parameters.entry_list() {
      entry.value < slot
        and entry.key.0 == @sources[entry.value]
        and entry.key.1 == row[entry.value]
        and sources[entry.value] is :parameter(used)
        and used == parameter
    }

    invariant every done, chosen in sources {
      match chosen {
        :constant(value) => @sources[done] == chosen and row[done] == value
        :parameter(parameter) => parameter < parameters.size
          and not (@sources[done] is :constant(value) and value == row[done])
          and parameters.key_at(parameter).0 == @sources[done]
          and parameters.key_at(parameter).1 == row[done]
      }
    }

    if source is :constant(value) and value == row[slot] {
      sources.push(source)
    } else {
      history = (copy source, copy row[slot])
      sources.push(:parameter(parameters.position_or_insert(history, slot)))
    }
  }

  Pattern { sources, first_slots: parameters.values() }
}

// Returns each set of two or more slots that have the same source.
pub fn Pattern.equal_slots(self) -> List<List<Size>> {
  claim every slots in result {
    slots.size > 1
      and slots[0] < @sources.size
      and @are_users(slots, @sources[slots[0]], @sources.size)
  }

  claim every i, source in @sources {
    every j, other in @sources {
      if i != j and source == other {
        any slots in result { slots.has(i) }
      }
    }
  }

  claim every at in 1..result.size { result[at - 1][0] < result[at][0] }

  var sharing = Map<Source, List<Size>>()
  for slot, source in @sources {
    invariant every done in 0..slot { sharing.has(@sources[done]) }
    invariant every shared, slots in sharing { slots.size > 0 and @are_users(slots, shared, slot) }
    invariant every i in 0..sharing.size {
      every j in i + 1..sharing.size { sharing.value_at(i)[0] < sharing.value_at(j)[0] }
    }

    sharing.get_or_insert(source, []).push(slot)
  }

  sharing.values().filter(slots => slots.size > 1)
}

// Returns the value of each parameter in `row`, or none if the pattern doesn't admit the row.
pub fn Pattern.arguments_in(self, row: [Expr]) -> List<Expr>? {
  require row.size == @sources.size
  claim (result is not none) == @admits(row)
  claim if result is some(found) {
    found == @first_slots.map(slot => row[slot]) and @row_for(found) == row
  }

  // Compare in place, since `row_for` would copy one long value into each slot that shares it.
  for slot, source in @sources {
    is_admitted = match source {
      :constant(value) => row[slot] == value
      :parameter(parameter) => row[slot] == row[@first_slots[parameter]]
    }

    if not is_admitted { return none }
  }

  @first_slots.map(slot => row[slot])
}

pub fn Pattern.row_for(self, arguments: [Expr]) -> List<Expr> {
  require arguments.size == @first_slots.size
  claim @admits(result)
  claim every parameter, slot in @first_slots { result[slot] == arguments[parameter] }

  @sources.map(source => match source {
    :constant(value) => value
    :parameter(parameter) => arguments[parameter]
  })
}

pub spec fn Pattern.admits(self, row: [Expr]) -> Bool {
  row.size == @sources.size and every slot, source in @sources {
    match source {
      :constant(value) => row[slot] == value
      :parameter(parameter) => row[slot] == row[@first_slots[parameter]]
    }
  }
}

// Whether this admits all of the rows, and says everything that they have in common.
pub spec fn Pattern.describes(self, rows: [List<Expr>]) -> Bool {
  rows.size > 0
    and (every row in rows { @admits(row) })
    and (every slot, source in @sources { (source is :constant(_)) == never_varies(slot, rows) })
    and every i in 0..@sources.size {
      every j in 0..@sources.size { (@sources[i] == @sources[j]) == are_always_equal(i, j, rows) }
    }
}

pub spec fn never_varies(slot: Int, rows: [List<Expr>]) -> Bool {
  every row in rows { row.get(slot) == rows[0].get(slot) }
}

pub spec fn are_always_equal(i: Int, j: Int, rows: [List<Expr>]) -> Bool {
  every row in rows { row.get(i) == row.get(j) }
}

pub spec fn are_slots_in_order(slots: [Size], width: Int) -> Bool {
  (every slot in slots { slot < width }) and every at in 1..slots.size { slots[at - 1] < slots[at] }
}

// Whether these are all of the slots before `end` that have this source, in order.
spec fn Pattern.are_users(self, slots: [Size], source: Source, end: Int) -> Bool {
  are_slots_in_order(slots, end)
    and every slot in 0..end { slots.has(slot) == (@sources.get(slot) == source) }
}
