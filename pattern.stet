// Learns what rows of values have in common. Here a row is the values of one expression's slots.

import ./shapes { Expr }

// Where a slot gets its value.
pub type Source = constant(Expr) | parameter(Size)

// The tightest description of the rows seen so far. A slot is a constant if it has only had one
// value, and two slots have the same source if they've been equal in every row.
pub type Pattern {
  pub readonly sources: List<Source>,
  pub readonly first_slots: List<Size>,  // The first slot that uses each parameter.
}

pub fn Pattern.new(row: [Expr]) -> Pattern {
  Pattern { sources: row.map(value => Source.constant(value)), first_slots: [] }
}

// Loosens the pattern just enough to admit one more row.
pub fn Pattern.widened(self, row: [Expr]) -> Pattern {
  require row.size == @sources.size

  // Two slots go on sharing a parameter if they had the same source, and are equal in this row.
  var parameters = Map<(Source, Expr), Size>(), sources = List<Source>()
  for slot, source in @sources {
    if source is :constant(value) and value == row[slot] {
      sources.push(source)
    } else {
      history = (copy source, copy row[slot])
      sources.push(:parameter(parameters.position_or_insert(history, slot)))
    }
  }

  Pattern { sources, first_slots: parameters.values() }
}

// Returns each set of two or more slots that have the same source.
pub fn Pattern.equal_slots(self) -> List<List<Size>> {
  var sharing = Map<Source, List<Size>>()
  for slot, source in @sources { sharing.get_or_insert(source, []).push(slot) }
  sharing.values().filter(slots => slots.size > 1)
}

// Returns the value of each parameter in `row`, or none if the pattern doesn't admit the row.
pub fn Pattern.arguments_in(self, row: [Expr]) -> List<Expr>? {
  require row.size == @sources.size

  arguments = @first_slots.map(slot => row[slot])
  if @row_for(arguments) == row { arguments } else { none }
}

pub fn Pattern.row_for(self, arguments: [Expr]) -> List<Expr> {
  require arguments.size == @first_slots.size

  @sources.map(source => match source {
    :constant(value) => value
    :parameter(parameter) => arguments[parameter]
  })
}
