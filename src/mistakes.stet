// Places in a file, and the mistakes for which a diagram or a plan is refused.

// Both numbers count from 0, though they're shown to the planner from 1.
pub data Place { row: Int, column: Int }

pub Place is Shown {
  fn text(self) -> Text { "{@row + 1}:{@column + 1}" }
}

pub data Mistake { place: Place, message: Text }

// The mistakes are in reading order.
pub data Refusal { mistakes: List<Mistake> }

// Collects mistakes, so that a planner can mend many of them after one run.
pub type Mistakes { pub readonly found: List<Mistake> }

pub fn Mistakes.new() -> Mistakes { Mistakes { found: [] } }

pub fn Mistakes.add(edit self, place: Place, message: Str) {
  @found.push(Mistake { place, message })
}

pub fn Mistakes.refuse_if_any(self) {
  claim succeeds == @found.is_empty()

  if @found.is_empty() { return }
  fail Refusal { mistakes: @found.sorted_by(mistake => (mistake.place.row, mistake.place.column)) }
}
