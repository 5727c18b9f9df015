// What a plan means: the connections that it intends, how things stand at the start, and its steps.
import ./lineup { Change, Lineup }
import ./mistakes { Place }
import ./network { Network }

pub data Plan {
  allowed: Set<(Size, Size)> = Set(),  // Liquid may go from the first tank to the second.
  start: Lineup = Lineup {},
  named: Set<Size> = Set(),        // The links that are given a starting state by name.
  transfers: List<Transfer> = [],  // In the order begun. One that's repeated is here each time.
  steps: List<Step> = [],
}

// `place` is where its line starts.
pub data Step { change: Change, place: Place }

// `from` and `to` are tanks. If it's two-way, liquid may also run back.
pub data Course { from: Size, to: Size, is_two_way: Bool }

pub spec fn Course.covers(self, from: Size, to: Size) -> Bool {
  (from == @from and to == @to) or (@is_two_way and from == @to and to == @from)
}

// Each pair of tanks that liquid may go between, from the first to the second.
pub fn Course.pairs(self) -> List<(Size, Size)> {
  claim every from: Size, to: Size { result.has((from, to)) == @covers(from, to) }

  if @is_two_way { [(@from, @to), (@to, @from)] } else { [(@from, @to)] }
}

pub fn Course.name(self, network: Network) -> Text {
  "{network.tanks[@from]} {if @is_two_way { "<->" } else { "->" }} {network.tanks[@to]}"
}

// Says when liquid is meant to move from one tank to another. `place` is where the line that
// begins it starts.
pub data Transfer { course: Course, pump: Size?, place: Place }

pub fn Transfer.name(self, network: Network) -> Text {
  course = @course.name(network)
  if @pump is some(pump) { "{course} by {network.links[pump].name()}" } else { course }
}

// Whether an `allow`, or a transfer that's under way, covers liquid going from one tank to another.
pub spec fn Plan.allows(self, lineup: Lineup, from: Size, to: Size) -> Bool {
  @allowed.has((from, to)) or @is_transferring(lineup, from, to)
}

pub spec fn Plan.is_transferring(self, lineup: Lineup, from: Size, to: Size) -> Bool {
  any id, transfer in @transfers {
    lineup.under_way.has(id) and transfer.course.covers(from, to)
  }
}

// The connections that the transfers under way cover.
pub fn Plan.transferring(self, lineup: Lineup) -> Set<(Size, Size)> {
  claim every from: Size, to: Size { result.has((from, to)) == @is_transferring(lineup, from, to) }

  var pairs = Set<(Size, Size)>()
  for id in lineup.under_way {
    invariant every from: Size, to: Size {
      pairs.has((from, to)) == any done, transfer in @transfers {
        lineup.under_way.has(done) and not _rest.has(done) and transfer.course.covers(from, to)
      }
    }

    pairs.extend(@transfers[id].course.pairs())
  }

  pairs
}

// The number of the step that ends a transfer, or else of the last. Step 0 is the start.
pub spec fn Plan.end_of(self, transfer: Size) -> Int {
  if @steps.find_last_where(step => step.change == :end(transfer)) is some(at) {
    at + 1
  } else {
    @steps.size
  }
}

pub fn Plan.transfer_ends(self) -> List<Size> {
  claim result.size == @transfers.size and every id, end in result { end == @end_of(id) }

  var ends: List<Size> = List.filled(@transfers.size, @steps.size)
  for at, step in @steps {
    if step.change is :end(transfer) { ends[transfer] = at + 1 }
  }

  ends
}
