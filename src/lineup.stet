// The state of every valve, pump and transfer at one moment, and the steps that change it. Valves
// and pumps are known by their index in the network's links, and transfers by theirs in the plan.

pub type Position = open | closed | unknown

pub data Lineup {
  positions: Map<Size, Position> = Map(),
  running: Set<Size> = Set(),
  under_way: Set<Size> = Set(),
}

pub fn Lineup.position(self, valve: Size) -> Position { @positions.get(valve) else :unknown }

pub type Action = open | close | start | stop

// Opens the valve `to`, and then closes the valve `from`.
pub data Changeover { from: Size, to: Size } where from != to

// What one step of a plan does.
pub type Change =
  | move(action: Action, link: Size)
  | switch(valves: Changeover)
  | begin(transfer: Size)
  | end(transfer: Size)

// Whether all that the change names has done as it was told, and nothing else has changed.
pub spec fn Lineup.follows(self, earlier: Lineup, change: Change) -> Bool {
  (every link: Size {
    position = @positions.get(link)
    is_running = @running.has(link)
    position_is_kept = position == earlier.positions.get(link)
    running_is_kept = is_running == earlier.running.has(link)
    match change {
      :move(action, moved) if moved == link => match action {
        :open => position == :open and running_is_kept
        :close => position == :closed and running_is_kept
        :start => is_running and position_is_kept
        :stop => not is_running and position_is_kept
      }
      :switch(valves) if valves.from == link => position == :closed and running_is_kept
      :switch(valves) if valves.to == link => position == :open and running_is_kept
      else => position_is_kept and running_is_kept
    }
  })
    and every id: Size {
      @under_way.has(id)
        == (change == :begin(id) or (earlier.under_way.has(id) and change != :end(id)))
    }
}

// Whether this differs from the other only by having more valves open, or fewer closed.
pub spec fn Lineup.is_as_open_as(self, other: Lineup) -> Bool {
  every id: Size {
    (if other.positions.get(id) == :open { @positions.get(id) == :open })
      and (if @positions.get(id) == :closed { other.positions.get(id) == :closed })
      and @running.has(id) == other.running.has(id)
      and @under_way.has(id) == other.under_way.has(id)
  }
}

pub fn Lineup.after(take self, change: Change) -> Lineup {
  claim result.follows(old self, change)

  var next = self
  match change {
    :move(:open, valve) => next.positions[valve] = :open
    :move(:close, valve) => next.positions[valve] = :closed
    :move(:start, pump) => next.running.add(pump)
    :move(:stop, pump) => next.running.swap_remove(pump)
    :switch(valves) => {
      next.positions[valves.to] = :open
      next.positions[valves.from] = :closed
    }
    :begin(transfer) => next.under_way.add(transfer)
    :end(transfer) => next.under_way.swap_remove(transfer)
  }

  next
}

test "a step changes one valve or pump, and a valve is unknown until it's set" {
  lineup = Lineup {}.after(:move(:open, 0)).after(:move(:start, 1))
  expect lineup.position(0) is :open and lineup.position(2) is :unknown and lineup.running.has(1)

  later = lineup.after(:move(:close, 0)).after(:move(:stop, 1))
  expect later.position(0) is :closed and later.running.is_empty()
}
