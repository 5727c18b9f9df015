// The state of every valve and pump at one moment, and the steps that change it. Valves and pumps
// are known by their index in the network's links.

pub type Position = open | closed | unknown

pub data Lineup { positions: Map<Size, Position> = Map(), running: Set<Size> = Set() }

pub fn Lineup.position(self, valve: Size) -> Position { @positions.get(valve) else :unknown }

pub type Action = open | close | start | stop
pub data Step { action: Action, link: Size }

// Whether the step's valve or pump has done as it was told, and nothing else has moved.
pub spec fn Lineup.follows(self, earlier: Lineup, step: Step) -> Bool {
  every link: Size {
    position = @positions.get(link)
    is_running = @running.has(link)
    position_is_kept = position == earlier.positions.get(link)
    running_is_kept = is_running == earlier.running.has(link)
    match step.action {
      _ if link != step.link => position_is_kept and running_is_kept
      :open => position == :open and running_is_kept
      :close => position == :closed and running_is_kept
      :start => is_running and position_is_kept
      :stop => not is_running and position_is_kept
    }
  }
}

pub fn Lineup.after(take self, step: Step) -> Lineup {
  claim result.follows(old self, step)

  var next = self
  match step.action {
    :open => next.positions[step.link] = :open
    :close => next.positions[step.link] = :closed
    :start => next.running.add(step.link)
    :stop => next.running.swap_remove(step.link)
  }

  next
}

test "a step changes one valve or pump, and a valve is unknown until it's set" {
  lineup = Lineup {}.after(Step { action: :open, link: 0 }).after(Step { action: :start, link: 1 })
  expect lineup.position(0) is :open and lineup.position(2) is :unknown and lineup.running.has(1)

  later = lineup.after(Step { action: :close, link: 0 }).after(Step { action: :stop, link: 1 })
  expect later.position(0) is :closed and later.running.is_empty()
}
