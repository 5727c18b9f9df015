// The state of every valve and pump at one moment, and the steps that change it. Valves and pumps
// are known by their index in the network's links.

pub type Position = open | closed | unknown

pub data Lineup { positions: Map<Size, Position> = Map(), running: Set<Size> = Set() }

pub fn Lineup.position(self, valve: Size) -> Position { @positions.get(valve) else :unknown }

pub type Action = open | close | start | stop
pub data Step { action: Action, link: Size }

pub fn Lineup.after(take self, step: Step) -> Lineup {
  var next = self
  match step.action {
    :open => next.positions[step.link] = :open
    :close => next.positions[step.link] = :closed
    :start => next.running.add(step.link)
    :stop => next.running.swap_remove(step.link)
  }

  next
}

test "a step changes one valve or pump, and a valve is unknown until it's set" {
  lineup = Lineup {}.after(Step { action: :open, link: 0 }).after(Step { action: :start, link: 1 })
  expect lineup.position(0) is :open and lineup.position(2) is :unknown and lineup.running.has(1)

  later = lineup.after(Step { action: :close, link: 0 }).after(Step { action: :stop, link: 1 })
  expect later.position(0) is :closed and later.running.is_empty()
}
