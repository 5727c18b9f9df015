// A slow, plain model of the rules in SPEC.md, README.md and NOTES.md. It works on what a sheet's
// author meant, so it shares no tracing and no searching with the program.
import ./sheets { Arm, Item, Sheet, Way }

// One way through a fitting, between two sections.
pub data Pass { fitting: Item, is_forward: Bool, from: Int, to: Int }
pub data Trail { sections: List<Int>, passes: List<Pass> = [] }

pub fn Trail.end(self) -> Int { @sections[@sections.size - 1] }

pub data Transfer { from: Item, to: Item, arrow: Text, pump: Item?, has_ended: Bool = false }

fn Transfer.tanks(self) -> Text { "{@from.name()} {@arrow} {@to.name()}" }

pub fn Transfer.name(self) -> Text {
  if @pump is some(pump) { "{@tanks()} by {pump.name()}" } else { @tanks() }
}

pub table Move | state: Str {
  open         | "open"
  close        | "closed"
  start        | "running"
  stop         | "stopped"
}

pub type Step = move(Move, Item) | switch(from: Item, to: Item) | begin(Transfer) | end(Transfer)

// As it's written in a plan, and in a review's heading.
pub fn Step.line(self) -> Text {
  match self {
    :move(move, item) => "{move} {item.name()}"
    :switch(from, to) => "switch {from.name()} to {to.name()}"
    :begin(transfer) => "begin {transfer.name()}"
    :end(transfer) => "end {transfer.tanks()}"
  }
}

// The terminal at one step. `states` holds a word such as "open" for each tag that has one.
pub data Model {
  sheet: Sheet,
  sections: Map<Arm, Int>,
  allowed: List<(Text, Text)> = [],
  states: Map<Text, Text> = Map(),
  transfers: List<Transfer> = [],  // Every one that has been begun so far.
}

pub fn Model.after(self, step: Step) -> Model {
  var next = copy self
  match step {
    :move(move, item) => next.states[item.name()] = move.state
    :switch(from, to) => next = @after(:move(:open, to)).after(:move(:close, from))
    :begin(transfer) => next.transfers.push(transfer)
    :end(ended) => for edit transfer in next.transfers {
      if transfer == ended { transfer.has_ended = true }
    }
  }

  next
}

pub fn Model.tank_pairs(self) -> List<(Item, Item)> {
  tanks = @sheet.all_of([:tank])
  tanks.flat_map(from => tanks.filter(to => to != from).map(to => (from, to)))
}

pub fn Model.state(self, item: Item) -> Text {
  @states.get(item.name()) else if item.part is :pump { "stopped" } else { "unknown" }
}

pub fn Model.allows(self, from: Item, to: Item) -> Bool {
  @allowed.has((from.name(), to.name())) or @transfers.any(transfer => {
    ends = (transfer.from, transfer.to)
    not transfer.has_ended
      and (ends == (from, to) or (transfer.arrow == "<->" and ends == (to, from)))
  })
}

pub fn Model.lines_up(self, transfer: Transfer) -> Bool {
  if transfer.has_ended { return false }
  (source, destination) = (@sections_at(transfer.from), @sections_at(transfer.to))
  pump = transfer.pump else return @has_sure_way(source, destination)
  @state(pump) == "running"
    and @has_sure_way(source, [@sections[Arm { cell: pump.middle(), way: pump.way.back() }]])
    and @has_sure_way([@sections[Arm { cell: pump.middle(), way: pump.way }]], destination)
}

fn Model.has_sure_way(self, starts: [Int], ends: [Int]) -> Bool {
  @shortest_trails(starts, pass => @hold(pass) is none).any(trail => ends.has(trail.end()))
}

// The sections that meet a tank.
pub fn Model.sections_at(self, tank: Item) -> List<Int> {
  tank.cells.flat_map(cell => Way.all.filter_map(way => @sections.get(Arm { cell, way })))
}

pub fn Model.passes(self) -> List<Pass> {
  @sheet.all_of([:valve, :one_way, :pump])
    .flat_map(fitting => [fitting.way, fitting.way.back()].map(way => {
      cell = fitting.middle()
      (from, to) = (@sections[Arm { cell, way: way.back() }], @sections[Arm { cell, way }])
      Pass { fitting, is_forward: way == fitting.way, from, to }
    }))
}

pub fn Model.trails_from_tank(self, tank: Item, is_unknown_open: Bool) -> List<Trail> {
  @shortest_trails(@sections_at(tank), pass => match pass.fitting.part {
    :valve =>
      @state(pass.fitting) == "open" or (is_unknown_open and @state(pass.fitting) == "unknown")
    :one_way => pass.is_forward
    else => true
  })
}

pub fn Model.trails_from_pump(self, pump: Item) -> List<Trail> {
  @shortest_trails(
    [@sections[Arm { cell: pump.middle(), way: pump.way }]],
    pass => @hold(pass) is none,
  )
}

// The sections that a pump can draw from.
pub fn Model.suction_of(self, pump: Item) -> Set<Int> {
  passes = @passes().filter(pass => @hold(pass) is none or @hold(pass) == "stopped")
  var drawn = Set.of([@sections[Arm { cell: pump.middle(), way: pump.way.back() }]])
  while passes.first_where(pass => drawn.has(pass.to) and not drawn.has(pass.from)) is some(next) {
    drawn.add(next.from)
  }

  drawn
}

// Why a pump can't count on a pass, if it can't.
pub fn Model.hold(self, pass: Pass) -> Text? {
  state = @state(pass.fitting)
  match pass.fitting.part {
    :valve if state == "unknown" => "position unknown"
    :one_way | :pump if not pass.is_forward => "facing the other way"
    _ if state == "closed" or state == "stopped" => state
    else => none
  }
}

// For each section that's reached, all the trails to it that have the fewest fittings.
fn Model.shortest_trails(self, starts: [Int], can_pass: fn(Pass) -> Bool) -> List<Trail> {
  passes = @passes().filter(can_pass)
  var all = List<Trail>(), newest = starts.map(start => Trail { sections: [start] })
  while not newest.is_empty() {
    all.extend(newest)
    newest = newest.flat_map(trail => {
      onward =
        passes.filter(pass => pass.from == trail.end() and all.all(seen => seen.end() != pass.to))
      onward.map(pass => Trail {
        sections: trail.sections + [pass.to],
        passes: trail.passes + [pass],
      })
    })
  }

  all
}
