// A slow, plain model of the rules in SPEC.md and NOTES.md. It works on what a sheet's author
// meant, so it shares no tracing and no searching with the program.
import random
import ./sheets { Arm, Item, Sheet, Way }

// One way through a fitting, between two sections.
pub data Pass { fitting: Item, is_forward: Bool, from: Int, to: Int }
pub data Trail { sections: List<Int>, passes: List<Pass> = [] }

pub fn Trail.end(self) -> Int { @sections[@sections.size - 1] }

pub data Transfer { from: Item, to: Item, arrow: Text, pump: Item?, has_ended: Bool = false }

fn Transfer.tanks(self) -> Text { "{@from.name()} {@arrow} {@to.name()}" }

pub fn Transfer.name(self) -> Text {
  if @pump is some(pump) { "{@tanks()} by {pump.name()}" } else { @tanks() }
}

// The terminal at one step. `states` holds a word such as "open" for each tag that has one.
pub data Model {
  sheet: Sheet,
  sections: Map<Arm, Int>,
  heading: Text = "START",
  allowed: List<(Text, Text)> = [],
  states: Map<Text, Text> = Map(),
  transfers: List<Transfer> = [],           // Every transfer that has been begun so far.
  states_partway: Map<Text, Text>? = none,  // If this step is a switch, between its two moves.
}

// A plan's text, and the terminal at the start and after each step.
pub data Trial { plan: Text, steps: List<Model> }

pub fn random_trial(sheet: Sheet, edit rng: random.Rng) -> Trial {
  var model = Model { sheet, sections: sheet.sections() }
  var plan = model.allow_some(edit rng)
  plan += model.start_somehow(edit rng)
  has_transfers = rng.chance(0.7)
  while has_transfers and rng.chance(0.5) {
    transfer = model.begin_one(edit rng) else break
    plan += "initially transferring {transfer}\n"
    if model.transfers.last()?.pump is some(pump) and not model.states.has(pump.name()) {
      model.states[pump.name()] = "stopped"
      plan += "initially stopped {pump.name()}\n"  // The plan would be refused without this.
    }
  }

  var steps: List<Model> = [model], step_lines = "", moves = 0
  has_switches = rng.chance(0.6)
  loop {
    if has_transfers and rng.chance(0.45) and model.begin_or_end(edit rng) is some(step) {
      model.heading = "STEP {steps.size}: {step}"
      step_lines += "{step}\n"
      steps.push(model)
      continue
    }

    if has_switches and rng.chance(0.35) and model.switch_one(edit rng) is some((step, partway)) {
      model.heading = "STEP {steps.size}: {step}"
      step_lines += "{step}\n"
      steps.push(Model { ..model, states_partway: partway })
      continue
    }

    if moves == 6 { break }
    moves += 1
    item = rng.choice(sheet.all_of([:valve, :pump])) else break
    (verb, state) = random_move(item, edit rng)
    if verb == "stop" and not model.states.has(item.name()) {
      plan += "initially stopped {item.name()}\n"  // The plan would be refused without this.
    }

    model.states[item.name()] = state
    model.heading = "STEP {steps.size}: {verb} {item.name()}"
    step_lines += "{verb} {item.name()}\n"
    steps.push(model)
  }

  plan += step_lines
  Trial { plan: [plan, plan.lower_ascii(), plan.upper_ascii()][rng.below(3)], steps }
}

// Returns the plan's lines. Some plans allow everything, so that some reviews are clean.
fn Model.allow_some(edit self, edit rng: random.Rng) -> Text {
  share = if rng.chance(0.25) { 1.0 } else { 0.3 }
  var lines = ""
  for (from, to) in @tank_pairs() {
    if not rng.chance(share) { continue }
    is_mutual = rng.chance(0.2)
    @allowed.push_unique((from.name(), to.name()))
    if is_mutual { @allowed.push_unique((to.name(), from.name())) }
    lines += "allow {from.name()} {if is_mutual { "<->" } else { "->" }} {to.name()}\n"
  }

  lines
}

// Returns the plan's lines, in any order.
fn Model.start_somehow(edit self, edit rng: random.Rng) -> Text {
  others = ["open", "closed", "unknown"].get(rng.below(6))
  var lines = List<Text>()
  if others is some(state) { lines.push("initially {state} *\n") }
  for item in @sheet.all_of([:valve, :pump]) {
    if rng.chance(0.7) {
      state: Text = if item.part is :valve and rng.chance(0.1) {
        "unknown"
      } else {
        random_move(item, edit rng).1
      }

      @states[item.name()] = state
      lines.push("initially {state} {item.name()}\n")
    } else if item.part is :valve and others is some(state) {
      @states[item.name()] = state
    }
  }

  rng.shuffle(edit lines)
  lines.join("")
}

// Returns the step, and the states between its two moves. Chance alone would seldom give a switch
// that connects tanks only then.
fn Model.switch_one(edit self, edit rng: random.Rng) -> (Text, Map<Text, Text>)? {
  valves = @sheet.all_of([:valve])
  var pairs =
    valves.flat_map(first => valves.filter(other => other != first).map(second => (first, second)))
  rng.shuffle(edit pairs)
  reaches = @reaches_with([])
  (from, to) = pairs.first_items(20).first_where(((first, second)) => {
    if @state(first) == "closed" or @state(second) == "open" { return false }
    gained = @reaches_with([(second, "open")]).difference(reaches)
    not gained.is_empty()
      and not @reaches_with([(second, "open"), (first, "closed")]).has_all(gained)
  }) else try pairs.first()

  @states[to.name()] = "open"
  partway = @states
  @states[from.name()] = "closed"
  ("switch {from.name()} to {to.name()}", partway)
}

// Which tanks might reach which, if some valves stood otherwise.
fn Model.reaches_with(self, changes: [(Item, Text)]) -> Set<(Text, Text)> {
  var model = copy self, reaches = Set<(Text, Text)>()
  for (valve, state) in changes { model.states[valve.name()] = state }
  tanks = @sheet.all_of([:tank])
  for from in tanks {
    ends = model.trails_from_tank(from, is_unknown_open: true).map(trail => trail.end())
    for to in tanks {
      if @sections_at(to).any(section => ends.has(section)) {
        reaches.add((from.name(), to.name()))
      }
    }
  }

  reaches
}

// Returns the step, if there's one to take.
fn Model.begin_or_end(edit self, edit rng: random.Rng) -> Text? {
  if @transfers.is_empty() or rng.chance(0.5) { return "begin {try @begin_one(edit rng)}" }
  edit transfer = @transfers[rng.below(@transfers.size)]
  if transfer.has_ended { return none }
  transfer.has_ended = true
  "end {transfer.tanks()}"
}

// Returns the transfer's name. Chance alone would seldom give a repeat, or one that's lined up.
fn Model.begin_one(edit self, edit rng: random.Rng) -> Text? {
  var choices = List<Transfer>()
  if rng.chance(0.5) {
    choices = @transfers.map(past => Transfer { ..past, has_ended: false })
  }

  (pairs, pumps) = (@tank_pairs(), @sheet.all_of([:pump]))
  for _ in 0..3 {
    (from, to) = try rng.choice(pairs)
    arrow: Text = if rng.chance(0.3) { "<->" } else { "->" }
    pump: Item? = if rng.chance(0.5) { rng.choice(pumps) } else { none }
    choices.push(Transfer { from, to, arrow, pump })
  }

  choices.retain(
    new => @transfers.all(past => past.has_ended or past.from != new.from or past.to != new.to)
  )
  chosen = choices.first_where(new => @lines_up(new)) else try choices.first()
  @transfers.push(chosen)
  chosen.name()
}

fn random_move(item: Item, edit rng: random.Rng) -> (Text, Text) {
  match (item.part, rng.chance(0.5)) {
    (:pump, true) => ("start", "running")
    (:pump, false) => ("stop", "stopped")
    (_, true) => ("open", "open")
    (_, false) => ("close", "closed")
  }
}

pub fn Model.tank_pairs(self) -> List<(Item, Item)> {
  tanks = @sheet.all_of([:tank])
  tanks.flat_map(from => tanks.filter(to => to != from).map(to => (from, to)))
}

pub fn Model.state(self, item: Item) -> Text {
  @states.get(item.name()) else if item.part is :pump { "stopped" } else { "unknown" }
}

pub fn Model.allows(self, from: Item, to: Item) -> Bool {
  @allowed.has((from.name(), to.name())) or @transfers.any(transfer => {
    ends = (transfer.from, transfer.to)
    not transfer.has_ended
      and (ends == (from, to) or (transfer.arrow == "<->" and ends == (to, from)))
  })
}

pub fn Model.lines_up(self, transfer: Transfer) -> Bool {
  if transfer.has_ended { return false }
  (source, destination) = (@sections_at(transfer.from), @sections_at(transfer.to))
  pump = transfer.pump else return @has_sure_way(source, destination)
  @state(pump) == "running"
    and @has_sure_way(source, [@sections[Arm { cell: pump.middle(), way: pump.way.back() }]])
    and @has_sure_way([@sections[Arm { cell: pump.middle(), way: pump.way }]], destination)
}

fn Model.has_sure_way(self, starts: [Int], ends: [Int]) -> Bool {
  @shortest_trails(starts, pass => @hold(pass) is none).any(trail => ends.has(trail.end()))
}

// The sections that meet a tank.
pub fn Model.sections_at(self, tank: Item) -> List<Int> {
  tank.cells.flat_map(cell => Way.all.filter_map(way => @sections.get(Arm { cell, way })))
}

pub fn Model.passes(self) -> List<Pass> {
  @sheet.all_of([:valve, :one_way, :pump])
    .flat_map(fitting => [fitting.way, fitting.way.back()].map(way => {
      cell = fitting.middle()
      (from, to) = (@sections[Arm { cell, way: way.back() }], @sections[Arm { cell, way }])
      Pass { fitting, is_forward: way == fitting.way, from, to }
    }))
}

pub fn Model.trails_from_tank(self, tank: Item, is_unknown_open: Bool) -> List<Trail> {
  @shortest_trails(@sections_at(tank), pass => match pass.fitting.part {
    :valve =>
      @state(pass.fitting) == "open" or (is_unknown_open and @state(pass.fitting) == "unknown")
    :one_way => pass.is_forward
    else => true
  })
}

pub fn Model.trails_from_pump(self, pump: Item) -> List<Trail> {
  @shortest_trails(
    [@sections[Arm { cell: pump.middle(), way: pump.way }]],
    pass => @hold(pass) is none,
  )
}

// The sections that a pump can draw from.
pub fn Model.suction_of(self, pump: Item) -> Set<Int> {
  passes = @passes().filter(pass => @hold(pass) is none or @hold(pass) == "stopped")
  var drawn = Set.of([@sections[Arm { cell: pump.middle(), way: pump.way.back() }]])
  while passes.first_where(pass => drawn.has(pass.to) and not drawn.has(pass.from)) is some(next) {
    drawn.add(next.from)
  }

  drawn
}

// Why a pump can't count on a pass, if it can't.
pub fn Model.hold(self, pass: Pass) -> Text? {
  state = @state(pass.fitting)
  match pass.fitting.part {
    :valve if state == "unknown" => "position unknown"
    :one_way | :pump if not pass.is_forward => "facing the other way"
    _ if state == "closed" or state == "stopped" => state
    else => none
  }
}

// For each section that's reached, all the trails to it that have the fewest fittings.
fn Model.shortest_trails(self, starts: [Int], can_pass: fn(Pass) -> Bool) -> List<Trail> {
  passes = @passes().filter(can_pass)
  var all = List<Trail>(), newest = starts.map(start => Trail { sections: [start] })
  while not newest.is_empty() {
    all.extend(newest)
    newest = newest.flat_map(trail => {
      onward =
        passes.filter(pass => pass.from == trail.end() and all.all(seen => seen.end() != pass.to))
      onward.map(pass => Trail {
        sections: trail.sections + [pass.to],
        passes: trail.passes + [pass],
      })
    })
  }

  all
}
