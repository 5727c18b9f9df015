// Makes up a plan for a sheet, for tests. It asks the model which steps would be worth trying, and
// uses none of the program's code.
import random
import ./model { Model, Move, Step, Transfer }
import ./sheets { Item, Sheet }

// `plan` is its text, and `models` is the terminal at the start and then after each of its steps.
pub data Trial { plan: Text, steps: List<Step>, models: List<Model> }

// This counts open, close, start and stop. The other steps come in among them.
const moves_per_plan = 6

// `opening` is the plan's allow and initially lines, and `model` is the terminal so far.
type Planner { model: Model, opening: Text = "" }

pub fn random_trial(sheet: Sheet, edit rng: random.Rng) -> Trial {
  var planner = Planner { model: Model { sheet, sections: sheet.sections() } }
  planner.allow_some(edit rng)
  planner.start_somehow(edit rng)
  has_transfers = rng.chance(0.7)
  if has_transfers { planner.start_transferring(edit rng) }

  has_switches = rng.chance(0.6)
  var steps = List<Step>(), models: List<Model> = [planner.model]
  loop {
    step = if has_transfers and rng.chance(0.45) and planner.begin_or_end(edit rng) is some(found) {
      found
    } else if has_switches and rng.chance(0.35) and planner.some_switch(edit rng) is some(found) {
      found
    } else {
      if steps.count(taken => taken is :move(_, _)) == moves_per_plan { break }
      item = rng.choice(sheet.all_of([:valve, :pump])) else break
      Step.move(random_move(item, edit rng), item)
    }

    planner.carry_out(step)
    steps.push(step)
    models.push(planner.model)
  }

  plan = planner.opening + steps.map(step => "{step.line()}\n").join("")
  Trial { plan: [plan, plan.lower_ascii(), plan.upper_ascii()][rng.below(3)], steps, models }
}

fn Planner.carry_out(edit self, step: Step) {
  if step is :move(:stop, pump) { @ensure_state(pump) }
  @model = @model.after(step)
}

// A plan is refused if it stops a pump, or starts with a transfer by one, that has no state yet.
fn Planner.ensure_state(edit self, pump: Item) {
  if @model.states.has(pump.name()) { return }
  @model.states[pump.name()] = "stopped"
  @opening += "initially stopped {pump.name()}\n"
}

// Some plans allow everything, so that some reviews are clean.
fn Planner.allow_some(edit self, edit rng: random.Rng) {
  share = if rng.chance(0.25) { 1.0 } else { 0.3 }
  for (from, to) in @model.tank_pairs() {
    if not rng.chance(share) { continue }
    is_mutual = rng.chance(0.2)
    @model.allowed.push_unique((from.name(), to.name()))
    if is_mutual { @model.allowed.push_unique((to.name(), from.name())) }
    @opening += "allow {from.name()} {if is_mutual { "<->" } else { "->" }} {to.name()}\n"
  }
}

// Gives starting states to some of the valves and pumps, in any order.
fn Planner.start_somehow(edit self, edit rng: random.Rng) {
  others = ["open", "closed", "unknown"].get(rng.below(6))
  var lines = List<Text>()
  if others is some(state) { lines.push("initially {state} *\n") }
  for item in @model.sheet.all_of([:valve, :pump]) {
    if rng.chance(0.7) {
      is_unknown = item.part is :valve and rng.chance(0.1)
      state: Text = if is_unknown { "unknown" } else { random_move(item, edit rng).state }
      @model.states[item.name()] = state
      lines.push("initially {state} {item.name()}\n")
    } else if item.part is :valve and others is some(state) {
      @model.states[item.name()] = state
    }
  }

  rng.shuffle(edit lines)
  @opening += lines.join("")
}

fn Planner.start_transferring(edit self, edit rng: random.Rng) {
  while rng.chance(0.5) {
    transfer = @some_transfer(edit rng) else break
    @model.transfers.push(transfer)
    @opening += "initially transferring {transfer.name()}\n"
    if transfer.pump is some(pump) { @ensure_state(pump) }
  }
}

fn Planner.begin_or_end(self, edit rng: random.Rng) -> Step? {
  begun = @model.transfers
  if begun.is_empty() or rng.chance(0.5) { return :begin(try @some_transfer(edit rng)) }
  transfer = begun[rng.below(begun.size)]
  if transfer.has_ended { none } else { :end(transfer) }
}

// Chance alone would seldom give a repeat, or one that's lined up.
fn Planner.some_transfer(self, edit rng: random.Rng) -> Transfer? {
  begun = @model.transfers
  var choices = List<Transfer>()
  if rng.chance(0.5) {
    choices = begun.map(past => Transfer { ..past, has_ended: false })
  }

  (pairs, pumps) = (@model.tank_pairs(), @model.sheet.all_of([:pump]))
  for _ in 0..3 {
    (from, to) = try rng.choice(pairs)
    arrow: Text = if rng.chance(0.3) { "<->" } else { "->" }
    pump: Item? = if rng.chance(0.5) { rng.choice(pumps) } else { none }
    choices.push(Transfer { from, to, arrow, pump })
  }

  choices.retain(
    new => begun.all(past => past.has_ended or past.from != new.from or past.to != new.to)
  )
  choices.first_where(new => @model.lines_up(new)) else try choices.first()
}

// Chance alone would seldom give a switch that connects tanks only between its two moves.
fn Planner.some_switch(self, edit rng: random.Rng) -> Step? {
  valves = @model.sheet.all_of([:valve])
  var pairs =
    valves.flat_map(first => valves.filter(other => other != first).map(second => (first, second)))
  rng.shuffle(edit pairs)
  reaches = reaches_of(@model)
  (from, to) = pairs.first_items(20).first_where(((first, second)) => {
    if @model.state(first) == "closed" or @model.state(second) == "open" { return false }
    gained = reaches_of(@model.after(:move(:open, second))).difference(reaches)
    not gained.is_empty() and not reaches_of(@model.after(:switch(first, second))).has_all(gained)
  }) else try pairs.first()

  :switch(from, to)
}

// Which tanks might reach which.
fn reaches_of(model: Model) -> Set<(Text, Text)> {
  var reaches = Set<(Text, Text)>()
  tanks = model.sheet.all_of([:tank])
  for from in tanks {
    ends = model.trails_from_tank(from, is_unknown_open: true).map(trail => trail.end())
    for to in tanks {
      if model.sections_at(to).any(section => ends.has(section)) {
        reaches.add((from.name(), to.name()))
      }
    }
  }

  reaches
}

fn random_move(item: Item, edit rng: random.Rng) -> Move {
  match (item.part, rng.chance(0.5)) {
    (:pump, true) => :start
    (:pump, false) => :stop
    (_, true) => :open
    (_, false) => :close
  }
}
