// Writes out the whole review that the model expects. It uses none of the program's code.
//
// The rules leave open which of the shortest paths is shown, and the order of what holds in a pump.
// What the program printed settles those two things, and nothing else.
import ./model { Model, Trail }
import ./planner { Trial }
import ./sheets { Arm, Cell, Item }

pub data Review { text: Text, has_problem: Bool }

pub fn expected_review(trial: Trial, printed: Str) -> Review {
  printed_steps = printed.split_text("\nST").list()
  fates = fates_of(trial)
  var body = "", problems = Map<Text, List<Int>>()
  for number, model in trial.models {
    var page = Page {
      model,
      printed: (printed_steps.get(number + 1) else "").lines().map(line => "{line}"),
    }

    page.note_connections()
    if page.problems.is_empty() and page.notes.is_empty() {
      page.notes.push("  No tanks are connected.")
    }

    step = trial.steps.get(number - 1)
    if step is some(:switch(_, to)) { page.note_switch(trial.models[number - 1], to) }

    running = model.sheet.all_of([:pump]).filter(pump => model.state(pump) == "running")
    for pump in running { page.note_outlet(pump) }
    for pump in running { page.note_inlet(pump) }
    for fate in fates {
      if fate.end != number or not fate.lined_up.is_empty() { continue }
      headline = "{fate.name} was never lined up"
      page.problems[headline] = "  PROBLEM  {headline}"
    }

    unknown = model.sheet.all_of([:valve]).filter(valve => model.state(valve) == "unknown")
    if not unknown.is_empty() {
      page.notes.push("  Position unknown: {unknown.map(valve => valve.name()).join(", ")}")
    }

    heading = step.map(taken => "STEP {number}: {taken.line()}") else "START"
    body += "\n{heading}\n\n{page.picture()}\n{(page.problems.values() + page.notes).join("\n")}\n"
    for headline, _ in page.problems { problems.get_or_insert(headline, []).push(number) }
  }

  Review {
    text: summary(trial, fates, problems) + key + body,
    has_problem: not problems.is_empty(),
  }
}

// What became of a transfer: the steps at which it was lined up, and the one at which it's judged.
data Fate { name: Text, lined_up: List<Int>, end: Int }

fn fates_of(trial: Trial) -> List<Fate> {
  numbers = List.filled_by(trial.models.size, number => number)
  last = trial.models.size - 1
  transfers = trial.models[last].transfers
  List.filled_by(transfers.size, id => Fate {
    name: transfers[id].name(),
    lined_up: numbers.filter(number => {
      model = trial.models[number]
      model.transfers.get(id) is some(transfer) and model.lines_up(transfer)
    }),
    end: trial.models.find_where(model => model.transfers.get(id)?.has_ended == true) else last,
  })
}

const key = """

  Pipes:  ### part of a problem   ═══ open to a tank   --- shut off
  Valves: O open   X closed   ? position unknown

  """

fn summary(trial: Trial, fates: [Fate], problems: Map<Text, List<Int>>) -> Text {
  start = trial.models[0]
  counts = ["tank", "valve", "pump"].map(noun => {
    start.sheet.items.count(item => item.part.name == noun).with_noun(noun, "{noun}s")
  })

  allowed = start.allowed.map(((from, to)) => "{from} -> {to}").join(", ")
  var text =
    "DESK REVIEW of {trial.steps.size.with_noun("step", "steps")}, on {counts.join(", ")}\n"
  text += "Allowed: {if allowed.is_empty() { "no connections" } else { allowed }}\n"
  for fate in fates {
    text += "Transfer: {fate.name}, "
    text += if fate.lined_up.is_empty() {
      "never lined up\n"
    } else {
      "lined up at {spans_of(fate.lined_up)}\n"
    }
  }

  text += "\n"
  if problems.is_empty() { return text + "No problems found.\n" }

  text += "{problems.size.with_noun("PROBLEM", "PROBLEMS")} FOUND\n"
  for headline, steps in problems { text += "  {headline}: {spans_of(steps)}\n" }
  text
}

fn spans_of(steps: [Int]) -> Text {
  firsts = steps.filter(step => step <= 1 or not steps.has(step - 1))
  spans = firsts.map(first => {
    last = steps.first_where(step => step >= first and not steps.has(step + 1)) else first
    if first == 0 {
      "start"
    } else if last == first {
      "step {first}"
    } else {
      "steps {first}-{last}"
    }
  })

  spans.join(", ")
}

// One step of the review.
type Page {
  model: Model,
  printed: List<Text>,
  problems: Map<Text, Text> = Map(),  // The line for each headline.
  notes: List<Text> = [],
  marked: Set<Int> = Set(),  // The sections that are part of a problem.
}

// Puts first the problems that an `open` alone would have had, and that neither step has.
fn Page.note_switch(edit self, earlier: Model, opened: Item) {
  var previous = Page { model: earlier, printed: [] }
  previous.note_connections()
  var partway = Page {
    model: earlier.after(:move(:open, opened)),
    printed: @printed.filter_map(line => "{try line.strip_suffix(" during the switch")}"),
  }

  partway.note_connections()

  var problems = Map<Text, Text>()
  for headline, line in partway.problems {
    if previous.problems.has(headline) or @problems.has(headline) { continue }
    problems[headline] = "{line} during the switch"
  }

  for headline, line in @problems { problems[headline] = line }
  @problems = problems
}

fn Page.note_connections(edit self) {
  for (from, to) in @model.tank_pairs() { @note_connection(from, to) }
}

fn Page.note_connection(edit self, from: Item, to: Item) {
  for verb in ["can", "might"] {
    trails = @nearest(@model.trails_from_tank(from, is_unknown_open: verb == "might"), [to])
    if trails.is_empty() { continue }

    is_allowed = @model.allows(from, to)
    headline = "{from.name()} {verb} reach {to.name()}"
    opening = "  {if is_allowed { "allowed" } else { "PROBLEM" }}  {headline} "
    line = @one_of(trails.map(trail => opening + @describe(trail)))
    if is_allowed { return @notes.push(line) }

    @problems[headline] = line
    named = trails.filter(trail => opening + @describe(trail) == line)
    shown = named.filter(trail => @is_printed_as_problem(trail))
    @marked.extend(
      if shown.is_empty() { named[0].sections } else { shown.flat_map(trail => trail.sections) }
    )
    return
  }
}

fn Page.note_outlet(edit self, pump: Item) {
  tanks = @model.sheet.all_of([:tank])
  trails = @model.trails_from_pump(pump)
  outlets = @nearest(trails, tanks).flat_map(trail => {
    met = tanks.filter(tank => @model.sections_at(tank).has(trail.end()))
    met.map(tank => "  running  {pump.name()} has an outlet to {tank.name()} {@describe(trail)}")
  })

  if not outlets.is_empty() { return @notes.push(@one_of(outlets)) }

  filled = trails.map(trail => trail.end())
  holders = @model.passes().filter_map(pass => {
    if pass.fitting == pump or not filled.has(pass.from) or filled.has(pass.to) { return none }
    "{pass.fitting.name()} ({try @model.hold(pass)})"
  })

  headline = "{pump.name()} is running with no open outlet"
  @problems[headline] = if holders.is_empty() {
    "  PROBLEM  {headline}: its pipes lead to no tank"
  } else {
    @in_any_order("  PROBLEM  {headline}: held in by ", holders)
  }

  @marked.extend(filled)
}

fn Page.note_inlet(edit self, pump: Item) {
  drawn = @model.suction_of(pump)
  at_tanks = @model.sheet.all_of([:tank]).flat_map(tank => @model.sections_at(tank))
  if at_tanks.any(section => drawn.has(section)) { return }

  bounds = @model.passes().filter_map(pass => {
    if pass.fitting == pump or drawn.has(pass.from) or not drawn.has(pass.to) { return none }
    "{pass.fitting.name()} ({try @model.hold(pass)})"
  })

  headline = "{pump.name()} is running with no open inlet"
  @problems[headline] = if bounds.is_empty() {
    "  PROBLEM  {headline}: its pipes come from no tank"
  } else {
    "  PROBLEM  {headline}: cut off by {bounds.join(", ")}"
  }

  @marked.add_all(drawn)
}

// Of the trails that end at one of the tanks, those that have the fewest fittings.
fn Page.nearest(self, trails: [Trail], tanks: [Item]) -> List<Trail> {
  ends = tanks.flat_map(tank => @model.sections_at(tank))
  arriving = trails.filter(trail => ends.has(trail.end()))
  arriving.filter(trail => arriving.all(other => trail.passes.size <= other.passes.size))
}

fn Page.describe(self, trail: Trail) -> Text {
  names = trail.passes.filter_map(pass => {
    tag = try pass.fitting.tag
    if pass.fitting.part is :pump and not pass.is_forward { return "{tag} (backward)" }
    is_unknown = pass.fitting.part is :valve and @model.state(pass.fitting) == "unknown"
    if is_unknown { "{tag} (position unknown)" } else { "{tag}" }
  })

  if names.is_empty() { "with no valve to close" } else { "through {names.join(", ")}" }
}

fn Page.one_of(self, lines: [Text]) -> Text {
  lines.first_where(line => @printed.has(line)) else lines[0]
}

fn Page.in_any_order(self, opening: Str, parts: [Text]) -> Text {
  found = @printed.first_where(line => {
    line.strip_prefix(opening) is some(rest)
      and rest.split_text(", ").map(part => "{part}").sorted() == parts.sorted()
  })

  found else "{opening}{parts.join(", ")}"
}

fn Page.is_printed_as_problem(self, trail: Trail) -> Bool {
  @model.sheet.arms.all(arm => {
    section = @section_shown(arm.cell) else return true
    if not trail.sections.has(section) or @is_crossing(arm.cell) { return true }
    @printed.get(arm.cell.row + 2) is some(line)
      and line.char_list().get(arm.cell.column + 4) == '#'
  })
}

fn Page.is_crossing(self, cell: Cell) -> Bool {
  @model.sheet.at(cell) != '+' and @model.sheet.ways_from(cell).size == 4
}

// The section that a pipe's character stands for. At a crossing, that's the one on top.
fn Page.section_shown(self, cell: Cell) -> Int? {
  typed = try @model.sheet.at(cell)
  ways = @model.sheet.ways_from(cell)
  @model.sections[Arm { cell, way: try ways.first_where(way => typed == '+' or typed == way.pipe) }]
}

// An index is the sum of 1 for an arm that goes up, 2 for right, 4 for down and 8 for left.
const double_lines = "...╚.║╔╠.╝═╩╗╣╦╬"

fn Page.picture(self) -> Text {
  sheet = @model.sheet
  trails =
    sheet.all_of([:tank]).flat_map(tank => @model.trails_from_tank(tank, is_unknown_open: true))
  var paper = sheet.paper.map(line => line.map(typed => Char(typed)))
  for arm in sheet.arms {
    cell = arm.cell
    section = @section_shown(cell) else continue
    if @marked.has(section) and not @is_crossing(cell) {
      paper[cell.row][cell.column] = '#'
    } else if trails.any(trail => trail.end() == section) {
      ways =
        sheet.ways_from(cell).filter(way => sheet.at(cell) == '+' or sheet.at(cell) == way.pipe)
      paper[cell.row][cell.column] = double_lines.char_list()[ways.sum(way => 1 << Int(way))]
    }
  }

  for valve in sheet.all_of([:valve]) {
    paper[valve.middle().row][valve.middle().column] = match @model.state(valve) {
      "open" => 'O'
      "closed" => 'X'
      else => '?'
    }
  }

  paper.map(line => "    {line.map(shown => "{shown}").join("")}".trim_end() + "\n").join("")
}
