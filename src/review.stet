// Writes the desk review: a summary of the problems, and then what was found at each step.
import ./checks { Check, Problem }
import ./connections { Connection }
import ./flow { Hop }
import ./lineup { Lineup }
import ./network { Network }
import ./plan { Plan }
import ./pumps { BlockedPump }

pub fn summary(network: Network, plan: Plan, checks: [Check]) -> Text {
  valves = network.links.count(link => link.kind is :fitting(:valve))
  pumps = network.links.count(link => link.kind is :fitting(:pump))
  counts = [
    network.tanks.size.with_noun("tank", "tanks"),
    valves.with_noun("valve", "valves"),
    pumps.with_noun("pump", "pumps"),
  ]

  var text = "DESK REVIEW of {plan.steps.size.with_noun("step", "steps")}, on {counts.join(", ")}\n"
  allowed = plan.allowed.map(((from, to)) => "{network.tanks[from]} -> {network.tanks[to]}")
  text += "Allowed: {if allowed.is_empty() { "no connections" } else { allowed.join(", ") }}\n"
  text += "{list_transfers(network, plan, checks)}\n"

  problems = steps_by_problem(network, plan, checks)
  if problems.is_empty() { return text + "No problems found.\n" }
  text += "{problems.size.with_noun("PROBLEM", "PROBLEMS")} FOUND\n"
  for problem, steps in problems { text += "  {problem}: {describe_steps(steps)}\n" }
  text
}

fn list_transfers(network: Network, plan: Plan, checks: [Check]) -> Text {
  var steps_by_transfer = List.filled(plan.transfers.size, List<Int>())
  for step, check in checks {
    for id in check.lined_up { steps_by_transfer[id].push(step) }
  }

  var text = ""
  for id, steps in steps_by_transfer {
    when = if steps.is_empty() { "never lined up" } else { "lined up at {describe_steps(steps)}" }
    text += "Transfer: {plan.transfers[id].name(network)}, {when}\n"
  }

  text
}

// The problems are in the order in which they first appear. Step 0 is the start.
fn steps_by_problem(network: Network, plan: Plan, checks: [Check]) -> Map<Text, List<Int>> {
  claim every step: Int {
    lists_step(result, step) == (0 <= step < checks.size and checks[step].has_problem())
  }

  var problems = Map<Text, List<Int>>()
  for step, check in checks {
    for done, problem in check.problems() {
      invariant every each: Int {
        lists_step(problems, each)
          == ((0 <= each < step and checks[each].has_problem()) or (each == step and done > 0))
      }

      add_step(edit problems, problem_headline(network, plan, problem), step)
    }
  }

  problems
}

spec fn lists_step(problems: Map<Text, List<Int>>, step: Int) -> Bool {
  any headline: Text { problems.get(headline) is some(steps) and steps.has(step) }
}

fn add_step(edit problems: Map<Text, List<Int>>, headline: Text, step: Int) {
  claim every each: Int {
    lists_step(problems, each) == (each == step or lists_step(old problems, each))
  }

  problems.get_or_insert(headline, []).push(step)
}

// Puts rising step numbers as in "start, steps 1-3, step 7".
fn describe_steps(steps: [Int]) -> Text {
  var runs = List<(Int, Int)>()
  for step in steps {
    if step > 1 and runs.last() is some((first, last)) and last == step - 1 {
      runs[runs.size - 1] = (first, step)
    } else {
      runs.push((step, step))
    }
  }

  runs.map(((first, last)) => describe_run(first, last)).join(", ")
}

fn describe_run(first: Int, last: Int) -> Text {
  if first == 0 { "start" } else if first == last { "step {first}" } else { "steps {first}-{last}" }
}

pub fn heading(network: Network, plan: Plan, number: Size) -> Text {
  if number == 0 { return "START\n" }
  step = match plan.steps[number - 1].change {
    :move(action, link) => "{action} {network.links[link].name()}"
    :switch(valves) =>
      "switch {network.links[valves.from].name()} to {network.links[valves.to].name()}"
    :begin(transfer) => "begin {plan.transfers[transfer].name(network)}"
    :end(transfer) => "end {plan.transfers[transfer].course.name(network)}"
  }

  "STEP {number}: {step}\n"
}

// One line for each finding, with the problems first.
pub fn findings(network: Network, plan: Plan, check: Check) -> Text {
  var text = ""
  for problem in check.problems() {
    details = problem_details(network, check.lineup, problem)
    text += "  PROBLEM  {problem_headline(network, plan, problem)}{details}\n"
  }

  for connection in check.connections {
    if not connection.is_allowed { continue }
    route = describe_route(network, check.lineup, connection.route)
    text += "  allowed  {connection_headline(network, connection)} {route}\n"
  }

  if check.connections.is_empty() { text += "  No tanks are connected.\n" }

  for outlet in check.outlets {
    route = describe_route(network, check.lineup, outlet.route)
    pump = network.links[outlet.pump].name()
    text += "  running  {pump} has an outlet to {network.tanks[outlet.tank]} {route}\n"
  }

  var unknown = List<Text>()
  for id, link in network.links {
    if link.kind is :fitting(:valve) and check.lineup.position(id) is :unknown {
      unknown.push(link.name())
    }
  }

  if not unknown.is_empty() { text += "  Position unknown: {unknown.join(", ")}\n" }
  text
}

// What the summary calls a problem.
fn problem_headline(network: Network, plan: Plan, problem: Problem) -> Text {
  match problem {
    :transient(found, _) | :connection(found) => connection_headline(network, found)
    :blocked_pump(blocked) =>
      "{network.links[blocked.pump].name()} is running with no open {blocked.end}"
    :never_lined_up(transfer) => "{plan.transfers[transfer].name(network)} was never lined up"
  }
}

// What follows the headline, under the problem's own step.
fn problem_details(network: Network, lineup: Lineup, problem: Problem) -> Text {
  match problem {
    :transient(found, partway) =>
      " {describe_route(network, partway, found.route)} during the switch"
    :connection(found) => " {describe_route(network, lineup, found.route)}"
    :blocked_pump(blocked) => ": {describe_block(network, blocked)}"
    :never_lined_up(_) => ""
  }
}

fn connection_headline(network: Network, connection: Connection) -> Text {
  verb = if connection.is_certain { "can" } else { "might" }
  "{network.tanks[connection.from]} {verb} reach {network.tanks[connection.to]}"
}

// Names the fittings that have tags. The drawing shows the rest.
fn describe_route(network: Network, lineup: Lineup, route: [Hop]) -> Text {
  var names = List<Text>()
  for hop in route {
    link = network.links[hop.link]
    tag = link.tag else continue
    names.push(match link.kind {
      :fitting(:valve) if lineup.position(hop.link) is :unknown => "{tag} (position unknown)"
      :fitting(:pump) if not hop.is_forward(network) => "{tag} (backward)"
      else => tag
    })
  }

  if names.is_empty() { "with no valve to close" } else { "through {names.join(", ")}" }
}

fn describe_block(network: Network, blocked: BlockedPump) -> Text {
  holders = blocked.held_by.map(((link, reason)) => "{network.links[link].name()} ({reason.text})")
  match blocked.end {
    :outlet if holders.is_empty() => "its pipes lead to no tank"
    :outlet => "held in by {holders.join(", ")}"
    :inlet if holders.is_empty() => "its pipes come from no tank"
    :inlet => "cut off by {holders.join(", ")}"
  }
}

expect describe_steps([0, 1, 2, 3, 7, 9, 10]) == "start, steps 1-3, step 7, steps 9-10"
