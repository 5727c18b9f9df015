// The harm that must never come to a planner, as claims about the checks that a review is made of.
import ./checks { Check, judge_transfers }
import ./flow { Hop, Search }
import ./lineup { Changeover, Lineup }
import ./network { Network }
import ./plan { Plan, Transfer }
import ./routes { has_route, is_route }
import ./switches { judge_transients }
import ./transfers { has_sure_way }

// Whether the plant could really be in the state `actual`, when the plan says `planned`. The valves
// of unknown position may stand any way at all, and any pump may be running.
spec fn could_be(actual: Lineup, planned: Lineup) -> Bool {
  every valve, position in planned.positions {
    position is :unknown or actual.positions.get(valve) == position
  }
}

// However the unknown valves really stand, a step that's passed lets no tank into one that it
// isn't allowed into, by an `allow` or a transfer that's under way.
pub proof fn a_passed_step_mixes_no_tanks(
  network: Network,
  plan: Plan,
  check: Check,
  actual: Lineup,
  from: Size,
  to: Size,
  route: List<Hop>,
) {
  require check.is_right(network, plan), could_be(actual, check.lineup)
  require from < network.tanks.size, to < network.tanks.size, from != to
  require is_route(network, actual, :known, from, to, route)
  claim plan.allows(check.lineup, from, to) or check.has_problem()

  // The real route is a possible one, so the check has listed it.
  prove is_route(network, check.lineup, :possible, from, to, route)
}

// Nor does a switch mix tanks between its two moves, if it and the step before it are passed.
pub proof fn a_passed_switch_mixes_no_tanks(
  network: Network,
  plan: Plan,
  earlier: Check,
  valves: Changeover,
  later: Check,
  actual: Lineup,
  partway: Lineup,
  from: Size,
  to: Size,
  route: List<Hop>,
) {
  require earlier.is_right(network, plan), later.is_right(network, plan)
  require later.lineup.follows(earlier.lineup, :switch(valves))
  require judge_transients(
    later.transients,
    network,
    plan,
    earlier.lineup,
    :switch(valves),
    later.lineup,
  )
  require could_be(actual, earlier.lineup), partway.follows(actual, :move(:open, valves.to))
  require from < network.tanks.size, to < network.tanks.size, from != to
  require is_route(network, partway, :known, from, to, route)
  claim plan.allows(later.lineup, from, to) or earlier.has_problem() or later.has_problem()

  prove every planned: Lineup {
    if planned.follows(earlier.lineup, :move(:open, valves.to)) {
      is_route(network, planned, :possible, from, to, route)
        and plan.allows(planned, from, to) == plan.allows(later.lineup, from, to)
    }
  }

  prove plan.allows(earlier.lineup, from, to) == plan.allows(later.lineup, from, to)
  prove if has_route(network, earlier.lineup, :possible, from, to) {
    plan.allows(earlier.lineup, from, to) or earlier.has_problem()
  }

  prove if has_route(network, later.lineup, :possible, from, to) {
    plan.allows(later.lineup, from, to) or later.has_problem()
  }
}

// Any outlet or inlet that a pump has once a switch is done, it also has between the two moves.
pub proof fn a_switch_hides_no_blocked_pump(
  network: Network,
  earlier: Lineup,
  valves: Changeover,
  partway: Lineup,
  later: Lineup,
) {
  require partway.follows(earlier, :move(:open, valves.to)), later.follows(earlier, :switch(valves))
  claim every search: Search, from: Size, to: Size {
    if has_route(network, later, search, from, to) { has_route(network, partway, search, from, to) }
  }
}

// A connection is played down as "might" just when its route has a valve of unknown position.
pub proof fn a_doubt_needs_an_unknown_valve(network: Network, plan: Plan, check: Check, at: Size) {
  require check.is_right(network, plan), at < check.connections.size

  spec found = check.connections[at]
  claim found.is_certain == not any hop in found.route {
    network.links[hop.link].kind is :fitting(:valve) and check.lineup.position(hop.link) is :unknown
  }
}

// However the unknown valves really stand, each pump that's running in a step that's passed has
// an open way to a tank.
pub proof fn a_passed_step_blocks_no_pump(
  network: Network,
  plan: Plan,
  check: Check,
  actual: Lineup,
  pump: Size,
) {
  require check.is_right(network, plan), could_be(actual, check.lineup)
  require pump < network.links.size, check.lineup.running.has(pump)
  claim check.has_problem() or any outlet in check.outlets {
    outlet.tank < network.tanks.size
      and is_route(network, actual, :known, network.links[pump].outlet, outlet.tank, outlet.route)
  }
}

// However the unknown valves really stand, some tank can feed each pump that's running in a step
// that's passed.
pub proof fn a_passed_step_starves_no_pump(
  network: Network,
  plan: Plan,
  check: Check,
  actual: Lineup,
  pump: Size,
) {
  require check.is_right(network, plan), could_be(actual, check.lineup)
  require pump < network.links.size, check.lineup.running.has(pump)
  claim check.has_problem() or any tank in 0..network.tanks.size {
    has_route(network, actual, :known, tank, network.links[pump].inlet)
  }

  sure_ways_are_open(network, check.lineup, actual, :supply)
}

// Whether liquid can get from a transfer's source to its destination, by any pump that it names.
spec fn is_open(transfer: Transfer, network: Network, actual: Lineup) -> Bool {
  (from, to) = (transfer.course.from, transfer.course.to)
  pump = transfer.pump else return has_route(network, actual, :known, from, to)
  network.links.get(pump) is some(link)
    and has_route(network, actual, :known, from, link.inlet)
    and has_route(network, actual, :known, link.outlet, to)
}

// In a plan that's passed, each transfer has a step at which it's under way and its line is open,
// however the unknown valves really stand.
pub proof fn a_passed_plan_carries_out_its_transfers(
  network: Network,
  plan: Plan,
  checks: List<Check>,
  id: Size,
) {
  require checks.size == plan.steps.size + 1,
    every check in checks { check.is_right(network, plan) }
  require judge_transfers(checks, plan, plan.transfers.size), id < plan.transfers.size
  claim any check in checks {
    check.has_problem()
      or (check.lineup.under_way.has(id) and every actual: Lineup {
        if could_be(actual, check.lineup) { is_open(plan.transfers[id], network, actual) }
      })
  }

  prove checks[plan.end_of(id)].never_lined_up.has(id)
    or any check in checks { check.lined_up.has(id) }
  prove every planned: Lineup, actual: Lineup {
    if could_be(actual, planned) and has_sure_way(plan.transfers[id], network, planned) {
      is_open(plan.transfers[id], network, actual)
    }
  }
}

// A way that's counted on is open however the unknown valves really stand.
proof fn sure_ways_are_open(network: Network, planned: Lineup, actual: Lineup, search: Search) {
  require could_be(actual, planned), search is not :possible
  claim every from: Size, to: Size, route: List<Hop> {
    if is_route(network, planned, search, from, to, route) {
      is_route(network, actual, :known, from, to, route)
    }
  }
}

// No route has a closed valve in it, or enters a one-way valve by its outlet.
pub proof fn no_route_is_impossible(
  network: Network,
  lineup: Lineup,
  search: Search,
  from: Size,
  to: Size,
  route: List<Hop>,
) {
  require is_route(network, lineup, search, from, to, route)
  claim every hop in route {
    link = network.links[hop.link]
    not (link.kind is :fitting(:valve) and lineup.position(hop.link) is :closed)
      and not (link.kind is :fitting(:one_way) and hop.from != link.inlet)
  }
}
