// Checks each lineup that a plan passes through, for connected tanks, for pumps with no outlet or
// no inlet, and for the transfers that it lines up.
import ./connections { Connection, are_connections, find_connections, is_reach_of }
import ./flow { Hop, Obstacle, Search, Spread, hop_from, obstacle, spread_from }
import ./lineup { Changeover, Lineup, Step }
import ./network { Link, Network }
import ./plan { Plan }
import ./pumps { BlockedPump, Outlet, PumpChecker, are_blocked_pumps, are_outlets }
import ./routes {
  has_route, is_passable, is_route, known_routes_are_possible, opening_keeps_routes,
  reversing_turns_routes,
}

// The unintended connections that arise only partway through a switch, and how things stand then.
pub data Transients { lineup: Lineup, connections: List<Connection> }
  where not connections.is_empty()

pub data Check {
  lineup: Lineup,
  connections: List<Connection>,
  outlets: List<Outlet>,
  blocked_pumps: List<BlockedPump>,
  reached: Set<Size>,               // The nodes that liquid from any tank could get to.
  lined_up: Set<Size>,              // The transfers that are under way and lined up.
  never_lined_up: List<Size> = [],  // The transfers that finish here, and never were.
  transients: Transients? = none,
}

pub fn Check.has_problem(self) -> Bool {
  @connections.any(connection => not connection.is_allowed)
    or not @blocked_pumps.is_empty()
    or not @never_lined_up.is_empty()
    or @transients is not none
}

// Whether a transfer is under way and lined up.
spec fn lines_up(network: Network, plan: Plan, lineup: Lineup, id: Size) -> Bool {
  transfer = plan.transfers.get(id) else return false
  lineup.under_way.has(id) and transfer.has_sure_way(network, lineup)
}

// Whether, of the first `transfer_count` transfers, each that no check has lined up is a problem
// where it ends, and no other is.
pub spec fn judge_transfers(checks: [Check], plan: Plan, transfer_count: Int) -> Bool {
  every number, check in checks {
    every id: Size {
      check.never_lined_up.has(id)
        == (id < transfer_count
          and number == plan.end_of(id)
          and every each in checks { not each.lined_up.has(id) })
    }
  }
}

// Whether a check lists all that's true of its lineup, and nothing that isn't.
pub spec fn Check.is_right(self, network: Network, plan: Plan) -> Bool {
  are_connections(@connections, network, plan, @lineup)
    and is_reach_of(@reached, network, @lineup, network.tanks.size)
    and are_outlets(@outlets, network, @lineup)
    and are_blocked_pumps(@blocked_pumps, network, @lineup)
    and every id: Size { @lined_up.has(id) == lines_up(network, plan, @lineup, id) }
}

// Whether a step has just the transients that it should. Only a switch has any.
pub spec fn judge_transients(
  transients: Transients?,
  network: Network,
  plan: Plan,
  earlier: Lineup,
  step: Step,
  later: Lineup,
) -> Bool {
  :switch(valves) = step else return transients is none
  any partway: Lineup {
    partway.follows(earlier, :move(:open, valves.to))
      and are_transients(transients, network, plan, Stages { earlier, partway, later })
  }
}

// How things stand before a switch, between its two moves, and after it.
data Stages { earlier: Lineup, partway: Lineup, later: Lineup }

spec fn are_transients(
  transients: Transients?,
  network: Network,
  plan: Plan,
  stages: Stages,
) -> Bool {
  (if transients is some(listed) {
    identical(listed.lineup, stages.partway) and every found in listed.connections {
      found.is_real(network, plan, stages.partway)
        and is_transient(network, plan, stages, found.from, found.to)
    }
  })
    and every from in 0..network.tanks.size, to in 0..network.tanks.size {
      if is_transient(network, plan, stages, from, to) {
        transients is some(listed)
          and any found in listed.connections { found.from == from and found.to == to }
      }
    }
}

// Whether an unintended connection is possible only partway, or is certain only then.
spec fn is_transient(network: Network, plan: Plan, stages: Stages, from: Size, to: Size) -> Bool {
  from != to
    and not plan.allows(stages.partway, from, to)
    and (is_only_partway(network, stages, :possible, from, to)
      or is_only_partway(network, stages, :known, from, to))
}

spec fn is_only_partway(
  network: Network,
  stages: Stages,
  search: Search,
  from: Size,
  to: Size,
) -> Bool {
  has_route(network, stages.partway, search, from, to)
    and not has_route(network, stages.earlier, search, from, to)
    and not has_route(network, stages.later, search, from, to)
}

// Returns a check of the starting positions, and then one for each step.
pub fn check_plan(network: Network, plan: Plan) -> List<Check> {
  claim result.size == plan.steps.size + 1
  claim identical(result[0].lineup, plan.start)
  claim every at, step in plan.steps { result[at + 1].lineup.follows(result[at].lineup, step) }
  claim every check in result { check.is_right(network, plan) }
  claim judge_transfers(result, plan, plan.transfers.size)
  claim every at, step in plan.steps {
    judge_transients(
      result[at + 1].transients,
      network,
      plan,
      result[at].lineup,
      step,
      result[at + 1].lineup,
    )
  }

  pumps = PumpChecker(network)
  var lineup = plan.start
  var checks: List<Check> = [check_lineup(network, pumps, plan, lineup)]
  for done, step in plan.steps {
    invariant checks.size == done + 1
    invariant identical(checks[0].lineup, plan.start) and identical(checks[done].lineup, lineup)

    lineup = lineup.after(step)
    var check = check_lineup(network, pumps, plan, lineup)
    if step is :switch(valves) {
      check.transients = find_transients(network, pumps, plan, checks[done], valves, check)
    }

    checks.push(check)
  }

  note_never_lined_up(edit checks, plan)
  checks
}

// A switch opens one valve before it closes the other, which may connect tanks that are apart both
// before and after it. It can't shut in a pump that's free afterward, so only connections matter.
fn find_transients(
  network: Network,
  pumps: PumpChecker,
  plan: Plan,
  earlier: Check,
  valves: Changeover,
  later: Check,
) -> Transients? {
  proved require identical(pumps.network, network)
  proved require earlier.is_right(network, plan) and later.is_right(network, plan)
  proved require later.lineup.follows(earlier.lineup, :switch(valves))
  claim judge_transients(result, network, plan, earlier.lineup, :switch(valves), later.lineup)

  partway = check_lineup(network, pumps, plan, earlier.lineup.after(:move(:open, valves.to)))
  connections = unlisted_problems(partway.connections, earlier.connections, later.connections)

  spec stages = Stages { earlier: earlier.lineup, partway: partway.lineup, later: later.lineup }
  prove every found in partway.connections {
    is_transient(network, plan, stages, found.from, found.to)
      == (not found.is_allowed
        and not lists(earlier.connections, found)
        and not lists(later.connections, found))
  } by {
    listed_if_as_open(network, plan, earlier, partway.lineup, found)
    listed_if_as_open(network, plan, later, partway.lineup, found)
  }

  proof known_routes_are_possible(network, partway.lineup)
  prove every from in 0..network.tanks.size, to in 0..network.tanks.size {
    if is_transient(network, plan, stages, from, to) {
      any found in partway.connections { found.from == from and found.to == to }
    }
  }

  transients: Transients? = if connections.is_empty() {
    none
  } else {
    Transients { lineup: partway.lineup, connections }
  }

  prove are_transients(transients, network, plan, stages)
  transients
}

// Whether one of these says what `found` does, whatever its route.
spec fn lists(connections: [Connection], found: Connection) -> Bool {
  any other in connections {
    other.from == found.from and other.to == found.to and other.is_certain == found.is_certain
  }
}

// A connection that's found with more valves open is listed by a check just when that has a route
// that's as sure.
proof fn listed_if_as_open(
  network: Network,
  plan: Plan,
  check: Check,
  opened: Lineup,
  found: Connection,
) {
  require check.is_right(network, plan), opened.is_as_open_as(check.lineup)
  require found.is_real(network, plan, opened)
  claim lists(check.connections, found) == has_route(
    network,
    check.lineup,
    if found.is_certain { :known } else { :possible },
    found.from,
    found.to,
  )

  opening_keeps_routes(network, check.lineup, opened)
  known_routes_are_possible(network, check.lineup)
  prove if has_route(network, check.lineup, :possible, found.from, found.to) {
    any other in check.connections { other.from == found.from and other.to == found.to }
  }
}

fn unlisted_problems(
  partway: [Connection],
  earlier: [Connection],
  later: [Connection],
) -> List<Connection> {
  claim every found: Connection {
    result.has(found)
      == (partway.has(found)
        and not found.is_allowed
        and not lists(earlier, found)
        and not lists(later, found))
  }

  var listed = Set.of(earlier.map(gist))
  listed.extend(later.map(gist))
  partway.filter(found => not found.is_allowed and not listed.has(gist(found)))
}

// What a connection tells the planner, whatever its route.
fn gist(found: Connection) -> (Size, Size, Bool) { (found.from, found.to, found.is_certain) }

// A transfer that no check has lined up is a problem at its `end`, or else at the last check.
fn note_never_lined_up(edit checks: [Check], plan: Plan) {
  proved require every check in checks { check.never_lined_up.is_empty() }
  claim every at, check in checks {
    identical(check, Check { ..(old checks)[at], never_lined_up: check.never_lined_up })
  }

  claim judge_transfers(checks, plan, plan.transfers.size)

  var lined_up = Set<Size>()
  for done, check in checks {
    invariant every id: Size {
      lined_up.has(id) == any at in 0..done { checks[at].lined_up.has(id) }
    }

    lined_up.add_all(check.lined_up)
  }

  for transfer, end in plan.transfer_ends() {
    invariant judge_transfers(checks, plan, transfer)

    if not lined_up.has(transfer) { checks[end].never_lined_up.push(transfer) }
  }
}

fn check_lineup(network: Network, pumps: PumpChecker, plan: Plan, lineup: Lineup) -> Check {
  proved require identical(pumps.network, network)
  claim identical(result.lineup, lineup)
  claim result.is_right(network, plan) and result.never_lined_up.is_empty()
  claim result.transients is none

  (connections, reached) = find_connections(network, plan, lineup)
  (outlets, blocked_pumps) = pumps.check(lineup)
  lined_up = find_lined_up(network, plan, lineup)
  Check { lineup, connections, outlets, blocked_pumps, reached, lined_up }
}

fn find_lined_up(network: Network, plan: Plan, lineup: Lineup) -> Set<Size> {
  claim every id: Size { result.has(id) == lines_up(network, plan, lineup, id) }

  var lined_up = Set<Size>()
  for id in lineup.under_way {
    invariant every each: Size {
      lined_up.has(each) == (not _rest.has(each) and lines_up(network, plan, lineup, each))
    }

    if plan.transfers[id].is_lined_up(network, lineup) { lined_up.add(id) }
  }

  lined_up
}
