// Steps through a plan, and gathers what the checks of connections, pumps, switches and transfers
// find at each step.
import ./connections { Connection, are_connections, find_connections, is_reach_of }
import ./lineup { Lineup }
import ./network { Network }
import ./plan { Plan }
import ./pumps { BlockedPump, Outlet, PumpChecker, are_blocked_pumps, are_outlets }
import ./switches { Stage, Transients, find_transients, judge_transients }
import ./transfers { find_lined_up, lines_up }

pub data Check {
  lineup: Lineup,
  connections: List<Connection>,
  outlets: List<Outlet>,
  blocked_pumps: List<BlockedPump>,
  reached: Set<Size>,               // The nodes that liquid from any tank could get to.
  lined_up: Set<Size>,              // The transfers that are under way and lined up.
  never_lined_up: List<Size> = [],  // The transfers that finish here, and never were.
  transients: Transients? = none,
}

pub fn Check.has_problem(self) -> Bool {
  @connections.any(connection => not connection.is_allowed)
    or not @blocked_pumps.is_empty()
    or not @never_lined_up.is_empty()
    or @transients is not none
}

pub type Problem =
  | transient(read Connection, partway: read Lineup)
  | connection(read Connection)
  | blocked_pump(read BlockedPump)
  | never_lined_up(transfer: Size)

// In the order in which a review lists them.
pub fn Check.problems(self) -> List<Problem> {
  claim result.is_empty() == not @has_problem()

  var problems = List<Problem>()
  if @transients is some(transients) {
    for found in transients.connections { problems.push(:transient(found, transients.lineup)) }
  }

  for found in @connections {
    if not found.is_allowed { problems.push(:connection(found)) }
  }

  for blocked in @blocked_pumps { problems.push(:blocked_pump(blocked)) }
  for transfer in @never_lined_up { problems.push(:never_lined_up(transfer)) }
  problems
}

// Whether, of the first `transfer_count` transfers, each that no check has lined up is a problem
// where it ends, and no other is.
pub spec fn judge_transfers(checks: [Check], plan: Plan, transfer_count: Int) -> Bool {
  every number, check in checks {
    every id: Size {
      check.never_lined_up.has(id)
        == (id < transfer_count
          and number == plan.end_of(id)
          and every each in checks { not each.lined_up.has(id) })
    }
  }
}

// Whether a check lists all that's true of its lineup, and nothing that isn't.
pub spec fn Check.is_right(self, network: Network, plan: Plan) -> Bool {
  are_connections(@connections, network, plan, @lineup)
    and is_reach_of(@reached, network, @lineup, network.tanks.size)
    and are_outlets(@outlets, network, @lineup)
    and are_blocked_pumps(@blocked_pumps, network, @lineup)
    and every id: Size { @lined_up.has(id) == lines_up(network, plan, @lineup, id) }
}

// Returns a check of the starting positions, and then one for each step.
pub fn check_plan(network: Network, plan: Plan) -> List<Check> {
  claim result.size == plan.steps.size + 1
  claim identical(result[0].lineup, plan.start)
  claim every at, step in plan.steps {
    result[at + 1].lineup.follows(result[at].lineup, step.change)
  }

  claim every check in result { check.is_right(network, plan) }
  claim judge_transfers(result, plan, plan.transfers.size)
  claim every at, step in plan.steps {
    judge_transients(
      result[at + 1].transients,
      network,
      plan,
      result[at].lineup,
      step.change,
      result[at + 1].lineup,
    )
  }

  pumps = PumpChecker(network)
  var lineup = plan.start
  var checks: List<Check> = [check_lineup(network, pumps, plan, lineup)]
  for done, step in plan.steps {
    invariant checks.size == done + 1
    invariant identical(checks[0].lineup, plan.start) and identical(checks[done].lineup, lineup)

    lineup = lineup.after(step.change)
    var check = check_lineup(network, pumps, plan, lineup)
    if step.change is :switch(valves) {
      check.transients = find_transients(network, plan, checks[done].stage(), valves, check.stage())
    }

    checks.push(check)
  }

  note_never_lined_up(edit checks, plan)
  checks
}

fn Check.stage(self) -> Stage { Stage { lineup: @lineup, connections: @connections } }

// A transfer that no check has lined up is a problem at its `end`, or else at the last check.
fn note_never_lined_up(edit checks: [Check], plan: Plan) {
  proved require every check in checks { check.never_lined_up.is_empty() }
  claim every at, check in checks {
    identical(check, Check { ..(old checks)[at], never_lined_up: check.never_lined_up })
  }

  claim judge_transfers(checks, plan, plan.transfers.size)

  var lined_up = Set<Size>()
  for done, check in checks {
    invariant every id: Size {
      lined_up.has(id) == any at in 0..done { checks[at].lined_up.has(id) }
    }

    lined_up.add_all(check.lined_up)
  }

  for transfer, end in plan.transfer_ends() {
    invariant judge_transfers(checks, plan, transfer)

    if not lined_up.has(transfer) { checks[end].never_lined_up.push(transfer) }
  }
}

fn check_lineup(network: Network, pumps: PumpChecker, plan: Plan, lineup: Lineup) -> Check {
  proved require identical(pumps.network, network)
  claim identical(result.lineup, lineup)
  claim result.is_right(network, plan) and result.never_lined_up.is_empty()
  claim result.transients is none

  (connections, reached) = find_connections(network, plan, lineup)
  (outlets, blocked_pumps) = pumps.check(lineup)
  lined_up = find_lined_up(network, plan, lineup)
  Check { lineup, connections, outlets, blocked_pumps, reached, lined_up }
}
