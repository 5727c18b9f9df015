// Checks each lineup that a plan passes through, for connected tanks and for pumps with no outlet.
import ./flow { Hop, Obstacle, hop_from, obstacle, spread_from }
import ./lineup { Lineup }
import ./network { Network }
import ./plan { Plan }

// Liquid could go from one tank to another by `route`. If it isn't certain, every route between
// them needs a valve of unknown position to be open.
pub data Connection { from: Size, to: Size, is_allowed: Bool, is_certain: Bool, route: List<Hop> }

// A running pump with no open outlet. `sections` is all that it pushes into.
pub data BlockedPump { pump: Size, sections: List<Size>, held_by: List<(Size, Obstacle)> }

pub data Check {
  lineup: Lineup,
  connections: List<Connection>,
  blocked_pumps: List<BlockedPump>,
  reached: Set<Size>,  // The nodes that liquid from any tank could get to.
}

pub fn Check.has_problem(self) -> Bool {
  @connections.any(connection => not connection.is_allowed) or not @blocked_pumps.is_empty()
}

// Returns a check of the starting positions, and then one for each step.
pub fn check_plan(network: Network, plan: Plan) -> List<Check> {
  var lineup = plan.start
  var checks: List<Check> = [check_lineup(network, plan.allowed, lineup)]
  for step in plan.steps {
    lineup = lineup.after(step)
    checks.push(check_lineup(network, plan.allowed, lineup))
  }

  checks
}

fn check_lineup(network: Network, allowed: Set<(Size, Size)>, lineup: Lineup) -> Check {
  var connections = List<Connection>(), reached = Set<Size>()
  for from in 0..network.tanks.size {
    possible = spread_from(network, lineup, :possible, from)
    known = spread_from(network, lineup, :known, from)
    reached.extend(possible.nodes)
    for to in possible.nodes.filter(node => node != from and network.is_tank(node)).sorted() {
      // A shorter route through a doubtful valve mustn't draw the eye from one that's surely open.
      is_certain = known.reaches(to)
      route = if is_certain { known.route_to(to) } else { possible.route_to(to) }
      connections.push(Connection {
        from,
        to,
        is_allowed: allowed.has((from, to)),
        is_certain,
        route,
      })
    }
  }

  Check { lineup, connections, blocked_pumps: find_blocked_pumps(network, lineup), reached }
}

fn find_blocked_pumps(network: Network, lineup: Lineup) -> List<BlockedPump> {
  var blocked = List<BlockedPump>()
  for pump, link in network.links {
    if not lineup.running.has(pump) { continue }
    discharge = spread_from(network, lineup, :outlet, link.outlet)
    if discharge.nodes.any(node => network.is_tank(node)) { continue }

    var held_by = List<(Size, Obstacle)>()
    for section in discharge.nodes {
      for other in network.links_at[section] {
        hop = hop_from(network, section, other)
        if other == pump or discharge.reaches(hop.to) { continue }
        if obstacle(network, lineup, :outlet, hop) is some(reason) { held_by.push((other, reason)) }
      }
    }

    blocked.push(BlockedPump { pump, sections: discharge.nodes, held_by })
  }

  blocked
}
