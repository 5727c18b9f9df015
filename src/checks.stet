// Checks each lineup that a plan passes through, for connected tanks and for pumps with no outlet.
import ./flow { Hop, Obstacle, Spread, hop_from, obstacle, spread_from }
import ./lineup { Lineup }
import ./network { Network }
import ./plan { Plan }

// Liquid could go from one tank to another by `route`. If it isn't certain, every route between
// them needs a valve of unknown position to be open.
pub data Connection { from: Size, to: Size, is_allowed: Bool, is_certain: Bool, route: List<Hop> }

// A running pump's open way to the nearest tank.
pub data Outlet { pump: Size, tank: Size, route: List<Hop> }

// A running pump with no open outlet. `sections` is all that it pushes into.
pub data BlockedPump { pump: Size, sections: List<Size>, held_by: List<(Size, Obstacle)> }

pub data Check {
  lineup: Lineup,
  connections: List<Connection>,
  outlets: List<Outlet>,
  blocked_pumps: List<BlockedPump>,
  reached: Set<Size>,  // The nodes that liquid from any tank could get to.
}

pub fn Check.has_problem(self) -> Bool {
  @connections.any(connection => not connection.is_allowed) or not @blocked_pumps.is_empty()
}

// Returns a check of the starting positions, and then one for each step.
pub fn check_plan(network: Network, plan: Plan) -> List<Check> {
  var lineup = plan.start
  var checks: List<Check> = [check_lineup(network, plan.allowed, lineup)]
  for step in plan.steps {
    lineup = lineup.after(step)
    checks.push(check_lineup(network, plan.allowed, lineup))
  }

  checks
}

fn check_lineup(network: Network, allowed: Set<(Size, Size)>, lineup: Lineup) -> Check {
  var connections = List<Connection>(), reached = Set<Size>()
  for tank in 0..network.tanks.size {
    possible = spread_from(network, lineup, :possible, tank)
    reached.extend(possible.nodes)
    connections.append(connections_in(network, allowed, lineup, possible))
  }

  var outlets = List<Outlet>(), blocked_pumps = List<BlockedPump>()
  for pump, link in network.links {
    if not lineup.running.has(pump) { continue }
    discharge = spread_from(network, lineup, :outlet, link.outlet)
    if discharge.nodes.first_where(node => network.is_tank(node)) is some(tank) {
      outlets.push(Outlet { pump, tank, route: discharge.route_to(tank) })
    } else {
      held_by = obstacles_around(network, lineup, discharge).filter(((other, _)) => other != pump)
      blocked_pumps.push(BlockedPump { pump, sections: discharge.nodes, held_by })
    }
  }

  Check { lineup, connections, outlets, blocked_pumps, reached }
}

// `possible` is everywhere that liquid from one tank might get to.
fn connections_in(
  network: Network,
  allowed: Set<(Size, Size)>,
  lineup: Lineup,
  possible: Spread,
) -> List<Connection> {
  from = possible.source
  known = spread_from(network, lineup, :known, from)
  var connections = List<Connection>()
  for to in possible.nodes.filter(node => node != from and network.is_tank(node)).sorted() {
    // A shorter route through a doubtful valve mustn't draw the eye from one that's surely open.
    is_certain = known.reaches(to)
    route = if is_certain { known.route_to(to) } else { possible.route_to(to) }
    is_allowed = allowed.has((from, to))
    connections.push(Connection { from, to, is_allowed, is_certain, route })
  }

  connections
}

// The links that keep a pump's discharge from going any farther.
fn obstacles_around(network: Network, lineup: Lineup, discharge: Spread) -> List<(Size, Obstacle)> {
  var obstacles = List<(Size, Obstacle)>()
  for section in discharge.nodes {
    for link in network.links_at[section] {
      hop = hop_from(network, section, link)
      if discharge.reaches(hop.to) { continue }
      if obstacle(network, lineup, :outlet, hop) is some(reason) { obstacles.push((link, reason)) }
    }
  }

  obstacles
}
