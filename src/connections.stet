// Finds the tanks that liquid could travel between in one lineup.
import ./flow { Hop, Spread, spread_from }
import ./lineup { Lineup }
import ./network { Network }
import ./plan { Plan }
import ./routes { has_route, is_route }

// Liquid could go from one tank to another by `route`. If it isn't certain, every route between
// them needs a valve of unknown position to be open.
pub data Connection { from: Size, to: Size, is_allowed: Bool, is_certain: Bool, route: List<Hop> }

// Whether every other tank that liquid from this one might get to is among the connections.
spec fn misses_no_connection(
  connections: [Connection],
  network: Network,
  lineup: Lineup,
  from: Int,
) -> Bool {
  every to in 0..network.tanks.size, route: List<Hop> {
    if to != from and is_route(network, lineup, :possible, from, to, route) {
      any found in connections { found.from == from and found.to == to }
    }
  }
}

// Whether a connection is between two tanks, by a route that liquid could take, and is rightly
// marked.
pub spec fn Connection.is_real(self, network: Network, plan: Plan, lineup: Lineup) -> Bool {
  @from < network.tanks.size
    and @to < network.tanks.size
    and @from != @to
    and @is_allowed == plan.allows(lineup, @from, @to)
    and is_route(network, lineup, if @is_certain { :known } else { :possible }, @from, @to, @route)
    and (@is_certain
      or every route: List<Hop> { not is_route(network, lineup, :known, @from, @to, route) })
}

// Whether these are all the connections of a lineup, and no others.
pub spec fn are_connections(
  connections: [Connection],
  network: Network,
  plan: Plan,
  lineup: Lineup,
) -> Bool {
  (every from in 0..network.tanks.size { misses_no_connection(connections, network, lineup, from) })
    and every found in connections { found.is_real(network, plan, lineup) }
}

// Whether `reached` is just where liquid might get to from the first `tank_count` tanks.
pub spec fn is_reach_of(
  reached: Set<Size>,
  network: Network,
  lineup: Lineup,
  tank_count: Int,
) -> Bool {
  every node: Size {
    reached.has(node)
      == any tank in 0..tank_count { has_route(network, lineup, :possible, tank, node) }
  }
}

// Also returns the nodes that liquid from any tank might get to.
pub fn find_connections(
  network: Network,
  plan: Plan,
  lineup: Lineup,
) -> (List<Connection>, Set<Size>) {
  claim are_connections(result.0, network, plan, lineup)
  claim is_reach_of(result.1, network, lineup, network.tanks.size)

  transferring = plan.transferring(lineup)
  var connections = List<Connection>(), reached = Set<Size>()
  for tank in 0..network.tanks.size {
    invariant is_reach_of(reached, network, lineup, tank)

    possible = spread_from(network, lineup, :possible, tank)
    reached.extend(possible.nodes)
    connections.append(connections_in(network, plan, lineup, transferring, possible))
  }

  (connections, reached)
}

// `possible` is everywhere that liquid from one tank might get to.
fn connections_in(
  network: Network,
  plan: Plan,
  lineup: Lineup,
  transferring: Set<(Size, Size)>,
  possible: Spread,
) -> List<Connection> {
  proved require every one: Size, other: Size {
    transferring.has((one, other)) == plan.is_transferring(lineup, one, other)
  }

  proved require possible.source < network.tanks.size
  proved require possible.is_sound(network, lineup, :possible)
  proved require possible.is_complete(network, lineup, :possible)
  claim misses_no_connection(result, network, lineup, possible.source)
  claim every found in result { found.is_real(network, plan, lineup) }

  from = possible.source
  known = spread_from(network, lineup, :known, from)
  var connections = List<Connection>()
  tanks = possible.nodes.filter(node => node != from and network.is_tank(node)).sorted()
  for done, to in tanks {
    invariant connections.size == done
    invariant every at, found in connections { found.from == from and found.to == tanks[at] }

    // `known` is complete, so a tank that it lacks has no route that's known to be open.
    invariant every found in connections { found.is_real(network, plan, lineup) }

    // A shorter route through a doubtful valve mustn't draw the eye from one that's surely open.
    is_certain = known.reaches(to)
    route = if is_certain { known.route_to(to) } else { possible.route_to(to) }
    is_allowed = plan.allowed.has((from, to)) or transferring.has((from, to))
    connections.push(Connection { from, to, is_allowed, is_certain, route })
  }

  connections
}
