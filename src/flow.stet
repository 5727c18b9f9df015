// Finds where liquid can travel in a network, with its valves and pumps in one lineup.
import ./lineup { Lineup }
import ./network { Network }
import ./routes { has_route, is_passable, is_route }

// What a search is for, which decides how it treats a doubt.
pub type Search =
  | possible  // Everywhere that liquid might get to. A valve of unknown position is open.
  | known     // The same, but only through valves that are known to be open.
  | delivery  // What an outlet or a transfer counts on: known, and forward through running pumps.
  | supply    // What an inlet counts on: like delivery, but through stopped pumps too.

// One move through a link, between the nodes at its ends.
pub data Hop { link: Size, from: Size, to: Size }

pub table Obstacle | text: Str {
  closed           | "closed"
  unknown          | "position unknown"
  backward         | "facing the other way"
  stopped          | "stopped"
}

pub fn Hop.is_forward(self, network: Network) -> Bool { @from == network.links[@link].inlet }

// Returns none if liquid gets through.
pub fn obstacle(network: Network, lineup: Lineup, search: Search, hop: Hop) -> Obstacle? {
  match network.links[hop.link].kind {
    :nozzle => none
    :fitting(:one_way) => if hop.is_forward(network) { none } else { :backward }
    :fitting(:valve) => match lineup.position(hop.link) {
      :open => none
      :closed => :closed
      :unknown => if search is :possible { none } else { :unknown }
    }
    :fitting(:pump) => {
      if search is :possible | :known { return none }
      if not hop.is_forward(network) { return :backward }
      if search is :supply or lineup.running.has(hop.link) { none } else { :stopped }
    }
  }
}

// The hop that leaves a node through one of the links that end there.
pub fn hop_from(network: Network, from: Size, link: Size) -> Hop {
  ends = network.links[link]
  Hop { link, from, to: if ends.inlet == from { ends.outlet } else { ends.inlet } }
}

// Everywhere that liquid gets to from one node.
pub type Spread {
  pub readonly source: Size,
  pub readonly nodes: List<Size>,  // The source is first, and nearer nodes come before farther.
  arrivals: Map<Size, Hop>,        // How liquid first came to each node but the source.
}
  claim every node: Size { @nodes.has(node) == (node == @source or @arrivals.has(node)) }

pub fn Spread.reaches(self, node: Size) -> Bool {
  claim result == @nodes.has(node)

  node == @source or @arrivals.has(node)
}

pub fn Spread.nearest_tank(self, network: Network) -> Size? {
  @nodes.first_where(node => network.is_tank(node))
}

// Whether liquid really can make each recorded hop, from a node that it has reached and may leave.
pub spec fn Spread.is_sound(self, network: Network, lineup: Lineup, search: Search) -> Bool {
  are_sound(network, lineup, search, @source, @arrivals)
}

spec fn are_sound(
  network: Network,
  lineup: Lineup,
  search: Search,
  source: Size,
  arrivals: Map<Size, Hop>,
) -> Bool {
  every node, hop in arrivals {
    hop.to == node
      and is_passable(network, lineup, search, hop)
      and (hop.from == source or (arrivals.has(hop.from) and hop.from >= network.tanks.size))
  }
}

// Whether the spread has the end of every route from its source.
pub spec fn Spread.is_complete(self, network: Network, lineup: Lineup, search: Search) -> Bool {
  every to: Size, route: List<Hop> {
    if is_route(network, lineup, search, @source, to, route) { @nodes.has(to) }
  }
}

// Whether the spread has just the nodes that a route leads to from its source.
pub spec fn Spread.is_exact(self, network: Network, lineup: Lineup, search: Search) -> Bool {
  every node: Size {
    @nodes.has(node) == has_route(network, lineup, search, @source, node)
  }
}

// Whether no hop leads out of the spread, except from a tank.
pub spec fn Spread.is_closed(self, network: Network, lineup: Lineup, search: Search) -> Bool {
  is_explored(network, lineup, search, @nodes, @nodes.size)
}

// Whether each node but the first was reached from one that comes before it.
spec fn are_in_order(nodes: [Size], arrivals: Map<Size, Hop>) -> Bool {
  every at in 1..nodes.size {
    arrivals.get(nodes[at]) is some(hop) and any earlier in 0..at { nodes[earlier] == hop.from }
  }
}

// Whether `nodes` has everywhere that's one hop on from the first `done` of them.
spec fn is_explored(
  network: Network,
  lineup: Lineup,
  search: Search,
  nodes: [Size],
  done: Int,
) -> Bool {
  every at in 0..min(done, nodes.size), hop: Hop {
    if hop.from == nodes[at]
        and (hop.from == nodes[0] or hop.from >= network.tanks.size)
        and is_passable(network, lineup, search, hop) {
      nodes.has(hop.to)
    }
  }
}

// Liquid that reaches a tank stays there, so the only tank that it leaves is the source.
pub fn spread_from(network: Network, lineup: Lineup, search: Search, source: Size) -> Spread {
  claim result.source == source
  claim result.is_sound(network, lineup, search)
  claim result.is_complete(network, lineup, search)
  claim result.is_exact(network, lineup, search)
  claim result.is_closed(network, lineup, search)

  var nodes: List<Size> = [source], arrivals = Map<Size, Hop>(), done = 0
  while done < nodes.size {
    invariant 0 <= done <= nodes.size and nodes.size > 0 and nodes[0] == source
    invariant every each: Size { nodes.has(each) == (each == source or arrivals.has(each)) }
    invariant are_sound(network, lineup, search, source, arrivals)
    invariant is_explored(network, lineup, search, nodes, done)
    invariant are_in_order(nodes, arrivals)

    node = nodes[done]
    if node == source or not network.is_tank(node) {
      for at, link in network.links_at[node] {
        invariant done < nodes.size and nodes[0] == source and nodes[done] == node
        invariant every each: Size { nodes.has(each) == (each == source or arrivals.has(each)) }
        invariant are_sound(network, lineup, search, source, arrivals)
        invariant is_explored(network, lineup, search, nodes, done)
        invariant are_in_order(nodes, arrivals)
        invariant every tried in 0..at, hop: Hop {
          if hop.link == network.links_at[node][tried]
              and hop.from == node
              and is_passable(network, lineup, search, hop) {
            nodes.has(hop.to)
          }
        }

        hop = hop_from(network, node, link)
        if hop.to == source or arrivals.has(hop.to) { continue }
        if obstacle(network, lineup, search, hop) is none {
          arrivals[hop.to] = hop
          nodes.push(hop.to)
        }
      }
    }

    done += 1
  }

  prove every to: Size, route: List<Hop> {
    if is_route(network, lineup, search, source, to, route) { nodes.has(to) }
  } by {
    routes_stay_inside(network, lineup, search, nodes, to, route)
  }

  prove every at in 0..nodes.size { has_route(network, lineup, search, source, nodes[at]) } by {
    route_back_is_real(network, lineup, search, nodes, arrivals, at)
  }

  Spread { source, nodes, arrivals }
}

spec fn route_back(nodes: [Size], arrivals: Map<Size, Hop>, at: Int) -> [Hop] {
  decreases max(at, 0)
  claim result.size <= max(at, 0)

  if at <= 0 or at >= nodes.size { return [] }
  hop = arrivals.get(nodes[at]) else return []
  earlier = nodes[..at].find(hop.from) else return []
  route_back(nodes, arrivals, earlier) + [hop]
}

proof fn route_back_is_real(
  network: Network,
  lineup: Lineup,
  search: Search,
  nodes: [Size],
  arrivals: Map<Size, Hop>,
  at: Int,
) {
  require 0 <= at < nodes.size, are_in_order(nodes, arrivals)
  require are_sound(network, lineup, search, nodes[0], arrivals)
  decreases at
  claim is_route(network, lineup, search, nodes[0], nodes[at], route_back(nodes, arrivals, at))

  if at > 0
      and arrivals.get(nodes[at]) is some(hop)
      and nodes[..at].find(hop.from) is some(earlier) {
    route_back_is_real(network, lineup, search, nodes, arrivals, earlier)
  }
}

// If no hop leads out of `nodes`, then no route does.
proof fn routes_stay_inside(
  network: Network,
  lineup: Lineup,
  search: Search,
  nodes: [Size],
  to: Size,
  route: [Hop],
) {
  require nodes.size > 0, is_explored(network, lineup, search, nodes, nodes.size)
  claim if is_route(network, lineup, search, nodes[0], to, route) { nodes.has(to) }

  if route.last() is some(last) {
    routes_stay_inside(network, lineup, search, nodes, last.from, route[..route.size - 1])
  }
}

// Returns a route from the source that has the fewest hops.
pub fn Spread.route_to(self, target: Size) -> List<Hop> {
  require @reaches(target)
  claim every network: Network, lineup: Lineup, search: Search {
    if @is_sound(network, lineup, search) {
      is_route(network, lineup, search, @source, target, result)
    }
  }

  var route = List<Hop>(), node = target
  while node != @source {
    invariant node == if route.last() is some(last) { last.from } else { target }
    invariant every i in 0..route.size {
      to = if i == 0 { target } else { route[i - 1].from }
      to != @source and @arrivals.get(to) == route[i]
    }

    hop = @arrivals.get(node) else panic("each hop comes from a node that was reached")
    route.push(hop)
    node = hop.from
  }

  route.reversed()
}
