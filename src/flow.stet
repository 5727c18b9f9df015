// Finds where liquid can travel in a network, with its valves and pumps in one lineup.
import ./lineup { Lineup }
import ./network { Network }

// What a search is for, which decides how it treats a doubt.
pub type Search =
  | possible  // Everywhere that liquid might get to. A valve of unknown position is open.
  | known     // The same, but only through valves that are known to be open.
  | outlet    // What a pump can count on: like known, and only forward through running pumps.

// One move through a link, between the nodes at its ends.
pub data Hop { link: Size, from: Size, to: Size }

pub table Obstacle | text: Str {
  closed           | "closed"
  unknown          | "position unknown"
  backward         | "facing the other way"
  stopped          | "stopped"
}

pub fn Hop.is_forward(self, network: Network) -> Bool { @from == network.links[@link].inlet }

// Returns none if liquid gets through.
pub fn obstacle(network: Network, lineup: Lineup, search: Search, hop: Hop) -> Obstacle? {
  match network.links[hop.link].kind {
    :nozzle => none
    :one_way => if hop.is_forward(network) { none } else { :backward }
    :valve => match lineup.position(hop.link) {
      :open => none
      :closed => :closed
      :unknown => if search is :possible { none } else { :unknown }
    }
    :pump => {
      if search is not :outlet { return none }
      if not hop.is_forward(network) { return :backward }
      if lineup.running.has(hop.link) { none } else { :stopped }
    }
  }
}

// The hop that leaves a node through one of the links that end there.
pub fn hop_from(network: Network, from: Size, link: Size) -> Hop {
  ends = network.links[link]
  Hop { link, from, to: if ends.inlet == from { ends.outlet } else { ends.inlet } }
}

// Everywhere that liquid gets to from one node.
pub type Spread {
  pub readonly source: Size,
  pub readonly nodes: List<Size>,  // The source is first, and nearer nodes come before farther.
  arrivals: Map<Size, Hop>,        // How liquid first came to each node but the source.
}

pub fn Spread.reaches(self, node: Size) -> Bool { node == @source or @arrivals.has(node) }

// Liquid that reaches a tank stays there, so the only tank that it leaves is the source.
pub fn spread_from(network: Network, lineup: Lineup, search: Search, source: Size) -> Spread {
  var nodes: List<Size> = [source], arrivals = Map<Size, Hop>(), done = 0
  while done < nodes.size {
    node = nodes[done]
    if node == source or not network.is_tank(node) {
      for link in network.links_at[node] {
        hop = hop_from(network, node, link)
        if hop.to == source or arrivals.has(hop.to) { continue }
        if obstacle(network, lineup, search, hop) is none {
          arrivals[hop.to] = hop
          nodes.push(hop.to)
        }
      }
    }

    done += 1
  }

  Spread { source, nodes, arrivals }
}

// Returns a route from the source that has the fewest hops.
pub fn Spread.route_to(self, target: Size) -> List<Hop> {
  require @reaches(target)

  var route = List<Hop>(), node = target
  while node != @source {
    hop = @arrivals.get(node) else panic("each hop comes from a node that was reached")
    route.push(hop)
    node = hop.from
  }

  route.reversed()
}
