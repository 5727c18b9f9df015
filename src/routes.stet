// Says what a route is, in the words of SPEC.md and NOTES.md, for the claims of other modules.
// Nothing here is built into the program, and nothing here calls the search that it judges.
import ./flow { Hop, Search }
import ./lineup { Lineup }
import ./network { Network }

// Whether a hop goes from one end of its link to the other, and liquid gets through that way.
pub spec fn is_passable(network: Network, lineup: Lineup, search: Search, hop: Hop) -> Bool {
  link = network.links.get(hop.link) else return false
  is_forward = hop.from == link.inlet and hop.to == link.outlet
  is_backward = hop.from == link.outlet and hop.to == link.inlet
  is_open = lineup.positions.get(hop.link) == :open
  is_closed = lineup.positions.get(hop.link) == :closed

  (is_forward or is_backward) and match link.kind {
    :nozzle => true
    :one_way => is_forward
    :valve => if search is :possible { not is_closed } else { is_open }
    :pump => match search {
      :possible | :known => true
      :outlet => is_forward and lineup.running.has(hop.link)
      :inlet => is_forward
    }
  }
}

// Whether liquid can take these hops, one after another, without going through a tank.
pub spec fn is_route(
  network: Network,
  lineup: Lineup,
  search: Search,
  from: Int,
  to: Int,
  route: [Hop],
) -> Bool {
  if route.size == 0 { return from == to }
  route[0].from == from
    and route[route.size - 1].to == to
    and (every hop in route { is_passable(network, lineup, search, hop) })
    and every i in 1..route.size {
      route[i].from == route[i - 1].to and route[i].from >= network.tanks.size
    }
}

pub spec fn has_route(
  network: Network,
  lineup: Lineup,
  search: Search,
  from: Int,
  to: Int,
) -> Bool {
  any route: List<Hop> { is_route(network, lineup, search, from, to, route) }
}
