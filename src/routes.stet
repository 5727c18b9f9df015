// Says what a route is, in the words of SPEC.md and README.md, for the claims of other modules.
// Nothing here is built into the program, and nothing here calls the search that it judges.
import ./flow { Hop, Search }
import ./lineup { Lineup }
import ./network { Network }

// Whether a hop goes from one end of its link to the other, and liquid gets through that way.
pub spec fn is_passable(network: Network, lineup: Lineup, search: Search, hop: Hop) -> Bool {
  link = network.links.get(hop.link) else return false
  is_forward = hop.from == link.inlet and hop.to == link.outlet
  is_backward = hop.from == link.outlet and hop.to == link.inlet
  is_open = lineup.positions.get(hop.link) == :open
  is_closed = lineup.positions.get(hop.link) == :closed

  (is_forward or is_backward) and match link.kind {
    :nozzle => true
    :fitting(:one_way) => is_forward
    :fitting(:valve) => if search is :possible { not is_closed } else { is_open }
    :fitting(:pump) => match search {
      :possible | :known => true
      :delivery => is_forward and lineup.running.has(hop.link)
      :supply => is_forward
    }
  }
}

// Whether liquid can take these hops, one after another, without going through a tank.
pub spec fn is_route(
  network: Network,
  lineup: Lineup,
  search: Search,
  from: Int,
  to: Int,
  route: [Hop],
) -> Bool {
  if route.size == 0 { return from == to }
  route[0].from == from
    and route[route.size - 1].to == to
    and (every hop in route { is_passable(network, lineup, search, hop) })
    and every i in 1..route.size {
      route[i].from == route[i - 1].to and route[i].from >= network.tanks.size
    }
}

pub spec fn has_route(
  network: Network,
  lineup: Lineup,
  search: Search,
  from: Int,
  to: Int,
) -> Bool {
  any route: List<Hop> { is_route(network, lineup, search, from, to, route) }
}

pub proof fn known_routes_are_possible(network: Network, lineup: Lineup) {
  claim every from: Size, to: Size, route: List<Hop> {
    if is_route(network, lineup, :known, from, to, route) {
      is_route(network, lineup, :possible, from, to, route)
    }
  }
}

// Opening a valve takes no route away.
pub proof fn opening_keeps_routes(network: Network, lineup: Lineup, opened: Lineup) {
  require opened.is_as_open_as(lineup)
  claim every search: Search, from: Size, to: Size, route: List<Hop> {
    if is_route(network, lineup, search, from, to, route) {
      is_route(network, opened, search, from, to, route)
    }
  }
}

// A reversed network has a route from one node to another just when the real one has a route back.
pub proof fn reversing_turns_routes(
  network: Network,
  upstream: Network,
  lineup: Lineup,
  search: Search,
) {
  require upstream.is_reverse_of(network)
  claim every from: Size, to: Size {
    has_route(upstream, lineup, search, from, to) == has_route(network, lineup, search, to, from)
  }

  prove every from: Size, to: Size, route: List<Hop> {
    if is_route(upstream, lineup, search, from, to, route) {
      has_route(network, lineup, search, to, from)
    }
  } by {
    a_route_turns(upstream, network, lineup, search, from, to, route)
  }

  prove every from: Size, to: Size, route: List<Hop> {
    if is_route(network, lineup, search, from, to, route) {
      has_route(upstream, lineup, search, to, from)
    }
  } by {
    a_route_turns(network, upstream, lineup, search, from, to, route)
  }
}

proof fn a_route_turns(
  one: Network,
  other: Network,
  lineup: Lineup,
  search: Search,
  from: Size,
  to: Size,
  route: List<Hop>,
) {
  require other.is_reverse_of(one), is_route(one, lineup, search, from, to, route)
  claim has_route(other, lineup, search, to, from)

  spec back = route.reversed().map(hop => Hop { link: hop.link, from: hop.to, to: hop.from })
  prove is_route(other, lineup, search, to, from, back)
}
