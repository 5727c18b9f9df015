// Checks that each running pump has an open outlet and an open inlet.
import ./flow { Hop, Obstacle, Search, Spread, hop_from, obstacle, spread_from }
import ./lineup { Lineup }
import ./network { Link, Network }
import ./routes { has_route, is_passable, is_route, reversing_turns_routes }

pub type PumpEnd = outlet | inlet

// A running pump's open way to the nearest tank.
pub data Outlet { pump: Size, tank: Size, route: List<Hop> }

// A running pump with no open way between one of its ends and a tank. `sections` is all that the
// end pushes into or draws from, and `held_by` is the fittings that bound those.
pub data BlockedPump {
  pump: Size,
  end: PumpEnd,
  sections: List<Size>,
  held_by: List<(Size, Obstacle)>,
}

// Whether a pump can count on pushing into a node by its outlet, or drawing from it by its inlet.
spec fn is_open_to(network: Network, lineup: Lineup, pump: Link, end: PumpEnd, node: Int) -> Bool {
  match end {
    :outlet => has_route(network, lineup, :delivery, pump.outlet, node)
    :inlet => has_route(network, lineup, :supply, node, pump.inlet)
  }
}

spec fn is_blocked(network: Network, lineup: Lineup, pump: Size, end: PumpEnd) -> Bool {
  link = network.links.get(pump) else return false
  lineup.running.has(pump)
    and every tank in 0..network.tanks.size { not is_open_to(network, lineup, link, end, tank) }
}

spec fn Outlet.is_real(self, network: Network, lineup: Lineup) -> Bool {
  link = network.links.get(@pump) else return false
  lineup.running.has(@pump)
    and @tank < network.tanks.size
    and is_route(network, lineup, :delivery, link.outlet, @tank, @route)
}

// Whether the pump really is blocked, and has just the sections that its end is open to, and just
// the other links that bound them, each with the true reason why it holds.
spec fn BlockedPump.is_real(self, network: Network, lineup: Lineup) -> Bool {
  link = network.links.get(@pump) else return false
  is_blocked(network, lineup, @pump, @end)
    and (every node: Size {
      @sections.has(node) == is_open_to(network, lineup, link, @end, node)
    })
    and (every held in @held_by { holds(network, lineup, @end, @sections, held.0, held.1) })
    and has_every_bound(@held_by, network, @pump, @sections)
}

spec fn holds(
  network: Network,
  lineup: Lineup,
  end: PumpEnd,
  sections: [Size],
  id: Size,
  reason: Obstacle,
) -> Bool {
  link = network.links.get(id) else return false
  position = lineup.positions.get(id)
  sections.has(link.inlet) != sections.has(link.outlet) and match reason {
    :closed => link.kind is :fitting(:valve) and position == :closed
    :unknown => link.kind is :fitting(:valve) and position != :closed and position != :open
    :backward => link.kind is :fitting(:one_way | :pump)
      and sections.has(if end is :outlet { link.outlet } else { link.inlet })
    :stopped => end is :outlet
      and link.kind is :fitting(:pump)
      and sections.has(link.inlet)
      and not lineup.running.has(id)
  }
}

spec fn has_every_bound(
  held_by: [(Size, Obstacle)],
  network: Network,
  pump: Size,
  sections: [Size],
) -> Bool {
  every id, link in network.links {
    if id != pump and sections.has(link.inlet) != sections.has(link.outlet) {
      any held in held_by { held.0 == id }
    }
  }
}

// Whether these are real, and each running pump has one unless its outlet is blocked.
pub spec fn are_outlets(outlets: [Outlet], network: Network, lineup: Lineup) -> Bool {
  (every found in outlets { found.is_real(network, lineup) })
    and every pump in 0..network.links.size {
      if lineup.running.has(pump) and not is_blocked(network, lineup, pump, :outlet) {
        any found in outlets { found.pump == pump }
      }
    }
}

// Whether these are just the blocked ends of the running pumps, each rightly explained.
pub spec fn are_blocked_pumps(blocked: [BlockedPump], network: Network, lineup: Lineup) -> Bool {
  (every found in blocked { found.is_real(network, lineup) }) and every pump: Size, end: PumpEnd {
    if is_blocked(network, lineup, pump, end) {
      any found in blocked { found.pump == pump and found.end == end }
    }
  }
}

// An inlet is checked as an outlet is, but in a network whose links are all turned round. This
// keeps that network, so that it's made once for a whole plan.
pub type PumpChecker { pub readonly network: read Network, upstream: Network }
  claim @upstream.is_reverse_of(@network)

pub fn PumpChecker.new(network: Network) -> PumpChecker {
  claim identical(result.network, network)

  PumpChecker { network, upstream: network.reversed() }
}

// Every blocked outlet comes before every blocked inlet.
pub fn PumpChecker.check(self, lineup: Lineup) -> (List<Outlet>, List<BlockedPump>) {
  claim are_outlets(result.0, @network, lineup)
  claim are_blocked_pumps(result.1, @network, lineup)

  pumps = lineup.running.keys().sorted()
  prove every pump: Size { lineup.running.has(pump) == pumps.has(pump) }
  var outlets = List<Outlet>(), blocked = List<BlockedPump>()
  for done, pump in pumps {
    invariant every found in outlets { found.is_real(@network, lineup) }
    invariant every found in blocked { found.is_real(@network, lineup) }
    invariant every at in 0..done {
      if is_blocked(@network, lineup, pumps[at], :outlet) {
        any found in blocked { found.pump == pumps[at] and found.end is :outlet }
      } else {
        any found in outlets { found.pump == pumps[at] }
      }
    }

    match @check_outlet(lineup, pump) {
      :open(outlet) => outlets.push(outlet)
      :blocked(found) => blocked.push(found)
    }
  }

  inlets = pumps.filter_map(pump => @check_inlet(lineup, pump))
  prove every pump in pumps {
    if is_blocked(@network, lineup, pump, :inlet) {
      any found in inlets { found.pump == pump and found.end is :inlet }
    }
  }

  (outlets, blocked + inlets)
}

type OutletCheck = open(Outlet) | blocked(BlockedPump)

fn PumpChecker.check_outlet(self, lineup: Lineup, pump: Size) -> OutletCheck {
  proved require lineup.running.has(pump)
  claim (result is :blocked(_)) == is_blocked(@network, lineup, pump, :outlet)
  claim match result {
    :open(found) => found.pump == pump and found.is_real(@network, lineup)
    :blocked(found) =>
      found.pump == pump and found.end is :outlet and found.is_real(@network, lineup)
  }

  discharge = spread_from(@network, lineup, :delivery, @network.links[pump].outlet)
  if discharge.nearest_tank(@network) is some(tank) {
    return :open(Outlet { pump, tank, route: discharge.route_to(tank) })
  }

  held_by = find_bounds(@network, lineup, :delivery, pump, discharge)
  :blocked(BlockedPump { pump, end: :outlet, sections: discharge.nodes, held_by })
}

// Returns none if the inlet is open.
fn PumpChecker.check_inlet(self, lineup: Lineup, pump: Size) -> BlockedPump? {
  proved require lineup.running.has(pump)
  claim (result is not none) == is_blocked(@network, lineup, pump, :inlet)
  claim if result is some(found) {
    found.pump == pump and found.end is :inlet and found.is_real(@network, lineup)
  }

  proof reversing_turns_routes(@network, @upstream, lineup, :supply)
  suction = spread_from(@upstream, lineup, :supply, @network.links[pump].inlet)
  if suction.nearest_tank(@network) is not none { return none }

  var held_by = find_bounds(@upstream, lineup, :supply, pump, suction)
  held_by.sort_by(held => held.0)  // Fittings are numbered in reading order.
  BlockedPump { pump, end: :inlet, sections: suction.nodes, held_by }
}

// Finds the links, other than the pump, that keep a spread from going any farther. The nearest are
// first.
fn find_bounds(
  network: Network,
  lineup: Lineup,
  search: Search,
  pump: Size,
  spread: Spread,
) -> List<(Size, Obstacle)> {
  proved require spread.is_closed(network, lineup, search)
  proved require every node in spread.nodes { node >= network.tanks.size }
  claim has_every_bound(result, network, pump, spread.nodes)

  // A spread goes the way that the network's links point, as liquid does from an outlet.
  claim every held in result {
    holds(network, lineup, :outlet, spread.nodes, held.0, held.1)
  }

  claim every held in result { held.1 is not :stopped or search is :delivery }

  sections = spread.nodes
  var bounds = List<(Size, Obstacle)>()
  for done, section in sections {
    invariant every held in bounds { holds(network, lineup, :outlet, sections, held.0, held.1) }
    invariant every at in 0..done, id in 0..network.links.size {
      if id != pump and leads_out(network.links[id], sections[at], sections) {
        any held in bounds { held.0 == id }
      }
    }

    for tried, link in network.links_at[section] {
      invariant every held in bounds { holds(network, lineup, :outlet, sections, held.0, held.1) }
      invariant every at in 0..done, id in 0..network.links.size {
        if id != pump and leads_out(network.links[id], sections[at], sections) {
          any held in bounds { held.0 == id }
        }
      }

      invariant every at in 0..tried {
        id = network.links_at[section][at]
        if id != pump and leads_out(network.links[id], section, sections) {
          any held in bounds { held.0 == id }
        }
      }

      hop = hop_from(network, section, link)
      if link == pump or spread.reaches(hop.to) { continue }
      prove not is_passable(network, lineup, search, hop)
      if obstacle(network, lineup, search, hop) is some(reason) { bounds.push((link, reason)) }
    }
  }

  bounds
}

spec fn leads_out(link: Link, section: Size, sections: [Size]) -> Bool {
  (link.inlet == section and not sections.has(link.outlet))
    or (link.outlet == section and not sections.has(link.inlet))
}
