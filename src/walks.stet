// Ties a check to the drawing itself. These claims follow liquid from tile to tile, and don't
// mention the sections, links and routes that the program works with.
part walk_lemmas

import ./checks { Check }
import ./drawing { Drawing, Side, opposite }
import ./flow { Hop }
import ./lineup { Lineup }
import ./mistakes { Place }
import ./pipework {
  border_at, covers, fittings_of, is_join, is_middle_of, is_sealed, leads_on, meets,
  pipe_leads_both_ways, tanks_of,
}
import ./plan { Plan }
import ./routes { is_passable, is_route }
import ./tracing { Border, Diagram }

// Whether a pipe meets a tank at this border.
spec fn is_at_tank(drawing: Drawing, tank: Int, line: Border) -> Bool {
  symbol = tanks_of(drawing).get(tank) else return false
  is_join(drawing, line)
    and any place: Place, side: Side { covers(symbol, place) and line == border_at(place, side) }
}

// Whether liquid might get through a fitting, from the border on one side to that on the other.
spec fn gets_through(
  drawing: Drawing,
  lineup: Lineup,
  id: Size,
  one: Border,
  other: Border,
) -> Bool {
  fitting = fittings_of(drawing).get(id) else return false
  if fitting.kind is :fitting(:valve) and lineup.positions.get(id) == :closed { return false }
  any middle: Place {
    behind = border_at(middle, opposite(fitting.outlet))
    ahead = border_at(middle, fitting.outlet)
    is_middle_of(fitting, middle)
      and ((one == behind and other == ahead)
        or (one == ahead and other == behind and fitting.kind is not :fitting(:one_way)))
  }
}

spec fn might_flow(drawing: Drawing, lineup: Lineup, one: Border, other: Border) -> Bool {
  leads_on(drawing, one, other) or any id: Size { gets_through(drawing, lineup, id, one, other) }
}

// Whether liquid from a tank might cross these borders, one after another.
spec fn is_walk(drawing: Drawing, lineup: Lineup, from: Size, walk: [Border]) -> Bool {
  walk.size > 0
    and is_at_tank(drawing, from, walk[0])
    and every at in 1..walk.size { might_flow(drawing, lineup, walk[at - 1], walk[at]) }
}

// Whether liquid from a tank starts inside a region, and has no way out of it.
spec fn confines(drawing: Drawing, lineup: Lineup, from: Size, region: Set<Border>) -> Bool {
  (every line: Border {
    if is_at_tank(drawing, from, line) { region.has(line) }
  })
    and every one: Border, other: Border {
      if region.has(one) and might_flow(drawing, lineup, one, other) { region.has(other) }
    }
}

// If a planner can trace a way from one tank to another on the drawing, the check lists it.
pub proof fn no_walk_is_missed(
  diagram: Diagram,
  plan: Plan,
  check: Check,
  from: Size,
  to: Size,
  walk: List<Border>,
) {
  require check.is_right(diagram.network, plan), from != to
  require walk.size < 1 << 48  // Its route has to fit in a list.
  require is_walk(diagram.drawing, check.lineup, from, walk)
  require is_at_tank(diagram.drawing, to, walk[walk.size - 1])
  claim any found in check.connections { found.from == from and found.to == to }
  claim plan.allows(check.lineup, from, to) or check.has_problem()

  spec last = walk[walk.size - 1]
  spec route = route_along(diagram, check.lineup, from, walk)
  spec arrival = Hop { link: nozzle_at(diagram, to, last), from: section_of(diagram, last), to }
  a_walk_is_a_route(diagram, check.lineup, from, walk)
  a_tank_has_its_nozzle(diagram, to, last)
  prove is_route(diagram.network, check.lineup, :possible, from, to, route + [arrival])
}

// If closed valves, one-way valves and crossings confine a tank's liquid to some part of the
// drawing, the check connects it to no tank outside that part.
pub proof fn no_connection_is_made_up(
  diagram: Diagram,
  plan: Plan,
  check: Check,
  at: Size,
  region: Set<Border>,
) {
  require check.is_right(diagram.network, plan), at < check.connections.size
  require confines(diagram.drawing, check.lineup, check.connections[at].from, region)
  claim any line: Border {
    region.has(line) and is_at_tank(diagram.drawing, check.connections[at].to, line)
  }

  spec found = check.connections[at]
  prove every one: Border, other: Border {
    if leads_on(diagram.drawing, one, other) { region.has(one) == region.has(other) }
  } by {
    pipe_leads_both_ways(diagram.drawing, one, other)
  }

  a_route_stays_inside(diagram, check.lineup, found.from, region, found.to, found.route)
}
