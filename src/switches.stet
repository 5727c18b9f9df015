// Finds the unintended connections that arise only between the two moves of a switch.
import ./connections { Connection, are_connections, find_connections }
import ./flow { Search }
import ./lineup { Change, Changeover, Lineup }
import ./network { Network }
import ./plan { Plan }
import ./routes { has_route, known_routes_are_possible, opening_keeps_routes }

// The unintended connections that arise only partway through a switch, and how things stand then.
pub data Transients { lineup: Lineup, connections: List<Connection> }
  where not connections.is_empty()

// How things stand just before a switch or just after it, and the connections that are listed then.
pub data Stage { lineup: read Lineup, connections: [Connection] }

pub spec fn Stage.is_right(self, network: Network, plan: Plan) -> Bool {
  are_connections(@connections, network, plan, @lineup)
}

// Whether a step has just the transients that it should. Only a switch has any.
pub spec fn judge_transients(
  transients: Transients?,
  network: Network,
  plan: Plan,
  earlier: Lineup,
  change: Change,
  later: Lineup,
) -> Bool {
  :switch(valves) = change else return transients is none
  any partway: Lineup {
    partway.follows(earlier, :move(:open, valves.to))
      and are_transients(transients, network, plan, Lineups { earlier, partway, later })
  }
}

// How things stand before a switch, between its two moves, and after it.
data Lineups { earlier: Lineup, partway: Lineup, later: Lineup }

spec fn are_transients(
  transients: Transients?,
  network: Network,
  plan: Plan,
  lineups: Lineups,
) -> Bool {
  (if transients is some(listed) {
    identical(listed.lineup, lineups.partway) and every found in listed.connections {
      found.is_real(network, plan, lineups.partway)
        and is_transient(network, plan, lineups, found.from, found.to)
    }
  })
    and every from in 0..network.tanks.size, to in 0..network.tanks.size {
      if is_transient(network, plan, lineups, from, to) {
        transients is some(listed)
          and any found in listed.connections { found.from == from and found.to == to }
      }
    }
}

// Whether an unintended connection is possible only partway, or is certain only then.
spec fn is_transient(network: Network, plan: Plan, lineups: Lineups, from: Size, to: Size) -> Bool {
  from != to
    and not plan.allows(lineups.partway, from, to)
    and (is_only_partway(network, lineups, :possible, from, to)
      or is_only_partway(network, lineups, :known, from, to))
}

spec fn is_only_partway(
  network: Network,
  lineups: Lineups,
  search: Search,
  from: Size,
  to: Size,
) -> Bool {
  has_route(network, lineups.partway, search, from, to)
    and not has_route(network, lineups.earlier, search, from, to)
    and not has_route(network, lineups.later, search, from, to)
}

// A switch opens one valve before it closes the other, which may connect tanks that are apart both
// before and after it. It can't shut in a pump that's free afterward, so only connections matter.
pub fn find_transients(
  network: Network,
  plan: Plan,
  earlier: Stage,
  valves: Changeover,
  later: Stage,
) -> Transients? {
  proved require earlier.is_right(network, plan) and later.is_right(network, plan)
  proved require later.lineup.follows(earlier.lineup, :switch(valves))
  claim judge_transients(result, network, plan, earlier.lineup, :switch(valves), later.lineup)

  partway = earlier.lineup.after(:move(:open, valves.to))
  (connected, _) = find_connections(network, plan, partway)
  connections = unlisted_problems(connected, earlier.connections, later.connections)

  spec lineups = Lineups { earlier: earlier.lineup, partway, later: later.lineup }
  prove every found in connected {
    is_transient(network, plan, lineups, found.from, found.to)
      == (not found.is_allowed
        and not lists(earlier.connections, found)
        and not lists(later.connections, found))
  } by {
    listed_if_as_open(network, plan, earlier, partway, found)
    listed_if_as_open(network, plan, later, partway, found)
  }

  // A route that's known is also possible, so each transient is among those that were found.
  proof known_routes_are_possible(network, partway)
  prove every from in 0..network.tanks.size, to in 0..network.tanks.size {
    if is_transient(network, plan, lineups, from, to) {
      any found in connected { found.from == from and found.to == to }
    }
  }

  transients: Transients? = if connections.is_empty() {
    none
  } else {
    Transients { lineup: partway, connections }
  }

  prove are_transients(transients, network, plan, lineups)
  transients
}

// Whether one of these says what `found` does, whatever its route.
spec fn lists(connections: [Connection], found: Connection) -> Bool {
  any other in connections {
    other.from == found.from and other.to == found.to and other.is_certain == found.is_certain
  }
}

// A connection that's found with more valves open is listed by a stage just when that has a route
// that's as sure.
proof fn listed_if_as_open(
  network: Network,
  plan: Plan,
  stage: Stage,
  opened: Lineup,
  found: Connection,
) {
  require stage.is_right(network, plan), opened.is_as_open_as(stage.lineup)
  require found.is_real(network, plan, opened)
  claim lists(stage.connections, found) == has_route(
    network,
    stage.lineup,
    if found.is_certain { :known } else { :possible },
    found.from,
    found.to,
  )

  // The stage's routes are all still open, so it can't be surer of the connection than `found` is.
  opening_keeps_routes(network, stage.lineup, opened)

  // Any route that it has is a possible one, so it lists the two tanks.
  known_routes_are_possible(network, stage.lineup)
  prove if has_route(network, stage.lineup, :possible, found.from, found.to) {
    any other in stage.connections { other.from == found.from and other.to == found.to }
  }
}

fn unlisted_problems(
  partway: [Connection],
  earlier: [Connection],
  later: [Connection],
) -> List<Connection> {
  claim every found: Connection {
    result.has(found)
      == (partway.has(found)
        and not found.is_allowed
        and not lists(earlier, found)
        and not lists(later, found))
  }

  var listed = Set.of(earlier.map(gist))
  listed.extend(later.map(gist))
  partway.filter(found => not found.is_allowed and not listed.has(gist(found)))
}

// What a connection tells the planner, whatever its route.
fn gist(found: Connection) -> (Size, Size, Bool) { (found.from, found.to, found.is_certain) }
