// The steps of the proofs in walks.stet.
part of walks

spec fn section_of(diagram: Diagram, line: Border) -> Size { diagram.sections.get(line) else 0 }

spec fn nozzle_at(diagram: Diagram, tank: Size, line: Border) -> Size {
  diagram.network.links.find_where(
    link => link.kind is :nozzle and link.inlet == tank and link.outlet == section_of(diagram, line)
  ) else 0
}

proof fn a_tank_has_its_nozzle(diagram: Diagram, tank: Size, line: Border) {
  require is_at_tank(diagram.drawing, tank, line)
  claim tank < diagram.network.tanks.size and diagram.sections.has(line)
  claim diagram.network.links.get(nozzle_at(diagram, tank, line)) is some(link)
    and link.kind is :nozzle
    and link.inlet == tank
    and link.outlet == section_of(diagram, line)

  prove meets(tanks_of(diagram.drawing)[tank], diagram.sections, section_of(diagram, line))
}

// The last of the first `count` fittings that liquid might get through, from one border to the
// other.
spec fn fitting_between(
  drawing: Drawing,
  lineup: Lineup,
  one: Border,
  other: Border,
  count: Size,
) -> Size? {
  claim if result is some(id) { gets_through(drawing, lineup, id, one, other) }
  claim if result is none {
    every id: Size {
      id >= count or not gets_through(drawing, lineup, id, one, other)
    }
  }

  if count == 0 { return none }
  if gets_through(drawing, lineup, count - 1, one, other) { return count - 1 }
  fitting_between(drawing, lineup, one, other, count - 1)
}

spec fn route_along(diagram: Diagram, lineup: Lineup, from: Size, walk: [Border]) -> [Hop] {
  claim result.size <= walk.size

  last = walk.last() else return []
  to = section_of(diagram, last)
  if walk.size == 1 {
    return [Hop { link: nozzle_at(diagram, from, last), from, to }]
  }

  before = walk[walk.size - 2]
  route = route_along(diagram, lineup, from, walk[..walk.size - 1])
  link = fitting_between(diagram.drawing, lineup, before, last, diagram.network.links.size)
    else return route
  route + [Hop { link, from: section_of(diagram, before), to }]
}

proof fn a_fitting_is_a_hop(
  diagram: Diagram,
  lineup: Lineup,
  link: Size,
  one: Border,
  other: Border,
) {
  require gets_through(diagram.drawing, lineup, link, one, other)
  claim diagram.sections.has(other) and link < diagram.network.links.size
  claim is_passable(diagram.network, lineup, :possible, Hop {
    link,
    from: section_of(diagram, one),
    to: section_of(diagram, other),
  })
}

proof fn a_walk_is_a_route(diagram: Diagram, lineup: Lineup, from: Size, walk: [Border]) {
  require is_walk(diagram.drawing, lineup, from, walk)
  claim from < diagram.network.tanks.size
  claim diagram.sections.get(walk[walk.size - 1]) is some(to)
    and to >= diagram.network.tanks.size
    and is_route(
      diagram.network,
      lineup,
      :possible,
      from,
      to,
      route_along(diagram, lineup, from, walk),
    )

  if walk.size == 1 {
    a_tank_has_its_nozzle(diagram, from, walk[0])
  } else {
    spec before = walk[walk.size - 2]
    spec last = walk[walk.size - 1]
    a_walk_is_a_route(diagram, lineup, from, walk[..walk.size - 1])
    if fitting_between(diagram.drawing, lineup, before, last, diagram.network.links.size)
        is some(link) {
      a_fitting_is_a_hop(diagram, lineup, link, before, last)
    } else {
      // Plain pipe stays in one section, so the route needs no further hop.
      prove leads_on(diagram.drawing, before, last)
    }
  }
}

// Whether the region has a border of this tank or section.
spec fn is_inside(diagram: Diagram, region: Set<Border>, node: Size) -> Bool {
  if node < diagram.network.tanks.size {
    any line: Border { region.has(line) and is_at_tank(diagram.drawing, node, line) }
  } else {
    any line: Border { region.has(line) and diagram.sections.get(line) == node }
  }
}

proof fn a_hop_stays_inside(
  diagram: Diagram,
  lineup: Lineup,
  from: Size,
  region: Set<Border>,
  hop: Hop,
) {
  require confines(diagram.drawing, lineup, from, region), is_sealed(diagram.drawing, region)
  require from < diagram.network.tanks.size, is_passable(diagram.network, lineup, :possible, hop)
  require hop.from == from
    or (hop.from >= diagram.network.tanks.size and is_inside(diagram, region, hop.from))
  claim is_inside(diagram, region, hop.to)

  spec link = diagram.network.links[hop.link]
  prove every line: Border {
    if diagram.sections.get(line) == hop.from { region.has(line) }
  }

  if fittings_of(diagram.drawing).get(hop.link) is some(fitting) {
    spec behind = border_at(link.place, opposite(fitting.outlet))
    spec ahead = border_at(link.place, fitting.outlet)
    if hop.from == link.inlet {
      prove might_flow(diagram.drawing, lineup, behind, ahead)
    } else {
      prove gets_through(diagram.drawing, lineup, hop.link, ahead, behind)
    }
  } else {
    prove link.inlet < diagram.network.tanks.size
      and meets(tanks_of(diagram.drawing)[link.inlet], diagram.sections, link.outlet)
  }
}

proof fn a_route_stays_inside(
  diagram: Diagram,
  lineup: Lineup,
  from: Size,
  region: Set<Border>,
  to: Size,
  route: [Hop],
) {
  require confines(diagram.drawing, lineup, from, region), is_sealed(diagram.drawing, region)
  require from < diagram.network.tanks.size,
    is_route(diagram.network, lineup, :possible, from, to, route)
  claim route.size == 0 or is_inside(diagram, region, to)

  if route.last() is some(last) {
    a_route_stays_inside(diagram, lineup, from, region, last.from, route[..route.size - 1])
    a_hop_stays_inside(diagram, lineup, from, region, last)
  }
}
