// Follows the pipes of a drawing, to turn it into a network.
import ./drawing { Drawing, Side, Symbol, Tile, beside, opposite }
import ./joins { is_joined }
import ./mistakes { Place }
import ./network { Link, Network }
import ./pipework {
  Move, are_nozzles, are_sections, border_at, is_link_of, is_network_of, meets, is_join, is_piped,
  are_connected, leads_on, pipe_leads_both_ways, has_arm, has_no_loose_end, keeps_apart,
  keeps_together, is_properly_joined, tanks_of, has_no_idle_joint,
}

// The line between a tile and its neighbor to the east or the south. Sections are made of borders
// and not of tiles, since a crossing's tile is in two sections, and two fittings that touch have a
// section between them but no tile.
pub data Border { place: Place, side: Side }

fn border(place: Place, side: Side) -> Border {
  claim if place.row >= 0 and place.column >= 0 { result == border_at(place, side) }

  match side {
    :east | :south => Border { place, side }
    :west | :north => Border { place: beside(place, side), side: opposite(side) }
  }
}

pub type Diagram {
  pub readonly drawing: Drawing,
  pub readonly network: Network,
  pub readonly sections: Map<Border, Size>,
}
  claim every place: Place { has_no_loose_end(@drawing, place) }
  claim every place: Place { has_no_idle_joint(@drawing, place) }
  claim every tank in tanks_of(@drawing) { is_properly_joined(@drawing, tank) }
  claim are_sections(@drawing, @sections)
  claim is_network_of(@drawing, @sections, @network)

// Returns the node of the pipe that leaves a tile by one side, if any does.
pub fn Diagram.section_at(self, place: Place, side: Side) -> Size? {
  try @sections.get(border(place, side))
}

pub fn trace_diagram(take drawing: Drawing) -> Diagram {
  proved require every place: Place { has_no_loose_end(drawing, place) }
  proved require every place: Place { has_no_idle_joint(drawing, place) }
  proved require every tank in tanks_of(drawing) { is_properly_joined(drawing, tank) }

  tanks = drawing.tanks()
  (sections, section_count) = trace_sections(drawing, tanks.size)
  fittings = drawing.symbols.filter(symbol => symbol.kind is not :tank)
  links = fittings.map(fitting => fitting_link(fitting, sections)) + all_nozzles(tanks, sections)
  names = tanks.map(tank => tank.tag else panic("attach_tags refuses a tank that has no tag"))
  Diagram { drawing, network: Network(names, section_count, links), sections }
}

// Whether two sides of a tile are in the same section. Tanks and fittings end a section.
fn carries(tile: Tile, from: Side, to: Side) -> Bool {
  // Liquid goes straight over a crossing, and never turns there.
  claim if tile is :crossing { result == (from.axis == to.axis) }

  match tile {
    :joint => true
    :pipe(_) | :casing | :crossing => to == from or to == opposite(from)
    :blank | :cap | :tank | :fitting(_) | :flank(_) => false
  }
}

// Gives every joined border the node of its section, and counts the sections.
fn trace_sections(drawing: Drawing, first_node: Size) -> (Map<Border, Size>, Size) {
  claim are_sections(drawing, result.0)
  claim every _, node in result.0 { node >= first_node }

  var sections = Map<Border, Size>(), count = 0
  places = drawing.places()
  for done, place in places {
    invariant count >= 0 and is_traced_so_far(drawing, sections, first_node, first_node + count)
    invariant every at in 0..done, line: Border {
      if line.place == places[at] and is_join(drawing, line) { sections.has(line) }
    }

    spec earlier = sections
    for tried, side in [Side.east, Side.south] {
      invariant count >= 0 and is_traced_so_far(drawing, sections, first_node, first_node + count)
      invariant every line: Border {
        is_tried = line.place == place and tried > if line.side is :east { 0 } else { 1 }
        if earlier.has(line) or (is_tried and is_join(drawing, line)) { sections.has(line) }
      }

      start = Border { place, side }
      if sections.has(start) or not is_joined(drawing, place, side) { continue }
      trace_section(drawing, start, first_node + count, edit sections)
      count += 1
    }
  }

  (sections, count)
}

// Whether these are whole sections, though there may be more to find.
spec fn is_traced_so_far(
  drawing: Drawing,
  sections: Map<Border, Size>,
  first_node: Int,
  next_node: Int,
) -> Bool {
  (every line, node in sections { is_join(drawing, line) and first_node <= node < next_node })
    and keeps_together(drawing, sections)
    and keeps_apart(drawing, sections)
}

fn trace_section(drawing: Drawing, start: Border, node: Size, edit sections: Map<Border, Size>) {
  proved require is_join(drawing, start) and not sections.has(start)
  proved require is_traced_so_far(drawing, sections, 0, node)
  claim sections.has(start) and adds_only(old sections, sections, node)
  claim is_traced_so_far(drawing, sections, 0, node + 1)

  spec earlier = sections
  var pending: List<Border> = [start]
  while pending.pop() is some(next) {
    invariant sections.has(start) or pending.has(start)
    invariant adds_only(earlier, sections, node)
    invariant every line: Border {
      if pending.has(line) or sections.get(line) == node {
        is_join(drawing, line) and not earlier.has(line)
      }
    }

    invariant every line: Border {
      if pending.has(line) or sections.get(line) == node { are_connected(drawing, start, line) }
    }

    invariant every line: Border, onward: Border {
      if sections.get(line) == node and leads_on(drawing, line, onward) {
        sections.get(onward) == node or pending.has(onward)
      }
    }

    if sections.has(next) { continue }
    sections[next] = node
    push_onward(drawing, next, edit pending)
  }

  prove every one: Border, other: Border {
    if leads_on(drawing, one, other) { sections.get(one) == sections.get(other) }
  } by {
    pipe_leads_both_ways(drawing, one, other)
  }
}

spec fn adds_only(earlier: Map<Border, Size>, sections: Map<Border, Size>, node: Size) -> Bool {
  every line: Border {
    sections.get(line) == earlier.get(line)
      or (not earlier.has(line) and sections.get(line) == node)
  }
}

// Adds the borders that are one tile of plain pipe away from this one.
fn push_onward(drawing: Drawing, line: Border, edit pending: List<Border>) {
  proved require is_join(drawing, line)
  claim every onward: Border {
    pending.has(onward) == ((old pending).has(onward) or leads_on(drawing, line, onward))
  }

  push_exits(drawing, line.place, line.side, edit pending)
  push_exits(drawing, beside(line.place, line.side), opposite(line.side), edit pending)
}

fn push_exits(drawing: Drawing, place: Place, from: Side, edit pending: List<Border>) {
  proved require has_arm(drawing, place, from)
  claim every exit: Border {
    pending.has(exit)
      == ((old pending).has(exit) or any to: Side {
        is_piped(drawing, Move { place, from, to }) and exit == border_at(place, to)
      })
  }

  for to in Side.all {
    if carries(drawing.tile(place), from, to) and is_joined(drawing, place, to) {
      pending.push(border(place, to))
    }
  }
}

spec fn are_on_paper(sections: Map<Border, Size>) -> Bool {
  every line, _ in sections { line.place.row >= 0 and line.place.column >= 0 }
}

fn fitting_link(symbol: Symbol, sections: Map<Border, Size>) -> Link {
  proved require are_on_paper(sections)
  claim is_link_of(symbol, sections, result)

  :fitting(fitting) = symbol.kind else panic("a tank isn't a fitting")
  place = symbol.middle()
  inlet = sections.get(border(place, opposite(symbol.outlet))) else panic("no end is loose")
  outlet = sections.get(border(place, symbol.outlet)) else panic("no end is loose")
  Link { kind: :fitting(fitting), tag: symbol.tag, place, inlet, outlet }
}

fn all_nozzles(tanks: [Symbol], sections: Map<Border, Size>) -> List<Link> {
  proved require are_on_paper(sections)
  claim are_nozzles(tanks, sections, result)

  var links = List<Link>()
  for node, tank in tanks { links.append(nozzles(tank, node, sections)) }

  links
}

fn nozzles(tank: Symbol, node: Size, sections: Map<Border, Size>) -> List<Link> {
  proved require are_on_paper(sections)
  claim every link in result {
    link.kind is :nozzle and link.inlet == node and meets(tank, sections, link.outlet)
  }

  claim every section: Size {
    if meets(tank, sections, section) {
      any link in result { link.outlet == section }
    }
  }

  var links = List<Link>()
  edges = tank.edges()
  for done, edge in edges {
    invariant every at in 0..done {
      if sections.get(border_at(edges[at].place, edges[at].side)) is some(section) {
        any link in links { link.outlet == section }
      }
    }

    section = sections.get(border(edge.place, edge.side)) else continue
    links.push(Link { kind: :nozzle, tag: none, place: edge.place, inlet: node, outlet: section })
  }

  links
}
