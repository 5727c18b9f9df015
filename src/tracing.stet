// Follows the pipes of a drawing, to turn it into a network.
import ./drawing { Drawing, Side, Symbol, Tile, beside, opposite, read_drawing }
import ./joins { check_ends, is_joined }
import ./mistakes { Mistakes, Place }
import ./network { Link, LinkKind, Network }
import ./tags { attach_tags }

// The line between a tile and its neighbor to the east or the south. Sections are made of borders
// and not of tiles, since a crossing's tile is in two sections, and two fittings that touch have a
// section between them but no tile.
data Border { place: Place, side: Side }

fn border(place: Place, side: Side) -> Border {
  match side {
    :east | :south => Border { place, side }
    :west | :north => Border { place: beside(place, side), side: opposite(side) }
  }
}

pub type Diagram {
  pub readonly drawing: Drawing,
  pub readonly network: Network,
  sections: Map<Border, Size>,
}

// Returns the node of the pipe that leaves a tile by one side, if any does.
pub fn Diagram.section_at(self, place: Place, side: Side) -> Size? {
  try @sections.get(border(place, side))
}

pub fn read_diagram(text: Str) -> Diagram {
  var drawing = read_drawing(text)
  check_ends(drawing)
  attach_tags(edit drawing)

  tanks = drawing.symbols.filter(symbol => symbol.kind is :tank)
  var mistakes = Mistakes()
  if tanks.is_empty() {
    mistakes.add(Place { row: 0, column: 0 }, "the diagram has no tanks")
  }

  mistakes.refuse_if_any()

  (sections, section_count) = trace_sections(drawing, tanks.size)
  var links = drawing.symbols.filter_map(symbol => fitting_link(symbol, sections))
  for node, tank in tanks { links.append(nozzles(tank, node, sections)) }

  names = tanks.map(tank => tank.tag else panic("attach_tags refuses a tank that has no tag"))
  Diagram { drawing, network: Network(names, section_count, links), sections }
}

// Whether two sides of a tile are in the same section. Tanks and fittings end a section.
fn carries(tile: Tile, from: Side, to: Side) -> Bool {
  // Liquid goes straight over a crossing, and never turns there.
  claim if tile is :crossing { result == (from.axis == to.axis) }

  match tile {
    :joint => true
    :pipe(_) | :casing | :crossing => to == from or to == opposite(from)
    :blank | :cap | :tank | :fitting(_) => false
  }
}

// Gives every joined border the node of its section, and counts the sections.
fn trace_sections(drawing: Drawing, first_node: Size) -> (Map<Border, Size>, Size) {
  var sections = Map<Border, Size>(), count = 0
  for place in drawing.places() {
    for side in [Side.east, Side.south] {
      start = Border { place, side }
      if sections.has(start) or not is_joined(drawing, place, side) { continue }
      trace_section(drawing, start, first_node + count, edit sections)
      count += 1
    }
  }

  (sections, count)
}

fn trace_section(drawing: Drawing, start: Border, node: Size, edit sections: Map<Border, Size>) {
  var pending: List<Border> = [start]
  while pending.pop() is some(next) {
    if sections.has(next) { continue }
    sections[next] = node
    far_tile = (beside(next.place, next.side), opposite(next.side))
    for (place, from) in [(next.place, next.side), far_tile] {
      for to in Side.all {
        if carries(drawing.tile(place), from, to) and is_joined(drawing, place, to) {
          pending.push(border(place, to))
        }
      }
    }
  }
}

fn fitting_link(symbol: Symbol, sections: Map<Border, Size>) -> Link? {
  kind: LinkKind = match symbol.kind {
    :tank => return none
    :valve => :valve
    :one_way => :one_way
    :pump => :pump
  }

  place = symbol.middle()
  inlet = sections.get(border(place, opposite(symbol.outlet))) else panic("no end is loose")
  outlet = sections.get(border(place, symbol.outlet)) else panic("no end is loose")
  Link { kind, tag: symbol.tag, place, inlet, outlet }
}

fn nozzles(tank: Symbol, node: Size, sections: Map<Border, Size>) -> List<Link> {
  var links = List<Link>()
  for offset in 0..tank.width {
    place = Place { ..tank.place, column: tank.place.column + offset }
    for side in Side.all {
      section = sections.get(border(place, side)) else continue
      links.push(Link { kind: :nozzle, tag: none, place, inlet: node, outlet: section })
    }
  }

  links
}
