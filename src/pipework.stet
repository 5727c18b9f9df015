// Says how the tiles of a drawing are joined, in the words of README.md, for the claims of other
// modules. Nothing here is built into the program, and nothing here calls the tracing that it
// judges.
import ./drawing { Axis, Drawing, Side, Symbol, Tile, opposite }
import ./mistakes { Place }
import ./network { Link, Network }
import ./tracing { Border }

pub spec fn tile_at(drawing: Drawing, row: Int, column: Int) -> Tile {
  is_typed = 0 <= row < drawing.tiles.size and 0 <= column < drawing.tiles[row].size
  if is_typed { drawing.tiles[row][column] } else { :blank }
}

pub spec fn tile_along(drawing: Drawing, start: Place, axis: Axis, distance: Int) -> Tile {
  match axis {
    :across => tile_at(drawing, start.row, start.column + distance)
    :down => tile_at(drawing, start.row + distance, start.column)
  }
}

// Whether a place comes after `start` along an axis, and is nearer than `distance`.
pub spec fn is_short_of(start: Place, axis: Axis, distance: Int, place: Place) -> Bool {
  match axis {
    :across => place.row == start.row and 0 < place.column - start.column < distance
    :down => place.column == start.column and 0 < place.row - start.row < distance
  }
}

// Whether the pipe at `start` meets a run of others that lie square to it, one of them at `place`,
// and goes on at their far side.
pub spec fn passes_under(drawing: Drawing, start: Place, place: Place) -> Bool {
  tile_at(drawing, start.row, start.column) is :pipe(axis) and any distance: Int {
    is_short_of(start, axis, distance, place)
      and tile_along(drawing, start, axis, distance) == :pipe(axis)
      and every nearer in 1..distance {
        tile_along(drawing, start, axis, nearer) is :pipe(other) and other != axis
      }
  }
}

pub spec fn has_pipe_along(tile: Tile, axis: Axis) -> Bool {
  match tile {
    :pipe(along) | :fitting(along) => along == axis
    :casing => axis is :across
    :crossing => true
    :blank | :joint | :cap | :tank | :flank(_) => false
  }
}

// Whether a tile is joined to its neighbor on one side.
pub spec fn has_arm(drawing: Drawing, place: Place, side: Side) -> Bool {
  here = tile_at(drawing, place.row, place.column)
  match side {
    :north => are_joined(here, tile_at(drawing, place.row - 1, place.column), :down)
    :south => are_joined(here, tile_at(drawing, place.row + 1, place.column), :down)
    :west => are_joined(here, tile_at(drawing, place.row, place.column - 1), :across)
    :east => are_joined(here, tile_at(drawing, place.row, place.column + 1), :across)
  }
}

spec fn are_joined(one: Tile, other: Tile, axis: Axis) -> Bool {
  runs_into(one, other, axis) or runs_into(other, one, axis) or (one is :joint and other is :joint)
}

spec fn runs_into(pipe: Tile, other: Tile, axis: Axis) -> Bool {
  has_pipe_along(pipe, axis) and (has_pipe_along(other, axis) or other is :joint | :cap | :tank)
}

pub spec fn has_no_loose_end(drawing: Drawing, place: Place) -> Bool {
  every side: Side {
    if has_pipe_along(tile_at(drawing, place.row, place.column), side.axis) {
      has_arm(drawing, place, side)
    }
  }
}

// Whether any + that's here is a corner or a branch, and so is joined both across and down.
pub spec fn has_no_idle_joint(drawing: Drawing, place: Place) -> Bool {
  if tile_at(drawing, place.row, place.column) is :joint {
    (has_arm(drawing, place, :west) or has_arm(drawing, place, :east))
      and (has_arm(drawing, place, :north) or has_arm(drawing, place, :south))
  }
}

// Whether something runs into a tank, and every pipe or fitting that touches it is joined to it.
pub spec fn is_properly_joined(drawing: Drawing, tank: Symbol) -> Bool {
  (any place: Place, side: Side { covers(tank, place) and has_arm(drawing, place, side) })
    and every place: Place, side: Side {
      if covers(tank, place) { joins_what_it_touches(drawing, tank, place, side) }
    }
}

pub spec fn joins_what_it_touches(
  drawing: Drawing,
  tank: Symbol,
  place: Place,
  side: Side,
) -> Bool {
  match tile_at(drawing, place.row + side.rows, place.column + side.columns) {
    :blank | :cap | :tank => true
    :pipe(_) | :crossing | :joint | :fitting(_) | :casing => has_arm(drawing, place, side)

    // A pump is joined by its arrow, which is next to this bracket.
    :flank(inward) => any front: Place {
      front.row == place.row + inward.rows
        and front.column == place.column + inward.columns
        and covers(tank, front)
        and has_arm(drawing, front, side)
    }
  }
}

// The line on one side of a tile. Those that are off the paper are never joined, so they may
// coincide.
pub spec fn border_at(place: Place, side: Side) -> Border {
  match side {
    :east | :south => Border { place, side }
    :west => Border { place: Place { ..place, column: max(place.column, 0) - 1 }, side: :east }
    :north => Border { place: Place { ..place, row: max(place.row, 0) - 1 }, side: :south }
  }
}

// Liquid comes into a tile by one side, and leaves by another.
pub data Move { place: Place, from: Side, to: Side }

// Whether a move is through plain pipe. Liquid turns only at a +, and never at a crossing.
pub spec fn is_piped(drawing: Drawing, move: Move) -> Bool {
  tile = tile_at(drawing, move.place.row, move.place.column)
  has_arm(drawing, move.place, move.from)
    and has_arm(drawing, move.place, move.to)
    and (tile is :joint
      or (tile is :pipe(_) | :casing | :crossing and move.from.axis == move.to.axis))
}

pub spec fn is_join(drawing: Drawing, line: Border) -> Bool {
  line.side is :east | :south and has_arm(drawing, line.place, line.side)
}

// Whether one tile of plain pipe leads from one border to the other.
pub spec fn leads_on(drawing: Drawing, one: Border, other: Border) -> Bool {
  any move: Move {
    is_piped(drawing, move)
      and one == border_at(move.place, move.from)
      and other == border_at(move.place, move.to)
  }
}

pub proof fn pipe_leads_both_ways(drawing: Drawing, one: Border, other: Border) {
  claim if leads_on(drawing, one, other) { leads_on(drawing, other, one) }

  prove every move: Move {
    if is_piped(drawing, move) {
      leads_on(drawing, border_at(move.place, move.to), border_at(move.place, move.from))
    }
  } by {
    prove is_piped(drawing, Move { place: move.place, from: move.to, to: move.from })
  }
}

// Whether no plain pipe leads into a region or out of it.
pub spec fn is_sealed(drawing: Drawing, region: Set<Border>) -> Bool {
  every one: Border, other: Border {
    if leads_on(drawing, one, other) { region.has(one) == region.has(other) }
  }
}

// Whether plain pipe runs from one border to the other, so that they can't be sealed apart.
pub spec fn are_connected(drawing: Drawing, one: Border, other: Border) -> Bool {
  every region: Set<Border> {
    if is_sealed(drawing, region) { region.has(one) == region.has(other) }
  }
}

// Whether pipe that's joined is all in one section.
pub spec fn keeps_together(drawing: Drawing, sections: Map<Border, Size>) -> Bool {
  every one: Border, other: Border {
    if leads_on(drawing, one, other) { sections.get(one) == sections.get(other) }
  }
}

// Whether pipes that aren't connected are in different sections.
pub spec fn keeps_apart(drawing: Drawing, sections: Map<Border, Size>) -> Bool {
  every one: Border, other: Border {
    if sections.has(one) and sections.get(one) == sections.get(other) {
      are_connected(drawing, one, other)
    }
  }
}

// Whether every join has a section, and two have the same one just when plain pipe connects them.
pub spec fn are_sections(drawing: Drawing, sections: Map<Border, Size>) -> Bool {
  (every line: Border { sections.has(line) == is_join(drawing, line) })
    and keeps_together(drawing, sections)
    and keeps_apart(drawing, sections)
}

// Tank n is node n of the network.
pub spec fn tanks_of(drawing: Drawing) -> [Symbol] {
  drawing.symbols.filter(symbol => symbol.kind is :tank)
}

// Fitting n is link n of the network.
pub spec fn fittings_of(drawing: Drawing) -> [Symbol] {
  drawing.symbols.filter(symbol => symbol.kind is not :tank)
}

pub spec fn is_middle_of(symbol: Symbol, place: Place) -> Bool {
  place.row == symbol.place.row and place.column == symbol.place.column + symbol.width / 2
}

pub spec fn covers(symbol: Symbol, place: Place) -> Bool {
  place.row == symbol.place.row and 0 <= place.column - symbol.place.column < symbol.width
}

// Whether a link has a fitting's kind and tag, and leads from the section behind it to the one
// ahead.
pub spec fn is_link_of(fitting: Symbol, sections: Map<Border, Size>, link: Link) -> Bool {
  fitting.kind is :fitting(kind)
    and link.kind == :fitting(kind)
    and link.tag == fitting.tag
    and is_middle_of(fitting, link.place)
    and sections.get(border_at(link.place, opposite(fitting.outlet))) == link.inlet
    and sections.get(border_at(link.place, fitting.outlet)) == link.outlet
}

pub spec fn meets(tank: Symbol, sections: Map<Border, Size>, section: Size) -> Bool {
  any place: Place, side: Side {
    covers(tank, place) and sections.get(border_at(place, side)) == section
  }
}

// Whether these are nozzles from each tank to just the sections that meet it.
pub spec fn are_nozzles(tanks: [Symbol], sections: Map<Border, Size>, links: [Link]) -> Bool {
  (every link in links {
    link.kind is :nozzle
      and link.inlet < tanks.size
      and meets(tanks[link.inlet], sections, link.outlet)
  })
    and every node in 0..tanks.size, section: Size {
      if meets(tanks[node], sections, section) {
        any link in links { link.inlet == node and link.outlet == section }
      }
    }
}

// Whether the network has the drawing's tanks and fittings, between these sections, and no more.
pub spec fn is_network_of(drawing: Drawing, sections: Map<Border, Size>, network: Network) -> Bool {
  tanks = tanks_of(drawing)
  fittings = fittings_of(drawing)
  network.tanks.size == tanks.size
    and (every node, tank in tanks { tank.tag == network.tanks[node] })
    and (every _, node in sections { node >= tanks.size })
    and network.links.size >= fittings.size
    and (every id, fitting in fittings { is_link_of(fitting, sections, network.links[id]) })
    and are_nozzles(tanks, sections, network.links[fittings.size..])
}
