// Decides which neighboring tiles are joined, and refuses a loose end, a lost branch or a stray
// tank. A gap that was let through would look like a closed valve, and could hide a path.
import ./drawing { Axis, Drawing, Edge, Side, Symbol, Tile, beside, opposite }
import ./mistakes { Mistake, Mistakes, Place }
import ./pipework {
  covers, has_arm, has_no_idle_joint, has_no_loose_end, is_properly_joined, joins_what_it_touches,
}

// What a tile offers on one of its sides. A pipe has to be joined to something, and the rest don't.
type End = wall | pipe | joint | tank | cap

fn end_of(tile: Tile, side: Side) -> End {
  match tile {
    :blank | :flank(_) => :wall
    :pipe(axis) | :fitting(axis) => if axis == side.axis { :pipe } else { :wall }
    :casing => if side.axis is :across { :pipe } else { :wall }
    :crossing => :pipe
    :joint => :joint
    :tank => :tank
    :cap => :cap
  }
}

table meet(one: End, other: End) -> Bool {
  :wall  | _      => false
  _      | :wall  => false
  :pipe  | _      => true
  _      | :pipe  => true
  :joint | :joint => true
  _      | _      => false
}

claim every one: End, other: End { meet(one, other) == meet(other, one) }

pub fn is_joined(drawing: Drawing, place: Place, side: Side) -> Bool {
  claim result == has_arm(drawing, place, side)

  neighbor = drawing.tile(beside(place, side))
  meet(end_of(drawing.tile(place), side), end_of(neighbor, opposite(side)))
}

pub fn check_ends(drawing: Drawing) {
  claim if succeeds {
    every place: Place { has_no_loose_end(drawing, place) }
  }

  var mistakes = Mistakes()
  places = drawing.places()
  for done, place in places {
    invariant if mistakes.found.is_empty() {
      every at in 0..done { has_no_loose_end(drawing, places[at]) }
    }

    tile = drawing.tile(place)
    join_count = Side.all.count(side => is_joined(drawing, place, side))
    if tile is :joint and Side.all.any(side => drawing.tile(beside(place, side)) is :tank) {
      // It may be a nozzle, or a corner that happens to pass by, and a wrong guess hides a problem.
      mistakes.add(place, "a + can't touch a tank. Put a pipe or a space between them")
    } else if tile is :joint and join_count < 2 {
      mistakes.add(place, "a + has to join at least two pipes")
    } else if tile is :cap and join_count != 1 {
      mistakes.add(place, "a * has to cap exactly one pipe")
    }

    for side in Side.all {
      if end_of(tile, side) is :pipe and not is_joined(drawing, place, side) {
        mistakes.add(place, "loose end {direction(side)}. Join pipes with a +, or cap one with a *")
      } else if tile is :joint and might_cross(drawing, place, side) {
        mistakes.add(
          place,
          "this + may or may not cross the pipe {direction(side)}. Put a pipe or a space between them",
        )
      }
    }
  }

  for label in drawing.labels {
    if might_be_valves(label.text) {
      mistakes.add(
        label.place,
        "{label.text} may be valves or a tag. "
          + "Write X for one valve or X-X for two, or give the tag another letter or a digit",
      )
    }
  }

  for (place, letter) in arrows_in_tags(drawing) {
    mistakes.add(
      place,
      if letter == 'v' {
        "this v may be a one-way valve or part of a tag. Space it out, or write V"
      } else {
        "this V may be a one-way valve or a tag. Write v, or move the tag"
      },
    )
  }

  mistakes.refuse_if_any()
}

// Whether nothing but passing pipes lies between a + and another + or a tank, as in -+|+-. That may
// be a crossing or pipes side by side, and neither reading leaves a loose end.
fn might_cross(drawing: Drawing, joint: Place, side: Side) -> Bool {
  first = beside(joint, side)
  var place = first
  while drawing.tile(place) is :pipe(axis) and axis != side.axis { place = beside(place, side) }
  place != first and drawing.tile(place) is :joint | :tank
}

// Valves that touch each other are read as a tag, and so is an x that was meant for an X.
fn might_be_valves(tag: Str) -> Bool { tag.bytes.all(byte => byte is 'X' | 'x' | '-') }

// A v that touches a letter is read as part of a tag, even in vv, and so is a V that was meant for
// a v. These are the ones that stand where a one-way valve could, and where losing it would leave
// no loose end.
fn arrows_in_tags(drawing: Drawing) -> List<(Place, u8)> {
  var letters = Map<Place, u8>()
  for label in drawing.labels {
    is_all_arrows = label.text.bytes.all(byte => byte is 'v' | 'V')
    for offset, byte in label.text.bytes {
      if byte == 'v' or is_all_arrows {
        letters[Place { ..label.place, column: label.place.column + offset }] = byte
      }
    }
  }

  letters.filter_map((place, letter) => {
    if drawing.tile(beside(place, :north)) is not :joint | :tank { return none }
    var below = place
    while letters.has(below) { below = beside(below, :south) }
    if drawing.tile(below) is :joint | :tank { (place, letter) } else { none }
  })
}

// Refuses a + in a straight pipe. It may be all that's left of a branch that was read as part of a
// note or a tag, or that meets the side of something.
pub fn check_joints(drawing: Drawing) {
  claim succeeds == every place: Place { has_no_idle_joint(drawing, place) }

  var mistakes = Mistakes()
  places = drawing.places()
  for done, place in places {
    invariant mistakes.found.is_empty()
      == every at in 0..done { has_no_idle_joint(drawing, places[at]) }

    if drawing.tile(place) is :joint and not turns_or_branches(drawing, place) {
      mistakes.add(
        place,
        "this + neither turns nor branches. Finish the branch, or type a plain pipe",
      )
    }
  }

  mistakes.refuse_if_any()
}

fn turns_or_branches(drawing: Drawing, joint: Place) -> Bool {
  Axis.all.all(axis => Side.all.any(side => side.axis == axis and is_joined(drawing, joint, side)))
}

// Refuses a tank that nothing runs into, or that only looks joined to something that it touches.
pub fn check_tanks(drawing: Drawing, tanks: [Symbol]) {
  claim succeeds == every tank in tanks { is_properly_joined(drawing, tank) }

  var mistakes = Mistakes()
  for done, tank in tanks {
    invariant mistakes.found.is_empty()
      == every at in 0..done { is_properly_joined(drawing, tanks[at]) }

    if tank_mistake(drawing, tank) is some(mistake) { mistakes.add(mistake.place, mistake.message) }
  }

  mistakes.refuse_if_any()
}

fn tank_mistake(drawing: Drawing, tank: Symbol) -> Mistake? {
  claim (result is none) == is_properly_joined(drawing, tank)

  name = tank.tag else panic("attach_tags refuses a tank that has no tag")
  edges = tank.edges()
  if edges.first_where(edge => touches_a_side(drawing, tank, edge)) is some(touch) {
    return Mistake {
      place: touch.place,
      message: "{name} touches the side of the pipework at {beside(touch.place, touch.side)}, which "
        + "doesn't join them. Move them apart, and draw a pipe between them if they connect",
    }
  }

  if edges.any(edge => is_joined(drawing, edge.place, edge.side)) { return none }
  Mistake {
    place: tank.place,
    message: "nothing runs into {name}. "
      + "Draw its pipe, or if it's a spare, a capped stub such as [{name}]-*",
  }
}

fn touches_a_side(drawing: Drawing, tank: Symbol, edge: Edge) -> Bool {
  claim result == not joins_what_it_touches(drawing, tank, edge.place, edge.side)

  Edge { place, side } = edge
  match drawing.tile(beside(place, side)) {
    :blank | :cap | :tank => false

    // A tank that's at the end of an upright pump is over or under its brackets too.
    :flank(inward) => {
      front = beside(place, inward)
      not (tank.has(front) and is_joined(drawing, front, side))
    }
    else => not is_joined(drawing, place, side)
  }
}

table direction(side: Side) -> Str {
  :north => "above"
  :east  => "on the right"
  :south => "below"
  :west  => "on the left"
}
