// Decides which neighboring tiles are joined, and refuses a loose end, a lost branch or a stray
// tank. A gap that was let through would look like a closed valve, and could hide a path.
import ./drawing { Axis, Drawing, Edge, Side, Symbol, Tile, beside, opposite }
import ./mistakes { Mistake, Mistakes, Place }
import ./pipework {
  has_arm, has_no_idle_joint, has_no_loose_end, is_properly_joined, joins_what_it_touches,
}

// What a tile offers on one of its sides. A pipe has to be joined to something, and the rest don't.
type End = wall | pipe | joint | tank | cap

fn end_of(tile: Tile, side: Side) -> End {
  match tile {
    :blank | :flank(_) => :wall
    :pipe(axis) | :fitting(axis) => if axis == side.axis { :pipe } else { :wall }
    :casing => if side.axis is :across { :pipe } else { :wall }
    :crossing => :pipe
    :joint => :joint
    :tank => :tank
    :cap => :cap
  }
}

table meet(one: End, other: End) -> Bool {
  :wall  | _      => false
  _      | :wall  => false
  :pipe  | _      => true
  _      | :pipe  => true
  :joint | :joint => true
  _      | _      => false
}

claim every one: End, other: End { meet(one, other) == meet(other, one) }

pub fn is_joined(drawing: Drawing, place: Place, side: Side) -> Bool {
  claim result == has_arm(drawing, place, side)

  neighbor = drawing.tile(beside(place, side))
  meet(end_of(drawing.tile(place), side), end_of(neighbor, opposite(side)))
}

pub fn note_loose_ends(drawing: Drawing, edit mistakes: Mistakes) {
  claim if mistakes.found.is_empty() {
    every place: Place { has_no_loose_end(drawing, place) }
  }

  places = drawing.places()
  for done, place in places {
    invariant if mistakes.found.is_empty() {
      every at in 0..done { has_no_loose_end(drawing, places[at]) }
    }

    tile = drawing.tile(place)
    for side in Side.all {
      if end_of(tile, side) is :pipe and not is_joined(drawing, place, side) {
        mistakes.add(place, "loose end {side.direction}. Join pipes with a +, or cap one with a *")
      }
    }
  }
}

pub fn note_misplaced_caps(drawing: Drawing, edit mistakes: Mistakes) {
  for cap in drawing.places_of(:cap) {
    if join_count(drawing, cap) != 1 { mistakes.add(cap, "a * has to cap exactly one pipe") }
  }
}

pub fn note_misplaced_joints(drawing: Drawing, edit mistakes: Mistakes) {
  for joint in drawing.places_of(:joint) {
    if Side.all.any(side => drawing.tile(beside(joint, side)) is :tank) {
      // It may be a nozzle, or a corner that happens to pass by, and a wrong guess hides a problem.
      mistakes.add(joint, "a + can't touch a tank. Put a pipe or a space between them")
    } else if join_count(drawing, joint) < 2 {
      mistakes.add(joint, "a + has to join at least two pipes")
    }
  }
}

fn join_count(drawing: Drawing, place: Place) -> Size {
  Side.all.count(side => is_joined(drawing, place, side))
}

// Refuses a + in a straight pipe. It may be all that's left of a branch that was read as part of a
// note or a tag, or that meets the side of something.
pub fn check_idle_joints(drawing: Drawing) {
  claim succeeds == every place: Place { has_no_idle_joint(drawing, place) }

  var mistakes = Mistakes()
  places = drawing.places()
  for done, place in places {
    invariant mistakes.found.is_empty()
      == every at in 0..done { has_no_idle_joint(drawing, places[at]) }

    if drawing.tile(place) is :joint and not turns_or_branches(drawing, place) {
      mistakes.add(
        place,
        "this + neither turns nor branches. Finish the branch, or type a plain pipe",
      )
    }
  }

  mistakes.refuse_if_any()
}

fn turns_or_branches(drawing: Drawing, joint: Place) -> Bool {
  Axis.all.all(axis => Side.all.any(side => side.axis == axis and is_joined(drawing, joint, side)))
}

// Refuses a tank that nothing runs into, or that only looks joined to something that it touches.
pub fn check_tanks(drawing: Drawing, tanks: [Symbol]) {
  claim succeeds == every tank in tanks { is_properly_joined(drawing, tank) }

  var mistakes = Mistakes()
  for done, tank in tanks {
    invariant mistakes.found.is_empty()
      == every at in 0..done { is_properly_joined(drawing, tanks[at]) }

    if tank_mistake(drawing, tank) is some(mistake) { mistakes.add(mistake.place, mistake.message) }
  }

  mistakes.refuse_if_any()
}

fn tank_mistake(drawing: Drawing, tank: Symbol) -> Mistake? {
  claim (result is none) == is_properly_joined(drawing, tank)

  name = tank.tag else panic("attach_tags refuses a tank that has no tag")
  edges = tank.edges()
  if edges.first_where(edge => touches_a_side(drawing, tank, edge)) is some(touch) {
    return Mistake {
      place: touch.place,
      message: "{name} touches the side of the pipework at {beside(touch.place, touch.side)}, which "
        + "doesn't join them. Move them apart, and draw a pipe between them if they connect",
    }
  }

  if edges.any(edge => is_joined(drawing, edge.place, edge.side)) { return none }
  Mistake {
    place: tank.place,
    message: "nothing runs into {name}. "
      + "Draw its pipe, or if it's a spare, a capped stub such as [{name}]-*",
  }
}

fn touches_a_side(drawing: Drawing, tank: Symbol, edge: Edge) -> Bool {
  claim result == not joins_what_it_touches(drawing, tank, edge.place, edge.side)

  Edge { place, side } = edge
  match drawing.tile(beside(place, side)) {
    :blank | :cap | :tank => false

    // A tank that's at the end of an upright pump is over or under its brackets too.
    :flank(inward) => {
      front = beside(place, inward)
      not (tank.has(front) and is_joined(drawing, front, side))
    }
    else => not is_joined(drawing, place, side)
  }
}
