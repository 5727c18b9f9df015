// Finds what a planner may have meant in either of two ways, where a wrong guess could lose a pipe
// or a valve without leaving a loose end.
import ./drawing { Drawing, Side, beside }
import ./mistakes { Mistakes, Place }

pub fn note_doubtful_crossings(drawing: Drawing, edit mistakes: Mistakes) {
  for joint in drawing.places_of(:joint) {
    for side in Side.all {
      if not might_cross(drawing, joint, side) { continue }
      mistakes.add(
        joint,
        "this + may or may not cross the pipe {side.direction}. Put a pipe or a space between them",
      )
    }
  }
}

// Whether nothing but passing pipes lies between a + and another + or a tank, as in -+|+-. That may
// be a crossing or pipes side by side, and neither reading leaves a loose end.
fn might_cross(drawing: Drawing, joint: Place, side: Side) -> Bool {
  first = beside(joint, side)
  var place = first
  while drawing.tile(place) is :pipe(axis) and axis != side.axis { place = beside(place, side) }
  place != first and drawing.tile(place) is :joint | :tank
}

// Valves that touch each other are read as a tag, and so is an x that was meant for an X.
pub fn note_valves_in_tags(drawing: Drawing, edit mistakes: Mistakes) {
  for label in drawing.labels {
    if label.text.bytes.all(byte => byte is 'X' | 'x' | '-') {
      mistakes.add(
        label.place,
        "{label.text} may be valves or a tag. "
          + "Write X for one valve or X-X for two, or give the tag another letter or a digit",
      )
    }
  }
}

pub fn note_arrows_in_tags(drawing: Drawing, edit mistakes: Mistakes) {
  for (place, letter) in arrows_in_tags(drawing) {
    mistakes.add(
      place,
      if letter == 'v' {
        "this v may be a one-way valve or part of a tag. Space it out, or write V"
      } else {
        "this V may be a one-way valve or a tag. Write v, or move the tag"
      },
    )
  }
}

// A v that touches a letter is read as part of a tag, even in vv, and so is a V that was meant for
// a v. These are the ones that stand where a one-way valve could, and where losing it would leave
// no loose end.
fn arrows_in_tags(drawing: Drawing) -> List<(Place, u8)> {
  var letters = Map<Place, u8>()
  for label in drawing.labels {
    is_all_arrows = label.text.bytes.all(byte => byte is 'v' | 'V')
    for offset, byte in label.text.bytes {
      if byte == 'v' or is_all_arrows {
        letters[Place { ..label.place, column: label.place.column + offset }] = byte
      }
    }
  }

  letters.filter_map((place, letter) => {
    if drawing.tile(beside(place, :north)) is not :joint | :tank { return none }
    var below = place
    while letters.has(below) { below = beside(below, :south) }
    if drawing.tile(below) is :joint | :tank { (place, letter) } else { none }
  })
}
