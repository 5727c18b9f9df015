// Redraws the diagram for one check. The highlights are characters, so that they survive printing.
import printf
import ./checks { Check }
import ./connections { Connection }
import ./drawing { Side }
import ./lineup { Position }
import ./mistakes { Place }
import ./pipework { border_at, tile_at }
import ./pumps { BlockedPump }
import ./tracing { Diagram }

pub const key = """
  Pipes:  ### part of a problem   ═══ open to a tank   --- shut off
  Valves: O open   X closed   ? position unknown

  """

type Highlight = shut_off | reached | problem

pub fn draw(diagram: Diagram, check: Check) -> Text {
  highlights = highlights_by_node(diagram, check)
  var valves = Map<Place, Position>()
  for id, link in diagram.network.links {
    if link.kind is :fitting(:valve) { valves[link.place] = check.lineup.position(id) }
  }

  var picture = ""
  for row, line in diagram.drawing.lines {
    // What comes before a note is ASCII, so each byte is a column.
    var redrawn = "    "
    for column, typed in line.typed.bytes {
      place = Place { row, column }
      redrawn.push_char(
        if valves.get(place) is some(position) {
          valve_glyph(position)
        } else {
          pipe_glyph(diagram, check, highlights, place, Char(typed))
        }
      )
    }

    // A note's # is replaced, since here it would look like a problem.
    if line.note is some(note) { redrawn += "//{printf.replace_control_chars(note)}" }
    picture += "{redrawn.trim_end()}\n"
  }

  picture
}

spec fn highlight_of(
  node: Size,
  reached: Set<Size>,
  connections: [Connection],
  blocked_pumps: [BlockedPump],
) -> Highlight {
  is_on_path = any found in connections {
    not found.is_allowed and any hop in found.route { hop.to == node }
  }

  is_blocked_off = any blocked in blocked_pumps { blocked.sections.has(node) }
  if is_on_path or is_blocked_off {
    :problem
  } else if reached.has(node) {
    :reached
  } else {
    :shut_off
  }
}

spec fn are_highlights_of(check: Check, highlights: [Highlight]) -> Bool {
  every node, highlight in highlights {
    highlight == highlight_of(node, check.reached, check.connections, check.blocked_pumps)
  }
}

fn highlights_by_node(diagram: Diagram, check: Check) -> List<Highlight> {
  claim are_highlights_of(check, result)

  var highlights = List.filled(diagram.network.links_at.size, Highlight.shut_off)
  for node in check.reached {
    invariant every each, highlight in highlights {
      highlight
        == if _rest.has(each) { :shut_off } else { highlight_of(each, check.reached, [], []) }
    }

    highlights[node] = :reached
  }

  for done, connection in check.connections {
    invariant every node, highlight in highlights {
      highlight == highlight_of(node, check.reached, check.connections[..done], [])
    }

    if not connection.is_allowed {
      mark_problem(edit highlights, connection.route.map(hop => hop.to))
    }
  }

  for done, blocked in check.blocked_pumps {
    invariant every node, highlight in highlights {
      highlight == highlight_of(node, check.reached, check.connections, check.blocked_pumps[..done])
    }

    mark_problem(edit highlights, blocked.sections)
  }

  highlights
}

fn mark_problem(edit highlights: [Highlight], nodes: [Size]) {
  claim every node, highlight in highlights {
    highlight == if nodes.has(node) { :problem } else { (old highlights)[node] }
  }

  for node in nodes { highlights[node] = :problem }
}

table valve_glyph(position: Position) -> Char {
  :open    => 'O'
  :closed  => 'X'
  :unknown => '?'
}

// Whether liquid from a tank might reach the pipe that leaves a tile by one side.
spec fn is_wet(diagram: Diagram, check: Check, place: Place, side: Side) -> Bool {
  diagram.sections.get(border_at(place, side)) is some(section) and check.reached.has(section)
}

// Anything but a pipe is left as it was typed.
fn pipe_glyph(
  diagram: Diagram,
  check: Check,
  highlights: [Highlight],
  place: Place,
  typed: Char,
) -> Char {
  proved require are_highlights_of(check, highlights)

  // A dry pipe is never drawn as open to a tank.
  claim result == typed or result == '#' or any side: Side { is_wet(diagram, check, place, side) }

  // At a crossing, the pipe on top is drawn that way whenever it's wet.
  spec is_crossing = tile_at(diagram.drawing, place.row, place.column) is :crossing
  claim if is_crossing and typed == '-' {
    result == if is_wet(diagram, check, place, :east) { '═' } else { typed }
  }

  claim if is_crossing and typed == '|' {
    result == if is_wet(diagram, check, place, :north) { '║' } else { typed }
  }

  tile = diagram.drawing.tile(place)
  if tile is not :pipe(_) | :joint | :crossing { return typed }

  // At a crossing, it's the pipe on top that shows.
  arms = Side.all.filter(side => {
    diagram.section_at(place, side) is not none
      and (tile is not :crossing or (side.axis is :across) == (typed == '-'))
  })

  section = diagram.section_at(place, arms[0]) else panic("an arm has a section")
  doubled = double_line(arms.has(:north), arms.has(:east), arms.has(:south), arms.has(:west))
  match highlights[section] {
    :shut_off => typed
    :reached => doubled

    // A # there would look like a join. A pump's pipes may be part of a problem, and still be dry.
    :problem if tile is :crossing => if check.reached.has(section) { doubled } else { typed }
    :problem => '#'
  }
}

// A pipe always has at least two arms.
table double_line(north: Bool, east: Bool, south: Bool, west: Bool) -> Char {
  false | _     | false | _     => '═'
  _     | false | _     | false => '║'
  true  | true  | true  | true  => '╬'
  true  | true  | true  | false => '╠'
  true  | false | true  | true  => '╣'
  false | true  | true  | true  => '╦'
  true  | true  | false | true  => '╩'
  false | true  | true  | false => '╔'
  false | false | true  | true  => '╗'
  true  | true  | false | false => '╚'
  true  | false | false | true  => '╝'
}
