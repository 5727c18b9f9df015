// Redraws the diagram for one check. The highlights are characters, so that they survive printing.
import printf
import ./checks { Check }
import ./drawing { Side }
import ./lineup { Position }
import ./mistakes { Place }
import ./pipework { border_at, tile_at }
import ./tracing { Diagram }

pub const key = """
  Pipes:  ### part of a problem   ═══ open to a tank   --- shut off
  Valves: O open   X closed   ? position unknown

  """

// A pipe is wet if liquid from a tank might reach it. A blocked pump's pipes are part of a problem,
// and may still be dry.
data Highlight { is_wet: Bool = false, is_problem: Bool = false }

pub fn draw(diagram: Diagram, check: Check) -> Text {
  claim before pipe_glyph(_, given, _, _) { are_highlights_of(check, given) }

  highlights = highlights_by_node(diagram, check)
  var valves = Map<Place, Position>()
  for id, link in diagram.network.links {
    if link.kind is :fitting(:valve) { valves[link.place] = check.lineup.position(id) }
  }

  var picture = ""
  for row, line in diagram.drawing.lines {
    // What comes before a note is ASCII, so each byte is a column.
    var redrawn = "    "
    for column, typed in line.typed.bytes {
      place = Place { row, column }
      redrawn.push_char(
        if valves.get(place) is some(position) {
          valve_glyph(position)
        } else {
          pipe_glyph(diagram, highlights, place, Char(typed))
        }
      )
    }

    // A note's # is replaced, since here it would look like a problem.
    if line.note is some(note) { redrawn += "//{printf.replace_control_chars(note)}" }
    picture += "{redrawn.trim_end()}\n"
  }

  picture
}

// Whether a node is on the path that's shown for an unintended connection, or is among the pipes of
// a blocked pump.
spec fn is_in_problem(check: Check, node: Size) -> Bool {
  (any found in check.connections {
    not found.is_allowed and any hop in found.route { hop.to == node }
  }) or any blocked in check.blocked_pumps { blocked.sections.has(node) }
}

spec fn are_highlights_of(check: Check, highlights: [Highlight]) -> Bool {
  every node, highlight in highlights {
    highlight.is_wet == check.reached.has(node)
      and highlight.is_problem == is_in_problem(check, node)
  }
}

fn highlights_by_node(diagram: Diagram, check: Check) -> List<Highlight> {
  claim are_highlights_of(check, result)

  var highlights = List.filled(diagram.network.links_at.size, Highlight {})
  for node in check.reached {
    invariant every each, highlight in highlights {
      highlight == Highlight { is_wet: check.reached.has(each) and not _rest.has(each) }
    }

    highlights[node].is_wet = true
  }

  for node in problem_nodes(check) { highlights[node].is_problem = true }
  highlights
}

// A node may be listed more than once.
fn problem_nodes(check: Check) -> List<Size> {
  claim every node: Size { result.has(node) == is_in_problem(check, node) }

  var nodes = List<Size>()
  for found in check.connections {
    if not found.is_allowed { nodes.append(found.route.map(hop => hop.to)) }
  }

  for blocked in check.blocked_pumps { nodes.extend(blocked.sections) }
  nodes
}

table valve_glyph(position: Position) -> Char {
  :open    => 'O'
  :closed  => 'X'
  :unknown => '?'
}

// Whether the pipe that leaves a tile by one side is wet.
spec fn is_wet(diagram: Diagram, highlights: [Highlight], place: Place, side: Side) -> Bool {
  section = diagram.sections.get(border_at(place, side)) else return false
  highlights.get(section) is some(highlight) and highlight.is_wet
}

// Anything but a pipe is left as it was typed.
fn pipe_glyph(diagram: Diagram, highlights: [Highlight], place: Place, typed: Char) -> Char {
  // A dry pipe is never drawn as open to a tank.
  claim result == typed
    or result == '#'
    or any side: Side { is_wet(diagram, highlights, place, side) }

  // At a crossing, the pipe on top is drawn that way whenever it's wet.
  spec is_crossing = tile_at(diagram.drawing, place.row, place.column) is :crossing
  claim if is_crossing and typed == '-' {
    result == if is_wet(diagram, highlights, place, :east) { '═' } else { typed }
  }

  claim if is_crossing and typed == '|' {
    result == if is_wet(diagram, highlights, place, :north) { '║' } else { typed }
  }

  tile = diagram.drawing.tile(place)
  if tile is not :pipe(_) | :joint | :crossing { return typed }

  // At a crossing, it's the pipe on top that shows.
  arms = Side.all.filter(side => {
    diagram.section_at(place, side) is not none
      and (tile is not :crossing or (side.axis is :across) == (typed == '-'))
  })

  section = diagram.section_at(place, arms[0]) else panic("an arm has a section")
  highlight = highlights[section]

  // A # at a crossing would look like a join.
  if highlight.is_problem and tile is not :crossing { return '#' }
  if not highlight.is_wet { return typed }
  double_line(arms.has(:north), arms.has(:east), arms.has(:south), arms.has(:west))
}

// A pipe always has at least two arms.
table double_line(north: Bool, east: Bool, south: Bool, west: Bool) -> Char {
  false | _     | false | _     => '═'
  _     | false | _     | false => '║'
  true  | true  | true  | true  => '╬'
  true  | true  | true  | false => '╠'
  true  | false | true  | true  => '╣'
  false | true  | true  | true  => '╦'
  true  | true  | false | true  => '╩'
  false | true  | true  | false => '╔'
  false | false | true  | true  => '╗'
  true  | true  | false | false => '╚'
  true  | false | false | true  => '╝'
}
