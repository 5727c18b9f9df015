// Reads a diagram in eight rounds. The mistakes that one round finds are reported together, and
// the later rounds wait until they're mended, since one mistake often looks like several others.
import ./doubts { note_arrows_in_tags, note_doubtful_crossings, note_valves_in_tags }
import ./drawing { Drawing, read_characters }
import ./joins {
  check_idle_joints, check_tanks, note_loose_ends, note_misplaced_caps, note_misplaced_joints,
}
import ./lines { read_lines }
import ./mistakes { Mistakes, Place }
import ./pipework { has_no_loose_end }
import ./tags { attach_tags }
import ./tracing { Diagram, trace_diagram }

pub fn read_diagram(text: Str) -> Diagram {
  var drawing = read_drawing(text)       // 1 to 3, which are below.
  check_pipework(drawing)                // 4. Loose ends, and what could be read in two ways.
  attach_tags(edit drawing)              // 5. Tags that are missing, stray, tied or repeated.
  check_has_tanks(drawing)               // 6. No tanks at all.
  check_tanks(drawing, drawing.tanks())  // 7. A tank that has no pipe, or touches the side of one.
  check_idle_joints(drawing)             // 8. A straight +, which any of those may have caused.
  trace_diagram(drawing)
}

pub fn read_drawing(text: Str) -> Drawing {
  lines = read_lines(text)              // 1. Odd line breaks, and a # that may be in a tag.
  var drawing = read_characters(lines)  // 2. Characters that aren't part of any symbol.
  drawing.turn_valves()                 // 3. A valve whose direction is unclear.
  drawing.mark_crossings()
  drawing
}

// These share a round, since one slip often causes several, as XX does two loose ends. Where one +
// has several mistakes, they're listed in this order.
pub fn check_pipework(drawing: Drawing) {
  claim if succeeds {
    every place: Place { has_no_loose_end(drawing, place) }
  }

  var mistakes = Mistakes()
  note_misplaced_caps(drawing, edit mistakes)
  note_misplaced_joints(drawing, edit mistakes)
  note_doubtful_crossings(drawing, edit mistakes)
  note_valves_in_tags(drawing, edit mistakes)
  note_arrows_in_tags(drawing, edit mistakes)
  note_loose_ends(drawing, edit mistakes)
  mistakes.refuse_if_any()
}

fn check_has_tanks(drawing: Drawing) {
  var mistakes = Mistakes()
  if not drawing.symbols.any(symbol => symbol.kind is :tank) {
    mistakes.add(Place { row: 0, column: 0 }, "the diagram has no tanks")
  }

  mistakes.refuse_if_any()
}
