// Says which of a diagram's mistakes are reported together.
import ./doubts { note_arrows_in_tags, note_doubtful_crossings, note_valves_in_tags }
import ./drawing { Drawing }
import ./joins { note_loose_ends, note_misplaced_caps, note_misplaced_joints }
import ./mistakes { Mistakes, Place }
import ./pipework { has_no_loose_end }

// These share a round, since one slip often causes several, as XX does two loose ends. Where one +
// has several mistakes, they're listed in this order.
pub fn check_pipework(drawing: Drawing) {
  claim if succeeds {
    every place: Place { has_no_loose_end(drawing, place) }
  }

  var mistakes = Mistakes()
  note_misplaced_caps(drawing, edit mistakes)
  note_misplaced_joints(drawing, edit mistakes)
  note_doubtful_crossings(drawing, edit mistakes)
  note_valves_in_tags(drawing, edit mistakes)
  note_arrows_in_tags(drawing, edit mistakes)
  note_loose_ends(drawing, edit mistakes)
  mistakes.refuse_if_any()
}
