import ./diagram_reader { check_pipework, read_drawing }
import ./helpers { refusal_of }

// The drawing, once it has been through check_pipework and the rounds before that.
pub fn checked_drawing(text: Str) -> Drawing {
  drawing = read_drawing(text)
  check_pipework(drawing)
  drawing
}

pub fn loose_end(place: Str, direction: Str) -> Text {
  "{place} loose end {direction}. Join pipes with a +, or cap one with a *"
}

test "accepts pipework whose every end is joined or capped" {
  expect refusal_of(checked_drawing, """
    [T1]-X-+-(>)->-[T2]
     |     |        |
     v   *-|--------+
    (v)    X
     |     |
     +-----+-[T3]
    """)
    .is_empty()
}

test "refuses a gap in a pipe" {
  expect refusal_of(checked_drawing, "[T1]- -[T2]")
    == [loose_end("1:5", "on the right"), loose_end("1:7", "on the left")]
  expect refusal_of(checked_drawing, "[T1]\n |\n  |\n[T2]")
    == [loose_end("2:2", "below"), loose_end("3:3", "above")]
}

test "refuses a branch that has no +" {
  expect refusal_of(checked_drawing, "*---*\n  |\n  *") == [loose_end("2:3", "above")]
}

test "refuses a tag that's typed in the line of a pipe" {
  expect refusal_of(checked_drawing, "*-V1-*")
    == [loose_end("1:2", "on the right"), loose_end("1:5", "on the left")]
}

test "refuses a one-way valve or a pump that points across its pipe" {
  expect not refusal_of(checked_drawing, each("*-^-*", "*-(v)-*", " *\n |\n(>)\n |\n *")).is_empty()
}

test "refuses a crossing with an arm missing" {
  expect refusal_of(checked_drawing, "  *\n*-|-*") == [loose_end("2:3", "below")]
}

test "refuses a crossing that has no pipe on its far side" {
  expect refusal_of(checked_drawing, "  *\n*-|+-*\n  *|\n   *")
    == [loose_end("2:2", "on the right")]
}

test "refuses a + or a * that's misused" {
  expect refusal_of(checked_drawing, "*-+") == ["1:3 a + has to join at least two pipes"]
  expect refusal_of(checked_drawing, "*-*-*") == ["1:3 a * has to cap exactly one pipe"]
}

test "refuses a + that touches a tank" {
  expect refusal_of(checked_drawing, "[T1]\n*-+-*")
    == ["2:3 a + can't touch a tank. Put a pipe or a space between them"]
}

test "pipes, caps and tanks that only lie side by side aren't joined" {
  drawing = read_drawing("*-X-[T1]\n*-X-[T2]")
  expect drawing.places().all(place => not is_joined(drawing, place, :south))
}
