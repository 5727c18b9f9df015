import server/scenarios { CommandResult }
import ./helpers { refusal_of }
import ./main { listing_of, review_of }

test "each round's mistakes wait for those of the rounds before it" {
  // There's a row for each round but the sixth, since a diagram with a stray tank has tanks.
  rows: List<Text> = ["#2", "?", "+X+", "*-", "V1", "[A]", "*-+-*"]
  first = each(0..rows.size)
  remaining = rows[first..].reversed()
  mistakes = refusal_of(read_diagram, "[B]-*\n\n" + remaining.join("\n\n"))
  expect not mistakes.is_empty()
  expect mistakes.all(mistake => mistake.starts_with("{2 * remaining.size + 1}:"))
}

test "a diagram with no tanks waits for its tags, and comes before a straight +" {
  expect refusal_of(read_diagram, "*-X-*") == ["1:3 this valve has no tag"]
  expect refusal_of(read_diagram, "*-+-*") == ["1:1 the diagram has no tanks"]
}

test "refuses a diagram that has no tanks" {
  expect refusal_of(read_diagram, each("", "# a note", "*--*")) == ["1:1 the diagram has no tanks"]
}

fn side_touched(place: Str, tank: Str, pipework: Str) -> Text {
  "{place} {tank} touches the side of the pipework at {pipework}, which doesn't join them. "
    + "Move them apart, and draw a pipe between them if they connect"
}

test "refuses a tank that touches the side of a pipe or a fitting" {
  pipe = each("*-----*", "*--X--*\n   V1", "*-->--*", "*-(>)-*\n   P1")
  expect refusal_of(read_diagram, "*-[A]\n{pipe}") == [side_touched("1:3", "A", "2:3")]
}

test "refuses a tank that's beside an upright pipe or fitting" {
  upright = each("|", "v", "X V1")
  expect refusal_of(read_diagram, "     *\n     |\n*-[A]{upright}\n     |\n     *")
    == [side_touched("3:5", "A", "3:6")]
  expect refusal_of(read_diagram, "   *\n[A]|[B]\n   *")
    == [side_touched("2:3", "A", "2:4"), side_touched("2:5", "B", "2:4")]
}

test "a tank may touch a pump's bracket only if it's at that pump's end" {
  expect refusal_of(read_diagram, "      *\n*-[A](v) P1\n      *")
    == [side_touched("2:5", "A", "2:6")]
  expect refusal_of(read_diagram, "    *\nP1 (^)[A]-*\n    *") == [side_touched("2:7", "A", "2:6")]
  expect refusal_of(read_diagram, "*-[A]*\n    (v) P1\n     *") == [side_touched("1:5", "A", "2:5")]
  expect refusal_of(read_diagram, "*-[A][B]\n    (v) P1\n     *")
    == [side_touched("1:5", "A", "2:5")]
  expect refusal_of(read_diagram, "{each("[A]", " [A]", "  [A]")}\n (v) P1\n [B]").is_empty()
}

test "a tank may touch a cap, a tag or a tank, and be corner to corner with a pipe" {
  expect refusal_of(
    read_diagram,
    each("*-[A]*-[B]", " V1\n[A]-X-*", "*-[A][B]-*", "*-[A]*\n     |\n     *"),
  ).is_empty()
}

test "a cap or a tank that touches a tank doesn't run into it" {
  expect refusal_of(read_diagram, each("[A]*-[B]", "[A][B]-*", "[ ] A"))
    == ["1:1 nothing runs into A. Draw its pipe, or if it's a spare, a capped stub such as [A]-*"]
}

test "refuses a + that joins just two things on opposite sides, whatever they are" {
  (text, place) = each(
    ("[A]\n |\n +\n |\n[B]", "3:2"),
    ("[A]>+(>)[B]\n      P1", "1:5"),
    ("[A]-+++-[B]\n    | |\n    * *", "1:6"),
    ("[A]-+-[B]\n[C]---[D]", "1:5"),
  )
  expect refusal_of(read_diagram, text)
    == ["{place} this + neither turns nor branches. Finish the branch, or type a plain pipe"]
}

test "a + isn't blamed for another mistake that cost it its branch" {
  expect refusal_of(read_diagram, "[A]-+-[B]\n    XV1\n[C]-+-[D]")
    == ["2:5 XV1 isn't near a symbol that needs a tag"]
  expect refusal_of(read_diagram, "[A]-+-[B]\n\n    |\n   [C]")
    == ["3:5 loose end above. Join pipes with a +, or cap one with a *"]
}

test "a tank that sits on a pipe is refused, even if it has another" with scenarios {
  advice = "which doesn't join them. Move them apart, and draw a pipe between them if they connect"
  stderr = """
    site:1:2: TK-1 touches the side of the pipework at 2:2, {advice}
    site:1:12: TK-2 touches the side of the pipework at 2:12, {advice}

    """
  diagram = " [TK-1]    [TK-2]     V1\n*---------------------X---[JETTY]\n"
  expect review_of(diagram, "initially closed *\n") == CommandResult { exit_code: 2, stderr }

  piped = "         V1\n[TK-1]---X---[TK-2]\n          *----------[SLOPS]\n"
  expect review_of(piped, "initially closed *\n") == CommandResult {
    exit_code: 2,
    stderr: "site:2:14: TK-2 touches the side of the pipework at 3:14, {advice}\n",
  }
}

test "a tank that nothing runs into is refused, even with no plan" with scenarios {
  stderr = "site:4:1: nothing runs into SPARE. "
    + "Draw its pipe, or if it's a spare, a capped stub such as [SPARE]-*\n"
  expect listing_of("      V1\n[A]---X---[B]\n\n[SPARE]\n")
    == CommandResult { exit_code: 2, stderr }
}

test "tanks may touch each other, and a spare one may have a capped stub" with scenarios {
  stdout = """
    DESK REVIEW of 1 step, on 5 tanks, 2 valves, 0 pumps
    Allowed: no connections

    2 PROBLEMS FOUND
      T2 can reach T4: step 1
      T4 can reach T2: step 1

    START
      No tanks are connected.

    STEP 1: open V2
      PROBLEM  T2 can reach T4 through V2
      PROBLEM  T4 can reach T2 through V2

    """
  diagram = "       V1\n[T1]---X---[T3]\n[T2]---X---[T4]\n       V2      *-[SPARE]\n"
  expect review_of(diagram, "initially closed *\nopen V2\n")
    == CommandResult { exit_code: 1, stdout }
}

test "a branch that's lost to a note, a tag or a valve's side is refused at its +" with scenarios {
  (diagram, places): (Str, List<Text>) = each(
    ("[A]-------+--->---[B]\n# spill   v\n[C]-------+-------[D]\n", ["1:11", "3:11"]),
    ("[A]---+-->--[B]\n      XV1\n[C]---+-----[D]\n", ["1:7", "3:7"]),
    ("[A]---+---[B]\n[C]---X---[D]\n      V1\n", ["1:7"]),
  )
  advice = "this + neither turns nor branches. Finish the branch, or type a plain pipe"
  stderr = places.map(place => "site:{place}: {advice}\n").join("")
  expect review_of(diagram, "allow A -> B\nallow C <-> D\n")
    == CommandResult { exit_code: 2, stderr }
  expect listing_of(diagram) == CommandResult { exit_code: 2, stderr }
}

test "a tag that's midway between two valves is refused" with scenarios {
  stderr = """
    site:1:7: this valve has no tag
    site:2:7: V1 is as near to the valve at 1:7 as to the valve at 3:7
    site:3:7: this valve has no tag

    """
  expect listing_of("[A]---X---[B]\n      V1\n[C]---X---[D]\n")
    == CommandResult { exit_code: 2, stderr }
}
