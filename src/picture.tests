import server/scenarios { CommandResult }
import ./checks { check_plan }
import ./diagram_reader { read_diagram }
import ./main { full_review_of }
import ./plan_reader { read_plan }
import ./sites { two_sources }

// The picture of a plan's starting positions, without its margin.
fn picture_of(text: Str, plan: Str) -> Text {
  diagram = read_diagram(text)
  check = check_plan(diagram.network, read_plan(plan, diagram.network))[0]
  draw(diagram, check).lines().map(line => line.trim_prefix("    ")).join("\n")
}

test "pipes are highlighted as far as liquid could get" {
  expect picture_of(
    "    V1  V2  V3  V4\n[A]-X---X---X---X-[B]",
    "initially open V1\ninitially closed V3 V4",
  ) == "    V1  V2  V3  V4\n[A]═O═══?═══X---X═[B]"
}

test "each joint is drawn with the arms that it has" {
  expect picture_of("[A]---+-+-+\n    +-+-+-+\n    +-+-+-+\n    +-+", "")
    == "[A]═══╦═╦═╗\n    ╔═╬═╬═╣\n    ╠═╬═╩═╝\n    ╚═╝"
}

test "only the connection that isn't allowed is marked as a problem" {
  expect picture_of("[A]->-[B]->-[C]", "allow A -> B") == "[A]═>═[B]#>#[C]"
}

test "the pipes that a blocked pump pushes into are marked as a problem" {
  expect picture_of("    P1  V1\n[A]-(>)-X-[B]", "initially closed V1\ninitially running P1")
    == "    P1  V1\n[A]═(>)#X═[B]"
}

test "the pipes that a pump with no inlet can draw from are marked as a problem" {
  expect picture_of(
    "    V1  V2  P1\n[A]-X---X---(>)->-[B]",
    "allow A -> B\ninitially open V2\ninitially running P1",
  ) == "    V1  V2  P1\n[A]═?###O###(>)═>═[B]"
}

test "a highlight doesn't spread to the other pipe at a crossing" {
  expect picture_of("    *\n    |\n[A]-|-[B]\n    |\n    *", "")
    == "    *\n    |\n[A]#|#[B]\n    |\n    *"
  expect picture_of("    *\n    |\n[A]---[B]\n    |\n    *", "")
    == "    *\n    |\n[A]#═#[B]\n    |\n    *"
}

test "an upright pipe that a pump can't draw from is open at a crossing only if it might be wet" {
  (position, valve, top) = each(("closed", "X", "|"), ("unknown", "?", "║"))
  expect picture_of(
    "   [A]\n    X V1\n    |\n[C]-|-*\n    |\n   (v) P1\n    v\n   [B]",
    "allow A -> B\ninitially {position} V1\ninitially running P1",
  ) == "   [A]\n    {valve} V1\n    #\n[C]═{top}═*\n    #\n   (v) P1\n    v\n   [B]"
}

test "a tag's hyphen isn't highlighted, and a note can't control the terminal" {
  expect picture_of("[T-1]-* # Süd \u{1b}[2J", "") == "[T-1]═* // Süd \u{fffd}[2J"
}

test "the full review draws the diagram" with scenarios {
  stdout = """
    DESK REVIEW of 0 steps, on 3 tanks, 3 valves, 1 pump
    Allowed: T1 -> T3

    No problems found.

    Pipes:  ### part of a problem   ═══ open to a tank   --- shut off
    Valves: O open   X closed   ? position unknown

    START

             V1      P1         V3
        [T1]═O═══╦══(>)══>══════O══[T3]
                 ║
        [T2]═X═══╝
             V2

      allowed  T1 can reach T3 through V1, P1, V3

    """
  expect full_review_of(two_sources, "allow T1 -> T3\ninitially open V1 V3\ninitially closed V2")
    == CommandResult { stdout }
}

test "a blocked pump's pipe is drawn as open at a crossing only once a tank can reach it"
    with scenarios {
  diagram = """
                  *
        XV1 P1    |   X-101
    [A]--X--(>)-------X-----[XX]
                  |
                  *
    """
  stdout = """
    DESK REVIEW of 2 steps, on 2 tanks, 2 valves, 1 pump
    Allowed: no connections

    2 PROBLEMS FOUND
      P1 is running with no open outlet: steps 1-2
      P1 is running with no open inlet: step 1

    Pipes:  ### part of a problem   ═══ open to a tank   --- shut off
    Valves: O open   X closed   ? position unknown

    START

                      *
            XV1 P1    |   X-101
        [A]══X--(>)-------X═════[XX]
                      |
                      *

      No tanks are connected.

    STEP 1: start P1

                      *
            XV1 P1    |   X-101
        [A]══X##(>)###-###X═════[XX]
                      |
                      *

      PROBLEM  P1 is running with no open outlet: held in by X-101 (closed)
      PROBLEM  P1 is running with no open inlet: cut off by XV1 (closed)
      No tanks are connected.

    STEP 2: open XV1

                      *
            XV1 P1    |   X-101
        [A]══O══(>)###═###X═════[XX]
                      |
                      *

      PROBLEM  P1 is running with no open outlet: held in by X-101 (closed)
      No tanks are connected.

    """
  expect full_review_of(diagram, "initially closed *\nstart P1\nopen XV1\n")
    == CommandResult { exit_code: 1, stdout }
}

test "draws a run of crossings, from files with byte order marks and CR LF" with scenarios {
  diagram =
    "\u{feff}# Rack 2\r\n     **\r\n     ||  V1\r\n[A]--||--X--[B]\r\n     ||\r\n     *+-[C]\r\n"
  plan = "\u{feff}allow a -> b\r\n"
  stdout = """
    DESK REVIEW of 0 steps, on 3 tanks, 1 valve, 0 pumps
    Allowed: A -> B

    1 PROBLEM FOUND
      B might reach A: start

    Pipes:  ### part of a problem   ═══ open to a tank   --- shut off
    Valves: O open   X closed   ? position unknown

    START

        // Rack 2
             **
             |║  V1
        [A]##|║##?##[B]
             |║
             *╚═[C]

      PROBLEM  B might reach A through V1 (position unknown)
      allowed  A might reach B through V1 (position unknown)
      Position unknown: V1

    """
  expect full_review_of(diagram, plan) == CommandResult { exit_code: 1, stdout }
}
