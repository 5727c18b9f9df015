// These tests run the real main on a simulated machine.
import server/scenarios { CommandResult, run_command }
import ./sites { guarded_sources, two_sources }

// Runs the real main on a simulated machine, where the diagram's file is "site" and the plan's is
// "plan".
pub fn run_tool(arguments: Str, diagram: [u8], plan: [u8]) -> CommandResult {
  var result = CommandResult {}
  scenarios.run(main, autostart: false, files: [("site", diagram), ("plan", plan)], () => {
    result = run_command(arguments)
  })

  result
}

pub fn listing_of(diagram: [u8]) -> CommandResult { run_tool("site", diagram, "") }

pub fn review_of(diagram: [u8], plan: [u8]) -> CommandResult {
  run_tool("--brief site plan", diagram, plan)
}

pub fn full_review_of(diagram: [u8], plan: [u8]) -> CommandResult {
  run_tool("site plan", diagram, plan)
}

// The problems that a review lists under its steps.
pub fn problems_of(diagram: Str, plan: Str) -> List<Text> {
  result = review_of(diagram, plan)
  problems = result.stdout.lines().filter_map(line => "{try line.strip_prefix("  PROBLEM  ")}")
  expect result.exit_code == if problems.is_empty() { 0 } else { 1 }
  problems
}

test "lists a diagram's equipment" with scenarios {
  stdout = """
    Tag  Kind           At
    T1   tank
    T3   tank
    T2   tank
    V1   valve          2:6
    P1   pump           2:14
         one-way valve  2:18
    V3   valve          2:25
    V2   valve          4:6

    What each pipe joins
      V1, T1
      V1, P1 (inlet), V2
      P1 (outlet), one-way valve at 2:18 (inlet)
      one-way valve at 2:18 (outlet), V3
      V3, T3
      V2, T2

    """
  expect listing_of(two_sources) == CommandResult { stdout }
}

test "lists a fitting that's bypassed, and a pipe that joins nothing" with scenarios {
  expect listing_of("      N1\n[A]-+->-+ *-*\n    +---+").stdout
    .ends_with("joins\n  N1 (bypassed), N1 (bypassed), A\n  nothing\n")
}

test "a diagram that's refused exits with 2, and says where each mistake is" with scenarios {
  stderr = """
    site:1:6: V1 isn't near a symbol that needs a tag
    site:3:6: this valve has no tag

    """
  expect listing_of("     V1\n\n[T1]-X-[T2]") == CommandResult { exit_code: 2, stderr }
}

test "a file that's missing or isn't text exits with 2" with scenarios {
  expect run_tool("x", two_sources, "")
    == CommandResult { exit_code: 2, stderr: "valvecheck: x: no such file or folder\n" }
  expect listing_of([0xff]).exit_code == 2
}

test "a wrong command line exits with 2" with scenarios {
  expect run_tool("", two_sources, "").exit_code == 2
  expect run_tool("--help", two_sources, "").stdout.contains("usage")
}

test "a safe plan exits with 0" with scenarios {
  stdout = """
    DESK REVIEW of 2 steps, on 3 tanks, 3 valves, 1 pump
    Allowed: T1 -> T3

    No problems found.

    START
      No tanks are connected.

    STEP 1: open V1
      allowed  T1 can reach T3 through V1, P1, V3

    STEP 2: start P1
      allowed  T1 can reach T3 through V1, P1, V3
      running  P1 has an outlet to T3 through V3

    """
  plan = "allow T1 -> T3\ninitially open V3\ninitially closed *\nopen V1\nstart P1"
  expect review_of(two_sources, plan) == CommandResult { stdout }
}

test "a plan with problems exits with 1, though its last step is safe" with scenarios {
  stdout = """
    DESK REVIEW of 3 steps, on 3 tanks, 3 valves, 1 pump
    Allowed: T1 -> T2

    2 PROBLEMS FOUND
      T2 might reach T1: start
      P1 is running with no open outlet: step 2

    START
      PROBLEM  T2 might reach T1 through V2 (position unknown), V1
      allowed  T1 might reach T2 through V1, V2 (position unknown)
      Position unknown: V2

    STEP 1: close V2
      No tanks are connected.

    STEP 2: start P1
      PROBLEM  P1 is running with no open outlet: held in by V3 (closed)
      No tanks are connected.

    STEP 3: stop P1
      No tanks are connected.

    """
  plan = "allow T1 -> T2\ninitially open V1\ninitially closed V3\nclose V2\nstart P1\nstop P1"
  expect review_of(two_sources, plan) == CommandResult { exit_code: 1, stdout }
}

test "names a backward pump, a path with no valve and a pump that leads nowhere" with scenarios {
  diagram = "    P1\n[A]-(>)-[B]-[C]-(>)-*\n                P2"
  lines = review_of(diagram, "initially running P2").stdout.lines()
  expect lines.has("  PROBLEM  B can reach A through P1 (backward)")
  expect lines.has("  PROBLEM  B can reach C with no valve to close")
  expect lines.has("  PROBLEM  P2 is running with no open outlet: its pipes lead to no tank")
}

test "a plan that's refused gets no review" with scenarios {
  expect review_of(two_sources, "open V1\nopen V33")
    == CommandResult { exit_code: 2, stderr: "plan:2:6: the diagram has no V33\n" }
}

test "a refusal's column counts characters, however many bytes they take" with scenarios {
  odd = each("–", "-", "ü", "\u{301}", "🛢")
  diagram = "         V1\n[TK-1]---X---[JETTY]\n"
  expect review_of(diagram, "allow TK{odd}1 → JETTY\n") == CommandResult {
    exit_code: 2,
    stderr: "plan:1:12: write allow T1 -> T2, or allow T1 <-> T2 for both ways\n",
  }

  expect review_of(diagram, "\tswitch V{odd}{odd}1, → V2").stderr.starts_with("plan:1:15: ")

  expect listing_of("[A]-* # {odd}{odd}\r[B]-*").stderr.starts_with("site:1:11: ")
}

test "a carriage return after a note doesn't hide the next line" with scenarios {
  advice = "this may or may not end the line. Replace it with an ordinary line break\n"
  expect review_of(two_sources, "initially closed *\nopen V1 # Süd\ropen V2")
    == CommandResult { exit_code: 2, stderr: "plan:2:14: {advice}" }

  expect review_of("[A]-* # spare\r[B]---[C]", "")
    == CommandResult { exit_code: 2, stderr: "site:1:14: {advice}" }
}

test "a # in a tag doesn't hide the rest of its line" with scenarios {
  advice = "a tag can't have a # in it. If this begins a note, put a space"
  expect review_of(two_sources, "initially open V1#A V2\ninitially closed *")
    == CommandResult { exit_code: 2, stderr: "plan:1:18: {advice} before it\n" }

  expect review_of(
    "    V2  V#1\n[A]-X---X-[B]",
    "initially open V#1 V2\ninitially closed *\nopen V#1",
  ) == CommandResult { exit_code: 2, stderr: "site:1:10: {advice} after it\n" }
}

test "a tag such as VALVE #2 doesn't hide the rest of its line" with scenarios {
  advice = "a tag can't have a # in it. If this begins a note, put a space after it\n"
  diagram = "      V1\n[A]---X---[B]\n\n      VALVE\n[C]---X---[D]\n"
  expect review_of(diagram, "allow C <-> D\ninitially open VALVE #2 V1\ninitially closed *\n")
    == CommandResult { exit_code: 2, stderr: "plan:2:22: {advice}" }

  expect listing_of("      VALVE #2\n[A]---X---[B]\n")
    == CommandResult { exit_code: 2, stderr: "site:1:13: {advice}" }
}

test "a tank that sits on a pipe is refused, even if it has another" with scenarios {
  advice = "which doesn't join them. Move them apart, and draw a pipe between them if they connect"
  stderr = """
    site:1:2: TK-1 touches the side of the pipework at 2:2, {advice}
    site:1:12: TK-2 touches the side of the pipework at 2:12, {advice}

    """
  diagram = " [TK-1]    [TK-2]     V1\n*---------------------X---[JETTY]\n"
  expect review_of(diagram, "initially closed *\n") == CommandResult { exit_code: 2, stderr }

  piped = "         V1\n[TK-1]---X---[TK-2]\n          *----------[SLOPS]\n"
  expect review_of(piped, "initially closed *\n") == CommandResult {
    exit_code: 2,
    stderr: "site:2:14: TK-2 touches the side of the pipework at 3:14, {advice}\n",
  }
}

test "a tank that nothing runs into is refused, even with no plan" with scenarios {
  stderr = "site:4:1: nothing runs into SPARE. "
    + "Draw its pipe, or if it's a spare, a capped stub such as [SPARE]-*\n"
  expect listing_of("      V1\n[A]---X---[B]\n\n[SPARE]\n")
    == CommandResult { exit_code: 2, stderr }
}

test "tanks may touch each other, and a spare one may have a capped stub" with scenarios {
  stdout = """
    DESK REVIEW of 1 step, on 5 tanks, 2 valves, 0 pumps
    Allowed: no connections

    2 PROBLEMS FOUND
      T2 can reach T4: step 1
      T4 can reach T2: step 1

    START
      No tanks are connected.

    STEP 1: open V2
      PROBLEM  T2 can reach T4 through V2
      PROBLEM  T4 can reach T2 through V2

    """
  diagram = "       V1\n[T1]---X---[T3]\n[T2]---X---[T4]\n       V2      *-[SPARE]\n"
  expect review_of(diagram, "initially closed *\nopen V2\n")
    == CommandResult { exit_code: 1, stdout }
}

test "a branch that's lost to a note, a tag or a valve's side is refused at its +" with scenarios {
  (diagram, places): (Str, List<Text>) = each(
    ("[A]-------+--->---[B]\n# spill   v\n[C]-------+-------[D]\n", ["1:11", "3:11"]),
    ("[A]---+-->--[B]\n      XV1\n[C]---+-----[D]\n", ["1:7", "3:7"]),
    ("[A]---+---[B]\n[C]---X---[D]\n      V1\n", ["1:7"]),
  )
  advice = "this + neither turns nor branches. Finish the branch, or type a plain pipe"
  stderr = places.map(place => "site:{place}: {advice}\n").join("")
  expect review_of(diagram, "allow A -> B\nallow C <-> D\n")
    == CommandResult { exit_code: 2, stderr }
  expect listing_of(diagram) == CommandResult { exit_code: 2, stderr }
}

test "two valves side by side aren't taken for a one-way valve's tag" with scenarios {
  stderr = "site:1:7: XX may be valves or a tag. "
    + "Write X for one valve or X-X for two, or give the tag another letter or a digit\n"
  expect review_of("[A]--+XX+--[B]\n     v  |\n     *  *\n", "")
    == CommandResult { exit_code: 2, stderr }
}

test "an outlet's problem comes before an inlet's, and that before a transfer's" with scenarios {
  plan = """
    allow T2 -> JETTY
    initially closed V1 V3
    begin T1 -> JETTY by P1
    start P1
    open V3
    """
  stdout = """
    DESK REVIEW of 3 steps, on 3 tanks, 3 valves, 1 pump
    Allowed: T2 -> JETTY
    Transfer: T1 -> JETTY by P1, never lined up

    3 PROBLEMS FOUND
      P1 is running with no open outlet: step 2
      P1 is running with no open inlet: steps 2-3
      T1 -> JETTY by P1 was never lined up: step 3

    START
      No tanks are connected.
      Position unknown: V2

    STEP 1: begin T1 -> JETTY by P1
      No tanks are connected.
      Position unknown: V2

    STEP 2: start P1
      PROBLEM  P1 is running with no open outlet: held in by V3 (closed)
      PROBLEM  P1 is running with no open inlet: cut off by V1 (closed), V2 (position unknown)
      No tanks are connected.
      Position unknown: V2

    STEP 3: open V3
      PROBLEM  P1 is running with no open inlet: cut off by V1 (closed), V2 (position unknown)
      PROBLEM  T1 -> JETTY by P1 was never lined up
      allowed  T2 might reach JETTY through V2 (position unknown), P1, V3
      running  P1 has an outlet to JETTY through V3
      Position unknown: V2

    """
  expect review_of(guarded_sources, plan) == CommandResult { exit_code: 1, stdout }
}
