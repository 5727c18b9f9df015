// Tests the command line and the exit codes. It also has the helpers by which the tests of each
// rule run the whole program.
import server/scenarios { CommandResult, run_command }
import ./sites { two_sources }

// Runs the real main on a simulated machine, where the diagram's file is "site" and the plan's is
// "plan".
pub fn run_tool(arguments: Str, diagram: [u8], plan: [u8]) -> CommandResult {
  var result = CommandResult {}
  scenarios.run(main, autostart: false, files: [("site", diagram), ("plan", plan)], () => {
    result = run_command(arguments)
  })

  result
}

pub fn listing_of(diagram: [u8]) -> CommandResult { run_tool("site", diagram, "") }

pub fn review_of(diagram: [u8], plan: [u8]) -> CommandResult {
  run_tool("--brief site plan", diagram, plan)
}

pub fn full_review_of(diagram: [u8], plan: [u8]) -> CommandResult {
  run_tool("site plan", diagram, plan)
}

// The problems that a review lists under its steps.
pub fn problems_of(diagram: Str, plan: Str) -> List<Text> {
  result = review_of(diagram, plan)
  problems = result.stdout.lines().filter_map(line => "{try line.strip_prefix("  PROBLEM  ")}")
  expect result.exit_code == if problems.is_empty() { 0 } else { 1 }
  problems
}

test "a diagram that's refused exits with 2, and says where each mistake is" with scenarios {
  stderr = """
    site:1:6: V1 isn't near a symbol that needs a tag
    site:3:6: this valve has no tag

    """
  expect listing_of("     V1\n\n[T1]-X-[T2]") == CommandResult { exit_code: 2, stderr }
}

test "a file that's missing or isn't text exits with 2" with scenarios {
  expect run_tool("x", two_sources, "")
    == CommandResult { exit_code: 2, stderr: "valvecheck: x: no such file or folder\n" }
  expect listing_of([0xff]).exit_code == 2
}

test "a wrong command line exits with 2" with scenarios {
  expect run_tool("", two_sources, "").exit_code == 2
  expect run_tool("--help", two_sources, "").stdout.contains("usage")
}

test "a safe plan exits with 0" with scenarios {
  stdout = """
    DESK REVIEW of 2 steps, on 3 tanks, 3 valves, 1 pump
    Allowed: T1 -> T3

    No problems found.

    START
      No tanks are connected.

    STEP 1: open V1
      allowed  T1 can reach T3 through V1, P1, V3

    STEP 2: start P1
      allowed  T1 can reach T3 through V1, P1, V3
      running  P1 has an outlet to T3 through V3

    """
  plan = "allow T1 -> T3\ninitially open V3\ninitially closed *\nopen V1\nstart P1"
  expect review_of(two_sources, plan) == CommandResult { stdout }
}

test "a plan with problems exits with 1, though its last step is safe" with scenarios {
  stdout = """
    DESK REVIEW of 3 steps, on 3 tanks, 3 valves, 1 pump
    Allowed: T1 -> T2

    2 PROBLEMS FOUND
      T2 might reach T1: start
      P1 is running with no open outlet: step 2

    START
      PROBLEM  T2 might reach T1 through V2 (position unknown), V1
      allowed  T1 might reach T2 through V1, V2 (position unknown)
      Position unknown: V2

    STEP 1: close V2
      No tanks are connected.

    STEP 2: start P1
      PROBLEM  P1 is running with no open outlet: held in by V3 (closed)
      No tanks are connected.

    STEP 3: stop P1
      No tanks are connected.

    """
  plan = "allow T1 -> T2\ninitially open V1\ninitially closed V3\nclose V2\nstart P1\nstop P1"
  expect review_of(two_sources, plan) == CommandResult { exit_code: 1, stdout }
}

test "a plan that's refused gets no review" with scenarios {
  expect review_of(two_sources, "open V1\nopen V33")
    == CommandResult { exit_code: 2, stderr: "plan:2:6: the diagram has no V33\n" }
}

test "a refusal's column counts characters, however many bytes they take" with scenarios {
  odd = each("–", "-", "ü", "\u{301}", "🛢")
  diagram = "         V1\n[TK-1]---X---[JETTY]\n"
  expect review_of(diagram, "allow TK{odd}1 → JETTY\n") == CommandResult {
    exit_code: 2,
    stderr: "plan:1:12: write allow T1 -> T2, or allow T1 <-> T2 for both ways\n",
  }

  expect review_of(diagram, "\tswitch V{odd}{odd}1, → V2").stderr.starts_with("plan:1:15: ")

  expect listing_of("[A]-* # {odd}{odd}\r[B]-*").stderr.starts_with("site:1:11: ")
}
