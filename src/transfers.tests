import server/scenarios { CommandResult }
import ./checks { outline_of }
import ./diagram_reader { read_diagram }
import ./main { problems_of, review_of }
import ./plan_reader { read_plan }
import ./sites { gravity_line, guarded_sources, loading_line, pumps_in_series, two_sources }

// Whether a transfer is lined up in a plan's starting positions.
fn starts_lined_up(diagram: Str, transfer: Str, states: Str) -> Bool {
  network = read_diagram(diagram).network
  plan = read_plan("initially transferring {transfer}\n{states}", network)
  is_lined_up(plan.transfers[0], network, plan.start)
}

test "a transfer allows its connection at its begin, and no longer at its end" {
  expect outline_of("[A]-[B]", "begin A -> B\nend A -> B") == ["A>B! B>A!", "A>B B>A!", "A>B! B>A!"]
  expect outline_of("[A]-[B]", "initially transferring A <-> B\nend A <-> B")
    == ["A>B B>A", "A>B! B>A!"]
}

test "an end doesn't take away what an allow or another transfer covers" {
  other = each("allow B -> A", "initially transferring B -> A")
  expect outline_of("[A]-[B]", "{other}\nbegin A <-> B\nend A <-> B")
    == ["A>B! B>A", "A>B B>A", "A>B! B>A"]
}

test "a transfer allows any path, and not only the one through its pump" {
  diagram = "       P1\n[A]-+-(>)-+->-[B]\n    +-----+"
  expect outline_of(diagram, "begin A -> B by P1") == ["A>B!", "A>B"]
}

test "a transfer only counts on a valve that's known to be open" {
  position = each("open", "closed", "unknown")
  expect starts_lined_up("    V1\n[A]-X-[B]", "A -> B", "initially {position} V1")
    == (position == "open")
}

test "a transfer isn't lined up through a tank" {
  expect not starts_lined_up("[A]-[B]-[C]", "A -> C", "")
  diagram = each("    P1\n[A]-(>)-[B]-[C]", "        P1\n[A]-[B]-(>)-[C]")
  expect not starts_lined_up(diagram, "A -> C by P1", "initially running P1")
}

test "a two-way transfer is lined up from its first tank" {
  expect starts_lined_up("[A]->-[B]", "A <-> B", "")
  expect not starts_lined_up("[A]->-[B]", "B <-> A", "")
}

test "a transfer that names no pump still needs those on its way to be running" {
  state = each("running", "stopped")
  expect starts_lined_up("    P1\n[A]-(>)-[B]", "A -> B", "initially {state} P1")
    == (state == "running")
}

test "an open bypass doesn't stand in for a transfer's pump, its suction or its discharge" {
  diagram = "      V1 P1  V2\n[A]-+-X--(>)-X-+-[B]\n    +----------+"
  (suction, pump, discharge) =
    (each("open", "closed"), each("running", "stopped"), each("open", "closed"))
  states = "initially {suction} V1\ninitially {pump} P1\ninitially {discharge} V2"
  expect starts_lined_up(diagram, "A -> B by P1", states)
    == (suction == "open" and pump == "running" and discharge == "open")
}

test "a transfer's steps are headed with the diagram's spelling" with scenarios {
  review = review_of(two_sources, "BEGIN t1 <-> t3 BY p1\nEND t1 <-> t3").stdout
  expect review.lines().filter(line => line.starts_with("STEP"))
    == ["STEP 1: begin T1 <-> T3 by P1", "STEP 2: end T1 <-> T3"]
}

test "a transfer that's never lined up is a problem even in a plan of no steps" with scenarios {
  expect problems_of(two_sources, "initially closed *\ninitially transferring T1 -> T3")
    == ["T1 -> T3 was never lined up"]
}

test "transfers that fail at the same step are listed in the order begun" with scenarios {
  plan = "initially closed *\nbegin T2 -> T3\nbegin T1 -> T3\nbegin T1 -> T2\nend T1 -> T3"
  expect problems_of(two_sources, plan)
    == ["T2 -> T3", "T1 -> T3", "T1 -> T2"].map(name => "{name} was never lined up")
}

test "a plan that carries out its transfer, and shuts the line again, passes" with scenarios {
  plan = """
    initially closed *
    BEGIN a -> b BY p1
    open V1
    open V2
    start P1
    stop P1
    close V2
    end A -> B
    """
  stdout = """
    DESK REVIEW of 7 steps, on 2 tanks, 2 valves, 1 pump
    Allowed: no connections
    Transfer: A -> B by P1, lined up at step 4

    No problems found.

    START
      No tanks are connected.

    STEP 1: begin A -> B by P1
      No tanks are connected.

    STEP 2: open V1
      No tanks are connected.

    STEP 3: open V2
      allowed  A can reach B through V1, P1, V2

    STEP 4: start P1
      allowed  A can reach B through V1, P1, V2
      running  P1 has an outlet to B through V2

    STEP 5: stop P1
      allowed  A can reach B through V1, P1, V2

    STEP 6: close V2
      No tanks are connected.

    STEP 7: end A -> B
      No tanks are connected.

    """
  expect review_of(loading_line, plan) == CommandResult { stdout }
}

test "a line that's left open is reported, and a repeat has to be lined up again" with scenarios {
  plan = """
    initially open *
    begin A -> B by P1
    start P1
    stop P1
    end A -> B
    begin A -> B by P1
    end A -> B
    """
  stdout = """
    DESK REVIEW of 6 steps, on 2 tanks, 2 valves, 1 pump
    Allowed: no connections
    Transfer: A -> B by P1, lined up at step 2
    Transfer: A -> B by P1, never lined up

    2 PROBLEMS FOUND
      A can reach B: start, step 4, step 6
      A -> B by P1 was never lined up: step 6

    START
      PROBLEM  A can reach B through V1, P1, V2

    STEP 1: begin A -> B by P1
      allowed  A can reach B through V1, P1, V2

    STEP 2: start P1
      allowed  A can reach B through V1, P1, V2
      running  P1 has an outlet to B through V2

    STEP 3: stop P1
      allowed  A can reach B through V1, P1, V2

    STEP 4: end A -> B
      PROBLEM  A can reach B through V1, P1, V2

    STEP 5: begin A -> B by P1
      allowed  A can reach B through V1, P1, V2

    STEP 6: end A -> B
      PROBLEM  A can reach B through V1, P1, V2
      PROBLEM  A -> B by P1 was never lined up

    """
  expect review_of(loading_line, plan) == CommandResult { exit_code: 1, stdout }
}

test "a transfer through a valve of unknown position is allowed, but isn't lined up"
    with scenarios {
  plan = """
    initially transferring A <-> B
    close V1
    end A <-> B
    """
  stdout = """
    DESK REVIEW of 2 steps, on 2 tanks, 1 valve, 0 pumps
    Allowed: no connections
    Transfer: A <-> B, never lined up

    1 PROBLEM FOUND
      A <-> B was never lined up: step 2

    START
      allowed  A might reach B through V1 (position unknown)
      allowed  B might reach A through V1 (position unknown)
      Position unknown: V1

    STEP 1: close V1
      No tanks are connected.

    STEP 2: end A <-> B
      PROBLEM  A <-> B was never lined up
      No tanks are connected.

    """
  expect review_of(gravity_line, plan) == CommandResult { exit_code: 1, stdout }
}

test "two transfers may overlap in a changeover" with scenarios {
  plan = """
    initially transferring T1 -> JETTY by P1
    initially running P1
    initially open V1 V3
    initially closed V2
    begin T2 -> JETTY by P1
    open V2
    close V1
    end T1 -> JETTY
    """
  stdout = """
    DESK REVIEW of 4 steps, on 3 tanks, 3 valves, 1 pump
    Allowed: no connections
    Transfer: T1 -> JETTY by P1, lined up at start, steps 1-2
    Transfer: T2 -> JETTY by P1, lined up at steps 2-4

    No problems found.

    START
      allowed  T1 can reach JETTY through V1, P1, V3
      running  P1 has an outlet to JETTY through V3

    STEP 1: begin T2 -> JETTY by P1
      allowed  T1 can reach JETTY through V1, P1, V3
      running  P1 has an outlet to JETTY through V3

    STEP 2: open V2
      allowed  T1 can reach JETTY through V1, P1, V3
      allowed  T2 can reach JETTY through V2, P1, V3
      running  P1 has an outlet to JETTY through V3

    STEP 3: close V1
      allowed  T2 can reach JETTY through V2, P1, V3
      running  P1 has an outlet to JETTY through V3

    STEP 4: end T1 -> JETTY
      allowed  T2 can reach JETTY through V2, P1, V3
      running  P1 has an outlet to JETTY through V3

    """
  expect review_of(guarded_sources, plan) == CommandResult { stdout }
}

test "pumps in series can be started, and line up their transfer once both run" with scenarios {
  plan = """
    initially transferring A -> B by P2
    initially stopped P2
    start P2
    start P1
    """
  stdout = """
    DESK REVIEW of 2 steps, on 2 tanks, 0 valves, 2 pumps
    Allowed: no connections
    Transfer: A -> B by P2, lined up at step 2

    No problems found.

    START
      allowed  A can reach B through P1, P2

    STEP 1: start P2
      allowed  A can reach B through P1, P2
      running  P2 has an outlet to B with no valve to close

    STEP 2: start P1
      allowed  A can reach B through P1, P2
      running  P1 has an outlet to B through P2
      running  P2 has an outlet to B with no valve to close

    """
  expect review_of(pumps_in_series, plan) == CommandResult { stdout }
  expect review_of(pumps_in_series, plan.replace("initially stopped P2\n", "")) == CommandResult {
    exit_code: 2,
    stderr: "plan:1:1: this transfer is by P2, but nothing says how it stood at the start. "
      + "Write initially running P2 or initially stopped P2 before the first step\n",
  }
}

test "a transfer may overlap one that goes the other way" with scenarios {
  plan = """
    initially closed V1
    begin A <-> B
    open V1
    begin B -> A
    end A <-> B
    close V1
    """
  stdout = """
    DESK REVIEW of 5 steps, on 2 tanks, 1 valve, 0 pumps
    Allowed: no connections
    Transfer: A <-> B, lined up at steps 2-3
    Transfer: B -> A, lined up at steps 3-4

    1 PROBLEM FOUND
      A can reach B: step 4

    START
      No tanks are connected.

    STEP 1: begin A <-> B
      No tanks are connected.

    STEP 2: open V1
      allowed  A can reach B through V1
      allowed  B can reach A through V1

    STEP 3: begin B -> A
      allowed  A can reach B through V1
      allowed  B can reach A through V1

    STEP 4: end A <-> B
      PROBLEM  A can reach B through V1
      allowed  B can reach A through V1

    STEP 5: close V1
      No tanks are connected.

    """
  expect review_of(gravity_line, plan) == CommandResult { exit_code: 1, stdout }
}

test "an end with its tanks swapped is refused, even for a two-way transfer" with scenarios {
  expect review_of(gravity_line, "initially closed V1\nbegin A <-> B\nend B <-> A\n")
    == CommandResult { exit_code: 2, stderr: "plan:3:1: no transfer from B to A is under way\n" }
}
