import server/scenarios { CommandResult }
import ./main { review_of }
import ./sites { guarded_sources }

test "names a backward pump, a path with no valve and a pump that leads nowhere" with scenarios {
  diagram = "    P1\n[A]-(>)-[B]-[C]-(>)-*\n                P2"
  lines = review_of(diagram, "initially running P2").stdout.lines()
  expect lines.has("  PROBLEM  B can reach A through P1 (backward)")
  expect lines.has("  PROBLEM  B can reach C with no valve to close")
  expect lines.has("  PROBLEM  P2 is running with no open outlet: its pipes lead to no tank")
}

test "an outlet's problem comes before an inlet's, and that before a transfer's" with scenarios {
  plan = """
    allow T2 -> JETTY
    initially closed V1 V3
    begin T1 -> JETTY by P1
    start P1
    open V3
    """
  stdout = """
    DESK REVIEW of 3 steps, on 3 tanks, 3 valves, 1 pump
    Allowed: T2 -> JETTY
    Transfer: T1 -> JETTY by P1, never lined up

    3 PROBLEMS FOUND
      P1 is running with no open outlet: step 2
      P1 is running with no open inlet: steps 2-3
      T1 -> JETTY by P1 was never lined up: step 3

    START
      No tanks are connected.
      Position unknown: V2

    STEP 1: begin T1 -> JETTY by P1
      No tanks are connected.
      Position unknown: V2

    STEP 2: start P1
      PROBLEM  P1 is running with no open outlet: held in by V3 (closed)
      PROBLEM  P1 is running with no open inlet: cut off by V1 (closed), V2 (position unknown)
      No tanks are connected.
      Position unknown: V2

    STEP 3: open V3
      PROBLEM  P1 is running with no open inlet: cut off by V1 (closed), V2 (position unknown)
      PROBLEM  T1 -> JETTY by P1 was never lined up
      allowed  T2 might reach JETTY through V2 (position unknown), P1, V3
      running  P1 has an outlet to JETTY through V3
      Position unknown: V2

    """
  expect review_of(guarded_sources, plan) == CommandResult { exit_code: 1, stdout }
}

test "a step's problems are in one order, and the summary's as they first appear" with scenarios {
  diagram = """
    [A]->-[B]

        V1  V2
    [C]-X---X-[D]

        V3 P1  V4
    [E]-X--(>)-X-[F]
    """
  plan = """
    initially open V1
    initially closed *
    initially running P1
    initially transferring E -> F by P1
    switch V1 to V2
    """
  stdout = """
    DESK REVIEW of 1 step, on 6 tanks, 4 valves, 1 pump
    Allowed: no connections
    Transfer: E -> F by P1, never lined up

    6 PROBLEMS FOUND
      A can reach B: start, step 1
      P1 is running with no open outlet: start, step 1
      P1 is running with no open inlet: start, step 1
      C can reach D: step 1
      D can reach C: step 1
      E -> F by P1 was never lined up: step 1

    START
      PROBLEM  A can reach B with no valve to close
      PROBLEM  P1 is running with no open outlet: held in by V4 (closed)
      PROBLEM  P1 is running with no open inlet: cut off by V3 (closed)

    STEP 1: switch V1 to V2
      PROBLEM  C can reach D through V1, V2 during the switch
      PROBLEM  D can reach C through V2, V1 during the switch
      PROBLEM  A can reach B with no valve to close
      PROBLEM  P1 is running with no open outlet: held in by V4 (closed)
      PROBLEM  P1 is running with no open inlet: cut off by V3 (closed)
      PROBLEM  E -> F by P1 was never lined up

    """
  expect review_of(diagram, plan) == CommandResult { exit_code: 1, stdout }
}
