import server/scenarios { CommandResult }
import ./main { full_review_of, problems_of, review_of }
import ./sites { guarded_sources, two_sources }

test "a switch has one heading and one drawing" with scenarios {
  plan = """
    allow T1 -> JETTY
    allow T2 -> JETTY
    initially open V1 V3
    initially closed V2
    initially running P1
    switch V1 to V2
    """
  stdout = """
    DESK REVIEW of 1 step, on 3 tanks, 3 valves, 1 pump
    Allowed: T1 -> JETTY, T2 -> JETTY

    No problems found.

    Pipes:  ### part of a problem   ═══ open to a tank   --- shut off
    Valves: O open   X closed   ? position unknown

    START

               V1
        [T1]═══O═══>═══╗   P1        V3
                       ╠═══(>)═══>═══O═══[JETTY]
        [T2]═══X--->═══╝
               V2

      allowed  T1 can reach JETTY through V1, P1, V3
      running  P1 has an outlet to JETTY through V3

    STEP 1: switch V1 to V2

               V1
        [T1]═══X--->═══╗   P1        V3
                       ╠═══(>)═══>═══O═══[JETTY]
        [T2]═══O═══>═══╝
               V2

      allowed  T2 can reach JETTY through V2, P1, V3
      running  P1 has an outlet to JETTY through V3

    """
  expect full_review_of(guarded_sources, plan) == CommandResult { stdout }
}

test "a switch lines up just the transfers that are lined up once it's done" with scenarios {
  plan = """
    initially open V1 V3
    initially closed V2
    initially running P1
    initially transferring T1 -> JETTY by P1
    begin T2 -> JETTY by P1
    SWITCH v1 TO v2
    end T1 -> JETTY
    """
  stdout = """
    DESK REVIEW of 3 steps, on 3 tanks, 3 valves, 1 pump
    Allowed: no connections
    Transfer: T1 -> JETTY by P1, lined up at start, step 1
    Transfer: T2 -> JETTY by P1, lined up at steps 2-3

    No problems found.

    START
      allowed  T1 can reach JETTY through V1, P1, V3
      running  P1 has an outlet to JETTY through V3

    STEP 1: begin T2 -> JETTY by P1
      allowed  T1 can reach JETTY through V1, P1, V3
      running  P1 has an outlet to JETTY through V3

    STEP 2: switch V1 to V2
      allowed  T2 can reach JETTY through V2, P1, V3
      running  P1 has an outlet to JETTY through V3

    STEP 3: end T1 -> JETTY
      allowed  T2 can reach JETTY through V2, P1, V3
      running  P1 has an outlet to JETTY through V3

    """
  expect review_of(guarded_sources, plan) == CommandResult { stdout }
}

test "a connection that a switch leaves open is listed once" with scenarios {
  plan = """
    allow T1 -> JETTY
    initially open V1 V3
    initially closed V2
    switch V1 to V2
    close V3
    """
  stdout = """
    DESK REVIEW of 2 steps, on 3 tanks, 3 valves, 1 pump
    Allowed: T1 -> JETTY

    1 PROBLEM FOUND
      T2 can reach JETTY: step 1

    START
      allowed  T1 can reach JETTY through V1, P1, V3

    STEP 1: switch V1 to V2
      PROBLEM  T2 can reach JETTY through V2, P1, V3

    STEP 2: close V3
      No tanks are connected.

    """
  expect review_of(guarded_sources, plan) == CommandResult { exit_code: 1, stdout }
}

test "a switch may move valves of unknown position, or change nothing" with scenarios {
  plan = """
    initially closed V3
    switch V1 to V2
    switch V1 to V2
    """
  stdout = """
    DESK REVIEW of 2 steps, on 3 tanks, 3 valves, 1 pump
    Allowed: no connections

    No problems found.

    START
      No tanks are connected.
      Position unknown: V1, V2

    STEP 1: switch V1 to V2
      No tanks are connected.

    STEP 2: switch V1 to V2
      No tanks are connected.

    """
  expect review_of(guarded_sources, plan) == CommandResult { stdout }
}

test "a switch may shut a pump's outlet" with scenarios {
  plan = """
    allow T1 -> JETTY
    allow T2 -> JETTY
    initially open V1 V3
    initially closed V2
    initially running P1
    switch V3 to V2
    """
  stdout = """
    DESK REVIEW of 1 step, on 3 tanks, 3 valves, 1 pump
    Allowed: T1 -> JETTY, T2 -> JETTY

    1 PROBLEM FOUND
      P1 is running with no open outlet: step 1

    START
      allowed  T1 can reach JETTY through V1, P1, V3
      running  P1 has an outlet to JETTY through V3

    STEP 1: switch V3 to V2
      PROBLEM  P1 is running with no open outlet: held in by V3 (closed)
      No tanks are connected.

    """
  expect review_of(guarded_sources, plan) == CommandResult { exit_code: 1, stdout }
}

test "a plan with a mistake in a switch gets no review" with scenarios {
  (steps, mistake) = each(
    ("switch V1 to V2\nswitch V2 to v2", "3:14: switch takes two different valves"),
    ("switch V1 to P1", "2:14: P1 is a pump, and not a valve"),
    (
      "switch V1 to V2\nswitch V2 V1",
      "3:1: write switch V1 to V2, which opens V2 and then closes V1",
    ),
  )
  expect review_of(guarded_sources, "initially closed *\n{steps}\n")
    == CommandResult { exit_code: 2, stderr: "plan:{mistake}\n" }
}

test "tanks that are connected only partway through a switch fail the plan" with scenarios {
  stdout = """
    DESK REVIEW of 1 step, on 3 tanks, 3 valves, 1 pump
    Allowed: T1 -> T3, T2 -> T3

    2 PROBLEMS FOUND
      T1 can reach T2: step 1
      T2 can reach T1: step 1

    START
      allowed  T1 can reach T3 through V1, P1, V3

    STEP 1: switch V1 to V2
      PROBLEM  T1 can reach T2 through V1, V2 during the switch
      PROBLEM  T2 can reach T1 through V2, V1 during the switch
      allowed  T2 can reach T3 through V2, P1, V3

    """
  plan = "allow T1 -> T3\nallow T2 -> T3\ninitially open *\ninitially closed V2\nswitch V1 to V2"
  expect review_of(two_sources, plan) == CommandResult { exit_code: 1, stdout }
}

test "a switch's first valve stands as it did until the second is open" with scenarios {
  expect problems_of(two_sources, "initially closed *\nswitch V1 to V2").is_empty()
  expect problems_of(two_sources, "allow T2 -> T1\ninitially closed V2 V3\nswitch V1 to V2")
    == ["T1 might reach T2 through V1 (position unknown), V2 during the switch"]
}

test "a connection that a switch shuts is listed again only if it became certain" with scenarios {
  plan = "allow T2 -> T1\ninitially open V1\ninitially closed V3\nswitch V1 to V2"
  expect problems_of(two_sources, "initially open V2\n{plan}") == ["T1 can reach T2 through V1, V2"]
  expect problems_of(two_sources, plan) == [
    "T1 might reach T2 through V1, V2 (position unknown)",
    "T1 can reach T2 through V1, V2 during the switch",
  ]
}

test "a transfer covers its line partway through a switch, but isn't lined up by it"
    with scenarios {
  plan = "initially open V1\ninitially closed V2\ninitially transferring A <-> B\nswitch V1 to V2"
  expect problems_of("    V1  V2\n[A]-X---X-[B]", plan) == ["A <-> B was never lined up"]
}

test "an overlap passes with an allow, or as separate steps inside a transfer" with scenarios {
  states = "initially open V1\ninitially closed *"
  expect problems_of(two_sources, "{states}\nallow T1 <-> T2\nswitch V1 to V2").is_empty()
  expect problems_of(two_sources, "{states}\nbegin T1 <-> T2\nopen V2\nclose V1\nend T1 <-> T2")
    .is_empty()
  expect problems_of(two_sources, "{states}\nbegin T1 <-> T2\nswitch V1 to V2\nend T1 <-> T2")
    == ["T1 <-> T2 was never lined up"]
}

test "a connection that's only there during a switch isn't drawn" with scenarios {
  diagram = """
          V1  V2
    [A]---X---X---[B]
    """
  plan = """
    allow B -> A
    initially closed V2
    switch V1 to V2
    """
  stdout = """
    DESK REVIEW of 1 step, on 2 tanks, 2 valves, 0 pumps
    Allowed: B -> A

    1 PROBLEM FOUND
      A might reach B: step 1

    Pipes:  ### part of a problem   ═══ open to a tank   --- shut off
    Valves: O open   X closed   ? position unknown

    START

              V1  V2
        [A]═══?═══X═══[B]

      No tanks are connected.
      Position unknown: V1

    STEP 1: switch V1 to V2

              V1  V2
        [A]═══X═══O═══[B]

      PROBLEM  A might reach B through V1 (position unknown), V2 during the switch
      No tanks are connected.

    """
  expect full_review_of(diagram, plan) == CommandResult { exit_code: 1, stdout }
}
