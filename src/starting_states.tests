import server/scenarios { CommandResult }
import ./main { problems_of, review_of }
import ./sites { loading_line, pumped_line }

test "a plan that stops a pump that it never started is refused" with scenarios {
  stderr = "plan:4:1: this stops P1, but nothing says how it stood at the start. "
    + "Write initially running P1 or initially stopped P1 before the first step\n"
  expect review_of(pumped_line, "allow A <-> B\ninitially open *\nclose V2\nstop P1\n")
    == CommandResult { exit_code: 2, stderr }
}

test "a pump that's said to be running is checked until it's stopped" with scenarios {
  stdout = """
    DESK REVIEW of 2 steps, on 2 tanks, 2 valves, 1 pump
    Allowed: A -> B, B -> A

    1 PROBLEM FOUND
      P1 is running with no open outlet: step 1

    START
      allowed  A can reach B through V1, P1, V2
      allowed  B can reach A through V2, P1 (backward), V1
      running  P1 has an outlet to B through V2

    STEP 1: close V2
      PROBLEM  P1 is running with no open outlet: held in by V2 (closed)
      No tanks are connected.

    STEP 2: stop P1
      No tanks are connected.

    """
  plan = "allow A <-> B\ninitially open *\ninitially running P1\nclose V2\nstop P1\n"
  expect review_of(pumped_line, plan) == CommandResult { exit_code: 1, stdout }
}

test "a step may confirm that a pump is stopped, or that a valve is closed" with scenarios {
  plan = """
    initially closed *
    initially stopped P1
    stop P1   # 2 people confirm, see permit #12
    close V2

    """
  stdout = """
    DESK REVIEW of 2 steps, on 2 tanks, 2 valves, 1 pump
    Allowed: no connections

    No problems found.

    START
      No tanks are connected.

    STEP 1: stop P1
      No tanks are connected.

    STEP 2: close V2
      No tanks are connected.

    """
  expect review_of(pumped_line, plan) == CommandResult { stdout }
}

test "a plan that starts with a pumped transfer has to say how the pump stood" with scenarios {
  heading = "initially open *\ninitially transferring A -> B by P1\n"
  steps = "close V2\nopen V2\nstart P1\n"
  stderr = "plan:2:1: this transfer is by P1, but nothing says how it stood at the start. "
    + "Write initially running P1 or initially stopped P1 before the first step\n"
  expect review_of(loading_line, heading + steps) == CommandResult { exit_code: 2, stderr }
  expect problems_of(loading_line, "{heading}initially stopped P1\n{steps}").is_empty()
  expect problems_of(loading_line, "initially running P1\n{heading}{steps}")
    == ["P1 is running with no open outlet: held in by V2 (closed)"]
}
