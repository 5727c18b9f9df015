import random
import server/scenarios { CommandResult }
import ./diagram_reader { read_diagram }
import ./helpers { refusal_of }
import ./main { problems_of, review_of }
import ./plan_reader { plan_of, read_plan }
import ./sites { loading_line, pumped_line }

fn no_state(opening: Str, pump: Str) -> Text {
  "{opening} {pump}, but nothing says how it stood at the start. "
    + "Write initially running {pump} or initially stopped {pump} before the first step"
}

test "a plan that stops a pump that it never started is refused" with scenarios {
  stderr = "plan:4:1: this stops P1, but nothing says how it stood at the start. "
    + "Write initially running P1 or initially stopped P1 before the first step\n"
  expect review_of(pumped_line, "allow A <-> B\ninitially open *\nclose V2\nstop P1\n")
    == CommandResult { exit_code: 2, stderr }
}

test "a pump that's said to be running is checked until it's stopped" with scenarios {
  stdout = """
    DESK REVIEW of 2 steps, on 2 tanks, 2 valves, 1 pump
    Allowed: A -> B, B -> A

    1 PROBLEM FOUND
      P1 is running with no open outlet: step 1

    START
      allowed  A can reach B through V1, P1, V2
      allowed  B can reach A through V2, P1 (backward), V1
      running  P1 has an outlet to B through V2

    STEP 1: close V2
      PROBLEM  P1 is running with no open outlet: held in by V2 (closed)
      No tanks are connected.

    STEP 2: stop P1
      No tanks are connected.

    """
  plan = "allow A <-> B\ninitially open *\ninitially running P1\nclose V2\nstop P1\n"
  expect review_of(pumped_line, plan) == CommandResult { exit_code: 1, stdout }
}

test "a step may confirm that a pump is stopped, or that a valve is closed" with scenarios {
  plan = """
    initially closed *
    initially stopped P1
    stop P1   # 2 people confirm, see permit #12
    close V2

    """
  stdout = """
    DESK REVIEW of 2 steps, on 2 tanks, 2 valves, 1 pump
    Allowed: no connections

    No problems found.

    START
      No tanks are connected.

    STEP 1: stop P1
      No tanks are connected.

    STEP 2: close V2
      No tanks are connected.

    """
  expect review_of(pumped_line, plan) == CommandResult { stdout }
}

test "a plan that starts with a pumped transfer has to say how the pump stood" with scenarios {
  heading = "initially open *\ninitially transferring A -> B by P1\n"
  steps = "close V2\nopen V2\nstart P1\n"
  stderr = "plan:2:1: this transfer is by P1, but nothing says how it stood at the start. "
    + "Write initially running P1 or initially stopped P1 before the first step\n"
  expect review_of(loading_line, heading + steps) == CommandResult { exit_code: 2, stderr }
  expect problems_of(loading_line, "{heading}initially stopped P1\n{steps}").is_empty()
  expect problems_of(loading_line, "initially running P1\n{heading}{steps}")
    == ["P1 is running with no open outlet: held in by V2 (closed)"]
}

test "a * doesn't say how a pump stood" {
  expect refusal_of(plan_of, "initially {each("open", "closed", "unknown")} *\n  STOP p1")
    == [no_state("2:3 this stops", "P1")]
}

test "a stop isn't blamed for a mistake in the line that names or starts its pump" {
  line = each("initially running P9 P1", "initially runing P1", "start P1 V1")
  expect refusal_of(plan_of, "{line}\nstop P1").map(message => message[0]) == ['1']
}

test "a transfer isn't blamed for a mistake in the line that names its pump" {
  line = each("initially running P9 P1", "initially runing P1")
  expect refusal_of(plan_of, "initially transferring T1 -> T2 by P1\n{line}")
      .map(message => message[0])
    == ['2']
}

test "a transfer doesn't say how its pump stood" {
  expect refusal_of(plan_of, "begin T1 -> T2 by P1\nstop P1") == [no_state("2:1 this stops", "P1")]
  expect refusal_of(plan_of, "initially transferring T1 -> T2 by P1\nstop P1")
    == [no_state("1:1 this transfer is by", "P1"), no_state("2:1 this stops", "P1")]
}

type Pump = p1 | p2
type State = running | stopped
data PumpStep { pump: Pump, is_stop: Bool }
type PumpSteps = List<PumpStep> where it.size <= 8

test "a plan is refused for just the pumps that it first stops, and gives no starting state" (
  states: Map<Pump, State>,
  steps: PumpSteps,
) {
  var lines: List<Text> = ["initially closed *"]
  for pump, state in states { lines.push("initially {state} {pump}") }
  var expected = List<Text>()
  for at, step in steps {
    lines.push("close V1")
    lines.push("{if step.is_stop { "stop" } else { "start" }} {step.pump}")
    is_first = steps[..at].all(earlier => earlier.pump != step.pump)
    if is_first and step.is_stop and not states.has(step.pump) {
      expected.push(no_state("{lines.size}:1 this stops", step.pump.name.upper_ascii()))
    }
  }

  network = read_diagram("    V1 P1  P2\n[A]-X-(>)-(>)-[B]").network
  mistakes = refusal_of(text => read_plan(text, network), lines.join("\n"))
  expect mistakes == expected
}

data TransferLine { pump: Pump?, is_initial: Bool }

test "a plan is refused for just the transfers that it starts with by a pump of no given state" (
  states: Map<Pump, State>,
  transfers: [TransferLine; 3],
  seed: u64,
) {
  var lines: List<Text> = ["initially open *"], steps = List<Text>(), unstated = Map<Text, Pump>()
  for pump, state in states { lines.push("initially {state} {pump}") }
  for at, course in ["A -> B", "B <-> A", "A -> C"] {
    TransferLine { pump, is_initial } = transfers[at]
    line = "{if is_initial { "initially transferring" } else { "begin" }} {course}"
      + (pump.map(tag => " by {tag}") else "")
    if is_initial { lines.push(line) } else { steps.push(line) }
    if is_initial and pump is some(tag) and not states.has(tag) { unstated[line] = tag }
  }

  var rng = random.new(seed), expected = List<Text>()
  rng.shuffle(edit lines)
  for row, line in lines {
    pump = unstated.get(line) else continue
    expected.push(no_state("{row + 1}:1 this transfer is by", pump.name.upper_ascii()))
  }

  network = read_diagram("    V1 P1  P2\n[A]-X-(>)-(>)-[B]-[C]").network
  mistakes = refusal_of(text => read_plan(text, network), (lines + steps).join("\n"))
  expect mistakes == expected
}
