import ./plan { read_plan }
import ./tracing { read_diagram }

// Whether a transfer is lined up in a plan's starting positions.
fn starts_lined_up(diagram: Str, transfer: Str, states: Str) -> Bool {
  network = read_diagram(diagram).network
  plan = read_plan("initially transferring {transfer}\n{states}", network)
  plan.transfers[0].is_lined_up(network, plan.start)
}

test "a transfer only counts on a valve that's known to be open" {
  position = each("open", "closed", "unknown")
  expect starts_lined_up("    V1\n[A]-X-[B]", "A -> B", "initially {position} V1")
    == (position == "open")
}

test "a transfer isn't lined up through a tank" {
  expect not starts_lined_up("[A]-[B]-[C]", "A -> C", "")
  diagram = each("    P1\n[A]-(>)-[B]-[C]", "        P1\n[A]-[B]-(>)-[C]")
  expect not starts_lined_up(diagram, "A -> C by P1", "initially running P1")
}

test "a two-way transfer is lined up from its first tank" {
  expect starts_lined_up("[A]->-[B]", "A <-> B", "")
  expect not starts_lined_up("[A]->-[B]", "B <-> A", "")
}

test "a transfer that names no pump still needs those on its way to be running" {
  state = each("running", "stopped")
  expect starts_lined_up("    P1\n[A]-(>)-[B]", "A -> B", "initially {state} P1")
    == (state == "running")
}

test "an open bypass doesn't stand in for a transfer's pump, its suction or its discharge" {
  diagram = "      V1 P1  V2\n[A]-+-X--(>)-X-+-[B]\n    +----------+"
  (suction, pump, discharge) =
    (each("open", "closed"), each("running", "stopped"), each("open", "closed"))
  states = "initially {suction} V1\ninitially {pump} P1\ninitially {discharge} V2"
  expect starts_lined_up(diagram, "A -> B by P1", states)
    == (suction == "open" and pump == "running" and discharge == "open")
}
