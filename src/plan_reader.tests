import ./diagram_reader { read_diagram }
import ./helpers { refusal_of }
import ./lineup { Lineup }

// The links are V1, V2, V3, P1 and NRV, from 0 to 4.
const site = """
       V1  V2  V3  P1   NRV
  [T1]-X---X---X---(>)--->--[T2]
  """

pub fn plan_of(text: Str) -> Plan { read_plan(text, read_diagram(site).network) }

fn changes_of(plan: Plan) -> List<Change> { plan.steps.map(step => step.change) }

fn positions_of(text: Str) -> List<Position> {
  plan = plan_of(text)
  List.filled_by(3, valve => plan.start.position(valve))
}

test "reads the steps in order, in either case, and skips notes" {
  expect changes_of(plan_of("# A transfer\nOPEN v2\n\n\tstart P1  # slowly\r\nstop P1\nclose V1"))
    == [:move(:open, 1), :move(:start, 3), :move(:stop, 3), :move(:close, 0)]
}

test "allow covers one direction, unless its arrow has two heads" {
  expect plan_of("allow T2 -> T1").allowed.keys() == [(1, 0)]
  expect plan_of("allow T1 <-> T2").allowed.keys() == [(0, 1), (1, 0)]
}

test "a valve with no starting position is unknown, even if a step moves it later" {
  expect positions_of("initially open V1\nclose V2") == [:open, :unknown, :unknown]
  expect positions_of("initially closed V1, V3") == [:closed, :unknown, :closed]
}

test "a * stands for the valves that no other line names, before it or after" {
  expect positions_of("initially unknown V1\ninitially closed *\ninitially open V3")
    == [:unknown, :closed, :open]
}

test "a pump is stopped unless it's said to be running" {
  expect plan_of(each("", "initially stopped P1")).start.running.is_empty()
  expect plan_of("initially running P1").start.running.has(3)
}

test "refuses a tag that's missing, or is of the wrong kind" {
  expect refusal_of(plan_of, "allow T1 -> V1\nopen V9\nopen NRV\nstart V1\nclose T1") == [
    "1:13 V1 is a valve, and not a tank",
    "2:6 the diagram has no V9",
    "3:6 NRV is a one-way valve, and not a valve",
    "4:7 V1 is a valve, and not a pump",
    "5:7 T1 is a tank, and not a valve",
  ]
}

test "refuses two starting states for one thing" {
  expect refusal_of(plan_of, "initially open V1 *\ninitially closed v1\ninitially closed *")
    == ["2:18 v1 already has a starting state", "3:18 * already has a starting state"]
}

test "refuses a heading after the first step" {
  expect refusal_of(plan_of, "open V1\nallow T1 -> T2\ninitially open V2") == [
    "2:1 allow has to come before the first step",
    "3:1 initially has to come before the first step",
  ]
}

test "refuses a line that's malformed" {
  line = each(
    "shut V1",
    "open",
    "open V1 V2",
    "allow T1",
    "allow T1 <- T2",
    "allow T1 -> T1",
    "initially open",
    "initially ajar V1",
    "initially running *",
    "initially transferring",
    "initially transferring T1 T2",
    "begin",
    "begin T1 <- T2",
    "begin T1 -> V1",
    "begin T1 -> T2 P1",
    "begin T1 -> T2 with P1",
    "end",
    "begin T1 -> T2 by P1\nend T1 -> T2 by P1",
  )
  expect refusal_of(plan_of, line).size == 1
}

test "reads transfers in the order begun, and a repeat as a new one" {
  plan = plan_of(
    "Initially TRANSFERRING t1 <-> t2 BY p1\ninitially stopped P1\n"
      + "begin T2 <-> T1\nEnd T1 <-> T2\nBEGIN T1 -> T2\nend T1 -> T2"
  )
  expect plan.transfers.map(transfer => transfer.name(read_diagram(site).network))
    == ["T1 <-> T2 by P1", "T2 <-> T1", "T1 -> T2"]
  expect changes_of(plan) == [:begin(1), :end(0), :begin(2), :end(2)]
  expect plan.start == Lineup { under_way: Set.of([0]) } and plan.allowed.is_empty()
}

test "a tank or a pump may have a keyword for its tag" {
  network = read_diagram("     END\n[BY]-(>)-[BEGIN]").network
  plan = read_plan("begin begin -> by by end\nend begin -> by", network)
  expect plan.transfers[0].name(network) == "BEGIN -> BY by END"
}

test "refuses an end that matches no transfer under way" {
  expect refusal_of(
    plan_of,
    "end T1 -> T2\nbegin T1 <-> T2\nend T2 <-> T1\nend T1 <-> T2\nend T1 <-> T2",
  )
    == [
      "1:1 no transfer from T1 to T2 is under way",
      "3:1 no transfer from T2 to T1 is under way",
      "5:1 no transfer from T1 to T2 is under way",
    ]
  expect refusal_of(plan_of, each("begin T1 <-> T2\nend T1 -> T2", "begin T1 -> T2\nend T1 <-> T2"))
    == ["2:8 the transfer from T1 to T2 was begun with the other arrow"]
}

test "refuses a second transfer with the same source and destination" {
  first = "{each("begin", "initially transferring")} T1 {each("->", "<->")} T2"
  expect refusal_of(plan_of, "{first}\nbegin T1 {each("->", "<->")} T2 {each("", "by P1")}")
    == ["2:1 a transfer from T1 to T2 is already under way"]
}

test "refuses a transfer from a tank to itself" {
  expect refusal_of(plan_of, "begin T1 -> t1") == ["1:13 a transfer takes two different tanks"]
}

test "refuses a by that names anything but one pump, and doesn't blame the end" {
  (tags, mistake) = each(
    ("", "1:16 by takes one pump"),
    ("P1, P1", "1:16 by takes one pump"),
    ("V1", "1:19 V1 is a valve, and not a pump"),
    ("T1", "1:19 T1 is a tank, and not a pump"),
    ("*", "1:19 the diagram has no *"),
  )
  expect refusal_of(plan_of, "begin T1 -> T2 by {tags}\nend T1 -> T2") == ["{mistake}"]
}

test "a begin is a first step" {
  expect refusal_of(plan_of, "begin T1 -> T2\ninitially transferring T2 -> T1")
    == ["2:1 initially has to come before the first step"]
}

test "a switch closes its first valve and opens its second, however they stood" {
  plan =
    plan_of("initially {each(Position.all)} V1\ninitially {each(Position.all)} V3\nSwitch v1 TO v3")
  expect changes_of(plan) == [:switch(Changeover { from: 0, to: 2 })]
  expect plan.start.after(plan.steps[0].change)
    == Lineup { positions: Map.of_pairs([(0, :closed), (2, :open)]) }
}

test "refuses a switch that isn't from one valve to another" {
  usage = "write switch V1 to V2, which opens V2 and then closes V1"
  expect refusal_of(plan_of, "switch {each("", "V1", "V1 V2", "V1 to", "to V2", "V1 to V2 V3")}")
    == ["1:1 {usage}"]
  plan = """
    switch V1 -> V2
    switch V9 to V2
    switch V1 to *
    switch V1 to P1
    switch T1 to V2
    switch V1 to NRV
    switch V2 to v2
    """
  expect refusal_of(plan_of, plan) == [
    "1:11 {usage}",
    "2:8 the diagram has no V9",
    "3:14 the diagram has no *",
    "4:14 P1 is a pump, and not a valve",
    "5:8 T1 is a tank, and not a valve",
    "6:14 NRV is a one-way valve, and not a valve",
    "7:14 switch takes two different valves",
  ]
}

test "a switch is a first step" {
  expect refusal_of(plan_of, "switch V1 to V2\nallow T1 -> T2\ninitially open V3") == [
    "2:1 allow has to come before the first step",
    "3:1 initially has to come before the first step",
  ]
}

test "a switch's valves may have its keywords for their tags" {
  network = read_diagram("    TO    SWITCH\n[A]-X-------X-[B]").network
  expect changes_of(read_plan("switch switch to to", network))
    == [:switch(Changeover { from: 1, to: 0 })]
}

test "a line that begins with no keyword is told them all" {
  expect refusal_of(plan_of, "swap V1 to V2")
    == ["1:1 a line begins with allow, initially, open, close, switch, start, stop, begin or end"]
}
