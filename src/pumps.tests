import server/scenarios
import server/scenarios { CommandResult }
import ./checks { outline_of }
import ./main { problems_of, review_of }

const pumped = """
      V1 P1  V2
  [A]-X--(>)-X-[B]
  """

test "a running pump needs an outlet that's known to be open" {
  expect outline_of(pumped, "initially closed V1\nstart P1\nopen V2\nclose V2\nstop P1")
    == ["", "P1[V2 unknown]", "", "P1[V2 closed]", ""]
}

test "a pump's own inlet isn't an outlet" {
  expect outline_of(pumped, "initially open V1\ninitially closed V2\ninitially running P1")
    == ["P1[V2 closed]"]
}

test "two pumps side by side aren't outlets for each other" {
  diagram = "       P1   V1\n[A]-+-(>)-+-X-[B]\n    +-(>)-+\n       P2"
  expect outline_of(diagram, "initially closed V1\nstart P1\nstart P2")[1..]
    == ["P1[V1 closed, P2 backward]", "P1[V1 closed, P2 backward] P2[P1 backward, V1 closed]"]
}

test "a pump further on is an outlet only while it runs" {
  diagram = "    V1 P1  P2\n[A]-X-(>)-(>)-[B]"
  expect outline_of(diagram, "initially closed V1\nstart P1\nstart P2")
    == ["", "P1[P2 stopped]", ""]
}

test "a return line is an outlet if it leads back to a tank" {
  diagram = "    V1   P1\n[A]-X-+-(>)-+\n      +--X--+\n         V2"
  expect outline_of(diagram, "initially open *\ninitially running P1\nclose V1")
    == ["", "P1[V1 closed]"]
}

test "names what cuts off a pump's inlet in reading order, and not nearest first" with scenarios {
  diagram = """
        V1  V2      P1
    [A]-X---X---+---(>)->-[B]
        V3      |   P2
    [C]-X-------+---(>)->-[D]
                |
                +->-[E]
    """
  plan = "initially closed V1\ninitially open V2\ninitially running P1\n"
    + "allow C -> B\nallow C -> D\nallow C -> E"
  problem = "P1 is running with no open inlet: cut off by V1 (closed), V3 (position unknown), "
    + "P2 (facing the other way), one-way valve at 6:15 (facing the other way)"
  expect problems_of(diagram, plan) == [problem]
}

test "a pump may draw from no tank, and a bypassed valve isn't to blame" with scenarios {
  diagram = each("    V1  P1\n*-+-X-+-(>)-[A]\n  +---+", "  P1\n*-(>)-[A]")
  expect problems_of(diagram, "initially closed *\nstart P1")
    == ["P1 is running with no open inlet: its pipes come from no tank"]
}

test "an inlet may be through a stopped pump, or from any tank by a bypass" with scenarios {
  expect problems_of("    P1  P2\n[A]-(>)-(>)->-[B]", "allow A -> B\nstart P2").is_empty()
  expect problems_of("  P1\n+-(>)-+-[A]\n+-----+", "start P1").is_empty()
}

test "a stopped pump and an unknown valve hold in a pump, though liquid might pass both"
    with scenarios {
  diagram = """
        V1  V2    P1      V5  V6
    [A]-X---X-+---(<)-+---X---X-[B]
              |       |
    [C]-(<)---+       +---X-[D]
        P2                V7
    """
  plan = """
    allow A <-> C
    initially open V2, V5
    initially closed V6 V7
    initially running P1
    """
  stdout = """
    DESK REVIEW of 0 steps, on 4 tanks, 5 valves, 2 pumps
    Allowed: A -> C, C -> A

    2 PROBLEMS FOUND
      P1 is running with no open outlet: start
      P1 is running with no open inlet: start

    START
      PROBLEM  P1 is running with no open outlet: held in by P2 (stopped), V1 (position unknown)
      PROBLEM  P1 is running with no open inlet: cut off by V6 (closed), V7 (closed)
      allowed  A might reach C through V1 (position unknown), V2, P2
      allowed  C might reach A through P2 (backward), V2, V1 (position unknown)
      Position unknown: V1

    """
  expect review_of(diagram, plan) == CommandResult { exit_code: 1, stdout }
}

test "a pump between two caps has no outlet and no inlet, and a path ends at a tank"
    with scenarios {
  diagram = """
    [A]->-[B]->-[C]

      P1
    *-(>)-*
    """
  plan = """
    allow A -> B
    allow B -> C
    start P1
    stop P1
    """
  stdout = """
    DESK REVIEW of 2 steps, on 3 tanks, 0 valves, 1 pump
    Allowed: A -> B, B -> C

    2 PROBLEMS FOUND
      P1 is running with no open outlet: step 1
      P1 is running with no open inlet: step 1

    START
      allowed  A can reach B with no valve to close
      allowed  B can reach C with no valve to close

    STEP 1: start P1
      PROBLEM  P1 is running with no open outlet: its pipes lead to no tank
      PROBLEM  P1 is running with no open inlet: its pipes come from no tank
      allowed  A can reach B with no valve to close
      allowed  B can reach C with no valve to close

    STEP 2: stop P1
      allowed  A can reach B with no valve to close
      allowed  B can reach C with no valve to close

    """
  expect review_of(diagram, plan) == CommandResult { exit_code: 1, stdout }
}
