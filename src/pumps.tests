import server/scenarios
import ./main { problems_of }

test "names what cuts off a pump's inlet in reading order, and not nearest first" with scenarios {
  diagram = """
        V1  V2      P1
    [A]-X---X---+---(>)->-[B]
        V3      |   P2
    [C]-X-------+---(>)->-[D]
                |
                +->-[E]
    """
  plan = "initially closed V1\ninitially open V2\ninitially running P1\n"
    + "allow C -> B\nallow C -> D\nallow C -> E"
  problem = "P1 is running with no open inlet: cut off by V1 (closed), V3 (position unknown), "
    + "P2 (facing the other way), one-way valve at 6:15 (facing the other way)"
  expect problems_of(diagram, plan) == [problem]
}

test "a pump may draw from no tank, and a bypassed valve isn't to blame" with scenarios {
  diagram = each("    V1  P1\n*-+-X-+-(>)-[A]\n  +---+", "  P1\n*-(>)-[A]")
  expect problems_of(diagram, "initially closed *\nstart P1")
    == ["P1 is running with no open inlet: its pipes come from no tank"]
}

test "an inlet may be through a stopped pump, or from any tank by a bypass" with scenarios {
  expect problems_of("    P1  P2\n[A]-(>)-(>)->-[B]", "allow A -> B\nstart P2").is_empty()
  expect problems_of("  P1\n+-(>)-+-[A]\n+-----+", "start P1").is_empty()
}
