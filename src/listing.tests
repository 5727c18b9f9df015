import server/scenarios { CommandResult }
import ./main { listing_of }
import ./sites { two_sources }

test "lists a diagram's equipment" with scenarios {
  stdout = """
    Tag  Kind           At
    T1   tank
    T3   tank
    T2   tank
    V1   valve          2:6
    P1   pump           2:14
         one-way valve  2:18
    V3   valve          2:25
    V2   valve          4:6

    What each pipe joins
      V1, T1
      V1, P1 (inlet), V2
      P1 (outlet), one-way valve at 2:18 (inlet)
      one-way valve at 2:18 (outlet), V3
      V3, T3
      V2, T2

    """
  expect listing_of(two_sources) == CommandResult { stdout }
}

test "lists a fitting that's bypassed, and a pipe that joins nothing" with scenarios {
  expect listing_of("      N1\n[A]-+->-+ *-*\n    +---+").stdout
    .ends_with("joins\n  N1 (bypassed), N1 (bypassed), A\n  nothing\n")
}

test "lists an empty tank by its nearby tag, and an upright pump's ends" with scenarios {
  diagram = """
     T1
    [  ]-X-->-[B]
         V1    |
              (v) P1
               |
               *
    """
  stdout = """
    Tag  Kind           At
    T1   tank
    B    tank
    V1   valve          2:6
         one-way valve  2:9
    P1   pump           4:12

    What each pipe joins
      V1, T1
      V1, one-way valve at 2:9 (inlet)
      one-way valve at 2:9 (outlet), B
      P1 (inlet), B
      P1 (outlet)

    """
  expect listing_of(diagram) == CommandResult { stdout }
}
