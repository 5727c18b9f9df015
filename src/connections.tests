import ./checks { check_plan, outline_of }
import ./diagram_reader { read_diagram }
import ./plan_reader { read_plan }

const changeover = """
      V1
  [A]-X-+->-[C]
  [B]-X-+
      V2
  """

test "a connection that lasts for one step is found" {
  heading = "allow A -> C\nallow B -> C\ninitially open V1\ninitially closed V2\n"
  expect outline_of(changeover, heading + "open V2\nclose V1")
    == ["A>C", "A>C A>B! B>A! B>C", "B>C"]
  expect outline_of(changeover, heading + "close V1\nopen V2") == ["A>C", "", "B>C"]
}

test "a valve is possibly open until a step moves it" {
  expect outline_of(changeover, "allow A -> C\ninitially open V1\nclose V2")
    == ["A>C A>B?! B>A?! B>C?!", "A>C"]
}

test "allowing one direction doesn't allow the other" {
  expect outline_of("[A]-[B]", "allow A -> B") == ["A>B B>A!"]
}

test "a route that's known to be open is shown before a shorter one that may be" {
  network = read_diagram("      V1  V2\n[A]-+-X---X-+-[B]\n    +---X---+\n        V3").network
  connection = check_plan(network, read_plan("initially open V1 V2", network))[0].connections[0]
  expect connection.is_certain
  expect connection.route.filter_map(hop => network.links[hop.link].tag) == ["V1", "V2"]
}
