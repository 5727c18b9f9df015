import ./diagram_reader { read_diagram }
import ./plan_reader { read_plan }

// The tags of the tanks that liquid from the first one gets to.
fn reached(diagram: Str, plan: Str, search: Search) -> Text {
  network = read_diagram(diagram).network
  spread = spread_from(network, read_plan(plan, network).start, search, 0)
  spread.nodes[1..].filter_map(node => network.tanks.get(node)).join(" ")
}

const valved = "    V1\n[A]-X-[B]"

test "liquid passes an open valve, and never a closed one" (search: Search) {
  expect reached(valved, "initially open V1", search) == "B"
  expect reached(valved, "initially closed V1", search) == ""
}

test "a valve of unknown position is possibly open, but can't be counted on" {
  expect reached(valved, "", :possible) == "B"
  expect reached(valved, "", each(Search.known, Search.delivery, Search.supply)) == ""
}

test "liquid only goes forward through a one-way valve" (search: Search) {
  expect reached(each("[A]->-[B]", "[A]\n v\n[B]"), "", search) == "B"
  expect reached(each("[A]-<-[B]", "[A]\n ^\n[B]"), "", search) == ""
}

test "liquid goes straight over a crossing" (search: Search) {
  expect reached("   [A]\n    |\n[B]-|-[C]\n    |\n   [D]", "", search) == "D"
}

test "a pump is no barrier, but is only an outlet if it's running and faces away" {
  arrow = each(">", "<")
  state = each("running", "stopped")
  diagram = "     P1\n[A]-({arrow})-[B]"
  expect reached(diagram, "initially {state} P1", each(Search.possible, Search.known)) == "B"
  expect (reached(diagram, "initially {state} P1", :delivery) == "B")
    == (arrow == ">" and state == "running")
}

test "a pump can draw forward through another, running or not" {
  arrow = each(">", "<")
  plan = "initially {each("running", "stopped")} P1"
  expect (reached("     P1\n[A]-({arrow})-[B]", plan, :supply) == "B") == (arrow == ">")
}

test "a path ends at the first tank that it comes to" (search: Search) {
  expect reached("[A]-[B]-[C]", "", search) == "B"
}

test "a route takes the shorter way round a ring" {
  network = read_diagram("      V1  V2\n[A]-+-X---X-+-[B]\n    +---X---+\n        V3").network
  route = spread_from(network, Lineup {}, :possible, 0).route_to(1)
  expect route.map(hop => network.links[hop.link].tag) == [none, "V3", none]
}
