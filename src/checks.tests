import ./plan { read_plan }
import ./tracing { read_diagram }

// One line for each check. A connection is "A>B", with ? if it isn't certain and ! if it isn't
// allowed, and a blocked pump is followed by what holds it in.
fn findings(diagram: Str, plan: Str) -> List<Text> {
  network = read_diagram(diagram).network
  check_plan(network, read_plan(plan, network)).map(check => {
    connections = check.connections.map(each => {
      marks = (if each.is_certain { "" } else { "?" }) + (if each.is_allowed { "" } else { "!" })
      "{network.tanks[each.from]}>{network.tanks[each.to]}{marks}"
    })

    pumps = check.blocked_pumps.map(each => {
      holders = each.held_by.map(((link, reason)) => "{network.links[link].name()} {reason}")
      "{network.links[each.pump].name()}[{holders.join(", ")}]"
    })

    (connections + pumps).join(" ")
  })
}

const changeover = """
      V1
  [A]-X-+->-[C]
  [B]-X-+
      V2
  """

test "a connection that lasts for one step is found" {
  heading = "allow A -> C\nallow B -> C\ninitially open V1\ninitially closed V2\n"
  expect findings(changeover, heading + "open V2\nclose V1") == ["A>C", "A>C A>B! B>A! B>C", "B>C"]
  expect findings(changeover, heading + "close V1\nopen V2") == ["A>C", "", "B>C"]
}

test "a valve is possibly open until a step moves it" {
  expect findings(changeover, "allow A -> C\ninitially open V1\nclose V2")
    == ["A>C A>B?! B>A?! B>C?!", "A>C"]
}

test "allowing one direction doesn't allow the other" {
  expect findings("[A]-[B]", "allow A -> B") == ["A>B B>A!"]
}

test "a transfer allows its connection at its begin, and no longer at its end" {
  expect findings("[A]-[B]", "begin A -> B\nend A -> B") == ["A>B! B>A!", "A>B B>A!", "A>B! B>A!"]
  expect findings("[A]-[B]", "initially transferring A <-> B\nend A <-> B")
    == ["A>B B>A", "A>B! B>A!"]
}

test "an end doesn't take away what an allow or another transfer covers" {
  other = each("allow B -> A", "initially transferring B -> A")
  expect findings("[A]-[B]", "{other}\nbegin A <-> B\nend A <-> B")
    == ["A>B! B>A", "A>B B>A", "A>B! B>A"]
}

test "a transfer allows any path, and not only the one through its pump" {
  diagram = "       P1\n[A]-+-(>)-+->-[B]\n    +-----+"
  expect findings(diagram, "begin A -> B by P1") == ["A>B!", "A>B"]
}

test "a route that's known to be open is shown before a shorter one that may be" {
  network = read_diagram("      V1  V2\n[A]-+-X---X-+-[B]\n    +---X---+\n        V3").network
  connection = check_plan(network, read_plan("initially open V1 V2", network))[0].connections[0]
  expect connection.is_certain
  expect connection.route.filter_map(hop => network.links[hop.link].tag) == ["V1", "V2"]
}

const pumped = """
      V1 P1  V2
  [A]-X--(>)-X-[B]
  """

test "a running pump needs an outlet that's known to be open" {
  expect findings(pumped, "initially closed V1\nstart P1\nopen V2\nclose V2\nstop P1")
    == ["", "P1[V2 unknown]", "", "P1[V2 closed]", ""]
}

test "a pump's own inlet isn't an outlet" {
  expect findings(pumped, "initially open V1\ninitially closed V2\ninitially running P1")
    == ["P1[V2 closed]"]
}

test "two pumps side by side aren't outlets for each other" {
  diagram = "       P1   V1\n[A]-+-(>)-+-X-[B]\n    +-(>)-+\n       P2"
  expect findings(diagram, "initially closed V1\nstart P1\nstart P2")[1..]
    == ["P1[V1 closed, P2 backward]", "P1[V1 closed, P2 backward] P2[P1 backward, V1 closed]"]
}

test "a pump further on is an outlet only while it runs" {
  diagram = "    V1 P1  P2\n[A]-X-(>)-(>)-[B]"
  expect findings(diagram, "initially closed V1\nstart P1\nstart P2") == ["", "P1[P2 stopped]", ""]
}

test "a return line is an outlet if it leads back to a tank" {
  diagram = "    V1   P1\n[A]-X-+-(>)-+\n      +--X--+\n         V2"
  expect findings(diagram, "initially open *\ninitially running P1\nclose V1")
    == ["", "P1[V1 closed]"]
}
