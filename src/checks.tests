import ./diagram_reader { read_diagram }
import ./plan_reader { read_plan }

// One line for each check. A connection is "A>B", with ? if it isn't certain and ! if it isn't
// allowed, and a pump with no open outlet is followed by what holds it in.
pub fn outline_of(diagram: Str, plan: Str) -> List<Text> {
  network = read_diagram(diagram).network
  check_plan(network, read_plan(plan, network)).map(check => {
    connections = check.connections.map(each => {
      marks = (if each.is_certain { "" } else { "?" }) + (if each.is_allowed { "" } else { "!" })
      "{network.tanks[each.from]}>{network.tanks[each.to]}{marks}"
    })

    pumps = check.blocked_pumps.filter(each => each.end is :outlet).map(each => {
      holders = each.held_by.map(((link, reason)) => "{network.links[link].name()} {reason}")
      "{network.links[each.pump].name()}[{holders.join(", ")}]"
    })

    (connections + pumps).join(" ")
  })
}
