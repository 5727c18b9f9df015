// Lists what was traced, so that a planner can see that a diagram was read as it was meant.
import unicode
import ./network { Link, Network }

pub fn list_equipment(network: Network) -> Text {
  var rows: List<List<Text>> = [["Tag", "Kind", "At"]]
  for tank in network.tanks { rows.push([tank, "tank"]) }
  for link in network.links {
    if link.kind is :fitting(fitting) {
      rows.push([link.tag else "", fitting.noun, link.place.text()])
    }
  }

  var text = unicode.format_table(rows, []) + "\nWhat each pipe joins\n"
  for section in network.tanks.size..network.links_at.size {
    ends = network.links_at[section].map(id => end_name(network, network.links[id], section))
    text += "  {if ends.is_empty() { "nothing" } else { ends.join(", ") }}\n"
  }

  text
}

fn end_name(network: Network, link: Link, section: Size) -> Text {
  match link.kind {
    :nozzle => network.tanks[link.inlet]
    :fitting(:valve) => link.name()
    :fitting(:one_way | :pump) if link.inlet == link.outlet => "{link.name()} (bypassed)"
    :fitting(:one_way | :pump) =>
      "{link.name()} ({if link.inlet == section { "inlet" } else { "outlet" }})"
  }
}
