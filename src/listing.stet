// Lists what was traced, so that a planner can see that a diagram was read as it was meant.
import unicode
import ./network { Link, Network }

pub fn list_equipment(network: Network) -> Text {
  var rows: List<List<Text>> = [["Tag", "Kind", "At", "Piped to"]]
  for node, tank in network.tanks {
    piped = network.links_at[node].flat_map(id => neighbors(network, id, network.links[id].outlet))
    rows.push([tank, "tank", "", in_a_list(piped)])
  }

  for id, link in network.links {
    if link.kind is :nozzle { continue }
    inlet = in_a_list(neighbors(network, id, link.inlet))
    outlet = in_a_list(neighbors(network, id, link.outlet))
    arrow = if link.kind is :valve { "<->" } else { "->" }
    rows.push([link.tag else "", link.kind.noun, link.place.text(), "{inlet} {arrow} {outlet}"])
  }

  unicode.format_table(rows, [])
}

// The names of whatever shares a section with the link `id`.
fn neighbors(network: Network, id: Size, section: Size) -> List<Text> {
  others = network.links_at[section].filter(other => other != id)
  others.map(other => equipment_name(network, network.links[other]))
}

fn equipment_name(network: Network, link: Link) -> Text {
  if link.kind is :nozzle { network.tanks[link.inlet] } else { link.name() }
}

fn in_a_list(names: [Text]) -> Text {
  if names.is_empty() { "nothing" } else { Set.of(names).keys().join(", ") }
}
