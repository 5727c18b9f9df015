// The pipework with its geometry left out. Liquid stands in nodes, and moves through links.
//
// A node is a tank or a section: all the pipe that's joined with no fitting in between.
import ./mistakes { Place }

pub table LinkKind | noun: Str {
  nozzle           | "nozzle"  // Where a pipe meets a tank. It's always open.
  valve            | "valve"
  one_way          | "one-way valve"
  pump             | "pump"
}

// `inlet` and `outlet` are nodes. Which is which only matters to a one-way valve or a pump.
pub data Link { kind: LinkKind, tag: Text?, place: Place, inlet: Size, outlet: Size }

pub fn Link.name(self) -> Text { @tag else "{@kind.noun} at {@place}" }

pub type Network {
  pub readonly tanks: List<Text>,  // Their tags. Tank n is node n, and the sections come after.
  pub readonly links: List<Link>,
  pub readonly links_at: List<List<Size>>,  // For each node, the links that have an end there.
}

pub fn Network.new(take tanks: List<Text>, section_count: Size, take links: List<Link>) -> Network {
  var links_at = List.filled(tanks.size + section_count, List<Size>())
  for id, link in links {
    links_at[link.inlet].push(id)
    links_at[link.outlet].push(id)
  }

  Network { tanks, links, links_at }
}

pub fn Network.is_tank(self, node: Size) -> Bool { node < @tanks.size }
