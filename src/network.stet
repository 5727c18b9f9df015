// The pipework with its geometry left out. Liquid stands in nodes, and moves through links.
//
// A node is a tank or a section: all the pipe that's joined with no fitting in between.
import ./equipment { Fitting }
import ./mistakes { Place }

// A nozzle is where a pipe meets a tank. It's always open.
pub type LinkKind = nozzle | fitting(Fitting)

// `inlet` and `outlet` are nodes. Which is which only matters to a one-way valve or a pump.
pub data Link { kind: LinkKind, tag: Text?, place: Place, inlet: Size, outlet: Size }

pub fn Link.name(self) -> Text {
  @tag else match @kind {
    :nozzle => "nozzle at {@place}"
    :fitting(fitting) => "{fitting.noun} at {@place}"
  }
}

pub type Network {
  pub readonly tanks: List<Text>,  // Their tags. Tank n is node n, and the sections come after.
  pub readonly links: List<Link>,
  pub readonly links_at: List<List<Size>>,  // For each node, the links that have an end there.
}
  claim every id in 0..@links.size { is_listed(@links_at, @links[id], id) }
  claim every node, ids in @links_at {
    every id in ids { ends_at(@links, id, node) }
  }

spec fn is_listed(links_at: [List<Size>], link: Link, id: Int) -> Bool {
  link.inlet < links_at.size
    and link.outlet < links_at.size
    and (any listed in links_at[link.inlet] { listed == id })
    and any listed in links_at[link.outlet] { listed == id }
}

spec fn ends_at(links: [Link], id: Size, node: Int) -> Bool {
  id < links.size and (links[id].inlet == node or links[id].outlet == node)
}

pub fn Network.new(take tanks: List<Text>, section_count: Size, take links: List<Link>) -> Network {
  claim result.tanks == old tanks and result.links == old links

  var links_at = List.filled(tanks.size + section_count, List<Size>())
  for id, link in links {
    links_at[link.inlet].push(id)
    links_at[link.outlet].push(id)
  }

  Network { tanks, links, links_at }
}

pub fn Network.is_tank(self, node: Size) -> Bool { node < @tanks.size }

pub spec fn Network.is_reverse_of(self, other: Network) -> Bool {
  @tanks.size == other.tanks.size and @links.size == other.links.size and every id, link in @links {
    turned = other.links[id]
    link.kind == turned.kind and link.inlet == turned.outlet and link.outlet == turned.inlet
  }
}

// The same pipework with every link turned round. A search of it finds where liquid can come from.
pub fn Network.reversed(self) -> Network {
  claim result.is_reverse_of(self)

  links = @links.map(link => Link { ..link, inlet: link.outlet, outlet: link.inlet })
  Network { ..self, links }
}
