// The transfers of a plan, which say when liquid is meant to move from one tank to another.
import ./flow { spread_from }
import ./lineup { Lineup }
import ./network { Network }
import ./routes { has_route }

// `from` and `to` are tanks. If it's two-way, liquid may also run back.
pub data Course { from: Size, to: Size, is_two_way: Bool }

pub spec fn Course.covers(self, from: Size, to: Size) -> Bool {
  (from == @from and to == @to) or (@is_two_way and from == @to and to == @from)
}

// Each pair of tanks that liquid may go between, from the first to the second.
pub fn Course.pairs(self) -> List<(Size, Size)> {
  claim every from: Size, to: Size { result.has((from, to)) == @covers(from, to) }

  if @is_two_way { [(@from, @to), (@to, @from)] } else { [(@from, @to)] }
}

pub fn Course.name(self, network: Network) -> Text {
  "{network.tanks[@from]} {if @is_two_way { "<->" } else { "->" }} {network.tanks[@to]}"
}

pub data Transfer { course: Course, pump: Size? }

pub fn Transfer.name(self, network: Network) -> Text {
  course = @course.name(network)
  if @pump is some(pump) { "{course} by {network.links[pump].name()}" } else { course }
}

// Whether a way that can be counted on leads from the source to the destination, by any pump that
// the transfer names.
pub spec fn Transfer.has_sure_way(self, network: Network, lineup: Lineup) -> Bool {
  pump = @pump else return has_route(network, lineup, :delivery, @course.from, @course.to)
  link = network.links.get(pump) else return false
  lineup.running.has(pump)
    and has_route(network, lineup, :delivery, @course.from, link.inlet)
    and has_route(network, lineup, :delivery, link.outlet, @course.to)
}

pub fn Transfer.is_lined_up(self, network: Network, lineup: Lineup) -> Bool {
  claim result == @has_sure_way(network, lineup)

  pump = @pump else return can_count_on(network, lineup, @course.from, @course.to)
  lineup.running.has(pump)
    and can_count_on(network, lineup, @course.from, network.links[pump].inlet)
    and can_count_on(network, lineup, network.links[pump].outlet, @course.to)
}

fn can_count_on(network: Network, lineup: Lineup, from: Size, to: Size) -> Bool {
  spread_from(network, lineup, :delivery, from).reaches(to)
}
