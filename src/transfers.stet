// Finds which of the transfers under way are lined up.
import ./flow { spread_from }
import ./lineup { Lineup }
import ./network { Network }
import ./plan { Plan, Transfer }
import ./routes { has_route }

// Whether a way that can be counted on leads from the source to the destination, by any pump that
// the transfer names.
pub spec fn has_sure_way(transfer: Transfer, network: Network, lineup: Lineup) -> Bool {
  pump = transfer.pump
    else return has_route(network, lineup, :delivery, transfer.course.from, transfer.course.to)
  link = network.links.get(pump) else return false
  lineup.running.has(pump)
    and has_route(network, lineup, :delivery, transfer.course.from, link.inlet)
    and has_route(network, lineup, :delivery, link.outlet, transfer.course.to)
}

// Whether a transfer is under way and lined up.
pub spec fn lines_up(network: Network, plan: Plan, lineup: Lineup, id: Size) -> Bool {
  transfer = plan.transfers.get(id) else return false
  lineup.under_way.has(id) and has_sure_way(transfer, network, lineup)
}

pub fn find_lined_up(network: Network, plan: Plan, lineup: Lineup) -> Set<Size> {
  claim every id: Size { result.has(id) == lines_up(network, plan, lineup, id) }

  var lined_up = Set<Size>()
  for id in lineup.under_way {
    invariant every each: Size {
      lined_up.has(each) == (not _rest.has(each) and lines_up(network, plan, lineup, each))
    }

    if is_lined_up(plan.transfers[id], network, lineup) { lined_up.add(id) }
  }

  lined_up
}

fn is_lined_up(transfer: Transfer, network: Network, lineup: Lineup) -> Bool {
  claim result == has_sure_way(transfer, network, lineup)

  pump = transfer.pump
    else return can_count_on(network, lineup, transfer.course.from, transfer.course.to)
  lineup.running.has(pump)
    and can_count_on(network, lineup, transfer.course.from, network.links[pump].inlet)
    and can_count_on(network, lineup, network.links[pump].outlet, transfer.course.to)
}

fn can_count_on(network: Network, lineup: Lineup, from: Size, to: Size) -> Bool {
  spread_from(network, lineup, :delivery, from).reaches(to)
}
