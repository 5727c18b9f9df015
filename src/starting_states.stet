// A pump that's given no starting state is checked as stopped. So a plan is refused if it gives
// none to a pump that it treats as already running.
import ./mistakes { Mistakes, Place }
import ./network { Network }
import ./plan { Plan }

// Whether a plan stops a pump before starting it, or starts with a transfer by it.
spec fn needs_state(plan: Plan, pump: Size) -> Bool {
  stops_first(plan, pump, plan.steps.size) or starts_transferring(plan, pump, plan.transfers.size)
}

// Whether one of the first `count` steps stops a pump that no earlier step has started.
spec fn stops_first(plan: Plan, pump: Size, count: Int) -> Bool {
  any at, step in plan.steps {
    at < count and step.change == :move(:stop, pump) and not starts_within(plan, pump, at)
  }
}

spec fn starts_within(plan: Plan, pump: Size, count: Int) -> Bool {
  any at, step in plan.steps { at < count and step.change == :move(:start, pump) }
}

// Whether one of the first `count` transfers is by a pump, and is under way at the start.
spec fn starts_transferring(plan: Plan, pump: Size, count: Int) -> Bool {
  any id, transfer in plan.transfers {
    id < count and plan.start.under_way.has(id) and transfer.pump == pump
  }
}

pub spec fn gives_needed_states(plan: Plan) -> Bool {
  every pump: Size {
    if needs_state(plan, pump) { plan.named.has(pump) }
  }
}

pub fn check_starting_states(plan: Plan, network: Network) {
  claim succeeds == gives_needed_states(plan)

  var mistakes = Mistakes()
  needs = find_needs(plan)
  for done, need in needs {
    invariant mistakes.found.is_empty() == every at in 0..done { plan.named.has(needs[at].pump) }

    if plan.named.has(need.pump) { continue }
    pump = network.links[need.pump].name()
    mistakes.add(
      need.place,
      "{need.reason.opening} {pump}, but nothing says how it stood at the start. "
        + "Write initially running {pump} or initially stopped {pump} before the first step",
    )
  }

  mistakes.refuse_if_any()
}

// A line that treats a pump as already running.
data Need { pump: Size, place: Place, reason: Reason }

table Reason | opening: Str {
  transfer   | "this transfer is by"
  stop       | "this stops"
}

fn find_needs(plan: Plan) -> List<Need> {
  claim every pump: Size { has_need(result, pump) == needs_state(plan, pump) }

  var needs = List<Need>()
  for id, transfer in plan.transfers {
    invariant every pump: Size { has_need(needs, pump) == starts_transferring(plan, pump, id) }

    if plan.start.under_way.has(id) and transfer.pump is some(pump) {
      needs.push(Need { pump, place: transfer.place, reason: :transfer })
    }
  }

  var started_or_stopped = Set<Size>()
  for at, step in plan.steps {
    invariant every pump: Size {
      has_need(needs, pump)
        == (starts_transferring(plan, pump, plan.transfers.size) or stops_first(plan, pump, at))
    }

    invariant every pump: Size {
      started_or_stopped.has(pump) == (starts_within(plan, pump, at) or stops_first(plan, pump, at))
    }

    if step.change is :move(:stop, pump) and not started_or_stopped.has(pump) {
      needs.push(Need { pump, place: step.place, reason: :stop })
    }

    if step.change is :move(:start | :stop, pump) { started_or_stopped.add(pump) }
  }

  needs
}

spec fn has_need(needs: [Need], pump: Size) -> Bool {
  any need in needs { need.pump == pump }
}
