// A slow, plain model of the rules in SPEC.md and NOTES.md. It works on the lattice that a diagram
// was typed from, so it shares no tracing and no searching with the program.
import random
import ./terminals { Run, Site, tank_tag }

// `states` holds a word such as "open" or "running" for each tag that has one.
pub data Model { site: Site, allowed: List<(Int, Int)> = [], states: Map<Text, Text> = Map() }

// A plan's text, and the findings that are expected at the start and after each step.
pub data Trial { plan: Text, findings: List<List<Text>> }

pub fn random_trial(site: Site, edit rng: random.Rng) -> Trial {
  var model = Model { site }, plan = ""
  for (from, to) in model.tank_pairs() {
    if rng.chance(0.6) { continue }
    model.allowed.push((from, to))
    plan += "allow {tank_tag(from)} -> {tank_tag(to)}\n"
  }

  movable = site.runs.filter(run => run.fitting is :valve | :pump)
  for run in movable {
    if rng.chance(0.3) { continue }
    (_, state) = random_move(run, edit rng)
    model.states[run.tag] = state
    plan += "initially {state} {run.tag}\n"
  }

  var findings: List<List<Text>> = [model.findings()]
  for _ in 0..6 {
    run = rng.choice(movable) else break
    (verb, state) = random_move(run, edit rng)
    model.states[run.tag] = state
    plan += "{verb} {run.tag}\n"
    findings.push(model.findings())
  }

  Trial { plan, findings }
}

fn random_move(run: Run, edit rng: random.Rng) -> (Text, Text) {
  match (run.fitting, rng.chance(0.5)) {
    (:pump, true) => ("start", "running")
    (:pump, false) => ("stop", "stopped")
    (_, true) => ("open", "open")
    (_, false) => ("close", "closed")
  }
}

fn Model.tank_pairs(self) -> List<(Int, Int)> {
  tanks = List.filled_by(@site.spots.size, spot => spot).filter(spot => @site.spots[spot] is :tank)
  tanks.flat_map(from => tanks.filter(to => to != from).map(to => (from, to)))
}

fn Model.is_now(self, run: Run, state: Str) -> Bool {
  @states.get(run.tag) is some(now) and now == state
}

// Sorted lines such as "PROBLEM  T0 might reach T5".
fn Model.findings(self) -> List<Text> {
  var lines = List<Text>()
  for (from, to) in @tank_pairs() {
    is_reached_if = [false, true].map(is_unknown_open => {
      wet = @wet_from((from, false), (run, is_forward) => match run.fitting {
        :plain | :pump => true
        :one_way => is_forward
        :valve => @is_now(run, "open") or (is_unknown_open and not @is_now(run, "closed"))
      })

      wet.has((to, false))
    })

    verb = if is_reached_if[0] { "can" } else if is_reached_if[1] { "might" } else { continue }
    verdict = if @allowed.has((from, to)) { "allowed" } else { "PROBLEM" }
    lines.push("{verdict}  {tank_tag(from)} {verb} reach {tank_tag(to)}")
  }

  for run in @site.runs {
    if @is_now(run, "running") and not @has_outlet(run) {
      lines.push("PROBLEM  {run.tag} is running with")
    }
  }

  lines.sorted()
}

fn Model.has_outlet(self, pump: Run) -> Bool {
  wet = @wet_from(@lane(pump.to, pump), (run, is_forward) => match run.fitting {
    :plain => true
    :one_way => is_forward
    :pump => is_forward and @is_now(run, "running")
    :valve => @is_now(run, "open")
  })

  wet.any(((spot, _)) => @site.spots[spot] is :tank)
}

// A crossing has two lanes that don't mix, and any other spot has one.
fn Model.lane(self, spot: Int, run: Run) -> (Int, Bool) {
  (spot, @site.spots[spot] is :crossing and run.is_down)
}

fn Model.wet_from(self, start: (Int, Bool), passes: fn(Run, Bool) -> Bool) -> List<(Int, Bool)> {
  var wet: List<(Int, Bool)> = [start], known = 0
  while wet.size > known {
    known = wet.size
    for run in @site.runs {
      for (from, to) in [(run.from, run.to), (run.to, run.from)] {
        can_leave = from == start.0 or @site.spots[from] is not :tank
        if can_leave and wet.has(@lane(from, run)) and passes(run, from == run.from) {
          wet.push_unique(@lane(to, run))
        }
      }
    }
  }

  wet
}
