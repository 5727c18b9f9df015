# Notes

## Rules that must always hold
1. If liquid could get from one tank to another, the review reports it, unless an `allow` or a
   transfer under way at that step covers it. That includes partway through a `switch`, and a valve
   of unknown position never hides such a path.
2. Liquid never passes a closed valve, runs backward through a one-way valve or turns at an
   unjoined crossing.
3. A running pump is reported unless it has both an outlet and an inlet that are known to be open.
4. A plan never passes unless each transfer was lined up while under way, without relying on a valve
   of unknown position.
5. The starting positions and every step are checked, so a problem that lasts one step is reported.
6. After a `switch`, its first valve is closed, its second is open, and no other valve, pump or
   transfer has changed.
7. A diagram or a plan that's broken or unclear is refused. A loose end, a tag that could belong to
   two symbols or a valve that the diagram doesn't have never gets a clean review.
8. In a diagram that's accepted, every `+` is a corner or a branch, every tank has something running
   into it, and every pipe, valve or pump that touches a tank is joined to it.
9. A plan that stops a pump before starting it, or starts with a transfer by one, is never reviewed
   unless it says how that pump stood at the start.
10. No pipe is drawn as open to a tank unless liquid from a tank might reach it.

## Other rules
These are the ones that neither SPEC.md nor README.md gives.

### Both files
- Both have to be UTF-8. A byte order mark at the start of either is dropped, and doesn't count as a
  column.
- Lines end with LF or CR LF. A file that has any other line break, such as a lone CR or a form
  feed, is refused, even if it's in a note.
- A line's first `#` is refused if it's inside a word, as in `V#A`, or if a digit from 0 to 9 comes
  straight after it. So `V #A`, `V# A` and `# 2 seals` have notes, and a note may have `#12` further
  on in it.
- Tags and a plan's keywords are matched without regard to case.

### Diagrams
- A diagram needs at least one tank. Outside its notes, it's ASCII and has no tabs.
- A tag is ASCII letters, digits and underscores, with single hyphens between them. A lone `X` or
  `v` is a symbol, even before a hyphen, unless a digit comes next, as in `X-101`. So `X-X` is
  two valves, while `x-X` and `XX-X` are tags, and are refused.
- A tag is refused if a `v` in it stands where a one-way valve could, with a `+` or a tank both above
  and below it. So is a tag there that has nothing but `V` in it.
- In finding a tag's nearest symbol, a line counts as two columns. A tie is settled if all the
  symbols but one have taken other tags.
- A tank that's drawn empty, as `[ ]`, takes a nearby tag.
- A valve needs a `-` or a `|` next to it.
- A `+` may not touch a tank, or face a tank or another `+` with only passing pipes between them.
- A pipe may cross several neighboring pipes at once, as in `-||-`.
- A pump's brackets are part of it. A tank may touch those of a pump in a vertical pipe only if that
  same tank is directly above or below the arrow.
- A tank that has no pipe, or touches the side of one, gets one message, once the diagram has no
  other mistakes but for a `+` that neither turns nor branches. Such a `+` is refused last.

### Plans
- A plan needs no steps. A `begin` or an `end` counts as its first step like any other.
- Nothing may be given two starting states.
- A pump that needs a starting state is refused at its first `stop`, and at the first word of each
  `initially transferring` line that's by it. Those come together, once the plan has no other
  mistakes.
- Any other step that changes nothing is accepted and checked, even on a valve that `*` covered,
  since planners write such steps to confirm a position.
- An `end` has to have its transfer's arrow, and its tanks in the same order, even with `<->`. One
  that has a `by` is refused.
- Two transfers with the same source and destination clash whatever their arrows and pumps.
  `A <-> B` and `B <-> A` don't, since their sources differ.

### Reviews
- The path that's shown is one with the fewest fittings, among those known to be open if there are
  any.
- A fitting cuts off a pump's inlet only if just one of its ends is on the pipes that the pump can
  draw from, so a closed valve that's bypassed isn't named.
- A transfer that's repeated has to be lined up again, and has its own `Transfer:` line. Repeats
  that read the same and are never lined up are one problem in the summary, with each one's step.
- Partway through a `switch`, its first valve stands as it did before, even if that's closed or
  unknown. A connection "during the switch" comes first among its step's problems. "No tanks are
  connected." may follow it, since that says how things stand once the switch is done.
- A diagram's note is shown after `//`.
- A review is never cut short. It lists every pair of tanks at every step, and keeps them all in
  memory. With no starting positions, 500 tanks and 40 steps print 0.9 GB and take 1.7 GB of memory.
