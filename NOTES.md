# Notes

## Open questions
None.

## Rules that must always hold
1. If liquid could get from one tank to another at any step, the review reports it, unless an
   `allow` or a transfer under way at that step covers it. That includes partway through a `switch`.
2. Liquid never passes a closed valve, runs backward through a one-way valve or turns at an
   unjoined crossing.
3. A valve whose position I don't know never hides an unintended path.
4. A running pump is reported unless it has an outlet that's known to be open.
5. The starting positions and every step are checked, so a problem that lasts one step is reported.
6. A diagram or a plan that's broken or unclear is refused. A loose end, a tag that could belong to
   two symbols or a valve that the diagram doesn't have never gets a clean review.
7. A plan that stops a pump before starting it is never reviewed unless it says how that pump stood
   at the start.
8. In a diagram that's accepted, every tank has something running into it, and every pipe, valve or
   pump that touches a tank is joined to it.
9. A plan never passes unless each transfer was lined up while under way, without relying on a valve
   of unknown position.
10. A running pump is reported unless it has an inlet that's known to be open.
11. After a `switch`, its first valve is closed, its second is open, and no other valve, pump or
    transfer has changed.
12. The rules for `switch` never change the review of a plan that has none.
13. In a diagram that's accepted, every `+` is a corner or a branch.
14. A plan that starts with a transfer by a pump is never reviewed unless it says how that pump stood
    at the start.
15. No pipe is drawn as open to a tank unless liquid from a tank might reach it.

## Other rules
- `allow T1 -> T2` covers that direction alone, and lasts for the whole plan. Every other path
  between two tanks is unintended, unless a transfer under way covers it.
- A pump doesn't stop liquid. A path may go through one either way, whether or not it's running.
- A path ends at a tank. If T1 can reach T2 and T2 can reach T3, those are two connections, and each
  has to be allowed. T1 to T3 isn't a third.
- An open outlet is a way from the pump's discharge to any tank that can be counted on: through
  valves known to be open, and forward through one-way valves and running pumps. A valve of unknown
  position and a stopped pump don't count, and nor does a loop that reaches no tank.
- An open bypass that leads back to the pump's own tank is an outlet, since pumps are started that
  way.
- An open inlet is a way from any tank to the pump's suction, through valves known to be open, and
  forward through one-way valves and pumps, running or not. The tank that it pumps into counts, if
  an open bypass leads back from there.
- A fitting cuts off a pump's inlet only if just one of its ends is on the pipes that the pump can
  draw from, so a closed valve that's bypassed isn't named.
- An `end` has to have its transfer's arrow, and its tanks in the same order, even with `<->`. One
  that has a `by` is refused.
- Two transfers with the same source and destination can't be under way together, whatever their
  arrows and pumps. `A <-> B` and `B <-> A` can, since their sources differ.
- A transfer that's repeated has to be lined up again, and has its own `Transfer:` line. Repeats
  that read the same and are never lined up are one problem in the summary, with each one's step.
- A transfer with `<->` only has to be lined up from its source to its destination.
- Partway through a `switch`, its second valve is open, and its first stands as it did before, even
  if that's closed or unknown. An unintended connection there is a problem at that step, unless that
  step or the one before already lists it. A "might" doesn't stand in for a "can".
- Such a connection comes first among its step's problems. It isn't marked in the drawing, and "No
  tanks are connected." may follow it, since both show how things stand once the switch is done.
- A whole pipe that's left out, between things that have other pipes, can't be noticed. That
  includes one between two `+` signs that are each still a corner or a branch, even if a tag or a
  note was typed over it.
- A review is never cut short. It lists every pair of tanks at every step, and keeps them all in
  memory. With no starting positions, 500 tanks and 40 steps print 0.9 GB and take 1.7 GB of memory.
- Tags and a plan's keywords are matched without regard to case.
- A tag is ASCII letters, digits and underscores, with single hyphens between them. A lone `X` or
  `v` is a symbol, even before a hyphen, unless a digit comes next, as in `X-101`. So `X-X` is
  two valves, while `x-X` and `XX-X` are tags, and are refused.
- A `#` inside a word, as in `V#A`, is refused. A space before or after it makes it a note.
- A `#` that would begin a note is refused if a digit from 0 to 9 comes straight after it, as in
  `VALVE #2`. `# 2 seals` is a note, and a note may have `#12` further on in it.
- A tag is refused if a `v` in it stands where a one-way valve could, with a `+` or a tank both above
  and below it. So is a tag there that has nothing but `V` in it.
- In finding a tag's nearest symbol, a line counts as two columns. A tie is settled if all the
  symbols but one have taken other tags.
- A tank that's drawn empty, as `[ ]`, takes a nearby tag.
- Outside its notes, a diagram is ASCII and has no tabs. Both files have to be UTF-8. A byte order
  mark at the start of either is dropped, and doesn't count as a column.
- Lines end with LF or CR LF. A file that has any other line break, such as a lone CR or a form
  feed, is refused, even if it's in a note.
- A valve needs a `-` or a `|` next to it, and a `+` may not touch a tank.
- A `+` that faces another `+` or a tank with only passing pipes between them is refused, since
  `-+|+-` may be a crossing or three pipes side by side.
- A pipe may cross several neighboring pipes at once, as in `-||-`.
- A pump's brackets are part of it. A tank may touch those of a pump in a vertical pipe only if that
  same tank is directly above or below the arrow.
- A tank that has no pipe, or touches the side of one, gets one message, once the diagram has no
  other mistakes.
- A `+` that neither turns nor branches is refused last, once the diagram has no other mistakes.
- A diagram needs at least one tank, and a plan needs no steps.
- `allow` and `initially` come before the first step, which may be a `begin` or an `end`. A line of
  starting states may have several tags, but nothing may be given two starting states.
- A pump whose first step is `stop`, and that no `initially` line names, is refused at that step,
  once the plan has no other mistakes. Any other step that changes nothing is accepted and checked,
  even on a valve that `*` covered, since planners write such steps to confirm a position.
- Each `initially transferring` line whose pump has no starting state is refused at its first word,
  along with any such `stop`, once the plan has no other mistakes.
- A problem in the starting positions counts like any other.
- The path that's shown is one with the fewest fittings, among those known to be open if there are
  any. Pipes marked `###` are those of that path, with each branch as far as its first fitting, or
  those that a pump with no outlet pushes into, or that one with no inlet can draw from.
- The review shows a diagram's note after `//`.
- With no plan, nothing is checked, and the exit code is 0 if the diagram could be read.
