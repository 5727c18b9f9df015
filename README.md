# Tank Valve Diagram Checker
`valvecheck` reads a typed piping diagram, and steps through a plan of valve changes. It prints a
desk review that shows where liquid could travel after each step, and notes every unintended path
between tanks, every running pump that has no open outlet or no open inlet, and every transfer that's
never lined up.

    stet build -o tmp/valvecheck
    tmp/valvecheck examples/terminal.txt examples/changeover.txt          # the review
    tmp/valvecheck --brief examples/terminal.txt examples/changeover.txt  # the same, with no drawings
    tmp/valvecheck examples/terminal.txt                                  # how the diagram was read

It exits with 0 if it found no problems, 1 if it found some, 2 if a file or the command line was
refused, and 3 if the output couldn't be written. A closed pipe, as after `| head`, gives 141.
A refusal gives each mistake's file, line and column. A column counts characters (Unicode code
points), from 1.

## The diagram
```text
           V1               V5    P1          V7
[ TK-1 ]---X----+-----------X----(>)--->--+---X---[ JETTY ]
   |            |                         |
   X V2         |                         |
   |            |           V6    P2      |   V8
   +------------|------+----X----(>)--->--+---X---[ RAIL ]
                |      |                  |
           V3   |      |                  X V9
[ TK-2 ]---X----+      |                  |
   |                   |                  v
   |       V4          |                  |
   +-------X-----------+              [ SLOPS ]
```

| Type | For |
|-|-|
| `-` and `\|` | a pipe |
| `+` | a corner or a branch. It joins the pipes that run into it, and any `+` that it touches |
| `-\|-`, or `\|` above and below a `-` | pipes that cross without joining |
| `*` | the capped end of a pipe |
| `[ TK-1 ]` | a tank, or anywhere else that liquid ends up. Pipes may meet it on any side |
| `X` | a valve |
| `>` `<` `^` `v` | a one-way valve, pointing the way that liquid goes |
| `(>)` `(<)` `(^)` `(v)` | a pump, pointing to its outlet |
| `# …` | a note, to the end of the line, in either file. `#2` could be part of a tag and is refused, so write `# 2` |

Each tank, valve and pump needs a tag, such as `V1` or `MOV-12A`, and a one-way valve may have one.
A tag goes to the nearest symbol that's within one line and three columns. A loose end, a missing
tag or a tag that could belong to two symbols is refused, with its line and column. So is `-+|+-`,
which may or may not be a crossing: write `-+-|-+-` if it is, and `-+ | +-` if it isn't.

Outside a tank's brackets, a tag that has nothing but `X`, `x` and hyphens is refused, since `XX` may
be two valves. Write those as `X-X`. `XV1`, `X-101` and `[XX]` are good.

Every tank needs a pipe, a valve, a one-way valve or a pump that runs into it, so draw a spare one
with a capped stub, as `[SPARE]-*`. A tank that's directly above, below, left or right of the side
of any of those is refused, since it only looks joined. It may touch a cap, a tag or another tank.

A `+` that neither turns nor branches is refused, since its branch may have been read as part of a
note or a tag, or may meet the side of a valve. Finish the branch, or type a plain pipe.

**A link that's lost between two corners or branches can't be noticed,** and nor can any other pipe
that's left out whole and leaves no loose end, as between two tanks that have other pipes. So read a
new diagram's listing before you rely on its reviews.

## The plan
```text
allow TK-1 -> JETTY    # an intended connection. <-> allows both directions
allow TK-2 -> JETTY

initially unknown V9   # or open or closed, and for a pump, running or stopped
initially closed *     # * is every other valve. A valve that's left out is unknown
                       # A pump that's left out is stopped

close V9               # the steps: open, close, start or stop, with one tag each
open V1
open V5
start P1
open V7
open V3
close V1
```
If a pump's first step is `stop`, the plan is refused unless an `initially` line says whether that
pump was running or stopped.

In either file, **`VALVE #A` is the tag `VALVE` and a note,** though `VALVE #2` is refused. So
`initially open VALVE #A V1` says nothing of V1.

### Changeovers
```text
switch V1 to V3        # one step, which opens V3 and then closes V1
```
A `switch` takes two different valves, however they stood before. It has one number, one heading and
one drawing, which shows how things stand once it's done. Pumps and transfers are judged then too.

But the second valve opens before the first closes, which may connect tanks that are apart both
before and after. Unless an `allow` or a transfer covers that, it's a problem at that step:
```text
  PROBLEM  TK-1 can reach TK-2 through V1, V3 during the switch
```
A transfer that's written just to cover that overlap fails too, as never lined up. If the overlap is
intended, write `allow TK-1 <-> TK-2`, which lasts for the whole plan, or use separate `open` and
`close` steps inside a transfer:
```text
begin TK-1 <-> TK-2
open V3
close V1
end TK-1 <-> TK-2
```

### Transfers
An `allow` lasts for the whole plan. A transfer says when liquid is meant to move, so that the review
catches a line that's never opened, or is left open afterward.
```text
initially transferring TK-2 <-> RAIL   # one that's under way at the start
begin TK-1 -> JETTY by P1              # a step. by P1 is optional
end TK-1 -> JETTY                      # a step, which repeats just the tanks and the arrow
```
A transfer is under way at its `begin`, and no longer at its `end`. With no `end`, it lasts through
the last step. Meanwhile its connection is allowed, by any path. With `<->`, liquid may also run
back, but the first tank is still the source. Transfers may overlap, unless they have the same source
and destination, and one may be repeated after it ends. None of these lines moves anything, or gives
a pump its starting state. So an `initially transferring` line with `by P1` is refused unless the
plan also says `initially running P1` or `initially stopped P1`, before or after it. A `begin` needs
neither.

A transfer under way is *lined up* when there's a way from its source to its destination through
valves known to be open, forward through one-way valves and running pumps, and through no tank. With
`by`, that pump has to be running, with such a way from the source to its suction, and one from its
discharge to the destination. **Levels and pressures aren't considered,** so a transfer that's lined
up may still not flow. And **an open bypass can line up a transfer whose pump points the other way,**
since the ways to its suction and from its discharge may both go through the bypass.

## The review
It begins with the problems, and then draws the diagram at the start and after each step. This is
the summary for that plan, and its sixth step. `###` is part of a problem, and `═══` is open to a
tank. A valve is `O` if it's open, `X` if it's closed and `?` if its position is unknown.
```text
3 PROBLEMS FOUND
  P1 is running with no open outlet: step 4
  TK-1 can reach TK-2: step 6
  TK-2 can reach TK-1: step 6

STEP 6: open V3

    // North manifold

               V1               V5    P1          V7
    [ TK-1 ]###O################O════(>)═══>══╦═══O═══[ JETTY ]
       ║            #                         ║
       X V2         #                         ║
       |            #           V6    P2      ║   V8
       +------------║------+----X----(>)--->══╬═══X═══[ RAIL ]
                    #      |                  ║
               V3   #      |                  X V9
    [ TK-2 ]###O#####      |                  |
       ║                   |                  v
       ║       V4          |                  ║
       ╚═══════X-----------+              [ SLOPS ]

  PROBLEM  TK-1 can reach TK-2 through V1, V3
  PROBLEM  TK-2 can reach TK-1 through V3, V1
  allowed  TK-1 can reach JETTY through V1, V5, P1, V7
  allowed  TK-2 can reach JETTY through V3, V5, P1, V7
  running  P1 has an outlet to JETTY through V7
```
At a crossing, the pipe that was typed on top is `═` or `║` just when liquid from a tank might reach
it. Otherwise it's drawn as typed, even if it's part of a problem, as in `###-###`.

A tank *might* reach another if every path between them needs an unknown valve to be open. Only one
path is shown for each pair, so check the plan again after you mend it.

The summary also says when each transfer was lined up. One that never was is a problem at its `end`,
or else at the plan's last check.
```text
Transfer: TK-1 -> JETTY by P1, lined up at start, steps 1-3
Transfer: TK-2 <-> RAIL, never lined up
```
Every running pump needs an open inlet: a way from any tank to its suction, through valves known to
be open, and forward through one-way valves and pumps. A stopped pump counts here, so that pumps in
series can be started. If there's none, the pipes that it can draw from are drawn as `###`.
```text
  PROBLEM  P1 is running with no open inlet: cut off by V1 (closed), V3 (position unknown)
```

## What's proved, and what's tested
The proofs begin once the diagram has been read as pipes and symbols, and the plan as allowed
connections, starting states and steps. That reading is only tested. The proofs cover any diagram
and any plan, but don't show that a run finishes without crashing.

**Tracing** (src/pipework.stet says what these words mean):
- A crossing is found just where a pipe meets others square on, and goes on at their far side.
- A diagram is refused if a pipe or a fitting runs into nothing.
- In a diagram that's accepted, every `+` is a corner or a branch.
- In a diagram that's accepted, every tank has something running into it, and every pipe, valve or
  pump that touches a tank is joined to it.
- Two pipes are traced as one just when plain pipe connects them, turning only at a `+` and never at
  a crossing. Each fitting and tank is attached to just the pipes that meet it, the right way round.
- Given the symbols that are nearest to each tag, a tie is settled only if there's no other way to
  give every tag its own symbol.

**Checking** (src/plan.stet, src/transfers.stet, src/walks.stet, src/checks.stet and
src/safety.stet):
- A plan that stops a pump before starting it is never reviewed unless it gives that pump a starting
  state.
- A plan that starts with a transfer by a pump is never reviewed unless it gives that pump a starting
  state.
- The start and every step are checked, and a step changes only the valves, pump or transfer that it
  names. After a switch, its first valve is closed and its second is open. A transfer is under way
  from its `begin`, or from the start, until its `end`.
- A check finds every pair of tanks that liquid could travel between on the drawing, however the
  unknown valves really stand, and counts it as a problem unless an `allow` or a transfer under way
  at that step covers it.
- Each connection that's found is real. It passes no closed valve, goes backward through no one-way
  valve and turns at no crossing.
- A connection is marked as doubtful ("might") just when every path needs an unknown valve.
- A plan that's passed makes no unintended connection during a switch, however the unknown valves
  really stand.
- An unintended connection is counted as a problem "during the switch" just when it exists between
  the two moves, and neither that step nor the one before lists it. A "might" there doesn't stand in
  for a "can". Only a switch gets such a problem.
- Any outlet or inlet that a pump has after a switch, it also has between the two moves.
- A running pump is counted as a problem exactly when it has no open outlet, as NOTES.md defines one.
  Each fitting that holds it in is found, with a true reason.
- The same goes for a running pump that has no open inlet, and each fitting that cuts it off.
- A transfer is counted as lined up at just the steps where it's under way and has the way that's
  described above. It's counted as a problem exactly when there's no such step, at its `end` or else
  at the last check. So a plan passes only if each transfer's line is open at some step while it's
  under way, however the unknown valves really stand.

**Reporting** (src/main.stet, src/review.stet and src/picture.stet):
- What's checked is the plan and the diagram that were read. A plan is passed just when no check has
  a problem.
- The steps that are gathered for the summary are just those that have a problem.
- A pipe is chosen for `###` just when it's part of a problem once the step is done, so **a path
  that's open only during a switch isn't marked.** A problem's pipes are:
  - the path shown for an unintended connection, with each branch as far as its first fitting;
  - those that a pump with no outlet pushes into, or that one with no inlet can draw from.
- Any other pipe is chosen for `═══` just when liquid from a tank might reach it.
- No pipe's character is changed to a double line unless liquid from a tank might reach it. At a
  crossing, the top pipe's is `═` or `║` just when it might, and is otherwise as typed.

These are only tested:
- Reading the diagram's characters, which way a valve lies, and marking the crossings that were
  found.
- Reading the plan's lines, including the direction of an `allow`, which valve of a `switch` is
  which, and that `*` sets only the valves that aren't named.
- Finding a tag's nearest symbols, and putting the tag on the one that was chosen.
- Matching each `begin`, `end` and `initially transferring` line to its transfer.
- Every refusal that isn't listed above, such as that of `VALVE #2` or `XX`, where each refusal
  points, and that a sound diagram or plan is accepted.
- That the path shown is a shortest one, which problem or transfer each step is listed under, and the
  order of problems and of fittings.
- Turning the results into words and an exit code, and the rest of making a drawing.
- That the rules for `switch` never change the review of a plan that has none.

Besides examples, the tests compare every character of a review with a separate model's, on made-up
terminals. Some are widely spaced. Others are crowded, with pipes side by side, `+` signs that touch,
runs of crossings and tags within reach of several symbols, and one that's ambiguous has to be
refused, as does a tank that has no pipe or touches the side of one. The tests also try files with
gaps, typos and notes, and run up to 3,000 steps, 500 transfers or 499 switches on 500 tanks.
