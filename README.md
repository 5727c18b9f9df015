# Tank Valve Diagram Checker
`valvecheck` is for planners at an oil terminal, who want to check a sequence of valve changes before
anyone carries it out. You give it a typed diagram of the pipework and a plan of steps. It prints a
desk review that shows where liquid could travel after each step, and it reports three kinds of
problem:

- Liquid could get from one tank to another, and the plan doesn't say that it should.
- A pump is running with no open outlet, or with no open inlet.
- A transfer that the plan calls for is never lined up.

## Reviewing a plan
This diagram is examples/terminal.txt. `[ TK-1 ]` is a tank, `X` is a valve, `(>)` is a pump, and `>`
and `v` are one-way valves.
```text
# North manifold

           V1               V5    P1          V7
[ TK-1 ]---X----+-----------X----(>)--->--+---X---[ JETTY ]
   |            |                         |
   X V2         |                         |
   |            |           V6    P2      |   V8
   +------------|------+----X----(>)--->--+---X---[ RAIL ]
                |      |                  |
           V3   |      |                  X V9
[ TK-2 ]---X----+      |                  |
   |                   |                  v
   |       V4          |                  |
   +-------X-----------+              [ SLOPS ]
```
This plan is examples/changeover.txt. It says which connections are intended and how the valves stand
at the start, and then gives seven steps. Two of them come too soon.
```text
# Load the ship from TK-1, and then change over to TK-2.
allow TK-1 -> JETTY
allow TK-2 -> JETTY

initially unknown V9   # its indicator is broken
initially closed *

close V9
open V1
open V5
start P1               # too soon: V7 is still closed
open V7
open V3                # too soon: V1 is still open
close V1
```
Build the program and review the plan, from the top of this project:
```sh
stet build -o tmp/valvecheck
tmp/valvecheck examples/terminal.txt examples/changeover.txt
```
The review begins with a summary, which finds both slips.
```text
DESK REVIEW of 7 steps, on 5 tanks, 9 valves, 2 pumps
Allowed: TK-1 -> JETTY, TK-2 -> JETTY

3 PROBLEMS FOUND
  P1 is running with no open outlet: step 4
  TK-1 can reach TK-2: step 6
  TK-2 can reach TK-1: step 6
```
It then draws the diagram at the start and after each step. This is the sixth step.
```text
STEP 6: open V3

    // North manifold

               V1               V5    P1          V7
    [ TK-1 ]###O################O════(>)═══>══╦═══O═══[ JETTY ]
       ║            #                         ║
       X V2         #                         ║
       |            #           V6    P2      ║   V8
       +------------║------+----X----(>)--->══╬═══X═══[ RAIL ]
                    #      |                  ║
               V3   #      |                  X V9
    [ TK-2 ]###O#####      |                  |
       ║                   |                  v
       ║       V4          |                  ║
       ╚═══════X-----------+              [ SLOPS ]

  PROBLEM  TK-1 can reach TK-2 through V1, V3
  PROBLEM  TK-2 can reach TK-1 through V3, V1
  allowed  TK-1 can reach JETTY through V1, V5, P1, V7
  allowed  TK-2 can reach JETTY through V3, V5, P1, V7
  running  P1 has an outlet to JETTY through V7
```
A pipe is drawn as `###` if it's part of a problem, as `═══` if it's open to a tank, and as typed if
it's shut off. A valve is `O` if it's open, `X` if it's closed and `?` if its position is unknown.
At a crossing, the pipe that was typed on top is `═` or `║` just when liquid from a tank might reach
it. Otherwise it's drawn as typed, even if it's part of a problem, as in `###-###`.

To mend this plan, put `open V7` before `start P1`, and end it with `stop P1`, `close V1`, `open V3`
and `start P1` in place of its last two steps.

You can leave the drawings out of a review. With no plan, the program checks no steps, and lists the
diagram's equipment and what each pipe joins.
```sh
tmp/valvecheck --brief examples/terminal.txt examples/changeover.txt
tmp/valvecheck examples/terminal.txt
```
The program exits with 0 if it found no problems, 1 if it found some, 2 if a file or the command line
was refused, and 3 if the output couldn't be written. A closed pipe, as after `| head`, gives 141.

## What a review checks
The starting positions are checked, and then every step. A problem at any of them fails the plan.

### Connections between tanks
Two tanks are connected if liquid could travel from one to the other. Liquid never passes a closed
valve, runs backward through a one-way valve or turns where two pipes cross without joining.

- **A pump doesn't stop liquid.** A path may go through one either way, even while it's stopped.
- **A path ends at a tank.** If A can reach B and B can reach C, those are two connections, and each
  has to be allowed. A to C isn't a third.
- **A valve of unknown position may be open.** The review says that a tank *might* reach another if
  every path between them needs such a valve, and that counts as a connection too.

A connection is a problem unless an `allow`, or a transfer that's under way, covers it in that
direction.

### Pumps
Every running pump needs an *open outlet*, which is a way from its discharge to any tank. The way has
to go through valves that are known to be open, and forward through one-way valves and running pumps.
So a valve of unknown position doesn't count, and nor does a stopped pump or a loop that reaches no
tank. An open bypass back to the pump's own tank does count, since pumps are started that way.

It also needs an *open inlet*, which is the same kind of way from any tank to its suction. A stopped
pump counts here, so that pumps in series can be started.

If either is missing, the review names the fittings that are in the way, and draws the pipes that the
pump pushes into, or can draw from, as `###`.
```text
  PROBLEM  P1 is running with no open inlet: cut off by V1 (closed), V3 (position unknown)
```

### Transfers
An `allow` lasts for the whole plan. A transfer says when liquid is meant to move, so that the review
catches a line that's never opened, or is left open afterward.
```text
initially transferring TK-2 <-> RAIL   # one that's under way at the start
begin TK-1 -> JETTY by P1              # a step. by P1 is optional
end TK-1 -> JETTY                      # a step, which repeats just the tanks and the arrow
```
A transfer is under way at its `begin`, and no longer at its `end`. Meanwhile its connection is
allowed. With `<->`, liquid may also run back, but the first tank is still the source. Transfers may
overlap, unless they have the same source and destination, and one may be repeated after it ends.
None of these lines moves anything, or gives a pump its starting state.

A transfer under way is *lined up* when there's a way from its source to its destination through
valves known to be open, forward through one-way valves and running pumps, and through no tank. With
`by`, that pump has to be running, with such a way from the source to its suction, and one from its
discharge to the destination.

The summary says when each transfer was lined up. One that never was is a problem at its `end`, or
else at the plan's last check.
```text
Transfer: TK-1 -> JETTY by P1, lined up at start, steps 1-3
Transfer: TK-2 <-> RAIL, never lined up
```

### Changeovers
`switch V1 to V3` is one step, which opens V3 and then closes V1. It takes two different valves,
however they stood before. It has one number, one heading and one drawing, which shows how things
stand once it's done. Pumps and transfers are judged then too.

But the second valve opens before the first closes, which may connect tanks that are apart both
before and after. Unless an `allow` or a transfer covers that, it's a problem at that step:
```text
  PROBLEM  TK-1 can reach TK-2 through V1, V3 during the switch
```
A transfer that's written just to cover that overlap fails too, as never lined up. If the overlap is
intended, write `allow TK-1 <-> TK-2`, which lasts for the whole plan, or use separate `open` and
`close` steps inside a transfer:
```text
begin TK-1 <-> TK-2
open V3
close V1
end TK-1 <-> TK-2
```

## What a review can miss
- **A link that's lost between two corners or branches can't be noticed,** even if a tag or a note was
  typed over it. Nor can any other pipe that's left out whole and leaves no loose end, as between two
  tanks that have other pipes. So read a new diagram's listing before you rely on its reviews.
- **`VALVE #A` is the tag `VALVE` and a note,** in either file. So `initially open VALVE #A V1` says
  nothing of V1.
- **Levels and pressures aren't considered,** so a transfer that's lined up may still not flow.
- **An open bypass can line up a transfer whose pump points the other way,** since the ways to its
  suction and from its discharge may both go through the bypass.
- **An open bypass can be a pump's inlet while its source is shut,** since the tank that it pumps into
  counts as one to draw from.
- **A transfer allows its connection by any path,** even one that goes round its pump. With no `end`,
  it lasts through the last step, so a line that's left open isn't reported.
- **Only one path is shown for each pair of tanks,** so check the plan again after you mend it.
- **A path that's open only during a switch isn't marked in the drawing,** though it's reported.

## Writing a plan
A plan has one instruction on each line. The `allow` and `initially` lines come before the first step.

| Write | To |
|-|-|
| `allow TK-1 -> JETTY` | allow a connection in that direction. `<->` allows both |
| `initially open V1 V2` | say how valves start, which is `open`, `closed` or `unknown` |
| `initially closed *` | say the same of every valve that no other line names |
| `initially running P1` | say how pumps start, which is `running` or `stopped` |
| `initially transferring TK-1 -> JETTY` | start with a transfer under way |
| `open V1`, `close V1`, `start P1`, `stop P1` | move one valve or pump, as a step |
| `switch V1 to V3` | change over from one valve to another, as a step |
| `begin TK-1 -> JETTY`, `end TK-1 -> JETTY` | begin or end a transfer, as a step |
| `# …` | add a note, to the end of the line |

A valve that's given no starting state is unknown, and a pump that's given none is stopped. But a
plan has to say `initially running P1` or `initially stopped P1` if P1's first step is `stop`, or if
any `initially transferring` line says `by P1`. A `begin` needs neither.

## Drawing a diagram
| Type | For |
|-|-|
| `-` and `\|` | a pipe |
| `+` | a corner or a branch. It joins the pipes that run into it, and any `+` that it touches |
| `-\|-`, or `\|` above and below a `-` | pipes that cross without joining |
| `*` | the capped end of a pipe |
| `[ TK-1 ]` | a tank, or anywhere else that liquid ends up. Pipes may meet it on any side |
| `X` | a valve |
| `>` `<` `^` `v` | a one-way valve, pointing the way that liquid goes |
| `(>)` `(<)` `(^)` `(v)` | a pump, pointing to its outlet |
| `# …` | a note, to the end of the line |

Each tank, valve and pump needs a tag, such as `V1` or `MOV-12A`, and a one-way valve may have one.
A tag goes to the nearest symbol that's within one line and three columns.

## When a file is refused
A diagram or a plan that's broken or unclear gets no review, since a wrong guess could hide a path.
A refusal gives each mistake's file, line and column. A column counts characters (Unicode code
points), from 1. These are the usual causes, and NOTES.md has the rarer ones.

- A pipe has a loose end, a tag is missing, or a tag could belong to two symbols.
- Nothing runs into a tank. Every tank needs a pipe, a valve, a one-way valve or a pump that does, so
  draw a spare one with a capped stub, as `[SPARE]-*`.
- A tank is directly above, below, left or right of the side of any of those, so that it only looks
  joined. It may touch a cap, a tag or another tank.
- A `+` neither turns nor branches. Its branch may have been read as part of a note or a tag, or may
  meet the side of a valve. Finish the branch, or type a plain pipe.
- The diagram has `-+|+-`, which may or may not be a crossing. Write `-+-|-+-` if it is, and
  `-+ | +-` if it isn't.
- A tag outside a tank's brackets has nothing but `X`, `x` and hyphens, since `XX` may be two valves.
  Write those as `X-X`. `XV1`, `X-101` and `[XX]` are good.
- A note in either file begins with a digit, as in `VALVE #2`, which could be one tag. Write `# 2`.

## What's proved, and what's tested
### What you can rely on
If a plan passes, these things are proved, however its valves of unknown position really stand:

- **No tank is connected to another unless the plan allows it,** at the start, after any step or
  partway through a switch.
- **Every running pump has an open outlet and an open inlet,** at the start and after every step.
- **Every transfer's line is open at some step while it's under way.**

The proofs cover any diagram and any plan. But they begin once the diagram has been read as pipes and
symbols, and the plan as allowed connections, starting states and steps. That reading is only tested,
and so is turning the results into words and an exit code. The proofs also don't show that a run
finishes without crashing.

### What else is proved
**No problem is made up.** Each connection that's found is real, and is called "might" just when every
path needs an unknown valve. A pump is counted as a problem exactly when it's running with no open
outlet or inlet, and each fitting that's in its way is found, with a true reason. A transfer is counted
as lined up at just the steps where it is, and as a problem exactly when there's no such step, at its
`end` or else at the last check. A plan is passed just when no check has a problem, and the summary
gathers just the steps that have one.

**The steps are followed as they were read.** The start and every step are checked, on the diagram that
was read. A step changes only the valves, pump or transfer that it names, and a switch leaves its first
valve closed and its second open. A transfer is under way from its `begin`, or from the start, until
its `end`. A plan that stops a pump before starting it, or starts with a transfer by one, is never
reviewed unless it gives that pump a starting state.

**A switch hides nothing.** An unintended connection is a problem "during the switch" just when it
exists between the two moves, and neither that step nor the one before lists it. A "might" there
doesn't stand in for a "can", and only a switch gets such a problem. Any outlet or inlet that a pump
has after a switch, it also has between the two moves.

**The pipework is traced as it's drawn.** A crossing is found just where a pipe meets others square on,
and goes on at their far side. Two pipes are traced as one just when plain pipe connects them, turning
only at a `+`. Each fitting and tank is attached to just the pipes that meet it, the right way round.
In a diagram that's accepted, no pipe or fitting runs into nothing, every `+` is a corner or a branch,
every tank has something running into it, and every pipe, valve or pump that touches a tank is joined
to it. Given the symbols that are nearest to each tag, a tie is settled only if there's no other way
to give every tag its own symbol.

**The right pipes are highlighted.** A pipe is chosen for `###` just when, once the step is done, it's
on the path shown for an unintended connection, or a pump with no outlet pushes into it, or one with no
inlet can draw from it. A path takes in each branch as far as its first fitting. Any other pipe is
chosen for `═══` just when liquid from a tank might reach it, and no pipe's character becomes a double
line unless it might. At a crossing, the top pipe's is `═` or `║` just when it might, and is otherwise
as typed.

### What's only tested
- Reading a diagram's characters is only tested, as are which way a valve lies, marking the crossings
  that were found, finding a tag's nearest symbols and putting the tag on the one that was chosen.
- So is reading a plan's lines. That includes the direction of an `allow`, which valve of a `switch`
  is which, that `*` sets only the valves that aren't named, and matching each `begin`, `end` and
  `initially transferring` line to its transfer.
- So is every refusal that isn't called proved above, such as that of `VALVE #2` or `XX`, along with
  where each refusal points, and that a sound diagram or plan is accepted.
- So is the rest of writing a review: that the path shown is a shortest one, which problem or transfer
  each step is listed under, the order of problems and of fittings, and the rest of making a drawing.

Besides examples, the tests compare every character of a review with a separate model's, on made-up
terminals. Some are widely spaced. Others are crowded, with pipes side by side, `+` signs that touch,
runs of crossings and tags within reach of several symbols, and one that's ambiguous has to be
refused, as does a tank that has no pipe or touches the side of one. The tests also try files with
gaps, typos and notes, and run up to 3,000 steps, 500 transfers or 499 switches on 500 tanks.

To run the proofs and then the tests, use `stet prove --thorough` and `stet test --thorough --scripts`.
AGENTS.md has a map of the code.
