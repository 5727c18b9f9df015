# Tank Valve Diagram Checker
`valvecheck` reads a typed piping diagram, and steps through a plan of valve changes. It prints a
desk review that shows where liquid could travel after each step, and notes every unintended path
between tanks and every running pump that has no open outlet.

    stet build -o tmp/valvecheck
    tmp/valvecheck examples/terminal.txt examples/changeover.txt          # the review
    tmp/valvecheck --brief examples/terminal.txt examples/changeover.txt  # the same, with no drawings
    tmp/valvecheck examples/terminal.txt                                  # how the diagram was read

It exits with 0 if it found no problems, 1 if it found some, 2 if a file or the command line was
refused, and 3 if the output couldn't be written.

## The diagram
```text
           V1               V5    P1          V7
[ TK-1 ]---X----+-----------X----(>)--->--+---X---[ JETTY ]
   |            |                         |
   X V2         |                         |
   |            |           V6    P2      |   V8
   +------------|------+----X----(>)--->--+---X---[ RAIL ]
                |      |                  |
           V3   |      |                  X V9
[ TK-2 ]---X----+      |                  |
   |                   |                  v
   |       V4          |                  |
   +-------X-----------+              [ SLOPS ]
```

| Type | For |
|-|-|
| `-` and `\|` | a pipe |
| `+` | a corner or a branch. It joins the pipes that run into it, and any `+` that it touches |
| `-\|-`, or `\|` above and below a `-` | pipes that cross without joining |
| `*` | the capped end of a pipe |
| `[ TK-1 ]` | a tank, or anywhere else that liquid ends up. Pipes may meet it on any side |
| `X` | a valve |
| `>` `<` `^` `v` | a one-way valve, pointing the way that liquid goes |
| `(>)` `(<)` `(^)` `(v)` | a pump, pointing to its outlet |
| `# …` | a note, to the end of the line |

Each tank, valve and pump needs a tag, such as `V1` or `MOV-12A`, and a one-way valve may have one.
A tag goes to the nearest symbol that's within one line and three columns. A loose end, a missing
tag or a tag that could belong to two symbols is refused, with its line and column.

## The plan
```text
allow TK-1 -> JETTY    # an intended connection. <-> allows both directions
allow TK-2 -> JETTY

initially unknown V9   # or open or closed, and for a pump, running or stopped
initially closed *     # * is every other valve. A valve that's left out is unknown

close V9               # the steps: open, close, start or stop, with one tag each
open V1
open V5
start P1
open V7
open V3
close V1
```

## The review
It begins with the problems, and then draws the diagram at the start and after each step. This is
the summary for that plan, and its sixth step. `###` is part of a problem, and `═══` is open to a
tank. A valve is `O` if it's open, `X` if it's closed and `?` if its position is unknown.
```text
3 PROBLEMS FOUND
  P1 is running with no open outlet: step 4
  TK-1 can reach TK-2: step 6
  TK-2 can reach TK-1: step 6

STEP 6: open V3

    // North manifold

               V1               V5    P1          V7
    [ TK-1 ]###O################O════(>)═══>══╦═══O═══[ JETTY ]
       ║            #                         ║
       X V2         #                         ║
       |            #           V6    P2      ║   V8
       +------------║------+----X----(>)--->══╬═══X═══[ RAIL ]
                    #      |                  ║
               V3   #      |                  X V9
    [ TK-2 ]###O#####      |                  |
       ║                   |                  v
       ║       V4          |                  ║
       ╚═══════X-----------+              [ SLOPS ]

  PROBLEM  TK-1 can reach TK-2 through V1, V3
  PROBLEM  TK-2 can reach TK-1 through V3, V1
  allowed  TK-1 can reach JETTY through V1, V5, P1, V7
  allowed  TK-2 can reach JETTY through V3, V5, P1, V7
  running  P1 has an outlet to JETTY through V7
```
A tank *might* reach another if every path between them needs an unknown valve to be open. Only one
path is shown for each pair, so check the plan again after you mend it.

## What's proved, and what's tested
These are proved, for any network of pipes once it has been traced, and any plan once it has been
read (src/checks.stet and src/safety.stet):
- The start and every step are checked, and a step moves only the valve or pump that it names.
- A check finds every pair of tanks that liquid could travel between, however the unknown valves
  really stand, and counts it as a problem unless it's allowed.
- Each path that's found is real. It passes no closed valve, and no one-way valve backward.
- A running pump is counted as a problem exactly when it has no open outlet, as NOTES.md defines one.

Reading the diagram and the plan, attaching tags and tracing the pipes are only tested, and that
includes keeping the pipes at a crossing apart. So are the choice between "can" and "might", the
printed review and the exit code. Besides examples, the tests compare whole reviews with a separate
model on made-up terminals, try files with gaps and typos, and run 2,000 steps on 500 tanks.
