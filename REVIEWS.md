# Reviews

## 2027-01-08, at d521638
**No bug was found.**

### What was tried
- The 24 given cases, and README.md's example.
- 10,000 made-up terminals with crossings, bypasses and unknown valves, under plans with switches,
  transfers and pumps. Each step's problems and allowed connections, the summary and the exit code
  agreed with a model that was written for this review. The drawings were only read by eye.
- Each of those again with typos, and 20,000 scraps of diagram. None caused a panic.
- Stacked and tied tags, tags that look like symbols, and misspelled or incomplete `switch` lines.
- Files with a byte order mark, CR LF, UTF-16 or their contents twice. The files swapped, missing,
  piped or reached through a link, a review fed back in, and a full disk.
- 500 tanks that are all open to one header, with 499 switches or with 500 transfers at once, and
  40,000 crossings. Each took under 2 seconds.

### For the owner to decide
These follow README.md and NOTES.md, but could hurt a planner. The first five exit with 0.

1. **A pump can run with its source shut.** Here `initially closed V1`, `initially open V2 V3` and
   `start P1` pass, since the destination counts as an inlet through the bypass. That's what a
   planner gets who starts on the bypass and forgets V1, unless the plan has a transfer.

             V1      P1       V3
       [A]---X--+----(>)--+---X--[B]
                |  V2     |
                +--X------+

2. **A pump that's said to be transferring still starts as stopped.** On
   `[A]---X---(>)--->---X---[B]`, tagged V1, P1 and V2, the plan `initially open *`,
   `initially transferring A -> B by P1`, `close V2`, `open V2`, `start P1` passes. If P1 was really
   running, step 1 shuts it in. Such a plan could be asked for P1's starting state, as one that
   stops it is.
3. **`by P1` doesn't limit the path.** With a line from A to B that goes round P1, opening it during
   `begin A -> B by P1` is listed as allowed. The plan passes if P1 is lined up at any one step.
4. **A transfer whose `end` is forgotten hides a line that's left open.** On `[A]---X---[B]`,
   `initially closed *`, `begin A <-> B` and `open V1` pass, and nothing says that it never ended.
5. **`VALVE #A` is a tag and a note,** though `VALVE #2` is refused. So `initially open VALVE #A V1`
   and `initially closed *` take V1 as closed, and miss the path through it.
6. **A connection partway through a switch isn't drawn.** On `[A]---X---X---[B]`, with V1 open and V2
   closed, `switch V1 to V2` fails with "A can reach B through V1, V2 during the switch". But the
   drawing has no `###`, the step ends with "No tanks are connected.", and the summary doesn't say
   "during the switch". Whether it should fail at all is the open question in NOTES.md.

The gaps that the owner has already settled behave as NOTES.md says:
- A tag that's typed over the pipe between two `+` signs loses that pipe, and the plan passes.
- A pump whose discharge is shut passes if its bypass is open, and one that the plan never names is
  taken as stopped.
- `allow A -> B` and `allow B -> C` pass, with nothing said of A reaching C through B.
- With no starting positions, 500 tanks and 40 steps take 1.7 GB of memory and 6 seconds.

## 2027-01-08, a second review, at 3705535
**One small bug was found, in the column of a refusal.** None was found that changes a verdict.

### The bug
**A plan's mistake gets the wrong column if it follows a character that isn't ASCII.** With
examples/terminal.txt, take this line, which has a word processor's en dash and arrow:

    allow TK–1 → JETTY

It's rightly refused for its arrow, which is the 12th character, so the place should be `1:12`. The
program says `1:14`, which points at `JETTY`, a tag that has nothing wrong with it. It does say
`1:12` for `allow TK-1 => JETTY`, and for `allow TK–1 #2`.

### What was tried
- 150,000 tangled diagrams, made by walking pipes at random, with loops, crossings, caps, fittings
  that face all four ways and tanks piped on any side. None caused a panic, and 55,507 were accepted.
  Of the refusals, one of each kind was read.
- In 70 of the accepted ones, a one-way valve's tag went to a neighboring one-way valve. That was
  the nearer in the six that were read. In all the rest, the listing had the pipes that were walked,
  and every character of the drawing and the exit code agreed with a new model, under made-up
  starting states.
- The command line: empty, extra and misplaced arguments, `-`, a folder, odd file names, a closed
  standard output, and 100,000 mistakes sent to a slow reader.
- Tags that are keywords, plans with pasted punctuation, control characters in notes, notes that
  hold pipework, and pumps that face each other.
- 50,000 valves in a row or a column, 490,000 touching `+` signs, 20,000 stacked tags, 500 pumps in
  series, 2,000 valves with 2,000 steps, 100,000 steps and 50,000 transfers. Each took under 3 seconds.

### For the owner to decide
These follow README.md and NOTES.md, and aren't in the first review. Each exits with 0. In the first
two, the plan is `allow A -> B` and `allow C <-> D`.

1. **A note in the left margin can hide a link.** This passes, since the `v` is part of the note.
   With spaces in place of `# spill`, it fails, as A can reach C and D.

       [A]-------+--->---[B]
       # spill   v
       [C]-------+-------[D]

2. **A valve that touches its tag can vanish.** This passes, since `XV1` becomes the tag of the
   one-way valve. So does an `x`, or an `O` that's copied from a review. It takes an untagged one-way
   valve nearby, or else the stray tag is refused.

       [A]---+-->--[B]
             XV1
       [C]---+-----[D]

3. **A `+` against the side of a valve or a pipe is accepted, and isn't joined to it.** A planner
   who means this as a three-way valve gets no path from A to C, even with V1 open.

       [A]---+---[B]
       [C]---X---[D]
             V1

   In all three, a `+` is left in a straight pipe, where it neither turns nor branches. The review
   draws such a `+` as a plain `═` when it's open to a tank, which makes the lost link hard to see.
4. **A transfer can be lined up by a pump that points the other way.** On the first review's diagram
   with the bypass, `initially open *`, `initially transferring B <-> A by P1` and `start P1` pass as
   "lined up at step 1". P1 pumps toward B, and the two ways that are counted need liquid to go through
   V2 from the discharge to the suction, so the pump does nothing to move it from B to A.
5. **A plan that's cut short between lines can pass.** One that ends after `initially closed *` gets
   "No problems found." Only "0 steps" in the first line shows that its steps are missing.
