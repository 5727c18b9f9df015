# Reviews

## 2027-01-08, at d521638
**No bug was found.**

### What was tried
- The 24 given cases, and README.md's example.
- 10,000 made-up terminals with crossings, bypasses and unknown valves, under plans with switches,
  transfers and pumps. Each step's problems and allowed connections, the summary and the exit code
  agreed with a model that was written for this review. The drawings were only read by eye.
- Each of those again with typos, and 20,000 scraps of diagram. None caused a panic.
- Stacked and tied tags, tags that look like symbols, and misspelled or incomplete `switch` lines.
- Files with a byte order mark, CR LF, UTF-16 or their contents twice. The files swapped, missing,
  piped or reached through a link, a review fed back in, and a full disk.
- 500 tanks that are all open to one header, with 499 switches or with 500 transfers at once, and
  40,000 crossings. Each took under 2 seconds.

### For the owner to decide
These follow README.md and NOTES.md, but could hurt a planner. The first five exit with 0.

1. **A pump can run with its source shut.** Here `initially closed V1`, `initially open V2 V3` and
   `start P1` pass, since the destination counts as an inlet through the bypass. That's what a
   planner gets who starts on the bypass and forgets V1, unless the plan has a transfer.

             V1      P1       V3
       [A]---X--+----(>)--+---X--[B]
                |  V2     |
                +--X------+

2. **A pump that's said to be transferring still starts as stopped.** On
   `[A]---X---(>)--->---X---[B]`, tagged V1, P1 and V2, the plan `initially open *`,
   `initially transferring A -> B by P1`, `close V2`, `open V2`, `start P1` passes. If P1 was really
   running, step 1 shuts it in. Such a plan could be asked for P1's starting state, as one that
   stops it is.
3. **`by P1` doesn't limit the path.** With a line from A to B that goes round P1, opening it during
   `begin A -> B by P1` is listed as allowed. The plan passes if P1 is lined up at any one step.
4. **A transfer whose `end` is forgotten hides a line that's left open.** On `[A]---X---[B]`,
   `initially closed *`, `begin A <-> B` and `open V1` pass, and nothing says that it never ended.
5. **`VALVE #A` is a tag and a note,** though `VALVE #2` is refused. So `initially open VALVE #A V1`
   and `initially closed *` take V1 as closed, and miss the path through it.
6. **A connection partway through a switch isn't drawn.** On `[A]---X---X---[B]`, with V1 open and V2
   closed, `switch V1 to V2` fails with "A can reach B through V1, V2 during the switch". But the
   drawing has no `###`, the step ends with "No tanks are connected.", and the summary doesn't say
   "during the switch". Whether it should fail at all is the open question in NOTES.md.

The gaps that the owner has already settled behave as NOTES.md says:
- A tag that's typed over the pipe between two `+` signs loses that pipe, and the plan passes.
- A pump whose discharge is shut passes if its bypass is open, and one that the plan never names is
  taken as stopped.
- `allow A -> B` and `allow B -> C` pass, with nothing said of A reaching C through B.
- With no starting positions, 500 tanks and 40 steps take 1.7 GB of memory and 6 seconds.
