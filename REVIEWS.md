# Reviews

## 2027-01-08, at a17ce34
One bug, which is about time. No wrong answer, and no panic on valid input.

**Tried,** through an optimized build of a caller:
- About 4,400 random scenes, on boards from 1 by 1 to 100 by 100 and 1 by 300, with each of the six
  questions compared with a separate model that clips lines to hexagons in exact fractions. They had
  rivers, blocking and high terrain, mixed attacks, up to 20 sides, targets at the ends of an Int,
  and costs, sides, allowances and ranges at each search's limit and at 2^56.
- About 8,000 more, with up to 300 units, for panics and for whether equal areas are `==`.
- Empty boards, a full board with a side for each unit, the panics that README.md lists, the demo,
  slow/import.sh and bench/limits.stet.
- Changing one of the allowance, the range and the terrain at a time, to compare times.

### Bug: one wall makes a moving unit's long direct attack take minutes
**Input.** The board is 1000 by 1000. Every cell is terrain 0 except column 750, which is terrain 1.
It has no rivers, one `Gait { costs: [1, none], river: 0 }`, and `blocking: [1]`. The only unit is
at (500, 500), with an allowance of 20 and `Attack { max_range: 1 << 56, is_direct: true }`. Ask for
`strike_area(0)`.

**Right answer.** The area, in seconds. Without the wall it takes 5 s, and the wall only hides
cells. README.md does call long direct attacks slow, with no limit. But the most that it gives for a
strike area on this board is 7 s, with no limit on the move either, and it says that a line is only
walked until something stops it. So a user would expect cover to help.

**What it did.** It took 146 s, and 201 s on a busier machine. With an allowance of 10 it took 45 s.
Smaller boards show it too, with the same attack from the middle:

| Board | Allowance | Obstacle | Time | On open ground |
|-|-|-|-:|-:|
| 128 by 128 | `1 << 56` | Column 96 | 4 s | 0.01 s |
| 256 by 256 | 40 | Column 192 | 9 to 12 s | 0.09 s |
| 256 by 256 | 100 | Column 192 | 63 s | |
| 256 by 256 | `1 << 56` | Column 192 | 140 s | 0.1 s |
| 1000 by 1000 | `1 << 56` | Columns and rows 125 to 134, a block of 100 cells | 163 s | 7 s, by README.md |

In the second of these, give an enemy at (250, 5) an allowance of 1. Its side's threat map takes
9 s, and so does its route of one step to (251, 5). Shorter ranges are fine: the fourth takes 0.1 s
with a range of 30.

### For the owner to decide
README.md or NOTES.md names each of these, and each behaves as it says.
- **Infantry doesn't screen a unit on high ground** (the open question in NOTES.md). On a board 6 by
  1, I have units at (0, 0) and (1, 0), and an enemy at (4, 0) has a direct attack of range 1 to 5.
  The threat to (0, 0) is 0 on level ground, and 1 if that cell is high. So the guns that the ticket
  puts on hills lose their cover, which it didn't ask for.
- **A threat count of 0 can be a cell that's struck as soon as you move there.** On a level board 6
  by 1, that enemy is at (0, 0) and my unit is at (2, 0). `threats_to` gives 0 for (3, 0), and 1 once
  my unit is on it. A computer player that picks its cell from one threat map walks into fire. The
  route's exposure is right.
- **Nothing can limit or cancel a slow question.** The route across 500 by 500 in bench/limits.stet
  took 43 s. A game that takes its maps from players could stall on that, or on the bug above.

## 2027-01-08, second review, at d1e71e3
No wrong answer, and no panic. Two more inputs make a long direct attack take minutes. They may be
the bug above, but neither has any blocking terrain, so try a fix on them too.

**Tried,** through callers that aren't committed:
- About 300 scenes on hexagonal maps up to 161 cells across, with up to 600 units, since the last
  review's model skipped large ones. Each was asked all six questions in four forms that have to
  agree: turned, mirrored and shifted, with its costs scaled, its sides renamed, its units and
  attacks reordered, and its rivers repeated or listed from the other bank.
- Other builds, which gave the same answers: 40 of those scenes as Wasm and with each of
  `--no-avx512`, `--min` and `--dev`, and 8 as JavaScript and under valgrind.
- Threat counts up to 4,096, 20,000 rounds of questions to one placement from several threads, the
  board's refusals, bench/turns.stet, and saving a game from a program that imports the package.
- Times and memory with large armies, long least ranges, thin boards, tight allowances and many
  costs. Up to four runs shared four cores, so the times below are rough.

### Bug: long direct attacks take minutes on open ground too
Both boards are all terrain 0, with no rivers, no blocking kinds and one
`Gait { costs: [1], river: 0 }`.

**1. A least range.**
- **Input.** The board is 1000 by 1000. The only unit is at (500, 500), with an allowance of
  `1 << 56` and `Attack { min_range: 1000, max_range: 1 << 56, is_direct: true }`. Ask for
  `strike_area(0)`.
- **Right answer.** 749,500 cells, in seconds. README.md gives 7 s for this board on open ground,
  with no limit on the range or the move. It takes 8 s with a `min_range` of 1, and 2 s if the
  attack isn't direct.
- **What it did.** It gave that many cells after 138 s. A range of 800 to 1000 took 76 s.

**2. Two armies.**
- **Input.** The board is 256 by 256, with a unit wherever the column and the row are both one of 8,
  24, 40 … 248. The 128 in the west half are side 0, and the rest are side 1. Each has an allowance
  of 10 and `Attack { max_range: 400, is_direct: true }`. Ask for `threats_to(0)`.
- **Right answer.** The map, in seconds. README.md's 75 ms for a strike area on this board comes to
  10 s for these enemies. It takes 15 s with `high: [0]`, when no unit stops a line.
- **What it did.** It took 113 s. With a range of 30 it took 0.3 s.

### For the owner to decide
- **A game can't save the package's units as they are.** In a program that imports it,
  `data Save { units: List<Unit> }` with `Save is json.Json` or `Save is bytes.Bytes` doesn't
  compile. The compiler asks for a line on `Cell`, and doesn't let the caller add one. So a saved
  game needs types of its own. Rivers and routes hold cells too. SPEC.md doesn't ask for saving.
- **On a shaped map, a shot can slip around the end of a wall.** README.md says to make other shapes
  from closed terrain, but that doesn't block fire as the board's rim does. On a board 2 by 3 with a
  wall at (0, 1), the line from (0, 0) to (0, 2) is stopped. Add a closed column on the west, and
  the same line, now from (1, 0) to (1, 2), is clear. Naming the closed kind in `blocking` stops it
  again, which README.md could say.
- **An enemy can hide its gun's threat behind its own infantry.** NOTES.md says that each enemy is
  taken by itself. Unlike the last review's case, this misleads a route too. On a board 6 by 3, a
  gun at (0, 1) has an allowance of 0 and a direct attack of range 1 to 5. Its friend at (1, 1) has
  an allowance of 1 and no attack. My unit at (5, 1) has a threat of 0, and its step to (4, 1) has
  an exposure of 0. Both are 1 once that friend steps to (1, 0).
- **Many different costs are worse than README.md's figures suggest.** It warns of them, and says
  that nothing limits time or memory.
  - With random costs from 1 to 10,000, just making a board of 1000 by 1000 takes 2.5 GB. With 10
    costs it takes 11 MB.
  - A route across 256 by 256 took 47 s and 450 MB, where README.md gives 3 s. It had random costs
    from 1 to 1,000, an enemy of range 40 on every eighth cell of every eighth row, and half the
    points that its safest way needs. With the costs rounded up to hundreds, it took 0.2 s.
