# Reviews

## 2027-01-08, at a17ce34
One bug, which is about time. No wrong answer, and no panic on valid input.

**Tried,** through an optimized build of a caller:
- About 4,400 random scenes, on boards from 1 by 1 to 100 by 100 and 1 by 300, with each of the six
  questions compared with a separate model that clips lines to hexagons in exact fractions. They had
  rivers, blocking and high terrain, mixed attacks, up to 20 sides, targets at the ends of an Int,
  and costs, sides, allowances and ranges at each search's limit and at 2^56.
- About 8,000 more, with up to 300 units, for panics and for whether equal areas are `==`.
- Empty boards, a full board with a side for each unit, the panics that README.md lists, the demo,
  slow/import.sh and bench/limits.stet.
- Changing one of the allowance, the range and the terrain at a time, to compare times.

### Bug: one wall makes a moving unit's long direct attack take minutes
**Input.** The board is 1000 by 1000. Every cell is terrain 0 except column 750, which is terrain 1.
It has no rivers, one `Gait { costs: [1, none], river: 0 }`, and `blocking: [1]`. The only unit is
at (500, 500), with an allowance of 20 and `Attack { max_range: 1 << 56, is_direct: true }`. Ask for
`strike_area(0)`.

**Right answer.** The area, in seconds. Without the wall it takes 5 s, and the wall only hides
cells. README.md does call long direct attacks slow, with no limit. But the most that it gives for a
strike area on this board is 7 s, with no limit on the move either, and it says that a line is only
walked until something stops it. So a user would expect cover to help.

**What it did.** It took 146 s, and 201 s on a busier machine. With an allowance of 10 it took 45 s.
Smaller boards show it too, with the same attack from the middle:

| Board | Allowance | Obstacle | Time | On open ground |
|-|-|-|-:|-:|
| 128 by 128 | `1 << 56` | Column 96 | 4 s | 0.01 s |
| 256 by 256 | 40 | Column 192 | 9 to 12 s | 0.09 s |
| 256 by 256 | 100 | Column 192 | 63 s | |
| 256 by 256 | `1 << 56` | Column 192 | 140 s | 0.1 s |
| 1000 by 1000 | `1 << 56` | Columns and rows 125 to 134, a block of 100 cells | 163 s | 7 s, by README.md |

In the second of these, give an enemy at (250, 5) an allowance of 1. Its side's threat map takes
9 s, and so does its route of one step to (251, 5). Shorter ranges are fine: the fourth takes 0.1 s
with a range of 30.

### For the owner to decide
README.md or NOTES.md names each of these, and each behaves as it says.
- **Infantry doesn't screen a unit on high ground** (the open question in NOTES.md). On a board 6 by
  1, I have units at (0, 0) and (1, 0), and an enemy at (4, 0) has a direct attack of range 1 to 5.
  The threat to (0, 0) is 0 on level ground, and 1 if that cell is high. So the guns that the ticket
  puts on hills lose their cover, which it didn't ask for.
- **A threat count of 0 can be a cell that's struck as soon as you move there.** On a level board 6
  by 1, that enemy is at (0, 0) and my unit is at (2, 0). `threats_to` gives 0 for (3, 0), and 1 once
  my unit is on it. A computer player that picks its cell from one threat map walks into fire. The
  route's exposure is right.
- **Nothing can limit or cancel a slow question.** The route across 500 by 500 in bench/limits.stet
  took 43 s. A game that takes its maps from players could stall on that, or on the bug above.
