# Speed
This page has the measured times, and then the cases that are still slow.

## The three searches
A unit's move is found in waves, with one bitboard for each point spent. Each unit gets the fastest
of three searches that its move and its range fit in.

| Search | How far it goes | Where |
|-|-|-|
| A frame, held in vector registers | 15 cells, or any board up to 32 by 32 | core/frame_search.stet |
| A field, worked on eight rows at a time | About 30 cells, or any board up to 64 by 64 with ranges under 63 | core/field_search.stet |
| Sparse bitboards, tens of times slower for each cell | Any distance | core/sparse_search.stet |

A unit with over 500 points also takes the sparse search. Points are counted in the greatest common
divisor of its gait's costs and river toll, so costs of 10, 20 and 50 are as quick as 1, 2 and 5.

## Ordinary battles
These times are the best of several runs on one core of a shared Xeon with AVX-512. With only AVX2,
threat maps take about twice as long. In bench/turns.stet, a computer player imagines each of its
infantry, archers, cavalry, guns and fliers on every cell that it can move to, and asks for ten
routes for each. The whole program takes under 600 KB.

| Board | Units a side | New placement, threat map and counts | Route | Placements in a turn | Turn |
|-|-:|-:|-:|-:|-:|
| 30 by 24 | 20 | 2.7 µs | 10 µs | 1,600 | 6 ms |
| 64 by 48 | 40 | 8 µs | 13 µs | 5,300 | 48 ms |
| 128 by 80 | 100 | 20 µs | 13 µs | 15,000 | 0.31 s |

Those battles have no direct or standing attacks. In these, forests and hills block fire. Of each 20
units, four are archers (direct, range 2 to 3) and two are guns (direct and standing, 3 to 10). Their
lines are walked a step at a time, for up to 32 cells of a row at once (core/lines.stet).

| Board | Units a side | New placement, threat map and counts | Route | Firing positions | Line | Turn |
|-|-:|-:|-:|-:|-:|-:|
| 30 by 24 | 20 | 23 µs | 28 µs | 0.6 µs | 0.05 µs | 43 ms |
| 64 by 48 | 40 | 84 µs | 37 µs | 0.8 µs | 0.06 µs | 0.44 s |
| 128 by 80 | 100 | 300 µs | 29 µs | 1 µs | 0.07 µs | 4.7 s |

If the hills are high as well, those threat maps take up to a fifth longer. A board with no high
ground has its own copy of the walk, which spends nothing on height.

bench/main.stet has a wider range of sizes.

| Board | Units a side | Allowance up to | New placement and threat map | Movement area | Route |
|-|-:|-:|-:|-:|-:|
| 32 by 32 | 20 | 5 | 1.6 µs | 0.1 µs | 1.4 µs |
| 64 by 64 | 50 | 12 | 9 µs | 0.3 µs | 6 µs |
| 1000 by 1000 | 10,000 | 8 | 3 ms | 0.6 µs | 0.2 ms |
| 256 by 256, partly sparse | 200 | 40 | 27 ms | 110 µs | 4 ms |

## Long direct attacks
If a direct attack's range and the board's longer side are both over 40, its strikes are found by
casting shadows, and no line is walked (core/volleys.stet). The answers are the same. In these scenes
from test/long_shots.stet, a unit in the middle of the board can move and then fire at any range.

| Board | Scene | Allowance | Question | Time |
|-|-|-:|-|-:|
| 256 by 256 | One wall across it | 40 | Threat map, or a step behind the wall | 55 ms |
| 256 by 256 | One wall across it | No limit | Strike area | 0.3 s |
| 1000 by 1000 | One wall across it | 20 | Strike area | 0.6 s |
| 1000 by 1000 | A block of 100 walls | No limit | Strike area | 0.15 s |
| 1000 by 1000 | 2% forest | 20 | Strike area | 0.6 s |
| 1000 by 1000 | Open, with a least range of 1000 | No limit | Strike area | 0.2 s |
| 256 by 256 | Open, with 128 such units a side | 10 | Threat map | 2 s |
| 256 by 256 | 1% forest and 10% hills, with about 32 such units a side | 10 | Threat map | 4 s |

With walls, fences, woods or ranks of units drawn anywhere on 256 by 256, each of 42 strike areas
takes under a second. High ground can double a time. On open ground with no least range, one takes
7 ms at 1000 by 1000, or 0.2 s with no limit on the move.

## What's still slow
Nothing limits the time or the memory of these. The figures are from single runs of
bench/limits.stet.
- **A route of hundreds of steps that can't afford its safest way.** Routes are exact, so it weighs
  every detour. With three different costs, where enemies watch the fast ground, crossing a board
  takes 0.2 s at 128 by 128, 3 s at 256 by 256, and 30 s and 2 GB at 500 by 500.
- **Very many different costs in one gait,** so round yours to a few values.
  - Each cost takes a bitboard of the whole board. With random costs from 1 to 10,000, just making
    a board of 1000 by 1000 takes 1 s and 2.6 GB.
  - A hard route gets much harder. Take 256 by 256, with random costs from 1 to 1,000, an enemy of
    range 40 on every eighth cell of every eighth row, and half the points that the safest way
    needs. Crossing it takes 29 s and 450 MB, or 0.2 s with the costs rounded up to hundreds.
  - At 256 by 256, a move of 15 steps or so takes 70 µs with 10 costs, 24 ms with 1,000, and 1.8 s
    with 65,536, whose board takes 700 MB to make.
- **A long range with a long move,** for an attack that isn't direct. A unit with no limit on either
  takes 2 s at 1000 by 1000.
- **A long direct attack with very many stops and very many hidden cells.** At 1000 by 1000, with no
  limit on the range, one strike area takes these times, and under 30 MB. A threat map or a route
  pays that for each such enemy.
  - 8 s with an allowance of 20, in 0.5% forest with hills.
  - 11 s with an allowance of 200, in 2% forest.
  - 24 s with no limit on the move, and one wall across the board.
  - 3 minutes with no limit on the move, 2% forest and a least range of 500.
- **A direct range just short enough to be walked, with a least range and a long move.** A range of
  30 to 40 takes 23 s at 1000 by 1000, in 30% forest with no limit on the move.
- **Firing positions for a long direct attack with a long move,** since a line is walked from each
  stop. With no limit on either, they take 14 s on open ground at 1000 by 1000.
