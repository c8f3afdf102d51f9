# hexthreat

A Stet package that works out where the units of a hex tactics game can move and strike. It knows
about terrain costs, rivers along edges and zones of control, and gives you movement areas, threat
counts and the least exposed route to a cell. A threat map takes microseconds, so a computer player
can try thousands of placements in a turn.

## Using it
Add this folder to your program with `stet add DIR games/hexthreat`. Your first `stet prove` or
release goes over some of its proofs again, which takes about a minute.

```stet
import games/hexthreat { Attack, Board, Cell, Gait, Placement, River, Unit }

fn main() {
  // Terrain 0 costs 1 to enter, 1 costs 2, and 2 is closed. Crossing a river costs 1 more.
  on_foot = Gait { costs: [1, 2, none], river: 1 }
  board = Board(
    [[0, 0, 0, 0, 0, 0], [0, 1, 0, 0, 0, 0], [0, 0, 2, 0, 0, 0], [0, 0, 0, 0, 0, 0]],
    [River { cell: Cell(0, 1), side: :east }],
    [on_foot],
  )

  var units = [
    Unit { cell: Cell(0, 1), side: 0, allowance: 5, attacks: [Attack {}] },
    Unit { cell: Cell(4, 0), side: 1, allowance: 1, attacks: [Attack { max_range: 2 }] },
  ]

  placement = Placement(board, units)
  Console.print("{placement.movement_area(0).count()} cells to stop on")
  Console.print("{placement.threats_to(0).at(Cell(2, 1))} enemy can strike (2, 1)")
  if placement.safest_route(0, Cell(3, 3)) is some(route) {
    Console.print("{route.cells} costs {route.cost}, with an exposure of {route.exposure}")
  }

  // To imagine another placement, change the units and ask again.
  units[1].cell = Cell(3, 2)
  Console.print("{Placement(board, units).threats_to(0).at_least(1).count()} cells in danger")
}
```

| Call | What it gives |
|-|-|
| `Board(terrain, rivers, gaits)` | The map. A gait is what terrain and rivers cost one kind of unit. It fails on uneven rows, terrain that a gait doesn't list, or a river off the board. |
| `Placement(board, units)` | Something to ask. It fails if a unit is off the board, shares a cell or has an unknown gait. |
| `placement.movement_area(i)` | The cells where `units[i]` can stop, including its own. An area has `has(cell)`, `count()` and `cells()`. |
| `placement.strike_area(i)` | The cells that it can attack from any of those. |
| `placement.threats_to(side)` | How many of that side's enemies can strike each cell, by `at(cell)` and `at_least(n)`. |
| `placement.safest_route(i, goal)` | The least exposed route, and then the cheapest. It's none if the unit can't stop there. |

A threat map is for the units where they stand, so a count of 0 doesn't always mean that a cell is
safe. Your own unit may be shielding it, or an enemy may be in another's way. To see what a move
would expose you to, make a placement with the unit moved.

A route's exposure adds up the threats on the cells that it enters, counted with the moving unit off
the board. So it can be more than the sum of those cells in `threats_to`.

The board is a rectangle of cells with a point at the top, and odd rows sit half a cell further
east. For another shape, use closed terrain. Queries change nothing, so threads can share a board.
NOTES.md has the finer rules. demo/main.stet draws a small battle:

    stet build demo/main.stet -o tmp/demo && tmp/demo

## Speed
A unit's move is found in waves, with one bitboard for each point spent. Each unit gets the fastest
of three searches that its move and its range fit in.

| Search | How far it goes | Where |
|-|-|-|
| A frame, held in vector registers | 15 cells, or any board up to 32 by 32 | core/windows.stet |
| A field, worked on eight rows at a time | About 30 cells, or any board up to 64 by 64 with ranges under 63 | core/fields.stet |
| Sparse bitboards, tens of times slower for each cell | Any distance | core/waves.stet |

A unit with over 500 points also takes the sparse search. Points are counted in the greatest common
divisor of its gait's costs and river toll, so costs of 10, 20 and 50 are as quick as 1, 2 and 5.

These times are the best of several runs on one core of a shared Xeon with AVX-512. With only AVX2,
threat maps take about twice as long. In bench/turns.stet, a computer player imagines each of its
infantry, archers, cavalry, guns and fliers on every cell that it can move to, and asks for ten
routes for each. The whole program takes under 600 KB.

| Board | Units a side | New placement, threat map and counts | Route | Placements in a turn | Turn |
|-|-:|-:|-:|-:|-:|
| 30 by 24 | 20 | 2.7 µs | 10 µs | 1,600 | 6 ms |
| 64 by 48 | 40 | 8 µs | 13 µs | 5,300 | 48 ms |
| 128 by 80 | 100 | 20 µs | 13 µs | 15,000 | 0.31 s |

bench/main.stet has a wider range of sizes.

| Board | Units a side | Allowance up to | New placement and threat map | Movement area | Route |
|-|-:|-:|-:|-:|-:|
| 32 by 32 | 20 | 5 | 1.6 µs | 0.1 µs | 1.4 µs |
| 64 by 64 | 50 | 12 | 9 µs | 0.3 µs | 6 µs |
| 1000 by 1000 | 10,000 | 8 | 3 ms | 0.6 µs | 0.2 ms |
| 256 by 256, partly sparse | 200 | 40 | 27 ms | 110 µs | 4 ms |

Three cases are much slower, and nothing limits their time or memory. bench/limits.stet has them.
- **A route of hundreds of steps that can't afford its safest way.** Routes are exact, so it weighs
  every detour. Where enemies watch the fast ground, crossing a board takes 0.2 s at 128 by 128, 3 s
  at 256 by 256, and 30 s and 2 GB at 500 by 500.
- **Very many different costs in one gait.** Each takes a bitboard of the whole board. At 256 by
  256, a move of 15 steps or so takes 50 µs with 10 costs, 9 ms with 1,000, and over a second with
  65,536. So round your costs to a few values.
- **A long range with a long move.** A unit with no limit on either takes 1.5 s at 1000 by 1000.

## What's proved, and what's tested
**Proved,** for every call that returns, on a board of any size and whichever search runs:
- A board or a placement is refused for just the reasons in the table of calls.
- Each step costs what your terrain, rivers and gaits say, and the units and their zones are where
  you put them.
- A movement area has every cell where the unit can legally stop, and no other. It never has another
  unit's cell, or one off the board.
- A strike area has just the cells of the board that are in range of one of those.
- An area's `has`, `cells` and `count` agree, and `cells` lists each once, row by row.
- Each enemy that can strike a cell counts exactly once toward its threat, in both `at` and
  `at_least`.
- You get a route exactly when the goal is in the unit's movement area.
- A route goes from the unit's cell to the goal, a neighbor at a time, and stays on the board. It
  pays for each step, and the total is within the unit's allowance.
- It never enters an enemy's cell, never goes on after entering a zone, and doesn't end on another
  unit.
- Its exposure adds up the threats of all the enemies, however far off they stand, with the moving
  unit off the board. No legal route is less exposed, or as exposed and cheaper.

**Where the proofs stop:** they don't show that a call returns. So they rule out a wrong answer, but
not a panic or an endless search. They hold the code to the rules as they're stated in
core/rules.stet and at the ends of core/board.stet and core/routes.stet. Those share the table of a
cell's six neighbors with the code.

**Only tested,** by examples and against a plain version that goes a cell at a time
(tests/plain.tests):
- Those rules and that table are the ones that SPEC.md and NOTES.md describe.
- A valid question gets its answer, with no panic, even at the largest costs, allowances and ranges.
- A refusal names the right row, cell or unit.
- Two areas with the same cells are equal.
- Each unit gets the search that the section on speed says. The tests also run each search by
  itself, so none is compared with itself.
- Threads that share a board get the same answers as one thread does.

**Checked at run time:** an index that isn't one of the placement's units or the board's gaits, a
negative number of points, a terrain cost of 0 or an attack whose `min_range` is over its
`max_range` panics. So does a cell's `distance` or `neighbor`, if it overflows an Int.
