# hexthreat

A Stet package that works out where the units of a hex tactics game can move and strike. It knows
about terrain costs, rivers along edges and zones of control, and gives you movement areas, threat
counts and the least exposed route to a cell. A threat map takes microseconds, so a computer player
can try thousands of placements in a turn.

## Using it
Add this folder to your program with `stet add DIR games/hexthreat`.

```stet
import games/hexthreat { Attack, Board, Cell, Gait, Placement, River, Unit }

fn main() {
  // Terrain 0 costs 1 to enter, 1 costs 2, and 2 is closed. Crossing a river costs 1 more.
  on_foot = Gait { costs: [1, 2, none], river: 1 }
  board = Board(
    [[0, 0, 0, 0, 0, 0], [0, 1, 0, 0, 0, 0], [0, 0, 2, 0, 0, 0], [0, 0, 0, 0, 0, 0]],
    [River { cell: Cell(0, 1), side: :east }],
    [on_foot],
  )

  var units = [
    Unit { cell: Cell(0, 1), side: 0, allowance: 5, attacks: [Attack {}] },
    Unit { cell: Cell(4, 0), side: 1, allowance: 1, attacks: [Attack { max_range: 2 }] },
  ]

  placement = Placement(board, units)
  Console.print("{placement.movement_area(0).count()} cells to stop on")
  Console.print("{placement.threats_to(0).at(Cell(2, 1))} enemy can strike (2, 1)")
  if placement.safest_route(0, Cell(3, 3)) is some(route) {
    Console.print("{route.cells} costs {route.cost}, with an exposure of {route.exposure}")
  }

  // To imagine another placement, change the units and ask again.
  units[1].cell = Cell(3, 2)
  Console.print("{Placement(board, units).threats_to(0).at_least(1).count()} cells in danger")
}
```

| Call | What it gives |
|-|-|
| `Board(terrain, rivers, gaits)` | The map. A gait is what terrain and rivers cost one kind of unit. It fails on uneven rows, terrain that a gait doesn't list, or a river off the board. |
| `Placement(board, units)` | Something to ask. It fails if a unit is off the board, shares a cell or has an unknown gait. |
| `placement.movement_area(i)` | The cells where `units[i]` can stop, including its own. An area has `has(cell)`, `count()` and `cells()`. |
| `placement.strike_area(i)` | The cells that it can attack from any of those. |
| `placement.threats_to(side)` | How many of that side's enemies can strike each cell, by `at(cell)` and `at_least(n)`. |
| `placement.safest_route(i, goal)` | The route whose cells' threat counts add up to the least, and then the cheapest. It's none if the unit can't stop there. |

The board is a rectangle of cells with a point at the top, and odd rows sit half a cell further
east. For another shape, use closed terrain. Queries change nothing, so threads can share a board.
NOTES.md has the finer rules. demo/main.stet draws a small battle:

    stet build demo/main.stet -o tmp/demo && tmp/demo

## Speed
A unit's move is found in waves, with one bitboard for each point spent. If its move and its range
together come to 15 cells or fewer, or the board is at most 32 by 32, each bitboard is a few vector
registers (core/windows.stet). A unit that gets further, or has over 500 points, takes a sparse
search that has no such limits, but is tens of times slower for each cell (core/waves.stet).

These are from bench/main.stet, on one core of a shared Xeon with AVX-512.

| Board | Units a side | Allowance up to | New placement and threat map | Movement area | Route |
|-|-:|-:|-:|-:|-:|
| 32 by 32 | 20 | 5 | 3 µs | 0.15 µs | 10 µs |
| 64 by 64 | 50 | 12 | 35 µs | 0.5 µs | 55 µs |
| 1000 by 1000 | 10,000 | 8 | 8 ms | 0.6 µs | 0.4 ms |
| 256 by 256, sparse | 200 | 40 | 70 ms | 270 µs | 12 ms |

Routes are exact, so a very long one that can't afford its safest way is slow: about 0.1 s across a
board of 256 by 256, and 4 s across one of 500 by 500.

## What's proved, and what's tested
**Proved,** for every route that's returned:
- It goes from the unit's cell to the goal, a neighbor at a time, and stays on the board.
- It pays what the board charges for each step, and the total is within the unit's allowance.
- It never enters an enemy's cell, never goes on after entering a zone, and doesn't end on another
  unit.

Those proofs take the board's and the placement's word for what a step costs, where the units stand
and which cells are in a zone. Getting those right from your input is only tested.

**Only tested,** by examples and against a plain version that goes a cell at a time
(tests/plain.tests):
- Movement areas and strike areas have exactly the right cells, by both searches.
- Each enemy counts once toward a cell's threat.
- A route is found whenever there is one, its exposure is added up correctly, and no other is less
  exposed.

**Checked at run time:** an index that isn't one of the placement's units, a negative number of
points, a terrain cost of 0 or an attack whose `min_range` is over its `max_range` panics.
