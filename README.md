# hexthreat

This Stet package works out where the units of a hex tactics game can move and strike. You give it a
map and some units. It tells you where each unit can go, how many enemies can strike each cell, and
which route to a cell is least exposed to them. A threat map usually takes microseconds, so a
computer player can try thousands of placements in a turn.

## The grid
A board is a rectangle of hexagons with a point at the top. A cell is written `Cell(column, row)`,
counting from 0 at the north-west corner, and odd rows sit half a cell further east.

    (0, 0)  (1, 0)  (2, 0)
        (0, 1)  (1, 1)  (2, 1)
    (0, 2)  (1, 2)  (2, 2)

Each cell has a kind of terrain, which is a number that you choose, and a river can run along any of
its six sides. A *gait*, such as on foot or on horseback, says how many points it costs to enter
each kind of terrain, and how many more to cross a river. A cost of `none` forbids that step.

A unit has an *allowance* of points to spend on its move, and some attacks, each with a range in
cells. It can pass through its friends, but not through an enemy. The six cells beside an enemy are
that enemy's *zone*, and a unit that enters one has to stop.

## A first program
Make a program and add this package to it. DIR is the folder that this file is in.

```sh
stet new game tool empty
cd game
stet add DIR games/hexthreat
```

Put this in src/main.stet, and then run `stet run`.

```stet
import games/hexthreat { Attack, Board, Cell, Gait, Placement, River, Unit }

fn main() {
  // Terrain 0 costs 1 to enter, 1 costs 2, and 2 is closed. Crossing a river costs 1 more.
  on_foot = Gait { costs: [1, 2, none], river: 1 }
  terrain: List<List<Size>> = [
    [0, 0, 0, 0, 0, 0],
    [0, 1, 0, 0, 0, 0],
    [0, 0, 2, 0, 0, 0],
    [0, 0, 0, 0, 0, 0],
  ]

  board = Board(terrain, [River { cell: Cell(0, 1), side: :east }], [on_foot])

  // Unit 0 is ours, and attacks its neighbors. Unit 1 is an enemy, with a range of 2.
  var units = [
    Unit { cell: Cell(0, 1), side: 0, allowance: 5, attacks: [Attack {}] },
    Unit { cell: Cell(4, 0), side: 1, allowance: 1, attacks: [Attack { max_range: 2 }] },
  ]

  placement = Placement(board, units)
  Console.print("{placement.movement_area(0).count()} cells to stop on")
  Console.print("{placement.threats_to(0).at(Cell(2, 1))} enemy can strike (2, 1)")
  if placement.safest_route(0, Cell(3, 3)) is some(route) {
    Console.print("{route.cells} costs {route.cost}, with an exposure of {route.exposure}")
  }

  // To imagine another placement, change the units and ask again.
  units[1].cell = Cell(3, 2)
  Console.print("{Placement(board, units).threats_to(0).at_least(1).count()} cells in danger")
}
```

It prints this:

```text
17 cells to stop on
1 enemy can strike (2, 1)
[(0, 1), (1, 2), (1, 3), (2, 3), (3, 3)] costs 4, with an exposure of 2
22 cells in danger
```

Your first `stet prove` or release goes over some of the package's proofs again, which takes a
minute or two. To see a small battle drawn out, run `stet run demo/main.stet` in this folder.

## What you can ask
| Call | What it does |
|-|-|
| `Board(terrain, rivers, gaits, blocking: kinds, high: kinds)` | It makes the map. The last two list the kinds of terrain that block fire and that are high, and can be left out. It fails on uneven rows, terrain that a gait doesn't list, or a river off the board. |
| `Placement(board, units)` | It puts units on the map. It fails if a unit is off the board, shares a cell or has an unknown gait. |
| `placement.movement_area(i)` | It returns the cells where `units[i]` can stop, including its own. An area has `has(cell)`, `count()` and `cells()`. |
| `placement.strike_area(i)` | It returns the cells that the unit can attack this turn, with or without moving first. |
| `placement.firing_positions(i, target)` | It returns the cells where the unit can stop and strike the target. There are none if that's off the board. |
| `placement.is_line_clear(start, end)` | It says whether a direct attack could go between two cells, with every unit where it stands. It's false if either is off the board. |
| `placement.threats_to(side)` | It counts the side's enemies that can strike each cell. Read the counts with `at(cell)` and `at_least(n)`. |
| `placement.safest_route(i, goal)` | It returns the least exposed route, and the cheapest if several tie. It returns none if the unit can't stop there. |

A threat map takes each enemy by itself, with everyone else standing still. So a count of 0 doesn't
always mean that a cell is safe, since your own unit may be shielding it, or one enemy may be in
another's way. To see what a move would expose you to, make a placement with the unit moved.

A route's *exposure* adds up the threats on the cells that it enters, counted with the moving unit
off the board. So it can be more than the sum of those cells in `threats_to`.

For a map that isn't a rectangle, fill the rest with a kind of terrain that's closed to every gait
**and** named in `blocking`. Then it stops moves and shots as the board's rim does, whereas shots
cross terrain that's only closed. Those cells can still be struck, as a wall can, so ignore them in
strike areas and threat maps.

Questions change nothing, so threads can share a board. [NOTES.md](NOTES.md) has the finer rules.

## Taking cover
An attack with `is_direct: true` needs a clear line to its target, and one with `is_standing: true`
can be made only from the cell where the unit is now. An attack can be both, and by default it's
neither. Nothing blocks one that isn't direct, and a unit can have attacks of every sort.

A line runs between the centers of two cells. It's stopped by any cell that it crosses on the way,
if that has blocking terrain or a unit of any side. Along an edge, it's stopped only if both cells
block, and a cell off the board counts as blocking. The two ends never block, so a unit hides behind
a forest, and not in it. A unit that moves and then shoots has left its old cell.

```stet
import games/hexthreat { Attack, Board, Cell, Gait, Placement, Unit }

fn main() {
  // Terrain 1 is forest, which costs 2 to enter and blocks fire.
  terrain: List<List<Size>> = [[0, 0, 0, 0, 0, 0], [0, 0, 0, 0, 0, 0], [0, 0, 0, 1, 0, 0]]
  board = Board(terrain, [], [Gait { costs: [1, 2], river: 0 }], blocking: [1])

  gun = Attack { min_range: 2, max_range: 10, is_direct: true, is_standing: true }
  bow = Attack { min_range: 2, max_range: 3, is_direct: true }
  var units = [
    Unit { cell: Cell(4, 0), side: 0, allowance: 2, attacks: [bow] },
    Unit { cell: Cell(0, 2), side: 1, allowance: 2, attacks: [gun] },
  ]

  placement = Placement(board, units)
  Console.print("In the gun's sight: {placement.is_line_clear(units[1].cell, units[0].cell)}")
  Console.print("Shoot back from {placement.firing_positions(0, units[1].cell).cells()}")

  // The archer screens the cells behind it, so move it before asking whether one is safe.
  for cell in placement.movement_area(0).cells() {
    units[0].cell = cell
    if Placement(board, units).threats_to(0).at(cell) == 0 { Console.print("Hide at {cell}") }
  }
}
```

The archer can shoot back from two cells, or hide behind the forest in three:

```text
In the gun's sight: true
Shoot back from [(2, 0), (2, 1)]
Hide at (5, 1)
Hide at (4, 2)
Hide at (5, 2)
```

**High ground** lets a gun fire over heads. Name its kinds of terrain with `Board(…, high: kinds)`. A
line with a high cell at either end passes over all units, so they give no cover from a gun on a
hill, and none to it. Blocking terrain stops that line like any other, and a kind can be both high
and blocking. High ground that a line only crosses changes nothing. A unit shoots from the height of
the cell where it stops.

## Saving a game
Cells, rivers, gaits, attacks, units and routes can be saved as JSON or as bytes, by themselves or in
your own types. Boards, placements, areas and threat maps can't, so save what you make them from.

```stet
import bytes { Bytes }
import games/hexthreat { Cell, Gait, Unit }
import json { Json }

data Game is Json, Bytes { turn: Int, units: List<Unit> }

fn main() {
  game = Game { turn: 3, units: [Unit { cell: Cell(1, 2), side: 0, allowance: 5 }] }
  Console.print("Loads back: {bytes.try_decode<Game>(bytes.encode(game)) == game}")
  Console.print(json.encode(game.units[0].cell))
  _ = json.decode<Gait>(`{"costs":[0]}`) catch _ { Console.print("No step is free") }
}
```

It prints this:

```text
Loads back: true
{"column":1,"row":2}
No step is free
```

Loading a value that you couldn't have made, such as that gait, is a failure and not a panic.
Numbers are written in full, so JavaScript may round one that's over 2^53 if it reads your file.

## Speed
A new placement and its threat map take about 3 µs for 20 units a side on a board of 30 by 24, or
about 23 µs if some of them need lines of fire. Every answer is exact, however long it takes, and
nothing limits a question's time or memory. On boards that are hundreds of cells across, these can
take seconds or minutes, and the first two can take gigabytes:
- A route is slow if it's hundreds of steps long and the unit can't afford its safest way.
- A gait with very many different costs is slow, so round yours to a few values.
- An attack is slow if both its range and the unit's move are very long, especially a direct one
  among cover.

[SPEED.md](SPEED.md) has the measured times, and more on each slow case.

## What's proved, and what's tested
**These are proved** for every call that returns, on a board of any size:
- A board or a placement is refused for just the reasons in the table of calls.
- Each step costs what your terrain, rivers and gaits say, just the kinds of terrain that you named
  block fire or are high, and the units and their zones are where you put them.
- A movement area has every cell where the unit can legally stop, and no other. It never has another
  unit's cell, or one off the board.
- A line is clear exactly when both its ends are on the board and, between them, it neither crosses
  a cell that blocks nor runs along an edge where both cells do. A cell blocks if it has blocking
  terrain or is off the board, or if it has a unit and neither end of the line is high.
- A line is clear one way exactly when it's clear the other.
- No unit screens a cell from a direct attack that's made from high ground, and no height lets a line
  or a direct attack through blocking terrain.
- A line to a neighbor on the board is always clear, and one along a row is stopped by just the
  cells in between that block. If all six of a cell's neighbors block, no line gets past them.
- A unit's firing positions against a cell are just the cells where it can stop and use one of its
  attacks on that cell. The attack has to be in range. A direct one also needs a clear line, and a
  standing one needs the unit to stay where it is. The unit never blocks its own shot.
- A strike area has just the cells that the unit has a firing position against. So no direct attack
  strikes through an obstacle, and none with a clear shot is missed.
- An area's `has`, `cells` and `count` agree, and `cells` lists each once, row by row.
- Each enemy that can strike a cell counts exactly once toward its threat, in both `at` and
  `at_least`. Each is taken by itself, with all the other units where they stand.
- You get a route exactly when the goal is in the unit's movement area.
- A route goes from the unit's cell to the goal, a neighbor at a time, and stays on the board. It
  pays for each step, and the total is within the unit's allowance.
- A route never enters an enemy's cell, never goes on after entering a zone, and doesn't end on
  another unit.
- A route's exposure adds up the threats of all the enemies, however far off they stand, with the
  moving unit off the board. No legal route is less exposed, or as exposed and cheaper.

**The proofs don't show that a call returns,** or how long it takes. So they rule out a wrong answer,
but not a panic or an endless search. They hold the code to the rules as they're stated in
core/rules.stet and at the ends of core/board.stet and core/routes.stet. Those rules use the same
table of a cell's six neighbors as the code, so the proofs could miss a mistake in it.

**These are only tested,** by examples and against a plain version that goes a cell at a time
(tests/plain.tests):
- The stated rules and the table of neighbors are the ones that this page, SPEC.md and NOTES.md
  describe.
- A valid question gets its answer, with no panic, even at the largest costs, allowances and ranges.
- A refusal names the right row, cell or unit.
- Two areas with the same cells are equal.
- Each unit gets the search that SPEED.md says, and each search is right when it's run by itself.
- Threads that share a board get the same answers as one thread does.
- Long direct attacks take seconds at most in the scenes of test/long_shots.stet.
- What you save loads back equal, and a value that you couldn't have made fails to load.
- A map that's shaped with closed, blocking terrain has the moves and shots of a board with that rim.

**A caller's mistakes are checked at run time.** The package panics on an index that isn't one of the
placement's units or the board's gaits, a negative number of points, a terrain cost of 0 or an
attack whose `min_range` is over its `max_range`. A cell's `distance` or `neighbor` panics if it
overflows an Int.
