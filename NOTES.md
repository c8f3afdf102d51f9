# Notes

## Open questions
None.

## Rules that must always hold
1. No route costs more than my unit's allowance.
2. No route goes on after it enters an enemy's zone, and none goes through an enemy.
3. My unit can pass through its friends, but never stops on one.
4. My unit's movement area has every cell where it can legally stop, and no other.
5. Each enemy that can strike a cell counts exactly once toward its threat, however many ways it
   can attack it.
6. If my unit can stop on a cell, I get a route to it, and no legal route is less exposed.
7. No direct attack strikes through an obstacle, and none with a clear shot is missed.
8. A line is clear one way exactly when it's clear the other way.
9. A unit has a firing position against a cell exactly when that cell is in its strike area.
10. No unit screens a cell from a direct attack that's made from high ground.
11. Height never lets a shot through blocking terrain.
12. What I save loads back equal.

## Other rules
### Moves and routes
- There can be any number of sides, and every other side is an enemy. So two enemies of different
  sides block each other, and have zones against each other.
- A unit that starts in an enemy's zone may leave it. It may also step straight into another cell of
  a zone, and stops there.
- A friend doesn't cancel a zone on its cell. A unit would have to stop there, and can't, so that
  cell is closed to it.
- A zone is all six cells beside the enemy, even across a river.
- Crossing a river costs extra points, or is impossible for some units. It doesn't end the move.
- A unit has to pay a step's whole cost. There's no free first step into terrain that it can't afford.
- A unit may be placed on terrain that it couldn't enter, and can leave it.
- A route's exposure is the sum of the threat counts of the cells that it enters. The counts are made
  with the moving unit off the board, so it's in no enemy's way and blocks no shot.
- The route to a unit's own cell has no steps, so its cost and its exposure are 0.
- A route is the safest, however long that takes to find.

### Attacks and threats
- A threat map gives each enemy its whole allowance. Two enemies both count even if they'd need the
  same cell to attack from.
- Each enemy is taken by itself, with everyone else standing still. It doesn't count if another would
  have to move out of its way, or out of its line of fire, first.
- A direct attack needs a clear line from the cell that it's made from to its target. Nothing blocks
  any other attack.
- A standing attack can be made only from the cell where the unit is now. An attack can be direct,
  standing, both or neither, and one unit can mix them.
- Any cell on the board can be threatened, even one that's occupied or closed, and no cell off it is.
- A unit with no attacks threatens nothing, but still has a zone.
- An attack whose `min_range` is 0 also strikes the cell that it's made from.
- Strike areas and threats are exact at any range, however long that takes.
- A unit's firing positions against a cell are the cells where it can stop, and from which one of
  its attacks can strike that cell. There are none against a cell that's off the board.

### Lines of fire
- A line runs straight from the center of one cell to the center of another, with the cells as
  regular hexagons. It isn't clear if either of them is off the board.
- A cell blocks if the board names its kind of terrain as blocking, whatever that costs to enter, or
  if any unit stands on it and neither end of the line is high. Rivers and zones never block.
- A cell is high if the board names its kind of terrain as high, whatever that costs to enter. A kind
  can be high, blocking, both or neither.
- A line with a high end passes over every unit, even one that's on high ground itself. High ground
  that a line only crosses changes nothing.
- A board may name a blocking or high kind twice, or one that no cell has or no gait lists.
- The two end cells never block. A line is stopped by any other blocking cell whose inside it
  crosses, however slightly. Touching only a corner doesn't count.
- Where a line runs exactly along the edge between two cells, it's stopped only if both block. Each
  such edge is judged by itself, and a cell off the board counts as blocking.
- A unit that moves and then shoots has left its old cell, which then blocks only if its terrain
  does. When I just ask whether a line is clear, every unit stands where it is.
- A unit shoots from the height of the cell where it stops. It can climb and then fire over heads in
  one turn, and takes no height with it when it comes down.

### Saving
- In JSON, each field has its name in the package, and a river's side is a word such as
  `"south_east"`. Closed terrain is a `null` cost, and a gait that can't cross rivers has no `river`.
- A field that has a default may be left out of what's loaded.
- Loading checks each value by itself. A unit or a river that's off the board is only refused when I
  make a placement or a board with it, and a loaded route isn't checked against any board.
