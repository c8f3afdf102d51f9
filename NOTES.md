# Notes

## Open questions
None.

## Rules that must always hold
1. No route costs more than my unit's allowance.
2. No route goes on after it enters an enemy's zone, and none goes through an enemy.
3. My unit's movement area has every cell where it can legally stop, and no other. It can pass
   through its friends, but never stops on one.
4. Each enemy that can strike a cell counts exactly once toward its threat, however many ways it
   can attack it.
5. If my unit can stop on a cell, I get a route to it, and no legal route is less exposed.
6. No direct attack strikes through an obstacle, and none with a clear shot is missed. Height never
   lets a shot through blocking terrain, and no unit screens a cell from a direct attack that's made
   from high ground.
7. A line is clear one way exactly when it's clear the other way.
8. A unit has a firing position against a cell exactly when that cell is in its strike area.
9. What I save loads back equal.

## Other rules
These are the ones that neither SPEC.md nor README.md gives.

### Moves and routes
- There can be any number of sides, and every other side is an enemy. So two enemies of different
  sides block each other, and have zones against each other.
- Every unit has a zone, even one with no attacks, which threatens nothing. A zone reaches across a
  river, and a friend doesn't cancel it. So a friend's cell in a zone is closed to my unit.
- A unit can leave the cell where it starts, even if that's in a zone or is terrain that it couldn't
  enter. It may step straight into another cell of a zone, and stops there.
- A unit has to pay a step's whole cost, even for its first. Crossing a river doesn't end its move.
- The route to a unit's own cell has no steps, so its cost and its exposure are 0.

### Attacks and threats
- A threat map gives each enemy its whole allowance. Two enemies both count even if they'd need the
  same cell to attack from.
- Any cell on the board can be threatened, even one that's occupied or closed, and no cell off it is.
- An attack whose `min_range` is 0 also strikes the cell that it's made from.

### Lines of fire
- Cells are regular hexagons. A line crosses a cell if it goes through its inside, however slightly,
  but not if it only touches a corner. Each edge that it runs along is judged by itself.
- Rivers and zones never block a line, and what terrain costs has no bearing on whether it blocks or
  is high.
- A board may name a blocking or high kind twice, or one that no cell has or no gait lists.

### Saving
- In JSON, each field has its name in the package, and a river's side is a word such as
  `"south_east"`. Closed terrain is a `null` cost, and a gait that can't cross rivers has no `river`.
- A field that has a default may be left out of what's loaded.
- Loading checks each value by itself. A unit or a river that's off the board is only refused when I
  make a placement or a board with it, and a loaded route isn't checked against any board.
