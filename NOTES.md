# Notes

## Open questions
SPEC.md doesn't settle these, and games differ. Each says what the package does today.

- **May a unit that starts in an enemy's zone leave it?** Yes, since it didn't enter it in this
  move. It may also step straight into another cell of a zone, and stops there.
- **Does a friend cancel a zone on its cell?** No. A unit would have to stop there, and can't, so
  that cell is closed to it.
- **Does a zone reach across a river?** Yes. It's all six cells beside the enemy.
- **What does a river do?** Crossing one costs extra points, or is impossible for some units. It
  doesn't end the move.
- **What is a route's exposure?** The sum of the threat counts of the cells that it enters. The
  counts are made with the moving unit off the board, because it shields nothing once it has left.
- **Does an enemy count if another would have to move out of its way first?** No. Each enemy is
  taken by itself, with everyone else standing still. So if an unarmed enemy holds the only cell from
  which a swordsman could strike my unit, its threat count is 0, though their player could move one
  and then the other. Letting enemies stop on their friends' cells would count those, and some
  attacks that can't be made.
- **Must a very long route be the safest, however long that takes to find?** Yes. One of hundreds of
  steps can take half a minute and gigabytes (README.md has the times). Giving up at a limit would
  bound that, but would break rule 6.

## Rules that must always hold
1. No route costs more than my unit's allowance.
2. No route goes on after it enters an enemy's zone, and none goes through an enemy.
3. My unit can pass through its friends, but never stops on one.
4. My unit's movement area has every cell where it can legally stop, and no other.
5. Each enemy that can strike a cell counts exactly once toward its threat, however many ways it
   can attack it.
6. If my unit can stop on a cell, I get a route to it, and no legal route is less exposed.

## Other rules
- There can be any number of sides, and every other side is an enemy. So two enemies of different
  sides block each other, and have zones against each other.
- A threat map gives each enemy its whole allowance. Two enemies both count even if they'd need the
  same cell to attack from.
- Terrain, rivers and units never block an attack. Any cell on the board can be threatened, even one
  that's occupied or closed, and no cell off it is.
- A unit with no attacks threatens nothing, but still has a zone.
- An attack whose `min_range` is 0 also strikes the cell that it's made from.
- A unit has to pay a step's whole cost. There's no free first step into terrain that it can't afford.
- A unit may be placed on terrain that it couldn't enter, and can leave it.
- The route to a unit's own cell has no steps, so its cost and its exposure are 0.
