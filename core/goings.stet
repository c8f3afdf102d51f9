// A gait as it applies to one board, laid out for the searches.
import arrays
import ./board { Cost }
import ./grid { Cell }
import ./planes { Layout, Plane }

// A search in a window keeps this many grounds at hand, besides one whose delay is 1.
pub const held_grounds = 3

// No unit has this many points.
const impassable = (1 << 56) + 1

// All the cells that a gait can enter for the same cost. The delay is that cost in waves.
pub data Ground { cost: Cost, delay: Cost, cells: Plane }

pub type Going {
  // They don't overlap, and the cheapest comes first.
  pub readonly grounds: List<Ground>,
  pub readonly river: Size?,
  // The points that one wave stands for. Every cost is a multiple of it, so no total is in between.
  scale: Cost,
  // The waves that crossing a river takes, which is 0 if the board has none.
  pub readonly toll: Int where 0 <= it <= impassable,
  // Whether every step costs the same.
  pub readonly is_even: Bool,
  // The delay of the ground that has the most cells.
  pub readonly usual_delay: Cost,
  // The indexes of the grounds to keep at hand, with the last one repeated if there are too few,
  // and of the first ground after those.
  pub readonly held: [Size; held_grounds],
  pub readonly unheld: Size,
  // How many waves back a search may have to look.
  lag: Int where 1 <= it <= impassable,
}

pub fn Going.new(take by_cost: Map<Cost, Plane>, river: Size?, has_rivers: Bool) -> Going {
  extra = if has_rivers { river else 0 } else { 0 }
  var divisor: Int = extra
  for cost, _ in by_cost { divisor = divisor.gcd(cost) }
  scale = max(divisor, 1)

  grounds = by_cost
    .map((cost, cells) => Ground { cost, delay: cost / scale, cells })
    .sorted_by(ground => ground.cost)
  toll = if has_rivers and river is none { impassable } else { extra / scale }
  first_held = Int(grounds.first()?.delay == 1)
  Going {
    river,
    scale,
    toll,
    is_even: grounds.size == 1 and toll == 0,
    usual_delay: grounds.max_by(ground => ground.cells.sum(word => word.count_ones()))?.delay
      else 1,
    held: arrays.map([0, 1, 2], slot => Size(max(min(first_held + slot, grounds.size - 1), 0))),
    unheld: first_held + held_grounds,
    lag: max(grounds.last()?.delay else 1, extra / scale + 1),
    grounds,
  }
}

// Returns what it costs to enter a cell, or none if that's impossible.
pub inline fn Going.entry_cost(self, layout: Layout, cell: Cell) -> Cost? {
  (index, bit) = (layout.index_of(cell), planes.bit_of(cell))
  @grounds.first_where(ground => ground.cells[index] & bit != 0)?.cost
}

// Returns the most steps that some points could pay for.
pub inline fn Going.most_steps(self, points: Size) -> Size {
  if @grounds.first() is some(cheapest) { points / cheapest.cost } else { 0 }
}

// Returns the number of waves that some points pay for, or 0 if there's nowhere to go.
pub inline fn Going.waves(self, points: Size) -> Size {
  if @grounds.is_empty() { 0 } else if @scale == 1 { points } else { points / @scale }
}

// Returns how many waves a search has to remember, as a power of two.
pub inline fn Going.span(self, waves: Size) -> Size { 1 << min(@lag - 1, waves).bit_width() }
