// A gait as it applies to one board, laid out for the searches.
import ./board { Cost }
import ./grid { Cell }
import ./planes { Layout, Plane }

// A search in a window keeps this many grounds at hand, in slots. The first two slots are for the
// grounds whose delays are 1 and 2, and the rest are for the cheapest of the others.
pub const slots = 4

// A gait is simple if its grounds all have slots, and no search has to look further back than this.
pub const simple_span = 8

// No unit has this many points.
const impassable = (1 << 56) + 1

// All the cells that a gait can enter for the same cost. The delay is that cost in waves, and the
// offset is where its plane starts.
pub data Ground { cost: Cost, delay: Cost, offset: Size }

pub type Going {
  // They don't overlap, and the cheapest comes first.
  pub readonly grounds: List<Ground>,
  // A plane for each slot, which is empty if it has no ground, and then one for each other ground.
  pub readonly planes: List<u32>,
  // The delay of each slot's ground.
  pub readonly delays: [Cost; slots],
  // The grounds from this index on have no slots.
  pub readonly slotted: Size,
  pub readonly river: Size?,
  // The points that one wave stands for. Every cost is a multiple of it, so no total is in between.
  scale: Cost,
  // The waves that crossing a river takes, which is 0 if the board has none.
  pub readonly toll: Int where 0 <= it <= impassable,
  // How many waves back a search may have to look.
  lag: Int where 1 <= it <= impassable,
  // The delays of the cheapest ground, and of the one that has the most cells.
  pub readonly least_delay: Cost,
  pub readonly usual_delay: Cost,
  pub readonly is_simple: Bool,
  // Whether every step costs the same, which puts all of its cells in the first slot.
  pub readonly is_even: Bool,
}

pub fn Going.new(
  layout: Layout,
  by_cost: Map<Cost, Plane>,
  river: Size?,
  has_rivers: Bool,
) -> Going {
  extra = if has_rivers { river else 0 } else { 0 }
  var divisor: Int = extra
  for cost, _ in by_cost { divisor = divisor.gcd(cost) }
  scale = max(divisor, 1)

  var grounds = List<Ground>(), delays: [Cost; slots] = [1, 2, 2, 2], next_slot = 2
  var words = List.filled(slots * layout.size, u32(0)), usual_delay: Cost = 1, most_cells = 0
  for cost in by_cost.keys().sorted() {
    delay = cost / scale
    slot = if delay <= 2 { delay - 1 } else { replace(edit next_slot, next_slot + 1) }
    if slot < slots { delays[slot] = delay } else { words.grow_by(layout.size, 0) }
    cells = by_cost.get(cost) else panic("it's one of the keys")
    words[slot * layout.size..][..layout.size].copy_from(cells)
    grounds.push(Ground { cost, delay, offset: slot * layout.size })
    count = cells.sum(word => word.count_ones())
    if count > most_cells { (usual_delay, most_cells) = (delay, count) }
  }

  toll = if has_rivers and river is none { impassable } else { extra / scale }
  lag = max(max(grounds.last()?.delay else 0, 2), extra / scale + 1)
  Going {
    planes: words,
    delays,
    slotted: grounds.size - max(next_slot - slots, 0),
    river,
    scale,
    toll,
    lag,
    least_delay: grounds.first()?.delay else 1,
    usual_delay,
    is_simple: next_slot <= slots and lag <= simple_span,
    is_even: grounds.size == 1 and toll == 0,
    grounds,
  }
}

// Returns what it costs to enter a cell, or none if that's impossible.
pub inline fn Going.entry_cost(self, layout: Layout, cell: Cell) -> Cost? {
  (index, bit) = (layout.index_of(cell), planes.bit_of(cell))
  @grounds.first_where(ground => @planes[ground.offset + index] & bit != 0)?.cost
}

// Returns the most steps that some points could pay for.
pub inline fn Going.most_steps(self, points: Size) -> Size {
  if @grounds.first() is some(cheapest) { points / cheapest.cost } else { 0 }
}

// Returns the number of waves that some points pay for.
pub inline fn Going.waves(self, points: Size) -> Size {
  if @scale == 1 { points } else { points / @scale }
}

// Returns how many waves a search has to remember, as a power of two.
pub inline fn Going.span(self, waves: Size) -> Size { 1 << min(@lag - 1, waves).bit_width() }
