// A gait as it applies to one board, laid out for the searches.
part proofs/goings

import ./board { Cost }
import ./grid { Cell }
import ./planes { Layout, Plane }

// A search in a frame or a field keeps this many grounds at hand, in slots. The first two are for
// the grounds whose delays are 1 and 2, and the rest are for the cheapest of the others.
pub const slots = 4

// A gait is simple if its grounds all have slots, and no search has to look further back than this.
pub const simple_span = 8

// No unit has this many points.
pub const impassable = (1 << 56) + 1

// All the cells that a gait can enter for the same cost. The delay is that cost in waves, and the
// offset is where its plane starts.
pub data Ground { cost: Cost, delay: Cost, offset: Size }

pub type Going {
  // They don't overlap, and the cheapest comes first.
  pub readonly grounds: List<Ground>,
  // A plane for each slot, which is empty if it has no ground, and then one for each other ground.
  pub readonly planes: List<u32>,
  // The delay of each slot's ground.
  pub readonly delays: [Cost; slots],
  // The grounds from this index on have no slots.
  pub readonly slotted: Size,
  pub readonly river: Size?,
  // The points that one wave stands for. Every cost is a multiple of it, so no total is in between.
  pub readonly scale: Cost,
  // The waves that crossing a river takes, which is 0 if the board has none.
  pub readonly toll: Int where 0 <= it <= impassable,
  // How many waves back a search may have to look.
  pub readonly lag: Int where 1 <= it <= impassable,
  // The delays of the cheapest ground, and of the one that has the most cells.
  pub readonly least_delay: Cost,
  pub readonly usual_delay: Cost,
  pub readonly is_simple: Bool,
  // Whether every step costs the same, which puts all of its cells in the first slot.
  pub readonly is_even: Bool,
}

pub fn Going.new(
  layout: Layout,
  by_cost: Map<Cost, Plane>,
  river: Size?,
  has_rivers: Bool,
) -> Going {
  proved require is_split(layout, by_cost)
  claim result.fits(layout) and result.river == river and result.tolls_match(has_rivers)
  claim every cell: Cell {
    every cost: Cost {
      (result.price(layout, cell) == cost) == costs_at(layout, by_cost, cost, cell)
    }
  }

  extra = if has_rivers { river else 0 } else { 0 }
  costs = by_cost.keys().sorted()
  scale = common_divisor(extra, costs)
  prove every j in 0..costs.size {
    every i in 0..j { costs[i] < costs[j] }
  }

  var grounds = List<Ground>(), delays: [Cost; slots] = [1, 2, 2, 2], next_slot = 2
  var words = List.filled(slots * layout.size, u32(0)), usual_delay: Cost = 1, most_cells = 0

  // The cost of the ground that's in each plane, or 0 if there's none.
  spec var owners: List<Int> = [0, 0, 0, 0]
  for at, cost in costs {
    invariant grounds.size == at and next_slot >= 2 and owners.size == max(next_slot, slots)
    invariant every i in 0..at {
      grounds[i].cost == costs[i] and grounds[i].delay * scale == costs[i]
    }

    // Each plane has just the cells of the ground that owns it.
    invariant are_planes(layout, by_cost, owners, words)
    invariant are_placed(layout, grounds, owners, delays, next_slot)

    delay = cost / scale
    prove delay * scale == cost
    prove every i in 0..at { grounds[i].delay < delay }
    spec (placed, old_delays, old_next) = (grounds, delays, next_slot)
    slot = if delay <= 2 { delay - 1 } else { replace(edit next_slot, next_slot + 1) }
    spec before = words
    if slot < slots { delays[slot] = delay } else { words.grow_by(layout.size, 0) }
    cells = by_cost.get(cost) else panic("it's one of the keys")
    words[slot * layout.size..][..layout.size].copy_from(cells)
    grounds.push(Ground { cost, delay, offset: slot * layout.size })
    proof plane_is_added(layout, by_cost, owners, before, slot, cost, words)
    proof ground_is_placed(layout, placed, owners, old_delays, old_next, grounds[at], delays)
    spec owners = with_owner(owners, slot, cost)
    count = cells.sum(word => word.count_ones())
    if count > most_cells { (usual_delay, most_cells) = (delay, count) }
  }

  toll = if has_rivers and river is none { impassable } else { extra / scale }
  lag = max(max(grounds.last()?.delay else 0, 2), extra / scale + 1)
  going = Going {
    planes: words,
    delays,
    slotted: grounds.size - max(next_slot - slots, 0),
    river,
    scale,
    toll,
    lag,
    least_delay: grounds.first()?.delay else 1,
    usual_delay,
    is_simple: next_slot <= slots and lag <= simple_span,
    is_even: grounds.size == 1 and toll == 0,
    grounds,
  }

  proof prices_match(layout, by_cost, owners, going, next_slot)
  proof going_fits(layout, by_cost, owners, going, next_slot)
  going
}

// Returns the greatest number that divides a toll and some costs, or 1 if any would.
fn common_divisor(toll: Size, costs: [Cost]) -> Cost {
  claim toll % result == 0 and every cost in costs { cost % result == 0 }
  claim if toll == 0 and costs.size == 1 { result == costs[0] }

  var divisor: Size = toll
  for at, cost in costs {
    invariant if at == 0 { divisor == toll } else { divisor > 0 }
    invariant if divisor > 0 {
      toll % divisor == 0 and every i in 0..at { costs[i] % divisor == 0 }
    }

    divisor = if divisor == 0 { cost } else { divisor.gcd(cost) }
  }

  max(divisor, 1)
}

// Returns what it costs to enter a cell, or none if that's impossible.
pub inline fn Going.entry_cost(self, layout: Layout, cell: Cell) -> Cost? {
  claim if @fits(layout) { (result else 0) == @price(layout, cell) }

  (index, bit) = (layout.index_of(cell), planes.bit_of(cell))
  @grounds.first_where(ground => @planes[ground.offset + index] & bit != 0)?.cost
}

// Returns the most steps that some points could pay for.
pub inline fn Going.most_steps(self, points: Size) -> Size {
  claim result == @steps_for(points)

  if @grounds.first() is some(cheapest) { points / cheapest.cost } else { 0 }
}

// Returns the number of waves that some points pay for.
pub inline fn Going.waves(self, points: Size) -> Size {
  if @scale == 1 { points } else { points / @scale }
}

// Returns how many waves a search has to remember, as a power of two.
pub inline fn Going.span(self, waves: Size) -> Size {
  claim result & (result - 1) == 0 and result > min(@lag - 1, waves)

  1 << min(@lag - 1, waves).bit_width()
}

// What it costs to enter a cell, or 0 if that's impossible.
pub spec fn Going.price(self, layout: Layout, cell: Cell) -> Int {
  opaque

  claim result >= 0

  @grounds.first_where(ground => layout.bit(@planes, ground.offset, cell))?.cost else 0
}

pub spec fn Going.steps_for(self, points: Int) -> Int {
  if @grounds.first() is some(cheapest) { points / cheapest.cost } else { 0 }
}

// The toll is what a river costs in waves, if the board has any.
pub spec fn Going.tolls_match(self, has_rivers: Bool) -> Bool {
  if not has_rivers { return @toll == 0 }
  if @river is some(extra) { @toll * @scale == extra and @toll < @lag } else { @toll == impassable }
}

// All that the searches rely on, for a going that was made for a layout.
pub spec fn Going.fits(self, layout: Layout) -> Bool {
  opaque

  @has_grounds(layout) and @has_slots(layout) and @has_delays()
}

// Each ground has just the cells of its cost, and they're all on the board.
pub spec fn Going.has_grounds(self, layout: Layout) -> Bool {
  (every ground in @grounds {
    every cell: Cell {
      layout.bit(@planes, ground.offset, cell) == (@price(layout, cell) == ground.cost)
    }
  })
    and every cell: Cell {
      if @price(layout, cell) != 0 {
        layout.has(cell) and any ground in @grounds { ground.cost == @price(layout, cell) }
      }
    }
}

// A slot only has cells of its delay, and the first grounds are each in one.
pub spec fn Going.has_slots(self, layout: Layout) -> Bool {
  @slotted <= @grounds.size
    and (every slot in 0..slots {
      every cell: Cell {
        if layout.bit(@planes, slot * layout.size, cell) {
          @price(layout, cell) == @delays[slot] * @scale
        }
      }
    })
    and every ground in @grounds[..@slotted] {
      any slot in 0..slots {
        ground.offset == slot * layout.size and ground.delay == @delays[slot]
      }
    }
}

pub spec fn Going.has_delays(self) -> Bool {
  @delays[0] == 1
    and @delays[1] == 2
    and (every delay in @delays { delay <= @lag })
    and (every ground in @grounds {
      ground.delay * @scale == ground.cost and @least_delay <= ground.delay <= @lag
    })
    and (every j in 0..@grounds.size {
      every i in 0..j { @grounds[i].delay < @grounds[j].delay }
    })
    and (if @is_simple { @slotted == @grounds.size and @lag <= simple_span })
    and (if @is_even {
      @toll == 0 and @grounds.size == 1 and @grounds[0].delay == 1 and @grounds[0].offset == 0
    })
}

// Says whether a cell is in the plane for a cost.
pub spec fn costs_at(layout: Layout, by_cost: Map<Cost, Plane>, cost: Int, cell: Cell) -> Bool {
  by_cost.get(cost) is some(plane) and layout.bit(plane, 0, cell)
}

// The planes only have cells of the board, and no two have the same one.
pub spec fn is_split(layout: Layout, by_cost: Map<Cost, Plane>) -> Bool {
  (every _, plane in by_cost { plane.size == layout.size }) and every cell: Cell {
    every a: Cost {
      if costs_at(layout, by_cost, a, cell) {
        layout.has(cell) and every b: Cost {
          if costs_at(layout, by_cost, b, cell) { a == b }
        }
      }
    }
  }
}
