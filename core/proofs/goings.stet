// Why a new going has each cell in the right ground and the right slot.
part of goings

// Each plane has the cells of its owner's cost.
spec fn are_planes(layout: Layout, by_cost: Map<Cost, Plane>, owners: [Int], words: [u32]) -> Bool {
  opaque

  words.size == owners.size * layout.size and every slot in 0..owners.size {
    every cell: Cell {
      layout.bit(words, slot * layout.size, cell) == costs_at(layout, by_cost, owners[slot], cell)
    }
  }
}

spec fn with_owner(owners: [Int], slot: Int, cost: Int) -> [Int] {
  if 0 <= slot < owners.size { owners.with_item_at(slot, cost) } else { owners + [cost] }
}

proof fn plane_is_added(
  layout: Layout,
  by_cost: Map<Cost, Plane>,
  owners: [Int],
  before: [u32],
  slot: Int,
  cost: Cost,
  words: [u32],
) {
  require are_planes(layout, by_cost, owners, before), 0 <= slot <= owners.size
  require words.size == before.size + if slot == owners.size { layout.size } else { 0 }
  require by_cost.has(cost), by_cost[cost].size == layout.size
  require every i in 0..layout.size { words.get(slot * layout.size + i) == by_cost[cost][i] }
  require every i in 0..before.size {
    if not (slot * layout.size <= i < slot * layout.size + layout.size) { words[i] == before[i] }
  }

  claim are_planes(layout, by_cost, with_owner(owners, slot, cost), words)
}

// The plane of the ground at an index. The grounds from plane 2 on are the last ones, in order.
spec fn plane_of(grounds: [Ground], index: Int, next_slot: Int) -> Int {
  require 0 <= index < grounds.size

  if grounds[index].delay <= 2 {
    grounds[index].delay - 1
  } else {
    index + next_slot - grounds.size
  }
}

// Each ground owns its plane, and each slot that has an owner has that ground's delay.
spec fn are_placed(
  layout: Layout,
  grounds: [Ground],
  owners: [Int],
  delays: [Cost; slots],
  next_slot: Int,
) -> Bool {
  owners.size == max(next_slot, slots)
    and 2 <= next_slot <= grounds.size + 2
    and delays[0] == 1
    and delays[1] == 2
    and (every i in 0..grounds.size {
      plane = plane_of(grounds, i, next_slot)
      (grounds[i].delay <= 2) == (i < grounds.size + 2 - next_slot)
        and grounds[i].offset == plane * layout.size
        and owners.get(plane) == grounds[i].cost
        and (plane >= slots or delays.get(plane) == grounds[i].delay)
    })
    and every slot in 0..slots {
      (owners[slot] == 0 and delays[slot] <= 2)
        or any ground in grounds { ground.cost == owners[slot] and ground.delay == delays[slot] }
    }
}

proof fn ground_is_placed(
  layout: Layout,
  grounds: [Ground],
  owners: [Int],
  delays: [Cost; slots],
  next_slot: Int,
  ground: Ground,
  new_delays: [Cost; slots],
) {
  spec slot = if ground.delay <= 2 { ground.delay - 1 } else { next_slot }

  require are_placed(layout, grounds, owners, delays, next_slot)
  require ground.offset == slot * layout.size, every other in grounds { other.delay < ground.delay }
  require every i in 0..slots {
    new_delays[i] == if i == slot { ground.delay } else { delays[i] }
  }

  claim are_placed(
    layout,
    grounds + [ground],
    with_owner(owners, slot, ground.cost),
    new_delays,
    next_slot + Int(ground.delay > 2),
  )
}

proof fn prices_match(
  layout: Layout,
  by_cost: Map<Cost, Plane>,
  owners: [Int],
  going: Going,
  next_slot: Int,
) {
  require is_split(layout, by_cost), are_planes(layout, by_cost, owners, going.planes)
  require are_placed(layout, going.grounds, owners, going.delays, next_slot)
  require every cost, _ in by_cost {
    any ground in going.grounds { ground.cost == cost }
  }

  claim every cell: Cell {
    every cost: Cost {
      (going.price(layout, cell) == cost) == costs_at(layout, by_cost, cost, cell)
    }
  }

  claim going.has_grounds(layout)

  prove every i in 0..going.grounds.size {
    every cell: Cell {
      layout.bit(going.planes, going.grounds[i].offset, cell)
        == costs_at(layout, by_cost, going.grounds[i].cost, cell)
    }
  }
}

proof fn going_fits(
  layout: Layout,
  by_cost: Map<Cost, Plane>,
  owners: [Int],
  going: Going,
  next_slot: Int,
) {
  require are_planes(layout, by_cost, owners, going.planes), going.has_grounds(layout)
  require are_placed(layout, going.grounds, owners, going.delays, next_slot)
  require every cell: Cell {
    every cost: Cost {
      (going.price(layout, cell) == cost) == costs_at(layout, by_cost, cost, cell)
    }
  }

  require going.slotted == going.grounds.size - max(next_slot - slots, 0), going.has_delays()
  claim going.fits(layout)
}
