// Two searches back from a route's goal, which say what each cell has left to pay, at the least.
//
// A step costs what the cell that it enters does, plus any toll. So going backward, every step into
// a cell is taken at once, and the first step that gets to a cell is its best.
import ./board { Board }
import ./goings { Going }
import ./grid { Cell, Direction }
import ./planes { strip_width }
import ./threats { ThreatMap }
import ./units { Occupancy, Unit }

pub data Totals { exposure: Int, cost: Int }

pub inline fn Totals.plus(self, other: Totals) -> Totals {
  Totals { exposure: @exposure + other.exposure, cost: @cost + other.cost }
}

// Something that's waiting in a search's queue.
pub data Lead<T> { totals: Totals, item: T }

// It has no branches, since a processor couldn't predict them.
pub inline fn is_before<T>(a: Lead<T>, b: Lead<T>) -> Bool {
  (a.totals.exposure < b.totals.exposure)
    | ((a.totals.exposure == b.totals.exposure) & (a.totals.cost < b.totals.cost))
}

// The cells from `first` to `last`, in both their columns and their rows.
pub data Bounds { first: Cell, last: Cell }

pub spec fn Bounds.has(self, cell: Cell) -> Bool {
  @first.column <= cell.column <= @last.column and @first.row <= cell.row <= @last.row
}

// Returns a number of steps that it takes at least, to get from a cell to any of these.
pub inline fn Bounds.gap_to(self, cell: Cell) -> Int {
  columns = max(@first.column - cell.column, cell.column - @last.column)
  max(max(columns, 0), max(@first.row - cell.row, cell.row - @last.row))
}

// A cell that a route might go through.
pub data Spot {
  cell: Cell,
  // What it costs to enter, or 0 for the unit's own cell, which no step leads back to.
  entry: Int,
  threat: Int = 0,
  // What's left to pay by the cheapest way to the goal, and by the safest.
  cheapest: Int,
  safest: Totals,
  // A bit for each direction in which it has a river.
  rivers: u8,
}

// The steps into a spot from some of its sides, which have a bit each.
data Steps { spot: u32, sides: u8 }

// Room for this many saves most searches from growing their lists.
const expected_spots = 64

const all_sides: u8 = 63

// What a place holds until it has a spot. Spots are numbered from `first_spot`.
const unseen: u32 = 0
const ruled_out: u32 = 1
const first_spot = 2

pub type Guide {
  pub readonly spots: List<Spot>,
  // The cells that have places. They're all that the unit could reach, and a rim around those.
  bounds: Bounds,
  width: Int,
  places: List<u32>,
  leads: Heap<Lead<Steps>>,
}

// Finds the cells from which a unit could afford to get to the goal, after getting there from its
// own cell over the cheapest ground. It returns none if the unit's own cell isn't one of them.
pub fn Guide.new(board: Board, occupancy: Occupancy, unit: Unit, goal: Cell) -> Guide? {
  require board.has(goal)

  going = board.goings[unit.gait]
  steps = going.most_steps(unit.allowance)
  if unit.cell.distance(goal) > steps { return none }

  (west, east) = (min(unit.cell.column, goal.column), max(unit.cell.column, goal.column))
  (north, south) = (min(unit.cell.row, goal.row), max(unit.cell.row, goal.row))
  (spare_columns, spare_rows) = ((steps - (east - west) + 1) / 2, (steps - (south - north)) / 2)
  first = Cell(max(west - spare_columns, 0) - 1, max(north - spare_rows, 0) - 1)
  last =
    Cell(min(east + spare_columns + 1, board.width()), min(south + spare_rows + 1, board.height()))
  width = last.column - first.column + 1
  var guide = Guide {
    spots: [],
    bounds: Bounds { first, last },
    width,
    places: List.filled(width * (last.row - first.row + 1), unseen),
    leads: Heap(),
  }

  guide.spots.reserve(expected_spots)
  guide.leads.reserve(expected_spots)
  guide.rule_out_zones(occupancy, unit)
  guide.find_cheapest(board, unit, goal)
  if guide.find(unit.cell) is none { return none }
  guide
}

// Returns the index of a cell's spot, if it has one. The cell has to be a spot's, or beside one.
pub inline fn Guide.find(self, cell: Cell) -> Size? {
  place = @places[@place_of(cell)]
  if place < first_spot { none } else { Int(place) - first_spot }
}

// Returns the least bounds that have all the spots.
pub fn Guide.extent(self) -> Bounds {
  var first = @bounds.last, last = @bounds.first
  for spot in @spots {
    first = Cell(min(first.column, spot.cell.column), min(first.row, spot.cell.row))
    last = Cell(max(last.column, spot.cell.column), max(last.row, spot.cell.row))
  }

  Bounds { first, last }
}

// Notes each spot's threat, and the least totals from it to the goal, with exposure counting first.
pub fn Guide.find_safest(edit self, going: Going, allowance: Size, threats: ThreatMap) {
  var is_threatened = false
  for edit spot in @spots {
    spot.threat = threats.at(spot.cell)
    is_threatened = is_threatened | (spot.threat > 0)
  }

  // With no threats, the cheapest ways are the safest.
  if not is_threatened { return }

  var is_found = List.filled(first_spot + @spots.size, false)
  is_found[..first_spot + 1].fill(true)
  offer(edit @leads, going, allowance, 0, @spots[0])
  while @leads.pop(is_before) is some(lead) {
    end = @spots[Int(lead.item.spot)].cell
    var sides = lead.item.sides & @sides_where(end, place => not is_found[Int(place)])
    while sides != 0 {
      place = Int(@places[@place_of(end.neighbor(Direction.all[sides.trailing_zeros()]))])
      sides &= sides - 1
      is_found[place] = true
      @spots[place - first_spot].safest = lead.totals
      offer(edit @leads, going, allowance, place - first_spot, @spots[place - first_spot])
    }
  }
}

inline fn Guide.place_of(self, cell: Cell) -> Int {
  (cell.row - @bounds.first.row) * @width + (cell.column - @bounds.first.column)
}

// Returns a bit for each side of a cell, which is set if the place there passes a test.
inline fn Guide.sides_where(self, cell: Cell, test: fn(u32) -> Bool) -> u8 {
  at = @place_of(cell)
  var sides: u8 = 0
  for side in 0..6 {
    direction = Direction.all[side]
    sides |= u8(Int(test(@places[at + direction.rows * @width + direction.columns_from(cell.row)])))
      << side
  }

  sides
}

// No route goes on from an enemy's cell or a zone, unless that's where it starts.
fn Guide.rule_out_zones(edit self, occupancy: Occupancy, unit: Unit) {
  layout = occupancy.marks.layout
  (first, last) = (@bounds.first, @bounds.last)
  for strip in max(first.column, 0) / strip_width
      ..=min(last.column, layout.width - 1) / strip_width {
    for row in max(first.row, 0)..=min(last.row, layout.height - 1) {
      index = layout.index(strip, row)
      if occupancy.units_in(index) == 0 { continue }
      var enemies = occupancy.enemies_in(unit.side, index)
      while enemies != 0 {
        enemy = Cell(strip * strip_width + enemies.trailing_zeros(), row)
        enemies &= enemies - 1
        if @bounds.gap_to(enemy) > 0 { continue }
        @places[@place_of(enemy)] = ruled_out
        for direction in Direction.all {
          cell = enemy.neighbor(direction)
          if @bounds.gap_to(cell) == 0 { @places[@place_of(cell)] = ruled_out }
        }
      }
    }
  }

  @places[@place_of(unit.cell)] = unseen
}

fn Guide.find_cheapest(edit self, board: Board, unit: Unit, goal: Cell) {
  going = board.goings[unit.gait]
  @add_spot(board, going, unit, goal, 0)
  while @leads.pop(is_before) is some(lead) {
    cost = lead.totals.cost
    if cost > unit.allowance { continue }
    steps = going.most_steps(unit.allowance - cost)
    end = @spots[Int(lead.item.spot)].cell
    var sides = lead.item.sides & @sides_where(end, place => place == unseen)
    while sides != 0 {
      cell = end.neighbor(Direction.all[sides.trailing_zeros()])
      sides &= sides - 1

      // Any later way to the cell would be no cheaper.
      @places[@place_of(cell)] = ruled_out
      if unit.cell.distance(cell) <= steps and board.has(cell) {
        @add_spot(board, going, unit, cell, cost)
      }
    }
  }
}

// Adds a spot for a cell, unless the unit would have to enter it and can't.
inline fn Guide.add_spot(edit self, board: Board, going: Going, unit: Unit, cell: Cell, cost: Int) {
  entry = if cell == unit.cell { 0 } else { going.entry_cost(board.layout, cell) else return }
  spot = Spot {
    cell,
    entry,
    cheapest: cost,
    safest: Totals { exposure: 0, cost },
    rivers: if going.toll == 0 { 0 } else { board.rivers_at(cell) },
  }

  @places[@place_of(cell)] = u32(first_spot + @spots.size)

  // The steps into it are only worth queuing if the nearest cell beside it could be kept.
  spare = unit.allowance - cost - entry
  if spare >= 0 and unit.cell.distance(cell) - 1 <= going.most_steps(spare) {
    offer(edit @leads, going, unit.allowance, @spots.size, spot)
  }

  @spots.push(spot)
}

// Queues the steps into a spot, by the totals of going on from it in the safest way so far.
inline fn offer(
  edit leads: Heap<Lead<Steps>>,
  going: Going,
  allowance: Size,
  index: Int,
  spot: Spot,
) {
  if spot.entry == 0 { return }

  // Any cost over the allowance is as bad as another, and adding them all up could overflow.
  dry = Totals {
    exposure: spot.safest.exposure + spot.threat,
    cost: min(spot.safest.cost + spot.entry, allowance + 1),
  }

  leads.push(
    Lead { totals: dry, item: Steps { spot: u32(index), sides: all_sides & ~spot.rivers } },
    is_before,
  )
  if spot.rivers != 0 and going.river is some(toll) {
    wet = Totals { ..dry, cost: min(dry.cost + toll, allowance + 1) }
    leads.push(
      Lead { totals: wet, item: Steps { spot: u32(index), sides: spot.rivers } },
      is_before,
    )
  }
}
