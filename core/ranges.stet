// Turns the cells where a unit can stop into the cells that it can strike, in a frame or a field.
part proofs/ranges

import ./grid { Cell, Direction }
import ./rules { Move, Region }
import ./units { Attack }

// No two cells of a frame are this far apart.
pub const far = 63

// Bit d is set if a unit has an ordinary attack at distance d. Every distance from `far` on shares
// the last bit.
pub type Ranges { bits: u64 }

// What's struck at these ranges is just the cells where the unit can stop.
pub const in_place = Ranges { bits: 1 }

pub inline fn Ranges.of(attacks: [Attack]) -> Ranges {
  claim result.are_of(attacks)

  var bits: u64 = 0, at = 0

  // It isn't a `for`, since vectorizing that costs more than a unit's one or two attacks do.
  while at < attacks.size {
    attack = attacks[at]
    from_min = u64.max_value() <<% min(attack.min_range, far)
    covered = from_min & (u64.max_value() >> (far - min(attack.max_range, far)))
    if attack.is_ordinary() { bits |= covered }
    at += 1
  }

  Ranges { bits }
}

pub inline fn Ranges.is_empty(self) -> Bool { @bits == 0 }

pub inline fn Ranges.longest(self) -> Int {
  claim 0 <= result <= far and (@bits == 0 or @holds(result))
  claim every distance in 0..64 {
    if @holds(distance) { distance <= result }
  }

  (@bits >> 1).bit_width()
}

inline fn Ranges.has(self, distance: Int) -> Bool { (@bits >> distance) & 1 == 1 }

// Returns the least distance from which there's no gap, up to the longest.
inline fn Ranges.unbroken_from(self) -> Int {
  claim result == 0 or not @holds(result - 1)
  claim every distance in 0..64 {
    if result <= distance <= @longest() { @holds(distance) }
  }

  claim @bits == 0 or 0 <= result <= @longest()

  (~@bits & (u64.max_value() >> (far - @longest()))).bit_width()
}

// Where a kind of bitboard is on the board, which only a proof needs to know.
pub trait Place {
  type Bitboard
  spec region(self) -> Region
  spec shows(self, bitboard: Self.Bitboard, cell: Cell) -> Bool
}

// Returns the cells that are in range of any origin. The functions are a bitboard's operations.
//
// A cell is in range if its nearest origin is, so most of the answer is the disc that the origins
// grow to, which is cheap to find. Only the cells that are too near an origin are in doubt, since
// they may be in range of another. So this grows exact rings until all of those have been struck,
// and a disc from then on. The rings grow by their six sides, as in Sweep.strikes.
//
// The last two parameters are only for the proof. They say which cells a bitboard stands for.
pub inline fn Ranges.strikes<Bitboard: Plain, P: Place of Bitboard>(
  self,
  origins: Bitboard,
  step: fn(Bitboard, Direction) -> Bitboard,
  neighbors: fn(Bitboard) -> Bitboard,
  either: fn(Bitboard, Bitboard) -> Bitboard,
  without: fn(Bitboard, Bitboard) -> Bitboard,
  is_empty: fn(Bitboard) -> Bool,
  move: ProofOnly<Move>,
  place: P,
) -> Bitboard {
  require not @is_empty()
  spec region = place.region()
  proved require every cell: Cell { place.shows(origins, cell) == move.can_stop(cell) }
  claim every cell: Cell { place.shows(result, cell) == @hit(move, region, far, cell) }

  (unbroken, longest) = (@unbroken_from(), @longest())
  prove move.stays_in(region)
  proof rings_start(self, move, region)
  proof hits_end(self, move, region, longest)
  if longest == 0 { return origins }
  beside = neighbors(origins)
  prove is_beside(place, origins, beside)
  proof first_ring(place, move, origins, beside)

  proof one_more_ring(self, move, region, 0)
  if longest == 1 and unbroken == 1 { return beside }

  var disc = either(origins, beside), distance = 1
  if unbroken > 1 or (unbroken == 1 and not is_empty(without(origins, beside))) {
    var sides = [origins; 6], missed = if @has(0) { without(origins, origins) } else { origins }
    disc = origins
    distance = 0
    proof rules.sides_start(move, region)
    while distance < longest and (distance < unbroken or not is_empty(missed)) {
      invariant 0 <= distance <= longest
      invariant every side in 0..6 {
        every cell: Cell {
          place.shows(sides[side], cell)
            == move.has_side(region, Direction.all[side], distance, cell)
        }
      }

      invariant every cell: Cell {
        place.shows(disc, cell) == is_near(move, region, distance, cell)
      }

      invariant every cell: Cell {
        place.shows(missed, cell)
          == (is_near(move, region, distance, cell) and not @hit(move, region, distance, cell))
      }

      proof one_more_ring(self, move, region, distance)
      distance += 1
      for side in 0..6 {
        invariant every i in 0..6 {
          every cell: Cell {
            place.shows(sides[i], cell)
              == move.has_side(region, Direction.all[i], distance - Int(i >= side), cell)
          }
        }

        (first, second) = (Direction.all[side], Direction.all[(side + 1) % 6])
        proof rules.sides_grow(move, region, first, distance - 1)
        prove second == first.clockwise()
        sides[side] = either(step(sides[side], first), step(sides[side], second))
      }

      var ring = sides[0]
      for side in 1..6 {
        invariant every cell: Cell {
          place.shows(ring, cell) == is_on_sides(move, region, side, distance, cell)
        }

        ring = either(ring, sides[side])
      }

      proof sides_close(move, region, distance)
      missed = if @has(distance) {
        without(missed, ring)
      } else {
        either(missed, without(ring, disc))
      }

      disc = either(disc, ring)
    }

    if distance == longest { return without(disc, missed) }
  }

  prove 0 <= distance <= longest and unbroken <= distance + 1
  prove every cell: Cell {
    place.shows(disc, cell) == is_near(move, region, distance, cell)
      and place.shows(disc, cell) == @hit(move, region, distance, cell)
  }

  for radius in distance..longest {
    invariant every cell: Cell {
      place.shows(disc, cell) == is_near(move, region, radius, cell)
        and place.shows(disc, cell) == @hit(move, region, radius, cell)
    }

    proof one_more_ring(self, move, region, radius)
    around = neighbors(disc)
    prove is_beside(place, disc, around)
    proof disc_grows(place, move, radius, disc, around)
    disc = either(disc, around)
  }

  disc
}

// The claims above are written in terms of these definitions, which are never compiled.

pub spec fn Ranges.holds(self, distance: Int) -> Bool { has_bit(@bits, distance) }

spec fn is_covered(attack: Attack, distance: Int) -> Bool {
  attack.is_ordinary() and min(attack.min_range, far) <= distance <= attack.max_range
}

pub spec fn Ranges.are_of(self, attacks: [Attack]) -> Bool {
  every distance in 0..=far {
    @holds(distance) == any attack in attacks { is_covered(attack, distance) }
  }
}

// A cell of a region is at one of these ranges from a stop, and no further than some distance.
pub spec fn Ranges.hit(self, move: Move, region: Region, limit: Int, cell: Cell) -> Bool {
  opaque

  claim if result { region.has(cell) }

  region.has(cell)
    and any distance in 0..=limit { move.has_ring(distance, cell) and @holds(distance) }
}
