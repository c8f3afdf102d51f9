// Turns the cells where a unit can stop into the cells that it can strike, in any kind of window.
import ./grid { Direction }
import ./units { Attack }

// No two cells of a frame are this far apart.
pub const far = 63

// Bit d is set if a unit attacks at distance d. Every distance from `far` on shares the last bit.
pub type Ranges { bits: u64 }

// What's struck at these ranges is just the cells where the unit can stop.
pub const in_place = Ranges { bits: 1 }

pub inline fn Ranges.of(attacks: [Attack]) -> Ranges {
  var bits: u64 = 0, at = 0

  // It isn't a `for`, since vectorizing that costs more than a unit's one or two attacks do.
  while at < attacks.size {
    attack = attacks[at]
    from_min = u64.max_value() <<% min(attack.min_range, far)
    bits |= from_min & (u64.max_value() >> (far - min(attack.max_range, far)))
    at += 1
  }

  Ranges { bits }
}

pub inline fn Ranges.is_empty(self) -> Bool { @bits == 0 }

pub inline fn Ranges.longest(self) -> Int { (@bits >> 1).bit_width() }

inline fn Ranges.has(self, distance: Int) -> Bool { (@bits >> distance) & 1 == 1 }

// Returns the least distance from which there's no gap, up to the longest.
inline fn Ranges.unbroken_from(self) -> Int {
  (~@bits & (u64.max_value() >> (far - @longest()))).bit_width()
}

// Returns the cells that are in range of any origin. The functions are the window's operations.
//
// A cell is in range if its nearest origin is, so most of the answer is the disc that the origins
// grow to, which is cheap to find. Only the cells that are too near an origin are in doubt, since
// they may be in range of another. So this grows exact rings until all of those have been struck,
// and a disc from then on. The rings grow by their six sides, as in Sweep.strikes.
pub inline fn Ranges.strikes<Window: Plain>(
  self,
  origins: Window,
  step: fn(Window, Direction) -> Window,
  neighbors: fn(Window) -> Window,
  either: fn(Window, Window) -> Window,
  without: fn(Window, Window) -> Window,
  is_empty: fn(Window) -> Bool,
) -> Window {
  require not @is_empty()

  (unbroken, longest) = (@unbroken_from(), @longest())
  if longest == 0 { return origins }
  beside = neighbors(origins)
  if longest == 1 and unbroken == 1 { return beside }

  var disc = either(origins, beside), distance = 1
  if unbroken > 1 or (unbroken == 1 and not is_empty(without(origins, beside))) {
    var sides = [origins; 6], missed = if @has(0) { without(origins, origins) } else { origins }
    disc = origins
    distance = 0
    while distance < longest and (distance < unbroken or not is_empty(missed)) {
      distance += 1
      for side in 0..6 {
        (first, second) = (Direction.all[side], Direction.all[(side + 1) % 6])
        sides[side] = either(step(sides[side], first), step(sides[side], second))
      }

      var ring = sides[0]
      for side in 1..6 { ring = either(ring, sides[side]) }
      missed = if @has(distance) {
        without(missed, ring)
      } else {
        either(missed, without(ring, disc))
      }

      disc = either(disc, ring)
    }

    if distance == longest { return without(disc, missed) }
  }

  for _ in distance..longest { disc = either(disc, neighbors(disc)) }
  disc
}
