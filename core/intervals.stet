// Runs of whole numbers, such as the rows or the columns that a search covers.

// The numbers from one to another, including both.
pub data Interval { least: Int, most: Int }

pub inline fn Interval.within(self, least: Int, most: Int) -> Interval {
  Interval { least: max(@least, least), most: min(@most, most) }
}

pub inline fn Interval.size(self) -> Int { max(@most - @least + 1, 0) }

pub inline fn Interval.is_empty(self) -> Bool { @least > @most }

pub inline fn Interval.including(self, number: Int) -> Interval {
  Interval { least: min(@least, number), most: max(@most, number) }
}

// Returns the same numbers, counted forward or backward from another zero.
pub inline fn Interval.seen_from(self, zero: Int, is_forward: Bool) -> Interval {
  if is_forward { return Interval { least: @least - zero, most: @most - zero } }
  Interval { least: zero - @most, most: zero - @least }
}

pub spec fn Interval.has(self, number: Int) -> Bool { @least <= number <= @most }
