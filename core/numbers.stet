// A number for each cell of a board, packed as one plane for each binary digit. One operation on
// a word then works on the numbers of 32 cells.
part proofs/numbers

import ./frames { Block, short_rows }
import ./grid { Cell }
import ./planes { Layout, strip_width }

// Threat counts start with this many digits, since few cells have more than 15 threats.
pub const count_digits = 4

// The planes follow each other in one list, with the lowest digit first. There are always at least
// two, and more are added as the numbers need them.
pub type Numbers {
  pub readonly layout: Layout,
  pub readonly digits: Int where 2 <= it < 64,
  pub readonly words: List<u32>,
}
  claim @words.size == @digits * @layout.size

// The number of a cell, which is 0 if the planes have no room for it.
pub spec fn Numbers.value(self, cell: Cell) -> Int { low_digits(@layout, @words, cell, 63) }

pub spec fn low_digits(layout: Layout, words: [u32], cell: Cell, digits: Int) -> Int {
  opaque

  claim 0 <= result < 1 << max(digits, 0)

  if digits <= 0 { return 0 }
  top = if layout.bit(words, (digits - 1) * layout.size, cell) { 1 << (digits - 1) } else { 0 }
  top + low_digits(layout, words, cell, digits - 1)
}

// Returns zeros to count with. It sets room aside for counts up to the largest, but doesn't touch
// it.
pub fn Numbers.for_counting(layout: Layout, largest: Size) -> Numbers {
  claim result.layout == layout and every cell: Cell { result.value(cell) == 0 }

  var words = List<u32>()
  if largest >> count_digits != 0 { words.reserve(largest.bit_width() * layout.size) }
  words.grow_to(count_digits * layout.size, 0)

  Numbers { layout, digits: count_digits, words }
}

// Takes the words of two planes.
pub fn Numbers.of_two_digits(layout: Layout, take words: List<u32>) -> Numbers {
  require words.size == 2 * layout.size
  claim result.layout == layout
  claim every cell: Cell {
    result.value(cell)
      == Int(layout.bit(words, 0, cell)) + 2 * Int(layout.bit(words, layout.size, cell))
  }

  prove every cell: Cell {
    low_digits(layout, words, cell, 63)
      == Int(layout.bit(words, 0, cell)) + 2 * Int(layout.bit(words, layout.size, cell))
  } by {
    no_more_digits(layout, words, cell, 2, 63)
  }

  Numbers { layout, digits: 2, words }
}

fn Numbers.add_digit(edit self) {
  claim @layout == old @layout and @digits == old @digits + 1
  claim every cell: Cell { @value(cell) == (old self).value(cell) }

  @words.grow_by(@layout.size, 0)
  @digits += 1
}

pub inline fn Numbers.plane(self, digit: Int) -> [u32] {
  @words[digit * @layout.size..][..@layout.size]
}

// Returns one digit of the 32 numbers at an index of the layout.
pub fn Numbers.word(self, digit: Int, index: Int) -> u32 { @words[digit * @layout.size + index] }

// There must be at least `least` digits, which are read without a loop.
pub inline fn Numbers.get<least>(self, cell: Cell) -> Int {
  claim result == @value(cell)

  (index, size, shift) =
    (Size(@layout.index_of(cell)), @layout.size, cell.column & (strip_width - 1))
  lowest = @words[..index + (least - 1) * size + 1]
  var shifted = 0
  for digit in 0..least {
    invariant shifted == low_digits(@layout, @words, cell, digit) << shift

    proof unfold low_digits(@layout, @words, cell, digit + 1)
    proof masked_bit(lowest[index + digit * size], shift)
    shifted += Int(lowest[index + digit * size] & (u32(1) << shift)) << digit
  }

  var number = shifted >> shift, digit = least
  while digit < @digits {
    invariant number == low_digits(@layout, @words, cell, digit) and least <= digit < 64

    proof unfold @layout.bit(@words, digit * size, cell)
    proof digit_is_added(number, digit)
    number |= Int((@word(digit, index) >> shift) & 1) << digit
    digit += 1
  }

  proof no_more_digits(@layout, @words, cell, digit, 63)
  number
}

pub fn Numbers.set(edit self, cell: Cell, number: Int) {
  require number >= 0
  claim @layout == old @layout and @digits >= old @digits
  claim every other: Cell {
    @value(other) == if other == cell { number } else { (old self).value(other) }
  }

  while number >> @digits != 0 {
    invariant every other: Cell { @value(other) == (old self).value(other) }

    @add_digit()
  }

  spec before = @words
  index = @layout.index_of(cell)
  bit = planes.bit_of(cell)
  for digit in 0..@digits {
    spec last = @words
    edit word = @words[digit * @layout.size + index]
    word = (word & ~bit) | (repeated_digit(number, digit) & bit)
    proof digit_is_written(@layout, before, last, @words, cell, number, digit)
  }

  proof number_is_written(@layout, before, @words, cell, number, @digits)
}

// Adds 1 to those of the numbers at an index whose bits are set.
pub fn Numbers.increment(edit self, index: Int, bits: u32) {
  spec is_inside = 0 <= index < old @layout.size
  claim @layout == old @layout
  claim if is_inside {
    every cell: Cell {
      @value(cell) == (old self).value(cell) + Int(@layout.in_word(index, bits, cell))
    }
  }

  var carry = bits, at = index
  spec var digit = 0
  while carry != 0 {
    invariant @layout == old @layout
      and 0 <= digit
      and (digit <= @digits or not is_inside)
      and at == index + digit * @layout.size
    invariant if is_inside {
      every cell: Cell {
        @value(cell) + weight(@layout.in_word(index, carry, cell), digit)
          == (old self).value(cell) + Int(@layout.in_word(index, bits, cell))
      }
    }

    if at >= @words.size { @add_digit() }
    spec (before, added) = (@words, carry)
    edit word = @words[at]
    (word, carry) = (word ^ carry, word & carry)
    proof if is_inside {
      word_is_added(@layout, before, @words, index, digit, added, carry)
    }

    at += @layout.size
    spec digit += 1
  }
}

// Adds 1 to the number of each cell of a block, whose top row is at an index. It doesn't stop when
// the carry runs out, until it's past the first few digits, since that would cost more than it
// saves.
pub inline fn Numbers.increment_block(edit self, index: Size, block: Block) {
  spec is_inside = index + short_rows <= old @layout.size
  claim @layout == old @layout
  claim if is_inside {
    every cell: Cell {
      @value(cell) == (old self).value(cell) + Int(in_block(@layout, index, block, cell))
    }
  }

  size = @layout.size
  spec (layout, rest) =
    (@layout, @words[min(index + (count_digits - 1) * size + short_rows, @words.size)..])
  edit lowest = @words[..index + (count_digits - 1) * size + short_rows]
  var carry = block
  for digit in 0..count_digits {
    invariant if is_inside {
      is_carried(layout, old @words, lowest + rest, index, block, carry, digit)
    }

    spec (before, added) = (lowest + rest, carry)
    carry = add_block(edit lowest, index + digit * size, carry)
    proof if is_inside {
      block_is_added(layout, before, lowest + rest, index, digit, added, carry)
    }
  }

  spec all = lowest + rest
  prove @words == all
  if not frames.is_empty(carry) { @carry_on(index, carry) }
}

// Adds what's carried out of the first few digits.
simd fn Numbers.carry_on(edit self, index: Size, block: Block) {
  spec is_inside = index + short_rows <= old @layout.size and old @digits >= count_digits
  claim @layout == old @layout
  claim if is_inside {
    every cell: Cell {
      @value(cell)
        == (old self).value(cell) + weight(in_block(@layout, index, block, cell), count_digits)
    }
  }

  var carry = block, at = index + count_digits * @layout.size
  spec var digit = count_digits
  while not frames.is_empty(carry) {
    invariant @layout == old @layout
      and 0 <= digit
      and (digit <= @digits or not is_inside)
      and at == index + digit * @layout.size
    invariant if is_inside {
      every cell: Cell {
        @value(cell) + weight(in_block(@layout, index, carry, cell), digit)
          == (old self).value(cell) + weight(in_block(@layout, index, block, cell), count_digits)
      }
    }

    if at >= @words.size { @add_digit() }
    spec (before, added) = (@words, carry)
    carry = add_block(edit @words, at, carry)
    proof if is_inside {
      block_is_added(@layout, before, @words, index, digit, added, carry)
    }

    at += @layout.size
    spec digit += 1
  }
}

// Adds a block to one digit, and returns the carry.
inline fn add_block(edit all: [u32], at: Size, block: Block) -> Block {
  claim is_block_sum(old all, all, at, block, result)

  edit words = all[at..at + short_rows]
  before = frames.window_of<short_rows>(k => words[k])
  for k in 0..short_rows { words[k] = before[k] ^ block[k] }
  frames.both(block, before)
}

// Returns a bit for each of the numbers at an index, which is set if it's no less than the given
// one.
pub fn Numbers.at_least(self, index: Int, least: Size) -> u32 {
  proved require 0 <= index < @layout.size
  claim every cell: Cell {
    if @layout.is_at(index, cell) {
      has_bit32(result, cell.column & 31) == (@value(cell) >= least)
    }
  }

  prove every cell: Cell { @value(cell) == low_digits(@layout, @words, cell, @digits) }

  proof fits_digits(least, @digits)
  if least >> @digits != 0 { return 0 }

  // This is the answer for the digits so far. A higher digit overrules it unless it's a tie.
  var enough = u32.max_value()
  for digit in 0..@digits {
    invariant are_compared(@layout, @words, index, least, digit, enough)

    word = @word(digit, index)
    proof digit_is_compared(@layout, @words, index, least, digit, enough, word)
    enough = if (least >> digit) & 1 == 1 { enough & word } else { enough | word }
  }

  enough
}

// Returns a word whose bits are all the given digit of a number.
pub inline fn repeated_digit(number: Int, digit: Int) -> u32 {
  require 0 <= digit < 64
  claim result == if has_digit(number, digit) { u32.max_value() } else { 0 }

  u32.wrap(-((number >> digit) & 1))
}

pub spec fn has_digit(number: Int, digit: Int) -> Bool { digit >= 0 and (number >> digit) & 1 == 1 }

// Says whether a cell is in a block whose top row is at an index.
pub spec fn in_block(layout: Layout, index: Int, block: Block, cell: Cell) -> Bool {
  layout.covers(cell)
    and block.get(layout.word_of(cell) - index) is some(bits)
    and has_bit32(bits, cell.column & 31)
}
