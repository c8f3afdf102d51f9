// A number for each cell of a board, packed as one plane for each binary digit. One operation on
// a word then works on the numbers of 32 cells.
import ./frames { Block, short_rows }
import ./grid { Cell }
import ./planes { Layout, strip_width }

// The planes follow each other in one list, with the lowest digit first. There are always at least
// two, and more are added as the numbers need them.
pub type Numbers {
  pub readonly layout: Layout,
  pub readonly digits: Int where 2 <= it < 64,
  pub readonly words: List<u32>,
}

// Returns zeros, with room for the given number of digits.
pub fn Numbers.new(layout: Layout, digits: Int) -> Numbers {
  Numbers { layout, digits, words: List.filled(digits * layout.size, u32(0)) }
}

// Takes the words of two planes.
pub fn Numbers.of_two_digits(layout: Layout, take words: List<u32>) -> Numbers {
  require words.size == 2 * layout.size

  Numbers { layout, digits: 2, words }
}

fn Numbers.add_digit(edit self) {
  @words.grow_by(@layout.size, 0)
  @digits += 1
}

pub inline fn Numbers.plane(self, digit: Int) -> [u32] {
  @words[digit * @layout.size..][..@layout.size]
}

// Returns one digit of the 32 numbers at an index of the layout.
pub fn Numbers.word(self, digit: Int, index: Int) -> u32 { @words[digit * @layout.size + index] }

pub inline fn Numbers.get(self, cell: Cell) -> Int {
  index = @layout.index_of(cell)
  (size, shift) = (@layout.size, cell.column & (strip_width - 1))
  var number = Int((@words[index] >> shift) & 1) | (Int((@words[index + size] >> shift) & 1) << 1)
  var digit = 2, at = index + 2 * size
  while at < @words.size {
    number |= Int((@words[at] >> shift) & 1) << digit
    (digit, at) = (digit + 1, at + size)
  }

  number
}

pub fn Numbers.set(edit self, cell: Cell, number: Int) {
  require number >= 0

  while number >> @digits != 0 { @add_digit() }
  index = @layout.index_of(cell)
  bit = planes.bit_of(cell)
  for digit in 0..@digits {
    edit word = @words[digit * @layout.size + index]
    word = (word & ~bit) | (repeated_digit(number, digit) & bit)
  }
}

// Adds 1 to those of the numbers at an index whose bits are set.
pub fn Numbers.increment(edit self, index: Int, bits: u32) {
  var carry = bits, at = index
  while carry != 0 {
    if at >= @words.size { @add_digit() }
    edit word = @words[at]
    (word, carry) = (word ^ carry, word & carry)
    at += @layout.size
  }
}

// Adds 1 to the number of each cell of a block, whose top row is at an index.
pub inline fn Numbers.increment_block(edit self, index: Size, block: Block) {
  size = @layout.size
  var carry = @add_block(index, block)
  carry = @add_block(index + size, carry)
  carry = @add_block(index + 2 * size, carry)
  if not frames.is_empty(carry) { @carry_on(index + 3 * size, carry) }
}

simd fn Numbers.carry_on(edit self, index: Size, block: Block) {
  var carry = block, at = index
  while not frames.is_empty(carry) {
    if at >= @words.size { @add_digit() }
    carry = @add_block(at, carry)
    at += @layout.size
  }
}

// Adds a block to one digit, and returns the carry.
inline fn Numbers.add_block(edit self, at: Size, block: Block) -> Block {
  edit words = @words[at..at + short_rows]
  before = frames.window_of<short_rows>(k => words[k])
  for k in 0..short_rows { words[k] = before[k] ^ block[k] }
  frames.both(block, before)
}

// Returns a bit for each of the numbers at an index, which is set if it's no less than the given
// one.
pub fn Numbers.at_least(self, index: Int, least: Size) -> u32 {
  if least >> @digits != 0 { return 0 }

  // This is the answer for the digits so far. A higher digit overrules it unless it's a tie.
  var enough = u32.max_value()
  for digit in 0..@digits {
    word = @word(digit, index)
    enough = if (least >> digit) & 1 == 1 { enough & word } else { enough | word }
  }

  enough
}

// Returns a word whose bits are all the given digit of a number.
pub inline fn repeated_digit(number: Int, digit: Int) -> u32 {
  require 0 <= digit < 64

  u32.wrap(-((number >> digit) & 1))
}
