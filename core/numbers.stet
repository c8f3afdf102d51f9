// A number for each cell of a board, packed as one plane for each binary digit. One operation on
// a word then works on the numbers of 32 cells.
import ./frames { Block, short_rows }
import ./grid { Cell }
import ./planes { Layout, strip_width }

// Threat counts start with this many digits, since few cells have more than 15 threats.
pub const count_digits = 4

// The planes follow each other in one list, with the lowest digit first. There are always at least
// two, and more are added as the numbers need them.
pub type Numbers {
  pub readonly layout: Layout,
  pub readonly digits: Int where 2 <= it < 64,
  pub readonly words: List<u32>,
}

// Returns zeros to count with. It sets room aside for counts up to the largest, but doesn't touch
// it.
pub fn Numbers.for_counting(layout: Layout, largest: Size) -> Numbers {
  var words = List<u32>()
  if largest >> count_digits != 0 { words.reserve(largest.bit_width() * layout.size) }
  words.grow_to(count_digits * layout.size, 0)
  Numbers { layout, digits: count_digits, words }
}

// Takes the words of two planes.
pub fn Numbers.of_two_digits(layout: Layout, take words: List<u32>) -> Numbers {
  require words.size == 2 * layout.size

  Numbers { layout, digits: 2, words }
}

fn Numbers.add_digit(edit self) {
  @words.grow_by(@layout.size, 0)
  @digits += 1
}

pub inline fn Numbers.plane(self, digit: Int) -> [u32] {
  @words[digit * @layout.size..][..@layout.size]
}

// Returns one digit of the 32 numbers at an index of the layout.
pub fn Numbers.word(self, digit: Int, index: Int) -> u32 { @words[digit * @layout.size + index] }

// There must be at least `least` digits, which are read without a loop.
pub inline fn Numbers.get<least>(self, cell: Cell) -> Int {
  (index, size, shift) =
    (Size(@layout.index_of(cell)), @layout.size, cell.column & (strip_width - 1))
  lowest = @words[..index + (least - 1) * size + 1]
  var shifted = 0
  for digit in 0..least {
    shifted += Int(lowest[index + digit * size] & (u32(1) << shift)) << digit
  }

  var number = shifted >> shift, digit = least
  while digit < @digits {
    number |= Int((@word(digit, index) >> shift) & 1) << digit
    digit += 1
  }

  number
}

pub fn Numbers.set(edit self, cell: Cell, number: Int) {
  require number >= 0

  while number >> @digits != 0 { @add_digit() }
  index = @layout.index_of(cell)
  bit = planes.bit_of(cell)
  for digit in 0..@digits {
    edit word = @words[digit * @layout.size + index]
    word = (word & ~bit) | (repeated_digit(number, digit) & bit)
  }
}

// Adds 1 to those of the numbers at an index whose bits are set.
pub fn Numbers.increment(edit self, index: Int, bits: u32) {
  var carry = bits, at = index
  while carry != 0 {
    if at >= @words.size { @add_digit() }
    edit word = @words[at]
    (word, carry) = (word ^ carry, word & carry)
    at += @layout.size
  }
}

// Adds 1 to the number of each cell of a block, whose top row is at an index. It doesn't stop when
// the carry runs out, until it's past the first few digits, since that would cost more than it
// saves.
pub inline fn Numbers.increment_block(edit self, index: Size, block: Block) {
  size = @layout.size
  edit lowest = @words[..index + (count_digits - 1) * size + short_rows]
  var carry = block
  for digit in 0..count_digits { carry = add_block(edit lowest, index + digit * size, carry) }
  if not frames.is_empty(carry) { @carry_on(index + count_digits * size, carry) }
}

simd fn Numbers.carry_on(edit self, index: Size, block: Block) {
  var carry = block, at = index
  while not frames.is_empty(carry) {
    if at >= @words.size { @add_digit() }
    carry = add_block(edit @words, at, carry)
    at += @layout.size
  }
}

// Adds a block to one digit, and returns the carry.
inline fn add_block(edit all: [u32], at: Size, block: Block) -> Block {
  edit words = all[at..at + short_rows]
  before = frames.window_of<short_rows>(k => words[k])
  for k in 0..short_rows { words[k] = before[k] ^ block[k] }
  frames.both(block, before)
}

// Returns a bit for each of the numbers at an index, which is set if it's no less than the given
// one.
pub fn Numbers.at_least(self, index: Int, least: Size) -> u32 {
  if least >> @digits != 0 { return 0 }

  // This is the answer for the digits so far. A higher digit overrules it unless it's a tie.
  var enough = u32.max_value()
  for digit in 0..@digits {
    word = @word(digit, index)
    enough = if (least >> digit) & 1 == 1 { enough & word } else { enough | word }
  }

  enough
}

// Returns a word whose bits are all the given digit of a number.
pub inline fn repeated_digit(number: Int, digit: Int) -> u32 {
  require 0 <= digit < 64

  u32.wrap(-((number >> digit) & 1))
}
