// A number for each cell of a board, packed as one plane for each binary digit. One operation on
// a word then works on the numbers of 32 cells.
import ./frames { Block, short_rows }
import ./grid { Cell }
import ./planes { Layout }

// The planes follow each other in one list, with the lowest digit first.
pub type Numbers {
  pub readonly layout: Layout,
  pub readonly digits: Int where 0 <= it < 64,
  pub readonly words: List<u32>,
}

// Returns zeros, with enough digits for numbers up to the largest.
pub fn Numbers.new(layout: Layout, largest: Int) -> Numbers {
  require largest >= 0

  digits = largest.bit_width()
  Numbers { layout, digits, words: List.filled(digits * layout.size, u32(0)) }
}

pub inline fn Numbers.plane(self, digit: Int) -> [u32] {
  @words[digit * @layout.size..][..@layout.size]
}

// Returns one digit of the 32 numbers at an index of the layout.
pub fn Numbers.word(self, digit: Int, index: Int) -> u32 { @words[digit * @layout.size + index] }

pub fn Numbers.get(self, cell: Cell) -> Int {
  index = @layout.index_of(cell)
  var number = 0
  for digit in 0..@digits {
    number |= Int(@word(digit, index) & planes.bit_of(cell) != 0) << digit
  }

  number
}

pub fn Numbers.set(edit self, cell: Cell, number: Int) {
  require number >> @digits == 0

  index = @layout.index_of(cell)
  bit = planes.bit_of(cell)
  for digit in 0..@digits {
    edit word = @words[digit * @layout.size + index]
    word = (word & ~bit) | (repeated_digit(number, digit) & bit)
  }
}

// Adds 1 to those of the numbers at an index whose bits are set.
pub fn Numbers.increment(edit self, index: Int, bits: u32) {
  var carry = bits
  for digit in 0..@digits {
    edit word = @words[digit * @layout.size + index]
    (word, carry) = (word ^ carry, word & carry)
    if carry == 0 { break }
  }

  if carry != 0 { panic("a number outgrew its digits") }
}

// Adds 1 to the number of each cell of a block, whose top row is at an index.
pub inline fn Numbers.increment_block(edit self, index: Int, block: Block) {
  var carry = block, at = index
  loop {
    edit words = @words[at..at + short_rows]
    before = frames.window_of<short_rows>(k => words[k])
    for k in 0..short_rows { words[k] = before[k] ^ carry[k] }
    carry = frames.both(carry, before)
    if frames.is_empty(carry) { return }
    at += @layout.size
  }
}

// Returns a bit for each of the numbers at an index, which is set if it's no less than the given
// one.
pub fn Numbers.at_least(self, index: Int, least: Size) -> u32 {
  if least >> @digits != 0 { return 0 }

  // This is the answer for the digits so far. A higher digit overrules it unless it's a tie.
  var enough = u32.max_value()
  for digit in 0..@digits {
    word = @word(digit, index)
    enough = if (least >> digit) & 1 == 1 { enough & word } else { enough | word }
  }

  enough
}

// Returns a word whose bits are all the given digit of a number.
pub inline fn repeated_digit(number: Int, digit: Int) -> u32 {
  require 0 <= digit < 64

  u32.wrap(-((number >> digit) & 1))
}
