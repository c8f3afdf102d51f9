// How a cell's number follows from its digits, and what adding to a plane does to it.
part of numbers

spec fn weight(is_set: Bool, digit: Int) -> Int {
  if is_set and digit >= 0 { 1 << digit } else { 0 }
}

spec fn low_part(number: Int, digits: Int) -> Int { number & ((1 << max(digits, 0)) - 1) }

proof fn low_part_grows(number: Int, digit: Int) {
  require 0 <= number < 1 << 63, 0 <= digit < 63
  claim low_part(number, digit + 1)
    == low_part(number, digit) + weight(has_digit(number, digit), digit) by bits
  claim 0 <= low_part(number, digit) < 1 << digit by bits
}

pub proof fn fits_digits(number: Int, digits: Int) {
  require 0 <= number < 1 << 63, 0 <= digits < 64
  claim (number >> digits == 0) == (number < 1 << digits) by bits
  claim if number >> digits == 0 { low_part(number, digits) == number } by bits
}

pub proof fn digit_is_added(number: Int, digit: Int) {
  require 0 <= digit < 63, 0 <= number < 1 << digit
  claim number | (1 << digit) == number + (1 << digit) by bits
}

proof fn masked_bit(word: u32, shift: Int) {
  require 0 <= shift < 32
  claim word & (u32(1) << shift) == weight(has_bit32(word, shift), shift) by bits
}

proof fn digits_match(layout: Layout, words: [u32], cell: Cell, number: Int, digits: Int) {
  require 0 <= number < 1 << 63, 0 <= digits < 64
  require every digit in 0..digits {
    layout.bit(words, digit * layout.size, cell) == has_digit(number, digit)
  }

  claim low_digits(layout, words, cell, digits) == low_part(number, digits)

  if digits > 0 {
    digits_match(layout, words, cell, number, digits - 1)
    low_part_grows(number, digits - 1)
  }
}

proof fn top_digit_is_apart(low: Int, top: Int, digit: Int) {
  require 0 <= top < 63, 0 <= low < 1 << top, 0 <= digit < 64
  claim has_digit(low + (1 << top), digit) == (digit == top or has_digit(low, digit)) by bits
  claim if digit >= top { not has_digit(low, digit) } by bits
}

proof fn digit_is_kept(layout: Layout, words: [u32], cell: Cell, digits: Int, digit: Int) {
  require 0 <= digit < digits < 64
  claim has_digit(low_digits(layout, words, cell, digits), digit)
    == layout.bit(words, digit * layout.size, cell)

  top_digit_is_apart(low_digits(layout, words, cell, digits - 1), digits - 1, digit)
  if digit < digits - 1 { digit_is_kept(layout, words, cell, digits - 1, digit) }
}

// Each plane has one digit of every number, and a number has no other digits.
pub proof fn planes_are_digits(numbers: Numbers, cell: Cell) {
  claim every digit in 0..63 {
    numbers.layout.bit(numbers.words, digit * numbers.layout.size, cell)
      == has_digit(numbers.value(cell), digit)
  } by {
    digit_is_kept(numbers.layout, numbers.words, cell, 63, digit)
  }

  claim numbers.value(cell) == low_digits(numbers.layout, numbers.words, cell, numbers.digits)
}

proof fn no_more_digits(layout: Layout, words: [u32], cell: Cell, digits: Int, more: Int) {
  require 0 <= digits <= more, words.size <= digits * layout.size
  claim low_digits(layout, words, cell, more) == low_digits(layout, words, cell, digits)
  decreases more - digits

  if more > digits { no_more_digits(layout, words, cell, digits, more - 1) }
}

// The two lists differ in one plane at most.
spec fn differ_at(layout: Layout, a: [u32], b: [u32], digit: Int) -> Bool {
  a.size == b.size and every i in 0..a.size {
    a[i] == b[i] or digit * layout.size <= i < digit * layout.size + layout.size
  }
}

proof fn one_digit_changes(
  layout: Layout,
  a: [u32],
  b: [u32],
  digit: Int,
  cell: Cell,
  digits: Int,
) {
  require differ_at(layout, a, b, digit), 0 <= digit
  claim low_digits(layout, b, cell, digits) - low_digits(layout, a, cell, digits)
    == if digit >= digits {
      0
    } else {
      weight(layout.bit(b, digit * layout.size, cell), digit)
        - weight(layout.bit(a, digit * layout.size, cell), digit)
    }

  unfold low_digits(layout, a, cell, digits)
  unfold low_digits(layout, b, cell, digits)
  if digits > 0 { one_digit_changes(layout, a, b, digit, cell, digits - 1) }
}

// A cell's lowest digits have been replaced with a number's.
spec fn is_written(
  layout: Layout,
  before: [u32],
  words: [u32],
  cell: Cell,
  number: Int,
  digits: Int,
) -> Bool {
  every other: Cell {
    every digit in 0..63 {
      layout.bit(words, digit * layout.size, other)
        == if other == cell and digit < digits {
          has_digit(number, digit)
        } else {
          layout.bit(before, digit * layout.size, other)
        }
    }
  }
}

proof fn digit_is_written(
  layout: Layout,
  before: [u32],
  last: [u32],
  words: [u32],
  cell: Cell,
  number: Int,
  digit: Int,
) {
  spec at = digit * layout.size + layout.word_of(cell)

  require layout.has(cell), 0 <= digit < 63, is_written(layout, before, last, cell, number, digit)
  require 0 <= at < last.size,
    words.size == last.size,
    every i in 0..last.size { i == at or words[i] == last[i] }
  require every k in 0..32 {
    has_bit32(words[at], k)
      == if k == cell.column & 31 { has_digit(number, digit) } else { has_bit32(last[at], k) }
  }

  claim is_written(layout, before, words, cell, number, digit + 1)
}

proof fn number_is_written(
  layout: Layout,
  before: [u32],
  words: [u32],
  cell: Cell,
  number: Int,
  digits: Int,
) {
  require 0 <= number < 1 << 63,
    0 <= digits < 64,
    number >> digits == 0,
    words.size == digits * layout.size
  require is_written(layout, before, words, cell, number, digits)
  claim every other: Cell {
    low_digits(layout, words, other, 63)
      == if other == cell { number } else { low_digits(layout, before, other, 63) }
  }

  digits_match(layout, words, cell, number, digits)
  no_more_digits(layout, words, cell, digits, 63)
  fits_digits(number, digits)
}

proof fn word_is_added(
  layout: Layout,
  before: [u32],
  words: [u32],
  index: Int,
  digit: Int,
  added: u32,
  carry: u32,
) {
  spec at = index + digit * layout.size

  require 0 <= index < layout.size,
    0 <= digit < 63,
    0 <= at < before.size,
    words.size == before.size
  require every i in 0..before.size { i == at or words[i] == before[i] }
  require words[at] == before[at] ^ added, carry == before[at] & added

  claim every cell: Cell {
    low_digits(layout, words, cell, 63) + weight(layout.in_word(index, carry, cell), digit + 1)
      == low_digits(layout, before, cell, 63) + weight(layout.in_word(index, added, cell), digit)
  } by {
    one_digit_changes(layout, before, words, digit, cell, 63)
  }
}

// A block has been added to the words from an index on, leaving a carry.
spec fn is_block_sum(before: [u32], words: [u32], at: Int, added: Block, carry: Block) -> Bool {
  words.size == before.size
    and 0 <= at <= words.size - short_rows
    and (every i in 0..words.size {
      words[i] == if at <= i < at + short_rows { before[i] ^ added[i - at] } else { before[i] }
    })
    and every k in 0..short_rows { carry[k] == added[k] & before[at + k] }
}

// The numbers and what's still carried add up to the old numbers and the block.
spec fn is_carried(
  layout: Layout,
  before: [u32],
  words: [u32],
  index: Int,
  block: Block,
  carry: Block,
  digit: Int,
) -> Bool {
  every cell: Cell {
    low_digits(layout, words, cell, 63) + weight(in_block(layout, index, carry, cell), digit)
      == low_digits(layout, before, cell, 63) + Int(in_block(layout, index, block, cell))
  }
}

proof fn block_is_added(
  layout: Layout,
  before: [u32],
  words: [u32],
  index: Int,
  digit: Int,
  added: Block,
  carry: Block,
) {
  require 0 <= index <= layout.size - short_rows, 0 <= digit < 63
  require is_block_sum(before, words, index + digit * layout.size, added, carry)
  claim every cell: Cell {
    low_digits(layout, words, cell, 63) + weight(in_block(layout, index, carry, cell), digit + 1)
      == low_digits(layout, before, cell, 63) + weight(in_block(layout, index, added, cell), digit)
  } by {
    one_digit_changes(layout, before, words, digit, cell, 63)
  }
}

// A bit is set for each number at the index whose lowest digits come to no less than `least`'s.
spec fn are_compared(
  layout: Layout,
  words: [u32],
  index: Int,
  least: Int,
  digits: Int,
  enough: u32,
) -> Bool {
  every cell: Cell {
    if layout.is_at(index, cell) {
      has_bit32(enough, cell.column & 31)
        == (low_digits(layout, words, cell, digits) >= low_part(least, digits))
    }
  }
}

proof fn digit_is_compared(
  layout: Layout,
  words: [u32],
  index: Int,
  least: Size,
  digit: Int,
  enough: u32,
  word: u32,
) {
  require 0 <= digit < 63, words.get(digit * layout.size + index) == word
  require are_compared(layout, words, index, least, digit, enough)
  claim are_compared(
    layout,
    words,
    index,
    least,
    digit + 1,
    if has_digit(least, digit) { enough & word } else { enough | word },
  )

  low_part_grows(least, digit)
}

// Two numbers that the planes have room for are equal if all their digits are.
pub proof fn digits_decide(numbers: Numbers, cell: Cell, number: Int) {
  require 0 <= number < 1 << numbers.digits
  require every digit in 0..numbers.digits {
    numbers.layout.bit(numbers.words, digit * numbers.layout.size, cell) == has_digit(number, digit)
  }

  claim numbers.value(cell) == number

  planes_are_digits(numbers, cell)
  digits_match(numbers.layout, numbers.words, cell, number, numbers.digits)
}

pub proof fn plane_is_apart(numbers: Numbers, digit: Int) {
  spec (layout, words) = (numbers.layout, numbers.words)

  require 0 <= digit < numbers.digits

  claim digit * layout.size + layout.size <= words.size
  claim every cell: Cell {
    layout.bit(words[digit * layout.size..][..layout.size], 0, cell)
      == layout.bit(words, digit * layout.size, cell)
  }
}
