// Status words, and the sets of bits that are worked out from them.

pub const bit_count = 64

// A position in a word. Bit 0 is the least significant.
pub type Bit = Int where 0 <= it < bit_count

// The bits that changed between two words.
pub data Edges { rising: u64, falling: u64 }

pub inline fn has(word: u64, bit: Bit) -> Bool { (word >> bit) & 1 == 1 }

// Returns the word that has only this bit.
pub inline fn only(bit: Bit) -> u64 { u64(1) << bit }

pub inline fn edges(before: u64, after: u64) -> Edges {
  claim every bit in 0..64 {
    has(result.rising, bit) == (not has(before, bit) and has(after, bit))
  } by bits

  claim every bit in 0..64 {
    has(result.falling, bit) == (has(before, bit) and not has(after, bit))
  } by bits

  changed = before ^ after
  Edges { rising: changed & after, falling: changed & before }
}

pub inline fn lowest(word: u64) -> Bit {
  require word != 0
  claim has(word, result) by bits
  claim every bit in 0..64 { bit >= result or not has(word, bit) } by bits

  word.trailing_zeros()
}

pub inline fn without_lowest(word: u64) -> u64 {
  require word != 0
  claim every bit in 0..64 { has(result, bit) == (has(word, bit) and bit != lowest(word)) } by bits

  word & (word - 1)
}

// Visits the bits that are on, lowest first, in as many steps as there are of them.
pub inline fn each_bit(word: u64, visit: fn(Bit)) {
  var remaining = word
  while remaining != 0 {
    visit(lowest(remaining))
    remaining = without_lowest(remaining)
  }
}

// Reads a word of up to 64 bits: in hexadecimal after 0x, in binary after 0b, or else in decimal.
pub fn parse(text: [u8]) -> u64? {
  match text {
    ['0', 'x' | 'X', ..] => parse_digits(text[2..], 4)
    ['0', 'b' | 'B', ..] => parse_digits(text[2..], 1)
    else => text.to_u64()
  }
}

// The prelude's parse_digits returns an Int, which has no room for bit 63.
inline fn parse_digits(digits: [u8], bits_per_digit: Int) -> u64? {
  require 1 <= bits_per_digit <= 4

  if digits.is_empty() { return none }
  var word = u64(0)
  for digit in digits {
    if word.leading_zeros() < bits_per_digit { return none }
    word = (word << bits_per_digit) | u64(try digit.to_digit(1 << bits_per_digit))
  }

  word
}
