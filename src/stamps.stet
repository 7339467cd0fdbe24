// Reads a line's time by its likeness to an earlier one, with no calendar arithmetic.
//
//   2024-03-01T06:10:00.250+01:00,   gives the pattern   2024-03-01T0_:__:__.___+01:00,
//   1709273400,                      gives the pattern   170927____,
part proofs/stamps

import masks
import ./seconds { Fraction, Second, no_fraction, point_at }

// The most bytes that a pattern can cover, with its comma.
pub const width = 32

// Where an RFC 3339 timestamp has the hour's second digit.
const hour_at = 12

// A text fits if each of its bytes is from `low` to `low + span`. Its time is then `base`, plus
// what the digits that vary are worth. Those are in the 8 bytes from `digits_at`.
pub type Pattern {
  low: [u8; width] = [0; width],
  span: [u8; width] = [0xff; width],
  pub readonly size: Int where 0 <= it <= width,
  base: Second = 0,
  digits_at: Int where 0 <= it <= width - 8,
  // The 8 bytes from here end with the last of those digits.
  key_at: Int where 0 <= it <= width - 8,
  // The byte where each field of one or two digits ends.
  field_mask: u64,
  // A factor that adds up the fields' seconds in the top 16 bits of its product.
  weights: u64,
  // Which of the eight bytes after the point are a fraction's digits, and whether the ninth is.
  fraction_mask: u64 = 0,
  ninth_mask: u8 = 0,
}

// Whether the text starts with a time that fits the pattern.
pub spec fn Pattern.admits(self, text: [u8]) -> Bool {
  text.size >= width and every k in 0..width { text[k] -% @low[k] <= @span[k] }
}

// Whether the only bytes of a key that vary are digits of the time, the weightiest first.
pub spec fn Pattern.is_orderly(self) -> Bool {
  opaque

  claim if result { @size > 0 }

  @size > 0 and (@is_for_timestamps() or @is_for_counts())
}

pub spec fn Pattern.ends_at_first_comma(self) -> Bool {
  @size > 0 and @low[@size - 1] == ',' and @span[@size - 1] == 0 and every k in 0..@size - 1 {
    if @span[k] == 0 { @low[k] != ',' } else { @low[k] == '0' and @span[k] <= 9 }
  }
}

// Returns the pattern for this time's text, or none if it's no time or is too unusual to have one.
pub fn Pattern.of(text: [u8]) -> Pattern? {
  claim if result is some(made) { made.is_orderly() and made.size == text.size + 1 }
  claim if result is some(made) and not text.has(',') { made.ends_at_first_comma() }

  if not (8 <= text.size < width) { return none }
  time = try seconds.parse(text)
  var pattern = try if text.size > point_at and text[hour_at + 1] == ':' {
    of_timestamp(text)
  } else {
    of_count(text)
  }

  var sample = copy pattern.low, highest = copy pattern.low
  sample[..text.size].copy_from(text)
  for k in 0..width { highest[k] += pattern.span[k] }

  // A leap second doesn't fit, and near either end of time, some texts that fit are no time.
  if not pattern.fits(sample) { return none }
  pattern.base = try Second.of(time - pattern.time_of(sample))
  if Second.of(pattern.time_of(highest)) is none { return none }
  pattern
}

// The fields are the hour's second digit, the minutes and the seconds: bytes 0, 3 and 6 of h:mm:ss.
inline fn of_timestamp(text: [u8]) -> Pattern? {
  require point_at < text.size < width
  claim if result is some(made) { made.size == text.size + 1 and made.is_for_timestamps() }
  claim if result is some(made) and not text.has(',') { made.ends_at_first_comma() }

  var pattern =
    exactly(text, hour_at, hour_at - 1, 0x00ff_0000_ff00_00ff, (3600 << 48) | (60 << 24) | 1)
  pattern.allow_digit(hour_at, if text[hour_at - 1] == '2' { 3 } else { 9 })
  for tens_at in [hour_at + 2, hour_at + 5] {
    pattern.allow_digit(tens_at, 5)
    pattern.allow_digit(tens_at + 1, 9)
  }

  if text[point_at] == '.' {
    for at in point_at + 1..text.size {
      if not text[at].is_digit() { break }
      pattern.allow_digit(at, 9)
      place = at - point_at
      if place <= 8 { pattern.fraction_mask |= u64(0xff) << (64 - 8 * place) }
      if place == 9 { pattern.ninth_mask = 0xff }
    }
  }

  pattern
}

// The fields are the last two pairs of digits, which end at bytes 1 and 3.
inline fn of_count(text: [u8]) -> Pattern? {
  require 8 <= text.size < width
  claim if result is some(made) { made.size == text.size + 1 and made.is_for_counts() }
  claim if result is some(made) and not text.has(',') { made.ends_at_first_comma() }

  digits_at = text.size - 4
  if digits_at > width - 8 { return none }
  var pattern = exactly(text, digits_at, text.size - 8, 0xff00_ff00, (100 << 40) | (1 << 24))
  for at in digits_at..text.size { pattern.allow_digit(at, 9) }
  pattern
}

// Returns a pattern that only this text and a comma fit.
inline fn exactly(
  text: [u8],
  digits_at: Int,
  key_at: Int,
  field_mask: u64,
  weights: u64,
) -> Pattern {
  require text.size < width, 0 <= key_at <= digits_at <= width - 8

  var pattern = Pattern { size: text.size + 1, digits_at, key_at, field_mask, weights }
  pattern.low[..text.size].copy_from(text)
  pattern.low[text.size] = ','
  pattern.span[..text.size + 1].fill(0)
  pattern
}

inline fn Pattern.allow_digit(edit self, at: Int, highest: u8) {
  @low[at] = '0'
  @span[at] = highest
}

// Whether the text starts with a time that fits, and its comma.
pub inline fn Pattern.fits(self, text: [u8]) -> Bool {
  require text.size >= width
  claim if result { @admits(text) }

  masks.bitmask_x32(k => text[k] -% @low[k] <= @span[k]) == 0xffff_ffff
}

// Returns the time of a text that fits.
pub inline fn Pattern.time_of(self, text: [u8]) -> Int {
  require text.size >= width
  claim -(1 << 40) < result < 1 << 40

  // The first product adds ten times each digit to the next. What either product carries out of the
  // word is no part of the answer.
  digits = text.load_le64(@digits_at) & 0x0f0f_0f0f_0f0f_0f0f
  fields = (digits *% 0x0a01) & @field_mask
  @base + Int((fields *% @weights) >> 48)
}

pub inline fn Pattern.has_fraction(self) -> Bool { @fraction_mask != 0 }

// Returns the fraction of a text that fits.
pub inline fn Pattern.fraction_of(self, text: [u8]) -> Fraction {
  require text.size >= width

  if not @has_fraction() { return no_fraction }
  seconds.fraction_of_digits(
    text.load_be64(point_at + 1) & @fraction_mask,
    text[point_at + 9] & @ninth_mask,
  )
}

// To test many texts with no branch, gather each into an `excess` that starts as zeros, and then
// ask `all_fit`.
pub inline fn Pattern.gather(self, text: [u8], edit excess: [u8; width]) {
  require text.size >= width
  claim if @allows(excess) { @allows(old excess) and @admits(text) }

  for k in 0..width { excess[k] = max(excess[k], text[k] -% @low[k]) }
}

pub spec fn Pattern.allows(self, excess: [u8; width]) -> Bool {
  every k in 0..width { excess[k] <= @span[k] }
}

pub inline fn Pattern.all_fit(self, excess: [u8; width]) -> Bool {
  claim if result { @allows(excess) }

  masks.bitmask_x32(k => excess[k] <= @span[k]) == 0xffff_ffff
}

// The keys of texts that fit are in the same order as their times, and are cheaper to get.
pub inline fn Pattern.order_key(self, text: [u8]) -> u64 {
  require text.size >= width

  text.load_be64(@key_at)
}

pub proof fn keys_are_in_order(pattern: Pattern, a: [u8], b: [u8]) {
  require pattern.is_orderly(), pattern.admits(a), pattern.admits(b)
  claim if pattern.order_key(a) <= pattern.order_key(b) { pattern.time_of(a) <= pattern.time_of(b) }

  unfold pattern.is_orderly()
  time_is_its_digits(pattern, a)
  time_is_its_digits(pattern, b)
}
