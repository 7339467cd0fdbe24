// Time, in whole seconds. A fraction counts for no time, and only shows the order within a second.
import time

// Seconds since 1970 began in UTC, from the year 0 to the year 9999, as in RFC 3339.
pub type Second = Int where -62_167_219_200 <= it <= 253_402_300_799

// Stands for the first nine digits of a second's fraction, and is only good for comparing them.
pub type Fraction = u64

// It's a number and not `none`, as one is kept for nearly every line that's read.
pub const no_fraction: Fraction = 0

// A record's time, with any fraction that it has.
pub data Instant { second: Int, fraction: Fraction }

// Where an RFC 3339 timestamp's fraction begins, if it has one.
pub const point_at = 19

// Reads an RFC 3339 timestamp, without any fraction of a second, or a count of Unix seconds.
pub fn parse(text: [u8]) -> Second? {
  if text.parse_digits(10) is some(count) { return Second.of(count) }
  moment = try time.parse(text)
  Second.of(moment.micros().floor_div(1_000_000))
}

// Takes a fraction's first eight digits, one in each byte from the highest down, and its ninth.
pub inline fn fraction_of_digits(eight: u64, ninth: u8) -> Fraction {
  claim result != no_fraction

  16 * (eight & 0x0f0f_0f0f_0f0f_0f0f) + (ninth & 0xf) + 1
}

// Returns the fraction of a time that `parse` accepts. A leap second counts as the second after it,
// so its fraction says nothing about the order there, and is left out.
pub fn parse_fraction(text: [u8]) -> Fraction {
  if text.get(point_at) != '.' or text[point_at - 2..point_at] == "60" { return no_fraction }
  var digits = [u8(0); 9]
  for at, byte in text[point_at + 1..].first_items(digits.size) {
    if not byte.is_digit() { break }
    digits[at] = byte
  }

  fraction_of_digits(digits.load_be64(0), digits[8])
}

// Whether both are in the same second and have a fraction, and this one's is earlier.
pub inline fn Instant.is_earlier_in_second(self, other: Instant) -> Bool {
  @fraction != no_fraction and @second == other.second and @fraction < other.fraction
}

pub fn format(second: Second) -> Text {
  time.Timestamp.of(Moment.from_seconds(second)).format_fixed(0)
}

test "both kinds of time are read" {
  expect parse("1709251200") == 1_709_251_200
  expect parse("2024-03-01T00:00:00Z") == 1_709_251_200
  expect parse("2024-03-01 01:00:00.999+01:00") == 1_709_251_200
  expect parse("1969-12-31T23:59:59.5Z") == -1
}

test "a time with no zone, or one that doesn't exist, is refused" {
  expect parse(each("", "2024-03-01T00:00:00", "2023-02-29T00:00:00Z", "-1")) is none
  expect parse("1709251200000") is none  // This is in milliseconds.
}

test "fractions compare as numbers, to nine digits" {
  ascending = [".0", ".000000001", ".000000009", ".00000001", ".09", ".1", ".5", ".999999999"]
  found = ascending.map(digits => parse_fraction("1969-12-31T23:59:59{digits}Z"))
  expect no_fraction < found[0] and (every at in 1..found.size { found[at - 1] < found[at] })
  expect parse_fraction("2024-03-01T00:00:00.{each("50Z", "5+01:00", "5000000009Z")}") == found[6]
}

test "a whole second has no fraction, and nor has a leap second" {
  text = each("1709251200", "2024-03-01T00:00:00Z", "2016-12-31T23:59:60.5Z")
  expect parse_fraction(text) == no_fraction
}

test "a time reads back" (second: Second) { expect parse(format(second)) == second }
