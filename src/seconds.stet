// Time, in whole seconds.
import time

// Seconds since 1970 began in UTC, from the year 0 to the year 9999, as in RFC 3339.
pub type Second = Int where -62_167_219_200 <= it <= 253_402_300_799

// Reads an RFC 3339 timestamp, without any fraction of a second, or a count of Unix seconds.
pub fn parse(text: [u8]) -> Second? {
  if text.parse_digits(10) is some(count) { return Second.of(count) }
  moment = try time.parse(text)
  Second.of(moment.micros().floor_div(1_000_000))
}

pub fn format(second: Second) -> Text {
  time.Timestamp.of(Moment.from_seconds(second)).format_fixed(0)
}

test "both kinds of time are read" {
  expect parse("1709251200") == 1_709_251_200
  expect parse("2024-03-01T00:00:00Z") == 1_709_251_200
  expect parse("2024-03-01 01:00:00.999+01:00") == 1_709_251_200
  expect parse("1969-12-31T23:59:59.5Z") == -1
}

test "a time with no zone, or one that doesn't exist, is refused" {
  expect parse(each("", "2024-03-01T00:00:00", "2023-02-29T00:00:00Z", "-1")) is none
  expect parse("1709251200000") is none  // This is in milliseconds.
}

test "a time reads back" (second: Second) { expect parse(format(second)) == second }
