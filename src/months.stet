// Calendar months, in UTC.
import ./seconds { Second }

// A month's number, which is 0 for January of the year 0.
pub type Month = Int where 0 <= it < 12 * 10_000

// The most that a monthly report can have.
pub const max_count = 1200

const year_zero = -62_167_219_200
const average_length = 2_629_746  // No month starts more than a few days from where this puts it.
const days_before = [0, 31, 59, 90, 120, 151, 181, 212, 243, 273, 304, 334]

// Returns the month's first second. The one after the last month has a start too.
pub fn start(month: Int) -> Int {
  require 0 <= month <= 12 * 10_000

  februaries = (month + 10) / 12  // This many have ended, and the year 0 was a leap year.
  leap_days = (februaries + 3) / 4 - (februaries + 99) / 100 + (februaries + 399) / 400
  year_zero + 86_400 * (365 * (month / 12) + leap_days + days_before[month % 12])
}

pub proof fn starts_are_in_order(one: Int, other: Int) {
  require 0 <= one <= 12 * 10_000, 0 <= other <= 12 * 10_000
  claim if one <= other { start(one) <= start(other) }

  if one < other { starts_are_in_order(one, other - 1) }
}

// Returns the month that holds this second.
pub fn of(second: Second) -> Month {
  claim start(result) <= second < start(result + 1)

  guess = (second - year_zero) / average_length
  if second < start(guess) {
    guess - 1
  } else if second < start(guess + 1) {
    guess
  } else {
    guess + 1
  }
}

// Returns how many months hold a second of this period, which doesn't include `until`.
pub fn count(from: Second, until: Second) -> Int {
  claim result >= 0 and (result == 0) == (from >= until)

  if from < until { of(until - 1) - of(from) + 1 } else { 0 }
}

// Returns how many of a period's seconds are in the month.
pub fn overlap(month: Month, from: Second, until: Second) -> Int {
  max(min(until, start(month + 1)) - max(from, start(month)), 0)
}

pub fn format(month: Month) -> Text { "{(month / 12).zero_pad(4)}-{(month % 12 + 1).zero_pad(2)}" }
