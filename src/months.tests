import time

fn at(text: Str) -> Second { seconds.parse(text) else panic("it's a time") }

test "every month is where the library's calendar has it" {
  for month in 0..12 * 10_000 {
    expected = time.YearMonth { year: month / 12, month: month % 12 + 1 }
    first = expected.first_day().day_number() * 86_400
    last = expected.last_day().day_number() * 86_400 + 86_399
    expect (start(month), start(month + 1)) == (first, last + 1)
    expect of(first) == month and of(last) == month and format(month) == "{expected}"
  }
}

test "a period has the months that hold its seconds" {
  march = at("2024-03-01T00:00:00Z")
  expect count(march - 1, march) == 1 and count(march - 1, march + 1) == 2
  expect count(march, march) == 0 and count(march + 5, march + 5) == 0
  expect count(at("1924-03-01T00:00:00Z"), march) == max_count
}

test "only the period's seconds count in a month" {
  (from, until) = (at("2024-01-31T23:59:50Z"), at("2024-03-01T00:00:07Z"))
  expect List.filled_by(5, n => overlap(of(from) - 1 + n, from, until))
    == [0, 10, 29 * 86_400, 7, 0]
}
