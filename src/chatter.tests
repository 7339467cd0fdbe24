// Returns the number of bursts of three rises in a minute, and when the first began.
fn bursts_in(times: [Int]) -> (Int, Second?) {
  var chatter = Chatter(Threshold { rises: 3, window: 60 })
  for time in times {
    chatter.count(time, Edges { rising: words.only(63), falling: 0 })
  }

  (chatter.bits[63].bursts, chatter.bits[63].first_burst)
}

test "the window includes both its ends" {
  expect bursts_in([0, 30, 60]) == (1, 0)
  expect bursts_in([0, 30, 61]) == (0, none)
}

test "the window slides" { expect bursts_in([0, 59, 61, 62]) == (1, 59) }

test "no rise is part of two bursts" {
  expect bursts_in([5, 5, 5, 5, 5]) == (1, 5)
  expect bursts_in([5, 6, 7, 8, 9, 10]) == (2, 5)
}

test "bits are counted apart" {
  var chatter = Chatter(Threshold { rises: 2, window: 60 })
  chatter.count(0, Edges { rising: 0b011, falling: 0b100 })
  chatter.count(1, Edges { rising: 0b100, falling: 0b001 })
  expect chatter.bits[..3].map(bit => (bit.rises, bit.falls, bit.bursts))
    == [(1, 1, 0), (1, 0, 0), (1, 1, 0)]
}
