// Returns the number of bursts of three rises in a minute, and when the first began.
fn bursts_in(times: [Int]) -> (Int, Second?) {
  var chatter = Chatter(Threshold { rises: 3, window: 60 })
  for time in times {
    chatter.count(time, Edges { rising: words.only(63), falling: 0 })
  }

  chatter.bursts(63)
}

fn Chatter.bursts(self, bit: Bit) -> (Int, Second?) {
  flurry = @flurry(bit) else return (0, none)
  (flurry.bursts, flurry.first_burst)
}

// The plain version keeps every rise that may yet be part of a burst in one queue.
fn plain_bursts(rises: [Second], threshold: Threshold) -> (Int, Second?) {
  var recent = Deque<Second>(), bursts = 0, first_burst: Second? = none
  for time in rises {
    while recent.first() is some(oldest) and time - oldest > threshold.window {
      _ = recent.pop_front()
    }

    recent.push_back(time)
    if recent.size < threshold.rises { continue }
    bursts += 1
    if first_burst is none { first_burst = recent[0] }
    recent.clear()
  }

  (bursts, first_burst)
}

test "the window includes both its ends" {
  expect bursts_in([0, 30, 60]) == (1, 0)
  expect bursts_in([0, 30, 61]) == (0, none)
}

test "the window slides" { expect bursts_in([0, 59, 61, 62]) == (1, 59) }

test "no rise is part of two bursts" {
  expect bursts_in([5, 5, 5, 5, 5]) == (1, 5)
  expect bursts_in([5, 6, 7, 8, 9, 10]) == (2, 5)
}

test "bits are counted apart" {
  var chatter = Chatter(Threshold { rises: 2, window: 60 })
  chatter.count(0, Edges { rising: 0b011, falling: 0b100 })
  chatter.count(1, Edges { rising: 0b100, falling: 0b001 })
  expect [0, 1, 2].map(
    bit => (chatter.bits[bit].rises, chatter.bits[bit].falls, chatter.bursts(bit).0)
  ) == [(1, 1, 0), (1, 0, 0), (1, 1, 0)]
}

test "any edges give the plain version's bursts" (steps: List<(u8, u64)>, rises: u8, window: u8) {
  threshold = Threshold { rises: 2 + rises % 5, window }
  var chatter = Chatter(threshold), word = u64(0), time: Second = -100
  var rise_times = List.filled(bit_count, List<Second>())
  for (elapsed, next) in steps {
    time += elapsed % 32
    edges = words.edges(word, next)
    chatter.count(time, edges)
    words.each_bit(edges.rising, bit => rise_times[bit].push(time))
    word = next
  }

  for bit, times in rise_times {
    expect chatter.bursts(bit) == plain_bursts(times, threshold)
    expect chatter.bits[bit].rises == times.size
    expect chatter.bits[bit].falls == times.size - Int(words.has(word, bit))
  }
}
