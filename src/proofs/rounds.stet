// Why taking a round at once tells the same stories as taking its lines one by one.
part of rounds

// The seats of all the benches, in one row.
spec data Row { turbines: List<u32> = [], offsets: List<Int> = [], words: List<u64> = [] }

spec fn is_distinct(turbines: [u32]) -> Bool {
  every j in 0..turbines.size {
    every i in 0..j { turbines[i] != turbines[j] }
  }
}

spec fn ascends(offsets: [Int], end: Int) -> Bool {
  (if offsets.size == 0 { end == 0 } else { offsets[0] == 0 }) and every j in 0..offsets.size {
    0 <= offsets[j] < end and every i in 0..j { offsets[i] < offsets[j] }
  }
}

spec fn Bench.is_part_of(self, row: Row, number: Int) -> Bool {
  first = number * bench_size
  number >= 0
    and row.turbines.size == row.offsets.size
    and row.turbines.size == row.words.size
    and @seat_count == min(bench_size, row.turbines.size - first)
    and every seat in 0..@seat_count {
      @turbines[seat] == row.turbines[first + seat]
        and @offsets[seat] == row.offsets[first + seat]
        and @words[seat] == row.words[first + seat]
    }
}

spec fn Bench.is_padded(self, last_offset: Int) -> Bool {
  every seat in @seat_count..bench_size { @offsets[seat] == last_offset and @line_masks[seat] == 0 }
}

spec fn Bench.has_only_seats(self, seats: u64) -> Bool {
  every seat in @seat_count..bench_size { not words.has(seats, seat) }
}

spec fn Rota.is_laid_out(self) -> Bool {
  @seat_count > 0
    and @row.turbines.size == @seat_count
    and @row.offsets.size == @seat_count
    and @row.words.size == @seat_count
    and (@bench_count - 1) * bench_size < @seat_count <= @bench_count * bench_size
    and @bench_count <= @benches.size
    and @last_offset == @row.offsets[@seat_count - 1]
    and ascends(@row.offsets, @size)
    and every number in 0..@bench_count {
      @benches[number].is_part_of(@row, number) and @benches[number].is_padded(@last_offset)
    }
}

spec fn Rota.has_changes_in_seats(self, count: Int) -> Bool {
  count <= @benches.size
    and every number in 0..count { @benches[number].has_only_seats(@benches[number].changed) }
}

// Whether each seat has a tail with its turbine's name, and masks that suit that.
spec fn Bench.is_copied_from(self, known: [Track]) -> Bool {
  every seat in 0..@seat_count {
    known.get(@turbines[seat]) is some(track)
      and track.owns(@tails[seat])
      and tracks.is_first_bits(@line_masks[seat], track.tail_size)
      and track.is_in_word(@digit_masks[seat])
  }
}

spec fn Rota.is_copied_from(self, known: [Track]) -> Bool {
  @bench_count <= @benches.size
    and every number in 0..@bench_count { @benches[number].is_copied_from(known) }
}

spec fn have_same_tails(a: [Bench], b: [Bench]) -> Bool {
  a.size == b.size and every i in 0..a.size {
    a[i] == Bench { ..b[i], same: a[i].same, changed: a[i].changed }
  }
}

// Whether a seat's line has these bytes of its tail.
spec fn Bench.has_same_bytes(self, seat: Bit, round: [u8], pattern: Pattern, mask: u32) -> Bool {
  every k in 0..tail_width {
    if words.has(mask, k) {
      round.get(@offsets[seat] + pattern.size + k) == @tails[seat][k]
    }
  }
}

// Whether each seat's line has its tail, or is `unread`, and then has the bytes marked the same.
spec fn Bench.is_compared(self, round: [u8], pattern: Pattern, unread: u64) -> Bool {
  every seat in 0..@seat_count {
    @has_same_bytes(
      seat,
      round,
      pattern,
      if words.has(unread, seat) { @same[seat] } else { @line_masks[seat] },
    )
  }
}

// Whether each seat has its track's word, and that track's time is within these.
spec fn Row.is_from(self, known: [Track], earliest: Int, latest: Int) -> Bool {
  @words.size == @turbines.size and every i in 0..@turbines.size {
    known.get(@turbines[i]) is some(track)
      and not track.is_absent()
      and track.word == @words[i]
      and earliest <= track.time <= latest
  }
}

// Whether the tracks of the first `count` seats are up to date, and the rest are as they were.
spec fn are_written_back(
  before: [Track],
  known: [Track],
  turbines: [u32],
  count: Int,
  trail: Trail,
  max_gap: Int,
) -> Bool {
  known.size == before.size and every i in 0..known.size {
    if any seat in 0..min(count, turbines.size) { turbines[seat] == i } {
      known[i].is_at(trail.heard(i, max_gap))
        and not known[i].is_absent()
        and known[i].can_match()
        and before[i].can_match()
        and name_in(known[i].tail) == name_in(before[i].tail)
    } else {
      known[i] == before[i]
    }
  }
}

// Whether each turbine is the follower of the one before, and none but the last is `last`.
spec fn is_walk(turbines: [u32], known: [Track], last: u32) -> Bool {
  every i in 0..turbines.size - 1 {
    turbines[i] != last
      and turbines[i] < known.size
      and turbines[i + 1] == known[turbines[i]].follower
  }
}

// A walk that came to one turbine twice would go round for ever, and never get to `last`.
proof fn never_returns(turbines: [u32], known: [Track], last: u32, i: Int, j: Int) {
  require 0 <= i < j < turbines.size
  require is_walk(turbines, known, last), turbines[turbines.size - 1] == last
  decreases turbines.size - j
  claim turbines[i] != turbines[j]

  if j + 1 < turbines.size { never_returns(turbines, known, last, i + 1, j + 1) }
}

// These three are about the line at this offset.
spec fn time_at(pattern: Pattern, text: [u8], offset: Int) -> Int {
  opaque

  if 0 <= offset <= text.size - window { pattern.time_of(text[offset..offset + window]) } else { 0 }
}

spec fn key_at(pattern: Pattern, text: [u8], offset: Int) -> u64 {
  opaque

  if 0 <= offset <= text.size - window {
    pattern.order_key(text[offset..offset + window])
  } else {
    0
  }
}

spec fn fits_at(pattern: Pattern, text: [u8], offset: Int) -> Bool {
  opaque

  0 <= offset <= text.size - window and pattern.admits(text[offset..offset + window])
}

// What `scan` knows of the first `count` lines.
spec fn are_checked(
  pattern: Pattern,
  text: [u8],
  offsets: [Int],
  count: Int,
  key: u64,
  excess: [u8; stamps.width],
) -> Bool {
  0 <= count <= offsets.size
    and key == (if count == 0 { 0 } else { key_at(pattern, text, offsets[count - 1]) })
    and (every i in 0..count {
      key_at(pattern, text, offsets[0]) <= key_at(pattern, text, offsets[i]) <= key
    })
    and (not pattern.allows(excess) or every i in 0..count { fits_at(pattern, text, offsets[i]) })
}

proof fn lines_are_in_order(pattern: Pattern, text: [u8], a: Int, b: Int) {
  require pattern.is_orderly(), fits_at(pattern, text, a), fits_at(pattern, text, b)
  require key_at(pattern, text, a) <= key_at(pattern, text, b)
  claim time_at(pattern, text, a) <= time_at(pattern, text, b)

  stamps.keys_are_in_order(pattern, text[a..a + window], text[b..b + window])
}

spec fn times_at(pattern: Pattern, text: [u8], offsets: [Int]) -> [Int] {
  opaque

  claim result.size == offsets.size
  claim every i in 0..offsets.size { result[i] == time_at(pattern, text, offsets[i]) }

  offsets.map(offset => time_at(pattern, text, offset))
}

spec fn are_within(times: [Int], span: Span) -> Bool {
  every i in 0..times.size { span.earliest <= times[i] <= span.latest }
}

// One round: each seat's turbine, and the times of its last record and of its line. `start` is the
// trail before any round was taken.
spec data Poll {
  start: Trail,
  max_gap: Int,
  turbines: List<u32>,
  before: List<Int>,
  now: List<Int>,
}

spec fn Poll.has_no_gap(self) -> Bool {
  is_distinct(@turbines)
    and @before.size == @turbines.size
    and @now.size == @turbines.size
    and every i in 0..@turbines.size { 0 <= @now[i] - @before[i] <= @max_gap }
}

// Whether the trail has the round's first `count` lines, and the entries tell of it.
spec fn Poll.has_reached(self, count: Int, words: [u64], trail: Trail, entries: [Entry]) -> Bool {
  words.size == @turbines.size
    and @before.size == @turbines.size
    and @now.size == @turbines.size
    and trail.is_told_by(entries, @max_gap)
    and trail.used == @start.used
    and (every i in 0..@turbines.size {
      heard = trail.heard(@turbines[i], @max_gap)
      heard.word == words[i] and heard.time == if i < count { @now[i] } else { @before[i] }
    })
    and every other: u32 {
      @turbines.has(other) or trail.heard(other, @max_gap) == @start.heard(other, @max_gap)
    }
}

// Adds the lines of these seats to the trail.
spec fn Poll.noting(self, trail: Trail, words: [u64], from: Int, to: Int) -> Trail {
  require 0 <= from <= to <= @turbines.size, to <= @now.size, to <= words.size
  decreases to
  claim result.records.size == trail.records.size + to - from

  if from == to { return trail }
  @noting(trail, words, from, to - 1)
    .noting(@turbines[to - 1], @now[to - 1], words[to - 1], is_made_break: false)
}

proof fn may_pass_over(
  poll: Poll,
  words: [u64],
  trail: Trail,
  entries: [Entry],
  from: Int,
  to: Int,
) {
  require 0 <= from <= to <= poll.turbines.size
  require poll.has_no_gap(), poll.has_reached(from, words, trail, entries)
  decreases to
  claim poll.has_reached(to, words, poll.noting(trail, words, from, to), entries)

  if from < to { may_pass_over(poll, words, trail, entries, from, to - 1) }
}

proof fn may_change(
  poll: Poll,
  words: [u64],
  trail: Trail,
  entries: [Entry],
  at: Int,
  entry: Entry,
) {
  require 0 <= at < poll.turbines.size
  require poll.has_no_gap(), poll.has_reached(at, words, trail, entries)
  require entry.turbine == poll.turbines[at], entry.time == poll.now[at], not entry.is_break()
  claim poll.has_reached(
    at + 1,
    words.with_item_at(at, entry.word),
    trail.noting(entry.turbine, entry.time, entry.word, is_made_break: false),
    entries + [entry],
  )
}
