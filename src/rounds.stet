// Checks a whole round of polls at once, while a log keeps going through its turbines in one order.
//
// Each line of such a round is where it was in the last, so none has to be searched for. And if the
// times never go back, and two rounds together take no longer than a gap, then no turbine can have
// a gap. So a time is only worked out for a line whose word is new. Fractions are only compared in
// a second that two rounds share.
part proofs/rounds

import masks
import ./entry { Entry }
import ./records { name_in }
import ./scanner
import ./seconds { Instant }
import ./stamps { Pattern }
import ./stories { Trail }
import ./tracks { Track, tail_width, window }
import ./words { Bit }

// With fewer turbines than this, a round costs more than its lines do one by one.
const min_seats = 8

const bench_size = 64
const stride = 4

// Up to 64 turbines, in the order that they're polled.
type Bench {
  seat_count: Int where 0 <= it <= bench_size = 0,
  turbines: [u32; bench_size] = [0; bench_size],
  // Where each one's line is in the round. The last is repeated, to fill a stride.
  offsets: [u32; bench_size] = [0; bench_size],
  // What their tracks have. A seat that's empty has no line mask.
  tails: [[u8; tail_width]; bench_size] = [[0; tail_width]; bench_size],
  line_masks: [u32; bench_size] = [0; bench_size],
  words: [u64; bench_size] = [0; bench_size],
  // The bytes of each tail that are a word's 16 hexadecimal digits, if it's written that way.
  digit_masks: [u32; bench_size] = [0; bench_size],
  // The bytes of each tail that are the same in this round, and the seats where some aren't.
  same: [u32; bench_size] = [0; bench_size],
  changed: u64 = 0,
}

// The layout of a round. It's only kept between calls for its memory and its size.
pub type Rota {
  benches: List<Bench> = [],
  bench_count: Size = 0,
  seat_count: Size = 0,
  pub readonly size: Size = 0,
  last_offset: Size = 0,
  row: ProofOnly<Row> = proof_only(Row {}),
}

pub fn Rota.new() -> Rota { Rota {} }

// The earliest and the latest second of a round's records.
data Span { earliest: Int, latest: Int }

// Whether no turbine can have a step back or a gap between the two rounds.
inline fn Span.follows(self, previous: Span, max_gap: Size) -> Bool {
  claim every now in @earliest..=@latest {
    every before in previous.earliest..=previous.latest {
      if result { 0 <= now - before <= max_gap }
    }
  }

  @earliest >= previous.latest and @latest - previous.earliest <= max_gap
}

// Whether it begins in the second where the previous round ended. Only then can a turbine have two
// records in one second, whose fractions have to be compared.
inline fn Span.shares_second_with(self, previous: Span) -> Bool { @earliest == previous.latest }

// The lines that were taken, their bytes, and the turbine of the last.
pub data Taken { line_count: Size, size: Size, last: u32 }

// Takes the text's first lines, for as long as they go round the turbines that follow `last`, with
// no gap. It keeps their tracks up to date, and adds an entry for each line whose word is new.
pub simd fn Rota.take_rounds(
  edit self,
  text: [u8],
  time_pattern: Pattern,
  edit known: [Track],
  last: u32,
  max_gap: Size,
  edit entries: List<Entry>,
  edit trail: ProofOnly<Trail>,
) -> Taken {
  proved require time_pattern.is_orderly()
  proved require trail.is_told_by(entries, max_gap), tracks.are_up_to_date(known, trail, max_gap)
  claim trail.is_told_by(entries, max_gap)
  claim tracks.are_up_to_date(known, trail, max_gap)
  claim trail.used == old trail.used
  claim trail.records.size == old trail.records.size + result.line_count
  claim every i in 0..known.size { known[i].is_absent() == (old known)[i].is_absent() }
  claim every names: List<List<u8>> {
    if tracks.have_names(old known, names) { tracks.have_names(known, names) }
  }

  // A copy can stay in registers.
  pattern = copy time_pattern
  var taken = Taken { line_count: 0, size: 0, last }
  var previous = @lay_out(known, last, pattern.size, text.size - window) else return taken

  // For the proof, `reached` is how many lines were taken of a round that wasn't finished.
  spec (turbines, offsets) = (@row.turbines, @row.offsets)
  spec times = turbines.map(turbine => known.get(turbine)?.time else 0)
  spec var poll = Poll { start: trail, max_gap, turbines, before: times, now: times }
  spec var round_count = 0
  spec var reached = 0
  var at = 0, stop = 0
  while at + @size + window <= text.size {
    invariant @is_laid_out() and @row.turbines == turbines and @row.offsets == offsets
    invariant @is_copied_from(known)
    invariant poll.start == old trail and poll.max_gap == max_gap and poll.turbines == turbines

    // The trail has every line of the earlier rounds, and none of this one.
    invariant poll.has_reached(0, @row.words, trail, entries)
    invariant are_within(poll.before, previous)
    invariant stop == 0 and reached == 0 and round_count >= 0 and at == round_count * @size
    invariant trail.records.size == old trail.records.size + round_count * @seat_count

    round = text[at..at + @size + window]
    span = @scan(round, pattern) else break
    if not span.follows(previous, max_gap) { break }
    if pattern.has_fraction()
        and span.shares_second_with(previous)
        and not @keeps_order_in_second(text, at, span.earliest, pattern, known) {
      break
    }

    spec poll = Poll { ..poll, now: times_at(pattern, round, offsets) }
    prove every i in 0..turbines.size { poll.now[i] == time_at(pattern, text, at + offsets[i]) }

    spec noted = trail.records.size
    if @read_changes(round, pattern, known, edit entries, edit trail, proof_only(poll))
        is some(offset) {
      spec reached = trail.records.size - noted
      stop = offset
      break
    }

    spec poll = Poll { ..poll, before: poll.now }
    spec round_count += 1
    previous = span
    at += @size
  }

  prove @is_laid_out() and @row.turbines == turbines and @row.offsets == offsets
  prove @is_copied_from(known)
  prove trail.is_told_by(entries, max_gap) and trail.used == old trail.used
  prove every i in 0..turbines.size { (offsets[i] < stop) == (i < reached) }
  prove every i in 0..turbines.size {
    heard = trail.heard(turbines[i], max_gap)
    heard.word == @row.words[i]
      and heard.time
        == if offsets[i] < stop {
          time_at(pattern, text, at + offsets[i])
        } else if at > 0 {
          time_at(pattern, text, at - @size + offsets[i])
        } else {
          known[turbines[i]].time
        }
  }

  // Brings each track up to the last of its turbine's lines that was taken.
  taken.line_count = at / @size * @seat_count
  taken.size = at + stop
  for number, bench in @benches[..@bench_count] {
    spec first = min(number * bench_size, turbines.size)

    invariant are_written_back(old known, known, turbines, first, trail, max_gap)
    invariant taken.line_count == at / @size * @seat_count + min(first, reached)

    for seat in 0..bench.seat_count {
      invariant are_written_back(
        old known,
        known,
        turbines,
        number * bench_size + seat,
        trail,
        max_gap,
      )
      invariant taken.line_count
        == at / @size * @seat_count + min(number * bench_size + seat, reached)

      (turbine, offset) = (bench.turbines[seat], Int(bench.offsets[seat]))

      // These steps keep the search short.
      spec place = number * bench_size + seat
      prove turbines[place] == turbine and offsets[place] == offset
      prove @row.words[place] == bench.words[seat]

      known[turbine].set_word(bench.words[seat], bench.tails[seat])
      if offset < stop {
        taken.line_count += 1
        taken.last = turbine
      }

      next_round = if offset < stop { at + @size } else { at }
      latest = @instant_before(text, next_round, offset, pattern, known[turbine])
      (known[turbine].time, known[turbine].fraction) = (latest.second, latest.fraction)
    }
  }

  taken
}

inline fn read_time(pattern: Pattern, text: [u8], offset: Int) -> Int {
  claim result == time_at(pattern, text, offset) and -(1 << 40) < result < 1 << 40

  pattern.time_of(text[offset..offset + window])
}

// Returns the time of a turbine's record before its line in the round at `at`. That's at the same
// offset in the round before, or else in its track, if this is the text's first round.
inline fn Rota.instant_before(
  self,
  text: [u8],
  at: Int,
  offset: Int,
  pattern: Pattern,
  track: Track,
) -> Instant {
  if at == 0 { return track.instant() }
  start = at - @size + offset
  Instant {
    second: read_time(pattern, text, start),
    fraction: pattern.fraction_of(text[start..start + window]),
  }
}

// Seats the turbines that follow `last`, until it's reached again, and returns the span of their
// last records. Returns none if they make no round that fits the room.
inline fn Rota.lay_out(edit self, known: [Track], last: u32, time_size: Size, room: Int) -> Span? {
  proved require time_size > 0
  claim if result is not none { @is_laid_out() }
  claim if result is not none { @is_copied_from(known) }
  claim if result is not none { is_distinct(@row.turbines) }
  claim if result is some(span) { @row.is_from(known, span.earliest, span.latest) }

  spec var row = Row {}
  var turbine = last, count = 0, size = 0, offset = 0
  var earliest = Int.max_value(), latest = Int.min_value()
  while count == 0 or turbine != last {
    invariant row.turbines.size == count and row.offsets.size == count and row.words.size == count
    invariant count == 0
      or (row.turbines[count - 1] == turbine and row.offsets[count - 1] == offset)
    invariant size >= 0 and ascends(row.offsets, size)
    invariant is_walk(row.turbines, known, last) and row.is_from(known, earliest, latest)
    invariant count <= @benches.size * bench_size
    invariant every number in 0..@benches.size {
      number * bench_size >= count
        or (@benches[number].is_part_of(row, number) and @benches[number].is_copied_from(known))
    }

    turbine = known[turbine].follower
    track = known[turbine]
    offset = size
    size += time_size + track.tail_size
    if count == known.size or size > room or track.is_absent() or not track.can_match() {
      return none
    }

    seat = count % bench_size
    if count / bench_size == @benches.size { @benches.push(Bench {}) }
    edit bench = @benches[count / bench_size]
    bench.seat_count = seat + 1
    bench.turbines[seat] = turbine
    bench.offsets[seat] = u32.of(offset) else return none
    bench.tails[seat] = track.tail
    bench.line_masks[seat] = u32(track.line_mask)
    bench.words[seat] = track.word
    bench.digit_masks[seat] = track.digit_mask()
    (earliest, latest) = (min(earliest, track.time), max(latest, track.time))
    spec row = Row {
      turbines: row.turbines + [turbine],
      offsets: row.offsets + [offset],
      words: row.words + [track.word],
    }

    count += 1
  }

  if count < min_seats { return none }

  // No turbine has two seats.
  prove every j in 0..count {
    every i in 0..j { row.turbines[i] != row.turbines[j] }
  } by {
    // Otherwise the walk would never have come back to `last`.
    never_returns(row.turbines, known, last, i, j)
  }

  @row = proof_only(row)
  (@seat_count, @bench_count) = (count, count.ceil_div(bench_size))
  (@size, @last_offset) = (size, offset)
  edit bench = @benches[@bench_count - 1]
  bench.offsets[bench.seat_count..].fill(u32(offset))
  bench.line_masks[bench.seat_count..].fill(0)
  Span { earliest, latest }
}

// Marks the seats whose tails are new, and returns the round's span. Returns none unless each
// seat's line has a time that fits, and those are in order.
inline fn Rota.scan(edit self, round: [u8], pattern: Pattern) -> Span? {
  proved require @is_laid_out(), pattern.is_orderly(), round.size == @size + window
  claim @is_laid_out()
  claim if result is some(span) { are_within(times_at(pattern, round, @row.offsets), span) }
  claim if result is not none { @has_changes_in_seats(@bench_count) }
  claim if result is not none {
    every number in 0..@bench_count {
      @benches[number].is_compared(round, pattern, @benches[number].changed)
    }
  }

  claim have_same_tails(@benches, old @benches)

  spec offsets = @row.offsets
  var excess = [u8(0); stamps.width], key = u64(0)
  for number, edit bench in @benches[..@bench_count] {
    // The earlier benches' lines have all been compared with their tails.
    invariant every done in 0..number {
      @benches[done].is_compared(round, pattern, @benches[done].changed)
    }

    for seat in 0..bench_size {
      invariant every done in 0..seat {
        bench.has_same_bytes(done, round, pattern, bench.same[done])
      }

      invariant are_checked(
        pattern,
        round,
        offsets,
        min(number * bench_size + seat, offsets.size),
        key,
        excess,
      )

      if seat % stride == 0 and seat >= bench.seat_count { break }
      offset = Int(bench.offsets[seat])
      line = round[offset..offset + window]
      pattern.gather(line, edit excess)
      next_key = pattern.order_key(line)
      if next_key < key { return none }
      key = next_key
      bench.same[seat] = masks.bitmask_x32(k => line[pattern.size + k] == bench.tails[seat][k])
    }

    bench.changed = masks.bitmask_x64(seat => ~bench.same[seat] & bench.line_masks[seat] != 0)
  }

  if not pattern.all_fit(excess) { return none }
  (first, final) = (read_time(pattern, round, 0), read_time(pattern, round, @last_offset))
  prove every i in 0..offsets.size { first <= time_at(pattern, round, offsets[i]) <= final } by {
    lines_are_in_order(pattern, round, offsets[0], offsets[i])
  }

  Span { earliest: first, latest: final }
}

// For a round at `at` that begins in `second`. Returns whether no line's fraction goes back from
// its turbine's last in that second.
inline fn Rota.keeps_order_in_second(
  self,
  text: [u8],
  at: Int,
  second: Int,
  pattern: Pattern,
  known: [Track],
) -> Bool {
  first_key = pattern.order_key(text[at..at + window])
  for bench in @benches[..@bench_count] {
    for seat in 0..bench.seat_count {
      (turbine, offset) = (bench.turbines[seat], Int(bench.offsets[seat]))
      line = text[at + offset..at + offset + window]

      // The lines are in order, so the rest are from later seconds too.
      if pattern.order_key(line) != first_key { return true }
      before = @instant_before(text, at, offset, pattern, known[turbine])
      if pattern.fraction_of(line) < before.fraction and before.second == second { return false }
    }
  }

  true
}

// Returns the offset of the first line that differs in more than a word of the same size, if any.
inline fn Rota.read_changes(
  edit self,
  round: [u8],
  pattern: Pattern,
  known: [Track],
  edit entries: List<Entry>,
  edit trail: ProofOnly<Trail>,
  poll: ProofOnly<Poll>,
) -> Size? {
  proved require @is_laid_out(), @has_changes_in_seats(@bench_count)
  proved require @is_copied_from(known)
  proved require every number in 0..@bench_count {
    @benches[number].is_compared(round, pattern, @benches[number].changed)
  }

  proved require poll.turbines == @row.turbines, poll.now == times_at(pattern, round, @row.offsets)
  proved require poll.has_no_gap(), poll.has_reached(0, @row.words, trail, entries)
  claim @is_laid_out() and @row.turbines == old @row.turbines and @row.offsets == old @row.offsets
  claim poll.has_reached(trail.records.size - old trail.records.size, @row.words, trail, entries)
  claim match result {
    some(offset) => @row.offsets.get(trail.records.size - old trail.records.size) == Int(offset)
    none => trail.records.size - old trail.records.size == @seat_count
  }

  // Each line that's taken has its turbine's name, and the very bytes that its word was read from.
  claim @is_copied_from(known)
  claim every number in 0..@bench_count {
    bench = @benches[number]
    every seat in 0..bench.seat_count {
      number * bench_size + seat >= trail.records.size - old trail.records.size
        or bench.has_same_bytes(seat, round, pattern, bench.line_masks[seat])
    }
  }

  // How many of the round's lines are in the trail.
  spec var reached = 0
  for number, edit bench in @benches[..@bench_count] {
    invariant @is_laid_out() and @has_changes_in_seats(@bench_count) and @is_copied_from(known)
    invariant every other in 0..@bench_count {
      @benches[other].is_compared(
        round,
        pattern,
        if other < number { 0 } else { @benches[other].changed },
      )
    }

    invariant @row.turbines == old @row.turbines and @row.offsets == old @row.offsets
    invariant 0 <= reached <= min(number * bench_size, @seat_count)
      and trail.records.size == old trail.records.size + reached
    invariant poll.has_reached(reached, @row.words, trail, entries)

    spec first = number * bench_size
    spec earlier = @row.words
    var changed = bench.changed
    while changed != 0 {
      invariant bench.is_part_of(@row, number) and bench.has_only_seats(changed)
      invariant bench.is_copied_from(known) and bench.is_compared(round, pattern, changed)
      invariant @row.turbines == old @row.turbines and @row.offsets == old @row.offsets
      invariant every i in 0..earlier.size {
        first <= i < first + bench_size or @row.words[i] == earlier[i]
      }

      invariant 0 <= reached <= min(first + bench_size, @seat_count)
        and trail.records.size == old trail.records.size + reached
      invariant every later in 0..bench_size {
        if words.has(changed, later) { reached <= first + later }
      }

      invariant poll.has_reached(reached, @row.words, trail, entries)

      seat = words.lowest(changed)
      changed = words.without_lowest(changed)
      proof may_pass_over(poll, @row.words, trail, entries, reached, first + seat)
      trail = proof_only(poll.noting(trail, @row.words, reached, first + seat))

      (turbine, offset) = (bench.turbines[seat], Int(bench.offsets[seat]))
      line = round[offset..offset + window]
      tail = line[pattern.size..pattern.size + tail_width]
      word = bench.read_digits(seat, tail)
        else known[turbine].other_word(line, pattern.size)
        else return offset

      prove known[turbine].owns(tail)
      bench.words[seat] = word
      bench.tails[seat].copy_from(tail)
      entry = Entry(read_time(pattern, round, offset), word, turbine, :new_word)
      proof may_change(poll, @row.words, trail, entries, first + seat, entry)
      entries.push(entry)
      trail = proof_only(trail.noting(turbine, entry.time, word, is_made_break: false))
      @row = proof_only(Row { ..@row, words: @row.words.with_item_at(first + seat, word) })
      spec reached = first + seat + 1
    }
  }

  proof may_pass_over(poll, @row.words, trail, entries, reached, @seat_count)
  trail = proof_only(poll.noting(trail, @row.words, reached, @seat_count))
  none
}

// Reads the word of a tail that differs only in its 16 digits.
inline fn Bench.read_digits(self, seat: Bit, tail: [u8]) -> u64? {
  require tail.size == tail_width
  claim every k in 0..tail_width {
    if result is not none and words.has(@line_masks[seat], k) {
      words.has(@same[seat], k) or words.has(@digit_masks[seat], k)
    }
  }

  digits = @digit_masks[seat]
  if ~@same[seat] & @line_masks[seat] & ~digits != 0 { return none }
  at = digits.trailing_zeros()
  scanner.parse_hex(tail[at..at + 16], 16)
}
