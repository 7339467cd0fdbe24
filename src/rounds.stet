// Checks a whole round of polls at once, while a log keeps going through its turbines in one order.
//
// Each line of such a round is where it was in the last, so none has to be searched for. And if the
// times never go back, and two rounds together take no longer than a gap, then no turbine can have
// a gap. So a time is only worked out for a line whose word is new.
import masks
import ./scanner
import ./stamps { Pattern }
import ./tracks { Track, tail_width, window }
import ./words { Bit }

// With fewer turbines than this, a round costs more than its lines do one by one.
const min_seats = 8

const bench_size = 64
const stride = 4

// Up to 64 turbines, in the order that they're polled.
type Bench {
  seat_count: Int where 0 <= it <= bench_size = 0,
  turbines: [u32; bench_size] = [0; bench_size],
  // Where each one's line is in the round. The last is repeated, to fill a stride.
  offsets: [u32; bench_size] = [0; bench_size],
  // What their tracks have. A seat that's empty has no line mask.
  tails: [[u8; tail_width]; bench_size] = [[0; tail_width]; bench_size],
  line_masks: [u32; bench_size] = [0; bench_size],
  words: [u64; bench_size] = [0; bench_size],
  // The bytes of each tail that are a word's 16 hexadecimal digits, if it's written that way.
  digit_masks: [u32; bench_size] = [0; bench_size],
  // The bytes of each tail that are the same in this round, and the seats where some aren't.
  same: [u32; bench_size] = [0; bench_size],
  changed: u64 = 0,
}

// The layout of a round. It's only kept between calls for its memory and its size.
pub type Rota {
  benches: List<Bench> = [],
  bench_count: Size = 0,
  seat_count: Size = 0,
  pub readonly size: Size = 0,
  last_offset: Size = 0,
  // The earliest and the latest of the turbines' last records.
  earliest: Int = 0,
  latest: Int = 0,
}

pub fn Rota.new() -> Rota { Rota {} }

// The lines that were taken, their bytes, and the turbine of the last.
pub data Taken { line_count: Size, size: Size, last: u32 }

// Takes the text's first lines, for as long as they go round the turbines that follow `last`, with
// no gap. It keeps their tracks up to date, and calls `tell` with each one whose word is new.
pub simd fn Rota.take_rounds(
  edit self,
  text: [u8],
  time_pattern: Pattern,
  edit known: [Track],
  last: u32,
  max_gap: Size,
  tell: fn(u32, Int, u64),
) -> Taken {
  // A copy can stay in registers.
  pattern = copy time_pattern
  var taken = Taken { line_count: 0, size: 0, last }
  if not @lay_out(known, last, pattern.size, text.size - window) { return taken }

  var at = 0, stop = 0
  while at + @size + window <= text.size {
    round = text[at..at + @size + window]
    if not @check(round, pattern, max_gap) { break }
    if @read_changes(round, pattern, known, tell) is some(offset) {
      stop = offset
      break
    }

    at += @size
  }

  // Each turbine's last line is in the round that was begun, or else in the one before.
  taken.line_count = at / @size * @seat_count
  taken.size = at + stop
  for bench in @benches[..@bench_count] {
    for seat in 0..bench.seat_count {
      (turbine, offset) = (bench.turbines[seat], Int(bench.offsets[seat]))
      known[turbine].set_word(bench.words[seat], bench.tails[seat])
      if offset < stop {
        taken.line_count += 1
        taken.last = turbine
        known[turbine].time = pattern.time_of(text[at + offset..])
      } else if at > 0 {
        known[turbine].time = pattern.time_of(text[at - @size + offset..])
      }
    }
  }

  taken
}

// Seats the turbines that follow `last`, until it's reached again. Returns false if they make no
// round that fits the room.
inline fn Rota.lay_out(edit self, known: [Track], last: u32, time_size: Size, room: Int) -> Bool {
  var turbine = last, count = 0, size = 0, offset = 0
  var earliest = Int.max_value(), latest = Int.min_value()
  while count == 0 or turbine != last {
    turbine = known[turbine].follower
    track = known[turbine]
    offset = size
    size += time_size + track.tail_size
    if count == known.size or size > room or track.is_absent() or not track.can_match() {
      return false
    }

    seat = count % bench_size
    if count / bench_size == @benches.size { @benches.push(Bench {}) }
    edit bench = @benches[count / bench_size]
    bench.seat_count = seat + 1
    bench.turbines[seat] = turbine
    bench.offsets[seat] = u32.of(offset) else return false
    bench.tails[seat] = track.tail
    bench.line_masks[seat] = u32(track.line_mask)
    bench.words[seat] = track.word
    bench.digit_masks[seat] = track.digit_mask()
    (earliest, latest) = (min(earliest, track.time), max(latest, track.time))
    count += 1
  }

  if count < min_seats { return false }
  (@seat_count, @bench_count) = (count, count.ceil_div(bench_size))
  (@size, @last_offset, @earliest, @latest) = (size, offset, earliest, latest)
  edit bench = @benches[@bench_count - 1]
  bench.offsets[bench.seat_count..].fill(u32(offset))
  bench.line_masks[bench.seat_count..].fill(0)
  true
}

// Returns whether each seat's line has a time that fits, in order, with no room for a gap. It also
// finds the tails that are new.
inline fn Rota.check(edit self, round: [u8], pattern: Pattern, max_gap: Size) -> Bool {
  var excess = [u8(0); stamps.width], key = u64(0)
  for edit bench in @benches[..@bench_count] {
    for seat in 0..bench_size {
      if seat % stride == 0 and seat >= bench.seat_count { break }
      offset = Int(bench.offsets[seat])
      line = round[offset..offset + window]
      pattern.gather(line, edit excess)
      next_key = pattern.order_key(line)
      if next_key < key { return false }
      key = next_key
      bench.same[seat] = masks.bitmask_x32(k => line[pattern.size + k] == bench.tails[seat][k])
    }

    bench.changed = masks.bitmask_x64(seat => ~bench.same[seat] & bench.line_masks[seat] != 0)
  }

  if not pattern.all_fit(excess) { return false }
  (first, final) = (pattern.time_of(round), pattern.time_of(round[@last_offset..]))
  if first < @latest or final - @earliest > max_gap { return false }
  (@earliest, @latest) = (first, final)
  true
}

// Returns the offset of the first line that differs in more than a word of the same size, if any.
inline fn Rota.read_changes(
  edit self,
  round: [u8],
  pattern: Pattern,
  known: [Track],
  tell: fn(u32, Int, u64),
) -> Size? {
  for edit bench in @benches[..@bench_count] {
    var changed = bench.changed
    while changed != 0 {
      seat = words.lowest(changed)
      changed = words.without_lowest(changed)
      (turbine, offset) = (bench.turbines[seat], Int(bench.offsets[seat]))
      line = round[offset..offset + window]
      tail = line[pattern.size..pattern.size + tail_width]
      word = bench.read_digits(seat, tail)
        else known[turbine].other_word(line, pattern.size)
        else return offset

      bench.words[seat] = word
      bench.tails[seat].copy_from(tail)
      tell(turbine, pattern.time_of(line), word)
    }
  }

  none
}

// Reads the word of a tail that differs only in its 16 digits.
inline fn Bench.read_digits(self, seat: Bit, tail: [u8]) -> u64? {
  require tail.size == tail_width

  digits = @digit_masks[seat]
  if ~@same[seat] & @line_masks[seat] & ~digits != 0 { return none }
  at = digits.trailing_zeros()
  scanner.parse_hex(tail[at..at + 16], 16)
}
