// Logs whose times have fractions, and the first line of each that's out of order. It's worked out
// from the digits as text, with none of the program's code.
import random
import time

// A leap second came just before this one.
const new_year = 1_483_228_800
const billion = 1_000_000_000

// `digits` is empty if there's no fraction.
data Poll { turbine: Int, second: Int, digits: Text, is_leap: Bool, word: Int }

pub type Polls { all: List<Poll>, is_zoned: Bool }

// Polls some turbines in turn, perhaps many times a second, and now and then does something odd.
pub fn random_polls(seed: u64) -> Polls {
  var rng = random.new(Int.wrap(seed)), all = List<Poll>()
  step = [1, 1000, 30_000_000, 350_000_000, billion, 30 * billion][rng.below(6)]
  var delays = List.filled_by([1, 3, 9, 9, 14, 70][rng.below(6)], _ => rng.below(step))
  if rng.below(3) > 0 { delays.sort() }
  digit_count = [1, 3, 3, 6, 8, 9, 9, 10, 12][rng.below(9)]
  calm = [30, 300, 3000][rng.below(3)]
  start = (new_year + [0, 4000, 4000][rng.below(3)]) * billion - rng.below(10 * step)
  var words = List.filled(delays.size, 0)
  for round in 0..1 + rng.below(20) {
    for turbine, delay in delays {
      if rng.below(10) == 0 { words[turbine] = rng.below(8) }
      var nanos = start + round * step + delay, count = digit_count
      if rng.below(calm) == 0 {
        match rng.below(4) {
          0 => count = 0
          1 => count = 1 + rng.below(12)
          else => nanos -= step + 10.pow(rng.below(9))
        }
      }

      all.push(Poll {
        turbine,
        second: nanos / billion,
        digits: "{(nanos % billion).zero_pad(9)}{rng.below(1000).zero_pad(3)}"[..count],
        is_leap: nanos / billion == new_year and rng.below(3) == 0,
        word: words[turbine],
      })
    }
  }

  Polls { all, is_zoned: rng.below(4) == 0 }
}

pub fn Polls.lines(self) -> List<Text> { @all.map(poll => @line(poll)) }

pub fn Polls.lines_without_fractions(self) -> List<Text> {
  @all.map(poll => @line(Poll { ..poll, digits: "" }))
}

fn Polls.line(self, poll: Poll) -> Text {
  local = poll.second + (if @is_zoned { 3600 } else { 0 }) - Int(poll.is_leap)
  whole = time.Timestamp.of(Moment.from_seconds(local)).format_fixed(0)
  clock = whole[..17] + if poll.is_leap { "60" } else { whole[17..19] }
  fraction = if poll.digits == "" { "" } else { ".{poll.digits}" }
  "{clock}{fraction}{if @is_zoned { "+01:00" } else { "Z" }},T{poll.turbine},0x{poll.word}\n"
}

// Counts from 1.
pub fn Polls.first_line_out_of_order(self) -> Int? {
  for at, poll in @all {
    previous = @all[..at].last_where(other => other.turbine == poll.turbine) else continue
    if poll.is_before(previous) { return at + 1 }
  }

  none
}

fn Poll.is_before(self, other: Poll) -> Bool {
  if @second != other.second { return @second < other.second }
  if @is_leap or other.is_leap or @digits == "" or other.digits == "" { return false }
  @digits.pad_end(9, '0')[..9] < other.digits.pad_end(9, '0')[..9]
}
