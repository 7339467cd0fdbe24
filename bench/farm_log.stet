// Prints a made-up log to time the program on. With no options, it's a year of 50 turbines that are
// polled every 30 seconds. Its bits are declared in bits.txt.
import cli
import io
import random
import time

type Count = Int where 1 <= it <= 1_000_000

// Prints a wind farm's log.
data Options {
  days: Count = 365,
  turbines: Count = 50,
  one_in: Count = 10,  // a status changes in one of N records
  jitter: Bool,        // polls come up to 2 s late, so the turbines' order keeps changing
  ragged: Bool,        // names and words have no leading zeros
  unix: Bool,          // times are Unix seconds, and words are decimal
  fractions: Bool,     // times have milliseconds
}

Options is cli.Cli {
  days as "--days N", turbines as "--turbines N", one_in as "--one-in N"
}

const new_year = 1_735_689_600
const poll = 30
const polls_a_day = 86_400 / poll
const cascade = [43, 44, 45, 46, 63]

type Simulated { name: Text, statuses: u64 = 1, faults: u64 = 0, silent_polls: Int = 0 }

data Line { time: Int, turbine: Int, word: u64 }

fn only(bit: Int) -> u64 { u64(1) << bit }

// A stoppage sets off its cascade, and then its faults clear from the first cause onward.
fn Simulated.step(edit self, edit rng: random.Rng, one_in: Count) {
  if rng.below(one_in) == 0 { @statuses ^= only(rng.below(9)) }
  if @faults == 0 {
    if rng.below(polls_a_day / 2) != 0 { return }
    @faults = only(16 + rng.below(12))
    for bit in cascade { @faults |= only(bit) }
  } else if rng.below(8) == 0 {
    @faults &= @faults - 1
  }
}

// Adds one turbine's records for the poll at this time. A bit that chatters sends extra ones.
fn Simulated.poll(edit self, edit rng: random.Rng, turbine: Int, at: Int, edit lines: List<Line>) {
  if @silent_polls > 0 {
    @silent_polls -= 1
    return
  }

  if rng.below(10 * polls_a_day) == 0 { @silent_polls = 10 + rng.below(400) }
  word = @statuses | @faults
  lines.push(Line { time: at, turbine, word })
  if rng.below(polls_a_day) != 0 { return }
  chattering = only(9 + rng.below(3))
  for edge in 1..=8 {
    lines.push(Line { time: at + edge, turbine, word: word | (chattering * u64(edge % 2)) })
  }
}

fn main() -> u8 {
  options = cli.read<Options>("farm_log") catch e { return cli.report(e) }
  var rng = random.new(1), lines = List<Line>()
  var farm = List.filled_by(options.turbines, number => Simulated {
    name: "WTG{(number + 1).zero_pad(if options.ragged { 1 } else { 2 })}",
  })

  io.with_stdout(print => {
    for round in 0..options.days * polls_a_day {
      for number, edit turbine in farm {
        lateness = number * 7 % 19 + if options.jitter { rng.below(3) } else { 0 }
        turbine.step(edit rng, options.one_in)
        turbine.poll(edit rng, number, new_year + round * poll + lateness, edit lines)
      }

      lines.sort_by_int(line => line.time)
      for line in lines {
        name = farm[line.turbine].name
        if options.unix {
          print("{line.time},{name},{line.word}\n")
        } else {
          digits = line.word.hex(if options.ragged { 1 } else { 16 })
          millis = 1000 * line.time + line.turbine * 37 % 1000
          stamp = time.Timestamp.of(Moment.from_ms(millis))
          print("{stamp.format_fixed(if options.fractions { 3 } else { 0 })},{name},0x{digits}\n")
        }
      }

      lines.clear()
    }
  })

  0
}
