// The plain way to read a log, which the fast ways are compared with, and logs to try them on.
//
// It parses every line with records.parse, and hands the fleet every record.
import random
import ./bits_file
import ./chatter { Threshold }
import ./digest { Digest }
import ./entry { Entry }
import ./fleet { BadLine, Fleet }
import ./months
import ./records
import ./report
import ./seconds

pub const bits = "0 grid 1 brake\n1 brake 2\n2 yawing -\n63 ice 3\n"

// Returns all that the program would tell of these digests: the events, and then the report or the
// line that's refused.
pub fn outcome(digests: [Digest], max_gap: Size) -> Text {
  legend = Frozen.of(bits_file.parse(bits) catch _ { panic("the bits are valid") })
  var farm =
    Fleet(legend, max_gap, settle: 60, Threshold { rises: 3, window: 200 }, is_monthly: true)
  var told = ""
  for each in digests {
    farm.add(each, (name, event) => told.add("{name} {event}\n")) catch BadLine(bad) {
      return "{told}{bad}"
    }
  }

  findings =
    farm.finish(until: none, (name, event) => told.add("{name} {event}\n")) else return "no records"
  told.add(report.summary(findings))
  if months.count(findings.start, findings.end) > months.max_count { return told }
  told + report.by_month(findings, excuses: 1)
}

// Returns a digest for each line, which leaves nothing out.
pub fn digests(log: [u8]) -> List<Digest> {
  lines = log.lines()
  List.filled_by(lines.size, source => {
    parsed = records.parse(lines[source]) catch problem {
      return Digest { source, line_count: 1, problem }
    }

    record = parsed else return Digest { source, line_count: 1 }
    Digest {
      source,
      entries: [Entry(record.time, record.word, turbine: 0, :break_at(1))],
      fractions: [record.fraction],
      names: [copy record.turbine],
      line_count: 1,
    }
  })
}

pub data Sample { log: List<u8>, max_gap: Size }

data Style { time: Int, word: Int, separator: Text, ending: Text }

fn Style.line(self, time: Int, name: Str, word: u64) -> Text {
  stamp = seconds.format(time)
  time_text = match @time {
    0 => "{time}"
    1 => stamp.replace("Z", ".{(time * 7 % 1000).zero_pad(3)}-02:30")
    else => stamp
  }

  word_text = match @word {
    0 => "{word}"
    1 => "0x{word.hex(1).upper_ascii()}"
    2 => "0b{word.to_radix(2)}"
    else => "0x{word.hex(16)}"
  }

  [time_text, name, word_text].join(@separator) + @ending
}

fn random_style(edit rng: random.Rng) -> Style {
  Style {
    time: rng.below(5),
    word: rng.below(8),
    separator: if rng.below(8) == 0 { ", " } else { "," },
    ending: if rng.below(5) == 0 { "\r\n" } else { "\n" },
  }
}

// Polls some turbines in turn, and now and then does something odd. A third of the logs are then
// damaged in one place.
pub fn random_sample(seed: u64) -> Sample {
  var rng = random.new(Int.wrap(seed)), style = random_style(edit rng), log = List<u8>()
  prefix = ["T", "T", "WTG", "Turbine-", "Whitelee-extension-"][rng.below(5)]
  var words = List.filled([1, 3, 9, 14, 70][rng.below(5)], u64(0))
  poll = [1, 30, 30, 600][rng.below(4)]
  max_gap = [poll, poll + 1, 2 * poll, 30 * poll, 30 * poll][rng.below(5)]
  spread = rng.below(poll + 1)
  calm = [20, 200, 2000][rng.below(3)]
  var start = [1_709_287_200, 1_735_689_600, 10_000_000_000][rng.below(3)] - rng.below(20 * poll)
  var silent: Int? = none
  for _ in 0..rng.below(700 / words.size + 2) {
    start += poll
    for number, edit word in words {
      if rng.below(10) == 0 { word ^= u64(1) << [0, 1, 2, 2, 2, 5, 63][rng.below(7)] }
      time = start + number * spread / words.size
      if silent != number { log.extend(style.line(time, "{prefix}{number}", word)) }
      if rng.below(calm) != 0 { continue }
      match rng.below(7) {
        0 => style = random_style(edit rng)
        1 => log.extend(["\n", "# a note\n", "time,turbine,word\n"][rng.below(3)])
        2 => log.extend(style.line(time, "{prefix}{number}", word ^ 4))
        3 => start += max_gap - poll + rng.below(2)
        4 => silent = number
        else => silent = none
      }
    }
  }

  if not log.is_empty() and rng.below(3) == 0 {
    log[rng.below(log.size)] = "0159afx:, \n\r#\u{0}Z".bytes[rng.below(15)]
  }

  if rng.below(4) == 0 { log.pop() }
  Sample { log, max_gap }
}
