// Reads the lines of a log. Each is `time,turbine,word`.
import ./seconds { Fraction, Second, no_fraction }
import ./words

// A log may start with this, which is no part of its first line.
pub const byte_order_mark = "\u{feff}"

// The most bytes before a line feed. A line is held whole while it's read, so it needs a limit.
pub const max_line_size = 1 << 20

pub data Record { time: Second, fraction: Fraction = no_fraction, turbine: [u8], word: u64 }

pub table Problem | message: Str {
  bad_fields      | "expected three fields: time,turbine,word"
  bad_time        | "expected a time such as 2024-03-01T12:00:00Z, or Unix seconds"
  bad_word        | "expected a word of up to 64 bits, such as 0x1f, 0b11111 or 31"
  too_long        | "expected a line feed within 1 MiB"
  lone_return     | "expected a line feed after the carriage return"
}

// The turbine's name, in what follows a line's first comma.
pub spec fn name_in(tail: [u8]) -> [u8] { tail[..tail.find_or_end(',')].trim() }

pub spec fn Record.is_named_by(self, line: [u8]) -> Bool {
  line.cut(',').1 is some(tail) and @turbine == name_in(tail)
}

// Returns none for a blank line, a comment or the header. A header may come anywhere, so that logs
// can be joined end to end.
pub fn parse(line: [u8]) -> Record? {
  claim if succeeds and result is some(record) { record.is_named_by(line) }

  if line.size > max_line_size { fail Problem.too_long }
  content = line.trim()
  if content.is_empty() { return none }
  if content.starts_with("#") {
    // If lines end in CR alone, this would hide all the rest.
    if content.has('\r') { fail Problem.lone_return }
    return none
  }

  [time, turbine, word] = line.split(',').map(field => field.trim()) else fail Problem.bad_fields
  prove line.parts(',').size == 3 and turbine == line.parts(',')[1].trim()
  if time.equals_no_case_ascii("time")
      and turbine.equals_no_case_ascii("turbine")
      and word.equals_no_case_ascii("word") {
    return none
  }

  Record {
    time: seconds.parse(time) else fail Problem.bad_time,
    fraction: seconds.parse_fraction(time),
    turbine,
    word: words.parse(word) else fail Problem.bad_word,
  }
}
