// A fast way to read the lines that most logs are made of:
//
//   2024-03-01T06:10:00Z,NAME,0x270     or     1709273400,NAME,624
//
// Any other line goes to records.parse, which defines the format.
import ./records { Record }
import ./seconds { Second }

// Remembers the last minute that it saw, so that most lines need no calendar arithmetic. The
// minute's 16 bytes of text, such as 2024-03-01T06:10, are held as two words.
pub type Scanner { minute_text: (u64, u64), minute: Second }

const epoch = "1970-01-01T00:00"
const not_hex: u8 = 0xff
const hex_values: List<u8> = List.filled_by(256, byte => u8(u8(byte).to_digit(16) else not_hex))

pub fn Scanner.new() -> Scanner { Scanner { minute_text: minute_text(epoch), minute: 0 } }

// Gives the same answer as records.parse, or fails in the same way.
pub inline fn Scanner.parse(edit self, line: [u8]) -> Record? {
  @parse_usual(line) else records.parse(line)
}

inline fn Scanner.parse_usual(edit self, line: [u8]) -> Record? {
  var time: Second = 0, name_start = 0
  if line.size > 21 and line[16] == ':' and line[19] == 'Z' and line[20] == ',' {
    time = try @parse_timestamp(line[..20])
    name_start = 21
  } else if line.size > 11 and line[10] == ',' {
    time = try Second.of(try line[..10].parse_digits(10))
    name_start = 11
  } else {
    return none
  }

  var comma = name_start
  while comma < line.size and line[comma] > ' ' and line[comma] != ',' { comma += 1 }
  if comma == line.size or line[comma] != ',' { return none }
  Record { time, turbine: line[name_start..comma], word: try parse_word(line[comma + 1..]) }
}

inline fn Scanner.parse_timestamp(edit self, text: [u8]) -> Second? {
  require text.size == 20

  // A leap second is left to the plain code.
  if text[17] is not '0'..='5' or not text[18].is_digit() { return none }
  second = 10 * Int(text[17] - '0') + Int(text[18] - '0')
  if minute_text(text) != @minute_text {
    @minute = (try seconds.parse(text)) - second
    @minute_text = minute_text(text)
  }

  @minute + second
}

inline fn minute_text(text: [u8]) -> (u64, u64) { (text.load_le64(0), text.load_le64(8)) }

// Sixteen hexadecimal digits can't overflow, so the loop tests nothing until it ends.
inline fn parse_word(text: [u8]) -> u64? {
  if not (3 <= text.size <= 18 and text[0] == '0' and text[1] == 'x') { return text.to_u64() }
  var word = u64(0), all_values = u8(0)
  for digit in text[2..] {
    value = hex_values[digit]
    all_values |= value
    word = (word <<% 4) | u64(value)
  }

  if all_values == not_hex { none } else { word }
}
