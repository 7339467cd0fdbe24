// A fast way to read the lines that hold a record. Any other line goes to records.parse, which
// defines the format.
import masks
import ./records { Record }
import ./seconds { Second }
import ./stamps { Pattern }
import ./words

// Remembers the pattern of a recent time, which most lines fit.
pub type Scanner { pub readonly pattern: Pattern }
  claim @pattern.is_orderly() and @pattern.ends_at_first_comma()

const first_pattern = Pattern.of("1970-01-01T00:00:00Z") else panic("it's a usual time")

pub fn Scanner.new() -> Scanner { Scanner { pattern: first_pattern } }

// Gives the same answer as records.parse, or fails in the same way.
pub inline fn Scanner.parse(edit self, line: [u8]) -> Record? {
  claim if succeeds and result is some(record) { record.is_named_by(line) }

  @parse_usual(line) else records.parse(line)
}

inline fn Scanner.parse_usual(edit self, line: [u8]) -> Record? {
  if line.size > records.max_line_size { return none }
  if line.size >= stamps.width { return @parse_with_head(line, line) }
  var padded = [u8(0); stamps.width]
  padded[..line.size].copy_from(line)
  @parse_with_head(line, padded)
}

inline fn Scanner.parse_with_head(edit self, line: [u8], head: [u8]) -> Record? {
  from line
  require head.size >= stamps.width
  proved require every k in 0..stamps.width { head[k] == (line.get(k) else 0) }
  claim if result is some(record) { record.is_named_by(line) }

  if not @pattern.fits(head) {
    @pattern = try Pattern.of(try line.slice(0, try line.find(',')))
  }

  comma = @pattern.size + try line[@pattern.size..].find(',')
  prove @pattern.size <= line.size and line[@pattern.size - 1] == ','
  prove every k in 0..@pattern.size - 1 { line[k] != ',' }
  Record {
    time: @pattern.time_of(head),
    fraction: @pattern.fraction_of(head),
    turbine: line[@pattern.size..comma].trim(),
    word: try parse_word(line, comma + 1, line.size),
  }
}

// Reads the word in `text[start..end]`, which may have spaces around it.
pub inline fn parse_word(text: [u8], start: Int, end: Int) -> u64? {
  require 0 <= start <= end <= text.size

  digit_count = end - start - 2
  if 1 <= digit_count <= 16 and end >= 16 and text[start] == '0' and text[start + 1] == 'x' {
    if parse_hex(text[end - 16..end], u8(digit_count)) is some(word) { return word }
  }

  words.parse(text[start..end].trim())
}

// Reads the last `count` of 16 bytes as hexadecimal digits, all at once.
pub inline fn parse_hex(text: [u8], count: u8) -> u64? {
  require text.size == 16, 1 <= count <= 16

  var digits = [u8(0); 16], values = [u8(0); 16], pairs = [u8(0); 8]
  for k in 0..16 {
    digits[k] = if u8(15 - k) < count { text[k] } else { '0' }
  }

  is_hex = masks.bitmask_x16(k => (digits[k] -% '0' <= 9) | ((digits[k] | 0x20) -% 'a' <= 5))
  if is_hex != 0xffff { return none }
  for k in 0..16 {
    values[k] = (digits[k] & 0xf) + if digits[k] > '9' { 9 } else { 0 }
  }

  for k in 0..8 { pairs[k] = (values[2 * k] <<% 4) | values[2 * k + 1] }
  pairs.load_be64(0)
}
