import codec

// Returns all that a caller could tell about how a line was read.
fn outcome(read: fn() -> Record? fails records.Problem) -> Text {
  record = (read() catch problem { return problem.name }) else return "skipped"
  "{record.time} {record.fraction} {codec.hex(record.turbine)} {record.word}"
}

fn expect_same(edit scanner: Scanner, line: [u8]) {
  expect outcome(() => scanner.parse(line)) == outcome(() => records.parse(line))
}

const usual_lines: List<Text> = [
  "2024-02-29T23:59:59Z,T01,0x27f",
  "2016-12-31T23:59:50Z,T01,0xffffffffFFFFFFFF",
  "1970-01-01T00:00:00Z,T,18446744073709551615",
  "9999-12-31T23:59:59Z,T,0",
  "1709273400,T01,624",
  "2024-03-01 06:10:07.250+05:30, T 1 , 0x270\r",
  "2016-12-31T23:59:50.1234567891Z,T,0",
  "0000-01-01T00:00:00Z,T,0b1",
  "253402299999,T,0x1",
  "00000000,T,0",
]

test "the usual lines take the fast path" {
  var scanner = Scanner.new()
  for line in usual_lines { expect scanner.parse_usual(line) is not none }
}

// The original line is read in between, so that its pattern is remembered and mustn't be misused.
test "a line with any one byte changed, added or cut reads as it does in the plain code" {
  var scanner = Scanner.new()
  line = usual_lines[each(0..usual_lines.size)].bytes
  for at in 0..line.size {
    expect_same(edit scanner, line[..at])
    expect_same(edit scanner, concat([line[..at], line[at + 1..]]))
    for byte in 0..256 {
      expect_same(edit scanner, concat([line[..at], [u8(byte)], line[at + 1..]]))
      expect_same(edit scanner, line)
      expect_same(edit scanner, concat([line[..at], [u8(byte)], line[at..]]))
    }
  }
}

test "any series of times and words reads as it does in the plain code" (
  start: Second,
  steps: List<(u8, u64)>,
) {
  var scanner = Scanner.new()
  for (offset, word) in steps {
    time = Second.of(start + offset) else continue
    expect_same(edit scanner, "{seconds.format(time)},T,0x{word.hex(1)}")
    expect_same(edit scanner, "{time},T,{word}")
  }
}

// Each is read after each other, whose pattern it may fit.
test "times at the edges read as they do in the plain code" {
  times: List<Text> = [
    "0000-01-01T00:30:00+00:30",
    "0000-01-01T00:29:59+00:30",
    "9999-12-31T23:29:59-00:30",
    "9999-12-31T23:30:00-00:30",
    "2016-12-31T19:59:59Z",
    "2016-12-31T24:00:00Z",
    "2016-12-31T23:59:59Z",
    "2016-12-31T23:59:60Z",
    "1969-12-31T23:59:59.999999999Z",
    "1969-12-31T23:00:00.000000000Z",
    "2024-03-01T06:10:07.123456789+01:00",
    "253402300799",
    "253402300800",
    "0000000000000000000000009999",
    "00000000000000000000000000001",
  ]
  var scanner = Scanner.new()
  for _ in 0..2 {
    expect_same(edit scanner, "{times[each(0..times.size)]},T,0")
  }
}
