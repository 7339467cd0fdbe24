// Reads a whole file's text. Other modules' tests get their legends from this too.
pub fn parse(text: Str) -> Legend {
  var draft = Draft()
  for line in text.lines() { draft.add(line) }
  draft.finish()
}

test "a file with each kind of line" {
  legend = parse(
    "\u{feff}# Bits\r\n\r\n0 yawing -\n1\tgrid 2 brake 0x8  # why\n2 brake 7\n3 störung 0 0b100"
  )
  expect legend.declared == 0b1111 and legend.faults == 0b1110
  expect legend.masks[..4] == [0, 0b1100, 0, 0b0100]
  expect legend.priorities[1..4] == [2, 7, 0]
  expect legend.name(3) == "störung"
}

// Returns what's wrong with the text, or "" if it's accepted.
fn complaint(text: Str) -> Text {
  _ = parse(text) catch Invalid(e) { return "{e.line}: {e.reason}" }
  ""
}

test "a line that can't be read is refused" {
  expect complaint("\n0 grid") == "2: expected a bit's number, its name and its priority"
  expect complaint("{each("64", "-1", "x")} grid 1") == "1: a bit's number is from 0 to 63"
  expect complaint("0 {each("0x1", "a\u{1b}b")} 1")
    == "1: a name can't start with a digit or hold a control character"
  expect complaint("0 grid {each("high", "-1")}")
    == "1: a priority is a whole number, or - if the bit isn't a fault"
  expect complaint("0 grid 1 {each("2", "0xg")}\n1 brake 1")
    == "1: a mask is up to 64 bits after 0x or 0b"
}

test "lines that disagree are refused" {
  expect complaint("0 grid 1\n0 brake 1") == "2: bit 0 was already declared on line 1"
  expect complaint("0 grid 1\n1 grid 1") == "2: the name grid was already declared on line 1"
  expect complaint("0 grid 1 break\n1 brake 1") == "1: no bit is named break"
  expect complaint("0 brake 1\n1 yawing - brake")
    == "2: yawing isn't a fault, so it can't have consequences"
  expect complaint("0 grid 1 0x20") == "1: grid has bit 5 as a consequence, which isn't a fault"
  expect complaint("0 grid 1 brake\n1 brake 1 grid")
    == "1: grid is its own consequence, directly or through other faults"
}

test "a damaged file never panics" (position: u8, byte: u8) {
  var text = copy "0 yawing -\n1 grid 2 brake 0x8 # why\n2 brake 7\n3 pitch 0 0b100\n".bytes
  text[Int(position) % text.size] = byte
  _ = complaint(text.utf8_lossy())
}
