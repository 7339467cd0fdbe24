import ./bits_file

fn findings_of(log: [(Int, Str, Int)]) -> Findings? {
  legend = Frozen.of(bits_file.parse("0 grid 1"))
  var fleet =
    Fleet(legend, max_gap: 60, settle: 60, Threshold { rises: 3, window: 60 }, is_monthly: true)
  var digester = digest.Digester(0, 60), whole = Digest {}
  for (time, name, word) in log { digester.add("{time},{name},{word}\n", edit whole) }
  digester.finish(edit whole)
  fleet.add(whole, (_, _) => {})
  fleet.finish(until: none, (_, _) => {})
}

test "turbines are followed apart, over one period" {
  findings =
    findings_of([(30, "B", 1), (0, "A", 0), (50, "B", 0), (40, "A", 0b100)]) else panic("none")
  expect (findings.start, findings.end) == (0, 50) and findings.undeclared == 0b100
  expect findings.members.map(member => {
    ledger = member.turbine.ledger
    "{member.name} {ledger.running} {ledger.stopped} {ledger.unknown}"
  }) == ["A 40 0 10", "B 0 20 30"]
}

test "a turbine's time can't go backward" {
  expect findings_of([(5, "A", 0), (4, "A", 0)]) fails BadLine {
    line: 2,
    refusal: :out_of_order(5),
  }
}

test "a name has to be printable" {
  expect findings_of([(5, each("", "a\u{1b}[2J"), 0)]) fails BadLine { line: 1, refusal: :bad_name }
  expect check_name([0xff]) fails :bad_name
}

// Unicode's White_Space characters, and then U+200B and U+FEFF.
fn is_blank_code(code: Int) -> Bool {
  code is 0x9..=0xd | 0x20 | 0x85 | 0xa0 | 0x1680 | 0x2000..=0x200a
    or code is 0x2028 | 0x2029 | 0x202f | 0x205f | 0x3000
    or code is 0x200b | 0xfeff
}

fn is_accepted(name: Str) -> Bool {
  _ = check_name(name) catch _ { return false }
  true
}

test "a name can hold any printable character, but no blank one at either end" {
  set_time_limit(120s)
  for code in 0..=0x10_ffff {
    c = Char.of(u32(code)) else continue
    fits_inside = not c.is_unsafe_to_print()
    expect is_accepted("T{c}1") == fits_inside
    for name in ["{c}", "{c}T", "T{c}"] {
      expect is_accepted(name) == (fits_inside and not is_blank_code(code))
    }
  }
}

test "names are otherwise compared byte for byte, without the ASCII spaces around them" {
  names = ["T 1", " T 1\t", "T\u{a0}1", "t 1", "\u{e9}", "e\u{301}"]
  findings = findings_of(names.map(name => (0, name, 0))) else panic("there are records")
  expect findings.members.map(member => member.name)
    == ["T 1", "T\u{a0}1", "e\u{301}", "t 1", "\u{e9}"]
}

test "no records, no findings" { expect findings_of([]) is none }
