import ./bits_file

fn findings_of(log: [(Int, Str, Int)]) -> Findings? {
  legend = Frozen.of(bits_file.parse("0 grid 1"))
  var fleet =
    Fleet(legend, max_gap: 60, settle: 60, Threshold { rises: 3, window: 60 }, is_monthly: true)
  var digester = digest.Digester(0, 60), whole = Digest {}
  for (time, name, word) in log { digester.add("{time},{name},{word}\n", edit whole) }
  digester.finish(edit whole)
  fleet.add(whole, (_, _) => {})
  fleet.finish(until: none, (_, _) => {})
}

test "turbines are followed apart, over one period" {
  findings =
    findings_of([(30, "B", 1), (0, "A", 0), (50, "B", 0), (40, "A", 0b100)]) else panic("none")
  expect (findings.start, findings.end) == (0, 50) and findings.undeclared == 0b100
  expect findings.members.map(member => {
    ledger = member.turbine.ledger
    "{member.name} {ledger.running} {ledger.stopped} {ledger.unknown}"
  }) == ["A 40 0 10", "B 0 20 30"]
}

test "a turbine's time can't go backward" {
  expect findings_of([(5, "A", 0), (4, "A", 0)]) fails BadLine {
    line: 2,
    refusal: :out_of_order(5),
  }
}

test "a name has to be printable" {
  expect findings_of([(5, each("", "a\u{1b}[2J"), 0)]) fails BadLine {
    line: 1,
    refusal: :bad_name(:unprintable),
  }
}

test "names are otherwise compared byte for byte, without the ASCII spaces around them" {
  names = ["T 1", " T 1\t", "T\u{a0}1", "t 1", "\u{e9}", "e\u{301}"]
  findings = findings_of(names.map(name => (0, name, 0))) else panic("there are records")
  expect findings.members.map(member => member.name)
    == ["T 1", "T\u{a0}1", "e\u{301}", "t 1", "\u{e9}"]
}

test "no records, no findings" { expect findings_of([]) is none }
