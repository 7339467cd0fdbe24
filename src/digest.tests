import ./plain

fn whole(log: [u8], max_gap: Size) -> Digest {
  var digester = Digester(max_gap)
  digester.add(log)
  digester.finish()
}

fn expect_plain_outcome(log: [u8], max_gap: Size) {
  expect plain.outcome([whole(log, max_gap)], max_gap) == plain.outcome(plain.digests(log), max_gap)
}

// Has room after its last line for that to be compared.
fn padded(lines: [Str]) -> Text {
  lines.map(line => "2024-03-01T06:{line}\n").join("") + "#".repeat(window)
}

test "a record is kept if it's a turbine's first or last, has a new word or borders a gap" {
  log = padded(["00:00Z,A,0", "00:10Z,A,0", "00:20Z,A,1", "00:30Z,A,1", "00:40Z,A,1", "02:00Z,A,1"])
  expect whole(log, 60).entries.map(entry => (entry.time % 3600, Int(entry.word), Int(entry.line)))
    == [(0, 0, 1), (20, 1, 0), (40, 1, 0), (120, 1, 6), (120, 1, 0)]
}

test "known turbines' lines are skimmed, in any order and with any word" {
  var digester = Digester(60)
  digester.add(padded(["00:00Z,A,0", "00:00Z,B,0", "00:00Z,C,0"]))
  log = padded(["00:10Z,A,0", "00:10Z,C,0x10", "00:11Z,B,0", "00:12Z,B,0"])
  expect digester.skim(log, 0) == log.size - window
}

test "a line that's too long to compare matches no later line" {
  long = "00:00Z,{"A".repeat(each(27..33))},0x0"
  expect_plain_outcome(padded([long, long, "00:00Z,{"\u{0}".repeat(40)}"]), 60)
}

test "a line with any one byte changed gives the plain outcome" {
  log = padded(["00:00Z,A,0x01", "00:00Z,B,0x01", "00:10Z,A,0x01", "00:10Z,B,0x01"]).into_bytes()
  for at in 56..84 {
    for byte in "0169aB:, \n#\u{0}".bytes {
      var changed = copy log
      changed[at] = byte
      expect_plain_outcome(changed, 60)
    }
  }
}

test "any log gives the plain outcome" (seed: u64) {
  sample = plain.random_sample(seed)
  expect_plain_outcome(sample.log, sample.max_gap)
}

test "so does a log that's drained or begun afresh between any lines" (seed: u64, cuts: List<u16>) {
  plain.Sample { log, max_gap } = plain.random_sample(seed)
  var digester = Digester(max_gap), digests = List<Digest>(), rest = log[..]
  for cut in cuts {
    size = (rest.first_items(cut).find_last('\n') else continue) + 1
    digester.add(rest[..size])
    rest = rest[size..]
    digests.push(
      if cut % 2 == 0 {
        digester.drain()
      } else {
        replace(edit digester, Digester(max_gap)).finish()
      }
    )
  }

  digester.add(rest)
  digests.push(digester.finish())
  expect plain.outcome(digests, max_gap) == plain.outcome(plain.digests(log), max_gap)
}
