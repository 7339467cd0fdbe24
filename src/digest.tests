import ./plain
import ./seconds

fn whole(log: [u8], max_gap: Size) -> Digest {
  var digester = Digester(0, max_gap), digest = Digest {}
  digester.add(log, edit digest)
  digester.finish(edit digest)
  digest
}

fn expect_plain_outcome(log: [u8], max_gap: Size) {
  expect plain.outcome([whole(log, max_gap)], max_gap) == plain.outcome(plain.digests(log), max_gap)
}

// Has room after its last line for that to be compared.
fn padded(lines: [Str]) -> Text {
  lines.map(line => "2024-03-01T06:{line}\n").join("") + "#".repeat(window)
}

test "a record is kept if it's a turbine's first or last, has a new word or borders a gap" {
  log = padded(["00:00Z,A,0", "00:10Z,A,0", "00:20Z,A,1", "00:30Z,A,1", "00:40Z,A,1", "02:00Z,A,1"])
  expect whole(log, 60).entries.map(entry => (entry.time % 3600, Int(entry.word), entry.kind()))
    == [
      (0, 0, :break_at(1)),
      (20, 1, :new_word),
      (40, 1, :catch_up),
      (120, 1, :break_at(6)),
      (120, 1, :catch_up),
    ]
}

test "known turbines' lines are skimmed, in any order and with any word" {
  var digester = Digester(0, 60), digest = Digest {}
  digester.add(padded(["00:00Z,A,0", "00:00Z,B,0", "00:00Z,C,0"]), edit digest)
  log = padded(["00:10Z,A,0", "00:10Z,C,0x10", "00:11Z,B,0", "00:12Z,B,0"])
  expect digester.skim(log, 0, edit digest) == log.size - window
}

test "a line that's too long to compare matches no later line" {
  long = "00:00Z,{"A".repeat(each(27..33))},0x0"
  expect_plain_outcome(padded([long, long, "00:00Z,{"\u{0}".repeat(40)}"]), 60)
}

test "a line with any one byte changed gives the plain outcome" {
  log = padded(["00:00Z,A,0x01", "00:00Z,B,0x01", "00:10Z,A,0x01", "00:10Z,B,0x01"]).into_bytes()
  for at in 56..84 {
    for byte in "0169aB:, \n#\u{0}".bytes {
      var changed = copy log
      changed[at] = byte
      expect_plain_outcome(changed, 60)
    }
  }
}

// Nine turbines are polled every 30 s, a second apart. Each one's word changes in its own round.
fn rounds_log(numbers: [Int], word_text: fn(Int) -> Text) -> Text {
  numbers
    .flat_map(round => List.filled_by(9, turbine => {
      time = seconds.format(1_709_272_800 + 30 * round + turbine)
      "{time},T{turbine},{word_text(if round >= turbine { 3 } else { 0 })}\n"
    }))
    .join("")
}

test "regular rounds are taken whole, however their words are written" {
  prefix = each("", "0x", "0x000000000000000")
  ending = each("", "\r")
  var digester = Digester(0, 900), digest = Digest {}
  digester.add(rounds_log([0, 1], word => "{prefix}{word}{ending}"), edit digest)
  digest.clear()
  rounds = rounds_log([2, 3, 4], word => "{prefix}{word}{ending}")
  expect digester.take_rounds(rounds + "#".repeat(window), edit digest) == rounds.size
  expect digest.line_count == 27
  expect digest.entries.map(entry => Int(entry.turbine)) == [2, 3, 4]
}

test "a gap or a step back is found in any round" {
  jump = each(-2, -1, 0, 1, 2, 3, 4)
  at = each(3..6)
  numbers = List.filled_by(8, round => if round < at { round } else { round + jump })
  expect_plain_outcome(rounds_log(numbers, word => "0x{word.hex(16)}"), each(90, 119, 120))
}

// Nine turbines are polled four times a second, and the later ones' clocks are a little behind.
fn quick_lines(round_count: Int) -> List<Text> {
  List.filled_by(9 * round_count, line => {
    (round, turbine) = (line / 9, line % 9)
    "2024-03-01T06:00:0{round / 4}.{(round % 4 * 250 + 20 - turbine).zero_pad(3)}Z,T{turbine},0\n"
  })
}

test "rounds in the same second are taken whole, if no turbine's fraction goes back" {
  lines = quick_lines(10)
  var digester = Digester(0, 900), digest = Digest {}
  digester.add(lines[..18].join(""), edit digest)
  rounds = lines[18..].join("")
  expect digester.take_rounds(rounds + "#".repeat(window), edit digest) == rounds.size
}

test "a fraction that goes back is found in any line of any round" {
  lines = quick_lines(10)
  for at in 0..lines.size {
    var changed = copy lines
    changed[at] = "{lines[at][..20]}000{lines[at][23..]}"
    told = plain.outcome([whole(changed.join("") + "#".repeat(window), 900)], 900)
    is_first_in_second = at / 9 % 4 == 0
    expect told.starts_with(
      if is_first_in_second { "Period" } else { "BadLine \{ line: {at + 1}," }
    )
  }
}

// A longer word ends a round partway, and the lines before it are then their turbines' latest.
test "a fraction that only just goes back is found after a round that was cut short" {
  lines = quick_lines(8)
  for at in 45..lines.size {
    var changed = copy lines
    earlier = lines[at - 9][20..23].to_int() else panic("it has three digits")
    changed[at] = "{lines[at][..20]}{(earlier - 1).zero_pad(3)}{lines[at][23..]}"
    for longer in at - 8..at {
      var log = copy changed
      log[longer] = lines[longer].replace(",0", ",00")
      told = plain.outcome([whole(log.join("") + "#".repeat(window), 900)], 900)
      expect told.starts_with("BadLine \{ line: {at + 1},")
    }
  }
}

test "a record with no fraction, even one that's left out, lets the next have any" {
  log = padded(["00:00.9Z,A,0", "00:00Z,A,0", "00:00.1Z,A,{each(0, 1)}"])
  expect plain.outcome([whole(log, 60)], 60).contains("Period")
}

// The fourth round is taken whole. Its lines 0, 3 and 8 are its first, a new word and its last.
test "a round with any one byte changed gives the plain outcome" {
  set_time_limit(120s)
  width = each(1, 16)
  log = rounds_log([0, 1, 2, 3, 4, 5], word => "0x{word.hex(width)}").into_bytes()
  line_size = log.size / 54
  start = (27 + each(0, 3, 8)) * line_size
  for at in start..start + line_size {
    for byte in "029f, \n".bytes {
      var changed = copy log
      changed[at] = byte
      expect_plain_outcome(changed, 900)
    }
  }
}

test "any log gives the plain outcome" (seed: u64) {
  sample = plain.random_sample(seed)
  expect_plain_outcome(sample.log, sample.max_gap)
}

test "a log that's cut anywhere, for two digesters to share, gives the plain outcome" (
  seed: u64,
  cuts: List<u16>,
) {
  plain.Sample { log, max_gap } = plain.random_sample(seed)
  var digesters = [Digester(0, max_gap), Digester(1, max_gap)], turn = 0
  var digests = List<Digest>(), rest = log[..]
  for cut in cuts {
    size = (rest.first_items(cut).find_last('\n') else continue) + 1
    var digest = Digest {}
    digesters[turn].add(rest[..size], edit digest)
    rest = rest[size..]
    if cut % 3 > 0 { digesters[turn].finish(edit digest) }
    if cut % 3 > 1 { turn = 1 - turn }
    digests.push(digest)
  }

  var digest = Digest {}
  digesters[turn].add(rest, edit digest)
  digesters[turn].finish(edit digest)
  digests.push(digest)
  expect plain.outcome(digests, max_gap) == plain.outcome(plain.digests(log), max_gap)
}
