// Boils a stretch of a log down to the records that tell something new.
//
// Most records repeat their turbine's last word, soon enough that there's no gap. Such a record
// only moves the turbine's time on, which its next one does too, so it can be left out. Telling
// which they are takes nothing from outside the stretch.
import ./records { Record }
import ./scanner { Scanner }
import ./seconds { Second }
import ./stamps
import ./tracks { Track, tail_width }

// A record of the turbine with this number. Turbines are numbered in the order they were met.
//
// `line` is 0 if the turbine's records are known to be in order, with no gap, since its last entry.
// Otherwise no record was left out since then, and `line` is this one's, counting from 1.
pub data Entry { time: Second, word: u64, turbine: u32, line: u32 }

pub data Digest {
  entries: List<Entry> = [],
  // The names of the turbines that are first met here, each with a comma after it, and the number
  // of the first of them.
  names: List<u8> = [],
  known_turbines: Int = 0,
  line_count: Int = 0,
  // If there's a problem, it's in the last line that was counted.
  problem: records.Problem? = none,
}

const hint_bits = 11

// How much text has to be left for a line to be compared.
const window = stamps.width + tail_width

pub type Digester {
  max_gap: Size,
  digest: Digest = Digest {},
  scanner: Scanner = Scanner.new(),
  tracks: List<Track> = [],
  numbers: Map<List<u8>, u32> = Map(),
  // A second guess at a turbine's number, by a quick hash of its name.
  hints: List<u32> = List.filled(1 << hint_bits, 0),
  // The turbine of the latest record.
  last: u32 = 0,
}

pub fn Digester.new(max_gap: Size) -> Digester { Digester { max_gap } }

// Takes whole lines, of which only the last of a log may lack its newline. It stops at a problem.
pub fn Digester.add(edit self, text: [u8]) {
  var at = 0
  while at < text.size and @digest.problem is none {
    if not @tracks.is_empty() { at = @skim(text, at) }
    if at == text.size { return }
    size = text[at..].find_or_end('\n')
    @add_line(text[at..at + size])
    at += size + 1
  }
}

// Returns the digest of the lines since the last one. A turbine's latest record may be left out.
pub fn Digester.drain(edit self) -> Digest {
  replace(edit @digest, Digest { known_turbines: @tracks.size })
}

// Returns the last digest, which brings each turbine up to its latest record.
pub fn Digester.finish(take self) -> Digest {
  for number, track in @tracks { @digest.entries.push(latest_entry(track, number)) }
  take @digest
}

inline fn latest_entry(track: Track, turbine: Int) -> Entry {
  Entry { time: track.time, word: track.word, turbine: u32(turbine), line: 0 }
}

// One comparison rules out both a gap and a step back in time.
inline fn follows_on(track: Track, time: Int, max_gap: Size) -> Bool {
  u64.wrap(time -% track.time) <= u64(max_gap)
}

inline fn hint_slot(tail: [u8]) -> Int {
  require tail.size == tail_width

  Int(tracks.name_hash(tail) >> (64 - hint_bits))
}

// Parses any line.
fn Digester.add_line(edit self, line: [u8]) {
  @digest.line_count += 1
  parsed = @scanner.parse(line) catch problem {
    @digest.problem = problem
    return
  }

  Record { time, turbine: name, word } = parsed else return
  known = @numbers.get(name)
  turbine = known else u32(@tracks.size)
  entry = Entry { time, word, turbine, line: u32(@digest.line_count) }
  if known is none {
    @numbers[name] = turbine
    @tracks.push(Track(turbine, time, word))
    @digest.names.extend(name)
    @digest.names.push(',')
    @digest.entries.push(entry)
  } else if not follows_on(@tracks[turbine], time, @max_gap) {
    @digest.entries.push(latest_entry(@tracks[turbine], turbine))
    @digest.entries.push(entry)
  } else if word != @tracks[turbine].word {
    @digest.entries.push(Entry { ..entry, line: 0 })
  }

  @tracks[@last].follower = turbine
  @last = turbine
  edit track = @tracks[turbine]
  (track.time, track.word) = (time, word)
  track.remember(line.cut(',').1 else panic("a record has three fields"))
  @hints[hint_slot(track.tail)] = turbine
}

// Takes lines for as long as each has a time that fits the pattern, and a name that's guessed, and
// follows on from its turbine's last. Returns where it stopped.
simd fn Digester.skim(edit self, text: [u8], start: Size) -> Size {
  pattern = copy @scanner.pattern
  max_gap = @max_gap
  edit known = @tracks[..]
  var at = start, last = Int(@last), turbine = Int(known[last].follower), line_count = 0
  while at + window <= text.size {
    line = text[at..at + window]
    if not pattern.fits(line) { break }
    time = pattern.time_of(line)
    tail = line[pattern.size..pattern.size + tail_width]
    var differences = known[turbine].differences(tail)
    if differences & known[turbine].name_mask != 0 {
      turbine = Int(@hints[hint_slot(tail)])
      differences = known[turbine].differences(tail)
      if differences & known[turbine].name_mask != 0 { break }
      known[last].follower = u32(turbine)
    }

    edit track = known[turbine]
    if not follows_on(track, time, max_gap) { break }
    if differences & track.line_mask != 0 {
      if not track.read_word(line, pattern.size) { break }
      @digest.entries.push(Entry { time, word: track.word, turbine: u32(turbine), line: 0 })
    }

    track.time = time
    at += pattern.size + track.tail_size
    line_count += 1
    (last, turbine) = (turbine, Int(track.follower))
  }

  @last = u32(last)
  @digest.line_count += line_count
  at
}
