// Boils a stretch of a log down to the records that tell something new.
//
// Most records repeat their turbine's last word, soon enough that there's no gap. Such a record
// only moves the turbine's time on, which its next one does too, so it can be left out. Telling
// which they are takes nothing from outside the stretch.
import ./records { Record }
import ./rounds { Rota }
import ./scanner { Scanner }
import ./seconds { Second }
import ./tracks { Track, absent, tail_width, window }

// A record of the turbine with this number. Each digester numbers the turbines as it meets them.
//
// `line` is 0 if the turbine's records are known to be in order, with no gap, since its last entry.
// Otherwise no record was left out since then, and `line` is this one's, counting from 1.
pub data Entry { time: Second, word: u64, turbine: u32, line: u32 }

pub data Digest {
  // The digester that it came from.
  source: Size = 0,
  entries: List<Entry> = [],
  // The names of the turbines that its digester first met here, each with a comma after it.
  names: List<u8> = [],
  line_count: Int = 0,
  // If there's a problem, it's in the last line that was counted.
  problem: records.Problem? = none,
}

// Empties it, and keeps its memory.
pub fn Digest.clear(edit self) {
  @entries.clear()
  @names.clear()
  @line_count = 0
  @problem = none
}

const hint_bits = 11

// The least text that's skimmed between two looks for a round.
const min_pause = 256

pub type Digester {
  source: Size,
  max_gap: Size,
  scanner: Scanner = Scanner.new(),
  tracks: List<Track> = [],
  numbers: Map<List<u8>, u32> = Map(),
  // A second guess at a turbine's number, by a quick hash of its name.
  hints: List<u32> = List.filled(1 << hint_bits, 0),
  // The turbines that have had a record in this stretch, and the latest of them.
  present: List<u32> = [],
  last: u32 = 0,
  rota: Rota = Rota.new(),
  // How many bytes are left to skim before the next look for a round, and how many there were.
  wait: Int = min_pause,
  pause: Int = min_pause,
}

// Each of a log's digesters has to be a different source.
pub fn Digester.new(source: Size, max_gap: Size) -> Digester { Digester { source, max_gap } }

// Takes the stretch's next lines, and stops at a problem. Only the last of a log may lack its
// newline. The digest may be used and cleared between calls.
pub fn Digester.add(edit self, text: [u8], edit digest: Digest) {
  digest.source = @source
  var at = 0
  while at < text.size and digest.problem is none {
    if @wait <= 0 { at += @take_rounds(text[at..], edit digest) }
    start = at
    if @expects_short_line() {
      at = @skim(text.first_items(at + @wait + window), at, edit digest)
    }

    if at < text.size and at - start <= @wait {
      size = text[at..].find_or_end('\n')
      @add_line(text[at..at + size], edit digest)
      at += size + 1
    }

    @wait -= at - start
  }
}

inline fn Digester.expects_short_line(self) -> Bool {
  @tracks.get(@last) is some(track) and @tracks[track.follower].can_match()
}

// Returns how many bytes it took. After a round that's out of the usual order, it takes the next to
// put the followers right. If there was no round at all, the log may have none, so it waits longer.
fn Digester.take_rounds(edit self, text: [u8], edit digest: Digest) -> Size {
  var size = 0
  if not @tracks.is_empty() {
    taken = @rota.take_rounds(
      text,
      @scanner.pattern,
      edit @tracks,
      @last,
      @max_gap,
      (turbine, time, word) => { digest.entries.push(Entry { time, word, turbine, line: 0 }) },
    )

    digest.line_count += taken.line_count
    (size, @last) = (taken.size, taken.last)
  }

  @pause = max(min_pause, 2 * if size > 0 { @rota.size } else { min(@pause, text.size) })
  @wait = min(@pause, text.size - size)
  size
}

// Brings each turbine up to its latest record. The next stretch may be from anywhere later.
pub fn Digester.finish(edit self, edit digest: Digest) {
  digest.source = @source
  for turbine in @present {
    digest.entries.push(latest_entry(@tracks[turbine], turbine))
    @tracks[turbine].time = absent
  }

  @present.clear()
  @wait = @rota.size
}

inline fn latest_entry(track: Track, turbine: u32) -> Entry {
  Entry { time: track.time, word: track.word, turbine, line: 0 }
}

// One comparison rules out both a gap and a step back in time.
inline fn follows_on(track: Track, time: Int, max_gap: Size) -> Bool {
  u64.wrap(time -% track.time) <= u64(max_gap)
}

inline fn hint_slot(tail: [u8]) -> Int {
  require tail.size == tail_width

  Int(tracks.name_hash(tail) >> (64 - hint_bits))
}

// Parses any line.
fn Digester.add_line(edit self, line: [u8], edit digest: Digest) {
  digest.line_count += 1
  parsed = @scanner.parse(line) catch problem {
    digest.problem = problem
    return
  }

  Record { time, turbine: name, word } = parsed else return
  turbine = @find(name) else @enroll(name, edit digest)
  @tracks[@last].follower = turbine
  @last = turbine
  edit track = @tracks[turbine]
  if not follows_on(track, time, @max_gap) {
    digest.break_off(track, turbine, edit @present)
    digest.entries.push(Entry { time, word, turbine, line: u32(digest.line_count) })
  } else if word != track.word {
    digest.entries.push(Entry { time, word, turbine, line: 0 })
  }

  (track.time, track.word) = (time, word)
  track.remember(line.cut(',').1 else panic("a record has three fields"))
  if track.can_match() { @hints[hint_slot(track.tail)] = turbine }
}

// The map is in order of number, so a guess can be checked without hashing.
inline fn Digester.find(self, name: [u8]) -> u32? {
  guess = (try @tracks.get(@last)).follower
  if @numbers.key_at(guess) == name { guess } else { @numbers.get(name) }
}

fn Digester.enroll(edit self, name: [u8], edit digest: Digest) -> u32 {
  turbine = u32(@tracks.size)
  @numbers[name] = turbine
  @tracks.push(Track(follower: turbine))
  digest.names.extend(name)
  digest.names.push(',')
  turbine
}

// Makes ready for a record that doesn't follow on from its turbine's last.
inline fn Digest.break_off(edit self, track: Track, turbine: u32, edit present: List<u32>) {
  if track.is_absent() {
    present.push(turbine)
  } else {
    @entries.push(latest_entry(track, turbine))
  }
}

// Takes lines for as long as each has a time that fits the pattern, a name that's guessed and a
// tail that's short enough. Returns where it stopped.
simd fn Digester.skim(edit self, text: [u8], start: Size, edit digest: Digest) -> Size {
  pattern = copy @scanner.pattern
  max_gap = @max_gap
  edit known = @tracks[..]
  var at = start, last = Int(@last), line_count = digest.line_count
  while at + window <= text.size {
    line = text[at..at + window]
    if not pattern.fits(line) { break }
    time = pattern.time_of(line)
    tail = line[pattern.size..pattern.size + tail_width]
    var turbine = known[last].follower, differences = known[turbine].differences(tail)
    if differences & known[turbine].name_mask != 0 {
      turbine = @hints[hint_slot(tail)]
      differences = known[turbine].differences(tail)
      if differences & known[turbine].name_mask != 0 { break }

      // A stretch's first record isn't the one that came after the last stretch.
      if not @present.is_empty() { known[last].follower = turbine }
    }

    edit track = known[turbine]
    is_new = differences & track.line_mask != 0
    if not follows_on(track, time, max_gap) {
      before = copy track
      if is_new and not track.read_word(line, pattern.size) { break }
      digest.break_off(before, turbine, edit @present)
      digest.entries.push(Entry { time, word: track.word, turbine, line: u32(line_count + 1) })
    } else if is_new {
      if not track.read_word(line, pattern.size) { break }
      digest.entries.push(Entry { time, word: track.word, turbine, line: 0 })
    }

    track.time = time
    at += pattern.size + track.tail_size
    line_count += 1
    last = turbine
  }

  @last = u32(last)
  digest.line_count = line_count
  at
}
