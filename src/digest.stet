// Boils a stretch of a log down to the records that tell something new.
//
// Most records repeat their turbine's last word, soon enough that there's no gap. Such a record
// only moves the turbine's time on, which its next one does too, so it can be left out. Telling
// which they are takes nothing from outside the stretch.
import ./entry { Entry }
import ./facts { holds }
import ./records { Record, name_in }
import ./rounds { Rota }
import ./scanner { Scanner }
import ./seconds { Fraction, Instant, no_fraction }
import ./stories { Trail }
import ./tracks { Track, absent, tail_width, window }

pub data Digest {
  // The digester that it came from.
  source: Size = 0,
  entries: List<Entry> = [],
  // The fraction of each entry that's a boundary, at that entry's position. They're kept apart, and
  // the list may stop short, so that they cost nothing in a log that has none.
  fractions: List<Fraction> = [],
  // The turbines that its digester had numbered already, and the names of those it first met here.
  earlier_count: Size = 0,
  earlier_names: ProofOnly<List<List<u8>>> = proof_only([]),
  names: List<List<u8>> = [],
  line_count: Int = 0,
  // If there's a problem, it's in the last line that was counted.
  problem: records.Problem? = none,
  trail: ProofOnly<Trail> = proof_only(Trail {}),
  // All of the stretch that has been added.
  text: ProofOnly<List<u8>> = proof_only([]),
}

// The name for each number that its entries may have.
pub spec fn Digest.all_names(self) -> [List<u8>] { @earlier_names + @names }

pub spec fn Digest.has_distinct_names(self) -> Bool {
  names = @all_names()
  names.size <= 1 << 32 and every j in 0..names.size {
    names[j].size <= 1 << 48 and every i in 0..j { names[i] != names[j] }
  }
}

// Whether it has all the entries of a stretch that's finished.
pub spec fn Digest.is_whole(self, max_gap: Int) -> Bool {
  @trail.used.size == 0 and @trail.is_all_told_by(@entries, max_gap)
}

pub spec fn Digest.is_empty(self) -> Bool {
  @entries.size == 0
    and @line_count == 0
    and @trail == Trail {}
    and @text.size == 0
    and @problem is none
}

pub spec fn Digest.is_at_line_start(self) -> Bool {
  @text.size == 0 or @text[@text.size - 1] == '\n'
}

// Returns the exact time of the entry at this position. It's only kept for a boundary.
pub inline fn Digest.instant(self, at: Int) -> Instant {
  require @entries[at].is_boundary()

  Instant { second: @entries[at].time, fraction: @fractions.get(at) else no_fraction }
}

// Gives the last entry its fraction.
inline fn Digest.note_fraction(edit self, fraction: Fraction) {
  if fraction == no_fraction { return }
  @fractions.grow_to(@entries.size - 1, no_fraction)
  @fractions.push(fraction)
}

// Empties it for a new stretch, and keeps its memory.
pub fn Digest.reset(edit self) {
  claim @is_empty()

  @clear()
  @trail = proof_only(Trail {})
  @text = proof_only([])
}

// Empties it for the rest of the same stretch.
pub fn Digest.clear(edit self) {
  claim @trail.records == old @trail.records and @trail.used == old (@trail.used + @entries)
  claim every turbine: Int {
    @trail.told(@entries, turbine) == (old @trail).told(old @entries, turbine)
  }

  @trail = proof_only(Trail { ..@trail, used: @trail.used + @entries })
  @entries.clear()
  @fractions.clear()
  @names.clear()
  @line_count = 0
  @problem = none
}

const hint_bits = 11

// The least text that's skimmed between two looks for a round.
const min_pause = 256

pub type Digester {
  pub readonly source: Size,
  pub readonly max_gap: Size,
  scanner: Scanner = Scanner.new(),
  tracks: List<Track> = [],
  numbers: Map<List<u8>, u32> = Map(),
  // A second guess at a turbine's number, by a quick hash of its name.
  hints: List<u32> = List.filled(1 << hint_bits, 0),
  // The turbines that have had a record in this stretch, and the latest of them.
  present: List<u32> = [],
  last: u32 = 0,
  rota: Rota = Rota.new(),
  // How many bytes are left to skim before the next look for a round, and how many there were.
  wait: Int = min_pause,
  pause: Int = min_pause,
}
  claim @tracks.size == @numbers.size
  claim every number, entry in @numbers.entry_list() { entry.value == number }

// Whether it's partway through the stretch that this digest is of. Then an entry follows on only
// if there was no gap or step back before it, and only repeats have been left out.
pub spec fn Digester.is_in_step(self, digest: Digest) -> Bool {
  digest.line_count >= 0
    and digest.trail.is_told_by(digest.entries, @max_gap)
    and tracks.are_up_to_date(@tracks, digest.trail, @max_gap)
    and are_listed(@tracks, @present)
    and tracks.have_names(@tracks, @names())
    and digest.names.size <= @numbers.size
    and digest.names == @names()[@numbers.size - digest.names.size..]
}

spec fn are_listed(known: [Track], present: [u32]) -> Bool {
  every turbine: u32 {
    turbine >= known.size or known[turbine].is_absent() or present.has(turbine)
  }
}

// The turbines' names, in order of number.
pub spec fn Digester.names(self) -> [List<u8>] { @numbers.keys() }

// Whether the digest says who made it, and what that digester's numbers stand for.
pub spec fn Digester.has_signed(self, digest: Digest) -> Bool {
  digest.source == @source and digest.all_names() == @names() and digest.has_distinct_names()
}

// Whether it's between two stretches.
pub spec fn Digester.is_idle(self) -> Bool {
  tracks.have_names(@tracks, @names()) and every track in @tracks { track.is_absent() }
}

// Each of a log's digesters has to be a different source.
pub fn Digester.new(source: Size, max_gap: Size) -> Digester { Digester { source, max_gap } }

// Takes the stretch's next lines, and stops at a problem. Only the last of a log may lack its
// newline. The digest may be used and cleared between calls.
pub fn Digester.add(edit self, text: [u8], edit digest: Digest) {
  proved require digest.is_at_line_start()
  proved require @is_in_step(digest)
  claim @is_in_step(digest)
  claim digest.trail.used == old digest.trail.used
  claim digest.text == old digest.text + text
  claim @has_signed(digest)
  claim if old digest.names.size == 0 { digest.earlier_names == (old self).names() }

  @sign(edit digest)
  digest.text = proof_only(digest.text + text)
  var at = 0
  while at < text.size and digest.problem is none {
    invariant @is_in_step(digest) and digest.trail.used == old digest.trail.used

    // Each turbine that's met is named in the digest.
    invariant digest.all_names() == @names()

    if @wait <= 0 { at += @take_rounds(text[at..], edit digest) }
    start = at
    if @expects_short_line() {
      at = @skim(text.first_items(at + @wait + window), at, edit digest)
    }

    if at < text.size and at - start <= @wait {
      size = text[at..].find_or_end('\n')
      @add_line(text[at..at + size], edit digest)
      at += size + 1
    }

    @wait -= at - start
  }
}

inline fn Digester.sign(self, edit digest: Digest) {
  digest.source = @source
  digest.earlier_count = @numbers.size - digest.names.size
  digest.earlier_names = proof_only(@names()[..digest.earlier_count])
}

inline fn Digester.expects_short_line(self) -> Bool {
  @tracks.get(@last) is some(track) and @tracks[track.follower].can_match()
}

// Returns how many bytes it took. After a round that's out of the usual order, it takes the next to
// put the followers right. If there was no round at all, the log may have none, so it waits longer.
fn Digester.take_rounds(edit self, text: [u8], edit digest: Digest) -> Size {
  proved require @is_in_step(digest)
  claim @is_in_step(digest)
  claim digest.trail.used == old digest.trail.used

  var size = 0
  if not @tracks.is_empty() {
    taken = @rota.take_rounds(
      text,
      @scanner.pattern,
      edit @tracks,
      @last,
      @max_gap,
      edit digest.entries,
      edit digest.trail,
    )

    digest.line_count += taken.line_count
    (size, @last) = (taken.size, taken.last)
  }

  @pause = max(min_pause, 2 * if size > 0 { @rota.size } else { min(@pause, text.size) })
  @wait = min(@pause, text.size - size)
  size
}

// Brings each turbine up to its latest record. The next stretch may be from anywhere later.
pub fn Digester.finish(edit self, edit digest: Digest) {
  proved require @is_in_step(digest)
  claim digest.trail.is_all_told_by(digest.entries, @max_gap)
  claim digest.trail == old digest.trail
  claim @is_idle()
  claim @has_signed(digest)
  claim if (old self).has_signed(old digest) { digest.earlier_names == old digest.earlier_names }

  @sign(edit digest)
  for at, turbine in @present {
    invariant every other: u32 {
      heard = digest.trail.heard(other, @max_gap)
      if other < @tracks.size and not @tracks[other].is_absent() {
        @tracks[other].is_at(heard) and any later in at..@present.size { @present[later] == other }
      } else {
        digest.trail.told(digest.entries, other) == heard
      }
    }

    digest.catch_up(@tracks[turbine], turbine, proof_only(@max_gap))
    @tracks[turbine].time = absent
  }

  @present.clear()
  @wait = @rota.size
}

// The digester's max_gap, where only a proof needs it.
type GapLimit = ProofOnly<Int>

// Each record that's read is either kept or left out.
inline fn Digest.keep(edit self, entry: Entry, limit: GapLimit) {
  spec heard = old @trail.heard(entry.turbine, limit)
  proved require @trail.is_told_by(@entries, limit)
  proved require entry.is_break() or heard.is_followed_at(entry.time, limit)
  proved require not entry.is_break() or @trail.told(@entries, entry.turbine) == heard
  claim @trail.is_told_by(@entries, limit)
  claim @trail.is_next(old @trail, entry.turbine, entry.time, entry.word, limit)

  @entries.push(entry)
  @trail = proof_only(@trail.noting(entry.turbine, entry.time, entry.word, entry.is_break()))
}

inline fn Digest.leave_out(edit self, turbine: u32, time: Int, word: u64, limit: GapLimit) {
  spec heard = old @trail.heard(turbine, limit)
  proved require @trail.is_told_by(@entries, limit)
  proved require heard.is_followed_at(time, limit), word == heard.word
  claim @trail.is_told_by(@entries, limit)
  claim @trail.is_next(old @trail, turbine, time, word, limit)

  @trail = proof_only(@trail.noting(turbine, time, word, is_made_break: false))
}

// Repeats the turbine's latest record, which brings its ledger up to that time.
inline fn Digest.catch_up(edit self, track: Track, turbine: u32, limit: GapLimit) {
  proved require @trail.is_told_by(@entries, limit)
  proved require track.is_absent() or track.is_at(@trail.heard(turbine, limit))
  claim @trail.is_told_by(@entries, limit)
  claim @trail.told(@entries, turbine) == @trail.heard(turbine, limit)
  claim every other: Int {
    other == turbine or @trail.told(@entries, other) == @trail.told(old @entries, other)
  }

  @entries.push(Entry(track.time, track.word, turbine, :catch_up))
  @note_fraction(track.fraction)
}

// One comparison rules out both a gap and a step back to an earlier second.
inline fn follows_on(track: Track, time: Int, fraction: Fraction, max_gap: Size) -> Bool {
  claim if -(1 << 40) < time < 1 << 40 and track.time > -(1 << 40) {
    result
      == (0 <= time - track.time <= max_gap
        and not Instant { second: time, fraction }.is_earlier_in_second(track.instant()))
  }

  u64.wrap(time -% track.time) <= u64(max_gap)
    and not Instant { second: time, fraction }.is_earlier_in_second(track.instant())
}

inline fn hint_slot(tail: [u8]) -> Int {
  require tail.size == tail_width

  Int(tracks.name_hash(tail) >> (64 - hint_bits))
}

// Parses any line.
fn Digester.add_line(edit self, line: [u8], edit digest: Digest) {
  proved require @is_in_step(digest)
  claim @is_in_step(digest)
  claim digest.trail.used == old digest.trail.used
  claim if old digest.all_names() == (old self).names() { digest.all_names() == @names() }

  // The trail gets just the record that was parsed, under the number for its name.
  claim every Scanner.parse returned read {
    if read is some(record) {
      @numbers.get(record.turbine) is some(number) and any is_break: Bool {
        digest.trail == (old digest.trail).noting(number, record.time, record.word, is_break)
      }
    } else {
      digest.trail == old digest.trail
    }
  }

  digest.line_count += 1
  parsed = @scanner.parse(line) catch problem {
    digest.problem = problem
    return
  }

  Record { time, fraction, turbine: name, word } = parsed else return
  turbine = @find(name) else @enroll(name, edit digest)
  @tracks[@last].follower = turbine
  @last = turbine
  limit: GapLimit = proof_only(@max_gap)
  edit track = @tracks[turbine]
  if not follows_on(track, time, fraction, @max_gap) {
    digest.break_off(track, turbine, edit @present, limit)
    digest.keep(Entry(time, word, turbine, :break_at(digest.line_count)), limit)
    digest.note_fraction(fraction)
  } else if word != track.word {
    digest.keep(Entry(time, word, turbine, :new_word), limit)
  } else {
    digest.leave_out(turbine, time, word, limit)
  }

  (track.time, track.fraction, track.word) = (time, fraction, word)
  track.remember(line.cut(',').1 else panic("a record has three fields"))
  if track.can_match() { @hints[hint_slot(track.tail)] = turbine }
}

// The map is in order of number, so a guess can be checked without hashing.
inline fn Digester.find(self, name: [u8]) -> u32? {
  claim result == @numbers.get(name)
  claim if result is some(number) { @names()[number] == name }

  if @tracks.is_empty() { return none }
  guess = @tracks[@last].follower
  if @numbers.key_at(guess) == name { guess } else { @numbers.get(name) }
}

fn Digester.enroll(edit self, name: [u8], edit digest: Digest) -> u32 {
  proved require not @numbers.has(name)
  claim @names() == (old self).names() + [name] and result == old @numbers.size

  turbine = u32(@tracks.size)
  @numbers[name] = turbine
  @tracks.push(Track(follower: turbine))
  digest.names.push(name)
  turbine
}

// Makes ready for a record that doesn't follow on from its turbine's last.
inline fn Digest.break_off(
  edit self,
  track: Track,
  turbine: u32,
  edit present: List<u32>,
  limit: GapLimit,
) {
  proved require @trail.is_told_by(@entries, limit), track.is_at(@trail.heard(turbine, limit))
  claim @trail.is_told_by(@entries, limit)
  claim @trail.told(@entries, turbine) == @trail.heard(turbine, limit)

  if track.is_absent() { present.push(turbine) } else { @catch_up(track, turbine, limit) }
}

// Takes lines for as long as each has a time that fits the pattern, a name that's guessed and a
// tail that's short enough. Returns where it stopped.
simd fn Digester.skim(edit self, text: [u8], start: Size, edit digest: Digest) -> Size {
  proved require @is_in_step(digest)
  claim @is_in_step(digest)
  claim digest.trail.used == old digest.trail.used
  claim digest.trail.records.size - digest.line_count
    == old (digest.trail.records.size - digest.line_count)

  pattern = copy @scanner.pattern
  max_gap = @max_gap
  limit: GapLimit = proof_only(max_gap)
  edit known = @tracks[..]
  var at = start, last = Int(@last), line_count = digest.line_count
  while at + window <= text.size {
    invariant digest.trail.is_told_by(digest.entries, max_gap)
    invariant tracks.are_up_to_date(known, digest.trail, max_gap)
    invariant are_listed(known, @present) and tracks.have_names(known, @numbers.keys())
    invariant line_count >= 0 and digest.trail.used == old digest.trail.used

    line = text[at..at + window]
    if not pattern.fits(line) { break }
    (time, fraction) = (pattern.time_of(line), pattern.fraction_of(line))
    tail = line[pattern.size..pattern.size + tail_width]
    var turbine = known[last].follower, differences = known[turbine].differences(tail)
    if differences & known[turbine].name_mask != 0 {
      turbine = @hints[hint_slot(tail)]
      differences = known[turbine].differences(tail)
      if differences & known[turbine].name_mask != 0 { break }

      // A stretch's first record isn't the one that came after the last stretch.
      if not @present.is_empty() { known[last].follower = turbine }
    }

    edit track = known[turbine]
    is_new = differences & track.line_mask != 0
    if not follows_on(track, time, fraction, max_gap) {
      before = copy track
      if is_new and not track.read_word(line, pattern.size) { break }
      digest.break_off(before, turbine, edit @present, limit)
      digest.keep(Entry(time, track.word, turbine, :break_at(line_count + 1)), limit)
      digest.note_fraction(fraction)
    } else if is_new {
      if not track.read_word(line, pattern.size) { break }
      digest.keep(Entry(time, track.word, turbine, :new_word), limit)
    } else {
      digest.leave_out(turbine, time, track.word, limit)
    }

    // The line has this turbine's name, and the very bytes that its word was read from.
    proof tracks.names_are_alike(tail, track.tail, track.word_at)
    holds(proof_only(name_in(tail) == @numbers.keys()[turbine]))
    holds(proof_only(track.owns(tail) and tracks.start_alike(tail, track.tail, track.tail_size)))
    (track.time, track.fraction) = (time, fraction)
    at += pattern.size + track.tail_size
    line_count += 1
    last = turbine
  }

  @last = u32(last)
  digest.line_count = line_count
  at
}
