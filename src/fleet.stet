// Hands each record to its turbine, and at the end gives them all the same period.
import ./chatter { Threshold }
import ./digest { Digest }
import ./stories { Entry }
import ./legend { Legend }
import ./records { Record }
import ./seconds { Second }
import ./turbine { Event, Turbine }

pub type Refusal = unreadable(records.Problem) | bad_name | out_of_order(Second)

pub data BadLine { line: Int, refusal: Refusal }

// A turbine takes 4 KB, so it's boxed, and isn't moved when the list grows or is sorted.
pub data Member { name: Text, turbine: Box<Turbine> }

pub type Fleet {
  legend: Frozen<Legend>,
  pub readonly max_gap: Size,
  threshold: Threshold,
  members: List<Member> = [],
  positions: Map<List<u8>, Int> = Map(),
  // The position of the last turbine that was looked up, and for each turbine, the one that last
  // followed it.
  last: Int = 0,
  followers: List<Int> = [],
  // For each of this log's digesters, the positions of the turbines that it has numbered.
  numberings: List<List<Int>> = [],
  line_count: Int = 0,
  // Every bit that has been on in any record.
  seen: u64 = 0,
  // This is empty between calls, and is only kept for its buffer.
  events: List<Event> = [],
}

// What's known once the last record has been read.
pub type Findings {
  pub readonly legend: Frozen<Legend>,
  pub readonly start: Second,
  pub readonly end: Second,
  pub readonly members: List<Member>,
  pub readonly undeclared: u64,
}
  claim every member in @members {
    member.turbine.ledger.running + member.turbine.ledger.stopped + member.turbine.ledger.unknown
      == @end - @start
  }

pub fn Fleet.new(take legend: Frozen<Legend>, max_gap: Size, threshold: Threshold) -> Fleet {
  Fleet { legend, max_gap, threshold }
}

// Each log has its own lines and its own digesters.
pub fn Fleet.begin_log(edit self) {
  @line_count = 0
  @numberings.clear()
}

// Takes the next digest of a log, and calls `tell` with a turbine's name and each event that the
// digest brings, up to any bad line.
pub fn Fleet.add(edit self, digest: Digest, tell: fn(Str, Event)) {
  @numberings.grow_to(digest.source + 1, [])
  var names = digest.names.split(','), at = 0
  loop {
    at += @change_statuses(digest.source, digest.entries[at..])
    entry = digest.entries.get(at) else break
    at += 1
    if entry.turbine == @numberings[digest.source].size {
      name = names.next() else panic("each new turbine has a name")
      position = @find_or_enroll(Record {
        time: entry.time,
        turbine: name,
        word: entry.word,
      }) catch refusal {
        fail BadLine { line: @line_count + entry.line, refusal }
      }

      @numberings[digest.source].push(position)
    }

    @observe(@numberings[digest.source][entry.turbine], entry, tell)
  }

  @line_count += digest.line_count
  if digest.problem is some(problem) {
    fail BadLine { line: @line_count, refusal: :unreadable(problem) }
  }
}

// Takes entries for as long as they change statuses and nothing else, as most do. Returns how many
// it took. A digester ends each run of such entries with one that only moves the time on.
simd fn Fleet.change_statuses(edit self, source: Size, entries: [Entry]) -> Size {
  positions = @numberings[source][..]
  edit members = @members[..]
  faults = @legend.faults
  var seen = @seen, count = 0
  for entry in entries {
    if entry.line != 0 { break }
    edit turbine = members[positions[entry.turbine]].turbine
    if entry.word == turbine.word or entry.word & faults != turbine.word & faults { break }
    turbine.change_statuses(entry.time, entry.word)
    seen |= entry.word
    count += 1
  }

  @seen = seen
  count
}

inline fn Fleet.observe(edit self, position: Int, entry: Entry, tell: fn(Str, Event)) {
  edit member = @members[position]
  latest = member.turbine.ledger.end
  if entry.time < latest {
    fail BadLine { line: @line_count + entry.line, refusal: :out_of_order(latest) }
  }

  // A new turbine sees its first record again here, which changes nothing.
  max_gap = if entry.line == 0 { Int.max_value() } else { @max_gap }
  member.turbine.observe(entry.time, entry.word, max_gap, edit @events)
  @seen |= entry.word
  for event in @events { tell(member.name, event) }
  @events.clear()
}

// Logs tend to go through their turbines in the same order each time, or to stay on one, so a guess
// saves nearly all of the hashing.
inline fn Fleet.find_or_enroll(edit self, record: Record) -> Int {
  if @followers.get(@last) is some(guess) and @members[guess].name.bytes == record.turbine {
    @last = guess
    return guess
  }

  position = @positions.get(record.turbine) else @enroll(record)
  @followers[@last] = position
  @last = position
  position
}

fn Fleet.enroll(edit self, first: Record) -> Int {
  position = @members.size
  @members.push(Member {
    name: check_name(first.turbine),
    turbine: Box.of(Turbine(@legend, @threshold, first.time, first.word, edit @events)),
  })

  @positions[first.turbine] = position
  @followers.push(position)
  position
}

// Returns the turbines in order of name, or none if there were no records.
pub fn Fleet.finish(take self, tell: fn(Str, Event)) -> Findings? {
  var members = take @members
  members.sort_by(member => member.name[..])
  start = try members.map(member => member.turbine.ledger.start).min()
  end = try members.map(member => member.turbine.ledger.end).max()
  for at, edit member in members {
    invariant every done in members[..at] {
      done.turbine.ledger.start == start and done.turbine.ledger.end == end
    }

    var events = List<Event>()
    member.turbine.close(start, end, edit events)
    for event in events { tell(member.name, event) }
  }

  Findings { legend: @legend, start, end, members, undeclared: @seen & ~@legend.declared }
}

fn check_name(bytes: [u8]) -> Text {
  name = bytes.utf8() else fail Refusal.bad_name
  if name.is_empty() or name.chars.any(c => c.is_unsafe_to_print()) { fail Refusal.bad_name }
  name
}
