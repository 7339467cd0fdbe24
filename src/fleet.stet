// Hands each record to its turbine, and at the end gives them all the same period.
part proofs/fleet

import ./accounts { Account, Terms }
import ./chatter { Threshold }
import ./digest { Digest }
import ./entry { Entry }
import ./legend { Legend }
import ./records
import ./seconds { Instant, Second }
import ./stories { Reading }
import ./turbine { Event, Gap, Turbine }
import ./turbine_names

pub type Refusal = unreadable(records.Problem) | bad_name(turbine_names.Flaw) | out_of_order(Second)

pub data BadLine { line: Int, refusal: Refusal }

// The period was to end before the latest record.
pub data EndsTooEarly { latest: Second }

pub data Member {
  name: Text,
  // A turbine takes 4 KB, so it's boxed, and isn't moved when the list grows or is sorted.
  turbine: Box<Turbine>,
  // The exact time of its latest entry that was a boundary, which the next break can't be before.
  boundary: Instant,
}

pub type Fleet {
  legend: Frozen<Legend>,
  pub readonly max_gap: Size,
  settle: Size,
  threshold: Threshold,
  is_monthly: Bool,
  members: List<Member> = [],
  positions: Map<List<u8>, Int> = Map(),
  // For each of this log's digesters, the positions of the turbines that it has numbered.
  numberings: List<List<Int>> = [],
  line_count: Int = 0,
  // Every bit that has been on in any record.
  seen: u64 = 0,
  // This is empty between calls, and is only kept for its buffer.
  events: List<Event> = [],
}
  claim is_index(@positions, @members)
  claim every member in @members { member.turbine.legend.faults == @legend.faults }
  claim every numbering in @numberings {
    every position in numbering { 0 <= position < @members.size }
  }

pub spec fn Fleet.terms(self) -> Terms { Terms { faults: @legend.faults, max_gap: @max_gap } }

// The totals of the turbine with this name.
pub spec fn Fleet.account(self, name: [u8]) -> Account {
  position = @positions.get(name) else return Account {}
  member = @members.get(position) else return Account {}
  member.turbine.account()
}

// Whether these are the turbines that it knows a digester to have numbered, in order.
pub spec fn Fleet.has_numbering(self, source: Int, names: [List<u8>]) -> Bool {
  numbering = @numberings.get(source) else return names.size == 0
  numbering.size == names.size
    and every number in 0..names.size { @positions.get(names[number]) == numbering[number] }
}

// Whether this is the next digest from its digester.
pub spec fn Fleet.is_ready_for(self, digest: Digest) -> Bool {
  @has_numbering(digest.source, digest.earlier_names) and digest.has_distinct_names()
}

// Whether it's the fleet from before, with each entry given to the turbine that its number names.
pub spec fn Fleet.has_entered(self, before: Fleet, names: [List<u8>], entries: [Entry]) -> Bool {
  (every entry in entries { entry.turbine < names.size })
    and (every number in 0..names.size {
      @account(names[number])
        == accounts.of_entries(before.account(names[number]), entries, number, @terms())
    })
    and every other: List<u8> { names.has(other) or @account(other) == before.account(other) }
}

// Whether its totals are just what they'd be if every one of these records had been taken in turn.
pub spec fn Fleet.has_counted(self, before: Fleet, names: [List<u8>], records: [Reading]) -> Bool {
  (every number in 0..names.size {
    @account(names[number])
      == accounts.of_records(before.account(names[number]), records, number, @terms())
  }) and every other: List<u8> { names.has(other) or @account(other) == before.account(other) }
}

// What's known once the last record has been read.
pub type Findings {
  pub readonly legend: Frozen<Legend>,
  pub readonly start: Second,
  pub readonly end: Second,
  pub readonly members: List<Member>,
  pub readonly undeclared: u64,
}
  claim every member in @members {
    member.turbine.ledger.running + member.turbine.ledger.stopped + member.turbine.ledger.unknown
      == @end - @start
  }
  claim every member in @members {
    member.turbine.ledger.start == @start and member.turbine.ledger.end == @end
  }

pub fn Fleet.new(
  take legend: Frozen<Legend>,
  max_gap: Size,
  settle: Size,
  threshold: Threshold,
  is_monthly: Bool,
) -> Fleet {
  Fleet { legend, max_gap, settle, threshold, is_monthly }
}

// Each log has its own lines and its own digesters.
pub fn Fleet.begin_log(edit self) {
  claim every source: Size { @has_numbering(source, []) }

  @line_count = 0
  @numberings.clear()
}

// Takes the next digest of a log, and calls `tell` with a turbine's name and each event that the
// digest brings, up to any bad line.
pub fn Fleet.add(edit self, digest: Digest, tell: fn(Str, Event)) {
  spec names = digest.all_names()
  spec is_next = (old self).is_ready_for(digest)
  claim @terms() == (old self).terms()
  claim if succeeds and is_next { @has_entered(old self, names, digest.entries) }
  claim if succeeds and is_next { @has_numbering(digest.source, names) }
  claim every source: Size {
    every known: List<List<u8>> {
      if source != digest.source and (old self).has_numbering(source, known) {
        @has_numbering(source, known)
      }
    }
  }

  // A digest of a whole stretch, as a piece's is, counts for every record in that stretch.
  claim if succeeds and is_next and digest.is_whole(@max_gap) {
    @has_counted(old self, names, digest.trail.records)
  } by {
    entering_counts_all(self, old self, digest)
  }

  // A line that couldn't be read is never passed over.
  claim if digest.problem is not none { fails }

  @numberings.grow_to(digest.source + 1, [])
  if @numberings[digest.source].size != digest.earlier_count {
    panic("a digester's digests come in order")
  }

  @take_entries(digest, tell)
  @line_count += digest.line_count
  if digest.problem is some(problem) {
    fail BadLine { line: @line_count, refusal: :unreadable(problem) }
  }
}

// Takes turns between a run of entries that only change statuses, and one that does more.
fn Fleet.take_entries(edit self, digest: Digest, tell: fn(Str, Event)) {
  spec names = digest.all_names()
  spec is_next = (old self).is_ready_for(digest)
  proved require @numberings.get(digest.source)?.size == digest.earlier_count
  claim if succeeds and is_next { @has_entered(old self, names, digest.entries) }
  claim if succeeds and is_next { @has_numbering(digest.source, names) }
  claim @keeps_positions(old self)
  claim every source: Int {
    source == digest.source or @numberings.get(source) == (old @numberings).get(source)
  }

  var at = 0
  while at < digest.entries.size {
    invariant 0 <= at <= digest.entries.size and @keeps_positions(old self)
    invariant if is_next { @has_begun_numbering(digest) }
    invariant if is_next { @has_entered(old self, names, digest.entries[..at]) }

    if not digest.entries[at].is_boundary() {
      spec (before, start) = (self, at)
      at += @change_statuses(digest.source, digest.entries[at..])
      proof statuses_join(old self, before, self, digest, start, at)
    }

    entry = digest.entries.get(at) else break
    if entry.turbine == @numberings[digest.source].size { @number_turbine(digest, at) }
    position = @numberings[digest.source][entry.turbine]
    if entry.is_boundary() { @pass_boundary(position, entry, digest.instant(at)) }
    @observe(position, entry, tell)
    at += 1
  }

  if @numberings[digest.source].size != digest.earlier_count + digest.names.size {
    panic("each new turbine has an entry")
  }
}

// Takes entries for as long as they change statuses and nothing else, as most do. Returns how many
// it took. Their turbines' ledgers fall behind, until the catch-up at the latest.
simd fn Fleet.change_statuses(edit self, source: Size, entries: [Entry]) -> Size {
  require source < @numberings.size
  spec numbering = old @numberings[source]
  spec terms = (old self).terms()
  claim result <= entries.size
  claim have_entered(@members, old @members, numbering, entries[..result], terms)
  claim if entries.get(result) is some(next) and not next.is_boundary() {
    next.turbine < numbering.size
      and not @members[numbering[next.turbine]].turbine.account().only_changes_statuses(next, terms)
  }

  positions = @numberings[source][..]
  edit members = @members[..]
  faults = @legend.faults
  var seen = @seen, count = 0
  for at, entry in entries {
    invariant count == at
    invariant have_entered(members, old @members, numbering, entries[..at], terms)

    if entry.is_boundary() { break }
    edit turbine = members[positions[entry.turbine]].turbine
    if entry.word == turbine.word or entry.word & faults != turbine.word & faults { break }
    turbine.change_statuses(entry.time, entry.word)
    seen |= entry.word
    count += 1
  }

  @seen = seen
  count
}

// Takes a digester's first entry of a turbine, and notes which member its number stands for.
inline fn Fleet.number_turbine(edit self, digest: Digest, at: Int) {
  entry = digest.entries[at]
  name =
    digest.names.get(entry.turbine - digest.earlier_count) else panic("each new turbine has a name")
  position = @find_or_enroll(name, entry, digest.instant(at))
  @numberings[digest.source].push(position)
}

// Returns the position of the turbine with this name. If it's new, it starts from this entry.
fn Fleet.find_or_enroll(edit self, name: [u8], first: Entry, instant: Instant) -> Int {
  spec before = (old self).account(name)
  claim if succeeds { @positions.get(name) == result }
  claim if succeeds {
    @account(name)
      == if before.is_open { before } else { before.after_record(first.time, first.word, @terms()) }
  }

  claim every other: List<u8> {
    other == name or @account(other) == (old self).account(other)
  }

  claim @keeps_positions(old self)

  if @positions.get(name) is some(known) { return known }
  position = @members.size
  @members.push(Member {
    name: turbine_names.parse(name) catch flaw { fail @bad_line(first, :bad_name(flaw)) },
    turbine: Box.of(
      Turbine(@legend, @settle, @threshold, @is_monthly, first.time, first.word, edit @events)
    ),
    boundary: instant,
  })

  @positions[name] = position
  position
}

// Refuses a break that's out of order. A digester has checked the order of every other entry.
inline fn Fleet.pass_boundary(edit self, position: Int, entry: Entry, instant: Instant) {
  edit member = @members[position]
  latest = member.turbine.ledger.end
  if entry.is_break() and (entry.time < latest or instant.is_earlier_in_second(member.boundary)) {
    fail @bad_line(entry, :out_of_order(latest))
  }

  member.boundary = instant
}

inline fn Fleet.observe(edit self, position: Int, entry: Entry, tell: fn(Str, Event)) {
  require 0 <= position < @members.size
  spec name = old @members[position].name.bytes
  spec before = (old self).account(name)
  claim if succeeds and not before.only_changes_statuses(entry, @terms()) {
    @account(name) == before.after_entry(entry, @terms())
  }

  claim every other: List<u8> {
    other == name or @account(other) == (old self).account(other)
  }

  edit member = @members[position]
  gap: Gap = if entry.is_break() { :if_over(@max_gap) } else { :ruled_out }

  // A new turbine sees its first record again here, which changes nothing.
  member.turbine.observe(entry.time, entry.word, gap, edit @events)
  @seen |= entry.word
  for event in @events { tell(member.name, event) }
  @events.clear()
}

fn Fleet.bad_line(self, entry: Entry, refusal: Refusal) -> BadLine {
  :break_at(line) =
    entry.kind() else panic("a digester makes a break of any record that may be bad")
  BadLine { line: @line_count + line, refusal }
}

// `until` counts as one more record with the last word, so a gap before it is unknown.
spec fn Member.is_closing_of(self, account: Account, until: Second?, terms: Terms) -> Bool {
  closed = if until is some(end) { account.after_record(end, account.word, terms) } else { account }
  account.is_open
    and @turbine.ledger.running == closed.running
    and @turbine.ledger.stopped == closed.stopped
}

// Returns the turbines in order of name, or none if there were no records. The period ends at
// `until`, if that's given, and otherwise at the latest record.
pub fn Fleet.finish(take self, until: Second?, tell: fn(Str, Event)) -> Findings? {
  claim fails
    == (until is some(end) and any member in old @members { member.turbine.ledger.end > end })
  claim if succeeds { (result is none) == (old @members.size == 0) }

  // Each turbine keeps its totals. All the time that's added is unknown, unless a last word holds.
  claim if succeeds and result is some(findings) {
    findings.members.size == old @members.size and every member in findings.members {
      member.is_closing_of((old self).account(member.name.bytes), until, (old self).terms())
    }
  }

  // The period begins with some turbine's records, and ends at `until` or else with some turbine's.
  claim if succeeds and result is some(findings) {
    (any member in old @members { member.turbine.ledger.start == findings.start })
      and if until is some(end) {
        findings.end == end
      } else {
        any member in old @members { member.turbine.ledger.end == findings.end }
      }
  }

  var members = take @members
  members.sort_by(member => member.name[..])
  start = try members.map(member => member.turbine.ledger.start).min()
  latest = try members.map(member => member.turbine.ledger.end).max()
  end = until else latest
  if latest > end { fail EndsTooEarly { latest } }
  for edit member in members {
    var events = List<Event>()
    member.turbine.close(start, end, @max_gap, holds_last_word: until is not none, edit events)
    for event in events { tell(member.name, event) }
  }

  Findings { legend: @legend, start, end, members, undeclared: @seen & ~@legend.declared }
}
