// Hands each record to its turbine, and at the end gives them all the same period.
import ./chatter { Threshold }
import ./legend { Legend }
import ./records { Record }
import ./seconds { Second }
import ./turbine { Event, Turbine }

pub type Refusal = bad_name | out_of_order(Second)

pub data Member { name: Text, turbine: Turbine }

pub type Fleet {
  legend: Frozen<Legend>,
  max_gap: Int,
  threshold: Threshold,
  members: List<Member> = [],
  positions: Map<List<u8>, Int> = Map(),
  // The position of the last record's turbine, and for each turbine, the one that last followed it.
  last: Int = 0,
  followers: List<Int> = [],
  // Every bit that has been on in any record.
  seen: u64 = 0,
  // This is empty between calls, and is only kept for its buffer.
  events: List<Event> = [],
}

// What's known once the last record has been read.
pub type Findings {
  pub readonly legend: Frozen<Legend>,
  pub readonly start: Second,
  pub readonly end: Second,
  pub readonly members: List<Member>,
  pub readonly undeclared: u64,
}
  claim every member in @members {
    member.turbine.ledger.running + member.turbine.ledger.stopped + member.turbine.ledger.unknown
      == @end - @start
  }

pub fn Fleet.new(take legend: Legend, max_gap: Int, threshold: Threshold) -> Fleet {
  Fleet { legend: Frozen.of(legend), max_gap, threshold }
}

// Calls `tell` with the turbine's name and each event that the record brings.
pub inline fn Fleet.add<E>(edit self, record: Record, tell: fn(Str, Event) fails E) {
  position = @find_or_enroll(record)
  edit member = @members[position]
  latest = member.turbine.ledger.end
  if record.time < latest { fail Refusal.out_of_order(latest) }

  // A new turbine sees its first record again here, which changes nothing.
  member.turbine.observe(record.time, record.word, @max_gap, edit @events)
  @seen |= record.word
  for event in @events { tell(member.name, event) }
  @events.clear()
}

// Logs tend to go through their turbines in the same order each time, or to stay on one, so a guess
// saves nearly all of the hashing.
inline fn Fleet.find_or_enroll(edit self, record: Record) -> Int {
  if @followers.get(@last) is some(guess) and @members[guess].name.bytes == record.turbine {
    @last = guess
    return guess
  }

  position = @positions.get(record.turbine) else @enroll(record)
  @followers[@last] = position
  @last = position
  position
}

fn Fleet.enroll(edit self, first: Record) -> Int {
  position = @members.size
  @members.push(Member {
    name: check_name(first.turbine),
    turbine: Turbine(@legend, @threshold, first.time, first.word, edit @events),
  })

  @positions[first.turbine] = position
  @followers.push(position)
  position
}

// Returns the turbines in order of name, or none if there were no records.
pub fn Fleet.finish<E>(take self, tell: fn(Str, Event) fails E) -> Findings? {
  var members = take @members
  members.sort_by(member => member.name[..])
  start = try members.map(member => member.turbine.ledger.start).min()
  end = try members.map(member => member.turbine.ledger.end).max()
  for at, edit member in members {
    invariant every done in members[..at] {
      done.turbine.ledger.start == start and done.turbine.ledger.end == end
    }

    var events = List<Event>()
    member.turbine.close(start, end, edit events)
    for event in events { tell(member.name, event) }
  }

  Findings { legend: @legend, start, end, members, undeclared: @seen & ~@legend.declared }
}

fn check_name(bytes: [u8]) -> Text {
  name = bytes.utf8() else fail Refusal.bad_name
  if name.is_empty() or name.chars.any(c => c.is_unsafe_to_print()) { fail Refusal.bad_name }
  name
}
