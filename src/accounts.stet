// What a turbine's totals have to be, given all of its records, and why its entries give the same.
// This module is only for proofs.
part proofs/accounts

import ./entry { Entry }
import ./stories { Reading, Story, Trail, Turn }

pub spec data Terms { faults: u64, max_gap: Int }

// The seconds from a turbine's first record, at `start`, up to `time`.
pub spec data Account {
  is_open: Bool = false,
  start: Int = 0,
  time: Int = 0,
  word: u64 = 0,
  running: Int = 0,
  stopped: Int = 0,
  unknown: Int = 0,
  has_gone_back: Bool = false,
}

pub spec fn Account.held_until(self, time: Int, terms: Terms) -> Account {
  if @word & terms.faults == 0 {
    Account { ..self, time, running: @running + time - @time }
  } else {
    Account { ..self, time, stopped: @stopped + time - @time }
  }
}

// The rule for each pair of a turbine's records. The first one's word holds until the second,
// unless there's a gap between them, all of which is unknown.
pub spec fn Account.after_record(self, time: Int, word: u64, terms: Terms) -> Account {
  if not @is_open { return Account { is_open: true, start: time, time, word } }
  if time < @time { return Account { ..self, time, word, has_gone_back: true } }
  if time - @time > terms.max_gap {
    return Account { ..self, time, word, unknown: @unknown + time - @time }
  }

  Account { ..@held_until(time, terms), word }
}

pub spec fn of_records(start: Account, records: [Reading], turbine: Int, terms: Terms) -> Account {
  last = records.last() else return start
  before = of_records(start, records[..records.size - 1], turbine, terms)
  if last.turbine == turbine { before.after_record(last.time, last.word, terms) } else { before }
}

pub spec fn Account.only_changes_statuses(self, entry: Entry, terms: Terms) -> Bool {
  @is_open
    and not entry.is_boundary()
    and entry.word != @word
    and entry.word & terms.faults == @word & terms.faults
}

// What the fleet does. It trusts an entry that follows on, and lets the time fall behind while
// only statuses change.
pub spec fn Account.after_entry(self, entry: Entry, terms: Terms) -> Account {
  if entry.is_break() or not @is_open { return @after_record(entry.time, entry.word, terms) }
  if @only_changes_statuses(entry, terms) { return Account { ..self, word: entry.word } }
  Account { ..@held_until(entry.time, terms), word: entry.word }
}

pub spec fn of_entries(start: Account, entries: [Entry], turbine: Int, terms: Terms) -> Account {
  claim result == start or any entry in entries { entry.turbine == turbine }

  last = entries.last() else return start
  before = of_entries(start, entries[..entries.size - 1], turbine, terms)
  if last.turbine == turbine { before.after_entry(last, terms) } else { before }
}

// A finished stretch's entries give just the totals that all its records would. So those that were
// left out change nothing, and the time has caught up.
pub proof fn entries_are_enough(
  start: Account,
  trail: Trail,
  entries: [Entry],
  turbine: u32,
  terms: Terms,
) {
  require trail.is_all_told_by(entries, terms.max_gap)
  claim of_entries(of_entries(start, trail.used, turbine, terms), entries, turbine, terms)
    == of_records(start, trail.records, turbine, terms)

  entries_join(start, trail.used, entries, turbine, terms)
  stories.entries_join(Story {}, trail.used, entries, turbine)
  records_follow_story(start, trail.records, turbine, terms)
  entries_follow_story(start, trail.used + entries, turbine, terms)
}

pub proof fn entries_join(
  start: Account,
  first: [Entry],
  second: [Entry],
  turbine: Int,
  terms: Terms,
) {
  claim of_entries(start, first + second, turbine, terms)
    == of_entries(of_entries(start, first, turbine, terms), second, turbine, terms)

  if second.size > 0 {
    entries_join(start, first, second[..second.size - 1], turbine, terms)
  }
}
