// What it means for a digest's entries to stand for all the records of a stretch of a log. This
// module is only for proofs.
//
// A turbine's story is what's left of its records without their repeats. It can be worked out from
// the records, or from the entries, and a digester has to prove that the two are the same.
import ./entry { Entry }

// Any record that a digester has read, whether or not it made an entry of it. It may make a break
// of any record, as it does of one whose fraction goes back, since the fleet checks those itself.
pub spec data Reading { turbine: Int, time: Int, word: u64, is_made_break: Bool }

// A record that has a new word, or is a break: the first record, or one after a gap or a step back
// in time. A break also has the time of the record before it.
pub spec data Turn { time: Int, word: u64, is_break: Bool = false, previous: Int? = none }

pub spec data Story {
  turns: List<Turn> = [],
  word: u64 = 0,
  // The time that the story has been brought up to, if that's known.
  time: Int? = none,
  // This is false if a break was ever told before the story was up to date.
  is_sound: Bool = true,
}

pub spec fn Story.is_followed_at(self, time: Int, max_gap: Int) -> Bool {
  @time is some(latest) and 0 <= time - latest <= max_gap
}

pub spec fn Story.after_record(self, record: Reading, max_gap: Int) -> Story {
  (time, word) = (record.time, record.word)
  if record.is_made_break or not @is_followed_at(time, max_gap) {
    return Story {
      turns: @turns + [Turn { time, word, is_break: true, previous: @time }],
      word,
      time,
    }
  }

  Story { turns: if word == @word { @turns } else { @turns + [Turn { time, word }] }, word, time }
}

// An entry with a new word doesn't count as bringing the story up to date, as the fleet may leave
// its ledger behind.
pub spec fn Story.after_entry(self, entry: Entry) -> Story {
  (time, word) = (Int(entry.time), entry.word)
  if entry.is_break() {
    return Story {
      turns: @turns + [Turn { time, word, is_break: true, previous: @time }],
      word,
      time,
      is_sound: @is_sound and (@time is not none or @turns.size == 0),
    }
  }

  if word == @word { return Story { ..self, time } }
  Story { ..self, turns: @turns + [Turn { time, word }], word, time: none }
}

pub spec fn of_records(records: [Reading], turbine: Int, max_gap: Int) -> Story {
  claim result.is_sound and (result.time is none) == (result.turns.size == 0)

  last = records.last() else return Story {}
  before = of_records(records[..records.size - 1], turbine, max_gap)
  if last.turbine == turbine { before.after_record(last, max_gap) } else { before }
}

pub spec fn of_entries(start: Story, entries: [Entry], turbine: Int) -> Story {
  last = entries.last() else return start
  before = of_entries(start, entries[..entries.size - 1], turbine)
  if last.turbine == turbine { before.after_entry(last) } else { before }
}

// What a digest keeps of its stretch for the proofs alone: every record, and the entries that have
// been used and dropped.
pub spec data Trail { records: List<Reading> = [], used: List<Entry> = [] }

pub spec fn Trail.heard(self, turbine: Int, max_gap: Int) -> Story {
  of_records(@records, turbine, max_gap)
}

pub spec fn Trail.told(self, entries: [Entry], turbine: Int) -> Story {
  of_entries(of_entries(Story {}, @used, turbine), entries, turbine)
}

pub spec fn Trail.noting(self, turbine: Int, time: Int, word: u64, is_made_break: Bool) -> Trail {
  Trail { ..self, records: @records + [Reading { turbine, time, word, is_made_break }] }
}

// Whether it has one more record than the trail before, and that's this one.
pub spec fn Trail.is_next(
  self,
  before: Trail,
  turbine: Int,
  time: Int,
  word: u64,
  max_gap: Int,
) -> Bool {
  @used == before.used
    and @records.size == before.records.size + 1
    and @heard(turbine, max_gap).time == time
    and @heard(turbine, max_gap).word == word
    and every other: Int {
      other == turbine or @heard(other, max_gap) == before.heard(other, max_gap)
    }
}

// Whether the entries tell each turbine's story, though perhaps not up to its latest record.
pub spec fn Trail.is_told_by(self, entries: [Entry], max_gap: Int) -> Bool {
  every turbine: Int {
    told = @told(entries, turbine)
    heard = @heard(turbine, max_gap)
    told.is_sound
      and told.turns == heard.turns
      and told.word == heard.word
      and (told.time is none or heard.time is not none)
  }
}

// Whether they tell all of it.
pub spec fn Trail.is_all_told_by(self, entries: [Entry], max_gap: Int) -> Bool {
  every turbine: u32 { @told(entries, turbine) == @heard(turbine, max_gap) }
}

pub proof fn entries_join(start: Story, first: [Entry], second: [Entry], turbine: Int) {
  claim of_entries(start, first + second, turbine)
    == of_entries(of_entries(start, first, turbine), second, turbine)

  if second.size > 0 {
    entries_join(start, first, second[..second.size - 1], turbine)
  }
}
