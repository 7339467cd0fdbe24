// A turbine's story decides its account, whether that's worked out from records or from entries.
part of accounts

spec fn of_turns(start: Account, turns: [Turn], terms: Terms) -> Account {
  claim if turns.last() is some(last) { result.is_open and result.word == last.word }

  turn = turns.last() else return start
  before = of_turns(start, turns[..turns.size - 1], terms)
  if not turn.is_break {
    return Account { ..before.held_until(turn.time, terms), is_open: true, word: turn.word }
  }

  caught_up = if turn.previous is some(time) { before.held_until(time, terms) } else { before }
  caught_up.after_record(turn.time, turn.word, terms)
}

spec fn begins_with_break(story: Story) -> Bool {
  first = story.turns.first() else return story.time is none
  first.is_break and first.previous is none
}

spec fn follows(account: Account, start: Account, story: Story, terms: Terms) -> Bool {
  if story.turns.size == 0 { return account == start }
  account == of_turns(start, story.turns, terms).held_until(story.time else account.time, terms)
    and account.word == story.word
}

proof fn records_follow_story(start: Account, records: [Reading], turbine: Int, terms: Terms) {
  spec story = stories.of_records(records, turbine, terms.max_gap)
  claim begins_with_break(story)
  claim follows(of_records(start, records, turbine, terms), start, story, terms)

  if records.size > 0 {
    records_follow_story(start, records[..records.size - 1], turbine, terms)
  }
}

proof fn entries_follow_story(start: Account, entries: [Entry], turbine: Int, terms: Terms) {
  spec story = stories.of_entries(Story {}, entries, turbine)
  claim if story.is_sound and begins_with_break(story) {
    follows(of_entries(start, entries, turbine, terms), start, story, terms)
  }

  if entries.size > 0 {
    entries_follow_story(start, entries[..entries.size - 1], turbine, terms)
  }
}
