// Why the records that a turbine never observes change none of its totals or events, why its
// settling time changes no blame, why its diary changes no total or event, and why a passing fault
// can't take the charge for the rest of a stoppage.
part of turbine

// Whether they have the same totals, and will blame and charge the same faults from now on.
spec fn Turbine.is_like(self, other: Turbine) -> Bool {
  identical(@legend, other.legend)
    and @settle == other.settle
    and @word == other.word
    and @stoppage == other.stoppage
    and (every fault: Bit { @charge_on_return(fault) == other.charge_on_return(fault) })
    and @ledger == other.ledger
    and @began == other.began
    and @took_over == other.took_over
    and every bit in 0..bit_count {
      not has(@legend.faults, bit) or @on_since[bit] == other.on_since[bit]
    }
}

// Gives a turbine a record that changes no fault, and then any other, with no gap before either.
// It makes no difference whether the first is observed, or is left out or only changes statuses.
pub fn shortcuts_change_nothing(
  turbine: Turbine,
  first: (Second, u64),
  second: (Second, u64),
) -> ProofOnly<Bool> {
  require first.1 & turbine.legend.faults == turbine.word & turbine.legend.faults
  claim result

  var plain = copy turbine, plain_events = List<Event>()
  plain.observe(first.0, first.1, gap: :ruled_out, edit plain_events)
  var fast = copy turbine, fast_events = List<Event>()
  if first.1 != fast.word { fast.change_statuses(first.0, first.1) }
  prove plain.stoppage == fast.stoppage and plain_events == fast_events

  // A status is never interrupted, so the same faults still are.
  prove every fault: Bit {
    plain.charge_on_return(fault) == fast.charge_on_return(fault)
  }

  plain.observe(second.0, second.1, gap: :ruled_out, edit plain_events)
  fast.observe(second.0, second.1, gap: :ruled_out, edit fast_events)

  // These steps keep the search short.
  prove every bit in 0..bit_count {
    not has(fast.legend.faults, bit) or plain.on_since[bit] == fast.on_since[bit]
  }

  prove plain.stoppage == fast.stoppage
  prove plain.ledger == fast.ledger
  proof_only(fast.is_like(plain) and fast_events == plain_events)
}

// Nor does it make a difference to any month. That the two end with the same stoppage was just
// shown.
pub fn shortcuts_change_no_month(
  turbine: Turbine,
  first: (Second, u64),
  second: (Second, u64),
) -> ProofOnly<Bool> {
  require first.1 & turbine.legend.faults == turbine.word & turbine.legend.faults
  claim result

  var plain = copy turbine, fast = copy turbine, events = List<Event>()
  plain.observe(first.0, first.1, gap: :ruled_out, edit events)
  if first.1 != fast.word { fast.change_statuses(first.0, first.1) }
  prove plain.stoppage == turbine.stoppage
  plain.observe(second.0, second.1, gap: :ruled_out, edit events)
  fast.observe(second.0, second.1, gap: :ruled_out, edit events)
  proof_only(
    if plain.stoppage == fast.stoppage and plain.diary is some(one) and fast.diary is some(other) {
      one.is_like(other)
    }
  )
}

// Whether they have the same `blamed_s` and the same running, stopped and unknown seconds, and will
// blame the same faults from now on. Their settling times and first causes may differ.
spec fn Turbine.blames_like(self, other: Turbine) -> Bool {
  identical(@legend, other.legend)
    and @account() == other.account()
    and @ledger.by_holder == other.ledger.by_holder
    and @stoppage?.holder == other.stoppage?.holder
    and every bit in 0..bit_count { @on_since[bit] == other.on_since[bit] }
}

// Two turbines with the same first record blame alike, whatever their settling times.
pub fn any_settling_starts_alike(
  legend: Frozen<Legend>,
  settles: (Size, Size),
  threshold: Threshold,
  is_monthly: Bool,
  time: Second,
  word: u64,
) -> ProofOnly<Bool> {
  claim result

  var events = List<Event>()
  one = Turbine(legend, settles.0, threshold, is_monthly, time, word, edit events)
  other = Turbine(legend, settles.1, threshold, is_monthly, time, word, edit events)
  proof_only(one.blames_like(other))
}

// They still do after any record, whichever way it's taken.
pub fn any_settling_stays_alike(
  take one: Turbine,
  take other: Turbine,
  time: Second,
  word: u64,
  gap: Gap,
  is_shortcut: Bool,
) -> ProofOnly<Bool> {
  proved require one.blames_like(other)
  claim result

  var events = List<Event>()
  if is_shortcut {
    one.change_statuses(time, word)
    other.change_statuses(time, word)
  } else {
    one.observe(time, word, gap, edit events)
    other.observe(time, word, gap, edit events)

    // These steps keep the search short.
    prove every bit in 0..bit_count { one.on_since[bit] == other.on_since[bit] }
    prove one.stoppage?.holder == other.stoppage?.holder
  }

  proof_only(one.blames_like(other))
}

// And they do once the records have ended.
pub fn any_settling_ends_alike(
  take one: Turbine,
  take other: Turbine,
  start: Second,
  end: Second,
  max_gap: Size,
  holds_last_word: Bool,
) -> ProofOnly<Bool> {
  proved require one.blames_like(other)
  claim result

  var events = List<Event>()
  one.close(start, end, max_gap, holds_last_word, edit events)
  other.close(start, end, max_gap, holds_last_word, edit events)
  proof_only(one.blames_like(other))
}

// Turbines that are alike still are after any record, and tell the same events, whether or not each
// has a diary.
pub fn any_diary_stays_alike(
  take one: Turbine,
  take other: Turbine,
  time: Second,
  word: u64,
  gap: Gap,
) -> ProofOnly<Bool> {
  proved require one.is_like(other)
  claim result

  var events = List<Event>(), other_events = List<Event>()
  one.observe(time, word, gap, edit events)
  other.observe(time, word, gap, edit other_events)
  prove every bit in 0..bit_count {
    not has(one.legend.faults, bit) or one.on_since[bit] == other.on_since[bit]
  }

  prove one.stoppage == other.stoppage
  prove one.ledger == other.ledger
  proof_only(one.is_like(other) and events == other_events)
}

// And they still are once the records have ended.
pub fn any_diary_ends_alike(
  take one: Turbine,
  take other: Turbine,
  start: Second,
  end: Second,
  max_gap: Size,
  holds_last_word: Bool,
) -> ProofOnly<Bool> {
  proved require one.is_like(other)
  claim result

  var events = List<Event>(), other_events = List<Event>()
  one.close(start, end, max_gap, holds_last_word, edit events)
  other.close(start, end, max_gap, holds_last_word, edit other_events)
  proof_only(one.is_like(other) and events == other_events)
}

// Gives a turbine any records that come after its stoppage has settled, with no gap, and in which
// the fault that has the blame stays on. Whatever came and went, if that fault has the blame at the
// end, then the same fault is charged as at the start.
pub fn interruptions_change_no_charge(
  take turbine: Turbine,
  start: Stoppage,
  records: [(Second, u64)],
) -> ProofOnly<Bool> {
  require turbine.stoppage == start
  require every (time, word) in records {
    time - start.since > turbine.settle and has(word, start.holder)
  }

  claim result

  var events = List<Event>()
  for (time, word) in records {
    invariant turbine.stoppage is some(now)
      and now.since == start.since
      and if now.holder == start.holder {
        now.charged == start.charged
      } else {
        turbine.charge_on_return(start.holder) == start.charged
      }

    turbine.observe(time, word, gap: :ruled_out, edit events)
  }

  proof_only(
    turbine.stoppage is some(end) and (end.holder != start.holder or end.charged == start.charged)
  )
}
