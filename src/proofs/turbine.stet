// Why the records that a turbine never observes change none of its totals or events.
part of turbine

// Whether they have the same totals, and will blame the same faults from now on.
spec fn Turbine.is_like(self, other: Turbine) -> Bool {
  identical(@legend, other.legend)
    and @settle == other.settle
    and @word == other.word
    and @stoppage == other.stoppage
    and @ledger == other.ledger
    and @began == other.began
    and @took_over == other.took_over
    and every bit in 0..bit_count {
      not has(@legend.faults, bit) or @on_since[bit] == other.on_since[bit]
    }
}

// Gives a turbine a record that changes no fault, and then any other, with no gap before either.
// It makes no difference whether the first is observed, or is left out or only changes statuses.
pub fn shortcuts_change_nothing(
  turbine: Turbine,
  first: (Second, u64),
  second: (Second, u64),
) -> ProofOnly<Bool> {
  require first.1 & turbine.legend.faults == turbine.word & turbine.legend.faults
  claim result

  var plain = copy turbine, plain_events = List<Event>()
  plain.observe(first.0, first.1, Int.max_value(), edit plain_events)
  var fast = copy turbine, fast_events = List<Event>()
  if first.1 != fast.word { fast.change_statuses(first.0, first.1) }
  prove plain.stoppage == fast.stoppage and plain_events == fast_events
  prove every bit in 0..bit_count {
    not has(fast.legend.faults, bit) or plain.on_since[bit] == fast.on_since[bit]
  }

  plain.observe(second.0, second.1, Int.max_value(), edit plain_events)
  fast.observe(second.0, second.1, Int.max_value(), edit fast_events)
  prove plain.stoppage == fast.stoppage
  prove plain.ledger == fast.ledger
  prove plain.began == fast.began and plain.took_over == fast.took_over
  proof_only(fast.is_like(plain) and fast_events == plain_events)
}
