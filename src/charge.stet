// Decides which fault is charged once the blame has been handed over.
import ./legend { Legend }
import ./words { Bit, bit_count, has }

// The faults that lost the blame to one of their causes after the settling time, and have neither
// cleared nor had it back.
pub type Interruptions {
  pub readonly faults: u64 = 0,
  // For each of those, the fault that was charged just before.
  pub readonly charged_before: [Bit; bit_count] = [0; bit_count],
}

// Where the charge would go back to, if this fault were handed the blame.
pub spec fn Interruptions.charge_on_return(self, fault: Bit) -> Bit? {
  if has(@faults, fault) { @charged_before[fault] } else { none }
}

pub spec fn Interruptions.are_on_in(self, word: u64) -> Bool {
  every bit in 0..bit_count { not has(@faults, bit) or has(word, bit) }
}

// Whether the one is the other, or is among its causes.
pub spec fn answers_for(legend: Legend, charged: Bit, blamed: Bit) -> Bool {
  charged == blamed or has(legend.causes[blamed], charged)
}

pub fn Interruptions.new() -> Interruptions { Interruptions {} }

pub inline fn Interruptions.begin(edit self, fault: Bit, charged: Bit) {
  @faults |= words.only(fault)
  @charged_before[fault] = charged
}

pub inline fn Interruptions.end(edit self, fault: Bit) { @faults &= ~words.only(fault) }

// Ends those whose faults aren't on in this word.
pub inline fn Interruptions.end_cleared(edit self, word: u64) { @faults &= word }

pub inline fn Interruptions.end_all(edit self) { @faults = 0 }

// Returns the fault to charge once `holder` has taken over, given the one that was charged until
// now.
pub inline fn after_handover(
  legend: Legend,
  interruptions: Interruptions,
  charged: Bit,
  holder: Bit,
) -> Bit {
  // An interruption is only charged for its own seconds.
  if has(interruptions.faults, holder) { return interruptions.charged_before[holder] }

  // A trip that stays latched after its cause has cleared is still that cause's doing.
  if has(legend.causes[holder], charged) { charged } else { holder }
}
