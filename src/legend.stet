// What the bits of a status word mean: their names, which are faults, and which faults cause which.
import ./words { Bit, bit_count, has, only }

// A lower number is more urgent.
pub type Priority = Int where it >= 0

// What the operator says about one bit. A bit with no priority is a status, and stops nothing.
pub data Declaration { bit: Bit, name: Text, priority: Priority?, consequences: u64 = 0 }

pub type Legend {
  names: List<Text>,
  pub readonly declared: u64,
  pub readonly faults: u64,
  pub readonly priorities: [Priority; bit_count],
  // For each fault, its consequences, just as they were declared.
  pub readonly masks: [u64; bit_count],
  // For each fault, the faults that it's a consequence of, directly or through a chain.
  pub readonly causes: [u64; bit_count],
}
  claim @faults != 0  // Otherwise no word could stop a turbine, and any farm would look perfect.
  claim is_covered(@masks, @causes) and follows_chains(@causes)
  claim adds_nothing(@masks, @causes)
  claim only_faults_cause(@faults, @masks)
  claim every bit in 0..bit_count { @causes[bit] & ~@faults == 0 }
  claim every bit in 0..bit_count { not has(@causes[bit], bit) }

// Each case has the bit whose declaration is at fault, and then any other bit that it's about.
pub type Conflict =
  | status_has_consequences(Bit)
  | consequence_is_no_fault(Bit, Bit)
  | own_consequence(Bit)

// No bit was given a priority. That's not the mistake of any one declaration.
pub data NoFault {}

// Whether every declared cause of a bit is among its `causes`.
pub spec fn is_covered(masks: [u64; bit_count], causes: [u64; bit_count]) -> Bool {
  every cause in 0..bit_count {
    every effect in 0..bit_count {
      if has(masks[cause], effect) { has(causes[effect], cause) }
    }
  }
}

// Whether the causes of a bit's causes are among its own.
pub spec fn follows_chains(causes: [u64; bit_count]) -> Bool {
  every effect in 0..bit_count {
    every middle in 0..bit_count { inherits(causes, effect, middle) }
  }
}

pub spec fn inherits(causes: [u64; bit_count], effect: Bit, middle: Bit) -> Bool {
  not has(causes[effect], middle) or causes[middle] & ~causes[effect] == 0
}

// Whether each of the `causes` has to be there, as it's declared or is at the end of a chain.
pub spec fn adds_nothing(masks: [u64; bit_count], causes: [u64; bit_count]) -> Bool {
  every other: [u64; bit_count] {
    if is_covered(masks, other) and follows_chains(other) {
      every bit in 0..bit_count { causes[bit] & ~other[bit] == 0 }
    }
  }
}

// Whether no status has a consequence, so that none can affect the blame.
pub spec fn only_faults_cause(faults: u64, masks: [u64; bit_count]) -> Bool {
  every bit in 0..bit_count { has(faults, bit) or masks[bit] == 0 }
}

spec fn statuses_cause_nothing(declarations: [Declaration], count: Int) -> Bool {
  require 0 <= count <= declarations.size

  every at in 0..count {
    declarations[at].priority is not none or declarations[at].consequences == 0
  }
}

spec fn is_ranked(faults: u64, priorities: [Priority; bit_count], declared: Declaration) -> Bool {
  declared.priority == if has(faults, declared.bit) { some(priorities[declared.bit]) } else { none }
}

// It refuses any masks that could leave a stopped turbine with no fault that may be blamed.
pub fn Legend.new(declarations: [Declaration]) -> Legend {
  // It has the declared masks, and no others.
  claim if succeeds {
    every each in declarations { result.masks[each.bit] == each.consequences }
  }

  claim if succeeds {
    every bit in 0..bit_count {
      result.masks[bit] == 0 or any each in declarations { each.bit == bit }
    }
  }

  // Its faults are just the bits that were given a priority, and each has that priority.
  claim if succeeds {
    every each in declarations { is_ranked(result.faults, result.priorities, each) }
  }

  claim if succeeds {
    every bit in 0..bit_count {
      not has(result.faults, bit) or any each in declarations { each.bit == bit }
    }
  }

  // One fault is enough.
  claim if fails NoFault(_) {
    every each in declarations { each.priority is none }
  }

  var names = List.filled_by(bit_count, bit => "bit {bit}"), declared = u64(0), faults = u64(0)
  var priorities: [Priority; bit_count] = [0; bit_count], masks = [u64(0); bit_count]
  for at, each in declarations {
    invariant if statuses_cause_nothing(declarations, at) { only_faults_cause(faults, masks) }

    invariant every done in 0..at {
      has(declared, declarations[done].bit)
        and masks[declarations[done].bit] == declarations[done].consequences
    }

    invariant faults & ~declared == 0

    if has(declared, each.bit) { panic("a bit is declared only once") }
    declared |= only(each.bit)
    names[each.bit] = each.name
    masks[each.bit] = each.consequences
    if each.priority is some(priority) {
      faults |= only(each.bit)
      priorities[each.bit] = priority
    }
  }

  causes = find_causes(masks)
  for each in declarations {
    if each.priority is none and each.consequences != 0 {
      fail Conflict.status_has_consequences(each.bit)
    }

    strays = each.consequences & ~faults
    if strays != 0 {
      fail Conflict.consequence_is_no_fault(each.bit, strays.trailing_zeros())
    }

    if has(causes[each.bit], each.bit) { fail Conflict.own_consequence(each.bit) }
  }

  if faults == 0 { fail NoFault {} }
  Legend { names, declared, faults, priorities, masks, causes }
}

// A bit that wasn't declared is named by its number.
pub fn Legend.name(self, bit: Bit) -> Str { @names[bit] }

// Returns the fault that has this name. A status is no fault, and nor is a bit that wasn't
// declared.
pub fn Legend.find_fault(self, name: Str) -> Bit? {
  claim if result is some(fault) {
    has(@faults, fault) and @name(fault) == name
  } else {
    every bit in 0..bit_count { not has(@faults, bit) or @name(bit) != name }
  }

  for bit in 0..bit_count {
    if has(@faults, bit) and @names[bit] == name { return bit }
  }

  none
}

// Turns the masks around, and follows their chains by Warshall's algorithm.
fn find_causes(masks: [u64; bit_count]) -> [u64; bit_count] {
  claim is_covered(masks, result)
  claim follows_chains(result)
  claim adds_nothing(masks, result)
  claim every effect in 0..bit_count {
    every cause in 0..bit_count {
      if has(result[effect], cause) { masks[cause] != 0 }
    }
  }

  var causes = [u64(0); bit_count]
  for effect in 0..bit_count { causes[effect] = direct_causes(masks, effect) }
  for middle in 0..bit_count {
    invariant is_covered(masks, causes) and adds_nothing(masks, causes)

    // Every chain through the bits below `middle` has been followed.
    invariant every bit in 0..bit_count {
      every done in 0..middle { inherits(causes, bit, done) }
    }

    spec before = causes
    causes = pass_through(causes, middle)
    prove every bit in 0..bit_count {
      every done in 0..middle + 1 { inherits(causes, bit, done) }
    } by {
      still_inherits(before, causes, middle, bit, done)
    }
  }

  causes
}

// Gives the causes of `middle` to each bit that it causes.
fn pass_through(causes: [u64; bit_count], middle: Bit) -> [u64; bit_count] {
  claim every bit in 0..bit_count { result[bit] == through(causes, middle, bit) }

  var passed = copy causes
  for effect in 0..bit_count {
    if has(causes[effect], middle) { passed[effect] |= causes[middle] }
  }

  passed
}

spec fn through(causes: [u64; bit_count], middle: Bit, bit: Bit) -> u64 {
  if has(causes[bit], middle) { causes[bit] | causes[middle] } else { causes[bit] }
}

proof fn still_inherits(
  before: [u64; bit_count],
  after: [u64; bit_count],
  middle: Bit,
  bit: Bit,
  done: Bit,
) {
  require after[bit] == through(before, middle, bit), after[done] == through(before, middle, done)
  require done == middle or (inherits(before, bit, done) and inherits(before, middle, done))
  claim inherits(after, bit, done)

  unions_inherit(before[bit], before[done], before[middle], done, middle)
}

// The same, for the three words of causes that it's about.
proof fn unions_inherit(of_bit: u64, of_done: u64, of_middle: u64, done: Bit, middle: Bit) {
  spec new_bit = if has(of_bit, middle) { of_bit | of_middle } else { of_bit }
  spec new_done = if has(of_done, middle) { of_done | of_middle } else { of_done }

  require (done == middle and of_done == of_middle)
    or ((not has(of_bit, done) or of_done & ~of_bit == 0)
      and (not has(of_middle, done) or of_done & ~of_middle == 0))

  claim not has(new_bit, done) or new_done & ~new_bit == 0 by bits
}

fn direct_causes(masks: [u64; bit_count], effect: Bit) -> u64 {
  claim every cause in 0..bit_count { has(result, cause) == has(masks[cause], effect) }

  var causes = u64(0)
  for cause in 0..bit_count {
    if has(masks[cause], effect) { causes |= only(cause) }
  }

  causes
}
