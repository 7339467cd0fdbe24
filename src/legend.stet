// What the bits of a status word mean: their names, which are faults, and which faults cause which.
import ./words { Bit, bit_count, has, only }

// A lower number is more urgent.
pub type Priority = Int where it >= 0

// What the operator says about one bit. A bit with no priority is a status, and stops nothing.
pub data Declaration { bit: Bit, name: Text, priority: Priority?, consequences: u64 = 0 }

pub type Legend {
  names: List<Text>,
  pub readonly declared: u64,
  pub readonly faults: u64,
  pub readonly priorities: [Priority; bit_count],
  // For each fault, its consequences, just as they were declared.
  pub readonly masks: [u64; bit_count],
  // For each fault, the faults that it's a consequence of, directly or through a chain.
  pub readonly causes: [u64; bit_count],
}
  claim is_covered(@masks, @causes)
  claim only_faults_cause(@faults, @masks)

// Each case has the bit whose declaration is at fault, and then any other bit that it's about.
pub type Conflict =
  | status_has_consequences(Bit)
  | consequence_is_no_fault(Bit, Bit)
  | own_consequence(Bit)

// Whether every declared cause of a bit is among its `causes`.
pub spec fn is_covered(masks: [u64; bit_count], causes: [u64; bit_count]) -> Bool {
  every cause in 0..bit_count {
    every effect in 0..bit_count {
      if has(masks[cause], effect) { has(causes[effect], cause) }
    }
  }
}

// Whether no status has a consequence, so that none can affect the blame.
pub spec fn only_faults_cause(faults: u64, masks: [u64; bit_count]) -> Bool {
  every bit in 0..bit_count { has(faults, bit) or masks[bit] == 0 }
}

spec fn statuses_cause_nothing(declarations: [Declaration], count: Int) -> Bool {
  require 0 <= count <= declarations.size

  every at in 0..count {
    declarations[at].priority is not none or declarations[at].consequences == 0
  }
}

// It refuses any masks that could leave a stopped turbine with no fault that may be blamed.
pub fn Legend.new(declarations: [Declaration]) -> Legend {
  var names = List.filled_by(bit_count, bit => "bit {bit}"), declared = u64(0), faults = u64(0)
  var priorities: [Priority; bit_count] = [0; bit_count], masks = [u64(0); bit_count]
  for at, each in declarations {
    invariant if statuses_cause_nothing(declarations, at) { only_faults_cause(faults, masks) }

    if has(declared, each.bit) { panic("a bit is declared only once") }
    declared |= only(each.bit)
    names[each.bit] = each.name
    masks[each.bit] = each.consequences
    if each.priority is some(priority) {
      faults |= only(each.bit)
      priorities[each.bit] = priority
    }
  }

  causes = find_causes(masks)
  for each in declarations {
    if each.priority is none and each.consequences != 0 {
      fail Conflict.status_has_consequences(each.bit)
    }

    strays = each.consequences & ~faults
    if strays != 0 {
      fail Conflict.consequence_is_no_fault(each.bit, strays.trailing_zeros())
    }

    if has(causes[each.bit], each.bit) { fail Conflict.own_consequence(each.bit) }
  }

  Legend { names, declared, faults, priorities, masks, causes }
}

// A bit that wasn't declared is named by its number.
pub fn Legend.name(self, bit: Bit) -> Str { @names[bit] }

// Turns the masks around, and follows their chains by Warshall's algorithm.
fn find_causes(masks: [u64; bit_count]) -> [u64; bit_count] {
  claim is_covered(masks, result)

  var causes = [u64(0); bit_count]
  for effect in 0..bit_count { causes[effect] = direct_causes(masks, effect) }
  for middle in 0..bit_count {
    for effect in 0..bit_count {
      if has(causes[effect], middle) { causes[effect] |= causes[middle] }
    }
  }

  causes
}

fn direct_causes(masks: [u64; bit_count], effect: Bit) -> u64 {
  claim every cause in 0..bit_count { has(result, cause) == has(masks[cause], effect) }

  var causes = u64(0)
  for cause in 0..bit_count {
    if has(masks[cause], effect) { causes |= only(cause) }
  }

  causes
}
