// Decides which one fault is to blame while a turbine is stopped.
import ./legend { Legend }
import ./seconds { Second }
import ./words { Bit, bit_count, has }

// For each bit that's on, when it came on or was first seen.
pub type OnSince = [Second; bit_count]

// What must hold of any fault that's blamed, in terms of the operator's own masks.
pub spec fn is_fair(legend: Legend, word: u64, blamed: Bit) -> Bool {
  has(word, blamed)
    and has(legend.faults, blamed)
    and every cause in 0..bit_count { not (has(word, cause) and has(legend.masks[cause], blamed)) }
}

// A root is a fault that's on, while none of its causes is.
pub inline fn is_root(legend: Legend, word: u64, bit: Bit) -> Bool {
  claim if result { is_fair(legend, word, bit) }

  has(word & legend.faults, bit) and legend.causes[bit] & word == 0
}

// Returns the fault to blame for this word, given the one that had the blame until now.
pub fn choose(legend: Legend, word: u64, on_since: OnSince, holder: Bit?) -> Bit {
  require word & legend.faults != 0
  claim is_root(legend, word, result)
  claim is_fair(legend, word, result)

  // While the holder is on, it keeps the blame or passes it to one of its own causes.
  claim if holder is some(bit) and is_root(legend, word, bit) { result == bit }
  claim if holder is some(bit) and has(word & legend.faults, bit) {
    result == bit or has(legend.causes[bit], result)
  }

  var candidates = word
  if holder is some(bit) and has(word & legend.faults, bit) {
    if is_root(legend, word, bit) { return bit }
    candidates = legend.causes[bit]
  }

  best_root(legend, word, on_since, candidates) else panic("a chain of causes has a start")
}

fn best_root(legend: Legend, word: u64, on_since: OnSince, candidates: u64) -> Bit? {
  claim if result is some(best) { has(candidates, best) and is_root(legend, word, best) }
  claim every bit in 0..bit_count {
    if has(candidates, bit) and is_root(legend, word, bit) {
      result is some(best) and not outranks(legend, on_since, bit, best)
    }
  }

  var best: Bit? = none, remaining = candidates & word
  while remaining != 0 {
    invariant remaining & ~candidates == 0
    invariant every done in 0..bit_count {
      if has(candidates, done) and is_root(legend, word, done) and not has(remaining, done) {
        best is some(found) and not outranks(legend, on_since, done, found)
      }
    }

    bit = words.lowest(remaining)
    remaining = words.without_lowest(remaining)
    if not is_root(legend, word, bit) { continue }
    if best is some(other) and outranks(legend, on_since, other, bit) { continue }
    best = bit
  }

  best
}

// The fault that came on first wins, then the more urgent, and then the lower bit.
fn outranks(legend: Legend, on_since: OnSince, a: Bit, b: Bit) -> Bool {
  (on_since[a], legend.priorities[a], a) < (on_since[b], legend.priorities[b], b)
}
