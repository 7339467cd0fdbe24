// Decides which one fault is to blame while a turbine is stopped.
import ./legend { Legend }
import ./seconds { Second }
import ./words { Bit, bit_count, has }

// For each bit that's on, when it came on or was first seen.
pub type OnSince = [Second; bit_count]

// Whether each of these bits was declared a consequence of the one before it.
pub spec fn is_chain(legend: Legend, chain: [Bit]) -> Bool {
  chain.size >= 2 and every at in 1..chain.size { has(legend.masks[chain[at - 1]], chain[at]) }
}

// What must hold of any fault that's blamed, in terms of the operator's own masks: it's on, and no
// chain leads to it from a bit that's on.
pub spec fn is_fair(legend: Legend, word: u64, blamed: Bit) -> Bool {
  has(word, blamed)
    and has(legend.faults, blamed)
    and every cause in 0..bit_count { not (has(word, cause) and has(legend.masks[cause], blamed)) }
    and every chain: List<Bit> {
      if is_chain(legend, chain) and chain[chain.size - 1] == blamed { not has(word, chain[0]) }
    }
}

proof fn chain_is_followed(legend: Legend, chain: [Bit], at: Int) {
  require is_chain(legend, chain), 1 <= at < chain.size
  claim has(legend.causes[chain[at]], chain[0])

  if at > 1 { chain_is_followed(legend, chain, at - 1) }
}

// Goes from a bit that's on to a cause that's on, and so on, trying each bit below `count` once.
spec fn upstream(legend: Legend, word: u64, from: Bit, count: Int) -> Bit {
  require 0 <= count <= bit_count
  claim result == from or has(legend.causes[from] & word, result)
  claim every bit in 0..count { not has(legend.causes[result] & word, bit) }

  if count == 0 { return from }
  so_far = upstream(legend, word, from, count - 1)
  if has(legend.causes[so_far] & word, count - 1) { count - 1 } else { so_far }
}

// A fault that's on is a root, or else one of its causes is.
spec fn root_of(legend: Legend, word: u64, fault: Bit) -> Bit {
  require has(word & legend.faults, fault)
  claim is_root(legend, word, result)
  claim result == fault or has(legend.causes[fault], result)

  root = upstream(legend, word, fault, bit_count)
  active = legend.causes[root] & word
  prove active == 0 or has(active, words.lowest(active))
  root
}

// A root is a fault that's on, while none of its causes is.
pub inline fn is_root(legend: Legend, word: u64, bit: Bit) -> Bool {
  claim if result { is_fair(legend, word, bit) }

  prove every chain: List<Bit> {
    if is_chain(legend, chain) { has(legend.causes[chain[chain.size - 1]], chain[0]) }
  } by {
    chain_is_followed(legend, chain, chain.size - 1)
  }

  has(word & legend.faults, bit) and legend.causes[bit] & word == 0
}

// Returns the fault to blame for this word, given the one that had the blame until now.
pub fn choose(legend: Legend, word: u64, on_since: OnSince, holder: Bit?) -> Bit {
  require word & legend.faults != 0
  claim never panics  // Some fault can always be blamed.
  claim is_root(legend, word, result)
  claim is_fair(legend, word, result)

  // While the holder is on, it keeps the blame or passes it to one of its own causes.
  claim if holder is some(bit) and is_root(legend, word, bit) { result == bit }
  claim if holder is some(bit) and has(word & legend.faults, bit) {
    result == bit or has(legend.causes[bit], result)
  }

  // No root that could have been chosen came on earlier, or with it and is preferred.
  claim every other in 0..bit_count {
    if is_root(legend, word, other)
        and not (holder is some(bit)
          and has(word & legend.faults, bit)
          and not has(legend.causes[bit], other)) {
      (on_since[result], legend.priorities[result], result)
        <= (on_since[other], legend.priorities[other], other)
    }
  }

  var candidates = word
  spec var root = root_of(legend, word, words.lowest(word & legend.faults))
  if holder is some(bit) and has(word & legend.faults, bit) {
    if is_root(legend, word, bit) { return bit }
    candidates = legend.causes[bit]
    spec root = root_of(legend, word, bit)
  }

  prove has(candidates, root) and is_root(legend, word, root)
  best_root(legend, word, on_since, candidates) else panic("a chain of causes has a start")
}

fn best_root(legend: Legend, word: u64, on_since: OnSince, candidates: u64) -> Bit? {
  claim if result is some(best) { has(candidates, best) and is_root(legend, word, best) }
  claim every bit in 0..bit_count {
    if has(candidates, bit) and is_root(legend, word, bit) {
      result is some(best) and not outranks(legend, on_since, bit, best)
    }
  }

  var best: Bit? = none, remaining = candidates & word
  while remaining != 0 {
    invariant remaining & ~candidates == 0
    invariant every done in 0..bit_count {
      if has(candidates, done) and is_root(legend, word, done) and not has(remaining, done) {
        best is some(found) and not outranks(legend, on_since, done, found)
      }
    }

    bit = words.lowest(remaining)
    remaining = words.without_lowest(remaining)
    if not is_root(legend, word, bit) { continue }
    if best is some(other) and outranks(legend, on_since, other, bit) { continue }
    best = bit
  }

  best
}

// The fault that came on first wins, then the more urgent, and then the lower bit.
fn outranks(legend: Legend, on_since: OnSince, a: Bit, b: Bit) -> Bool {
  (on_since[a], legend.priorities[a], a) < (on_since[b], legend.priorities[b], b)
}
