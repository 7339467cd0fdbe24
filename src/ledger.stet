// Accounts for each second of one turbine's time. Nothing outside this file can change the totals.
import ./seconds { Second }
import ./words { Bit, bit_count }

// The holder has the blame now. It's the first cause until there's a handover. The fault that's
// charged is the holder, or a cause of it that had the blame earlier.
pub data Stoppage { since: Second, first_cause: Bit, holder: Bit, charged: Bit }

pub type State = running | stopped(Stoppage) | unknown

// It covers the seconds from `start` up to, but not including, `end`.
pub type Ledger {
  pub readonly start: Second,
  pub readonly end: Second,
  pub readonly running: Int = 0,
  pub readonly stopped: Int = 0,
  pub readonly unknown: Int = 0,
  // The stopped seconds, by the fault that had the blame during each.
  pub readonly by_holder: [Int; bit_count] = [0; bit_count],
  // The same seconds, by the first cause of their stoppage.
  pub readonly by_first_cause: [Int; bit_count] = [0; bit_count],
}
  claim @running + @stopped + @unknown == @end - @start
  claim @running >= 0 and @stopped >= 0 and @unknown >= 0
  claim @by_holder.sum() == @stopped
  claim @by_first_cause.sum() == @stopped

pub fn Ledger.new(start: Second) -> Ledger { Ledger { start, end: start } }

// Records that the turbine was in this state from the ledger's end until the given time.
pub inline fn Ledger.extend(edit self, until: Second, state: State) {
  require until >= @end
  claim @start == old @start and @end == until

  elapsed = until - @end
  match state {
    :running => @running += elapsed
    :unknown => @unknown += elapsed
    :stopped(stoppage) => {
      @stopped += elapsed
      @by_holder[stoppage.holder] += elapsed
      @by_first_cause[stoppage.first_cause] += elapsed
    }
  }

  @end = until
}

// Moves all the seconds so far of the stoppage that's going on to another first cause.
pub fn Ledger.correct_first_cause(edit self, stoppage: Stoppage, cause: Bit) {
  so_far = @end - stoppage.since
  @by_first_cause[stoppage.first_cause] -= so_far
  @by_first_cause[cause] += so_far
}

// Stretches the ledger over a longer period. Nothing is known about the time that this adds.
pub fn Ledger.widen(edit self, start: Second, end: Second) {
  require start <= @start, end >= @end
  claim @start == start and @end == end
  claim @running == old @running and @by_holder == old @by_holder
  claim @by_first_cause == old @by_first_cause

  @unknown += (@start - start) + (end - @end)
  @start = start
  @end = end
}

test "each second goes to one account" {
  var ledger = Ledger(100)
  ledger.extend(110, :running)
  ledger.extend(113, :stopped(Stoppage { since: 110, first_cause: 1, holder: 1, charged: 1 }))
  ledger.extend(120, :stopped(Stoppage { since: 110, first_cause: 1, holder: 2, charged: 1 }))
  ledger.extend(120, :running)
  ledger.extend(150, :unknown)
  expect (ledger.running, ledger.stopped, ledger.unknown) == (10, 10, 30)
  expect ledger.by_holder[..3] == [0, 3, 7] and ledger.by_first_cause[..3] == [0, 10, 0]

  ledger.widen(99, 152)
  expect (ledger.running, ledger.stopped, ledger.unknown) == (10, 10, 33)
}
