import ./bits_file
import ./months

const grid = 0
const brake = 1
const max_gap = 60

// Follows these times and words to their end, or to `until`. Bit 3 is a status.
fn follow(
  records: [(Int, Int)],
  settle: Size = 0,
  until: Second? = none,
) -> (Turbine, List<(Int, Step)>) {
  legend = Frozen.of(bits_file.parse("0 grid 2 brake\n1 brake 1\n2 ice 3\n3 yawing -"))
  var events = List<Event>()
  var turbine = Turbine(
    legend,
    settle,
    Threshold { rises: 3, window: 60 },
    is_monthly: true,
    records[0].0,
    u64(records[0].1),
    edit events,
  )
  for (time, word) in records[1..] {
    turbine.observe(time, u64(word), :if_over(max_gap), edit events)
  }

  (start, end) = (turbine.ledger.start, until else turbine.ledger.end)
  turbine.close(start, end, max_gap, holds_last_word: until is not none, edit events)
  (turbine, events.map(event => (Int(event.time), event.step)))
}

fn totals(turbine: Turbine) -> (Int, Int, Int) {
  (turbine.ledger.running, turbine.ledger.stopped, turbine.ledger.unknown)
}

test "a trip, a handover and a restart" {
  (turbine, steps) = follow([(0, 0b1000), (10, 0b11), (15, 0b10), (40, 0b1000), (50, 0)])
  expect steps == [
    (10, :stopped(grid)),
    (15, :handover(grid, brake)),
    (40, :restarted(Stoppage { since: 10, first_cause: grid, holder: brake, charged: grid })),
  ]
  expect totals(turbine) == (20, 30, 0)
  expect turbine.ledger.by_holder[..2] == [5, 25] and turbine.ledger.by_first_cause[..2] == [30, 0]
  expect turbine.began[..2] == [1, 0] and turbine.took_over[..2] == [0, 1]
}

test "a gap begins one second past the limit, and all of it is unknown" {
  expect totals(follow([(0, 0), (60, 0)]).0) == (60, 0, 0)
  expect totals(follow([(0, 0), (61, 0)]).0) == (0, 0, 61)
  expect totals(follow([(0, 1), (61, 1)]).0) == (0, 0, 61)
}

test "a stoppage isn't carried across a gap" {
  (turbine, steps) = follow([(0, 0b100), (10, 0b101), (100, 0b101), (105, 0b101)])
  expect steps == [
    (0, :found_stopped(2)),
    (10, :lost(Stoppage { since: 0, first_cause: 2, holder: 2, charged: 2 })),
    (100, :found_stopped(grid)),
    (105, :lost(Stoppage { since: 100, first_cause: grid, holder: grid, charged: grid })),
  ]
  expect totals(turbine) == (0, 15, 90)
}

test "no edge is seen in the first record, or across a gap" {
  (turbine, _) = follow([(0, 0b01), (100, 0b10), (101, 0b00)])
  expect turbine.chatter.bits[..2].map(bit => (bit.rises, bit.falls)) == [(0, 0), (0, 1)]
}

test "a cause that's reported in the same second is the first cause" {
  (turbine, steps) = follow([(0, 0), (10, 0b10), (10, 0b11), (20, 0)])
  expect steps[1] == (10, :corrected(brake, grid))
  expect turbine.began[..2] == [1, 0] and turbine.took_over[..2] == [0, 0]
}

test "with no time to settle, a cause that's reported in a later second takes over" {
  (turbine, steps) = follow([(0, 0), (10, 0b10), (11, 0b11), (20, 0)])
  expect steps[1] == (11, :handover(brake, grid))
  expect turbine.ledger.by_holder[..2] == [9, 1] and turbine.began[..2] == [0, 1]
}

test "a fault that lasts less than a second can begin a stoppage" {
  (turbine, _) = follow([(0, 0), (10, 0b11), (10, 0b10), (20, 0)])
  expect turbine.ledger.by_holder[..2] == [0, 10] and turbine.ledger.by_first_cause[..2] == [10, 0]
}

test "a first cause that has lost the blame to an unrelated fault isn't corrected" {
  (turbine, steps) = follow([(0, 0), (10, 0b010), (10, 0b100), (10, 0b101), (20, 0)], each(0, 60))
  expect steps[..2] == [(10, :stopped(brake)), (10, :handover(brake, 2))] and steps.size == 3
  expect turbine.ledger.by_first_cause[..3] == [0, 10, 0]
}

test "a correction moves this stoppage's seconds, and no earlier one's" {
  (turbine, _) = follow([(0, 0b10), (7, 0), (10, 0b10), (13, 0b11), (20, 0)], settle: 60)
  expect turbine.ledger.by_holder[..2] == [7, 10] and turbine.ledger.by_first_cause[..2] == [10, 7]
  expect turbine.began[..2] == [1, 1] and turbine.took_over[..2] == [0, 0]
}

test "a first cause that clears just as its cause comes on is corrected" {
  (_, steps) = follow([(0, 0), (10, 0b10), (11, 0b01), (20, 0)], settle: 60)
  expect steps[1] == (11, :corrected(brake, grid))
}

test "a first cause that's been handed the blame back is corrected, with all the seconds between" {
  (turbine, steps) = follow([(0, 0b010), (1, 0b100), (3, 0b010), (6, 0b011), (10, 0)], settle: 60)
  expect steps[3] == (6, :corrected(brake, grid))
  expect turbine.ledger.by_holder[..3] == [4, 4, 2]
  expect turbine.ledger.by_first_cause[..3] == [10, 0, 0]
}

test "a stoppage doesn't settle across a gap" {
  (turbine, steps) = follow([(0, 0b10), (5, 0b10), (100, 0b11), (110, 0)], settle: 3600)
  expect steps[2] == (100, :found_stopped(grid))
  expect turbine.ledger.by_first_cause[..2] == [10, 5] and turbine.began[..2] == [1, 1]
}

// Returns the fault that's charged after these words, which come a second apart.
fn charged_after(states: [Int], settle: Size = 0) -> Bit? {
  (_, steps) = follow(List.filled_by(states.size, time => (time, states[time])), settle)
  some((_, :lost(stoppage))) = steps.last() else return none
  stoppage.charged
}

test "the charge stays with a cause while its consequence has the blame" {
  expect charged_after([0, 0b011]) == grid
  expect charged_after([0, 0b011, 0b010]) == grid
  expect charged_after([0, 0b011, 0, 0b010]) == brake
}

test "an unrelated fault takes the charge, and a consequence that comes on later doesn't undo that" {
  expect charged_after([0, 0b001, 0b100]) == 2
  expect charged_after([0, 0b001, 0b100, 0b010]) == brake
}

test "a late cause is charged, whether it's a correction or a handover" {
  expect charged_after([0, 0b010, 0b011], settle: each(0, 60)) == grid
}

test "a late cause only keeps the charge after it clears if it came within the settling time" {
  expect charged_after([0, 0b010, 0b011, 0b010], settle: each(1, 60)) == grid
  expect charged_after([0, 0b010, 0b011, 0b010], settle: 0) == brake
}

test "a handover within the settling time is no interruption" {
  expect charged_after([0, 0b100, 0b010, 0b011, 0b010], settle: 2) == grid
  expect charged_after([0, 0b100, 0b010, 0b011, 0b010], settle: 1) == brake
}

test "an interruption ends if the fault clears, or the turbine restarts" {
  expect charged_after([0, 0b010, 0b011, 0b001, 0b011, 0b010]) == grid
  expect charged_after([0, 0b010, 0b011, 0, 0b011, 0b010]) == grid
}

// Returns what's charged to the three faults in the month of this time.
fn charges(turbine: Turbine, time: Second) -> List<Int> {
  diary = turbine.diary else panic("it's monthly")
  List.filled_by(3, fault => diary.charged(months.of(time), fault))
}

test "a correction moves this stoppage's charge to the old first cause, and no other" {
  (turbine, _) = follow(
    [(-20, 0b010), (-13, 0), (-5, 0b010), (-1, 0b100), (2, 0b010), (8, 0b011), (9, 0b010), (20, 0)],
    settle: 60,
  )
  expect charges(turbine, -1) == [4, 7, 1] and charges(turbine, 0) == [18, 0, 2]
}

test "no charge is moved or carried across a gap" {
  log = [(0, 0b10), (5, 0b10), (100, 0b10), (102, 0b11), (110, 0b10), (200, 0b10), (203, 0)]
  expect charges(follow(log, settle: 3600).0, 0) == [10, 8, 0]
}

test "an interrupted fault doesn't get its charge back across a gap" {
  log = [(0, 0b10), (5, 0b11), (100, 0b11), (102, 0b10), (110, 0)]
  expect charges(follow(log).0, 0) == [10, 5, 0]
}

test "a diary is dropped once it would have too many months" {
  limit = months.start(months.of(0) + 1200)
  expect follow([(0, 0), (limit - 1, 0), (limit, 0)]).0.diary is not none
  expect follow([(0, 0), (limit, 0), (limit + 1, 1), (limit + 2, 0)]).0.diary is none
}

test "a last word that's held lengthens the stoppage, with its blame and its charge" {
  (turbine, steps) = follow([(-30, 0), (-20, 0b11), (-15, 0b10)], until: 25)
  expect steps[2..]
    == [(25, :unfinished(Stoppage { since: -20, first_cause: grid, holder: brake, charged: grid }))]
  expect totals(turbine) == (10, 45, 0)
  expect turbine.ledger.by_holder[..2] == [5, 40] and turbine.ledger.by_first_cause[..2] == [45, 0]
  expect turbine.began[..2] == [1, 0] and turbine.took_over[..2] == [0, 1]
  expect charges(turbine, -1) == [20, 0, 0] and charges(turbine, 0) == [25, 0, 0]
  expect turbine.chatter.bits[..2].map(bit => (bit.rises, bit.falls)) == [(1, 1), (1, 0)]
}

test "a last word isn't held across a gap" {
  expect totals(follow([(0, 0b1000)], until: 60).0) == (60, 0, 0)
  expect totals(follow([(0, 0b1000)], until: 61).0) == (0, 0, 61)

  (turbine, steps) = follow([(0, 0b01), (5, 0b01)], until: 66)
  expect steps[1..]
    == [(5, :lost(Stoppage { since: 0, first_cause: grid, holder: grid, charged: grid }))]
  expect totals(turbine) == (0, 5, 61) and charges(turbine, 0) == [5, 0, 0]
}
