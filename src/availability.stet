// Splits a month's seconds as a service contract does.
import ./diary { Diary }
import ./months { Month }
import ./seconds { Second }
import ./turbine { Turbine }
import ./words { bit_count, has }

pub data Split { running: Int, down: Int, excused: Int, unknown: Int }

pub spec fn Split.adds_up_to(self, length: Int) -> Bool {
  @running + @down + @excused + @unknown == length
    and @running >= 0
    and @down >= 0
    and @excused >= 0
    and @unknown >= 0
}

// Returns a turbine's part of each month of its ledger's period, earliest first. `excuses` has a
// bit for each fault that's excused.
pub fn by_month(turbine: Turbine, excuses: u64) -> List<Split> {
  spec ledger = turbine.ledger
  claim result.size == months.count(ledger.start, ledger.end)
  claim every at, each in result {
    each.adds_up_to(months.overlap(months.of(ledger.start) + at, ledger.start, ledger.end))
  }

  claim result.sum(each => each.running) == ledger.running
  claim result.sum(each => each.down + each.excused) == ledger.stopped
  claim result.sum(each => each.unknown) == ledger.unknown

  (start, end) = (turbine.ledger.start, turbine.ledger.end)
  kept = turbine.kept_diary()
  proof diary.months_hold_all(kept, start, end)
  first = months.of(start)
  var splits = List<Split>()
  for month in first..first + months.count(start, end) {
    invariant splits.size == month - first
    invariant every at, each in splits { each.adds_up_to(months.overlap(first + at, start, end)) }
    invariant splits.sum(each => each.running) == kept.running_before(month)
    invariant splits.sum(each => each.down + each.excused) == kept.stopped_before(month)
    invariant splits.sum(each => each.unknown)
        + kept.running_before(month)
        + kept.stopped_before(month)
      == max(min(months.start(month), end) - start, 0)

    proof diary.month_fits(kept, month, start, end)
    proof months.starts_are_in_order(first + 1, month + 1)
    proof months.starts_are_in_order(month, months.of(end - 1))
    splits.push(split(kept, month, start, end, excuses))
  }

  splits
}

fn split(diary: Diary, month: Month, start: Second, end: Second, excuses: u64) -> Split {
  spec faults = range_list(0, bit_count)
  claim result.running == diary.running(month) and result.down >= 0 and result.excused >= 0
  claim result.down + result.excused == diary.stopped(month)
  claim result.unknown == months.overlap(month, start, end) - result.running - diary.stopped(month)
  claim result.excused
    == faults.sum(fault => if has(excuses, fault) { diary.charged(month, fault) } else { 0 })
  claim result.down
    == faults.sum(fault => if has(excuses, fault) { 0 } else { diary.charged(month, fault) })

  var excused = 0, down = 0
  for fault in 0..bit_count {
    invariant excused >= 0 and down >= 0
    invariant excused + down == range_list(0, fault).sum(done => diary.charged(month, done))

    charged = diary.charged(month, fault)
    if has(excuses, fault) { excused += charged } else { down += charged }
  }

  running = diary.running(month)
  Split {
    running,
    down,
    excused,
    unknown: months.overlap(month, start, end) - running - down - excused,
  }
}

pub fn total(splits: [Split]) -> Split {
  Split {
    running: splits.sum(each => each.running),
    down: splits.sum(each => each.down),
    excused: splits.sum(each => each.excused),
    unknown: splits.sum(each => each.unknown),
  }
}

// Returns the availability in hundredths of a percent, or none if no second counts toward it.
pub fn Split.availability(self) -> Int? {
  require @running >= 0, @down >= 0
  claim (result is none) == (@running == 0 and @down == 0)
  claim if result is some(figure) {
    figure * (@running + @down) <= 10_000 * @running < (figure + 1) * (@running + @down)
  }

  // A single second down is never rounded away.
  claim if result is some(figure) and @down > 0 { figure < 10_000 }

  @running.mul_div(10_000, @running + @down, :floor)
}

test "availability is rounded down, and leaves out excused and unknown seconds" {
  expect Split { running: 2, down: 1, excused: 50, unknown: 70 }.availability() == 6666
  expect Split { running: 2_678_399, down: 1, excused: 0, unknown: 0 }.availability() == 9999
  expect Split { running: 0, down: 0, excused: 50, unknown: 70 }.availability() is none
}
