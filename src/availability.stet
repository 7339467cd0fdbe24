// Splits a month's seconds as a service contract does.
import ./diary { Diary }
import ./months { Month }
import ./seconds { Second }
import ./words { bit_count, has }

pub data Split { running: Int, down: Int, excused: Int, unknown: Int }

// Returns one turbine's part of a month, in the period from `start` up to `end`. `excuses` has a
// bit for each fault that's excused.
pub fn split(diary: Diary, month: Month, start: Second, end: Second, excuses: u64) -> Split {
  var excused = 0
  for fault in 0..bit_count {
    if has(excuses, fault) { excused += diary.charged(month, fault) }
  }

  (running, stopped) = (diary.running(month), diary.stopped(month))
  unknown = months.overlap(month, start, end) - running - stopped
  Split { running, down: stopped - excused, excused, unknown }
}

pub fn total(splits: [Split]) -> Split {
  Split {
    running: splits.sum(each => each.running),
    down: splits.sum(each => each.down),
    excused: splits.sum(each => each.excused),
    unknown: splits.sum(each => each.unknown),
  }
}

// Returns the availability in hundredths of a percent, or none if no second counts toward it.
pub fn Split.availability(self) -> Int? { @running.mul_div(10_000, @running + @down, :floor) }

test "availability is rounded down, and leaves out excused and unknown seconds" {
  expect Split { running: 2, down: 1, excused: 50, unknown: 70 }.availability() == 6666
  expect Split { running: 2_678_399, down: 1, excused: 0, unknown: 0 }.availability() == 9999
  expect Split { running: 0, down: 0, excused: 50, unknown: 70 }.availability() is none
}
