import ./ledger { Stoppage }

const january = 1970 * 12
const day = 86_400

fn charged_to(fault: Bit) -> State {
  :stopped(Stoppage { since: 0, first_cause: fault, holder: fault, charged: fault })
}

fn charges(diary: Diary, month: Month) -> List<Int> {
  List.filled_by(3, fault => diary.charged(month, fault))
}

test "seconds go to their own months" {
  var diary = Diary(-10)
  diary.extend(5, :running)
  diary.extend(31 * day - 2, :unknown)
  diary.extend(59 * day + 3, charged_to(1))
  expect List.filled_by(6, n => (diary.running(january - 2 + n), diary.stopped(january - 2 + n)))
    == [(0, 0), (10, 0), (5, 2), (0, 28 * day), (0, 3), (0, 0)]
  expect charges(diary, january + 2) == [0, 3, 0]
}

test "only the latest stoppage's charge moves, and it stays in its months" {
  var diary = Diary(-10)
  diary.extend(7, charged_to(1))
  diary.extend(31 * day - 6, :running)
  diary.begin_stoppage()
  diary.extend(31 * day - 4, charged_to(2))
  diary.extend(31 * day + 5, charged_to(1))
  diary.move_charge(1, 0)
  expect charges(diary, january - 1) == [0, 10, 0]
  expect charges(diary, january) == [4, 7, 2] and charges(diary, january + 1) == [5, 0, 0]
}

test "there's room for 1,200 months" {
  limit = months.start(january + 1200)
  expect Diary(5).has_room_until(limit) and not Diary(5).has_room_until(limit + 1)
}

test "it reaches the last second that a log can have" {
  last = months.start(12 * 10_000) - 1
  var diary = Diary(last - 31 * day)
  diary.extend(last, :running)
  expect diary.running(12 * 10_000 - 1) == 31 * day - 1
}
