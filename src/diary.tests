const january = 1970 * 12
const day = 86_400

fn charges(diary: Diary, month: Month) -> List<Int> {
  List.filled_by(3, fault => diary.charged(month, fault))
}

test "seconds go to their own months" {
  var diary = Diary(-10)
  diary.add(-10, 5, none)
  diary.add(31 * day - 2, 59 * day + 3, 1)
  expect List.filled_by(6, n => (diary.running(january - 2 + n), diary.stopped(january - 2 + n)))
    == [(0, 0), (10, 0), (5, 2), (0, 28 * day), (0, 3), (0, 0)]
  expect charges(diary, january + 2) == [0, 3, 0]
}

test "only the latest stoppage's charge moves, and it stays in its months" {
  var diary = Diary(-10)
  diary.add(-10, 7, 1)
  diary.add(7, 31 * day - 6, none)
  diary.begin_stoppage()
  diary.add(31 * day - 6, 31 * day - 4, 2)
  diary.add(31 * day - 4, 31 * day + 5, 1)
  diary.move_charge(1, 0)
  expect charges(diary, january - 1) == [0, 10, 0]
  expect charges(diary, january) == [4, 7, 2] and charges(diary, january + 1) == [5, 0, 0]
}

test "there's room for 1,200 months" {
  limit = months.start(january + 1200)
  expect Diary(5).has_room_until(limit) and not Diary(5).has_room_until(limit + 1)
}

test "it reaches the last second that a log can have" {
  last = months.start(12 * 10_000) - 1
  var diary = Diary(last - 31 * day)
  diary.add(last - 31 * day, last, none)
  expect diary.running(12 * 10_000 - 1) == 31 * day - 1
}

test "a gap may skip whole months" {
  var diary = Diary(-10)
  diary.add(-10, -7, 2)
  diary.begin_stoppage()
  diary.add(59 * day, 59 * day + 4, 2)
  diary.move_charge(2, 0)
  expect List.filled_by(4, n => charges(diary, january - 1 + n))
    == [[0, 0, 3], [0, 0, 0], [0, 0, 0], [4, 0, 0]]
}
