// Why a diary's seconds all lie in the months of any period that holds it.
part of diary

pub proof fn month_fits(diary: Diary, month: Month, start: Second, end: Second) {
  require start <= diary.start, diary.end <= end
  claim diary.running(month) + diary.stopped(month) <= months.overlap(month, start, end)
}

pub proof fn months_hold_all(diary: Diary, start: Second, end: Second) {
  spec first = months.of(start)
  spec after = first + months.count(start, end)

  require start <= diary.start, diary.end <= end

  claim diary.running_before(first) == 0 and diary.running_before(after) == diary.all_running()
  claim diary.stopped_before(first) == 0 and diary.stopped_before(after) == diary.all_stopped()

  months.starts_are_in_order(diary.first + 1, first)
  spec cut = min(max(after - diary.first, 0), diary.pages.size)
  prove every at in cut..diary.pages.size {
    diary.pages[at].running == 0 and diary.pages[at].stopped == 0
  } by {
    months.starts_are_in_order(after, diary.first + at)
  }

  prove diary.pages[cut..].sum(page => page.running) == 0
}
