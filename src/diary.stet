// One turbine's seconds in each month, and the faults that they're charged to.
part proofs/diary

import ./months { Month }
import ./seconds { Second }
import ./words { Bit, bit_count }

// One month. What's neither running nor stopped is unknown.
type Page {
  running: Int = 0,
  stopped: Int = 0,
  // The stopped seconds, by the fault that they're charged to, and the latest stoppage's part.
  charged: [u32; bit_count] = [0; bit_count],
  latest: [u32; bit_count] = [0; bit_count],
}
  claim @running >= 0 and @stopped >= 0 and @charged.sum() == @stopped

// It covers the seconds from `start` up to, but not including, `end`.
pub type Diary {
  pub readonly start: Second,
  pub readonly end: Second,
  // There's a page for each month from the first, and the last of them ends at `page_end`.
  first: Month,
  pages: List<Page> = [Page {}],
  page_end: Int,
  // The page that the latest stoppage began on. The `latest` of an earlier page is out of date.
  stoppage_page: Size = 0,
}
  claim @stoppage_page < @pages.size <= months.max_count and @first + @pages.size <= 12 * 10_000
  claim @first == months.of(@start) and @start <= @end
  claim @page_end == months.start(@first + @pages.size)
  claim months.start(@first + @pages.size - 1) <= @end <= @page_end
  claim every at, page in @pages {
    page.running + page.stopped <= months.overlap(@first + at, @start, @end)
  }

pub spec fn Diary.all_running(self) -> Int { @pages.sum(page => page.running) }

pub spec fn Diary.all_stopped(self) -> Int { @pages.sum(page => page.stopped) }

pub spec fn Diary.running_before(self, month: Int) -> Int {
  @pages[..min(max(month - @first, 0), @pages.size)].sum(page => page.running)
}

pub spec fn Diary.stopped_before(self, month: Int) -> Int {
  @pages[..min(max(month - @first, 0), @pages.size)].sum(page => page.stopped)
}

// The part of `charged` that's the latest stoppage's.
pub spec fn Diary.latest(self, month: Month, fault: Bit) -> Int {
  at = month - @first
  if @stoppage_page <= at < @pages.size { @pages[at].latest[fault] } else { 0 }
}

pub spec fn Diary.is_empty(self) -> Bool {
  every month: Month {
    @running(month) == 0
      and every fault: Bit { @charged(month, fault) == 0 and @latest(month, fault) == 0 }
  }
}

// Whether they have the same seconds in each month, and a correction would move the same ones.
pub spec fn Diary.is_like(self, other: Diary) -> Bool {
  every month: Month {
    @running(month) == other.running(month) and every fault: Bit {
      @charged(month, fault) == other.charged(month, fault)
        and @latest(month, fault) == other.latest(month, fault)
    }
  }
}

pub fn Diary.new(start: Second) -> Diary {
  claim result.all_running() == 0 and result.all_stopped() == 0 and result.is_empty()

  first = months.of(start)
  Diary { start, end: start, first, page_end: months.start(first + 1) }
}

pub fn Diary.running(self, month: Month) -> Int {
  claim result >= 0 and result == @running_before(month + 1) - @running_before(month)

  @pages.get(month - @first)?.running else 0
}

pub fn Diary.stopped(self, month: Month) -> Int {
  claim result >= 0 and result == @stopped_before(month + 1) - @stopped_before(month)
  claim result == range_list(0, bit_count).sum(fault => @charged(month, fault))

  @pages.get(month - @first)?.stopped else 0
}

pub fn Diary.charged(self, month: Month, fault: Bit) -> Int {
  page = @pages.get(month - @first) else return 0
  page.charged[fault]
}

// Whether it can reach this time with no more months than a report can have.
pub inline fn Diary.has_room_until(self, until: Second) -> Bool {
  claim result == (months.count(@start, until) <= months.max_count) by {
    if @start < until {
      months.starts_are_in_order(@first + @pages.size, months.of(until - 1))
    }
  }

  until <= @page_end or months.count(@start, until) <= months.max_count
}

// Whether it's the diary from before, with each of these seconds added to its own month.
pub spec fn Diary.has_added(
  self,
  before: Diary,
  from: Second,
  until: Second,
  charged: Bit?,
) -> Bool {
  length = max(until - from, 0)
  @all_running() == before.all_running() + (if charged is none { length } else { 0 })
    and @all_stopped() == before.all_stopped() + (if charged is none { 0 } else { length })
    and every month: Month {
      added = months.overlap(month, from, until)
      @running(month) == before.running(month) + if charged is none { added } else { 0 }
        and every fault: Bit {
          share = if charged == fault { added } else { 0 }
          @charged(month, fault) == before.charged(month, fault) + share
            and @latest(month, fault) == before.latest(month, fault) + share
        }
    }
}

// Records that the turbine was stopped between these times, or running if no fault is charged.
pub fn Diary.add(edit self, from: Second, until: Second, charged: Bit?) {
  require @end <= from <= until
  proved require months.count(@start, until) <= months.max_count
  claim @start == old @start and @end == until
  claim @has_added(old self, from, until, charged)

  while until > @page_end {
    invariant @start == old @start and old @end <= @end <= until
    invariant @has_added(old self, from, @end, charged)

    @fill_page(from, @page_end, charged)

    // These steps keep the search short.
    prove @has_added(old self, from, @end, charged)
    prove @first + @pages.size <= months.of(until - 1) by {
      months.starts_are_in_order(months.of(until - 1) + 1, @first + @pages.size)
    }

    @turn_page()
  }

  @fill_page(from, until, charged)
}

// Goes on to a time within the last page, and adds the seconds that aren't before `from`.
inline fn Diary.fill_page(edit self, from: Second, until: Second, charged: Bit?) {
  proved require @end <= until <= @page_end
  claim @start == old @start and @end == until and @page_end == old @page_end
  claim @has_added(old self, max(from, old @end), until, charged)

  since = max(from, @end)
  if since < until { @pages[@pages.size - 1].add(u32(until - since), charged) }
  @end = until
}

fn Diary.turn_page(edit self) {
  proved require @end == @page_end and @pages.size < months.max_count
  claim @start == old @start and @end == old @end
  claim @has_added(old self, @end, @end, none)

  @pages.push(Page {})
  @page_end = months.start(@first + @pages.size)
}

// No second before now can be charged to another fault any more.
pub fn Diary.begin_stoppage(edit self) {
  claim @all_running() == (old self).all_running() and @all_stopped() == (old self).all_stopped()
  claim every month: Month {
    @running(month) == (old self).running(month) and every fault: Bit {
      @charged(month, fault) == (old self).charged(month, fault) and @latest(month, fault) == 0
    }
  }

  @stoppage_page = @pages.size - 1
  @pages[@stoppage_page].latest = [0; bit_count]
}

// Moves all that the latest stoppage has charged to one fault to another, within each month.
pub fn Diary.move_charge(edit self, from: Bit, to: Bit) {
  claim @all_running() == (old self).all_running() and @all_stopped() == (old self).all_stopped()
  claim every month: Month {
    moved = (old self).latest(month, from)
    @running(month) == (old self).running(month) and every fault: Bit {
      change = (if fault == to { moved } else { 0 }) - if fault == from { moved } else { 0 }
      @charged(month, fault) == (old self).charged(month, fault) + change
        and @latest(month, fault) == (old self).latest(month, fault) + change
    }
  }

  for edit page in @pages[@stoppage_page..] { page.move_charge(from, to) }
}

inline fn Page.add(edit self, elapsed: u32, charged: Bit?) {
  if charged is some(fault) {
    @stopped += elapsed
    @charged[fault] += elapsed
    @latest[fault] += elapsed
  } else {
    @running += elapsed
  }
}

fn Page.move_charge(edit self, from: Bit, to: Bit) {
  moved = replace(edit @latest[from], 0)
  @latest[to] += moved
  @charged[from] -= moved
  @charged[to] += moved
}
