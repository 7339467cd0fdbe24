// One turbine's seconds in each month, and the faults that they're charged to.
import ./months { Month }
import ./seconds { Second }
import ./words { Bit, bit_count }

// One month. What's neither running nor stopped is unknown.
type Page {
  running: Int = 0,
  stopped: Int = 0,
  // The stopped seconds, by the fault that they're charged to, and the latest stoppage's part.
  charged: [u32; bit_count] = [0; bit_count],
  latest: [u32; bit_count] = [0; bit_count],
}

// It covers the seconds from `start` up to, but not including, `end`.
pub type Diary {
  pub readonly start: Second,
  pub readonly end: Second,
  // There's a page for each month from the first, and the last of them ends at `page_end`.
  first: Month,
  pages: List<Page> = [Page {}],
  page_end: Int,
  // The page that the latest stoppage began on. The `latest` of an earlier page is out of date.
  stoppage_page: Size = 0,
}

pub fn Diary.new(start: Second) -> Diary {
  first = months.of(start)
  Diary { start, end: start, first, page_end: months.start(first + 1) }
}

pub fn Diary.running(self, month: Month) -> Int { @pages.get(month - @first)?.running else 0 }

pub fn Diary.stopped(self, month: Month) -> Int { @pages.get(month - @first)?.stopped else 0 }

pub fn Diary.charged(self, month: Month, fault: Bit) -> Int {
  page = @pages.get(month - @first) else return 0
  page.charged[fault]
}

// Whether it can reach this time with no more months than a report can have.
pub inline fn Diary.has_room_until(self, until: Second) -> Bool {
  until <= @page_end or months.count(@start, until) <= months.max_count
}

// Records that the turbine was stopped between these times, or running if no fault is charged.
pub fn Diary.add(edit self, from: Second, until: Second, charged: Bit?) {
  require @end <= from <= until

  var at = Int(from)
  while until > @page_end {
    if at < @page_end {
      @pages[@pages.size - 1].add(u32(@page_end - at), charged)
      at = @page_end
    }

    @pages.push(Page {})
    @page_end = months.start(@first + @pages.size)
  }

  @pages[@pages.size - 1].add(u32(until - at), charged)
  @end = until
}

// No second before now can be charged to another fault any more.
pub fn Diary.begin_stoppage(edit self) {
  @stoppage_page = @pages.size - 1
  @pages[@stoppage_page].latest = [0; bit_count]
}

// Moves all that the latest stoppage has charged to one fault to another, within each month.
pub fn Diary.move_charge(edit self, from: Bit, to: Bit) {
  for edit page in @pages[@stoppage_page..] { page.move_charge(from, to) }
}

inline fn Page.add(edit self, elapsed: u32, charged: Bit?) {
  if charged is some(fault) {
    @stopped += elapsed
    @charged[fault] += elapsed
    @latest[fault] += elapsed
  } else {
    @running += elapsed
  }
}

fn Page.move_charge(edit self, from: Bit, to: Bit) {
  moved = replace(edit @latest[from], 0)
  @latest[to] += moved
  @charged[from] -= moved
  @charged[to] += moved
}
