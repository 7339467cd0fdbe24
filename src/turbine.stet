// Follows one turbine through its records, in memory that grows only with any diary's months.
part proofs/turbine

import ./accounts { Account }
import ./blame { OnSince }
import ./charge { Interruptions, answers_for }
import ./chatter { Chatter, Threshold }
import ./diary { Diary }
import ./ledger { Ledger, Stoppage }
import ./legend { Legend }
import ./months { Month }
import ./seconds { Second }
import ./words { Bit, bit_count, has }

pub type Step =
  | stopped(Bit)
  | found_stopped(Bit)   // It was already stopped in its first record, or the first after a gap.
  | corrected(Bit, Bit)  // The first cause's own cause was reported within the settling time.
  | handover(Bit, Bit)
  | restarted(Stoppage)
  | lost(Stoppage)        // The records broke off while it was stopped.
  | unfinished(Stoppage)  // It was still stopped when the period ended.

pub data Event { time: Second, step: Step }

// Whether there's a gap before a record.
pub type Gap =
  | if_over(Size)  // There is if more than this many seconds have passed since the last one.
  | ruled_out      // There isn't, however long it's been, as only repeats were left out between.

pub type Turbine {
  pub readonly legend: Frozen<Legend>,
  // For this many seconds after a stoppage's first record, its first cause can be corrected.
  pub readonly settle: Size,
  // The latest record's word. Its faults have been on since the ledger's end, or earlier.
  pub readonly word: u64 = 0,
  interruptions: Interruptions = Interruptions.new(),
  on_since: OnSince = [0; bit_count],
  pub readonly stoppage: Stoppage? = none,
  pub readonly ledger: Ledger,
  // The same time by month, if that was asked for and there aren't too many months.
  pub readonly diary: Diary?,
  pub readonly chatter: Chatter,
  // For each fault, how many finished stoppages it began, and how often it was handed the blame.
  pub readonly began: [Int; bit_count] = [0; bit_count],
  pub readonly took_over: [Int; bit_count] = [0; bit_count],
}
  claim (@stoppage is none) == (@word & @legend.faults == 0)
  claim if @stoppage is some(stoppage) { blame.is_fair(@legend, @word, stoppage.holder) }
  claim if @stoppage is some(stoppage) { blame.is_root(@legend, @word, stoppage.holder) }
  claim if @stoppage is some(stoppage) { stoppage.since <= @ledger.end }
  claim if @stoppage is some(stoppage) and @ledger.end - stoppage.since <= @settle {
    every bit in 0..bit_count { not has(@interruptions.faults, bit) }
  }
  claim every bit in 0..bit_count { finished_seconds(@ledger, @stoppage, bit) >= 0 }
  claim if @stoppage is some(stoppage) { answers_for(@legend, stoppage.charged, stoppage.holder) }
  claim every bit in 0..bit_count {
    if has(@interruptions.faults, bit) {
      has(@word & @legend.faults, bit)
        and @stoppage?.holder != bit
        and answers_for(@legend, @interruptions.charged_before[bit], bit)
    }
  }
  claim if @diary is some(diary) { is_diary_of(diary, @ledger) }

pub spec fn Turbine.charge_on_return(self, fault: Bit) -> Bit? {
  @interruptions.charge_on_return(fault)
}

// Whether its months add up to the ledger's totals, and lie within its time.
pub spec fn is_diary_of(diary: Diary, ledger: Ledger) -> Bool {
  ledger.start <= diary.start
    and diary.end <= ledger.end
    and diary.all_running() == ledger.running
    and diary.all_stopped() == ledger.stopped
}

// What's left of a fault's `began_s` without the stoppage that's going on, if it's that one's first
// cause. This should be the length of the finished stoppages that it began.
pub spec fn finished_seconds(ledger: Ledger, stoppage: Stoppage?, fault: Bit) -> Int {
  ledger.by_first_cause[fault]
    - if stoppage is some(open) and open.first_cause == fault { ledger.end - open.since } else { 0 }
}

pub spec fn Turbine.account(self) -> Account {
  Account {
    is_open: true,
    start: @ledger.start,
    time: @ledger.end,
    word: @word,
    running: @ledger.running,
    stopped: @ledger.stopped,
    unknown: @ledger.unknown,
  }
}

// Whether this stoppage begins with this record. Its faults all came on together, so its first
// cause is the most urgent of those that nothing on has caused, and then the lowest bit.
pub spec fn begins_with(legend: Legend, stoppage: Stoppage, time: Second, word: u64) -> Bool {
  first = stoppage.first_cause
  stoppage.since == time
    and stoppage.holder == first
    and stoppage.charged == first
    and blame.is_root(legend, word, first)
    and every other in 0..bit_count {
      if blame.is_root(legend, word, other) {
        (legend.priorities[first], first) <= (legend.priorities[other], other)
      }
    }
}

// How a fault's charge in a month changes, as a stoppage lasts `added` more seconds of that month,
// and then has this first cause.
pub spec fn change_in_charge(
  diary: Diary,
  month: Month,
  fault: Bit,
  added: Int,
  before: Stoppage,
  first_cause: Bit,
) -> Int {
  moved = diary.latest(month, before.first_cause)
    + if before.charged == before.first_cause { added } else { 0 }
  (if fault == before.charged { added } else { 0 })
    + (if fault == first_cause { moved } else { 0 })
    - if fault == before.first_cause { moved } else { 0 }
}

// Starts from the turbine's first record.
pub fn Turbine.new(
  legend: Frozen<Legend>,
  settle: Size,
  threshold: Threshold,
  is_monthly: Bool,
  time: Second,
  word: u64,
  edit events: List<Event>,
) -> Turbine {
  claim result.word == word and result.ledger.start == time and result.ledger.end == time
  claim identical(result.legend, legend) and result.settle == settle
  claim if result.stoppage is some(found) { begins_with(legend, found, time, word) }
  claim every bit in 0..bit_count { finished_seconds(result.ledger, result.stoppage, bit) == 0 }
  claim every bit in 0..bit_count { result.began[bit] == 0 and result.took_over[bit] == 0 }
  claim every fault: Bit { result.charge_on_return(fault) is none }
  claim (result.diary is not none) == is_monthly
  claim if result.diary is some(diary) { diary.is_empty() }

  diary = if is_monthly { some(Diary(time)) } else { none }
  var turbine = Turbine { legend, settle, ledger: Ledger(time), diary, chatter: Chatter(threshold) }
  turbine.change_word(word, was_watched: false, edit events)
  turbine
}

// Takes the next record. The last one's word held until now, unless there's a gap between them.
//
// Its claims say what one record does to the time, the blame, the first cause, the charge and the
// months, in that order. The rules' numbers are those in NOTES.md.
pub inline fn Turbine.observe(
  edit self,
  time: Second,
  word: u64,
  gap: Gap,
  edit events: List<Event>,
) {
  require time >= @ledger.end
  spec elapsed = time - old @ledger.end
  spec is_gap = gap is :if_over(most) and elapsed > most
  spec was_stopped = old (@word & @legend.faults) != 0
  claim identical(@legend, old @legend) and @settle == old @settle

  // ---- Time (rules 1 and 5)

  // The seconds since the last record are unknown after a gap, and otherwise go by its word.
  claim @word == word and @ledger.start == old @ledger.start and @ledger.end == time
  claim @ledger.unknown == old @ledger.unknown + if is_gap { elapsed } else { 0 }
  claim @ledger.stopped
    == old @ledger.stopped + if was_stopped and not is_gap { elapsed } else { 0 }

  // ---- Blame (rules 2, 3 and 4)

  // The stopped seconds all go to the fault that held the blame, and no others do.
  claim every bit in 0..bit_count {
    @ledger.by_holder[bit] - old @ledger.by_holder[bit]
      == if not is_gap and (old @stoppage)?.holder == bit { elapsed } else { 0 }
  }

  // No fault's total changes unless it was on, and none of its declared causes was.
  claim every bit in 0..bit_count {
    @ledger.by_holder[bit] == old @ledger.by_holder[bit] or blame.is_fair(@legend, old @word, bit)
  }

  // A holder that's still on, with none of its causes, keeps the blame.
  claim if not is_gap
      and old @stoppage is some(before)
      and blame.is_root(@legend, word, before.holder) {
    @stoppage == before
  }

  // A holder that's still on can only lose it to one of its own causes.
  claim if not is_gap and old @stoppage is some(before) and has(word, before.holder) {
    @stoppage is some(now)
      and (now.holder == before.holder or has(@legend.causes[before.holder], now.holder))
  }

  // ---- First causes (rules 8 and 9)

  // A stoppage's first cause is chosen as it begins, or is found after a gap.
  claim if (is_gap or not was_stopped) and @stoppage is some(now) {
    begins_with(@legend, now, time, word)
  }

  // It stays put, unless one of its own causes takes the blame from it within the settling time.
  // That time runs from the stoppage's start, which never moves.
  claim if not is_gap and old @stoppage is some(before) and @stoppage is some(now) {
    now.since == before.since
      and (now.first_cause == before.first_cause
        or (time - before.since <= @settle
          and has(@legend.causes[before.first_cause], now.first_cause)
          and has(word, now.first_cause)
          and (before.holder, now.holder) == (before.first_cause, now.first_cause)))
  }

  // Within that time, it does give way to such a cause, even if it clears in the same record.
  claim if not is_gap
      and old @stoppage is some(before)
      and @stoppage is some(now)
      and time - before.since <= @settle
      and before.holder == before.first_cause
      and (has(word, before.holder) or has(@legend.causes[before.holder], now.holder)) {
    now.first_cause == now.holder
  }

  // So a fault that's still on isn't reported as the first cause, if its own cause came in time.
  claim if not is_gap
      and old @stoppage is some(before)
      and time - before.since <= @settle
      and before.holder == before.first_cause
      and has(word, before.first_cause) {
    @stoppage is some(now) and blame.is_fair(@legend, word, now.first_cause)
  }

  // Any other change of holder is a handover, and only those are counted.
  claim every bit in 0..bit_count {
    @took_over[bit] - old @took_over[bit]
      == if not is_gap
          and old @stoppage is some(before)
          and @stoppage is some(now)
          and now.first_cause == before.first_cause
          and now.holder != before.holder
          and now.holder == bit {
            1
          } else {
            0
          }
  }

  // A stoppage and all of its seconds end up with its final first cause, and no other fault keeps
  // any of them.
  claim every bit in 0..bit_count {
    finished_seconds(@ledger, @stoppage, bit) - old finished_seconds(@ledger, @stoppage, bit)
      == if (is_gap or @stoppage is none)
          and old @stoppage is some(ended)
          and ended.first_cause == bit {
            (if is_gap { old @ledger.end } else { time }) - ended.since
          } else {
            0
          }
  }

  claim every bit in 0..bit_count {
    @began[bit] - old @began[bit]
      == if (is_gap or @stoppage is none) and (old @stoppage)?.first_cause == bit { 1 } else { 0 }
  }

  // ---- Charges (rules 12 and 15)

  // A corrected first cause always takes the charge, and an interrupted fault brings back the one
  // from before. Otherwise it stays while the blame is with a consequence of the charged fault, or
  // else goes with the blame.
  claim if not is_gap and old @stoppage is some(before) and @stoppage is some(now) {
    now.charged
      == if now.first_cause != before.first_cause {
        now.holder
      } else if (old self).charge_on_return(now.holder) is some(earlier) {
        earlier
      } else if has(@legend.causes[now.holder], before.charged) {
        before.charged
      } else {
        now.holder
      }
  }

  // A fault is interrupted from when it loses the blame after the settling time, until it clears or
  // has the blame again, or there's a gap.
  claim every fault: Bit {
    if is_gap or not has(word, fault) or @stoppage?.holder == fault {
      @charge_on_return(fault) is none
    } else if old @stoppage is some(before)
        and before.holder == fault
        and time - before.since > @settle {
      @charge_on_return(fault) == before.charged
    } else {
      @charge_on_return(fault) == (old self).charge_on_return(fault)
    }
  }

  // ---- Months (rules 11 and 12)

  // Each second goes to its own month, and a stopped one to the fault that was charged. Only a
  // correction moves any, and those are all that this stoppage had charged to the old first cause.
  claim if old @diary is some(earlier) and @diary is some(diary) {
    every month: Month {
      added = if is_gap { 0 } else { months.overlap(month, old @ledger.end, time) }
      diary.running(month) == earlier.running(month) + (if was_stopped { 0 } else { added })
        and every fault: Bit {
          change = if not is_gap and old @stoppage is some(before) {
            change_in_charge(
              earlier,
              month,
              fault,
              added,
              before,
              @stoppage?.first_cause else before.first_cause,
            )
          } else {
            0
          }

          is_new = (is_gap or not was_stopped) and @stoppage is not none
          diary.charged(month, fault) == earlier.charged(month, fault) + change
            and diary.latest(month, fault)
              == if is_new { 0 } else { earlier.latest(month, fault) + change }
        }
    }
  }

  // A diary is never begun late, and is kept for as long as a report could be given of it.
  claim if old @diary is none { @diary is none }
  claim if old @diary is not none and months.count(@ledger.start, time) <= months.max_count {
    @diary is not none
  }

  if gap is :if_over(max_gap) and time - @ledger.end > max_gap {
    @stop_watching(is_period_over: false, edit events)
    @ledger.extend(time, :unknown)
    @change_word(word, was_watched: false, edit events)
    return
  }

  add_to_diary(edit @diary, @ledger.end, time, @stoppage?.charged)
  @ledger.extend(time, if @stoppage is some(stoppage) { :stopped(stoppage) } else { :running })
  if word != @word { @change_word(word, was_watched: true, edit events) }
}

// Takes a record that changes no fault, and has no gap before it. That leaves the blame where it
// is, so the ledger can wait for the next call of `observe`.
pub inline fn Turbine.change_statuses(edit self, time: Second, word: u64) {
  require word & @legend.faults == @word & @legend.faults
  claim @word == word and @stoppage == old @stoppage and @ledger == old @ledger
  claim identical(@diary, old @diary)

  @chatter.count(time, words.edges(@word, word))
  @word = word
}

pub fn Turbine.kept_diary(self) -> read Diary {
  @diary else panic("a diary was asked for, and there aren't too many months")
}

// Ends the records. With `holds_last_word`, that word holds until the period's end, unless there's
// a gap between them. All other time outside the records is unknown.
pub fn Turbine.close(
  edit self,
  start: Second,
  end: Second,
  max_gap: Size,
  holds_last_word: Bool,
  edit events: List<Event>,
) {
  require start <= @ledger.start, end >= @ledger.end
  spec last = old @ledger.end
  spec reaches_end = holds_last_word and end - last <= max_gap
  spec held = if reaches_end { end - last } else { 0 }
  spec open = old @stoppage
  claim @ledger.start == start and @ledger.end == end

  // The held seconds are running, or are blamed as at the last record. No other second moves.
  claim @ledger.running == old @ledger.running + if open is none { held } else { 0 }
  claim @ledger.stopped == old @ledger.stopped + if open is none { 0 } else { held }
  claim every bit in 0..bit_count {
    @ledger.by_holder[bit] - old @ledger.by_holder[bit]
      == if open?.holder == bit { held } else { 0 }
  }

  claim every bit in 0..bit_count {
    @ledger.by_first_cause[bit] - old @ledger.by_first_cause[bit]
      == if open?.first_cause == bit { held } else { 0 }
  }

  // They go to their own months, and to the fault that was charged.
  claim if not reaches_end { identical(@diary, old @diary) }
  claim if old @diary is some(earlier) and @diary is some(diary) {
    every month: Month {
      added = if reaches_end { months.overlap(month, last, end) } else { 0 }
      diary.running(month) == earlier.running(month) + (if open is none { added } else { 0 })
        and every fault: Bit {
          diary.charged(month, fault) - earlier.charged(month, fault)
            == if open?.charged == fault { added } else { 0 }
        }
    }
  }

  claim if old @diary is not none and months.count(start, end) <= months.max_count {
    @diary is not none
  }

  // A logger that has died is never credited with more than the limit.
  claim @ledger.running + @ledger.stopped
    <= old (@ledger.running + @ledger.stopped) + if holds_last_word { max_gap } else { 0 }

  // Nothing rises, falls, takes over or begins. The only step is the end of an open stoppage.
  claim identical(@chatter, old @chatter) and @took_over == old @took_over
  claim if open is some(stoppage) {
    events
      == old events + [
        Event {
          time: if reaches_end { end } else { last },
          step: if reaches_end { :unfinished(stoppage) } else { :lost(stoppage) },
        },
      ]
  } else {
    events == old events
  }

  claim every bit in 0..bit_count {
    @began[bit] - old @began[bit] == if open?.first_cause == bit { 1 } else { 0 }
  }

  is_held = holds_last_word and end - @ledger.end <= max_gap
  if is_held { @observe(end, @word, gap: :ruled_out, edit events) }
  @stop_watching(is_period_over: is_held, edit events)
  @ledger.widen(start, end)
}

// No report will be given of too many months, so a diary that would have them is dropped.
inline fn add_to_diary(edit kept: Diary?, from: Second, until: Second, charged: Bit?) {
  edit diary = kept else return
  if diary.has_room_until(until) { diary.add(from, until, charged) } else { kept = none }
}

// Ends any stoppage, at a gap or with the period. Anything may happen in a gap, so nothing is
// carried across one.
fn Turbine.stop_watching(edit self, is_period_over: Bool, edit events: List<Event>) {
  if @stoppage is some(stoppage) {
    @began[stoppage.first_cause] += 1
    events.push(Event {
      time: @ledger.end,
      step: if is_period_over { :unfinished(stoppage) } else { :lost(stoppage) },
    })
  }

  @stoppage = none
  @interruptions.end_all()
  @word = 0
}

// Takes a new word, at the ledger's end. Each kind of step sets the word itself, since that and the
// stoppage always have to agree.
fn Turbine.change_word(edit self, word: u64, was_watched: Bool, edit events: List<Event>) {
  @note_edges(word, was_watched)
  @interruptions.end_cleared(word)
  if word & @legend.faults == 0 {
    @run(word, edit events)
    return
  }

  holder = blame.choose(@legend, word, @on_since, @stoppage?.holder)
  match @stoppage {
    none => @begin_stoppage(word, holder, was_watched, edit events)
    some(before) if before.holder == holder => @word = word
    some(before) if is_correction(@legend, @settle, before, @ledger.end, holder) =>
      @correct_first_cause(word, before, holder, edit events)
    some(before) => @hand_over(word, before, holder, edit events)
  }
}

// An edge only counts toward chatter if the turbine was watched as it came.
inline fn Turbine.note_edges(edit self, word: u64, was_watched: Bool) {
  edges = words.edges(@word, word)
  note_rises(edit @on_since, edges.rising, @ledger.end)
  if was_watched { @chatter.count(@ledger.end, edges) }
}

// Takes a word with no fault, which is a restart if the turbine was stopped.
inline fn Turbine.run(edit self, word: u64, edit events: List<Event>) {
  proved require word & @legend.faults == 0, @interruptions.are_on_in(word)

  @word = word
  ended = @stoppage else return
  @stoppage = none
  @began[ended.first_cause] += 1
  events.push(Event { time: @ledger.end, step: :restarted(ended) })
}

inline fn Turbine.begin_stoppage(
  edit self,
  word: u64,
  holder: Bit,
  was_watched: Bool,
  edit events: List<Event>,
) {
  proved require @stoppage is none,
    blame.is_root(@legend, word, holder),
    @interruptions.are_on_in(word)

  if edit @diary is some(diary) { diary.begin_stoppage() }
  @word = word
  @stoppage = Stoppage { since: @ledger.end, first_cause: holder, holder, charged: holder }
  events.push(Event {
    time: @ledger.end,
    step: if was_watched { :stopped(holder) } else { :found_stopped(holder) },
  })
}

inline fn Turbine.correct_first_cause(
  edit self,
  word: u64,
  before: Stoppage,
  cause: Bit,
  edit events: List<Event>,
) {
  proved require @stoppage == before, blame.is_root(@legend, word, cause)
  proved require @ledger.end - before.since <= @settle

  @ledger.correct_first_cause(before, cause)
  if edit @diary is some(diary) { diary.move_charge(before.first_cause, cause) }
  @word = word
  @stoppage = Stoppage { ..before, first_cause: cause, holder: cause, charged: cause }
  events.push(Event { time: @ledger.end, step: :corrected(before.holder, cause) })
}

inline fn Turbine.hand_over(
  edit self,
  word: u64,
  before: Stoppage,
  holder: Bit,
  edit events: List<Event>,
) {
  proved require @stoppage == before,
    blame.is_root(@legend, word, holder),
    @interruptions.are_on_in(word)

  charged = charge.after_handover(@legend, @interruptions, before.charged, holder)

  // This step keeps the search short.
  prove answers_for(@legend, charged, holder)

  if is_interruption(@settle, before, @ledger.end, word) {
    @interruptions.begin(before.holder, before.charged)
  }

  @interruptions.end(holder)
  @word = word
  @stoppage = Stoppage { ..before, holder, charged }
  @took_over[holder] += 1
  events.push(Event { time: @ledger.end, step: :handover(before.holder, holder) })
}

inline fn note_rises(edit on_since: OnSince, rising: u64, time: Second) {
  claim every bit in 0..bit_count {
    on_since[bit] == if has(rising, bit) { time } else { old on_since[bit] }
  }

  var remaining = rising
  while remaining != 0 {
    invariant remaining & ~rising == 0
    invariant every bit in 0..bit_count {
      on_since[bit]
        == if has(rising, bit) and not has(remaining, bit) { time } else { old on_since[bit] }
    }

    on_since[words.lowest(remaining)] = time
    remaining = words.without_lowest(remaining)
  }
}

// A consequence may be reported ahead of its cause, by a record or by a poll.
fn is_correction(
  legend: Legend,
  settle: Size,
  stoppage: Stoppage,
  time: Second,
  holder: Bit,
) -> Bool {
  time - stoppage.since <= settle
    and stoppage.holder == stoppage.first_cause
    and has(legend.causes[stoppage.holder], holder)
}

// For a holder that has just lost the blame. If it's still on, one of its causes must have taken
// it.
fn is_interruption(settle: Size, stoppage: Stoppage, time: Second, word: u64) -> Bool {
  has(word, stoppage.holder) and time - stoppage.since > settle
}
