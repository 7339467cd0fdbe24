# Notes

## Open questions
None.

## Rules that must always hold
1. A turbine's running, stopped and unknown seconds add up exactly to the period covered. No second
   is lost or counted twice.
2. Every stopped second is blamed on exactly one fault, which was on during that second.
3. A consequence is never blamed while its declared cause is active.
4. The fault that began the trouble keeps the blame until it clears or its own cause comes on.
5. A gap in the records counts as unknown, and never as running or stopped. That includes one
   between a turbine's last record and `--until`.
6. Memory doesn't grow with the number of records, whatever the options. With `--monthly`, it grows
   with the months.
7. Input that can't be understood is refused, with its line. It never gives a report.
8. A stoppage's first cause only ever changes to one of its own causes, and only within the settling
   time.
9. Every stopped second is in exactly one fault's `began_s`, that of its stoppage's final first
   cause.
10. `--settle` never changes `blamed_s`, or a turbine's running, stopped and unknown seconds.
11. In each month, a turbine's running, down, excused and unknown seconds add up to the period's
    seconds in that month. Over all months they match its totals, with down and excused making
    `stopped_s`.
12. Every stopped second is charged to exactly one fault: the one that's blamed for it, or one of
    that one's causes.
13. `--excuse` only moves seconds from down to excused. Neither it nor `--monthly` changes anything
    that's printed without them.
14. `--until` changes nothing about any second before a turbine's last record. The seconds that it
    adds bring no rise, fall, handover or new stoppage.
15. If a fault loses the blame to one of its causes after the settling time, and gets it back with
    no clear, gap or restart between, the charge returns to where it was just before. No second that
    has passed moves, and what's excused makes no difference.

## Other rules
Neither SPEC.md nor README.md gives these.

**Time**
- No "running" bit is read, so a stop for low wind or for service has to be declared as a fault to
  count.
- Records in the same second are taken in the order given, and all but the last hold for no time, so
  a stoppage can last 0 s. A leap second counts as the second after it.
- A gap ends a stoppage, which is listed at its last record, as one whose records broke off. If
  faults are on after a gap, or in a turbine's first record, a new stoppage is "found". It settles
  from that record, and its faults are taken to have come on together, with no rise counted. No fall
  is counted across a gap either.
- With `--until`, every turbine's last word holds, even if WHEN is the second of the latest record.
  A stoppage that it lengthens is listed at WHEN, as one that's still going on as the period ends.

**Blame and charges**
- Priority only breaks ties: between faults in a stoppage's first record, and at a handover between
  those that came on in the same second. A more urgent fault doesn't take the blame from an
  unrelated one that came first, even by one record in the same second.
- A first cause can be corrected in the record where it clears. It can't be while another fault has
  the blame, but can again once it's been handed the blame back. It then gives up all that its
  stoppage had charged to it, even from before it became the first cause.
- A fault that loses the blame within the settling time, or at exactly that time, isn't interrupted,
  even if that's a handover and not a correction. Getting the blame back is a plain handover.

**Input**
- A log may have blank lines, lines that start with #, and the header `time,turbine,word`, anywhere.
  Quotes have no special meaning, and a time needs its zone. Unix seconds have no sign or fraction.
- A line ends in LF or CR LF. Tabs, form feeds and CRs around a log's field are ignored, as spaces
  are, and so is a CR at either end of any line. A lone CR with text on both sides of it is refused
  in a log's comment, and in any line of BITS.
- The limit of 1 MiB before a line feed is also for comments and for BITS. Names have no other.
- A fraction is compared as a number, and only with that of the turbine's previous record, in any
  log. A record with no fraction, or in a leap second, is never compared, and lets the next have
  any. The refusal gives the whole second. WHEN's fraction is never compared.
- A bit that isn't declared stops nothing, and the report names it if it was ever on.
- A file of over 512 KB is read up to the size that it had when it was opened. If it's found to have
  shrunk, the run fails with exit code 2.

**Refusals**
- Of several things that are wrong, the first of these is told:
  1. A wrong option, such as a bad WHEN or `--excuse` without `--monthly`.
  2. A bad line of BITS.
  3. BITS that declares no fault. This exits with 1, and names the file but no line.
  4. An `--excuse` that isn't a declared fault, which exits with 2. Naming one twice is harmless.
  5. A bad line of a log.
  6. No record in any log, which exits with 1. It's fine for just some logs to have none.
  7. A record that's later than `--until`.
  8. Too many months.
- `--stoppages` prints each step as soon as it's known, so its lines are in order of time for each
  turbine, but not always between turbines, and they stay printed after a refusal. By a bad line, it
  has listed the steps before that line. By "later than --until", it has listed every record's, but
  no ending for a stoppage that's still going on. By "too many months", it has listed them all.

**The report**
- Turbines are listed by name, and causes by their seconds, the most first, and then by bit. Each
  row of a table is padded to the longest name.
- A fault has a row of downtime if it was blamed for a second, began a stoppage or took one over. So
  one that was corrected in the second that it came on may have none. With several turbines,
  downtime is also given for each, with shares of that turbine's own stopped time.
- Any bit can chatter, whether it's a fault or not. No rise is part of two bursts. `rises` and
  `falls` count all of the bit's edges, in a burst or not.
- Each month of the period has its rows, earliest first, even if it has no record. A period that
  ends just as a month starts doesn't include it, and one of 0 s has no months. "Availability by
  month and turbine" is only given if there are several turbines and a month, and lists every
  turbine in every month.
- A fault has a row in "Charges by month" if it was charged a second in that month. Its share is of
  that month's stopped seconds.
