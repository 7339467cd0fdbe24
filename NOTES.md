# Notes

## Open questions
None.

## Rules that must always hold
1. A turbine's running, stopped and unknown seconds add up exactly to the period covered. No second
   is lost or counted twice.
2. Every stopped second is blamed on exactly one fault, which was on during that second.
3. A consequence is never blamed while its declared cause is active.
4. The fault that began the trouble keeps the blame until it clears or its own cause comes on.
5. A gap in the records counts as unknown, and never as running or stopped. That includes one
   between a turbine's last record and `--until`.
6. Memory doesn't grow with the number of records, whatever the options. With `--monthly`, it grows
   with the months.
7. Input that can't be understood is refused, with its line. It never gives a report.
8. A stoppage's first cause only ever changes to one of its own causes, and only within the settling
   time.
9. Every stopped second is in exactly one fault's `began_s`, that of its stoppage's final first
   cause.
10. `--settle` never changes `blamed_s`, or a turbine's running, stopped and unknown seconds.
11. In each month, a turbine's running, down, excused and unknown seconds add up to the period's
    seconds in that month. Over all months they match its totals, with down and excused making
    `stopped_s`.
12. Every stopped second is charged to exactly one fault: the one that's blamed for it, or one of
    that one's causes.
13. `--excuse` only moves seconds from down to excused. Neither it nor `--monthly` changes anything
    that's printed without them.
14. `--until` changes nothing about any second before a turbine's last record. The seconds that it
    adds bring no rise, fall, handover or new stoppage.
15. If a fault loses the blame to one of its causes after the settling time, and gets it back with
    no clear, gap or restart between, the charge returns to where it was just before. No second that
    has passed moves, and what's excused makes no difference.

## Other rules
- A turbine is stopped while any bit that's declared as a fault is on. No "running" bit is read, so
  a stop for low wind or for service has to be declared as a fault to count.
- Once the first cause has cleared, a consequence that's still on takes the blame by a handover.
- `began_s` says what began a stoppage, and `charged_s` who answers for it. Neither is blame: rules
  2 and 3 are about `blamed_s`.
- Priority only breaks ties: between faults in a stoppage's first record, and at a handover between
  those that came on in the same second. A more urgent fault doesn't take the blame from an
  unrelated one that came first, even by one record in the same second.
- A gap is more than 15 minutes, or `--max-gap`, between two records of a turbine, or from its last
  one to `--until`. All of that time is unknown, and not just the excess.
- The period runs from the earliest record of any turbine to `--until`, or else to the latest. A
  turbine whose logger died is unknown from then on.
- A last word holds until `--until` only if that's within `--max-gap`, and is then blamed and
  charged as at that record. That goes for every turbine, even if WHEN is the second of the latest
  record. A stoppage with a gap after it is listed at its last record, as one whose records broke
  off.
- Records in the same second are taken in the order given, and all but the last hold for no time, so
  a stoppage can last 0 s. So does a turbine's last record, without `--until`. A leap second counts
  as the second after it.
- A fraction is only compared with that of the turbine's previous record, in any log. So one with no
  fraction, or a leap second, lets the next have any. The refusal gives the whole second. WHEN's
  fraction is never compared.
- A first cause is only corrected by a cause that takes the blame from it, which may be in the
  record where it clears. While another fault has the blame it stays, but it can still be corrected
  once it's been handed the blame back. An unrelated fault never becomes the first cause by
  settling, however urgent it is.
- A fault has a row if it was blamed for a second, began a stoppage or took one over. So one that
  was corrected in the second that it came on may have none.
- A gap ends a stoppage. If faults are on after it, a new stoppage is "found", with those faults
  taken to have come on together. The same goes for a turbine's first record. A found stoppage
  settles from the record that it's found in.
- No rise or fall is counted across a gap, or in a turbine's first record.
- Any bit can chatter, whether it's a fault or not. No rise is part of two bursts. `rises` and
  `falls` count all of the bit's edges, in a burst or not.
- BITS that declares no fault is refused before any log is read, with exit code 1. The message names
  the file but no line. If a line is wrong as well, that's told instead.
- A bit that isn't declared stops nothing, and the report names it if it was ever on.
- A log may have blank lines, lines that start with #, and the header `time,turbine,word`, anywhere.
  Spaces, tabs, form feeds and CRs around a field are ignored. Quotes have no special meaning, and a
  time needs its zone.
- The rule on blanks at a name's ends is only for turbines. A bit's name that's misspelled that way
  is refused wherever it's used, as any unknown name is.
- A line ends in LF or CR LF. A lone CR with text on both sides of it is refused in a log's comment,
  and in any line of BITS. One at either end of a line is ignored, as a space is.
- A line may have 1 MiB before its line feed, in a log or in BITS, even if it's a comment. Names
  have no further limit, though each row of a table is padded to the longest.
- A last line with no line feed is whole.
- A log may hold no record, but a run in which none does is refused.
- A file of over 512 KB is read up to the size that it had when it was opened. If it's found to have
  shrunk, the run fails with exit code 2.
- `--stoppages` prints each step as soon as it's known, so its lines are in order of time for each
  turbine, but not always between turbines. Those printed before a bad line stay printed.
- Turbines are listed by name, and causes by blamed seconds and then by bit. With several turbines,
  downtime is also given for each, with shares of that turbine's own stopped time.
- A corrected first cause gives up all that its stoppage had charged to it, even from before it
  became the first cause. What the stoppage charged to other faults stays with them.
- A fault that loses the blame within the settling time, or at exactly that time, isn't interrupted,
  even if that's a handover and not a correction. Getting the blame back is a plain handover.
- Excusing a fault doesn't excuse its consequences, where they're charged themselves.
- Each month of the period has its rows, earliest first, even if it has no record. A period that
  ends just as a month starts doesn't include it, and one of 0 s has no months.
- "Availability by month and turbine" is only given if there are several turbines and a month. It
  lists every turbine in every month, by name.
- A fault has a row in "Charges by month" if it was charged a second in that month, the most seconds
  first and then the lowest bit. Its share is of that month's stopped seconds.
- `--excuse` without `--monthly` is refused before BITS is read, and a name that isn't a declared
  fault just after. Both exit with 2. Naming a fault twice is harmless.
- "too many months" is told once all the logs are read, with exit code 1. So a bad line is told
  instead, and `--stoppages` has listed every step.
- WHEN is read as a log's time is, so Unix seconds have no sign or fraction. A wrong one is refused
  before BITS is read, with exit code 2.
- "later than --until" is told once all the logs are read, with exit code 1. A bad line is told
  instead, and it's told instead of "too many months". `--stoppages` has by then listed the steps of
  every record, even the late ones, but no ending for a stoppage that's still going on.
