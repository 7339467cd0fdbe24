# Who Stopped the Turbine

`whostopped` reads wind turbines' status words, and assigns every stopped second to the fault that
was to blame. It prints downtime by cause, lists the bits that chatter, and can give each month's
availability.

    stet build -o tmp/whostopped
    tmp/whostopped example/bits.txt example/log.csv --stoppages

Part of what that prints:

    2024-03-01T06:10:00Z  T01  stopped by grid_loss
    2024-03-01T06:18:00Z  T01  handover from grid_loss to gearbox_hot
    2024-03-01T06:30:00Z  T01  restarted after 1200 s, first cause grid_loss

    Time by turbine
    turbine  running_s  stopped_s  unknown_s  stoppages
    T01           2400       1200          0          1
    T02            600        840       2160          2

    Downtime by cause
    cause          blamed_s  share  took_over  began  began_s
    grid_loss           960  47.1%          0      2     1740
    gearbox_hot         720  35.3%          1      0        0
    overspeed           300  14.7%          0      1      300
    brake_applied        60   2.9%          1      0        0

`blamed_s` is how long a fault held the blame, and `took_over` is how often it was handed it.
`began` counts the stoppages that it was the first cause of, and `began_s` is their whole length.

## Running it

    whostopped [options] BITS [LOG...]

| Option | Default | Meaning |
|-|-|-|
| `-s`, `--stoppages` | | First list each stop, handover and restart |
| `--until WHEN` | | End the period then, and not at the latest record |
| `--max-gap TIME` | 15m | More than this between two records of a turbine is unknown time |
| `--settle TIME` | 1m | How long after a stoppage's first record its first cause can be corrected |
| `--chatter-rises N` | 3 | A bit chatters if it has a burst: N rises within the window |
| `--chatter-window TIME` | 1m | The most time from a burst's first rise to its last |
| `--monthly` | | Add each month's availability and charges, for up to 1,200 months |
| `--excuse NAME` | | With `--monthly`, excuse what's charged to this fault. It can be repeated |

A TIME is whole seconds, as in `90s` or `5m`, and only `--settle` can be `0s`. WHEN is written like
a log's time.

It exits with 1 if the input is wrong, has too many months or has a record later than `--until`, and
with 2 for a wrong option or a file that it can't use.

**BITS** is UTF-8 text with a line for each bit, from 0, the least significant, to 63. Priority 1 is
more urgent than 2, and `-` marks a status, which doesn't stop the turbine. A fault's consequences
are other faults, given as names or as `0x` or `0b` masks. They can't lead back to it. A file that
declares no fault is refused.

    # bit  name           priority  consequences
    0      generating     -
    7      gearbox_hot    2         brake_applied
    8      overspeed      1         0x200
    9      brake_applied  9

**Each LOG** has lines of `time,turbine,word`. Logs are read in turn, and `-`, or no log at all, is
standard input. A time is RFC 3339 or Unix seconds, and a word is decimal unless it starts with `0x`
or `0b`. Turbines may be mixed, but each one's records must be in order of time. A line can have up
to 1 MiB.

    2024-03-01T06:10:00Z,T01,0x270

A last line with no line feed counts as whole. So beware of a log that's still being written: it may
be cut inside its last word, and `0x270` read as `0x2` would show a restart that never was.

## Who is blamed

A word holds until its turbine's next record, and the turbine is stopped while any fault is on. A
fault can be blamed only while it's on and none of its causes is, directly or through a chain. Of
those, the one that came on first is chosen, then the most urgent, and then the lowest bit. It keeps
the blame until it clears, when that choice is made again, or until one of its own causes comes on
and takes over.

The fault that's blamed first is the stoppage's first cause. But a consequence is often reported a
moment before its cause, so a stoppage has time to settle. If one of the first cause's own causes
takes the blame from it up to `--settle` after the stoppage's first record, or at exactly that time,
the first cause is corrected:

    2024-03-01T06:10:00Z  T01  stopped by brake_applied
    2024-03-01T06:10:01Z  T01  first cause corrected from brake_applied to grid_loss

The whole stoppage then goes to the corrected cause in `began` and `began_s`. It isn't counted in
`took_over`, and the earlier seconds stay with the consequence in `blamed_s`. This can happen
several times, but never starts the time again.

After that time it's a handover, and the first cause stays, even though it's a consequence. So **set
`--settle` to at least the polling interval**, or a cause that shows in the next poll is too late.

## Who is charged

A service contract leaves out the stops that aren't the maker's doing. Neither column above will do
for that: `blamed_s` misses a trip that stays latched after the grid is back, and `began_s` would
excuse a broken gearbox because a grid dip came first. So each stopped second is also *charged* to
one fault.

- A stoppage starts with its first cause charged. Nothing is carried across a gap.
- At a handover, the charge stays where it is if the new holder of the blame is a consequence of the
  charged fault, directly or through a chain. Otherwise the new holder is charged from then on, even
  if it holds the blame for no time.
- A corrected first cause is charged from then on, and also gets every second that this stoppage had
  charged to the old one. Those seconds stay in their own month.

A second is *excused* if `--excuse` names the fault that it's charged to, and is otherwise *down*.

    tmp/whostopped example/bits.txt example/log.csv --monthly --excuse grid_loss

There, both turbines lose the grid at 06:10, and it's back at 06:18. T02's brake stays on for
another minute. The brake is blamed for that, but it's a consequence of the grid loss, so all 540 s
are excused. T01's gearbox has overheated meanwhile, which is no consequence of it. So only its
first 480 s are excused, and the 720 s until it restarts are down. The report ends with:

    Availability by month
    month    running_s  down_s  excused_s  unknown_s  availability
    2024-03       3000    1020       1020       2160        74.62%

    Availability by month and turbine
    month    turbine  running_s  down_s  excused_s  unknown_s  availability
    2024-03  T01           2400     720        480          0        76.92%
    2024-03  T02            600     300        540       2160        66.66%

    Charges by month
    month    cause        excused  charged_s  share
    2024-03  grid_loss    yes           1020  50.0%
    2024-03  gearbox_hot  no             720  35.3%
    2024-03  overspeed    no             300  14.7%

Availability is running / (running + down), or `-` if both are 0. It's rounded down, so a missed
guarantee never looks met, and the farm's figure comes from its summed seconds. Months are calendar
months in UTC, and only the period's seconds count.

## When the period ends

The period runs from the earliest record to the latest. So a month's log, whose last poll is just
before midnight, gives a report that's short of the month. `--until` ends the period at WHEN
instead, and doesn't move its start. For a whole month, give the first second of the next one.

Each turbine's last word then holds until WHEN. Those seconds are running if no fault is on.
Otherwise they lengthen the stoppage, and are blamed and charged as at that record. With
`--monthly`, they go to their own months, and those count toward the 1,200.

    tmp/whostopped example/bits.txt example/log.csv --stoppages --until 2024-03-01T07:10:00Z

That log ends at 07:00, five minutes into a stoppage of T02's, which is now listed as:

    2024-03-01T07:10:00Z  T02  still stopped when the period ended after 900 s, first cause overspeed

**A gap is still unknown.** If WHEN is more than `--max-gap` after a turbine's last record, all of
that time is unknown, and any stoppage ends at that record. So a logger that has died doesn't count
as running, or as stopped, for the rest of the month.

WHEN may be the very second of the latest record. If any record is later, there's no report.

## What's proved, and what's tested

The program first boils a log down to the records that tell something new. It leaves out those that
repeat their turbine's word with no gap before them, and marks the rest if they need no test for a
gap. The proofs cover that step. They start from the time, name and word that were read from each
line, and end at the totals that the report is printed from. The rules are numbered as in NOTES.md.

**Proved of time** (rules 1 and 5)
- Each turbine's running, stopped and unknown seconds add up exactly to the period, which runs from
  the earliest record that was counted to `--until`, or else to the latest.
- The time from any record to its turbine's next is all unknown if it's over the limit. If not, it's
  stopped if a fault was on, and running if none was. That goes for records that were left out too,
  and the totals have caught up by the end of each pipe, and of each piece of a file.
- No record is accepted from an earlier second than its turbine's last, and time outside a turbine's
  records is unknown, unless its last word holds until `--until`.

**Proved of blame** (rules 2, 3 and 4)
- Each stopped second is blamed on exactly one fault, which was on, while none of its causes was,
  directly or through a chain. Some fault can always be blamed. That's `blamed_s`, and not
  `began_s`.
- The faults and their priorities are those that were declared, and there's at least one. A fault's
  causes are those that were declared and their chains, and no others.
- Between gaps, a fault that's on keeps the blame, or passes it to one of its own causes.
- Leaving out a repeat, or taking a change of statuses by a shortcut, alters no blame and no step.
- XOR finds exactly the bits that rose and fell.

**Proved of first causes** (rules 8, 9 and 10)
- A stoppage starts with the most urgent fault that can be blamed in its first record, and then the
  lowest bit, as its first cause.
- That changes exactly when one of its own causes takes the blame from it within the settling time,
  counted from the stoppage's start. Every other change of blame in a stoppage counts once in
  `took_over`, and nothing else does.
- The stoppage and all its seconds go to its final first cause, in `began` and `began_s`, and no
  other fault keeps any of them.
- Given the same records, a turbine has the same `blamed_s`, and the same running, stopped and
  unknown seconds, whatever its settling time. That's proved of its first record, of each next one,
  and of the end.

**Proved of months and charges** (rules 11, 12 and 13)
- In each month, a turbine's running, down, excused and unknown seconds add up to the period's
  seconds in that month, and none is negative. Over all months they match its totals.
- At each record, the seconds since the last go to their own months, and the stopped ones to the
  fault that was charged. That's the fault that was blamed or one of its causes, chosen by the rules
  above. Only a correction moves any, and only those that this stoppage had charged to the old first
  cause. They go to the new one, which is one of its causes.
- Leaving out a repeat, or taking a change of statuses by a shortcut, alters no month.
- A month's excused seconds are those charged to the excused faults, and the rest of its stopped
  seconds are down. Its running and unknown seconds don't depend on what's excused.
- After a turbine's first record, keeping its months changes no step, and none of its figures for
  time or downtime. That the rest of the report is unchanged too is only tested.
- Availability is rounded down, and is never 100.00% if a second was down.

**Proved of `--until`** (rules 5 and 14)
- The time from a turbine's last record to WHEN is all unknown if it's over the limit on a gap. If
  not, it's running if no fault was on. Otherwise it's stopped, and goes to the fault that had the
  blame, the first cause and the fault that was charged. Each of those seconds is in its own month.
- Ending the period changes a turbine's running, stopped, blamed and charged seconds in no other
  way. It brings no rise, fall or handover, and its only step is the end of an open stoppage.
- The period is refused exactly when a record that was counted is later than WHEN.

**Proved of where records go**
- A record is counted for the turbine that it names, and for no other. A line that's compared, and
  not parsed, has its turbine's name, and the very bytes that were kept with that turbine's word.
- A file's pieces hold each line exactly once, if nothing rewrites the file meanwhile. The core that
  collects them is handed each in order, and isn't told to stop before the last.

**Proved of memory** (part of rule 6)
- However many pieces a core reads, their buffer stays within twice the limit on a line.

**Where the proofs stop.** For a pipe or a small file, the proofs about time are joined into one,
over all the records that were read. That all of its bytes are read is only tested. For a large
file, each piece is proved to be counted rightly if its core's earlier pieces were, with the same
limit on a gap. That none of a core's turbines was missed on the way is checked on every piece, and
that every piece was collected is checked on every file. The loops that carry the pieces between
cores are only tested.

**Also only tested:** reading the bits file, finding the lines in a stretch of text, reading a
line's time, name and word, accepting good input, refusing bad input with its line (rule 7), which
fault has been on longest at a handover, that each turbine is given the `--settle` that was asked
for, chatter and printing. So are the calendar, which is compared with the library's for every
month, that `--monthly` and `--excuse` reach the turbines and the tables, the limit on a period's
months, adding up the farm's months, and reading WHEN and handing it on. The whole report is
compared with a second-by-second model on generated logs, with and without `--until`. The fast ways
to read a log, find bursts and list stoppages are each compared with a plain one. test/memory.sh
measures memory (rule 6) on half a million records, on five million, on very long lines, on a log
with no line feeds, and on a log that's given as BITS. It's skipped without GNU time.

## Speed

A file of over 512 KB is read on up to eight cores, or as many as `STET_CORES` says if that's fewer.
A pipe is read on one. It's fastest when turbines are polled in a fixed order, and the part of a line
after its time is under 32 bytes.

This times it on a year of 50 turbines that are polled every 30 seconds, which is 52 million lines:

    stet build bench/farm_log.stet -o tmp/farm_log
    tmp/farm_log > tmp/year.csv
    time tmp/whostopped bench/bits.txt tmp/year.csv

Measured by hand, on four shared cores with the file in memory, that took 0.17 to 0.35 s as the
machine's load varied, with or without `--stoppages`. About half of it goes on copying the file's
2.4 GB from the kernel. It takes about twice as long if the turbines' order keeps changing, and
nearly three times if every word is new.

It took about 5 MB, for that year or for a fifth of it. A log in which most records are new, or
follow a gap, took up to 18 MB, and 100,000 turbines took 6 KB each.

With `--monthly`, that year took no longer, and a log in which nearly every record changes the
faults took a tenth longer. Each turbine then needs about 1.4 KB more for each month, with its row
of the report: 86 MB for 1,200 months of 50 turbines.

src/main.counts has the branch counts that the build uses. After a change to the busiest code, take
them again with `stet build --profile`, on one core, where counting is far quicker.
