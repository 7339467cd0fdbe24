# Who Stopped the Turbine

`whostopped` reads wind turbines' status words, and assigns every stopped second to the fault that
was to blame. It prints downtime by cause, lists the bits that chatter, and can give each month's
availability.

    stet build -o tmp/whostopped
    tmp/whostopped example/bits.txt example/log.csv --stoppages

Part of what that prints:

    2024-03-01T06:10:00Z  T01  stopped by grid_loss
    2024-03-01T06:18:00Z  T01  handover from grid_loss to gearbox_hot
    2024-03-01T06:30:00Z  T01  restarted after 1200 s, first cause grid_loss

    Time by turbine
    turbine  running_s  stopped_s  unknown_s  stoppages
    T01           2400       1200          0          1
    T02            600        840       2160          2

    Downtime by cause
    cause          blamed_s  share  took_over  began  began_s
    grid_loss           960  47.1%          0      2     1740
    gearbox_hot         720  35.3%          1      0        0
    overspeed           300  14.7%          0      1      300
    brake_applied        60   2.9%          1      0        0

`blamed_s` is how long a fault held the blame, and `took_over` is how often it was handed it.
`began` counts the stoppages that it was the first cause of, and `began_s` is their whole length.

## Running it

    whostopped [options] BITS [LOG...]

| Option | Default | Meaning |
|-|-|-|
| `-s`, `--stoppages` | | First list each stop, handover and restart |
| `--until WHEN` | | End the period then, and not at the latest record |
| `--max-gap TIME` | 15m | More than this between two records of a turbine is unknown time |
| `--settle TIME` | 1m | How long after a stoppage's first record its first cause can be corrected |
| `--chatter-rises N` | 3 | A bit chatters if it has a burst: N rises, from 2 to 1000, within the window |
| `--chatter-window TIME` | 2m | The most time from a burst's first rise to its last |
| `--monthly` | | Add each month's availability and charges, for up to 1,200 months |
| `--excuse NAME` | | With `--monthly`, excuse what's charged to this fault. It can be repeated |

A TIME is whole seconds, as in `90s` or `5m`, and only `--settle` can be `0s`. WHEN is written like
a log's time.

**Fit `--chatter-window` to the polling interval.** A bit has to fall between two rises, so N rises
can only be seen in a window of at least 2 × (N − 1) polling intervals. The defaults suit polls that
are up to 30 s apart.

It exits with 1 if the input is wrong, has too many months or has a record later than `--until`, and
with 2 for a wrong option or a file that it can't use.

**BITS** is UTF-8 text with a line for each bit, from 0, the least significant, to 63. Priority 1 is
more urgent than 2, and `-` marks a status, which doesn't stop the turbine. A fault's consequences
are other faults, given as names or as `0x` or `0b` masks. They can't lead back to it. A file that
declares no fault is refused.

    # bit  name           priority  consequences
    0      generating     -
    7      gearbox_hot    2         brake_applied
    8      overspeed      1         0x200
    9      brake_applied  9

**Each LOG** has lines of `time,turbine,word`. Logs are read in turn, and `-`, or no log at all, is
standard input. A time is RFC 3339 or Unix seconds, and a word is decimal unless it starts with `0x`
or `0b`. Turbines may be mixed, but each one's records must be in order of time. A line can have up
to 1 MiB.

    2024-03-01T06:10:00Z,T01,0x270

ASCII spaces around a field are ignored. A turbine's name that begins or ends with any other Unicode
white space, U+200B or U+FEFF is refused. Names are otherwise compared byte for byte.

A fraction of a second counts for no time. But if a record and its turbine's previous one are in the
same second and both give a fraction, it's out of order if that goes back. Nine digits at most are
compared, as numbers, and a leap second's fraction never is.

A last line with no line feed counts as whole. So beware of a log that's still being written: it may
be cut inside its last word, and `0x270` read as `0x2` would show a restart that never was.

## Who is blamed

A word holds until its turbine's next record, and the turbine is stopped while any fault is on. A
fault can be blamed only while it's on and none of its causes is, directly or through a chain. Of
those, the one that came on first is chosen, then the most urgent, and then the lowest bit. It keeps
the blame until it clears, when that choice is made again, or until one of its own causes comes on
and takes over.

The fault that's blamed first is the stoppage's first cause. But a consequence is often reported a
moment before its cause, so a stoppage has time to settle. If one of the first cause's own causes
takes the blame from it up to `--settle` after the stoppage's first record, or at exactly that time,
the first cause is corrected:

    2024-03-01T06:10:00Z  T01  stopped by brake_applied
    2024-03-01T06:10:01Z  T01  first cause corrected from brake_applied to grid_loss

The whole stoppage then goes to the corrected cause in `began` and `began_s`. It isn't counted in
`took_over`, and the earlier seconds stay with the consequence in `blamed_s`. This can happen
several times, but never starts the time again.

After that time it's a handover, and the first cause stays, even though it's a consequence. So **set
`--settle` to at least the polling interval**, or a cause that shows in the next poll is too late.

## Who is charged

A service contract leaves out the stops that aren't the maker's doing. Neither column above will do
for that: `blamed_s` misses a trip that stays latched after the grid is back, and `began_s` would
excuse a broken gearbox because a grid dip came first. So each stopped second is also *charged* to
one fault.

- A stoppage starts with its first cause charged. Nothing is carried across a gap.
- At a handover, the charge stays where it is if the new holder of the blame is a consequence of the
  charged fault, directly or through a chain. Otherwise the new holder is charged from then on, even
  if it holds the blame for no time.
- But an interruption doesn't keep the charge. If a fault loses the blame to one of its causes after
  the settling time, and gets it back without having cleared, the charge goes back to where it was
  just before that fault lost it. That holds whoever had the blame meanwhile, and for several faults
  in turn, but not across a gap. No second that has passed moves. So a grid dip during a converter's
  repair is only charged for its own seconds.
- A corrected first cause is charged from then on, and also gets every second that this stoppage had
  charged to the old one. Those seconds stay in their own month.

A second is *excused* if `--excuse` names the fault that it's charged to, and is otherwise *down*.

    tmp/whostopped example/bits.txt example/log.csv --monthly --excuse grid_loss

There, both turbines lose the grid at 06:10, and it's back at 06:18. T02's brake stays on for
another minute. The brake is blamed for that, but it's a consequence of the grid loss, so all 540 s
are excused. T01's gearbox has overheated meanwhile, which is no consequence of it. So only its
first 480 s are excused, and the 720 s until it restarts are down. The report ends with:

    Availability by month
    month    running_s  down_s  excused_s  unknown_s  availability
    2024-03       3000    1020       1020       2160        74.62%

    Availability by month and turbine
    month    turbine  running_s  down_s  excused_s  unknown_s  availability
    2024-03  T01           2400     720        480          0        76.92%
    2024-03  T02            600     300        540       2160        66.66%

    Charges by month
    month    cause        excused  charged_s  share
    2024-03  grid_loss    yes           1020  50.0%
    2024-03  gearbox_hot  no             720  35.3%
    2024-03  overspeed    no             300  14.7%

Availability is running / (running + down), or `-` if both are 0. It's rounded down, so a missed
guarantee never looks met, and the farm's figure comes from its summed seconds. Months are calendar
months in UTC, and only the period's seconds count.

## When the period ends

The period runs from the earliest record to the latest. So a month's log, whose last poll is just
before midnight, gives a report that's short of the month. `--until` ends the period at WHEN
instead, and doesn't move its start. For a whole month, give the first second of the next one.

Each turbine's last word then holds until WHEN. Those seconds are running if no fault is on.
Otherwise they lengthen the stoppage, and are blamed and charged as at that record. With
`--monthly`, they go to their own months, and those count toward the 1,200.

    tmp/whostopped example/bits.txt example/log.csv --stoppages --until 2024-03-01T07:10:00Z

That log ends at 07:00, five minutes into a stoppage of T02's, which is now listed as:

    2024-03-01T07:10:00Z  T02  still stopped when the period ended after 900 s, first cause overspeed

**A gap is still unknown.** If WHEN is more than `--max-gap` after a turbine's last record, all of
that time is unknown, and any stoppage ends at that record. So a logger that has died doesn't count
as running, or as stopped, for the rest of the month.

WHEN may be the very second of the latest record. If any record is later, there's no report.

## Limits

- Nothing is known from before the first record. For a whole month, and for the charge of a stop
  that began earlier, give the previous month's log first.
- A fault that never holds the blame is never charged, such as one that comes and goes during a grid
  loss.
- Every word is believed, even the all ones that a logger may write for a failed read.

## What's proved, and what's tested

The proofs are about each turbine's own figures. They start from the time, name and word that were
read from each line. Reading those, adding up the farm's figures and printing the report are only
tested. The rules are numbered as in NOTES.md.

**Proved of time** (rules 1 and 5)
- Each turbine's running, stopped and unknown seconds add up exactly to the period, which runs from
  the earliest record to `--until`, or else to the latest.
- The time from a record to its turbine's next is all unknown if it's over the limit on a gap. If
  not, it's stopped if a fault was on, and running if none was.
- Time outside a turbine's records is unknown, unless its last word holds until `--until`.
- A record is counted for the turbine that it names, and for no other. It's never accepted if it's
  from an earlier second than that turbine's last.

**Proved of blame** (rules 2, 3 and 4)
- Each stopped second is in exactly one fault's `blamed_s`. That fault was on, and none of its
  causes was, directly or through a chain. There's always such a fault.
- Between gaps, the fault that has the blame keeps it while it's on, unless one of its own causes
  takes it.
- The faults and their priorities are those that were read from BITS, and there's at least one. A
  fault's causes are those that were declared and their chains, and no others.

**Proved of first causes** (rules 8, 9 and 10)
- A stoppage's first cause starts as the most urgent fault that can be blamed in its first record.
  A tie goes to the lowest bit.
- It changes exactly when one of its own causes takes the blame from it within the settling time,
  counted from the stoppage's start. Every other change of blame in a stoppage counts once in
  `took_over`, and nothing else does.
- The stoppage and all its seconds go to its final first cause, in `began` and `began_s`, and no
  other fault keeps any of them.
- The settling time never changes `blamed_s`, or the running, stopped and unknown seconds.

**Proved of months and charges** (rules 11, 12, 13 and 15)
- In each month, a turbine's running, down, excused and unknown seconds add up to the period's
  seconds in that month, and none is negative. Over all months they match its totals.
- Each second goes to its own month. A stopped one is charged as "Who is charged" says, which is
  always to the fault that's blamed for it or to one of that one's causes. Only a corrected first
  cause moves a charge afterward.
- Once a stoppage has settled, a fault that has the blame and stays on comes back with the same
  charge, after any number of records with no gap, whatever else came and went.
- A month's excused seconds are those charged to the excused faults, and the rest of its stopped
  seconds are down. Its running and unknown seconds don't depend on what's excused.
- After a turbine's first record, `--monthly` changes none of its stops, handovers or restarts, and
  none of its figures for time or downtime.
- Availability is rounded down, and is never 100.00% if a second was down.

**Proved of `--until`** (rules 5 and 14)
- The time from a turbine's last record to WHEN is all unknown if it's over the limit on a gap. If
  not, it's running if no fault was on. Otherwise it lengthens the stoppage, and is blamed and
  charged as at that record. Each of those seconds goes to its own month.
- No other running, stopped, blamed or charged second changes, and there's no rise, fall, handover
  or new stoppage.
- WHEN is refused as too early exactly when a record is later.

**Proved of the ways that it saves time**
- It skips a record that only repeats its turbine's word, and does less for one that only changes
  statuses. Neither changes any time, blame or charge, or any stop, handover or restart.
- A file of over 512 KB is cut into pieces for the cores. The pieces hold each line exactly once, if
  nothing rewrites the file meanwhile, and they're handed back in order.

**Where the proofs stop.** Blame, first causes and charges are proved one record at a time, and the
return of a charge over any run of one turbine's records. The rules of time are also proved over all
the records of a pipe or a small file, and over each piece of a large file. Passing the pieces
between cores is only tested, though every run checks that no piece or turbine was missed. Going
from one log to the next is only tested too.

**Only tested**
- Reading BITS and the logs: that no line is missed, that its time, name and word are read rightly,
  that good input is accepted, and that bad input is refused with its line (rule 7).
- Comparing fractions within a second, and refusing a name that has a blank at either end.
- That the options are read and handed on as they were given, including `--max-gap`, `--settle`,
  `--until` and `--excuse`. The proofs hold for whatever values they're handed.
- Which fault takes over at a handover, if several could.
- That the lines of `--stoppages` tell what was counted.
- Chatter, with its counts of rises and falls. Only finding which bits changed is proved.
- Every sum over the farm, including its downtime by cause and its availability, and every share.
- The calendar, the limit of 1,200 months, and that `--monthly` leaves the rest of the report alone.
- That memory doesn't grow with the records (rule 6). It's only proved that the buffer for a large
  file's pieces stays within twice the limit on a line, and that a bit keeps the times of at most
  1000 rises.

The whole report is compared with a second-by-second model on generated logs, with and without
`--until`. The fast ways to read a log, find bursts and list stoppages are each compared with a
plain one, and the calendar with the library's for every month. test/memory.sh measures memory on
half a million records and on five million, also with the options that keep the most, on very long
lines, on a log with no line feeds, and on a log that's given as BITS. It's skipped without GNU
time.

## Speed

A file of over 512 KB is read on up to eight cores, or as many as `STET_CORES` says if that's fewer.
A pipe is read on one. It's fastest when turbines are polled in a fixed order, and the part of a line
after its time is under 32 bytes.

This times it on a year of 50 turbines that are polled every 30 seconds, which is 52 million lines:

    stet build bench/farm_log.stet -o tmp/farm_log
    tmp/farm_log > tmp/year.csv
    time tmp/whostopped bench/bits.txt tmp/year.csv

Measured by hand, on four shared cores with the file in memory, that took 0.17 to 0.35 s as the
machine's load varied, with or without `--stoppages`. About half of it goes on copying the file's
2.4 GB from the kernel. It takes about twice as long if the turbines' order keeps changing, and
nearly three times if every word is new. With milliseconds in its times (`--fractions`), the year
took about as long. Ten polls a second took a quarter longer for each line, as every fraction is
then compared.

It took about 5 MB, for that year or for a fifth of it. A log in which most records are new, or
follow a gap, took up to 21 MB, and 100,000 turbines took 6 KB each. With `--chatter-rises 1000` and
a window of a year, random 64-bit words took 1 MB for each turbine, however long the log was.

With `--monthly`, that year took no longer, and a log in which nearly every record changes the
faults took a tenth longer. Each turbine then needs about 1.4 KB more for each month, with its row
of the report: 86 MB for 1,200 months of 50 turbines.

src/main.counts has the branch counts that the build uses. After a change to the busiest code, take
them again with `stet build --profile`, on one core, where counting is far quicker.
