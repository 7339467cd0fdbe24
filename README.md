# Who Stopped the Turbine

When a wind turbine trips, one fault sets off a dozen more bits in its status word. `whostopped`
reads a log of those words, and assigns every stopped second to the fault that was to blame. It
prints downtime by cause, lists the bits that chatter, and can give each month's availability.

## A first run

It needs a file that says what each bit means, and a log. From the project's top, this builds it and
runs it on an hour of two turbines:

    stet build -o tmp/whostopped
    tmp/whostopped example/bits.txt example/log.csv --stoppages

It prints:

    2024-03-01T06:10:00Z  T01  stopped by grid_loss
    2024-03-01T06:10:00Z  T02  stopped by grid_loss
    2024-03-01T06:18:00Z  T01  handover from grid_loss to gearbox_hot
    2024-03-01T06:18:00Z  T02  handover from grid_loss to brake_applied
    2024-03-01T06:19:00Z  T02  restarted after 540 s, first cause grid_loss
    2024-03-01T06:30:00Z  T01  restarted after 1200 s, first cause grid_loss
    2024-03-01T06:55:00Z  T02  found stopped by overspeed
    2024-03-01T07:00:00Z  T02  still stopped when the records broke off after 300 s, first cause overspeed

    Period: 2024-03-01T06:00:00Z to 2024-03-01T07:00:00Z (3600 s)

    Time by turbine
    turbine  running_s  stopped_s  unknown_s  stoppages
    T01           2400       1200          0          1
    T02            600        840       2160          2

    Downtime by cause
    cause          blamed_s  share  took_over  began  began_s
    grid_loss           960  47.1%          0      2     1740
    gearbox_hot         720  35.3%          1      0        0
    overspeed           300  14.7%          0      1      300
    brake_applied        60   2.9%          1      0        0

    Downtime by turbine and cause
    turbine  cause          blamed_s  share  took_over  began  began_s
    T01      gearbox_hot         720  60.0%          1      0        0
    T01      grid_loss           480  40.0%          0      1     1200
    T02      grid_loss           480  57.1%          0      1      540
    T02      overspeed           300  35.7%          0      1      300
    T02      brake_applied        60   7.1%          1      0        0

    Chattering bits
    turbine  bit     first_burst           bursts  rises  falls
    T02      yawing  2024-03-01T06:04:00Z       1      3      3

`blamed_s` is how many seconds a fault held the blame, and `took_over` is how often it was handed
it. `began` counts the stoppages that it was the first cause of, and `began_s` is their whole
length. T02 has no record from 06:19 to 06:55, so that time is unknown.

## Options

    whostopped [options] BITS [LOG...]

| Option | Default | Meaning |
|-|-|-|
| `-s`, `--stoppages` | | First list each stop, handover and restart |
| `--until WHEN` | | End the period then, and not at the latest record |
| `--max-gap TIME` | 15m | More than this between two records of a turbine is a gap |
| `--settle TIME` | 1m | How long after a stoppage's first record its first cause can be corrected |
| `--chatter-rises N` | 3 | A bit chatters if it has a burst: N rises, from 2 to 1000, within the window |
| `--chatter-window TIME` | 2m | The most time from a burst's first rise to its last |
| `--monthly` | | Add each month's availability and charges, for up to 1,200 months |
| `--excuse NAME` | | With `--monthly`, excuse what's charged to this fault. It can be repeated |

A TIME is whole seconds, as in `90s` or `5m`, and only `--settle` can be `0s`. WHEN is written like
a log's time.

The defaults suit polls that are up to 30 s apart. For slower polls, set `--settle` to at least the
polling interval, and `--chatter-window` to at least 2 × (N − 1) intervals, since a bit has to fall
between two rises.

The program exits with 1 if the input is wrong, has too many months or has a record later than
`--until`. It exits with 2 for a wrong option or a file that it can't use.

## The files

**BITS** is UTF-8 text with a line for each bit, from 0, the least significant, to 63. Priority 1 is
more urgent than 2, and `-` marks a status, which doesn't stop the turbine. A fault's consequences
are other faults, given as names or as `0x` or `0b` masks, and they can't lead back to it. The file
has to declare at least one fault.

    # bit  name           priority  consequences
    0      generating     -
    7      gearbox_hot    2         brake_applied
    8      overspeed      1         0x200
    9      brake_applied  9

**Each LOG** has lines of `time,turbine,word`, of up to 1 MiB each. Logs are read in turn, and `-`,
or no log at all, is standard input.

    2024-03-01T06:10:00Z,T01,0x270

- A time is RFC 3339 or Unix seconds, and a word is decimal unless it starts with `0x` or `0b`.
- Turbines may be mixed, but each one's records must be in order of time. A fraction of a second
  counts for no time, but its first nine digits mustn't go back within a second.
- ASCII spaces around a field are ignored. A turbine's name that begins or ends with any other
  Unicode white space, U+200B or U+FEFF is refused. Names are otherwise compared byte for byte.

## The rules

### Time

The period runs from the earliest record of any turbine to the latest. A word holds until its
turbine's next record, and the turbine is stopped while any fault is on. All of a gap is unknown,
and so is the time before a turbine's first record and after its last.

`--until` ends the period at WHEN instead, which can't be before the latest record. For a whole
month, give the first second of the next one. Each turbine's last word then holds until WHEN, with
its blame and its charge. But if WHEN is more than `--max-gap` after that record, it's a gap, so a
logger that has died never counts as running or stopped.

### Who is blamed

A fault can be blamed only while it's on and none of its causes is, directly or through a chain. Of
those, the one that came on first is chosen, then the most urgent, and then the lowest bit. It keeps
the blame until it clears, when that choice is made again, or until one of its own causes comes on
and takes over. Either change is a *handover*.

The fault that's blamed first is the stoppage's *first cause*. But a consequence is often reported a
moment before its cause, so a stoppage has time to settle. If one of the first cause's own causes
takes the blame from it no more than `--settle` after the stoppage's first record, the first cause
is *corrected*, and that isn't a handover. The whole stoppage goes to the corrected cause in `began`
and `began_s`, while the earlier seconds stay with the consequence in `blamed_s`. This can happen
several times, but never starts the settling time again.

### Who is charged

A service contract leaves out the stops that aren't the maker's doing, such as a trip that stays
latched after a grid loss. So each stopped second is also *charged* to one fault.

- A stoppage starts with its first cause charged. Nothing is carried across a gap.
- At a handover, the charge stays where it is if the new holder of the blame is a consequence of the
  charged fault, directly or through a chain. Otherwise the new holder is charged from then on, even
  if it holds the blame for no time.
- If a fault loses the blame to one of its causes after the settling time, it's only *interrupted*.
  If it gets the blame back without having cleared, the charge returns to where it was just before,
  whoever had the blame meanwhile. So a grid dip during a repair is only charged for its own
  seconds.
- A corrected first cause is charged from then on, and also gets every second that this stoppage had
  charged to the old one. Those seconds stay in their own month.

A second is *excused* if `--excuse` names the fault that it's charged to, and is otherwise *down*.
Availability is running / (running + down), or `-` if both are 0. It's rounded down, and the farm's
figure comes from its summed seconds. Months are calendar months in UTC, and only the period's
seconds count. This adds the monthly tables to the example, and gives the farm 74.62%:

    tmp/whostopped example/bits.txt example/log.csv --monthly --excuse grid_loss

There, T02's brake stays on for a minute after the grid is back, and is excused as the grid's
consequence. T01's hot gearbox is no consequence of it, so the gearbox's 720 s are down.

## Limits

- A dip within the settling time still corrects the first cause, and so can excuse a whole repair.
  If the grid drops for two seconds in the first minute of a converter's trip, the whole stoppage is
  charged to the grid.
- Nothing is known from before the first record. For a whole month, and for the charge of a stop
  that began earlier, give the previous month's log first.
- A fault that never holds the blame is never charged, such as one that comes and goes during a grid
  loss.
- Every word is believed, even the all ones that a logger may write for a failed read.
- A last line with no line feed counts as whole. So in a log that's still being written, `0x270` may
  be cut to `0x2`, and show a restart that never was.

## Speed and memory

A year of 50 turbines that are polled every 30 seconds is 52 million lines, or 2.4 GB. On four
cores, with the file in memory, that takes under half a second and about 7 MB. It can take two or
three times as long if the turbines' order keeps changing, or if every word is new. A file of over
512 KB is read on up to eight cores, or as many as `STET_CORES` says if that's fewer, and a pipe on
one.

Memory doesn't grow with the length of the log. Each turbine needs about 6 KB, and 1.4 KB more for
each month with `--monthly`. With `--chatter-rises 1000` and a long window, it can need 1 MB.

## What's proved, and what's tested

The compiler proves these things of each turbine's own figures, starting from the time, name and
word that were read from each line. The rules are numbered as in NOTES.md.

- **Time (rules 1 and 5).** Running, stopped and unknown seconds add up exactly to the period, and a
  gap is always unknown. A record counts only for the turbine that it names, and is never accepted
  if it's from an earlier second than that turbine's last.
- **Blame (rules 2, 3 and 4).** Each stopped second is blamed on exactly one fault, which was on
  while none of its declared causes was. Between gaps, that fault keeps the blame until it clears or
  one of its own causes takes it.
- **First causes (rules 8, 9 and 10).** A first cause is chosen and corrected as described above,
  and gets its whole stoppage. The settling time never changes `blamed_s`, or the running, stopped
  and unknown seconds.
- **Months and charges (rules 11, 12, 13 and 15).** Each second goes to its own month, and the
  months add up to the turbine's totals. A stopped second is charged as described above, and is
  excused just if that fault is. Availability is rounded down, and is never 100.00% if a second was
  down.
- **`--until` (rules 5 and 14).** It only adds the time after each turbine's last record, with no
  rise, fall, handover or new stoppage. WHEN is refused as too early exactly when a record is later.
- **Shortcuts.** Skipping a repeated word, or doing less for one that only changes statuses, changes
  no time, blame or charge. A large file's pieces hold each line exactly once, if nothing rewrites
  the file meanwhile.

Blame, first causes and charges are proved one record at a time, and the return of a charge over any
run of records. Time is also proved over a whole pipe or small file, and each piece of a large one.

The rest is only tested, mostly against slow, plain versions of the program on generated logs:

- The options, BITS and the logs are read rightly, and bad input is refused with its line (rule 7).
  That includes the order of fractions, and the spaces around a name.
- The pieces are passed between cores, and one log leads on to the next.
- The right fault takes over at a handover, if several could.
- Chatter, the calendar, the limit of 1,200 months, the shares and every sum over the farm are
  right.
- The report and the lines of `--stoppages` tell what was counted, and `--monthly` leaves the rest
  of the report alone.
- Memory doesn't grow with the records (rule 6), which is measured on up to five million of them.

To work on the program, start with the map in DESIGN.md.
