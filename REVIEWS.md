# Reviews

The owner has settled every case in the two reviews of 2027-01-07. Case 2 of the first was changed,
and so were cases 1, 5 and 7 of the second, and its point about memory. The rest stay as built.

## 2027-01-07, of db37c1d

**No bug was found.**

### What was tried
- About 6,900 generated logs, 1,400 of them over 512 KB, against a model written for this review.
  Each was read as a file and as a pipe, on one to four cores, and the good ones as two logs too.
  They mixed up to 130 turbines, every option, zones, fractions, ways to write a word, line ends,
  gaps at the limit and month ends. Every step and table matched, and each damaged log was refused
  with the right line.
- The edges of times, words, options and BITS: years 0 and 9999, leap seconds, bit 63, circular
  consequences, and lines of 1 MiB and a byte either side.
- A log that's cut short, replaced or added to while it's read, given twice, split into 4,000 files,
  or reached by a link, a named pipe or half-read standard input. Also the program piped into
  itself, a full disk, and signals. Each gave the right report or none.
- The year's log of 2.4 GB, which gave the same report by file and by pipe, and 300,000 turbines.
  Nothing took over 5 s.

### For the owner to decide
Each of these is as README.md or NOTES.md says, but could hurt a user. The worst is first. They use
example/bits.txt and one turbine, and the times are on one day.

1. **`--until` drops a last word that's older than `--max-gap`,** though its ticket gives no limit.
   This is the open question in NOTES.md. With `0x1` at 23:30, `0x80` at 23:40 and `--until`
   midnight, `--monthly` gives 100.00%, with 1,200 s unknown. The ticket's words give 33.33%. If
   both records are five minutes later, it gives 40.00%.
2. **A grid dip of no length excuses the rest of a stop that began before it.** The brake (`0x200`)
   is on from 06:10 to 06:50, with a record at least every 15 minutes. At 06:20:00 there's `0x210`,
   and in the same second `0x200`. `--monthly --excuse grid_loss` then excuses 1,800 of the 2,400 s.
   The tickets ask for this, but it favors the maker.
3. **A log that's cut inside its last word shows a restart, and `--until` now adds running time to
   it.** A stoppage's last line at 06:30 is cut from `0x270` to `0x2`, with no line feed. With
   `--until` 06:45, those 900 s count as running, with no warning.
4. **A gap turns an excused stop into down time.** With `0x210` at 06:00, `0x200` at 06:10 and
   06:26, and a restart at 06:36, the last 600 s are charged to the brake, though the grid tripped
   it. It also counts as two stoppages.
5. **A month can still be short at its start.** If the first poll is at 00:00:20, the first 20 s are
   in no column, even though README.md offers `--until` "for a whole month". Putting the last
   month's log first supplies them.
6. **Logs that overlap by just one second aren't refused.** If a stop and its restart are both in
   that second, the stoppage is counted twice. No seconds are added.

## 2027-01-07, of 0cc4f2d

**No bug was found.** The code is as it was for the review above, so this one looked elsewhere.

### What was tried
- About 35,000 logs of up to 700 turbines in a fixed order, each with a few bytes or lines changed,
  dropped, doubled or swapped. Each was read as a file, on 1 to 8 cores, and as a pipe. Both always
  gave the same report or refusal as with a space before each line, which turns the fast reader off.
- About 60,000 logs of one turbine against a new second-by-second model, each with its own BITS of
  up to 64 bits, with dense chains and tied priorities. Every step, blame, charge and burst matched.
- A reader or a writer that stalls for 130 s, non-blocking pipes, a late named pipe, a suspended
  run, a terminal, a socket that's reset, closed streams, and 250 large files with a limit of 40
  open. Each gave the right report, or failed with exit code 2. `--stoppages` keeps up with a live
  pipe.
- Odd spellings of options and of times, and BITS from a pipe or with a byte order mark.
- Thirteen logs of 2 million records, shaped to defeat the fast reader or to load chatter and the
  months. None took over 3 s.

### For the owner to decide
These follow the written rules too, but could hurt. The worst is first, and the six above are still
open. They use example/bits.txt and one turbine, on one day, with `--monthly --excuse grid_loss`.
Cases 2 to 7 start with `0x1` at 06:00.

1. **With polls 30 s apart or more, the default settings can never find chatter.** Three rises take
   at least four intervals, and the window is 1m. A day of `0x1` and `0x3` in turn, every 30 s, has
   1,440 rises and gives "Chattering bits: none". `--chatter-window 2m` finds 480 bursts. README.md
   says to fit `--settle` to the polling interval, but not this.
2. **A fault that comes and goes during a grid loss leaves no trace, and its latched trip is
   excused.** The grid is lost at 06:10 (`0x210`), the gearbox is hot from 06:12 (`0x290`) to 06:17
   (`0x210`), and the brake stays on (`0x200` at 06:18 and 06:30) until 06:40. All 1,800 s are
   excused, and gearbox_hot is in no step or table. Had it outlasted the grid loss by a second, the
   last 1,320 s would be down.
3. **One word of all ones, as a logger may write for a failed read, can excuse a whole stop.** The
   converter trips (`0x220` at 06:10, 06:11 and 06:25) until 06:40, which gives 25.00%. Add `0xffff`
   at 06:10:30, and it's 100.00%, with grid_loss as the first cause. The only sign is the line on
   undeclared bits.
4. **A consequence can stay the first cause, though its cause came within the settling time.** With
   `0x20` at 06:10:00, `0x200` a second later, `0x210` a second after that and a restart at 06:20,
   converter_trip keeps `began` and all 600 s of `began_s`. The grid loss took the blame from the
   brake, and not from it.
5. **Records that are out of order within a second aren't refused.** With `0x1` at 06:10:00.9, then
   `0x80` at 06:10:00.1 and `0x1` at 06:20, a stop of 0.8 s counts as 600 s down.
6. **Hexadecimal without `0x` is read as decimal, if no word has a letter.** `0200` at 06:10 is
   blamed on gearbox_hot and not on the brake. Again the only sign is the line on undeclared bits.
7. **A name with a no-break space after it is another turbine,** which looks the same in the report.
   If the records of a stop have one, at 06:05 and 06:10, and the restart at 06:15 doesn't, there
   are two rows for T01, and one of them shows 100.00%.

Two sentences of NOTES.md say a little too much, though neither is likely to hurt anyone.
- Rule 6: memory does grow with a bit's rises, up to `--chatter-rises` of them within the window.
  With 100000000 and `365d`, 2 million random words of 50 turbines took over 500 MB.
- Text after a lone CR isn't refused "anywhere in BITS". A line that starts with one is accepted.
