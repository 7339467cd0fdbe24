# Reviews

## 2027-01-07, of db37c1d

**No bug was found.**

### What was tried
- About 6,900 generated logs, 1,400 of them over 512 KB, against a model written for this review.
  Each was read as a file and as a pipe, on one to four cores, and the good ones as two logs too.
  They mixed up to 130 turbines, every option, zones, fractions, ways to write a word, line ends,
  gaps at the limit and month ends. Every step and table matched, and each damaged log was refused
  with the right line.
- The edges of times, words, options and BITS: years 0 and 9999, leap seconds, bit 63, circular
  consequences, and lines of 1 MiB and a byte either side.
- A log that's cut short, replaced or added to while it's read, given twice, split into 4,000 files,
  or reached by a link, a named pipe or half-read standard input. Also the program piped into
  itself, a full disk, and signals. Each gave the right report or none.
- The year's log of 2.4 GB, which gave the same report by file and by pipe, and 300,000 turbines.
  Nothing took over 5 s.

### For the owner to decide
Each of these is as README.md or NOTES.md says, but could hurt a user. The worst is first. They use
example/bits.txt and one turbine, and the times are on one day.

1. **`--until` drops a last word that's older than `--max-gap`,** though its ticket gives no limit.
   This is the open question in NOTES.md. With `0x1` at 23:30, `0x80` at 23:40 and `--until`
   midnight, `--monthly` gives 100.00%, with 1,200 s unknown. The ticket's words give 33.33%. If
   both records are five minutes later, it gives 40.00%.
2. **A grid dip of no length excuses the rest of a stop that began before it.** The brake (`0x200`)
   is on from 06:10 to 06:50, with a record at least every 15 minutes. At 06:20:00 there's `0x210`,
   and in the same second `0x200`. `--monthly --excuse grid_loss` then excuses 1,800 of the 2,400 s.
   The tickets ask for this, but it favors the maker.
3. **A log that's cut inside its last word shows a restart, and `--until` now adds running time to
   it.** A stoppage's last line at 06:30 is cut from `0x270` to `0x2`, with no line feed. With
   `--until` 06:45, those 900 s count as running, with no warning.
4. **A gap turns an excused stop into down time.** With `0x210` at 06:00, `0x200` at 06:10 and
   06:26, and a restart at 06:36, the last 600 s are charged to the brake, though the grid tripped
   it. It also counts as two stoppages.
5. **A month can still be short at its start.** If the first poll is at 00:00:20, the first 20 s are
   in no column, even though README.md offers `--until` "for a whole month". Putting the last
   month's log first supplies them.
6. **Logs that overlap by just one second aren't refused.** If a stop and its restart are both in
   that second, the stoppage is counted twice. No seconds are added.
