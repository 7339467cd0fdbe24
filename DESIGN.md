# A map of the code

README.md says what the program does, and NOTES.md has its rules. Every file named here is in src/.

## From a line to the report

    a large file -> pieces -> crew --+
                                     +-> digest -> fleet -> turbine -> ledger, diary -> report
    a pipe or a small file ----------+   (rounds, tracks)      +-> listing

1. **main** reads the options, and has **bits_file** turn BITS into a **legend**: the faults, their
   priorities and their causes. Its part **inquiry** then opens each log.
2. A large file is cut into **pieces** of whole lines. The **crew** hands those to the cores, and
   collects the results in order. Any other log is read on one core, as it comes. Either way, the
   lines that one digester reads in a row are a *stretch*.
3. **digest** boils a stretch down to the records that tell something new, since most only repeat
   their turbine's last word. Each that's kept is an **entry**. A digester knows nothing of faults,
   or of other stretches. It has three ways to read a line, and they give the same outcome:
   - **rounds** is the fastest. It takes a whole round of polls at once, while the turbines keep to
     one order.
   - `Digester.skim` compares one line with its turbine's latest, which **tracks** remembers. Both
     of these read the time with a pattern from **stamps**.
   - **scanner** parses any other line. It falls back on **records**, which defines the format.
4. The **fleet** takes the digests in order, and hands each entry to its turbine. It refuses a
   record that's out of order, or a name that **turbine_names** doesn't allow.
5. Each **turbine** follows its stoppages. It asks **blame** which fault is to blame and **charge**
   which is charged after a handover, and has **chatter** count the edges. Its seconds go in its
   **ledger**, and with `--monthly` in its **diary** too. Each stop, handover or restart is an
   event, which **listing** writes for `--stoppages`.
6. After the last log, the fleet gives every turbine the same period. **report** then writes the
   tables, with each month's split from **availability**.

**words**, **seconds** and **months** have the arithmetic on bits, times and the calendar.

## What's only for proofs

None of this is part of the running program. Nor is anything that's marked `spec`, `proof` or
`ProofOnly` elsewhere.

- **stories** says what it means for a digest's entries to stand for all of its records.
- **accounts** says what a turbine's totals have to be, given those records.
- **facts** lets a function make a claim partway through.
- Each file in **proofs/** has the lemmas of the module with the same name.

The folder proofs/found, at the project's top, is written by `stet prove`. Commit it as it changes.

## Tests

`stet test --scripts` runs them all, and `stet prove` proves the claims.

- A module's own tests are beside it, or at its end.
- **command/** runs the whole command, by subject, on the farm that main.tests sets up.
- model.tests, plain.tests and fractions.tests are slow, plain versions to compare the program with.
  Keep them and the spec functions apart from the code that they check, however alike they look.
- The scripts in test/, at the project's top, give the built program its largest inputs.

## Speed

This times a year of 50 turbines that are polled every 30 seconds:

    stet build -o tmp/whostopped
    stet build bench/farm_log.stet -o tmp/farm_log
    tmp/farm_log > tmp/year.csv
    time tmp/whostopped bench/bits.txt tmp/year.csv

About half of that time goes on copying the file from the kernel. main.counts has the branch counts
that the build uses. After a change to the busiest code, take them again with bench/take_counts.sh.
