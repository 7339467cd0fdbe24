// whostopped BITS [LOG...]
//
// The command line, the messages and the exit codes. Its part inquiry.stet reads the logs. No other
// module reads a file or prints, though crew.stet uses ports to share the work among cores.
// DESIGN.md has a map of the rest.
part inquiry

import cli
import cores
import io
import system
import ./bits_file
import ./chatter { RiseCount, Threshold }
import ./crew
import ./digest { Digest, Digester }
import ./facts { holds }
import ./fleet { Findings, Fleet }
import ./legend { Legend }
import ./listing { Listing }
import ./months
import ./pieces { Cutter }
import ./records { byte_order_mark, max_line_size }
import ./report
import ./seconds { Second }
import ./words

type WholeSeconds = Duration
  where it >= 1s and it.micros() % 1_000_000 == 0, "has to be whole seconds, from 1s up"

type SettlingTime = Duration
  where it >= 0s and it.micros() % 1_000_000 == 0, "has to be whole seconds, from 0s up"

// A time on the command line, which is written as it is in a log.
data When { second: Second }

When is Shown {
  fn text(self) -> Text { seconds.format(@second) }
}

When is FromText {
  misfit = "must be a time such as 2024-03-01T12:00:00Z, or Unix seconds"

  fn read(text: Str) -> When? { When { second: try seconds.parse(text) } }
}

// Assigns every second that a wind turbine was stopped to the fault that was to blame.
data Options {
  bits: cli.File,                     // the bits' numbers, names, priorities and consequences
  logs: List<cli.FileOrDash>,         // lines of time,turbine,word (standard input if there's none)
  until: When?,                       // end the period then, and not at the latest record
  max_gap: WholeSeconds = 15m,        // more than this between two records is unknown time
  settle: SettlingTime = 1m,          // a cause that's up to this late becomes the first cause
  chatter_rises: RiseCount = 3,       // a bit chatters if it rises N times in the window
  chatter_window: WholeSeconds = 2m,  // the length of that window
  stoppages: Bool,                    // first list each stop, handover and restart
  monthly: Bool,                      // add each month's availability and charges
  excuse: List<Text>,                 // leave what's charged to this fault out of availability
} where monthly or excuse.is_empty(), "--excuse needs --monthly"

Options is cli.Cli {
  bits as "BITS",
  logs as "LOG",
  until as "--until WHEN",
  max_gap as "--max-gap TIME",
  settle as "--settle TIME",
  chatter_rises as "--chatter-rises N",
  chatter_window as "--chatter-window TIME",
  stoppages as "-s --stoppages",
  excuse as "--excuse NAME"
}

// The input was read, and something in it is wrong.
data BadInput { message: Text }

// --excuse was given a name that isn't a declared fault's.
data BadExcuse { name: Text }

fn read_bits(path: Path) -> Legend {
  var draft = bits_file.Draft()
  io.reader(path).each_line(max_line_size + 1, line => draft.add(line)) catch io.Error(error) {
    if error.reason is not :too_large { fail error }
    fail bits_file.Invalid { line: error.line_number, reason: records.Problem.too_long.message }
  }

  draft.finish()
}

fn read_legend(file: cli.File) -> Legend {
  read_bits(file.path()) catch e {
    match e {
      bits_file.Invalid(invalid) => fail BadInput {
        message: "{file.text()}:{invalid.line}: {invalid.reason}",
      }
      legend.NoFault(_) => fail BadInput {
        message: "{file.text()}: declares no fault, so no turbine could ever be stopped",
      }
      io.Error(error) => fail error
    }
  }
}

// Returns a bit for each fault that's named.
fn find_excuses(legend: Legend, names: [Text]) -> u64 {
  var excuses = u64(0)
  for name in names {
    excuses |= words.only(legend.find_fault(name) else fail BadExcuse { name })
  }

  excuses
}

fn read_log(take inquiry: Inquiry, name: Str, path: Path?) -> Inquiry {
  inquiry.fleet.begin_log()
  read_input(inquiry, path) catch fleet.BadLine(bad) {
    reason: Text = match bad.refusal {
      :unreadable(problem) => problem.message
      :bad_name(flaw) => flaw.message
      :out_of_order(latest) =>
        "this turbine already has a later record, at {seconds.format(latest)}"
    }

    fail BadInput { message: "{name}:{bad.line}: {reason}" }
  }
}

fn end_period(take farm: Fleet, until: Second?, edit listing: Listing) -> Findings {
  findings = farm.finish(until, (name, event) => listing.add(name, event)) catch early {
    fail BadInput {
      message: "the latest record, at {seconds.format(early.latest)}, is later than --until",
    }
  }

  findings else fail BadInput { message: "there are no records" }
}

fn check_month_count(findings: Findings) {
  count = months.count(findings.start, findings.end)
  if count <= months.max_count { return }
  period = "{seconds.format(findings.start)} to {seconds.format(findings.end)}"
  fail BadInput {
    message: "too many months: {period} has {count}, and --monthly allows {months.max_count}",
  }
}

fn run(options: Options) {
  legend = Frozen.of(read_legend(options.bits))
  excuses = find_excuses(legend, options.excuse)
  threshold = Threshold { rises: options.chatter_rises, window: options.chatter_window.seconds() }
  var inquiry = Inquiry {
    fleet: Fleet(
      legend,
      options.max_gap.seconds(),
      options.settle.seconds(),
      threshold,
      options.monthly,
    ),
    listing: Listing(legend, is_wanted: options.stoppages),
  }

  if options.logs.is_empty() { inquiry = read_log(inquiry, "-", none) }
  for log in options.logs { inquiry = read_log(inquiry, log.text(), log.path()) }

  var listing = take inquiry.listing
  findings = end_period(take inquiry.fleet, options.until?.second, edit listing)
  print_listing(edit listing)
  if options.monthly { check_month_count(findings) }
  io.with_stdout(print => {
    if listing.has_listed { print("\n") }
    print(report.summary(findings))
    if options.monthly { print("\n{report.by_month(findings, excuses)}") }
  })
}

fn main() -> u8 {
  options = cli.read<Options>("whostopped") catch e { return cli.report(e) }
  run(options) catch e {
    return match e {
      BadInput(bad) => io.report(1, "whostopped: {system.unquoted_line(bad.message)}")
      BadExcuse(bad) => io.report(2, "whostopped: --excuse: {bad.name} isn't a declared fault")
      io.Error(error) => io.report(2, "whostopped: {error}")
    }
  }

  0
}
