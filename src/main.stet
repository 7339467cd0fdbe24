// whostopped BITS [LOG...]
//
// The command line, the files and the exit codes. No other module uses a port.
import cli
import io
import system
import ./bits_file
import ./chatter { RiseCount, Threshold }
import ./fleet { Findings, Fleet }
import ./legend { Legend }
import ./records
import ./report
import ./scanner { Scanner }
import ./seconds
import ./turbine { Event }

type WholeSeconds = Duration
  where it >= 1s and it.micros() % 1_000_000 == 0, "has to be whole seconds, from 1s up"

// Assigns every second that a wind turbine was stopped to the fault that was to blame.
data Options {
  bits: cli.File,                     // the bits' numbers, names, priorities and consequences
  logs: List<cli.FileOrDash>,         // lines of time,turbine,word (standard input if there's none)
  max_gap: WholeSeconds = 15m,        // more than this between two records is unknown time
  chatter_rises: RiseCount = 3,       // a bit chatters if it rises N times in the window
  chatter_window: WholeSeconds = 1m,  // the length of that window
  stoppages: Bool,                    // first list each stop, handover and restart
}

Options is cli.Cli {
  bits as "BITS",
  logs as "LOG",
  max_gap as "--max-gap TIME",
  chatter_rises as "--chatter-rises N",
  chatter_window as "--chatter-window TIME",
  stoppages as "-s --stoppages"
}

// The input was read, and something in it is wrong.
data BadInput { message: Text }

fn read_legend(file: cli.File) -> Legend {
  bits_file.parse(io.read_text(file.path())) catch bits_file.Invalid(invalid) {
    fail BadInput { message: "{file.text()}:{invalid.line}: {invalid.reason}" }
  }
}

fn read_log(
  edit fleet: Fleet,
  name: Str,
  take reader: io.Reader,
  tell: fn(Str, Event) fails io.Error,
) {
  var line_number = 0, scanner = Scanner.new()
  reader.each_line(line => {
    line_number += 1
    if scanner.parse(line) is some(record) { fleet.add(record, tell) }
  }) catch e {
    reason: Text = match e {
      io.Error(error) => fail error
      records.Problem(problem) => problem.message
      fleet.Refusal(:bad_name) => "a turbine's name has to be printable UTF-8, and not empty"
      fleet.Refusal(:out_of_order(latest)) =>
        "this turbine already has a later record, at {seconds.format(latest)}"
    }

    fail BadInput { message: "{name}:{line_number}: {reason}" }
  }
}

// Calls `tell` with each event as soon as it's known, so that none has to be kept.
fn investigate(options: Options, legend: Legend, tell: fn(Str, Event) fails io.Error) -> Findings {
  threshold = Threshold { rises: options.chatter_rises, window: options.chatter_window.seconds() }
  var fleet = Fleet(legend, options.max_gap.seconds(), threshold)
  if options.logs.is_empty() { read_log(edit fleet, "-", io.stdin(), tell) }
  for log in options.logs {
    read_log(edit fleet, log.text(), io.reader_or_stdin(log.path()), tell)
  }

  fleet.finish(tell) else fail BadInput { message: "there are no records" }
}

fn run(options: Options) {
  legend = read_legend(options.bits)
  io.with_stdout(print => {
    var has_listed = false
    findings = investigate(options, legend, (name, event) => {
      if not options.stoppages { return }
      print(report.event_line(legend, name, event))
      has_listed = true
    })

    if has_listed { print("\n") }
    print(report.summary(findings))
  })
}

fn main() -> u8 {
  options = cli.read<Options>("whostopped") catch e { return cli.report(e) }
  run(options) catch e {
    return match e {
      BadInput(bad) => io.report(1, "whostopped: {system.unquoted_line(bad.message)}")
      io.Error(error) => io.report(2, "whostopped: {error}")
    }
  }

  0
}
