// whostopped BITS [LOG...]
//
// The command line, the files and the exit codes. No other module uses a port.
import cli
import io
import system
import ./bits_file
import ./chatter { RiseCount, Threshold }
import ./digest { Digest, Digester }
import ./fleet { Fleet }
import ./legend { Legend }
import ./listing { Listing }
import ./report
import ./seconds

const byte_order_mark = "\u{feff}"

type WholeSeconds = Duration
  where it >= 1s and it.micros() % 1_000_000 == 0, "has to be whole seconds, from 1s up"

// Assigns every second that a wind turbine was stopped to the fault that was to blame.
data Options {
  bits: cli.File,                     // the bits' numbers, names, priorities and consequences
  logs: List<cli.FileOrDash>,         // lines of time,turbine,word (standard input if there's none)
  max_gap: WholeSeconds = 15m,        // more than this between two records is unknown time
  chatter_rises: RiseCount = 3,       // a bit chatters if it rises N times in the window
  chatter_window: WholeSeconds = 1m,  // the length of that window
  stoppages: Bool,                    // first list each stop, handover and restart
}

Options is cli.Cli {
  bits as "BITS",
  logs as "LOG",
  max_gap as "--max-gap TIME",
  chatter_rises as "--chatter-rises N",
  chatter_window as "--chatter-window TIME",
  stoppages as "-s --stoppages"
}

// The input was read, and something in it is wrong.
data BadInput { message: Text }

fn read_legend(file: cli.File) -> Legend {
  bits_file.parse(io.read_text(file.path())) catch bits_file.Invalid(invalid) {
    fail BadInput { message: "{file.text()}:{invalid.line}: {invalid.reason}" }
  }
}

// The logs that have been read so far. Each event is printed as soon as it's known, so that none
// has to be kept.
type Inquiry { fleet: Fleet, listing: Listing }

// Prints the events that are waiting, if there are any.
fn print_listing(edit listing: Listing) {
  if listing.text.is_empty() { return }
  io.with_stdout(print => print(listing.text))
  listing.clear()
}

fn Inquiry.add(edit self, digest: Digest) {
  @fleet.add(digest, (name, event) => @listing.add(name, event)) catch bad {
    print_listing(edit @listing)
    fail bad
  }

  print_listing(edit @listing)
}

// Takes each chunk of the input as it comes.
fn Inquiry.read_stream(edit self, take reader: io.Reader) {
  var digester = Digester(@fleet.max_gap), searched = 0
  _ = reader.fill(byte_order_mark.size)
  if reader.buffered().starts_with(byte_order_mark) { reader.skip(byte_order_mark.size) }
  while reader.fill(searched + 1) > searched {
    if reader.buffered()[searched..].find_last('\n') is some(newline) {
      size = searched + newline + 1
      digester.add(reader.buffered()[..size])
      reader.skip(size)
      @add(digester.drain())
    }

    searched = reader.buffered().size
  }

  digester.add(reader.buffered())
  @add(digester.finish())
}

fn Inquiry.read_log(edit self, name: Str, path: Path?) {
  @fleet.begin_log()
  @read_stream(io.reader_or_stdin(path)) catch fleet.BadLine(bad) {
    reason: Text = match bad.refusal {
      :unreadable(problem) => problem.message
      :bad_name => "a turbine's name has to be printable UTF-8, and not empty"
      :out_of_order(latest) =>
        "this turbine already has a later record, at {seconds.format(latest)}"
    }

    fail BadInput { message: "{name}:{bad.line}: {reason}" }
  }
}

fn run(options: Options) {
  legend = Frozen.of(read_legend(options.bits))
  threshold = Threshold { rises: options.chatter_rises, window: options.chatter_window.seconds() }
  var inquiry = Inquiry {
    fleet: Fleet(legend, options.max_gap.seconds(), threshold),
    listing: Listing(legend, is_wanted: options.stoppages),
  }

  if options.logs.is_empty() { inquiry.read_log("-", none) }
  for log in options.logs { inquiry.read_log(log.text(), log.path()) }

  var listing = take inquiry.listing
  findings = (take inquiry.fleet).finish((name, event) => listing.add(name, event))
    else fail BadInput { message: "there are no records" }

  print_listing(edit listing)
  io.with_stdout(print => {
    if listing.has_listed { print("\n") }
    print(report.summary(findings))
  })
}

fn main() -> u8 {
  options = cli.read<Options>("whostopped") catch e { return cli.report(e) }
  run(options) catch e {
    return match e {
      BadInput(bad) => io.report(1, "whostopped: {system.unquoted_line(bad.message)}")
      io.Error(error) => io.report(2, "whostopped: {error}")
    }
  }

  0
}
