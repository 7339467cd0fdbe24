// These tests run the real main on a simulated machine.
import random
import server/scenarios { CommandResult, run_command }
import ./fractions
import ./model

const farm_bits = """
  0 generating -
  1 grid_loss 1 converter_trip
  2 converter_trip 3 brake_applied
  3 gearbox_hot 2 brake_applied
  4 brake_applied 9
  5 overspeed 1
  """

// Runs the scene on a machine that has the file `bits`, and two short logs with one stoppage.
fn with_farm(bits: Str = farm_bits, scene: fn()) {
  files: [(Str, [u8])] = [
    ("bits", bits.bytes),
    ("january", "time,turbine,word\n0,A,0\n10,A,0x12\n".bytes),
    ("february", "time,turbine,word\r\n15,A,0x10\r\n30,A,0".bytes),
  ]
  scenarios.run(main, autostart: false, files: files, scene)
}

// Expects just this output for a log in a file.
fn expect_report(log: Str, options: Str, expected: Str, bits: Str = farm_bits) {
  with_farm(bits, () => {
    scenarios.write_file("log", log)
    expect run_command("bits log {options}") == CommandResult { stdout: expected }
  })
}

fn refused(message: Str) -> CommandResult {
  CommandResult { exit_code: 1, stderr: "whostopped: {message}\n" }
}

test "a stoppage is followed from one log into the next" with scenarios {
  expected = """
    Period: 1970-01-01T00:00:00Z to 1970-01-01T00:00:30Z (30 s)

    Time by turbine
    turbine  running_s  stopped_s  unknown_s  stoppages
    A               10         20          0          1

    Downtime by cause
    cause          blamed_s  share  took_over  began  began_s
    brake_applied        15  75.0%          1      0        0
    grid_loss             5  25.0%          0      1       20

    Chattering bits: none

    """
  with_farm(() => {
    expect run_command("bits january february") == CommandResult { stdout: expected }
    expect run_command("bits january -", input: "15,A,0x10\n30,A,0\n").stdout == expected
  })
}

test "--stoppages lists each kind of step before the report" with scenarios {
  log = "0,A,0\n1,A,0x10\n1,A,0x12\n5,A,0x10\n9,A,0\n9,B,0x2\n20,B,0x2\n"
  steps = """
    1970-01-01T00:00:01Z  A  stopped by brake_applied
    1970-01-01T00:00:01Z  A  first cause corrected from brake_applied to grid_loss
    1970-01-01T00:00:05Z  A  handover from grid_loss to brake_applied
    1970-01-01T00:00:09Z  A  restarted after 8 s, first cause grid_loss
    1970-01-01T00:00:09Z  B  found stopped by grid_loss
    1970-01-01T00:00:20Z  B  still stopped when the records broke off after 11 s, first cause grid_loss
    """
  with_farm(() => {
    summary = run_command("bits", input: log).stdout
    expect run_command("bits --stoppages", input: log)
      == CommandResult { stdout: "{steps}\n\n{summary}" }
  })
}

test "--max-gap sets how long a word is trusted" with scenarios {
  with_farm(() => {
    log = "0,A,0\n900,A,0\n1801,A,0\n"
    expect run_command("bits", input: log).stdout.contains("900          0        901")
    expect run_command("bits --max-gap 1h", input: log).stdout
      .contains("1801          0          0")
    expect run_command("bits --max-gap {each("0s", "1500ms")}", input: log).exit_code == 2
  })
}

test "chattering bits are listed, by the options' threshold" with scenarios {
  log = "0,A,0\n1,A,0x10\n2,A,0\n30,A,0x10\n31,A,0\n61,A,0x10\n"
  listed = """
    Chattering bits
    turbine  bit            first_burst           bursts  rises  falls
    A        brake_applied  1970-01-01T00:00:01Z       1      3      2

    """
  with_farm(() => {
    expect run_command("bits", input: log).stdout.ends_with(listed)
    stricter = each("--chatter-rises 4", "--chatter-window 59s")
    expect run_command("bits {stricter}", input: log).stdout.ends_with("Chattering bits: none\n")
    expect run_command("bits --chatter-rises 1", input: log).exit_code == 2
  })
}

test "--chatter-rises is from 2 to 1000, and any other is refused before a log is read"
    with scenarios {
  with_farm(() => {
    for rises in [2, 1000] {
      expect run_command("bits january --chatter-rises {rises}").exit_code == 0
    }

    for rises in ["1001", "100000000", "99999999999999999999", "1", "0", "-3"] {
      result = run_command("bits -s - --chatter-rises={rises}", input: "0,A,0x2\nnot a record\n")
      expect result.exit_code == 2 and result.stdout == ""
      expect result.stderr.contains("--chatter-rises")
    }
  })
}

test "bits that nobody declared are pointed out" with scenarios {
  with_farm(() => {
    expect run_command("bits", input: "0,A,0x8000000000000040").stdout
      .ends_with("as faults: 6, 63\n")
  })
}

test "bad input is refused with its line, and gives no report" with scenarios {
  with_farm(() => {
    scenarios.write_file("circle", "0 grid 1 grid\n")
    expect run_command("circle january")
      == refused("circle:1: grid is its own consequence, directly or through other faults")
    expect run_command("bits february january")
      == refused("january:2: this turbine already has a later record, at 1970-01-01T00:00:30Z")
    expect run_command("bits", input: "0,A,0\n\n1,A")
      == refused("-:3: expected three fields: time,turbine,word")
    expect run_command("bits", input: "0,,0")
      == refused("-:1: a turbine's name has to be printable UTF-8, and not empty")
    expect run_command("bits", input: "time,turbine,word\n") == refused("there are no records")
  })
}

const padded_name = "a turbine's name can't begin or end with a space, even one that can't be seen"

test "a no-break space after a name doesn't make a second turbine" with scenarios {
  log = """
    2024-03-01T06:00:00Z,T01,0x1
    2024-03-01T06:05:00Z,T01\u{a0},0x8
    2024-03-01T06:15:00Z,T01,0x1
    """
  with_farm(() => {
    expect run_command("bits", input: log) == refused("-:2: {padded_name}")
  })
}

test "bits that declare no fault are refused before any log is read" with scenarios {
  with_farm(() => {
    scenarios.write_file(
      "calm",
      each("", "# bit name priority\n", "# bit name priority\n0 generating -\n1 yawing -\n"),
    )
    expect run_command("calm {each("january", "missing", "-")} -s", input: "0,A,0x2\n")
      == refused("calm: declares no fault, so no turbine could ever be stopped")
  })
}

test "bits that aren't UTF-8 are refused with their line" with scenarios {
  with_farm(() => {
    scenarios.write_file("latin1", concat(["0 grid 1\n1 st", [0xf6], "rung 2\n"]))
    expect run_command("latin1 january") == refused("latin1:2: the line isn't UTF-8")
  })
}

test "a damaged input gives a report, or is refused with a line" (at: u16, byte: u8)
    with scenarios {
  name = each("bits", "january")
  with_farm(() => {
    var damaged = scenarios.read_file_bytes(name) else panic("it's one of the farm's files")
    damaged[Int(at) % damaged.size] = byte
    scenarios.write_file(name, damaged)
    result = run_command("bits january")
    if result.exit_code == 0 {
      expect result.stdout.starts_with("Period: ") and result.stderr == ""
    } else {
      expect result.exit_code == 1 and result.stdout == ""
      line = result.stderr.strip_prefix("whostopped: {name}:")?.cut(':').0.to_int()
      expect line is some(number) and 1 <= number <= damaged.lines().size
    }
  })
}

test "a comment doesn't hide the lines after a carriage return" with scenarios {
  with_farm(() => {
    reason = "expected a line feed after the carriage return"
    scenarios.write_file("mac", "# bit name priority\r0 grid 1 brake\r1 brake 2\r")
    expect run_command("mac january") == refused("mac:1: {reason}")
    expect run_command("bits january -", input: "# February\r15,A,0x10\r30,A,0\r")
      == refused("-:1: {reason}")
  })
}

test "a byte-order mark is dropped at the start of a log, and nowhere else" with scenarios {
  with_farm(() => {
    expect run_command("bits", input: "\u{feff}0,A,0\n").exit_code == 0
    expect run_command("bits", input: "0,A,0\n\u{feff}0,A,0\n").exit_code == 1
  })
}

test "a line of over 1 MiB is refused, even a comment" with scenarios {
  with_farm(() => {
    line = each("5,A,0", "#").pad_end(1 << 20)
    expect run_command("bits", input: "0,A,0\n{line}\n9,A,0\n").exit_code == 0
    expect run_command("bits", input: "0,A,0\n{line} \n9,A,0\n")
      == refused("-:2: expected a line feed within 1 MiB")
  })
}

test "so is such a line of the bits" with scenarios {
  with_farm(() => {
    line = each("1 brake 2", "#").pad_end(1 << 20)
    scenarios.write_file("wide", "\u{feff}0 grid 1\r\n{line}\n")
    expect run_command("wide january").exit_code == 0
    scenarios.write_file("wide", "0 grid 1\n{line} \n")
    expect run_command("wide january") == refused("wide:2: expected a line feed within 1 MiB")
  })
}

test "the steps before a bad line stay printed" with scenarios {
  with_farm(() => {
    expect run_command("bits --stoppages", input: "0,A,0x2\n1,A\n2,A,0\n") == CommandResult {
      ..refused("-:2: expected three fields: time,turbine,word"),
      stdout: "1970-01-01T00:00:00Z  A  found stopped by grid_loss\n",
    }
  })
}

test "a file that can't be read exits with 2" with scenarios {
  with_farm(() => {
    expect run_command(each("x january", "bits january x"))
      == CommandResult { exit_code: 2, stderr: "whostopped: \"x\": no such file or folder\n" }
  })
}

test "by default, three rises within two minutes are a burst" with scenarios {
  log = """
    2024-03-01T06:00:00Z,T01,0x1
    2024-03-01T06:00:00Z,T02,0x1
    2024-03-01T06:00:30Z,T01,0x21
    2024-03-01T06:00:30Z,T02,0x21
    2024-03-01T06:01:00Z,T01,0x1
    2024-03-01T06:01:00Z,T02,0x1
    2024-03-01T06:01:30Z,T01,0x21
    2024-03-01T06:01:30Z,T02,0x21
    2024-03-01T06:02:00Z,T01,0x1
    2024-03-01T06:02:00Z,T02,0x1
    2024-03-01T06:02:30Z,T01,0x21
    2024-03-01T06:02:31Z,T02,0x21
    2024-03-01T06:03:00Z,T01,0x1
    2024-03-01T06:03:01Z,T02,0x1
    """
  expected = """
    Period: 2024-03-01T06:00:00Z to 2024-03-01T06:03:01Z (181 s)

    Time by turbine
    turbine  running_s  stopped_s  unknown_s  stoppages
    T01             90         90          1          3
    T02             91         90          0          3

    Downtime by cause
    cause      blamed_s   share  took_over  began  began_s
    overspeed       180  100.0%          0      6      180

    Downtime by turbine and cause
    turbine  cause      blamed_s   share  took_over  began  began_s
    T01      overspeed        90  100.0%          0      3       90
    T02      overspeed        90  100.0%          0      3       90

    Chattering bits
    turbine  bit        first_burst           bursts  rises  falls
    T01      overspeed  2024-03-01T06:00:30Z       1      3      3

    """
  expect_report(log, "", expected)
}

test "a day of flipping at every 30 s poll is 480 bursts" with scenarios {
  log = List.filled_by(2881, poll => "{30 * poll},A,{poll % 2 * 0x2}\n").join("")
  with_farm(() => {
    expect run_command("bits", input: log).stdout
      .ends_with("A        grid_loss  1970-01-01T00:00:30Z     480   1440   1440\n")
  })
}

type PollingInterval = Int where 1 <= it <= 900
type Rises = Int where 2 <= it <= 1000

// Whether a bit that flips at every poll, until it has risen this often, is listed.
fn is_flipping_listed(interval: Int, rises: Int, options: Str) -> Bool {
  log = List.filled_by(2 * rises, poll => "{interval * poll},A,{poll % 2 * 0x2}\n").join("")
  run_command("bits {options}", input: log).stdout.contains("first_burst")
}

test "the defaults find the fastest chatter at any polling interval up to 30 s" with scenarios {
  with_farm(() => {
    for interval in 1..=30 { expect is_flipping_listed(interval, 3, "") }
  })
}

test "N rises are seen in a window of 2 * (N - 1) polling intervals, and in no less" (
  interval: PollingInterval,
  rises: Rises,
) with scenarios {
  least = 2 * (rises - 1) * interval
  options = "--chatter-rises {rises} --chatter-window"
  with_farm(() => {
    expect is_flipping_listed(interval, rises, "{options} {least}s")
    expect not is_flipping_listed(interval, rises, "{options} {least - 1}s")
  })
}

// The brake is reported a second before the grid loss that caused it.
const late_grid_loss = """
  2024-03-01T06:00:00Z,T01,0x01
  2024-03-01T06:10:00Z,T01,0x10
  2024-03-01T06:10:01Z,T01,0x12
  2024-03-01T06:20:00Z,T01,0x12
  2024-03-01T06:30:00Z,T01,0x01
  """

test "a cause that's reported a second late is the first cause" with scenarios {
  expected = """
    2024-03-01T06:10:00Z  T01  stopped by brake_applied
    2024-03-01T06:10:01Z  T01  first cause corrected from brake_applied to grid_loss
    2024-03-01T06:30:00Z  T01  restarted after 1200 s, first cause grid_loss

    Period: 2024-03-01T06:00:00Z to 2024-03-01T06:30:00Z (1800 s)

    Time by turbine
    turbine  running_s  stopped_s  unknown_s  stoppages
    T01            600       1200          0          1

    Downtime by cause
    cause          blamed_s  share  took_over  began  began_s
    grid_loss          1199  99.9%          0      1     1200
    brake_applied         1   0.1%          0      0        0

    Chattering bits: none

    """
  expect_report(late_grid_loss, "-s", expected)
}

test "--settle 0s leaves it as a handover" with scenarios {
  expected = """
    2024-03-01T06:10:00Z  T01  stopped by brake_applied
    2024-03-01T06:10:01Z  T01  handover from brake_applied to grid_loss
    2024-03-01T06:30:00Z  T01  restarted after 1200 s, first cause brake_applied

    Period: 2024-03-01T06:00:00Z to 2024-03-01T06:30:00Z (1800 s)

    Time by turbine
    turbine  running_s  stopped_s  unknown_s  stoppages
    T01            600       1200          0          1

    Downtime by cause
    cause          blamed_s  share  took_over  began  began_s
    grid_loss          1199  99.9%          1      0        0
    brake_applied         1   0.1%          0      1     1200

    Chattering bits: none

    """
  expect_report(late_grid_loss, "-s --settle 0s", expected)
}

test "a first cause is corrected at exactly the settling time, and no later" with scenarios {
  log = """
    2024-03-01T06:00:00Z,T01,0x01
    2024-03-01T06:10:00Z,T01,0x10
    2024-03-01T06:11:00Z,T01,0x18
    2024-03-01T06:15:00Z,T01,0x01
    2024-03-01T06:20:00Z,T01,0x10
    2024-03-01T06:21:01Z,T01,0x18
    2024-03-01T06:30:00Z,T01,0x01
    """
  expected = """
    2024-03-01T06:10:00Z  T01  stopped by brake_applied
    2024-03-01T06:11:00Z  T01  first cause corrected from brake_applied to gearbox_hot
    2024-03-01T06:15:00Z  T01  restarted after 300 s, first cause gearbox_hot
    2024-03-01T06:20:00Z  T01  stopped by brake_applied
    2024-03-01T06:21:01Z  T01  handover from brake_applied to gearbox_hot
    2024-03-01T06:30:00Z  T01  restarted after 600 s, first cause brake_applied

    Period: 2024-03-01T06:00:00Z to 2024-03-01T06:30:00Z (1800 s)

    Time by turbine
    turbine  running_s  stopped_s  unknown_s  stoppages
    T01            900        900          0          2

    Downtime by cause
    cause          blamed_s  share  took_over  began  began_s
    gearbox_hot         779  86.6%          1      1      300
    brake_applied       121  13.4%          0      1      600

    Chattering bits: none

    """
  expect_report(log, "-s", expected)
}

test "it can be corrected twice, but that doesn't start the time again" with scenarios {
  log = """
    2024-03-01T06:00:00Z,T01,0x01
    2024-03-01T06:10:00Z,T01,0x10
    2024-03-01T06:10:02Z,T01,0x14
    2024-03-01T06:10:05Z,T01,0x16
    2024-03-01T06:15:00Z,T01,0x01
    2024-03-01T06:20:00Z,T01,0x10
    2024-03-01T06:20:40Z,T01,0x14
    2024-03-01T06:21:20Z,T01,0x16
    2024-03-01T06:30:00Z,T01,0x01
    """
  expected = """
    2024-03-01T06:10:00Z  T01  stopped by brake_applied
    2024-03-01T06:10:02Z  T01  first cause corrected from brake_applied to converter_trip
    2024-03-01T06:10:05Z  T01  first cause corrected from converter_trip to grid_loss
    2024-03-01T06:15:00Z  T01  restarted after 300 s, first cause grid_loss
    2024-03-01T06:20:00Z  T01  stopped by brake_applied
    2024-03-01T06:20:40Z  T01  first cause corrected from brake_applied to converter_trip
    2024-03-01T06:21:20Z  T01  handover from converter_trip to grid_loss
    2024-03-01T06:30:00Z  T01  restarted after 600 s, first cause converter_trip

    Period: 2024-03-01T06:00:00Z to 2024-03-01T06:30:00Z (1800 s)

    Time by turbine
    turbine  running_s  stopped_s  unknown_s  stoppages
    T01            900        900          0          2

    Downtime by cause
    cause           blamed_s  share  took_over  began  began_s
    grid_loss            815  90.6%          1      1      300
    converter_trip        43   4.8%          0      1      600
    brake_applied         42   4.7%          0      0        0

    Chattering bits: none

    """
  expect_report(log, "-s", expected)
}

test "an unrelated fault doesn't become the first cause, and a found stoppage settles"
    with scenarios {
  log = """
    2024-03-01T06:00:00Z,T01,0x01
    2024-03-01T06:10:00Z,T01,0x08
    2024-03-01T06:10:01Z,T01,0x38
    2024-03-01T06:10:10Z,T01,0x10
    2024-03-01T06:10:20Z,T01,0x14
    2024-03-01T06:15:00Z,T01,0x10
    2024-03-01T06:40:00Z,T01,0x10
    2024-03-01T06:40:30Z,T01,0x14
    2024-03-01T06:50:00Z,T01,0x14
    """
  expected = """
    2024-03-01T06:10:00Z  T01  stopped by gearbox_hot
    2024-03-01T06:10:10Z  T01  handover from gearbox_hot to brake_applied
    2024-03-01T06:10:20Z  T01  handover from brake_applied to converter_trip
    2024-03-01T06:15:00Z  T01  handover from converter_trip to brake_applied
    2024-03-01T06:15:00Z  T01  still stopped when the records broke off after 300 s, first cause gearbox_hot
    2024-03-01T06:40:00Z  T01  found stopped by brake_applied
    2024-03-01T06:40:30Z  T01  first cause corrected from brake_applied to converter_trip
    2024-03-01T06:50:00Z  T01  still stopped when the records broke off after 600 s, first cause converter_trip

    Period: 2024-03-01T06:00:00Z to 2024-03-01T06:50:00Z (3000 s)

    Time by turbine
    turbine  running_s  stopped_s  unknown_s  stoppages
    T01            600        900       1500          2

    Downtime by cause
    cause           blamed_s  share  took_over  began  began_s
    converter_trip       850  94.4%          1      1      600
    brake_applied         40   4.4%          2      0        0
    gearbox_hot           10   1.1%          0      1      300

    Chattering bits: none

    """
  expect_report(log, "-s", expected)
}

test "each turbine settles by itself, for as long as --settle says" with scenarios {
  log = """
    2024-03-01T06:00:00Z,T01,0x01
    2024-03-01T06:00:00Z,T02,0x01
    2024-03-01T06:05:00Z,T01,0x10
    2024-03-01T06:05:00Z,T02,0x10
    2024-03-01T06:10:00Z,T01,0x14
    2024-03-01T06:10:00Z,T02,0x10
    2024-03-01T06:15:00Z,T01,0x14
    2024-03-01T06:15:00Z,T02,0x18
    2024-03-01T06:20:00Z,T01,0x01
    2024-03-01T06:20:00Z,T02,0x01
    """
  expected = """
    Period: 2024-03-01T06:00:00Z to 2024-03-01T06:20:00Z (1200 s)

    Time by turbine
    turbine  running_s  stopped_s  unknown_s  stoppages
    T01            300        900          0          1
    T02            300        900          0          1

    Downtime by cause
    cause           blamed_s  share  took_over  began  began_s
    brake_applied        900  50.0%          0      1      900
    converter_trip       600  33.3%          0      1      900
    gearbox_hot          300  16.7%          1      0        0

    Downtime by turbine and cause
    turbine  cause           blamed_s  share  took_over  began  began_s
    T01      converter_trip       600  66.7%          0      1      900
    T01      brake_applied        300  33.3%          0      0        0
    T02      brake_applied        600  66.7%          0      1      900
    T02      gearbox_hot          300  33.3%          1      0        0

    Chattering bits: none

    """
  expect_report(log, "--settle 5m", expected)
}

test "--settle has to be whole seconds, from 0s up" with scenarios {
  with_farm(() => {
    result = run_command("bits january --settle {each("500ms", "1.5s", "-1s", "60", "soon")}")
    expect result.exit_code == 2 and result.stdout == "" and result.stderr.contains("--settle")
  })
}

test "a trip that stays latched is charged to its cause, and a broken gearbox isn't"
    with scenarios {
  log = """
    2024-03-01T06:00:00Z,T01,0x1
    2024-03-01T06:10:00Z,T01,0x16
    2024-03-01T06:12:00Z,T01,0x14
    2024-03-01T06:20:00Z,T01,0x10
    2024-03-01T06:25:00Z,T01,0x18
    2024-03-01T06:35:00Z,T01,0x10
    2024-03-01T06:40:00Z,T01,0x1
    2024-03-01T06:50:00Z,T01,0x10
    2024-03-01T06:51:30Z,T01,0x1
    2024-03-01T07:00:00Z,T01,0x1
    """
  expected = """
    2024-03-01T06:10:00Z  T01  stopped by grid_loss
    2024-03-01T06:12:00Z  T01  handover from grid_loss to converter_trip
    2024-03-01T06:20:00Z  T01  handover from converter_trip to brake_applied
    2024-03-01T06:25:00Z  T01  handover from brake_applied to gearbox_hot
    2024-03-01T06:35:00Z  T01  handover from gearbox_hot to brake_applied
    2024-03-01T06:40:00Z  T01  restarted after 1800 s, first cause grid_loss
    2024-03-01T06:50:00Z  T01  stopped by brake_applied
    2024-03-01T06:51:30Z  T01  restarted after 90 s, first cause brake_applied

    Period: 2024-03-01T06:00:00Z to 2024-03-01T07:00:00Z (3600 s)

    Time by turbine
    turbine  running_s  stopped_s  unknown_s  stoppages
    T01           1710       1890          0          2

    Downtime by cause
    cause           blamed_s  share  took_over  began  began_s
    brake_applied        690  36.5%          2      1       90
    gearbox_hot          600  31.7%          1      0        0
    converter_trip       480  25.4%          1      0        0
    grid_loss            120   6.3%          0      1     1800

    Chattering bits: none

    Availability by month
    month    running_s  down_s  excused_s  unknown_s  availability
    2024-03       1710     690       1200          0        71.25%

    Charges by month
    month    cause          excused  charged_s  share
    2024-03  grid_loss      yes           1200  63.5%
    2024-03  gearbox_hot    no             600  31.7%
    2024-03  brake_applied  no              90   4.8%

    """
  expect_report(log, "-s --monthly --excuse grid_loss", expected)
}

test "a correction's seconds stay in their own month" with scenarios {
  log = """
    2024-02-29T23:50:00Z,T01,0x1
    2024-02-29T23:59:30Z,T01,0x10
    2024-02-29T23:59:50Z,T01,0x14
    2024-03-01T00:00:30Z,T01,0x16
    2024-03-01T00:05:00Z,T01,0x1
    2024-03-01T00:10:00Z,T01,0x10
    2024-03-01T00:11:01Z,T01,0x16
    2024-03-01T00:15:00Z,T01,0x10
    2024-03-01T00:16:00Z,T01,0x1
    2024-03-01T00:30:00Z,T01,0x1
    """
  expected = """
    2024-02-29T23:59:30Z  T01  stopped by brake_applied
    2024-02-29T23:59:50Z  T01  first cause corrected from brake_applied to converter_trip
    2024-03-01T00:00:30Z  T01  first cause corrected from converter_trip to grid_loss
    2024-03-01T00:05:00Z  T01  restarted after 330 s, first cause grid_loss
    2024-03-01T00:10:00Z  T01  stopped by brake_applied
    2024-03-01T00:11:01Z  T01  handover from brake_applied to grid_loss
    2024-03-01T00:15:00Z  T01  handover from grid_loss to brake_applied
    2024-03-01T00:16:00Z  T01  restarted after 360 s, first cause brake_applied

    Period: 2024-02-29T23:50:00Z to 2024-03-01T00:30:00Z (2400 s)

    Time by turbine
    turbine  running_s  stopped_s  unknown_s  stoppages
    T01           1710        690          0          2

    Downtime by cause
    cause           blamed_s  share  took_over  began  began_s
    grid_loss            509  73.8%          1      1      330
    brake_applied        141  20.4%          1      1      360
    converter_trip        40   5.8%          0      0        0

    Chattering bits: none

    Availability by month
    month    running_s  down_s  excused_s  unknown_s  availability
    2024-02        570       0         30          0       100.00%
    2024-03       1140     121        539          0        90.40%

    Charges by month
    month    cause          excused  charged_s   share
    2024-02  grid_loss      yes             30  100.0%
    2024-03  grid_loss      yes            539   81.7%
    2024-03  brake_applied  no             121   18.3%

    """
  expect_report(log, "-s --monthly --excuse grid_loss", expected)
}

test "several faults can be excused, for several turbines" with scenarios {
  log = """
    2023-12-31T23:30:00Z,T02,0x1
    2023-12-31T23:40:00Z,T02,0x16
    2023-12-31T23:45:00Z,T01,0x1
    2023-12-31T23:50:00Z,T02,0x10
    2023-12-31T23:55:00Z,T01,0x20
    2024-01-01T00:05:00Z,T01,0x1
    2024-01-01T00:10:00Z,T02,0x10
    2024-01-01T00:20:00Z,T02,0x1
    2024-01-01T00:20:00Z,T01,0x1
    2024-01-01T00:30:00Z,T01,0x1
    """
  expected = """
    Period: 2023-12-31T23:30:00Z to 2024-01-01T00:30:00Z (3600 s)

    Time by turbine
    turbine  running_s  stopped_s  unknown_s  stoppages
    T01           2100        600        900          1
    T02            600       1200       1800          2

    Downtime by cause
    cause          blamed_s  share  took_over  began  began_s
    grid_loss           600  33.3%          0      1      600
    brake_applied       600  33.3%          1      1      600
    overspeed           600  33.3%          0      1      600

    Downtime by turbine and cause
    turbine  cause          blamed_s   share  took_over  began  began_s
    T01      overspeed           600  100.0%          0      1      600
    T02      grid_loss           600   50.0%          0      1      600
    T02      brake_applied       600   50.0%          1      1      600

    Chattering bits: none

    Availability by month
    month    running_s  down_s  excused_s  unknown_s  availability
    2023-12       1200       0        900       1500       100.00%
    2024-01       1500     600        300       1200        71.42%

    Availability by month and turbine
    month    turbine  running_s  down_s  excused_s  unknown_s  availability
    2023-12  T01            600       0        300        900       100.00%
    2023-12  T02            600       0        600        600       100.00%
    2024-01  T01           1500       0        300          0       100.00%
    2024-01  T02              0     600          0       1200         0.00%

    Charges by month
    month    cause          excused  charged_s  share
    2023-12  grid_loss      yes            600  66.7%
    2023-12  overspeed      yes            300  33.3%
    2024-01  brake_applied  no             600  66.7%
    2024-01  overspeed      yes            300  33.3%

    """
  expect_report(log, "--monthly --excuse grid_loss --excuse overspeed --excuse grid_loss", expected)
}

test "a holder takes the charge even if it has the blame for no time" with scenarios {
  bits = """
    0 generating -
    1 grid_loss 1 converter_trip feathered
    2 converter_trip 3
    3 feathered 4
    5 overspeed 1
    """
  log = """
    2024-03-01T06:00:00Z,T01,0x1
    2024-03-01T06:10:00Z,T01,0xe
    2024-03-01T06:11:00Z,T01,0xc
    2024-03-01T06:13:00Z,T01,0x8
    2024-03-01T06:17:00Z,T01,0x20
    2024-03-01T06:17:00Z,T01,0x8
    2024-03-01T06:24:00Z,T01,0x1
    2024-03-01T06:30:00Z,T01,0x1
    """
  expected = """
    2024-03-01T06:10:00Z  T01  stopped by grid_loss
    2024-03-01T06:11:00Z  T01  handover from grid_loss to converter_trip
    2024-03-01T06:13:00Z  T01  handover from converter_trip to feathered
    2024-03-01T06:17:00Z  T01  handover from feathered to overspeed
    2024-03-01T06:17:00Z  T01  handover from overspeed to feathered
    2024-03-01T06:24:00Z  T01  restarted after 840 s, first cause grid_loss

    Period: 2024-03-01T06:00:00Z to 2024-03-01T06:30:00Z (1800 s)

    Time by turbine
    turbine  running_s  stopped_s  unknown_s  stoppages
    T01            960        840          0          1

    Downtime by cause
    cause           blamed_s  share  took_over  began  began_s
    feathered            660  78.6%          2      0        0
    converter_trip       120  14.3%          1      0        0
    grid_loss             60   7.1%          0      1      840
    overspeed              0   0.0%          1      0        0

    Chattering bits: none

    Availability by month
    month    running_s  down_s  excused_s  unknown_s  availability
    2024-03        960     420        420          0        69.56%

    Charges by month
    month    cause      excused  charged_s  share
    2024-03  grid_loss  no             420  50.0%
    2024-03  feathered  yes            420  50.0%

    """
  expect_report(log, "-s --monthly --excuse feathered", expected, bits)
}

test "a grid dip doesn't excuse the rest of a stop that began before it" with scenarios {
  log = """
    2024-03-01T00:00:00Z,T01,0x1
    2024-03-02T00:00:00Z,T01,0x14
    2024-03-02T06:00:00Z,T01,0x16
    2024-03-02T06:00:02Z,T01,0x14
    2024-03-23T00:00:00Z,T01,0x1
    2024-04-01T00:00:00Z,T01,0x1
    """
  expected = """
    Period: 2024-03-01T00:00:00Z to 2024-04-01T00:00:00Z (2678400 s)

    Time by turbine
    turbine  running_s  stopped_s  unknown_s  stoppages
    T01         864000    1814400          0          1

    Downtime by cause
    cause           blamed_s   share  took_over  began  began_s
    converter_trip   1814398  100.0%          1      1  1814400
    grid_loss              2    0.0%          1      0        0

    Chattering bits: none

    Availability by month
    month    running_s   down_s  excused_s  unknown_s  availability
    2024-03     864000  1814398          2          0        32.25%

    Charges by month
    month    cause           excused  charged_s   share
    2024-03  converter_trip  no         1814398  100.0%
    2024-03  grid_loss       yes              2    0.0%

    """
  expect_report(log, "--monthly --excuse grid_loss --max-gap 31d", expected)
}

test "the charge goes back to where it was, whoever had the blame meanwhile" with scenarios {
  log = """
    2024-03-01T06:00:00Z,T01,0x1
    2024-03-01T06:10:00Z,T01,0x18
    2024-03-01T06:15:00Z,T01,0x10
    2024-03-01T06:20:00Z,T01,0x12
    2024-03-01T06:20:00Z,T01,0x10
    2024-03-01T06:30:00Z,T01,0x16
    2024-03-01T06:31:00Z,T01,0x14
    2024-03-01T06:35:00Z,T01,0x10
    2024-03-01T06:45:00Z,T01,0x1
    """
  expected = """
    2024-03-01T06:10:00Z  T01  stopped by gearbox_hot
    2024-03-01T06:15:00Z  T01  handover from gearbox_hot to brake_applied
    2024-03-01T06:20:00Z  T01  handover from brake_applied to grid_loss
    2024-03-01T06:20:00Z  T01  handover from grid_loss to brake_applied
    2024-03-01T06:30:00Z  T01  handover from brake_applied to grid_loss
    2024-03-01T06:31:00Z  T01  handover from grid_loss to converter_trip
    2024-03-01T06:35:00Z  T01  handover from converter_trip to brake_applied
    2024-03-01T06:45:00Z  T01  restarted after 2100 s, first cause gearbox_hot

    Period: 2024-03-01T06:00:00Z to 2024-03-01T06:45:00Z (2700 s)

    Time by turbine
    turbine  running_s  stopped_s  unknown_s  stoppages
    T01            600       2100          0          1

    Downtime by cause
    cause           blamed_s  share  took_over  began  began_s
    brake_applied       1500  71.4%          3      0        0
    gearbox_hot          300  14.3%          0      1     2100
    converter_trip       240  11.4%          1      0        0
    grid_loss             60   2.9%          2      0        0

    Chattering bits: none

    Availability by month
    month    running_s  down_s  excused_s  unknown_s  availability
    2024-03        600    1800        300          0        25.00%

    Charges by month
    month    cause        excused  charged_s  share
    2024-03  gearbox_hot  no            1800  85.7%
    2024-03  grid_loss    yes            300  14.3%

    """
  expect_report(log, "-s --monthly --excuse grid_loss", expected)
}

test "it doesn't go back after a correction or a clear, and does for several faults in turn"
    with scenarios {
  log = """
    2024-03-01T06:00:00Z,T01,0x1
    2024-03-01T06:10:00Z,T01,0x10
    2024-03-01T06:11:00Z,T01,0x12
    2024-03-01T06:12:00Z,T01,0x10
    2024-03-01T06:20:00Z,T01,0x1
    2024-03-01T06:30:00Z,T01,0x10
    2024-03-01T06:35:00Z,T01,0x12
    2024-03-01T06:36:00Z,T01,0x2
    2024-03-01T06:37:00Z,T01,0x12
    2024-03-01T06:38:00Z,T01,0x10
    2024-03-01T06:45:00Z,T01,0x1
    2024-03-01T06:50:00Z,T01,0x10
    2024-03-01T06:52:00Z,T01,0x14
    2024-03-01T06:55:00Z,T01,0x16
    2024-03-01T06:56:00Z,T01,0x14
    2024-03-01T07:00:00Z,T01,0x10
    2024-03-01T07:05:00Z,T01,0x1
    """
  expected = """
    2024-03-01T06:10:00Z  T01  stopped by brake_applied
    2024-03-01T06:11:00Z  T01  first cause corrected from brake_applied to grid_loss
    2024-03-01T06:12:00Z  T01  handover from grid_loss to brake_applied
    2024-03-01T06:20:00Z  T01  restarted after 600 s, first cause grid_loss
    2024-03-01T06:30:00Z  T01  stopped by brake_applied
    2024-03-01T06:35:00Z  T01  handover from brake_applied to grid_loss
    2024-03-01T06:38:00Z  T01  handover from grid_loss to brake_applied
    2024-03-01T06:45:00Z  T01  restarted after 900 s, first cause brake_applied
    2024-03-01T06:50:00Z  T01  stopped by brake_applied
    2024-03-01T06:52:00Z  T01  handover from brake_applied to converter_trip
    2024-03-01T06:55:00Z  T01  handover from converter_trip to grid_loss
    2024-03-01T06:56:00Z  T01  handover from grid_loss to converter_trip
    2024-03-01T07:00:00Z  T01  handover from converter_trip to brake_applied
    2024-03-01T07:05:00Z  T01  restarted after 900 s, first cause brake_applied

    Period: 2024-03-01T06:00:00Z to 2024-03-01T07:05:00Z (3900 s)

    Time by turbine
    turbine  running_s  stopped_s  unknown_s  stoppages
    T01           1500       2400          0          3

    Downtime by cause
    cause           blamed_s  share  took_over  began  began_s
    brake_applied       1680  70.0%          3      2     1800
    converter_trip       420  17.5%          2      0        0
    grid_loss            300  12.5%          2      1      600

    Chattering bits: none

    Availability by month
    month    running_s  down_s  excused_s  unknown_s  availability
    2024-03       1500    1140       1260          0        56.81%

    Charges by month
    month    cause           excused  charged_s  share
    2024-03  grid_loss       yes           1260  52.5%
    2024-03  brake_applied   no             720  30.0%
    2024-03  converter_trip  no             420  17.5%

    """
  expect_report(log, "-s --monthly --excuse grid_loss", expected)
}

test "each month of the period has a row, even with no record" with scenarios {
  log = """
    2023-01-31T00:00:00Z,T01,0x1
    2023-01-31T12:00:00Z,T01,0x20
    2023-01-31T12:43:13Z,T01,0x1
    2023-02-01T00:00:00Z,T01,0x1
    2023-03-31T23:00:00Z,T01,0x1
    2023-04-01T00:00:00Z,T01,0x1
    """
  expected = """
    Period: 2023-01-31T00:00:00Z to 2023-04-01T00:00:00Z (5184000 s)

    Time by turbine
    turbine  running_s  stopped_s  unknown_s  stoppages
    T01          87407       2593    5094000          1

    Downtime by cause
    cause      blamed_s   share  took_over  began  began_s
    overspeed      2593  100.0%          0      1     2593

    Chattering bits: none

    Availability by month
    month    running_s  down_s  excused_s  unknown_s  availability
    2023-01      83807    2593          0          0        96.99%
    2023-02          0       0          0    2419200             -
    2023-03       3600       0          0    2674800       100.00%

    Charges by month
    month    cause      excused  charged_s   share
    2023-01  overspeed  no            2593  100.0%

    """
  expect_report(log, "--monthly --max-gap 24h", expected)
}

test "a period of 0 s has no months" with scenarios {
  log = """
    2024-03-01T06:00:00Z,T01,0x2
    2024-03-01T06:00:00Z,T02,0x1
    """
  expected = """
    Period: 2024-03-01T06:00:00Z to 2024-03-01T06:00:00Z (0 s)

    Time by turbine
    turbine  running_s  stopped_s  unknown_s  stoppages
    T01              0          0          0          1
    T02              0          0          0          0

    Downtime by cause
    cause      blamed_s  share  took_over  began  began_s
    grid_loss         0      -          0      1        0

    Downtime by turbine and cause
    turbine  cause      blamed_s  share  took_over  began  began_s
    T01      grid_loss         0      -          0      1        0

    Chattering bits: none

    Availability by month: none

    Charges by month: none

    """
  expect_report(log, "--monthly", expected)
}

test "a period can have 1,200 months, and no more" with scenarios {
  // The period may be one turbine's, or longer than any turbine's records.
  last = each("A", "B")
  with_farm(() => {
    full = "1924-03-31T23:59:59Z,A,0\n2024-03-01T00:00:00Z,{last},0\n"
    expect run_command("bits --monthly", input: full).stdout.contains("\n2024-02 ")
    over = "1924-03-31T23:59:59Z,A,0\n2024-03-01T00:00:01Z,{last},0\n"
    period = "1924-03-31T23:59:59Z to 2024-03-01T00:00:01Z"
    expect run_command("bits --monthly", input: over)
      == refused("too many months: {period} has 1201, and --monthly allows 1200")
    expect run_command("bits", input: over).exit_code == 0
  })
}

test "too many months are told after the steps, and a bad line is told instead" with scenarios {
  log = "0000-01-01T00:00:00Z,A,0x2\n9999-12-31T23:59:59Z,A,0x2\n"
  with_farm(() => {
    result = run_command("bits -s --monthly", input: log)
    expect result.exit_code == 1 and result.stderr.contains("too many months")
    expect result.stdout == run_command("bits -s", input: log).stdout.cut_text("\nPeriod").0
    expect run_command("bits --monthly", input: "{log}1,A")
      == refused("-:3: expected three fields: time,turbine,word")
  })
}

test "a turbine that's first heard from as the period ends adds no month" with scenarios {
  expected = """
    Availability by month and turbine
    month    turbine  running_s  down_s  excused_s  unknown_s  availability
    1969-12  A               10       0          0          0       100.00%
    1969-12  B                0       0          0         10             -

    Charges by month: none

    """
  with_farm(() => {
    log = "1969-12-31T23:59:50Z,A,0\n0,A,0\n0,B,0x2\n"
    expect run_command("bits --monthly", input: log).stdout.ends_with(expected)
  })
}

test "--excuse needs --monthly, and a declared fault, before any log is read" with scenarios {
  name = each("generating", "grid", "Grid_loss", "1", "st\u{f6}rung")
  with_farm(() => {
    expect run_command("bits missing --excuse grid_loss") == CommandResult {
      exit_code: 2,
      stderr: "whostopped: --excuse needs --monthly (see --help)\n",
    }

    result = run_command("bits missing --monthly --excuse grid_loss --excuse {name}")
    expect result.exit_code == 2 and result.stdout == ""
    expect result.stderr.contains(name) and result.stderr.ends_with("isn't a declared fault\n")
  })
}

test "a turbine that was running runs until --until" with scenarios {
  log = """
    2024-02-29T23:20:00Z,T01,0x1
    2024-02-29T23:30:00Z,T01,0x20
    2024-02-29T23:40:00Z,T01,0x1
    2024-02-29T23:50:00Z,T01,0x1
    """
  expected = """
    Period: 2024-02-29T23:20:00Z to 2024-03-01T00:00:00Z (2400 s)

    Time by turbine
    turbine  running_s  stopped_s  unknown_s  stoppages
    T01           1800        600          0          1

    Downtime by cause
    cause      blamed_s   share  took_over  began  began_s
    overspeed       600  100.0%          0      1      600

    Chattering bits: none

    Availability by month
    month    running_s  down_s  excused_s  unknown_s  availability
    2024-02       1800     600          0          0        75.00%

    Charges by month
    month    cause      excused  charged_s   share
    2024-02  overspeed  no             600  100.0%

    """
  expect_report(log, "--until 2024-03-01T00:00:00Z --monthly", expected)
}

test "a stoppage lasts until --until, and is blamed and charged as at its last record"
    with scenarios {
  log = """
    2024-02-29T23:25:00Z,T01,0x1
    2024-02-29T23:35:00Z,T01,0x16
    2024-02-29T23:45:00Z,T01,0x10
    2024-02-29T23:55:00Z,T01,0x10
    """
  expected = """
    2024-02-29T23:35:00Z  T01  stopped by grid_loss
    2024-02-29T23:45:00Z  T01  handover from grid_loss to brake_applied
    2024-03-01T00:00:00Z  T01  still stopped when the period ended after 1500 s, first cause grid_loss

    Period: 2024-02-29T23:25:00Z to 2024-03-01T00:00:00Z (2100 s)

    Time by turbine
    turbine  running_s  stopped_s  unknown_s  stoppages
    T01            600       1500          0          1

    Downtime by cause
    cause          blamed_s  share  took_over  began  began_s
    brake_applied       900  60.0%          1      0        0
    grid_loss           600  40.0%          0      1     1500

    Chattering bits: none

    Availability by month
    month    running_s  down_s  excused_s  unknown_s  availability
    2024-02        600       0       1500          0       100.00%

    Charges by month
    month    cause      excused  charged_s   share
    2024-02  grid_loss  yes           1500  100.0%

    """
  expect_report(log, "--until 2024-03-01T00:00:00Z -s --monthly --excuse grid_loss", expected)
}

test "each turbine's last word holds, and the period's start doesn't move" with scenarios {
  log = """
    2024-02-29T23:40:00Z,T01,0x1
    2024-02-29T23:42:00Z,T02,0x1
    2024-02-29T23:50:00Z,T01,0x18
    2024-02-29T23:52:00Z,T02,0x1
    2024-02-29T23:57:00Z,T02,0x1
    """
  expected = """
    Period: 2024-02-29T23:40:00Z to 2024-03-01T00:00:00Z (1200 s)

    Time by turbine
    turbine  running_s  stopped_s  unknown_s  stoppages
    T01            600        600          0          1
    T02           1080          0        120          0

    Downtime by cause
    cause        blamed_s   share  took_over  began  began_s
    gearbox_hot       600  100.0%          0      1      600

    Downtime by turbine and cause
    turbine  cause        blamed_s   share  took_over  began  began_s
    T01      gearbox_hot       600  100.0%          0      1      600

    Chattering bits: none

    Availability by month
    month    running_s  down_s  excused_s  unknown_s  availability
    2024-02       1680     600          0        120        73.68%

    Availability by month and turbine
    month    turbine  running_s  down_s  excused_s  unknown_s  availability
    2024-02  T01            600     600          0          0        50.00%
    2024-02  T02           1080       0          0        120       100.00%

    Charges by month
    month    cause        excused  charged_s   share
    2024-02  gearbox_hot  no             600  100.0%

    """
  expect_report(log, "--until 2024-03-01T00:00:00Z --monthly", expected)
}

test "the seconds until --until go to their own months, and its fraction is dropped"
    with scenarios {
  log = """
    2024-02-29T23:46:00Z,T01,0x1
    2024-02-29T23:55:00Z,T01,0x10
    2024-02-29T23:55:30Z,T01,0x18
    """
  expected = """
    2024-02-29T23:55:00Z  T01  stopped by brake_applied
    2024-02-29T23:55:30Z  T01  first cause corrected from brake_applied to gearbox_hot
    2024-03-01T00:04:00Z  T01  still stopped when the period ended after 540 s, first cause gearbox_hot

    Period: 2024-02-29T23:46:00Z to 2024-03-01T00:04:00Z (1080 s)

    Time by turbine
    turbine  running_s  stopped_s  unknown_s  stoppages
    T01            540        540          0          1

    Downtime by cause
    cause          blamed_s  share  took_over  began  began_s
    gearbox_hot         510  94.4%          0      1      540
    brake_applied        30   5.6%          0      0        0

    Chattering bits: none

    Availability by month
    month    running_s  down_s  excused_s  unknown_s  availability
    2024-02        540     300          0          0        64.28%
    2024-03          0     240          0          0         0.00%

    Charges by month
    month    cause        excused  charged_s   share
    2024-02  gearbox_hot  no             300  100.0%
    2024-03  gearbox_hot  no             240  100.0%

    """
  expect_report(log, "--until 2024-03-01T01:04:00.9+01:00 -s --monthly", expected)
}

test "--until can be the second of the latest record" with scenarios {
  log = """
    2024-02-29T23:40:00Z,T01,0x1
    2024-02-29T23:50:00Z,T01,0x20
    """
  expected = """
    2024-02-29T23:50:00Z  T01  stopped by overspeed
    2024-02-29T23:50:00Z  T01  still stopped when the period ended after 0 s, first cause overspeed

    Period: 2024-02-29T23:40:00Z to 2024-02-29T23:50:00Z (600 s)

    Time by turbine
    turbine  running_s  stopped_s  unknown_s  stoppages
    T01            600          0          0          1

    Downtime by cause
    cause      blamed_s  share  took_over  began  began_s
    overspeed         0      -          0      1        0

    Chattering bits: none

    """
  expect_report(log, "--until 1709250600 -s", expected)
}

test "a turbine's only record holds until --until" with scenarios {
  log = """
    2024-02-29T23:58:00Z,T01,0x6
    """
  expected = """
    2024-02-29T23:58:00Z  T01  found stopped by grid_loss
    2024-03-01T00:00:00Z  T01  still stopped when the period ended after 120 s, first cause grid_loss

    Period: 2024-02-29T23:58:00Z to 2024-03-01T00:00:00Z (120 s)

    Time by turbine
    turbine  running_s  stopped_s  unknown_s  stoppages
    T01              0        120          0          1

    Downtime by cause
    cause      blamed_s   share  took_over  began  began_s
    grid_loss       120  100.0%          0      1      120

    Chattering bits: none

    """
  expect_report(log, "--until 2024-03-01T00:00:00Z -s", expected)
}

test "a record that's later than --until gives no report, even if it isn't the last line"
    with scenarios {
  log = """
    2024-02-29T23:50:00Z,T01,0x1
    2024-02-29T23:50:00Z,T02,0x1
    2024-03-01T00:00:01Z,T01,0x1
    2024-02-29T23:59:00Z,T02,0x1
    """
  with_farm(() => {
    expect run_command("bits --until {each("2024-03-01T00:00:00Z", "0")}", input: log)
      == refused("the latest record, at 2024-03-01T00:00:01Z, is later than --until")
  })
}

test "--until has to be a time, before any file is read" with scenarios {
  when = each("2024-03-01T00:00:00", "2024-03-01", "2023-02-29T00:00:00Z", "-1", "9.5", "5m", "")
  with_farm(() => {
    result = run_command("{each("bits", "missing")} --until={when}", input: "not a record\n")
    expect result.exit_code == 2 and result.stdout == "" and result.stderr.contains("--until")
  })
}

test "a turbine whose logger died isn't taken to be running or stopped until --until"
    with scenarios {
  log = "0,A,0\n0,B,0x2\n0,C,0x2\n99,A,0\n99,B,0x2\n100,C,0x2\n"
  expected = """
    1970-01-01T00:00:00Z  B  found stopped by grid_loss
    1970-01-01T00:00:00Z  C  found stopped by grid_loss
    1970-01-01T00:01:39Z  B  still stopped when the records broke off after 99 s, first cause grid_loss
    1970-01-01T00:16:40Z  C  still stopped when the period ended after 1000 s, first cause grid_loss

    Period: 1970-01-01T00:00:00Z to 1970-01-01T00:16:40Z (1000 s)

    Time by turbine
    turbine  running_s  stopped_s  unknown_s  stoppages
    A               99          0        901          0
    B                0         99        901          1
    C                0       1000          0          1

    """
  with_farm(() => {
    expect run_command("bits -s --until 1000", input: log).stdout.starts_with(expected)
    expect run_command("bits --until 1000 --max-gap 901s", input: log).stdout
      .contains("A             1000          0          0          0\n")
  })
}

test "the limit of 1,200 months is for the period up to --until" with scenarios {
  // The last word may hold all that time, or have a gap after it.
  options = "--monthly --max-gap {each("15m", "1000000h")}"
  log = "1924-03-31T23:59:59Z,A,0x2\n"
  with_farm(() => {
    expect run_command("bits {options} --until 2024-03-01T00:00:00Z", input: log).stdout
      .contains("\n2024-02 ")
    period = "1924-03-31T23:59:59Z to 2024-03-01T00:00:01Z"
    expect run_command("bits {options} --until 2024-03-01T00:00:01Z", input: log)
      == refused("too many months: {period} has 1201, and --monthly allows 1200")
  })
}

test "a late record is told after the steps, unless a line is bad, and before too many months"
    with scenarios {
  log = "0000-01-01T00:00:00Z,A,0\n10,A,0x2\n"
  with_farm(() => {
    expect run_command("bits -s --monthly --until 9", input: log) == CommandResult {
      ..refused("the latest record, at 1970-01-01T00:00:10Z, is later than --until"),
      stdout: "1970-01-01T00:00:10Z  A  found stopped by grid_loss\n",
    }

    expect run_command("bits --until 9", input: "{log}11,A")
      == refused("-:3: expected three fields: time,turbine,word")
    expect run_command("bits --until 9", input: "") == refused("there are no records")
  })
}

test "records that are out of order within a second are refused" with scenarios {
  log = """
    2024-03-01T06:00:00Z,T01,0x1
    2024-03-01T06:10:00.9Z,T01,0x1
    2024-03-01T06:10:00.1Z,T01,0x8
    2024-03-01T06:20:00Z,T01,0x1
    """
  with_farm(() => {
    expect run_command("bits", input: log)
      == refused("-:3: this turbine already has a later record, at 2024-03-01T06:10:00Z")
  })
}

test "fractions are compared as numbers, for one turbine, and never a leap second's"
    with scenarios {
  log = """
    2016-12-31T23:50:00Z,T01,0x1
    2016-12-31T23:55:00.50Z,T01,0x8
    2016-12-31T23:55:00.1Z,T02,0x1
    2016-12-31T23:55:00.5Z,T01,0x18
    2016-12-31T23:55:00Z,T01,0x10
    2016-12-31T23:59:60.9Z,T01,0x1
    2017-01-01T00:00:00.1Z,T01,0x1
    2017-01-01T00:05:00.0Z,T02,0x1
    """
  expected = """
    Period: 2016-12-31T23:50:00Z to 2017-01-01T00:05:00Z (900 s)

    Time by turbine
    turbine  running_s  stopped_s  unknown_s  stoppages
    T01            300        300        300          1
    T02            600          0        300          0

    Downtime by cause
    cause          blamed_s   share  took_over  began  began_s
    brake_applied       300  100.0%          1      0        0
    gearbox_hot           0    0.0%          0      1      300

    Downtime by turbine and cause
    turbine  cause          blamed_s   share  took_over  began  began_s
    T01      brake_applied       300  100.0%          1      0        0
    T01      gearbox_hot           0    0.0%          0      1      300

    Chattering bits: none

    """
  expect_report(log, "", expected)
}

test "the first record out of order is refused, in either log, and fractions count for no time" (
  seed: u64,
  cut: u16,
) with scenarios {
  polls = fractions.random_polls(seed)
  lines = polls.lines()
  first_size = Int(cut) % (lines.size + 1)
  with_farm(() => {
    scenarios.write_file("first", lines[..first_size].join(""))
    result = run_command("bits -s first -", input: lines[first_size..].join(""))
    if polls.first_line_out_of_order() is some(line) {
      place = if line <= first_size { "first:{line}" } else { "-:{line - first_size}" }
      expect result.exit_code == 1 and not result.stdout.contains("Period")
      expect result.stderr.starts_with("whostopped: {place}: this turbine already has a later")
    } else {
      expect result.exit_code == 0
      expect result == run_command("bits -s", input: polls.lines_without_fractions().join(""))
    }
  })
}

test "the whole report matches the model's" (seed: u64) with scenarios {
  world = model.random_world(seed)
  with_farm(world.bits_file(), () => {
    printed = run_command("bits {world.options()}", input: world.log()).stdout
    expect printed.words().list().join(" ") == world.report().words().list().join(" ")
  })
}

test "--monthly adds the model's tables, and changes nothing before them" (seed: u64)
    with scenarios {
  world = model.random_world(seed)
  with_farm(world.bits_file(), () => {
    command = "bits --stoppages {world.options()}"
    without = run_command(command, input: world.log()).stdout
    printed = run_command("{command} {world.monthly_options()}", input: world.log()).stdout
    expect printed.strip_prefix(without)?.words().list() == world.monthly_report().words().list()
  })
}

test "with --until, the report and its months match the model's" (seed: u64) with scenarios {
  // The model's longest step that isn't a gap is 4 s.
  world = model.random_world(seed).ending_after(each(0, 2, 4, 5, 60))
  with_farm(world.bits_file(), () => {
    result = run_command("bits {world.options()} {world.monthly_options()}", input: world.log())
    expect result.stdout.words().list()
      == "{world.report()} {world.monthly_report()}".words().list()
  })
}

// Adds comments, and gives each line any ending. Also returns whether a lone CR joins two lines.
fn with_any_endings(text: Str, edit rng: random.Rng) -> (Text, Bool) {
  var lines = List<Str>()
  for line in text.lines() {
    if rng.below(2) == 0 { lines.push("# a note") }
    lines.push(line)
  }

  lone = rng.below(2 * lines.size)
  var changed = ""
  for at, line in lines {
    changed.add(line + if at == lone { "\r" } else { ["\n", "\r\n"][rng.below(2)] })
  }

  (changed, lone < lines.size - 1)
}

test "no line is lost, whatever ends it" (seed: u64) with scenarios {
  world = model.random_world(seed)
  var rng = random.new(Int.wrap(seed))
  (bits, are_bits_joined) = with_any_endings(world.bits_file(), edit rng)
  (log, is_log_joined) = with_any_endings(world.log(), edit rng)
  with_farm(bits, () => {
    result = run_command("bits {world.options()}", input: log)
    if are_bits_joined or is_log_joined {
      expect result.exit_code == 1 and result.stdout == ""
    } else {
      expect result.stdout.words().list() == world.report().words().list()
    }
  })
}
