// Which bits are listed as chattering.
import server/scenarios { run_command }
import /src/main { expect_report, with_farm }

test "by default, three rises within two minutes are a burst" with scenarios {
  log = """
    2024-03-01T06:00:00Z,T01,0x1
    2024-03-01T06:00:00Z,T02,0x1
    2024-03-01T06:00:30Z,T01,0x21
    2024-03-01T06:00:30Z,T02,0x21
    2024-03-01T06:01:00Z,T01,0x1
    2024-03-01T06:01:00Z,T02,0x1
    2024-03-01T06:01:30Z,T01,0x21
    2024-03-01T06:01:30Z,T02,0x21
    2024-03-01T06:02:00Z,T01,0x1
    2024-03-01T06:02:00Z,T02,0x1
    2024-03-01T06:02:30Z,T01,0x21
    2024-03-01T06:02:31Z,T02,0x21
    2024-03-01T06:03:00Z,T01,0x1
    2024-03-01T06:03:01Z,T02,0x1
    """
  expected = """
    Period: 2024-03-01T06:00:00Z to 2024-03-01T06:03:01Z (181 s)

    Time by turbine
    turbine  running_s  stopped_s  unknown_s  stoppages
    T01             90         90          1          3
    T02             91         90          0          3

    Downtime by cause
    cause      blamed_s   share  took_over  began  began_s
    overspeed       180  100.0%          0      6      180

    Downtime by turbine and cause
    turbine  cause      blamed_s   share  took_over  began  began_s
    T01      overspeed        90  100.0%          0      3       90
    T02      overspeed        90  100.0%          0      3       90

    Chattering bits
    turbine  bit        first_burst           bursts  rises  falls
    T01      overspeed  2024-03-01T06:00:30Z       1      3      3

    """
  expect_report(log, "", expected)
}

test "chattering bits are listed, by the options' threshold" with scenarios {
  log = "0,A,0\n1,A,0x10\n2,A,0\n30,A,0x10\n31,A,0\n61,A,0x10\n"
  listed = """
    Chattering bits
    turbine  bit            first_burst           bursts  rises  falls
    A        brake_applied  1970-01-01T00:00:01Z       1      3      2

    """
  with_farm(() => {
    expect run_command("bits", input: log).stdout.ends_with(listed)
    stricter = each("--chatter-rises 4", "--chatter-window 59s")
    expect run_command("bits {stricter}", input: log).stdout.ends_with("Chattering bits: none\n")
    expect run_command("bits --chatter-rises 1", input: log).exit_code == 2
  })
}

test "a bit that isn't declared can chatter, and no rise is counted across a gap" with scenarios {
  log = """
    2024-03-01T06:00:00Z,T01,1
    2024-03-01T06:01:00Z,T01,0x8000000000000001
    2024-03-01T06:02:00Z,T01,0x41
    2024-03-01T06:07:00Z,T01,0x8000000000000001
    2024-03-01T06:08:00Z,T01,1
    2024-03-01T06:13:01Z,T01,0x41
    2024-03-01T06:14:00Z,T01,1
    """
  expected = """
    Period: 2024-03-01T06:00:00Z to 2024-03-01T06:14:00Z (840 s)

    Time by turbine
    turbine  running_s  stopped_s  unknown_s  stoppages
    T01            539          0        301          0

    Downtime by cause: none

    Chattering bits
    turbine  bit     first_burst           bursts  rises  falls
    T01      bit 63  2024-03-01T06:01:00Z       1      2      2

    Bits that were on but aren't declared, and weren't taken as faults: 6, 63

    """
  expect_report(log, "--max-gap 5m --chatter-rises 2 --chatter-window 10m", expected)
}

test "a day of flipping at every 30 s poll is 480 bursts" with scenarios {
  log = List.filled_by(2881, poll => "{30 * poll},A,{poll % 2 * 0x2}\n").join("")
  with_farm(() => {
    expect run_command("bits", input: log).stdout
      .ends_with("A        grid_loss  1970-01-01T00:00:30Z     480   1440   1440\n")
  })
}

type PollingInterval = Int where 1 <= it <= 900
type Rises = Int where 2 <= it <= 1000

// Whether a bit that flips at every poll, until it has risen this often, is listed.
fn is_flipping_listed(interval: Int, rises: Int, options: Str) -> Bool {
  log = List.filled_by(2 * rises, poll => "{interval * poll},A,{poll % 2 * 0x2}\n").join("")
  run_command("bits {options}", input: log).stdout.contains("first_burst")
}

test "the defaults find the fastest chatter at any polling interval up to 30 s" with scenarios {
  with_farm(() => {
    for interval in 1..=30 { expect is_flipping_listed(interval, 3, "") }
  })
}

test "N rises are seen in a window of 2 * (N - 1) polling intervals, and in no less" (
  interval: PollingInterval,
  rises: Rises,
) with scenarios {
  least = 2 * (rises - 1) * interval
  options = "--chatter-rises {rises} --chatter-window"
  with_farm(() => {
    expect is_flipping_listed(interval, rises, "{options} {least}s")
    expect not is_flipping_listed(interval, rises, "{options} {least - 1}s")
  })
}
