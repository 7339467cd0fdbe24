// The logs and the bits that are accepted. What isn't is in refusals.tests.
import server/scenarios { CommandResult, run_command }
import /src/main { expect_report, with_farm }

test "a stoppage is followed from one log into the next" with scenarios {
  expected = """
    Period: 1970-01-01T00:00:00Z to 1970-01-01T00:00:30Z (30 s)

    Time by turbine
    turbine  running_s  stopped_s  unknown_s  stoppages
    A               10         20          0          1

    Downtime by cause
    cause          blamed_s  share  took_over  began  began_s
    brake_applied        15  75.0%          1      0        0
    grid_loss             5  25.0%          0      1       20

    Chattering bits: none

    """
  with_farm(() => {
    expect run_command("bits january february") == CommandResult { stdout: expected }
    expect run_command("bits january -", input: "15,A,0x10\n30,A,0\n").stdout == expected
  })
}

test "bits that nobody declared are pointed out" with scenarios {
  with_farm(() => {
    expect run_command("bits", input: "0,A,0x8000000000000040").stdout
      .ends_with("as faults: 6, 63\n")
  })
}

test "fractions are compared as numbers, for one turbine, and never a leap second's"
    with scenarios {
  log = """
    2016-12-31T23:50:00Z,T01,0x1
    2016-12-31T23:55:00.50Z,T01,0x8
    2016-12-31T23:55:00.1Z,T02,0x1
    2016-12-31T23:55:00.5Z,T01,0x18
    2016-12-31T23:55:00Z,T01,0x10
    2016-12-31T23:59:60.9Z,T01,0x1
    2017-01-01T00:00:00.1Z,T01,0x1
    2017-01-01T00:05:00.0Z,T02,0x1
    """
  expected = """
    Period: 2016-12-31T23:50:00Z to 2017-01-01T00:05:00Z (900 s)

    Time by turbine
    turbine  running_s  stopped_s  unknown_s  stoppages
    T01            300        300        300          1
    T02            600          0        300          0

    Downtime by cause
    cause          blamed_s   share  took_over  began  began_s
    brake_applied       300  100.0%          1      0        0
    gearbox_hot           0    0.0%          0      1      300

    Downtime by turbine and cause
    turbine  cause          blamed_s   share  took_over  began  began_s
    T01      brake_applied       300  100.0%          1      0        0
    T01      gearbox_hot           0    0.0%          0      1      300

    Chattering bits: none

    """
  expect_report(log, "", expected)
}

test "line ends, spaces, comments, headers, times and words can be written in any mix"
    with scenarios {
  bits = [
    "# bit name priority consequences\r\n",
    "0 generating -\r\n",
    "\r\n",
    "1\tgrid_loss 1 0x4  # the converter\r\n",
    "2 converter_trip 3 0b10000\r\n",
    "3 gearbox_hot 2 brake_applied\r\n",
    "4 brake_applied 9\r\n",
    "5 overspeed 1\r\n",
  ].join("")
  log = [
    "Time, Turbine, Word\r\n",
    "1709272800,T01,1\r\n",
    "\r\n",
    "# a note\n",
    "2024-03-01T07:05:00+01:00, T01 ,\t22\n",
    "2024-03-01T06:07:00Z,T01,0b10100\n",
    "time,turbine,word\n",
    "2024-03-01T01:10:00.75-05:00,T01,0x0000000000000010\n",
    "1709273520,T01,0x1\n",
    "2024-03-01T06:20:00Z,T01,1",
  ].join("")
  expected = """
    2024-03-01T06:05:00Z  T01  stopped by grid_loss
    2024-03-01T06:07:00Z  T01  handover from grid_loss to converter_trip
    2024-03-01T06:10:00Z  T01  handover from converter_trip to brake_applied
    2024-03-01T06:12:00Z  T01  restarted after 420 s, first cause grid_loss

    Period: 2024-03-01T06:00:00Z to 2024-03-01T06:20:00Z (1200 s)

    Time by turbine
    turbine  running_s  stopped_s  unknown_s  stoppages
    T01            780        420          0          1

    Downtime by cause
    cause           blamed_s  share  took_over  began  began_s
    converter_trip       180  42.9%          1      0        0
    grid_loss            120  28.6%          0      1      420
    brake_applied        120  28.6%          1      0        0

    Chattering bits: none

    """
  expect_report(log, "-s", expected, bits)
}
