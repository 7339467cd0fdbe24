// The logs and the bits that are accepted. What isn't is in refusals.tests.
import server/scenarios { CommandResult, run_command }
import /src/main { expect_report, with_farm }

test "a stoppage is followed from one log into the next" with scenarios {
  expected = """
    Period: 1970-01-01T00:00:00Z to 1970-01-01T00:00:30Z (30 s)

    Time by turbine
    turbine  running_s  stopped_s  unknown_s  stoppages
    A               10         20          0          1

    Downtime by cause
    cause          blamed_s  share  took_over  began  began_s
    brake_applied        15  75.0%          1      0        0
    grid_loss             5  25.0%          0      1       20

    Chattering bits: none

    """
  with_farm(() => {
    expect run_command("bits january february") == CommandResult { stdout: expected }
    expect run_command("bits january -", input: "15,A,0x10\n30,A,0\n").stdout == expected
  })
}

test "bits that nobody declared are pointed out" with scenarios {
  with_farm(() => {
    expect run_command("bits", input: "0,A,0x8000000000000040").stdout
      .ends_with("as faults: 6, 63\n")
  })
}

test "fractions are compared as numbers, for one turbine, and never a leap second's"
    with scenarios {
  log = """
    2016-12-31T23:50:00Z,T01,0x1
    2016-12-31T23:55:00.50Z,T01,0x8
    2016-12-31T23:55:00.1Z,T02,0x1
    2016-12-31T23:55:00.5Z,T01,0x18
    2016-12-31T23:55:00Z,T01,0x10
    2016-12-31T23:59:60.9Z,T01,0x1
    2017-01-01T00:00:00.1Z,T01,0x1
    2017-01-01T00:05:00.0Z,T02,0x1
    """
  expected = """
    Period: 2016-12-31T23:50:00Z to 2017-01-01T00:05:00Z (900 s)

    Time by turbine
    turbine  running_s  stopped_s  unknown_s  stoppages
    T01            300        300        300          1
    T02            600          0        300          0

    Downtime by cause
    cause          blamed_s   share  took_over  began  began_s
    brake_applied       300  100.0%          1      0        0
    gearbox_hot           0    0.0%          0      1      300

    Downtime by turbine and cause
    turbine  cause          blamed_s   share  took_over  began  began_s
    T01      brake_applied       300  100.0%          1      0        0
    T01      gearbox_hot           0    0.0%          0      1      300

    Chattering bits: none

    """
  expect_report(log, "", expected)
}
