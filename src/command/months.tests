// Which months --monthly has a row for.
import server/scenarios { run_command }
import /src/main { expect_report, with_farm }

test "each month of the period has a row, even with no record" with scenarios {
  log = """
    2023-01-31T00:00:00Z,T01,0x1
    2023-01-31T12:00:00Z,T01,0x20
    2023-01-31T12:43:13Z,T01,0x1
    2023-02-01T00:00:00Z,T01,0x1
    2023-03-31T23:00:00Z,T01,0x1
    2023-04-01T00:00:00Z,T01,0x1
    """
  expected = """
    Period: 2023-01-31T00:00:00Z to 2023-04-01T00:00:00Z (5184000 s)

    Time by turbine
    turbine  running_s  stopped_s  unknown_s  stoppages
    T01          87407       2593    5094000          1

    Downtime by cause
    cause      blamed_s   share  took_over  began  began_s
    overspeed      2593  100.0%          0      1     2593

    Chattering bits: none

    Availability by month
    month    running_s  down_s  excused_s  unknown_s  availability
    2023-01      83807    2593          0          0        96.99%
    2023-02          0       0          0    2419200             -
    2023-03       3600       0          0    2674800       100.00%

    Charges by month
    month    cause      excused  charged_s   share
    2023-01  overspeed  no            2593  100.0%

    """
  expect_report(log, "--monthly --max-gap 24h", expected)
}

test "a period of 0 s has no months" with scenarios {
  log = """
    2024-03-01T06:00:00Z,T01,0x2
    2024-03-01T06:00:00Z,T02,0x1
    """
  expected = """
    Period: 2024-03-01T06:00:00Z to 2024-03-01T06:00:00Z (0 s)

    Time by turbine
    turbine  running_s  stopped_s  unknown_s  stoppages
    T01              0          0          0          1
    T02              0          0          0          0

    Downtime by cause
    cause      blamed_s  share  took_over  began  began_s
    grid_loss         0      -          0      1        0

    Downtime by turbine and cause
    turbine  cause      blamed_s  share  took_over  began  began_s
    T01      grid_loss         0      -          0      1        0

    Chattering bits: none

    Availability by month: none

    Charges by month: none

    """
  expect_report(log, "--monthly", expected)
}

test "a turbine that's first heard from as the period ends adds no month" with scenarios {
  expected = """
    Availability by month and turbine
    month    turbine  running_s  down_s  excused_s  unknown_s  availability
    1969-12  A               10       0          0          0       100.00%
    1969-12  B                0       0          0         10             -

    Charges by month: none

    """
  with_farm(() => {
    log = "1969-12-31T23:59:50Z,A,0\n0,A,0\n0,B,0x2\n"
    expect run_command("bits --monthly", input: log).stdout.ends_with(expected)
  })
}
