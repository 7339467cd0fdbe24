// Which rows --monthly gives, and which month each second goes to.
import server/scenarios { CommandResult, run_command }
import /src/main { expect_report, with_farm }

test "each month of the period has a row, even with no record" with scenarios {
  log = """
    2023-01-31T00:00:00Z,T01,0x1
    2023-01-31T12:00:00Z,T01,0x20
    2023-01-31T12:43:13Z,T01,0x1
    2023-02-01T00:00:00Z,T01,0x1
    2023-03-31T23:00:00Z,T01,0x1
    2023-04-01T00:00:00Z,T01,0x1
    """
  expected = """
    Period: 2023-01-31T00:00:00Z to 2023-04-01T00:00:00Z (5184000 s)

    Time by turbine
    turbine  running_s  stopped_s  unknown_s  stoppages
    T01          87407       2593    5094000          1

    Downtime by cause
    cause      blamed_s   share  took_over  began  began_s
    overspeed      2593  100.0%          0      1     2593

    Chattering bits: none

    Availability by month
    month    running_s  down_s  excused_s  unknown_s  availability
    2023-01      83807    2593          0          0        96.99%
    2023-02          0       0          0    2419200             -
    2023-03       3600       0          0    2674800       100.00%

    Charges by month
    month    cause      excused  charged_s   share
    2023-01  overspeed  no            2593  100.0%

    """
  expect_report(log, "--monthly --max-gap 24h", expected)
}

test "a period of 0 s has no months" with scenarios {
  log = """
    2024-03-01T06:00:00Z,T01,0x2
    2024-03-01T06:00:00Z,T02,0x1
    """
  expected = """
    Period: 2024-03-01T06:00:00Z to 2024-03-01T06:00:00Z (0 s)

    Time by turbine
    turbine  running_s  stopped_s  unknown_s  stoppages
    T01              0          0          0          1
    T02              0          0          0          0

    Downtime by cause
    cause      blamed_s  share  took_over  began  began_s
    grid_loss         0      -          0      1        0

    Downtime by turbine and cause
    turbine  cause      blamed_s  share  took_over  began  began_s
    T01      grid_loss         0      -          0      1        0

    Chattering bits: none

    Availability by month: none

    Charges by month: none

    """
  expect_report(log, "--monthly", expected)
}

test "a turbine that's first heard from as the period ends adds no month" with scenarios {
  expected = """
    Availability by month and turbine
    month    turbine  running_s  down_s  excused_s  unknown_s  availability
    1969-12  A               10       0          0          0       100.00%
    1969-12  B                0       0          0         10             -

    Charges by month: none

    """
  with_farm(() => {
    log = "1969-12-31T23:59:50Z,A,0\n0,A,0\n0,B,0x2\n"
    expect run_command("bits --monthly", input: log).stdout.ends_with(expected)
  })
}

test "the next month's log may have the turbines in another order, and a new one" with scenarios {
  first = """
    2024-02-29T23:40:00Z,T01,1
    2024-02-29T23:40:00Z,T02,1
    2024-02-29T23:50:00Z,T01,0x16
    2024-02-29T23:50:00Z,T02,1
    2024-02-29T23:55:00Z,T01,0x14
    2024-02-29T23:55:00Z,T02,0x18
    """
  second = """
    2024-03-01T00:05:00Z,T03,1
    2024-03-01T00:05:00Z,T02,0x10
    2024-03-01T00:05:00Z,T01,0x14
    2024-03-01T00:10:00Z,T03,1
    2024-03-01T00:10:00Z,T02,1
    2024-03-01T00:10:00Z,T01,1
    2024-03-01T00:20:00Z,T01,1
    """
  expected = """
    Period: 2024-02-29T23:40:00Z to 2024-03-01T00:20:00Z (2400 s)

    Time by turbine
    turbine  running_s  stopped_s  unknown_s  stoppages
    T01           1200       1200          0          1
    T02            900        900        600          1
    T03            300          0       2100          0

    Downtime by cause
    cause           blamed_s  share  took_over  began  began_s
    converter_trip       900  42.9%          1      0        0
    gearbox_hot          600  28.6%          0      1      900
    grid_loss            300  14.3%          0      1     1200
    brake_applied        300  14.3%          1      0        0

    Downtime by turbine and cause
    turbine  cause           blamed_s  share  took_over  began  began_s
    T01      converter_trip       900  75.0%          1      0        0
    T01      grid_loss            300  25.0%          0      1     1200
    T02      gearbox_hot          600  66.7%          0      1      900
    T02      brake_applied        300  33.3%          1      0        0

    Chattering bits: none

    Availability by month
    month    running_s  down_s  excused_s  unknown_s  availability
    2024-02       1500     300        600       1200        83.33%
    2024-03        900     600        600       1500        60.00%

    Availability by month and turbine
    month    turbine  running_s  down_s  excused_s  unknown_s  availability
    2024-02  T01            600       0        600          0       100.00%
    2024-02  T02            900     300          0          0        75.00%
    2024-02  T03              0       0          0       1200             -
    2024-03  T01            600       0        600          0       100.00%
    2024-03  T02              0     600          0        600         0.00%
    2024-03  T03            300       0          0        900       100.00%

    Charges by month
    month    cause        excused  charged_s  share
    2024-02  grid_loss    yes            600  66.7%
    2024-02  gearbox_hot  no             300  33.3%
    2024-03  grid_loss    yes            600  50.0%
    2024-03  gearbox_hot  no             600  50.0%

    """
  with_farm(() => {
    scenarios.write_file("first", first)
    expect run_command("bits first - --monthly --excuse grid_loss", input: second)
      == CommandResult { stdout: expected }
  })
}
