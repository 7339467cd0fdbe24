// Gaps in the records, and where --until ends the period.
import server/scenarios { run_command }
import /src/main { expect_report, with_farm }

test "--max-gap sets how long a word is trusted" with scenarios {
  with_farm(() => {
    log = "0,A,0\n900,A,0\n1801,A,0\n"
    expect run_command("bits", input: log).stdout.contains("900          0        901")
    expect run_command("bits --max-gap 1h", input: log).stdout
      .contains("1801          0          0")
    expect run_command("bits --max-gap {each("0s", "1500ms")}", input: log).exit_code == 2
  })
}

test "a turbine that was running runs until --until" with scenarios {
  log = """
    2024-02-29T23:20:00Z,T01,0x1
    2024-02-29T23:30:00Z,T01,0x20
    2024-02-29T23:40:00Z,T01,0x1
    2024-02-29T23:50:00Z,T01,0x1
    """
  expected = """
    Period: 2024-02-29T23:20:00Z to 2024-03-01T00:00:00Z (2400 s)

    Time by turbine
    turbine  running_s  stopped_s  unknown_s  stoppages
    T01           1800        600          0          1

    Downtime by cause
    cause      blamed_s   share  took_over  began  began_s
    overspeed       600  100.0%          0      1      600

    Chattering bits: none

    Availability by month
    month    running_s  down_s  excused_s  unknown_s  availability
    2024-02       1800     600          0          0        75.00%

    Charges by month
    month    cause      excused  charged_s   share
    2024-02  overspeed  no             600  100.0%

    """
  expect_report(log, "--until 2024-03-01T00:00:00Z --monthly", expected)
}

test "a stoppage lasts until --until, and is blamed and charged as at its last record"
    with scenarios {
  log = """
    2024-02-29T23:25:00Z,T01,0x1
    2024-02-29T23:35:00Z,T01,0x16
    2024-02-29T23:45:00Z,T01,0x10
    2024-02-29T23:55:00Z,T01,0x10
    """
  expected = """
    2024-02-29T23:35:00Z  T01  stopped by grid_loss
    2024-02-29T23:45:00Z  T01  handover from grid_loss to brake_applied
    2024-03-01T00:00:00Z  T01  still stopped when the period ended after 1500 s, first cause grid_loss

    Period: 2024-02-29T23:25:00Z to 2024-03-01T00:00:00Z (2100 s)

    Time by turbine
    turbine  running_s  stopped_s  unknown_s  stoppages
    T01            600       1500          0          1

    Downtime by cause
    cause          blamed_s  share  took_over  began  began_s
    brake_applied       900  60.0%          1      0        0
    grid_loss           600  40.0%          0      1     1500

    Chattering bits: none

    Availability by month
    month    running_s  down_s  excused_s  unknown_s  availability
    2024-02        600       0       1500          0       100.00%

    Charges by month
    month    cause      excused  charged_s   share
    2024-02  grid_loss  yes           1500  100.0%

    """
  expect_report(log, "--until 2024-03-01T00:00:00Z -s --monthly --excuse grid_loss", expected)
}

test "each turbine's last word holds until --until, and the period's start doesn't move"
    with scenarios {
  log = """
    2024-02-29T23:40:00Z,T01,0x1
    2024-02-29T23:42:00Z,T02,0x1
    2024-02-29T23:50:00Z,T01,0x18
    2024-02-29T23:52:00Z,T02,0x1
    2024-02-29T23:57:00Z,T02,0x1
    """
  expected = """
    Period: 2024-02-29T23:40:00Z to 2024-03-01T00:00:00Z (1200 s)

    Time by turbine
    turbine  running_s  stopped_s  unknown_s  stoppages
    T01            600        600          0          1
    T02           1080          0        120          0

    Downtime by cause
    cause        blamed_s   share  took_over  began  began_s
    gearbox_hot       600  100.0%          0      1      600

    Downtime by turbine and cause
    turbine  cause        blamed_s   share  took_over  began  began_s
    T01      gearbox_hot       600  100.0%          0      1      600

    Chattering bits: none

    Availability by month
    month    running_s  down_s  excused_s  unknown_s  availability
    2024-02       1680     600          0        120        73.68%

    Availability by month and turbine
    month    turbine  running_s  down_s  excused_s  unknown_s  availability
    2024-02  T01            600     600          0          0        50.00%
    2024-02  T02           1080       0          0        120       100.00%

    Charges by month
    month    cause        excused  charged_s   share
    2024-02  gearbox_hot  no             600  100.0%

    """
  expect_report(log, "--until 2024-03-01T00:00:00Z --monthly", expected)
}

test "the seconds until --until go to their own months, and its fraction is dropped"
    with scenarios {
  log = """
    2024-02-29T23:46:00Z,T01,0x1
    2024-02-29T23:55:00Z,T01,0x10
    2024-02-29T23:55:30Z,T01,0x18
    """
  expected = """
    2024-02-29T23:55:00Z  T01  stopped by brake_applied
    2024-02-29T23:55:30Z  T01  first cause corrected from brake_applied to gearbox_hot
    2024-03-01T00:04:00Z  T01  still stopped when the period ended after 540 s, first cause gearbox_hot

    Period: 2024-02-29T23:46:00Z to 2024-03-01T00:04:00Z (1080 s)

    Time by turbine
    turbine  running_s  stopped_s  unknown_s  stoppages
    T01            540        540          0          1

    Downtime by cause
    cause          blamed_s  share  took_over  began  began_s
    gearbox_hot         510  94.4%          0      1      540
    brake_applied        30   5.6%          0      0        0

    Chattering bits: none

    Availability by month
    month    running_s  down_s  excused_s  unknown_s  availability
    2024-02        540     300          0          0        64.28%
    2024-03          0     240          0          0         0.00%

    Charges by month
    month    cause        excused  charged_s   share
    2024-02  gearbox_hot  no             300  100.0%
    2024-03  gearbox_hot  no             240  100.0%

    """
  expect_report(log, "--until 2024-03-01T01:04:00.9+01:00 -s --monthly", expected)
}

test "--until can be the second of the latest record" with scenarios {
  log = """
    2024-02-29T23:40:00Z,T01,0x1
    2024-02-29T23:50:00Z,T01,0x20
    """
  expected = """
    2024-02-29T23:50:00Z  T01  stopped by overspeed
    2024-02-29T23:50:00Z  T01  still stopped when the period ended after 0 s, first cause overspeed

    Period: 2024-02-29T23:40:00Z to 2024-02-29T23:50:00Z (600 s)

    Time by turbine
    turbine  running_s  stopped_s  unknown_s  stoppages
    T01            600          0          0          1

    Downtime by cause
    cause      blamed_s  share  took_over  began  began_s
    overspeed         0      -          0      1        0

    Chattering bits: none

    """
  expect_report(log, "--until 1709250600 -s", expected)
}

test "a turbine's only record holds until --until" with scenarios {
  log = """
    2024-02-29T23:58:00Z,T01,0x6
    """
  expected = """
    2024-02-29T23:58:00Z  T01  found stopped by grid_loss
    2024-03-01T00:00:00Z  T01  still stopped when the period ended after 120 s, first cause grid_loss

    Period: 2024-02-29T23:58:00Z to 2024-03-01T00:00:00Z (120 s)

    Time by turbine
    turbine  running_s  stopped_s  unknown_s  stoppages
    T01              0        120          0          1

    Downtime by cause
    cause      blamed_s   share  took_over  began  began_s
    grid_loss       120  100.0%          0      1      120

    Chattering bits: none

    """
  expect_report(log, "--until 2024-03-01T00:00:00Z -s", expected)
}

test "a turbine whose logger died isn't taken to be running or stopped until --until"
    with scenarios {
  log = "0,A,0\n0,B,0x2\n0,C,0x2\n99,A,0\n99,B,0x2\n100,C,0x2\n"
  expected = """
    1970-01-01T00:00:00Z  B  found stopped by grid_loss
    1970-01-01T00:00:00Z  C  found stopped by grid_loss
    1970-01-01T00:01:39Z  B  still stopped when the records broke off after 99 s, first cause grid_loss
    1970-01-01T00:16:40Z  C  still stopped when the period ended after 1000 s, first cause grid_loss

    Period: 1970-01-01T00:00:00Z to 1970-01-01T00:16:40Z (1000 s)

    Time by turbine
    turbine  running_s  stopped_s  unknown_s  stoppages
    A               99          0        901          0
    B                0         99        901          1
    C                0       1000          0          1

    """
  with_farm(() => {
    expect run_command("bits -s --until 1000", input: log).stdout.starts_with(expected)
    expect run_command("bits --until 1000 --max-gap 901s", input: log).stdout
      .contains("A             1000          0          0          0\n")
  })
}

test "of nine turbines that are polled in rounds, one falls silent before --until" with scenarios {
  // There's a round every 30 s, in which the turbines are polled a second apart.
  rounds = """
    0x01 0x01 0x01 0x01 0x01 0x01 0x01 0x01 0x01
    0x01 0x01 0x01 0x01 0x01 0x01 0x01 0x01 0x01
    0x01 0x01 0x01 0x01 0x01 0x01 0x01 0x01 0x01
    0x01 0x01 0x16 0x01 0x01 0x01 0x01 0x01 0x01
    0x01 0x01 0x14 0x01 0x01 0x00 0x01 0x01 0x01
    0x01 0x01 0x14 0x01 0x01 0x01 0x01 0x01 0x01
    0x01 0x01 0x01 0x01 0x01 0x01 0x01 0x01 0x01
    0x01 0x01 0x01 0x01 0x01 0x00 0x01 0x01 0x20
    0x01 0x01 0x01 0x01 0x01 0x01 0x01 0x01 0x20
    0x01 0x01 0x01 0x01 0x01 0x01 0x01 0x01
    0x18 0x01 0x01 0x01 0x01 0x01 0x01 0x01
    0x18 0x01 0x01 0x01 0x01 0x01 0x01 0x01
    """
  var log = ""
  for round, row in rounds.lines() {
    for at, word in row.words().list() {
      time = "2024-03-01T06:0{round / 2}:{round % 2 * 3}{at}Z"
      log.add("{time},T0{at + 1},{word}\n")
    }
  }

  expected = """
    Period: 2024-03-01T06:00:00Z to 2024-03-01T06:06:00Z (360 s)

    Time by turbine
    turbine  running_s  stopped_s  unknown_s  stoppages
    T01            300         60          0          1
    T02            359          0          1          0
    T03            268         90          2          1
    T04            357          0          3          0
    T05            356          0          4          0
    T06            355          0          5          0
    T07            354          0          6          0
    T08            353          0          7          0
    T09            210         30        120          1

    Downtime by cause
    cause           blamed_s  share  took_over  began  began_s
    converter_trip        60  33.3%          1      0        0
    gearbox_hot           60  33.3%          0      1       60
    grid_loss             30  16.7%          0      1       90
    overspeed             30  16.7%          0      1       30

    Downtime by turbine and cause
    turbine  cause           blamed_s   share  took_over  began  began_s
    T01      gearbox_hot           60  100.0%          0      1       60
    T03      converter_trip        60   66.7%          1      0        0
    T03      grid_loss             30   33.3%          0      1       90
    T09      overspeed             30  100.0%          0      1       30

    Chattering bits: none

    """
  expect_report(log, "--max-gap 1m --until 2024-03-01T06:06:00Z", expected)
}
