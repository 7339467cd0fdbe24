// Stoppages, and which fault is blamed for them and is their first cause.
import server/scenarios { CommandResult, run_command }
import /src/main { expect_report, with_farm }

test "--stoppages lists each kind of step before the report" with scenarios {
  log = "0,A,0\n1,A,0x10\n1,A,0x12\n5,A,0x10\n9,A,0\n9,B,0x2\n20,B,0x2\n"
  steps = """
    1970-01-01T00:00:01Z  A  stopped by brake_applied
    1970-01-01T00:00:01Z  A  first cause corrected from brake_applied to grid_loss
    1970-01-01T00:00:05Z  A  handover from grid_loss to brake_applied
    1970-01-01T00:00:09Z  A  restarted after 8 s, first cause grid_loss
    1970-01-01T00:00:09Z  B  found stopped by grid_loss
    1970-01-01T00:00:20Z  B  still stopped when the records broke off after 11 s, first cause grid_loss
    """
  with_farm(() => {
    summary = run_command("bits", input: log).stdout
    expect run_command("bits --stoppages", input: log)
      == CommandResult { stdout: "{steps}\n\n{summary}" }
  })
}

test "the fault that came on first takes over, then the most urgent, and then the lowest bit"
    with scenarios {
  bits = """
    0 generating -
    1 grid_loss 1 converter_trip
    2 converter_trip 3 brake_applied
    3 gearbox_hot 2
    4 brake_applied 0
    5 overspeed 1
    6 icing 2
    7 yaw_fault 5
    """
  log = """
    2024-03-01T06:00:00Z,T01,1
    2024-03-01T06:01:00Z,T01,0x12
    2024-03-01T06:02:00Z,T01,0x92
    2024-03-01T06:03:00Z,T01,0xfa
    2024-03-01T06:05:00Z,T01,0xe8
    2024-03-01T06:08:00Z,T01,0x68
    2024-03-01T06:12:00Z,T01,0x48
    2024-03-01T06:17:00Z,T01,0x40
    2024-03-01T06:23:00Z,T01,1
    """
  expected = """
    2024-03-01T06:01:00Z  T01  stopped by grid_loss
    2024-03-01T06:05:00Z  T01  handover from grid_loss to yaw_fault
    2024-03-01T06:08:00Z  T01  handover from yaw_fault to overspeed
    2024-03-01T06:12:00Z  T01  handover from overspeed to gearbox_hot
    2024-03-01T06:17:00Z  T01  handover from gearbox_hot to icing
    2024-03-01T06:23:00Z  T01  restarted after 1320 s, first cause grid_loss

    Period: 2024-03-01T06:00:00Z to 2024-03-01T06:23:00Z (1380 s)

    Time by turbine
    turbine  running_s  stopped_s  unknown_s  stoppages
    T01             60       1320          0          1

    Downtime by cause
    cause        blamed_s  share  took_over  began  began_s
    icing             360  27.3%          1      0        0
    gearbox_hot       300  22.7%          1      0        0
    grid_loss         240  18.2%          0      1     1320
    overspeed         240  18.2%          1      0        0
    yaw_fault         180  13.6%          1      0        0

    Chattering bits: none

    """
  expect_report(log, "-s", expected, bits)
}

// The brake is reported a second before the grid loss that caused it.
const late_grid_loss = """
  2024-03-01T06:00:00Z,T01,0x01
  2024-03-01T06:10:00Z,T01,0x10
  2024-03-01T06:10:01Z,T01,0x12
  2024-03-01T06:20:00Z,T01,0x12
  2024-03-01T06:30:00Z,T01,0x01
  """

test "a cause that's reported a second late is the first cause" with scenarios {
  expected = """
    2024-03-01T06:10:00Z  T01  stopped by brake_applied
    2024-03-01T06:10:01Z  T01  first cause corrected from brake_applied to grid_loss
    2024-03-01T06:30:00Z  T01  restarted after 1200 s, first cause grid_loss

    Period: 2024-03-01T06:00:00Z to 2024-03-01T06:30:00Z (1800 s)

    Time by turbine
    turbine  running_s  stopped_s  unknown_s  stoppages
    T01            600       1200          0          1

    Downtime by cause
    cause          blamed_s  share  took_over  began  began_s
    grid_loss          1199  99.9%          0      1     1200
    brake_applied         1   0.1%          0      0        0

    Chattering bits: none

    """
  expect_report(late_grid_loss, "-s", expected)
}

test "with --settle 0s, a cause that's reported a second late is a handover" with scenarios {
  expected = """
    2024-03-01T06:10:00Z  T01  stopped by brake_applied
    2024-03-01T06:10:01Z  T01  handover from brake_applied to grid_loss
    2024-03-01T06:30:00Z  T01  restarted after 1200 s, first cause brake_applied

    Period: 2024-03-01T06:00:00Z to 2024-03-01T06:30:00Z (1800 s)

    Time by turbine
    turbine  running_s  stopped_s  unknown_s  stoppages
    T01            600       1200          0          1

    Downtime by cause
    cause          blamed_s  share  took_over  began  began_s
    grid_loss          1199  99.9%          1      0        0
    brake_applied         1   0.1%          0      1     1200

    Chattering bits: none

    """
  expect_report(late_grid_loss, "-s --settle 0s", expected)
}

test "a first cause is corrected at exactly the settling time, and no later" with scenarios {
  log = """
    2024-03-01T06:00:00Z,T01,0x01
    2024-03-01T06:10:00Z,T01,0x10
    2024-03-01T06:11:00Z,T01,0x18
    2024-03-01T06:15:00Z,T01,0x01
    2024-03-01T06:20:00Z,T01,0x10
    2024-03-01T06:21:01Z,T01,0x18
    2024-03-01T06:30:00Z,T01,0x01
    """
  expected = """
    2024-03-01T06:10:00Z  T01  stopped by brake_applied
    2024-03-01T06:11:00Z  T01  first cause corrected from brake_applied to gearbox_hot
    2024-03-01T06:15:00Z  T01  restarted after 300 s, first cause gearbox_hot
    2024-03-01T06:20:00Z  T01  stopped by brake_applied
    2024-03-01T06:21:01Z  T01  handover from brake_applied to gearbox_hot
    2024-03-01T06:30:00Z  T01  restarted after 600 s, first cause brake_applied

    Period: 2024-03-01T06:00:00Z to 2024-03-01T06:30:00Z (1800 s)

    Time by turbine
    turbine  running_s  stopped_s  unknown_s  stoppages
    T01            900        900          0          2

    Downtime by cause
    cause          blamed_s  share  took_over  began  began_s
    gearbox_hot         779  86.6%          1      1      300
    brake_applied       121  13.4%          0      1      600

    Chattering bits: none

    """
  expect_report(log, "-s", expected)
}

test "a first cause can be corrected twice, but that doesn't start the settling time again"
    with scenarios {
  log = """
    2024-03-01T06:00:00Z,T01,0x01
    2024-03-01T06:10:00Z,T01,0x10
    2024-03-01T06:10:02Z,T01,0x14
    2024-03-01T06:10:05Z,T01,0x16
    2024-03-01T06:15:00Z,T01,0x01
    2024-03-01T06:20:00Z,T01,0x10
    2024-03-01T06:20:40Z,T01,0x14
    2024-03-01T06:21:20Z,T01,0x16
    2024-03-01T06:30:00Z,T01,0x01
    """
  expected = """
    2024-03-01T06:10:00Z  T01  stopped by brake_applied
    2024-03-01T06:10:02Z  T01  first cause corrected from brake_applied to converter_trip
    2024-03-01T06:10:05Z  T01  first cause corrected from converter_trip to grid_loss
    2024-03-01T06:15:00Z  T01  restarted after 300 s, first cause grid_loss
    2024-03-01T06:20:00Z  T01  stopped by brake_applied
    2024-03-01T06:20:40Z  T01  first cause corrected from brake_applied to converter_trip
    2024-03-01T06:21:20Z  T01  handover from converter_trip to grid_loss
    2024-03-01T06:30:00Z  T01  restarted after 600 s, first cause converter_trip

    Period: 2024-03-01T06:00:00Z to 2024-03-01T06:30:00Z (1800 s)

    Time by turbine
    turbine  running_s  stopped_s  unknown_s  stoppages
    T01            900        900          0          2

    Downtime by cause
    cause           blamed_s  share  took_over  began  began_s
    grid_loss            815  90.6%          1      1      300
    converter_trip        43   4.8%          0      1      600
    brake_applied         42   4.7%          0      0        0

    Chattering bits: none

    """
  expect_report(log, "-s", expected)
}

test "an unrelated fault doesn't become the first cause, and a found stoppage settles"
    with scenarios {
  log = """
    2024-03-01T06:00:00Z,T01,0x01
    2024-03-01T06:10:00Z,T01,0x08
    2024-03-01T06:10:01Z,T01,0x38
    2024-03-01T06:10:10Z,T01,0x10
    2024-03-01T06:10:20Z,T01,0x14
    2024-03-01T06:15:00Z,T01,0x10
    2024-03-01T06:40:00Z,T01,0x10
    2024-03-01T06:40:30Z,T01,0x14
    2024-03-01T06:50:00Z,T01,0x14
    """
  expected = """
    2024-03-01T06:10:00Z  T01  stopped by gearbox_hot
    2024-03-01T06:10:10Z  T01  handover from gearbox_hot to brake_applied
    2024-03-01T06:10:20Z  T01  handover from brake_applied to converter_trip
    2024-03-01T06:15:00Z  T01  handover from converter_trip to brake_applied
    2024-03-01T06:15:00Z  T01  still stopped when the records broke off after 300 s, first cause gearbox_hot
    2024-03-01T06:40:00Z  T01  found stopped by brake_applied
    2024-03-01T06:40:30Z  T01  first cause corrected from brake_applied to converter_trip
    2024-03-01T06:50:00Z  T01  still stopped when the records broke off after 600 s, first cause converter_trip

    Period: 2024-03-01T06:00:00Z to 2024-03-01T06:50:00Z (3000 s)

    Time by turbine
    turbine  running_s  stopped_s  unknown_s  stoppages
    T01            600        900       1500          2

    Downtime by cause
    cause           blamed_s  share  took_over  began  began_s
    converter_trip       850  94.4%          1      1      600
    brake_applied         40   4.4%          2      0        0
    gearbox_hot           10   1.1%          0      1      300

    Chattering bits: none

    """
  expect_report(log, "-s", expected)
}

test "each turbine settles by itself, for as long as --settle says" with scenarios {
  log = """
    2024-03-01T06:00:00Z,T01,0x01
    2024-03-01T06:00:00Z,T02,0x01
    2024-03-01T06:05:00Z,T01,0x10
    2024-03-01T06:05:00Z,T02,0x10
    2024-03-01T06:10:00Z,T01,0x14
    2024-03-01T06:10:00Z,T02,0x10
    2024-03-01T06:15:00Z,T01,0x14
    2024-03-01T06:15:00Z,T02,0x18
    2024-03-01T06:20:00Z,T01,0x01
    2024-03-01T06:20:00Z,T02,0x01
    """
  expected = """
    Period: 2024-03-01T06:00:00Z to 2024-03-01T06:20:00Z (1200 s)

    Time by turbine
    turbine  running_s  stopped_s  unknown_s  stoppages
    T01            300        900          0          1
    T02            300        900          0          1

    Downtime by cause
    cause           blamed_s  share  took_over  began  began_s
    brake_applied        900  50.0%          0      1      900
    converter_trip       600  33.3%          0      1      900
    gearbox_hot          300  16.7%          1      0        0

    Downtime by turbine and cause
    turbine  cause           blamed_s  share  took_over  began  began_s
    T01      converter_trip       600  66.7%          0      1      900
    T01      brake_applied        300  33.3%          0      0        0
    T02      brake_applied        600  66.7%          0      1      900
    T02      gearbox_hot          300  33.3%          1      0        0

    Chattering bits: none

    """
  expect_report(log, "--settle 5m", expected)
}
