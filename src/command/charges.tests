// Which fault each stopped second is charged to, and what --excuse does.
import server/scenarios
import /src/main { expect_report }

test "a trip that stays latched is charged to its cause, and a broken gearbox isn't"
    with scenarios {
  log = """
    2024-03-01T06:00:00Z,T01,0x1
    2024-03-01T06:10:00Z,T01,0x16
    2024-03-01T06:12:00Z,T01,0x14
    2024-03-01T06:20:00Z,T01,0x10
    2024-03-01T06:25:00Z,T01,0x18
    2024-03-01T06:35:00Z,T01,0x10
    2024-03-01T06:40:00Z,T01,0x1
    2024-03-01T06:50:00Z,T01,0x10
    2024-03-01T06:51:30Z,T01,0x1
    2024-03-01T07:00:00Z,T01,0x1
    """
  expected = """
    2024-03-01T06:10:00Z  T01  stopped by grid_loss
    2024-03-01T06:12:00Z  T01  handover from grid_loss to converter_trip
    2024-03-01T06:20:00Z  T01  handover from converter_trip to brake_applied
    2024-03-01T06:25:00Z  T01  handover from brake_applied to gearbox_hot
    2024-03-01T06:35:00Z  T01  handover from gearbox_hot to brake_applied
    2024-03-01T06:40:00Z  T01  restarted after 1800 s, first cause grid_loss
    2024-03-01T06:50:00Z  T01  stopped by brake_applied
    2024-03-01T06:51:30Z  T01  restarted after 90 s, first cause brake_applied

    Period: 2024-03-01T06:00:00Z to 2024-03-01T07:00:00Z (3600 s)

    Time by turbine
    turbine  running_s  stopped_s  unknown_s  stoppages
    T01           1710       1890          0          2

    Downtime by cause
    cause           blamed_s  share  took_over  began  began_s
    brake_applied        690  36.5%          2      1       90
    gearbox_hot          600  31.7%          1      0        0
    converter_trip       480  25.4%          1      0        0
    grid_loss            120   6.3%          0      1     1800

    Chattering bits: none

    Availability by month
    month    running_s  down_s  excused_s  unknown_s  availability
    2024-03       1710     690       1200          0        71.25%

    Charges by month
    month    cause          excused  charged_s  share
    2024-03  grid_loss      yes           1200  63.5%
    2024-03  gearbox_hot    no             600  31.7%
    2024-03  brake_applied  no              90   4.8%

    """
  expect_report(log, "-s --monthly --excuse grid_loss", expected)
}

test "a correction's seconds stay in their own month" with scenarios {
  log = """
    2024-02-29T23:50:00Z,T01,0x1
    2024-02-29T23:59:30Z,T01,0x10
    2024-02-29T23:59:50Z,T01,0x14
    2024-03-01T00:00:30Z,T01,0x16
    2024-03-01T00:05:00Z,T01,0x1
    2024-03-01T00:10:00Z,T01,0x10
    2024-03-01T00:11:01Z,T01,0x16
    2024-03-01T00:15:00Z,T01,0x10
    2024-03-01T00:16:00Z,T01,0x1
    2024-03-01T00:30:00Z,T01,0x1
    """
  expected = """
    2024-02-29T23:59:30Z  T01  stopped by brake_applied
    2024-02-29T23:59:50Z  T01  first cause corrected from brake_applied to converter_trip
    2024-03-01T00:00:30Z  T01  first cause corrected from converter_trip to grid_loss
    2024-03-01T00:05:00Z  T01  restarted after 330 s, first cause grid_loss
    2024-03-01T00:10:00Z  T01  stopped by brake_applied
    2024-03-01T00:11:01Z  T01  handover from brake_applied to grid_loss
    2024-03-01T00:15:00Z  T01  handover from grid_loss to brake_applied
    2024-03-01T00:16:00Z  T01  restarted after 360 s, first cause brake_applied

    Period: 2024-02-29T23:50:00Z to 2024-03-01T00:30:00Z (2400 s)

    Time by turbine
    turbine  running_s  stopped_s  unknown_s  stoppages
    T01           1710        690          0          2

    Downtime by cause
    cause           blamed_s  share  took_over  began  began_s
    grid_loss            509  73.8%          1      1      330
    brake_applied        141  20.4%          1      1      360
    converter_trip        40   5.8%          0      0        0

    Chattering bits: none

    Availability by month
    month    running_s  down_s  excused_s  unknown_s  availability
    2024-02        570       0         30          0       100.00%
    2024-03       1140     121        539          0        90.40%

    Charges by month
    month    cause          excused  charged_s   share
    2024-02  grid_loss      yes             30  100.0%
    2024-03  grid_loss      yes            539   81.7%
    2024-03  brake_applied  no             121   18.3%

    """
  expect_report(log, "-s --monthly --excuse grid_loss", expected)
}

test "several faults can be excused, for several turbines" with scenarios {
  log = """
    2023-12-31T23:30:00Z,T02,0x1
    2023-12-31T23:40:00Z,T02,0x16
    2023-12-31T23:45:00Z,T01,0x1
    2023-12-31T23:50:00Z,T02,0x10
    2023-12-31T23:55:00Z,T01,0x20
    2024-01-01T00:05:00Z,T01,0x1
    2024-01-01T00:10:00Z,T02,0x10
    2024-01-01T00:20:00Z,T02,0x1
    2024-01-01T00:20:00Z,T01,0x1
    2024-01-01T00:30:00Z,T01,0x1
    """
  expected = """
    Period: 2023-12-31T23:30:00Z to 2024-01-01T00:30:00Z (3600 s)

    Time by turbine
    turbine  running_s  stopped_s  unknown_s  stoppages
    T01           2100        600        900          1
    T02            600       1200       1800          2

    Downtime by cause
    cause          blamed_s  share  took_over  began  began_s
    grid_loss           600  33.3%          0      1      600
    brake_applied       600  33.3%          1      1      600
    overspeed           600  33.3%          0      1      600

    Downtime by turbine and cause
    turbine  cause          blamed_s   share  took_over  began  began_s
    T01      overspeed           600  100.0%          0      1      600
    T02      grid_loss           600   50.0%          0      1      600
    T02      brake_applied       600   50.0%          1      1      600

    Chattering bits: none

    Availability by month
    month    running_s  down_s  excused_s  unknown_s  availability
    2023-12       1200       0        900       1500       100.00%
    2024-01       1500     600        300       1200        71.42%

    Availability by month and turbine
    month    turbine  running_s  down_s  excused_s  unknown_s  availability
    2023-12  T01            600       0        300        900       100.00%
    2023-12  T02            600       0        600        600       100.00%
    2024-01  T01           1500       0        300          0       100.00%
    2024-01  T02              0     600          0       1200         0.00%

    Charges by month
    month    cause          excused  charged_s  share
    2023-12  grid_loss      yes            600  66.7%
    2023-12  overspeed      yes            300  33.3%
    2024-01  brake_applied  no             600  66.7%
    2024-01  overspeed      yes            300  33.3%

    """
  expect_report(log, "--monthly --excuse grid_loss --excuse overspeed --excuse grid_loss", expected)
}

test "a holder takes the charge even if it has the blame for no time" with scenarios {
  bits = """
    0 generating -
    1 grid_loss 1 converter_trip feathered
    2 converter_trip 3
    3 feathered 4
    5 overspeed 1
    """
  log = """
    2024-03-01T06:00:00Z,T01,0x1
    2024-03-01T06:10:00Z,T01,0xe
    2024-03-01T06:11:00Z,T01,0xc
    2024-03-01T06:13:00Z,T01,0x8
    2024-03-01T06:17:00Z,T01,0x20
    2024-03-01T06:17:00Z,T01,0x8
    2024-03-01T06:24:00Z,T01,0x1
    2024-03-01T06:30:00Z,T01,0x1
    """
  expected = """
    2024-03-01T06:10:00Z  T01  stopped by grid_loss
    2024-03-01T06:11:00Z  T01  handover from grid_loss to converter_trip
    2024-03-01T06:13:00Z  T01  handover from converter_trip to feathered
    2024-03-01T06:17:00Z  T01  handover from feathered to overspeed
    2024-03-01T06:17:00Z  T01  handover from overspeed to feathered
    2024-03-01T06:24:00Z  T01  restarted after 840 s, first cause grid_loss

    Period: 2024-03-01T06:00:00Z to 2024-03-01T06:30:00Z (1800 s)

    Time by turbine
    turbine  running_s  stopped_s  unknown_s  stoppages
    T01            960        840          0          1

    Downtime by cause
    cause           blamed_s  share  took_over  began  began_s
    feathered            660  78.6%          2      0        0
    converter_trip       120  14.3%          1      0        0
    grid_loss             60   7.1%          0      1      840
    overspeed              0   0.0%          1      0        0

    Chattering bits: none

    Availability by month
    month    running_s  down_s  excused_s  unknown_s  availability
    2024-03        960     420        420          0        69.56%

    Charges by month
    month    cause      excused  charged_s  share
    2024-03  grid_loss  no             420  50.0%
    2024-03  feathered  yes            420  50.0%

    """
  expect_report(log, "-s --monthly --excuse feathered", expected, bits)
}

test "a grid dip doesn't excuse the rest of a stop that began before it" with scenarios {
  log = """
    2024-03-01T00:00:00Z,T01,0x1
    2024-03-02T00:00:00Z,T01,0x14
    2024-03-02T06:00:00Z,T01,0x16
    2024-03-02T06:00:02Z,T01,0x14
    2024-03-23T00:00:00Z,T01,0x1
    2024-04-01T00:00:00Z,T01,0x1
    """
  expected = """
    Period: 2024-03-01T00:00:00Z to 2024-04-01T00:00:00Z (2678400 s)

    Time by turbine
    turbine  running_s  stopped_s  unknown_s  stoppages
    T01         864000    1814400          0          1

    Downtime by cause
    cause           blamed_s   share  took_over  began  began_s
    converter_trip   1814398  100.0%          1      1  1814400
    grid_loss              2    0.0%          1      0        0

    Chattering bits: none

    Availability by month
    month    running_s   down_s  excused_s  unknown_s  availability
    2024-03     864000  1814398          2          0        32.25%

    Charges by month
    month    cause           excused  charged_s   share
    2024-03  converter_trip  no         1814398  100.0%
    2024-03  grid_loss       yes              2    0.0%

    """
  expect_report(log, "--monthly --excuse grid_loss --max-gap 31d", expected)
}

test "after an interruption, the charge goes back to where it was, whoever had the blame meanwhile"
    with scenarios {
  log = """
    2024-03-01T06:00:00Z,T01,0x1
    2024-03-01T06:10:00Z,T01,0x18
    2024-03-01T06:15:00Z,T01,0x10
    2024-03-01T06:20:00Z,T01,0x12
    2024-03-01T06:20:00Z,T01,0x10
    2024-03-01T06:30:00Z,T01,0x16
    2024-03-01T06:31:00Z,T01,0x14
    2024-03-01T06:35:00Z,T01,0x10
    2024-03-01T06:45:00Z,T01,0x1
    """
  expected = """
    2024-03-01T06:10:00Z  T01  stopped by gearbox_hot
    2024-03-01T06:15:00Z  T01  handover from gearbox_hot to brake_applied
    2024-03-01T06:20:00Z  T01  handover from brake_applied to grid_loss
    2024-03-01T06:20:00Z  T01  handover from grid_loss to brake_applied
    2024-03-01T06:30:00Z  T01  handover from brake_applied to grid_loss
    2024-03-01T06:31:00Z  T01  handover from grid_loss to converter_trip
    2024-03-01T06:35:00Z  T01  handover from converter_trip to brake_applied
    2024-03-01T06:45:00Z  T01  restarted after 2100 s, first cause gearbox_hot

    Period: 2024-03-01T06:00:00Z to 2024-03-01T06:45:00Z (2700 s)

    Time by turbine
    turbine  running_s  stopped_s  unknown_s  stoppages
    T01            600       2100          0          1

    Downtime by cause
    cause           blamed_s  share  took_over  began  began_s
    brake_applied       1500  71.4%          3      0        0
    gearbox_hot          300  14.3%          0      1     2100
    converter_trip       240  11.4%          1      0        0
    grid_loss             60   2.9%          2      0        0

    Chattering bits: none

    Availability by month
    month    running_s  down_s  excused_s  unknown_s  availability
    2024-03        600    1800        300          0        25.00%

    Charges by month
    month    cause        excused  charged_s  share
    2024-03  gearbox_hot  no            1800  85.7%
    2024-03  grid_loss    yes            300  14.3%

    """
  expect_report(log, "-s --monthly --excuse grid_loss", expected)
}

test "the charge doesn't go back after a correction or a clear, and does for several faults in turn"
    with scenarios {
  log = """
    2024-03-01T06:00:00Z,T01,0x1
    2024-03-01T06:10:00Z,T01,0x10
    2024-03-01T06:11:00Z,T01,0x12
    2024-03-01T06:12:00Z,T01,0x10
    2024-03-01T06:20:00Z,T01,0x1
    2024-03-01T06:30:00Z,T01,0x10
    2024-03-01T06:35:00Z,T01,0x12
    2024-03-01T06:36:00Z,T01,0x2
    2024-03-01T06:37:00Z,T01,0x12
    2024-03-01T06:38:00Z,T01,0x10
    2024-03-01T06:45:00Z,T01,0x1
    2024-03-01T06:50:00Z,T01,0x10
    2024-03-01T06:52:00Z,T01,0x14
    2024-03-01T06:55:00Z,T01,0x16
    2024-03-01T06:56:00Z,T01,0x14
    2024-03-01T07:00:00Z,T01,0x10
    2024-03-01T07:05:00Z,T01,0x1
    """
  expected = """
    2024-03-01T06:10:00Z  T01  stopped by brake_applied
    2024-03-01T06:11:00Z  T01  first cause corrected from brake_applied to grid_loss
    2024-03-01T06:12:00Z  T01  handover from grid_loss to brake_applied
    2024-03-01T06:20:00Z  T01  restarted after 600 s, first cause grid_loss
    2024-03-01T06:30:00Z  T01  stopped by brake_applied
    2024-03-01T06:35:00Z  T01  handover from brake_applied to grid_loss
    2024-03-01T06:38:00Z  T01  handover from grid_loss to brake_applied
    2024-03-01T06:45:00Z  T01  restarted after 900 s, first cause brake_applied
    2024-03-01T06:50:00Z  T01  stopped by brake_applied
    2024-03-01T06:52:00Z  T01  handover from brake_applied to converter_trip
    2024-03-01T06:55:00Z  T01  handover from converter_trip to grid_loss
    2024-03-01T06:56:00Z  T01  handover from grid_loss to converter_trip
    2024-03-01T07:00:00Z  T01  handover from converter_trip to brake_applied
    2024-03-01T07:05:00Z  T01  restarted after 900 s, first cause brake_applied

    Period: 2024-03-01T06:00:00Z to 2024-03-01T07:05:00Z (3900 s)

    Time by turbine
    turbine  running_s  stopped_s  unknown_s  stoppages
    T01           1500       2400          0          3

    Downtime by cause
    cause           blamed_s  share  took_over  began  began_s
    brake_applied       1680  70.0%          3      2     1800
    converter_trip       420  17.5%          2      0        0
    grid_loss            300  12.5%          2      1      600

    Chattering bits: none

    Availability by month
    month    running_s  down_s  excused_s  unknown_s  availability
    2024-03       1500    1140       1260          0        56.81%

    Charges by month
    month    cause           excused  charged_s  share
    2024-03  grid_loss       yes           1260  52.5%
    2024-03  brake_applied   no             720  30.0%
    2024-03  converter_trip  no             420  17.5%

    """
  expect_report(log, "-s --monthly --excuse grid_loss", expected)
}
