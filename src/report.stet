// Writes the findings for a person to read.
import unicode
import ./availability { Split }
import ./fleet { Findings, Member }
import ./legend { Legend }
import ./months { Month }
import ./seconds
import ./words { Bit, bit_count, has }

// One fault's part in the downtime of some turbines.
data Downtime { fault: Bit, blamed: Int, took_over: Int, began: Int, began_seconds: Int }

// One fault's part in a month's stopped seconds.
data Charge { fault: Bit, charged: Int }

pub fn summary(findings: Findings) -> Text {
  period = "{seconds.format(findings.start)} to {seconds.format(findings.end)}"
  var sections: List<Text> = [
    "Period: {period} ({findings.end - findings.start} s)\n",
    time_by_turbine(findings),
    downtime_by_cause(findings),
    chattering_bits(findings),
  ]
  if findings.undeclared != 0 { sections.push(undeclared_bits(findings.undeclared)) }
  sections.join("\n")
}

fn time_by_turbine(findings: Findings) -> Text {
  rows = findings.members.map(member => {
    ledger = member.turbine.ledger
    numbers = [ledger.running, ledger.stopped, ledger.unknown, member.turbine.began.sum()]
    [member.name] + numbers.map(number => "{number}")
  })

  section(
    "Time by turbine",
    ["turbine"],
    ["running_s", "stopped_s", "unknown_s", "stoppages"],
    rows,
  )
}

fn downtime_by_cause(findings: Findings) -> Text {
  columns: List<Text> = ["blamed_s", "share", "took_over", "began", "began_s"]
  totals = cause_rows(findings.legend, findings.members)
  overall = section("Downtime by cause", ["cause"], columns, totals)
  if findings.members.size == 1 or totals.is_empty() { return overall }

  rows = findings.members.chunks(1).list().flat_map(one => {
    cause_rows(findings.legend, one).map(row => [one[0].name] + row)
  })

  overall + "\n" + section("Downtime by turbine and cause", ["turbine", "cause"], columns, rows)
}

// Returns a row for each fault that has anything to show in these turbines, the worst first.
fn cause_rows(legend: Legend, members: [Member]) -> List<List<Text>> {
  stopped = members.sum(each => each.turbine.ledger.stopped)
  downtimes = List.filled_by(bit_count, fault => Downtime {
    fault,
    blamed: members.sum(each => each.turbine.ledger.by_holder[fault]),
    took_over: members.sum(each => each.turbine.took_over[fault]),
    began: members.sum(each => each.turbine.began[fault]),
    began_seconds: members.sum(each => each.turbine.ledger.by_first_cause[fault]),
  })

  downtimes
    .filter(row => row.blamed > 0 or row.began > 0 or row.took_over > 0)
    .sorted_by(row => -row.blamed)
    .map(row => [
      "{legend.name(row.fault)}",
      "{row.blamed}",
      percent(row.blamed, stopped),
      "{row.took_over}",
      "{row.began}",
      "{row.began_seconds}",
    ])
}

fn percent(part: Int, whole: Int) -> Text {
  tenths = part.mul_div(1000, whole, :half_even) else return "-"
  "{tenths / 10}.{tenths % 10}%"
}

fn chattering_bits(findings: Findings) -> Text {
  var rows = List<List<Text>>()
  for member in findings.members {
    for bit, tally in member.turbine.chatter.bits {
      flurry = member.turbine.chatter.flurry(bit) else continue
      first_burst = flurry.first_burst else continue
      rows.push([
        member.name,
        "{findings.legend.name(bit)}",
        seconds.format(first_burst),
        "{flurry.bursts}",
        "{tally.rises}",
        "{tally.falls}",
      ])
    }
  }

  section("Chattering bits", ["turbine", "bit", "first_burst"], ["bursts", "rises", "falls"], rows)
}

fn undeclared_bits(undeclared: u64) -> Text {
  var numbers = List<Text>()
  words.each_bit(undeclared, bit => numbers.push("{bit}"))
  "Bits that were on but aren't declared, and weren't taken as faults: {numbers.join(", ")}\n"
}

// Returns the tables that --monthly adds. `excuses` has a bit for each fault that's excused.
pub fn by_month(findings: Findings, excuses: u64) -> Text {
  require months.count(findings.start, findings.end) <= months.max_count

  statements = findings.members.map(each => availability.by_month(each.turbine, excuses))
  var farm = List<List<Text>>(), turbines = List<List<Text>>(), charges = List<List<Text>>()
  for number in 0..months.count(findings.start, findings.end) {
    month = months.of(findings.start) + number
    label = months.format(month)
    splits = statements.map(statement => statement[number])
    farm.push([label] + split_cells(availability.total(splits)))
    for at, member in findings.members {
      turbines.push([label, member.name] + split_cells(splits[at]))
    }

    charges.append(charge_rows(findings, month, excuses))
  }

  columns: List<Text> = ["running_s", "down_s", "excused_s", "unknown_s", "availability"]
  var sections: List<Text> = [section("Availability by month", ["month"], columns, farm)]
  if findings.members.size > 1 and not farm.is_empty() {
    sections.push(
      section("Availability by month and turbine", ["month", "turbine"], columns, turbines)
    )
  }

  sections.push(
    section("Charges by month", ["month", "cause", "excused"], ["charged_s", "share"], charges)
  )
  sections.join("\n")
}

fn split_cells(split: Split) -> List<Text> {
  figure = split.availability().map(n => "{n / 100}.{(n % 100).zero_pad(2)}%") else "-"
  [split.running, split.down, split.excused, split.unknown].map(number => "{number}") + [figure]
}

// Returns a row for each fault that was charged a second in this month, the worst first.
fn charge_rows(findings: Findings, month: Month, excuses: u64) -> List<List<Text>> {
  stopped = findings.members.sum(each => each.turbine.kept_diary().stopped(month))
  charges = List.filled_by(bit_count, fault => Charge {
    fault,
    charged: findings.members.sum(each => each.turbine.kept_diary().charged(month, fault)),
  })

  charges.filter(row => row.charged > 0).sorted_by(row => -row.charged).map(row => [
    months.format(month),
    "{findings.legend.name(row.fault)}",
    if has(excuses, row.fault) { "yes" } else { "no" },
    "{row.charged}",
    percent(row.charged, stopped),
  ])
}

// The columns of labels come first and are aligned left, and those of figures are aligned right.
fn section(title: Str, labels: [Text], figures: [Text], rows: [List<Text>]) -> Text {
  if rows.is_empty() { return "{title}: none\n" }
  alignments = labels.map(_ => unicode.Align.left) + figures.map(_ => unicode.Align.right)
  "{title}\n{unicode.format_table([labels + figures] + rows, alignments)}"
}

test "shares are rounded to a tenth" {
  expect [percent(1, 3), percent(2, 3), percent(3, 3), percent(0, 3)]
    == ["33.3%", "66.7%", "100.0%", "0.0%"]
  expect percent(0, 0) == "-"
}
