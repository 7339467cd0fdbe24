// What's refused, with which message and exit code, and what's been printed by then.
import server/scenarios { CommandResult, run_command }
import /src/fractions
import /src/main { refused, with_farm }

// ---- The command line

test "a file that can't be read exits with 2" with scenarios {
  with_farm(() => {
    expect run_command(each("x january", "bits january x"))
      == CommandResult { exit_code: 2, stderr: "whostopped: \"x\": no such file or folder\n" }
  })
}

test "--chatter-rises is from 2 to 1000, and any other is refused before a log is read"
    with scenarios {
  with_farm(() => {
    for rises in [2, 1000] {
      expect run_command("bits january --chatter-rises {rises}").exit_code == 0
    }

    for rises in ["1001", "100000000", "99999999999999999999", "1", "0", "-3"] {
      result = run_command("bits -s - --chatter-rises={rises}", input: "0,A,0x2\nnot a record\n")
      expect result.exit_code == 2 and result.stdout == ""
      expect result.stderr.contains("--chatter-rises")
    }
  })
}

test "--settle has to be whole seconds, from 0s up" with scenarios {
  with_farm(() => {
    result = run_command("bits january --settle {each("500ms", "1.5s", "-1s", "60", "soon")}")
    expect result.exit_code == 2 and result.stdout == "" and result.stderr.contains("--settle")
  })
}

test "--excuse needs --monthly, and a declared fault, before any log is read" with scenarios {
  name = each("generating", "grid", "Grid_loss", "1", "st\u{f6}rung")
  with_farm(() => {
    expect run_command("bits missing --excuse grid_loss") == CommandResult {
      exit_code: 2,
      stderr: "whostopped: --excuse needs --monthly (see --help)\n",
    }

    result = run_command("bits missing --monthly --excuse grid_loss --excuse {name}")
    expect result.exit_code == 2 and result.stdout == ""
    expect result.stderr.contains(name) and result.stderr.ends_with("isn't a declared fault\n")
  })
}

test "--until has to be a time, before any file is read" with scenarios {
  when = each("2024-03-01T00:00:00", "2024-03-01", "2023-02-29T00:00:00Z", "-1", "9.5", "5m", "")
  with_farm(() => {
    result = run_command("{each("bits", "missing")} --until={when}", input: "not a record\n")
    expect result.exit_code == 2 and result.stdout == "" and result.stderr.contains("--until")
  })
}

// ---- BITS

test "bits that declare no fault are refused before any log is read" with scenarios {
  with_farm(() => {
    scenarios.write_file(
      "calm",
      each("", "# bit name priority\n", "# bit name priority\n0 generating -\n1 yawing -\n"),
    )
    expect run_command("calm {each("january", "missing", "-")} -s", input: "0,A,0x2\n")
      == refused("calm: declares no fault, so no turbine could ever be stopped")
  })
}

test "consequences that lead back through a chain are refused at its first line" with scenarios {
  bits = """
    0 generating -
    1 grid_loss 1 converter_trip
    2 converter_trip 3 brake_applied
    3 gearbox_hot 2 brake_applied
    4 brake_applied 9 grid_loss
    5 overspeed 1
    """
  with_farm(bits, () => {
    expect run_command("bits january")
      == refused("bits:2: grid_loss is its own consequence, directly or through other faults")
  })
}

test "bits that aren't UTF-8 are refused with their line" with scenarios {
  with_farm(() => {
    scenarios.write_file("latin1", concat(["0 grid 1\n1 st", [0xf6], "rung 2\n"]))
    expect run_command("latin1 january") == refused("latin1:2: the line isn't UTF-8")
  })
}

test "a line of over 1 MiB in the bits is refused, even a comment" with scenarios {
  with_farm(() => {
    line = each("1 brake 2", "#").pad_end(1 << 20)
    scenarios.write_file("wide", "\u{feff}0 grid 1\r\n{line}\n")
    expect run_command("wide january").exit_code == 0
    scenarios.write_file("wide", "0 grid 1\n{line} \n")
    expect run_command("wide january") == refused("wide:2: expected a line feed within 1 MiB")
  })
}

// ---- A log's lines

test "a line of over 1 MiB in a log is refused, even a comment" with scenarios {
  with_farm(() => {
    line = each("5,A,0", "#").pad_end(1 << 20)
    expect run_command("bits", input: "0,A,0\n{line}\n9,A,0\n").exit_code == 0
    expect run_command("bits", input: "0,A,0\n{line} \n9,A,0\n")
      == refused("-:2: expected a line feed within 1 MiB")
  })
}

test "a byte-order mark is dropped at the start of a log, and nowhere else" with scenarios {
  with_farm(() => {
    expect run_command("bits", input: "\u{feff}0,A,0\n").exit_code == 0
    expect run_command("bits", input: "0,A,0\n\u{feff}0,A,0\n").exit_code == 1
  })
}

const padded_name = "a turbine's name can't begin or end with a space, even one that can't be seen"

test "a no-break space after a name doesn't make a second turbine" with scenarios {
  log = """
    2024-03-01T06:00:00Z,T01,0x1
    2024-03-01T06:05:00Z,T01\u{a0},0x8
    2024-03-01T06:15:00Z,T01,0x1
    """
  with_farm(() => {
    expect run_command("bits", input: log) == refused("-:2: {padded_name}")
  })
}

test "records that are out of order within a second are refused" with scenarios {
  log = """
    2024-03-01T06:00:00Z,T01,0x1
    2024-03-01T06:10:00.9Z,T01,0x1
    2024-03-01T06:10:00.1Z,T01,0x8
    2024-03-01T06:20:00Z,T01,0x1
    """
  with_farm(() => {
    expect run_command("bits", input: log)
      == refused("-:3: this turbine already has a later record, at 2024-03-01T06:10:00Z")
  })
}

test "a fraction can't go back from a repeated word's in the log before" with scenarios {
  first = """
    2024-03-01T06:00:00.1Z,T01,1
    2024-03-01T06:10:00.2Z,T01,1
    2024-03-01T06:10:00.8Z,T01,1
    2024-03-01T06:10:00.3Z,T02,1
    """
  second = """
    2024-03-01T06:10:00.4Z,T02,1
    2024-03-01T06:10:00.5Z,T01,0x20
    """
  with_farm(() => {
    scenarios.write_file("first", first)
    scenarios.write_file("second", second)
    expect run_command("bits first second")
      == refused("second:2: this turbine already has a later record, at 2024-03-01T06:10:00Z")
  })
}

test "the first record out of order is refused, in either log, and fractions count for no time" (
  seed: u64,
  cut: u16,
) with scenarios {
  polls = fractions.random_polls(seed)
  lines = polls.lines()
  first_size = Int(cut) % (lines.size + 1)
  with_farm(() => {
    scenarios.write_file("first", lines[..first_size].join(""))
    result = run_command("bits -s first -", input: lines[first_size..].join(""))
    if polls.first_line_out_of_order() is some(line) {
      place = if line <= first_size { "first:{line}" } else { "-:{line - first_size}" }
      expect result.exit_code == 1 and not result.stdout.contains("Period")
      expect result.stderr.starts_with("whostopped: {place}: this turbine already has a later")
    } else {
      expect result.exit_code == 0
      expect result == run_command("bits -s", input: polls.lines_without_fractions().join(""))
    }
  })
}

test "the steps before a bad line stay printed" with scenarios {
  with_farm(() => {
    expect run_command("bits --stoppages", input: "0,A,0x2\n1,A\n2,A,0\n") == CommandResult {
      ..refused("-:2: expected three fields: time,turbine,word"),
      stdout: "1970-01-01T00:00:00Z  A  found stopped by grid_loss\n",
    }
  })
}

test "a word of over 64 bits is refused, and no later step is listed" with scenarios {
  log = """
    2024-03-01T06:00:00Z,T01,1
    2024-03-01T06:05:00Z,T01,0x20
    2024-03-01T06:10:00Z,T01,1
    2024-03-01T06:15:00Z,T01,0x10000000000000000
    2024-03-01T06:20:00Z,T01,0x8
    """
  steps = """
    2024-03-01T06:05:00Z  T01  stopped by overspeed
    2024-03-01T06:10:00Z  T01  restarted after 300 s, first cause overspeed

    """
  with_farm(() => {
    scenarios.write_file("log", log)
    expect run_command("bits log -s") == CommandResult {
      ..refused("log:4: expected a word of up to 64 bits, such as 0x1f, 0b11111 or 31"),
      stdout: steps,
    }
  })
}

// ---- Either kind of file

test "bad input is refused with its line, and gives no report" with scenarios {
  with_farm(() => {
    scenarios.write_file("circle", "0 grid 1 grid\n")
    expect run_command("circle january")
      == refused("circle:1: grid is its own consequence, directly or through other faults")
    expect run_command("bits february january")
      == refused("january:2: this turbine already has a later record, at 1970-01-01T00:00:30Z")
    expect run_command("bits", input: "0,A,0\n\n1,A")
      == refused("-:3: expected three fields: time,turbine,word")
    expect run_command("bits", input: "0,,0")
      == refused("-:1: a turbine's name has to be printable UTF-8, and not empty")
    expect run_command("bits", input: "time,turbine,word\n") == refused("there are no records")
  })
}

test "a comment doesn't hide the lines after a carriage return" with scenarios {
  with_farm(() => {
    reason = "expected a line feed after the carriage return"
    scenarios.write_file("mac", "# bit name priority\r0 grid 1 brake\r1 brake 2\r")
    expect run_command("mac january") == refused("mac:1: {reason}")
    expect run_command("bits january -", input: "# February\r15,A,0x10\r30,A,0\r")
      == refused("-:1: {reason}")
  })
}

test "a damaged input gives a report, or is refused with a line" (at: u16, byte: u8)
    with scenarios {
  name = each("bits", "january")
  with_farm(() => {
    var damaged = scenarios.read_file_bytes(name) else panic("it's one of the farm's files")
    damaged[Int(at) % damaged.size] = byte
    scenarios.write_file(name, damaged)
    result = run_command("bits january")
    if result.exit_code == 0 {
      expect result.stdout.starts_with("Period: ") and result.stderr == ""
    } else {
      expect result.exit_code == 1 and result.stdout == ""
      line = result.stderr.strip_prefix("whostopped: {name}:")?.cut(':').0.to_int()
      expect line is some(number) and 1 <= number <= damaged.lines().size
    }
  })
}

// ---- The period

test "a record that's later than --until gives no report, even if it isn't the last line"
    with scenarios {
  log = """
    2024-02-29T23:50:00Z,T01,0x1
    2024-02-29T23:50:00Z,T02,0x1
    2024-03-01T00:00:01Z,T01,0x1
    2024-02-29T23:59:00Z,T02,0x1
    """
  with_farm(() => {
    expect run_command("bits --until {each("2024-03-01T00:00:00Z", "0")}", input: log)
      == refused("the latest record, at 2024-03-01T00:00:01Z, is later than --until")
  })
}

test "a period can have 1,200 months, and no more" with scenarios {
  // The period may be one turbine's, or longer than any turbine's records.
  last = each("A", "B")
  with_farm(() => {
    full = "1924-03-31T23:59:59Z,A,0\n2024-03-01T00:00:00Z,{last},0\n"
    expect run_command("bits --monthly", input: full).stdout.contains("\n2024-02 ")
    over = "1924-03-31T23:59:59Z,A,0\n2024-03-01T00:00:01Z,{last},0\n"
    period = "1924-03-31T23:59:59Z to 2024-03-01T00:00:01Z"
    expect run_command("bits --monthly", input: over)
      == refused("too many months: {period} has 1201, and --monthly allows 1200")
    expect run_command("bits", input: over).exit_code == 0
  })
}

test "the limit of 1,200 months is for the period up to --until" with scenarios {
  // The last word may hold all that time, or have a gap after it.
  options = "--monthly --max-gap {each("15m", "1000000h")}"
  log = "1924-03-31T23:59:59Z,A,0x2\n"
  with_farm(() => {
    expect run_command("bits {options} --until 2024-03-01T00:00:00Z", input: log).stdout
      .contains("\n2024-02 ")
    period = "1924-03-31T23:59:59Z to 2024-03-01T00:00:01Z"
    expect run_command("bits {options} --until 2024-03-01T00:00:01Z", input: log)
      == refused("too many months: {period} has 1201, and --monthly allows 1200")
  })
}

test "too many months are told after the steps, and a bad line is told instead" with scenarios {
  log = "0000-01-01T00:00:00Z,A,0x2\n9999-12-31T23:59:59Z,A,0x2\n"
  with_farm(() => {
    result = run_command("bits -s --monthly", input: log)
    expect result.exit_code == 1 and result.stderr.contains("too many months")
    expect result.stdout == run_command("bits -s", input: log).stdout.cut_text("\nPeriod").0
    expect run_command("bits --monthly", input: "{log}1,A")
      == refused("-:3: expected three fields: time,turbine,word")
  })
}

test "a late record is told after the steps, unless a line is bad, and before too many months"
    with scenarios {
  log = "0000-01-01T00:00:00Z,A,0\n10,A,0x2\n"
  with_farm(() => {
    expect run_command("bits -s --monthly --until 9", input: log) == CommandResult {
      ..refused("the latest record, at 1970-01-01T00:00:10Z, is later than --until"),
      stdout: "1970-01-01T00:00:10Z  A  found stopped by grid_loss\n",
    }

    expect run_command("bits --until 9", input: "{log}11,A")
      == refused("-:3: expected three fields: time,turbine,word")
    expect run_command("bits --until 9", input: "") == refused("there are no records")
  })
}
