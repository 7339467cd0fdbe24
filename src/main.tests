// Runs the real main on a simulated machine. The tests that do so are in command/, by subject.
import server/scenarios { CommandResult, run_command }

const farm_bits = """
  0 generating -
  1 grid_loss 1 converter_trip
  2 converter_trip 3 brake_applied
  3 gearbox_hot 2 brake_applied
  4 brake_applied 9
  5 overspeed 1
  """

// Runs the scene on a machine that has the file `bits`, and two short logs with one stoppage.
pub fn with_farm(bits: Str = farm_bits, scene: fn()) {
  files: [(Str, [u8])] = [
    ("bits", bits.bytes),
    ("january", "time,turbine,word\n0,A,0\n10,A,0x12\n".bytes),
    ("february", "time,turbine,word\r\n15,A,0x10\r\n30,A,0".bytes),
  ]
  scenarios.run(main, autostart: false, files: files, scene)
}

// Expects just this output for a log in a file.
pub fn expect_report(log: Str, options: Str, expected: Str, bits: Str = farm_bits) {
  with_farm(bits, () => {
    scenarios.write_file("log", log)
    expect run_command("bits log {options}") == CommandResult { stdout: expected }
  })
}

pub fn refused(message: Str) -> CommandResult {
  CommandResult { exit_code: 1, stderr: "whostopped: {message}\n" }
}
