// Compares whole reports with those of the slow model, on generated farms and logs.
import random
import server/scenarios { run_command }
import /src/main { with_farm }
import /src/model

test "the whole report matches the model's" (seed: u64) with scenarios {
  world = model.random_world(seed)
  with_farm(world.bits_file(), () => {
    printed = run_command("bits {world.options()}", input: world.log()).stdout
    expect printed.words().list().join(" ") == world.report().words().list().join(" ")
  })
}

test "--monthly adds the model's tables, and changes nothing before them" (seed: u64)
    with scenarios {
  world = model.random_world(seed)
  with_farm(world.bits_file(), () => {
    command = "bits --stoppages {world.options()}"
    without = run_command(command, input: world.log()).stdout
    printed = run_command("{command} {world.monthly_options()}", input: world.log()).stdout
    expect printed.strip_prefix(without)?.words().list() == world.monthly_report().words().list()
  })
}

test "with --until, the report and its months match the model's" (seed: u64) with scenarios {
  // The model's longest step that isn't a gap is 4 s.
  world = model.random_world(seed).ending_after(each(0, 2, 4, 5, 60))
  with_farm(world.bits_file(), () => {
    result = run_command("bits {world.options()} {world.monthly_options()}", input: world.log())
    expect result.stdout.words().list()
      == "{world.report()} {world.monthly_report()}".words().list()
  })
}

// Adds comments, and gives each line any ending. Also returns whether a lone CR joins two lines.
fn with_any_endings(text: Str, edit rng: random.Rng) -> (Text, Bool) {
  var lines = List<Str>()
  for line in text.lines() {
    if rng.below(2) == 0 { lines.push("# a note") }
    lines.push(line)
  }

  lone = rng.below(2 * lines.size)
  var changed = ""
  for at, line in lines {
    changed.add(line + if at == lone { "\r" } else { ["\n", "\r\n"][rng.below(2)] })
  }

  (changed, lone < lines.size - 1)
}

test "no line is lost, whatever ends it" (seed: u64) with scenarios {
  world = model.random_world(seed)
  var rng = random.new(Int.wrap(seed))
  (bits, are_bits_joined) = with_any_endings(world.bits_file(), edit rng)
  (log, is_log_joined) = with_any_endings(world.log(), edit rng)
  with_farm(bits, () => {
    result = run_command("bits {world.options()}", input: log)
    if are_bits_joined or is_log_joined {
      expect result.exit_code == 1 and result.stdout == ""
    } else {
      expect result.stdout.words().list() == world.report().words().list()
    }
  })
}
