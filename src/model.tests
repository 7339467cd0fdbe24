// A slow, plain version of the program, which keeps every record and walks the period one second at
// a time. It calls none of the program's code, and holds a word as a list of the bits that are on.
import random

const max_gap = 4
const window = 15
const faults = [0, 1, 31, 32, 63]
const status = 5
const turbines = ["A", "B", "C"]

data Reading { time: Int, turbine: Text, on: List<Int> }

// Each link is a cause and its consequence.
pub type World {
  links: List<(Int, Int)>,
  priorities: Map<Int, Int>,
  readings: List<Reading>,
  settle: Int,
  excuses: List<Int>,
  until: Int? = none,
}

// A reading, with what was made of it.
data Verdict {
  reading: Reading,
  since: Int,
  first_cause: Int?,
  holder: Int?,
  took_over: Bool,
  charged: Int?,
}

pub fn random_world(seed: u64) -> World {
  var rng = random.new(Int.wrap(seed)), order = copy faults[..]
  rng.shuffle(edit order)
  var links = List<(Int, Int)>(), priorities = Map<Int, Int>()
  for at, cause in order {
    priorities[cause] = rng.below(3)
    for effect in order[at + 1..] {
      if rng.below(3) == 0 { links.push((cause, effect)) }
    }
  }

  // Time 0 is the start of 1970, so many periods have two months.
  var readings = List<Reading>(), time = rng.below(60) - 50
  turbine_count = 1 + rng.below(3)
  for _ in 0..1 + rng.below(120) {
    turbine = turbines[rng.below(turbine_count)]
    before = readings.last_where(reading => reading.turbine == turbine)?.on else []
    var on = (copy faults[..] + [status]).filter(bit => before.has(bit) != (rng.below(4) == 0))
    if rng.below(6) == 0 { on.clear() }
    time += if rng.below(15) == 0 { 4 + rng.below(3) } else { rng.below(2) }
    readings.push(Reading { time, turbine, on })
  }

  settle = [0, 1, 2, 5, 60][rng.below(5)]
  World { links, priorities, readings, settle, excuses: faults.filter(_ => rng.below(3) == 0) }
}

// Returns the same world, with a period that ends this long after its latest reading.
pub fn World.ending_after(self, delay: Int) -> World {
  World { ..self, until: @period().1 + delay }
}

pub fn World.options(self) -> Text {
  "--max-gap {max_gap}s --settle {@settle}s --chatter-rises 3 --chatter-window {window}s"
    + (@until.map(end => " --until {clock(end)}") else "")
}

pub fn World.monthly_options(self) -> Text {
  "--monthly" + @excuses.map(bit => " --excuse b{bit}").join("")
}

pub fn World.bits_file(self) -> Text {
  var text = "{status} b{status} -\n"
  for bit in faults {
    effects = @links.filter(link => link.0 == bit).map(link => "b{link.1}")
    text.add("{bit} b{bit} {@priorities[bit]} {effects.join(" ")}\n")
  }

  text
}

pub fn World.log(self) -> Text {
  @readings
    .map(reading => {
      word = reading.on.sum(bit => u64(2).pow(bit))
      "{clock(reading.time)},{reading.turbine},0x{word.hex(1)}\n"
    })
    .join("")
}

fn clock(time: Int) -> Text {
  hour = if time < 0 { "1969-12-31T23" } else { "1970-01-01T00" }
  "{hour}:{(time.floor_mod(3600) / 60).zero_pad(2)}:{time.floor_mod(60).zero_pad(2)}Z"
}

fn World.leads_to(self, cause: Int, effect: Int) -> Bool {
  @links.any(link => link.0 == cause and (link.1 == effect or @leads_to(link.1, effect)))
}

fn follows_on(readings: [Reading], at: Int) -> Bool {
  0 < at < readings.size and readings[at].time - readings[at - 1].time <= max_gap
}

fn came_on(readings: [Reading], at: Int, bit: Int) -> Int {
  was_on = follows_on(readings, at) and readings[at - 1].on.has(bit)
  if was_on { came_on(readings, at - 1, bit) } else { readings[at].time }
}

fn World.judge(self, readings: [Reading]) -> List<Verdict> {
  var verdicts = List<Verdict>()
  for at, reading in readings {
    var now = Verdict {
      reading,
      since: reading.time,
      first_cause: none,
      holder: none,
      took_over: false,
      charged: none,
    }

    var roots = faults.filter(
      bit => reading.on.has(bit) and not reading.on.any(other => @leads_to(other, bit))
    )
    previous = if follows_on(readings, at) { verdicts[at - 1].holder } else { none }
    if previous is some(held) and reading.on.has(held) {
      roots.retain(bit => bit == held or @leads_to(bit, held))
    }

    if roots.min_by(bit => (came_on(readings, at, bit), @priorities[bit], bit)) is some(holder) {
      now.holder = holder
      now.first_cause = holder
      now.charged = holder
      if previous is some(held) {
        before = verdicts[at - 1]
        now.since = before.since
        if not (reading.time <= before.since + @settle
            and before.first_cause == held
            and @leads_to(holder, held)) {
          now.first_cause = before.first_cause
          now.took_over = holder != held
          if before.charged is some(charged) and @leads_to(charged, holder) {
            now.charged = charged
          }

          if @before_interruption(readings, verdicts, holder) is some(earlier) {
            now.charged = earlier.charged
          }
        } else {
          for earlier in reverse 0..at {
            if verdicts[earlier].holder is none or not follows_on(readings, earlier + 1) { break }
            if verdicts[earlier].charged == held { verdicts[earlier].charged = holder }
          }
        }
      }
    }

    verdicts.push(now)
  }

  // With hindsight, all of a stoppage has the first cause that it ended with.
  for at in reverse 0..readings.size {
    if verdicts[at].holder is not none and is_stopped_after(readings, verdicts, at) {
      verdicts[at].first_cause = verdicts[at + 1].first_cause
    }
  }

  verdicts
}

// Looks back from the next reading for the last verdict that blamed this fault. Returns it if the
// fault then lost the blame to one of its causes, after the settling time, and hasn't cleared
// since.
fn World.before_interruption(self, readings: [Reading], verdicts: [Verdict], bit: Int) -> Verdict? {
  last = try verdicts.find_last_where(verdict => verdict.holder == bit)
  loss = try verdicts.get(last + 1)
  for at in last + 1..=verdicts.size {
    if not (follows_on(readings, at) and readings[at].on.has(bit)) { return none }
  }

  is_late = loss.reading.time > loss.since + @settle
  if is_late and @leads_to(try loss.holder, bit) { verdicts[last] } else { none }
}

fn is_stopped_after(readings: [Reading], verdicts: [Verdict], at: Int) -> Bool {
  follows_on(readings, at + 1) and verdicts[at + 1].holder is not none
}

// What one turbine adds to the report. `known` has a verdict for each second that isn't unknown,
// and `endings` has the last verdict of each stoppage.
data Story { name: Text, verdicts: List<Verdict>, known: List<Verdict>, endings: List<Verdict> }

fn World.story(self, name: Str, start: Int, end: Int) -> Story {
  readings = @readings.filter(reading => reading.turbine == name)
  var story = Story { name, verdicts: @judge(readings), known: [], endings: [] }
  for second in start..end {
    at = readings.find_last_where(reading => reading.time <= second) else continue
    is_held =
      at == readings.size - 1 and @until is some(when) and when <= readings[at].time + max_gap
    if follows_on(readings, at + 1) or is_held { story.known.push(story.verdicts[at]) }
  }

  for at in 0..readings.size {
    if story.verdicts[at].holder is not none
        and not is_stopped_after(readings, story.verdicts, at) {
      story.endings.push(story.verdicts[at])
    }
  }

  story
}

fn cause_rows(label: Str, stories: [Story]) -> Text {
  stopped = stories.flat_map(story => story.known.filter(verdict => verdict.holder is not none))
  var text = ""
  for bit in faults.sorted_by(bit => -stopped.count(verdict => verdict.holder == bit)) {
    blamed = stopped.count(verdict => verdict.holder == bit)
    took_over = stories.sum(
      story => story.verdicts.count(verdict => verdict.took_over and verdict.holder == bit)
    )
    began = stories.sum(story => story.endings.count(verdict => verdict.first_cause == bit))
    began_seconds = stopped.count(verdict => verdict.first_cause == bit)
    if blamed + took_over + began + began_seconds == 0 { continue }
    tenths = blamed.mul_div(1000, stopped.size, :half_even)
    share = tenths.map(n => "{n / 10}.{n % 10}%") else "-"
    text.add("{label} b{bit} {blamed} {share} {took_over} {began} {began_seconds}\n")
  }

  text
}

fn chatter_rows(story: Story) -> Text {
  readings = story.verdicts.map(verdict => verdict.reading)
  var text = ""
  for bit in (copy faults[..] + [status]).sorted() {
    var rises = List<Int>(), falls = 0
    for at, reading in readings {
      if not follows_on(readings, at) or reading.on.has(bit) == readings[at - 1].on.has(bit) {
        continue
      }

      if reading.on.has(bit) { rises.push(reading.time) } else { falls += 1 }
    }

    var bursts = List<Int>(), at = 0
    while at + 2 < rises.size {
      is_burst = rises[at + 2] - rises[at] <= window
      if is_burst { bursts.push(rises[at]) }
      at += if is_burst { 3 } else { 1 }
    }

    if bursts.is_empty() { continue }
    text.add("{story.name} b{bit} {clock(bursts[0])} {bursts.size} {rises.size} {falls}\n")
  }

  text
}

fn World.period(self) -> (Int, Int) {
  (@readings[0].time, @until else @readings[@readings.size - 1].time)
}

fn World.stories(self, start: Int, end: Int) -> List<Story> {
  names = turbines.filter(name => @readings.any(reading => reading.turbine == name))
  names.map(name => @story(name, start, end))
}

// The columns aren't aligned.
pub fn World.report(self) -> Text {
  (start, end) = @period()
  stories = @stories(start, end)
  var text = "Period: {clock(start)} to {clock(end)} ({end - start} s)\n"
  text.add("Time by turbine turbine running_s stopped_s unknown_s stoppages\n")
  for story in stories {
    running = story.known.count(verdict => verdict.holder is none)
    unknown = end - start - story.known.size
    text.add("{story.name} {running} {story.known.size - running} {unknown} {story.endings.size}\n")
  }

  columns = "cause blamed_s share took_over began began_s\n"
  overall = cause_rows("", stories)
  text.add(
    if overall == "" { "Downtime by cause: none\n" } else { "Downtime by cause {columns}{overall}" }
  )
  if overall != "" and stories.size > 1 {
    text.add("Downtime by turbine and cause turbine {columns}")
    for story in stories { text.add(cause_rows(story.name, [story])) }
  }

  chatter = stories.map(story => chatter_rows(story)).join("")
  if chatter == "" { return "{text}Chattering bits: none" }
  "{text}Chattering bits turbine bit first_burst bursts rises falls\n{chatter}"
}

fn World.availability_row(self, label: Str, stories: [Story], length: Int) -> Text {
  known = stories.flat_map(story => story.known)
  running = known.count(verdict => verdict.holder is none)
  excused = known.count(verdict => verdict.charged is some(bit) and @excuses.has(bit))
  down = known.count(verdict => verdict.charged is some(bit) and not @excuses.has(bit))
  row = "{label} {running} {down} {excused} {length * stories.size - known.size}"
  if running + down == 0 { return "{row} -\n" }
  hundredths = 10_000 * running / (running + down)
  "{row} {hundredths / 100}.{hundredths / 10 % 10}{hundredths % 10}%\n"
}

fn World.charge_rows(self, month: Str, stories: [Story]) -> Text {
  stopped = stories.flat_map(story => story.known.filter(verdict => verdict.holder is not none))
  var text = ""
  for bit in faults.sorted_by(bit => -stopped.count(verdict => verdict.charged == bit)) {
    charged = stopped.count(verdict => verdict.charged == bit)
    if charged == 0 { continue }
    tenths = charged.mul_div(1000, stopped.size, :half_even) else panic("a second was stopped")
    excused = if @excuses.has(bit) { "yes" } else { "no" }
    text.add("{month} b{bit} {excused} {charged} {tenths / 10}.{tenths % 10}%\n")
  }

  text
}

// Returns what --monthly adds to the report.
pub fn World.monthly_report(self) -> Text {
  (start, end) = @period()
  var farm = "", by_turbine = "", charges = ""
  for (month, from, until) in [("1969-12", start, min(end, 0)), ("1970-01", max(start, 0), end)] {
    if from >= until { continue }
    stories = @stories(from, until)
    farm.add(@availability_row(month, stories, until - from))
    charges.add(@charge_rows(month, stories))
    if stories.size == 1 { continue }
    for story in stories {
      by_turbine.add(@availability_row("{month} {story.name}", [story], until - from))
    }
  }

  columns = "running_s down_s excused_s unknown_s availability\n"
  var text = "Availability by month"
    + if farm == "" { ": none\n" } else { " month {columns}{farm}" }
  if by_turbine != "" {
    text.add("Availability by month and turbine month turbine {columns}{by_turbine}")
  }

  if charges == "" { return "{text}Charges by month: none" }
  "{text}Charges by month month cause excused charged_s share\n{charges}"
}
