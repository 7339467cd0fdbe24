// Writes the lines that --stoppages prints.
import ./ledger { Stoppage }
import ./legend { Legend }
import ./seconds { Second }
import ./turbine { Event, Step }

const day_seconds = 86_400
const two_digits: List<Text> = List.filled_by(60, number => number.zero_pad(2))

pub type Listing {
  legend: Frozen<Legend>,
  is_wanted: Bool,
  // The lines that haven't been printed yet.
  pub readonly text: Text = "",
  pub readonly has_listed: Bool = false,
  // The day of the last line, counted from 1970, and its date.
  day: Int = 0,
  date: Text = "1970-01-01",
}

pub fn Listing.new(take legend: Frozen<Legend>, is_wanted: Bool) -> Listing {
  Listing { legend, is_wanted }
}

pub fn Listing.add(edit self, turbine_name: Str, event: Event) {
  if not @is_wanted { return }
  @add_time(event.time)
  @text.add("  {turbine_name}  ")
  add_step(edit @text, @legend, event.step, event.time)
  @text.push('\n')
  @has_listed = true
}

pub fn Listing.clear(edit self) { @text.clear() }

fn Listing.add_time(edit self, time: Second) {
  day = time.floor_div(day_seconds)
  if day != @day { (@day, @date) = (day, seconds.format(time).cut('T').0) }
  second = time.floor_mod(day_seconds)
  (hours, minutes) = (two_digits[second / 3600], two_digits[second / 60 % 60])
  @text.add("{@date}T{hours}:{minutes}:{two_digits[second % 60]}Z")
}

fn add_step(edit text: Text, legend: Legend, step: Step, time: Second) {
  match step {
    :stopped(cause) => text.add("stopped by {legend.name(cause)}")
    :found_stopped(cause) => text.add("found stopped by {legend.name(cause)}")
    :corrected(from, to) =>
      text.add("first cause corrected from {legend.name(from)} to {legend.name(to)}")
    :handover(from, to) => text.add("handover from {legend.name(from)} to {legend.name(to)}")
    :restarted(stoppage) => add_ending(edit text, legend, "restarted", stoppage, time)
    :lost(stoppage) =>
      add_ending(edit text, legend, "still stopped when the records broke off", stoppage, time)
    :unfinished(stoppage) =>
      add_ending(edit text, legend, "still stopped when the period ended", stoppage, time)
  }
}

fn add_ending(edit text: Text, legend: Legend, how: Str, stoppage: Stoppage, end: Second) {
  text.add("{how} after {end - stoppage.since} s, first cause {legend.name(stoppage.first_cause)}")
}
