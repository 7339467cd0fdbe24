import ./bits_file

// The plain version formats each line by itself.
fn plain_line(legend: Legend, turbine_name: Str, event: Event) -> Text {
  what = match event.step {
    :stopped(cause) => "stopped by {legend.name(cause)}"
    :found_stopped(cause) => "found stopped by {legend.name(cause)}"
    :corrected(from, to) => "first cause corrected from {legend.name(from)} to {legend.name(to)}"
    :handover(from, to) => "handover from {legend.name(from)} to {legend.name(to)}"
    :restarted(stoppage) => "restarted {plain_outcome(legend, stoppage, event.time)}"
    :lost(stoppage) =>
      "still stopped when the records broke off {plain_outcome(legend, stoppage, event.time)}"
    :unfinished(stoppage) =>
      "still stopped when the period ended {plain_outcome(legend, stoppage, event.time)}"
  }

  "{seconds.format(event.time)}  {turbine_name}  {what}\n"
}

fn plain_outcome(legend: Legend, stoppage: Stoppage, end: Second) -> Text {
  "after {end - stoppage.since} s, first cause {legend.name(stoppage.first_cause)}"
}

test "any events are listed as in the plain version" (start: Second, steps: List<(i32, Step)>) {
  legend = Frozen.of(bits_file.parse("0 grid 1\n63 \u{e9}is 2"))
  var listing = Listing(legend, is_wanted: true), expected = ""
  for (offset, step) in steps {
    event = Event { time: Second.of(start + offset % 200_000) else continue, step }
    listing.add("T 1", event)
    expected.add(plain_line(legend, "T 1", event))
  }

  expect listing.text == expected
}

test "the date changes at midnight, in either direction" {
  legend = Frozen.of(bits_file.parse("0 grid 1"))
  var listing = Listing(legend, is_wanted: true)
  for time in [0, 86_399, 86_400, 86_399, -1, 0] {
    event = Event { time, step: :stopped(0) }
    listing.add("A", event)
    expect listing.text == plain_line(legend, "A", event)
    listing.clear()
  }
}
