// Collects the lines that --stoppages prints.
import ./legend { Legend }
import ./report
import ./turbine { Event }

pub type Listing {
  legend: Frozen<Legend>,
  is_wanted: Bool,
  // The lines that haven't been printed yet.
  pub readonly text: List<u8> = [],
  pub readonly has_listed: Bool = false,
}

pub fn Listing.new(take legend: Frozen<Legend>, is_wanted: Bool) -> Listing {
  Listing { legend, is_wanted }
}

pub fn Listing.add(edit self, turbine_name: Str, event: Event) {
  if not @is_wanted { return }
  @text.extend(report.event_line(@legend, turbine_name, event))
  @has_listed = true
}

pub fn Listing.clear(edit self) { @text.clear() }
