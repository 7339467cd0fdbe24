// What a digester hands to the fleet for each record that it keeps.
import ./seconds { Second }

// Why the record was kept. Unless it's a break, it *follows on*: the digester saw that its
// turbine's records were in order, with no gap, since that turbine's last entry.
pub type Kind =
  // Its word is new, or at least is written another way.
  | new_word
  // It repeats its turbine's latest record, before a break or at the end of a stretch.
  | catch_up
  // It's its turbine's first in the stretch, or comes after a gap, or is out of order. The fleet
  // has to tell which, so no record was left out since the last entry. This has its line in the
  // digest, counting from 1.
  | break_at(LineNumber)

// Any that leaves room in a u32 for its code.
pub type LineNumber = Size where it < (1 << 32) - least_break_code

// A Kind would make an entry 32 bytes and not 24, and a wider entry has cost up to a tenth more
// time. So it's kept as a code, which only this file knows.
const new_word_code = 0
const catch_up_code = 1
const least_break_code = 2

// A record of the turbine with this number. Each digester numbers the turbines as it meets them.
pub type Entry {
  pub readonly time: Second,
  pub readonly word: u64,
  pub readonly turbine: u32,
  code: u32,
}

pub inline fn Entry.new(time: Second, word: u64, turbine: u32, kind: Kind) -> Entry {
  claim result.kind() == kind

  code = match kind {
    :new_word => new_word_code
    :catch_up => catch_up_code
    :break_at(line) => least_break_code + line
  }

  Entry { time, word, turbine, code: u32(code) }
}

pub inline fn Entry.kind(self) -> Kind {
  if @is_break() { return :break_at(Int(@code) - least_break_code) }
  if @code == catch_up_code { :catch_up } else { :new_word }
}

pub inline fn Entry.is_break(self) -> Bool { @code >= least_break_code }

// Whether it's a break or a catch-up. A break comes next after one of those, in its turbine's
// records, unless it's the first of all. So only these need their fractions, for the fleet to check
// the order.
pub inline fn Entry.is_boundary(self) -> Bool { @code != new_word_code }

test "an entry gives its kind back" {
  kind = each(Kind.new_word, :catch_up, :break_at(1), :break_at(1 << 31))
  expect Entry(0, 0, 0, kind).kind() == kind
  expect Entry(0, 0, 0, kind).is_break() == (kind is :break_at(_))
  expect Entry(0, 0, 0, kind).is_boundary() == (kind != :new_word)
}
