// Reads the operator's description of the bits. Each line declares one, and # starts a comment:
//
//   NUMBER  NAME  PRIORITY  CONSEQUENCE...
//
// The priority is - for a bit that isn't a fault. A consequence is a name, which may be declared
// later, or a mask that starts with 0x or 0b.
import ./legend { Conflict, Declaration, Legend, Priority }
import ./records { Problem }
import ./words { Bit }

pub data Invalid { line: Int, reason: Text }

// A declaration whose consequences haven't been looked up yet.
type Unresolved { line: Int, bit: Bit, name: Text, priority: Priority?, consequences: List<Text> }

// The lines so far. Only declarations are kept, and there can be no more of those than bits.
pub type Draft { unresolved: List<Unresolved> = [], line_count: Int = 0 }

pub fn Draft.new() -> Draft { Draft {} }

pub fn Draft.add(edit self, bytes: [u8]) {
  @line_count += 1
  line = bytes.utf8() else fail Invalid { line: @line_count, reason: "the line isn't UTF-8" }
  if line.trim().has('\r') {
    fail Invalid { line: @line_count, reason: Problem.lone_return.message }
  }

  fields = line.cut('#').0.words().list()
  if fields.is_empty() { return }
  declared = parse_fields(@line_count, fields)
  if @unresolved.first_where(other => other.bit == declared.bit or other.name == declared.name)
      is some(first) {
    what = if first.bit == declared.bit { "bit {declared.bit}" } else { "the name {declared.name}" }
    fail Invalid { line: declared.line, reason: "{what} was already declared on line {first.line}" }
  }

  @unresolved.push(declared)
}

pub fn Draft.finish(self) -> Legend {
  declarations = @unresolved.map(declared => Declaration {
    bit: declared.bit,
    name: declared.name,
    priority: declared.priority,
    consequences: consequence_mask(declared, @unresolved),
  })

  Legend(declarations) catch Conflict(conflict) { fail explain(conflict, @unresolved) }
}

fn parse_fields(line: Int, fields: [Str]) -> Unresolved {
  [number, name, rank, ..] = fields
    else fail Invalid { line, reason: "expected a bit's number, its name and its priority" }

  bit = parse_bit(number) else fail Invalid { line, reason: "a bit's number is from 0 to 63" }
  if is_mask(name) or name.chars.any(c => c.is_unsafe_to_print()) {
    fail Invalid { line, reason: "a name can't start with a digit or hold a control character" }
  }

  var priority: Priority? = none
  if rank != "-" {
    priority = rank.parse_digits(10) else fail Invalid {
      line,
      reason: "a priority is a whole number, or - if the bit isn't a fault",
    }
  }

  Unresolved { line, bit, name, priority, consequences: fields[3..].map(field => "{field}") }
}

fn parse_bit(text: Str) -> Bit? { Bit.of(try text.parse_digits(10)) }

fn is_mask(field: Str) -> Bool { field.get(0) is some(first) and first.is_digit() }

fn consequence_mask(declared: Unresolved, unresolved: [Unresolved]) -> u64 {
  var mask = u64(0)
  for field in declared.consequences {
    mask |= if is_mask(field) {
      parse_mask(field)
        else fail Invalid { line: declared.line, reason: "a mask is up to 64 bits after 0x or 0b" }
    } else {
      named = unresolved.first_where(other => other.name == field)
        else fail Invalid { line: declared.line, reason: "no bit is named {field}" }

      words.only(named.bit)
    }
  }

  mask
}

// A decimal is refused, since 6 could mean bit 6 as well as bits 1 and 2.
fn parse_mask(field: Str) -> u64? {
  if field.bytes.all(byte => byte.is_digit()) { none } else { words.parse(field) }
}

fn explain(conflict: Conflict, unresolved: [Unresolved]) -> Invalid {
  (bit, problem) = match conflict {
    :status_has_consequences(bit) => (bit, "isn't a fault, so it can't have consequences")
    :consequence_is_no_fault(bit, other) =>
      (bit, "has bit {other} as a consequence, which isn't a fault")
    :own_consequence(bit) => (bit, "is its own consequence, directly or through other faults")
  }

  declared = unresolved.first_where(each => each.bit == bit) else panic("the bit was declared")
  Invalid { line: declared.line, reason: "{declared.name} {problem}" }
}
