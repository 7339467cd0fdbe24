// What a turbine may be called.

pub table Flaw | message: Str {
  unprintable  | "a turbine's name has to be printable UTF-8, and not empty"
  padded       | "a turbine's name can't begin or end with a space, even one that can't be seen"
}

pub fn parse(bytes: [u8]) -> Text {
  name = bytes.utf8() else fail Flaw.unprintable
  if name.is_empty() or name.chars.any(c => c.is_unsafe_to_print()) { fail Flaw.unprintable }

  // Such a name would get a row of its own, which looks like another turbine's.
  chars = name.char_list()
  if is_any_space(chars[0]) or is_any_space(chars[chars.size - 1]) { fail Flaw.padded }
  name
}

// Unicode doesn't count the two spaces that have no width as white space.
fn is_any_space(c: Char) -> Bool { c.is_space() or c is '\u{200b}' | '\u{feff}' }
