test "a name has to be UTF-8" { expect parse([0xff]) fails :unprintable }

// Unicode's White_Space characters, and then U+200B and U+FEFF.
fn is_space_code(code: Int) -> Bool {
  code is 0x9..=0xd | 0x20 | 0x85 | 0xa0 | 0x1680 | 0x2000..=0x200a
    or code is 0x2028 | 0x2029 | 0x202f | 0x205f | 0x3000
    or code is 0x200b | 0xfeff
}

fn is_accepted(name: Str) -> Bool {
  _ = parse(name) catch _ { return false }
  true
}

test "a name can hold any printable character, but no space at either end" {
  set_time_limit(120s)
  for code in 0..=0x10_ffff {
    c = Char.of(u32(code)) else continue
    fits_inside = not c.is_unsafe_to_print()
    expect is_accepted("T{c}1") == fits_inside
    for name in ["{c}", "{c}T", "T{c}"] {
      expect is_accepted(name) == (fits_inside and not is_space_code(code))
    }
  }
}
