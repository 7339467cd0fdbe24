test "edges, worked by hand" {
  expect edges(0b0011, 0b0110) == Edges { rising: 0b0100, falling: 0b0001 }
  expect edges(only(63), 0) == Edges { rising: 0, falling: only(63) }
}

test "each_bit visits exactly the bits that are on" (word: u64) {
  var visited = List<Int>(), expected = List<Int>()
  each_bit(word, bit => visited.push(bit))
  for bit in 0..64 {
    if has(word, bit) { expected.push(bit) }
  }

  expect visited == expected
}

test "a word reads back in every notation" (word: u64) {
  expect parse("{word}") == word
  expect parse("0x{word.hex(1)}") == word
  expect parse("0X{word.hex(20).upper_ascii()}") == word
  expect parse("0b{word.to_radix(2)}") == word
}

test "a word has 64 bits and no more" {
  expect parse("0xffffffffffffffff") == u64.max_value()
  expect parse("18446744073709551615") == u64.max_value()
  expect parse(each("0x10000000000000000", "18446744073709551616")) is none
  expect parse("0b1{"0".repeat(64)}") is none
}

test "other text isn't a word" {
  expect parse(each("", "0x", "0b", "0b2", "0xg", "ff", "-1", "+1", "1.0", " 1")) is none
}
