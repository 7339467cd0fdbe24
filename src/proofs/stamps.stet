// Why the keys of texts that fit a pattern are in the order of their times.
part of stamps

// These two are about a byte of the key.
spec fn Pattern.is_fixed(self, k: Int) -> Bool {
  require 0 <= k < 8

  @span[@key_at + k] == 0
}

spec fn Pattern.is_digit(self, k: Int, highest: Int) -> Bool {
  require 0 <= k < 8

  @low[@key_at + k] == '0' and @span[@key_at + k] <= highest
}

// The key is hh:mm:ss.
spec fn Pattern.is_for_timestamps(self) -> Bool {
  @key_at == hour_at - 1
    and @digits_at == hour_at
    and @field_mask == 0x00ff_0000_ff00_00ff
    and @weights == (3600 << 48) + (60 << 24) + 1
    and (@is_fixed(0) and @is_digit(1, 9))
    and (@is_fixed(2) and @is_digit(3, 5) and @is_digit(4, 9))
    and (@is_fixed(5) and @is_digit(6, 5) and @is_digit(7, 9))
}

// The key is the last eight digits.
spec fn Pattern.is_for_counts(self) -> Bool {
  @digits_at == @key_at + 4
    and @field_mask == 0xff00_ff00
    and @weights == (100 << 40) + (1 << 24)
    and (@is_fixed(0) and @is_fixed(1) and @is_fixed(2) and @is_fixed(3))
    and (@is_digit(4, 9) and @is_digit(5, 9) and @is_digit(6, 9) and @is_digit(7, 9))
}

spec fn Pattern.key_byte(self, text: [u8], k: Int) -> Int {
  require text.size >= width, 0 <= k < 8

  text[@key_at + k]
}

spec fn Pattern.pair(self, text: [u8], k: Int) -> Int {
  require text.size >= width, 0 <= k < 7

  10 * (@key_byte(text, k) - 48) + @key_byte(text, k + 1) - 48
}

proof fn time_is_its_digits(pattern: Pattern, text: [u8]) {
  require pattern.admits(text)
  claim every k in 0..8 {
    if pattern.is_fixed(k) { pattern.key_byte(text, k) == pattern.low[pattern.key_at + k] }
  }

  claim every k in 0..8 {
    if pattern.is_digit(k, 9) {
      0 <= pattern.key_byte(text, k) - 48 <= pattern.span[pattern.key_at + k]
    }
  }

  claim if pattern.is_for_timestamps() {
    pattern.time_of(text)
      == pattern.base
        + 3600 * (pattern.key_byte(text, 1) - 48)
        + 60 * pattern.pair(text, 3)
        + pattern.pair(text, 6)
  }

  claim if pattern.is_for_counts() {
    pattern.time_of(text) == pattern.base + 100 * pattern.pair(text, 4) + pattern.pair(text, 6)
  }

  fields_add_up(text.load_le64(pattern.digits_at))
  digits_are_loaded(text, pattern.digits_at)
}

spec fn digit(word: u64, k: Int) -> Int {
  require 0 <= k < 8

  (word >> (8 * k)) & 0xf
}

proof fn digits_are_loaded(text: [u8], at: Int) {
  require 0 <= at <= text.size - 8

  spec word = text.load_le64(at)
  claim digit(word, 0) == text[at] % 16 and digit(word, 1) == text[at + 1] % 16
  claim digit(word, 2) == text[at + 2] % 16 and digit(word, 3) == text[at + 3] % 16
  claim digit(word, 5) == text[at + 5] % 16 and digit(word, 6) == text[at + 6] % 16
}

proof fn fields_add_up(word: u64) {
  spec pairs = (word & 0x0f0f_0f0f_0f0f_0f0f) *% 0x0a01
  claim ((pairs & 0x00ff_0000_ff00_00ff) *% ((3600 << 48) | (60 << 24) | 1)) >> 48
    == 3600 * digit(word, 0)
      + 60 * (10 * digit(word, 2) + digit(word, 3))
      + 10 * digit(word, 5)
      + digit(word, 6) by bits
  claim ((pairs & 0xff00_ff00) *% ((100 << 40) | (1 << 24))) >> 48
    == 100 * (10 * digit(word, 0) + digit(word, 1)) + 10 * digit(word, 2) + digit(word, 3) by bits
}
