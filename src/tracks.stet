// Remembers each turbine's latest line, so that its next one can be compared and not parsed.
import masks
import ./records { name_in }
import ./scanner
import ./seconds { Fraction, Instant, no_fraction }
import ./stamps
import ./stories { Story, Trail }
import ./words { has }

// How many bytes of a line's tail, which is all that follows its time, are compared at once.
pub const tail_width = 32

// How much text has to be left for a line to be compared.
pub const window = stamps.width + tail_width

// The time of a track that has had no record in this stretch. No record follows on from it.
pub const absent = Int.max_value()

// No tail matches under this mask, since every set of differences has the bit past its last byte.
const matches_nothing: u64 = 1 << tail_width

pub type Track {
  pub readonly tail: [u8; tail_width] = [0; tail_width],
  // A bit for each byte of the tail, up to the comma after the name, and up to the newline.
  pub readonly name_mask: u64 = matches_nothing,
  pub readonly line_mask: u64 = matches_nothing,
  pub readonly word_at: u8 = 0,
  pub readonly tail_size: u8 = 0,
  // The turbine that last came next. Logs tend to keep one order, or to stay on one turbine.
  pub follower: u32,
  pub time: Int = absent,
  pub fraction: Fraction = no_fraction,
  pub word: u64 = 0,
}
  claim if @line_mask == matches_nothing {
    @name_mask == matches_nothing
  } else {
    1 <= @word_at < @tail_size <= tail_width
      and is_first_bits(@name_mask, @word_at)
      and @tail[@word_at - 1] == ','
      and is_first_bits(@line_mask, @tail_size)
      and @tail[@tail_size - 1] == '\n'
  }

pub spec fn is_first_bits(mask: u64, count: Int) -> Bool {
  every k in 0..64 { has(mask, k) == (k < count) }
}

pub spec fn start_alike(a: [u8], b: [u8], count: Int) -> Bool {
  count <= a.size and count <= b.size and every k in 0..count { a[k] == b[k] }
}

pub proof fn names_are_alike(a: [u8], b: [u8], count: Int) {
  require count >= 1, start_alike(a, b, count), a[count - 1] == ','
  claim name_in(a) == name_in(b)
}

// Whether a line that matches any of the tracks has the name at that track's number.
pub spec fn have_names(known: [Track], names: [List<u8>]) -> Bool {
  known.size == names.size and every number in 0..known.size {
    not known[number].can_match() or name_in(known[number].tail) == names[number]
  }
}

// Whether this tail has the track's name, byte for byte with its comma, and ends where its does.
pub spec fn Track.owns(self, tail: [u8]) -> Bool {
  @can_match() and start_alike(tail, @tail, @word_at) and tail.get(@tail_size - 1) == '\n'
}

// Whether this mask has only bytes of the word.
pub spec fn Track.is_in_word(self, mask: u64) -> Bool {
  every k in 0..64 {
    if has(mask, k) { @word_at <= k < @tail_size - 1 }
  }
}

pub fn Track.new(follower: u32) -> Track { Track { follower } }

pub inline fn Track.is_absent(self) -> Bool { @time == absent }

pub inline fn Track.instant(self) -> Instant { Instant { second: @time, fraction: @fraction } }

// Whether the track has the time and the word of its turbine's latest record.
pub spec fn Track.is_at(self, story: Story) -> Bool {
  if @time == absent {
    story.time is none
  } else {
    story.time == @time and story.word == @word and -(1 << 40) < @time < 1 << 40
  }
}

pub spec fn are_up_to_date(known: [Track], trail: Trail, max_gap: Int) -> Bool {
  every turbine: u32 {
    heard = trail.heard(turbine, max_gap)
    if turbine < known.size { known[turbine].is_at(heard) } else { heard.time is none }
  }
}

pub inline fn Track.can_match(self) -> Bool { @line_mask != matches_nothing }

// Remembers the tail of a line that was parsed, which is given without its newline.
pub fn Track.remember(edit self, tail: [u8]) {
  claim if @can_match() { name_in(@tail) == name_in(tail) } by {
    names_are_alike(@tail, tail, @word_at)
  }

  if tail.size >= tail_width {
    (@name_mask, @line_mask) = (matches_nothing, matches_nothing)
    return
  }

  @tail[..tail.size].copy_from(tail)
  @tail[tail.size] = '\n'
  @word_at = u8((tail.find(',') else panic("a record has three fields")) + 1)
  @tail_size = u8(tail.size + 1)
  @name_mask = first_bits(@word_at)
  @line_mask = first_bits(@tail_size)
}

// Returns a bit for each byte that isn't the one remembered.
pub inline fn Track.differences(self, tail: [u8]) -> u64 {
  require tail.size == tail_width
  claim if result & @name_mask == 0 { @can_match() and start_alike(tail, @tail, @word_at) }
  claim if result & @line_mask == 0 { @can_match() and start_alike(tail, @tail, @tail_size) }

  ~u64(masks.bitmask_x32(k => tail[k] == @tail[k]))
}

// Returns a bit for each of the word's digits, if it's written as 0x and 16 bytes, or else 0.
pub inline fn Track.digit_mask(self) -> u32 {
  claim if @can_match() { @is_in_word(result) }

  (first, end) = (Int(@word_at) + 2, Int(@word_at) + 18)
  if end >= @tail_size or @tail[first - 2] != '0' or @tail[first - 1] != 'x' { return 0 }
  if @tail[end] is '\r' | '\n' { u32(0xffff) << first } else { 0 }
}

// Returns the word of a line that has this track's name and size, if the track has no digit mask.
pub fn Track.other_word(self, line: [u8], tail_at: Size) -> u64? {
  require tail_at + tail_width <= line.size
  claim if result is not none { @owns(line[tail_at..tail_at + tail_width]) }

  tail = line[tail_at..tail_at + tail_width]
  if @digit_mask() != 0 or @differences(tail) & @name_mask != 0 { return none }
  if newline_in(tail) + 1 != @tail_size { return none }
  scanner.parse_word(line, tail_at + @word_at, tail_at + @tail_size - 1)
}

// Takes a tail of the same name and size, and its word.
pub inline fn Track.set_word(edit self, word: u64, tail: [u8; tail_width]) {
  proved require @owns(tail)
  claim name_in(@tail) == name_in(old @tail)

  (@word, @tail) = (word, tail)
}

inline fn newline_in(tail: [u8]) -> Int {
  require tail.size == tail_width
  claim result == tail_width or tail[result] == '\n'

  masks.bitmask_x32(k => tail[k] == '\n').trailing_zeros()
}

// Takes the word of a line whose name matches. Returns false, having changed nothing, if the line
// is too long or its word is wrong.
pub inline fn Track.read_word(edit self, line: [u8], tail_at: Size) -> Bool {
  require tail_at + tail_width <= line.size
  proved require @can_match(), start_alike(line[tail_at..tail_at + tail_width], @tail, @word_at)
  claim name_in(@tail) == name_in(old @tail)
  claim if result {
    @owns(line[tail_at..tail_at + tail_width]) and @tail == line[tail_at..tail_at + tail_width]
  } else {
    self == old self
  }

  tail = line[tail_at..tail_at + tail_width]
  size = newline_in(tail)
  if size == tail_width { return false }
  @word = scanner.parse_word(line, tail_at + @word_at, tail_at + size) else return false
  @tail.copy_from(tail)
  @tail_size = u8(size + 1)
  @line_mask = first_bits(size + 1)
  true
}

inline fn first_bits(count: Int) -> u64 {
  require 0 <= count <= tail_width
  claim is_first_bits(result, count) and result != matches_nothing

  (u64(1) << count) - 1
}

// Hashes the last eight bytes of a tail's name, which is where names usually differ.
pub inline fn name_hash(tail: [u8]) -> u64 {
  require tail.size == tail_width

  size = masks.bitmask_x32(k => tail[k] == ',').trailing_zeros()
  ending = if size >= 8 { tail.load_le64(size - 8) } else { tail.load_le64(0) <<% (56 - 8 * size) }
  ending *% 0x9e37_79b9_7f4a_7c15
}
