// Cuts a log's file into pieces, which can be digested in any order, on any core.
import ./digest { Digest, Digester }
import ./records { byte_order_mark, max_line_size }

pub type ByteCount = Size where it >= 1

// A piece has the lines that begin from `start` up to `end`, wherever they end.
pub data Piece { start: Size, end: Size, file_size: Size } where start < end <= file_size

// The pieces that haven't been handed out.
pub type Cutter { pub readonly at: Size = 0, pub readonly file_size: Size, piece_size: ByteCount }
  claim @at <= @file_size

// How far past its end a piece is read at first, in the hope of finishing its last line.
pub const overlap = 512

pub fn Cutter.new(file_size: Size, piece_size: ByteCount) -> Cutter {
  Cutter { file_size, piece_size }
}

pub fn Cutter.is_done(self) -> Bool { @at == @file_size }

pub fn Cutter.next(edit self) -> Piece? {
  // Each piece starts where the last one ended, until the file does.
  claim match result {
    some(piece) => piece.start == old @at and piece.end == @at and piece.file_size == @file_size
    none => @at == old @at and @at == @file_size
  }

  if @is_done() { return none }
  start = @at
  @at = min(start + @piece_size, @file_size)
  Piece { start, end: @at, file_size: @file_size }
}

// Where the first line that begins at or after `at` does, or else the end of the file.
pub spec fn line_start(file: [u8], at: Int) -> Int {
  require 0 <= at <= file.size
  decreases file.size - at
  claim at <= result <= file.size
  claim at == 0 or result == file.size or file[result - 1] == '\n'
  claim at == 0 or every k in at - 1..result - 1 { file[k] != '\n' }

  if at == 0 {
    return if appears_at(file, byte_order_mark.bytes, 0) { byte_order_mark.size } else { 0 }
  }

  if at == file.size or file[at - 1] == '\n' { at } else { line_start(file, at + 1) }
}

// The lines that begin from `start` up to `end`.
pub spec fn lines_between(file: [u8], start: Int, end: Int) -> [u8] {
  require 0 <= start <= end <= file.size

  proof starts_are_in_order(file, start, end)

  file[line_start(file, start)..line_start(file, end)]
}

proof fn starts_are_in_order(file: [u8], start: Int, end: Int) {
  require 0 <= start <= end <= file.size
  claim line_start(file, start) <= line_start(file, end)
}

// So pieces that follow one another hold each line exactly once, and nothing but the mark is lost.
pub proof fn pieces_join(file: [u8], piece: Piece) {
  require piece.file_size == file.size
  claim lines_between(file, 0, piece.start) + lines_between(file, piece.start, piece.end)
    == lines_between(file, 0, piece.end)
  claim file == lines_between(file, 0, file.size)
    or file == byte_order_mark.bytes + lines_between(file, 0, file.size)
}

// Every read goes through here, so that a claim can name it.
fn fetch<E>(at: Int, edit into: [u8], read: fn(Int, edit [u8]) fails E) { read(at, edit into) }

// Whether every read so far has agreed with these contents.
spec fn is_read_from(file: [u8]) -> Bool {
  every fetch(at, into) returned _ { appears_at(file, into, at) }
}

// Replaces the digest with this piece's, which is read through a buffer that grows if a line is
// longer. `read` has to fill its second argument from the offset in its first.
pub fn Piece.digest<E>(
  self,
  edit digester: Digester,
  edit digest: Digest,
  edit buffer: List<u8>,
  read: fn(Int, edit [u8]) fails E,
) {
  require not buffer.is_empty()
  proved require digester.is_idle()
  claim if succeeds {
    digester.is_idle() and digester.has_signed(digest)
  } else {
    digester.is_in_step(digest)
  }

  claim if succeeds { digest.is_whole(digester.max_gap) }

  // However many pieces a buffer is used for, it stays within twice the limit on a line.
  claim buffer.size <= max(old buffer.size, 2 * (byte_order_mark.size + max_line_size))

  // The digester is given just the piece's lines, unless it finds a problem in one.
  claim every file: List<u8> {
    if succeeds and digest.problem is none and file.size == @file_size and is_read_from(file) {
      digest.text == lines_between(file, @start, @end)
    }
  }

  digest.reset()

  // Only the byte before the piece can tell whether a line begins at its start.
  var at = max(@start - 1, 0), is_in_earlier_line = @start > 0, reach = overlap
  while at < @end and digest.problem is none {
    invariant digester.is_in_step(digest) and digest.trail.used.size == 0
    invariant 0 <= at <= @file_size
    invariant at >= @end or digest.problem is not none or digest.is_at_line_start()
    invariant if is_in_earlier_line {
      @start > 0 and at >= @start - 1 and digest.text.size == 0
    } else {
      at >= @start
    }

    invariant every file: List<u8> {
      if digest.problem is none and file.size == @file_size and is_read_from(file) {
        @has_reached(file, at, is_in_earlier_line, digest.text)
      }
    }

    size = min(buffer.size, min(@end + reach, @file_size) - at)
    fetch(at, edit buffer[..size], read)
    text = buffer[..size]
    prove every file: List<u8> {
      if is_read_from(file) {
        appears_at(file, text, at) and every k in at..at + size { file[k] == text[k - at] }
      }
    }

    var first = 0
    if is_in_earlier_line {
      newline = text.find('\n')
      is_in_earlier_line = newline is none
      first = (newline else size - 1) + 1
      if at + first >= @end { break }
    }

    end = max(first, @whole_lines_size(text, at))
    lines = text[first..end]
    is_marked = at + first == 0 and lines.starts_with(byte_order_mark)
    digester.add(if is_marked { lines[byte_order_mark.size..] } else { lines }, edit digest)
    at += end
    if end == 0 and size > byte_order_mark.size + max_line_size {
      digest.line_count += 1
      digest.problem = :too_long
    } else if end == 0 {
      // No line ended in that text, so the next read is twice as long.
      reach = 2 * size
      buffer.grow_to(reach, 0)
    }
  }

  digester.finish(edit digest)
}

// Whether `added` has the piece's lines up to `at`, and none is left if that's past its end.
spec fn Piece.has_reached(
  self,
  file: [u8],
  at: Int,
  is_in_earlier_line: Bool,
  added: [u8],
) -> Bool {
  require file.size == @file_size

  (first, last) = (line_start(file, @start), line_start(file, @end))
  if is_in_earlier_line { return at < first and at < @end }
  if at == 0 { return added.size == 0 }
  first <= at <= last and added == file[first..at] and (at < @end or at == last)
}

// Returns where the last of the piece's lines that are whole in this text ends, or 0.
fn Piece.whole_lines_size(self, text: [u8], at: Size) -> Size {
  last_byte = @end - 1 - at
  if last_byte < text.size and text[last_byte..].find('\n') is some(newline) {
    return last_byte + newline + 1
  }

  if at + text.size == @file_size { return text.size }
  (text.find_last('\n') else -1) + 1
}
