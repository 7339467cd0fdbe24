// Cuts a log's file into pieces, which can be digested in any order, on any core.
import ./digest { Digest, Digester }
import ./records { byte_order_mark, max_line_size }

pub type ByteCount = Size where it >= 1

// A piece has the lines that begin from `start` up to `end`, wherever they end.
pub data Piece { start: Size, end: Size, file_size: Size }

// The pieces that haven't been handed out.
pub type Cutter { at: Size = 0, file_size: Size, piece_size: ByteCount }

// How far past its end a piece is read at first, in the hope of finishing its last line.
pub const overlap = 512

pub fn Cutter.new(file_size: Size, piece_size: ByteCount) -> Cutter {
  Cutter { file_size, piece_size }
}

pub fn Cutter.is_done(self) -> Bool { @at == @file_size }

pub fn Cutter.next(edit self) -> Piece? {
  if @is_done() { return none }
  start = @at
  @at = min(start + @piece_size, @file_size)
  Piece { start, end: @at, file_size: @file_size }
}

// Replaces the digest with this piece's, which is read through a buffer that grows if a line is
// longer. `read` has to fill its second argument from the offset in its first.
pub fn Piece.digest<E>(
  self,
  edit digester: Digester,
  edit digest: Digest,
  edit buffer: List<u8>,
  read: fn(Int, edit [u8]) fails E,
) {
  require not buffer.is_empty()
  proved require digester.is_idle()
  claim if succeeds { digester.is_idle() } else { digester.is_in_step(digest) }
  claim if succeeds {
    digest.trail.used.size == 0 and digest.trail.is_all_told_by(digest.entries, digester.max_gap)
  }

  digest.reset()

  // Only the byte before the piece can tell whether a line begins at its start.
  var at = max(@start - 1, 0), is_in_earlier_line = @start > 0, reach = overlap
  while at < @end and digest.problem is none {
    invariant digester.is_in_step(digest) and digest.trail.used.size == 0

    size = min(buffer.size, min(@end + reach, @file_size) - at)
    read(at, edit buffer[..size])
    text = buffer[..size]
    var first = 0
    if is_in_earlier_line {
      newline = text.find('\n')
      is_in_earlier_line = newline is none
      first = (newline else size - 1) + 1
      if at + first >= @end { break }
    }

    end = max(first, @whole_lines_size(text, at))
    lines = text[first..end]
    is_marked = at + first == 0 and lines.starts_with(byte_order_mark)
    digester.add(if is_marked { lines[byte_order_mark.size..] } else { lines }, edit digest)
    at += end
    if end == 0 {
      buffer.grow_by(size, 0)
      reach = buffer.size
    }
  }

  digester.finish(edit digest)
}

// Returns where the last of the piece's lines that are whole in this text ends, or 0. A line
// that's sure to be refused for its length counts as whole, so that no more of it is read.
fn Piece.whole_lines_size(self, text: [u8], at: Size) -> Size {
  last_byte = @end - 1 - at
  if last_byte < text.size and text[last_byte..].find('\n') is some(newline) {
    return last_byte + newline + 1
  }

  if at + text.size == @file_size { return text.size }
  if text.find_last('\n') is some(newline) { return newline + 1 }
  if text.size > byte_order_mark.size + max_line_size { text.size } else { 0 }
}
