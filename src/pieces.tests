import ./fractions
import ./plain

fn digests(
  log: [u8],
  max_gap: Size,
  piece_size: ByteCount,
  buffer_size: ByteCount,
) -> List<Digest> {
  var cutter = Cutter(log.size, piece_size), found = List<Digest>()
  var digester = Digester(0, max_gap), digest = Digest {}
  while cutter.next() is some(piece) {
    var buffer = List.filled(buffer_size, u8(0))
    piece.digest(edit digester, edit digest, edit buffer, (at, edit into) => {
      into.copy_from(log[at..at + into.size])
    })

    found.push(digest)
  }

  found
}

test "each line is read once, wherever the pieces and the buffers end" {
  log = "0,A,1\n\n# {"long ".repeat(4)}\r\n5,A,0\n5,B,2\n9,A,1{each("", "\n", "\nwrong")}"
  expected = plain.outcome(plain.digests(log), 60)
  marked = each("", byte_order_mark) + log
  for piece_size in 1..marked.size + 2 {
    for buffer_size in [1, 3, 7, 100] {
      expect plain.outcome(digests(marked, 60, piece_size, buffer_size), 60) == expected
    }
  }
}

test "a line may be longer than the overlap, and than a piece" {
  log = "0,A,1\n5,{" ".repeat(5 * overlap)}A,0\n9,A,1\n"
  expect plain.outcome(digests(log, 60, each(10, 1000), each(16, 10_000)), 60)
    == plain.outcome(plain.digests(log), 60)
}

test "any log gives the plain outcome, in pieces of any size" (seed: u64, piece: u16, buffer: u16) {
  plain.Sample { log, max_gap } = plain.random_sample(seed)
  expect plain.outcome(digests(log, max_gap, 200 + Int(piece), 1 + Int(buffer)), max_gap)
    == plain.outcome(plain.digests(log), max_gap)
}

test "a record out of order is found in pieces of any size" (seed: u64, piece: u16, buffer: u16) {
  polls = fractions.random_polls(seed)
  log = polls.lines().join("")
  told = plain.outcome(digests(log, 900, 40 + Int(piece), 1 + Int(buffer)), 900)
  expect told == plain.outcome(plain.digests(log), 900)
  expect told.cut_text("BadLine \{ line: ").1?.cut(',').0.to_int()
    == polls.first_line_out_of_order()
}

test "a line may be as long as the limit, and no longer" {
  excess = each(0, 1)
  log = "0,A,1".pad_end(max_line_size + excess) + each("", "\n9,A,0\n")
  told = plain.outcome(digests(each("", byte_order_mark) + log, 60, 1 << 19, max_line_size + 1), 60)
  expect told == plain.outcome(plain.digests(log), 60)
  expect told.contains("too_long") == (excess == 1)
}

test "a line that never ends is refused without being held" {
  var digester = Digester(0, 60), digest = Digest {}, buffer = List.filled(100, u8(0))
  piece = Piece { start: 0, end: 1000, file_size: 1 << 40 }
  piece.digest(edit digester, edit digest, edit buffer, (_, edit into) => into.fill('#'))
  expect digest.problem == :too_long and digest.line_count == 1
  expect buffer.size <= 2 * max_line_size
}

// One buffer serves all the pieces, as a core's does.
test "the buffer follows the longest line, and the reading follows the file" (
  widths: List<u16>,
  piece: u16,
  first_size: u16,
) {
  lines = widths.map(width => "#".repeat(Int(width) % 5000) + "\n")
  log = lines.join("").repeat(10).into_bytes()
  var cutter = Cutter(log.size, overlap + Int(piece) % 5000), bytes_read = 0
  var digester = Digester(0, 60), digest = Digest {}
  var buffer = List.filled(1 + Int(first_size), u8(0))
  longest = lines.map(line => line.size).max() else 0
  limit = max(buffer.size, 2 * longest)
  while cutter.next() is some(next) {
    next.digest(edit digester, edit digest, edit buffer, (at, edit into) => {
      into.copy_from(log[at..at + into.size])
      bytes_read += into.size
    })
  }

  expect buffer.size <= limit

  // A piece is read with its overlap, and a line that's longer by reads that double in size.
  expect bytes_read <= 8 * log.size
}
