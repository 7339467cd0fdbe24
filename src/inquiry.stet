// Feeds each log to the fleet: a large file in pieces, on several cores, and anything else as a
// stream. It's a part of main, which is the only module that may use files.
part of main

// Each piece costs a little for each of its turbines, and is read through a buffer that's small
// enough to stay in the processor's cache.
const buffer_size = (128 << 10) + pieces.overlap
const piece_size = 512 << 10

// One core collects what the others digest, and can't keep up with more than this.
const max_cores = 8

// The logs that have been read so far. Each event is printed as soon as it's known, so that none
// has to be kept.
type Inquiry { fleet: Fleet, listing: Listing }

// Prints the events that are waiting, if there are any.
fn print_listing(edit listing: Listing) {
  if listing.text.is_empty() { return }
  io.with_stdout(print => print(listing.text))
  listing.clear()
}

fn Inquiry.add(edit self, digest: Digest) {
  @fleet.add(digest, (name, event) => @listing.add(name, event)) catch bad {
    print_listing(edit @listing)
    fail bad
  }

  print_listing(edit @listing)
}

// Takes each chunk of the input as it comes. It reads no further once a line is too long.
fn Inquiry.read_stream(edit self, take reader: io.Reader) {
  proved require @fleet.has_numbering(0, [])

  spec first = @fleet
  var digester = Digester(0, @fleet.max_gap), digest = Digest {}, searched = 0
  _ = reader.fill(byte_order_mark.size)
  if reader.buffered().starts_with(byte_order_mark) { reader.skip(byte_order_mark.size) }
  while searched <= max_line_size and reader.fill(searched + 1) > searched {
    invariant digester.is_in_step(digest) and digest.is_at_line_start()
    invariant digest.names.size == 0 and @fleet.terms() == first.terms()
    invariant @fleet.has_numbering(0, digester.names())
    invariant @fleet.has_entered(first, digester.names(), digest.trail.used)

    if reader.buffered()[searched..].find_last('\n') is some(newline) {
      size = searched + newline + 1
      digester.add(reader.buffered()[..size], edit digest)
      reader.skip(size)
      spec before = @fleet
      @add(digest)
      proof fleet.digests_join(first, before, @fleet, digest)
      digest.clear()
    }

    searched = reader.buffered().size
  }

  digester.add(reader.buffered(), edit digest)
  digester.finish(edit digest)
  spec before = @fleet
  @add(digest)
  proof fleet.digests_join(first, before, @fleet, digest)
  proof fleet.entering_counts_all(@fleet, first, digest)

  // However the input came in, every record that was read has been counted, for its own turbine.
  holds(proof_only(@fleet.has_counted(first, digester.names(), digest.trail.records)))
}

locked port Desk = crew.Desk<Inquiry>

fn read_in_pieces(take inquiry: Inquiry, file: io.File, size: Size) -> Inquiry {
  max_gap = inquiry.fleet.max_gap
  with Desk = crew.new_desk(inquiry, Cutter(size, piece_size)) {
    crew.digest_pieces(
      Desk,
      min(cores.count(), max_cores),
      max_gap,
      buffer_size,
      (at, edit buffer) => {
        if file.read_at(at, edit buffer) < buffer.size { fail file.error(:changed) }
      },
      (edit so_far, digest) => so_far.add(digest),
    )
  }
}

// A file that grows meanwhile is read up to the size that it has now.
fn read_input(take inquiry: Inquiry, path: Path?) -> Inquiry {
  proved require inquiry.fleet.has_numbering(0, [])

  opened = if path is some(named) { io.open(named) } else { io.open_stdin() }
  if opened is some(file) and file.stat().kind is :file and file.size() > piece_size {
    return read_in_pieces(inquiry, file, file.size())
  }

  inquiry.read_stream(if take opened is some(file) { file.into_reader() } else { io.stdin() })
  inquiry
}
