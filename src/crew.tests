import ./plain

locked port TestDesk = Desk<List<Digest>>

type Enough {}

// The byte at `bad_byte` can't be read, and the collector fails once it has had `enough` digests.
fn digests(
  log: [u8],
  core_count: CoreCount,
  bad_byte: Int? = none,
  enough: Int? = none,
) -> List<Digest> {
  with TestDesk = new_desk(List<Digest>(), Cutter(log.size, 20)) {
    digest_pieces(
      TestDesk,
      core_count,
      60,
      16,
      (at, edit into) => {
        if bad_byte is some(bad) and at <= bad < at + into.size { fail io.error("log", :other) }
        into.copy_from(log[at..at + into.size])
      },
      (edit found, digest) => {
        if found.size == enough { fail Enough {} }
        found.push(digest)
      },
    )
  }
}

const sample = List.filled_by(50, n => "{5 * n},T{n % 3},{n / 4 % 4}\n").join("")

test "the digests come in order, however the cores take turns" {
  expected = plain.outcome(plain.digests(sample), 60)
  core_count = each(1, 2, 4)
  simulate(only: [], () => {
    expect plain.outcome(digests(sample, core_count), 60) == expected
  })
}

test "all cores stop at a read that fails, or when the collector does" {
  simulate(only: [], () => {
    expect digests(sample, 3, bad_byte: 100) fails io.Error { reason: :other, .. }
    expect digests(sample, 3, enough: 2) fails Enough {}
  })
}

test "what's wrong earlier in the file is told first" {
  simulate(only: [], () => {
    expect digests(sample, 3, bad_byte: 100, enough: 2) fails Enough {}
  })
}
