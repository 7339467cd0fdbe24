// Why a fleet that has taken a digest's entries has counted each record for its own turbine.
part of fleet

// Whether each name leads to the member that has it, and each member can be found by its name.
spec fn is_index(positions: Map<List<u8>, Int>, members: [Member]) -> Bool {
  (every at, member in members { positions.get(member.name.bytes) == at })
    and every name, at in positions { 0 <= at < members.size and members[at].name.bytes == name }
}

// Whether every turbine from before is where it was.
spec fn Fleet.keeps_positions(self, before: Fleet) -> Bool {
  every name: List<u8> {
    if before.positions.get(name) is some(position) { @positions.get(name) == position }
  }
}

// Whether the numbering of the digest's source has its earlier turbines, and the first few new
// ones.
spec fn Fleet.has_begun_numbering(self, digest: Digest) -> Bool {
  numbering = @numberings.get(digest.source) else return false
  digest.earlier_count == digest.earlier_names.size
    and digest.earlier_count <= numbering.size <= digest.all_names().size
    and @has_numbering(digest.source, digest.all_names()[..numbering.size])
}

// Taking the entries of a finished stretch is as good as taking all of its records.
pub proof fn entering_counts_all(fleet: Fleet, before: Fleet, digest: Digest) {
  spec names = digest.all_names()

  require digest.has_distinct_names(), digest.trail.is_all_told_by(digest.entries, fleet.max_gap)
  require fleet.has_entered(before, names, digest.trail.used + digest.entries)

  claim fleet.has_counted(before, names, digest.trail.records)

  prove every number in 0..names.size {
    fleet.account(names[number]) == accounts.of_records(
      before.account(names[number]),
      digest.trail.records,
      number,
      fleet.terms(),
    )
  } by {
    start = before.account(names[number])
    accounts.entries_join(start, digest.trail.used, digest.entries, number, fleet.terms())
    accounts.entries_are_enough(start, digest.trail, digest.entries, u32(number), fleet.terms())
  }
}

// Two digests in a row are as good as one.
pub proof fn digests_join(first: Fleet, middle: Fleet, last: Fleet, digest: Digest) {
  spec names = digest.all_names()
  spec used = digest.trail.used

  require digest.has_distinct_names(), middle.terms() == last.terms()
  require middle.has_entered(first, digest.earlier_names, used)
  require last.has_entered(middle, names, digest.entries)

  claim last.has_entered(first, names, used + digest.entries)

  prove every number in 0..names.size {
    last.account(names[number]) == accounts.of_entries(
      first.account(names[number]),
      used + digest.entries,
      number,
      last.terms(),
    )
  } by {
    accounts.entries_join(first.account(names[number]), used, digest.entries, number, last.terms())
  }
}

spec fn is_one_to_one(numbering: [Int]) -> Bool {
  every j in 0..numbering.size {
    every i in 0..j { numbering[i] != numbering[j] }
  }
}

// Like `has_entered`, by position, for entries whose turbines have all been numbered.
spec fn have_entered(
  members: [Member],
  before: [Member],
  numbering: [Int],
  entries: [Entry],
  terms: Terms,
) -> Bool {
  members.size == before.size
    and (every at in 0..members.size {
      members[at].name == before[at].name
        and members[at].turbine.legend.faults == before[at].turbine.legend.faults
        and (numbering.has(at) or members[at].turbine.account() == before[at].turbine.account())
    })
    and (every entry in entries { entry.turbine < numbering.size })
    and (not is_one_to_one(numbering) or every number, at in numbering {
      0 <= at < members.size
        and members[at].turbine.account()
          == accounts.of_entries(before[at].turbine.account(), entries, number, terms)
    })
}

// What holds by position holds by name. The last names may have no number yet.
proof fn positions_are_names(
  fleet: Fleet,
  before: Fleet,
  numbering: [Int],
  names: [List<u8>],
  entries: [Entry],
) {
  require fleet.positions == before.positions, numbering.size <= names.size
  require every number, at in numbering { fleet.positions.get(names[number]) == at }
  require every j in 0..names.size {
    every i in 0..j { names[i] != names[j] }
  }

  require is_one_to_one(numbering)
  require have_entered(fleet.members, before.members, numbering, entries, fleet.terms())
  claim fleet.has_entered(before, names, entries)

  prove every name: List<u8> {
    names[..numbering.size].has(name) or fleet.account(name) == before.account(name)
  }
}

// A run of entries that only changed statuses, from `start` to `end`, joins those before it.
proof fn statuses_join(
  first: Fleet,
  middle: Fleet,
  last: Fleet,
  digest: Digest,
  start: Int,
  end: Int,
) {
  spec names = digest.all_names()
  spec numbering = last.numberings[digest.source]
  spec (earlier, run) = (digest.entries[..start], digest.entries[start..end])

  require 0 <= start <= end <= digest.entries.size, digest.source < last.numberings.size
  require last.positions == middle.positions, last.terms() == middle.terms()
  require have_entered(last.members, middle.members, numbering, run, last.terms())

  claim if digest.has_distinct_names()
      and last.has_begun_numbering(digest)
      and middle.has_entered(first, names, earlier) {
    last.has_entered(first, names, digest.entries[..end])
  }

  if digest.has_distinct_names()
      and last.has_begun_numbering(digest)
      and middle.has_entered(first, names, earlier) {
    prove is_one_to_one(numbering)
    positions_are_names(last, middle, numbering, names, run)
    prove every number in 0..names.size {
      last.account(names[number]) == accounts.of_entries(
        first.account(names[number]),
        digest.entries[..end],
        number,
        last.terms(),
      )
    } by {
      accounts.entries_join(first.account(names[number]), earlier, run, number, last.terms())
    }
  }
}
