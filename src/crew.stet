// Digests a file's pieces on several cores, and has the first core collect the digests in order.
//
// Each core keeps its buffer and its digester, and a few digests go round and round. So nothing is
// allocated for a piece, and what the collector changes stays in one core's cache.
import cores
import io
import tasks
import ./digest { Digest, Digester }
import ./pieces { ByteCount, Cutter, Piece }

pub type CoreCount = Int where 1 <= it <= 256

// Cores can get this far ahead of the collector, which digests pieces too.
const digests_per_core = 3

const desk_changed = tasks.Notify.new()

type Outcome = digested(Digest) | unreadable(io.Error)

// A piece that has been handed out, and its outcome once that's handed in.
data Slot { piece: Piece, outcome: Outcome? = none }

type Job = digest(Piece, Digest) | collect(Outcome) | stop

// All that the cores share. `state` is what the collector changes, and is away while it works.
pub port type Desk<S: Owned> {
  state: S?,
  cutter: Cutter,
  spares: List<Digest> = [],
  // Where the pieces that have been collected end, and the rest that have been handed out.
  collected: Size = 0,
  slots: List<Slot> = [],
}
  claim are_end_to_end(@slots, @collected, @cutter.at)

spec fn are_end_to_end(slots: [Slot], start: Int, end: Int) -> Bool {
  if slots.size == 0 { return start == end }
  slots[0].piece.start == start
    and slots[slots.size - 1].piece.end == end
    and every at in 1..slots.size { slots[at].piece.start == slots[at - 1].piece.end }
}

pub fn new_desk<S: Owned>(take state: S, cutter: Cutter) -> Desk<S> {
  require cutter.at == 0

  Desk { state, cutter }
}

internal fn Desk.take_state(edit self) -> S? { @state.take() }

internal fn Desk.put_state(edit self, take state: S) { @state = state }

internal fn Desk.is_all_collected(self) -> Bool { @collected == @cutter.file_size }

internal fn Desk.add_spare(edit self, take spare: Digest) {
  @spares.push(spare)
  desk_changed.wake_all()
}

internal fn Desk.hand_in(edit self, piece: Piece, take outcome: Outcome) {
  claim @slots.size == old @slots.size
  claim every at, slot in old @slots {
    identical(
      @slots[at],
      if slot.piece == piece { Slot { piece, outcome: old outcome } } else { slot },
    )
  }

  at = @slots.find_where(slot => slot.piece == piece) else panic("the piece was handed out")
  @slots[at].outcome = outcome
  desk_changed.wake_all()
}

// Returns none if the core has to wait.
internal fn Desk.next_job(edit self, is_collector: Bool) -> Job? {
  // Only the collector collects, and always the piece that starts where its last one ended.
  claim if result is some(:collect(outcome)) {
    is_collector
      and (old @slots).first() is some(slot)
      and identical(slot.outcome, some(outcome))
      and (slot.piece.start, slot.piece.end) == (old @collected, @collected)
  } else {
    @collected == old @collected
  }

  claim if is_collector and result is some(:stop) { @collected == @cutter.file_size }

  if is_collector and @slots.first() is some(first) and first.outcome is not none {
    Slot { piece, outcome } = @slots.remove(0)
    @collected = piece.end
    return :collect(try outcome)
  }

  if @cutter.is_done() {
    return if is_collector and not @slots.is_empty() { none } else { :stop }
  }

  spare = try @spares.pop()
  piece = try @cutter.next()
  @slots.push(Slot { piece })
  :digest(piece, spare)
}

// What one core keeps from piece to piece.
type Worker { digester: Digester, buffer: List<u8> }
  claim @digester.is_idle()

// Does jobs until one is to collect a digest, and returns that. Returns none once there's no more
// for this core to do, or another has failed.
fn Worker.work<S: Owned>(
  edit self,
  desk: port Desk<S>,
  is_collector: Bool,
  read: fn(Int, edit [u8]) fails io.Error,
) -> Digest? {
  loop {
    :ok(job) = desk_changed.wait_for_item(() => desk.next_job(is_collector)) else return none
    match take job {
      :digest(piece, spare) => {
        var digest = spare
        piece.digest(edit @digester, edit digest, edit @buffer, read) catch error {
          @digester.finish(edit digest)
          desk.hand_in(piece, :unreadable(error))
          continue
        }

        desk.hand_in(piece, :digested(digest))
      }
      :collect(:digested(digest)) => return digest
      :collect(:unreadable(error)) => fail error
      :stop => return none
    }
  }
}

// Calls `collect` with the desk's state and each piece's digest in turn, and returns the state.
// `read` has to fill its second argument from the offset in its first.
pub fn digest_pieces<S: Owned, E: Copy>(
  desk: port Desk<S>,
  core_count: CoreCount,
  max_gap: Size,
  buffer_size: ByteCount,
  read: concurrent fn(Int, edit [u8]) fails io.Error,
  collect: concurrent fn(edit S, Digest) fails E | io.Error,
) -> S fails E | io.Error {
  for _ in 0..digests_per_core * core_count { desk.add_spare(Digest {}) }
  cores.each(core_count, core => {
    var worker = Worker { digester: Digester(core, max_gap), buffer: List.filled(buffer_size, 0) }
    if core > 0 {
      _ = worker.work(desk, is_collector: false, read)
      return
    }

    var state = desk.take_state() else panic("only this core takes the state")
    while worker.work(desk, is_collector: true, read) is some(digest) {
      collect(edit state, digest)
      desk.add_spare(digest)
    }

    desk.put_state(state)
  })

  if not desk.is_all_collected() { panic("the collector only stops early if it fails") }
  desk.take_state() else panic("the collector put the state back")
}
