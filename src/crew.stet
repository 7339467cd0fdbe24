// Digests a file's pieces on several cores, and has the first core collect the digests in order.
//
// Each core keeps its buffer and its digester, and a few digests go round and round. So nothing is
// allocated for a piece, and what the collector changes stays in one core's cache.
import cores
import io
import tasks
import ./digest { Digest, Digester }
import ./pieces { ByteCount, Cutter, Piece }

pub type CoreCount = Int where 1 <= it <= 256

// Cores can get this far ahead of the collector, which digests pieces too.
const digests_per_core = 3

const desk_changed = tasks.Notify.new()

type Outcome = digested(Digest) | unreadable(io.Error)

// Pieces are numbered from 0.
type Job = digest(number: Int, Piece, Digest) | collect(Outcome) | stop

// All that the cores share. `state` is what the collector changes, and is away while it works.
pub port type Desk<S: Owned> {
  state: S?,
  cutter: Cutter,
  spares: List<Digest> = [],
  // The pieces that have been handed out and not collected, and how many came before them.
  outcomes: Deque<Outcome?> = Deque(),
  collected: Int = 0,
}

pub fn new_desk<S: Owned>(take state: S, cutter: Cutter) -> Desk<S> { Desk { state, cutter } }

internal fn Desk.take_state(edit self) -> S? { @state.take() }

internal fn Desk.put_state(edit self, take state: S) { @state = state }

internal fn Desk.add_spare(edit self, take spare: Digest) {
  @spares.push(spare)
  desk_changed.wake_all()
}

internal fn Desk.hand_in(edit self, number: Int, take outcome: Outcome) {
  @outcomes[number - @collected] = outcome
  desk_changed.wake_all()
}

// Returns none if the core has to wait.
internal fn Desk.next_job(edit self, is_collector: Bool) -> Job? {
  if is_collector and @outcomes.first() is some(some(_)) {
    @collected += 1
    return :collect(try try @outcomes.pop_front())
  }

  if @cutter.is_done() {
    return if is_collector and not @outcomes.is_empty() { none } else { :stop }
  }

  spare = try @spares.pop()
  @outcomes.push_back(none)
  :digest(@collected + @outcomes.size - 1, try @cutter.next(), spare)
}

// What one core keeps from piece to piece.
type Worker { digester: Digester, buffer: List<u8> }
  claim @digester.is_idle()

// Does jobs until one is to collect a digest, and returns that. Returns none once there's no more
// for this core to do, or another has failed.
fn Worker.work<S: Owned>(
  edit self,
  desk: port Desk<S>,
  is_collector: Bool,
  read: fn(Int, edit [u8]) fails io.Error,
) -> Digest? {
  loop {
    :ok(job) = desk_changed.wait_for_item(() => desk.next_job(is_collector)) else return none
    match take job {
      :digest(number, piece, spare) => {
        var digest = spare
        piece.digest(edit @digester, edit digest, edit @buffer, read) catch error {
          @digester.finish(edit digest)
          desk.hand_in(number, :unreadable(error))
          continue
        }

        desk.hand_in(number, :digested(digest))
      }
      :collect(:digested(digest)) => return digest
      :collect(:unreadable(error)) => fail error
      :stop => return none
    }
  }
}

// Calls `collect` with the desk's state and each piece's digest in turn, and returns the state.
// `read` has to fill its second argument from the offset in its first.
pub fn digest_pieces<S: Owned, E: Copy>(
  desk: port Desk<S>,
  core_count: CoreCount,
  max_gap: Size,
  buffer_size: ByteCount,
  read: concurrent fn(Int, edit [u8]) fails io.Error,
  collect: concurrent fn(edit S, Digest) fails E | io.Error,
) -> S fails E | io.Error {
  for _ in 0..digests_per_core * core_count { desk.add_spare(Digest {}) }
  cores.each(core_count, core => {
    var worker = Worker { digester: Digester(core, max_gap), buffer: List.filled(buffer_size, 0) }
    if core > 0 {
      _ = worker.work(desk, is_collector: false, read)
      return
    }

    var state = desk.take_state() else panic("only this core takes the state")
    while worker.work(desk, is_collector: true, read) is some(digest) {
      collect(edit state, digest)
      desk.add_spare(digest)
    }

    desk.put_state(state)
  })

  desk.take_state() else panic("the collector put the state back")
}
