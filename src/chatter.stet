// Counts the edges of one turbine's bits, and finds the bits that chatter.
import ./seconds { Second }
import ./words { Bit, Edges, bit_count }

// A bit keeps the times of nearly this many rises, so without a limit, memory could follow the log.
pub type RiseCount = Int where 2 <= it <= 1000

// A burst is this many rises of a bit, with at most `window` seconds from the first to the last.
pub data Threshold { rises: RiseCount, window: Size }

// This is longer before any time than a window can be.
const long_ago = -(1 << 57)

// What each edge of a bit changes.
pub type Tally {
  pub readonly rises: Int = 0,
  pub readonly falls: Int = 0,
  // The latest rise, unless that was part of a burst. No rise is part of two.
  latest: Int where long_ago <= it <= -long_ago = long_ago,
}

// What's kept for a bit once two of its rises have come within a window. Most bits never have one.
pub type Flurry {
  pub readonly bursts: Int = 0,
  // When the first burst began. A bit chatters if it has one.
  pub readonly first_burst: Second? = none,
  // The rises before the latest that may yet be part of a burst.
  earlier: Deque<Second> = Deque(),
}
  claim @earlier.size < 1000  // That's whatever the records and the options are.

pub type Chatter {
  threshold: Threshold,
  // The bits that have a flurry, and their flurries, lowest bit first.
  flurried: u64 = 0,
  flurries: List<Flurry> = [],
  pub readonly bits: [Tally; bit_count] = [Tally {}; bit_count],
}

pub fn Chatter.new(threshold: Threshold) -> Chatter { Chatter { threshold } }

// Whether an edge is a rise or a fall can't be predicted, so nothing here branches on that alone.
pub inline fn Chatter.count(edit self, time: Second, edges: Edges) {
  words.each_bit(edges.rising | edges.falling, bit => {
    rose = Int((edges.rising >> bit) & 1)
    edit tally = @bits[bit]
    tally.rises += rose
    tally.falls += 1 - rose
    elapsed = time - tally.latest
    if (rose == 1) & (elapsed <= @threshold.window) {
      @rise_again(bit, time)
    } else {
      tally.latest += rose * elapsed
    }
  })
}

// Takes a rise that's within a window of the bit's latest.
fn Chatter.rise_again(edit self, bit: Bit, time: Second) {
  position = @flurry_position(bit)
  if not words.has(@flurried, bit) {
    @flurried |= words.only(bit)
    @flurries.insert(position, Flurry {})
  }

  is_burst = @flurries[position].add(@bits[bit].latest, time, @threshold)
  @bits[bit].latest = if is_burst { long_ago } else { time }
}

// Returns whether the rise at `time`, which came after the one at `previous`, ends a burst.
fn Flurry.add(edit self, previous: Second, time: Second, threshold: Threshold) -> Bool {
  // However long the records are, a bit keeps fewer times than make a burst, counting its latest.
  claim @earlier.size + 1 < threshold.rises

  while @earlier.first() is some(oldest) and time - oldest > threshold.window {
    _ = @earlier.pop_front()
  }

  @earlier.push_back(previous)
  if @earlier.size + 1 < threshold.rises { return false }
  @bursts += 1
  if @first_burst is none { @first_burst = @earlier[0] }
  @earlier.clear()
  true
}

pub fn Chatter.flurry(self, bit: Bit) -> read Flurry? {
  if words.has(@flurried, bit) { @flurries[@flurry_position(bit)] } else { none }
}

inline fn Chatter.flurry_position(self, bit: Bit) -> Int {
  (@flurried & (words.only(bit) - 1)).count_ones()
}
