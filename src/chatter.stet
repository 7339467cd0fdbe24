// Counts the edges of one turbine's bits, and finds the bits that chatter.
import ./seconds { Second }
import ./words { Edges, bit_count }

pub type RiseCount = Int where it >= 2

// A burst is this many rises of a bit, with at most `window` seconds from the first to the last.
pub data Threshold { rises: RiseCount, window: Int }

pub type Activity {
  pub readonly rises: Int = 0,
  pub readonly falls: Int = 0,
  pub readonly bursts: Int = 0,
  // When the first burst began. A bit chatters if it has one.
  pub readonly first_burst: Second? = none,
  // The rises that may yet be part of a burst. No rise is part of two.
  recent: Deque<Second> = Deque(),
}

pub type Chatter { threshold: Threshold, pub readonly bits: List<Activity> }

pub fn Chatter.new(threshold: Threshold) -> Chatter {
  Chatter { threshold, bits: List.filled_by(bit_count, _ => Activity {}) }
}

pub fn Chatter.count(edit self, time: Second, edges: Edges) {
  words.each_bit(edges.rising, bit => @bits[bit].rise(time, @threshold))
  words.each_bit(edges.falling, bit => { @bits[bit].falls += 1 })
}

fn Activity.rise(edit self, time: Second, threshold: Threshold) {
  // However long the records are, a bit keeps fewer times than make a burst.
  claim @recent.size < threshold.rises

  @rises += 1
  while @recent.first() is some(oldest) and time - oldest > threshold.window {
    _ = @recent.pop_front()
  }

  @recent.push_back(time)
  if @recent.size < threshold.rises { return }
  @bursts += 1
  if @first_burst is none { @first_burst = @recent[0] }
  @recent.clear()
}
