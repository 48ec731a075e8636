// Sixty-four countdowns of a byte each, which all advance at once. Inside a `simd fn`, each loop
// over the lanes becomes a few vector instructions.
import masks

pub const lane_count = 64

// One counter's position, and a set of those with a bit for each.
pub type Lane = Int where 0 <= it < lane_count
pub type Lanes = u64

pub data Counters { values: [u8; lane_count] = [0; lane_count] }

// Counts the lanes in `tick` down by one until they reach zero, zeroes those in `clear`, and then
// raises those in `restart` to their starting values. Returns the nonzero lanes.
pub inline fn Counters.advance(
  edit self,
  starts: Counters,
  restart: Lanes,
  clear: Lanes,
  tick: Lanes,
) -> Lanes {
  var next = @values
  for lane in 0..lane_count {
    next[lane] = if includes(tick, lane) { next[lane].saturating_sub(1) } else { next[lane] }
    next[lane] = if includes(clear, lane) { 0 } else { next[lane] }
    next[lane] = if includes(restart, lane) {
      max(next[lane], starts.values[lane])
    } else {
      next[lane]
    }
  }

  @values = next
  masks.bitmask_x64(lane => next[lane] != 0)
}

pub inline fn includes(lanes: Lanes, lane: Lane) -> Bool { (lanes >> lane) & 1 != 0 }
