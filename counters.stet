// Sixty-four countdowns of a byte each, which all advance at once. Inside a `simd fn`, each loop
// over the lanes becomes a few vector instructions.
import masks

pub const lane_count = 64

// One counter's position, and a set of those with a bit for each.
pub type Lane = Int where 0 <= it < lane_count
pub type Lanes = u64

pub data Counters { values: [u8; lane_count] = [0; lane_count] }

// An assignment would do the same, but with AVX2 it stores the counters twice.
pub inline fn Counters.set(edit self, other: Counters) { @values = other.values }

// Counts each lane down by its own amount, until it reaches zero.
pub inline fn Counters.minus(self, ticks: Counters) -> Counters {
  claim every lane in 0..lane_count {
    result.values[lane] == max(@values[lane] - ticks.values[lane], 0)
  }

  var values = @values
  for lane in 0..lane_count {
    values[lane] = values[lane].saturating_sub(ticks.values[lane])
  }

  Counters { values }
}

pub inline fn Counters.running(self) -> Lanes {
  claim every lane in 0..lane_count { has_bit(result, lane) == (@values[lane] > 0) }

  masks.bitmask_x64(lane => @values[lane] != 0)
}

// Raises these lanes to their starting values. One that's higher was started before the timing
// changed, and keeps its time.
pub inline fn Counters.restarted(self, lanes: Lanes, starts: Counters) -> Counters {
  @max(starts.only(lanes))
}

// Restarts each lane if the one below it is under the lane's threshold. The top lane counts as
// being below the bottom one.
pub inline fn Counters.restarted_under(self, thresholds: Counters, starts: Counters) -> Counters {
  claim every lane in 0..lane_count {
    is_under = @values[if lane == 0 { lane_count - 1 } else { lane - 1 }] < thresholds.values[lane]
    result.values[lane]
      == if is_under { max(@values[lane], starts.values[lane]) } else { @values[lane] }
  }

  var below = @values, values = @values
  for lane in 0..lane_count { below[lane] = @values[(lane + lane_count - 1) % lane_count] }
  for lane in 0..lane_count {
    values[lane] = if below[lane] < thresholds.values[lane] { starts.values[lane] } else { 0 }
  }

  @max(Counters { values })
}

// Zeroes all the other lanes. Clearing a copy instead makes a build with many banks several times
// as slow.
pub inline fn Counters.only(self, lanes: Lanes) -> Counters {
  claim every lane in 0..lane_count {
    result.values[lane] == if has_bit(lanes, lane) { @values[lane] } else { 0 }
  }

  var values = [u8(0); lane_count]
  for lane in 0..lane_count {
    values[lane] = if includes(lanes, lane) { @values[lane] } else { values[lane] }
  }

  Counters { values }
}

// The larger value in each lane.
pub inline fn Counters.max(self, other: Counters) -> Counters {
  claim every lane in 0..lane_count {
    result.values[lane] == max(@values[lane], other.values[lane])
  }

  var values = @values
  for lane in 0..lane_count { values[lane] = max(values[lane], other.values[lane]) }
  Counters { values }
}

pub inline fn Counters.largest(self) -> u8 {
  claim every value in @values { value <= result }
  claim result == 0 or @values.has(result)

  var largest: u8 = 0
  for lane in 0..lane_count { largest = max(largest, @values[lane]) }
  largest
}

pub inline fn includes(lanes: Lanes, lane: Lane) -> Bool { (lanes >> lane) & 1 != 0 }

// One lane's value, counted across several banks.
pub spec fn value_at(banks: [Counters], lane: Int) -> Int {
  if 0 <= lane < banks.size * lane_count {
    banks[lane / lane_count].values[lane % lane_count]
  } else {
    0
  }
}
