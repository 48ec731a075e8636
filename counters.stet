// Sixty-four countdowns of eight bits each, which all advance at once.
//
// They're bit-sliced: plane p holds bit p of every counter. That measured as fast as a row of bytes
// under AVX2, and needs no vector instructions.

pub const lane_count = 64
const plane_count = 8

// One counter's position, and a set of those with a bit for each.
pub type Lane = Int where 0 <= it < lane_count
pub type Lanes = u64

pub data Counters { planes: [Lanes; plane_count] = [0; plane_count] }

pub fn Counters.get(self, lane: Lane) -> u8 {
  var value: u8 = 0
  for p in 0..plane_count { value |= u8((@planes[p] >> lane) & 1) << p }
  value
}

pub fn Counters.set(edit self, lane: Lane, value: u8) {
  for p in 0..plane_count {
    @planes[p] = (@planes[p] & ~(u64(1) << lane)) | (u64((value >> p) & 1) << lane)
  }
}

// Sets the lanes in `restart` to their starting values, and zeroes the others in `clear`. Of the
// rest, those in `tick` count down by one, so they mustn't be zero. Returns the nonzero lanes.
pub inline fn Counters.advance(
  edit self,
  starts: Counters,
  restart: Lanes,
  clear: Lanes,
  tick: Lanes,
) -> Lanes {
  keep = ~(restart | clear)
  var borrow = tick, running: Lanes = 0
  for p in 0..plane_count {
    before = @planes[p]
    @planes[p] = ((before ^ borrow) & keep) | (starts.planes[p] & restart)
    borrow &= ~before
    running |= @planes[p]
  }

  running
}
