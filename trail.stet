// A short memory of the player's inputs. It only serves to explain near misses, and has no say in
// which moves come out.
import masks
import ./bank { Change }
import ./input { Buttons, Direction, Directions, Rest, button_count }

pub const run_count = 32

// A run is packed as its length times 16, plus its direction. The length stops at 511 frames. The
// part of such a run that's before any usable press is still longer than any allowance or charge.
const one_frame: u16 = 16
const longest_run: u16 = 511 * one_frame

// An age stops here, which is beyond any chord allowance.
const long_ago: u8 = 255

pub type Trail {
  runs: [u16; run_count] = [u16(Int(Direction.neutral)); run_count],
  newest: u8 = 0,
  press_ages: [u8; button_count] = [long_ago; button_count],
} where newest < run_count

Trail is Equal

// Frames are counted from the latest, which is 0, so the earlier ones are negative.
pub type Frame = i16

// A run is a time for which the stick stayed in one place. They're numbered from the oldest, so the
// stick is now in the last one. A set of them has a bit for each.
pub type Run = Int where 0 <= it < run_count
pub type Runs = u32

// A trail, laid out to be searched. A run that hasn't happened has no direction and no frames.
pub data Past {
  // Each has the bit of its run's direction.
  sticks: [Directions; run_count],
  firsts: [Frame; run_count],
  lasts: [Frame; run_count],
  // The frame of each button's latest press, or -255 for one that's older or never came.
  presses: [Frame; button_count],
  has_forgotten: Bool,
}

pub fn Trail.new() -> Trail { Trail {} }

// Records a frame that follows some frames of rest.
pub inline fn Trail.record(edit self, rested: Rest, change: Change) {
  before = lengthened(@runs[@newest], rested)
  @runs[@newest] = before
  @newest = u8((@newest + Int(change.has_moved)) % run_count)
  @runs[@newest] = if change.has_moved {
    u16(Int(change.stick)) + one_frame
  } else {
    lengthened(before, 1)
  }

  passed = [rested + 1; button_count]
  var ages = @press_ages
  for button in 0..button_count { ages[button] = ages[button].saturating_add(passed[button]) }
  for button in 0..button_count {
    ages[button] = if change.pressed & (u8(1) << button) != 0 { 0 } else { ages[button] }
  }

  @press_ages = ages
}

inline fn lengthened(run: u16, frames: u8) -> u16 {
  u16(min(Int(run) + Int(frames) * one_frame, longest_run + Int(run % one_frame)))
}

// The buttons whose latest press was at most this many frames ago.
pub inline fn Trail.pressed_within(self, frames: u8) -> Buttons {
  var ages = [long_ago; 16]
  for button in 0..button_count { ages[button] = @press_ages[button] }
  Buttons.wrap(masks.bitmask_x16(button => ages[button] <= frames))
}

// Whether the stick moved on the latest frame. Before the first, it was at neutral.
pub inline fn Trail.has_moved(self) -> Bool {
  run = @runs[@newest]
  run / one_frame == 1
    and run % one_frame != @runs[(@newest + run_count - 1) % run_count] % one_frame
}

pub inline fn Trail.past(self) -> Past {
  // In two copies of the ring, the runs can be read in order by one vector.
  var twice = [u16(0); 2 * run_count]
  for run in 0..run_count { twice[run] = @runs[run] }
  for run in 0..run_count { twice[run_count + run] = @runs[run] }

  var sticks = [u16(0); run_count], lengths = [Frame(0); run_count]
  for run in 0..run_count {
    packed = twice[@newest + 1 + run]
    lengths[run] = Frame(packed / one_frame)
    sticks[run] = if packed < one_frame { 0 } else { u16(1) << (packed % one_frame) }
  }

  // Each run's length, with those of all the later ones.
  totals = plus_later(plus_later(plus_later(plus_later(plus_later(lengths, 1), 2), 4), 8), 16)
  var firsts = [Frame(0); run_count], lasts = [Frame(0); run_count]
  for run in 0..run_count {
    firsts[run] = 1 - totals[run]
    lasts[run] = lengths[run] - totals[run]
  }

  var presses = [Frame(0); button_count]
  for button in 0..button_count { presses[button] = -Frame(@press_ages[button]) }
  Past { sticks, firsts, lasts, presses, has_forgotten: sticks[0] != 0 }
}

inline fn plus_later(frames: [Frame; run_count], distance: Run) -> [Frame; run_count] {
  var later = [Frame(0); run_count], sums = frames
  for run in 0..run_count {
    later[run] = if run + distance < run_count { frames[(run + distance) % run_count] } else { 0 }
  }

  for run in 0..run_count { sums[run] += later[run] }
  sums
}

// The runs that are in one of a set of directions.
pub inline fn Past.visits(self, directions: Directions) -> Runs {
  masks.bitmask_x32(run => @sticks[run] & directions != 0)
}

pub inline fn Past.begun_by(self, frame: Int) -> Runs {
  limit = Frame(frame)
  masks.bitmask_x32(run => @firsts[run] <= limit)
}

pub inline fn Past.lasting_to(self, frame: Int) -> Runs {
  limit = Frame(frame)
  masks.bitmask_x32(run => @lasts[run] >= limit)
}

// The earliest of these buttons' latest presses, or 0 if there are no buttons.
pub inline fn Past.earliest_press(self, buttons: Buttons) -> Int { @press_after(buttons, -256) }

// The earliest of these buttons' latest presses that came after a frame, or else 0.
pub inline fn Past.press_after(self, buttons: Buttons, frame: Int) -> Int {
  var earliest = 0, left = buttons
  while left != 0 {
    press = Int(@presses[left.trailing_zeros()])
    earliest = min(earliest, if press > frame { press } else { 0 })
    left &= left - 1
  }

  earliest
}
