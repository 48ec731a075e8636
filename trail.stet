// A short memory of the player's inputs. It only serves to explain near misses, and has no say in
// which moves come out.
import masks
import ./bank { Change }
import ./input { Buttons, Direction, Directions, Rest, button_count }

pub const run_count = 32

// A run is packed as its length times 16, plus its direction. The length stops at 511 frames. The
// part of such a run that's before any usable press is still longer than any allowance or charge.
const one_frame: u16 = 16
const longest_length = 511
const longest_run: u16 = longest_length * one_frame
type PackedRun = u16 where it < longest_run + one_frame

// An age stops here, which is beyond any chord allowance.
const long_ago: u8 = 255

pub type Trail {
  runs: [PackedRun; run_count],
  newest: u8 = 0,
  press_ages: [u8; button_count] = [long_ago; button_count],
} where newest < run_count

Trail is Equal

// Frames are counted from the latest, which is 0, so the earlier ones are negative.
pub type Frame = i16 where -run_count * longest_length <= it <= 1

type PressFrame = i16 where -255 <= it <= 0
pub type Press = Int where -255 <= it <= 0

// The frames that a search may ask about, which reach back past all of those by an allowance.
pub type Horizon = Int where -32_768 <= it <= 1

// The length of at most this many runs.
type Length<runs> = i16 where 0 <= it <= runs * longest_length

// A run is a time for which the stick stayed in one place. They're numbered from the oldest, so the
// stick is now in the last one. A set of them has a bit for each.
pub type Run = Int where 0 <= it < run_count
pub type Runs = u32

pub inline fn oldest_run(runs: Runs) -> Run {
  require runs != 0

  runs.trailing_zeros()
}

pub inline fn newest_run(runs: Runs) -> Run {
  require runs != 0

  run_count - 1 - runs.leading_zeros()
}

// A trail, laid out to be searched. A run that hasn't happened has no direction and no frames.
pub data Past {
  // Each has the bit of its run's direction.
  sticks: [Directions; run_count],
  firsts: [Frame; run_count],
  lasts: [Frame; run_count],
  // The frame of each button's latest press, or -255 for one that's older or never came.
  presses: [PressFrame; button_count],
  has_forgotten: Bool,
}

// A trail with no frames yet, whose stick is already here.
pub fn Trail.new(stick: Direction = :neutral) -> Trail {
  claim result.pressed_within(0) == 0

  Trail { runs: [u16(Int(stick)); run_count] }
}

// Records a frame that follows some frames of rest.
pub inline fn Trail.record(edit self, rested: Rest, change: Change) {
  claim @pressed_within(0) == change.pressed

  before = lengthened(@runs[@newest], rested)
  @runs[@newest] = before
  @newest = u8((@newest + Int(change.has_moved())) % run_count)
  @runs[@newest] = if change.has_moved() {
    u16(Int(change.stick)) + one_frame
  } else {
    lengthened(before, 1)
  }

  passed = [rested + 1; button_count]
  var ages = @press_ages
  for button in 0..button_count { ages[button] = ages[button].saturating_add(passed[button]) }
  for button in 0..button_count {
    ages[button] = if change.pressed & (u8(1) << button) != 0 { 0 } else { ages[button] }
  }

  @press_ages = ages
}

inline fn lengthened(run: PackedRun, frames: u8) -> PackedRun {
  u16(min(Int(run) + Int(frames) * one_frame, longest_run + Int(run % one_frame)))
}

// The buttons whose latest press was at most this many frames ago.
pub inline fn Trail.pressed_within(self, frames: u8) -> Buttons {
  claim every button in 0..button_count {
    has_bit(result, button) == (@press_ages[button] <= frames)
  }

  var ages = [long_ago; 16]
  for button in 0..button_count { ages[button] = @press_ages[button] }
  Buttons.wrap(masks.bitmask_x16(button => ages[button] <= frames))
}

pub inline fn Trail.past(self) -> Past {
  // In two copies of the ring, the runs can be read in order by one vector.
  var twice = [PackedRun(0); 2 * run_count]
  for run in 0..run_count { twice[run] = @runs[run] }
  for run in 0..run_count { twice[run_count + run] = @runs[run] }

  var sticks = [u16(0); run_count], lengths = [Length<1>(0); run_count]
  for run in 0..run_count {
    packed = twice[@newest + 1 + run]
    lengths[run] = Length<1>(packed / one_frame)
    sticks[run] = if packed < one_frame { 0 } else { u16(1) << (packed % one_frame) }
  }

  // Each run's length, with those of all the later ones.
  totals = plus_later<16>(plus_later<8>(plus_later<4>(plus_later<2>(plus_later<1>(lengths)))))
  var firsts = [Frame(0); run_count], lasts = [Frame(0); run_count]
  for run in 0..run_count {
    firsts[run] = 1 - totals[run]
    lasts[run] = lengths[run] - totals[run]
  }

  var presses = [PressFrame(0); button_count]
  for button in 0..button_count { presses[button] = -i16(@press_ages[button]) }
  Past { sticks, firsts, lasts, presses, has_forgotten: sticks[0] != 0 }
}

inline fn plus_later<runs>(frames: [Length<runs>; run_count]) -> [Length<2 * runs>; run_count] {
  var later = [Length<runs>(0); run_count], sums = [Length<2 * runs>(0); run_count]
  for run in 0..run_count {
    later[run] = if run + runs < run_count { frames[(run + runs) % run_count] } else { 0 }
  }

  for run in 0..run_count { sums[run] = frames[run] + later[run] }
  sums
}

// The runs that are in one of a set of directions.
pub inline fn Past.visits(self, directions: Directions) -> Runs {
  masks.bitmask_x32(run => @sticks[run] & directions != 0)
}

pub inline fn Past.begun_by(self, frame: Horizon) -> Runs {
  limit = i16(frame)
  masks.bitmask_x32(run => @firsts[run] <= limit)
}

pub inline fn Past.lasting_to(self, frame: Horizon) -> Runs {
  limit = i16(frame)
  masks.bitmask_x32(run => @lasts[run] >= limit)
}

// When the stick first came to these directions, without leaving them for more than `slip` frames
// at a time between then and a visit that began on this frame.
pub inline fn Past.held_since(self, directions: Directions, began: Frame, slip: u8) -> Int {
  var since: Frame = began
  for run in reverse 0..run_count {
    if @sticks[run] & directions != 0 and 0 < Int(since) - @lasts[run] <= Int(slip) + 1 {
      since = @firsts[run]
    }
  }

  since
}

// The earliest of these buttons' latest presses, or 0 if there are no buttons.
pub inline fn Past.first_press(self, buttons: Buttons) -> Press { @press_after(buttons, -256) }

// The earliest of these buttons' latest presses that came after a frame, or else 0.
pub inline fn Past.press_after(self, buttons: Buttons, frame: Int) -> Press {
  claim result == 0 or result > frame

  var first: Press = 0, left = buttons
  while left != 0 {
    press = Int(@presses[left.trailing_zeros()])
    first = min(first, if press > frame { press } else { 0 })
    left &= left - 1
  }

  first
}
