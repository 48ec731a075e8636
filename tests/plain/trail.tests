// A short memory of the player's inputs. It only serves to explain near misses, and has no say in
// which moves come out.
import gestures { Buttons, Direction }
import ./bank { Change, button_count }

pub const run_count = 32

// A run is packed as its length times 16, plus its direction. The length stops at 4,095 frames,
// which is far more than any allowance or charge.
const one_frame: u16 = 16
const longest_run: u16 = 4095 * one_frame

// An age stops here, which is beyond any chord allowance.
const long_ago: u8 = 255

pub type Trail {
  runs: [u16; run_count] = [u16(Int(Direction.neutral)); run_count],
  newest: u8 = 0,
  press_ages: [u8; button_count] = [long_ago; button_count],
} where newest < run_count

Trail is Equal

// The stick stayed in one place from the first of these frames to the last. Frames are counted from
// the latest, which is 0, so the earlier ones are negative.
pub data Run { stick: Direction, first: Int, last: Int }

pub fn Trail.new() -> Trail { Trail {} }

pub inline fn Trail.record(edit self, change: Change) {
  run = if change.has_moved { u16(Int(change.stick)) } else { @runs[@newest] }
  @newest = u8((@newest + Int(change.has_moved)) % run_count)
  @runs[@newest] = if run < longest_run { run + one_frame } else { run }
  for button in 0..button_count {
    is_pressed = (change.pressed >> button) & 1 == 1
    @press_ages[button] = if is_pressed { 0 } else { @press_ages[button].saturating_add(1) }
  }
}

// The runs that are remembered, oldest first.
pub fn Trail.recent_runs(self) -> List<Run> {
  var found = List<Run>(), last = 0
  for back in 0..run_count {
    packed = @runs[(@newest + run_count - back) % run_count]
    length = Int(packed / one_frame)
    if length == 0 { break }
    found.push(Run { stick: Direction.all[packed % one_frame], first: last - length + 1, last })
    last -= length
  }

  found.reversed()
}

// The frame of each of these buttons' latest press, or -255 for one that's older or never came.
pub fn Trail.press_frames(self, buttons: Buttons) -> List<Int> {
  var frames = List<Int>()
  for button, age in @press_ages {
    if (buttons >> button) & 1 == 1 { frames.push(-Int(age)) }
  }

  frames
}
