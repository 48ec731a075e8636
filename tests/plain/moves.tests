// The checks that a move has to pass.
import gestures { Buttons, CompileError, Direction, ExtraTime, Frames, Move, StepFrames, Timing }
import ./motion { Step, Unreadable }

pub const max_allowance = 254

// Returns none if an allowance would be too long to time.
fn plus(timing: Timing, extra: ExtraTime) -> Timing? {
  Timing {
    step: try StepFrames.of(timing.step + extra.step),
    press: try Frames.of(timing.press + extra.press),
    chord: try Frames.of(timing.chord + extra.chord),
    slip: try Frames.of(timing.slip + extra.slip),
    buffer: try Frames.of(timing.buffer + extra.buffer),
  }
}

// A move whose description has been read and checked.
pub data CheckedMove {
  name: Text,
  steps: List<Step>,
  buttons: Buttons,
  priority: Int,
  timing: Timing,
  on_release: Bool,
}

// Whether it's only a wobble to reach the last step from this direction.
pub fn CheckedMove.wobbles_from(self, left: Direction) -> Bool {
  has_it = @steps.reversed().map(step => step.directions.has(left))
  @buttons == 0 and has_it is [true] | [true, false, ..]
}

pub fn check(move: Move, extra: ExtraTime) -> CheckedMove fails CompileError {
  steps = motion.parse(move.motion) catch Unreadable(mistake) {
    fail :unreadable_motion(move.name, mistake.at)
  }

  ends_with_tap = steps.last() is some(last) and last.charge is none
  if move.buttons == 0 and not ends_with_tap { fail :no_trigger(move.name) }
  can_release = not steps.is_empty() and move.buttons.count_ones() == 1
  if move.on_release and not can_release { fail :unfit_for_release(move.name) }
  timing = plus(move.timing, extra) else fail :allowance_too_long(move.name)
  CheckedMove {
    name: move.name,
    steps,
    buttons: move.buttons,
    priority: move.priority,
    timing,
    on_release: move.on_release,
  }
}
