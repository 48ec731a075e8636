// What can go wrong with an attempt at a move, as data and in words.
import ./motion { Step }
import ./moves { Gesture, MoveId }

// Each Size is a step's position in the motion, from 0.
pub type Cause =
  | late_step(Size)
  | missed_step(Size)
  | short_charge(Size)
  | long_slip(Size)
  | late_press
  | slow_chord
  // With these two, the gesture did match.
  | outranked_by(MoveId)
  | press_already_used

// What went wrong, and by how many frames if it was the timing.
pub data Fault { cause: Cause, frames: Int = 0 }

// Puts a fault of one of the gestures into words.
pub fn describe(fault: Fault, move: MoveId, gestures: [Gesture]) -> Text {
  steps = gestures[move].steps
  frames = fault.frames.with_noun("frame", "frames")
  match fault.cause {
    :late_step(index) => "{step_label(steps, index)} came {frames} late"
    :missed_step(index) => "{step_label(steps, index)} was missed"
    :short_charge(index) => "{step_label(steps, index)} needed holding for {frames} more"
    :long_slip(index) => "the stick slipped off {step_label(steps, index)} for {frames} too long"
    :late_press => "the press came {frames} late"
    :slow_chord => "the presses were {frames} too far apart"
    :outranked_by(winner) => "{gestures[winner].name} took priority"
    :press_already_used => "one of its presses had already made a move"
  }
}

fn step_label(steps: [Step], index: Size) -> Text {
  "step {index + 1} ({steps[index].directions.map(direction => direction.label).join(" or ")})"
}
