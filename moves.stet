// Moves as a designer describes them, and the checks that they have to pass.
import ./counters { lane_count }
import ./input { Buttons }
import ./motion { Step, Unreadable }

// The longest allowance that a counter can time, which is over four seconds at 60 frames a second.
pub const max_allowance = 254

pub type Frames = Int where 0 <= it <= max_allowance
pub type StepFrames = Frames where it >= 1

pub data Timing {
  // From one step of the motion to the next.
  step: StepFrames = 8,
  // From the motion's last step to each of the presses.
  press: Frames = 8,
  // From the first press of a chord to its last.
  chord: Frames = 2,
  // How long the stick may leave a charge at a time. Those frames don't add to the charge.
  slip: Frames = 0,
}

// The frames that one player needs on top of every move's own allowances.
pub data ExtraTime { step: Frames = 0, press: Frames = 0, chord: Frames = 0, slip: Frames = 0 }

// Returns none if an allowance would be too long to time.
fn Timing.plus(self, extra: ExtraTime) -> Timing? {
  Timing {
    step: try StepFrames.of(@step + extra.step),
    press: try Frames.of(@press + extra.press),
    chord: try Frames.of(@chord + extra.chord),
    slip: try Frames.of(@slip + extra.slip),
  }
}

pub data Move {
  name: Text,
  // In keypad notation, such as "236" or "1/4/7(45) 6".
  motion: Text = "",
  // All of these have to be pressed.
  buttons: Buttons = 0,
  // The highest wins, and a tie goes to the move that's listed first.
  priority: Int = 0,
  timing: Timing = Timing {},
}

// A move's position in the designer's list.
pub type MoveId = Size

// Each Text is the name of the move that's at fault.
pub type CompileError =
  | unreadable_motion(Text, Int)
  | no_trigger(Text)
  | too_many_steps(Text)
  | allowance_too_long(Text)
  | needs_banks(Int)

CompileError is Shown {
  fn text(self) -> Text {
    match self {
      :unreadable_motion(name, at) => "{name}: can't read the motion at byte {at}"
      :no_trigger(name) => "{name}: a move has to end with a button or a tap of the stick"
      :too_many_steps(name) => "{name}: a move has to fit in {lane_count} lanes"
      :allowance_too_long(name) => "{name}: an allowance can't be over {max_allowance} frames"
      :needs_banks(banks) => "these moves need a Reader<{banks}>"
    }
  }
}

// A move whose description has been read and checked.
pub data Gesture { name: Text, steps: List<Step>, buttons: Buttons, priority: Int, timing: Timing }

pub fn check(move: Move, extra: ExtraTime) -> Gesture fails CompileError {
  steps = motion.parse(move.motion) catch Unreadable(mistake) {
    fail :unreadable_motion(move.name, mistake.at)
  }

  ends_with_tap = steps.last() is some(last) and last.charge is none
  if move.buttons == 0 and not ends_with_tap { fail :no_trigger(move.name) }
  timing = move.timing.plus(extra) else fail :allowance_too_long(move.name)
  Gesture { name: move.name, steps, buttons: move.buttons, priority: move.priority, timing }
}
