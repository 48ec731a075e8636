// What can go wrong with an attempt at a move, as data and in words.
import ./moves { Catalog, Frames, MoveId, max_allowance }

// Each Size is a step's position in the motion, from 0.
pub type Cause =
  | late_step(Size)
  | missed_step(Size)
  | short_charge(Size)
  | long_slip(Size)
  | late_press
  | slow_chord
  // With the rest, the gesture did match.
  | outranked_by(MoveId)
  | press_already_used
  | not_allowed
  | too_early

// What went wrong, and by how many frames if it was the timing.
pub data Fault { cause: Cause, frames: Int = 0 }

// The most frames that an attempt may take where it has this allowance. Anything slower is beyond
// the margin, or beyond what any setting could allow.
pub inline fn near_limit(allowance: u8, margin: Frames) -> Frames {
  min(Int(allowance) + margin, max_allowance)
}

// Puts a move's faults into words. A caller may make them up, or keep them from another reader, so
// they can name a step or a winner that isn't here.
pub fn explain(catalog: Catalog, move: MoveId, faults: [Fault]) -> Text {
  require move < catalog.moves.size

  // That's room for most, so the text seldom has to grow.
  var words = ""
  words.reserve(32 + 64 * faults.size)
  words.add("{catalog.name(move)}: ")
  for index, fault in faults {
    if index > 0 { words.add(", and ") }
    describe(catalog, move, fault, edit words)
  }

  words
}

inline fn describe(catalog: Catalog, move: MoveId, fault: Fault, edit words: Text) {
  match fault.cause {
    :late_step(index) => {
      add_step(catalog, move, index, edit words)
      words.add(" came ")
      add_frames(fault.frames, edit words)
      words.add(" late")
    }
    :missed_step(index) => {
      add_step(catalog, move, index, edit words)
      words.add(" was missed")
    }
    :short_charge(index) => {
      add_step(catalog, move, index, edit words)
      words.add(" needed holding for ")
      add_frames(fault.frames, edit words)
      words.add(" more")
    }
    :long_slip(index) => {
      words.add("the stick slipped off ")
      add_step(catalog, move, index, edit words)
      words.add(" for ")
      add_frames(fault.frames, edit words)
      words.add(" too long")
    }
    :late_press => {
      words.add("the press came ")
      add_frames(fault.frames, edit words)
      words.add(" late")
    }
    :slow_chord => {
      words.add("the presses were ")
      add_frames(fault.frames, edit words)
      words.add(" too far apart")
    }
    :outranked_by(winner) => {
      words.add(if winner < catalog.moves.size { catalog.name(winner) } else { "another move" })
      words.add(" took priority")
    }
    :press_already_used => words.add("one of its presses had already made a move")
    :not_allowed => words.add("it wasn't allowed")
    :too_early => {
      words.add("it was made ")
      add_frames(fault.frames, edit words)
      words.add(" too early")
    }
  }
}

fn add_step(catalog: Catalog, move: MoveId, index: Size, edit words: Text) {
  require move < catalog.moves.size

  words.add("step {index + 1}")
  if index >= catalog.moves[move].step_count() { return }
  words.add(" (")
  catalog.add_label(move, index, edit words)
  words.push(')')
}

// The search never gives a number that needs a comma, but a caller can make up a fault.
fn add_frames(frames: Int, edit words: Text) {
  if 2 <= frames < 1000 {
    words.add("{frames} frames")
  } else {
    words.add(frames.with_noun("frame", "frames"))
  }
}
