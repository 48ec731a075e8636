// What can go wrong with an attempt at a move, as data and in words.
import ./moves { Catalog, MoveId }

// Each Size is a step's position in the motion, from 0.
pub type Cause =
  | late_step(Size)
  | missed_step(Size)
  | short_charge(Size)
  | long_slip(Size)
  | late_press
  | slow_chord
  // With these two, the gesture did match.
  | outranked_by(MoveId)
  | press_already_used

// What went wrong, and by how many frames if it was the timing.
pub data Fault { cause: Cause, frames: Int = 0 }

// Whether a fault names only steps that this move has, and moves that are in the catalog.
pub fn fits(catalog: Catalog, move: MoveId, fault: Fault) -> Bool {
  require move < catalog.gestures.size

  match fault.cause {
    :late_step(index) | :missed_step(index) | :short_charge(index) | :long_slip(index) =>
      index < catalog.gestures[move].step_count()
    :outranked_by(winner) => winner < catalog.gestures.size
    :late_press | :slow_chord | :press_already_used => true
  }
}

// Puts a move's faults into words.
pub fn explain(catalog: Catalog, move: MoveId, faults: [Fault]) -> Text {
  require move < catalog.gestures.size, faults.all(fault => fits(catalog, move, fault))

  // That's room for most, so the text seldom has to grow.
  var words = ""
  words.reserve(32 + 64 * faults.size)
  words.add("{catalog.name(move)}: ")
  for index, fault in faults {
    if index > 0 { words.add(", and ") }
    describe(catalog, move, fault, edit words)
  }

  words
}

inline fn describe(catalog: Catalog, move: MoveId, fault: Fault, edit words: Text) {
  match fault.cause {
    :late_step(index) => {
      add_step(catalog, move, index, edit words)
      words.add(" came ")
      add_frames(fault.frames, edit words)
      words.add(" late")
    }
    :missed_step(index) => {
      add_step(catalog, move, index, edit words)
      words.add(" was missed")
    }
    :short_charge(index) => {
      add_step(catalog, move, index, edit words)
      words.add(" needed holding for ")
      add_frames(fault.frames, edit words)
      words.add(" more")
    }
    :long_slip(index) => {
      words.add("the stick slipped off ")
      add_step(catalog, move, index, edit words)
      words.add(" for ")
      add_frames(fault.frames, edit words)
      words.add(" too long")
    }
    :late_press => {
      words.add("the press came ")
      add_frames(fault.frames, edit words)
      words.add(" late")
    }
    :slow_chord => {
      words.add("the presses were ")
      add_frames(fault.frames, edit words)
      words.add(" too far apart")
    }
    :outranked_by(winner) => words.add("{catalog.name(winner)} took priority")
    :press_already_used => words.add("one of its presses had already made a move")
  }
}

fn add_step(catalog: Catalog, move: MoveId, index: Size, edit words: Text) {
  require move < catalog.gestures.size, index < catalog.gestures[move].step_count()

  words.add("step {index + 1} (")
  catalog.add_label(move, index, edit words)
  words.push(')')
}

// The search never gives a number that needs a comma, but a caller can make up a fault.
fn add_frames(frames: Int, edit words: Text) {
  if 2 <= frames < 1000 {
    words.add("{frames} frames")
  } else {
    words.add(frames.with_noun("frame", "frames"))
  }
}
