// Moves as a designer describes them, and the checks that they have to pass.
import fnv
import splitmix
import ./counters { lane_count }
import ./input { Buttons, button_count }
import ./motion { Step, Unreadable, are_as_written }
import ./notation { steps_of }

// The longest allowance that a counter can time, which is over four seconds at 60 frames a second.
pub const max_allowance = 254

pub type Frames = Int where 0 <= it <= max_allowance
pub type StepFrames = Frames where it >= 1

pub data Timing {
  // From one step of the motion to the next.
  step: StepFrames = 8,
  // From the motion's last step to each of the presses, or to letting go.
  press: Frames = 8,
  // From the first press of a chord to its last.
  chord: Frames = 2,
  // How long the stick may leave a charge at a time. Those frames don't add to the charge.
  slip: Frames = 0,
  // From the gesture's match until its move is allowed.
  buffer: Frames = 0,
}

// The frames that one player needs on top of every move's own allowances.
pub data ExtraTime {
  step: Frames = 0,
  press: Frames = 0,
  chord: Frames = 0,
  slip: Frames = 0,
  buffer: Frames = 0,
}

// Returns none if an allowance would be too long to time.
fn Timing.plus(self, extra: ExtraTime) -> Allowances? {
  Allowances {
    step: u8(try Frames.of(@step + extra.step)),
    press: u8(try Frames.of(@press + extra.press)),
    chord: u8(try Frames.of(@chord + extra.chord)),
    slip: u8(try Frames.of(@slip + extra.slip)),
    buffer: u8(try Frames.of(@buffer + extra.buffer)),
  }
}

pub data Move {
  name: Text,
  // In keypad notation, such as "236" or "1/4/7(45) 6".
  motion: Text = "",
  // All of these have to be pressed.
  buttons: Buttons = 0,
  // The highest wins, and a tie goes to the move that's listed first.
  priority: Int = 0,
  timing: Timing = Timing {},
  // Whether letting go of the button finishes it too. It needs a motion and exactly one button.
  on_release: Bool = false,
}

// A move's position in the designer's list.
pub type MoveId = Size

// A hash of all that a state's meaning depends on, which leaves out the moves' names and timing.
pub fn fingerprint(moves: [Move]) -> u64 {
  var hash: u64 = 0
  for move in moves {
    hash = splitmix.mix(hash ^ u64.wrap(move.priority)) ^ move.buttons
    hash ^= u64(Int(move.on_release)) << button_count
    hash = fnv.hash_64(move.motion, earlier: splitmix.mix(hash +% splitmix.increment))
  }

  hash
}

// The buttons of the moves that can be finished by letting go.
pub fn release_buttons(moves: [Move]) -> Buttons {
  claim result == buttons_on_release(moves, moves.size)

  var buttons: Buttons = 0
  for move in moves {
    if move.on_release { buttons |= move.buttons }
  }

  buttons
}

// The same, among the first `count` moves.
pub spec fn buttons_on_release(moves: [Move], count: Int) -> Buttons {
  opaque

  claim every id in 0..min(count, moves.size) {
    every button in 0..button_count {
      if moves[id].on_release and has_bit(moves[id].buttons, button) { has_bit(result, button) }
    }
  }

  if count <= 0 { return 0 }
  others = buttons_on_release(moves, count - 1)
  if moves.get(count - 1) is some(move) and move.on_release {
    others | move.buttons
  } else {
    others
  }
}

// Each Text is the name of the move that's at fault.
pub type CompileError =
  | unreadable_motion(Text, Int)
  | no_trigger(Text)
  | too_many_steps(Text)
  | allowance_too_long(Text)
  | needs_banks(Int)
  | unfit_for_release(Text)

CompileError is Shown {
  fn text(self) -> Text {
    match self {
      :unreadable_motion(name, at) => "{name}: can't read the motion at byte {at}"
      :no_trigger(name) => "{name}: a move has to end with a button or a tap of the stick"
      :too_many_steps(name) => "{name}: a move has to fit in {lane_count} lanes"
      :allowance_too_long(name) => "{name}: an allowance can't be over {max_allowance} frames"
      :needs_banks(banks) => "these moves need a Reader<{banks}>"
      :unfit_for_release(name) => "{name}: on_release needs a motion and exactly one button"
    }
  }
}

// A Timing, in a byte for each allowance.
pub type Allowance = u8 where it <= max_allowance

pub data Allowances {
  step: Allowance,
  press: Allowance,
  chord: Allowance,
  slip: Allowance,
  buffer: Allowance,
}

// A move whose description has been read and checked. Its steps and its text are in a Catalog.
pub data CheckedMove {
  buttons: Buttons,
  on_release: Bool,
  timing: Allowances,
  steps_start: Size,
  steps_end: Size,
  // The name is followed by the motion.
  name_start: Size,
  motion_start: Size,
  motion_end: Size,
} where steps_start <= steps_end and name_start <= motion_start <= motion_end

pub inline fn CheckedMove.step_count(self) -> Size { @steps_end - @steps_start }

// All of a reader's moves, in three blocks of memory.
pub type Catalog {
  pub readonly moves: List<CheckedMove> = [],
  all_steps: List<Step> = [],
  text: Text = "",
  pub readonly longest_chord: u8 = 0,
}
  where moves.all(
    checked => checked.steps_end <= all_steps.size and checked.motion_end <= text.size
  )
  claim every checked in @moves {
    @text.is_boundary(checked.name_start) and @text.is_boundary(checked.motion_start)
  }
  claim every checked in @moves {
    every index in checked.steps_start..checked.steps_end {
      checked.motion_start + @all_steps[index].end <= checked.motion_end
    }
  }

// In bytes, for a move's name and motion.
const usual_text_size = 16

pub fn Catalog.new(moves: [Move], extra: ExtraTime) -> Catalog fails CompileError {
  claim if succeeds {
    result.moves.size == moves.size and result.describes(moves, extra)
  }

  var catalog = Catalog {}
  catalog.moves.reserve_exact(moves.size)
  catalog.text.reserve(moves.size * usual_text_size)
  for move in moves { catalog.add(move, extra) }

  catalog.all_steps.shrink_to_fit()
  catalog.text.shrink_to_fit()
  catalog
}

fn Catalog.add(edit self, move: Move, extra: ExtraTime) fails CompileError {
  claim if succeeds { @moves.size == old @moves.size + 1 }
  claim if succeeds {
    (old @moves).is_prefix_of(@moves)
      and (old @all_steps).is_prefix_of(@all_steps)
      and @has_move(old @moves.size, move, extra)
  }

  steps_start = @all_steps.size
  motion.parse(move.motion, edit @all_steps) catch Unreadable(mistake) {
    fail :unreadable_motion(move.name, mistake.at)
  }

  ends_with_tap = @all_steps[steps_start..].last() is some(last) and last.is_tap()
  if move.buttons == 0 and not ends_with_tap { fail :no_trigger(move.name) }
  if move.on_release and (@all_steps.size == steps_start or move.buttons.count_ones() != 1) {
    fail :unfit_for_release(move.name)
  }

  timing = move.timing.plus(extra) else fail :allowance_too_long(move.name)

  if move.buttons.count_ones() > 1 { @longest_chord = max(@longest_chord, timing.chord) }
  name_start = @text.size
  @text.add(move.name)
  motion_start = @text.size
  @text.add(move.motion)
  @moves.push(CheckedMove {
    buttons: move.buttons,
    on_release: move.on_release,
    timing,
    steps_start,
    steps_end: @all_steps.size,
    name_start,
    motion_start,
    motion_end: @text.size,
  })
}

pub inline fn Catalog.steps(self, move: MoveId) -> [Step] {
  require move < @moves.size

  checked = @moves[move]
  @all_steps[checked.steps_start..checked.steps_end]
}

pub inline fn Catalog.name(self, move: MoveId) -> Str {
  require move < @moves.size

  checked = @moves[move]
  @text[checked.name_start..checked.motion_start]
}

// Adds a step's directions in words.
pub fn Catalog.add_label(self, move: MoveId, index: Size, edit words: Text) {
  require move < @moves.size, index < @moves[move].step_count()

  checked = @moves[move]
  written = @text.bytes[checked.motion_start..checked.motion_end]
  @all_steps[checked.steps_start + index].add_label(written, edit words)
}

// Whether a checked move is just what the designer wrote, with the player's extra time.
pub spec fn Catalog.has_move(self, id: Int, move: Move, extra: ExtraTime) -> Bool {
  checked = @moves.get(id) else return false
  written = steps_of(move.motion)
  checked.buttons == move.buttons
    and checked.on_release == move.on_release
    and checked.timing.step == move.timing.step + extra.step
    and checked.timing.press == move.timing.press + extra.press
    and checked.timing.chord == move.timing.chord + extra.chord
    and checked.timing.slip == move.timing.slip + extra.slip
    and checked.timing.buffer == move.timing.buffer + extra.buffer
    and are_as_written(@all_steps[checked.steps_start..checked.steps_end], written)
    and (move.buttons != 0 or (written.size > 0 and written[written.size - 1].charge == 0))
    and (not move.on_release or (written.size > 0 and move.buttons.count_ones() == 1))
}

pub spec fn Catalog.describes(self, moves: [Move], extra: ExtraTime) -> Bool {
  @moves.size == moves.size and every id, move in moves { @has_move(id, move, extra) }
}
