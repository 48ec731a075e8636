// Recognizes a fighting game's moves from its stick and buttons, one frame at a time.
//
// A Reader is a compiled list of moves, and never changes. All that does change is in a State,
// which is a small plain value: save it by assigning it, and roll back by assigning it again.

pub module

import ./bank { Bank, Change }
import ./compiler { Machine, Rank }
import ./counters { lane_count }
import ./input
import ./moves { Gesture }

pub type StepFrames = moves.StepFrames

pub type Direction = input.Direction
pub type Buttons = input.Buttons
pub type Input = input.Input
pub type Move = moves.Move
pub type MoveId = moves.MoveId
pub type Frames = moves.Frames
pub type Timing = moves.Timing
pub type CompileError = moves.CompileError

// Each bank has room for about 20 moves. If there are too few, `new` says how many it needs.
pub type Reader<banks> { gestures: List<Gesture>, machine: Machine<banks> }

// One player's progress through every move.
pub type State<banks> { progress: [Bank; banks], previous: Input = Input {} }

State is Equal

pub fn Reader.new<banks>(move_list: [Move]) -> Reader<banks> fails CompileError {
  gestures = move_list.map(move => moves.check(move))
  Reader { machine: compiler.compile<banks>(gestures), gestures }
}

// A player whose stick is at rest, with no button down.
pub fn State.new<banks>() -> State<banks> { State { progress: [Bank {}; banks] } }

// Reads one frame, and returns the move that comes out on it, if any.
pub fn Reader.advance<banks>(self, edit state: State<banks>, now: Input) -> MoveId? {
  change = Change {
    stick: now.stick,
    has_moved: now.stick != state.previous.stick,
    pressed: now.buttons & ~state.previous.buttons,
  }

  state.previous = now
  for index in 0..banks {
    state.progress[index].advance(@machine.layouts[index], change)
  }

  @machine.owners[try best_match(state)]
}

// Whether the latest frame completed a move's gesture, even if another move outranked it.
pub fn Reader.has_matched<banks>(self, state: State<banks>, move: MoveId) -> Bool {
  require move < @move_count()

  rank = @machine.ranks[move]
  (state.progress[rank / lane_count].matched >> (rank % lane_count)) & 1 == 1
}

pub fn Reader.move_count<banks>(self) -> Size { @gestures.size }

fn best_match<banks>(state: State<banks>) -> Rank? {
  for index in 0..banks {
    matched = state.progress[index].matched
    if matched != 0 { return Rank(index * lane_count + matched.trailing_zeros()) }
  }

  none
}
