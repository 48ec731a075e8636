// Recognizes a fighting game's moves from its stick and buttons, one frame at a time.
//
// A Reader is a compiled list of moves, and never changes. All that does change is in a State,
// which is a small plain value: save it by assigning it, and roll back by assigning it again.
//
// This file is the public interface. frame.stet reads a frame, and near_misses.stet explains one.

pub module

import masks
import ./arbiter { Arbiter, Match }
import ./bank { Banks, Change }
import ./compiler { Machine, Rank }
import ./counters { Counters, Lanes, lane_count }
import ./faults
import ./input { Rest, all_buttons, longest_rest }
import ./keeper { Fate, Keeper }
import ./move_set { members_of }
import ./moves { Catalog }
import ./proofs/choosing { Tables }
import ./proofs/lane_spec/board { Board, asks_for, is_chained }
import ./proofs/lane_spec/sifting { Sifting }
import ./proofs/lane_spec/snapshot {
  FrameResult, Line, Rival, Snapshot, best_of, blank, everything, first_completed, makes_anew,
  renews, rival_at,
}
import ./recap { Recap }
import ./search { Search }
import ./trail { Trail }

part frame, near_misses, proofs/frames

pub type StepFrames = moves.StepFrames

pub type Direction = input.Direction
pub type Buttons = input.Buttons
pub type Input = input.Input
pub type Move = moves.Move
pub type MoveId = moves.MoveId
pub type MoveSet<banks> = move_set.MoveSet<banks>
pub type Frames = moves.Frames
pub type Timing = moves.Timing
pub type ExtraTime = moves.ExtraTime
pub type CompileError = moves.CompileError
pub type Cause = faults.Cause
pub type Fault = faults.Fault

pub data NearMiss { move: MoveId, faults: List<Fault> }

// Each bank has room for about 20 moves. If there are too few, `new` says how many it needs.
pub type Reader<banks> {
  catalog: Catalog,
  machine: Machine<banks>,
  fingerprint: u64,
  release_buttons: Buttons,
} where banks > 0 and machine.ranks.size == catalog.moves.size
  claim every owner in @machine.layout.owners { owner == 0 or owner < @catalog.moves.size }
  claim every checked in @catalog.moves { checked.step_count() <= lane_count }

// One player's progress through every move.
pub type State<banks> {
  progress: Banks<banks>,
  keeper: Keeper<banks> = Keeper<banks>.new(),
  arbiter: Arbiter<banks> = Arbiter<banks>.new(),
  recap: Recap<banks> = Recap<banks> {},
  recent: Trail = Trail.new(),
  previous: Input = Input {},
  // The buttons that are down and could finish a move by being let go. Letting go of any other is
  // no change, and that includes one that was already down when the state started over.
  armed: Buttons = 0,
  // Where the stick was before the latest frame that was read in full, and what was let go on it.
  came_from: Direction = :neutral,
  released: Buttons = 0,
  // Most frames are a rest, on which only the banks advance. The arbiter and the trail catch up
  // afterward. A frame that would pass the limit is read in full, as a game's first has to be.
  rested: Rest = 0,
  rest_limit: Rest = 0,
  // Whether the latest frame that was read in full had a set, or came right after one.
  set_use: SetUse = :no_set,
  // That of the reader that read the latest frame. With other moves, the lanes mean other things.
  fingerprint: u64 = 0,
}

State is Equal

// Compiles the moves for one player. Readers whose moves differ only in their names and timing can
// take over each other's states, so a setting can change in the middle of a match.
pub fn Reader.new<banks>(move_list: [Move], extra: ExtraTime = ExtraTime {}) -> Reader<banks>
    fails CompileError {
  require banks > 0
  claim never panics
  claim terminates
  claim if succeeds { result.is_for(move_list, extra) }

  catalog = Catalog.new(move_list, extra)
  machine = compiler.compile<banks>(move_list, proof_only(extra), catalog)
  Reader {
    catalog,
    machine,
    fingerprint: moves.fingerprint(move_list),
    release_buttons: moves.release_buttons(move_list),
  }
}

// A player whose stick is at rest, with no button down.
pub fn State.new<banks>() -> State<banks> { State { progress: Banks<banks> {} } }

// Whether the state is new, or was last advanced by a reader of the same moves.
pub fn Reader.can_continue<banks>(self, state: State<banks>) -> Bool {
  state.fingerprint == @fingerprint or state == State<banks>.new()
}

// The input on the latest frame.
pub spec fn State.held<banks>(self) -> Input { @previous }

// Whether a state is new, or else was last advanced with moves that hash differently.
internal spec fn State.is_new_to<banks>(self, move_list: [Move]) -> Bool {
  self == State<banks>.new() or @fingerprint != moves.fingerprint(move_list)
}

// Reads one frame, and returns the move that comes out on it, if any. With no set, all moves are
// allowed. A state that this reader can't continue starts over.
pub inline fn Reader.advance<banks>(
  self,
  edit state: State<banks>,
  now: Input,
  allowed: MoveSet<banks>? = none,
) -> MoveId? uses nothing {
  claim never allocates
  claim never panics
  claim terminates
  claim state.held() == now

  // A frame does what the lane spec does.
  claim if @can_trust(old state) {
    played = @resume(old state)
      .advance(@machine.buttons, @machine.buffers, @release_buttons, now, members_of(allowed))
    state.fingerprint == @fingerprint and @has_played(played, state, result)
  }

  if state.fingerprint != @fingerprint { state.start_over(@fingerprint) }
  prove if @can_trust(old state) { @is_sound(state) and @snapshot(state) == @resume(old state) }
  @read_frame(edit state, now, allowed)
}

// Whether the latest frame completed a move's gesture, even if another move outranked it.
pub fn Reader.has_matched<banks>(self, state: State<banks>, move: MoveId) -> Bool {
  require move < @move_count()
  claim never panics
  claim result
    == (state.fingerprint == @fingerprint
      and @snapshot(state).board.has_completed(@snapshot(state).change, @machine.ranks[move]))

  if state.rested > 0 or state.fingerprint != @fingerprint { return false }
  rank = @machine.ranks[move]
  matched = state.progress.matched(@machine.layout, rank / lane_count, state.latest_change())
  counters.includes(matched, rank % lane_count)
}

// The moves that the player nearly made on the latest frame, highest priority first. No fault is
// more than `margin` frames. This searches and allocates, so leave it out of a rollback's replay.
pub fn Reader.near_misses<banks>(self, state: State<banks>, margin: Frames = 15) -> List<NearMiss> {
  claim never panics
  claim terminates

  // Most frames are a rest, on which no attempt or kept gesture ends.
  if state.rested > 0 or state.fingerprint != @fingerprint { return [] }
  @find_near_misses(state, margin)
}

// Puts one of this reader's near misses into words, as in "fireball: the press came 2 frames late".
pub fn Reader.explain<banks>(self, miss: NearMiss) -> Text {
  require miss.move < @move_count()
  claim never panics

  faults.explain(@catalog, miss.move, miss.faults)
}

pub fn Reader.move_count<banks>(self) -> Size { @catalog.moves.size }
