// Recognizes a fighting game's moves from its stick and buttons, one frame at a time.
//
// A Reader is a compiled list of moves, and never changes. All that does change is in a State,
// which is a small plain value: save it by assigning it, and roll back by assigning it again.

pub module

import masks
import ./arbiter { Arbiter, Match }
import ./bank { Bank, Change }
import ./compiler { Machine, Rank }
import ./counters { Lanes, lane_count }
import ./faults
import ./input
import ./moves { Gesture }
import ./search { Search }
import ./trail { Trail }

pub type StepFrames = moves.StepFrames

pub type Direction = input.Direction
pub type Buttons = input.Buttons
pub type Input = input.Input
pub type Move = moves.Move
pub type MoveId = moves.MoveId
pub type Frames = moves.Frames
pub type Timing = moves.Timing
pub type ExtraTime = moves.ExtraTime
pub type CompileError = moves.CompileError
pub type Cause = faults.Cause
pub type Fault = faults.Fault

pub data NearMiss { move: MoveId, faults: List<Fault> }

// Each bank has room for about 20 moves. If there are too few, `new` says how many it needs.
pub type Reader<banks> { gestures: List<Gesture>, machine: Machine<banks> } where banks > 0

// One player's progress through every move.
pub type State<banks> {
  progress: [Bank; banks],
  arbiter: Arbiter = Arbiter.new(),
  recent: Trail = Trail.new(),
  previous: Input = Input {},
}

State is Equal

// Compiles the moves for one player. Readers whose moves differ only in their timing can take over
// each other's states, so a setting can change in the middle of a match.
pub fn Reader.new<banks>(move_list: [Move], extra: ExtraTime = ExtraTime {}) -> Reader<banks>
    fails CompileError {
  require banks > 0

  gestures = move_list.map(move => moves.check(move, extra))
  Reader { machine: compiler.compile<banks>(gestures), gestures }
}

// A player whose stick is at rest, with no button down.
pub fn State.new<banks>() -> State<banks> { State { progress: [Bank {}; banks] } }

// Reads one frame, and returns the move that comes out on it, if any.
pub simd fn Reader.advance<banks>(self, edit state: State<banks>, now: Input) -> MoveId?
    uses nothing {
  claim never allocates
  claim state.buttons_down() == now.buttons

  // Each move is paid for with a press of each of its buttons.
  claim every button in 0..8 {
    @presses_in_hand(state.arbiter, button) + Int(@uses_button(result, button))
      <= @presses_in_hand(old state.arbiter, button)
        + Int(has_bit(now.buttons, button) and not has_bit((old state).buttons_down(), button))
  }

  change = Change {
    stick: now.stick,
    has_moved: now.stick != state.previous.stick,
    pressed: now.buttons & ~state.previous.buttons,
  }

  state.previous = now
  state.recent.record(change)
  state.arbiter.begin_frame(change.pressed)

  // A leader that's already free to go comes out first, and doesn't compete with what follows it.
  earlier = @release_leader(edit state)
  spec before = state.arbiter
  for index in 0..banks {
    invariant @gains_no_press(before, state.arbiter)

    state.progress[index].advance(@machine.layouts[index], change)
    @offer_matches(edit state.arbiter, index, state.progress[index].matched)
  }

  rank = earlier else @release_leader(edit state)
  @machine.owners[try rank]
}

// Whether the latest frame completed a move's gesture, even if another move outranked it.
pub fn Reader.has_matched<banks>(self, state: State<banks>, move: MoveId) -> Bool {
  require move < @move_count()

  rank = @machine.ranks[move]
  counters.includes(state.progress[rank / lane_count].matched, rank % lane_count)
}

// The moves that the player nearly made on the latest frame, highest priority first. No fault is
// more than `margin` frames. This searches and allocates, so leave it out of a rollback's replay.
pub fn Reader.near_misses<banks>(self, state: State<banks>, margin: Frames = 15) -> List<NearMiss> {
  change = Change {
    stick: state.previous.stick,
    has_moved: state.recent.has_arrived(),
    pressed: state.recent.pressed(),
  }

  // An attempt ends with a press or with the stick's arrival, so most frames end none.
  if not change.has_moved and change.pressed == 0 { return [] }
  @find_near_misses(state, change, margin)
}

// Puts one of this reader's near misses into words, as in "fireball: the press came 2 frames late".
pub fn Reader.explain<banks>(self, miss: NearMiss) -> Text {
  require miss.move < @move_count()

  reasons = miss.faults.map(fault => faults.describe(fault, miss.move, @gestures))
  "{@gestures[miss.move].name}: {reasons.join(", and ")}"
}

pub fn Reader.move_count<banks>(self) -> Size { @gestures.size }

simd fn Reader.find_near_misses<banks>(
  self,
  state: State<banks>,
  change: Change,
  margin: Frames,
) -> List<NearMiss> {
  var triggered = [Lanes(0); banks], any: Lanes = 0
  for index in 0..banks {
    triggered[index] = @machine.layouts[index].triggered_by(change)
    any |= triggered[index]
  }

  if any == 0 { return [] }
  if state.arbiter.overtaken is some(rank) {
    triggered[rank / lane_count] |= u64(1) << (rank % lane_count)
  }

  var misses = List<NearMiss>(), search = Search.new(state.recent.past(), margin)
  for index in 0..banks {
    var left = triggered[index]
    while left != 0 {
      lane = masks.first_set_bit(left)
      left = masks.clear_first_set_bit(left)
      rank = Rank(index * lane_count + lane)
      move = @machine.owners[rank]
      has_competed =
        counters.includes(state.progress[index].matched, lane) or state.arbiter.overtaken == rank
      found = if has_competed {
        @loss(state.arbiter, rank)
      } else {
        search.diagnose(@gestures[move])
      }

      if not found.is_empty() { misses.push(NearMiss { move, faults: found }) }
    }
  }

  misses
}

// Why a gesture that matched didn't come out, unless it did or still may.
inline fn Reader.loss<banks>(self, judge: Arbiter, rank: Rank) -> List<Fault> {
  match judge.verdict(rank) {
    :accepted => []
    :outranked_by(winner) => [Fault { cause: :outranked_by(@machine.owners[winner]) }]
    :press_already_used => [Fault { cause: :press_already_used }]
  }
}

inline fn Reader.offer_matches<banks>(self, edit judge: Arbiter, bank_index: Size, matched: Lanes) {
  claim @gains_no_press(old judge, judge)

  var left = matched
  while left != 0 {
    rank = Rank(bank_index * lane_count + masks.first_set_bit(left))
    judge.offer(Match { rank, presses: @gestures[@machine.owners[rank]].buttons })
    left = masks.clear_first_set_bit(left)
  }
}

inline fn Reader.release_leader<banks>(self, edit state: State<banks>) -> Rank? {
  state.arbiter.release(leader => @is_contested(state.progress, leader))
}

// Whether a chord that outranks the leader could still use one of its presses.
fn Reader.is_contested<banks>(self, progress: [Bank; banks], leader: Match) -> Bool {
  for index in 0..banks {
    open = progress[index].open_chords(@machine.layouts[index], leader.presses)
    if open != 0 {
      return index * lane_count + masks.first_set_bit(open) < leader.rank
    }
  }

  false
}

// The claims are written in terms of these definitions, which are never compiled.

pub spec fn State.buttons_down<banks>(self) -> Buttons { @previous.buttons }

pub spec fn Reader.uses_button<banks>(self, move: MoveId?, button: Int) -> Bool {
  move is some(id) and @gestures.get(id) is some(gesture) and has_bit(gesture.buttons, button)
}

// How many moves could still come out on the presses that a button has had.
pub spec fn Reader.unused_presses<banks>(self, state: State<banks>, button: Int) -> Int {
  @presses_in_hand(state.arbiter, button)
}

// The leader may hold one press, and there may be a free one besides.
spec fn Reader.presses_in_hand<banks>(self, judge: Arbiter, button: Int) -> Int {
  is_unspent = has_bit(judge.unspent, button)
  if judge.leader is some(leader) and @uses_button(@machine.owners.get(leader.rank), button) {
    1 + Int(is_unspent and not has_bit(leader.presses, button))
  } else {
    Int(is_unspent)
  }
}

spec fn Reader.gains_no_press<banks>(self, before: Arbiter, after: Arbiter) -> Bool {
  every button in 0..8 {
    @presses_in_hand(after, button) <= @presses_in_hand(before, button)
  }
}
