// Recognizes a fighting game's moves from its stick and buttons, one frame at a time.
//
// A Reader is a compiled list of moves, and never changes. All that does change is in a State,
// which is a small plain value: save it by assigning it, and roll back by assigning it again.

pub module

import masks
import ./arbiter { Arbiter, Match }
import ./bank { Banks, Change }
import ./compiler { Machine, Rank }
import ./counters { Counters, Lanes, lane_count }
import ./faults
import ./input { Rest, all_buttons, longest_rest }
import ./keeper { Keeper }
import ./move_set { members_of }
import ./moves { Catalog }
import ./proofs/choosing { Tables }
import ./proofs/lane_spec/board { Board, asks_for, is_chained }
import ./proofs/lane_spec/sifting { Sifting }
import ./proofs/lane_spec/snapshot {
  FrameResult, Line, Rival, Snapshot, best_of, blank, everything, first_completed, makes_anew,
  renews, rival_at,
}
import ./search { Search }
import ./trail { Trail }

part proofs/frames

pub type StepFrames = moves.StepFrames

pub type Direction = input.Direction
pub type Buttons = input.Buttons
pub type Input = input.Input
pub type Move = moves.Move
pub type MoveId = moves.MoveId
pub type MoveSet<banks> = move_set.MoveSet<banks>
pub type Frames = moves.Frames
pub type Timing = moves.Timing
pub type ExtraTime = moves.ExtraTime
pub type CompileError = moves.CompileError
pub type Cause = faults.Cause
pub type Fault = faults.Fault

pub data NearMiss { move: MoveId, faults: List<Fault> }

// Each bank has room for about 20 moves. If there are too few, `new` says how many it needs.
pub type Reader<banks> {
  catalog: Catalog,
  machine: Machine<banks>,
  fingerprint: u64,
  release_buttons: Buttons,
} where banks > 0 and machine.ranks.size == catalog.moves.size
  claim every owner in @machine.layout.owners { owner == 0 or owner < @catalog.moves.size }
  claim every checked in @catalog.moves { checked.step_count() <= lane_count }

// One player's progress through every move.
pub type State<banks> {
  progress: Banks<banks>,
  keeper: Keeper<banks> = Keeper<banks>.new(),
  arbiter: Arbiter<banks> = Arbiter<banks>.new(),
  recent: Trail = Trail.new(),
  previous: Input = Input {},
  // The buttons that are down and could finish a move by being let go. Letting go of any other is
  // no change, and that includes one that was already down when the state started over.
  armed: Buttons = 0,
  // Where the stick was before the latest frame that was read in full, and what was let go on it.
  came_from: Direction = :neutral,
  released: Buttons = 0,
  // Most frames are a rest, on which only the banks advance. The arbiter and the trail catch up
  // afterward. A frame that would pass the limit is read in full, as a game's first has to be.
  rested: Rest = 0,
  rest_limit: Rest = 0,
  // Whether the game gave a set of allowed moves on the latest frame.
  had_set: Bool = false,
  // Whether the keeper saw the latest frame that was read in full. It skips those that can't
  // concern it.
  keeper_is_current: Bool = false,
  // That of the reader that read the latest frame. With other moves, the lanes mean other things.
  fingerprint: u64 = 0,
}

State is Equal

// Compiles the moves for one player. Readers whose moves differ only in their names and timing can
// take over each other's states, so a setting can change in the middle of a match.
pub fn Reader.new<banks>(move_list: [Move], extra: ExtraTime = ExtraTime {}) -> Reader<banks>
    fails CompileError {
  require banks > 0
  claim never panics
  claim terminates
  claim if succeeds { result.is_for(move_list, extra) }

  catalog = Catalog.new(move_list, extra)
  machine = compiler.compile<banks>(move_list, proof_only(extra), catalog)
  Reader {
    catalog,
    machine,
    fingerprint: moves.fingerprint(move_list),
    release_buttons: moves.release_buttons(move_list),
  }
}

// A player whose stick is at rest, with no button down.
pub fn State.new<banks>() -> State<banks> { State { progress: Banks<banks> {} } }

// Whether the state is new, or was last advanced by a reader of the same moves.
pub fn Reader.can_continue<banks>(self, state: State<banks>) -> Bool {
  state.fingerprint == @fingerprint or state == State<banks>.new()
}

// The input on the latest frame.
pub spec fn State.held<banks>(self) -> Input { @previous }

// Whether a state is new, or else was last advanced with moves that hash differently.
internal spec fn State.is_new_to<banks>(self, move_list: [Move]) -> Bool {
  self == State<banks>.new() or @fingerprint != moves.fingerprint(move_list)
}

// Reads one frame, and returns the move that comes out on it, if any. With no set, all moves are
// allowed. A state that this reader can't continue starts over.
pub inline fn Reader.advance<banks>(
  self,
  edit state: State<banks>,
  now: Input,
  allowed: MoveSet<banks>? = none,
) -> MoveId? uses nothing {
  claim never allocates
  claim never panics
  claim terminates
  claim state.held() == now

  // Whichever path it takes, a frame does what the lane spec does.
  claim if @can_trust(old state) {
    played = @resume(old state)
      .advance(@machine.buttons, @machine.buffers, @release_buttons, now, members_of(allowed))
    state.fingerprint == @fingerprint and @has_played(played, state, result)
  }

  if state.fingerprint != @fingerprint { state.start_over(@fingerprint) }
  prove if @can_trust(old state) { @is_sound(state) and @snapshot(state) == @resume(old state) }
  pressed = now.buttons & ~state.previous.buttons
  released = state.armed & ~now.buttons
  state.previous.buttons = now.buttons
  state.armed = (state.armed & now.buttons) | (pressed & @release_buttons)
  if allowed is not none or state.had_set {
    state.had_set = allowed is not none
    prove MoveSet<banks>.all().members() == everything(banks * lane_count)
    set = allowed else MoveSet<banks>.all()
    return @read_with_set(edit state, now.stick, pressed, released, set)
  }

  if pressed | released != 0 { return @read_any(edit state, now.stick, pressed, released) }
  if now.stick != state.previous.stick { return @read_stick(edit state, now.stick) }
  if state.rested >= state.rest_limit { return @read_any(edit state, now.stick, 0, 0) }
  @read_rest(edit state)
}

// Reads a frame on which nothing changed.
inline fn Reader.read_rest<banks>(self, edit state: State<banks>) -> MoveId? {
  spec change = Change.at_rest((old state).previous.stick)
  require state.rested < state.rest_limit
  claim @has_read(old state, change, state, result)

  proof if @is_sound(state) {
    rest_is_quiet(@snapshot(state), @machine.buttons, @machine.buffers)
  }

  state.rested += 1
  @rest(edit state.progress, state.previous.stick)
  rank = try state.arbiter.give_move_during(state.rested)

  // The next in line may already be free, which a rest wouldn't notice.
  if state.arbiter.leader is not none { state.rest_limit = 0 }
  @machine.layout.owners[rank]
}

// Forgets all but what the player is holding, which mustn't count as a press or an arrival again.
fn State.start_over<banks>(edit self, fingerprint: u64) {
  self = State {
    progress: Banks<banks> {},
    recent: Trail.new(@previous.stick),
    previous: @previous,
    came_from: @previous.stick,
    fingerprint,
  }
}

simd fn Reader.rest<banks>(self, edit progress: Banks<banks>, stick: Direction) {
  spec before = (old progress).board(@machine.layout)
  claim if before.is_settled(stick) {
    progress.board(@machine.layout) == before.after(Change.at_rest(stick))
  }

  progress.rest(@machine.layout, stick)
}

// Reads a frame in full, when all moves are allowed, and were on the frame before.
simd fn Reader.read_any<banks>(
  self,
  edit state: State<banks>,
  stick: Direction,
  pressed: Buttons,
  released: Buttons,
) -> MoveId? {
  claim state.previous.stick == stick
  claim @has_read(
    old state,
    Change { came_from: (old state).previous.stick, stick, pressed, released },
    state,
    result,
  )

  change = Change { came_from: state.previous.stick, stick, pressed, released }
  proof unfold @snapshot(state).read(@machine.buttons, @machine.buffers, change)
  proof settles(@snapshot(state).board, change)
  earlier = @begin_frame(edit state, change)
  matched = state.progress.advance(@machine.layout, change, usable: state.arbiter.unspent)
  made = @new_gestures(state.arbiter, matched, released)
  proof finds_the_first(
    as_int(first_rank(made)),
    made,
    @snapshot(old state).board,
    change,
    state.arbiter.unspent,
    state.arbiter.line(0),
  )
  @end_frame(edit state, change, made, earlier)
}

// Reads a frame on which the stick moved, and nothing was pressed or let go.
simd fn Reader.read_stick<banks>(self, edit state: State<banks>, stick: Direction) -> MoveId? {
  require stick != state.previous.stick
  claim state.previous.stick == stick
  claim @has_read(
    old state,
    Change { came_from: (old state).previous.stick, stick, pressed: 0 },
    state,
    result,
  )

  change = Change { came_from: state.previous.stick, stick, pressed: 0 }
  proof unfold @snapshot(state).read(@machine.buttons, @machine.buffers, change)
  proof settles(@snapshot(state).board, change)
  earlier = @begin_frame(edit state, change)
  matched = state.progress.steer(@machine.layout, change.came_from, stick)
  proof finds_the_first(
    as_int(first_rank(matched)),
    matched,
    @snapshot(old state).board,
    change,
    state.arbiter.unspent,
    state.arbiter.line(0),
  )
  @end_frame(edit state, change, matched, earlier)
}

// Reads a frame on which only some moves may be allowed, or the one after it.
simd fn Reader.read_with_set<banks>(
  self,
  edit state: State<banks>,
  stick: Direction,
  pressed: Buttons,
  released: Buttons,
  allowed: MoveSet<banks>,
) -> MoveId? {
  spec members = allowed.members()
  spec played = @snapshot(old state)
    .read_with_set(@machine.buttons, @machine.buffers, members, Change {
      came_from: (old state).previous.stick,
      stick,
      pressed,
      released,
    })

  claim state.previous == Input { ..(old state).previous, stick }
    and state.armed == (old state).armed
  claim state.fingerprint == (old state).fingerprint and @has_played(played, state, result)

  change = Change { came_from: state.previous.stick, stick, pressed, released }
  proof unfold @snapshot(state).read_with_set(@machine.buttons, @machine.buffers, members, change)
  proof settles(@snapshot(state).board, change)
  earlier = @begin_with_set(edit state, change, allowed)
  spec sifting = @snapshot(state).sifting(@machine.buffers, members)
  matched = state.progress.advance(@machine.layout, change, usable: all_buttons)
  rivals = state.keeper.sift(
    @machine,
    @new_gestures(state.arbiter, matched, released),
    pressed,
    state.arbiter.unspent,
    allowed,
    proof_only(sifting),
  )
  proof finds_the_best(as_int(first_rank(rivals)), rivals, sifting)
  prove rival_at(as_int(first_rank(rivals)), state.keeper.clocks) == best_of(sifting)
  move = @end_frame(edit state, change, rivals, earlier, allowed)
  state.keeper.end_frame(@machine.layout, state.arbiter.unspent)
  move
}

// A leader that's already free to go comes out first, and doesn't compete with what follows it.
inline fn Reader.begin_frame<banks>(
  self,
  edit state: State<banks>,
  change: Change,
) -> Rank<banks>? {
  claim state.rested == 0 and state.progress == (old state).progress
  claim state.fingerprint == (old state).fingerprint
    and state.buttons_down() == (old state).buttons_down()
  claim @frame_result(state, result) == @snapshot(old state).begin(@machine.buttons, change)

  @take_in(edit state, change, allowed: none)
  state.arbiter.give_move()
}

// Before that, the matches that aren't allowed leave the line.
inline fn Reader.begin_with_set<banks>(
  self,
  edit state: State<banks>,
  change: Change,
  allowed: MoveSet<banks>,
) -> Rank<banks>? {
  claim state.rested == 0 and state.progress == (old state).progress
  claim state.fingerprint == (old state).fingerprint
    and state.buttons_down() == (old state).buttons_down()
  claim @frame_result(state, result)
    == @snapshot(old state).begin_with_set(@machine.buttons, allowed.members(), change)

  @take_in(edit state, change, allowed)
  spec taken = @snapshot(state)
  dismissed = state.arbiter.dismiss(rank => allowed.has(@machine.layout.owners[rank]))
  state.keeper.begin_frame(dismissed)
  prove @snapshot(state) == taken.dismiss(allowed.members())
  state.arbiter.give_move()
}

// Brings the trail and the line up to date with a frame's input, and with any set that it has.
inline fn Reader.take_in<banks>(
  self,
  edit state: State<banks>,
  change: Change,
  allowed: MoveSet<banks>?,
) {
  claim state.rested == 0 and state.progress == (old state).progress
  claim state.fingerprint == (old state).fingerprint
    and state.buttons_down() == (old state).buttons_down()
  claim @snapshot(state)
    == @snapshot(old state).take_presses(@machine.buttons, members_of(allowed), change)

  state.keeper_is_current = allowed is not none
  state.came_from = change.came_from
  state.released = change.released
  state.previous.stick = change.stick
  state.recent.record(state.rested, change)
  state.arbiter.begin_frame(
    state.rested,
    change.pressed,
    allowed is not none,
    waiting => @wait_for(state.progress, waiting, allowed),
  )
  state.rested = 0
}

// A frame's matches, without those that are set aside.
inline fn Reader.new_gestures<banks>(
  self,
  judge: Arbiter<banks>,
  matched: [Lanes; banks],
  released: Buttons,
) -> [Lanes; banks] {
  claim every bank in 0..banks {
    every lane in 0..lane_count {
      at = bank * lane_count + lane
      job = @machine.layout.jobs[at]
      if job.on_release and asks_for(job, ~judge.unspent) {
        not has_bit(result[bank], lane) or has_bit(matched[bank], lane)
      } else {
        has_bit(result[bank], lane)
          == (has_bit(matched[bank], lane) and not judge.line(0).sets_aside(job, released, at))
      }
    }
  }

  if released == 0 { return matched }
  aside = @machine.layout.set_aside(released, button => judge.holder(button))
  var made = matched
  for bank in 0..banks { made[bank] &= ~aside[bank] }
  made
}

// Only the frame's best match goes on to the line.
inline fn Reader.end_frame<banks>(
  self,
  edit state: State<banks>,
  change: Change,
  matched: [Lanes; banks],
  earlier: Rank<banks>?,
  allowed: MoveSet<banks>? = none,
) -> MoveId? {
  spec buffers = if allowed is none { @machine.buffers } else { (old state).keeper.clocks }
  spec best = rival_at(as_int(first_rank(matched)), buffers)
  spec played = @frame_result(old state, earlier).end(@machine.buttons, members_of(allowed), best)
  claim state.fingerprint == (old state).fingerprint
    and state.buttons_down() == (old state).buttons_down()
  claim if (old state).rested == 0 and change == (old state).latest_change() {
    if not @machine.layout.can_rest[Int(change.stick)]
        or @snapshot(old state).board.is_settled(change.stick) {
      @has_played(played, state, result)
    }
  }

  state.arbiter.tick(rank => @renews(state.progress, change, rank))
  if first_rank(matched) is some(rank) and state.arbiter.can_spend(@machine.buttons[rank]) {
    buffer = if allowed is none { @machine.buffer(rank) } else { state.keeper.buffer(rank) }
    rival = Match<banks> { rank, presses: @machine.buttons[rank], buffer }
    state.arbiter.offer(rival, @wait_for(state.progress, rival, allowed))
  }

  prove if state.rested == 0 and change == state.latest_change() {
    @snapshot(state) == @snapshot(old state)
      .tick(@machine.buttons)
      .offer(@machine.buttons, members_of(allowed), best)
  }

  rank = earlier else state.arbiter.give_move()
  can_rest = @machine.layout.can_rest[Int(change.stick)] & (not state.arbiter.is_due())
  state.rest_limit = if can_rest { longest_rest } else { 0 }
  @machine.layout.owners[try rank]
}

// Whether the frame that the banks have just read presses one of this move's buttons, or completes
// it if it has none.
inline fn Reader.renews<banks>(
  self,
  progress: Banks<banks>,
  change: Change,
  rank: Rank<banks>,
) -> Bool {
  claim result == renews(progress.board(@machine.layout), @machine.buttons, change, rank)

  buttons = @machine.buttons[rank]
  if buttons != 0 { return buttons & change.pressed != 0 }
  counters.includes(progress.matched(@machine.layout, rank / lane_count, change), rank % lane_count)
}

// The best of the gestures that end in these lanes.
inline fn first_rank<banks>(lanes: [Lanes; banks]) -> Rank<banks>? {
  claim is_lowest(as_int(result), lanes)

  var any: Lanes = 0
  for index in 0..banks {
    invariant (any == 0) == every done in 0..index { lanes[done] == 0 }

    any |= lanes[index]
  }

  if any == 0 { return none }
  var first = 0
  for index in reverse 0..banks {
    invariant (every done in index..banks { lanes[done] == 0 }) or {
      bank = first / lane_count
      bank >= index
        and lanes[bank] != 0
        and first % lane_count == masks.first_set_bit(lanes[bank])
        and every done in index..bank { lanes[done] == 0 }
    }

    first = if lanes[index] != 0 {
      index * lane_count + masks.first_set_bit(lanes[index])
    } else {
      first
    }
  }

  Rank<banks>(first)
}

// For how many more frames an allowed chord that outranks this match could use one of its presses.
inline fn Reader.wait_for<banks>(
  self,
  progress: Banks<banks>,
  waiting: Match<banks>,
  allowed: MoveSet<banks>?,
) -> u8 {
  better_lanes = Int(waiting.rank) + 1 - @machine.buttons[waiting.rank].count_ones()
  progress.chord_frames_left(@machine.layout, waiting.presses, better_lanes, allowed)
}

// What changed on the latest frame that was read in full.
inline fn State.latest_change<banks>(self) -> Change {
  pressed = @recent.pressed_within(0)
  Change { came_from: @came_from, stick: @previous.stick, pressed, released: @released }
}

// Whether the latest frame completed a move's gesture, even if another move outranked it.
pub fn Reader.has_matched<banks>(self, state: State<banks>, move: MoveId) -> Bool {
  require move < @move_count()
  claim never panics
  claim result
    == (state.fingerprint == @fingerprint
      and @snapshot(state).board.has_completed(@snapshot(state).change, @machine.ranks[move]))

  if state.rested > 0 or state.fingerprint != @fingerprint { return false }
  rank = @machine.ranks[move]
  matched = state.progress.matched(@machine.layout, rank / lane_count, state.latest_change())
  counters.includes(matched, rank % lane_count)
}

// The moves that the player nearly made on the latest frame, highest priority first. No fault is
// more than `margin` frames. This searches and allocates, so leave it out of a rollback's replay.
pub fn Reader.near_misses<banks>(self, state: State<banks>, margin: Frames = 15) -> List<NearMiss> {
  claim never panics
  claim terminates

  // Most frames are a rest, on which no attempt or kept gesture ends.
  if state.rested > 0 or state.fingerprint != @fingerprint { return [] }
  if state.keeper_is_current { return @near_misses_with_set(state, margin) }
  @find_near_misses(state, margin)
}

// Puts one of this reader's near misses into words, as in "fireball: the press came 2 frames late".
pub fn Reader.explain<banks>(self, miss: NearMiss) -> Text {
  require miss.move < @move_count()
  claim never panics

  faults.explain(@catalog, miss.move, miss.faults)
}

pub fn Reader.move_count<banks>(self) -> Size { @catalog.moves.size }

// A move's kept gesture comes before anything else that's said of it.
fn Reader.near_misses_with_set<banks>(self, state: State<banks>, margin: Frames) -> List<NearMiss> {
  if @move_count() == 0 { return [] }
  var misses = @find_near_misses(state, margin)
  state.keeper.each_fate((rank, fate) => {
    invariant every miss in misses { miss.move < @move_count() }

    found = match fate {
      :refused => [Fault { cause: :not_allowed }]
      :competed => @loss(state.arbiter, rank)
      :early_by(frames) => {
        buffer = @machine.buffer(rank)
        if Int(buffer) + frames > search.limit(buffer, margin) { return }
        [Fault { cause: :too_early, frames }]
      }
    }

    if found.is_empty() { return }
    place = misses.find_where(miss => @machine.ranks[miss.move] >= rank) else misses.size
    misses.insert(place, NearMiss { move: @machine.layout.owners[rank], faults: found })
  })

  misses
}

simd fn Reader.find_near_misses<banks>(
  self,
  state: State<banks>,
  margin: Frames,
) -> List<NearMiss> {
  claim every miss in result { miss.move < @move_count() }

  change = state.latest_change()
  var triggered = [Lanes(0); banks], any: Lanes = 0
  for bank in 0..banks {
    triggered[bank] = @machine.layout.triggered(bank, change)
    any |= triggered[bank]
  }

  // With no trigger, a gesture only competes if it was kept, or is finished by letting go.
  if any == 0 and change.released == 0 and not state.keeper_is_current { return [] }

  // With no moves, the owner of an unused lane wouldn't be a move either.
  if @move_count() == 0 { return [] }

  // No attempt is near if it needs a button that's too long unpressed for any chord.
  stale = ~state.recent.pressed_within(u8(search.limit(@catalog.longest_chord, margin)))
  aside =
    @machine.layout.set_aside(change.released, button => state.arbiter.holder_before_offer(button))
  var overtaken = [Lanes(0); banks]
  for place in state.arbiter.overtaken() {
    rank = place else continue
    overtaken[rank / lane_count] |= u64(1) << (rank % lane_count)
  }

  var misses = List<NearMiss>(), attempts = Search.new(state.recent.past(), margin)
  for bank in 0..banks {
    made = state.progress.matched(@machine.layout, bank, change) & ~aside[bank]
    tried = made | (triggered[bank] & ~@machine.layout.needing(bank, stale))
    var left = overtaken[bank] | tried
    while left != 0 {
      lane = masks.first_set_bit(left)
      left = masks.clear_first_set_bit(left)
      rank = Rank<banks>(bank * lane_count + lane)
      move = @machine.layout.owners[rank]
      buttons = @machine.buttons[rank]

      // A move may lose its place in line on the frame that it's tried again.
      if counters.includes(overtaken[bank], lane) {
        misses.push(NearMiss { move, faults: @loss(state.arbiter, rank) })
      }

      if not counters.includes(tried, lane) { continue }
      found = if counters.includes(made, lane) {
        // A match that wasn't allowed went to the keeper instead.
        if state.keeper_is_current and state.keeper.has_taken(rank) { continue }
        @loss(state.arbiter, rank)
      } else if buttons.count_ones() > 1 and state.arbiter.has_used_a_press(rank, buttons) {
        List<Fault>()
      } else {
        attempts.diagnose(@catalog.moves[move], @catalog.steps(move))
      }

      if found.is_empty() { continue }
      if misses.is_empty() { misses.reserve(8) }
      misses.push(NearMiss { move, faults: found })
    }
  }

  misses
}

// Why a gesture that matched didn't come out, unless it did or still may.
inline fn Reader.loss<banks>(self, judge: Arbiter<banks>, rank: Rank<banks>) -> List<Fault> {
  match judge.verdict(rank, @machine.buttons[rank]) {
    :accepted => []
    :outranked_by(winner) => [Fault { cause: :outranked_by(@machine.layout.owners[winner]) }]
    :press_already_used => [Fault { cause: :press_already_used }]
  }
}
