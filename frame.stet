// Reads one frame. The banks find its matches, the keeper holds back those that aren't allowed, and
// the arbiter says which move comes out.
part of gestures

// Whether the game gave a set of allowed moves on a frame. The first frame without one still
// involves the keeper, since whatever is kept has its turn then. The keeper skips the frames after
// that, so what it remembers is out of date on those.
table SetUse | involves_keeper: Bool {
  with_set   | true
  no_set     | false
  after_set  | true
}

// Takes the cheapest of four paths that will do for this frame.
inline fn Reader.read_frame<banks>(
  self,
  edit state: State<banks>,
  now: Input,
  allowed: MoveSet<banks>?,
) -> MoveId? {
  claim state.held() == now and state.fingerprint == (old state).fingerprint
  claim if @is_sound(old state) {
    played = @snapshot(old state)
      .advance(@machine.buttons, @machine.buffers, @release_buttons, now, members_of(allowed))
    @has_played(played, state, result)
  }

  pressed = now.buttons & ~state.previous.buttons
  released = state.armed & ~now.buttons
  state.previous.buttons = now.buttons
  state.armed = (state.armed & now.buttons) | (pressed & @release_buttons)
  if allowed is not none or state.set_use is :with_set {
    state.set_use = if allowed is none { :after_set } else { :with_set }
    prove MoveSet<banks>.all().members() == everything(banks * lane_count)
    set = allowed else MoveSet<banks>.all()
    return @read_with_set(edit state, now.stick, pressed, released, set)
  }

  if pressed | released != 0 { return @read_any(edit state, now.stick, pressed, released) }
  if now.stick != state.previous.stick { return @read_stick(edit state, now.stick) }
  if state.rested >= state.rest_limit { return @read_any(edit state, now.stick, 0, 0) }
  @read_rest(edit state)
}

// Reads a frame on which nothing changed.
inline fn Reader.read_rest<banks>(self, edit state: State<banks>) -> MoveId? {
  spec change = Change.at_rest((old state).previous.stick)
  require state.rested < state.rest_limit
  claim @has_read(old state, change, state, result)

  proof if @is_sound(state) {
    rest_is_quiet(@snapshot(state), @machine.buttons, @machine.buffers)
  }

  state.rested += 1
  @rest(edit state.progress, state.previous.stick)
  leader = try state.arbiter.give_move_during(state.rested)

  // The next in line may already be free, which a rest wouldn't notice.
  if state.arbiter.leader is not none { state.rest_limit = 0 }
  @machine.layout.owners[leader.rank]
}

// Forgets all but what the player is holding, which mustn't count as a press or an arrival again.
fn State.start_over<banks>(edit self, fingerprint: u64) {
  self = State {
    progress: Banks<banks> {},
    recent: Trail.new(@previous.stick),
    previous: @previous,
    came_from: @previous.stick,
    fingerprint,
  }
}

simd fn Reader.rest<banks>(self, edit progress: Banks<banks>, stick: Direction) {
  spec before = (old progress).board(@machine.layout)
  claim if before.is_settled(stick) {
    progress.board(@machine.layout) == before.after(Change.at_rest(stick))
  }

  progress.rest(@machine.layout, stick)
}

// Reads a frame in full, when all moves are allowed, and were on the frame before.
simd fn Reader.read_any<banks>(
  self,
  edit state: State<banks>,
  stick: Direction,
  pressed: Buttons,
  released: Buttons,
) -> MoveId? {
  proved require state.set_use is not :with_set
  claim state.previous.stick == stick
  claim @has_read(
    old state,
    Change { came_from: (old state).previous.stick, stick, pressed, released },
    state,
    result,
  )

  change = Change { came_from: state.previous.stick, stick, pressed, released }
  proof unfold @snapshot(state).read(@machine.buttons, @machine.buffers, change)
  proof settles(@snapshot(state).board, change)
  earlier = @begin_frame(edit state, change)
  matched = state.progress.advance(@machine.layout, change, usable: state.arbiter.unspent)
  made = @new_gestures(state.arbiter, matched, released)
  proof finds_the_first(
    as_int(first_rank(made)),
    made,
    @snapshot(old state).board,
    change,
    state.arbiter.unspent,
    state.arbiter.line(0),
  )
  @end_frame(edit state, change, made, earlier)
}

// Reads a frame on which the stick moved, and nothing was pressed or let go.
simd fn Reader.read_stick<banks>(self, edit state: State<banks>, stick: Direction) -> MoveId? {
  require stick != state.previous.stick
  proved require state.set_use is not :with_set
  claim state.previous.stick == stick
  claim @has_read(
    old state,
    Change { came_from: (old state).previous.stick, stick, pressed: 0 },
    state,
    result,
  )

  change = Change { came_from: state.previous.stick, stick, pressed: 0 }
  proof unfold @snapshot(state).read(@machine.buttons, @machine.buffers, change)
  proof settles(@snapshot(state).board, change)
  earlier = @begin_frame(edit state, change)
  matched = state.progress.steer(@machine.layout, change.came_from, stick)
  proof finds_the_first(
    as_int(first_rank(matched)),
    matched,
    @snapshot(old state).board,
    change,
    state.arbiter.unspent,
    state.arbiter.line(0),
  )
  @end_frame(edit state, change, matched, earlier)
}

// Reads a frame on which only some moves may be allowed, or the one after it.
simd fn Reader.read_with_set<banks>(
  self,
  edit state: State<banks>,
  stick: Direction,
  pressed: Buttons,
  released: Buttons,
  allowed: MoveSet<banks>,
) -> MoveId? {
  spec members = allowed.members()
  spec played = @snapshot(old state)
    .read_with_set(@machine.buttons, @machine.buffers, members, Change {
      came_from: (old state).previous.stick,
      stick,
      pressed,
      released,
    })

  claim state.previous == Input { ..(old state).previous, stick }
    and state.armed == (old state).armed
  claim state.fingerprint == (old state).fingerprint and @has_played(played, state, result)

  change = Change { came_from: state.previous.stick, stick, pressed, released }
  proof unfold @snapshot(state).read_with_set(@machine.buttons, @machine.buffers, members, change)
  proof settles(@snapshot(state).board, change)
  earlier = @begin_with_set(edit state, change, allowed)
  spec sifting = @snapshot(state).sifting(@machine.buffers, members)
  matched = state.progress.advance(@machine.layout, change, usable: all_buttons)
  rivals = state.keeper.sift(
    @machine,
    @new_gestures(state.arbiter, matched, released),
    pressed,
    state.arbiter.unspent,
    allowed,
    proof_only(sifting),
  )
  proof finds_the_best(as_int(first_rank(rivals)), rivals, sifting)
  prove rival_at(as_int(first_rank(rivals)), state.keeper.clocks) == best_of(sifting)
  move = @end_frame(edit state, change, rivals, earlier, allowed)
  state.keeper.end_frame(@machine.layout, state.arbiter.unspent)
  move
}

// A leader that's already free to go comes out first, and doesn't compete with what follows it.
inline fn Reader.begin_frame<banks>(
  self,
  edit state: State<banks>,
  change: Change,
) -> Rank<banks>? {
  proved require state.set_use is not :with_set
  claim state.rested == 0 and state.progress == (old state).progress
  claim state.fingerprint == (old state).fingerprint
    and state.buttons_down() == (old state).buttons_down()
  claim @frame_result(state, result) == @snapshot(old state).begin(@machine.buttons, change)

  state.set_use = :no_set
  @take_in(edit state, change, allowed: none)
  state.give_move()
}

// Before that, the matches that aren't allowed leave the line.
inline fn Reader.begin_with_set<banks>(
  self,
  edit state: State<banks>,
  change: Change,
  allowed: MoveSet<banks>,
) -> Rank<banks>? {
  claim state.rested == 0 and state.progress == (old state).progress
  claim state.fingerprint == (old state).fingerprint
    and state.buttons_down() == (old state).buttons_down()
  claim @frame_result(state, result)
    == @snapshot(old state).begin_with_set(@machine.buttons, allowed.members(), change)

  @take_in(edit state, change, allowed)
  spec taken = @snapshot(state)
  dismissed = state.arbiter.dismiss(rank => allowed.has(@machine.layout.owners[rank]))
  state.keeper.begin_frame(dismissed)
  prove @snapshot(state) == taken.dismiss(allowed.members())
  state.give_move()
}

// Brings the trail and the line up to date with a frame's input, and with any set that it has.
inline fn Reader.take_in<banks>(
  self,
  edit state: State<banks>,
  change: Change,
  allowed: MoveSet<banks>?,
) {
  claim state.rested == 0 and state.progress == (old state).progress
  claim state.fingerprint == (old state).fingerprint
    and state.buttons_down() == (old state).buttons_down()
  claim @snapshot(state)
    == @snapshot(old state).take_presses(@machine.buttons, members_of(allowed), change)

  state.came_from = change.came_from
  state.released = change.released
  state.previous.stick = change.stick
  state.recent.record(state.rested, change)
  state.arbiter.begin_frame(
    state.rested,
    change.pressed,
    allowed is not none,
    waiting => @wait_for(state.progress, waiting, allowed),
  )
  state.recap.begin_frame()
  state.rested = 0
}

inline fn State.give_move<banks>(edit self) -> Rank<banks>? {
  leader = try @arbiter.give_move()
  @recap.came_out = leader
  leader.rank
}

// A frame's matches, without those that are set aside.
inline fn Reader.new_gestures<banks>(
  self,
  judge: Arbiter<banks>,
  matched: [Lanes; banks],
  released: Buttons,
) -> [Lanes; banks] {
  claim every bank in 0..banks {
    every lane in 0..lane_count {
      at = bank * lane_count + lane
      job = @machine.layout.jobs[at]
      if job.on_release and asks_for(job, ~judge.unspent) {
        not has_bit(result[bank], lane) or has_bit(matched[bank], lane)
      } else {
        has_bit(result[bank], lane)
          == (has_bit(matched[bank], lane) and not judge.line(0).sets_aside(job, released, at))
      }
    }
  }

  if released == 0 { return matched }
  aside = @machine.layout.set_aside(released, button => judge.holder(judge.standing(), button))
  var made = matched
  for bank in 0..banks { made[bank] &= ~aside[bank] }
  made
}

// Only the frame's best match goes on to the line.
inline fn Reader.end_frame<banks>(
  self,
  edit state: State<banks>,
  change: Change,
  matched: [Lanes; banks],
  earlier: Rank<banks>?,
  allowed: MoveSet<banks>? = none,
) -> MoveId? {
  spec buffers = if allowed is none { @machine.buffers } else { (old state).keeper.clocks }
  spec best = rival_at(as_int(first_rank(matched)), buffers)
  spec played = @frame_result(old state, earlier).end(@machine.buttons, members_of(allowed), best)
  claim state.fingerprint == (old state).fingerprint
    and state.buttons_down() == (old state).buttons_down()
  claim if (old state).rested == 0 and change == (old state).latest_change() {
    if not @machine.layout.can_rest[Int(change.stick)]
        or @snapshot(old state).board.is_settled(change.stick) {
      @has_played(played, state, result)
    }
  }

  if change.released != 0 { state.recap.standing = state.arbiter.standing() }
  state.arbiter.tick(rank => @renews(state.progress, change, rank))
  if first_rank(matched) is some(rank) and state.arbiter.can_spend(@machine.buttons[rank]) {
    buffer = if allowed is none { @machine.buffer(rank) } else { state.keeper.buffer(rank) }
    rival = Match<banks> { rank, presses: @machine.buttons[rank], buffer }
    standing = state.arbiter.standing()
    (state.recap.standing, state.recap.offered) = (standing, rank)
    state.arbiter.offer(rival, @wait_for(state.progress, rival, allowed), standing)
  }

  prove if state.rested == 0 and change == state.latest_change() {
    @snapshot(state) == @snapshot(old state)
      .tick(@machine.buttons)
      .offer(@machine.buttons, members_of(allowed), best)
  }

  rank = earlier else state.give_move()
  can_rest = @machine.layout.can_rest[Int(change.stick)] & (not state.arbiter.is_due())
  state.rest_limit = if can_rest { longest_rest } else { 0 }
  @machine.layout.owners[try rank]
}

// Whether the frame that the banks have just read presses one of this move's buttons, or completes
// it if it has none.
inline fn Reader.renews<banks>(
  self,
  progress: Banks<banks>,
  change: Change,
  rank: Rank<banks>,
) -> Bool {
  claim result == renews(progress.board(@machine.layout), @machine.buttons, change, rank)

  buttons = @machine.buttons[rank]
  if buttons != 0 { return buttons & change.pressed != 0 }
  counters.includes(progress.matched(@machine.layout, rank / lane_count, change), rank % lane_count)
}

// The best of the gestures that end in these lanes.
inline fn first_rank<banks>(lanes: [Lanes; banks]) -> Rank<banks>? {
  claim is_lowest(as_int(result), lanes)

  var any: Lanes = 0
  for index in 0..banks {
    invariant (any == 0) == every done in 0..index { lanes[done] == 0 }

    any |= lanes[index]
  }

  if any == 0 { return none }
  var first = 0
  for index in reverse 0..banks {
    invariant (every done in index..banks { lanes[done] == 0 }) or {
      bank = first / lane_count
      bank >= index
        and lanes[bank] != 0
        and first % lane_count == masks.first_set_bit(lanes[bank])
        and every done in index..bank { lanes[done] == 0 }
    }

    first = if lanes[index] != 0 {
      index * lane_count + masks.first_set_bit(lanes[index])
    } else {
      first
    }
  }

  Rank<banks>(first)
}

// For how many more frames an allowed chord that outranks this match could use one of its presses.
inline fn Reader.wait_for<banks>(
  self,
  progress: Banks<banks>,
  waiting: Match<banks>,
  allowed: MoveSet<banks>?,
) -> u8 {
  better_lanes = Int(waiting.rank) + 1 - @machine.buttons[waiting.rank].count_ones()
  progress.chord_frames_left(@machine.layout, waiting.presses, better_lanes, allowed)
}

// What changed on the latest frame that was read in full.
inline fn State.latest_change<banks>(self) -> Change {
  pressed = @recent.pressed_within(0)
  Change { came_from: @came_from, stick: @previous.stick, pressed, released: @released }
}
