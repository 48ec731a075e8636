// The lane spec of a reader's frame. It has no shortcut for a rest or a stick move.
import ../../bank { Change }
import ../../counters { Counters }
import ../../input { Buttons, Input }
import ../../jobs { Job }
import ../../rules { permits }
import ./board { Board, asks_for }
import ./sifting { Sifting, still_kept }

// A match in line, its presses that are still their buttons' latest, its frames to wait, and those
// for which it could be kept.
pub spec data Waiting { rank: Int, presses: Buttons, wait: Int, buffer: Int }

pub spec data Line { leader: Waiting?, second: Waiting? }

pub spec data Snapshot {
  board: Board,
  buttons_down: Buttons,
  // Those of them that could finish a move by being let go.
  armed: Buttons,
  change: Change,
  unspent: Buttons,
  line: Line,
  // What's left of the buffer of the gesture that's kept in each lane.
  kept: [Int?],
  had_set: Bool,
}

pub spec fn blank(jobs: [Job], held: Input) -> Snapshot {
  Snapshot {
    board: Board { jobs, counts: jobs.map(_ => 0) },
    buttons_down: held.buttons,
    armed: 0,
    change: Change.at_rest(held.stick),
    unspent: 0,
    line: Line { leader: none, second: none },
    kept: jobs.map(_ => none),
    had_set: false,
  }
}

// A frame as it's being read, and the rank that has come out on it.
pub spec data FrameResult { state: Snapshot, chosen: Int? }

// Here and below, `buttons` has those of the move with each rank.
pub spec fn wait_for(
  board: Board,
  buttons: [Buttons],
  set: [Bool]?,
  rank: Int,
  presses: Buttons,
) -> Int {
  better_lanes = rank + 1 - (buttons.get(rank) else 0).count_ones()
  max(board.longest(presses, set, better_lanes) - 1, 0)
}

pub spec fn FrameResult.give_move(self) -> FrameResult {
  leader = @state.line.leader else return self
  if @chosen is not none or leader.wait > 0 { return self }
  line = Line { leader: @state.line.second, second: none }
  state = Snapshot { ..@state, unspent: @state.unspent & ~leader.presses, line }
  FrameResult { state, chosen: leader.rank }
}

// A match in line loses its hold on a button that's pressed again. That or a set changes its wait.
pub spec fn after_presses(
  place: Waiting?,
  board: Board,
  buttons: [Buttons],
  set: [Bool]?,
  pressed: Buttons,
) -> Waiting? {
  waiting = try place
  if set is none and waiting.presses & pressed == 0 { return waiting }
  presses = waiting.presses & ~pressed
  Waiting { ..waiting, presses, wait: wait_for(board, buttons, set, waiting.rank, presses) }
}

pub spec fn Snapshot.take_presses(
  self,
  buttons: [Buttons],
  set: [Bool]?,
  change: Change,
) -> Snapshot {
  line = Line {
    leader: after_presses(@line.leader, @board, buttons, set, change.pressed),
    second: after_presses(@line.second, @board, buttons, set, change.pressed),
  }

  Snapshot { ..self, change, unspent: @unspent | change.pressed, line }
}

pub spec fn Snapshot.begin(self, buttons: [Buttons], change: Change) -> FrameResult {
  FrameResult { state: @take_presses(buttons, none, change), chosen: none }.give_move()
}

// The match in this place, if it isn't allowed.
pub spec fn barred(place: Waiting?, board: Board, set: [Bool]?) -> Waiting? {
  waiting = try place
  if permits(set, board.job(waiting.rank).move) { none } else { waiting }
}

pub spec fn take_back(kept: [Int?], place: Waiting?) -> [Int?] {
  waiting = place else return kept
  if waiting.buffer > 0 and 0 <= waiting.rank < kept.size {
    kept.with_item_at(waiting.rank, waiting.buffer)
  } else {
    kept
  }
}

pub spec fn Snapshot.dismiss(self, set: [Bool]?) -> Snapshot {
  (first, next) = (barred(@line.leader, @board, set), barred(@line.second, @board, set))
  second = if next is none { @line.second } else { none }
  line = if first is none {
    Line { ..@line, second }
  } else {
    Line { leader: second, second: none }
  }

  Snapshot { ..self, line, kept: take_back(take_back(@kept, first), next) }
}

// The rank of the match in line that has this button's latest press.
pub spec fn Line.holder(self, button: Int) -> Int? {
  if @leader is some(leader) and has_bit(leader.presses, button) { return leader.rank }
  if @second is some(second) and has_bit(second.presses, button) { return second.rank }
  none
}

// Whether this lane's button is let go while its press is in line, as its move or a better one.
pub spec fn Line.sets_aside(self, job: Job, released: Buttons, lane: Int) -> Bool {
  job.on_release and asks_for(job, released) and @holder(job.index) is some(rank) and rank <= lane
}

// Whether a change completes a gesture in this lane, which the line doesn't set aside.
pub spec fn makes_anew(
  board: Board,
  change: Change,
  usable: Buttons,
  line: Line,
  lane: Int,
) -> Bool {
  board.completes(change, usable, lane)
    and not line.sets_aside(board.job(lane), change.released, lane)
}

// The lowest lane below `limit` in which it does.
pub spec fn first_completed(
  board: Board,
  change: Change,
  usable: Buttons,
  line: Line,
  limit: Int,
) -> Int? {
  opaque

  claim if result is some(lane) {
    0 <= lane < limit and makes_anew(board, change, usable, line, lane)
  }

  claim every lane in 0..(result else limit) { not makes_anew(board, change, usable, line, lane) }

  if limit <= 0 { return none }
  if first_completed(board, change, usable, line, limit - 1) is some(lane) { return lane }
  if makes_anew(board, change, usable, line, limit - 1) { limit - 1 } else { none }
}

// Whether the latest frame pressed one of this move's buttons, or completed it if it has none.
pub spec fn renews(board: Board, buttons: [Buttons], change: Change, rank: Int) -> Bool {
  own = buttons.get(rank) else 0
  if own != 0 { own & change.pressed != 0 } else { board.has_completed(change, rank) }
}

pub spec fn Snapshot.ticked(self, buttons: [Buttons], place: Waiting?) -> Waiting? {
  waiting = try place
  buffer = if renews(@board, buttons, @change, waiting.rank) {
    0
  } else {
    max(waiting.buffer - 1, 0)
  }

  Waiting { ..waiting, wait: max(waiting.wait - 1, 0), buffer }
}

pub spec fn Snapshot.tick(self, buttons: [Buttons]) -> Snapshot {
  Snapshot {
    ..self,
    line: Line { leader: @ticked(buttons, @line.leader), second: @ticked(buttons, @line.second) },
  }
}

pub spec fn holds_any(place: Waiting?, presses: Buttons) -> Bool {
  place is some(waiting) and waiting.presses & presses != 0
}

pub spec fn blocks(place: Waiting?, rank: Int) -> Bool {
  place is some(waiting) and waiting.rank <= rank
}

pub spec fn Line.join(self, rival: Waiting) -> Line {
  opaque

  if @leader is none { return Line { ..self, leader: rival } }
  if not holds_any(@leader, rival.presses) {
    return if blocks(@second, rival.rank) { self } else { Line { ..self, second: rival } }
  }

  if blocks(@leader, rival.rank) { return self }
  if not holds_any(@second, rival.presses) { return Line { ..self, leader: rival } }
  if blocks(@second, rival.rank) { self } else { Line { leader: rival, second: none } }
}

// A frame's best gesture, and what's left of its buffer.
pub spec data Rival { rank: Int, buffer: Int }

pub spec fn Snapshot.offer(self, buttons: [Buttons], set: [Bool]?, best: Rival?) -> Snapshot {
  Rival { rank, buffer } = best else return self
  presses = buttons.get(rank) else 0
  if presses & ~@unspent != 0 { return self }
  wait = wait_for(@board, buttons, set, rank, presses)
  Snapshot { ..self, line: @line.join(Waiting { rank, presses, wait, buffer }) }
}

// The board has already been advanced.
pub spec fn FrameResult.end(self, buttons: [Buttons], set: [Bool]?, best: Rival?) -> FrameResult {
  FrameResult { ..self, state: @state.tick(buttons).offer(buttons, set, best) }.give_move()
}

pub spec fn Snapshot.change_to(self, now: Input) -> Change {
  Change {
    came_from: @change.stick,
    stick: now.stick,
    pressed: now.buttons & ~@buttons_down,
    released: @armed & ~now.buttons,
  }
}

// The gesture in this lane, whose buffer is in `buffers`.
pub spec fn rival_at(lane: Int?, buffers: [Counters]) -> Rival? {
  rank = try lane
  Rival { rank, buffer: counters.value_at(buffers, rank) }
}

// Reads a frame on which all moves are allowed, as they were on the one before.
pub spec fn Snapshot.read(
  self,
  buttons: [Buttons],
  buffers: [Counters],
  change: Change,
) -> FrameResult {
  opaque

  begun = @begin(buttons, change)
  best = first_completed(@board, change, begun.state.unspent, begun.state.line, @board.jobs.size)
  advanced = FrameResult { ..begun, state: Snapshot { ..begun.state, board: @board.after(change) } }
  advanced.end(buttons, none, rival_at(best, buffers))
}

pub spec fn Snapshot.begin_with_set(
  self,
  buttons: [Buttons],
  set: [Bool],
  change: Change,
) -> FrameResult {
  FrameResult { state: @take_presses(buttons, set, change).dismiss(set), chosen: none }.give_move()
}

// Takes a state that has begun its frame.
pub spec fn Snapshot.sifting(self, buffers: [Counters], set: [Bool]) -> Sifting {
  Sifting {
    board: @board,
    buffers,
    change: @change,
    unspent: @unspent,
    line: @line,
    set,
    kept: @kept,
  }
}

pub spec fn best_of(sifting: Sifting) -> Rival? {
  rank = try sifting.first(sifting.board.jobs.size)
  Rival { rank, buffer: try sifting.gesture(rank) }
}

pub spec fn Snapshot.read_with_set(
  self,
  buttons: [Buttons],
  buffers: [Counters],
  set: [Bool],
  change: Change,
) -> FrameResult {
  opaque

  begun = @begin_with_set(buttons, set, change)
  sifting = begun.state.sifting(buffers, set)
  sifted = Snapshot { ..begun.state, board: @board.after(change), kept: sifting.barred() }
  ended = FrameResult { ..begun, state: sifted }.end(buttons, set, best_of(sifting))
  kept = still_kept(sifted.kept, @board.jobs, ended.state.unspent)
  FrameResult { ..ended, state: Snapshot { ..ended.state, kept } }
}

pub spec fn everything(count: Int) -> [Bool] {
  opaque

  claim result.size == max(count, 0) and every is_in in result { is_in }

  range_list(0, count).map(_ => true)
}

pub spec fn Snapshot.advance(
  self,
  buttons: [Buttons],
  buffers: [Counters],
  release_buttons: Buttons,
  now: Input,
  set: [Bool]?,
) -> FrameResult {
  armed = (@armed & now.buttons) | (@change_to(now).pressed & release_buttons)
  start = Snapshot { ..self, buttons_down: now.buttons, armed, had_set: set is not none }
  if set is none and not @had_set { return start.read(buttons, buffers, @change_to(now)) }
  start.read_with_set(buttons, buffers, set else everything(@board.jobs.size), @change_to(now))
}
