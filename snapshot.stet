// The plain version of a reader's frame, for proofs. It has no shortcut for a rest or a stick move.
import ./bank { Change }
import ./board { Board }
import ./input { Buttons, Input }
import ./jobs { Job }

// A match in line, its presses that are still their buttons' latest, and its frames to wait.
pub spec data Waiting { rank: Int, presses: Buttons, wait: Int }

pub spec data Line { leader: Waiting?, second: Waiting? }

pub spec data Snapshot {
  board: Board,
  buttons_down: Buttons,
  change: Change,
  unspent: Buttons,
  line: Line,
}

pub spec fn blank(jobs: [Job], held: Input) -> Snapshot {
  Snapshot {
    board: Board { jobs, counts: jobs.map(_ => 0) },
    buttons_down: held.buttons,
    change: Change.at_rest(held.stick),
    unspent: 0,
    line: Line { leader: none, second: none },
  }
}

// A frame as it's being read, and the rank that has come out on it.
pub spec data Turn { state: Snapshot, chosen: Int? }

// Here and below, `buttons` has those of the move with each rank.
pub spec fn waiting_for(board: Board, buttons: [Buttons], rank: Int, presses: Buttons) -> Waiting {
  better_lanes = rank + 1 - (buttons.get(rank) else 0).count_ones()
  Waiting { rank, presses, wait: max(board.longest(presses, better_lanes) - 1, 0) }
}

pub spec fn Turn.release(self) -> Turn {
  leader = @state.line.leader else return self
  if @chosen is not none or leader.wait > 0 { return self }
  line = Line { leader: @state.line.second, second: none }
  state = Snapshot { ..@state, unspent: @state.unspent & ~leader.presses, line }
  Turn { state, chosen: leader.rank }
}

// A match in line loses its hold on a button that's pressed again.
pub spec fn after_presses(
  place: Waiting?,
  board: Board,
  buttons: [Buttons],
  pressed: Buttons,
) -> Waiting? {
  waiting = try place
  if waiting.presses & pressed == 0 { return waiting }
  waiting_for(board, buttons, waiting.rank, waiting.presses & ~pressed)
}

pub spec fn Snapshot.take_presses(self, buttons: [Buttons], change: Change) -> Snapshot {
  line = Line {
    leader: after_presses(@line.leader, @board, buttons, change.pressed),
    second: after_presses(@line.second, @board, buttons, change.pressed),
  }

  Snapshot { ..self, change, unspent: @unspent | change.pressed, line }
}

pub spec fn Snapshot.begin(self, buttons: [Buttons], change: Change) -> Turn {
  Turn { state: @take_presses(buttons, change), chosen: none }.release()
}

// The lowest lane below `limit` in which a change completes a gesture.
pub spec fn first_completed(board: Board, change: Change, usable: Buttons, limit: Int) -> Int? {
  opaque

  claim if result is some(lane) { 0 <= lane < limit and board.completes(change, usable, lane) }
  claim every lane in 0..(result else limit) { not board.completes(change, usable, lane) }

  if limit <= 0 { return none }
  if first_completed(board, change, usable, limit - 1) is some(lane) { return lane }
  if board.completes(change, usable, limit - 1) { limit - 1 } else { none }
}

spec fn ticked(place: Waiting?) -> Waiting? {
  waiting = try place
  Waiting { ..waiting, wait: max(waiting.wait - 1, 0) }
}

pub spec fn Snapshot.tick(self) -> Snapshot {
  Snapshot { ..self, line: Line { leader: ticked(@line.leader), second: ticked(@line.second) } }
}

pub spec fn holds_any(place: Waiting?, presses: Buttons) -> Bool {
  place is some(waiting) and waiting.presses & presses != 0
}

pub spec fn blocks(place: Waiting?, rank: Int) -> Bool {
  place is some(waiting) and waiting.rank <= rank
}

pub spec fn Line.join(self, rival: Waiting) -> Line {
  opaque

  if @leader is none { return Line { ..self, leader: rival } }
  if not holds_any(@leader, rival.presses) {
    return if blocks(@second, rival.rank) { self } else { Line { ..self, second: rival } }
  }

  if blocks(@leader, rival.rank) { return self }
  if not holds_any(@second, rival.presses) { return Line { ..self, leader: rival } }
  if blocks(@second, rival.rank) { self } else { Line { leader: rival, second: none } }
}

pub spec fn Snapshot.offer(self, buttons: [Buttons], best: Int?) -> Snapshot {
  rank = best else return self
  presses = buttons.get(rank) else 0
  if presses & ~@unspent != 0 { return self }
  Snapshot { ..self, line: @line.join(waiting_for(@board, buttons, rank, presses)) }
}

// The board has already been advanced.
pub spec fn Turn.end(self, buttons: [Buttons], best: Int?) -> Turn {
  Turn { ..self, state: @state.tick().offer(buttons, best) }.release()
}

pub spec fn Snapshot.change_to(self, now: Input) -> Change {
  Change { came_from: @change.stick, stick: now.stick, pressed: now.buttons & ~@buttons_down }
}

pub spec fn Snapshot.read(self, buttons: [Buttons], change: Change) -> Turn {
  opaque

  begun = @begin(buttons, change)
  best = first_completed(@board, change, begun.state.unspent, @board.jobs.size)
  Turn { ..begun, state: Snapshot { ..begun.state, board: @board.after(change) } }.end(
    buttons, best,
  )
}

pub spec fn Snapshot.advance(self, buttons: [Buttons], now: Input) -> Turn {
  Snapshot { ..self, buttons_down: now.buttons }.read(buttons, @change_to(now))
}
