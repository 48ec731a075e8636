// Why the plain frame chooses the move that the rules do.
import ../board { Board, asks_for }
import ../input { Buttons, button_count }
import ../rules { Completed, Contest, Game, outranks }
import ../snapshot {
  Line, Snapshot, Turn, Waiting, after_presses, blank, blocks, first_completed, holds_any,
  waiting_for,
}
import ../wiring { are_ranks, is_placed, is_wired, job_at, width_of }
import ../moves { ExtraTime }
import ./chains { lane_is_placed }
import ./counting { all_agree, board_keeps_count, change_on, is_before, time_left }
import ./matching { about_row, are_among, button_lane, completes_as_it_matches }
import ./presses { contest_is_fair, is_fair, presses_only_get_later }

// Each move's rank, and the buttons of the move with each rank.
pub spec data Tables { ranks: [u32], buttons: [Buttons] }

pub spec fn Tables.are_for(self, game: Game) -> Bool {
  are_ranks(@ranks, game.moves, @buttons.size)
    and every id, move in game.moves { @buttons[@ranks[id]] == move.buttons }
}

spec fn are_held(game: Game, presses: Buttons, gesture: Completed, now: Int) -> Bool {
  every button in 0..button_count {
    has_bit(presses, button) == game.has_press(gesture, button, now)
  }
}

// Whether a gesture has to wait for just this many frames after the frame `counted`.
spec fn is_wait(game: Game, gesture: Completed, now: Int, counted: Int, wait: Int) -> Bool {
  wait >= 0
    and not game.must_wait(gesture, now, counted + wait + 1)
    and (wait == 0 or game.must_wait(gesture, now, counted + wait))
}

// The board has counted up to the frame `counted`, and none of the presses has come since.
proof fn counters_give_the_wait(
  game: Game,
  tables: Tables,
  board: Board,
  extra: ExtraTime,
  gesture: Completed,
  presses: Buttons,
  now: Int,
  counted: Int,
) {
  spec rank = Int(tables.ranks[gesture.move])

  require tables.are_for(game), is_wired(board.jobs, tables.ranks, game.moves, extra)
  require all_agree(game, board, counted), counted >= 0, 0 <= gesture.move < game.moves.size
  require are_held(game, presses, gesture, now)
  require every button in 0..button_count {
    not has_bit(presses, button)
      or game.latest_press(button, now) == game.latest_press(button, counted)
  }

  claim is_wait(game, gesture, now, counted, waiting_for(board, tables.buttons, rank, presses).wait)

  limit = rank + 1 - game.moves[gesture.move].buttons.count_ones()
  longest = board.longest(presses, limit)
  unfold all_agree(game, board, counted)
  prove every id in 0..game.moves.size {
    every button in 0..button_count {
      if outranks(game.moves, id, gesture.move)
          and has_bit(game.moves[id].buttons, button)
          and has_bit(presses, button) {
        game.deadline(game.moves[id], button, now) < counted + max(longest, 1)
      }
    }
  } by {
    about_row(board.jobs, tables.ranks, game.moves, extra, id)
    lane = button_lane(tables.ranks[id], game.moves[id].buttons, button)
    prove lane < limit and asks_for(board.job(lane), presses) and board.job(lane).move == id
  }

  prove every lane in 0..limit {
    if asks_for(board.job(lane), presses) and board.count(lane) > 1 {
      game.must_wait(gesture, now, counted + board.count(lane) - 1)
    }
  } by {
    job = board.job(lane)
    lane_is_placed(board.jobs, tables.ranks, game.moves, extra, lane)
    prove job.move != gesture.move and not outranks(game.moves, gesture.move, job.move)
    prove outranks(game.moves, job.move, gesture.move)
      and has_bit(game.move(job.move).buttons, job.index)
    prove game.deadline(game.move(job.move), job.index, now) == counted + board.count(lane) - 1
  }
}

spec fn are_unspent(game: Game, unspent: Buttons, given: [Completed], now: Int) -> Bool {
  every button in 0..button_count {
    has_bit(unspent, button)
      == (game.latest_press(button, now) >= 0
        and every gesture in given { not game.has_press(gesture, button, now) })
  }
}

// Whether a place in line has this gesture.
spec fn is_place_of(
  game: Game,
  tables: Tables,
  place: Waiting?,
  gesture: Completed?,
  now: Int,
  counted: Int,
) -> Bool {
  found = gesture else return place is none
  place is some(waiting)
    and tables.ranks.get(found.move) is some(rank)
    and waiting.rank == rank
    and are_held(game, waiting.presses, found, now)
    and is_wait(game, found, now, counted, waiting.wait)
}

pub spec fn is_chosen(tables: Tables, chosen: Int?, gesture: Completed?) -> Bool {
  found = gesture else return chosen is none
  tables.ranks.get(found.move) is some(rank) and chosen == Int(rank)
}

// Whether a turn stands as a contest does.
spec fn stands_as(
  game: Game,
  tables: Tables,
  turn: Turn,
  contest: Contest,
  now: Int,
  counted: Int,
) -> Bool {
  are_unspent(game, turn.state.unspent, contest.given, now)
    and is_place_of(game, tables, turn.state.line.leader, contest.leader, now, counted)
    and is_place_of(game, tables, turn.state.line.second, contest.second, now, counted)
    and is_chosen(tables, turn.chosen, contest.latest)
}

proof fn releases_alike(
  game: Game,
  tables: Tables,
  turn: Turn,
  contest: Contest,
  now: Int,
  counted: Int,
) {
  require stands_as(game, tables, turn, contest, now, counted)
  claim stands_as(
    game,
    tables,
    turn.release(),
    game.release(contest, now, counted + 1),
    now,
    counted,
  )
}

// Whether a state is right for the game, up to and including this frame.
pub spec fn follows(game: Game, tables: Tables, state: Snapshot, frame: Int) -> Bool {
  all_agree(game, state.board, frame)
    and state.buttons_down == game.input(frame).buttons
    and state.change == change_on(game, frame)
    and has_contest(game, tables, state.unspent, state.line, frame)
}

pub spec fn has_contest(
  game: Game,
  tables: Tables,
  unspent: Buttons,
  line: Line,
  frame: Int,
) -> Bool {
  opaque

  are_unspent(game, unspent, game.contest(frame).given, frame)
    and is_place_of(game, tables, line.leader, game.contest(frame).leader, frame, frame)
    and is_place_of(game, tables, line.second, game.contest(frame).second, frame, frame)
}

// A new press isn't part of any earlier gesture.
proof fn press_is_new(game: Game, gesture: Completed, frame: Int) {
  require gesture.frame < frame, frame >= 0
  claim every button in 0..button_count {
    game.has_press(gesture, button, frame)
      == (game.has_press(gesture, button, frame - 1) and not game.is_pressed(button, frame))
  }
}

proof fn keeps_its_place(
  game: Game,
  tables: Tables,
  board: Board,
  place: Waiting?,
  found: Completed?,
  frame: Int,
) {
  spec pressed = change_on(game, frame).pressed

  require tables.are_for(game), is_before(game, board, tables.ranks, frame)
  require is_place_of(game, tables, place, found, frame - 1, frame - 1)
  require if found is some(gesture) { 0 <= gesture.frame < frame }

  claim is_place_of(
    game,
    tables,
    after_presses(place, board, tables.buttons, pressed),
    found,
    frame,
    frame - 1,
  )

  gesture = found else return
  waiting = place else return
  kept = waiting.presses & ~pressed
  prove every button in 0..button_count {
    has_bit(pressed, button) == game.is_pressed(button, frame)
      and game.latest_press(button, frame)
        == if game.is_pressed(button, frame) { frame } else { game.latest_press(button, frame - 1) }
  }

  press_is_new(game, gesture, frame)
  prove are_held(game, kept, gesture, frame)
  if waiting.presses & pressed != 0 {
    counters_give_the_wait(
      game,
      tables,
      board,
      game.extra_on(frame),
      gesture,
      kept,
      frame,
      frame - 1,
    )
  } else {
    prove kept == waiting.presses
    prove is_wait(game, gesture, frame, frame - 1, waiting.wait)
  }
}

proof fn begins_alike(game: Game, tables: Tables, state: Snapshot, frame: Int) {
  spec before = Contest { ..game.contest(frame - 1), latest: none }
  spec change = change_on(game, frame)

  require tables.are_for(game), is_before(game, state.board, tables.ranks, frame)
  require has_contest(game, tables, state.unspent, state.line, frame - 1)

  claim stands_as(
    game,
    tables,
    state.begin(tables.buttons, change),
    game.release(before, frame, frame),
    frame,
    frame - 1,
  )

  contest_is_fair(game, frame - 1)
  prove every button in 0..button_count {
    has_bit(change.pressed, button) == game.is_pressed(button, frame)
      and game.latest_press(button, frame)
        == if game.is_pressed(button, frame) { frame } else { game.latest_press(button, frame - 1) }
  }

  keeps_its_place(game, tables, state.board, state.line.leader, before.leader, frame)
  keeps_its_place(game, tables, state.board, state.line.second, before.second, frame)

  // The two stand alike once they've taken in the presses, so they release alike.
  releases_alike(
    game,
    tables,
    Turn { state: state.take_presses(tables.buttons, change), chosen: none },
    before,
    frame,
    frame - 1,
  )
}

proof fn competes_as_it_completes(
  game: Game,
  tables: Tables,
  board: Board,
  unspent: Buttons,
  given: [Completed],
  frame: Int,
  id: Int,
) {
  require is_before(game, board, tables.ranks, frame),
    are_unspent(game, unspent, given, frame),
    0 <= id < game.moves.size,
    tables.are_for(game)
  claim board.completes(change_on(game, frame), unspent, tables.ranks[id])
    == game.can_compete(given, id, frame)
  claim not game.can_compete(given, id, frame) or game.moves[id].buttons & ~unspent == 0

  completes_as_it_matches(game, board, tables.ranks, frame, id, unspent)
  unfold game.can_compete(given, id, frame)
  among_is_a_mask(game.moves[id].buttons, unspent)
}

proof fn among_is_a_mask(buttons: Buttons, usable: Buttons) {
  claim are_among(buttons, usable) == (buttons & ~usable == 0) by bits
}

proof fn finds_the_best(
  game: Game,
  tables: Tables,
  board: Board,
  unspent: Buttons,
  given: [Completed],
  frame: Int,
) {
  spec first = first_completed(board, change_on(game, frame), unspent, board.jobs.size)

  require tables.are_for(game),
    is_before(game, board, tables.ranks, frame),
    are_unspent(game, unspent, given, frame)

  claim if game.best(given, frame, game.moves.size) is some(id) {
    first == Int(tables.ranks[id]) and game.moves[id].buttons & ~unspent == 0
  } else {
    first is none
  }

  best = game.best(given, frame, game.moves.size)
  if best is some(id) {
    competes_as_it_completes(game, tables, board, unspent, given, frame, id)
  }

  if first is some(lane) {
    lane_is_placed(board.jobs, tables.ranks, game.moves, game.extra_on(frame), lane)
    found = board.job(lane).move
    competes_as_it_completes(game, tables, board, unspent, given, frame, found)
  }
}

// The masks tell whether a new gesture shares a press with one in line, and the ranks which wins.
proof fn meets_alike(
  game: Game,
  tables: Tables,
  place: Waiting?,
  found: Completed?,
  rival: Completed,
) {
  require tables.are_for(game), 0 <= rival.move < game.moves.size
  require is_place_of(game, tables, place, found, rival.frame, rival.frame)
  claim holds_any(place, game.moves[rival.move].buttons)
    == (found is some(gesture) and game.share_a_press(gesture, rival))
  claim blocks(place, tables.ranks[rival.move])
    == (found is some(gesture) and not outranks(game.moves, rival.move, gesture.move))
}

proof fn joins_alike(
  game: Game,
  tables: Tables,
  turn: Turn,
  contest: Contest,
  waiting: Waiting,
  rival: Completed,
) {
  spec now = rival.frame
  spec joined = Turn {
    ..turn,
    state: Snapshot { ..turn.state, line: turn.state.line.join(waiting) },
  }

  require tables.are_for(game), stands_as(game, tables, turn, contest, now, now)
  require is_place_of(game, tables, waiting, rival, now, now)
  require waiting.presses == game.move(rival.move).buttons

  claim stands_as(game, tables, joined, game.join(contest, rival), now, now)

  // The rival may meet either place.
  meets_alike(game, tables, turn.state.line.leader, contest.leader, rival)
  meets_alike(game, tables, turn.state.line.second, contest.second, rival)
}

proof fn ends_alike(
  game: Game,
  tables: Tables,
  turn: Turn,
  opening: Contest,
  best: Int?,
  frame: Int,
) {
  require tables.are_for(game), frame >= 0, stands_as(game, tables, turn, opening, frame, frame - 1)
  require is_wired(turn.state.board.jobs, tables.ranks, game.moves, game.extra_on(frame)),
    all_agree(game, turn.state.board, frame)
  require if game.best(opening.given, frame, game.moves.size) is some(id) {
    best == Int(tables.ranks[id]) and game.moves[id].buttons & ~turn.state.unspent == 0
  } else {
    best is none
  }

  claim stands_as(
    game,
    tables,
    turn.end(tables.buttons, best),
    game.release(game.offer(opening, frame), frame, frame + 1),
    frame,
    frame,
  )

  ticked = Turn { ..turn, state: turn.state.tick() }
  prove stands_as(game, tables, ticked, opening, frame, frame)
  if game.best(opening.given, frame, game.moves.size) is some(id) {
    (board, rival, presses) =
      (turn.state.board, Completed { move: id, frame }, game.moves[id].buttons)
    counters_give_the_wait(game, tables, board, game.extra_on(frame), rival, presses, frame, frame)
    waiting = waiting_for(board, tables.buttons, tables.ranks[id], presses)
    joins_alike(game, tables, ticked, opening, waiting, rival)
  }

  offered = Turn { ..turn, state: ticked.state.offer(tables.buttons, best) }
  releases_alike(game, tables, offered, game.offer(opening, frame), frame, frame)
}

pub proof fn frame_follows(game: Game, tables: Tables, state: Snapshot, frame: Int) {
  spec turn = state.advance(tables.buttons, game.input(frame))

  require tables.are_for(game), frame >= 0, follows(game, tables, state, frame - 1)
  require is_wired(state.board.jobs, tables.ranks, game.moves, game.extra_on(frame))

  claim follows(game, tables, turn.state, frame)
    and is_chosen(tables, turn.chosen, game.comes_out(frame))
  claim every id, move in game.moves {
    turn.state.board.has_completed(turn.state.change, tables.ranks[id]) == game.matches(move, frame)
  }

  change = change_on(game, frame)
  start = Snapshot { ..state, buttons_down: game.input(frame).buttons }
  prove state.change_to(game.input(frame)) == change
  opening = game.opening(game.contest(frame - 1), frame)
  begun = start.begin(tables.buttons, change)
  begins_alike(game, tables, start, frame)
  finds_the_best(game, tables, state.board, begun.state.unspent, opening.given, frame)
  board_keeps_count(game, state.board, tables.ranks, frame)
  advanced = Turn { ..begun, state: Snapshot { ..begun.state, board: state.board.after(change) } }
  ends_alike(
    game,
    tables,
    advanced,
    opening,
    first_completed(state.board, change, begun.state.unspent, state.board.jobs.size),
    frame,
  )
  prove every id, move in game.moves {
    state.board.after(change).has_completed(change, tables.ranks[id]) == game.matches(move, frame)
  } by {
    completes_as_it_matches(game, state.board, tables.ranks, frame, id, 0)
  }
}
