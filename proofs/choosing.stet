// Why the lane spec chooses the move that the rules do.
import ../counters { Counters, value_at }
import ../input { Buttons, button_count }
import ../moves { ExtraTime }
import ../rules { Completed, Contest, Game, outranks, permits }
import ./chains { lane_is_placed, row_is_placed }
import ./counting { all_agree, armed_on, board_keeps_count, change_on, is_before, sees_it_let_go }
import ./lane_spec/board { Board, asks_for, could_use }
import ./lane_spec/snapshot {
  FrameResult, Line, Rival, Snapshot, Waiting, after_presses, blocks, first_completed, holds_any,
  makes_anew, renews, rival_at, wait_for,
}
import ./lane_spec/wiring { are_ranks, is_wired }
import ./matching { about_row, are_among, button_lane, completes_as_it_matches }
import ./presses {
  about_best, about_candidate, contest_is_fair, latest_has_its_presses, opening_is_fair,
}

// Each move's rank, and the buttons and the buffer of the move with each rank.
pub spec data Tables { ranks: [u32], buttons: [Buttons], buffers: [Counters] }

pub spec fn Tables.are_for(self, game: Game) -> Bool {
  are_ranks(@ranks, game.moves, @buttons.size)
    and every id, move in game.moves { @buttons[@ranks[id]] == move.buttons }
}

pub spec fn Tables.have_buffers(self, game: Game, frame: Int) -> Bool {
  every id, move in game.moves {
    @ranks.get(id) is some(rank) and value_at(@buffers, rank) == game.allowances(move, frame).buffer
  }
}

// Whether a set has just the moves that are allowed on this frame.
pub spec fn is_set_on(game: Game, set: [Bool]?, frame: Int) -> Bool {
  every id in 0..game.moves.size { permits(set, id) == game.allows(id, frame) }
}

spec fn are_held(game: Game, presses: Buttons, gesture: Completed, now: Int) -> Bool {
  every button in 0..button_count {
    has_bit(presses, button) == game.has_press(gesture, button, now)
  }
}

// Whether a gesture has to wait for just this many frames after the frame `counted`.
spec fn is_wait(game: Game, gesture: Completed, now: Int, counted: Int, wait: Int) -> Bool {
  wait >= 0
    and not game.must_wait(gesture, now, counted + wait + 1)
    and (wait == 0 or game.must_wait(gesture, now, counted + wait))
}

// The board has counted up to the frame `counted`, and none of the presses has come since.
proof fn counters_give_the_wait(
  game: Game,
  tables: Tables,
  board: Board,
  extra: ExtraTime,
  set: [Bool]?,
  gesture: Completed,
  presses: Buttons,
  now: Int,
  counted: Int,
) {
  spec rank = Int(tables.ranks[gesture.move])

  require tables.are_for(game), is_wired(board.jobs, tables.ranks, game.moves, extra)
  require all_agree(game, board, counted), counted >= 0, 0 <= gesture.move < game.moves.size
  require are_held(game, presses, gesture, now), is_set_on(game, set, now)
  require every button in 0..button_count {
    not has_bit(presses, button)
      or game.latest_press(button, now) == game.latest_press(button, counted)
  }

  claim is_wait(game, gesture, now, counted, wait_for(board, tables.buttons, set, rank, presses))

  limit = rank + 1 - game.moves[gesture.move].buttons.count_ones()
  longest = board.longest(presses, set, limit)
  unfold all_agree(game, board, counted)
  prove every id in 0..game.moves.size {
    every button in 0..button_count {
      if outranks(game.moves, id, gesture.move)
          and game.allows(id, now)
          and has_bit(game.moves[id].buttons, button)
          and has_bit(presses, button) {
        game.deadline(game.moves[id], button, now) < counted + max(longest, 1)
      }
    }
  } by {
    about_row(board.jobs, tables.ranks, game.moves, extra, id)
    lane = button_lane(tables.ranks[id], game.moves[id].buttons, button)
    prove lane < limit and could_use(board.job(lane), presses, set) and board.job(lane).move == id
  }

  prove every lane in 0..limit {
    if could_use(board.job(lane), presses, set) and board.count(lane) > 1 {
      game.must_wait(gesture, now, counted + board.count(lane) - 1)
    }
  } by {
    job = board.job(lane)
    lane_is_placed(board.jobs, tables.ranks, game.moves, extra, lane)
    prove job.move != gesture.move and not outranks(game.moves, gesture.move, job.move)
    prove outranks(game.moves, job.move, gesture.move)
      and has_bit(game.move(job.move).buttons, job.index)
    prove game.deadline(game.move(job.move), job.index, now) == counted + board.count(lane) - 1
  }
}

pub spec fn are_unspent(game: Game, unspent: Buttons, given: [Completed], now: Int) -> Bool {
  every button in 0..button_count {
    has_bit(unspent, button)
      == (game.latest_press(button, now) >= 0
        and every gesture in given { not game.has_press(gesture, button, now) })
  }
}

// For how many frames after this one a gesture could be kept.
pub spec fn buffer_left(game: Game, gesture: Completed, frame: Int) -> Int {
  if game.is_latest(gesture, frame) { max(game.buffer_end(gesture) - frame, 0) } else { 0 }
}

// Whether a place in line has this gesture.
pub spec fn is_place_of(
  game: Game,
  ranks: [u32],
  place: Waiting?,
  gesture: Completed?,
  now: Int,
  counted: Int,
) -> Bool {
  found = gesture else return place is none
  place is some(waiting)
    and ranks.get(found.move) is some(rank)
    and waiting.rank == rank
    and are_held(game, waiting.presses, found, now)
    and is_wait(game, found, now, counted, waiting.wait)
    and waiting.buffer == buffer_left(game, found, counted)
}

pub spec fn is_chosen(tables: Tables, chosen: Int?, gesture: Completed?) -> Bool {
  found = gesture else return chosen is none
  tables.ranks.get(found.move) is some(rank) and chosen == Int(rank)
}

// Whether a frame's result stands as a contest does.
pub spec fn stands_as(
  game: Game,
  tables: Tables,
  played: FrameResult,
  contest: Contest,
  now: Int,
  counted: Int,
) -> Bool {
  are_unspent(game, played.state.unspent, contest.given, now)
    and is_place_of(game, tables.ranks, played.state.line.leader, contest.leader, now, counted)
    and is_place_of(game, tables.ranks, played.state.line.second, contest.second, now, counted)
    and is_chosen(tables, played.chosen, contest.latest)
}

pub proof fn gives_alike(
  game: Game,
  tables: Tables,
  played: FrameResult,
  contest: Contest,
  now: Int,
  counted: Int,
) {
  require stands_as(game, tables, played, contest, now, counted)
  claim stands_as(
    game,
    tables,
    played.give_move(),
    game.give_move(contest, now, counted + 1),
    now,
    counted,
  )
}

// Whether these are the lanes and the buffers of the gestures that are kept after this frame.
pub spec fn has_kept(game: Game, ranks: [u32], kept: [Int?], frame: Int) -> Bool {
  opaque

  (every lane, left in kept {
    left is none or any rank in ranks { rank == lane }
  })
    and every id, rank in ranks {
      is_kept_as(game, kept.get(rank) else none, game.contest(frame).kept_for(id), frame)
    }
}

pub spec fn is_kept_as(game: Game, left: Int?, place: Completed?, frame: Int) -> Bool {
  gesture = place else return left is none
  left == buffer_left(game, gesture, frame) and buffer_left(game, gesture, frame) > 0
}

// Whether a state is right for the game, up to and including this frame.
pub spec fn follows(game: Game, tables: Tables, state: Snapshot, frame: Int) -> Bool {
  all_agree(game, state.board, frame)
    and state.buttons_down == game.input(frame).buttons
    and state.armed == armed_on(game, frame)
    and state.change == change_on(game, frame)
    and state.had_set == (game.set_on(frame) is not none)
    and has_contest(game, tables.ranks, state.unspent, state.line, frame)
    and state.kept.size == state.board.jobs.size
    and has_kept(game, tables.ranks, state.kept, frame)
}

pub spec fn has_contest(
  game: Game,
  ranks: [u32],
  unspent: Buttons,
  line: Line,
  frame: Int,
) -> Bool {
  opaque

  are_unspent(game, unspent, game.contest(frame).given, frame)
    and is_place_of(game, ranks, line.leader, game.contest(frame).leader, frame, frame)
    and is_place_of(game, ranks, line.second, game.contest(frame).second, frame, frame)
}

// A new press isn't part of any earlier gesture.
proof fn press_is_new(game: Game, gesture: Completed, frame: Int) {
  require gesture.frame < frame, frame >= 0
  claim every button in 0..button_count {
    game.has_press(gesture, button, frame)
      == (game.has_press(gesture, button, frame - 1) and not game.is_pressed(button, frame))
  }
}

proof fn keeps_its_place(
  game: Game,
  tables: Tables,
  board: Board,
  set: [Bool]?,
  place: Waiting?,
  found: Completed?,
  frame: Int,
) {
  spec pressed = change_on(game, frame).pressed

  require tables.are_for(game), is_before(game, board, tables.ranks, frame)
  require is_place_of(game, tables.ranks, place, found, frame - 1, frame - 1)
  require if found is some(gesture) { 0 <= gesture.frame < frame }
  require is_set_on(game, set, frame), set is not none or is_set_on(game, none, frame - 1)

  claim is_place_of(
    game,
    tables.ranks,
    after_presses(place, board, tables.buttons, set, pressed),
    found,
    frame,
    frame - 1,
  )

  gesture = found else return
  waiting = place else return
  kept = waiting.presses & ~pressed
  prove every button in 0..button_count {
    has_bit(pressed, button) == game.is_pressed(button, frame)
      and game.latest_press(button, frame)
        == if game.is_pressed(button, frame) { frame } else { game.latest_press(button, frame - 1) }
  }

  press_is_new(game, gesture, frame)
  if set is not none or waiting.presses & pressed != 0 {
    counters_give_the_wait(
      game,
      tables,
      board,
      game.extra_on(frame),
      set,
      gesture,
      kept,
      frame,
      frame - 1,
    )
  } else {
    prove kept == waiting.presses
    prove is_wait(game, gesture, frame, frame - 1, waiting.wait)
  }
}

pub proof fn takes_presses_alike(
  game: Game,
  tables: Tables,
  state: Snapshot,
  set: [Bool]?,
  frame: Int,
) {
  spec before = Contest { ..game.contest(frame - 1), latest: none }
  spec change = change_on(game, frame)

  require tables.are_for(game), is_before(game, state.board, tables.ranks, frame)
  require has_contest(game, tables.ranks, state.unspent, state.line, frame - 1)
  require is_set_on(game, set, frame), set is not none or is_set_on(game, none, frame - 1)

  claim stands_as(
    game,
    tables,
    FrameResult { state: state.take_presses(tables.buttons, set, change), chosen: none },
    before,
    frame,
    frame - 1,
  )

  contest_is_fair(game, frame - 1)

  prove every gesture in before.given {
    every button in 0..button_count {
      game.has_press(gesture, button, frame)
        == (game.has_press(gesture, button, frame - 1) and not game.is_pressed(button, frame))
    }
  }

  keeps_its_place(game, tables, state.board, set, state.line.leader, before.leader, frame)
  keeps_its_place(game, tables, state.board, set, state.line.second, before.second, frame)
}

// A gesture that's still its move's latest can compete if its buttons' presses are all unspent.
pub proof fn spends_alike(
  game: Game,
  unspent: Buttons,
  given: [Completed],
  gesture: Completed,
  frame: Int,
) {
  spec buttons = game.move(gesture.move).buttons

  require are_unspent(game, unspent, given, frame)
  require 0 <= gesture.frame <= frame, game.matches(game.move(gesture.move), gesture.frame)
  require game.is_latest(gesture, frame)

  claim game.is_unspent(given, gesture) == (buttons & ~unspent == 0)
  claim are_among(buttons, unspent) == (buttons & ~unspent == 0)

  latest_has_its_presses(game, gesture, frame)
}

// Whether the line and the unspent presses are right when this frame's gestures compete.
pub spec fn is_opening(game: Game, ranks: [u32], unspent: Buttons, line: Line, frame: Int) -> Bool {
  opaque

  spec given = game.opening(game.contest(frame - 1), frame).given
  claim if result { are_unspent(game, unspent, given, frame) }

  opening = game.opening(game.contest(frame - 1), frame)
  are_unspent(game, unspent, opening.given, frame)
    and is_place_of(game, ranks, line.leader, opening.leader, frame, frame - 1)
    and is_place_of(game, ranks, line.second, opening.second, frame, frame - 1)
}

// The line sets aside what the rules do, of the matches whose presses are unspent.
pub proof fn sets_aside_alike(
  game: Game,
  tables: Tables,
  board: Board,
  unspent: Buttons,
  line: Line,
  frame: Int,
  id: Int,
) {
  spec rank = Int(tables.ranks[id])

  require tables.are_for(game), is_before(game, board, tables.ranks, frame)
  require is_opening(game, tables.ranks, unspent, line, frame), 0 <= id < game.moves.size
  require game.matches(game.moves[id], frame), game.moves[id].buttons & ~unspent == 0

  claim line.sets_aside(board.job(rank), change_on(game, frame).released, rank)
    == game.sets_aside(game.contest(frame - 1), id, frame)

  (job, move, gesture) = (board.job(rank), game.moves[id], Completed { move: id, frame })
  opening = game.opening(game.contest(frame - 1), frame)
  about_row(board.jobs, tables.ranks, game.moves, game.extra_on(frame), id)
  row_is_placed(board.jobs, tables.ranks, game.moves, game.extra_on(frame), id, rank)
  sees_it_let_go(game, id, frame)
  if not job.on_release { return }

  // The move has one button, so at most one place in line has its press.
  prove every button in 0..button_count { has_bit(move.buttons, button) == (button == job.index) }
  prove game.lets_go(move, frame) == asks_for(job, change_on(game, frame).released)
  unfold is_opening(game, tables.ranks, unspent, line, frame)
  spends_alike(game, unspent, opening.given, gesture, frame)
  contest_is_fair(game, frame - 1)
  opening_is_fair(game, game.contest(frame - 1), frame)
  prove game.covers(opening.leader, gesture)
    == (line.leader is some(leader) and has_bit(leader.presses, job.index) and leader.rank <= rank)
  prove game.covers(opening.second, gesture)
    == (line.second is some(second) and has_bit(second.presses, job.index) and second.rank <= rank)
}

// With no set on this frame or the one before, only a new match can compete.
proof fn competes_as_it_completes(
  game: Game,
  tables: Tables,
  board: Board,
  unspent: Buttons,
  line: Line,
  frame: Int,
  id: Int,
) {
  spec before = game.contest(frame - 1)
  spec given = game.opening(before, frame).given
  spec gesture = Completed { move: id, frame }

  require is_before(game, board, tables.ranks, frame),
    is_opening(game, tables.ranks, unspent, line, frame),
    0 <= id < game.moves.size,
    tables.are_for(game)
  require game.set_on(frame) is none, game.set_on(frame - 1) is none

  claim game.contender(before, given, id, frame)
    == if makes_anew(board, change_on(game, frame), unspent, line, tables.ranks[id]) {
      some(gesture)
    } else {
      none
    }

  completes_as_it_matches(game, board, tables.ranks, frame, id, unspent)
  about_candidate(game, id, frame)
  if not game.matches(game.moves[id], frame) { return }
  spends_alike(game, unspent, given, gesture, frame)
  if game.is_unspent(given, gesture) {
    sets_aside_alike(game, tables, board, unspent, line, frame, id)
  }
}

// Whether the lane spec has the best gesture that the rules do.
pub spec fn is_best(game: Game, tables: Tables, rival: Rival?, frame: Int) -> Bool {
  before = game.contest(frame - 1)
  best = game.best(before, game.opening(before, frame).given, frame, game.moves.size)
    else return rival is none
  tables.ranks.get(best.move) is some(rank)
    and rival == Rival { rank, buffer: game.buffer_end(best) - frame }
}

proof fn finds_the_best(
  game: Game,
  tables: Tables,
  board: Board,
  unspent: Buttons,
  line: Line,
  frame: Int,
) {
  spec first = first_completed(board, change_on(game, frame), unspent, line, board.jobs.size)
  spec given = game.opening(game.contest(frame - 1), frame).given

  require tables.are_for(game),
    tables.have_buffers(game, frame),
    is_before(game, board, tables.ranks, frame),
    is_opening(game, tables.ranks, unspent, line, frame)
  require game.set_on(frame) is none, game.set_on(frame - 1) is none

  claim is_best(game, tables, rival_at(first, tables.buffers), frame)

  if game.best(game.contest(frame - 1), given, frame, game.moves.size) is some(best) {
    competes_as_it_completes(game, tables, board, unspent, line, frame, best.move)
  }

  if first is some(lane) {
    lane_is_placed(board.jobs, tables.ranks, game.moves, game.extra_on(frame), lane)
    found = board.job(lane).move
    competes_as_it_completes(game, tables, board, unspent, line, frame, found)
  }
}

// The masks tell whether a rival shares a press with a gesture in line, and the ranks which wins.
proof fn meets_alike(
  game: Game,
  tables: Tables,
  place: Waiting?,
  found: Completed?,
  rival: Completed,
  now: Int,
) {
  require tables.are_for(game), 0 <= rival.move < game.moves.size
  require is_place_of(game, tables.ranks, place, found, now, now)
  require are_held(game, game.moves[rival.move].buttons, rival, now)
  claim holds_any(place, game.moves[rival.move].buttons)
    == (found is some(gesture) and game.share_a_press(gesture, rival))
  claim blocks(place, tables.ranks[rival.move])
    == (found is some(gesture) and not outranks(game.moves, rival.move, gesture.move))
}

proof fn joins_alike(
  game: Game,
  tables: Tables,
  played: FrameResult,
  contest: Contest,
  waiting: Waiting,
  rival: Completed,
  now: Int,
) {
  spec joined = FrameResult {
    ..played,
    state: Snapshot { ..played.state, line: played.state.line.join(waiting) },
  }

  require tables.are_for(game), stands_as(game, tables, played, contest, now, now)
  require is_place_of(game, tables.ranks, waiting, rival, now, now)
  require waiting.presses == game.move(rival.move).buttons

  claim stands_as(game, tables, joined, game.join(contest, rival), now, now)

  // The rival may meet either place.
  meets_alike(game, tables, played.state.line.leader, contest.leader, rival, now)
  meets_alike(game, tables, played.state.line.second, contest.second, rival, now)
}

// Whether a board has read this frame.
pub spec fn has_read(game: Game, tables: Tables, board: Board, frame: Int) -> Bool {
  is_wired(board.jobs, tables.ranks, game.moves, game.extra_on(frame))
    and all_agree(game, board, frame)
    and every id, move in game.moves {
      tables.ranks.get(id) is some(rank)
        and board.has_completed(change_on(game, frame), rank) == game.matches(move, frame)
    }
}

pub proof fn board_reads(game: Game, tables: Tables, board: Board, frame: Int) {
  spec change = change_on(game, frame)

  require tables.are_for(game), is_before(game, board, tables.ranks, frame)

  claim has_read(game, tables, board.after(change), frame)

  board_keeps_count(game, board, tables.ranks, frame)
  prove every id, move in game.moves {
    board.after(change).has_completed(change, tables.ranks[id]) == game.matches(move, frame)
  } by {
    completes_as_it_matches(game, board, tables.ranks, frame, id, 0)
  }
}

pub proof fn presses_renew(game: Game, id: Int, frame: Int) {
  spec buttons = game.move(id).buttons
  spec pressed = change_on(game, frame).pressed

  claim game.renews(id, frame)
    == if buttons != 0 { buttons & pressed != 0 } else { game.matches(game.move(id), frame) }
}

proof fn ticks_alike(
  game: Game,
  tables: Tables,
  state: Snapshot,
  place: Waiting?,
  found: Completed?,
  frame: Int,
) {
  require tables.are_for(game), has_read(game, tables, state.board, frame)
  require state.change == change_on(game, frame)
  require is_place_of(game, tables.ranks, place, found, frame, frame - 1)
  require if found is some(gesture) { gesture.frame < frame }
  claim is_place_of(game, tables.ranks, state.ticked(tables.buttons, place), found, frame, frame)

  gesture = found else return
  presses_renew(game, gesture.move, frame)
}

proof fn offers_alike(
  game: Game,
  tables: Tables,
  played: FrameResult,
  set: [Bool]?,
  rival: Rival?,
  frame: Int,
) {
  spec before = game.contest(frame - 1)
  spec opening = game.opening(before, frame)
  spec offered = FrameResult { ..played, state: played.state.offer(tables.buttons, set, rival) }

  require tables.are_for(game), frame >= 0, stands_as(game, tables, played, opening, frame, frame)
  require has_read(game, tables, played.state.board, frame)
  require is_set_on(game, set, frame), is_best(game, tables, rival, frame)

  claim stands_as(game, tables, offered, game.offer(before, frame), frame, frame)

  best = game.best(before, opening.given, frame, game.moves.size) else return
  (board, rank, presses) =
    (played.state.board, Int(tables.ranks[best.move]), game.moves[best.move].buttons)
  about_best(game, frame)
  latest_has_its_presses(game, best, frame)
  spends_alike(game, played.state.unspent, opening.given, best, frame)
  counters_give_the_wait(
    game,
    tables,
    board,
    game.extra_on(frame),
    set,
    best,
    presses,
    frame,
    frame,
  )
  wait = wait_for(board, tables.buttons, set, rank, presses)
  waiting = Waiting { rank, presses, wait, buffer: game.buffer_end(best) - frame }
  joins_alike(game, tables, played, opening, waiting, best, frame)
}

pub proof fn ends_alike(
  game: Game,
  tables: Tables,
  played: FrameResult,
  set: [Bool]?,
  rival: Rival?,
  frame: Int,
) {
  spec before = game.contest(frame - 1)
  spec opening = game.opening(before, frame)
  spec ended = played.end(tables.buttons, set, rival)

  require tables.are_for(game),
    frame >= 0,
    stands_as(game, tables, played, opening, frame, frame - 1)
  require has_read(game, tables, played.state.board, frame),
    played.state.change == change_on(game, frame)
  require is_set_on(game, set, frame), is_best(game, tables, rival, frame)

  claim has_contest(game, tables.ranks, ended.state.unspent, ended.state.line, frame)
  claim is_chosen(tables, ended.chosen, game.comes_out(frame))

  contest_is_fair(game, frame - 1)
  ticks_alike(game, tables, played.state, played.state.line.leader, opening.leader, frame)
  ticks_alike(game, tables, played.state, played.state.line.second, opening.second, frame)
  ticked = FrameResult { ..played, state: played.state.tick(tables.buttons) }
  offers_alike(game, tables, ticked, set, rival, frame)
  offered = FrameResult { ..played, state: ticked.state.offer(tables.buttons, set, rival) }
  gives_alike(game, tables, offered, game.offer(before, frame), frame, frame)
}

// Nothing is kept after a frame with no set.
proof fn keeps_nothing(game: Game, frame: Int) {
  require game.set_on(frame) is none
  claim every gesture in game.contest(frame).kept { gesture is none }
}

// Whether a state is ready to read this frame, with its timing.
pub spec fn is_ready(game: Game, tables: Tables, state: Snapshot, frame: Int) -> Bool {
  tables.are_for(game)
    and tables.have_buffers(game, frame)
    and is_before(game, state.board, tables.ranks, frame)
    and has_contest(game, tables.ranks, state.unspent, state.line, frame - 1)
    and state.kept.size == state.board.jobs.size
    and has_kept(game, tables.ranks, state.kept, frame - 1)
}

// Whether a frame's result is the one that such a state should lead to.
pub spec fn is_outcome(
  game: Game,
  tables: Tables,
  state: Snapshot,
  played: FrameResult,
  frame: Int,
) -> Bool {
  change = change_on(game, frame)
  played.state.board == state.board.after(change)
    and played.state.change == change
    and played.state.buttons_down == state.buttons_down
    and played.state.armed == state.armed
    and played.state.had_set == state.had_set
    and has_contest(game, tables.ranks, played.state.unspent, played.state.line, frame)
    and played.state.kept.size == state.kept.size
    and has_kept(game, tables.ranks, played.state.kept, frame)
    and is_chosen(tables, played.chosen, game.comes_out(frame))
}

pub proof fn reads_alike(game: Game, tables: Tables, state: Snapshot, frame: Int) {
  spec change = change_on(game, frame)

  require is_ready(game, tables, state, frame)
  require game.set_on(frame) is none, game.set_on(frame - 1) is none

  claim is_outcome(game, tables, state, state.read(tables.buttons, tables.buffers, change), frame)

  takes_presses_alike(game, tables, state, none, frame)
  taken = FrameResult { state: state.take_presses(tables.buttons, none, change), chosen: none }
  gives_alike(game, tables, taken, game.dismiss(game.contest(frame - 1), frame), frame, frame - 1)
  begun = state.begin(tables.buttons, change)
  finds_the_best(game, tables, state.board, begun.state.unspent, begun.state.line, frame)
  board_reads(game, tables, state.board, frame)
  advanced = FrameResult {
    ..begun,
    state: Snapshot { ..begun.state, board: state.board.after(change) },
  }

  first = first_completed(
    state.board, change, begun.state.unspent, begun.state.line, state.board.jobs.size,
  )
  ends_alike(game, tables, advanced, none, rival_at(first, tables.buffers), frame)
  prove has_kept(game, tables.ranks, state.kept, frame) by {
    keeps_nothing(game, frame - 1)
    keeps_nothing(game, frame)
  }
}
