// Why a row completes just when the rules say that its gesture matches.
import ../input { Buttons, all_buttons, button_count }
import ../jobs { Job }
import ../moves { ExtraTime, Move }
import ../notation { steps_of }
import ../rules { Game }
import ./chains { lane_is_placed, row_is_placed }
import ./counting {
  all_agree, board_keeps_count, change_on, hit_as_it_is_made, is_before, sees_it_let_go, time_left,
  time_left_is_right,
}
import ./lane_spec/board { Board, asks_for, is_inside, lowest_button, needs }
import ./lane_spec/wiring {
  are_ranks, buttons_from, is_in_row, is_placed, is_wired, job_at, width_of,
}

pub spec fn button_lane(rank: Int, buttons: Buttons, button: Int) -> Int {
  rank + 1 - buttons_from(buttons, button)
}

proof fn buttons_have_own_lanes(buttons: Buttons, one: Size, other: Size) {
  require one < button_count, other < button_count, has_bit(buttons, one), has_bit(buttons, other)
  claim 1 <= buttons_from(buttons, one) <= buttons.count_ones() by bits
  claim one == other or buttons_from(buttons, one) != buttons_from(buttons, other) by bits
}

// A row's top lanes are its buttons, with one for each.
pub spec fn has_its_buttons(jobs: [Job], rank: Int, id: Int, buttons: Buttons) -> Bool {
  (every lane in rank + 1 - buttons.count_ones()..rank + 1 {
    job = job_at(jobs, lane)
    job.move == id and asks_for(job, buttons)
  })
    and every button in 0..button_count {
      lane = button_lane(rank, buttons, button)
      if has_bit(buttons, button) {
        rank - buttons.count_ones() < lane <= rank and job_at(jobs, lane).index == button
      }
    }
}

pub proof fn about_row(jobs: [Job], ranks: [u32], moves: [Move], extra: ExtraTime, id: Int) {
  spec buttons = moves[id].buttons
  spec last = job_at(jobs, ranks[id])

  require is_wired(jobs, ranks, moves, extra), 0 <= id < moves.size

  claim are_ranks(ranks, moves, jobs.size)
  claim has_its_buttons(jobs, ranks[id], id, buttons)
  claim last.is_last and last.move == id
  claim if buttons == 0 {
    last.kind is :tap and last.index == steps_of(moves[id].motion).size - 1
  } else {
    last.kind is :button and lowest_button(jobs, ranks[id]) == ranks[id] + 1 - buttons.count_ones()
  }

  rank = Int(ranks[id])
  lowest = rank + 1 - buttons.count_ones()
  prove every lane in lowest..rank + 1 {
    job = job_at(jobs, lane)
    job.move == id
      and asks_for(job, buttons)
      and lane == button_lane(rank, buttons, job.index)
      and job.is_first_button == (lane == lowest)
  } by {
    row_is_placed(jobs, ranks, moves, extra, id, lane)
    if is_in_row(ranks, moves, id, lane - 1) {
      row_is_placed(jobs, ranks, moves, extra, id, lane - 1)
    }
  }

  prove every lane in lowest..rank + 1 { lowest_button(jobs, lane) == lowest }
  prove every button in 0..button_count {
    lane = button_lane(rank, buttons, button)
    if has_bit(buttons, button) {
      lowest <= lane <= rank and job_at(jobs, lane).index == button
    }
  } by {
    buttons_have_own_lanes(buttons, button, job_at(jobs, button_lane(rank, buttons, button)).index)
  }
}

pub proof fn needs_its_buttons(
  jobs: [Job],
  ranks: [u32],
  moves: [Move],
  extra: ExtraTime,
  id: Int,
  buttons: Buttons,
) {
  require is_wired(jobs, ranks, moves, extra), 0 <= id < moves.size
  claim ranks.size == moves.size
    and needs(jobs, buttons, ranks[id]) == (moves[id].buttons & buttons != 0)

  about_row(jobs, ranks, moves, extra, id)
  prove every button in 0..button_count {
    if has_bit(moves[id].buttons, button) and has_bit(buttons, button) {
      asks_for(job_at(jobs, button_lane(ranks[id], moves[id].buttons, button)), buttons)
        and needs(jobs, buttons, ranks[id])
    }
  }
}

pub spec fn are_among(buttons: Buttons, usable: Buttons) -> Bool {
  every button in 0..button_count { not has_bit(buttons, button) or has_bit(usable, button) }
}

proof fn chord_as_it_matches(
  game: Game,
  board: Board,
  ranks: [u32],
  frame: Int,
  id: Int,
  usable: Buttons,
) {
  spec move = game.moves[id]

  require is_wired(board.jobs, ranks, game.moves, game.extra_on(frame)),
    all_agree(game, board, frame)
  require frame >= 0, 0 <= id < game.moves.size, move.buttons != 0

  claim board.has_chord(change_on(game, frame).pressed, usable, ranks[id])
    == (game.presses(move, frame) and are_among(move.buttons, usable))

  about_row(board.jobs, ranks, game.moves, game.extra_on(frame), id)
  pressed = change_on(game, frame).pressed

  prove every lane in ranks[id] + 1 - move.buttons.count_ones()..ranks[id] + 1 {
    (board.count(lane) > 0) == (frame <= game.deadline(move, board.job(lane).index, frame))
  }

  prove every button in 0..button_count {
    lane = button_lane(ranks[id], move.buttons, button)
    if has_bit(move.buttons, button) {
      (board.count(lane) > 0) == (frame <= game.deadline(move, button, frame))
        and asks_for(board.job(lane), usable) == has_bit(usable, button)
        and asks_for(board.job(lane), pressed) == game.is_pressed(button, frame)
    }
  }
}

proof fn let_go_as_it_matches(
  game: Game,
  board: Board,
  ranks: [u32],
  frame: Int,
  id: Int,
  usable: Buttons,
) {
  spec move = game.moves[id]

  require is_wired(board.jobs, ranks, game.moves, game.extra_on(frame)),
    all_agree(game, board, frame)
  require frame >= 0, 0 <= id < game.moves.size

  claim board.has_let_go(change_on(game, frame).released & usable, ranks[id])
    == (game.lets_go(move, frame) and are_among(move.buttons, usable))

  about_row(board.jobs, ranks, game.moves, game.extra_on(frame), id)
  rank = Int(ranks[id])
  row_is_placed(board.jobs, ranks, game.moves, game.extra_on(frame), id, rank)
  if not board.job(rank).on_release { return }

  // The lane below the button is the motion's last.
  row_is_placed(board.jobs, ranks, game.moves, game.extra_on(frame), id, rank - 1)
  last = steps_of(move.motion).size - 1
  time_left_is_right(game, move, last, frame, frame)
  prove (board.count(rank - 1) > 0) == game.follows_motion(move, frame)
  prove every button in 0..button_count {
    has_bit(move.buttons, button) == (button == board.job(rank).index)
  }

  sees_it_let_go(game, id, frame)
}

proof fn inside_as_written(
  game: Game,
  jobs: [Job],
  ranks: [u32],
  extra: ExtraTime,
  frame: Int,
  lane: Int,
) {
  spec job = job_at(jobs, lane)

  require is_wired(jobs, ranks, game.moves, extra), job.kind is :tap

  claim is_inside(jobs, game.input(frame).stick, lane)
    == game.is_inside(game.move(job.move), job.index, frame)

  lane_is_placed(jobs, ranks, game.moves, extra, lane)
  if not job.is_first {
    row_is_placed(jobs, ranks, game.moves, extra, job.move, lane - 1)
  }
}

pub proof fn completes_as_it_matches(
  game: Game,
  board: Board,
  ranks: [u32],
  frame: Int,
  id: Int,
  usable: Buttons,
) {
  spec move = game.moves[id]
  spec change = change_on(game, frame)

  require is_before(game, board, ranks, frame), 0 <= id < game.moves.size

  claim ranks.size == game.moves.size
  claim board.completes(change, usable, ranks[id])
    == (game.matches(move, frame) and are_among(move.buttons, usable))
  claim board.after(change).has_completed(change, ranks[id]) == game.matches(move, frame)

  about_row(board.jobs, ranks, game.moves, game.extra_on(frame), id)
  board_keeps_count(game, board, ranks, frame)
  let_go_as_it_matches(game, board.after(change), ranks, frame, id, usable)
  let_go_as_it_matches(game, board.after(change), ranks, frame, id, all_buttons)
  if move.buttons != 0 {
    chord_as_it_matches(game, board.after(change), ranks, frame, id, usable)
    chord_as_it_matches(game, board.after(change), ranks, frame, id, all_buttons)
    return
  }

  last = steps_of(move.motion).size - 1
  hit_as_it_is_made(game, board, ranks, frame, ranks[id])
  time_left_is_right(game, move, last, frame, frame)
  inside_as_written(game, board.jobs, ranks, game.extra_on(frame), frame - 1, ranks[id])
}
