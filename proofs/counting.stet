// Why each lane's counter always says what the rules do about the game so far.
import ../bank { Change }
import ../input { Buttons, button_count }
import ../jobs { Job }
import ../moves { Move, buttons_on_release }
import ../notation { WrittenStep, steps_of }
import ../rules { Game }
import ./chains { lane_is_placed, row_is_placed }
import ./lane_spec/board { Board, lowest_button }
import ./lane_spec/wiring {
  comes_after, is_in_row, is_part_of, is_placed, is_wired, job_at, start_of,
}

pub spec fn release_buttons(game: Game) -> Buttons {
  buttons_on_release(game.moves, game.moves.size)
}

// The buttons that could finish a move by being let go after this frame.
pub spec fn armed_on(game: Game, frame: Int) -> Buttons {
  opaque

  claim every button in 0..button_count {
    has_bit(result, button)
      == (has_bit(release_buttons(game), button)
        and has_bit(game.input(frame).buttons, button)
        and game.latest_press(button, frame) >= 0)
  }

  if frame < 0 { return 0 }
  down = game.input(frame).buttons
  pressed = down & ~game.input(frame - 1).buttons
  (armed_on(game, frame - 1) & down) | (pressed & release_buttons(game))
}

pub spec fn change_on(game: Game, frame: Int) -> Change {
  Change {
    came_from: game.input(frame - 1).stick,
    stick: game.input(frame).stick,
    pressed: game.input(frame).buttons & ~game.input(frame - 1).buttons,
    released: armed_on(game, frame - 1) & ~game.input(frame).buttons,
  }
}

// A change leaves out no button that's let go, if one of the moves takes it on release.
pub proof fn sees_it_let_go(game: Game, id: Int, frame: Int) {
  spec move = game.move(id)

  claim every button in 0..button_count {
    if move.on_release and has_bit(move.buttons, button) {
      has_bit(change_on(game, frame).released, button) == game.is_let_go(button, frame)
    }
  }
}

// The allowance for whatever follows a step.
spec fn allowance(game: Game, move: Move, index: Int, frame: Int) -> Int {
  if index < steps_of(move.motion).size - 1 { return game.allowances(move, frame).step }
  if move.buttons != 0 { game.allowances(move, frame).press } else { 0 }
}

// For how many frames a step still counts, including this one.
pub spec fn time_left(game: Game, move: Move, index: Int, frame: Int) -> Int {
  opaque

  claim result >= 0

  if frame < 0 { return 0 }
  renewed = if game.makes(move, index, frame) { 1 + allowance(game, move, index, frame) } else { 0 }
  max(time_left(game, move, index, frame - 1) - 1, renewed)
}

pub proof fn time_left_is_right(game: Game, move: Move, index: Int, frame: Int, later: Int) {
  require frame <= later
  claim (time_left(game, move, index, frame) > later - frame) == any made in 0..frame + 1 {
    game.makes(move, index, made) and later - made <= allowance(game, move, index, made)
  }

  if frame >= 0 { time_left_is_right(game, move, index, frame - 1, later) }
}

// Whether a counter is right for its job after this frame.
pub spec fn agrees(game: Game, job: Job, count: Int, frame: Int) -> Bool {
  move = game.move(job.move)
  charge = game.charge(move, job.index, frame)
  needed = steps_of(move.motion).get(job.index)?.charge else 0
  deadline = game.deadline(move, job.index, frame)
  match job.kind {
    :tap | :full => count == time_left(game, move, job.index, frame)
    :hold => count == if charge is some(held) { held.slip + 1 } else { 0 }
    :fill => if charge is some(held) {
      count == max(needed - held.frames, 0)
    } else {
      count < needed
    }
    :button => count == if deadline < 0 { 0 } else { max(deadline + 1 - frame, 0) }
    :unused => true
  }
}

pub spec fn all_agree(game: Game, board: Board, frame: Int) -> Bool {
  opaque

  every lane in 0..board.jobs.size { agrees(game, board.job(lane), board.count(lane), frame) }
}

// Whether a board is ready to read this frame: it has counted those before, and has its timing.
pub spec fn is_before(game: Game, board: Board, ranks: [u32], frame: Int) -> Bool {
  frame >= 0
    and is_wired(board.jobs, ranks, game.moves, game.extra_on(frame))
    and all_agree(game, board, frame - 1)
}

// All that's known about a lane that has a job.
proof fn about_lane(game: Game, board: Board, ranks: [u32], frame: Int, lane: Int) {
  spec job = board.job(lane)
  spec move = game.move(job.move)

  require is_before(game, board, ranks, frame), job.kind is not :unused

  claim is_part_of(job, move) and job.start == start_of(job, move, game.extra_on(frame))
  claim agrees(game, job, board.count(lane), frame - 1)
  claim job.is_first
    or (board.job(lane - 1).move == job.move and comes_after(job, board.job(lane - 1), move))
  claim if job.kind is not :button {
    board.is_on(game.input(frame).stick, lane)
      == game.is_on(steps_of(move.motion)[job.index], frame)
  }

  lane_is_placed(board.jobs, ranks, game.moves, game.extra_on(frame), lane)
}

proof fn reached_as_it_begins(game: Game, board: Board, ranks: [u32], frame: Int, lane: Int) {
  spec job = board.job(lane)
  spec move = game.move(job.move)

  require is_before(game, board, ranks, frame), job.kind is :tap | :hold

  claim board.is_reached(change_on(game, frame), lane) == game.begins(move, job.index, frame)

  about_lane(game, board, ranks, frame, lane)
  if not job.is_first {
    time_left_is_right(game, move, job.index - 1, frame - 1, frame)
  }
}

pub proof fn hit_as_it_is_made(game: Game, board: Board, ranks: [u32], frame: Int, lane: Int) {
  spec job = board.job(lane)
  spec move = game.move(job.move)

  require is_before(game, board, ranks, frame), job.kind is :tap | :full

  claim board.is_hit_by_stick(change_on(game, frame), lane) == game.makes(move, job.index, frame)

  about_lane(game, board, ranks, frame, lane)
  if job.kind is :tap {
    reached_as_it_begins(game, board, ranks, frame, lane)
  } else {
    about_lane(game, board, ranks, frame, lane - 1)
    about_lane(game, board, ranks, frame, lane - 2)
  }
}

proof fn step_keeps_count(game: Game, board: Board, ranks: [u32], frame: Int, lane: Int) {
  spec job = board.job(lane)

  require is_before(game, board, ranks, frame), job.kind is not :unused | :button

  claim agrees(game, job, board.next_count(change_on(game, frame), lane), frame)

  about_lane(game, board, ranks, frame, lane)
  if job.kind is :tap | :full {
    hit_as_it_is_made(game, board, ranks, frame, lane)
    return
  }

  hold = if job.kind is :hold { lane } else { lane - 1 }
  reached_as_it_begins(game, board, ranks, frame, hold)
}

proof fn ready_as_it_follows(game: Game, board: Board, ranks: [u32], frame: Int, lane: Int) {
  spec job = board.job(lane)
  spec move = game.move(job.move)

  require is_before(game, board, ranks, frame), job.kind is :button
  decreases max(lane, 0)

  claim board.is_ready(change_on(game, frame), lowest_button(board.jobs, lane))
    == game.follows_motion(move, frame)

  about_lane(game, board, ranks, frame, lane)
  if not job.is_first_button {
    ready_as_it_follows(game, board, ranks, frame, lane - 1)
  } else if not job.is_first {
    last = steps_of(move.motion).size - 1
    hit_as_it_is_made(game, board, ranks, frame, lane - 1)
    time_left_is_right(game, move, last, frame, frame)
  }
}

proof fn button_keeps_count(game: Game, board: Board, ranks: [u32], frame: Int, lane: Int) {
  spec job = board.job(lane)

  require is_before(game, board, ranks, frame), job.kind is :button

  claim agrees(game, job, board.next_count(change_on(game, frame), lane), frame)

  about_lane(game, board, ranks, frame, lane)
  ready_as_it_follows(game, board, ranks, frame, lane)
}

pub proof fn board_keeps_count(game: Game, board: Board, ranks: [u32], frame: Int) {
  spec change = change_on(game, frame)

  require is_before(game, board, ranks, frame)

  claim all_agree(game, board.after(change), frame)

  prove every lane in 0..board.jobs.size {
    agrees(game, board.job(lane), board.next_count(change, lane), frame)
  } by {
    if board.job(lane).kind is :button {
      button_keeps_count(game, board, ranks, frame, lane)
    } else if board.job(lane).kind is not :unused {
      step_keeps_count(game, board, ranks, frame, lane)
    }
  }
}
