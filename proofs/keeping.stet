// Why the lane spec keeps the gestures that the rules do, and so follows them with any sets.
import ../input { Buttons, all_buttons }
import ../rules { Completed, Contest, Game, outranks }
import ./chains { lane_is_placed }
import ./choosing {
  Tables, are_unspent, board_reads, buffer_left, ends_alike, follows, gives_alike, has_contest,
  has_kept, is_best, is_chosen, is_kept_as, is_opening, is_outcome, is_ready, is_set_on,
  presses_renew, reads_alike, sets_aside_alike, spends_alike, stands_as, takes_presses_alike,
}
import ./counting { armed_on, change_on, is_before, release_buttons }
import ./lane_spec/sifting { Sifting, still_kept }
import ./lane_spec/snapshot { FrameResult, Snapshot, best_of, everything }
import ./lane_spec/wiring { is_wired }
import ./matching { about_row, completes_as_it_matches, needs_its_buttons }
import ./presses { about_candidate, contest_is_fair }

// The gesture that a move has in the keeper as a frame begins.
spec fn held(game: Game, id: Int, frame: Int) -> Completed? {
  before = game.contest(frame - 1)
  if is_taken_back(game, before.second, id, frame) { return before.second }
  if is_taken_back(game, before.leader, id, frame) { before.leader } else { before.kept_for(id) }
}

spec fn is_taken_back(game: Game, place: Completed?, id: Int, frame: Int) -> Bool {
  place is some(gesture)
    and gesture.move == id
    and not game.allows(id, frame)
    and buffer_left(game, gesture, frame - 1) > 0
}

spec fn holds(game: Game, ranks: [u32], kept: [Int?], frame: Int) -> Bool {
  opaque

  (every lane, left in kept {
    left is none or any rank in ranks { rank == lane }
  })
    and every id, rank in ranks {
      is_kept_as(game, kept.get(rank) else none, held(game, id, frame), frame - 1)
    }
}

proof fn dismisses_alike(game: Game, tables: Tables, state: Snapshot, set: [Bool], frame: Int) {
  spec before = game.contest(frame - 1)
  spec dismissed = state.dismiss(set)

  require tables.are_for(game),
    is_before(game, state.board, tables.ranks, frame),
    is_set_on(game, set, frame)
  require stands_as(
    game,
    tables,
    FrameResult { state, chosen: none },
    Contest { ..before, latest: none },
    frame,
    frame - 1,
  )
  require state.kept.size == state.board.jobs.size,
    has_kept(game, tables.ranks, state.kept, frame - 1)

  claim stands_as(
    game,
    tables,
    FrameResult { state: dismissed, chosen: none },
    game.dismiss(before, frame),
    frame,
    frame - 1,
  )
  claim holds(game, tables.ranks, dismissed.kept, frame)

  jobs = state.board.jobs
  if before.leader is some(leader) {
    about_row(jobs, tables.ranks, game.moves, game.extra_on(frame), leader.move)
  }

  if before.second is some(second) {
    about_row(jobs, tables.ranks, game.moves, game.extra_on(frame), second.move)
  }
}

proof fn lasts_unless_renewed(game: Game, place: Completed?, id: Int, frame: Int) {
  claim if place is some(gesture) and gesture.frame < frame {
    game.lasts(gesture, id, frame)
      == (gesture.move == id
        and buffer_left(game, gesture, frame - 1) > 0
        and not game.renews(id, frame))
  }
}

// Short of a new one, a move's candidate is the gesture that it holds.
proof fn candidate_is_held(game: Game, id: Int, frame: Int) {
  spec before = game.contest(frame - 1)

  require 0 <= id < game.moves.size, frame >= 0
  require if held(game, id, frame) is some(gesture) { buffer_left(game, gesture, frame - 1) > 0 }

  claim game.candidate(before, id, frame)
    == if game.makes_anew(before, id, frame) {
      some(Completed { move: id, frame })
    } else if game.renews(id, frame) {
      none
    } else {
      held(game, id, frame)
    }

  contest_is_fair(game, frame - 1)
  prove if before.kept_for(id) is some(gesture) {
    gesture.move == id and gesture.frame < frame
  } by {
    about_candidate(game, id, frame - 1)
  }

  // The first in line may have been taken back.
  lasts_unless_renewed(game, before.leader, id, frame)

  // So may the second.
  lasts_unless_renewed(game, before.second, id, frame)
}

// Whether the lane spec sifts this frame's gestures.
spec fn is_sifting(game: Game, tables: Tables, sifting: Sifting, frame: Int) -> Bool {
  tables.are_for(game)
    and tables.have_buffers(game, frame)
    and is_before(game, sifting.board, tables.ranks, frame)
    and sifting.buffers == tables.buffers
    and sifting.change == change_on(game, frame)
    and is_opening(game, tables.ranks, sifting.unspent, sifting.line, frame)
    and is_set_on(game, sifting.set, frame)
    and holds(game, tables.ranks, sifting.kept, frame)
}

proof fn sifts_alike(game: Game, tables: Tables, sifting: Sifting, id: Int, frame: Int) {
  spec before = game.contest(frame - 1)
  spec given = game.opening(before, frame).given
  spec rank = Int(tables.ranks[id])

  require is_sifting(game, tables, sifting, frame), 0 <= id < game.moves.size

  claim 0 <= rank < sifting.board.jobs.size and sifting.allows(rank) == game.allows(id, frame)
  claim if game.candidate(before, id, frame) is some(gesture) {
    not game.is_unspent(given, gesture) or sifting.gesture(rank) == game.buffer_end(gesture) - frame
  } else {
    sifting.gesture(rank) is none
  }

  claim sifting.competes(rank) == (game.contender(before, given, id, frame) is not none)

  (jobs, extra) = (sifting.board.jobs, game.extra_on(frame))
  about_row(jobs, tables.ranks, game.moves, extra, id)
  completes_as_it_matches(game, sifting.board, tables.ranks, frame, id, all_buttons)
  needs_its_buttons(jobs, tables.ranks, game.moves, extra, id, sifting.change.pressed)
  needs_its_buttons(jobs, tables.ranks, game.moves, extra, id, ~sifting.unspent)
  prove is_kept_as(game, sifting.kept.get(rank) else none, held(game, id, frame), frame - 1)

  if game.matches(game.moves[id], frame) and game.moves[id].buttons & ~sifting.unspent == 0 {
    sets_aside_alike(game, tables, sifting.board, sifting.unspent, sifting.line, frame, id)
  }

  presses_renew(game, id, frame)
  candidate_is_held(game, id, frame)
  about_candidate(game, id, frame)
  gesture = game.candidate(before, id, frame) else return
  spends_alike(game, sifting.unspent, given, gesture, frame)
}

// Only a row's last lane ever has a gesture.
proof fn is_a_rank(game: Game, tables: Tables, sifting: Sifting, lane: Int, frame: Int) {
  spec id = sifting.board.job(lane).move

  require is_sifting(game, tables, sifting, frame), sifting.gesture(lane) is not none

  claim id < game.moves.size and tables.ranks[id] == lane

  (jobs, extra) = (sifting.board.jobs, game.extra_on(frame))
  lane_is_placed(jobs, tables.ranks, game.moves, extra, lane)
  prove every other, rank in tables.ranks { sifting.board.job(rank).move == other } by {
    about_row(jobs, tables.ranks, game.moves, extra, other)
  }
}

proof fn finds_the_best(game: Game, tables: Tables, sifting: Sifting, frame: Int) {
  require is_sifting(game, tables, sifting, frame)
  claim is_best(game, tables, best_of(sifting), frame)

  before = game.contest(frame - 1)
  given = game.opening(before, frame).given
  if game.best(before, given, frame, game.moves.size) is some(best) {
    sifts_alike(game, tables, sifting, best.move, frame)
  }

  if sifting.first(sifting.board.jobs.size) is some(lane) {
    is_a_rank(game, tables, sifting, lane, frame)
    sifts_alike(game, tables, sifting, sifting.board.job(lane).move, frame)
  }
}

proof fn keeps_one_alike(
  game: Game,
  tables: Tables,
  sifting: Sifting,
  unspent: Buttons,
  id: Int,
  frame: Int,
) {
  spec kept = still_kept(sifting.barred(), sifting.board.jobs, unspent)
  spec given = game.contest(frame).given

  require is_sifting(game, tables, sifting, frame), are_unspent(game, unspent, given, frame)
  require 0 <= id < game.moves.size

  claim is_kept_as(
    game,
    kept.get(tables.ranks[id]) else none,
    game.contest(frame).kept_for(id),
    frame,
  )

  before = game.contest(frame - 1)
  prove game.contest(frame).kept_for(id) == game.keeps(before, given, id, frame)
      and every gesture in game.opening(before, frame).given { given.has(gesture) } by {
    unfold game.contest(frame)
  }

  sifts_alike(game, tables, sifting, id, frame)
  needs_its_buttons(
    sifting.board.jobs,
    tables.ranks,
    game.moves,
    game.extra_on(frame),
    id,
    ~unspent,
  )
  about_candidate(game, id, frame)
  unfold game.keeps(before, given, id, frame)
  gesture = game.candidate(before, id, frame) else return
  spends_alike(game, unspent, given, gesture, frame)
}

proof fn keeps_alike(game: Game, tables: Tables, sifting: Sifting, unspent: Buttons, frame: Int) {
  spec kept = still_kept(sifting.barred(), sifting.board.jobs, unspent)

  require is_sifting(game, tables, sifting, frame),
    are_unspent(game, unspent, game.contest(frame).given, frame)

  claim has_kept(game, tables.ranks, kept, frame)

  prove every lane, left in kept {
    left is none or any rank in tables.ranks { rank == lane }
  } by {
    if left is not none { is_a_rank(game, tables, sifting, lane, frame) }
  }

  prove every id, rank in tables.ranks {
    is_kept_as(game, kept.get(rank) else none, game.contest(frame).kept_for(id), frame)
  } by {
    keeps_one_alike(game, tables, sifting, unspent, id, frame)
  }
}

proof fn reads_a_set_alike(game: Game, tables: Tables, state: Snapshot, set: [Bool], frame: Int) {
  spec change = change_on(game, frame)

  require is_ready(game, tables, state, frame), is_set_on(game, set, frame)

  claim is_outcome(
    game,
    tables,
    state,
    state.read_with_set(tables.buttons, tables.buffers, set, change),
    frame,
  )

  takes_presses_alike(game, tables, state, set, frame)
  taken = state.take_presses(tables.buttons, set, change)
  dismisses_alike(game, tables, taken, set, frame)
  dismissed = FrameResult { state: taken.dismiss(set), chosen: none }
  gives_alike(
    game,
    tables,
    dismissed,
    game.dismiss(game.contest(frame - 1), frame),
    frame,
    frame - 1,
  )

  begun = state.begin_with_set(tables.buttons, set, change)
  sifting = begun.state.sifting(tables.buffers, set)
  finds_the_best(game, tables, sifting, frame)
  board_reads(game, tables, state.board, frame)
  sifted = FrameResult {
    ..begun,
    state: Snapshot { ..begun.state, board: state.board.after(change), kept: sifting.barred() },
  }

  ends_alike(game, tables, sifted, set, best_of(sifting), frame)

  ended = sifted.end(tables.buttons, set, best_of(sifting)).state

  keeps_alike(game, tables, sifting, ended.unspent, frame)
}

pub proof fn frame_follows(game: Game, tables: Tables, state: Snapshot, frame: Int) {
  spec set = game.set_on(frame)
  spec played =
    state.advance(tables.buttons, tables.buffers, release_buttons(game), game.input(frame), set)

  require tables.are_for(game),
    tables.have_buffers(game, frame),
    game.moves.size <= state.board.jobs.size
  require frame >= 0, follows(game, tables, state, frame - 1)
  require is_wired(state.board.jobs, tables.ranks, game.moves, game.extra_on(frame))

  claim follows(game, tables, played.state, frame)
    and is_chosen(tables, played.chosen, game.comes_out(frame))
  claim every id, move in game.moves {
    played.state.board.has_completed(played.state.change, tables.ranks[id])
      == game.matches(move, frame)
  }

  start = Snapshot {
    ..state,
    buttons_down: game.input(frame).buttons,
    armed: armed_on(game, frame),
    had_set: set is not none,
  }

  prove state.change_to(game.input(frame)) == change_on(game, frame)
  board_reads(game, tables, state.board, frame)
  if set is none and not state.had_set {
    reads_alike(game, tables, start, frame)
  } else {
    reads_a_set_alike(game, tables, start, set else everything(state.board.jobs.size), frame)
  }
}
