// Why a press gives at most one move. This is about the rules alone.
import ../glossary { was_completed }
import ../input { button_count }
import ../rules { Completed, Contest, Game }

pub proof fn presses_only_get_later(game: Game, button: Int, early: Int, late: Int) {
  require early <= late
  decreases late - early
  claim game.latest_press(button, early) <= game.latest_press(button, late)
  claim game.latest_press(button, late) > early
    or game.latest_press(button, late) == game.latest_press(button, early)

  if early < late { presses_only_get_later(game, button, early, late - 1) }
}

// All of a contest's gestures were really made, and each one in line has presses of its own.
pub spec fn is_fair(game: Game, contest: Contest, frame: Int) -> Bool {
  (every gesture in contest.given { was_completed(game, gesture, frame) })
    and (if contest.leader is some(leader) { may_wait(game, leader, contest.given, frame) })
    and if contest.second is some(second) {
      may_wait(game, second, contest.given, frame)
        and contest.leader is some(leader)
        and not game.share_a_press(leader, second)
    }
}

spec fn may_wait(game: Game, waiting: Completed, given: [Completed], frame: Int) -> Bool {
  was_completed(game, waiting, frame)
    and game.allows(waiting.move, frame)
    and game.is_unspent(given, waiting)
}

// A candidate was really made. If it's allowed, it's new or wasn't allowed on the frame before.
pub proof fn about_candidate(game: Game, id: Int, frame: Int) {
  require 0 <= id < game.moves.size, frame >= 0
  decreases (frame + 1, 0)
  claim if game.candidate(game.contest(frame - 1), id, frame) is some(gesture) {
    was_completed(game, gesture, frame)
      and game.lasts(gesture, id, frame)
      and (gesture.frame == frame or not game.allows(id, frame) or not game.allows(id, frame - 1))
  }

  contest_is_fair(game, frame - 1)
  if frame > 0 { about_candidate(game, id, frame - 1) }
}

proof fn giving_is_fair(game: Game, contest: Contest, frame: Int, until: Int) {
  require is_fair(game, contest, frame)
  claim is_fair(game, game.give_move(contest, frame, until), frame)
}

proof fn join_is_fair(game: Game, contest: Contest, rival: Completed, frame: Int) {
  require is_fair(game, contest, frame), may_wait(game, rival, contest.given, frame)
  claim is_fair(game, game.join(contest, rival), frame)
}

pub proof fn opening_is_fair(game: Game, before: Contest, frame: Int) {
  require is_fair(game, before, frame - 1)
  claim is_fair(game, game.opening(before, frame), frame)
}

pub proof fn contest_is_fair(game: Game, frame: Int) {
  decreases (max(frame + 1, 0), 1)
  claim is_fair(game, game.contest(frame), frame)
  claim game.contest(frame).given
    == game.contest(frame - 1).given
      + if game.comes_out(frame) is some(gesture) { [gesture] } else { [] }
  claim if game.comes_out(frame) is some(gesture) {
    may_wait(game, gesture, game.contest(frame - 1).given, frame)
  }

  if frame < 0 { return }

  contest_is_fair(game, frame - 1)

  // Each of a frame's three stages keeps it fair.
  before = game.contest(frame - 1)
  opening = game.opening(before, frame)
  opening_is_fair(game, before, frame)
  if game.best(before, opening.given, frame, game.moves.size) is some(best) {
    about_candidate(game, best.move, frame)
    join_is_fair(game, opening, best, frame)
  }

  giving_is_fair(game, game.offer(before, frame), frame, frame + 1)
}

pub proof fn about_best(game: Game, frame: Int) {
  spec before = game.contest(frame - 1)
  spec given = game.opening(before, frame).given

  require frame >= 0

  claim if game.best(before, given, frame, game.moves.size) is some(best) {
    was_completed(game, best, frame)
      and game.lasts(best, best.move, frame)
      and (best.frame == frame or not game.allows(best.move, frame - 1))
  }

  best = game.best(before, given, frame, game.moves.size) else return
  about_candidate(game, best.move, frame)
}

// A gesture that's still its move's latest has all of its presses.
pub proof fn latest_has_its_presses(game: Game, gesture: Completed, frame: Int) {
  require 0 <= gesture.frame <= frame, game.is_latest(gesture, frame)
  decreases frame
  claim every button in 0..button_count {
    game.has_press(gesture, button, frame) == has_bit(game.move(gesture.move).buttons, button)
  }

  if frame == gesture.frame { return }
  latest_has_its_presses(game, gesture, frame - 1)
}

pub proof fn stays_given(game: Game, early: Int, late: Int) {
  require early <= late
  decreases late - early
  claim if game.comes_out(early) is some(gesture) { game.contest(late).given.has(gesture) }

  if early < late { stays_given(game, early, late - 1) }
}
