// Why a press gives at most one move. This is about the rules alone.
import ../rules { Completed, Contest, Game }

pub proof fn presses_only_get_later(game: Game, button: Int, early: Int, late: Int) {
  require early <= late
  decreases late - early
  claim game.latest_press(button, early) <= game.latest_press(button, late)
  claim game.latest_press(button, late) > early
    or game.latest_press(button, late) == game.latest_press(button, early)

  if early < late { presses_only_get_later(game, button, early, late - 1) }
}

pub spec fn was_completed(game: Game, gesture: Completed, frame: Int) -> Bool {
  0 <= gesture.move < game.moves.size
    and 0 <= gesture.frame <= frame
    and game.matches(game.move(gesture.move), gesture.frame)
}

// All of a contest's gestures were really made, and each one in line has presses of its own.
pub spec fn is_fair(game: Game, contest: Contest, frame: Int) -> Bool {
  (every gesture in contest.given { was_completed(game, gesture, frame) })
    and (if contest.leader is some(leader) { is_unspent(game, leader, contest.given, frame) })
    and if contest.second is some(second) {
      is_unspent(game, second, contest.given, frame)
        and contest.leader is some(leader)
        and not game.share_a_press(leader, second)
    }
}

spec fn is_unspent(game: Game, waiting: Completed, given: [Completed], frame: Int) -> Bool {
  was_completed(game, waiting, frame)
    and every gesture in given { not game.share_a_press(gesture, waiting) }
}

proof fn release_is_fair(game: Game, contest: Contest, frame: Int, until: Int) {
  require is_fair(game, contest, frame)
  claim is_fair(game, game.release(contest, frame, until), frame)
}

proof fn offer_is_fair(game: Game, contest: Contest, frame: Int) {
  require is_fair(game, contest, frame), frame >= 0
  claim is_fair(game, game.offer(contest, frame), frame)
}

pub proof fn contest_is_fair(game: Game, frame: Int) {
  decreases max(frame + 1, 0)
  claim is_fair(game, game.contest(frame), frame)
  claim game.contest(frame).given
    == game.contest(frame - 1).given
      + if game.comes_out(frame) is some(gesture) { [gesture] } else { [] }
  claim if game.comes_out(frame) is some(gesture) {
    was_completed(game, gesture, frame) and every earlier in game.contest(frame - 1).given {
      not game.share_a_press(earlier, gesture)
    }
  }

  if frame < 0 { return }

  contest_is_fair(game, frame - 1)

  // Each of a frame's three stages keeps it fair.
  opening = game.opening(game.contest(frame - 1), frame)
  release_is_fair(game, Contest { ..game.contest(frame - 1), latest: none }, frame, frame)
  offer_is_fair(game, opening, frame)
  release_is_fair(game, game.offer(opening, frame), frame, frame + 1)
}

pub proof fn stays_given(game: Game, early: Int, late: Int) {
  require early <= late
  decreases late - early
  claim if game.comes_out(early) is some(gesture) { game.contest(late).given.has(gesture) }

  if early < late { stays_given(game, early, late - 1) }
}
