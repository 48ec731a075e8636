// Why a press gives at most one move. This is about the rules alone.
import ../rules { Completed, Contest, Game }

pub proof fn presses_only_get_later(game: Game, button: Int, early: Int, late: Int) {
  require early <= late
  decreases late - early
  claim game.latest_press(button, early) <= game.latest_press(button, late)
  claim game.latest_press(button, late) > early
    or game.latest_press(button, late) == game.latest_press(button, early)

  if early < late { presses_only_get_later(game, button, early, late - 1) }
}

pub spec fn was_completed(game: Game, gesture: Completed, frame: Int) -> Bool {
  0 <= gesture.move < game.moves.size
    and 0 <= gesture.frame <= frame
    and game.matches(game.move(gesture.move), gesture.frame)
}

// All of a contest's gestures were really made, and the leader's presses are its own.
pub spec fn is_fair(game: Game, contest: Contest, frame: Int) -> Bool {
  (every gesture in contest.given { was_completed(game, gesture, frame) })
    and if contest.leader is some(leader) {
      was_completed(game, leader, frame)
        and every gesture in contest.given { not game.share_a_press(gesture, leader) }
    }
}

pub proof fn contest_is_fair(game: Game, frame: Int) {
  decreases max(frame + 1, 0)
  claim is_fair(game, game.contest(frame), frame)
  claim game.contest(frame).given
    == game.contest(frame - 1).given
      + if game.comes_out(frame) is some(gesture) { [gesture] } else { [] }
  claim if game.comes_out(frame) is some(gesture) {
    was_completed(game, gesture, frame) and every earlier in game.contest(frame - 1).given {
      not game.share_a_press(earlier, gesture)
    }
  }

  if frame < 0 { return }

  contest_is_fair(game, frame - 1)
}

pub proof fn stays_given(game: Game, early: Int, late: Int) {
  require early <= late
  decreases late - early
  claim if game.comes_out(early) is some(gesture) { game.contest(late).given.has(gesture) }

  if early < late { stays_given(game, early, late - 1) }
}
