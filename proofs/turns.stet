// Why a gesture competes when its turn comes, unless it has lost a press. This is about the rules
// alone.
import ../glossary {
  awaits_its_turn, competes, has_its_turn, has_lost_a_press, is_in_line, is_made, loses_a_press,
  was_completed,
}
import ../input { button_count }
import ../rules { Completed, Game, outranks }
import ./presses {
  about_candidate, contest_is_fair, latest_has_its_presses, presses_only_get_later,
}

pub proof fn waits_for_its_turn(game: Game, gesture: Completed, turn: Int) {
  require gesture.frame <= turn
  require every frame in gesture.frame..turn {
    not game.allows(gesture.move, frame)
      and not game.renews(gesture.move, frame + 1)
      and not is_made(game, gesture.move, frame + 1)
  }

  decreases turn - gesture.frame
  claim awaits_its_turn(game, gesture, turn) and game.is_latest(gesture, turn)

  if gesture.frame < turn { waits_for_its_turn(game, gesture, turn - 1) }
}

// A move waits for a better gesture that's allowed, and that a press will finish with one of its
// own.
proof fn waits_for(game: Game, waiting: Completed, gesture: Completed, now: Int) {
  require was_completed(game, gesture, gesture.frame), waiting.frame <= now <= gesture.frame
  require game.share_a_press(waiting, gesture), outranks(game.moves, gesture.move, waiting.move)
  require game.allows(gesture.move, now), not game.lets_go(game.move(gesture.move), gesture.frame)
  claim game.must_wait(waiting, now, gesture.frame)

  prove every button in 0..button_count {
    if game.has_press(waiting, button, gesture.frame) { game.has_press(waiting, button, now) }
  } by {
    presses_only_get_later(game, button, now, gesture.frame)
  }
}

proof fn is_unspent_or_lost(game: Game, gesture: Completed, frame: Int) {
  require was_completed(game, gesture, gesture.frame), frame < gesture.frame
  decreases max(frame + 1, 0)
  claim game.is_unspent(game.contest(frame).given, gesture)
    or has_lost_a_press(game, gesture, frame)

  if frame < 0 { return }
  is_unspent_or_lost(game, gesture, frame - 1)
  contest_is_fair(game, frame)
  winner = game.comes_out(frame) else return

  // It only came out because it had nothing to wait for.
  prove not game.must_wait(winner, frame, gesture.frame)
  if game.share_a_press(winner, gesture) and not loses_a_press(game, gesture, frame) {
    waits_for(game, winner, gesture, frame)
  }
}

// A move has only one gesture that lasts, but for one that's made by letting go of the same press.
proof fn is_the_only_one(game: Game, gesture: Completed, other: Completed, frame: Int) {
  require was_completed(game, gesture, frame), game.lasts(gesture, gesture.move, frame)
  require was_completed(game, other, frame), game.lasts(other, gesture.move, frame)
  claim other == gesture or game.share_a_press(other, gesture)

  latest_has_its_presses(game, gesture, frame)
  latest_has_its_presses(game, other, frame)
}

proof fn is_a_candidate(game: Game, gesture: Completed, frame: Int) {
  spec before = game.contest(frame - 1)
  spec id = gesture.move

  require was_completed(game, gesture, frame), awaits_its_turn(game, gesture, frame)
  require game.lasts(gesture, id, frame)
  decreases frame

  claim has_lost_a_press(game, gesture, frame - 1)
    or (game.candidate(before, id, frame) == gesture and game.is_unspent(before.given, gesture))

  if frame == gesture.frame {
    is_unspent_or_lost(game, gesture, frame - 1)
    return
  }

  contest_is_fair(game, frame - 1)
  about_candidate(game, id, frame)
  if game.candidate(before, id, frame) is some(other) {
    is_the_only_one(game, gesture, other, frame)
  }

  if is_in_line(game, gesture, frame - 1) and not game.allows(id, frame) { return }

  is_a_candidate(game, gesture, frame - 1)
  if has_lost_a_press(game, gesture, frame - 2) or loses_a_press(game, gesture, frame - 1) {
    return
  }

  // It was a candidate on the frame before, and wasn't allowed.
  prove before.kept_for(id) == gesture
}

pub proof fn takes_its_turn(game: Game, gesture: Completed, frame: Int) {
  require has_its_turn(game, gesture, frame)
  claim competes(game, gesture, frame) or has_lost_a_press(game, gesture, frame)

  is_a_candidate(game, gesture, frame)
  contest_is_fair(game, frame - 1)
  before = game.contest(frame - 1)
  opening = game.opening(before, frame)
  winner = opening.latest else return
  prove game.comes_out(frame) == winner
  if game.share_a_press(winner, gesture) and not loses_a_press(game, gesture, frame) {
    waits_for(game, winner, gesture, frame)
  }
}

// Unless a move is made again or has a button pressed, it only has the gestures that it had.
pub proof fn has_no_new_gesture(game: Game, id: Int, frame: Int) {
  spec before = game.contest(frame - 1)
  spec gesture = Completed { move: id, frame }

  require 0 <= id < game.moves.size, frame >= 0
  require not is_made(game, id, frame), not game.renews(id, frame)

  claim not competes(game, gesture, frame) and game.contest(frame).kept_for(id) != gesture
  claim if before.kept_for(id) is some(kept) { game.candidate(before, id, frame) == kept }

  contest_is_fair(game, frame - 1)
  prove if before.kept_for(id) is some(kept) {
    was_completed(game, kept, frame - 1)
      and game.lasts(kept, id, frame)
      and not game.allows(id, frame - 1)
  } by {
    about_candidate(game, id, frame - 1)
  }

  prove game.candidate(before, id, frame) != gesture
}
