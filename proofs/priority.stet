// Why a gesture only loses to a better one, and isn't kept waiting for ever. This is about the
// rules alone.
import ../input { button_count }
import ../rules { Completed, Contest, Game, outranks }
import ./presses { contest_is_fair, presses_only_get_later, was_completed }

// Once a gesture has no need to wait, it never has again.
proof fn stays_free(game: Game, gesture: Completed, now: Int, until: Int, later: Int, longer: Int) {
  require gesture.frame <= now <= later, until <= longer
  claim if game.must_wait(gesture, later, longer) { game.must_wait(gesture, now, until) }

  prove every button in 0..button_count {
    if game.has_press(gesture, button, later) { game.has_press(gesture, button, now) }
  } by {
    presses_only_get_later(game, button, now, later)
  }
}

// The gestures that have come out had nothing to wait for, and each came out on some frame.
proof fn given_are_free(game: Game, frame: Int) {
  decreases max(frame + 1, 0)
  claim every gesture in game.contest(frame).given {
    not game.must_wait(gesture, frame, frame + 1)
      and any earlier in 0..frame + 1 { game.comes_out(earlier) == gesture }
  }

  if frame < 0 { return }
  given_are_free(game, frame - 1)
  contest_is_fair(game, frame - 1)
  prove every gesture in game.contest(frame - 1).given {
    not game.must_wait(gesture, frame, frame + 1)
  } by {
    stays_free(game, gesture, frame - 1, frame, frame, frame + 1)
  }
}

// A gesture that can't compete has a press that went to a move that's at least as good.
pub proof fn only_loses_to_better(game: Game, id: Int, frame: Int) {
  require 0 <= id < game.moves.size, frame >= 0, game.matches(game.move(id), frame)
  claim has_lost_a_press(game, id, frame)
    or leads(game, game.contest(frame).leader, id)
    or leads(game, game.comes_out(frame), id)

  unfold game.contest(frame)
  opening = game.release(Contest { ..game.contest(frame - 1), latest: none }, frame, frame)
  unfold game.can_compete(opening.given, id, frame)
  given_are_free(game, frame - 1)
  contest_is_fair(game, frame - 1)
  prove every gesture in game.contest(frame - 1).given {
    not game.must_wait(gesture, frame, frame)
  } by {
    stays_free(game, gesture, frame - 1, frame, frame, frame)
  }

  prove every gesture in opening.given {
    not game.must_wait(gesture, frame, frame)
      and any earlier in 0..frame + 1 { game.comes_out(earlier) == gesture }
  }

  prove every gesture in opening.given {
    if game.share_a_press(gesture, Completed { move: id, frame }) {
      not outranks(game.moves, id, gesture.move)
    }
  }
}

// Whether this is a gesture that's at least as good as `id`.
pub spec fn leads(game: Game, gesture: Completed?, id: Int) -> Bool {
  gesture is some(found)
    and 0 <= found.move < game.moves.size
    and not outranks(game.moves, id, found.move)
}

// By this frame, one of the gesture's presses has made a move that's at least as good.
pub spec fn has_lost_a_press(game: Game, id: Int, frame: Int) -> Bool {
  any earlier in 0..frame + 1 {
    game.comes_out(earlier) is some(winner)
      and not outranks(game.moves, id, winner.move)
      and game.share_a_press(winner, Completed { move: id, frame })
  }
}

pub spec fn chords_are_within(game: Game, longest: Int) -> Bool {
  longest >= 0 and every move in game.moves {
    move.timing.chord <= longest
      and every extra in game.extra { move.timing.chord + extra.chord <= longest }
  }
}

// How many moves outrank this one.
pub spec fn better_count(game: Game, id: Int) -> Int {
  range_list(0, game.moves.size).count(other => outranks(game.moves, other, id))
}

proof fn better_has_fewer(game: Game, id: Int, other: Int, count: Int) {
  require outranks(game.moves, id, other), 0 <= count <= game.moves.size
  claim range_list(0, count).count(each => outranks(game.moves, each, id)) + Int(id < count)
    <= range_list(0, count).count(each => outranks(game.moves, each, other))

  if count > 0 { better_has_fewer(game, id, other, count - 1) }
}

// The first move after this frame is at least as good as `id`, and comes out by the frame `limit`.
pub spec fn is_next(game: Game, id: Int, frame: Int, limit: Int) -> Bool {
  any out in frame + 1..limit + 1 {
    leads(game, game.comes_out(out), id)
      and every between in frame + 1..out { game.comes_out(between) is none }
  }
}

// Each time that the lead is taken, there are fewer moves that could take it again.
pub proof fn leader_comes_out(game: Game, leader: Completed, frame: Int, longest: Int) {
  require chords_are_within(game, longest), game.contest(frame).leader == leader
  require frame <= leader.frame + better_count(game, leader.move) * longest
  decreases (better_count(game, leader.move), max(leader.frame + longest - frame, 0))
  claim is_next(
    game,
    leader.move,
    frame,
    leader.frame + 1 + better_count(game, leader.move) * longest,
  )

  contest_is_fair(game, frame)
  if not game.must_wait(leader, frame + 1, frame + 1) { return }

  prove frame + 1 <= leader.frame + longest
  prove better_count(game, leader.move) >= 1
  if game.contest(frame + 1).leader is some(next) {
    if next != leader {
      better_has_fewer(game, next.move, leader.move, game.moves.size)
      prove (better_count(game, next.move) + 1) * longest
        <= better_count(game, leader.move) * longest
    }

    leader_comes_out(game, next, frame + 1, longest)
  }
}

// A gesture that matches gives its move, or loses to one that's at least as good.
pub proof fn match_is_answered(game: Game, id: Int, frame: Int, longest: Int) {
  require 0 <= id < game.moves.size, frame >= 0, game.matches(game.move(id), frame)
  require chords_are_within(game, longest)
  claim has_lost_a_press(game, id, frame)
    or leads(game, game.comes_out(frame), id)
    or is_next(game, id, frame, frame + 1 + better_count(game, id) * longest)

  only_loses_to_better(game, id, frame)
  if game.contest(frame).leader is some(leader) and leads(game, leader, id) {
    contest_is_fair(game, frame)
    waits_within_its_time(game, frame, longest)
    leader_comes_out(game, leader, frame, longest)
    prove better_count(game, leader.move) * longest <= better_count(game, id) * longest
  }
}

proof fn waits_within_its_time(game: Game, frame: Int, longest: Int) {
  require chords_are_within(game, longest)
  claim if game.contest(frame).leader is some(leader) {
    frame <= leader.frame + better_count(game, leader.move) * longest
  }

  if game.contest(frame).leader is some(leader) and leader.frame != frame {
    prove game.must_wait(leader, frame, frame)
    prove better_count(game, leader.move) >= 1
  }
}

pub proof fn waits_briefly(game: Game, frame: Int, longest: Int) {
  require chords_are_within(game, longest)
  claim if game.comes_out(frame) is some(gesture) { frame <= gesture.frame + max(longest, 1) }

  if game.contest(frame - 1).leader is some(leader) and leader.frame != frame - 1 {
    prove game.must_wait(leader, frame - 1, frame) or game.contest(frame - 1).latest is not none
  }
}
