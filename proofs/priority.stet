// Why a gesture only loses to a better one, and isn't kept waiting for ever. This is about the
// rules alone.
import ../input { button_count }
import ../rules { Completed, Contest, Game, outranks }
import ./presses { contest_is_fair, presses_only_get_later, was_completed }

// Once a gesture has no need to wait, it never has again.
proof fn stays_free(game: Game, gesture: Completed, now: Int, until: Int, later: Int, longer: Int) {
  require gesture.frame <= now <= later, until <= longer
  claim if game.must_wait(gesture, later, longer) { game.must_wait(gesture, now, until) }

  prove every button in 0..button_count {
    if game.has_press(gesture, button, later) { game.has_press(gesture, button, now) }
  } by {
    presses_only_get_later(game, button, now, later)
  }
}

// The gestures that have come out had nothing to wait for, and each came out on some frame.
proof fn given_are_free(game: Game, frame: Int) {
  decreases max(frame + 1, 0)
  claim every gesture in game.contest(frame).given {
    not game.must_wait(gesture, frame, frame + 1)
      and any earlier in 0..frame + 1 { game.comes_out(earlier) == gesture }
  }

  if frame < 0 { return }
  given_are_free(game, frame - 1)
  contest_is_fair(game, frame - 1)
  prove every gesture in game.contest(frame - 1).given {
    not game.must_wait(gesture, frame, frame + 1)
  } by {
    stays_free(game, gesture, frame - 1, frame, frame, frame + 1)
  }
}

// A gesture that can't compete has a press that went to a move that's at least as good.
proof fn only_loses_presses_to_better(game: Game, id: Int, frame: Int) {
  spec opening = game.opening(game.contest(frame - 1), frame)

  require 0 <= id < game.moves.size, frame >= 0, game.matches(game.move(id), frame)

  claim game.can_compete(opening.given, id, frame) or has_lost_a_press(game, id, frame)

  unfold game.contest(frame)
  given_are_free(game, frame - 1)
  contest_is_fair(game, frame - 1)
  prove every gesture in game.contest(frame - 1).given {
    not game.must_wait(gesture, frame, frame)
  } by {
    stays_free(game, gesture, frame - 1, frame, frame, frame)
  }

  prove every gesture in opening.given {
    not game.must_wait(gesture, frame, frame)
      and any earlier in 0..frame + 1 { game.comes_out(earlier) == gesture }
  }

  prove every gesture in opening.given {
    if game.share_a_press(gesture, Completed { move: id, frame }) {
      not outranks(game.moves, id, gesture.move)
    }
  }
}

proof fn only_loses_to_better(game: Game, id: Int, frame: Int) {
  require 0 <= id < game.moves.size, frame >= 0, game.matches(game.move(id), frame)
  claim has_lost_a_press(game, id, frame)
    or leads(game, game.contest(frame).leader, id)
    or leads(game, game.contest(frame).second, id)
    or leads(game, game.comes_out(frame), id)

  only_loses_presses_to_better(game, id, frame)
  contest_is_fair(game, frame - 1)
}

// Whether this is a gesture that's at least as good as `id`.
pub spec fn leads(game: Game, gesture: Completed?, id: Int) -> Bool {
  gesture is some(found)
    and 0 <= found.move < game.moves.size
    and not outranks(game.moves, id, found.move)
}

// By this frame, one of the gesture's presses has made a move that's at least as good.
pub spec fn has_lost_a_press(game: Game, id: Int, frame: Int) -> Bool {
  any earlier in 0..frame + 1 {
    game.comes_out(earlier) is some(winner)
      and not outranks(game.moves, id, winner.move)
      and game.share_a_press(winner, Completed { move: id, frame })
  }
}

pub spec fn chords_are_within(game: Game, longest: Int) -> Bool {
  longest >= 0 and every move in game.moves {
    move.timing.chord <= longest
      and every extra in game.extra { move.timing.chord + extra.chord <= longest }
  }
}

spec fn is_chord(game: Game, id: Int) -> Bool { game.move(id).buttons.count_ones() > 1 }

pub spec fn chord_count(game: Game) -> Int {
  range_list(0, game.moves.size).count(id => is_chord(game, id))
}

// How many chords outrank this move.
pub spec fn better_chords(game: Game, id: Int) -> Int { better_among(game, id, game.moves.size) }

spec fn better_among(game: Game, id: Int, count: Int) -> Int {
  range_list(0, count).count(other => is_chord(game, other) and outranks(game.moves, other, id))
}

proof fn better_has_fewer(game: Game, id: Int, other: Int, count: Int) {
  require outranks(game.moves, id, other), 0 <= count <= game.moves.size
  claim better_among(game, id, count) + Int(id < count and is_chord(game, id))
    <= better_among(game, other, count)

  if count > 0 { better_has_fewer(game, id, other, count - 1) }
}

// The last frame on which this gesture, or one that takes the lead from it, can wait for a chord.
spec fn due(game: Game, gesture: Completed, longest: Int) -> Int {
  opaque

  gesture.frame + better_chords(game, gesture.move) * longest
}

proof fn is_due_by(game: Game, gesture: Completed, id: Int, longest: Int) {
  require longest >= 0, 0 <= id < game.moves.size, leads(game, gesture, id)
  claim gesture.frame
    <= due(game, gesture, longest)
    <= gesture.frame + better_chords(game, id) * longest
  claim better_chords(game, id) * longest <= chord_count(game) * longest

  unfold due(game, gesture, longest)
}

proof fn waits_for_a_chord(game: Game, gesture: Completed, now: Int, until: Int, longest: Int) {
  require chords_are_within(game, longest), 0 <= gesture.frame < until
  require game.must_wait(gesture, now, until)
  claim until <= gesture.frame + longest <= due(game, gesture, longest)
}

// Only a chord can take the lead, and then there are fewer that could take it again.
proof fn is_due_no_later(game: Game, leader: Completed, rival: Completed, longest: Int) {
  require longest >= 0, 0 <= leader.frame < rival.frame <= leader.frame + longest
  require game.matches(game.move(rival.move), rival.frame)
  require game.share_a_press(leader, rival), outranks(game.moves, rival.move, leader.move)
  claim due(game, rival, longest) <= due(game, leader, longest)

  // It has both a new press and one of the leader's.
  prove is_chord(game, rival.move)

  better_has_fewer(game, rival.move, leader.move, game.moves.size)
}

// While the leader has to wait, the front of the line is due no later than it was.
proof fn keeps_its_time(game: Game, leader: Completed, frame: Int, longest: Int) {
  spec joined = game.offer(game.opening(game.contest(frame - 1), frame), frame)

  require chords_are_within(game, longest), game.contest(frame - 1).leader == leader
  require game.must_wait(leader, frame, frame)

  claim frame <= due(game, leader, longest)
  claim joined.leader is some(next) and due(game, next, longest) <= due(game, leader, longest)

  contest_is_fair(game, frame - 1)
  waits_for_a_chord(game, leader, frame, frame, longest)
  if joined.leader is some(next) and next != leader { is_due_no_later(game, leader, next, longest) }
}

// The first move after this frame is at least as good as `id`, and comes out by the frame `limit`.
pub spec fn is_next(game: Game, id: Int, frame: Int, limit: Int) -> Bool {
  any out in frame + 1..limit + 1 {
    leads(game, game.comes_out(out), id)
      and every between in frame + 1..out { game.comes_out(between) is none }
  }
}

// The first move after this frame comes out by the frame `limit`. It's at least as good as `id`, or
// else the next one is, and comes at most `delay` frames later.
pub spec fn is_within_two(game: Game, id: Int, frame: Int, limit: Int, delay: Int) -> Bool {
  any out in frame + 1..limit + 1 {
    game.comes_out(out) is not none
      and (leads(game, game.comes_out(out), id) or is_next(game, id, out, out + delay))
      and every between in frame + 1..out { game.comes_out(between) is none }
  }
}

proof fn leader_comes_out(game: Game, id: Int, frame: Int, limit: Int, longest: Int) {
  require chords_are_within(game, longest), leads(game, game.contest(frame).leader, id)
  require game.contest(frame).leader is some(first)
    and max(frame, due(game, first, longest)) < limit
  decreases limit - frame
  claim is_next(game, id, frame, limit)

  contest_is_fair(game, frame)
  unfold game.contest(frame + 1)
  leader = game.contest(frame).leader else return
  if game.comes_out(frame + 1) is not none { return }

  keeps_its_time(game, leader, frame + 1, longest)
  leader_comes_out(game, id, frame + 1, limit, longest)
}

proof fn leader_is_next(game: Game, id: Int, frame: Int, longest: Int) {
  require chords_are_within(game, longest), 0 <= id < game.moves.size
  require leads(game, game.contest(frame).leader, id)
  claim is_next(game, id, frame, frame + 1 + better_chords(game, id) * longest)

  leader = game.contest(frame).leader else return
  contest_is_fair(game, frame)
  is_due_by(game, leader, id, longest)
  leader_comes_out(game, id, frame, frame + 1 + better_chords(game, id) * longest, longest)
}

proof fn second_comes_out(game: Game, id: Int, frame: Int, limit: Int, longest: Int) {
  require chords_are_within(game, longest), 0 <= id < game.moves.size
  require leads(game, game.contest(frame).second, id)
  require game.contest(frame).leader is some(first)
    and max(frame, due(game, first, longest)) < limit
  decreases limit - frame
  claim is_within_two(game, id, frame, limit, 1 + better_chords(game, id) * longest)

  contest_is_fair(game, frame)
  unfold game.contest(frame + 1)
  leader = game.contest(frame).leader else return
  if game.comes_out(frame + 1) is not none {
    if not leads(game, game.comes_out(frame + 1), id) {
      leader_is_next(game, id, frame + 1, longest)
    }

    return
  }

  keeps_its_time(game, leader, frame + 1, longest)
  if leads(game, game.contest(frame + 1).second, id) {
    second_comes_out(game, id, frame + 1, limit, longest)
  } else {
    leader_comes_out(game, id, frame + 1, limit, longest)
  }
}

// A gesture that matches gives its move, or loses to one that's at least as good.
pub proof fn match_is_answered(game: Game, id: Int, frame: Int, longest: Int) {
  spec delay = 1 + better_chords(game, id) * longest
  spec limit = frame + 1 + chord_count(game) * longest

  require 0 <= id < game.moves.size, frame >= 0, game.matches(game.move(id), frame)
  require chords_are_within(game, longest)

  claim has_lost_a_press(game, id, frame)
    or leads(game, game.comes_out(frame), id)
    or is_next(game, id, frame, frame + delay)
    or (game.contest(frame).second is not none and is_within_two(game, id, frame, limit, delay))

  only_loses_to_better(game, id, frame)
  contest_is_fair(game, frame)
  leader = game.contest(frame).leader else return
  if leads(game, leader, id) {
    leader_is_next(game, id, frame, longest)
  } else if leads(game, game.contest(frame).second, id) {
    second_comes_out(game, id, frame, limit, longest)
  }
}

// The most frames from a gesture to its move.
pub spec fn longest_wait(game: Game, longest: Int) -> Int {
  max(chord_count(game) * longest, 1) + 1
}

pub proof fn line_is_recent(game: Game, frame: Int, longest: Int) {
  spec contest = game.contest(frame)
  spec most = longest_wait(game, longest)

  require chords_are_within(game, longest)
  decreases max(frame + 1, 0)

  claim if contest.leader is some(leader) { frame < leader.frame + most }
  claim if contest.leader is some(leader) and contest.second is some(second) {
    max(frame, due(game, leader, longest)) + 1 < second.frame + most
  }

  if frame < 0 { return }
  line_is_recent(game, frame - 1, longest)
  contest_is_fair(game, frame - 1)
  before = game.contest(frame - 1)
  if before.second is some(second) { is_due_by(game, second, second.move, longest) }
  if before.leader is some(leader) and game.must_wait(leader, frame, frame) {
    is_due_by(game, leader, leader.move, longest)
    keeps_its_time(game, leader, frame, longest)
  }
}

pub proof fn waits_briefly(game: Game, frame: Int, longest: Int) {
  require chords_are_within(game, longest)
  claim if game.comes_out(frame) is some(gesture) {
    wait = if game.comes_out(frame - 1) is none { longest } else { longest_wait(game, longest) }
    frame <= gesture.frame + wait
  }

  line_is_recent(game, frame - 1, longest)
  contest_is_fair(game, frame - 1)
  if game.contest(frame - 1).leader is some(leader) and game.comes_out(frame - 1) is none {
    prove game.must_wait(leader, frame - 1, frame)
  }
}

// Whether a gesture was second in line when its rival came to compete.
spec fn was_second(game: Game, gesture: Completed, rival: Completed) -> Bool {
  game.opening(game.contest(rival.frame - 1), rival.frame).second == gesture
}

// The winner is another gesture that was really made, and is at least as good. It shares the
// loser's frame or one of its presses, or else the two met in a contest for second place.
spec fn may_beat(game: Game, winner: Completed, loser: Completed) -> Bool {
  winner != loser
    and was_completed(game, winner, winner.frame)
    and not outranks(game.moves, loser.move, winner.move)
    and (winner.frame == loser.frame
      or game.share_a_press(winner, loser)
      or was_second(game, winner, loser)
      or was_second(game, loser, winner))
}

pub spec fn is_beaten(game: Game, gesture: Completed) -> Bool {
  opaque

  any winner: Completed { may_beat(game, winner, gesture) }
}

proof fn beats(game: Game, winner: Completed?, loser: Completed) {
  claim if winner is some(found) and may_beat(game, found, loser) { is_beaten(game, loser) }
}

pub spec fn comes_out_by(game: Game, gesture: Completed, limit: Int) -> Bool {
  any out in 0..limit + 1 { game.comes_out(out) == gesture }
}

spec fn has_a_place(contest: Contest, gesture: Completed) -> Bool {
  contest.latest == gesture or contest.leader == gesture or contest.second == gesture
}

proof fn gets_a_place(game: Game, gesture: Completed) {
  spec frame = gesture.frame

  require was_completed(game, gesture, frame)

  claim is_beaten(game, gesture)
    or comes_out_by(game, gesture, frame)
    or has_a_place(game.contest(frame), gesture)

  only_loses_presses_to_better(game, gesture.move, frame)
  if has_lost_a_press(game, gesture.move, frame) {
    prove every earlier in 0..frame + 1 {
      if game.comes_out(earlier) is some(winner)
          and not outranks(game.moves, gesture.move, winner.move)
          and game.share_a_press(winner, gesture) {
        winner == gesture or is_beaten(game, gesture)
      }
    } by {
      contest_is_fair(game, earlier)
    }

    return
  }

  contest_is_fair(game, frame - 1)
  unfold game.contest(frame)
  opening = game.opening(game.contest(frame - 1), frame)
  beats(game, opening.leader, gesture)
  beats(game, opening.second, gesture)
}

proof fn keeps_a_place(game: Game, gesture: Completed, frame: Int) {
  spec before = game.contest(frame - 1)

  require before.leader == gesture or before.second == gesture

  claim is_beaten(game, gesture) or has_a_place(game.contest(frame), gesture)

  contest_is_fair(game, frame - 1)
  unfold game.contest(frame)
  given = game.opening(before, frame).given
  best = game.best(given, frame, game.moves.size) else return
  unfold game.can_compete(given, best, frame)
  beats(game, Completed { move: best, frame }, gesture)
}

pub proof fn stays_unless_beaten(game: Game, gesture: Completed, frame: Int) {
  require was_completed(game, gesture, frame)
  decreases frame
  claim is_beaten(game, gesture)
    or comes_out_by(game, gesture, frame)
    or game.contest(frame).leader == gesture
    or game.contest(frame).second == gesture

  if frame == gesture.frame {
    gets_a_place(game, gesture)
    return
  }

  stays_unless_beaten(game, gesture, frame - 1)
  before = game.contest(frame - 1)
  if before.leader == gesture or before.second == gesture { keeps_a_place(game, gesture, frame) }
}
