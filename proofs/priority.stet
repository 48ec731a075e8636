// Why a gesture only loses to a better one, and isn't kept waiting for ever. This is about the
// rules alone.
import ../glossary {
  Defeat, allowed_since, better_among, better_chords, chord_count, chords_are_within, comes_out_by,
  competes, follows_another, has_its_turn, has_lost_a_press, is_answered, is_beaten, is_chord,
  is_dismissed, is_in_line, is_next, is_within_two, leads, longest_wait, loses_its_leader, may_beat,
  was_completed,
}
import ../input { button_count }
import ../rules { Completed, Contest, Game, outranks }
import ./presses { about_best, contest_is_fair }
import ./turns { takes_its_turn }

pub proof fn only_loses_to_better(game: Game, gesture: Completed, frame: Int) {
  require has_its_turn(game, gesture, frame)
  claim has_lost_a_press(game, gesture, frame)
    or leads(game, game.contest(frame).leader, gesture.move)
    or leads(game, game.contest(frame).second, gesture.move)
    or leads(game, game.comes_out(frame), gesture.move)

  takes_its_turn(game, gesture, frame)
  contest_is_fair(game, frame - 1)
}

proof fn better_has_fewer(game: Game, id: Int, other: Int, count: Int) {
  require outranks(game.moves, id, other), 0 <= count <= game.moves.size
  claim better_among(game, id, count) + Int(id < count and is_chord(game, id))
    <= better_among(game, other, count)

  if count > 0 { better_has_fewer(game, id, other, count - 1) }
}

// The frame of a gesture's latest press. That's its own frame, unless it's finished by letting go.
spec fn pressed_on(game: Game, gesture: Completed) -> Int {
  opaque

  spec move = game.move(gesture.move)
  claim result <= max(gesture.frame, -1)
  claim every button in 0..button_count {
    press = game.latest_press(button, gesture.frame)
    if gesture.frame >= 0 and has_bit(move.buttons, button) {
      press <= result and (is_chord(game, gesture.move) or press == result)
    }
  }

  buttons = game.move(gesture.move).buttons
  if buttons.count_ones() != 1 { return gesture.frame }
  game.latest_press(buttons.trailing_zeros(), gesture.frame)
}

// The last frame on which this gesture, or one that takes the lead from it, can wait for a chord.
spec fn due(game: Game, gesture: Completed, longest: Int) -> Int {
  opaque

  pressed_on(game, gesture) + better_chords(game, gesture.move) * longest
}

proof fn is_due_by(game: Game, gesture: Completed, id: Int, longest: Int) {
  require longest >= 0, 0 <= id < game.moves.size, leads(game, gesture, id), gesture.frame >= 0
  claim due(game, gesture, longest) <= gesture.frame + better_chords(game, id) * longest
  claim better_chords(game, id) * longest <= chord_count(game) * longest
}

proof fn waits_for_a_chord(game: Game, gesture: Completed, now: Int, until: Int, longest: Int) {
  require chords_are_within(game, longest), 0 <= gesture.frame < until
  require game.must_wait(gesture, now, until)
  claim until <= pressed_on(game, gesture) + longest <= due(game, gesture, longest)
}

// A gesture with a later press can only take the lead if it's a chord, and then there are fewer
// that could take it again.
proof fn is_due_no_later(game: Game, leader: Completed, rival: Completed, longest: Int) {
  require longest >= 0, 0 <= leader.frame, 0 <= rival.frame <= pressed_on(game, leader) + longest
  require game.share_a_press(leader, rival), outranks(game.moves, rival.move, leader.move)
  claim due(game, rival, longest) <= due(game, leader, longest)

  // It has both a new press and one of the leader's.
  prove pressed_on(game, rival) <= pressed_on(game, leader) or is_chord(game, rival.move)

  better_has_fewer(game, rival.move, leader.move, game.moves.size)
}

// While the leader has to wait, the front of the line is due no later than it was.
proof fn keeps_its_time(game: Game, leader: Completed, frame: Int, longest: Int) {
  spec joined = game.offer(game.contest(frame - 1), frame)

  require chords_are_within(game, longest), game.contest(frame - 1).leader == leader
  require game.allows(leader.move, frame), game.must_wait(leader, frame, frame)

  claim frame <= due(game, leader, longest)
  claim joined.leader is some(next) and due(game, next, longest) <= due(game, leader, longest)

  contest_is_fair(game, frame - 1)
  waits_for_a_chord(game, leader, frame, frame, longest)
  if joined.leader is some(next) and next != leader {
    about_best(game, frame)
    is_due_no_later(game, leader, next, longest)
  }
}

proof fn leader_comes_out(game: Game, id: Int, frame: Int, limit: Int, longest: Int) {
  require chords_are_within(game, longest), leads(game, game.contest(frame).leader, id)
  require game.contest(frame).leader is some(first)
    and max(frame, due(game, first, longest)) < limit
  decreases limit - frame
  claim is_next(game, id, frame, limit)

  contest_is_fair(game, frame)
  unfold game.contest(frame + 1)
  leader = game.contest(frame).leader else return
  if is_answered(game, id, frame + 1) { return }

  keeps_its_time(game, leader, frame + 1, longest)
  leader_comes_out(game, id, frame + 1, limit, longest)
}

pub proof fn leader_is_next(game: Game, id: Int, frame: Int, longest: Int) {
  require chords_are_within(game, longest), 0 <= id < game.moves.size
  require leads(game, game.contest(frame).leader, id)
  claim is_next(game, id, frame, frame + 1 + better_chords(game, id) * longest)

  leader = game.contest(frame).leader else return
  contest_is_fair(game, frame)
  is_due_by(game, leader, id, longest)
  leader_comes_out(game, id, frame, frame + 1 + better_chords(game, id) * longest, longest)
}

pub proof fn second_comes_out(game: Game, id: Int, frame: Int, limit: Int, longest: Int) {
  require chords_are_within(game, longest), 0 <= id < game.moves.size
  require leads(game, game.contest(frame).second, id)
  require game.contest(frame).leader is some(first)
    and max(frame, due(game, first, longest)) < limit
  decreases limit - frame
  claim is_within_two(game, id, frame, limit, 1 + better_chords(game, id) * longest)

  contest_is_fair(game, frame)
  unfold game.contest(frame + 1)
  leader = game.contest(frame).leader else return
  if is_answered(game, id, frame + 1) { return }
  if game.comes_out(frame + 1) is not none or loses_its_leader(game, frame + 1) {
    leader_is_next(game, id, frame + 1, longest)
    return
  }

  keeps_its_time(game, leader, frame + 1, longest)
  if leads(game, game.contest(frame + 1).second, id) {
    second_comes_out(game, id, frame + 1, limit, longest)
  } else {
    leader_comes_out(game, id, frame + 1, limit, longest)
  }
}

// Whether a gesture's turn came within its buffer, and at most `most` frames before this one.
pub spec fn is_recent(game: Game, gesture: Completed, frame: Int, most: Int) -> Bool {
  frame - most <= allowed_since(game, gesture, frame) <= game.buffer_end(gesture)
}

proof fn keeps_its_turn(game: Game, place: Completed?, frame: Int) {
  claim if place is some(gesture)
      and gesture.frame < frame
      and game.allows(gesture.move, frame - 1) {
    allowed_since(game, gesture, frame) == allowed_since(game, gesture, frame - 1)
  }
}

proof fn best_is_recent(game: Game, frame: Int) {
  spec before = game.contest(frame - 1)

  require frame >= 0

  claim if game.best(before, game.opening(before, frame).given, frame, game.moves.size)
      is some(best) {
    allowed_since(game, best, frame) == frame and best.frame <= frame <= game.buffer_end(best)
  }

  about_best(game, frame)
}

pub proof fn line_is_recent(game: Game, frame: Int, longest: Int) {
  spec contest = game.contest(frame)
  spec most = longest_wait(game, longest)

  require chords_are_within(game, longest)
  decreases max(frame + 1, 0)

  claim if contest.leader is some(leader) { is_recent(game, leader, frame, most - 1) }
  claim if contest.leader is some(leader) and contest.second is some(second) {
    is_recent(game, second, frame, most - 2)
      and due(game, leader, longest) + 1 < allowed_since(game, second, frame) + most
  }

  if frame < 0 { return }
  line_is_recent(game, frame - 1, longest)
  contest_is_fair(game, frame - 1)
  unfold game.contest(frame)
  before = game.contest(frame - 1)
  keeps_its_turn(game, before.leader, frame)
  keeps_its_turn(game, before.second, frame)
  best_is_recent(game, frame)
  if before.second is some(second) { is_due_by(game, second, second.move, longest) }
  if before.leader is some(leader)
      and game.allows(leader.move, frame)
      and game.must_wait(leader, frame, frame) {
    is_due_by(game, leader, leader.move, longest)
    keeps_its_time(game, leader, frame, longest)
  }
}

pub proof fn waits_briefly(game: Game, frame: Int, longest: Int) {
  require chords_are_within(game, longest)
  claim if game.comes_out(frame) is some(gesture) {
    is_recent(
      game,
      gesture,
      frame,
      if follows_another(game, frame) { longest_wait(game, longest) } else { longest },
    )
  }

  unfold game.contest(frame)
  if frame < 0 { return }
  line_is_recent(game, frame - 1, longest)
  contest_is_fair(game, frame - 1)
  before = game.contest(frame - 1)
  keeps_its_turn(game, before.leader, frame)
  keeps_its_turn(game, before.second, frame)
  best_is_recent(game, frame)
  if before.leader is some(leader) and game.comes_out(frame - 1) is none {
    prove game.must_wait(leader, frame - 1, frame)
  }
}

proof fn beats(game: Game, winner: Completed?, loser: Completed, frame: Int) {
  claim if winner is some(found) and may_beat(game, Defeat { winner: found, frame }, loser) {
    is_beaten(game, loser)
  }
}

spec fn has_a_place(game: Game, gesture: Completed, frame: Int) -> Bool {
  game.comes_out(frame) == gesture or is_in_line(game, gesture, frame)
}

proof fn gets_a_place(game: Game, gesture: Completed, frame: Int) {
  require was_completed(game, gesture, frame), competes(game, gesture, frame)
  claim is_beaten(game, gesture) or has_a_place(game, gesture, frame)

  contest_is_fair(game, frame - 1)
  about_best(game, frame)
  unfold game.contest(frame)
  before = game.contest(frame - 1)
  opening = game.opening(before, frame)

  // It can only lose to the frame's best gesture, or to one in line.
  beats(game, game.best(before, opening.given, frame, game.moves.size), gesture, frame)

  // That may be the first or the second.
  beats(game, opening.leader, gesture, frame)
  beats(game, opening.second, gesture, frame)
}

proof fn keeps_a_place(game: Game, gesture: Completed, frame: Int) {
  require is_in_line(game, gesture, frame - 1), game.allows(gesture.move, frame)
  claim is_beaten(game, gesture) or has_a_place(game, gesture, frame)

  contest_is_fair(game, frame - 1)
  about_best(game, frame)
  unfold game.contest(frame)
  before = game.contest(frame - 1)
  beats(
    game,
    game.best(before, game.opening(before, frame).given, frame, game.moves.size),
    gesture,
    frame,
  )
}

pub proof fn stays_unless_beaten(game: Game, gesture: Completed, turn: Int, frame: Int) {
  require was_completed(game, gesture, turn), competes(game, gesture, turn), turn <= frame
  decreases frame
  claim is_beaten(game, gesture)
    or comes_out_by(game, gesture, frame)
    or is_dismissed(game, gesture, turn, frame)
    or (is_in_line(game, gesture, frame) and allowed_since(game, gesture, frame) <= turn)

  if frame == turn {
    gets_a_place(game, gesture, turn)
    return
  }

  stays_unless_beaten(game, gesture, turn, frame - 1)
  if is_in_line(game, gesture, frame - 1) and game.allows(gesture.move, frame) {
    contest_is_fair(game, frame - 1)
    keeps_a_place(game, gesture, frame)
  }
}
