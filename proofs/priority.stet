// Why a gesture only loses to a better one, and isn't kept waiting for ever. This is about the
// rules alone.
import ../input { button_count }
import ../rules { Completed, Contest, Game, outranks }
import ./presses { about_best, contest_is_fair, was_completed }
import ./turns { competes, has_its_turn, has_lost_a_press, is_in_line, takes_its_turn }

proof fn only_loses_to_better(game: Game, gesture: Completed, frame: Int) {
  require has_its_turn(game, gesture, frame)
  claim has_lost_a_press(game, gesture, frame)
    or leads(game, game.contest(frame).leader, gesture.move)
    or leads(game, game.contest(frame).second, gesture.move)
    or leads(game, game.comes_out(frame), gesture.move)

  takes_its_turn(game, gesture, frame)
  contest_is_fair(game, frame - 1)
}

// Whether this is a gesture that's at least as good as `id`.
pub spec fn leads(game: Game, gesture: Completed?, id: Int) -> Bool {
  gesture is some(found)
    and 0 <= found.move < game.moves.size
    and not outranks(game.moves, id, found.move)
}

pub spec fn chords_are_within(game: Game, longest: Int) -> Bool {
  longest >= 0 and every move in game.moves {
    move.timing.chord <= longest
      and every extra in game.extra { move.timing.chord + extra.chord <= longest }
  }
}

spec fn is_chord(game: Game, id: Int) -> Bool { game.move(id).buttons.count_ones() > 1 }

pub spec fn chord_count(game: Game) -> Int {
  range_list(0, game.moves.size).count(id => is_chord(game, id))
}

// How many chords outrank this move.
pub spec fn better_chords(game: Game, id: Int) -> Int { better_among(game, id, game.moves.size) }

spec fn better_among(game: Game, id: Int, count: Int) -> Int {
  range_list(0, count).count(other => is_chord(game, other) and outranks(game.moves, other, id))
}

proof fn better_has_fewer(game: Game, id: Int, other: Int, count: Int) {
  require outranks(game.moves, id, other), 0 <= count <= game.moves.size
  claim better_among(game, id, count) + Int(id < count and is_chord(game, id))
    <= better_among(game, other, count)

  if count > 0 { better_has_fewer(game, id, other, count - 1) }
}

// The frame of a gesture's latest press. That's its own frame, unless it's finished by letting go.
spec fn pressed_on(game: Game, gesture: Completed) -> Int {
  opaque

  spec move = game.move(gesture.move)
  claim result <= max(gesture.frame, -1)
  claim every button in 0..button_count {
    press = game.latest_press(button, gesture.frame)
    if gesture.frame >= 0 and has_bit(move.buttons, button) {
      press <= result and (is_chord(game, gesture.move) or press == result)
    }
  }

  buttons = game.move(gesture.move).buttons
  if buttons.count_ones() != 1 { return gesture.frame }
  game.latest_press(buttons.trailing_zeros(), gesture.frame)
}

// The last frame on which this gesture, or one that takes the lead from it, can wait for a chord.
spec fn due(game: Game, gesture: Completed, longest: Int) -> Int {
  opaque

  pressed_on(game, gesture) + better_chords(game, gesture.move) * longest
}

proof fn is_due_by(game: Game, gesture: Completed, id: Int, longest: Int) {
  require longest >= 0, 0 <= id < game.moves.size, leads(game, gesture, id), gesture.frame >= 0
  claim due(game, gesture, longest) <= gesture.frame + better_chords(game, id) * longest
  claim better_chords(game, id) * longest <= chord_count(game) * longest
}

proof fn waits_for_a_chord(game: Game, gesture: Completed, now: Int, until: Int, longest: Int) {
  require chords_are_within(game, longest), 0 <= gesture.frame < until
  require game.must_wait(gesture, now, until)
  claim until <= pressed_on(game, gesture) + longest <= due(game, gesture, longest)
}

// A gesture with a later press can only take the lead if it's a chord, and then there are fewer
// that could take it again.
proof fn is_due_no_later(game: Game, leader: Completed, rival: Completed, longest: Int) {
  require longest >= 0, 0 <= leader.frame, 0 <= rival.frame <= pressed_on(game, leader) + longest
  require game.share_a_press(leader, rival), outranks(game.moves, rival.move, leader.move)
  claim due(game, rival, longest) <= due(game, leader, longest)

  // It has both a new press and one of the leader's.
  prove pressed_on(game, rival) <= pressed_on(game, leader) or is_chord(game, rival.move)

  better_has_fewer(game, rival.move, leader.move, game.moves.size)
}

// While the leader has to wait, the front of the line is due no later than it was.
proof fn keeps_its_time(game: Game, leader: Completed, frame: Int, longest: Int) {
  spec joined = game.offer(game.contest(frame - 1), frame)

  require chords_are_within(game, longest), game.contest(frame - 1).leader == leader
  require game.allows(leader.move, frame), game.must_wait(leader, frame, frame)

  claim frame <= due(game, leader, longest)
  claim joined.leader is some(next) and due(game, next, longest) <= due(game, leader, longest)

  contest_is_fair(game, frame - 1)
  waits_for_a_chord(game, leader, frame, frame, longest)
  if joined.leader is some(next) and next != leader {
    about_best(game, frame)
    is_due_no_later(game, leader, next, longest)
  }
}

// On this frame, a gesture that's at least as good as `id` comes out, or has to leave the line.
pub spec fn is_answered(game: Game, id: Int, frame: Int) -> Bool {
  before = game.contest(frame - 1)
  leads(game, game.comes_out(frame), id)
    or (leads(game, before.leader, id) and game.bars(before.leader, frame))
    or (leads(game, before.second, id) and game.bars(before.second, frame))
}

// That happens by the frame `limit`, and no other move comes out first.
pub spec fn is_next(game: Game, id: Int, frame: Int, limit: Int) -> Bool {
  any out in frame + 1..limit + 1 {
    is_answered(game, id, out)
      and every between in frame + 1..out { game.comes_out(between) is none }
  }
}

// Whether the first in line isn't allowed on this frame, and so has to leave.
pub spec fn loses_its_leader(game: Game, frame: Int) -> Bool {
  game.bars(game.contest(frame - 1).leader, frame)
}

// The same, except that one other move may come out or leave the line by the frame `limit`. It's
// then answered at most `delay` frames later.
pub spec fn is_within_two(game: Game, id: Int, frame: Int, limit: Int, delay: Int) -> Bool {
  any out in frame + 1..limit + 1 {
    is_passed = game.comes_out(out) is not none or loses_its_leader(game, out)
    (is_answered(game, id, out) or (is_passed and is_next(game, id, out, out + delay)))
      and every between in frame + 1..out { game.comes_out(between) is none }
  }
}

proof fn leader_comes_out(game: Game, id: Int, frame: Int, limit: Int, longest: Int) {
  require chords_are_within(game, longest), leads(game, game.contest(frame).leader, id)
  require game.contest(frame).leader is some(first)
    and max(frame, due(game, first, longest)) < limit
  decreases limit - frame
  claim is_next(game, id, frame, limit)

  contest_is_fair(game, frame)
  unfold game.contest(frame + 1)
  leader = game.contest(frame).leader else return
  if is_answered(game, id, frame + 1) { return }

  keeps_its_time(game, leader, frame + 1, longest)
  leader_comes_out(game, id, frame + 1, limit, longest)
}

proof fn leader_is_next(game: Game, id: Int, frame: Int, longest: Int) {
  require chords_are_within(game, longest), 0 <= id < game.moves.size
  require leads(game, game.contest(frame).leader, id)
  claim is_next(game, id, frame, frame + 1 + better_chords(game, id) * longest)

  leader = game.contest(frame).leader else return
  contest_is_fair(game, frame)
  is_due_by(game, leader, id, longest)
  leader_comes_out(game, id, frame, frame + 1 + better_chords(game, id) * longest, longest)
}

proof fn second_comes_out(game: Game, id: Int, frame: Int, limit: Int, longest: Int) {
  require chords_are_within(game, longest), 0 <= id < game.moves.size
  require leads(game, game.contest(frame).second, id)
  require game.contest(frame).leader is some(first)
    and max(frame, due(game, first, longest)) < limit
  decreases limit - frame
  claim is_within_two(game, id, frame, limit, 1 + better_chords(game, id) * longest)

  contest_is_fair(game, frame)
  unfold game.contest(frame + 1)
  leader = game.contest(frame).leader else return
  if is_answered(game, id, frame + 1) { return }
  if game.comes_out(frame + 1) is not none or loses_its_leader(game, frame + 1) {
    leader_is_next(game, id, frame + 1, longest)
    return
  }

  keeps_its_time(game, leader, frame + 1, longest)
  if leads(game, game.contest(frame + 1).second, id) {
    second_comes_out(game, id, frame + 1, limit, longest)
  } else {
    leader_comes_out(game, id, frame + 1, limit, longest)
  }
}

// A gesture that has its turn gives its move, or loses to one that's at least as good.
pub proof fn turn_is_answered(game: Game, gesture: Completed, frame: Int, longest: Int) {
  spec id = gesture.move
  spec delay = 1 + better_chords(game, id) * longest
  spec limit = frame + 1 + chord_count(game) * longest

  require has_its_turn(game, gesture, frame), chords_are_within(game, longest)

  claim has_lost_a_press(game, gesture, frame)
    or leads(game, game.comes_out(frame), id)
    or is_next(game, id, frame, frame + delay)
    or (game.contest(frame).second is not none and is_within_two(game, id, frame, limit, delay))

  only_loses_to_better(game, gesture, frame)
  contest_is_fair(game, frame)
  leader = game.contest(frame).leader else return
  if leads(game, leader, id) {
    leader_is_next(game, id, frame, longest)
  } else if leads(game, game.contest(frame).second, id) {
    second_comes_out(game, id, frame, limit, longest)
  }
}

// The most frames from a gesture's turn to its move.
pub spec fn longest_wait(game: Game, longest: Int) -> Int {
  max(chord_count(game) * longest, 1) + 1
}

// The frame on which a gesture matched, or else the later one since which its move has been
// allowed.
pub spec fn allowed_since(game: Game, gesture: Completed, frame: Int) -> Int {
  opaque

  decreases max(frame - gesture.frame, 0)
  claim min(gesture.frame, frame) <= result <= frame

  if frame <= gesture.frame or not game.allows(gesture.move, frame - 1) { return frame }
  allowed_since(game, gesture, frame - 1)
}

// Whether a gesture's turn came within its buffer, and at most `most` frames before this one.
pub spec fn is_recent(game: Game, gesture: Completed, frame: Int, most: Int) -> Bool {
  frame - most <= allowed_since(game, gesture, frame) <= game.buffer_end(gesture)
}

proof fn keeps_its_turn(game: Game, place: Completed?, frame: Int) {
  claim if place is some(gesture)
      and gesture.frame < frame
      and game.allows(gesture.move, frame - 1) {
    allowed_since(game, gesture, frame) == allowed_since(game, gesture, frame - 1)
  }
}

proof fn best_is_recent(game: Game, frame: Int) {
  spec before = game.contest(frame - 1)

  require frame >= 0

  claim if game.best(before, game.opening(before, frame).given, frame, game.moves.size)
      is some(best) {
    allowed_since(game, best, frame) == frame and best.frame <= frame <= game.buffer_end(best)
  }

  about_best(game, frame)
}

pub proof fn line_is_recent(game: Game, frame: Int, longest: Int) {
  spec contest = game.contest(frame)
  spec most = longest_wait(game, longest)

  require chords_are_within(game, longest)
  decreases max(frame + 1, 0)

  claim if contest.leader is some(leader) { is_recent(game, leader, frame, most - 1) }
  claim if contest.leader is some(leader) and contest.second is some(second) {
    is_recent(game, second, frame, most - 2)
      and due(game, leader, longest) + 1 < allowed_since(game, second, frame) + most
  }

  if frame < 0 { return }
  line_is_recent(game, frame - 1, longest)
  contest_is_fair(game, frame - 1)
  unfold game.contest(frame)
  before = game.contest(frame - 1)
  keeps_its_turn(game, before.leader, frame)
  keeps_its_turn(game, before.second, frame)
  best_is_recent(game, frame)
  if before.second is some(second) { is_due_by(game, second, second.move, longest) }
  if before.leader is some(leader)
      and game.allows(leader.move, frame)
      and game.must_wait(leader, frame, frame) {
    is_due_by(game, leader, leader.move, longest)
    keeps_its_time(game, leader, frame, longest)
  }
}

// Whether the move that comes out on this frame may have been second in line until just now.
pub spec fn follows_another(game: Game, frame: Int) -> Bool {
  game.comes_out(frame - 1) is not none or loses_its_leader(game, frame)
}

pub proof fn waits_briefly(game: Game, frame: Int, longest: Int) {
  require chords_are_within(game, longest)
  claim if game.comes_out(frame) is some(gesture) {
    is_recent(
      game,
      gesture,
      frame,
      if follows_another(game, frame) { longest_wait(game, longest) } else { longest },
    )
  }

  unfold game.contest(frame)
  if frame < 0 { return }
  line_is_recent(game, frame - 1, longest)
  contest_is_fair(game, frame - 1)
  before = game.contest(frame - 1)
  keeps_its_turn(game, before.leader, frame)
  keeps_its_turn(game, before.second, frame)
  best_is_recent(game, frame)
  if before.leader is some(leader) and game.comes_out(frame - 1) is none {
    prove game.must_wait(leader, frame - 1, frame)
  }
}

// Whether a gesture was second in line when this frame's gestures came to compete.
spec fn was_second(game: Game, gesture: Completed, frame: Int) -> Bool {
  game.opening(game.contest(frame - 1), frame).second == gesture
}

spec data Defeat { winner: Completed, frame: Int }

// The winner is another gesture that was really made, and is at least as good. It shares one of the
// loser's presses, or else the two competed on the same frame, or met in a contest for second
// place.
spec fn may_beat(game: Game, defeat: Defeat, loser: Completed) -> Bool {
  Defeat { winner, frame } = defeat
  winner != loser
    and was_completed(game, winner, frame)
    and not outranks(game.moves, loser.move, winner.move)
    and (game.share_a_press(winner, loser)
      or (competes(game, loser, frame)
        and (competes(game, winner, frame) or was_second(game, winner, frame)))
      or (competes(game, winner, frame) and was_second(game, loser, frame)))
}

pub spec fn is_beaten(game: Game, gesture: Completed) -> Bool {
  opaque

  any defeat: Defeat { may_beat(game, defeat, gesture) }
}

proof fn beats(game: Game, winner: Completed?, loser: Completed, frame: Int) {
  claim if winner is some(found) and may_beat(game, Defeat { winner: found, frame }, loser) {
    is_beaten(game, loser)
  }
}

pub spec fn comes_out_by(game: Game, gesture: Completed, limit: Int) -> Bool {
  any out in 0..limit + 1 { game.comes_out(out) == gesture }
}

// After the frame `turn` and by `limit`, a gesture has to leave the line because it isn't allowed.
pub spec fn is_dismissed(game: Game, gesture: Completed, turn: Int, limit: Int) -> Bool {
  any frame in turn + 1..limit + 1 {
    is_in_line(game, gesture, frame - 1) and not game.allows(gesture.move, frame)
  }
}

spec fn has_a_place(game: Game, gesture: Completed, frame: Int) -> Bool {
  game.comes_out(frame) == gesture or is_in_line(game, gesture, frame)
}

proof fn gets_a_place(game: Game, gesture: Completed, frame: Int) {
  require was_completed(game, gesture, frame), competes(game, gesture, frame)
  claim is_beaten(game, gesture) or has_a_place(game, gesture, frame)

  contest_is_fair(game, frame - 1)
  about_best(game, frame)
  unfold game.contest(frame)
  before = game.contest(frame - 1)
  opening = game.opening(before, frame)

  // It can only lose to the frame's best gesture, or to one in line.
  beats(game, game.best(before, opening.given, frame, game.moves.size), gesture, frame)

  // That may be the first or the second.
  beats(game, opening.leader, gesture, frame)
  beats(game, opening.second, gesture, frame)
}

proof fn keeps_a_place(game: Game, gesture: Completed, frame: Int) {
  require is_in_line(game, gesture, frame - 1), game.allows(gesture.move, frame)
  claim is_beaten(game, gesture) or has_a_place(game, gesture, frame)

  contest_is_fair(game, frame - 1)
  about_best(game, frame)
  unfold game.contest(frame)
  before = game.contest(frame - 1)
  beats(
    game,
    game.best(before, game.opening(before, frame).given, frame, game.moves.size),
    gesture,
    frame,
  )
}

pub proof fn stays_unless_beaten(game: Game, gesture: Completed, turn: Int, frame: Int) {
  require was_completed(game, gesture, turn), competes(game, gesture, turn), turn <= frame
  decreases frame
  claim is_beaten(game, gesture)
    or comes_out_by(game, gesture, frame)
    or is_dismissed(game, gesture, turn, frame)
    or (is_in_line(game, gesture, frame) and allowed_since(game, gesture, frame) <= turn)

  if frame == turn {
    gets_a_place(game, gesture, turn)
    return
  }

  stays_unless_beaten(game, gesture, turn, frame - 1)
  if is_in_line(game, gesture, frame - 1) and game.allows(gesture.move, frame) {
    contest_is_fair(game, frame - 1)
    keeps_a_place(game, gesture, frame)
  }
}
