// The terms that the claims in proved.stet use, beyond those of rules.stet. They're part of what's
// promised, so a change here changes a claim. Nothing here runs.
import ./moves { Move }
import ./rules { Completed, Game, outranks }

// The inputs, the motion and the buttons are the same, and no allowance is shorter on any frame.
// The move may have gained `on_release`.
pub spec fn is_looser(loose: Game, eased: Move, strict: Game, move: Move) -> Bool {
  loose.held == strict.held
    and loose.inputs == strict.inputs
    and eased.motion == move.motion
    and eased.buttons == move.buttons
    and (eased.on_release or not move.on_release)
    and every frame in 0..strict.inputs.size {
      (more, less) = (loose.allowances(eased, frame), strict.allowances(move, frame))
      more.step >= less.step
        and more.press >= less.press
        and more.chord >= less.chord
        and more.slip >= less.slip
    }
}

// Whether a move matches on this frame, and that isn't set aside.
pub spec fn is_made(game: Game, id: Int, frame: Int) -> Bool {
  game.makes_anew(game.contest(frame - 1), id, frame)
}

// Whether a gesture matched by this frame, and wasn't set aside.
pub spec fn was_completed(game: Game, gesture: Completed, frame: Int) -> Bool {
  0 <= gesture.move < game.moves.size
    and 0 <= gesture.frame <= frame
    and game.makes_anew(game.contest(gesture.frame - 1), gesture.move, gesture.frame)
}

// Whether a gesture is waiting in line after this frame.
pub spec fn is_in_line(game: Game, gesture: Completed, frame: Int) -> Bool {
  game.contest(frame).leader == gesture or game.contest(frame).second == gesture
}

// A gesture was made or had to leave the line, either on this frame or on an earlier one. Its move
// wasn't allowed from then until this frame, and hasn't been made again.
pub spec fn awaits_its_turn(game: Game, gesture: Completed, frame: Int) -> Bool {
  decreases max(frame - gesture.frame, 0)

  if frame <= gesture.frame { return frame == gesture.frame }

  if is_made(game, gesture.move, frame) { return false }
  (is_in_line(game, gesture, frame - 1) and not game.allows(gesture.move, frame))
    or (awaits_its_turn(game, gesture, frame - 1) and not game.allows(gesture.move, frame - 1))
}

// A gesture awaits its turn, and this is the first frame on which its move is allowed. It's within
// its buffer, and the move hasn't had a button pressed. So an allowed match has its turn at once,
// unless it's set aside.
pub spec fn has_its_turn(game: Game, gesture: Completed, frame: Int) -> Bool {
  was_completed(game, gesture, frame)
    and awaits_its_turn(game, gesture, frame)
    and game.allows(gesture.move, frame)
    and game.lasts(gesture, gesture.move, frame)
}

// Whether a gesture is among those that compete on this frame.
pub spec fn competes(game: Game, gesture: Completed, frame: Int) -> Bool {
  before = game.contest(frame - 1)
  game.contender(before, game.opening(before, frame).given, gesture.move, frame) == gesture
}

// One of a gesture's presses makes a move on this frame. That move is at least as good, or else the
// gesture's own isn't allowed, or was still kept as the frame began, or the move left the line
// before the gesture was finished by letting go.
pub spec fn loses_a_press(game: Game, gesture: Completed, frame: Int) -> Bool {
  game.comes_out(frame) is some(winner)
    and game.share_a_press(winner, gesture)
    and (not outranks(game.moves, gesture.move, winner.move)
      or not game.allows(gesture.move, frame)
      or (gesture.frame < frame and not game.allows(gesture.move, frame - 1))
      or is_before_letting_go(game, gesture, frame))
}

// Whether a move that comes out on this frame does so before the player finishes a gesture by
// letting go. One that's free as a frame begins leaves before that frame's gestures compete.
spec fn is_before_letting_go(game: Game, gesture: Completed, frame: Int) -> Bool {
  game.lets_go(game.move(gesture.move), gesture.frame)
    and (frame < gesture.frame
      or (frame == gesture.frame
        and game.opening(game.contest(frame - 1), frame).latest is not none))
}

// Whether a gesture loses a press on this frame or an earlier one.
pub spec fn has_lost_a_press(game: Game, gesture: Completed, frame: Int) -> Bool {
  any earlier in 0..frame + 1 { loses_a_press(game, gesture, earlier) }
}

// Whether this is a gesture that's at least as good as `id`.
pub spec fn leads(game: Game, gesture: Completed?, id: Int) -> Bool {
  gesture is some(found)
    and 0 <= found.move < game.moves.size
    and not outranks(game.moves, id, found.move)
}

// On this frame, a gesture that's at least as good as `id` comes out, or has to leave the line.
pub spec fn is_answered(game: Game, id: Int, frame: Int) -> Bool {
  before = game.contest(frame - 1)
  leads(game, game.comes_out(frame), id)
    or (leads(game, before.leader, id) and game.bars(before.leader, frame))
    or (leads(game, before.second, id) and game.bars(before.second, frame))
}

// Move `id` is answered after `frame` and by `limit`, and no other move comes out first.
pub spec fn is_next(game: Game, id: Int, frame: Int, limit: Int) -> Bool {
  any out in frame + 1..limit + 1 {
    is_answered(game, id, out)
      and every between in frame + 1..out { game.comes_out(between) is none }
  }
}

// Whether the first in line isn't allowed on this frame, and so has to leave.
pub spec fn loses_its_leader(game: Game, frame: Int) -> Bool {
  game.bars(game.contest(frame - 1).leader, frame)
}

// As `is_next`, except that one other move may come out or leave the line by the frame `limit`.
// Move `id` is then answered at most `delay` frames later.
pub spec fn is_within_two(game: Game, id: Int, frame: Int, limit: Int, delay: Int) -> Bool {
  any out in frame + 1..limit + 1 {
    is_passed = game.comes_out(out) is not none or loses_its_leader(game, out)
    (is_answered(game, id, out) or (is_passed and is_next(game, id, out, out + delay)))
      and every between in frame + 1..out { game.comes_out(between) is none }
  }
}

// Whether a gesture gives its own move by the frame `limit`.
pub spec fn comes_out_by(game: Game, gesture: Completed, limit: Int) -> Bool {
  any out in 0..limit + 1 { game.comes_out(out) == gesture }
}

// After the frame `turn` and by `limit`, a gesture has to leave the line because it isn't allowed.
pub spec fn is_dismissed(game: Game, gesture: Completed, turn: Int, limit: Int) -> Bool {
  any frame in turn + 1..limit + 1 {
    is_in_line(game, gesture, frame - 1) and not game.allows(gesture.move, frame)
  }
}

// Whether a gesture was second in line when this frame's gestures came to compete.
spec fn was_second(game: Game, gesture: Completed, frame: Int) -> Bool {
  game.opening(game.contest(frame - 1), frame).second == gesture
}

pub spec data Defeat { winner: Completed, frame: Int }

// The winner is another gesture that was really made, and is at least as good. It shares one of the
// loser's presses, or else the two competed on the same frame, or met in a contest for second
// place.
pub spec fn may_beat(game: Game, defeat: Defeat, loser: Completed) -> Bool {
  Defeat { winner, frame } = defeat
  winner != loser
    and was_completed(game, winner, frame)
    and not outranks(game.moves, loser.move, winner.move)
    and (game.share_a_press(winner, loser)
      or (competes(game, loser, frame)
        and (competes(game, winner, frame) or was_second(game, winner, frame)))
      or (competes(game, winner, frame) and was_second(game, loser, frame)))
}

// Whether a gesture has a rival that may beat it. The rival doesn't have to come out itself.
pub spec fn is_beaten(game: Game, gesture: Completed) -> Bool {
  opaque

  any defeat: Defeat { may_beat(game, defeat, gesture) }
}

// Whether no chord allowance is ever longer than this.
pub spec fn chords_are_within(game: Game, longest: Int) -> Bool {
  longest >= 0 and every move in game.moves {
    move.timing.chord <= longest
      and every extra in game.extra { move.timing.chord + extra.chord <= longest }
  }
}

pub spec fn is_chord(game: Game, id: Int) -> Bool { game.move(id).buttons.count_ones() > 1 }

pub spec fn chord_count(game: Game) -> Int {
  range_list(0, game.moves.size).count(id => is_chord(game, id))
}

// How many chords outrank this move.
pub spec fn better_chords(game: Game, id: Int) -> Int { better_among(game, id, game.moves.size) }

pub spec fn better_among(game: Game, id: Int, count: Int) -> Int {
  range_list(0, count).count(other => is_chord(game, other) and outranks(game.moves, other, id))
}

// The most frames from a gesture's turn to its move.
pub spec fn longest_wait(game: Game, longest: Int) -> Int {
  max(chord_count(game) * longest, 1) + 1
}

// The frame on which a gesture matched, or else the later one since which its move has been
// allowed.
pub spec fn allowed_since(game: Game, gesture: Completed, frame: Int) -> Int {
  opaque

  decreases max(frame - gesture.frame, 0)
  claim min(gesture.frame, frame) <= result <= frame

  if frame <= gesture.frame or not game.allows(gesture.move, frame - 1) { return frame }
  allowed_since(game, gesture, frame - 1)
}

// Whether the move that comes out on this frame may have been second in line until just now.
pub spec fn follows_another(game: Game, frame: Int) -> Bool {
  game.comes_out(frame - 1) is not none or loses_its_leader(game, frame)
}
