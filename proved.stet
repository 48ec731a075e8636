// What's promised about whole games. `play` says that a reader gives the answers of rules.stet, and
// the rest say what follows from that. Their other terms are defined in glossary.stet. Only the
// `require` and `claim` lines are promises, and whatever is imported from proofs/ is a reason.
import ./gestures { CompileError, ExtraTime, Input, Move, MoveId, MoveSet, Reader, State }
import ./glossary {
  allowed_since, better_chords, chord_count, chords_are_within, comes_out_by, competes,
  follows_another, has_its_turn, has_lost_a_press, is_beaten, is_dismissed, is_in_line, is_looser,
  is_made, is_next, is_within_two, leads, longest_wait,
}
import ./input { button_count }
import ./move_set { members_of }
import ./notation { steps_of }
import ./proofs/choosing { follows }
import ./proofs/keeping { frame_follows }
import ./proofs/loosening { matches_as_often }
import ./proofs/presses { contest_is_fair, presses_only_get_later, stays_given }
import ./proofs/priority {
  leader_is_next, line_is_recent, only_loses_to_better, second_comes_out, stays_unless_beaten,
  waits_briefly,
}
import ./proofs/settings { blank_follows, can_take_over }
import ./proofs/turns { has_no_new_gesture, takes_its_turn, waits_for_its_turn }
import ./rules { Completed, Game, outranks }

// What a reader says about one frame: the move that comes out, and whether each move matched.
pub data Answer { chosen: MoveId?, matched: List<Bool> }

spec fn Answer.is_right(self, game: Game, frame: Int) -> Bool {
  @chosen == game.comes_out(frame)?.move
    and @matched.size == game.moves.size
    and every id, move in game.moves { @matched[id] == game.matches(move, frame) }
}

// Every answer in a game is the one that rules.stet gives. The player's extra time and the game's
// set may change on any frame, and the state may be left over from other moves.
pub fn play<banks>(
  moves: [Move],
  edit state: State<banks>,
  inputs: [Input],
  extra: [ExtraTime],
  sets: [MoveSet<banks>?],
) -> List<Answer> fails CompileError {
  spec game = Game {
    moves,
    held: (old state).held(),
    inputs,
    extra,
    sets: sets.map(set => members_of(set)),
  }

  require banks > 0, extra.size == inputs.size, sets.size == inputs.size
  proved require state.is_new_to(moves)
  claim if succeeds {
    result.size == inputs.size and every frame, answer in result { answer.is_right(game, frame) }
  }

  var reader = Reader<banks>.new(moves), answers = List<Answer>()
  proof blank_follows(game, reader.tables(), reader.resume(state).board.jobs, ExtraTime {})
  for frame, input in inputs {
    invariant reader.is_for(moves, game.extra_on(frame - 1)) and reader.can_trust(state)
    invariant follows(game, reader.tables(), reader.resume(state), frame - 1)
    invariant answers.size == frame
      and every done, answer in answers { answer.is_right(game, done) }

    spec earlier = reader
    reader = Reader<banks>.new(moves, extra[frame])
    prove reader.tables().ranks == earlier.tables().ranks
    spec resumed = reader.resume(state)
    proof {
      can_take_over(
        game,
        reader.tables().ranks,
        earlier.resume(state).board,
        resumed.board,
        resumed.change.stick,
        frame,
      )
      frame_follows(game, reader.tables(), resumed, frame)
    }

    chosen = reader.advance(edit state, input, sets[frame])
    answers.push(Answer {
      chosen,
      matched: List.filled_by(moves.size, id => reader.has_matched(state, id)),
    })
  }

  answers
}

// With allowances that are as long or longer on each frame, every gesture still matches, on the
// same frame. The time may come from the moves or from the player, and the priorities and the sets
// may differ too.
pub fn more_time_keeps_every_match<banks>(
  moves: [Move],
  extra: [ExtraTime],
  sets: [MoveSet<banks>?],
  eased: [Move],
  more: [ExtraTime],
  other_sets: [MoveSet<banks>?],
  inputs: [Input],
  id: MoveId,
) -> ProofOnly<Bool> fails CompileError {
  spec strict_game = Game {
    moves,
    held: Input {},
    inputs,
    extra,
    sets: sets.map(set => members_of(set)),
  }

  spec loose_game = Game {
    moves: eased,
    held: Input {},
    inputs,
    extra: more,
    sets: other_sets.map(set => members_of(set)),
  }

  require banks > 0, extra.size == inputs.size, more.size == inputs.size
  require sets.size == inputs.size, other_sets.size == inputs.size
  require id < moves.size, id < eased.size
  proved require is_looser(loose_game, eased[id], strict_game, moves[id])
  claim if succeeds { result }

  var one = State<banks>.new(), other = State<banks>.new()
  strict = play(moves, edit one, inputs, extra, sets)
  loose = play(eased, edit other, inputs, more, other_sets)
  prove every frame in 0..inputs.size {
    not strict[frame].matched[id] or loose[frame].matched[id]
  } by {
    matches_as_often(loose_game, eased[id], strict_game, moves[id], frame)
  }

  proof_only(
    every frame in 0..inputs.size { not strict[frame].matched[id] or loose[frame].matched[id] }
  )
}

// A move only comes out for a gesture that has just been made, by a change of input and with a
// press of each button that the designer gave it. That's a fresh one, unless the move has the
// option and the button has just been let go. No chord allowance is over `longest`.
// Its wait begins when it's made, or when its move is last allowed again, which is within its
// buffer. It only waits for over `longest` if it's right behind a move that came out or left the
// line.
pub proof fn every_move_was_made(game: Game, frame: Int, longest: Int) {
  require chords_are_within(game, longest)
  claim if game.comes_out(frame) is some(gesture) {
    move = game.move(gesture.move)
    wait = if follows_another(game, frame) { longest_wait(game, longest) } else { longest }
    0 <= gesture.move < game.moves.size
      and gesture.frame <= frame
      and frame - wait <= allowed_since(game, gesture, frame) <= game.buffer_end(gesture)
      and game.matches(move, gesture.frame)
      and game.input(gesture.frame) != game.input(gesture.frame - 1)
      and every button in 0..button_count {
        press = game.latest_press(button, gesture.frame)
        not has_bit(move.buttons, button)
          or (press >= 0
            and game.is_pressed(button, press)
            and (gesture.frame - longest <= press
              or (move.on_release and game.is_let_go(button, gesture.frame))))
      }
  }

  contest_is_fair(game, frame)
  waits_briefly(game, frame, longest)
}

pub proof fn only_an_allowed_move_comes_out(game: Game, frame: Int) {
  claim if game.comes_out(frame) is some(gesture) { game.allows(gesture.move, frame) }

  // A gesture only joins the line if it's allowed, and leaves it as soon as it isn't.
  contest_is_fair(game, frame)
}

// However the stick shakes, a move that's only a set of directions needs it to come from outside.
pub proof fn a_wobble_repeats_no_jump(game: Game, move: Move, frame: Int) {
  require move.buttons == 0, steps_of(move.motion).size == 1
  claim not (game.matches(move, frame) and game.is_on(steps_of(move.motion)[0], frame - 1))
}

// With the option, letting go matches just if the motion's last step was made on that frame or
// within the allowance before it. The button may have gone down on any earlier frame.
pub proof fn letting_go_matches_in_time(game: Game, move: Move, button: Int, down: Int, up: Int) {
  spec last = steps_of(move.motion).size - 1

  require move.on_release, last >= 0, 0 <= button < button_count
  require move.buttons.count_ones() == 1, has_bit(move.buttons, button)
  require 0 <= down < up, game.is_pressed(button, down)
  require has_bit(game.input(up - 1).buttons, button), not has_bit(game.input(up).buttons, button)

  claim game.matches(move, up) == any made in 0..up + 1 {
    game.makes(move, last, made) and up - made <= game.allowances(move, made).press
  }

  presses_only_get_later(game, button, down, up)
}

// Without the option, a match takes a press of one of the move's buttons on that very frame, or a
// move of the stick if it has none.
pub proof fn letting_go_needs_the_option(game: Game, move: Move, frame: Int) {
  require not move.on_release, game.matches(move, frame)
  claim if move.buttons == 0 {
    game.has_moved(frame)
  } else {
    move.buttons & game.input(frame).buttons & ~game.input(frame - 1).buttons != 0
  }
}

// Once a press has a move out or in line, letting go of it gives that move or a lower one no new
// gesture, and takes nothing from the one that it has. A move that isn't allowed on that frame has
// left the line.
pub proof fn letting_go_costs_a_tap_nothing(game: Game, holder: Completed, id: Int, frame: Int) {
  spec gesture = Completed { move: id, frame }
  spec before = game.contest(frame - 1)

  require 0 <= id < game.moves.size, frame >= 0, game.lets_go(game.moves[id], frame)
  require game.share_a_press(holder, gesture), not outranks(game.moves, id, holder.move)
  require before.given.has(holder)
    or (is_in_line(game, holder, frame - 1) and game.allows(holder.move, frame))

  claim game.matches(game.moves[id], frame)
  claim not competes(game, gesture, frame) and game.contest(frame).kept_for(id) != gesture
  claim every made in 0..frame {
    earlier = Completed { move: id, frame: made }
    game.is_latest(earlier, frame) == game.is_latest(earlier, frame - 1)
  }

  claim if before.kept_for(id) is some(kept) { game.candidate(before, id, frame) == kept }

  contest_is_fair(game, frame - 1)
  prove game.sets_aside(before, id, frame)
  prove not game.renews(id, frame)

  has_no_new_gesture(game, id, frame)
}

// No press is part of two moves that come out.
pub proof fn a_press_gives_at_most_one_move(game: Game, early: Int, late: Int, button: Int) {
  require early < late, 0 <= button < button_count
  claim if game.comes_out(early) is some(one) and game.comes_out(late) is some(other) {
    not has_bit(game.move(one.move).buttons & game.move(other.move).buttons, button)
      or game.latest_press(button, one.frame) != game.latest_press(button, other.frame)
  }

  stays_given(game, early, late - 1)
  contest_is_fair(game, late)
}

// A gesture has its turn on the first frame from its match that its move is allowed, if that's
// within its buffer, and the player hasn't made it again or pressed one of its buttons. A match
// that's set aside neither has a turn nor counts as making it again.
pub proof fn a_gesture_has_its_turn(game: Game, gesture: Completed, turn: Int) {
  spec id = gesture.move

  require 0 <= id < game.moves.size, gesture.frame >= 0, is_made(game, id, gesture.frame)
  require gesture.frame <= turn <= game.buffer_end(gesture), game.allows(id, turn)
  require every frame in gesture.frame..turn {
    not game.allows(id, frame)
      and not game.renews(id, frame + 1)
      and not is_made(game, id, frame + 1)
  }

  claim has_its_turn(game, gesture, turn)

  waits_for_its_turn(game, gesture, turn)
}

// When a gesture has its turn, the move that comes out then or next is at least as good, unless
// such a move has to leave the line first, or the gesture has lost a press. Each better chord can
// delay that by an allowance. If two are left waiting, one other move may go first, and any chord
// can delay that one.
pub proof fn the_highest_priority_wins(game: Game, gesture: Completed, turn: Int, longest: Int) {
  spec id = gesture.move
  spec delay = 1 + better_chords(game, id) * longest

  require has_its_turn(game, gesture, turn), chords_are_within(game, longest)

  claim has_lost_a_press(game, gesture, turn)
    or leads(game, game.comes_out(turn), id)
    or is_next(game, id, turn, turn + delay)
    or (game.contest(turn).second is not none
      and is_within_two(game, id, turn, turn + 1 + chord_count(game) * longest, delay))

  only_loses_to_better(game, gesture, turn)
  contest_is_fair(game, turn)
  leader = game.contest(turn).leader else return
  if leads(game, leader, id) {
    leader_is_next(game, id, turn, longest)
  } else if leads(game, game.contest(turn).second, id) {
    second_comes_out(game, id, turn, turn + 1 + chord_count(game) * longest, longest)
  }
}

// A gesture that has its turn gives its own move, unless it has lost a press, has to leave the
// line, or is beaten. That takes one that's at least as good, and shares its press, competes on its
// frame, or meets it in a contest for second place.
pub proof fn no_gesture_is_swallowed(game: Game, gesture: Completed, turn: Int, longest: Int) {
  spec limit = turn + longest_wait(game, longest)

  require has_its_turn(game, gesture, turn), chords_are_within(game, longest)

  claim comes_out_by(game, gesture, limit)
    or has_lost_a_press(game, gesture, turn)
    or is_dismissed(game, gesture, turn, limit)
    or is_beaten(game, gesture)

  takes_its_turn(game, gesture, turn)
  if has_lost_a_press(game, gesture, turn) { return }
  stays_unless_beaten(game, gesture, turn, limit)
  line_is_recent(game, limit, longest)
  contest_is_fair(game, limit)
}

// Whatever inputs and sets were guessed after a state was saved, restoring it gives each frame its
// original move.
pub fn rollback_repeats_the_moves<banks>(
  reader: Reader<banks>,
  edit state: State<banks>,
  guesses: [(Input, MoveSet<banks>?)],
  frames: [(Input, MoveSet<banks>?)],
) -> Bool {
  require banks > 0
  claim result

  var original = copy state
  saved = state
  for (guess, set) in guesses { _ = reader.advance(edit state, guess, set) }

  state = saved
  for (input, set) in frames {
    invariant identical(state, original)

    if reader.advance(edit state, input, set) != reader.advance(edit original, input, set) {
      return false
    }
  }

  true
}
