// Rules about whole runs of frames. This file is only here for its proofs.
import ./gestures { CompileError, ExtraTime, Input, Move, MoveId, Reader, State }
import ./proofs/choosing { follows, frame_follows }
import ./proofs/settings { blank_follows, can_take_over }
import ./rules { Game }

// What a reader says about one frame: the move that comes out, and whether each move matched.
pub data Answer { chosen: MoveId?, matched: List<Bool> }

spec fn Answer.is_right(self, game: Game, frame: Int) -> Bool {
  @chosen == game.comes_out(frame)?.move
    and @matched.size == game.moves.size
    and every id, move in game.moves { @matched[id] == game.matches(move, frame) }
}

// Every answer in a game is the one that rules.stet gives. The player's extra time may change on
// any frame, and the state may be left over from other moves.
pub fn play<banks>(
  moves: [Move],
  edit state: State<banks>,
  inputs: [Input],
  extra: [ExtraTime],
) -> List<Answer> fails CompileError {
  spec game = Game { moves, held: (old state).buttons_down(), inputs, extra }
  require banks > 0, extra.size == inputs.size
  proved require state.is_new_to(moves)
  claim if succeeds {
    result.size == inputs.size and every frame, answer in result { answer.is_right(game, frame) }
  }

  var reader = Reader<banks>.new(moves), answers = List<Answer>()
  proof blank_follows(game, reader.tables(), reader.resume(state).board.jobs, ExtraTime {})
  for frame, input in inputs {
    invariant reader.is_for(moves, game.extra_on(frame - 1)) and reader.can_trust(state)
    invariant follows(game, reader.tables(), reader.resume(state), frame - 1)
    invariant answers.size == frame
      and every done, answer in answers { answer.is_right(game, done) }

    spec earlier = reader
    reader = Reader<banks>.new(moves, extra[frame])
    prove reader.tables().ranks == earlier.tables().ranks
    spec resumed = reader.resume(state)
    proof {
      can_take_over(
        game,
        reader.tables().ranks,
        earlier.resume(state).board,
        resumed.board,
        resumed.change.stick,
        frame,
      )
      frame_follows(game, reader.tables(), resumed, frame)
    }

    chosen = reader.advance(edit state, input)
    answers.push(Answer {
      chosen,
      matched: List.filled_by(moves.size, id => reader.has_matched(state, id)),
    })
  }

  answers
}

// Whatever was guessed after a state was saved, restoring it gives each frame its original move.
pub fn rollback_repeats_the_moves<banks>(
  reader: Reader<banks>,
  edit state: State<banks>,
  guesses: [Input],
  inputs: [Input],
) -> Bool {
  require banks > 0
  claim result

  var original = copy state
  saved = state
  for guess in guesses { _ = reader.advance(edit state, guess) }

  state = saved
  for input in inputs {
    invariant identical(state, original)

    if reader.advance(edit state, input) != reader.advance(edit original, input) { return false }
  }

  true
}
