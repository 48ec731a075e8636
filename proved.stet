// Rules about whole runs of frames. This file is only here for its proofs.
import ./gestures { Input, Reader, State }

// Whatever was guessed after a state was saved, restoring it gives each frame its original move.
pub fn rollback_repeats_the_moves<banks>(
  reader: Reader<banks>,
  edit state: State<banks>,
  guesses: [Input],
  inputs: [Input],
) -> Bool {
  require banks > 0
  claim result

  var original = copy state
  saved = state
  for guess in guesses { _ = reader.advance(edit state, guess) }

  state = saved
  for input in inputs {
    invariant identical(state, original)

    if reader.advance(edit state, input) != reader.advance(edit original, input) { return false }
  }

  true
}
