// Rules about whole runs of frames. This file is only here for its proofs.
import ./gestures { Input, MoveId, Reader, State }

// From the start of a game, a button never gives more moves than it has had presses.
pub fn moves_never_outnumber_presses<banks>(
  reader: Reader<banks>,
  inputs: [Input],
  button: Int,
) -> ProofOnly<Bool> {
  require banks > 0, 0 <= button < 8
  claim result

  var state = State<banks>.new()
  spec var presses = 0
  spec var moves = 0
  spec var was_down = false
  for input in inputs {
    invariant was_down == has_bit(state.buttons_down(), button)
    invariant moves + reader.unused_presses(state, button) <= presses

    chosen = reader.advance(edit state, input)
    spec moves += Int(reader.uses_button(chosen, button))
    spec presses += Int(has_bit(input.buttons, button) and not was_down)
    spec was_down = has_bit(input.buttons, button)
  }

  proof_only(moves <= presses)
}

// Whatever was guessed after a state was saved, restoring it gives each frame its original move.
pub fn rollback_repeats_the_moves<banks>(
  reader: Reader<banks>,
  edit state: State<banks>,
  guesses: [Input],
  inputs: [Input],
) -> Bool {
  require banks > 0
  claim result

  var original = copy state
  saved = state
  for guess in guesses { _ = reader.advance(edit state, guess) }

  state = saved
  for input in inputs {
    invariant identical(state, original)

    if reader.advance(edit state, input) != reader.advance(edit original, input) { return false }
  }

  true
}
