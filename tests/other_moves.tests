// A state that's given to a reader of other moves.
import gestures { ExtraTime, Input, Move, Reader, State, Timing }
import random
import ./games { banks }
import ./helpers { Takeover, fireball, frames, jab, kick, play, state_after, throw }
import ./model

test "a move that was waiting doesn't come out as another when the moves change" {
  var state = state_after(Reader<1>.new([jab, throw]), "5P")
  other = Reader<1>.new(each([Move { name: "kick", buttons: kick }], [jab], List<Move>()))
  for input in frames("5P*3 5*9") { expect other.advance(edit state, input) is none }
}

test "a direction that's still held doesn't arrive again when the moves change" {
  var state = state_after(Reader<1>.new([Move { name: "jump", motion: "8" }, jab]), "5 8*3")
  airborne = Reader<1>.new([Move { name: "double jump", motion: "8" }])
  for input in frames("8*9 5") { expect airborne.advance(edit state, input) is none }
  expect airborne.advance(edit state, frames("8")[0]) == 0
}

test "a wobble from a direction that's still held is no arrival when the moves change" {
  var state = state_after(Reader<1>.new([jab]), "8*3")
  airborne = Reader<1>.new([Move { name: "double jump", motion: "7/8/9" }])
  for input in frames("9 8 7") {
    expect airborne.advance(edit state, input) is none and not airborne.has_matched(state, 0)
  }
}

test "letting go of the stick counts on the frame that the moves change" {
  var state = state_after(Reader<1>.new([jab]), "2*3")
  expect Reader<1>.new([Move { name: "stand", motion: "5" }]).advance(edit state, Input {}) == 0
}

test "a reader finds no matches or near misses in a state from other moves" {
  state = state_after(Reader<1>.new([jab, fireball]), "2 3 6P")
  other = Reader<1>.new([fireball, Move { ..jab, name: "slap", priority: 5 }])
  expect not other.has_matched(state, each(0, 1))
  expect other.near_misses(state) == []
}

test "a reader only continues a state whose moves differ in no more than names and timing" {
  state = state_after(Reader<1>.new([fireball, jab]), "2 3 6")
  renamed = Move { ..fireball, name: "boule de feu", timing: Timing { step: 1, slip: 9 } }
  expect Reader<1>.new([renamed, jab], ExtraTime { press: 4 }).can_continue(state)

  others: List<Move> = each(
    [jab, fireball],
    [fireball],
    [fireball, jab, jab],
    [Move { ..fireball, motion: "214" }, jab],
    [Move { ..fireball, motion: "23" }, Move { ..jab, motion: "6" }],
    [Move { ..fireball, buttons: kick }, jab],
    [Move { ..fireball, priority: -1 }, jab],
    [Move { ..fireball, on_release: true }, jab],
  )
  expect not Reader<1>.new(others).can_continue(state)
}

test "a gesture survives a change of its move's name, but not of how its motion is written" {
  renamed = Takeover { frame: 2, moves: [Move { ..fireball, name: "flame" }] }
  expect play([fireball], "2 3 6P", takeover: renamed).told() == ("flame@2", [])

  respelled = Takeover { frame: 2, moves: [Move { ..fireball, motion: "2 3 6" }] }
  expect play([fireball], "2 3 6P", takeover: respelled).told() == ("", [])
}

test "any reader can continue a new state" {
  expect Reader<1>.new([jab]).can_continue(State<1>.new())
}

test "a state that starts over acts like a new one, but a held button isn't a press" (seed: u32) {
  var rng = random.new(seed), state = State<banks>.new(), fresh = State<banks>.new()
  before = games.invent(edit rng, move_count: 12, pace: 6, length: 60)
  after = games.invent(edit rng, move_count: 6, pace: 6, length: 60)
  (first, second) = (games.reader_for(before.moves), games.reader_for(after.moves))
  var played = copy before.inputs[..1 + rng.below(60)]

  // A new state's stick is at neutral. The two have to agree on whether the next frame moves it,
  // and on whether that's a wobble.
  edit last = played[played.size - 1]
  differs = after.moves.any(
    move => move.buttons.is_empty()
      and model.is_wobble(move, [last, after.inputs[0]], 1)
        != model.is_wobble(move, after.inputs, 0)
  )
  if differs or [last.stick, :neutral].has(after.inputs[0].stick) { last.stick = :neutral }
  for input in played { _ = first.advance(edit state, input) }

  var held = played[played.size - 1].buttons
  for input in after.inputs {
    held &= input.buttons
    without_held = Input { ..input, buttons: input.buttons & ~held }
    expect second.advance(edit state, input) == second.advance(edit fresh, without_held)
    expect second.near_misses(state) == second.near_misses(fresh)
  }
}

// The model has watched the whole game, so it knows what the player really did.
test "whenever the moves change, only a gesture that was really made matches" (seed: u32) {
  var rng = random.new(seed), state = State<banks>.new()
  game = games.invent(edit rng, move_count: 12, pace: 6, length: 60)
  lists = [game.moves[..6], game.moves[6..]]
  readers = lists.map(moves => games.reader_for(moves))
  made = lists.map(moves => moves.map(move => model.matches(move, game.inputs)))
  var side = 0
  for frame, input in game.inputs {
    if rng.below(8) == 0 { side = 1 - side }
    _ = readers[side].advance(edit state, input)
    for id, move in lists[side] {
      has_matched = readers[side].has_matched(state, id)
      if has_matched { expect made[side][id][frame] }

      // A gesture of one input has no progress to lose.
      if move.steps.size + move.buttons.size == 1 { expect has_matched == made[side][id][frame] }
    }
  }
}
