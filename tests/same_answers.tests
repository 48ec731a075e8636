// The package against its plain version in tests/plain/, on every answer that a caller can get.
import gestures { Direction, ExtraTime, Frames, Input, Move, MoveSet, Reader, State, Timing }
import random { Rng }
import /bench/load
import ./games { banks }
import ./plain/reader as plain

// Plays the inputs on both. On a few frames it changes to the next of the settings, which differ
// only in their timing.
fn expect_same(
  settings: [List<Move>],
  inputs: [Input],
  margin: Frames,
  extra: ExtraTime = ExtraTime {},
  sets: [MoveSet<banks>?] = [],
) {
  readers = settings.map(moves => Reader<banks>.new(moves, extra))
  plain_readers = settings.map(moves => plain.Reader<banks>.new(moves, extra))
  var state = State<banks>.new(), plain_state = plain.State<banks>.new()
  var rng = random.new(inputs.size), setting = 0
  for frame, input in inputs {
    if rng.below(5) == 0 { setting = (setting + 1) % settings.size }
    reader = readers[setting]
    plain_reader = plain_readers[setting]
    allowed = sets.get(frame) else none
    expect reader.advance(edit state, input, allowed)
      == plain_reader.advance(edit plain_state, input, allowed)
    for move in 0..reader.move_count() {
      expect reader.has_matched(state, move) == plain_reader.has_matched(plain_state, move)
    }

    misses = reader.near_misses(state, margin)
    expect misses == plain_reader.near_misses(plain_state, margin)
    for miss in misses { expect reader.explain(miss) == plain_reader.explain(miss) }
  }
}

test "the plain version agrees on the benchmark's fighters" (seed: u32) {
  var rng = random.new(seed), inputs = List<Input>()
  moves = if rng.below(2) == 0 { load.striker() } else { load.guard() }
  load.record(edit rng, moves, edit inputs, length: 200)
  expect_same(
    [moves],
    inputs,
    margin: 15,
    extra: if rng.below(2) == 0 { load.extra_time } else { ExtraTime {} },
  )
}

test "the plain version agrees on made-up games" (seed: u32) {
  var rng = random.new(seed)
  move_count = 1 + rng.below(20)
  game = games.invent(edit rng, move_count, pace: 6, length: 100)
  expect_same([described(game)], game.inputs, any_margin(edit rng))
}

test "the plain version agrees when allowances and holds are very long" (seed: u32) {
  var rng = random.new(seed)
  game = games.invent(edit rng, move_count: 3, pace: 254, length: 1500)
  expect_same([described(game)], game.inputs, any_margin(edit rng))
}

test "the plain version agrees when the timing keeps changing during play" (seed: u32) {
  var rng = random.new(seed)
  move_count = 1 + rng.below(12)
  game = games.invent(edit rng, move_count, pace: 8, length: 100)
  settings = List.filled_by(3, _ => described(game)
    .map(move => { Move { ..move, timing: any_timing(edit rng, longest: 8) } }))

  expect_same(settings, game.inputs, any_margin(edit rng))
}

test "the plain version agrees when the game bars moves, and the timing may change" (seed: u32) {
  var rng = random.new(seed)
  (move_count, pace, length) = if rng.below(8) == 0 {
    (3, 254, 1200)
  } else {
    (1 + rng.below(14), 6, 120)
  }

  var game = games.invent(edit rng, move_count, pace, length)
  game.vary_allowed(edit rng, calm: 1 + rng.below(2 * pace))
  var settings = List.filled(1, described(game))
  if rng.below(2) == 0 {
    settings.push(described(game)
      .map(move => { Move { ..move, timing: any_timing(edit rng, longest: pace) } }))
  }

  sets = List.filled_by(game.inputs.size, frame => game.set_on(frame))
  expect_same(settings, game.inputs, any_margin(edit rng), sets: sets)
}

// With few directions, an attempt can be read in many ways, and these often tie.
test "the plain version agrees on long motions, with a stick that keeps returning" (seed: u32) {
  var rng = random.new(seed), inputs = List<Input>(), input = Input {}
  pace = [2, 3, 8][rng.below(3)]
  moves = List.filled_by(4, _ => any_move(edit rng, most_steps: 9, longest: pace * 2))
  while inputs.size < 40 * pace {
    input.stick = Direction.all[2 + rng.below(4)]
    if rng.below(3) == 0 { input.buttons = u8(rng.below(8)) }
    inputs.grow_by(1 + rng.below(pace), input)
  }

  expect_same([moves], inputs, any_margin(edit rng))
}

test "the plain version agrees on the longest holds that a counter or the trail can tell" (
  seed: u32,
) {
  var rng = random.new(seed), inputs = List<Input>(), input = Input {}
  moves = List.filled_by(4, _ => any_move(edit rng, most_steps: 3, longest: 254))
  for _ in 0..12 {
    if rng.below(2) == 0 { input.stick = Direction.all[2 + rng.below(4)] }
    input.buttons = u8(rng.below(8))
    inputs.grow_by(if rng.below(3) == 0 { 250 + rng.below(10) } else { 1 + rng.below(3) }, input)
  }

  expect_same([moves], inputs, margin: 254)
}

// Drawn games may never hit a rare tie or boundary, so this tries every short one. The stick stays
// for one frame or for three, and then the two buttons are pressed, together or apart.
test "the plain version agrees on every short attempt at a few kinds of move" {
  timing = Timing { step: 1, press: 1, chord: 0, slip: 0 }
  motions = ["456", "454", "4(3) 6", "4/5(4)", "4 5(2) 6", "4(2) 6(2)", "4 5/6 4/6 5"]
  var moves = motions.map(motion => Move { name: motion, motion, buttons: 3, timing })
  moves.push(Move { name: "dash", motion: "4654", timing })
  margin = each(1, 3)
  for choices in 0..6.pow(4) {
    var inputs = List<Input>()
    for place in 0..4 {
      choice = choices / 6.pow(place) % 6
      inputs.grow_by(1 + choice / 3 * 2, Input { stick: Direction.all[3 + choice % 3] })
    }

    inputs[inputs.size - 1 - choices % 3].buttons = 1
    inputs[inputs.size - 1].buttons = 3
    expect_same([moves], inputs, margin)
  }
}

fn described(game: games.Game) -> List<Move> {
  List.filled_by(game.moves.size, id => Move {
    ..games.describe(game.moves[id]),
    name: "move {id}",
  })
}

fn any_margin(edit rng: Rng) -> Frames { [0, 1, 3, 5, 15, 40, 254][rng.below(7)] }

// It has the directions from 3 to 6, and the first three buttons.
fn any_move(edit rng: Rng, most_steps: Int, longest: Frames) -> Move {
  var steps = List.filled_by(rng.below(most_steps + 1), _ => {
    digits = List.filled_by(1 + rng.below(2), _ => "{3 + rng.below(4)}").join("/")
    if rng.below(4) == 0 { "{digits}({max(2, any_length(edit rng, longest + 1))})" } else { digits }
  })

  buttons = u8(rng.below(8))
  on_release = not steps.is_empty() and buttons.count_ones() == 1 and rng.below(2) == 0
  if buttons == 0 { steps.push("{3 + rng.below(4)}") }
  motion = steps.join(" ")
  Move {
    name: motion,
    motion,
    buttons,
    priority: rng.below(3),
    timing: any_timing(edit rng, longest),
    on_release,
  }
}

fn any_timing(edit rng: Rng, longest: Frames) -> Timing {
  Timing {
    step: max(1, any_length(edit rng, longest)),
    press: any_length(edit rng, longest),
    chord: any_length(edit rng, longest),
    slip: any_length(edit rng, longest),
    buffer: any_length(edit rng, longest),
  }
}

// It favors the two ends.
fn any_length(edit rng: Rng, longest: Int) -> Int {
  [0, 1, longest - 1, longest, rng.below(longest), rng.below(longest)][rng.below(6)]
}

test "the plain version has the same words for a near miss that a caller makes up" {
  moves = [Move { name: "tête", motion: " 2 7/1/7(9)6", buttons: 1 }, Move { name: "", buttons: 2 }]
  cause =
    each(gestures.Cause.late_step(2), :short_charge(1), :long_slip(1), :outranked_by(1), :too_early)
  frames = each(Int.min_value(), -1, 0, 1, 2, 999, 1000, Int.max_value())
  miss = gestures.NearMiss {
    move: 0,
    faults: List.filled(each(0, 1, 3), gestures.Fault { cause, frames }),
  }

  expect Reader<1>.new(moves).explain(miss) == plain.Reader<1>.new(moves).explain(miss)
}

// A reader's size in banks and its refusals are answers too.
test "the plain version refuses the same lists, for the same reasons" (seed: u32) {
  var rng = random.new(seed)
  move_count = rng.below(12)
  var moves = List.filled_by(move_count, _ => any_move(edit rng, most_steps: 9, longest: 250))
  for edit move in moves {
    if rng.below(20) == 0 { move.motion = move.motion.repeat(8) }
    if rng.below(20) == 0 { move.motion.push("0/(): 4"[rng.below(7)]) }
    if rng.below(20) == 0 { move.buttons = 0 }
    if rng.below(20) == 0 { move.on_release = true }
  }

  extra = ExtraTime { step: rng.below(6), slip: rng.below(6), buffer: rng.below(6) }
  refusal = {
    _ = Reader<1>.new(moves, extra)
    ""
  } catch error {
    "{error}"
  }

  plain_refusal = {
    _ = plain.Reader<1>.new(moves, extra)
    ""
  } catch error {
    "{error}"
  }

  expect refusal == plain_refusal
}

// Rows then end at the top of a bank, and a motion can have more steps than the trail has runs.
test "the plain version agrees on moves that fill a bank" (seed: u32) {
  var rng = random.new(seed), inputs = List<Input>()
  moves = List.filled_by(banks, _ => {
    charges = rng.below(22)
    taps = 63 - 3 * charges
    motion =
      "3/4(2)5/6(3)".repeat(charges / 2) + "4/5(2)".repeat(charges % 2) + "3/4/5/6".repeat(taps)
    timing = any_timing(edit rng, longest: 4)
    Move { name: "long", motion, buttons: 1, timing, on_release: rng.below(2) == 0 }
  })

  for count in 0..70 {
    input = Input { stick: Direction.all[2 + count % 4], buttons: u8(Int(count % 23 == 0)) }
    inputs.grow_by(2 + rng.below(2), input)
  }

  expect_same([moves], inputs, margin: rng.below(3))
}
