// Attempts that are built from a known answer, so that what a near miss says can be held against
// what the player did.
import gestures { Direction, Fault, Frames, Input, Move, Reader, State, Timing }
import random { Rng }

// The faults of a move on the last of these frames.
fn faults(move: Move, inputs: [Input], margin: Frames) -> List<Fault> {
  reader = Reader<1>.new([move])
  var state = State<1>.new()
  for input in inputs { _ = reader.advance(edit state, input) }
  reader.near_misses(state, margin).flat_map(miss => miss.faults)
}

fn shuffled_directions(edit rng: Rng) -> List<Direction> {
  var directions = copy Direction.all[..]
  rng.shuffle(edit directions)
  directions
}

fn any_timing(edit rng: Rng) -> Timing {
  Timing { step: 1 + rng.below(12), press: rng.below(30), chord: rng.below(6), slip: rng.below(4) }
}

// No two steps share a direction, so there's one way to read the attempt.
test "a direction is only called missed if it was left out, however slow the attempt" (seed: u32) {
  var rng = random.new(seed), steps = List<Text>(), inputs = List<Input>()
  directions = shuffled_directions(edit rng)
  stray = directions[8]
  count = 2 + rng.below(4)
  left_out = rng.below(2 * count)
  for index, stick in directions[..count] {
    steps.push("{Int(stick) + 1}" + if rng.below(4) == 0 { "({2 + rng.below(8)})" } else { "" })
    if index == left_out { continue }
    inputs.grow_by(1 + rng.below(10), Input { stick })
    inputs.grow_by(rng.below(2) * rng.below(16), Input { stick: stray })
  }

  buttons = u8(1 + 2 * rng.below(2))
  inputs.grow_by(1 + rng.below(4), Input { stick: stray, buttons: buttons & 2 })
  inputs.push(Input { stick: stray, buttons })
  move = Move { name: "", motion: steps.join(" "), buttons, timing: any_timing(edit rng) }
  for fault in faults(move, inputs, margin: each(2, 6, 15)) {
    expect fault.cause is not :missed_step(_) or fault.cause == :missed_step(left_out)
  }
}
