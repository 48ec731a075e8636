// Attempts that are built from a known answer, so that what a near miss says can be held against
// what the player did.
import gestures { Direction, Fault, Frames, Input, Move, Reader, State, Timing }
import random { Rng }

// The faults of a move on the last of these frames.
fn faults(move: Move, inputs: [Input], margin: Frames) -> List<Fault> {
  reader = Reader<1>.new([move])
  var state = State<1>.new()
  for input in inputs { _ = reader.advance(edit state, input) }
  reader.near_misses(state, margin).flat_map(miss => miss.faults)
}

fn shuffled_directions(edit rng: Rng) -> List<Direction> {
  var directions = copy Direction.all[..]
  rng.shuffle(edit directions)
  directions
}

fn digit(stick: Direction) -> Text { "{Int(stick) + 1}" }

fn any_timing(edit rng: Rng) -> Timing {
  Timing { step: 1 + rng.below(12), press: rng.below(30), chord: rng.below(6), slip: rng.below(4) }
}

// No two steps share a direction, so there's one way to read the attempt.
test "a direction is only called missed if it was left out, however slow the attempt" (seed: u32) {
  var rng = random.new(seed), steps = List<Text>(), inputs = List<Input>()
  directions = shuffled_directions(edit rng)
  stray = directions[8]
  count = 2 + rng.below(4)
  left_out = rng.below(2 * count)
  for index, stick in directions[..count] {
    steps.push(digit(stick) + if rng.below(4) == 0 { "({2 + rng.below(8)})" } else { "" })
    if index == left_out { continue }
    inputs.grow_by(1 + rng.below(10), Input { stick })
    inputs.grow_by(rng.below(2) * rng.below(16), Input { stick: stray })
  }

  buttons = u8(1 + 2 * rng.below(2))
  inputs.grow_by(1 + rng.below(4), Input { stick: stray, buttons: buttons & 2 })
  inputs.push(Input { stick: stray, buttons })
  move = Move { name: "", motion: steps.join(" "), buttons, timing: any_timing(edit rng) }
  for fault in faults(move, inputs, margin: each(2, 6, 15)) {
    expect fault.cause is not :missed_step(_) or fault.cause == :missed_step(left_out)
  }
}

// Between steps, the stick passes through the motion's other directions, and mostly the next one.
// Coming back to the first could begin a second try, so it never strays there, or after the motion
// has taken it there.
test "no direction is called missed when all were made, whatever the stick rolls through" (
  seed: u32,
) {
  var rng = random.new(seed)
  for motion in ["236", "623", "421", "41236", "63214", "632146", "2363", "236236", "2141236"] {
    sticks = motion.bytes.map(byte => Direction.all[byte - '1'])
    pace = [8, 16, 24][rng.below(3)]
    var inputs = List<Input>()
    for index, stick in sticks {
      stray =
        sticks[(index + if rng.below(2) == 0 { 1 } else { rng.below(sticks.size) }) % sticks.size]
      has_begun_once = sticks[..index].count(made => made == sticks[0]) == 1
      if has_begun_once and stray != sticks[0] {
        inputs.grow_by(rng.below(pace), Input { stick: stray })
      }

      inputs.grow_by(1 + rng.below(pace), Input { stick })
    }

    buttons = u8(1 + 2 * rng.below(2))
    inputs.grow_by(rng.below(4), Input { buttons: buttons & 2 })
    inputs.push(Input { buttons })
    move = Move { name: "", motion, buttons, timing: any_timing(edit rng) }
    for margin in [6, 15, 40] {
      expect not faults(move, inputs, margin).any(fault => fault.cause is :missed_step(_))
    }
  }
}

// Each step is made, and all that's late adds up to the margin at most. An unsteady hand wobbles on
// a charge, goes back to the first direction between steps, and may overflow the state's memory.
test "no direction is called missed when all were made, however the stick shakes" (seed: u32) {
  var rng = random.new(seed), steps = List<Text>(), inputs = List<Input>()
  directions = shuffled_directions(edit rng)
  timing = Timing { step: 1 + rng.below(80), press: rng.below(80) }
  margin = each(2, 15, 40)
  count = 3 + rng.below(2)
  var spare = margin
  for index in 0..count {
    (stick, neighbor) = (directions[index], directions[index + 4])
    wobbles = if rng.below(4) == 0 { 1 + rng.below(20) } else { 0 }
    steps.push(
      digit(stick) + if wobbles > 0 { "/{digit(neighbor)}({2 + rng.below(wobbles)})" } else { "" }
    )
    for _ in 0..wobbles { inputs.extend([Input { stick }, Input { stick: neighbor }]) }
    inputs.push(Input { stick })

    allowance = if index == count - 1 { timing.press } else { timing.step }
    gap = if rng.below(3) == 0 { allowance + spare } else { rng.below(allowance + spare + 1) }
    spare -= max(gap - allowance, 0)
    pace = [1, 2, 30][rng.below(3)]
    for frame in 1..gap {
      inputs.push(Input { stick: directions[frame / pace % 2 * 8] })
    }

    if index == count - 1 and gap > 0 { inputs.push(Input { stick: directions[8] }) }
  }

  inputs[inputs.size - 1].buttons = 1
  found = faults(Move { name: "", motion: steps.join(" "), buttons: 1, timing }, inputs, margin)
  expect not found.any(fault => fault.cause is :missed_step(_))
}

// The charge is held in full, and then the press is 3 frames late. An unsteady hand keeps going
// back to the steps before the charge, and may overflow the state's memory of the stick.
test "a full charge is never blamed, however the stick wobbles on it" (seed: u32) {
  var rng = random.new(seed), inputs = List<Input>()
  directions = shuffled_directions(edit rng)
  (taps, charge, last) = (directions[..rng.below(4)], directions[7], directions[8])
  timing = Timing { ..any_timing(edit rng), slip: 2 + rng.below(3) }
  for stick in taps { inputs.grow_by(1 + rng.below(timing.step), Input { stick }) }

  var held = 0, positions = taps.size + 2
  for _ in 0..1 + rng.below(24) {
    frames = 1 + rng.below(3)
    inputs.grow_by(frames, Input { stick: charge })
    slips = if rng.below(3) == 0 { taps.first_items(timing.slip) } else { directions[6..7] }
    inputs.extend(slips.map(stick => Input { stick }))
    held += frames
    positions += 1 + slips.size
  }

  inputs.push(Input { stick: charge })
  inputs.grow_by(timing.press + 3, Input { stick: last })
  inputs.push(Input { stick: last, buttons: 1 })
  needed = 2 + rng.below(held)
  motion = taps.map(digit).join("") + "{digit(charge)}({needed}){digit(last)}"
  found = faults(Move { name: "", motion, buttons: 1, timing }, inputs, margin: each(15, 60))
  expect found == [Fault { cause: :late_press, frames: 3 }] or (positions > 32 and found == [])
}
