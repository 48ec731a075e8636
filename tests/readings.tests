// What a failed chord is told, against a list of every way to read the attempt.
import gestures { Cause, Direction, Fault, Input, State, Timing }
import random { Rng }
import ./games { banks }
import ./model { PlainMove, PlainStep }

const margin = 6

// The frames by which a reading is off, for each of `causes`.
type Reading = List<Int>

fn causes(move: PlainMove) -> List<Cause> {
  var all: List<Cause> = [:slow_chord]
  for index in 0..move.steps.size {
    all += [:late_step(index), :long_slip(index), :short_charge(index)]
  }

  all + [:late_press]
}

// Adds each way to go on from a reading of the first few steps to a press on the last frame.
fn read_on(
  move: PlainMove,
  sticks: [Direction],
  so_far: Reading,
  ended: Int,
  edit found: Set<Reading>,
) {
  if so_far.any(frames => frames > margin) { return }
  index = so_far.size / 3
  step = move.steps.get(index) else {
    late = max(sticks.size - 1 - ended - move.timing.press, 0)
    if late <= margin { found.add(so_far + [late]) }
    return
  }

  for began in ended + 1..sticks.size {
    if not step.directions.has(sticks[began]) { continue }
    if index > 0 and sticks[began] == sticks[began - 1] { continue }
    late = if index == 0 { 0 } else { began - ended - move.timing.step }
    var held = 0, away = 0, longest = 0
    for frame in began..if step.charge == 0 { began + 1 } else { sticks.size } {
      if not step.directions.has(sticks[frame]) {
        away += 1
        continue
      }

      (held, away, longest) = (held + 1, 0, max(longest, away))
      off = [late, longest - move.timing.slip, step.charge - held].map(frames => max(frames, 0))
      read_on(move, sticks, so_far + off, frame, edit found)
    }
  }
}

// Every set of faults that would let each of the presses follow the motion.
fn readings(move: PlainMove, inputs: [Input]) -> List<Reading> {
  var all: List<Reading> = [causes(move).map(_ => 0)]
  for press in model.latest_presses(move, inputs, inputs.size - 1) {
    slow = max(inputs.size - 1 - press.frame - move.timing.chord, 0)
    var own = Set<Reading>(), both = Set<Reading>()
    read_on(move, inputs[..press.frame + 1].map(input => input.stick), [slow], -1, edit own)
    for one in all {
      for other in own {
        both.add(List.filled_by(one.size, at => max(one[at], other[at])))
      }
    }

    all = both.keys()
  }

  all
}

fn any_chord(edit rng: Rng) -> PlainMove {
  steps = List.filled_by(1 + rng.below(3), index => PlainStep {
    directions: copy Direction.all[2 * index..2 * index + 2],
    charge: if rng.below(3) == 0 { 4 + rng.below(8) } else { 0 },
  })

  timing = Timing {
    step: 1 + rng.below(4),
    press: rng.below(4),
    chord: rng.below(6),
    slip: rng.below(2),
  }

  PlainMove { steps, buttons: copy [u8(1), 2, 4][..2 + rng.below(2)], priority: 0, timing }
}

// The stick wobbles on each step and slips off it, and still does so between the presses.
fn shaky_attempt(edit rng: Rng, move: PlainMove) -> List<Input> {
  var inputs = List<Input>()
  for step in move.steps {
    for visit in 0..2 + rng.below(3) {
      if rng.below(3) == 0 { inputs.grow_by(1 + rng.below(3), Input { stick: :up }) }
      inputs.grow_by(1 + rng.below(3), Input { stick: step.directions[visit % 2] })
    }
  }

  for index, button in move.buttons {
    before = if index == 0 { 0 } else { rng.below(min(inputs.size, 7)) }
    inputs[inputs.size - 1 - before].buttons |= button
  }

  inputs
}

test "a failed chord has the faults of its closest reading, in the motion's order" (seed: u32) {
  var rng = random.new(seed)
  for _ in 0..5 {
    move = any_chord(edit rng)
    (inputs, reader) = (shaky_attempt(edit rng, move), games.reader_for([move]))
    var state = State<banks>.new()
    for input in inputs { _ = reader.advance(edit state, input) }

    told = reader.near_misses(state, margin).flat_map(miss => miss.faults)
    all = readings(move, inputs)
    least = all.map(reading => reading.sum()).min()
    if told.any(fault => fault.cause is :missed_step(_)) {
      // That counts as one frame past the margin.
      expect told.sum(fault => fault.frames) + margin + 1 < (least else Int.max_value())
      continue
    }

    closest = all.filter(reading => reading.sum() == least).map(reading => {
      List
        .filled_by(reading.size, at => Fault { cause: causes(move)[at], frames: reading[at] })
        .filter(fault => fault.frames > 0)
    })

    expect closest.has(told) or (all.is_empty() and told.is_empty())
  }
}
