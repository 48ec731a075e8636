// Times the reader on an hour of play at 60 frames a second.
import gestures { Direction, ExtraTime, Input, Move, MoveSet, Reader, State }
import random

const frame_count = 60 * 60 * 60
const rounds = 20

// Thirty moves on three punches and three kicks.
fn fighter() -> List<Move> {
  var moves: List<Move> = [
    Move { name: "dash", motion: "656" },
    Move { name: "back dash", motion: "454" },
    Move { name: "throw", buttons: 1 | 8, priority: 1 },
    Move { name: "parry", buttons: 2 | 16, priority: 1 },
    Move { name: "impact", buttons: 4 | 32, priority: 1 },
    Move { name: "overhead", motion: "6", buttons: 2, priority: 1 },
    Move { name: "super", motion: "236236", buttons: 1 | 2, priority: 9 },
    Move { name: "ultra", motion: "1/4/7(45) 646", buttons: 8 | 16 | 32, priority: 9 },
  ]

  for button in 0..6 {
    moves.push(Move { name: "normal", buttons: u8(1) << button })
  }

  for motion in ["623", "236", "214", "1/4/7(45) 6"] {
    for buttons in [u8(1 | 2), 1, 2, 4] {
      moves.push(Move { name: "special", motion, buttons, priority: 2 })
    }
  }

  moves
}

// The stick and the buttons each change once in `calm` frames, on average.
fn recording(calm: Int) -> List<Input> {
  var rng = random.new(1), input = Input {}
  List.filled_by(frame_count, _ => {
    if rng.below(calm) == 0 { input.stick = Direction.all[rng.below(9)] }
    if rng.below(calm) == 0 {
      input.buttons = if input.buttons == 0 { u8(1) << rng.below(6) } else { 0 }
    }

    input
  })
}

// Prints the best round's time for each frame. So that the compiler can't skip any work, each round
// starts a frame later, and the results are summed.
fn report(title: Str, round_count: Int, inputs: [Input], work: fn([Input]) -> Int) {
  var best = 1h, checksum = 0
  for round in 0..round_count {
    start = Clock.monotonic()
    checksum += work(inputs[round..])
    best = min(best, Clock.monotonic() - start)
  }

  nanoseconds = best.float_seconds() * 1e9 / F64(inputs.size)
  Console.print("  {title.pad_end(36)}{nanoseconds.to_fixed(1).pad_start(12)} ns  ({checksum})")
}

fn replay<banks>(reader: Reader<banks>, edit state: State<banks>, inputs: [Input]) -> Int {
  var count = 0
  for input in inputs { count += Int(reader.advance(edit state, input) is not none) }
  count
}

fn measure<banks>(title: Str, reader: Reader<banks>, hour: [Input]) {
  Console.print(title)
  report("advance", rounds, hour, inputs => {
    var state = State<banks>.new()
    replay(reader, edit state, inputs)
  })

  // The fighter is recovering for a quarter of the time.
  report("advance with a set", rounds, hour, inputs => {
    var state = State<banks>.new(), count = 0
    sets = [MoveSet<banks>.all(), MoveSet<banks>.empty()]
    for frame, input in inputs {
      count += Int(reader.advance(edit state, input, sets[Int(frame % 64 < 16)]) is not none)
    }

    count
  })

  report("restore, then redo and save 8 frames", rounds, hour, inputs => {
    var saved = [State<banks>.new(); 16], count = 0
    for first in 0..inputs.size - 8 {
      var state = saved[first % 16]
      for frame in first..first + 8 {
        count += Int(reader.advance(edit state, inputs[frame]) is not none)
        saved[(frame + 1) % 16] = state
      }
    }

    count
  })

  report("advance and find near misses", 1, hour, inputs => {
    var state = State<banks>.new(), count = 0
    for input in inputs {
      _ = reader.advance(edit state, input)
      count += reader.near_misses(state).size
    }

    count
  })
}

fn measure_compiling(moves: [Move]) {
  count = 2000
  start = Clock.monotonic()
  var total = 0
  for round in 0..count {
    total += Reader<2>.new(moves, ExtraTime { step: round % 8 }).move_count()
  }

  microseconds = (Clock.monotonic() - start).float_seconds() * 1e6 / F64(count)
  Console.print("Compiling 30 moves takes {microseconds.to_fixed(1)} us  ({total})")
}

fn main() {
  moves = fighter()
  extra = ExtraTime { step: 8, press: 8, chord: 6, slip: 4 }
  measure("30 moves, busy play", Reader<2>.new(moves), recording(6))
  measure(
    "30 moves, extra time, a new input on every frame",
    Reader<2>.new(moves, extra),
    recording(1),
  )
  measure("300 moves, busy play", Reader<19>.new(List.filled(10, moves).join([])), recording(6))
  measure("1 move, busy play", Reader<1>.new(moves[..1]), recording(6))

  // The stick can't rest in a charge that's in the middle of a motion, so every frame is read in
  // full.
  winding = Move { name: "winding", motion: "2 1/2/3/4/5/6/7/8/9(20) 6", buttons: 1 }
  measure(
    "31 moves, with a charge in the middle of one",
    Reader<3>.new(moves + [winding]),
    recording(6),
  )
  eased = moves.map(move => Move {
    ..move,
    on_release: move.name == "special" and move.buttons.count_ones() == 1,
  })

  measure("30 moves, whose specials can be let go", Reader<2>.new(eased), recording(6))
  measure_compiling(moves)
}
