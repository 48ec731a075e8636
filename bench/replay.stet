// Replays two-player rounds as an online game would. Both states are saved on every frame, about
// one frame in four rolls back, and one round in ten is training, with near misses put into words.
//
// Its argument is the number of rounds. It prints totals that any build has to agree on, and logs
// the times, which leave out making up the inputs.
import gestures { Input, Move, Reader, State }
import random { Rng }
import ./load { banks, round_frames }

const longest_rollback = 8
const history = 16

type Player { moves: List<Move>, reader: Reader<banks>, inputs: List<Input> = [] }
type Totals { frames: Int = 0, moves: Int = 0, near_misses: Int = 0, letters: Int = 0 }

// `rollbacks` has the number of frames to go back by, before each frame.
fn play(one: Player, two: Player, rollbacks: [u8], is_training: Bool, edit totals: Totals) {
  var first = State<banks>.new(), second = State<banks>.new()
  var saved_first = [first; history], saved_second = [second; history]
  for now, back in rollbacks {
    if back > 0 {
      first = saved_first[(now - back) % history]
      second = saved_second[(now - back) % history]
    }

    for frame in now - back..=now {
      saved_first[frame % history] = first
      saved_second[frame % history] = second
      if one.reader.advance(edit first, one.inputs[frame]) is some(move) { totals.moves += move }
      if two.reader.advance(edit second, two.inputs[frame]) is some(move) { totals.moves += move }
      totals.frames += 2
    }

    if is_training {
      coach(one.reader, first, edit totals)
      coach(two.reader, second, edit totals)
    }
  }
}

fn coach(reader: Reader<banks>, state: State<banks>, edit totals: Totals) {
  for miss in reader.near_misses(state) {
    totals.near_misses += 1
    totals.letters += reader.explain(miss).size
  }
}

fn plan_rollbacks(edit rng: Rng, edit rollbacks: [u8]) {
  for frame in 0..rollbacks.size {
    back = rng.below(4 * longest_rollback) + 1
    rollbacks[frame] = if back <= min(frame, longest_rollback) { u8(back) } else { 0 }
  }
}

fn main() {
  rounds = Env.args().first()?.to_int() else 5000
  var one = Player { moves: load.striker(), reader: Reader<banks>.new(load.striker()) }
  var two = Player { moves: load.guard(), reader: Reader<banks>.new(load.guard(), load.extra_time) }
  var rng = random.new(1), rollbacks = List.filled(round_frames, u8(0)), totals = Totals {}
  var playing = 0s, training = 0s
  for round in 0..rounds {
    load.record(edit rng, one.moves, edit one.inputs)
    load.record(edit rng, two.moves, edit two.inputs)
    plan_rollbacks(edit rng, edit rollbacks)

    is_training = round % 10 == 9
    start = Clock.monotonic()
    play(one, two, rollbacks, is_training, edit totals)
    taken = Clock.monotonic() - start
    if is_training { training += taken } else { playing += taken }
  }

  Console.print("{totals.frames} frames read, move numbers adding up to {totals.moves}")
  Console.print("{totals.near_misses} near misses, in {totals.letters} letters")
  Log.line("{(playing + training).ms()} ms: {playing.ms()} playing and {training.ms()} training")
}
