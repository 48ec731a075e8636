// Plays training rounds in which the game gives a set on most frames. Nothing is allowed while the
// fighter recovers from a move, and the best moves need a meter that's full half of the time. Each
// round is played twice, and the second time a special can be finished by letting go.
//
// Its argument is the number of rounds. It prints totals that any build has to agree on.
import gestures { ExtraTime, Input, Move, MoveSet, Reader, State }
import random
import ./load { banks }

const recovery_frames = 20
const meter_frames = 300

fn main() {
  rounds = Env.args().first()?.to_int() else 100
  moves = load.guard()
  eased = moves.map(move => Move {
    ..move,
    on_release: move.priority >= 4 and move.buttons.count_ones() == 1,
  })

  extra = ExtraTime { ..load.extra_time, buffer: 6 }
  readers = [Reader<banks>.new(moves, extra), Reader<banks>.new(eased, extra)]
  var unmetered = MoveSet<banks>.all()
  for id, move in moves {
    if move.priority >= 5 { unmetered.remove(id) }
  }

  var rng = random.new(1), inputs = List<Input>(), total = 0, near_misses = 0, letters = 0
  for replay in 0..2 * rounds {
    if replay % 2 == 0 { load.record(edit rng, moves, edit inputs) }
    reader = readers[replay % 2]
    var state = State<banks>.new(), recovered = 0
    for frame, input in inputs {
      allowed: MoveSet<banks>? = if frame < recovered {
        MoveSet<banks>.empty()
      } else if frame / meter_frames % 2 == 0 {
        unmetered
      } else {
        none
      }

      if reader.advance(edit state, input, allowed) is some(move) {
        total += move * frame
        recovered = frame + recovery_frames
      }

      for miss in reader.near_misses(state) {
        near_misses += 1
        letters += reader.explain(miss).size
      }
    }
  }

  Console.print("Moves times their frames add up to {total}")
  Console.print("{near_misses} near misses, in {letters} letters")
}
