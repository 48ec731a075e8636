// A training mode. The same unsteady attempts are read with the designer's timing and then with
// extra time. Two of them meet an empty meter or a recovery, and at the end one is rolled back.
import gestures { Buttons, Direction, ExtraTime, Input, Move, MoveId, MoveSet, Reader, State }

const punch: Buttons = 1
const kick: Buttons = 2

const moves = [
  Move { name: "Jab", buttons: punch },
  Move { name: "Kick", buttons: kick },
  Move { name: "Dash", motion: "656" },
  Move { name: "Throw", buttons: punch | kick, priority: 1 },
  Move { name: "Fireball", motion: "236", buttons: punch, priority: 2 },
  Move { name: "Flip Kick", motion: "2(40) 7/8/9", buttons: kick, priority: 2 },
  Move { name: "Super", motion: "236236", buttons: punch, priority: 3 },
]

const super_move: MoveId = 6

// The fighter can do nothing for the first `recovery` frames.
type Attempt { title: Text, inputs: List<Input>, has_meter: Bool = true, recovery: Int = 0 }

fn Attempt.allowed_on(self, frame: Int) -> MoveSet<1> {
  if frame < @recovery { return MoveSet<1>.empty() }
  var allowed = MoveSet<1>.all()
  if not @has_meter { allowed.remove(super_move) }
  allowed
}

fn hold(stick: Direction, frames: Size, buttons: Buttons = 0) -> List<Input> {
  List.filled(frames, Input { stick, buttons })
}

const quarter_circle = hold(:down, 3) + hold(:down_forward, 3) + hold(:forward, 2)

const attempts = [
  Attempt { title: "A crisp fireball", inputs: quarter_circle + hold(:forward, 3, punch) },
  Attempt {
    title: "A slow fireball",
    inputs: hold(:down, 14)
      + hold(:down_forward, 13)
      + hold(:forward, 11)
      + hold(:forward, 6, punch),
  },
  Attempt {
    title: "A fireball with no diagonal",
    inputs: hold(:down, 5) + hold(:forward, 4, punch),
  },
  Attempt {
    title: "A shaky charge",
    inputs: hold(:down, 22) + hold(:neutral, 3) + hold(:down, 24) + hold(:up, 4, kick),
  },
  Attempt {
    title: "A throw with one finger",
    inputs: hold(:neutral, 4, punch) + hold(:neutral, 3) + hold(:neutral, 4, kick),
  },
  Attempt {
    title: "A super with an empty meter",
    inputs: quarter_circle + quarter_circle + hold(:forward, 3, punch),
    has_meter: false,
  },
  Attempt {
    title: "A fireball before the fighter has recovered",
    inputs: quarter_circle + hold(:forward, 3, punch),
    recovery: 12,
  },
]

fn practice(reader: Reader<1>) {
  for attempt in attempts {
    Console.print("  {attempt.title}")
    var state = State<1>.new()
    for frame, input in attempt.inputs + hold(:neutral, 20) {
      stamp = "{frame}".pad_start(6)
      if reader.advance(edit state, input, attempt.allowed_on(frame)) is some(move) {
        Console.print("{stamp}  {moves[move].name}!")
      }

      // A player who gets a fireball doesn't need to hear that it wasn't a jab.
      for miss in reader.near_misses(state) {
        if miss.faults[0].cause is :outranked_by(_) { continue }
        Console.print("{stamp}  Nearly {reader.explain(miss)}")
      }
    }
  }
}

// Online, a game guesses the other player's input, and rolls back when the real one arrives.
fn roll_back(reader: Reader<1>) {
  var state = State<1>.new()
  for input in quarter_circle { _ = reader.advance(edit state, input) }

  saved = state
  for guess in hold(:forward, 10) { _ = reader.advance(edit state, guess) }

  state = copy saved
  if reader.advance(edit state, Input { stick: :forward, buttons: punch }) is some(move) {
    Console.print("After undoing 10 guessed frames: {moves[move].name}!")
  }
}

fn main() {
  standard = Reader<1>.new(moves)
  Console.print("With the designer's timing")
  practice(standard)

  Console.print("With extra time")
  practice(Reader<1>.new(moves, ExtraTime { step: 8, press: 8, chord: 6, slip: 4, buffer: 6 }))

  roll_back(standard)
}
