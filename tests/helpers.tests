import gestures { Buttons, Direction, ExtraTime, Input, Move, Reader, State }

pub const punch: Buttons = 1
pub const kick: Buttons = 2
pub const slash: Buttons = 128

// Reads frames such as "2*3 3 6P": a keypad digit, the buttons that are down, and a repeat count.
pub fn frames(script: Text) -> List<Input> {
  var inputs = List<Input>()
  for word in script.words() {
    (held, repeat) = word.cut('*')
    var input = Input { stick: Direction.all[held[0] - '1'] }
    if held.has('P') { input.buttons |= punch }
    if held.has('K') { input.buttons |= kick }
    if held.has('S') { input.buttons |= slash }
    inputs.grow_by((repeat else "1").to_int() else panic("a bad repeat count"), input)
  }

  inputs
}

// Lists the moves that come out and their frames, as in "jab@0 fireball@9".
pub fn play(moves: [Move], script: Text, extra: ExtraTime = ExtraTime {}) -> Text {
  reader = Reader<2>.new(moves, extra)
  var state = State<2>.new(), chosen = List<Text>()
  for frame, input in frames(script) {
    if reader.advance(edit state, input) is some(move) { chosen.push("{moves[move].name}@{frame}") }
  }

  chosen.join(" ")
}

// Lists the near misses after their frames, as in "9 fireball: the press came 2 frames late".
pub fn explained(moves: [Move], script: Text, extra: ExtraTime = ExtraTime {}) -> List<Text> {
  reader = Reader<2>.new(moves, extra)
  var state = State<2>.new(), lines = List<Text>()
  for frame, input in frames(script) {
    _ = reader.advance(edit state, input)
    for miss in reader.near_misses(state) { lines.push("{frame} {reader.explain(miss)}") }
  }

  lines
}

pub const jab = Move { name: "jab", buttons: punch }
pub const fireball = Move { name: "fireball", motion: "236", buttons: punch, priority: 2 }
pub const dash = Move { name: "dash", motion: "656" }
pub const boom = Move { name: "boom", motion: "1/4/7(40) 6", buttons: punch, priority: 2 }
pub const throw = Move { name: "throw", buttons: punch | kick, priority: 1 }
