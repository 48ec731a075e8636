// Plays scripts of inputs, and has the moves that most tests use.
import gestures { Buttons, Direction, ExtraTime, Input, Move, MoveId, MoveSet, Reader, State }

pub const punch: Buttons = 1
pub const kick: Buttons = 2
pub const heavy: Buttons = 128

pub const jab = Move { name: "jab", buttons: punch }
pub const fireball = Move { name: "fireball", motion: "236", buttons: punch, priority: 2 }
pub const dash = Move { name: "dash", motion: "656" }
pub const boom = Move { name: "boom", motion: "1/4/7(40) 6", buttons: punch, priority: 2 }
pub const throw = Move { name: "throw", buttons: punch | kick, priority: 1 }
pub const plain_kick = Move { name: "kick", buttons: kick }
pub const plain_heavy = Move { name: "heavy", buttons: heavy }

pub const basics: List<Move> = [jab, plain_kick, plain_heavy, throw, Move { ..dash, priority: 1 }]

// Reads frames such as "2*3 3 6P": a keypad digit, the buttons that are down, and a repeat count.
pub fn frames(script: Text) -> List<Input> {
  var inputs = List<Input>()
  for word in script.words() {
    (held, repeat) = word.cut('*')
    var input = Input { stick: Direction.all[held[0] - '1'] }
    if held.has('P') { input.buttons |= punch }
    if held.has('K') { input.buttons |= kick }
    if held.has('H') { input.buttons |= heavy }
    inputs.grow_by((repeat else "1").to_int() else panic("a bad repeat count"), input)
  }

  inputs
}

// A new state, as it is on the script's last frame.
pub fn state_after(reader: Reader<1>, script: Text) -> State<1> {
  var state = State<1>.new()
  for input in frames(script) { _ = reader.advance(edit state, input) }
  state
}

// From the first of these frames to the last, the game allows either just the named moves, or just
// the others. On a frame that's in no spell, it gives no set.
pub type Spell { first: Int, last: Int, names: List<Text>, allows_them: Bool }

pub fn only(take names: List<Text>, first: Int, last: Int) -> Spell {
  Spell { first, last, names, allows_them: true }
}

pub fn nothing(first: Int, last: Int) -> Spell { only([], first, last) }

pub fn without(name: Text, first: Int, last: Int) -> Spell {
  Spell { first, last, names: [name], allows_them: false }
}

fn Spell.set_of<banks>(self, moves: [Move]) -> MoveSet<banks> {
  expect @names.all(name => moves.any(move => move.name == name))
  ids = List.filled_by(moves.size, id => MoveId(id))
  MoveSet<banks>.of(ids.filter(id => @names.has(moves[id].name) == @allows_them))
}

// From this frame on, a reader of these moves takes over the state.
pub data Takeover { frame: Int, moves: List<Move>, extra: ExtraTime = ExtraTime {} }

// The gestures that match and the moves that come out have their frames, as in "jab@0 fireball@9".
// Each near miss follows its frame, as in "9 fireball: the press came 2 frames late".
pub data Outcome { matched: Text = "", chosen: Text = "", misses: List<Text> = [] }

pub fn Outcome.told(self) -> (Text, List<Text>) { (@chosen, @misses) }

// Plays a script, and then rests for longer than any allowance. It uses two banks, and checks that
// one does the same if the moves fit.
pub fn play(
  moves: [Move],
  script: Text,
  extra: ExtraTime = ExtraTime {},
  spells: [Spell] = [],
  takeover: Takeover? = none,
) -> Outcome {
  inputs = frames(script + " 5*300")
  outcome = play_with<2>(moves, inputs, extra, spells, takeover)
  in_one_bank = play_with<1>(moves, inputs, extra, spells, takeover) catch :needs_banks(_) {
    return outcome
  }

  expect in_one_bank == outcome
  outcome
}

fn play_with<banks>(
  first_moves: [Move],
  inputs: [Input],
  extra: ExtraTime,
  spells: [Spell],
  takeover: Takeover?,
) -> Outcome {
  var moves = copy first_moves, reader = Reader<banks>.new(moves, extra), state = State<banks>.new()
  var matched = List<Text>(), chosen = List<Text>(), misses = List<Text>()
  for frame, input in inputs {
    if takeover is some(next) and next.frame == frame {
      (moves, reader) = (copy next.moves, Reader<banks>.new(next.moves, next.extra))
    }

    allowed = spells.first_where(spell => spell.first <= frame <= spell.last)?.set_of<banks>(moves)
    if reader.advance(edit state, input, allowed) is some(id) {
      chosen.push("{moves[id].name}@{frame}")
    }

    for id, move in moves {
      if reader.has_matched(state, id) { matched.push("{move.name}@{frame}") }
    }

    for miss in reader.near_misses(state) { misses.push("{frame} {reader.explain(miss)}") }
  }

  Outcome { matched: matched.join(" "), chosen: chosen.join(" "), misses }
}
