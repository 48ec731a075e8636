// The game says which moves are allowed.
import gestures { ExtraTime, Move, MoveId, MoveSet, Reader, State }
import ./helpers { frames, kick, punch, slash }

const moves = [
  Move { name: "Jab", buttons: punch },
  Move { name: "Kick", buttons: kick },
  Move { name: "Heavy", buttons: slash },
  Move { name: "Throw", buttons: punch | kick, priority: 1 },
  Move { name: "Dash", motion: "656", priority: 1 },
  Move { name: "Fireball", motion: "236", buttons: punch, priority: 2 },
  Move { name: "Super", motion: "236236", buttons: punch, priority: 3 },
]

// The set that the game gives on some frames, including the last. On the others it gives none.
type Spell { first: Int, last: Int, allowed: MoveSet<1> }

fn only(names: [Str], first: Int, last: Int) -> Spell {
  ids: List<MoveId> =
    names.map(name => moves.find_where(move => move.name == name) else panic("no such move"))
  Spell { first, last, allowed: MoveSet<1>.of(ids) }
}

fn nothing(first: Int, last: Int) -> Spell { only([], first, last) }

fn without(name: Str, first: Int, last: Int) -> Spell {
  only(moves.map(move => move.name[..]).filter(other => other != name), first, last)
}

// The moves that come out, as in "Jab@0 Fireball@9", and the near misses after their frames.
fn outcome(script: Text, extra: ExtraTime, spells: [Spell]) -> (Text, List<Text>) {
  reader = Reader<1>.new(moves, extra)
  var state = State<1>.new(), chosen = List<Text>(), misses = List<Text>()
  for frame, input in frames(script + " 5*300") {
    allowed = spells.first_where(spell => spell.first <= frame <= spell.last)?.allowed
    if reader.advance(edit state, input, allowed) is some(move) {
      chosen.push("{moves[move].name}@{frame}")
    }

    for miss in reader.near_misses(state) { misses.push("{frame} {reader.explain(miss)}") }
  }

  (chosen.join(" "), misses)
}

const slow = ExtraTime { chord: 8 }

test "a move that isn't allowed leaves its press to a lower one" {
  expect outcome("2 3 6 2 3 6P", ExtraTime {}, []).0 == "Super@5"
  expect outcome("2 3 6 2 3 6P", ExtraTime {}, [without("Super", 0, 6)]).0 == "Fireball@5"
}

test "a move only waits for a chord that's allowed on the current frame" {
  expect outcome("5P", slow, [without("Throw", 0, 999)]) == ("Jab@0", [])
  expect outcome("5P", slow, [without("Throw", 4, 999)]) == ("Jab@4", [])
}

test "the second in line waits again for a chord that's allowed again" {
  expect outcome("5P 5 5P", slow, [without("Throw", 2, 2)]).0 == "Jab@2 Jab@12"
}

test "a move that isn't allowed leaves the line before anything comes out" {
  expect outcome("5P 5*5 5S", slow, [without("Jab", 8, 8)]).0 == "Heavy@8"
  expect outcome("5P 5*5 5S", slow, [without("Heavy", 8, 8)]).0 == "Jab@10"
  expect outcome("5P 5*5 5S", slow, [nothing(10, 10)]).0 == ""
}

test "a set can bar any move of a long list" {
  list = List.filled_by(320, id => Move { name: "", buttons: punch, priority: id })
  reader = Reader<5>.new(list)
  var state = State<5>.new(), allowed = MoveSet<5>.all()
  for best in reverse 0..list.size {
    expect frames("5P 5").map(input => reader.advance(edit state, input, allowed)) == [best, none]
    allowed.remove(best)
  }
}
