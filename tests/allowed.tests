// The game says which moves are allowed.
import gestures { ExtraTime, Input, Move, MoveId, MoveSet, Reader, State, Timing }
import ./helpers { frames, kick, punch, slash }

const moves = [
  Move { name: "Jab", buttons: punch },
  Move { name: "Kick", buttons: kick },
  Move { name: "Heavy", buttons: slash },
  Move { name: "Throw", buttons: punch | kick, priority: 1 },
  Move { name: "Dash", motion: "656", priority: 1 },
  Move { name: "Fireball", motion: "236", buttons: punch, priority: 2 },
  Move { name: "Super", motion: "236236", buttons: punch, priority: 3 },
]

// The set that the game gives on some frames, including the last. On the others it gives none.
type Spell { first: Int, last: Int, allowed: MoveSet<1> }

fn only(names: [Str], first: Int, last: Int) -> Spell {
  ids: List<MoveId> =
    names.map(name => moves.find_where(move => move.name == name) else panic("no such move"))
  Spell { first, last, allowed: MoveSet<1>.of(ids) }
}

fn nothing(first: Int, last: Int) -> Spell { only([], first, last) }

fn without(name: Str, first: Int, last: Int) -> Spell {
  only(moves.map(move => move.name[..]).filter(other => other != name), first, last)
}

// The moves that come out, as in "Jab@0 Fireball@9", and the near misses after their frames.
fn outcome(script: Text, extra: ExtraTime, spells: [Spell]) -> (Text, List<Text>) {
  reader = Reader<1>.new(moves, extra)
  var state = State<1>.new(), chosen = List<Text>(), misses = List<Text>()
  for frame, input in frames(script + " 5*300") {
    allowed = spells.first_where(spell => spell.first <= frame <= spell.last)?.allowed
    if reader.advance(edit state, input, allowed) is some(move) {
      chosen.push("{moves[move].name}@{frame}")
    }

    for miss in reader.near_misses(state) { misses.push("{frame} {reader.explain(miss)}") }
  }

  (chosen.join(" "), misses)
}

const slow = ExtraTime { chord: 8 }

test "a move that isn't allowed leaves its press to a lower one" {
  expect outcome("2 3 6 2 3 6P", ExtraTime {}, []).0 == "Super@5"
  expect outcome("2 3 6 2 3 6P", ExtraTime { buffer: 10 }, [without("Super", 0, 6)])
    == (
      "Fireball@5",
      [
        "5 Super: it wasn't allowed",
        "5 Dash: step 2 (neutral) was missed",
        "5 Jab: Fireball took priority",
      ],
    )
}

test "a gesture matches whether or not its move is allowed" {
  reader = Reader<1>.new(moves, ExtraTime { buffer: 10 })
  var state = State<1>.new()
  for input in frames("2 3 6 2 3 6P") {
    _ = reader.advance(edit state, input, without("Super", 0, 6).allowed)
  }

  expect reader.has_matched(state, 6)
}

test "a move only waits for a chord that's allowed on the current frame" {
  expect outcome("5P", slow, [without("Throw", 0, 999)]) == ("Jab@0", [])
  expect outcome("5P", slow, [without("Throw", 4, 999)]) == ("Jab@4", [])
}

test "the second in line waits again for a chord that's allowed again" {
  expect outcome("5P 5 5P", slow, [without("Throw", 2, 2)]).0 == "Jab@2 Jab@12"
}

test "a move that isn't allowed leaves the line before anything comes out" {
  expect outcome("5P 5*5 5S", slow, [without("Jab", 8, 8)]).0 == "Heavy@8"
  expect outcome("5P 5*5 5S", slow, [without("Heavy", 8, 8)]).0 == "Jab@10"
  expect outcome("5P 5*5 5S", slow, [nothing(10, 10)]).0 == ""
}

test "a set can bar any move of a long list" {
  list = List.filled_by(320, id => Move { name: "", buttons: punch, priority: id })
  reader = Reader<5>.new(list)
  var state = State<5>.new(), allowed = MoveSet<5>.all()
  for best in reverse 0..list.size {
    expect frames("5P 5").map(input => reader.advance(edit state, input, allowed)) == [best, none]
    allowed.remove(best)
  }
}

test "an early gesture comes out when its move is allowed, if that's within its buffer" {
  expect outcome("2 3 6P", ExtraTime { buffer: 6 }, [nothing(0, 7)])
    == ("Fireball@8", ["8 Jab: Fireball took priority"])
  expect outcome("2 3 6P", ExtraTime { buffer: 6 }, [nothing(0, 10)])
    == (
      "",
      [
        "8 Fireball: it wasn't allowed",
        "8 Jab: it wasn't allowed",
        "11 Fireball: it was made 3 frames too early",
        "11 Jab: it was made 3 frames too early",
      ],
    )
}

test "a kept gesture that's allowed still waits for a chord" {
  extra = ExtraTime { chord: 8, buffer: 10 }
  expect outcome("5P", extra, [nothing(0, 3)]).0 == "Jab@10"
  expect outcome("5P 5*6 5K", extra, [nothing(0, 3)]).0 == "Throw@7"
}

test "a move that leaves the line is kept for what's left of its buffer" {
  extra = ExtraTime { chord: 8, buffer: 12 }
  expect outcome("5P 5*5 5S", extra, [nothing(11, 17)]) == ("Jab@10 Heavy@18", [])
  expect outcome("5P 5*5 5S", extra, [nothing(11, 18)])
    == ("Jab@10", ["18 Heavy: it wasn't allowed", "19 Heavy: it was made 1 frame too early"])
}

test "a second press ends a kept gesture, or replaces it" {
  expect outcome("2 3 6P 5*9 5P", ExtraTime { buffer: 20 }, [nothing(0, 15)])
    == ("Jab@16", ["12 Fireball: it wasn't allowed", "12 Fireball: the press came 2 frames late"])
}

test "each kept gesture has its own turn" {
  spells = [nothing(0, 6), only(["Fireball", "Super"], 7, 9)]
  expect outcome("5S 5*2 2 3 6P", ExtraTime { buffer: 10 }, spells)
    == ("Fireball@7 Heavy@10", ["7 Jab: it wasn't allowed"])
}

test "kept gestures that are allowed on the same frame compete" {
  expect outcome("5S 6 5 6", ExtraTime { buffer: 10 }, [nothing(0, 5)])
    == ("Dash@6", ["6 Heavy: Dash took priority"])
}

test "a kept gesture takes the place of a lower move that's waiting with its press" {
  expect outcome("2 3 6P", ExtraTime { chord: 8, buffer: 10 }, [without("Fireball", 0, 5)])
    == ("Fireball@6", ["6 Jab: Fireball took priority"])
}

test "an ending on the frame that its move is allowed comes before a gesture's turn" {
  extra = ExtraTime { chord: 8, buffer: 20 }
  expect outcome("2 3 6P", extra, [without("Fireball", 0, 5), without("Throw", 6, 6)])
    == ("Jab@6", ["6 Fireball: it wasn't allowed"])
  expect outcome("2 3 6P 5*9 5P", extra, [nothing(0, 11)])
    == ("Jab@22", ["12 Fireball: it wasn't allowed", "12 Fireball: the press came 2 frames late"])
}

test "a move that leaves the line ends at once if it has matched again" {
  extra = ExtraTime { chord: 8, buffer: 20 }
  expect outcome("5P 5S 5 5S", extra, [without("Heavy", 5, 6)])
    == ("Jab@10", ["3 Heavy: Heavy took priority", "5 Heavy: it wasn't allowed"])
  expect outcome("5P 6 5 6 5 6", extra, [without("Dash", 7, 8)])
    == ("Jab@10", ["5 Dash: Dash took priority", "7 Dash: it wasn't allowed"])

  // A match on the same frame finds it kept, and replaces it.
  expect outcome("5P 5S 5 5S", extra, [without("Heavy", 3, 6)]) == ("Jab@10 Heavy@11", [])
}

test "a chord that isn't allowed can't be kept with a spent press" {
  expect outcome("5P 5K", ExtraTime { buffer: 10 }, [without("Throw", 0, 3)])
    == ("Jab@0 Kick@1", ["1 Throw: it wasn't allowed"])
}

test "a gesture is only called too early within the margin, and if some buffer could save it" {
  expect outcome("5S", ExtraTime {}, [nothing(0, 14)]).1
    == ["0 Heavy: it wasn't allowed", "15 Heavy: it was made 15 frames too early"]
  expect outcome("5S", ExtraTime {}, [nothing(0, each(15, 255, 256))]).1
    == ["0 Heavy: it wasn't allowed"]
  expect outcome("5S", ExtraTime { buffer: 253 }, [nothing(0, 253)]).1
    == ["253 Heavy: it wasn't allowed", "254 Heavy: it was made 1 frame too early"]
  expect outcome("5S", ExtraTime { buffer: 253 }, [nothing(0, 254)]).1
    == ["253 Heavy: it wasn't allowed"]
}

test "a buffer can run out while its move is in line" {
  expect outcome("5P", ExtraTime { chord: 8, buffer: 2 }, [without("Jab", 5, 6)])
    == ("", ["5 Jab: it wasn't allowed", "7 Jab: it was made 5 frames too early"])
}

test "the longest buffer is exact, and a longer one is refused" {
  most = ExtraTime { buffer: 254 }
  expect outcome("5S", most, [nothing(0, 253)]).0 == "Heavy@254"
  expect outcome("5S", most, [nothing(0, 254)]).0 == ""
  eager = Move { ..moves[0], timing: Timing { buffer: 1 } }
  expect Reader<1>.new([eager], most) fails :allowance_too_long("Jab")
}

test "every move of a full bank can have a gesture kept at once" {
  list = List.filled(64, Move { name: "jump", motion: "8" })
  reader = Reader<1>.new(list, ExtraTime { buffer: 64 })
  var state = State<1>.new(), allowed = MoveSet<1>.empty()
  expect reader.advance(edit state, frames("8")[0], allowed) is none
  for move in reverse 0..list.size {
    allowed.add(move)
    expect reader.advance(edit state, Input {}, allowed) == move
  }
}

// A state whose heavy was made on the latest frame, with a buffer of 5, and wasn't allowed.
fn keeping_heavy() -> State<1> {
  var state = State<1>.new()
  reader = Reader<1>.new(moves, ExtraTime { buffer: 5 })
  _ = reader.advance(edit state, frames("5S")[0], MoveSet<1>.empty())
  state
}

test "a running buffer keeps its length when the setting changes" {
  reader = Reader<1>.new(moves, ExtraTime { buffer: each(0, 20) })
  barred = each(4, 5)
  var state = keeping_heavy()
  for _ in 0..barred { _ = reader.advance(edit state, Input {}, MoveSet<1>.empty()) }
  expect (reader.advance(edit state, Input {}) == 2) == (barred == 4)
}

test "kept gestures go when the state starts over" {
  other = Reader<1>.new(moves[..] + [Move { name: "Taunt", buttons: 4, priority: -1 }])
  var state = keeping_heavy()
  expect other.advance(edit state, Input {}, MoveSet<1>.all()) is none
  expect other.near_misses(state) == []
}
