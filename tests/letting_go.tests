// Moves that can be finished by letting go of their button.
import gestures { ExtraTime, Move, MoveSet, Reader, State }
import ./helpers { frames, jab, kick, punch, slash, throw }

const moves: List<Move> = [
  Move { name: "Fireball", motion: "236", buttons: punch, priority: 2, on_release: true },
  Move { name: "Boom", motion: "4(45) 6", buttons: slash, priority: 2, on_release: true },
  Move { name: "Hurricane", motion: "214", buttons: kick, priority: 2 },
  Move { name: "Super", motion: "236236", buttons: punch, priority: 3, on_release: true },
]

// Each line begins with its frame, as in "12 Fireball".
type Outcome { matched: List<Text> = [], chosen: List<Text> = [], misses: List<Text> = [] }

// Nothing is allowed on the frames that are `barred`, which include the last.
fn outcome(
  script: Text,
  extra: ExtraTime = ExtraTime {},
  list: [Move] = moves,
  barred: (Int, Int) = (0, -1),
) -> Outcome {
  reader = Reader<1>.new(list, extra)
  var state = State<1>.new(), found = Outcome {}
  for frame, input in frames(script + " 5*300") {
    allowed = if barred.0 <= frame <= barred.1 { some(MoveSet<1>.empty()) } else { none }
    if reader.advance(edit state, input, allowed) is some(id) {
      found.chosen.push("{frame} {list[id].name}")
    }

    for id, move in list {
      if reader.has_matched(state, id) { found.matched.push("{frame} {move.name}") }
    }

    for miss in reader.near_misses(state) { found.misses.push("{frame} {reader.explain(miss)}") }
  }

  found
}

// One gesture matches and comes out at once, and nothing else is said.
fn only(line: Text) -> Outcome { Outcome { matched: [line], chosen: [line] } }

test "letting go matches from the frame of the last step to the end of the allowance" {
  expect outcome("5P*10 2P 3P 6") == only("12 Fireball")
  expect outcome("5P*10 2P 3P 6P 5P*7 5") == only("20 Fireball")
}

test "letting go too early or too late is no match and no near miss" {
  expect outcome("5P*10 2P 3 6") == Outcome {}
  expect outcome("5P*10 2P 3P 6P 5P*8 5") == Outcome {}
}

test "extra press time counts for letting go" {
  expect outcome("5P*10 2P 3P 6P 5P*8 5", ExtraTime { press: 1 }) == only("21 Fireball")
  expect outcome("5P*10 2P 3P 6P*254 6", ExtraTime { press: 246 }) == only("266 Fireball")
  expect outcome("5P*10 2P 3P 6P*255 6", ExtraTime { press: 246 }) == Outcome {}
}

test "the button may have been down for any time" {
  expect outcome("5P*596 2P 3P 6P 5P 5") == only("600 Fireball")
  expect outcome("5P*70000 2P 3P 6P 5P 5") == only("70004 Fireball")
}

test "the better gesture wins the button" {
  expect outcome("5P*10 2P 3P 6P 2P 3P 6P 5") == Outcome {
    matched: ["16 Fireball", "16 Super"],
    chosen: ["16 Super"],
    misses: ["16 Fireball: Super took priority"],
  }
}

test "a charge can be finished by letting go" { expect outcome("4S*45 6S 5S 5") == only("47 Boom") }

test "letting go does nothing for a move without the option" {
  expect outcome("5K*10 2K 1K 4K 5K 5") == Outcome {}

  // That holds when another move on its button has the option.
  on_punch = moves.map(move => Move { ..move, buttons: punch })
  expect outcome("5P*10 2P 1P 4P 5P 5", list: on_punch) == Outcome {}
}

test "a press after the motion works as it does without the option" {
  expect outcome("5*10 2 3 6P 5P*27 5") == only("12 Fireball")
  expect outcome("2 3 6*10 6P 6")
    == Outcome { misses: ["12 Fireball: the press came 2 frames late"] }
}

test "a buffer runs from the frame of letting go" {
  (script, extra) = ("5P*10 2P 3P 6P 5P 5", ExtraTime { buffer: 6 })
  expect outcome(script, extra, barred: (0, 19))
    == Outcome { matched: ["14 Fireball"], chosen: ["20 Fireball"] }
  expect outcome(script, extra, barred: (0, 20)) == Outcome {
    matched: ["14 Fireball"],
    misses: ["20 Fireball: it wasn't allowed", "21 Fireball: it was made 1 frame too early"],
  }
}

test "a press that has made a move gives no other when it's let go" {
  expect outcome("2 3 6P*2 6")
    == Outcome { matched: ["2 Fireball", "4 Fireball"], chosen: ["2 Fireball"] }
  expect outcome("5P*10 2P 3P 6", list: moves + [jab]) == Outcome {
    matched: ["0 jab", "12 Fireball"],
    chosen: ["0 jab"],
    misses: ["12 Fireball: one of its presses had already made a move"],
  }
}

test "a press whose own move wasn't allowed is still there to let go" {
  expect outcome("5P*10 2P 3P 6", list: moves + [jab], barred: (0, 5)).chosen == ["12 Fireball"]
}

test "letting go overtakes a lower move that's in line with the same press" {
  found = outcome("5P 2P 3P 6", ExtraTime { chord: 8 }, moves + [jab, throw])
  expect found.chosen == ["3 Fireball"] and found.misses == ["3 jab: Fireball took priority"]
}

test "it waits for a better chord, counted from the press" {
  list = moves + [Move { ..throw, priority: 9 }]
  expect outcome("5P 2P 3P 6", ExtraTime { chord: 8 }, list).chosen == ["10 Fireball"]
  expect outcome("5P 2P 3P 6 6K", ExtraTime { chord: 8 }, list).chosen == ["4 throw"]
  expect outcome("5P*10 2P 3P 6", ExtraTime { chord: 8 }, list).chosen == ["12 Fireball"]
}

test "letting go makes a kept gesture again, but not one that's in line" {
  (script, extra) = ("2 3 6P*2 6", ExtraTime { chord: 4, buffer: 6 })
  expect outcome(script, extra, barred: (0, 9))
    == Outcome { matched: ["2 Fireball", "4 Fireball"], chosen: ["10 Fireball"] }

  list = moves + [Move { ..throw, priority: 9 }]
  waited = outcome(script, extra, list)
  expect waited.chosen == ["8 Fireball"] and waited.misses == []
  expect outcome(script, extra, list, barred: (3, 3)).chosen == ["8 Fireball"]
  expect outcome(script, extra, list, barred: (5, 5)).chosen == ["8 Fireball"]
}

const fireball = moves[0]
const ex = Move { name: "EX", motion: "236", buttons: punch | kick, priority: 3 }

test "a tap's move can still be kept, if it has to leave the line after letting go" {
  expect outcome("2 3 6P*2 6", ExtraTime { chord: 4, buffer: 10 }, [fireball, ex], barred: (5, 5))
    == Outcome { matched: ["2 Fireball", "4 Fireball"], chosen: ["8 Fireball"] }
}

test "letting go of a press that's in line doesn't compete with another button" {
  list = [fireball, ex, Move { name: "Heavy", buttons: slash }]
  expect outcome("2 3 6P*2 6S", ExtraTime { chord: 4 }, list) == Outcome {
    matched: ["2 Fireball", "4 Fireball", "4 Heavy"],
    chosen: ["8 Fireball", "9 Heavy"],
  }
}

test "a good tap is followed by no complaint" {
  expect outcome("2 3 6P*3 5", list: [fireball], barred: each((0, -1), (3, 10)))
    == Outcome { matched: ["2 Fireball", "5 Fireball"], chosen: ["2 Fireball"] }
  expect outcome("2 3 6PK*3 5", list: [fireball, ex]) == Outcome {
    matched: ["2 Fireball", "2 EX", "5 Fireball"],
    chosen: ["2 EX"],
    misses: ["2 Fireball: EX took priority"],
  }
}

test "a press whose gesture ended without a move has a second chance" {
  expect outcome("2 3 6P*3 5", list: [fireball], barred: (0, 3)) == Outcome {
    matched: ["2 Fireball", "5 Fireball"],
    chosen: ["5 Fireball"],
    misses: ["2 Fireball: it wasn't allowed", "4 Fireball: it was made 2 frames too early"],
  }
}

test "so has one whose move leaves the line as the frame begins" {
  found = outcome("2 3 6P*2 6", ExtraTime { chord: 4, buffer: 6 }, [fireball, ex], barred: (4, 9))
  expect found.chosen == ["10 Fireball"] and found.misses == []
}

test "a button that was down when the state started over finishes nothing" {
  var state = State<1>.new()
  _ = Reader<1>.new(each([jab], copy moves[..1])).advance(edit state, frames("5P")[0])
  reader = Reader<1>.new(moves)
  for input in frames("2P 3P 6P 6 5*9") {
    expect reader.advance(edit state, input) is none and not reader.has_matched(state, 0)
    expect reader.near_misses(state) == []
  }

  expect frames("5P*20 2P 3P 6").filter_map(input => reader.advance(edit state, input)) == [0]
}

test "a setting can change while the button is down" {
  var state = State<1>.new()
  _ = Reader<1>.new(moves).advance(edit state, frames("5P")[0])
  relaxed = Reader<1>.new(moves, ExtraTime { press: 4 })
  expect frames("2P 3P 6P*12 6").filter_map(input => relaxed.advance(edit state, input)) == [0]
}

test "the option needs a motion and exactly one button" {
  unfit = each(
    Move { name: "Jab", buttons: punch },
    Move { name: "Blank", motion: " ", buttons: punch },
    Move { name: "Dash", motion: "656" },
    Move { name: "Big Fireball", motion: "236", buttons: punch | kick },
  )
  expect Reader<1>.new(moves + [unfit]).move_count() == 5
  expect Reader<1>.new(moves + [Move { ..unfit, on_release: true }]) fails :unfit_for_release(name)
    and name == unfit.name
}

test "lists that differ in the option don't continue each other's states" {
  var toggled = copy moves
  id = each(0..4)
  toggled[id].on_release = not moves[id].on_release
  readers = [Reader<1>.new(moves), Reader<1>.new(toggled)]
  first = each(0, 1)
  var state = State<1>.new()
  for input in frames("2 3") { _ = readers[first].advance(edit state, input) }

  expect not readers[1 - first].can_continue(state)
  expect readers[1 - first].advance(edit state, frames("6P")[0]) is none
}

test "the option takes no more room" {
  full = List.filled(16, moves[0])
  expect Reader<1>.new(full).move_count() == 16
  expect Reader<1>.new(full + [moves[0]]) fails :needs_banks(2)
}
