// Moves that can be finished by letting go of their button.
import gestures { ExtraTime, Move, Reader, State }
import ./helpers {
  Outcome, Spell, frames, heavy, jab, kick, nothing, plain_heavy, play, punch, throw,
}

const moves: List<Move> = [
  Move { name: "fireball", motion: "236", buttons: punch, priority: 2, on_release: true },
  Move { name: "boom", motion: "4(45) 6", buttons: heavy, priority: 2, on_release: true },
  Move { name: "hurricane", motion: "214", buttons: kick, priority: 2 },
  Move { name: "super", motion: "236236", buttons: punch, priority: 3, on_release: true },
]

// One gesture matches and comes out at once, and nothing else is said.
fn just(move: Text) -> Outcome { Outcome { matched: move, chosen: move } }

test "letting go matches from the frame of the last step to the end of the allowance" {
  expect play(moves, "5P*10 2P 3P 6") == just("fireball@12")
  expect play(moves, "5P*10 2P 3P 6P 5P*7 5") == just("fireball@20")
}

test "letting go too early or too late is no match and no near miss" {
  expect play(moves, "5P*10 2P 3 6") == Outcome {}
  expect play(moves, "5P*10 2P 3P 6P 5P*8 5") == Outcome {}
}

test "extra press time counts for letting go" {
  expect play(moves, "5P*10 2P 3P 6P 5P*8 5", ExtraTime { press: 1 }) == just("fireball@21")
  expect play(moves, "5P*10 2P 3P 6P*254 6", ExtraTime { press: 246 }) == just("fireball@266")
  expect play(moves, "5P*10 2P 3P 6P*255 6", ExtraTime { press: 246 }) == Outcome {}
}

test "a button that's let go may have been down for any time" {
  expect play(moves, "5P*596 2P 3P 6P 5P 5") == just("fireball@600")
  expect play(moves, "5P*70000 2P 3P 6P 5P 5") == just("fireball@70004")
}

test "the better gesture wins a button that's let go" {
  expect play(moves, "5P*10 2P 3P 6P 2P 3P 6P 5") == Outcome {
    matched: "fireball@16 super@16",
    chosen: "super@16",
    misses: ["16 fireball: super took priority"],
  }
}

test "of two equal moves whose buttons are let go together, the first in the list wins" {
  flame = Move { ..fireball, name: "flame", buttons: kick }
  expect play([fireball, flame], "5PK*10 2PK 3PK 6").told()
    == ("fireball@12", ["12 flame: fireball took priority"])
}

test "a charge can be finished by letting go" {
  expect play(moves, "4H*45 6H 5H 5") == just("boom@47")
}

test "letting go does nothing for a move without on_release" {
  expect play(moves, "5K*10 2K 1K 4K 5K 5") == Outcome {}

  // That holds when another move on its button has the option.
  on_punch = moves.map(move => Move { ..move, buttons: punch })
  expect play(on_punch, "5P*10 2P 1P 4P 5P 5") == Outcome {}
}

test "a press after the motion works as it does without on_release" {
  expect play(moves, "5*10 2 3 6P 5P*27 5") == just("fireball@12")
  expect play(moves, "2 3 6*10 6P 6")
    == Outcome { misses: ["12 fireball: the press came 2 frames late"] }
}

test "a buffer runs from the frame of letting go" {
  (script, extra) = ("5P*10 2P 3P 6P 5P 5", ExtraTime { buffer: 6 })
  expect play(moves, script, extra, [nothing(0, 19)])
    == Outcome { matched: "fireball@14", chosen: "fireball@20" }
  expect play(moves, script, extra, [nothing(0, 20)]) == Outcome {
    matched: "fireball@14",
    misses: ["20 fireball: it wasn't allowed", "21 fireball: it was made 1 frame too early"],
  }
}

test "a press that has made a move gives no other when it's let go" {
  expect play(moves, "2 3 6P*2 6")
    == Outcome { matched: "fireball@2 fireball@4", chosen: "fireball@2" }
  expect play(moves + [jab], "5P*10 2P 3P 6") == Outcome {
    matched: "jab@0 fireball@12",
    chosen: "jab@0",
    misses: ["12 fireball: one of its presses had already made a move"],
  }
}

test "a press whose own move wasn't allowed is still there to let go" {
  expect play(moves + [jab], "5P*10 2P 3P 6", spells: [nothing(0, 5)]).chosen == "fireball@12"
}

test "letting go overtakes a lower move that's in line with the same press" {
  found = play(moves + [jab, throw], "5P 2P 3P 6", ExtraTime { chord: 8 })
  expect found.chosen == "fireball@3" and found.misses == ["3 jab: fireball took priority"]
}

test "a gesture that's finished by letting go waits for a better chord, counted from its press" {
  list = moves + [Move { ..throw, priority: 9 }]
  expect play(list, "5P 2P 3P 6", ExtraTime { chord: 8 }).chosen == "fireball@10"
  expect play(list, "5P 2P 3P 6 6K", ExtraTime { chord: 8 }).chosen == "throw@4"
  expect play(list, "5P*10 2P 3P 6", ExtraTime { chord: 8 }).chosen == "fireball@12"
}

test "letting go makes a kept gesture again, but not one that's in line" {
  (script, extra) = ("2 3 6P*2 6", ExtraTime { chord: 4, buffer: 6 })
  expect play(moves, script, extra, [nothing(0, 9)])
    == Outcome { matched: "fireball@2 fireball@4", chosen: "fireball@10" }

  list = moves + [Move { ..throw, priority: 9 }]
  waited = play(list, script, extra)
  expect waited.chosen == "fireball@8" and waited.misses == []
  expect play(list, script, extra, [nothing(3, 3)]).chosen == "fireball@8"
  expect play(list, script, extra, [nothing(5, 5)]).chosen == "fireball@8"
}

const fireball = moves[0]
const ex = Move { name: "ex", motion: "236", buttons: punch | kick, priority: 3 }

test "a tap's move can still be kept, if it has to leave the line after letting go" {
  expect play([fireball, ex], "2 3 6P*2 6", ExtraTime { chord: 4, buffer: 10 }, [nothing(5, 5)])
    == Outcome { matched: "fireball@2 fireball@4", chosen: "fireball@8" }
}

test "letting go of a press that's in line doesn't compete with another button" {
  list = [fireball, ex, plain_heavy]
  expect play(list, "2 3 6P*2 6H", ExtraTime { chord: 4 })
    == Outcome { matched: "fireball@2 fireball@4 heavy@4", chosen: "fireball@8 heavy@9" }
}

test "letting go after a good tap gives no near miss" {
  expect play([fireball], "2 3 6P*3 5", spells: each(List<Spell>(), [nothing(3, 10)]))
    == Outcome { matched: "fireball@2 fireball@5", chosen: "fireball@2" }
  expect play([fireball, ex], "2 3 6PK*3 5") == Outcome {
    matched: "fireball@2 ex@2 fireball@5",
    chosen: "ex@2",
    misses: ["2 fireball: ex took priority"],
  }
}

test "letting go gives a second chance to a press whose gesture ended without a move" {
  expect play([fireball], "2 3 6P*3 5", spells: [nothing(0, 3)]) == Outcome {
    matched: "fireball@2 fireball@5",
    chosen: "fireball@5",
    misses: ["2 fireball: it wasn't allowed", "4 fireball: it was made 2 frames too early"],
  }
}

test "letting go gives a second chance to a press whose move leaves the line on that frame" {
  found = play([fireball, ex], "2 3 6P*2 6", ExtraTime { chord: 4, buffer: 6 }, [nothing(4, 9)])
  expect found.chosen == "fireball@10" and found.misses == []
}

test "a button that was down when the state started over finishes nothing" {
  var state = State<1>.new()
  _ = Reader<1>.new(each([jab], copy moves[..1])).advance(edit state, frames("5P")[0])
  reader = Reader<1>.new(moves)
  for input in frames("2P 3P 6P 6 5*9") {
    expect reader.advance(edit state, input) is none and not reader.has_matched(state, 0)
    expect reader.near_misses(state) == []
  }

  expect frames("5P*20 2P 3P 6").filter_map(input => reader.advance(edit state, input)) == [0]
}

test "a setting can change while the button is down" {
  var state = State<1>.new()
  _ = Reader<1>.new(moves).advance(edit state, frames("5P")[0])
  relaxed = Reader<1>.new(moves, ExtraTime { press: 4 })
  expect frames("2P 3P 6P*12 6").filter_map(input => relaxed.advance(edit state, input)) == [0]
}

test "on_release needs a motion and exactly one button" {
  unfit = each(
    Move { name: "jab", buttons: punch },
    Move { name: "blank", motion: " ", buttons: punch },
    Move { name: "dash", motion: "656" },
    Move { name: "big fireball", motion: "236", buttons: punch | kick },
  )
  expect Reader<1>.new(moves + [unfit]).move_count() == 5
  expect Reader<1>.new(moves + [Move { ..unfit, on_release: true }]) fails :unfit_for_release(name)
    and name == unfit.name
}

test "lists that differ in on_release don't continue each other's states" {
  var toggled = copy moves
  id = each(0..4)
  toggled[id].on_release = not moves[id].on_release
  readers = [Reader<1>.new(moves), Reader<1>.new(toggled)]
  first = each(0, 1)
  var state = State<1>.new()
  for input in frames("2 3") { _ = readers[first].advance(edit state, input) }

  expect not readers[1 - first].can_continue(state)
  expect readers[1 - first].advance(edit state, frames("6P")[0]) is none
}

test "on_release takes no more room" {
  full = List.filled(16, moves[0])
  expect Reader<1>.new(full).move_count() == 16
  expect Reader<1>.new(full + [moves[0]]) fails :needs_banks(2)
}
