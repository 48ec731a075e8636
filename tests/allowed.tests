// The game says which moves are allowed.
import gestures { ExtraTime, Input, Move, MoveSet, Reader, State, Timing }
import ./helpers { basics, fireball, frames, jab, nothing, only, play, punch, without }

const moves = basics + [fireball, Move { ..fireball, name: "super", motion: "236236", priority: 3 }]

const slow = ExtraTime { chord: 8 }

test "a move that isn't allowed leaves its press to a lower one" {
  expect play(moves, "2 3 6 2 3 6P").chosen == "super@5"
  expect play(moves, "2 3 6 2 3 6P", ExtraTime { buffer: 10 }, [without("super", 0, 6)]).told()
    == (
      "fireball@5",
      [
        "5 super: it wasn't allowed",
        "5 dash: step 2 (neutral) was missed",
        "5 jab: fireball took priority",
      ],
    )
}

test "a gesture matches whether or not its move is allowed" {
  expect play(moves, "2 3 6 2 3 6P", ExtraTime { buffer: 10 }, [without("super", 0, 6)]).matched
    == "jab@5 fireball@5 super@5"
}

test "a move only waits for a chord that's allowed on the current frame" {
  expect play(moves, "5P", slow, [without("throw", 0, 999)]).told() == ("jab@0", [])
  expect play(moves, "5P", slow, [without("throw", 4, 999)]).told() == ("jab@4", [])
}

test "the second in line waits again for a chord that's allowed again" {
  expect play(moves, "5P 5 5P", slow, [without("throw", 2, 2)]).chosen == "jab@2 jab@12"
}

test "a move that isn't allowed leaves the line before anything comes out" {
  expect play(moves, "5P 5*5 5H", slow, [without("jab", 8, 8)]).chosen == "heavy@8"
  expect play(moves, "5P 5*5 5H", slow, [without("heavy", 8, 8)]).chosen == "jab@10"
  expect play(moves, "5P 5*5 5H", slow, [nothing(10, 10)]).chosen == ""
}

test "a set can bar any move of a long list" {
  list = List.filled_by(320, id => Move { name: "", buttons: punch, priority: id })
  reader = Reader<5>.new(list)
  var state = State<5>.new(), allowed = MoveSet<5>.all()
  for best in reverse 0..list.size {
    expect frames("5P 5").map(input => reader.advance(edit state, input, allowed)) == [best, none]
    allowed.remove(best)
  }
}

test "an early gesture comes out when its move is allowed, if that's within its buffer" {
  expect play(moves, "2 3 6P", ExtraTime { buffer: 6 }, [nothing(0, 7)]).told()
    == ("fireball@8", ["8 jab: fireball took priority"])
  expect play(moves, "2 3 6P", ExtraTime { buffer: 6 }, [nothing(0, 10)]).told()
    == (
      "",
      [
        "8 fireball: it wasn't allowed",
        "8 jab: it wasn't allowed",
        "11 fireball: it was made 3 frames too early",
        "11 jab: it was made 3 frames too early",
      ],
    )
}

test "a kept gesture that's allowed still waits for a chord" {
  extra = ExtraTime { chord: 8, buffer: 10 }
  expect play(moves, "5P", extra, [nothing(0, 3)]).chosen == "jab@10"
  expect play(moves, "5P 5*6 5K", extra, [nothing(0, 3)]).chosen == "throw@7"
}

test "a move that leaves the line is kept for what's left of its buffer" {
  extra = ExtraTime { chord: 8, buffer: 12 }
  expect play(moves, "5P 5*5 5H", extra, [nothing(11, 17)]).told() == ("jab@10 heavy@18", [])
  expect play(moves, "5P 5*5 5H", extra, [nothing(11, 18)]).told()
    == ("jab@10", ["18 heavy: it wasn't allowed", "19 heavy: it was made 1 frame too early"])
}

test "a second press ends a kept gesture, or replaces it" {
  expect play(moves, "2 3 6P 5*9 5P", ExtraTime { buffer: 20 }, [nothing(0, 15)]).told()
    == ("jab@16", ["12 fireball: it wasn't allowed", "12 fireball: the press came 2 frames late"])
}

test "each kept gesture has its own turn" {
  spells = [nothing(0, 6), only(["fireball", "super"], 7, 9)]
  expect play(moves, "5H 5*2 2 3 6P", ExtraTime { buffer: 10 }, spells).told()
    == ("fireball@7 heavy@10", ["7 jab: it wasn't allowed"])
}

test "kept gestures that are allowed on the same frame compete" {
  expect play(moves, "5H 6 5 6", ExtraTime { buffer: 10 }, [nothing(0, 5)]).told()
    == ("dash@6", ["6 heavy: dash took priority"])
}

test "a kept gesture takes the place of a lower move that's waiting with its press" {
  extra = ExtraTime { chord: 8, buffer: 10 }
  expect play(moves, "2 3 6P", extra, [without("fireball", 0, 5)]).told()
    == ("fireball@6", ["6 jab: fireball took priority"])
}

test "an ending on the frame that its move is allowed comes before a gesture's turn" {
  extra = ExtraTime { chord: 8, buffer: 20 }
  expect play(moves, "2 3 6P", extra, [without("fireball", 0, 5), without("throw", 6, 6)]).told()
    == ("jab@6", ["6 fireball: it wasn't allowed"])
  expect play(moves, "2 3 6P 5*9 5P", extra, [nothing(0, 11)]).told()
    == ("jab@22", ["12 fireball: it wasn't allowed", "12 fireball: the press came 2 frames late"])
}

test "a move that leaves the line ends at once if it has matched again" {
  extra = ExtraTime { chord: 8, buffer: 20 }
  expect play(moves, "5P 5H 5 5H", extra, [without("heavy", 5, 6)]).told()
    == ("jab@10", ["3 heavy: heavy took priority", "5 heavy: it wasn't allowed"])
  expect play(moves, "5P 6 5 6 5 6", extra, [without("dash", 7, 8)]).told()
    == ("jab@10", ["5 dash: dash took priority", "7 dash: it wasn't allowed"])

  // A match on the same frame finds it kept, and replaces it.
  expect play(moves, "5P 5H 5 5H", extra, [without("heavy", 3, 6)]).told()
    == ("jab@10 heavy@11", [])
}

test "a chord that isn't allowed can't be kept with a spent press" {
  expect play(moves, "5P 5K", ExtraTime { buffer: 10 }, [without("throw", 0, 3)]).told()
    == ("jab@0 kick@1", ["1 throw: it wasn't allowed"])
}

test "a gesture is only called too early within the margin, and if some buffer could save it" {
  expect play(moves, "5H", spells: [nothing(0, 14)]).misses
    == ["0 heavy: it wasn't allowed", "15 heavy: it was made 15 frames too early"]
  expect play(moves, "5H", spells: [nothing(0, each(15, 255, 256))]).misses
    == ["0 heavy: it wasn't allowed"]
  expect play(moves, "5H", ExtraTime { buffer: 253 }, [nothing(0, 253)]).misses
    == ["253 heavy: it wasn't allowed", "254 heavy: it was made 1 frame too early"]
  expect play(moves, "5H", ExtraTime { buffer: 253 }, [nothing(0, 254)]).misses
    == ["253 heavy: it wasn't allowed"]
}

test "a buffer can run out while its move is in line" {
  expect play(moves, "5P", ExtraTime { chord: 8, buffer: 2 }, [without("jab", 5, 6)]).told()
    == ("", ["5 jab: it wasn't allowed", "7 jab: it was made 5 frames too early"])
}

test "the longest buffer is exact, and a longer one is refused" {
  most = ExtraTime { buffer: 254 }
  expect play(moves, "5H", most, [nothing(0, 253)]).chosen == "heavy@254"
  expect play(moves, "5H", most, [nothing(0, 254)]).chosen == ""
  eager = Move { ..jab, timing: Timing { buffer: 1 } }
  expect Reader<1>.new([eager], most) fails :allowance_too_long("jab")
}

test "every move of a full bank can have a gesture kept at once" {
  list = List.filled(64, Move { name: "jump", motion: "8" })
  reader = Reader<1>.new(list, ExtraTime { buffer: 64 })
  var state = State<1>.new(), allowed = MoveSet<1>.empty()
  expect reader.advance(edit state, frames("8")[0], allowed) is none
  for move in reverse 0..list.size {
    allowed.add(move)
    expect reader.advance(edit state, Input {}, allowed) == move
  }
}

// A state whose heavy was made on the latest frame, with a buffer of 5, and wasn't allowed.
fn keeping_heavy() -> State<1> {
  var state = State<1>.new()
  reader = Reader<1>.new(moves, ExtraTime { buffer: 5 })
  _ = reader.advance(edit state, frames("5H")[0], MoveSet<1>.empty())
  state
}

test "a running buffer keeps its length when the setting changes" {
  reader = Reader<1>.new(moves, ExtraTime { buffer: each(0, 20) })
  barred = each(4, 5)
  var state = keeping_heavy()
  for _ in 0..barred { _ = reader.advance(edit state, Input {}, MoveSet<1>.empty()) }
  expect (reader.advance(edit state, Input {}) == 2) == (barred == 4)
}

test "kept gestures go when the state starts over" {
  other = Reader<1>.new(moves + [Move { name: "taunt", buttons: 4, priority: -1 }])
  var state = keeping_heavy()
  expect other.advance(edit state, Input {}, MoveSet<1>.all()) is none
  expect other.near_misses(state) == []
}
