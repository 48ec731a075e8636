// The line of moves that are waiting to come out.
import gestures { ExtraTime, Move, Reader, State }
import random
import ./helpers { dash, explained, fireball, frames, jab, kick, play, punch, slash, throw }

const moves = [
  jab,
  Move { name: "kick", buttons: kick },
  Move { name: "heavy", buttons: slash },
  throw,
  Move { ..dash, priority: 1 },
]

const slow = ExtraTime { chord: 8 }

// The moves that come out, and all the near misses on the way.
fn outcome(script: Text, list: [Move] = moves) -> (Text, List<Text>) {
  (play(list, script + " 5*30", slow), explained(list, script + " 5*30", slow))
}

test "a move that shares no press follows the one that's waiting, whatever its priority" {
  expect outcome("5P 5*5 5S") == ("jab@10 heavy@11", [])
  expect outcome("5P 6*2 5*2 6") == ("jab@10 dash@11", [])
}

test "no chord time costs me either of two unrelated moves, or swaps them" (seed: u32) {
  var rng = random.new(seed)
  var tries: List<(Text, Text)> = [("jab", "5P"), ("heavy", "5S"), ("dash", "6 5 6")]
  rng.shuffle(edit tries)
  extra = ExtraTime { chord: rng.below(each(12, 253)) }
  chosen = play(moves, "{tries[0].1} 5*{rng.below(20)} {tries[1].1} 5*260", extra)
  expect chosen.words().map(word => word.cut('@').0).join(" ") == "{tries[0].0} {tries[1].0}"
}

test "a chord takes the place of the move whose press it shares" {
  expect outcome("5P 5*2 5S 5*2 5K")
    == ("throw@6 heavy@7", ["6 jab: throw took priority", "6 kick: throw took priority"])
}

test "a third move competes for second place" {
  expect outcome("5P 6 6S 5*2 6") == ("jab@10 dash@11", ["5 heavy: dash took priority"])
  expect outcome("5P 6 5 6 5 5S") == ("jab@10 dash@11", ["5 heavy: dash took priority"])
  expect outcome("5P 5S 5 5S") == ("jab@10 heavy@11", ["3 heavy: heavy took priority"])
}

test "a move that's free when the frame begins makes room for that frame's gesture" {
  expect outcome("5P 5*2 5S 5 5P") == ("jab@5 heavy@6 jab@15", [])
}

test "the second in line still waits out its own chord" {
  parry = Move { name: "parry", buttons: slash | 4, priority: 1 }
  expect outcome("5P 5*2 5S", moves[..] + [parry]) == ("jab@10 heavy@13", [])
}

test "a chord that shares a press with both has to outrank them both" {
  burst = Move { name: "burst", buttons: punch | kick | slash, priority: 1 }
  expect outcome("5P 5K 5S", [jab, moves[1], burst])
    == ("burst@2", ["2 jab: burst took priority", "2 kick: burst took priority"])
  expect outcome("5P 5K 5S", [jab, Move { ..moves[1], priority: 2 }, burst])
    == ("jab@10 kick@11", ["2 burst: kick took priority"])
}

test "only a frame's best gesture goes on, even if it's then dropped" {
  big = Move { ..fireball, name: "big", buttons: punch | slash, priority: 3 }
  expect outcome("2 3 6P 6K", [moves[1], throw, fireball, big])
    == ("fireball@12", ["3 throw: fireball took priority", "3 kick: throw took priority"])
}

test "a match with a spent press is reported, though the same move comes out on that frame" {
  (list, script) = ([jab, throw, moves[4]], "6P 5 6P 6K 5P 5*30")
  expect play(list, script) == "jab@2 dash@3 throw@4 jab@6"
  expect explained(list, script)
    == ["2 jab: dash took priority", "4 throw: one of its presses had already made a move"]
}

test "a failed attempt is explained, though the same move loses its place on that frame" {
  list = [jab, moves[2], throw, Move { ..dash, priority: -1 }]
  (script, extra) = ("5P 6 5 6 5*9 6S 5*30", ExtraTime { chord: 12 })
  expect play(list, script, extra) == "jab@14 heavy@15"
  expect explained(list, script, extra)
    == ["13 dash: heavy took priority", "13 dash: step 3 (forward) came 1 frame late"]
}

test "a move that loses its place and a new match on one frame is told of both" {
  expect outcome("5P 6 5 6 5 6S", [jab, moves[2], throw, Move { ..dash, priority: -1 }])
    == ("jab@10 heavy@11", ["5 dash: heavy took priority", "5 dash: heavy took priority"])
}

test "a state that's saved while two are waiting gives them on the same frames" {
  reader = Reader<1>.new(moves, slow)
  var state = State<1>.new()
  for input in frames("5P 5*5 5S 5") { expect reader.advance(edit state, input) is none }
  saved = state
  for guess in frames(each("5K 5*9", "5P*9", "6 5 6*9")) { _ = reader.advance(edit state, guess) }
  state = copy saved
  expect frames("5*5").map(input => reader.advance(edit state, input)) == [none, none, 0, 2, none]
}
