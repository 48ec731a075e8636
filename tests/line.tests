// The line of moves that are waiting to come out.
import gestures { ExtraTime, Move, Reader, State }
import random
import ./helpers {
  basics, dash, fireball, frames, heavy, jab, kick, plain_heavy, plain_kick, play, punch, throw,
}

const slow = ExtraTime { chord: 8 }

test "a move that shares no press follows the one that's waiting, whatever its priority" {
  expect play(basics, "5P 5*5 5H", slow).told() == ("jab@10 heavy@11", [])
  expect play(basics, "5P 6*2 5*2 6", slow).told() == ("jab@10 dash@11", [])
}

test "no chord time costs me either of two unrelated moves, or swaps them" (seed: u32) {
  var rng = random.new(seed)
  var tries: List<(Text, Text)> = [("jab", "5P"), ("heavy", "5H"), ("dash", "6 5 6")]
  rng.shuffle(edit tries)
  extra = ExtraTime { chord: rng.below(each(12, 253)) }
  chosen = play(basics, "{tries[0].1} 5*{rng.below(20)} {tries[1].1}", extra).chosen
  expect chosen.words().map(word => word.cut('@').0).join(" ") == "{tries[0].0} {tries[1].0}"
}

test "a chord takes the place of the move whose press it shares" {
  expect play(basics, "5P 5*2 5H 5*2 5K", slow).told()
    == ("throw@6 heavy@7", ["6 jab: throw took priority", "6 kick: throw took priority"])
}

test "a third move competes for second place" {
  expect play(basics, "5P 6 6H 5*2 6", slow).told()
    == ("jab@10 dash@11", ["5 heavy: dash took priority"])
  expect play(basics, "5P 6 5 6 5 5H", slow).told()
    == ("jab@10 dash@11", ["5 heavy: dash took priority"])
  expect play(basics, "5P 5H 5 5H", slow).told()
    == ("jab@10 heavy@11", ["3 heavy: heavy took priority"])
}

test "a move that's free when the frame begins makes room for that frame's gesture" {
  expect play(basics, "5P 5*2 5H 5 5P", slow).told() == ("jab@5 heavy@6 jab@15", [])
}

test "the second in line still waits out its own chord" {
  parry = Move { name: "parry", buttons: heavy | 4, priority: 1 }
  expect play(basics + [parry], "5P 5*2 5H", slow).told() == ("jab@10 heavy@13", [])
}

test "a chord that shares a press with both has to outrank them both" {
  burst = Move { name: "burst", buttons: punch | kick | heavy, priority: 1 }
  expect play([jab, plain_kick, burst], "5P 5K 5H", slow).told()
    == ("burst@2", ["2 jab: burst took priority", "2 kick: burst took priority"])
  expect play([jab, Move { ..plain_kick, priority: 2 }, burst], "5P 5K 5H", slow).told()
    == ("jab@10 kick@11", ["2 burst: kick took priority"])
}

test "only a frame's best gesture goes on, even if it's then dropped" {
  big = Move { ..fireball, name: "big", buttons: punch | heavy, priority: 3 }
  expect play([plain_kick, throw, fireball, big], "2 3 6P 6K", slow).told()
    == ("fireball@12", ["3 throw: fireball took priority", "3 kick: throw took priority"])
}

test "a match with a spent press is reported, though the same move comes out on that frame" {
  (list, script) = ([jab, throw, Move { ..dash, priority: 1 }], "6P 5 6P 6K 5P")
  expect play(list, script).chosen == "jab@2 dash@3 throw@4 jab@6"
  expect play(list, script).misses
    == ["2 jab: dash took priority", "4 throw: one of its presses had already made a move"]
}

test "a failed attempt is explained, though the same move loses its place on that frame" {
  list = [jab, plain_heavy, throw, Move { ..dash, priority: -1 }]
  (script, extra) = ("5P 6 5 6 5*9 6H", ExtraTime { chord: 12 })
  expect play(list, script, extra).chosen == "jab@14 heavy@15"
  expect play(list, script, extra).misses
    == ["13 dash: heavy took priority", "13 dash: step 3 (forward) came 1 frame late"]
}

test "a move that loses its place and a new match on one frame is told of both" {
  list = [jab, plain_heavy, throw, Move { ..dash, priority: -1 }]
  expect play(list, "5P 6 5 6 5 6H", slow).told()
    == ("jab@10 heavy@11", ["5 dash: heavy took priority", "5 dash: heavy took priority"])
}

test "a state that's saved while two are waiting gives them on the same frames" {
  reader = Reader<1>.new(basics, slow)
  var state = State<1>.new()
  for input in frames("5P 5*5 5H 5") { expect reader.advance(edit state, input) is none }
  saved = state
  for guess in frames(each("5K 5*9", "5P*9", "6 5 6*9")) { _ = reader.advance(edit state, guess) }
  state = copy saved
  expect frames("5*5").map(input => reader.advance(edit state, input)) == [none, none, 0, 2, none]
}
