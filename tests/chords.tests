import gestures { Move, Timing }
import ./helpers { fireball, jab, kick, play, punch, slash, throw }

const poke = Move { name: "poke", buttons: kick }
const cut = Move { name: "cut", buttons: slash }
const big_fireball = Move { ..fireball, name: "big", buttons: punch | slash, priority: 3 }
const slow_throw = Move { ..throw, timing: Timing { chord: 10 } }

test "a chord's presses can come in any order, and needn't overlap" {
  expect play([jab, poke, throw], "5PK") == "throw@0"
  expect play([jab, poke, throw], each("5P*2 5PK*9", "5K*2 5PK*9", "5P 5 5K*9")) == "throw@2"
}

test "a chord that's too slow gives its separate moves" {
  expect play([jab, poke, throw], "5P*3 5PK*9") == "jab@2 poke@5"
}

test "a move only waits for a chord that outranks it and is still possible" {
  expect play([jab, throw], "5P*9") == "jab@2"
  expect play([jab, Move { ..throw, timing: Timing { chord: 0 } }], "5P*9") == "jab@0"
  expect play([cut, throw], "5S*9") == "cut@0"
  expect play([fireball, throw], "2 3 6P*9") == "fireball@2"
  expect play([jab, big_fireball], "5P*9") == "jab@0"
  expect play([jab, fireball, big_fireball], "2 3 6P*9") == "fireball@4"
  expect play([jab, fireball, big_fireball], "2 3 6P 6PS*9") == "big@3"
}

test "a press that made one move can't be part of another" {
  expect play([fireball, throw], "2 3 6P 6PK*9") == "fireball@2"
  expect play([slow_throw], "5PK 5P 5PK*20") == "throw@0"
  expect play([poke, slow_throw], "5PK 5P 5PK*20") == "throw@0 poke@12"
}

test "tapping a button faster than the chord allowance loses no taps" {
  expect play([jab, slow_throw], "5P 5 5P 5 5P 5*20") == "jab@2 jab@4 jab@14"
}

test "when two moves are due on one frame, the later one follows on the next" {
  expect play([jab, fireball, slow_throw], "2P 3 6P*20") == "jab@2 fireball@3"
}

test "brushing another button doesn't spoil a chord" {
  expect play([jab, cut, slow_throw], "5P 5PS 5P 5PK*20") == "throw@3 cut@4"
}

test "an unrelated match during the wait follows the one that's waiting" {
  expect play([jab, cut, slow_throw], "5P 5PS*20") == "jab@10 cut@11"
  expect play([cut, jab, slow_throw], "5P 5PS*20") == "jab@10 cut@11"
}

test "a chord waits for a larger one" {
  burst = Move { name: "burst", buttons: punch | kick | slash, priority: 5 }
  expect play([jab, throw, burst], "5P 5PK 5PKS*9") == "burst@2"
  expect play([jab, throw, burst], "5PK*9") == "throw@2"
}

test "every press of a chord has to follow the motion in time" {
  expect play([big_fireball], "2 3 6*7 6P 6PS") == "big@10"
  expect play([big_fireball], each("2 3 6*8 6P 6PS", "2 3P 6PS")) == ""
}
