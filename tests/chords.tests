import gestures { Move, Timing }
import ./helpers { fireball, heavy, jab, kick, plain_heavy, plain_kick, play, punch, throw }

const big_fireball = Move { ..fireball, name: "big", buttons: punch | heavy, priority: 3 }
const slow_throw = Move { ..throw, timing: Timing { chord: 10 } }

test "a chord's presses can come in any order, and needn't overlap" {
  expect play([jab, plain_kick, throw], "5PK").chosen == "throw@0"
  expect play([jab, plain_kick, throw], each("5P*2 5PK*9", "5K*2 5PK*9", "5P 5 5K*9")).chosen
    == "throw@2"
}

test "a chord that's too slow gives its separate moves" {
  expect play([jab, plain_kick, throw], "5P*3 5PK*9").chosen == "jab@2 kick@5"
}

test "a move only waits for a chord that outranks it and is still possible" {
  expect play([jab, throw], "5P*9").chosen == "jab@2"
  expect play([jab, Move { ..throw, timing: Timing { chord: 0 } }], "5P*9").chosen == "jab@0"
  expect play([plain_heavy, throw], "5H*9").chosen == "heavy@0"
  expect play([fireball, throw], "2 3 6P*9").chosen == "fireball@2"
  expect play([jab, big_fireball], "5P*9").chosen == "jab@0"
  expect play([jab, fireball, big_fireball], "2 3 6P*9").chosen == "fireball@4"
  expect play([jab, fireball, big_fireball], "2 3 6P 6PH*9").chosen == "big@3"
}

test "a press that made one move can't be part of another" {
  expect play([fireball, throw], "2 3 6P 6PK*9").chosen == "fireball@2"
  expect play([slow_throw], "5PK 5P 5PK*20").chosen == "throw@0"
  expect play([plain_kick, slow_throw], "5PK 5P 5PK*20").chosen == "throw@0 kick@12"
}

test "tapping a button faster than the chord allowance loses no taps" {
  expect play([jab, slow_throw], "5P 5 5P 5 5P").chosen == "jab@2 jab@4 jab@14"
}

test "when two moves are due on one frame, the later one follows on the next" {
  expect play([jab, fireball, slow_throw], "2P 3 6P*20").chosen == "jab@2 fireball@3"
}

test "brushing another button doesn't spoil a chord" {
  expect play([jab, plain_heavy, slow_throw], "5P 5PH 5P 5PK*20").chosen == "throw@3 heavy@4"
}

test "an unrelated match during the wait follows the one that's waiting" {
  expect play([jab, plain_heavy, slow_throw], "5P 5PH*20").chosen == "jab@10 heavy@11"
  expect play([plain_heavy, jab, slow_throw], "5P 5PH*20").chosen == "jab@10 heavy@11"
}

test "a chord waits for a larger one" {
  burst = Move { name: "burst", buttons: punch | kick | heavy, priority: 5 }
  expect play([jab, throw, burst], "5P 5PK 5PKH*9").chosen == "burst@2"
  expect play([jab, throw, burst], "5PK*9").chosen == "throw@2"
}

test "every press of a chord has to follow the motion in time" {
  expect play([big_fireball], "2 3 6*7 6P 6PH").chosen == "big@10"
  expect play([big_fireball], each("2 3 6*8 6P 6PH", "2 3P 6PH")).chosen == ""
}
