import gestures { Move, Reader, Timing }
import ./helpers { dash, fireball, jab, kick, play, punch, throw }

test "a motion and a press make a move" {
  expect play([jab, fireball], "2 3 6P").chosen == "fireball@2"
  expect play([jab, fireball], each("3 2 6P", "2 2 6P", "2 3 3P")).chosen == "jab@2"
}

test "allowances are exact to the frame" {
  expect play([fireball], "2 5*7 3*8 6*8 6P").chosen == "fireball@24"
  expect play([fireball], each("2 5*8 3 6P", "2 3*9 6P", "2 3 6*9 6P")).chosen == ""
}

test "the first direction can be held for any time" {
  expect play([fireball], "2*300 3 6P").chosen == "fireball@301"
}

test "stray directions between the steps are forgiven" {
  expect play([fireball], "2 1 2 3 5 9 6 9P").chosen == "fireball@7"
}

test "a button that stays down is one press" {
  expect play([jab], "5P*20 5 5P").chosen == "jab@0 jab@21"
}

test "a second press in time repeats a move, without its motion being made again" {
  expect play([fireball], "2 3 6P 6 6P").told() == ("fireball@2 fireball@4", [])
}

test "a move without buttons comes out once, when the stick arrives" {
  expect play([dash], "6 5 6*20").chosen == "dash@2"
  expect play([Move { name: "jump", motion: "8" }], "5 8*20").chosen == "jump@1"
  expect play([Move { name: "run", motion: "66" }], "6*20").chosen == ""
}

test "the highest priority wins, and then the first in the list" {
  uppercut = Move { name: "uppercut", motion: "623", buttons: punch, priority: 2 }
  expect play([fireball, uppercut], "6 2 3 6P").chosen == "fireball@3"
  expect play([uppercut, fireball], "6 2 3 6P").chosen == "uppercut@3"

  lowest = Move { ..fireball, priority: Int.min_value() }
  highest = Move { ..uppercut, priority: Int.max_value() }
  expect play([lowest, highest], "6 2 3 6P").chosen == "uppercut@3"
}

test "a move can fill a bank, and others go in the next" {
  churn = Move { name: "churn", motion: "214".repeat(21), buttons: kick, priority: 9 }
  expect play([fireball, churn], "2 1 4 ".repeat(21) + "4K 2 3 6P").chosen == "churn@63 fireball@66"
  expect Reader<1>.new([fireball, churn]) fails :needs_banks(2)
  expect Reader<2>.new([Move { ..churn, buttons: punch | kick }]) fails :too_many_steps("churn")
}

test "a bad description is refused by name" {
  expect Reader<1>.new([jab, Move { ..dash, motion: "6x" }]) fails :unreadable_motion("dash", 1)
  expect Reader<1>.new([Move { name: "idle" }]) fails :no_trigger("idle")
}

test "an empty list gives no moves" { expect play([], "2 3 6PK").chosen == "" }

test "a held direction counts beside a chord whose counter is full" {
  slowest = Move { ..throw, timing: Timing { chord: 254 } }
  flick = Move { name: "flick", motion: "23", timing: Timing { step: 1 } }
  expect play([slowest, flick], "2K 2 3").chosen == "flick@2"
}
