import gestures { ExtraTime, Move, Reader, Timing }
import ./helpers { boom, play }

test "a charge needs all of its frames" {
  length = each(2, 40, 255)
  move = Move { ..boom, motion: "4({length}) 6" }
  expect play([move], "4*{length} 6P").chosen == "boom@{length}"
  expect play([move], "4*{length - 1} 6P").chosen == ""
}

test "a charge can be held for any time, and wander among its directions" {
  expect play([boom], "4*1000 6P").chosen == "boom@1000"
  expect play([boom], "4*10 1*20 7*10 6P").chosen == "boom@40"
}

test "the step after a charge is timed from leaving it" {
  expect play([boom], "4*60 5*7 6P").chosen == "boom@67"
  expect play([boom], "4*60 5*8 6P").chosen == ""
}

test "a slip within the allowance pauses the charge, and a longer one loses it" {
  steadied = Move { ..boom, timing: Timing { slip: 3 } }
  expect play([steadied], "4*20 5*3 4*10 2*3 4*10 6P").chosen == "boom@46"
  expect play([steadied], "4*20 5*3 4*19 6P").chosen == ""
  expect play([steadied], "4*20 5*4 4*39 6P").chosen == ""
  expect play([boom], "4*39 5 4*39 6P").chosen == ""
}

test "a charge survives its own move, if the stick returns within the slip allowance" {
  (moves, script) = ([Move { ..boom, motion: "4(45) 6" }], "4*45 6P 4*10 6P")
  expect play(moves, script, ExtraTime { slip: 1 }).told() == ("boom@45 boom@56", [])
  expect play(moves, script).told()
    == ("boom@45", ["56 boom: the stick slipped off step 1 (back) for 1 frame too long"])
}

test "a charge in the middle of a motion has to begin in time" {
  feint = Move { ..boom, motion: "2 4(30) 6" }
  expect play([feint], "2 5*7 4*30 6P").chosen == "boom@38"
  expect play([feint], each("2 5*8 4*30 6P", "4*30 6P")).chosen == ""
}

test "a move can't end with a bare charge, which would match on every frame" {
  expect Reader<1>.new([Move { name: "crouch", motion: "2(30)" }]) fails :no_trigger("crouch")
}
