// The stick goes between two directions of a move's last step.
import gestures { Move }
import ./helpers { play, punch }

fn jump(motion: Text) -> Move { Move { name: "jump", motion } }

test "a wobble is neither a match nor a near miss" {
  expect play([jump("7/8/9")], "8 9 8 5 8").told() == ("jump@0 jump@4", [])
  expect play([jump("2 7/8/9")], each("2 8 9", "2 8*12 9")).told() == ("jump@1", [])
}

test "a wobble counts if the direction that's left also belongs to the step before" {
  expect play([jump("9 7/8/9")], "9 8 7").told() == ("jump@1", [])
  expect play([jump("1/4/7(3) 7/8/9")], "7*3 8 9").told() == ("jump@3", [])
  expect play([jump("7(3) 7/8/9")], "7*2 8 9").told()
    == ("", ["2 jump: step 1 (up-back) needed holding for 1 frame more"])
}

test "earlier steps and moves with buttons still count a wobble" {
  expect play([jump("2 7/8/9 6")], "2 8*7 9*8 6").told() == ("jump@16", [])
  expect play([Move { name: "flip", motion: "2 7/8/9", buttons: punch }], "2 8*7 9*8 9P").chosen
    == "flip@16"
}
