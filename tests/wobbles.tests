// The stick goes between two directions of a move's last step.
import gestures { Move }
import ./helpers { explained, play, punch }

fn jumps(motion: Text, script: Text) -> (Text, List<Text>) {
  moves = [Move { name: "jump", motion }]
  (play(moves, script), explained(moves, script))
}

test "a wobble is neither a match nor a near miss" {
  expect jumps("7/8/9", "8 9 8 5 8") == ("jump@0 jump@4", [])
  expect jumps("2 7/8/9", each("2 8 9", "2 8*12 9")) == ("jump@1", [])
}

test "it counts if the direction that's left also belongs to the step before" {
  expect jumps("9 7/8/9", "9 8 7") == ("jump@1", [])
  expect jumps("1/4/7(3) 7/8/9", "7*3 8 9") == ("jump@3", [])
  expect jumps("7(3) 7/8/9", "7*2 8 9")
    == ("", ["2 jump: step 1 (up-back) needed holding for 1 frame more"])
}

test "earlier steps and moves with buttons still count a wobble" {
  expect jumps("2 7/8/9 6", "2 8*7 9*8 6") == ("jump@16", [])
  expect play([Move { name: "flip", motion: "2 7/8/9", buttons: punch }], "2 8*7 9*8 9P")
    == "flip@16"
}
