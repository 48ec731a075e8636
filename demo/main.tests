import system { FakeLog, FakeStdout }

test "extra time turns the mistimed attempts into moves" {
  var stdout = FakeStdout.new()
  code = with Console = edit stdout, Log = FakeLog.new() { main() }
  expect code == 0
  expect stdout.out.utf8_lossy().trim_end() == """
    With the designer's timing
      A crisp fireball
         8  Fireball!
      A slow fireball
        38  Nearly Fireball: step 3 (forward) came 5 frames late, and the press came 3 frames late
        40  Jab!
      A fireball with no diagonal
         5  Nearly Fireball: step 2 (down-forward) was missed
         7  Jab!
      A shaky charge
        49  Nearly Flip Kick: the stick slipped off step 1 (down) for 3 frames too long
        51  Kick!
      A throw with one finger
         2  Jab!
         7  Nearly Throw: the presses were 5 frames too far apart
         9  Kick!
      A super with an empty meter
        14  Nearly Dash: step 2 (neutral) was missed
        16  Fireball!
        16  Nearly Super: it wasn't allowed
      A fireball before the fighter has recovered
         8  Nearly Fireball: it wasn't allowed
         8  Nearly Jab: it wasn't allowed
        12  Nearly Fireball: it was made 4 frames too early
        12  Nearly Jab: it was made 4 frames too early
    With extra time
      A crisp fireball
         8  Fireball!
      A slow fireball
        38  Fireball!
      A fireball with no diagonal
         5  Nearly Fireball: step 2 (down-forward) was missed
        13  Jab!
      A shaky charge
        49  Flip Kick!
      A throw with one finger
         7  Throw!
      A super with an empty meter
        14  Nearly Dash: step 2 (neutral) was missed
        16  Fireball!
        16  Nearly Super: it wasn't allowed
      A fireball before the fighter has recovered
        12  Fireball!
    After undoing 10 guessed frames: Fireball!
    """
}
