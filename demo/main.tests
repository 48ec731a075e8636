import system { FakeLog, FakeStdout }

test "extra time turns the mistimed attempts into moves" {
  var stdout = FakeStdout.new()
  code = with Console = edit stdout, Log = FakeLog.new() { main() }
  expect code == 0
  expect stdout.out.utf8_lossy().trim_end() == """
    With the designer's timing
      A crisp fireball
         8  Fireball!
      A slow fireball
        38  Nearly Fireball: step 3 (forward) came 5 frames late, and the press came 3 frames late
        40  Jab!
      A fireball with no diagonal
         5  Nearly Fireball: step 2 (down-forward) was missed
         7  Jab!
      A shaky charge
        49  Nearly Flip Kick: the stick slipped off step 1 (down) for 3 frames too long
        51  Kick!
      A throw with one finger
         2  Jab!
         7  Nearly Throw: the presses were 5 frames too far apart
         9  Kick!
    With extra time
      A crisp fireball
         8  Fireball!
      A slow fireball
        38  Fireball!
      A fireball with no diagonal
         5  Nearly Fireball: step 2 (down-forward) was missed
        13  Jab!
      A shaky charge
        49  Flip Kick!
      A throw with one finger
         7  Throw!
    After undoing 10 guessed frames: Fireball!
    """
}
