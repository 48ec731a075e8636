fn Trail.hold(edit self, stick: Direction, length: Int, pressed: Buttons = 0) {
  came_from = Direction.all[(Int(stick) + 1) % 9]
  @record(0, Change { came_from, stick, pressed })
  for _ in 1..length { @record(0, Change { came_from: stick, stick, pressed: 0 }) }
}

// Each run that has happened, oldest first, with its first and last frames.
fn Trail.recent_runs(self) -> List<(Direction, Int, Int)> {
  past = @past()
  var found = List<(Direction, Int, Int)>()
  for run, stick in past.sticks {
    if stick == 0 { continue }
    found.push((Direction.all[stick.trailing_zeros()], Int(past.firsts[run]), Int(past.lasts[run])))
  }

  found
}

expect Trail.new().recent_runs() == []

test "a trail recalls where the stick was, and when each button was pressed" {
  var trail = Trail.new()
  trail.hold(:down, 3, pressed: 1)
  trail.hold(:up_forward, 2, pressed: 128)
  expect trail.past().presses == [-4, -255, -255, -255, -255, -255, -255, -1]
  expect trail.recent_runs() == [(:down, -4, -2), (:up_forward, -1, 0)]
}

test "a long wait doesn't make anything look recent" {
  var trail = Trail.new()
  trail.hold(:back, 5000, pressed: 255)
  expect trail.past().presses == [-255; 8]
  expect trail.recent_runs() == [(:back, -510, 0)]
}

test "the oldest runs are forgotten" {
  var trail = Trail.new()
  for count in 0..100 { trail.hold(Direction.all[count % 9], 1) }
  expect trail.recent_runs().map(run => Int(run.0)) == List.filled_by(32, at => (68 + at) % 9)
}
