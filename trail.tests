fn Trail.hold(edit self, stick: Direction, length: Int, pressed: Buttons = 0) {
  @record(Change { stick, has_moved: true, pressed })
  for _ in 1..length { @record(Change { stick, has_moved: false, pressed: 0 }) }
}

expect Trail.new().recent_runs() == []

test "it recalls where the stick was, and when each button was pressed" {
  var trail = Trail.new()
  trail.hold(:down, 3, pressed: 1)
  trail.hold(:up_forward, 2, pressed: 128)
  expect trail.press_frames(1 | 2 | 128) == [-4, -255, -1]
  expect trail.recent_runs()
    == [Run { stick: :down, first: -4, last: -2 }, Run { stick: :up_forward, first: -1, last: 0 }]
}

test "a long wait doesn't make anything look recent" {
  var trail = Trail.new()
  trail.hold(:back, 5000, pressed: 255)
  expect trail.press_frames(255) == List.filled(8, -255)
  expect trail.recent_runs() == [Run { stick: :back, first: -4094, last: 0 }]
}

test "the oldest runs are forgotten" {
  var trail = Trail.new()
  for count in 0..100 { trail.hold(Direction.all[count % 9], 1) }
  expect trail.recent_runs().map(run => Int(run.stick)) == List.filled_by(32, at => (68 + at) % 9)
}
