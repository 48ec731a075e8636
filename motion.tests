fn steps(motion: Str) -> List<Step> {
  var found = List<Step>()
  parse(motion, edit found)
  found
}

fn set_of(directions: [Direction]) -> Directions {
  Directions(directions.sum(each => 1 << Int(each)))
}

test "each digit is a step, with or without spaces" {
  expect steps(each("236", " 2 3  6 ")).map(step => (step.directions, step.is_tap()))
    == [(set_of([:down]), true), (set_of([:down_forward]), true), (set_of([:forward]), true)]
}

test "a step can offer several directions, and be a charge" {
  expect steps("1/4/7(45) 6") == [
    Step { directions: set_of([:down_back, :back, :up_back]), charge: 45, start: 0, end: 5 },
    Step { directions: set_of([:forward]), start: 10, end: 11 },
  ]
}

test "a label has the directions as they were written" {
  motion = "2 7/1/7(9)6"
  var words = ""
  steps(motion)[1].add_label(motion, edit words)
  expect words == "up-back or down-back or up-back"
}

test "a direction is read from its digit" {
  direction = each(Direction.all)
  expect steps("{Char(direction.digit)}")
    == [Step { directions: set_of([direction]), start: 0, end: 1 }]
}

expect steps("") == []
expect steps("4(2)2(255)").map(step => step.charge) == [2, 255]

test "a mistake in a motion is refused, with its position" {
  expect steps("206") fails Unreadable { at: 1 }
  expect steps("[4]6") fails Unreadable { at: 0 }
  expect steps("2/") fails Unreadable { at: 2 }
  expect steps("4(9)(9)") fails Unreadable { at: 4 }
  expect steps(each("4(45", "4()", "4(1)", "4(256)", "4(-5)", "4(x)")) fails Unreadable { at: 2 }
}
