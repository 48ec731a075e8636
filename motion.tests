test "each digit is a step, with or without spaces" {
  expect parse(each("236", " 2 3  6 ")) == [Step([:down]), Step([:down_forward]), Step([:forward])]
}

test "a step can offer several directions, and be a charge" {
  expect parse("1/4/7(45) 6") == [Step([:down_back, :back, :up_back], charge: 45), Step([:forward])]
}

expect parse("") == []
expect parse("4(2)2(255)").filter_map(step => step.charge) == [2, 255]

test "a mistake is refused, with its position" {
  expect parse("206") fails Unreadable { at: 1 }
  expect parse("[4]6") fails Unreadable { at: 0 }
  expect parse("2/") fails Unreadable { at: 2 }
  expect parse("4(9)(9)") fails Unreadable { at: 4 }
  expect parse(each("4(45", "4()", "4(1)", "4(256)", "4(-5)", "4(x)")) fails Unreadable { at: 2 }
}
