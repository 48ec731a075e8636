// Reads a motion in keypad notation, such as "236" or "1/4/7(45) 6".
import ./input { Direction, Directions }

// A charge is longer than a tap, and has to fit in a counter.
pub type ChargeFrames = Int where 2 <= it <= 255

// The stick has to reach one of the directions, and for a charge, stay among them.
pub data Step {
  directions: Directions,
  // The frames of a charge, or 0 for a tap.
  charge: u8 = 0,
  // Where its directions are written in its motion, in bytes.
  start: Size,
  end: Size,
} where start <= end and charge != 1

pub inline fn Step.is_tap(self) -> Bool { @charge == 0 }

// Where a motion stops making sense, in bytes from its start.
pub data Unreadable { at: Int }

// Adds the motion's steps to the end of `steps`.
pub fn parse(motion: [u8], edit steps: List<Step>) fails Unreadable {
  claim steps.size >= old steps.size
  claim (old steps).is_prefix_of(steps)
  claim every index in old steps.size..steps.size { steps[index].end <= motion.size }

  var at: Size = 0
  while at < motion.size {
    if motion[at] == ' ' { at += 1 } else { steps.push(read_step(motion, edit at)) }
  }
}

// Adds a step's directions in the order that they were written, as in "back or up-back".
pub fn Step.add_label(self, motion: [u8], edit words: Text) {
  require @end <= motion.size

  for byte in motion[@start..@end] {
    words.add(if byte is '1'..='9' { Direction.all[byte - '1'].label } else { " or " })
  }
}

fn read_step(motion: [u8], edit at: Size) -> Step {
  claim if succeeds { old at < at and result.end <= motion.size }

  start = at
  var directions: Directions = 0
  loop {
    directions |= Directions(1) << Int(read_direction(motion, edit at))
    if motion.get(at) != '/' { break }
    at += 1
  }

  step = Step { directions, start, end: at }
  if motion.get(at) != '(' { return step }
  at += 1
  Step { ..step, charge: u8(read_charge(motion, edit at)) }
}

inline fn read_direction(motion: [u8], edit at: Size) -> Direction {
  digit = motion.get(at) else fail Unreadable { at }
  if digit is not '1'..='9' { fail Unreadable { at } }
  at += 1
  Direction.all[digit - '1']
}

// Reads the frames and the closing parenthesis.
inline fn read_charge(motion: [u8], edit at: Size) -> ChargeFrames {
  require at <= motion.size

  length = motion[at..].find(')') else fail Unreadable { at }
  number = motion[at..at + length].to_int() else fail Unreadable { at }
  frames = ChargeFrames.of(number) else fail Unreadable { at }
  at += length + 1
  frames
}
