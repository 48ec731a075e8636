// Reads a motion in keypad notation, such as "236" or "1/4/7(45) 6".
import ./input { Direction, Directions, direction_count }
import ./notation { WrittenStep, digits_end, steps_from, steps_of }

// A charge is longer than a tap, and has to fit in a counter.
pub type ChargeFrames = Int where 2 <= it <= 255

// The stick has to reach one of the directions, and for a charge, stay among them.
pub data Step {
  directions: Directions,
  // The frames of a charge, or 0 for a tap.
  charge: u8 = 0,
  // Where its directions are written in its motion, in bytes.
  start: Size,
  end: Size,
} where start <= end and charge != 1

pub inline fn Step.is_tap(self) -> Bool { @charge == 0 }

// Where a motion stops making sense, in bytes from its start.
pub data Unreadable { at: Int }

// Adds the motion's steps to the end of `steps`.
pub fn parse(motion: [u8], edit steps: List<Step>) fails Unreadable {
  claim steps.size >= old steps.size
  claim (old steps).is_prefix_of(steps)
  claim every index in old steps.size..steps.size { steps[index].end <= motion.size }
  claim if succeeds { are_as_written(steps[old steps.size..], steps_of(motion)) }

  var at: Size = 0
  spec var done = steps_of(motion)[..0]
  while at < motion.size {
    // The earlier steps are left alone.
    invariant (old steps).is_prefix_of(steps)

    // What's been read and what's left make up the motion.
    invariant done + steps_from(motion, at) == steps_of(motion)

    // What's been read has been added.
    invariant are_as_written(steps[old steps.size..], done)

    if motion[at] == ' ' {
      at += 1
      continue
    }

    spec rest = steps_from(motion, at)
    steps.push(read_step(motion, edit at))
    spec done += [rest[0]]
  }
}

// Adds a step's directions in the order that they were written, as in "back or up-back".
pub fn Step.add_label(self, motion: [u8], edit words: Text) {
  require @end <= motion.size

  for byte in motion[@start..@end] {
    words.add(if byte is '1'..='9' { Direction.all[byte - '1'].label } else { " or " })
  }
}

fn read_step(motion: [u8], edit at: Size) -> Step {
  require at < motion.size and motion[at] != ' '
  claim if succeeds { old at < at and result.end <= motion.size }
  claim if succeeds {
    written = steps_from(motion, old at)
    written.size > 0 and result.is_as_written(written[0]) and written[1..] == steps_from(motion, at)
  }

  start = at
  var directions: Directions = 0
  loop {
    invariant start <= at <= motion.size and digits_end(motion, at) == digits_end(motion, start)
    invariant is_set_of(directions, motion[start..at])

    directions |= Directions(1) << Int(read_direction(motion, edit at))
    if motion.get(at) != '/' { break }
    at += 1
  }

  step = Step { directions, start, end: at }
  if motion.get(at) != '(' { return step }
  at += 1
  Step { ..step, charge: u8(read_charge(motion, edit at)) }
}

inline fn read_direction(motion: [u8], edit at: Size) -> Direction {
  digit = motion.get(at) else fail Unreadable { at }
  if digit is not '1'..='9' { fail Unreadable { at } }
  at += 1
  Direction.all[digit - '1']
}

// Reads the frames and the closing parenthesis.
inline fn read_charge(motion: [u8], edit at: Size) -> ChargeFrames {
  require at <= motion.size

  length = motion[at..].find(')') else fail Unreadable { at }
  number = motion[at..at + length].to_int() else fail Unreadable { at }
  frames = ChargeFrames.of(number) else fail Unreadable { at }
  at += length + 1
  frames
}

pub spec fn is_set_of(directions: Directions, digits: [u8]) -> Bool {
  every index in 0..direction_count { has_bit(directions, index) == digits.has(u8('1' + index)) }
}

spec fn Step.is_as_written(self, written: WrittenStep) -> Bool {
  is_set_of(@directions, written.digits) and @charge == written.charge
}

pub spec fn are_as_written(steps: [Step], written: [WrittenStep]) -> Bool {
  steps.size == written.size and every index, step in steps { step.is_as_written(written[index]) }
}
