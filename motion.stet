// Reads a motion in keypad notation, such as "236" or "1/4/7(45) 6".
import ./input { Direction }

// A charge is longer than a tap, and has to fit in a counter.
pub type ChargeFrames = Int where 2 <= it <= 255

// The stick has to reach one of the directions, and for a charge, stay among them.
// `set` has a bit for each of the directions.
pub data Step { directions: List<Direction>, set: u16, charge: ChargeFrames? = none }

pub fn Step.new(take directions: List<Direction>, charge: ChargeFrames? = none) -> Step {
  var set: u16 = 0
  for direction in directions { set |= u16(1) << Int(direction) }
  Step { directions, set, charge }
}

// Where a motion stops making sense, in bytes from its start.
pub data Unreadable { at: Int }

pub fn parse(motion: [u8]) -> List<Step> fails Unreadable {
  var steps = List<Step>(), at: Size = 0
  while at < motion.size {
    if motion[at] == ' ' { at += 1 } else { steps.push(read_step(motion, edit at)) }
  }

  steps
}

fn read_step(motion: [u8], edit at: Size) -> Step {
  var directions: List<Direction> = [read_direction(motion, edit at)]
  while motion.get(at) == '/' {
    at += 1
    directions.push(read_direction(motion, edit at))
  }

  if motion.get(at) != '(' { return Step(directions) }
  at += 1
  Step(directions, read_charge(motion, edit at))
}

fn read_direction(motion: [u8], edit at: Size) -> Direction {
  digit = motion.get(at) else fail Unreadable { at }
  direction = Direction.all.first_where(each => each.digit == digit) else fail Unreadable { at }
  at += 1
  direction
}

// Reads the frames and the closing parenthesis.
fn read_charge(motion: [u8], edit at: Size) -> ChargeFrames {
  length = motion[at..].find(')') else fail Unreadable { at }
  number = motion[at..at + length].to_int() else fail Unreadable { at }
  frames = ChargeFrames.of(number) else fail Unreadable { at }
  at += length + 1
  frames
}
