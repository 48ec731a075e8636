// What a motion in keypad notation means. This is only for proofs, and says nothing useful about a
// motion that the parser refuses.

// The stick has to be on one of the digits. A tap has a charge of 0.
pub spec data WrittenStep { digits: [u8], charge: Int }

pub spec fn steps_of(motion: [u8]) -> [WrittenStep] {
  opaque
  steps_from(motion, 0)
}

pub spec fn steps_from(motion: [u8], at: Int) -> [WrittenStep] {
  decreases max(motion.size - at, 0)

  if not 0 <= at < motion.size { return [] }
  if motion[at] == ' ' { return steps_from(motion, at + 1) }
  end = min(digits_end(motion, at), motion.size)
  tap = WrittenStep { digits: motion[at..end], charge: 0 }
  if motion.get(end) != '(' { return [tap] + steps_from(motion, end) }

  length = motion[end + 1..].find(')') else return []
  charge = parsed_int(motion[end + 1..end + 1 + length]) else return []
  [WrittenStep { ..tap, charge }] + steps_from(motion, end + length + 2)
}

// Where digits such as "1/4/7" end.
pub spec fn digits_end(motion: [u8], at: Int) -> Int {
  decreases max(motion.size - at, 0)
  claim result > at

  if motion.get(at + 1) == '/' { digits_end(motion, at + 2) } else { at + 1 }
}
