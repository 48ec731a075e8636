// Works out why a gesture didn't match. Of all the ways to read the player's recent inputs as that
// gesture, it finds the one that's off by the fewest frames.
//
// Most moves weren't attempted at all. So a search first sees where each step could have ended
// (attempt.stet). Only if every step has a place does it count frames (readings.stet).
import masks
import ./attempt { Attempt, Places, are_later_steps }
import ./counters { lane_count }
import ./faults { Cause, Fault, near_limit }
import ./motion { Step }
import ./moves { CheckedMove, Frames }
import ./readings { Goal, Reading }
import ./terms { Terms }
import ./trail { Past, Press, Runs, newest_run }

// The inputs to explain, and room to work in. That's only here so that each move needn't make its
// own, and nothing in it is carried from one to the next.
pub type Search {
  past: Past,
  margin: Frames,
  places: Places = [0; lane_count],
  readings: List<Reading> = [],
}

pub inline fn Search.new(past: Past, margin: Frames) -> Search { Search { past, margin } }

// The move's trigger has to have come on the latest frame. Returns no faults unless that ended an
// attempt whose faults are all within the margin.
pub simd fn Search.diagnose(edit self, checked: CheckedMove, steps: [Step]) -> List<Fault> {
  require steps.size <= lane_count
  claim never panics

  (buttons, timing) = (checked.buttons, checked.timing)
  first_press = @past.first_press(buttons)
  spread = -first_press
  if spread > near_limit(timing.chord, @margin) { return [] }

  var found = List<Fault>()
  if not steps.is_empty() {
    var attempt = Attempt { past: @past, margin: @margin, steps, buttons, timing, first_press }
    if is_one_tap(attempt) { return faults_of_one_tap(attempt) }
    found = faults_of_motion(edit attempt, edit @places, edit @readings) else return []
  }

  slow_by = spread - timing.chord
  if slow_by > 0 {
    found.insert(0, Fault { cause: :slow_chord, frames: slow_by })
  }

  found
}

// A press with a direction is the commonest move. It needs no search, since only the latest visit
// to that direction matters.
inline fn is_one_tap(attempt: Attempt) -> Bool {
  attempt.first_press == 0 and attempt.steps is [step] and step.is_tap()
}

inline fn faults_of_one_tap(attempt: Attempt) -> List<Fault> {
  (past, allowance) = (attempt.past, attempt.timing.press)
  visits = past.visits(attempt.steps[0].directions) & past.lasting_to(-attempt.limit(allowance))
  if visits == 0 or attempt.buttons == 0 { return [] }
  late = -Int(past.lasts[newest_run(visits)]) - allowance
  if late > 0 { [Fault { cause: :late_press, frames: late }] } else { [] }
}

// The faults of the closest reading, whether that has the whole motion or skips a step. A tie goes
// to the whole motion, and then to the earlier step.
inline fn faults_of_motion(
  edit attempt: Attempt,
  edit places: Places,
  edit readings: List<Reading>,
) -> List<Fault>? {
  var best: List<Fault>? = none
  var least = i128(Int.max_value())
  var skippable = attempt.skippable_steps()
  if attempt.find_places(attempt.first_press, edit places) is some(placeless) {
    // Skipping a step doesn't make room for those that come after it.
    skippable &= ~u64(0) <<% placeless
  } else if take closest_faults(attempt, places, edit readings) is some(found) {
    (least, best) = (total_frames(found), found)
  }

  // A missed step counts as worse than any one mistimed input.
  skip_cost = attempt.margin + 1
  while skippable != 0 and least > skip_cost {
    // Only the motion's own steps are skipped.
    invariant are_later_steps(skippable, attempt.steps.size)

    attempt.skipped = masks.first_set_bit(skippable)
    skippable = masks.clear_first_set_bit(skippable)
    if attempt.find_places(attempt.first_press, edit places) is not none { continue }
    found = closest_faults(attempt, places, edit readings) else continue
    if attempt.may_be_cut_off() { break }
    cost = total_frames(found) + skip_cost
    if cost < least { (least, best) = (cost, found) }
  }

  best
}

inline fn total_frames(found: [Fault]) -> i128 { found.sum(fault => i128(fault.frames)) }

// The ways to share faults can grow exponentially with a chord's steps, and a game can't wait for
// that. After this many passes, the search settles for the closest reading that it has found.
const most_passes = 64

// The faults of the closest reading in which each press follows the motion, given the places for
// the first press. One pass is enough unless the presses disagree.
simd fn closest_faults(
  attempt: Attempt,
  first_places: Places,
  edit readings: List<Reading>,
) -> List<Fault>? {
  starts = attempt.starts()
  var best: List<Fault>? = none, least = i128(Int.max_value())
  var terms = Terms.new(), untried = List<Terms>()
  for _ in 0..most_passes {
    if take read_presses(attempt, terms, starts, first_places, edit readings) is some(pass) {
      cost = total_frames(pass.faults)
      if pass.floor < min(cost, least) { untried.append(terms.split(pass.faults)) }
      if cost < least {
        least = cost
        best = if pass.is_doubtful { none } else { take pass.faults }
      }
    }

    terms = untried.pop() else break
  }

  best
}

// The faults of each press's closest reading, and whether any of them blames what's forgotten.
// Nothing within the same terms, and with all that they grant, is off by less than `floor`.
type Pass { faults: List<Fault> = [], is_doubtful: Bool = false, floor: i128 = 0 }

inline fn read_presses(
  attempt: Attempt,
  terms: Terms,
  starts: Runs,
  first_places: Places,
  edit readings: List<Reading>,
) -> Pass? {
  var pass = Pass {}, press: Press = attempt.first_press, places = first_places
  loop {
    goal = Goal { attempt, terms, starts, press }
    last_step = try goal.read_steps(places, edit readings)
    path = try goal.closest_path(readings, from: last_step)
    path.add_faults(attempt, edit pass.faults)
    pass.floor = max(pass.floor, i128(terms.granted()) + path.cost)
    if path.blames_what_is_forgotten(attempt) { pass.is_doubtful = true }
    if press == 0 { break }

    // A later press may follow later arrivals, and be too late for the earlier ones.
    press = attempt.past.press_after(attempt.buttons, press)
    if attempt.find_places(press, edit places) is not none { return none }
  }

  if attempt.first_press < 0 { pass.faults.sort_by(fault => position(fault.cause)) }
  pass
}

// Faults are told in the order of the motion.
fn position(cause: Cause) -> Int {
  match cause {
    :late_step(index) | :missed_step(index) => 3 * index
    :long_slip(index) => 3 * index + 1
    :short_charge(index) => 3 * index + 2
    else => 3 * lane_count
  }
}
