// The player's recent inputs, taken as an attempt at one move's motion, and what can be told about
// it by going back from a press with a bit for each run. None of this counts faults.
import ./counters { lane_count }
import ./faults { near_limit }
import ./input { Buttons }
import ./motion { Step }
import ./moves { Allowances, Frames }
import ./trail { Frame, Past, Press, Run, Runs, newest_run, oldest_run }

// A step's position in its motion. Each step has a lane, and a move has to fit in a bank.
pub type StepIndex = Int where 0 <= it < lane_count

// The runs that each step could end in.
pub type Places = [Runs; lane_count]

pub data Attempt {
  past: read Past,
  margin: Frames,
  steps: [Step],
  buttons: Buttons,
  timing: Allowances,
  // The earliest of the buttons' latest presses. With no buttons, it's the latest frame.
  first_press: Press,
  // The step that the player is supposed to have left out, which is never the first.
  skipped: StepIndex? = none,
} where 0 < steps.size <= lane_count and skipped != 0

pub inline fn Attempt.limit(self, allowance: u8) -> Frames { near_limit(allowance, @margin) }

// The earliest frame on which the motion could have ended, for a press on this one.
inline fn Attempt.horizon(self, press: Press) -> Int {
  if @buttons == 0 { press } else { press - @limit(@timing.press) }
}

// What's left has to look like an attempt, or every crouching jab would be a missed fireball.
pub inline fn Attempt.skippable_steps(self) -> u64 {
  claim are_later_steps(result, @steps.size)

  if @steps.size <= 2 and @steps[0].is_tap() { return 0 }
  var skippable: u64 = 0
  for index in 1..@steps.size - Int(@buttons == 0) {
    skippable |= u64(Int(@steps[index].is_tap())) << index
  }

  skippable
}

// Whether a set only has steps of a motion that's this long, and not its first.
pub spec fn are_later_steps(set: u64, count: Int) -> Bool {
  not has_bit(set, 0) and every index in count..lane_count { not has_bit(set, index) }
}

// Fills in `places` for a press on this frame, or else returns the last step that has none. It may
// keep a place that turns out to be of no use, but never drops one that is.
pub inline fn Attempt.find_places(self, press: Press, edit places: Places) -> StepIndex? {
  step_limit = @limit(@timing.step)
  var open = @past.begun_by(press), horizon = @horizon(press)
  for index in reverse 1..@steps.size {
    if @skipped == index { continue }
    step = @steps[index]
    visits = @past.visits(step.directions) & open
    is_tap = step.is_tap()
    runs = visits & if is_tap { ~@past.begun_by(horizon - 1) } else { @past.lasting_to(horizon) }
    if runs == 0 { return index }
    places[index] = runs
    open = (u32(1) << newest_run(runs)) - 1
    horizon = Int(@past.firsts[oldest_run(if is_tap { runs } else { visits })]) - step_limit
  }

  places[0] = @past.visits(@steps[0].directions) & open & @past.lasting_to(horizon)
  if places[0] == 0 { 0 } else { none }
}

// Whether it may have begun in the forgotten inputs. Going back from the first press, each step is
// put as early as its allowance and the margin let it be.
pub inline fn Attempt.may_be_cut_off(self) -> Bool {
  if not @past.has_forgotten { return false }
  var horizon = @horizon(@first_press)
  for index, step in reverse @steps {
    if horizon < @past.firsts[0] { return true }
    is_held = index == 0 or not step.is_tap()
    in_time = if is_held { @past.lasting_to(horizon) } else { ~@past.begun_by(horizon - 1) }
    runs = @past.visits(step.directions) & in_time
    if runs == 0 { continue }

    first = @past.firsts[oldest_run(runs)]
    slip = if index == 0 { @timing.slip } else { u8(@limit(@timing.slip)) }
    began = if is_held { @past.held_since(step.directions, first, slip) } else { Int(first) }
    if is_held and began - slip <= @past.firsts[0] { return true }
    horizon = min(horizon, began - @limit(@timing.step))
  }

  false
}

// The runs in which the first step could begin. A step can only be skipped in a try that hadn't
// made them all by the first press.
pub inline fn Attempt.starts(self) -> Runs {
  ~if @skipped is none { Runs(0) } else { @whole_tries() }
}

// The runs in which a try could begin, and go on to make every step by the first press, however
// slowly.
inline fn Attempt.whole_tries(self) -> Runs {
  var open = @past.begun_by(@first_press)
  for index, step in reverse @steps {
    run = @latest_beginning(step, open) else return 0
    open = (u32(1) << run) - 1
    if index == 0 { open |= u32(1) << run }
  }

  open
}

// The latest run in which a step could begin, and be made within these runs. A charge counts as
// made if its faults are within the margin.
inline fn Attempt.latest_beginning(self, step: Step, open: Runs) -> Run? {
  var left = @past.visits(step.directions) & open, held = 0, since: Frame = 1
  while left != 0 {
    decreases left

    run = newest_run(left)
    if Int(since) - @past.lasts[run] - 1 > @limit(@timing.slip) { held = 0 }
    held += min(Int(@past.lasts[run]), @first_press) - @past.firsts[run] + 1
    if step.charge - held <= @margin { return run }
    since = @past.firsts[run]
    left -= u32(1) << run
  }

  none
}
