// Works out why a gesture didn't match. Of all the ways to read the player's recent inputs as that
// gesture, it finds the one that's off by the fewest frames.
//
// Most gestures weren't attempted at all. So a search first goes back from the press with a bit for
// each run, to see where each step could have ended. Only if every step has a place does it go
// forward through those places, and count frames.
import masks
import ./counters { lane_count }
import ./faults { Cause, Fault }
import ./motion { Step }
import ./moves { CheckedMove, Frames, max_allowance }
import ./terms { Terms }
import ./trail { Frame, Past, Press, Run, Runs, run_count }

// A step's position in its motion. Each step has a lane, and a move has to fit in a bank.
type StepIndex = Int where 0 <= it < lane_count

// A step can be late, slip and be short.
const worst_step = 3 * 255
type Cost = i32 where 0 <= it <= lane_count * worst_step

// The first step is never skipped, so it stands for no skip.
const no_skip: StepIndex = 0

// One way to read the inputs as a motion's first few steps. It holds the faults of the last of
// those in frames, and `previous` is the position of the reading of the ones before. Its cost is
// that of all their faults, under the search's terms.
type Reading {
  cost: Cost = 0,
  began: Frame,
  ended: Frame,
  previous: u16 = 0,
  late: u8 = 0,
  slip: u8 = 0,
  short: u8 = 0,
}

// The inputs to explain, and scratch space that's shared by all the gestures.
pub type Search {
  past: Past,
  margin: Frames,
  terms: Terms = Terms.new(),
  // The runs that the first step could begin in, and those that each step could end in.
  starts: Runs = 0,
  places: [Runs; lane_count] = [0; lane_count],
  // The closest reading that ends in each place, step by step and oldest first.
  readings: List<Reading> = [],
  // Each step's reading, on the way to the closest of all.
  path: [u16; lane_count] = [0; lane_count],
}

pub inline fn Search.new(past: Past, margin: Frames) -> Search { Search { past, margin } }

// The gesture's trigger has to have come on the latest frame. Returns no faults unless that ended
// an attempt whose faults are all within the margin.
pub simd fn Search.diagnose(edit self, checked: CheckedMove, steps: [Step]) -> List<Fault> {
  require steps.size <= lane_count
  claim never panics

  spread = -@past.earliest_press(checked.buttons)
  if spread > @limit(checked.timing.chord) { return [] }

  slow_chord = max(spread - checked.timing.chord, 0)
  if steps.is_empty() {
    return if slow_chord > 0 { [Fault { cause: :slow_chord, frames: slow_chord }] } else { [] }
  }

  // A press with a direction is the commonest move, and only its latest visit matters.
  if spread == 0 and steps is [step] and step.is_tap() {
    visits = @past.visits(step.directions) & @past.lasting_to(-@limit(checked.timing.press))
    if visits == 0 or checked.buttons == 0 { return [] }
    late = -Int(@past.lasts[latest(visits)]) - checked.timing.press
    return if late > 0 { [Fault { cause: :late_press, frames: late }] } else { [] }
  }

  var best = List<Fault>(), least = i128(Int.max_value()), skipped: StepIndex = no_skip
  var left = skippable_steps(checked, steps)
  loop {
    // Only the motion's own steps are skipped.
    invariant skipped < steps.size and are_steps(left, steps.size)

    match @read_attempt(checked, steps, skipped, -spread) {
      :read(found) => {
        if skipped != no_skip and @may_be_cut_off(checked, steps, -spread) { break }
        cost = found.sum(fault => i128(@cost_of(fault)))

        if cost < least { (best, least) = (found, cost) }
      }
      // Skipping a step doesn't make room for those that come after it.
      :no_place(index) => if skipped == no_skip { left &= ~u64(0) <<% index }
      :unreadable => {}
    }

    // A tie goes to the earlier attempt.
    if left == 0 or least <= @skip_cost() { break }
    skipped = masks.first_set_bit(left)
    left = masks.clear_first_set_bit(left)
  }

  if slow_chord > 0 and least < Int.max_value() {
    best.insert(0, Fault { cause: :slow_chord, frames: slow_chord })
  }

  best
}

// What's left has to look like an attempt, or every crouching jab would be a missed fireball.
inline fn skippable_steps(checked: CheckedMove, steps: [Step]) -> u64 {
  claim are_steps(result, steps.size)

  if steps.size <= 2 and steps[0].is_tap() { return 0 }
  var skippable: u64 = 0
  for index in 1..steps.size - Int(checked.buttons == 0) {
    invariant are_steps(skippable, steps.size)

    skippable |= u64(Int(steps[index].is_tap())) << index
  }

  skippable
}

spec fn are_steps(set: u64, count: Int) -> Bool {
  every index in count..lane_count { not has_bit(set, index) }
}

// A missed step counts as worse than any one mistimed input.
inline fn Search.skip_cost(self) -> Int { @margin + 1 }

inline fn Search.cost_of(self, fault: Fault) -> Int {
  if fault.cause is :missed_step(_) { @skip_cost() } else { fault.frames }
}

// The most frames that an attempt may take where it has this allowance. Anything slower is beyond
// the margin, or beyond what any setting could allow.
pub inline fn limit(allowance: u8, margin: Frames) -> Frames {
  min(Int(allowance) + margin, max_allowance)
}

inline fn Search.limit(self, allowance: u8) -> Frames { limit(allowance, @margin) }

type Attempt = read(List<Fault>) | no_place(StepIndex) | unreadable

// The ways to share faults can grow exponentially with a chord's steps, and a game can't wait for
// that. After this many passes, the search settles for the closest reading that it has found.
const most_passes = 64

// The closest reading in which each press follows the motion. One pass is enough unless the presses
// disagree.
inline fn Search.read_attempt(
  edit self,
  checked: CheckedMove,
  steps: [Step],
  skipped: StepIndex,
  earliest: Press,
) -> Attempt {
  if @find_places(checked, steps, skipped, earliest) is some(index) { return :no_place(index) }

  // A step can only be skipped in a try that hadn't made them all by the earliest press.
  @starts = ~if skipped == no_skip { Runs(0) } else { @whole_tries(checked, steps, earliest) }
  var best: Attempt = :unreadable
  var least = i128(Int.max_value())
  var untried = List<Terms>()
  @terms = Terms.new()
  for _ in 0..most_passes {
    if take @read_presses(checked, steps, skipped, earliest) is some(pass) {
      cost = pass.faults.sum(fault => i128(fault.frames))
      if pass.floor < min(cost, least) { untried.append(@terms.split(pass.faults)) }
      if cost < least {
        least = cost
        best = if pass.is_doubtful { :unreadable } else { :read(take pass.faults) }
      }
    }

    @terms = untried.pop() else break
  }

  best
}

// The faults of each press's closest reading, and whether any of them blames what's forgotten.
// Nothing within the same terms, and with all that they grant, is off by less than `floor`.
type Pass { faults: List<Fault> = [], is_doubtful: Bool = false, floor: i128 = 0 }

inline fn Search.read_presses(
  edit self,
  checked: CheckedMove,
  steps: [Step],
  skipped: StepIndex,
  earliest: Press,
) -> Pass? {
  var pass = Pass {}, press: Press = earliest
  loop {
    if @find_places(checked, steps, skipped, press) is not none { return none }
    (best, cost) = try @best_reading(checked, steps, skipped, press)
    @add_faults(edit pass.faults, checked, steps, skipped, best, press)
    pass.floor = max(pass.floor, i128(@terms.granted()) + cost)
    if @past.has_forgotten and @blames_what_is_forgotten(checked, steps, skipped) {
      pass.is_doubtful = true
    }

    if press == 0 { break }
    press = @past.press_after(checked.buttons, press)
  }

  if earliest < 0 { pass.faults.sort_by(fault => position(fault.cause)) }
  pass
}

// Fills in `places` for a press on this frame, or else returns the last step that has none. It may
// keep a place that turns out to be of no use, but never drops one that is.
inline fn Search.find_places(
  edit self,
  checked: CheckedMove,
  steps: [Step],
  skipped: StepIndex,
  press: Press,
) -> StepIndex? {
  step_limit = @limit(checked.timing.step)
  var open = @past.begun_by(press)
  var horizon = if checked.buttons == 0 { press } else { press - @limit(checked.timing.press) }
  for index in reverse 1..steps.size {
    if index == skipped { continue }
    step = steps[index]
    visits = @past.visits(step.directions) & open
    is_tap = step.is_tap()
    places = visits & if is_tap { ~@past.begun_by(horizon - 1) } else { @past.lasting_to(horizon) }
    if places == 0 { return index }
    @places[index] = places
    open = (u32(1) << latest(places)) - 1
    horizon = Int(@past.firsts[earliest(if is_tap { places } else { visits })]) - step_limit
  }

  @places[0] = @past.visits(steps[0].directions) & open & @past.lasting_to(horizon)
  if @places[0] == 0 { 0 } else { none }
}

// Reads the whole motion, as leading up to a press on this frame. Returns the position and the
// cost of the closest reading. Here and below, a tie goes to the oldest.
inline fn Search.best_reading(
  edit self,
  checked: CheckedMove,
  steps: [Step],
  skipped: StepIndex,
  press: Press,
) -> (Size, Int)? {
  require 0 < steps.size <= lane_count

  @readings.clear()
  @readings.reserve(run_count)
  var from: Size = 0
  for index, step in steps {
    invariant @readings.size <= index * run_count and (index == 0 or from < @readings.size)

    // Each step adds a bounded cost, so the total fits its type.
    invariant @readings.all(reading => reading.cost <= index * worst_step)
    invariant @readings.all(reading => reading.previous < @readings.size)

    if index == skipped and skipped != no_skip { continue }
    to = @readings.size
    var left = @places[index]
    while left != 0 {
      invariant to <= @readings.size and @readings.size + left.count_ones() <= to + run_count
      invariant every at in 0..to { @readings[at].cost <= index * worst_step }
      invariant @readings.all(reading => reading.cost <= (index + 1) * worst_step)

      // The path back never leaves the list.
      invariant @readings.all(reading => reading.previous < @readings.size)

      run = earliest(left)
      left &= left - 1
      reading = if not step.is_tap() {
        @charge(checked, index, step, from, to, run, press)
      } else {
        @arrive(checked, index, from, to, run, press)
      }

      if reading is some(it) { @readings.push(it) }
    }

    if @readings.size == to { return none }
    from = to
  }

  // Each of the last step's places is within the margin of the press.
  leeway = @terms.leeway(:late_press)
  var best: Size = 0, least = Int.max_value()
  for at in from..@readings.size {
    late = press - @readings[at].ended - checked.timing.press
    cost = Int(@readings[at].cost) + leeway.cost(late)
    if late <= leeway.most and cost < least { (best, least) = (at, cost) }
  }

  if least == Int.max_value() { return none }
  var at: Size = best
  for index in reverse 0..steps.size {
    invariant every later in index..steps.size { @path[later] < @readings.size }

    @path[index] = u16(at)
    if index == skipped and skipped != no_skip { continue }
    at = @readings[at].previous
  }

  (best, least)
}

// Whether an attempt whose first press is on this frame may have begun in the forgotten inputs.
// Going back from the press, each step is put as early as its allowance and the margin let it be.
inline fn Search.may_be_cut_off(self, checked: CheckedMove, steps: [Step], press: Press) -> Bool {
  if not @past.has_forgotten { return false }
  timing = checked.timing
  var horizon = if checked.buttons == 0 { press } else { press - @limit(timing.press) }
  for index, step in reverse steps {
    if horizon < @past.firsts[0] { return true }
    is_held = index == 0 or not step.is_tap()
    in_time = if is_held { @past.lasting_to(horizon) } else { ~@past.begun_by(horizon - 1) }
    places = @past.visits(step.directions) & in_time
    if places == 0 { continue }

    first = @past.firsts[earliest(places)]
    slip = if index == 0 { timing.slip } else { u8(@limit(timing.slip)) }
    began = if is_held { @past.held_since(step.directions, first, slip) } else { Int(first) }
    if is_held and began - slip <= @past.firsts[0] { return true }
    horizon = min(horizon, began - @limit(timing.step))
  }

  false
}

// A charge that reaches back to the forgotten inputs may have been begun in time there, and been
// long enough after all. Whether `path` finds fault with such a charge, or with the way to it.
inline fn Search.blames_what_is_forgotten(
  self,
  checked: CheckedMove,
  steps: [Step],
  skipped: StepIndex,
) -> Bool {
  var has_faults = false
  for index, step in steps {
    reading = @readings[@path[index]]
    is_blamed = has_faults or reading.late > 0 or reading.short > 0 or no_skip < skipped < index
    has_faults = is_blamed or reading.slip > 0
    if step.is_tap() or not is_blamed { continue }

    // Each step before it could have taken its whole allowance.
    reach = Int(checked.timing.slip) + index * checked.timing.step
    held_since = @past.held_since(step.directions, reading.began, checked.timing.slip)
    if held_since - @past.firsts[0] <= reach { return true }
  }

  false
}

// The closest reading in which the stick arrives at this run, after one of `readings[from..to]`.
inline fn Search.arrive(
  self,
  checked: CheckedMove,
  index: Size,
  from: Size,
  to: Size,
  run: Run,
  press: Press,
) -> Reading? {
  require to <= @readings.size

  first = @past.firsts[run]
  if to == 0 {
    if (@starts >> run) & 1 == 0 { return none }
    return Reading { began: first, ended: Frame(min(Int(@past.lasts[run]), press)) }
  }

  leeway = @terms.leeway(:late_step(index))
  step_limit = min(@limit(checked.timing.step), Int(checked.timing.step) + leeway.most)
  var best: Size = 0, least = Int.max_value()
  for at in from..to {
    invariant best < to
    invariant least == Int.max_value()
      or (0 <= least <= @readings[best].cost + 255 and first - @readings[best].ended <= step_limit)

    taken = Int(first) - @readings[at].ended
    cost = Int(@readings[at].cost) + leeway.cost(taken - checked.timing.step)
    if (taken > 0) & (taken <= step_limit) & (cost < least) { (best, least) = (at, cost) }
  }

  if least == Int.max_value() { return none }
  late = u8(max(Int(first) - @readings[best].ended - checked.timing.step, 0))
  Reading { cost: i32(least), began: first, ended: first, previous: u16(best), late }
}

// The closest reading of a charge that ends in this run. It may begin in any earlier visit.
inline fn Search.charge(
  self,
  checked: CheckedMove,
  index: Size,
  step: Step,
  from: Size,
  to: Size,
  last: Run,
  press: Press,
) -> Reading? {
  (slipping, holding) = (@terms.leeway(:long_slip(index)), @terms.leeway(:short_charge(index)))
  slip_limit = min(@limit(checked.timing.slip), Int(checked.timing.slip) + slipping.most)
  ended = min(Int(@past.lasts[last]), press)
  var best: Reading? = none, run = last, held = ended - @past.firsts[last] + 1, longest_slip = 0
  var earlier = @past.visits(step.directions) & ((u32(1) << last) - 1)
  loop {
    if step.charge - held <= min(@margin, holding.most)
        and @arrive(checked, index, from, to, run, press) is some(arrival) {
      slip = max(longest_slip - checked.timing.slip, 0)
      short = max(step.charge - held, 0)
      cost = i32(Int(arrival.cost) + slipping.cost(slip) + holding.cost(short))
      if cost <= (best?.cost else cost) {
        best = Reading { ..arrival, cost, ended: Frame(ended), slip: u8(slip), short: u8(short) }
      }
    }

    if earlier == 0 { return best }
    before = latest(earlier)
    longest_slip = max(longest_slip, Int(@past.firsts[run]) - @past.lasts[before] - 1)
    if longest_slip > slip_limit { return best }
    held += Int(@past.lasts[before]) - @past.firsts[before] + 1
    earlier -= u32(1) << before
    run = before
  }
}

// The runs in which a try could begin, and go on to make every step by this press, however slowly.
inline fn Search.whole_tries(self, checked: CheckedMove, steps: [Step], press: Press) -> Runs {
  var open = @past.begun_by(press)
  for index, step in reverse steps {
    run = @latest_beginning(checked, step, open, press) else return 0
    open = (u32(1) << run) - 1
    if index == 0 { open |= u32(1) << run }
  }

  open
}

// The latest run in which a step could begin, and be made within these runs. A charge counts as
// made if its faults are within the margin.
inline fn Search.latest_beginning(
  self,
  checked: CheckedMove,
  step: Step,
  open: Runs,
  press: Press,
) -> Run? {
  var left = @past.visits(step.directions) & open, held = 0, since: Frame = 1
  while left != 0 {
    decreases left

    run = latest(left)
    if Int(since) - @past.lasts[run] - 1 > @limit(checked.timing.slip) { held = 0 }
    held += min(Int(@past.lasts[run]), press) - @past.firsts[run] + 1
    if step.charge - held <= @margin { return run }
    since = @past.firsts[run]
    left -= u32(1) << run
  }

  none
}

// Adds the faults along `path`, which leads to this reading.
inline fn Search.add_faults(
  self,
  edit found: List<Fault>,
  checked: CheckedMove,
  steps: [Step],
  skipped: StepIndex,
  best: Size,
  press: Press,
) {
  for index in 0..steps.size {
    if index == skipped and skipped != no_skip {
      found.push_unique(Fault { cause: :missed_step(index) })
      continue
    }

    reading = @readings[@path[index]]
    keep_worst(edit found, :late_step(index), reading.late)
    keep_worst(edit found, :long_slip(index), reading.slip)
    keep_worst(edit found, :short_charge(index), reading.short)
  }

  keep_worst(edit found, :late_press, press - @readings[best].ended - checked.timing.press)
}

// Faults are told in the order of the motion.
fn position(cause: Cause) -> Int {
  match cause {
    :late_step(index) | :missed_step(index) => 3 * index
    :long_slip(index) => 3 * index + 1
    :short_charge(index) => 3 * index + 2
    else => 3 * lane_count
  }
}

// What was in time is no fault.
inline fn keep_worst(edit found: List<Fault>, cause: Cause, frames: Int) {
  if frames <= 0 { return }
  if edit found.first_where(other => other.cause == cause) is some(same) {
    same.frames = max(same.frames, frames)
  } else {
    found.push(Fault { cause, frames })
  }
}

inline fn earliest(runs: Runs) -> Run {
  require runs != 0

  runs.trailing_zeros()
}

inline fn latest(runs: Runs) -> Run {
  require runs != 0

  run_count - 1 - runs.leading_zeros()
}
