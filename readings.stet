// Finds the closest reading of an attempt for one of its presses. It goes forward through each
// step's places, and counts frames. A tie always goes to the oldest.
import ./attempt { Attempt, Places }
import ./counters { lane_count }
import ./faults { Cause, Fault }
import ./motion { Step }
import ./terms { Terms }
import ./trail { Frame, Press, Run, Runs, newest_run, oldest_run, run_count }

// A step can be late, slip and be short.
const worst_step = 3 * 255
type Cost = i32 where 0 <= it <= lane_count * worst_step

// One way to read the inputs as a motion's first few steps. It holds the faults of the last of
// those in frames, and `previous` is the position of the reading of the ones before. Its cost is
// that of all their faults, under the goal's terms.
pub type Reading {
  cost: Cost = 0,
  began: Frame,
  ended: Frame,
  previous: u16 = 0,
  late: u8 = 0,
  slip: u8 = 0,
  short: u8 = 0,
}

// What to look for: a reading that begins in one of the `starts`, and leads up to this press.
pub data Goal { attempt: read Attempt, terms: read Terms, starts: Runs, press: Press }

// A reading of the whole motion, with the position of each step's part of it.
pub type Path {
  readings: [Reading],
  positions: [u16; lane_count],
  late_press: Int,
  pub readonly cost: Int,
}
  claim every position in @positions { position < @readings.size }

// Whether the way back from any reading stays in the list.
pub spec fn are_linked(readings: [Reading]) -> Bool {
  readings.size <= lane_count * run_count
    and readings.all(reading => reading.previous < readings.size)
}

// Replaces `readings` with the closest one that ends in each of the places for the goal's press,
// step by step and oldest first. Returns where those of the last step begin, unless a step has
// none.
pub inline fn Goal.read_steps(self, places: Places, edit readings: List<Reading>) -> Size? {
  claim are_linked(readings)

  readings.clear()
  readings.reserve(run_count)
  var from: Size = 0
  for index, step in @attempt.steps {
    invariant readings.size <= index * run_count and (index == 0 or from < readings.size)

    // Each step adds a bounded cost, so the total fits its type.
    invariant readings.all(reading => reading.cost <= index * worst_step)

    if @attempt.skipped == index { continue }
    to = readings.size
    var left = places[index]
    while left != 0 {
      invariant to <= readings.size and readings.size + left.count_ones() <= to + run_count
      invariant every at in 0..to { readings[at].cost <= index * worst_step }

      // This step's readings cost at most one step more than the earlier ones.
      invariant readings.all(reading => reading.cost <= (index + 1) * worst_step)

      // The path back never leaves the list.
      invariant readings.all(reading => reading.previous < readings.size)

      run = oldest_run(left)
      left &= left - 1
      reading = if step.is_tap() {
        @arrive(index, run, readings[..to], from)
      } else {
        @charge(index, step, run, readings[..to], from)
      }

      if reading is some(it) { readings.push(it) }
    }

    if readings.size == to { return none }
    from = to
  }

  from
}

// The closest of the last step's readings, which begin at `from`, with those that lead to it.
pub inline fn Goal.closest_path(self, readings: [Reading], from: Size) -> Path? {
  proved require are_linked(readings)

  // Each of the last step's places is within the margin of the press.
  leeway = @terms.leeway(:late_press)
  var best: Size = 0, least = Int.max_value()
  for at in from..readings.size {
    late = @press - readings[at].ended - @attempt.timing.press
    cost = Int(readings[at].cost) + leeway.cost(late)
    if late <= leeway.most and cost < least { (best, least) = (at, cost) }
  }

  if least == Int.max_value() { return none }
  var positions = [u16(0); lane_count], at: Size = best
  for index in reverse 0..@attempt.steps.size {
    invariant at < readings.size and every position in positions { position < readings.size }

    if @attempt.skipped == index { continue }
    positions[index] = u16(at)
    at = readings[at].previous
  }

  late_press = @press - readings[best].ended - @attempt.timing.press
  Path { readings, positions, late_press, cost: least }
}

// The closest reading in which the stick arrives at this run, after one of `earlier[from..]`.
inline fn Goal.arrive(self, index: Size, run: Run, earlier: [Reading], from: Size) -> Reading? {
  (past, allowance) = (@attempt.past, @attempt.timing.step)
  first = past.firsts[run]
  if index == 0 {
    if (@starts >> run) & 1 == 0 { return none }
    return Reading { began: first, ended: Frame(min(Int(past.lasts[run]), @press)) }
  }

  leeway = @terms.leeway(:late_step(index))
  step_limit = min(@attempt.limit(allowance), Int(allowance) + leeway.most)
  var best: Size = 0, least = Int.max_value()
  for at in from..earlier.size {
    invariant least == Int.max_value()
      or (best < earlier.size
        and 0 <= least <= earlier[best].cost + 255
        and first - earlier[best].ended <= step_limit)

    taken = Int(first) - earlier[at].ended
    cost = Int(earlier[at].cost) + leeway.cost(taken - allowance)
    if (taken > 0) & (taken <= step_limit) & (cost < least) { (best, least) = (at, cost) }
  }

  if least == Int.max_value() { return none }
  late = u8(max(Int(first) - earlier[best].ended - allowance, 0))
  Reading { cost: i32(least), began: first, ended: first, previous: u16(best), late }
}

// The closest reading of a charge that ends in the run `last`. It may begin in any visit before.
inline fn Goal.charge(
  self,
  index: Size,
  step: Step,
  last: Run,
  earlier: [Reading],
  from: Size,
) -> Reading? {
  (past, allowance) = (@attempt.past, @attempt.timing.slip)
  (slipping, holding) = (@terms.leeway(:long_slip(index)), @terms.leeway(:short_charge(index)))
  slip_limit = min(@attempt.limit(allowance), Int(allowance) + slipping.most)
  ended = min(Int(past.lasts[last]), @press)
  var best: Reading? = none, run = last, held = ended - past.firsts[last] + 1, longest_slip = 0
  var visits = past.visits(step.directions) & ((u32(1) << last) - 1)
  loop {
    if step.charge - held <= min(@attempt.margin, holding.most)
        and @arrive(index, run, earlier, from) is some(arrival) {
      slip = max(longest_slip - allowance, 0)
      short = max(step.charge - held, 0)
      cost = i32(Int(arrival.cost) + slipping.cost(slip) + holding.cost(short))
      if cost <= (best?.cost else cost) {
        best = Reading { ..arrival, cost, ended: Frame(ended), slip: u8(slip), short: u8(short) }
      }
    }

    if visits == 0 { return best }
    before = newest_run(visits)
    longest_slip = max(longest_slip, Int(past.firsts[run]) - past.lasts[before] - 1)
    if longest_slip > slip_limit { return best }
    held += Int(past.lasts[before]) - past.firsts[before] + 1
    visits -= u32(1) << before
    run = before
  }
}

// A fault that's already been found counts once, with the most frames that it needs.
pub inline fn Path.add_faults(self, attempt: Attempt, edit found: List<Fault>) {
  for index in 0..attempt.steps.size {
    if attempt.skipped == index {
      found.push_unique(Fault { cause: :missed_step(index) })
      continue
    }

    reading = @readings[@positions[index]]
    keep_worst(edit found, :late_step(index), reading.late)
    keep_worst(edit found, :long_slip(index), reading.slip)
    keep_worst(edit found, :short_charge(index), reading.short)
  }

  keep_worst(edit found, :late_press, @late_press)
}

// What was in time is no fault.
inline fn keep_worst(edit found: List<Fault>, cause: Cause, frames: Int) {
  if frames <= 0 { return }
  if edit found.first_where(other => other.cause == cause) is some(same) {
    same.frames = max(same.frames, frames)
  } else {
    found.push(Fault { cause, frames })
  }
}

// A charge that reaches back to the forgotten inputs may have been begun in time there, and been
// long enough after all. Whether the path finds fault with such a charge, or with the way to it.
pub inline fn Path.blames_what_is_forgotten(self, attempt: Attempt) -> Bool {
  (past, timing) = (attempt.past, attempt.timing)
  if not past.has_forgotten { return false }
  var has_faults = false
  for index, step in attempt.steps {
    if attempt.skipped == index {
      has_faults = true
      continue
    }

    reading = @readings[@positions[index]]
    is_blamed = has_faults or reading.late > 0 or reading.short > 0
    has_faults = is_blamed or reading.slip > 0
    if step.is_tap() or not is_blamed { continue }

    // Each step before it could have taken its whole allowance.
    reach = Int(timing.slip) + index * timing.step
    held_since = past.held_since(step.directions, reading.began, timing.slip)
    if held_since - past.firsts[0] <= reach { return true }
  }

  false
}
