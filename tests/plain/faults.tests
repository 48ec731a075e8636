// Works out why a gesture didn't match. Of all the ways to read the player's recent inputs as that
// gesture, it finds the one that's off by the fewest frames.
import gestures { Cause, Fault, Frames, MoveId }
import ./motion { Step }
import ./moves { CheckedMove, max_allowance }
import ./trail { Run, Trail, run_count }

// Puts a fault of one of the moves into words.
pub fn describe(fault: Fault, move: MoveId, checked_moves: [CheckedMove]) -> Text {
  steps = checked_moves[move].steps
  frames = fault.frames.with_noun("frame", "frames")
  match fault.cause {
    :late_step(index) => "{step_label(steps, index)} came {frames} late"
    :missed_step(index) => "{step_label(steps, index)} was missed"
    :short_charge(index) => "{step_label(steps, index)} needed holding for {frames} more"
    :long_slip(index) => "the stick slipped off {step_label(steps, index)} for {frames} too long"
    :late_press => "the press came {frames} late"
    :slow_chord => "the presses were {frames} too far apart"
    :outranked_by(winner) => "{checked_moves[winner].name} took priority"
    :press_already_used => "one of its presses had already made a move"
    :not_allowed => "it wasn't allowed"
    :too_early => "it was made {frames} too early"
  }
}

fn step_label(steps: [Step], index: Size) -> Text {
  "step {index + 1} ({steps[index].directions.map(direction => direction.label).join(" or ")})"
}

// Returns none unless the latest frame ended an attempt whose faults are all within the margin.
pub fn diagnose(checked: CheckedMove, recent: Trail, margin: Frames) -> List<Fault>? {
  presses = recent.press_frames(checked.buttons).sorted()
  if presses.last() is some(latest) and latest != 0 { return none }

  runs = recent.recent_runs()
  var search = Search { checked, margin, has_forgotten: runs.size == run_count }
  var attempts: List<Reading?> = [search.read_attempt(runs, presses)]

  // A step is only missed in a try that doesn't go on to make them all.
  so_far = runs_until(runs, presses.first() else 0)
  search.whole_try =
    so_far.last_where(run => search.makes_the_rest(0, so_far, run.first - 1))?.first
  for index in 0..checked.steps.size {
    if not is_recognizable_without(checked, index) { continue }
    search.skipped = index
    attempt = search.read_attempt(runs, presses) else continue
    if search.remembers_the_start(runs, presses) { attempts.push(attempt) }
  }

  search.closest(attempts.filter_map(attempt => attempt))?.faults
}

// What's left has to look like an attempt, or every crouching jab would be a missed fireball.
fn is_recognizable_without(checked: CheckedMove, index: Size) -> Bool {
  steps = checked.steps
  is_trigger = checked.buttons == 0 and index + 1 == steps.size
  if index == 0 or is_trigger or steps[index].charge is not none { return false }
  steps.size > 2 or steps[0].charge is not none
}

type Search {
  checked: read CheckedMove,
  margin: Frames,
  has_forgotten: Bool,
  skipped: Size? = none,
  // The frame that a reading has to begin after, if it skips a step.
  whole_try: Int? = none,
  // The faults that cost nothing, and those that a reading can't have.
  granted: List<Fault> = [],
  barred: List<Fault> = [],
}

const most_passes = 64

// One way to read the inputs as a motion's first few steps. Each has a span, unless it was skipped.
// It's doubtful if it blames what's forgotten.
type Reading { spans: List<Span> = [], faults: List<Fault> = [], is_doubtful: Bool = false }
type Span { began: Int, ended: Int }

fn Reading.ended(self) -> Int { @spans[@spans.size - 1].ended }

fn Reading.plus(self, fault: Fault) -> Reading { Reading { ..self, faults: @faults + [fault] } }

// Each press has to follow the motion, so an attempt has the faults of them all. Where that's more
// than any one of them needs, it tries again with the costliest fault granted, and with it barred.
fn Search.read_attempt(self, runs: [Run], presses: [Int]) -> Reading? {
  chord = try @timed(Reading {}, :slow_chord, -(presses.first() else 0), @checked.timing.chord)
  if @checked.steps.is_empty() { return chord }

  var attempts = List<Reading>(), untried: List<Search> = [self]
  for _ in 0..most_passes {
    search = untried.pop() else break
    (attempt, floor) = search.read_presses(runs, presses) else continue
    attempts.push(attempt)
    if attempts.any(other => @cost(other) <= floor) { continue }
    fault = attempt.faults.max_by(fault => search.excess(fault)) else panic("it has a cost")
    untried.push(Search { ..search, barred: search.barred + [fault] })
    untried.push(search)
    keep_worst(edit untried[untried.size - 1].granted, fault)
  }

  best = try @closest(attempts)
  if best.is_doubtful { none } else { Reading { faults: chord.faults + best.faults } }
}

// Also returns the least that the attempt could cost, with all the faults that are granted.
fn Search.read_presses(self, runs: [Run], presses: [Int]) -> (Reading, Int)? {
  var attempt = Reading {}, highest = 0
  for press in presses.filter(press => press < 0) + [0] {
    reading = try @best_reading(runs_until(runs, press), press)
    for fault in reading.faults { keep_worst(edit attempt.faults, fault) }
    attempt.is_doubtful = attempt.is_doubtful or reading.is_doubtful
    highest = max(highest, @cost(reading))
  }

  var causes = List<Cause>()
  for index in 0..@checked.steps.size {
    causes += [:missed_step(index), :late_step(index), :long_slip(index), :short_charge(index)]
  }

  attempt.faults.sort_by(fault => causes.find(fault.cause) else causes.size)
  (attempt, @granted.sum(fault => fault.frames) + highest)
}

// Whether the attempt is all in these runs, even if each step came as early as it could have.
fn Search.remembers_the_start(self, runs: [Run], presses: [Int]) -> Bool {
  if not @has_forgotten { return true }
  timing = @checked.timing
  var earliest = if presses.first() is some(press) { press - @at_most(timing.press) } else { 0 }
  for index, step in reverse @checked.steps {
    if earliest < runs[0].first { return false }
    visits = runs.filter(run => step.directions.has(run.stick))
    can_hold = index == 0 or step.charge is not none
    var at = visits.find_where(run => run.first >= earliest or (can_hold and run.last >= earliest))
      else continue
    if can_hold {
      slip = if index == 0 { timing.slip } else { @at_most(timing.slip) }
      while at > 0 and visits[at].first - visits[at - 1].last - 1 <= slip { at -= 1 }
      if visits[at].first - runs[0].first <= slip { return false }
    }

    earliest = min(earliest, visits[at].first - @at_most(timing.step))
  }

  true
}

fn Search.at_most(self, allowance: Frames) -> Frames { min(allowance + @margin, max_allowance) }

// Whether the stick made the steps from this one on, in order, after a frame. They may take any
// time.
fn Search.makes_the_rest(self, index: Size, runs: [Run], after: Int) -> Bool {
  step = @checked.steps.get(index) else return true
  visits = runs.filter(run => step.directions.has(run.stick) and run.first > after)
  arrival = Reading { spans: [Span { began: 0, ended: 0 }] }
  for last, visit in visits {
    for first in 0..=last {
      if @charge(arrival, index, step.charge else 0, visits[first..last + 1]) is not none {
        return @makes_the_rest(index + 1, runs, visit.last)
      }
    }
  }

  false
}

// Reads the whole motion, as leading up to a press on this frame.
fn Search.best_reading(self, runs: [Run], frame: Int) -> Reading? {
  var readings = List<Reading>()
  for index in 0..@checked.steps.size {
    readings = if @skipped == index {
      readings.map(reading => reading.plus(Fault { cause: :missed_step(index) }))
    } else {
      @add_step(readings, index, runs)
    }

    if readings.is_empty() { return none }
  }

  best = try @closest(readings.filter_map(reading => @finish(reading, frame)))

  for index in 0..@checked.steps.size {
    is_blamed = best.faults.any(fault => match fault.cause {
      :late_step(step) | :missed_step(step) | :short_charge(step) => step <= index
      :long_slip(step) => step < index
      else => false
    })

    if is_blamed and @is_cut_off(best, index, runs) { return Reading { ..best, is_doubtful: true } }
  }

  best
}

// A charge that reaches back to the forgotten inputs may have been begun in time there, and been
// long enough after all.
fn Search.is_cut_off(self, reading: Reading, index: Size, runs: [Run]) -> Bool {
  step = @checked.steps[index]
  if not @has_forgotten or step.charge is none { return false }
  var began = reading.spans[index - Int(@skipped is some(skipped) and skipped < index)].began
  for run in reverse runs {
    is_earlier_visit = step.directions.has(run.stick) and run.last < began
    if is_earlier_visit and began - run.last - 1 <= @checked.timing.slip { began = run.first }
  }

  began - runs[0].first <= @checked.timing.slip + index * @checked.timing.step
}

// Returns the closest reading that ends in each run, since later steps can't tell those apart.
fn Search.add_step(self, readings: [Reading], index: Size, runs: [Run]) -> List<Reading> {
  step = @checked.steps[index]
  visits = runs.filter(run => step.directions.has(run.stick))
  arrivals = visits.map(visit => @arrive(readings, index, visit))
  needed = step.charge else return arrivals.filter_map(arrival => arrival)

  var charged = List<Reading>()
  for last in 0..visits.size {
    ways = List.filled_by(last + 1, first => {
      @charge(try arrivals[first], index, needed, visits[first..last + 1])
    })

    if @closest(ways.filter_map(way => way)) is some(best) { charged.push(best) }
  }

  charged
}

fn Search.arrive(self, readings: [Reading], index: Size, visit: Run) -> Reading? {
  if index == 0 {
    if @whole_try is some(began) and visit.first <= began { return none }
    return Reading { spans: [Span { began: visit.first, ended: visit.last }] }
  }

  earlier = readings.filter(reading => reading.ended() < visit.first)
  best = try @closest(earlier.filter_map(reading => {
    @timed(reading, :late_step(index), visit.first - reading.ended(), @checked.timing.step)
  }))

  Reading { ..best, spans: best.spans + [Span { began: visit.first, ended: visit.first }] }
}

// Reads all of these visits as one charge.
fn Search.charge(self, arrival: Reading, index: Size, needed: Int, visits: [Run]) -> Reading? {
  var held = 0, longest_slip = 0, ended = visits[0].first
  for visit in visits {
    held += visit.last - visit.first + 1
    longest_slip = max(longest_slip, visit.first - ended - 1)
    ended = visit.last
  }

  if needed - held > @margin { return none }
  var reading = try @timed(arrival, :long_slip(index), longest_slip, @checked.timing.slip)
  if held < needed {
    reading.faults.push(Fault { cause: :short_charge(index), frames: needed - held })
  }

  reading.spans[reading.spans.size - 1].ended = ended
  reading
}

fn Search.finish(self, reading: Reading, frame: Int) -> Reading? {
  if @checked.buttons == 0 and reading.ended() != frame { return none }
  @timed(reading, :late_press, frame - reading.ended(), @checked.timing.press)
}

// Adds a fault if something took more frames than its allowance. Returns none if it's beyond the
// margin, or beyond what any setting could allow.
fn Search.timed(self, reading: Reading, cause: Cause, taken: Int, allowance: Frames) -> Reading? {
  if taken <= allowance { return reading }
  if taken > @at_most(allowance) { return none }
  reading.plus(Fault { cause, frames: taken - allowance })
}

fn Search.closest(self, readings: [Reading]) -> Reading? {
  readings
    .filter(reading => not reading.faults.any(fault => @is_barred(fault)))
    .min_by(reading => @cost(reading))
}

fn Search.is_barred(self, fault: Fault) -> Bool {
  @barred.any(other => other.cause == fault.cause and other.frames <= fault.frames)
}

// A missed step counts as worse than any one mistimed input.
fn Search.cost(self, reading: Reading) -> Int {
  reading.faults.sum(fault => if fault.cause is :missed_step(_) {
    @margin + 1
  } else {
    @excess(fault)
  })
}

// The frames of a fault that aren't granted.
fn Search.excess(self, fault: Fault) -> Int {
  max(fault.frames - (@granted.first_where(other => other.cause == fault.cause)?.frames else 0), 0)
}

// The runs as they stood on an earlier frame.
fn runs_until(runs: [Run], frame: Int) -> List<Run> {
  runs.filter(run => run.first <= frame).map(run => Run { ..run, last: min(run.last, frame) })
}

fn keep_worst(edit found: List<Fault>, fault: Fault) {
  if edit found.first_where(other => other.cause == fault.cause) is some(same) {
    same.frames = max(same.frames, fault.frames)
  } else {
    found.push(fault)
  }
}
