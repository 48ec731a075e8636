// The rules in README.md, as definitions for proofs. They see a whole game at once, and have no
// lanes or counters. Frames are counted from 0.
import ./input { Input, button_count }
import ./moves { ExtraTime, Move }
import ./notation { WrittenStep, steps_of }

// What the designer wrote, what the player was already holding, and the player's input and extra
// time on each frame.
pub spec data Game { moves: [Move], held: Input, inputs: [Input], extra: [ExtraTime] }

pub spec fn Game.input(self, frame: Int) -> Input { @inputs.get(frame) else @held }

pub spec fn Game.has_moved(self, frame: Int) -> Bool {
  @input(frame).stick != @input(frame - 1).stick
}

pub spec fn Game.is_pressed(self, button: Int, frame: Int) -> Bool {
  has_bit(@input(frame).buttons, button) and not has_bit(@input(frame - 1).buttons, button)
}

// The frame of a button's latest press, or -1 if it has had none.
pub spec fn Game.latest_press(self, button: Int, frame: Int) -> Int {
  claim result == -1 or (0 <= result <= frame and @is_pressed(button, result))

  if frame < 0 { return -1 }
  if @is_pressed(button, frame) { frame } else { @latest_press(button, frame - 1) }
}

pub spec data Allowed { step: Int, press: Int, chord: Int, slip: Int }

pub spec fn allowed_by(move: Move, extra: ExtraTime) -> Allowed {
  Allowed {
    step: move.timing.step + extra.step,
    press: move.timing.press + extra.press,
    chord: move.timing.chord + extra.chord,
    slip: move.timing.slip + extra.slip,
  }
}

pub spec fn Game.extra_on(self, frame: Int) -> ExtraTime { @extra.get(frame) else ExtraTime {} }

// The lengths of the allowances that begin on this frame.
pub spec fn Game.allowed(self, move: Move, frame: Int) -> Allowed {
  allowed_by(move, @extra_on(frame))
}

pub spec fn Game.is_on(self, step: WrittenStep, frame: Int) -> Bool {
  step.digits.has(@input(frame).stick.digit)
}

// The first step can be held for any time. The others count when the stick arrives in time.
pub spec fn Game.begins(self, move: Move, index: Int, frame: Int) -> Bool {
  opaque

  decreases (max(frame + 1, 0), 0)

  step = steps_of(move.motion).get(index) else return false
  if frame < 0 or not @is_on(step, frame) { return false }
  if index == 0 { return true }
  @has_moved(frame) and any made in 0..frame {
    @makes(move, index - 1, made) and frame - made <= @allowed(move, made).step
  }
}

// For how many frames a charge has been held, and for how many the stick may now be away.
pub spec data Charge { frames: Int, slip: Int }

// The charge that's in progress after this frame.
pub spec fn Game.charge(self, move: Move, index: Int, frame: Int) -> Charge? {
  opaque

  decreases (max(frame + 1, 0), 1)
  claim if result is some(charge) { charge.frames > 0 and charge.slip >= 0 }

  step = steps_of(move.motion).get(index) else return none
  if frame < 0 { return none }
  slip = @allowed(move, frame).slip
  before = @charge(move, index, frame - 1) else {
    return if @begins(move, index, frame) { Charge { frames: 1, slip } } else { none }
  }

  if @is_on(step, frame) {
    return Charge { frames: before.frames + 1, slip: max(before.slip, slip) }
  }

  if before.slip > 0 { Charge { ..before, slip: before.slip - 1 } } else { none }
}

// A tap is made as it begins, and a charge on any frame that it's held once it's long enough.
pub spec fn Game.makes(self, move: Move, index: Int, frame: Int) -> Bool {
  opaque

  decreases (max(frame + 1, 0), 2)

  step = steps_of(move.motion).get(index) else return false
  if step.charge == 0 { return @begins(move, index, frame) }
  @is_on(step, frame)
    and @charge(move, index, frame) is some(charge)
    and charge.frames >= step.charge
}

pub spec fn Game.follows_motion(self, move: Move, press: Int) -> Bool {
  last = steps_of(move.motion).size - 1
  last < 0 or any made in 0..press + 1 {
    @makes(move, last, made) and press - made <= @allowed(move, made).press
  }
}

// The last frame on which the move could use a button's latest press, or -1 if it never could.
pub spec fn Game.deadline(self, move: Move, button: Int, frame: Int) -> Int {
  press = @latest_press(button, frame)
  if press < 0 or not @follows_motion(move, press) { return -1 }
  if move.buttons.count_ones() > 1 { press + @allowed(move, press).chord } else { press }
}

// Whether the stick is on one of a step's directions that the step before doesn't have.
pub spec fn Game.is_inside(self, move: Move, index: Int, frame: Int) -> Bool {
  steps = steps_of(move.motion)
  steps.get(index) is some(step)
    and @is_on(step, frame)
    and not (steps.get(index - 1) is some(before) and @is_on(before, frame))
}

// Whether this frame completes the move's gesture. A wobble inside its last step doesn't.
pub spec fn Game.matches(self, move: Move, frame: Int) -> Bool {
  if move.buttons == 0 {
    last = steps_of(move.motion).size - 1
    return @has_moved(frame) and @makes(move, last, frame) and not @is_inside(move, last, frame - 1)
  }

  (any button in 0..button_count { has_bit(move.buttons, button) and @is_pressed(button, frame) })
    and every button in 0..button_count {
      if has_bit(move.buttons, button) { frame <= @deadline(move, button, frame) }
    }
}

// Below, a move is its position in the designer's list.
pub spec fn Game.move(self, id: Int) -> Move { @moves.get(id) else Move { name: "" } }

pub spec fn outranks(moves: [Move], id: Int, other: Int) -> Bool {
  0 <= id < moves.size
    and 0 <= other < moves.size
    and (moves[id].priority > moves[other].priority
      or (moves[id].priority == moves[other].priority and id < other))
}

// A move's gesture, as completed on some frame. It's made of its buttons' latest presses by then.
pub spec data Completed { move: Int, frame: Int }

// Whether a gesture has the press that's this button's latest on this frame.
pub spec fn Game.has_press(self, gesture: Completed, button: Int, frame: Int) -> Bool {
  has_bit(@move(gesture.move).buttons, button)
    and @latest_press(button, gesture.frame) == @latest_press(button, frame)
}

pub spec fn Game.share_a_press(self, one: Completed, other: Completed) -> Bool {
  any button in 0..button_count {
    has_bit(@move(other.move).buttons, button) and @has_press(one, button, other.frame)
  }
}

// Whether a move that outranks a waiting gesture could use one of its presses on the frame `until`.
pub spec fn Game.must_wait(self, waiting: Completed, now: Int, until: Int) -> Bool {
  any id in 0..@moves.size {
    outranks(@moves, id, waiting.move) and any button in 0..button_count {
      has_bit(@move(id).buttons, button)
        and @has_press(waiting, button, now)
        and until <= @deadline(@move(id), button, now)
    }
  }
}

// The gestures that have come out, the one that did on the latest frame, and the first and the
// second of those that are waiting in line.
pub spec data Contest {
  given: [Completed],
  latest: Completed?,
  leader: Completed?,
  second: Completed?,
}

// Whether a gesture is completed on this frame, with no press that has already made a move.
pub spec fn Game.can_compete(self, given: [Completed], id: Int, frame: Int) -> Bool {
  opaque
  @matches(@move(id), frame)
    and every earlier in given { not @share_a_press(earlier, Completed { move: id, frame }) }
}

// The best of the first `count` moves that can compete.
pub spec fn Game.best(self, given: [Completed], frame: Int, count: Int) -> Int? {
  opaque

  claim if result is some(id) { 0 <= id < count and @can_compete(given, id, frame) }
  claim every id in 0..count {
    if count <= @moves.size and @can_compete(given, id, frame) {
      result is some(best) and not outranks(@moves, id, best)
    }
  }

  if count <= 0 { return none }
  id = count - 1
  others = @best(given, frame, id)
  if not @can_compete(given, id, frame) { return others }
  if others is some(other) and outranks(@moves, other, id) { other } else { id }
}

// The leader comes out, unless it has to wait or a move has already come out on this frame.
pub spec fn Game.release(self, contest: Contest, now: Int, until: Int) -> Contest {
  leader = contest.leader else return contest
  if contest.latest is not none or @must_wait(leader, now, until) { return contest }
  Contest { given: contest.given + [leader], latest: leader, leader: contest.second, second: none }
}

// A gesture competes with those in line that share a press with it, or else for second place. If it
// outranks them all, it takes the earliest one's place.
pub spec fn Game.join(self, contest: Contest, rival: Completed) -> Contest {
  leader = contest.leader else return Contest { ..contest, leader: rival }
  beats_second = if contest.second is some(other) {
    outranks(@moves, rival.move, other.move)
  } else {
    true
  }

  if not @share_a_press(leader, rival) {
    return if beats_second { Contest { ..contest, second: rival } } else { contest }
  }

  if not outranks(@moves, rival.move, leader.move) { return contest }
  if contest.second is some(second) and @share_a_press(second, rival) {
    return if beats_second { Contest { ..contest, leader: rival, second: none } } else { contest }
  }

  Contest { ..contest, leader: rival }
}

// Only the frame's best gesture goes on.
pub spec fn Game.offer(self, contest: Contest, frame: Int) -> Contest {
  best = @best(contest.given, frame, @moves.size) else return contest
  @join(contest, Completed { move: best, frame })
}

// How things stand when this frame's gestures compete. A leader that was already free has left.
pub spec fn Game.opening(self, before: Contest, frame: Int) -> Contest {
  @release(Contest { ..before, latest: none }, frame, until: frame)
}

// How things stand after this frame.
pub spec fn Game.contest(self, frame: Int) -> Contest {
  opaque

  if frame < 0 {
    return Contest { given: [], latest: none, leader: none, second: none }
  }

  @release(@offer(@opening(@contest(frame - 1), frame), frame), frame, until: frame + 1)
}

// The gesture whose move comes out on this frame.
pub spec fn Game.comes_out(self, frame: Int) -> Completed? { @contest(frame).latest }
