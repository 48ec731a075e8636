// The rules in README.md, as definitions for proofs. They see a whole game at once, and have no
// lanes or counters. Frames are counted from 0.
import ./input { Input, button_count }
import ./moves { ExtraTime, Move }
import ./notation { WrittenStep, steps_of }

// What the designer wrote, what the player was already holding, and for each frame, the player's
// input and extra time and any set that the game gave. A set says whether each move is in it.
pub spec data Game {
  moves: [Move],
  held: Input,
  inputs: [Input],
  extra: [ExtraTime],
  sets: [[Bool]?],
}

pub spec fn Game.input(self, frame: Int) -> Input { @inputs.get(frame) else @held }

pub spec fn Game.has_moved(self, frame: Int) -> Bool {
  @input(frame).stick != @input(frame - 1).stick
}

pub spec fn Game.is_pressed(self, button: Int, frame: Int) -> Bool {
  has_bit(@input(frame).buttons, button) and not has_bit(@input(frame - 1).buttons, button)
}

// The frame of a button's latest press, or -1 if it has had none.
pub spec fn Game.latest_press(self, button: Int, frame: Int) -> Int {
  claim result == -1 or (0 <= result <= frame and @is_pressed(button, result))

  if frame < 0 { return -1 }
  if @is_pressed(button, frame) { frame } else { @latest_press(button, frame - 1) }
}

// Whether this is the first frame that a button is up again after a press.
pub spec fn Game.is_let_go(self, button: Int, frame: Int) -> Bool {
  has_bit(@input(frame - 1).buttons, button)
    and not has_bit(@input(frame).buttons, button)
    and @latest_press(button, frame) >= 0
}

pub spec data Allowances { step: Int, press: Int, chord: Int, slip: Int, buffer: Int }

pub spec fn allowances_of(move: Move, extra: ExtraTime) -> Allowances {
  Allowances {
    step: move.timing.step + extra.step,
    press: move.timing.press + extra.press,
    chord: move.timing.chord + extra.chord,
    slip: move.timing.slip + extra.slip,
    buffer: move.timing.buffer + extra.buffer,
  }
}

pub spec fn Game.extra_on(self, frame: Int) -> ExtraTime { @extra.get(frame) else ExtraTime {} }

// The lengths of the allowances that begin on this frame.
pub spec fn Game.allowances(self, move: Move, frame: Int) -> Allowances {
  allowances_of(move, @extra_on(frame))
}

pub spec fn Game.is_on(self, step: WrittenStep, frame: Int) -> Bool {
  step.digits.has(@input(frame).stick.digit)
}

// The first step can be held for any time. The others count when the stick arrives in time.
pub spec fn Game.begins(self, move: Move, index: Int, frame: Int) -> Bool {
  opaque

  decreases (max(frame + 1, 0), 0)

  step = steps_of(move.motion).get(index) else return false
  if frame < 0 or not @is_on(step, frame) { return false }
  if index == 0 { return true }
  @has_moved(frame) and any made in 0..frame {
    @makes(move, index - 1, made) and frame - made <= @allowances(move, made).step
  }
}

// For how many frames a charge has been held, and for how many the stick may now be away.
pub spec data Charge { frames: Int, slip: Int }

// The charge that's in progress after this frame.
pub spec fn Game.charge(self, move: Move, index: Int, frame: Int) -> Charge? {
  opaque

  decreases (max(frame + 1, 0), 1)
  claim if result is some(charge) { charge.frames > 0 and charge.slip >= 0 }

  step = steps_of(move.motion).get(index) else return none
  if frame < 0 { return none }
  slip = @allowances(move, frame).slip
  before = @charge(move, index, frame - 1) else {
    return if @begins(move, index, frame) { Charge { frames: 1, slip } } else { none }
  }

  if @is_on(step, frame) {
    return Charge { frames: before.frames + 1, slip: max(before.slip, slip) }
  }

  if before.slip > 0 { Charge { ..before, slip: before.slip - 1 } } else { none }
}

// A tap is made as it begins, and a charge on any frame that it's held once it's long enough.
pub spec fn Game.makes(self, move: Move, index: Int, frame: Int) -> Bool {
  opaque

  decreases (max(frame + 1, 0), 2)

  step = steps_of(move.motion).get(index) else return false
  if step.charge == 0 { return @begins(move, index, frame) }
  @is_on(step, frame)
    and @charge(move, index, frame) is some(charge)
    and charge.frames >= step.charge
}

pub spec fn Game.follows_motion(self, move: Move, press: Int) -> Bool {
  last = steps_of(move.motion).size - 1
  last < 0 or any made in 0..press + 1 {
    @makes(move, last, made) and press - made <= @allowances(move, made).press
  }
}

// The last frame on which the move could use a button's latest press, or -1 if it never could.
pub spec fn Game.deadline(self, move: Move, button: Int, frame: Int) -> Int {
  press = @latest_press(button, frame)
  if press < 0 or not @follows_motion(move, press) { return -1 }
  if move.buttons.count_ones() > 1 { press + @allowances(move, press).chord } else { press }
}

// Whether the stick is on one of a step's directions that the step before doesn't have.
pub spec fn Game.is_inside(self, move: Move, index: Int, frame: Int) -> Bool {
  steps = steps_of(move.motion)
  steps.get(index) is some(step)
    and @is_on(step, frame)
    and not (steps.get(index - 1) is some(before) and @is_on(before, frame))
}

// Whether the player finishes a move by pressing the last of its buttons.
pub spec fn Game.presses(self, move: Move, frame: Int) -> Bool {
  (any button in 0..button_count { has_bit(move.buttons, button) and @is_pressed(button, frame) })
    and every button in 0..button_count {
      if has_bit(move.buttons, button) { frame <= @deadline(move, button, frame) }
    }
}

// Whether the player finishes a move that has the option by letting go of its one button.
pub spec fn Game.lets_go(self, move: Move, frame: Int) -> Bool {
  opaque

  move.on_release
    and move.buttons.count_ones() == 1
    and @follows_motion(move, frame)
    and any button in 0..button_count {
      has_bit(move.buttons, button) and @is_let_go(button, frame)
    }
}

// Whether this frame completes the move's gesture. A wobble inside its last step doesn't.
pub spec fn Game.matches(self, move: Move, frame: Int) -> Bool {
  if move.buttons == 0 {
    last = steps_of(move.motion).size - 1
    return @has_moved(frame) and @makes(move, last, frame) and not @is_inside(move, last, frame - 1)
  }

  @presses(move, frame) or @lets_go(move, frame)
}

// Below, a move is its position in the designer's list.
pub spec fn Game.move(self, id: Int) -> Move { @moves.get(id) else Move { name: "" } }

pub spec fn permits(set: [Bool]?, id: Int) -> Bool {
  members = set else return true
  members.get(id) else false
}

pub spec fn Game.set_on(self, frame: Int) -> [Bool]? { @sets.get(frame) else none }

pub spec fn Game.allows(self, id: Int, frame: Int) -> Bool { permits(@set_on(frame), id) }

pub spec fn outranks(moves: [Move], id: Int, other: Int) -> Bool {
  0 <= id < moves.size
    and 0 <= other < moves.size
    and (moves[id].priority > moves[other].priority
      or (moves[id].priority == moves[other].priority and id < other))
}

// A move's gesture, as completed on some frame. It's made of its buttons' latest presses by then.
pub spec data Completed { move: Int, frame: Int }

// Whether a gesture has the press that's this button's latest on this frame.
pub spec fn Game.has_press(self, gesture: Completed, button: Int, frame: Int) -> Bool {
  has_bit(@move(gesture.move).buttons, button)
    and @latest_press(button, gesture.frame) == @latest_press(button, frame)
}

pub spec fn Game.share_a_press(self, one: Completed, other: Completed) -> Bool {
  any button in 0..button_count {
    has_bit(@move(other.move).buttons, button) and @has_press(one, button, other.frame)
  }
}

// Whether none of a gesture's presses has gone to one of the `given` ones.
pub spec fn Game.is_unspent(self, given: [Completed], gesture: Completed) -> Bool {
  every earlier in given { not @share_a_press(earlier, gesture) }
}

// Whether one of a move's buttons is pressed on this frame, or it has none and matches.
pub spec fn Game.renews(self, id: Int, frame: Int) -> Bool {
  opaque

  if @move(id).buttons == 0 { return @matches(@move(id), frame) }
  any button in 0..button_count {
    has_bit(@move(id).buttons, button) and @is_pressed(button, frame)
  }
}

// Whether that hasn't happened since this gesture.
pub spec fn Game.is_latest(self, gesture: Completed, frame: Int) -> Bool {
  opaque

  decreases max(frame - gesture.frame, 0)

  frame <= gesture.frame or (not @renews(gesture.move, frame) and @is_latest(gesture, frame - 1))
}

// The last frame of a gesture's buffer.
pub spec fn Game.buffer_end(self, gesture: Completed) -> Int {
  gesture.frame + @allowances(@move(gesture.move), gesture.frame).buffer
}

// Whether this is a gesture of the move `id` that could still be kept on this frame.
pub spec fn Game.lasts(self, gesture: Completed?, id: Int, frame: Int) -> Bool {
  gesture is some(found)
    and found.move == id
    and frame <= @buffer_end(found)
    and @is_latest(found, frame)
}

// Whether a move that outranks a waiting gesture, and is allowed now, could use one of its presses
// on the frame `until`.
pub spec fn Game.must_wait(self, waiting: Completed, now: Int, until: Int) -> Bool {
  any id in 0..@moves.size {
    outranks(@moves, id, waiting.move) and @allows(id, now) and any button in 0..button_count {
      has_bit(@move(id).buttons, button)
        and @has_press(waiting, button, now)
        and until <= @deadline(@move(id), button, now)
    }
  }
}

// The gestures that have come out, the one that did on the latest frame, the first and the second
// of those that are waiting in line, and the one that's kept for each move.
pub spec data Contest {
  given: [Completed],
  latest: Completed?,
  leader: Completed?,
  second: Completed?,
  kept: [Completed?],
}

pub spec fn Contest.kept_for(self, id: Int) -> Completed? { @kept.get(id) else none }

// Whether this is a gesture that has one of the other's presses, and is at least as good.
pub spec fn Game.covers(self, holder: Completed?, gesture: Completed) -> Bool {
  holder is some(found)
    and @share_a_press(found, gesture)
    and not outranks(@moves, gesture.move, found.move)
}

// Letting go does nothing for a move if, when this frame's gestures compete, the press has made
// that move or a better one, or is in line as one.
pub spec fn Game.sets_aside(self, before: Contest, id: Int, frame: Int) -> Bool {
  opaque

  claim if result { @lets_go(@move(id), frame) }

  (opening, gesture) = (@opening(before, frame), Completed { move: id, frame })
  @lets_go(@move(id), frame)
    and (@covers(opening.leader, gesture)
      or @covers(opening.second, gesture)
      or any earlier in opening.given { @covers(earlier, gesture) })
}

// Any other match gives its move a new gesture.
pub spec fn Game.makes_anew(self, before: Contest, id: Int, frame: Int) -> Bool {
  @matches(@move(id), frame) and not @sets_aside(before, id, frame)
}

// A move's gesture outside the line on this frame: a new one, or else one that has just had to
// leave the line, or that was kept.
pub spec fn Game.candidate(self, before: Contest, id: Int, frame: Int) -> Completed? {
  opaque

  claim if result is some(gesture) { gesture.move == id }

  if @makes_anew(before, id, frame) { return Completed { move: id, frame } }
  if not @allows(id, frame) {
    if @lasts(before.second, id, frame) { return before.second }
    if @lasts(before.leader, id, frame) { return before.leader }
  }

  if @lasts(before.kept_for(id), id, frame) { before.kept_for(id) } else { none }
}

// A candidate competes if it's allowed, and has no press that has already made a move.
pub spec fn Game.contender(
  self,
  before: Contest,
  given: [Completed],
  id: Int,
  frame: Int,
) -> Completed? {
  opaque

  claim if result is some(gesture) { gesture.move == id }

  gesture = try @candidate(before, id, frame)
  if @allows(id, frame) and @is_unspent(given, gesture) { gesture } else { none }
}

// One that isn't allowed is kept, until a press of it has made a move or its buffer is over.
pub spec fn Game.keeps(
  self,
  before: Contest,
  given: [Completed],
  id: Int,
  frame: Int,
) -> Completed? {
  opaque

  gesture = try @candidate(before, id, frame)
  if @allows(id, frame) or frame >= @buffer_end(gesture) { return none }
  if @is_unspent(given, gesture) { gesture } else { none }
}

spec fn Game.all_kept(self, before: Contest, given: [Completed], frame: Int) -> [Completed?] {
  opaque

  claim result.size == @moves.size
  claim every id in 0..@moves.size { result[id] == @keeps(before, given, id, frame) }

  range_list(0, @moves.size).map(id => @keeps(before, given, id, frame))
}

// The best contender among the first `count` moves.
pub spec fn Game.best(
  self,
  before: Contest,
  given: [Completed],
  frame: Int,
  count: Int,
) -> Completed? {
  opaque

  claim if result is some(best) {
    0 <= best.move < count and @contender(before, given, best.move, frame) == best
  }

  claim every id in 0..count {
    if count <= @moves.size and @contender(before, given, id, frame) is not none {
      result is some(best) and not outranks(@moves, id, best.move)
    }
  }

  if count <= 0 { return none }
  id = count - 1
  others = @best(before, given, frame, id)
  gesture = @contender(before, given, id, frame) else return others
  if others is some(other) and outranks(@moves, other.move, id) { other } else { gesture }
}

// The leader comes out, unless it has to wait or a move has already come out on this frame.
pub spec fn Game.give_move(self, contest: Contest, now: Int, until: Int) -> Contest {
  leader = contest.leader else return contest
  if contest.latest is not none or @must_wait(leader, now, until) { return contest }
  Contest {
    ..contest,
    given: contest.given + [leader],
    latest: leader,
    leader: contest.second,
    second: none,
  }
}

// A gesture competes with those in line that share a press with it, or else for second place. If it
// outranks them all, it takes the earliest one's place.
pub spec fn Game.join(self, contest: Contest, rival: Completed) -> Contest {
  leader = contest.leader else return Contest { ..contest, leader: rival }
  beats_second = if contest.second is some(other) {
    outranks(@moves, rival.move, other.move)
  } else {
    true
  }

  if not @share_a_press(leader, rival) {
    return if beats_second { Contest { ..contest, second: rival } } else { contest }
  }

  if not outranks(@moves, rival.move, leader.move) { return contest }
  if contest.second is some(second) and @share_a_press(second, rival) {
    return if beats_second { Contest { ..contest, leader: rival, second: none } } else { contest }
  }

  Contest { ..contest, leader: rival }
}

// Whether there's a gesture in this place whose move isn't allowed.
pub spec fn Game.bars(self, place: Completed?, frame: Int) -> Bool {
  place is some(gesture) and not @allows(gesture.move, frame)
}

// As a frame begins, the gestures that aren't allowed leave the line.
pub spec fn Game.dismiss(self, before: Contest, frame: Int) -> Contest {
  second = if @bars(before.second, frame) { none } else { before.second }
  if @bars(before.leader, frame) {
    return Contest { ..before, latest: none, leader: second, second: none }
  }

  Contest { ..before, latest: none, second }
}

// How things stand when this frame's gestures compete. A leader that was already free has left.
pub spec fn Game.opening(self, before: Contest, frame: Int) -> Contest {
  @give_move(@dismiss(before, frame), frame, until: frame)
}

// Only the frame's best gesture goes on.
pub spec fn Game.offer(self, before: Contest, frame: Int) -> Contest {
  opening = @opening(before, frame)
  best = @best(before, opening.given, frame, @moves.size) else return opening
  @join(opening, best)
}

// How things stand after this frame.
pub spec fn Game.contest(self, frame: Int) -> Contest {
  opaque

  if frame < 0 {
    return Contest { given: [], latest: none, leader: none, second: none, kept: [] }
  }

  before = @contest(frame - 1)
  after = @give_move(@offer(before, frame), frame, until: frame + 1)
  Contest { ..after, kept: @all_kept(before, after.given, frame) }
}

// The gesture whose move comes out on this frame.
pub spec fn Game.comes_out(self, frame: Int) -> Completed? { @contest(frame).latest }
