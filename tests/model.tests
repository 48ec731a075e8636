// A slow, plain reading of the rules in README.md. It sees a whole recording at once, has no lanes
// or counters, and calls none of the package's code.
import gestures { Direction, ExtraTime, Input, Timing }

// A tap has a charge of 0.
pub data PlainStep { directions: List<Direction>, charge: Int }
pub data Press { button: u8, frame: Int }

pub data PlainMove {
  steps: List<PlainStep>,
  buttons: List<u8>,
  priority: Int,
  timing: Timing,
  on_release: Bool = false,
  // The player's setting on each frame. There's none on the frames that it doesn't reach.
  extra: List<ExtraTime> = [],
  // Whether the game allows it on each frame. It does on the frames that this doesn't reach.
  allowed: List<Bool> = [],
}

pub fn PlainMove.is_allowed(self, frame: Int) -> Bool { @allowed.get(frame) else true }

// The length of an allowance that begins on this frame.
pub fn PlainMove.timing_on(self, frame: Int) -> Timing {
  extra = @extra.get(frame) else return @timing
  Timing {
    step: @timing.step + extra.step,
    press: @timing.press + extra.press,
    chord: @timing.chord + extra.chord,
    slip: @timing.slip + extra.slip,
    buffer: @timing.buffer + extra.buffer,
  }
}

// Whether the move's gesture matches, for each frame.
pub fn matches(move: PlainMove, inputs: [Input]) -> List<Bool> {
  done = motion_done(move, inputs)
  List.filled_by(inputs.size, frame => {
    if move.buttons.is_empty() {
      return done[frame] and has_moved(inputs, frame) and not is_wobble(move, inputs, frame)
    }

    if lets_go(move, inputs, frame) {
      return was_done_within(done[..frame + 1], frame, made => move.timing_on(made).press)
    }

    presses = latest_presses(move, inputs, frame)
    presses.size == move.buttons.size
      and presses.any(press => press.frame == frame)
      and presses.all(press => frame - press.frame <= move.timing_on(press.frame).chord)
      and presses.all(press => follows_motion(move, done, press))
  })
}

// A gesture that matched.
pub data Made { id: Int, frame: Int, presses: List<Press> }
pub data Loss { loser: Int, winner: Int }

pub data FrameResult {
  // The gesture that comes out on a frame, those that are dropped, and those that are left waiting.
  chosen: Made?,
  losses: List<Loss>,
  line: List<Made>,
  // The moves that match by letting go, and that it does nothing for.
  set_aside: List<Int>,
  // The move of each kept gesture that competes, and of each that ends without competing.
  woken: List<Int>,
  refused: List<Int>,
  // The move of each that would have competed with a longer buffer, and the frames that it lacked.
  early: List<(Int, Int)>,
}

pub fn results(moves: [PlainMove], inputs: [Input]) -> List<FrameResult> {
  matched = moves.map(move => matches(move, inputs))
  var game = Game {
    moves,
    inputs,
    made: matched,
    done: moves.map(move => motion_done(move, inputs)),
  }

  var results = List<FrameResult>(), spent = List<Press>(), line = List<Made>()
  var kept = List<Made>(), overdue = List<Made>()
  for frame in 0..inputs.size {
    var refused = List<Int>()
    for waiting in line.filter(waiting => not game.allows(waiting, frame)) {
      if game.is_intact(waiting, spent, frame - 1) and frame <= game.last_frame(waiting) {
        kept.push(waiting)
      } else {
        refused.push(waiting.id)
        overdue.push(waiting)
      }
    }

    line.retain(waiting => game.allows(waiting, frame))
    var set_aside = List<Int>()
    for id, move in moves {
      if not matched[id][frame] or not lets_go(move, inputs, frame) { continue }
      press = latest_presses(move, inputs, frame)[0]
      holders = results.filter_map(played => played.chosen) + line
      if holders.any(made => made.presses.has(press) and not outranks(moves, id, made.id)) {
        set_aside.push(id)
        game.made[id][frame] = false
      }
    }

    earlier = game.give_move(edit line, edit spent, frame, until: frame)
    kept.retain(made => not game.made[made.id][frame])
    refused += remove_where(edit kept, made => not game.is_intact(made, spent, frame))
      .map(made => made.id)

    woken = kept.filter(made => game.allows(made, frame)).map(made => made.id)
    early = remove_where(edit overdue, made => game.allows(made, frame))
      .filter(made => game.is_intact(made, spent, frame))
      .map(made => (made.id, frame - game.last_frame(made)))

    var gestures = copy kept
    for id, move in moves {
      if not game.made[id][frame] { continue }
      gestures.push(Made { id, frame, presses: latest_presses(move, inputs, frame) })
    }

    kept = gestures.filter(made => not game.allows(made, frame))
    var rivals =
      gestures.filter(made => game.allows(made, frame) and game.is_intact(made, spent, frame))
    var losses = List<Loss>()
    rivals.sort_with((a, b) => outranks(moves, a.id, b.id))
    if rivals.first() is some(best) {
      losses = rivals[1..].map(rival => Loss { loser: rival.id, winner: best.id })
      losses += join(moves, edit line, best)
    }

    chosen = earlier else game.give_move(edit line, edit spent, frame, until: frame + 1)
    refused += remove_where(edit kept, made => not game.is_intact(made, spent, frame))
      .map(made => made.id)
    run_out = remove_where(edit kept, made => frame == game.last_frame(made))
    refused += run_out.map(made => made.id)
    overdue += run_out
    results.push(FrameResult { chosen, losses, line, set_aside, woken, refused, early })
  }

  results
}

fn remove_where(edit gestures: List<Made>, is_gone: fn(Made) -> Bool) -> List<Made> {
  gone = gestures.filter(is_gone)
  gestures.retain(made => not gone.has(made))
  gone
}

// A gesture competes with those that share a press with it, or else with the second in line.
fn join(moves: [PlainMove], edit line: List<Made>, new: Made) -> List<Loss> {
  var places = List<Int>()
  for place, other in line {
    if other.presses.any(press => new.presses.has(press)) { places.push(place) }
  }

  if places.is_empty() and line.size == 2 { places.push(1) }
  if places.first_where(place => not outranks(moves, new.id, line[place].id)) is some(held) {
    return [Loss { loser: new.id, winner: line[held].id }]
  }

  losses = places.map(place => Loss { loser: line[place].id, winner: new.id })
  for place in reverse places { _ = line.remove(place) }
  line.insert(places.first() else line.size, new)
  losses
}

pub fn outranks(moves: [PlainMove], a: Int, b: Int) -> Bool {
  moves[a].priority > moves[b].priority or (moves[a].priority == moves[b].priority and a < b)
}

// The latest press of each of the move's buttons, up to this frame.
pub fn latest_presses(move: PlainMove, inputs: [Input], now: Int) -> List<Press> {
  move.buttons.filter_map(button => {
    for frame in reverse 0..now + 1 {
      was_down = frame > 0 and inputs[frame - 1].buttons & button != 0
      if inputs[frame].buttons & button != 0 and not was_down {
        return some(Press { button, frame })
      }
    }

    none
  })
}

// `made` has the matches that aren't set aside.
type Game { moves: [PlainMove], inputs: [Input], made: List<List<Bool>>, done: List<List<Bool>> }

fn Game.allows(self, made: Made, frame: Int) -> Bool { @moves[made.id].is_allowed(frame) }

// The last frame of a gesture's buffer.
fn Game.last_frame(self, made: Made) -> Int {
  made.frame + @moves[made.id].timing_on(made.frame).buffer
}

// By this frame, none of its presses is spent, no button has had another, and it hasn't been made
// again.
fn Game.is_intact(self, made: Made, spent: [Press], now: Int) -> Bool {
  not made.presses.any(press => spent.has(press))
    and latest_presses(@moves[made.id], @inputs, now) == made.presses
    and not @made[made.id][made.frame + 1..now + 1].has(true)
}

// The first in line comes out, unless a better chord that's allowed now could use one of its
// presses on the frame `until`.
fn Game.give_move(
  self,
  edit line: List<Made>,
  edit spent: List<Press>,
  now: Int,
  until: Int,
) -> Made? {
  waiting = try line.first()
  for id, move in @moves {
    if move.buttons.size < 2 or not outranks(@moves, id, waiting.id) { continue }
    if not move.is_allowed(now) { continue }
    for press in latest_presses(move, @inputs, now) {
      is_usable = follows_motion(move, @done[id], press)
        and until - press.frame <= move.timing_on(press.frame).chord
      if is_usable and waiting.presses.has(press) { return none }
    }
  }

  spent.extend(waiting.presses)
  line.remove(0)
}

fn follows_motion(move: PlainMove, done: [Bool], press: Press) -> Bool {
  was_done_within(done[..press.frame + 1], press.frame, made => move.timing_on(made).press)
}

// Whether something was done on a frame whose allowance reaches this one.
fn was_done_within(done: [Bool], frame: Int, allowance: fn(Int) -> Int) -> Bool {
  for made, is_done in reverse done {
    if is_done and frame - made <= allowance(made) { return true }
  }

  false
}

// Whether the motion's last step is made, for each frame.
fn motion_done(move: PlainMove, inputs: [Input]) -> List<Bool> {
  var done = List.filled(inputs.size, true)
  for index, step in move.steps {
    held = inputs.map(input => step.directions.has(input.stick))
    begins = List.filled_by(inputs.size, frame => {
      if index == 0 or not held[frame] { return held[frame] }
      has_moved(inputs, frame)
        and was_done_within(done[..frame], frame, made => move.timing_on(made).step)
    })

    slips = slips_left(move, held, begins)
    done = List.filled_by(inputs.size, frame => {
      if step.charge == 0 { return begins[frame] }
      held[frame] and is_charged(held[..frame + 1], begins, step.charge, slips)
    })
  }

  done
}

// For how long the stick may leave a charge after each frame. That's the slip allowance on any
// frame that it's held, unless more is left from before the timing changed.
fn slips_left(move: PlainMove, held: [Bool], begins: [Bool]) -> List<Int> {
  var left = -1
  List.filled_by(held.size, frame => {
    if not held[frame] { left -= 1 }
    if begins[frame] or (held[frame] and left >= 0) { left = max(left, move.timing_on(frame).slip) }
    left
  })
}

fn is_charged(held: [Bool], begins: [Bool], needed: Int, slips: [Int]) -> Bool {
  var total = 0, away = 0
  for frame, is_held in reverse held {
    if not is_held {
      away += 1
      continue
    }

    if away > slips[frame] { return false }
    (total, away) = (total + 1, 0)
    if total >= needed and begins[frame] { return true }
  }

  false
}

// Whether the stick goes between two directions of the last step, and not from the step before.
pub fn is_wobble(move: PlainMove, inputs: [Input], frame: Int) -> Bool {
  left = stick_before(inputs, frame)
  last = move.steps[move.steps.size - 1].directions
  if move.steps.get(move.steps.size - 2) is some(step) and step.directions.has(left) {
    return false
  }

  last.has(left) and last.has(inputs[frame].stick)
}

// Whether a move has the option, and this is the first frame that its button is up again.
pub fn lets_go(move: PlainMove, inputs: [Input], frame: Int) -> Bool {
  if not move.on_release or frame == 0 { return false }
  [inputs[frame - 1], inputs[frame]].map(input => input.buttons & move.buttons[0] != 0)
    == [true, false]
}

fn has_moved(inputs: [Input], frame: Int) -> Bool {
  inputs[frame].stick != stick_before(inputs, frame)
}

fn stick_before(inputs: [Input], frame: Int) -> Direction {
  if frame == 0 { :neutral } else { inputs[frame - 1].stick }
}
