// The rules in NOTES.md, tried on made-up games. Where a rule is tried with and without sets, each
// has a test of its own, since the choices of an `each` share one test's runs.
import bytes
import gestures { ExtraTime, Fault, Frames, Input, MoveSet, Reader, State }
import random
import ./games { Game, Kind, any_game, banks, with_extra_time }
import ./model { Loss, PlainMove, Press, FrameResult }

fn expect_agreement(game: Game) {
  outcome = game.play()
  expect outcome.matched == game.moves.map(move => model.matches(move, game.inputs))
  expect outcome.chosen == model.results(game.moves, game.inputs).map(played => played.chosen?.id)
}

test "the reader agrees with the model" (seed: u32) {
  expect_agreement(any_game(seed, each(Kind.busy, :extra_time)))
}

test "the reader agrees with the model, and sets change no match" (seed: u32) {
  expect_agreement(any_game(seed, each(Kind.sets, :sets_and_changes)))
}

test "the reader agrees with the model when the counters are used in full" (seed: u32) {
  var rng = random.new(seed)
  expect_agreement(games.invent(edit rng, move_count: 3, pace: 254, length: 1500))
}

test "the reader agrees with the model when long extra time changes during play" (seed: u32) {
  var rng = random.new(seed)
  game = games.invent(edit rng, move_count: 3, pace: 127, length: 800)
  expect_agreement(with_extra_time(game, seed, most: 127))
}

test "the reader agrees with the model when buffers and waits are very long" (seed: u32) {
  var rng = random.new(seed)
  var game = games.invent(edit rng, move_count: 4, pace: 254, length: 1200)
  game.vary_allowed(edit rng, calm: 150)
  expect_agreement(game)
}

fn expect_matches_kept(strict: Game, loose: Game) {
  still_matched = loose.play().matched
  for id, frames in strict.play().matched {
    for frame, has_matched in frames {
      if has_matched { expect still_matched[id][frame] }
    }
  }
}

test "extra time keeps every match, even if it changes during play" (seed: u32) {
  strict = any_game(seed, :busy)
  expect_matches_kept(strict, with_extra_time(strict, seed, most: each(4, 248)))
}

test "more time on every frame keeps every match, though the setting goes up and down" (seed: u32) {
  strict = with_extra_time(any_game(seed, :busy), seed, most: 20)
  var loose = copy strict
  for edit move in loose.moves {
    for edit extra in move.extra {
      extra = ExtraTime {
        step: extra.step + 2,
        press: extra.press + 2,
        chord: extra.chord + 2,
        slip: extra.slip + 2,
      }
    }
  }

  expect_matches_kept(strict, loose)
}

test "loosening allowances keeps every match, on the same frame" (seed: u32) {
  strict = any_game(seed, :busy)
  var rng = random.new(seed ^ 1), loose = copy strict
  for edit move in loose.moves {
    more = 1 + rng.below(if rng.below(4) == 0 { 248 } else { 6 })
    if rng.below(2) == 0 { move.timing.step += more }
    if rng.below(2) == 0 { move.timing.press += more }
    if rng.below(2) == 0 { move.timing.chord += more }
    if rng.below(2) == 0 { move.timing.slip += more }
  }

  expect_matches_kept(strict, loose)
}

// With every button turned over, letting go becomes a press.
test "on_release adds just the matches that a press would give in place of letting go" (seed: u32) {
  game = any_game(seed, each(Kind.busy, :extra_time))
  moves = game.moves.map(move => PlainMove { ..move, on_release: false })
  turned_over = game.inputs.map(input => Input { ..input, buttons: ~input.buttons })
  by_press = Game { moves, inputs: game.inputs }.play().matched
  by_release = Game { moves, inputs: turned_over }.play().matched
  for id, frames in game.play().matched {
    for frame, has_matched in frames {
      is_added = game.moves[id].on_release and frame > 0 and by_release[id][frame]
      expect has_matched == (by_press[id][frame] or is_added)
    }
  }
}

// No button gives more moves than it has had presses, and no move comes out unless it's allowed.
fn expect_a_press_for_each_move(game: Game) {
  var presses = Set<Press>(), uses = List<u8>()
  for frame, chosen in game.play().chosen {
    for move in game.moves {
      presses.extend(model.latest_presses(move, game.inputs, frame))
    }

    move = game.moves[chosen else continue]
    expect move.is_allowed(frame)
    for button in move.buttons {
      uses.push(button)
      expect uses.count(used => used == button) <= presses.count(press => press.button == button)
    }
  }
}

test "a button never gives more moves than it had presses" (seed: u32) {
  expect_a_press_for_each_move(any_game(seed, each(Kind.busy, :extra_time)))
}

test "a move only comes out when it's allowed, and with presses of its own" (seed: u32) {
  expect_a_press_for_each_move(any_game(seed, each(Kind.sets, :sets_and_changes)))
}

// Whether a move's button is let go on this frame, when an earlier gesture has had its press.
fn lets_go_of_a_used_press(game: Game, results: [FrameResult], id: Int, frame: Int) -> Bool {
  move = game.moves[id]
  if not model.lets_go(move, game.inputs, frame) { return false }
  press = model.latest_presses(move, game.inputs, frame)[0]
  results[..frame + 1].any(
    played => played.chosen is some(made) and made.frame < frame and made.presses.has(press)
  )
}

test "a match only loses to a move that's at least as good" (seed: u32) {
  game = any_game(seed, each(Kind.busy, :extra_time))
  outcome = game.play()
  results = model.results(game.moves, game.inputs)
  for id, move in game.moves {
    for frame, has_matched in outcome.matched[id] {
      if not has_matched or lets_go_of_a_used_press(game, results, id, frame) { continue }

      // Such a move used one of its presses already, or else it's this frame's move or the next.
      // If two are waiting, it may be the one after that.
      began =
        model.latest_presses(move, game.inputs, frame).map(press => press.frame).min() else frame
      var winners = outcome.chosen[began..frame + 1].filter_map(chosen => chosen)
      later = outcome.chosen[frame + 1..].filter_map(chosen => chosen)
      winners.extend(later.first_items(results[frame].line.size))
      expect winners.any(winner => not model.outranks(game.moves, id, winner))
    }
  }
}

fn expect_losses_told(game: Game, margin: Frames) {
  var state = State<banks>.new(), spent = List<Press>()
  var extra = game.extra_on(0), reader = games.reader_for(game.moves, extra)
  for frame, played in model.results(game.moves, game.inputs) {
    if game.extra_on(frame) != extra {
      extra = game.extra_on(frame)
      reader = games.reader_for(game.moves, extra)
    }

    _ = reader.advance(edit state, game.inputs[frame], game.set_on(frame))
    var refused = List<Int>(), losses = List<Loss>()
    for miss in reader.near_misses(state, margin) {
      match miss.faults[0].cause {
        :not_allowed => refused.push(miss.move)
        :outranked_by(winner) => losses.push(Loss { loser: miss.move, winner })
        :press_already_used => expect game.moves[miss.move].is_allowed(frame)
        else => {}
      }
    }

    expect refused.sorted() == played.refused.sorted()
    expect played.losses.all(loss => losses.has(loss))

    // An allowed one whose press was already spent never competed, and may be told of a winner too.
    if played.chosen is some(made) { spent.extend(made.presses) }
    for loss in losses {
      move = game.moves[loss.loser]
      is_spent = model.latest_presses(move, game.inputs, frame).any(press => spent.has(press))
      expect move.is_allowed(frame) and (played.losses.has(loss) or is_spent)
    }
  }
}

test "each gesture that's dropped is told what beat it, and no other is" (seed: u32) {
  expect_losses_told(any_game(seed, :busy), margin: 0)
}

test "each kept gesture that ends or loses is told so, and no other is" (seed: u32) {
  expect_losses_told(any_game(seed, each(Kind.sets, :sets_and_changes)), margin: 15)
}

// Before each frame, it plays a few frames of the other game, and then restores the state.
fn expect_rollback_repeats(game: Game, guessed: Game, guess_count: Int) {
  expected = game.play().chosen
  reader = games.reader_for(game.moves, game.extra_on(0))
  var state = State<banks>.new(), undisturbed = State<banks>.new()
  for frame, input in game.inputs {
    saved = state
    for guess in frame % 100..frame % 100 + guess_count {
      _ = reader.advance(edit state, guessed.inputs[guess], guessed.set_on(guess))
    }

    state = copy saved
    expect reader.advance(edit state, input, game.set_on(frame)) == expected[frame]
    _ = reader.advance(edit undisturbed, input, game.set_on(frame))
    expect state == undisturbed
  }
}

test "rolling back after a wrong guess gives the same moves on the same frames" (seed: u32) {
  expect_rollback_repeats(any_game(seed, :busy), any_game(seed ^ 1, :busy), guess_count: 8)
}

test "rolling back after wrong inputs and sets gives the same moves on the same frames" (
  seed: u32,
) {
  guessed = any_game(seed ^ 1, each(Kind.sets, :sets_and_changes))
  expect_rollback_repeats(any_game(seed, :sets), guessed, guess_count: 4)
}

// The move, as it would be if it forgave these faults.
fn forgiving(move: PlainMove, faults: [Fault]) -> PlainMove {
  var eased = copy move
  edit timing = eased.timing
  for fault in faults {
    match fault.cause {
      :late_step(_) => timing.step = max(timing.step, move.timing.step + fault.frames)
      :long_slip(_) => timing.slip = max(timing.slip, move.timing.slip + fault.frames)
      :late_press => timing.press += fault.frames
      :slow_chord => timing.chord += fault.frames
      :short_charge(step) => eased.steps[step].charge -= fault.frames
      :missed_step(step) => eased.steps[step].directions.clear()
      :outranked_by(_) | :press_already_used | :not_allowed | :too_early =>
        panic("a gesture that matched has no other faults")
    }
  }

  eased.steps.retain(step => not step.directions.is_empty())
  eased
}

// If several steps share an allowance, less of it may do, by spreading the same frames among them.
fn shares_its_allowance(move: PlainMove, fault: Fault) -> Bool {
  (fault.cause is :late_step(_) and move.steps.size > 2)
    or (fault.cause is :long_slip(_) and move.steps.count(step => step.charge > 0) > 1)
}

// A game of a few moves and its reader. The player may have extra time, which stays as it is.
fn training(seed: u32, most_extra: Int) -> (Game, Reader<banks>) {
  var rng = random.new(seed)
  var game = games.invent(edit rng, move_count: 3, pace: 6, length: 150)
  game.vary_extra_time(edit rng, calm: Int.max_value(), most: most_extra)
  (game, games.reader_for(game.moves, game.extra_on(0)))
}

test "a near miss would have matched with the frames that it names" (seed: u32) {
  (game, reader) = training(seed, most_extra: each(0, 3))
  results = model.results(game.moves, game.inputs)
  var state = State<banks>.new()
  for frame, input in game.inputs {
    _ = reader.advance(edit state, input)
    so_far = game.inputs[..frame + 1]
    for miss in reader.near_misses(state, margin: 5) {
      move = game.moves[miss.move]
      if miss.faults is [Fault { cause: :outranked_by(winner), .. }] {
        // A move can also lose to an earlier try at itself that's still in line.
        expect model.outranks(game.moves, winner, miss.move)
          or (winner == miss.move and results[frame].losses.has(Loss { loser: winner, winner }))
        continue
      }

      if miss.faults == [Fault { cause: :press_already_used }] {
        expect model.matches(move, so_far)[frame]
        expect move.buttons.size > 1 or lets_go_of_a_used_press(game, results, miss.move, frame)
        continue
      }

      expect not miss.faults.is_empty()
      expect miss.faults.all(fault => fault.cause is :missed_step(_) or 1 <= fault.frames <= 5)
      expect model.matches(forgiving(move, miss.faults), so_far)[frame]
      if miss.faults is [only] and only.frames > 0 and not shares_its_allowance(move, only) {
        one_less = Fault { ..only, frames: only.frames - 1 }
        expect not model.matches(forgiving(move, [one_less]), so_far)[frame]
      }
    }
  }
}

// Whether one of a chord's presses has made that move or a better one, or waits in line as that
// move.
fn is_futile(game: Game, results: [FrameResult], id: Int, frame: Int) -> Bool {
  presses = model.latest_presses(game.moves[id], game.inputs, frame)
  owners = results[..frame + 1].filter_map(played => played.chosen)
    + results[frame].line.filter(made => made.id == id)
  presses.size > 1 and owners.any(made => {
    not model.outranks(game.moves, id, made.id) and made.presses.any(press => presses.has(press))
  })
}

test "no failed attempt is reported at a chord that couldn't have had its presses" (seed: u32) {
  (game, reader) = training(seed, most_extra: each(0, 3))
  results = model.results(game.moves, game.inputs)
  var state = State<banks>.new()
  for frame, input in game.inputs {
    _ = reader.advance(edit state, input)
    for miss in reader.near_misses(state) {
      if miss.faults[0].cause is :outranked_by(_) | :press_already_used { continue }
      expect not is_futile(game, results, miss.move, frame)
    }
  }
}

test "an attempt that the margin would have saved is always explained" (seed: u32) {
  (game, reader) = training(seed, most_extra: each(0, 3))
  results = model.results(game.moves, game.inputs)
  var state = State<banks>.new()
  causes = [gestures.Cause.late_step(1), :long_slip(0), :late_press, :slow_chord]
  faults = causes.map(cause => Fault { cause, frames: 3 })
  saved = game.moves.map(move => model.matches(forgiving(move, faults), game.inputs))
  for frame, input in game.inputs {
    _ = reader.advance(edit state, input)
    explained = reader.near_misses(state, margin: 3).map(miss => miss.move)
    for move in 0..game.moves.size {
      if reader.has_matched(state, move) { continue }
      if model.lets_go(game.moves[move], game.inputs, frame) {
        // Only an earlier gesture that's dropped from the line can be reported then.
        expect explained.has(move) == results[frame].losses.any(loss => loss.loser == move)
      } else if saved[move][frame] {
        expect explained.has(move) or is_futile(game, results, move, frame)
      }
    }
  }
}

fn failed_attempts(reader: Reader<banks>, state: State<banks>, id: Int) -> List<List<Fault>> {
  reader.near_misses(state, margin: 4)
    .filter(miss => miss.move == id)
    .map(miss => miss.faults)
    .filter(faults => {
      faults[0].cause is not :outranked_by(_) | :press_already_used | :not_allowed | :too_early
    })
}

// A move that's alone and never allowed has nothing in line, and spends no press.
test "a failed attempt is explained in the same way, whatever happens to other gestures" (
  seed: u32,
) {
  game = games.crowded(seed)
  results = model.results(game.moves, game.inputs)
  for id, move in game.moves {
    (reader, alone) =
      (games.reader_for(game.moves, move.extra[0]), games.reader_for([move], move.extra[0]))
    var state = State<banks>.new(), lone_state = State<banks>.new()
    for frame, input in game.inputs {
      _ = reader.advance(edit state, input, game.set_on(frame))
      _ = alone.advance(edit lone_state, input, MoveSet<banks>.empty())
      expected = failed_attempts(alone, lone_state, 0)
      if expected.is_empty() or is_futile(game, results, id, frame) { continue }
      expect failed_attempts(reader, state, id) == expected
    }
  }
}

test "a wobble is never a near miss of a move with no buttons" (seed: u32) {
  game = any_game(seed, :busy)
  reader = games.reader_for(game.moves)
  var state = State<banks>.new()
  for frame, played in model.results(game.moves, game.inputs) {
    _ = reader.advance(edit state, game.inputs[frame])
    for miss in reader.near_misses(state) {
      move = game.moves[miss.move]

      // An earlier gesture may be dropped from the line on any frame.
      if not move.buttons.is_empty() or played.losses.any(loss => loss.loser == miss.move) {
        continue
      }

      expect not model.is_wobble(move, game.inputs, frame)
    }
  }
}

// One state's size would be rounded up like an allocation's, so this measures many.
test "a state is small" {
  count = 10_000
  expect bytes.memory_size(List.filled(count, State<1>.new())) is some(one) and one / count <= 368
  expect bytes.memory_size(List.filled(count, State<2>.new())) is some(two) and two / count <= 528
}
