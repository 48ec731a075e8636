// The rules about gestures that are dropped, early or set aside, tried on made-up games with sets.
import gestures { ExtraTime, State }
import random
import ./games { Game, banks }
import ./model { FrameResult }

// How many of a move's gestures are allowed, and end on this frame without coming out. It counts
// those that were in line, were kept or are new, less those that come out or are left in line.
fn dropped_count(
  game: Game,
  results: [FrameResult],
  id: Int,
  frame: Int,
  has_matched: Bool,
) -> Int {
  if not game.moves[id].is_allowed(frame) { return 0 }
  played = results[frame]
  (results.get(frame - 1)?.line.count(made => made.id == id) else 0)
    + Int(played.woken.has(id))
    + Int(has_matched and not played.set_aside.has(id))
    - Int(played.chosen?.id == id)
    - played.line.count(made => made.id == id)
}

test "each gesture that's dropped has a near miss of its own" (seed: u32) {
  game = games.crowded(seed)
  reader = games.reader_for(game.moves, game.extra_on(0))
  results = model.results(game.moves, game.inputs)
  var state = State<banks>.new()
  for frame, input in game.inputs {
    _ = reader.advance(edit state, input, game.set_on(frame))
    told = reader.near_misses(state, margin: 0)
      .filter(miss => miss.faults[0].cause is :outranked_by(_) | :press_already_used)
    for id in 0..game.moves.size {
      dropped = dropped_count(game, results, id, frame, reader.has_matched(state, id))
      expect told.count(miss => miss.move == id) == dropped
    }
  }
}

// Whether a move's latest gesture would compete on this frame, if it alone had more buffer.
fn would_compete(game: Game, results: [FrameResult], id: Int, frame: Int, more: Int) -> Bool {
  var moves = copy game.moves
  matched = model.matches(moves[id], game.inputs)
  made = List
      .filled_by(frame + 1, at => matched[at] and not results[at].set_aside.has(id))
      .find_last_where(is_made => is_made)
    else panic("it never matched")
  moves[id].extra = List.filled(made, ExtraTime {}) + [ExtraTime { buffer: more }]
  model.results(moves, game.inputs[..frame + 1])[frame].woken.has(id)
}

test "a gesture is too early by just the buffer that it lacked" (seed: u32) {
  var rng = random.new(seed), game = games.invent(edit rng, move_count: 4, pace: 6, length: 80)
  game.vary_allowed(edit rng, calm: 5)
  reader = games.reader_for(game.moves)
  results = model.results(game.moves, game.inputs)
  var state = State<banks>.new()
  for frame, played in results {
    _ = reader.advance(edit state, game.inputs[frame], game.set_on(frame))
    early = reader.near_misses(state, margin: 4).filter(miss => miss.faults[0].cause is :too_early)
    expect early.map(miss => (Int(miss.move), miss.faults[0].frames)).sorted()
      == played.early.filter(((_, frames)) => frames <= 4).sorted()

    for miss in early {
      expect would_compete(game, results, miss.move, frame, more: miss.faults[0].frames)
      expect not would_compete(game, results, miss.move, frame, more: miss.faults[0].frames - 1)
    }
  }
}

// Whether the latest press of a move's one button has made a move that's at least as good before
// this frame, or is in line as one that's still allowed.
fn is_taken(game: Game, results: [FrameResult], id: Int, frame: Int) -> Bool {
  press = model.latest_presses(game.moves[id], game.inputs, frame)[0]
  holders = results[..frame].filter_map(played => played.chosen)
    + results[frame - 1].line.filter(made => game.moves[made.id].is_allowed(frame))
  holders.any(made => made.presses.has(press) and not model.outranks(game.moves, id, made.id))
}

// It plays with and without a move's option, until the player has a use for it.
test "letting go of a press that has its move changes no move and no near miss" (seed: u32) {
  var rng = random.new(seed), game = games.invent(edit rng, move_count: 8, pace: 6, length: 200)
  game.vary_extra_time(edit rng, calm: Int.max_value(), most: 12)
  if rng.below(3) > 0 { game.vary_allowed(edit rng, calm: 8) }
  for id, move in game.moves {
    if move.steps.is_empty() or move.buttons.size != 1 { continue }
    var moves = copy game.moves
    moves[id].on_release = true
    eased = games.reader_for(moves, move.extra[0])
    moves[id].on_release = false
    strict = games.reader_for(moves, move.extra[0])
    results = model.results(moves, game.inputs)
    var one = State<banks>.new(), other = State<banks>.new()
    for frame, input in game.inputs {
      expected = strict.advance(edit one, input, game.set_on(frame))
      chosen = eased.advance(edit other, input, game.set_on(frame))
      lets_go = eased.has_matched(other, id) and not strict.has_matched(one, id)
      if lets_go and not is_taken(game, results, id, frame) { break }
      expect chosen == expected
      expect eased.near_misses(other) == strict.near_misses(one)
    }
  }
}
