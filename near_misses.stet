// Assembles the latest frame's near misses.
part of gestures

// A move's kept gesture comes before anything else that's said of it.
fn Reader.near_misses_with_set<banks>(self, state: State<banks>, margin: Frames) -> List<NearMiss> {
  if @move_count() == 0 { return [] }
  var misses = @find_near_misses(state, margin)
  state.keeper.each_fate((rank, fate) => {
    invariant every miss in misses { miss.move < @move_count() }

    found = match fate {
      :refused => [Fault { cause: :not_allowed }]
      :competed => @loss(state, rank)
      :early_by(frames) => {
        buffer = @machine.buffer(rank)
        if Int(buffer) + frames > search.limit(buffer, margin) { return }
        [Fault { cause: :too_early, frames }]
      }
    }

    if found.is_empty() { return }
    place = misses.find_where(miss => @machine.ranks[miss.move] >= rank) else misses.size
    misses.insert(place, NearMiss { move: @machine.layout.owners[rank], faults: found })
  })

  misses
}

simd fn Reader.find_near_misses<banks>(
  self,
  state: State<banks>,
  margin: Frames,
) -> List<NearMiss> {
  claim every miss in result { miss.move < @move_count() }

  change = state.latest_change()
  var triggered = [Lanes(0); banks], any: Lanes = 0
  for bank in 0..banks {
    triggered[bank] = @machine.layout.triggered(bank, change)
    any |= triggered[bank]
  }

  // With no trigger, a gesture only competes if it was kept, or is finished by letting go.
  if any == 0 and change.released == 0 and not state.set_use.involves_keeper { return [] }

  // With no moves, the owner of an unused lane wouldn't be a move either.
  if @move_count() == 0 { return [] }

  // No attempt is near if it needs a button that's too long unpressed for any chord.
  stale = ~state.recent.pressed_within(u8(search.limit(@catalog.longest_chord, margin)))
  aside = @machine.layout.set_aside(
    change.released,
    button => state.arbiter.holder(state.recap.standing, button),
  )
  overtaken = state.recap.overtaken(@machine)
  var misses = List<NearMiss>(), attempts = Search.new(state.recent.past(), margin)
  for bank in 0..banks {
    made = state.progress.matched(@machine.layout, bank, change) & ~aside[bank]
    tried = made | (triggered[bank] & ~@machine.layout.needing(bank, stale))
    var left = overtaken[bank] | tried
    while left != 0 {
      lane = masks.first_set_bit(left)
      left = masks.clear_first_set_bit(left)
      rank = Rank<banks>(bank * lane_count + lane)
      move = @machine.layout.owners[rank]
      buttons = @machine.buttons[rank]

      // A move may lose its place in line on the frame that it's tried again.
      if counters.includes(overtaken[bank], lane) {
        misses.push(NearMiss { move, faults: @loss(state, rank) })
      }

      if not counters.includes(tried, lane) { continue }
      found = if counters.includes(made, lane) {
        // A match that wasn't allowed went to the keeper instead.
        if state.set_use.involves_keeper and state.keeper.has_taken(rank) { continue }
        @loss(state, rank)
      } else if buttons.count_ones() > 1 and state.arbiter.has_used_a_press(rank, buttons) {
        List<Fault>()
      } else {
        attempts.diagnose(@catalog.moves[move], @catalog.steps(move))
      }

      if found.is_empty() { continue }
      if misses.is_empty() { misses.reserve(8) }
      misses.push(NearMiss { move, faults: found })
    }
  }

  misses
}

// Why a gesture that matched didn't come out, unless it did or still may.
inline fn Reader.loss<banks>(self, state: State<banks>, rank: Rank<banks>) -> List<Fault> {
  match state.recap.verdict(@machine, state.arbiter, rank) {
    :accepted => []
    :outranked_by(winner) => [Fault { cause: :outranked_by(@machine.layout.owners[winner]) }]
    :press_already_used => [Fault { cause: :press_already_used }]
  }
}
