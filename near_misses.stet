// Assembles the latest frame's near misses. It first finds which moves had something end on the
// frame, a bank at a time, and then says why, in order of rank.
part of gestures

// The last lanes of a bank's moves that may have a near miss. One move can be in several.
type Endings {
  // A gesture stopped being kept or overdue, or couldn't be kept as it left the line.
  held_back: Lanes,
  // A gesture lost its place in line.
  overtaken: Lanes,
  // A new gesture was made while its move was allowed.
  made: Lanes,
  // The frame could have completed a gesture, and didn't.
  failed: Lanes,
}

inline fn Endings.any(self) -> Lanes { @held_back | @overtaken | @made | @failed }

// The latest frame has to have been read in full.
simd fn Reader.find_near_misses<banks>(
  self,
  state: State<banks>,
  margin: Frames,
) -> List<NearMiss> {
  claim every miss in result { miss.move < @move_count() }

  // With no moves, the owner of an unused lane wouldn't be a move either.
  if not @may_have_endings(state) or @move_count() == 0 { return [] }

  // No attempt is near if it needs a button that's too long unpressed for any chord.
  stale = ~state.recent.pressed_within(u8(faults.near_limit(@catalog.longest_chord, margin)))
  aside = @machine.layout.set_aside(
    state.released,
    button => state.arbiter.holder(state.recap.standing, button),
  )
  overtaken = state.recap.overtaken(@machine)
  var misses = List<NearMiss>(), search = Search.new(state.recent.past(), margin)
  for bank in 0..banks {
    endings = @endings(state, bank, stale, aside[bank], overtaken[bank])
    var left = endings.any()
    while left != 0 {
      lane = masks.first_set_bit(left)
      left = masks.clear_first_set_bit(left)
      rank = Rank<banks>(bank * lane_count + lane)

      // A move's older gestures come before its new one, or its failed attempt.
      if counters.includes(endings.held_back, lane) {
        state.keeper.each_fate(rank, fate => {
          @report(edit misses, rank, @faults_of_fate(state, rank, fate, margin))
        })
      }

      if counters.includes(endings.overtaken, lane) {
        @report(edit misses, rank, @loss(state, rank))
      }

      if counters.includes(endings.made, lane) { @report(edit misses, rank, @loss(state, rank)) }
      if counters.includes(endings.failed, lane) {
        @report(edit misses, rank, @failure(state, rank, edit search))
      }
    }
  }

  misses
}

// With no trigger, a gesture only competes if it was kept, or is finished by letting go.
inline fn Reader.may_have_endings<banks>(self, state: State<banks>) -> Bool {
  change = state.latest_change()
  var triggered: Lanes = 0
  for bank in 0..banks { triggered |= @machine.layout.triggered(bank, change) }
  triggered != 0 or change.released != 0 or state.set_use.involves_keeper
}

// It leaves out the matches that were set `aside`, and the attempts that need a `stale` button.
inline fn Reader.endings<banks>(
  self,
  state: State<banks>,
  bank: Size,
  stale: Buttons,
  aside: Lanes,
  overtaken: Lanes,
) -> Endings {
  require bank < banks

  (layout, change) = (@machine.layout, state.latest_change())
  made = state.progress.matched(layout, bank, change) & ~aside
  failed = layout.triggered(bank, change) & ~layout.needing(bank, stale) & ~made
  if not state.set_use.involves_keeper { return Endings { held_back: 0, overtaken, made, failed } }

  // A match that wasn't allowed went to the keeper instead.
  Endings {
    held_back: state.keeper.with_fates(bank),
    overtaken,
    made: made & ~state.keeper.taken(bank),
    failed,
  }
}

// What has no faults is no near miss.
inline fn Reader.report<banks>(
  self,
  edit misses: List<NearMiss>,
  rank: Rank<banks>,
  take found: List<Fault>,
) {
  if found.is_empty() { return }
  if misses.is_empty() { misses.reserve(8) }
  misses.push(NearMiss { move: @machine.layout.owners[rank], faults: found })
}

inline fn Reader.faults_of_fate<banks>(
  self,
  state: State<banks>,
  rank: Rank<banks>,
  fate: Fate,
  margin: Frames,
) -> List<Fault> {
  match fate {
    :refused => [Fault { cause: :not_allowed }]
    :competed => @loss(state, rank)
    :early_by(frames) => {
      buffer = @machine.buffer(rank)
      if Int(buffer) + frames > faults.near_limit(buffer, margin) { return [] }
      [Fault { cause: :too_early, frames }]
    }
  }
}

// Why a gesture that matched didn't come out, unless it did or still may.
inline fn Reader.loss<banks>(self, state: State<banks>, rank: Rank<banks>) -> List<Fault> {
  match state.recap.verdict(@machine, state.arbiter, rank) {
    :accepted => []
    :outranked_by(winner) => [Fault { cause: :outranked_by(@machine.layout.owners[winner]) }]
    :press_already_used => [Fault { cause: :press_already_used }]
  }
}

// Why an attempt didn't match, unless it was at a chord that no allowance would have saved.
inline fn Reader.failure<banks>(
  self,
  state: State<banks>,
  rank: Rank<banks>,
  edit search: Search,
) -> List<Fault> {
  require @move_count() > 0

  (move, buttons) = (@machine.layout.owners[rank], @machine.buttons[rank])
  if buttons.count_ones() > 1 and state.arbiter.has_used_a_press(rank, buttons) { return [] }
  search.diagnose(@catalog.moves[move], @catalog.steps(move))
}
