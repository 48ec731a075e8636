// Keeps the gestures that matched while their moves weren't allowed. A move has at most one, in the
// last lane of its row, so a bank's are all handled together.
//
// One whose buffer has run out is *overdue*. It never competes, and is only remembered to say how
// early it was, until its move is allowed or it would have ended anyway.
import ./arbiter { Match, hopeless }
import ./bank { Change, Layout }
import ./compiler { Machine, Rank }
import ./counters { Counters, Lanes, lane_count }
import ./input { Buttons }
import ./move_set { MoveSet }
import ./proofs/lane_spec/board { Board, is_chained, needs }
import ./proofs/lane_spec/sifting { Sifting, if_lasting, still_kept }
import ./proofs/lane_spec/snapshot

// An overdue gesture's clock counts down from here, which tells how long ago its buffer ran out.
const overdue_start = 255

pub type Keeper<banks> {
  // For how many more frames a kept gesture's buffer lasts, or an overdue one's clock.
  pub readonly clocks: [Counters; banks] = [Counters {}; banks],
  kept: [Lanes; banks] = [0; banks],
  overdue: [Lanes; banks] = [0; banks],
  // What has happened since `begin_frame`, for near misses: the kept gestures that ended without
  // competing, the kept or overdue ones whose turn came, and any that ended as they left the line.
  refused: [Lanes; banks] = [0; banks],
  woken: [Lanes; banks] = [0; banks],
  turned_away: [Rank<banks>?; 2] = [none, none],
}

Keeper is Equal

pub fn Keeper.new<banks>() -> Keeper<banks> { Keeper<banks> {} }

// Begins a frame by taking the matches that have left the line.
pub inline fn Keeper.begin_frame<banks>(edit self, dismissed: [Match<banks>?; 2]) {
  claim @lanes() == taken_back(taken_back((old self).lanes(), dismissed[0]), dismissed[1])

  // Those whose turn came only stayed overdue so that their frame could explain them.
  for bank in 0..banks { @overdue[bank] &= ~@woken[bank] }
  @take_back(dismissed[0], place: 0)
  @take_back(dismissed[1], place: 1)
}

inline fn Keeper.take_back<banks>(edit self, dismissed: Match<banks>?, place: Size) {
  require place < 2
  claim @lanes() == taken_back((old self).lanes(), dismissed)

  @turned_away[place] = none
  waiting = dismissed else return
  (bank, lane) = (waiting.rank / lane_count, waiting.rank % lane_count)
  if waiting.buffer > 0 {
    @clocks[bank].values[lane] = u8(waiting.buffer)
    @kept[bank] |= u64(1) << lane
    return
  }

  @turned_away[place] = waiting.rank

  // The lane may already have a later match of the same move.
  if waiting.buffer == hopeless or counters.includes(@kept[bank], lane) { return }
  @clocks[bank].values[lane] = u8(overdue_start + waiting.buffer)
  @overdue[bank] |= u64(1) << lane
}

// Takes in a frame's presses, and its matches that aren't set aside. Keeps the gestures that aren't
// allowed, and returns those that compete, whether they're new or were kept.
pub inline fn Keeper.sift<banks>(
  edit self,
  machine: Machine<banks>,
  matched: [Lanes; banks],
  pressed: Buttons,
  unspent: Buttons,
  set: MoveSet<banks>,
  sifting: ProofOnly<Sifting>,
) -> [Lanes; banks] {
  proved require sifting.board.jobs == machine.layout.jobs and sifting.buffers == machine.buffers
  proved require sifting.change.pressed == pressed and sifting.unspent == unspent
  proved require sifting.set == set.members() and sifting.kept == @lanes()
  proved require every bank in 0..banks {
    every lane in 0..lane_count {
      at = bank * lane_count + lane
      needs(sifting.board.jobs, ~unspent, at) or has_bit(matched[bank], lane) == sifting.is_new(at)
    }
  }

  claim @lanes() == sifting.barred()
  claim every bank in 0..banks {
    is_sifted(sifting, bank * lane_count, @clocks[bank], @kept[bank], result[bank])
  }

  layout = machine.layout
  var rivals = [Lanes(0); banks]
  for bank in 0..banks {
    invariant every done in 0..bank {
      is_sifted(sifting, done * lane_count, @clocks[done], @kept[done], rivals[done])
    }

    invariant every left in bank..banks {
      @clocks[left] == (old self).clocks[left] and @kept[left] == (old self).kept[left]
    }

    ticked = @clocks[bank].minus(Counters { values: [1; lane_count] })
    @clocks[bank].set(ticked.only(~matched[bank]).restarted(matched[bank], machine.buffers[bank]))

    spent = layout.needing(bank, ~unspent)
    intact = ~(matched[bank] | layout.needing(bank, pressed) | spent)
    @overdue[bank] &= intact
    earlier = (@kept[bank] & intact) | @overdue[bank]
    allowed = layout.allowed(bank, matched[bank] | earlier, set)
    @woken[bank] = earlier & allowed

    // A gesture that's replaced by a new match goes without a word. A match with a spent press can
    // neither compete nor be kept.
    @refused[bank] = (@kept[bank] & ~intact & ~matched[bank]) | (matched[bank] & spent & ~allowed)
    gestures = (matched[bank] & ~spent) | (@kept[bank] & intact)
    @kept[bank] = gestures & ~allowed
    rivals[bank] = gestures & allowed
  }

  rivals
}

// What's left of the buffer of a gesture that `sift` has just returned.
pub inline fn Keeper.buffer<banks>(self, rank: Rank<banks>) -> u8 {
  @clocks[rank / lane_count].values[rank % lane_count]
}

// Ends the gestures whose buffers are over, or that have a press which is now spent.
pub inline fn Keeper.end_frame<banks>(edit self, layout: Layout<banks>, unspent: Buttons) {
  spec before = (old self).lanes()
  proved require is_chained(layout.jobs)
  claim @lanes() == still_kept(before, layout.jobs, unspent)

  for bank in 0..banks {
    invariant every done in 0..bank {
      every lane in 0..lane_count {
        left_in(@clocks[done], @kept[done], lane)
          == if_lasting(before, layout.jobs, unspent, done * lane_count + lane)
      }
    }

    if @kept[bank] == 0 { continue }
    (running, spent) = (@clocks[bank].running(), layout.needing(bank, ~unspent))
    ended = @kept[bank] & (~running | spent)
    @kept[bank] &= ~ended
    @refused[bank] |= ended
    @overdue[bank] |= ended & ~spent
    @clocks[bank].set(@clocks[bank].restarted(ended, Counters {
      values: [overdue_start; lane_count],
    }))
  }
}

// Of a bank's matches on the latest frame, these were kept, even if they then ended.
pub inline fn Keeper.taken<banks>(self, bank: Size) -> Lanes {
  require bank < banks

  @kept[bank] | @refused[bank]
}

// What became of a gesture that stopped being kept or overdue on the latest frame, or that ended as
// it left the line.
pub type Fate = refused | competed | early_by(u8)

// The lanes of a bank that have any such gesture.
pub inline fn Keeper.with_fates<banks>(self, bank: Size) -> Lanes {
  require bank < banks

  var lanes = @refused[bank] | @woken[bank]
  for place in @turned_away {
    if place is some(rank) and rank / lane_count == bank { lanes |= u64(1) << (rank % lane_count) }
  }

  lanes
}

// A move can have several, since its gestures may have been both in line and kept.
pub inline fn Keeper.each_fate<banks>(self, rank: Rank<banks>, visit: fn(Fate)) {
  for place in @turned_away {
    if place == rank { visit(:refused) }
  }

  (bank, lane) = (rank / lane_count, rank % lane_count)
  if counters.includes(@refused[bank], lane) {
    visit(:refused)
  } else if counters.includes(@woken[bank] & @overdue[bank], lane) {
    visit(:early_by(overdue_start - @clocks[bank].values[lane]))
  } else if counters.includes(@woken[bank], lane) {
    visit(:competed)
  }
}

// What's left of each kept gesture's buffer, as the lane spec has it.
pub spec fn Keeper.lanes<banks>(self) -> [Int?] { kept_in(@clocks, @kept) }

spec fn kept_in(clocks: [Counters], kept: [Lanes]) -> [Int?] {
  opaque

  spec count = min(clocks.size, kept.size) * lane_count
  claim result.size == count
  claim every lane in 0..count {
    result[lane] == left_in(clocks[lane / lane_count], kept[lane / lane_count], lane % lane_count)
  }

  range_list(0, min(clocks.size, kept.size) * lane_count)
    .map(lane => left_in(clocks[lane / lane_count], kept[lane / lane_count], lane % lane_count))
}

spec fn left_in(clocks: Counters, kept: Lanes, lane: Int) -> Int? {
  if 0 <= lane < lane_count and has_bit(kept, lane) { Int(clocks.values[lane]) } else { none }
}

spec fn taken_back<banks>(kept: [Int?], place: Match<banks>?) -> [Int?] {
  snapshot.take_back(kept, arbiter.in_line(place, 0, 0))
}

// Whether a bank has the gestures that the lane spec keeps, and those that compete there.
pub spec fn is_sifted(
  sifting: Sifting,
  base: Int,
  clocks: Counters,
  kept: Lanes,
  rivals: Lanes,
) -> Bool {
  every lane in 0..lane_count {
    left_in(clocks, kept, lane) == sifting.if_barred(base + lane)
      and has_bit(rivals, lane) == sifting.competes(base + lane)
      and (not has_bit(rivals, lane) or sifting.gesture(base + lane) == Int(clocks.values[lane]))
  }
}
