// Keeps the gestures that matched while their moves weren't allowed. A move has at most one, in the
// last lane of its row, so a bank's are all handled together.
import ./arbiter { Match }
import ./bank { Layout }
import ./compiler { Machine, Rank }
import ./counters { Counters, Lanes, lane_count }
import ./input { Buttons }
import ./move_set { MoveSet }

pub type Keeper<banks> {
  // For how many more frames each kept gesture's buffer lasts.
  clocks: [Counters; banks] = [Counters {}; banks],
  kept: [Lanes; banks] = [0; banks],
}

Keeper is Equal

pub fn Keeper.new<banks>() -> Keeper<banks> { Keeper<banks> {} }

// Takes a match that has left the line, as a frame begins.
pub inline fn Keeper.take_back<banks>(edit self, waiting: Match<banks>) {
  if waiting.buffer == 0 { return }
  (bank, lane) = (waiting.rank / lane_count, waiting.rank % lane_count)
  @clocks[bank].values[lane] = waiting.buffer
  @kept[bank] |= u64(1) << lane
}

// Takes in a frame's matches and presses. Keeps the gestures that aren't allowed, and returns those
// that compete, whether they're new or were kept.
pub inline fn Keeper.sift<banks>(
  edit self,
  machine: Machine<banks>,
  matched: [Lanes; banks],
  pressed: Buttons,
  unspent: Buttons,
  set: MoveSet<banks>,
) -> [Lanes; banks] {
  layout = machine.layout
  var rivals = [Lanes(0); banks]
  for bank in 0..banks {
    ticked = @clocks[bank].minus(Counters { values: [1; lane_count] })
    @clocks[bank].set(ticked.only(~matched[bank]).restarted(matched[bank], machine.buffers[bank]))

    gestures = matched[bank] | (@kept[bank] & ~layout.needing(bank, pressed))
    allowed = layout.allowed(bank, gestures, set)
    @kept[bank] = gestures & ~allowed
    rivals[bank] = allowed & ~layout.needing(bank, ~unspent)
  }

  rivals
}

// What's left of the buffer of a gesture that `sift` has just returned.
pub inline fn Keeper.buffer<banks>(self, rank: Rank<banks>) -> u8 {
  @clocks[rank / lane_count].values[rank % lane_count]
}

// Ends the gestures whose buffers are over, or that have a press which is now spent.
pub inline fn Keeper.end_frame<banks>(edit self, layout: Layout<banks>, unspent: Buttons) {
  for bank in 0..banks {
    @kept[bank] &= @clocks[bank].running() & ~layout.needing(bank, ~unspent)
  }
}
