// The bit-parallel state machine. A bank runs 64 lanes at once, each with a bit and a counter.
//
// A move has a row of neighboring lanes: its steps, lowest first, and then its buttons. An input
// *hits* a lane when it does what that lane asks. That restarts the lane's counter at its
// allowance, and the lane is *live* until the counter runs out. A live lane lets the one above it
// be hit.
//
// A charge takes three lanes. Its *hold* is live until the stick has been away for too long, its
// *fill* counts the frames that are still to be held, and the third is hit once it's full.
//
// A bank never hears which move was chosen, so a match depends only on the inputs and the move's
// own timing. That's why more time can't take a match away.
import gestures { Buttons, Direction }
import ./counters { Counters, Lanes }

pub const direction_count = 9
pub const button_count = 8

// What the lanes are for. It never changes during play.
pub data Layout {
  // The lanes that ask for each direction, and for any of each set of buttons.
  by_direction: [Lanes; direction_count] = [0; direction_count],
  by_buttons: [Lanes; 1 << button_count] = [0; 1 << button_count],
  // The last lanes of gestures that aren't completed by leaving each direction.
  wobbles: [Lanes; direction_count] = [0; direction_count],
  // The two ends of each move's row.
  first: Lanes = 0,
  last: Lanes = 0,
  // The first lane of each charge.
  holds: Lanes = 0,
  // The button lanes, and the lowest of them in each row.
  buttons: Lanes = 0,
  first_button: Lanes = 0,
  // The buttons that can be let go instead of pressed.
  on_release: Lanes = 0,
  starts: Counters = Counters {},
}

// How a frame's input differs from the one before.
pub data Change {
  left: Direction,
  stick: Direction,
  has_moved: Bool,
  pressed: Buttons,
  released: Buttons,
}

pub data Bank {
  counters: Counters = Counters {},
  live: Lanes = 0,
  // The last lane of each gesture that matched on the latest frame.
  matched: Lanes = 0,
}

pub inline fn Bank.advance(edit self, layout: Layout, change: Change) {
  pointed = layout.by_direction[Int(change.stick)]
  entered = if change.has_moved { pointed } else { 0 }

  // A motion's first direction can be held for any time. The others count when the stick arrives.
  reached = (pointed & layout.first) | (entered & (@live <<% 1))
  still_held = pointed & layout.holds & @live
  fill_begun = (reached & layout.holds & ~@live) <<% 1
  filling = still_held <<% 1
  charged = (filling & ~@live) <<% 1
  steps = reached | still_held | charged

  ready = (((steps | @live) <<% 1) | layout.first) & layout.first_button
  pressed = layout.by_buttons[change.pressed]
  presses = pressed & layout.buttons_from(ready)

  // Only a button's latest press counts, so a new one clears its lanes even where it doesn't hit.
  gathered = presses | (@live & layout.buttons & ~pressed)
  chords = layout.with_all_buttons(gathered) & layout.with_any_button(presses)
  @matched = chords | (steps & entered & layout.last & ~layout.wobbles[Int(change.left)])
  @matched |= ready & layout.on_release & layout.by_buttons[change.released]

  // A slip allowance only runs while the stick is away, and a fill only while it's there.
  paused = still_held | ((layout.holds <<% 1) & ~filling)
  restart = steps | fill_begun | presses
  @live = @counters.advance(layout.starts, restart, clear: pressed, tick: ~paused)
}

// The last lane of each chord that could still use one of these presses on the next frame.
pub inline fn Bank.open_chords(self, layout: Layout, presses: Buttons) -> Lanes {
  layout.with_any_button(@live & layout.by_buttons[presses])
}

// The helpers below work on all rows at once, by sending a carry up through each row's buttons.
// Leaving out the last button gives the carry a place to stop, short of the next row.
inline fn Layout.carriers(self) -> Lanes { @buttons & ~@last }

// Widens some rows' first buttons to all of their buttons.
inline fn Layout.buttons_from(self, first_buttons: Lanes) -> Lanes {
  (@carriers() +% first_buttons) ^ @carriers()
}

// The last lane of each row whose buttons are all among these button lanes.
inline fn Layout.with_all_buttons(self, lanes: Lanes) -> Lanes {
  ((lanes & @carriers()) +% @first_button) & lanes & @last
}

// The last lane of each row that has one of these button lanes.
inline fn Layout.with_any_button(self, lanes: Lanes) -> Lanes {
  (((lanes & @carriers()) +% @carriers()) | lanes) & @last
}
