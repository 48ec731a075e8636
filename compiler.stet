// Packs gestures into banks of lanes.
import ./bank { Layout }
import ./counters { Lane, lane_count }
import ./input { Buttons, Directions, button_count, direction_count }
import ./motion { Step }
import ./moves { Catalog, CompileError, Gesture, Move }

// A gesture's last lane, counted across all the banks. Gestures are packed in order of priority, so
// the lower rank wins.
pub type Rank<banks> = u32 where it < banks * lane_count

pub data Machine<banks> {
  layout: Layout<banks>,
  // The move that has each rank with its buttons, and the rank of each move.
  owners: [u32; banks * lane_count],
  buttons: [Buttons; banks * lane_count],
  ranks: List<Rank<banks>>,
}

// The lanes that a gesture gets don't depend on any timing, so more time never needs more room.
pub fn compile<banks>(moves: [Move], catalog: Catalog) -> Machine<banks> fails CompileError {
  var by_priority = List.filled_by(moves.size, move => u32(move))
  by_priority.sort_with((a, b) => moves[a].priority > moves[b].priority)

  var ranks = List.filled(moves.size, Rank<banks>(0)), used: Size = 0
  for move in by_priority {
    width = row_width(catalog.gestures[move], catalog.steps(move))
    if width > lane_count { fail :too_many_steps(moves[move].name) }

    // Shifts and carries stop at the end of a bank, so a row can't cross it.
    if used % lane_count + width > lane_count { used = used.round_up(lane_count) }
    used += width
    if used <= banks * lane_count { ranks[move] = Rank<banks>(used - 1) }
  }

  if used > banks * lane_count { fail :needs_banks(used.ceil_div(lane_count)) }

  var layout = Layout<banks> {}, owners = [u32(0); banks * lane_count]
  var buttons = [Buttons(0); banks * lane_count]
  for move, rank in ranks {
    buttons[rank] = catalog.gestures[move].buttons
    owners[rank] = u32(move)
    add_row(edit layout, catalog.gestures[move], catalog.steps(move), rank)
  }

  for bank in 0..banks { combine_buttons(edit layout, bank) }
  Machine { layout, owners, buttons, ranks }
}

fn row_width(gesture: Gesture, steps: [Step]) -> Int {
  steps.sum(step => if step.is_tap() { 1 } else { 3 }) + gesture.buttons.count_ones()
}

// A counter starts at one more than its allowance. A row's last lane has no allowance unless it's
// part of a chord, so its counter only shows that it was hit.
fn add_row<banks>(edit layout: Layout<banks>, gesture: Gesture, steps: [Step], rank: Rank<banks>) {
  timing = gesture.timing
  bank = rank / lane_count
  var lane = Int(rank % lane_count) + 1 - row_width(gesture, steps)
  layout.first[bank] |= bit(lane)
  layout.last[bank] |= bit(rank % lane_count)
  for index, step in steps {
    add_step(edit layout, step, bank, lane, is_first: index == 0)
    if not step.is_tap() {
      layout.starts[bank].values[lane] = timing.slip + 1

      // The frame that starts the fill is a held frame too.
      layout.starts[bank].values[lane + 1] = step.charge - 1
      lane += 2
    }

    after_motion = if gesture.buttons == 0 { 0 } else { timing.press }
    layout.starts[bank].values[lane] = 1
      + if index + 1 < steps.size { timing.step } else { after_motion }
    lane += 1
  }

  if gesture.buttons != 0 { layout.first_button[bank] |= bit(lane) }
  wait = if gesture.buttons.count_ones() > 1 { timing.chord } else { 0 }
  for index in 0..button_count {
    button = Buttons(1) << index
    if gesture.buttons & button == 0 { continue }
    layout.starts[bank].values[lane] = wait + 1
    layout.buttons[bank] |= bit(lane)
    if index < 4 {
      layout.by_low_buttons[button][bank] |= bit(lane)
    } else {
      layout.by_high_buttons[button >> 4][bank] |= bit(lane)
    }

    lane += 1
  }
}

// For a charge, `lane` is its hold.
fn add_step<banks>(edit layout: Layout<banks>, step: Step, bank: Size, lane: Lane, is_first: Bool) {
  for direction in 0..direction_count {
    edit pointed = layout.by_direction[direction]
    if step.directions & (Directions(1) << direction) == 0 {
      if not step.is_tap() { pointed.ticks[bank].values[lane + 1] = 0 }
      continue
    }

    pointed.lanes[bank] |= bit(lane)

    // Below a first lane is a last one or an unused one, which is under 255 once it has ticked.
    if is_first { pointed.thresholds[bank].values[lane] = 255 }
    if step.is_tap() { continue }
    pointed.holds[bank] |= bit(lane)
    pointed.ticks[bank].values[lane] = 0
    pointed.thresholds[bank].values[lane + 2] = 1  // The fill has run out.
    if not is_first { layout.can_rest[direction] = false }
  }
}

// Fills in the lanes for each set of buttons, from those for single buttons.
fn combine_buttons<banks>(edit layout: Layout<banks>, bank: Size) {
  for buttons in 1..16 {
    others = buttons & (buttons - 1)
    lowest = buttons - others
    layout.by_low_buttons[buttons][bank] =
      layout.by_low_buttons[others][bank] | layout.by_low_buttons[lowest][bank]
    layout.by_high_buttons[buttons][bank] =
      layout.by_high_buttons[others][bank] | layout.by_high_buttons[lowest][bank]
  }
}

fn bit(lane: Lane) -> u64 { u64(1) << lane }
