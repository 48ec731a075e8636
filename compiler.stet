// Packs gestures into banks of lanes.
import ./bank { Layout }
import ./counters { Lane, lane_count }
import ./input { Buttons, Directions, button_count, direction_count }
import ./jobs { Job }
import ./moves { Catalog, CompileError, Gesture, Move, MoveId }

// A gesture's last lane, counted across all the banks. Gestures are packed in order of priority, so
// the lower rank wins.
pub type Rank<banks> = u32 where it < banks * lane_count

pub data Machine<banks> {
  layout: Layout<banks>,
  // The move that has each rank with its buttons, and the rank of each move.
  owners: [u32; banks * lane_count],
  buttons: [Buttons; banks * lane_count],
  ranks: List<Rank<banks>>,
}

// The lanes that a gesture gets don't depend on any timing, so more time never needs more room.
pub fn compile<banks>(moves: [Move], catalog: Catalog) -> Machine<banks> fails CompileError {
  require catalog.gestures.size == moves.size

  ranks = place<banks>(moves, List.filled_by(moves.size, move => row_width(catalog, move)))
  var layout = Layout<banks>.new()
  var owners = [u32(0); banks * lane_count], buttons = [Buttons(0); banks * lane_count]
  for move, rank in ranks {
    owners[rank] = u32(move)
    buttons[rank] = catalog.gestures[move].buttons
    add_row(edit layout, catalog, move, rank)
  }

  Machine { layout, owners, buttons, ranks }
}

// Finds each move's rank, from the widths of their rows.
fn place<banks>(moves: [Move], widths: [Size]) -> List<Rank<banks>> fails CompileError {
  require widths.size == moves.size

  var by_priority = List.filled_by(moves.size, move => Size(move))
  by_priority.sort_with((a, b) => moves[a].priority > moves[b].priority)

  var ranks = List.filled(moves.size, Rank<banks>(0)), used = 0
  for move in by_priority {
    width = widths[move]
    if width > lane_count { fail :too_many_steps(moves[move].name) }

    // Shifts and carries stop at the end of a bank, so a row can't cross it.
    if used % lane_count + width > lane_count { used = used.round_up(lane_count) }
    used += width
    if used <= banks * lane_count { ranks[move] = Rank<banks>(used - 1) }
  }

  if used > banks * lane_count { fail :needs_banks(used.ceil_div(lane_count)) }
  ranks
}

fn row_width(catalog: Catalog, move: MoveId) -> Size {
  require move < catalog.gestures.size

  steps = catalog.steps(move)
  steps.size
    + 2 * steps.count(step => not step.is_tap())
    + catalog.gestures[move].buttons.count_ones()
}

// A counter starts at one more than its allowance. A row's last lane has no allowance unless it's
// part of a chord, so its counter only shows that it was hit.
fn add_row<banks>(edit layout: Layout<banks>, catalog: Catalog, move: MoveId, rank: Rank<banks>) {
  require move < catalog.gestures.size

  Gesture { buttons, timing, .. } = catalog.gestures[move]
  steps = catalog.steps(move)
  bank = rank / lane_count
  var lane = Int(rank % lane_count) + 1 - row_width(catalog, move)
  for index, step in steps {
    job = Job { move, index, directions: step.directions }
    is_first = index == 0
    ends_motion = index == steps.size - 1
    start = 1 + if not ends_motion { timing.step } else if buttons != 0 { timing.press } else { 0 }
    if step.is_tap() {
      layout.add(bank, lane, Job {
        ..job,
        kind: :tap,
        start,
        is_first,
        is_last: ends_motion and buttons == 0,
      })

      lane += 1
    } else {
      layout.add(bank, lane, Job { ..job, kind: :hold, start: timing.slip + 1, is_first })

      // The frame that starts the fill is a held frame too.
      layout.add(bank, lane + 1, Job { ..job, kind: :fill, start: step.charge - 1 })
      layout.add(bank, lane + 2, Job { ..job, kind: :full, start })
      lane += 3
    }
  }

  start = 1 + if buttons.count_ones() > 1 { timing.chord } else { 0 }
  for index in 0..button_count {
    button = Buttons(1) << index
    if buttons & button == 0 { continue }
    is_first_button = buttons & (button - 1) == 0
    is_first = is_first_button and steps.is_empty()
    is_last = buttons >> index == 1
    layout.add(bank, lane, Job {
      kind: :button,
      move,
      index,
      start,
      is_first,
      is_last,
      is_first_button,
    })

    lane += 1
  }
}
