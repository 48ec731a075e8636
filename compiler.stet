// Packs gestures into banks of lanes.
import ./bank { Layout }
import ./counters { Lane, lane_count }
import ./input { Buttons, Direction, button_count, direction_count }
import ./moves { CompileError, Gesture, MoveId }

// A gesture's last lane, counted across all the banks. Gestures are packed in order of priority, so
// the lower rank wins.
pub type Rank = u32

pub data Machine<banks> {
  layout: Layout<banks>,
  // The move that has each rank, and the rank of each move.
  owners: [MoveId; banks * lane_count],
  ranks: List<Rank>,
}

type Role =
  | tap(List<Direction>)
  | hold(List<Direction>)
  | fill(List<Direction>)
  | charged
  | button(Buttons)

// What a lane is for, and the value that its counter restarts at.
type Part { role: Role, start: u8 }

// The lanes that a gesture gets don't depend on any timing, so more time never needs more room.
pub fn compile<banks>(gestures: [Gesture]) -> Machine<banks> fails CompileError {
  rows = gestures.map(gesture => row_for(gesture))
  var by_priority = List.filled_by(gestures.size, move => MoveId(move))
  by_priority.sort_with((a, b) => gestures[a].priority > gestures[b].priority)

  var ranks = List.filled(gestures.size, Rank(0)), used: Size = 0
  for move in by_priority {
    width = rows[move].size
    if width > lane_count { fail :too_many_steps(gestures[move].name) }

    // Shifts and carries stop at the end of a bank, so a row can't cross it.
    if used % lane_count + width > lane_count { used = used.round_up(lane_count) }
    used += width
    ranks[move] = Rank(used - 1)
  }

  if used > banks * lane_count { fail :needs_banks(used.ceil_div(lane_count)) }

  var layout = Layout<banks> {}, owners = [MoveId(0); banks * lane_count]
  for move, rank in ranks {
    owners[rank] = move
    add_row(edit layout, rows[move], rank / lane_count, last: rank % lane_count)
  }

  Machine { layout, owners, ranks }
}

// A counter starts at one more than its allowance. A row's last lane has none unless it's part of a
// chord, so its counter only shows that it was hit.
fn row_for(gesture: Gesture) -> List<Part> {
  timing = gesture.timing
  var row = List<Part>()
  for index, step in gesture.steps {
    is_last = index + 1 == gesture.steps.size
    allowance = u8(
      if not is_last {
        timing.step + 1
      } else if gesture.buttons != 0 {
        timing.press + 1
      } else {
        1
      }
    )
    if step.charge is some(frames) {
      row.push(Part { role: :hold(step.directions), start: u8(timing.slip + 1) })

      // The frame that starts the fill is a held frame too.
      row.push(Part { role: :fill(step.directions), start: u8(frames - 1) })
      row.push(Part { role: :charged, start: allowance })
    } else {
      row.push(Part { role: :tap(step.directions), start: allowance })
    }
  }

  // A lone button has no partner to wait for, so its lane is never live.
  wait = u8(if gesture.buttons.count_ones() > 1 { timing.chord + 1 } else { 1 })
  for index in 0..button_count {
    button = u8(1) << index
    if gesture.buttons & button != 0 { row.push(Part { role: :button(button), start: wait }) }
  }

  row
}

fn add_row<banks>(edit layout: Layout<banks>, row: [Part], bank: Size, last: Lane) {
  first = last + 1 - row.size
  layout.first[bank] |= u64(1) << first
  layout.last[bank] |= u64(1) << last
  if row.find_where(part => part.role is :button(_)) is some(offset) {
    layout.first_button[bank] |= u64(1) << (first + offset)
  }

  for offset, part in row {
    add_part(edit layout, part, bank, first + offset, is_first: offset == 0)
  }
}

fn add_part<banks>(edit layout: Layout<banks>, part: Part, bank: Size, lane: Lane, is_first: Bool) {
  bit = u64(1) << lane
  layout.starts[bank].values[lane] = part.start
  match part.role {
    :tap(directions) | :hold(directions) => {
      for direction in directions {
        edit pointed = layout.by_direction[Int(direction)]
        pointed.lanes[bank] |= bit

        // Below a first lane is a last one or an unused one, which is under 255 once it has ticked.
        if is_first { pointed.thresholds[bank].values[lane] = 255 }
        if part.role is :hold(_) {
          pointed.holds[bank] |= bit
          pointed.ticks[bank].values[lane] = 0
          pointed.thresholds[bank].values[lane + 2] = 1  // The fill has run out.
          if not is_first { pointed.can_rest = false }
        }
      }
    }
    :fill(directions) => {
      for direction in Direction.all {
        layout.by_direction[Int(direction)].ticks[bank].values[lane] =
          u8(Int(directions.has(direction)))
      }
    }
    :charged => {}  // The bank finds it from its hold.
    :button(button) => {
      layout.buttons[bank] |= bit
      for half in 0..16 {
        if u8(half) & button != 0 { layout.by_low_buttons[half][bank] |= bit }
        if u8(half << 4) & button != 0 { layout.by_high_buttons[half][bank] |= bit }
      }
    }
  }
}
