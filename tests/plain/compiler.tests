// Packs moves into banks of lanes.
import gestures { Buttons, CompileError, Direction, MoveId }
import ./bank { Layout, button_count }
import ./counters { Lane, lane_count }
import ./moves { CheckedMove }

// A move's last lane, counted across all the banks. Moves are packed in order of priority, so
// the lower rank wins.
pub type Rank = u32

pub data Machine<banks> {
  layouts: [Layout; banks],
  // The move that has each rank, and the rank of each move.
  owners: [MoveId; banks * lane_count],
  ranks: List<Rank>,
}

type Role = tap(List<Direction>) | hold(List<Direction>) | fill | charged | button(Buttons)

// What a lane is for, and the value that its counter restarts at.
type Part { role: Role, start: u8 }

// The lanes that a move gets don't depend on any timing, so more time never needs more room.
pub fn compile<banks>(checked_moves: [CheckedMove]) -> Machine<banks> fails CompileError {
  rows = checked_moves.map(checked => row_for(checked))
  var by_priority = List.filled_by(checked_moves.size, move => MoveId(move))
  by_priority.sort_with((a, b) => checked_moves[a].priority > checked_moves[b].priority)

  var ranks = List.filled(checked_moves.size, Rank(0)), used: Size = 0
  for move in by_priority {
    width = rows[move].size
    if width > lane_count { fail :too_many_steps(checked_moves[move].name) }

    // Shifts and carries stop at the end of a bank, so a row can't cross it.
    if used % lane_count + width > lane_count { used = used.round_up(lane_count) }
    used += width
    ranks[move] = Rank(used - 1)
  }

  if used > banks * lane_count { fail :needs_banks(used.ceil_div(lane_count)) }

  var layouts = [Layout {}; banks], owners = [MoveId(0); banks * lane_count]
  for move, rank in ranks {
    owners[rank] = move
    add_row(edit layouts[rank / lane_count], rows[move], last: rank % lane_count)
    if checked_moves[move].on_release {
      layouts[rank / lane_count].on_release |= u64(1) << (rank % lane_count)
    }

    for left in Direction.all {
      if not checked_moves[move].wobbles_from(left) { continue }
      layouts[rank / lane_count].wobbles[Int(left)] |= u64(1) << (rank % lane_count)
    }
  }

  Machine { layouts, owners, ranks }
}

fn row_for(checked: CheckedMove) -> List<Part> {
  timing = checked.timing
  var row = List<Part>()
  for index, step in checked.steps {
    allowance = u8(if index + 1 < checked.steps.size { timing.step } else { timing.press })
    if step.charge is some(frames) {
      // After the longest slip, the stick is back one frame later.
      row.push(Part { role: :hold(step.directions), start: u8(timing.slip + 1) })

      // The frame that starts the fill and the one that finds it done are held frames too.
      row.push(Part { role: :fill, start: u8(frames - 2) })
      row.push(Part { role: :charged, start: allowance })
    } else {
      row.push(Part { role: :tap(step.directions), start: allowance })
    }
  }

  // A lone button has no partner to wait for, so its lane is never live.
  wait = u8(if checked.buttons.count_ones() > 1 { timing.chord } else { 0 })
  for index in 0..button_count {
    button = u8(1) << index
    if checked.buttons & button != 0 { row.push(Part { role: :button(button), start: wait }) }
  }

  row
}

fn add_row(edit layout: Layout, row: [Part], last: Lane) {
  first = last + 1 - row.size
  layout.first |= u64(1) << first
  layout.last |= u64(1) << last
  if row.find_where(part => part.role is :button(_)) is some(offset) {
    layout.first_button |= u64(1) << (first + offset)
  }

  for offset, part in row { add_part(edit layout, part, first + offset) }
}

fn add_part(edit layout: Layout, part: Part, lane: Lane) {
  bit = u64(1) << lane
  layout.starts.values[lane] = part.start
  match part.role {
    :tap(directions) | :hold(directions) => {
      for direction in directions { layout.by_direction[Int(direction)] |= bit }
      if part.role is :hold(_) { layout.holds |= bit }
    }
    :fill | :charged => {}  // The bank finds these from their hold.
    :button(button) => {
      layout.buttons |= bit
      for buttons in 0..layout.by_buttons.size {
        if u8(buttons) & button != 0 { layout.by_buttons[buttons] |= bit }
      }
    }
  }
}
