// Packs moves into banks of lanes.
import ./bank { Layout }
import ./counters { Counters, Lane, lane_count, value_at }
import ./input { Buttons, Directions, button_count, direction_count }
import ./jobs { Job, Kind }
import ./motion { Step }
import ./moves { Catalog, CheckedMove, CompileError, ExtraTime, Move, MoveId }
import ./notation { WrittenStep, steps_of }
import ./proofs/chains { wired_is_chained }
import ./proofs/lane_spec/board { is_chained }
import ./proofs/lane_spec/wiring {
  are_ranks, buttons_from, has_rows, is_in_row, is_placed, is_wired, job_at, lanes_of, width_of,
}
import ./rules { outranks }

part proofs/rows

// A move's last lane, counted across all the banks. Moves are packed in order of priority, so
// the lower rank wins.
pub type Rank<banks> = u32 where it < banks * lane_count

pub type Machine<banks> {
  pub readonly layout: Layout<banks>,
  // The buttons and the buffer of the move that has each rank, and the rank of each move.
  pub readonly buttons: [Buttons; banks * lane_count],
  pub readonly buffers: [Counters; banks],
  pub readonly ranks: List<Rank<banks>>,
}
  claim is_chained(@layout.jobs)

pub inline fn Machine.buffer<banks>(self, rank: Rank<banks>) -> u8 {
  @buffers[rank / lane_count].values[rank % lane_count]
}

// The lanes that a move gets don't depend on any timing, so more time never needs more room.
pub fn compile<banks>(
  moves: [Move],
  extra: ProofOnly<ExtraTime>,
  catalog: Catalog,
) -> Machine<banks> fails CompileError {
  require catalog.moves.size == moves.size
  proved require catalog.describes(moves, extra)
  claim if succeeds {
    result.ranks.size == moves.size and result.is_for(moves, extra)
  }

  widths = List.filled_by(catalog.moves.size, move => row_width(catalog, move))
  prove every id, move in moves { widths[id] == width_of(move) } by {
    width_is_as_written(catalog, id, move, extra)
  }

  ranks = place<banks>(moves, widths)
  var layout = Layout<banks>.new()
  var buttons = [Buttons(0); banks * lane_count], buffers = [Counters {}; banks]
  for move, rank in ranks {
    invariant has_rows(layout.jobs, ranks, moves, extra, move)

    // No later row writes over an earlier one's rank.
    invariant every id in 0..move {
      buttons[ranks[id]] == moves[id].buttons
        and value_at(buffers, ranks[id]) == moves[id].timing.buffer + extra.buffer
    }

    prove every id in 0..move { outranks(moves, id, move) or outranks(moves, move, id) }
    buttons[rank] = catalog.moves[move].buttons
    buffers[rank / lane_count].values[rank % lane_count] = catalog.moves[move].timing.buffer
    add_row(
      edit layout,
      catalog,
      move,
      rank,
      proof_only(Row { id: move, move: moves[move], extra, rank }),
    )
  }

  proof wired_is_chained(layout.jobs, ranks, moves, extra)
  Machine { layout, buttons, buffers, ranks }
}

// Finds each move's rank, from the widths of their rows.
fn place<banks>(moves: [Move], widths: [Size]) -> List<Rank<banks>> fails CompileError {
  require widths.size == moves.size
  proved require every id, move in moves { 0 < widths[id] == width_of(move) }
  claim if succeeds { moves.size <= banks * lane_count }
  claim if succeeds {
    result.size == moves.size and are_ranks(result, moves, banks * lane_count)
  }

  var by_priority = List.filled_by(moves.size, move => Size(move))
  by_priority.sort_with((a, b) => moves[a].priority > moves[b].priority)

  var ranks = List.filled(moves.size, Rank<banks>(0)), used = 0

  // The sort only reorders the moves, and is stable, so a tie goes to the one that's listed first.
  prove every at in 0..moves.size { by_priority[at] < moves.size }
  prove every id in 0..moves.size { by_priority.has(id) }
  prove every later in 0..moves.size {
    every at in 0..later { outranks(moves, by_priority[at], by_priority[later]) }
  }

  for position, move in by_priority {
    invariant position <= used <= position * 2 * lane_count and ranks.size == moves.size
    invariant used > banks * lane_count or every at in 0..position {
      id = by_priority[at]
      ranks[id] < used and widths[id] <= ranks[id] % lane_count + 1
    }

    invariant used > banks * lane_count or every later in 0..position {
      every at in 0..later {
        ranks[by_priority[at]] + widths[by_priority[later]] <= ranks[by_priority[later]]
      }
    }

    width = widths[move]
    if width > lane_count { fail :too_many_steps(moves[move].name) }

    // Shifts and carries stop at the end of a bank, so a row can't cross it.
    if used % lane_count + width > lane_count { used = used.round_up(lane_count) }
    used += width
    if used <= banks * lane_count { ranks[move] = Rank<banks>(used - 1) }
  }

  if used > banks * lane_count { fail :needs_banks(used.ceil_div(lane_count)) }
  ranks
}

fn row_width(catalog: Catalog, move: MoveId) -> Size {
  require move < catalog.moves.size

  steps = catalog.steps(move)
  steps.size + 2 * steps.count(step => not step.is_tap()) + catalog.moves[move].buttons.count_ones()
}

fn add_row<banks>(
  edit layout: Layout<banks>,
  catalog: Catalog,
  move: MoveId,
  rank: Rank<banks>,
  row: ProofOnly<Row>,
) {
  require move < catalog.moves.size, move < banks * lane_count
  proved require row.id == move and row.rank == rank and row.is_from(catalog)
  proved require row.is_built(layout.jobs, layout.jobs, row.first())
  claim row.is_built(layout.jobs, old layout.jobs, rank + 1)

  checked = catalog.moves[move]
  bank = rank / lane_count
  var lane = Int(rank % lane_count) + 1 - row_width(catalog, move)
  spec base = bank * lane_count
  proof width_is_as_written(catalog, move, row.move, row.extra)
  for index, step in catalog.steps(move) {
    invariant base + lane == row.first() + lanes_of(steps_of(row.move.motion), index)
    invariant row.is_built(layout.jobs, old layout.jobs, base + lane)
    invariant ends_steps(job_at(layout.jobs, base + lane - 1), index)

    proof steps_are_placed(catalog, row, index, job_at(layout.jobs, base + lane - 1))
    if step.is_tap() {
      add_job(
        edit layout,
        bank,
        lane,
        step_job(checked, move, index, step, :tap),
        row,
        proof_only(old layout.jobs),
      )
      lane += 1
    } else {
      add_job(
        edit layout,
        bank,
        lane,
        step_job(checked, move, index, step, :hold),
        row,
        proof_only(old layout.jobs),
      )
      add_job(
        edit layout,
        bank,
        lane + 1,
        step_job(checked, move, index, step, :fill),
        row,
        proof_only(old layout.jobs),
      )
      add_job(
        edit layout,
        bank,
        lane + 2,
        step_job(checked, move, index, step, :full),
        row,
        proof_only(old layout.jobs),
      )
      lane += 3
    }
  }

  for index in 0..button_count {
    invariant base + lane == rank + 1 - buttons_from(checked.buttons, index)
    invariant row.is_built(layout.jobs, old layout.jobs, base + lane)
    invariant ends_buttons(job_at(layout.jobs, base + lane - 1), row.move, index)

    proof button_is_placed(catalog, row, index, job_at(layout.jobs, base + lane - 1))
    if (checked.buttons >> index) & 1 == 0 { continue }
    add_job(
      edit layout,
      bank,
      lane,
      button_job(checked, move, index),
      row,
      proof_only(old layout.jobs),
    )
    lane += 1
  }
}

// Adds the next job of a row. The lanes were as in `before` when the row was begun.
inline fn add_job<banks>(
  edit layout: Layout<banks>,
  bank: Size,
  lane: Int,
  job: Job,
  row: ProofOnly<Row>,
  before: ProofOnly<List<Job>>,
) {
  spec at = bank * lane_count + lane
  require bank < banks
  proved require job.move < banks * lane_count
  proved require row.is_built(layout.jobs, before, at) and row.first() <= at <= row.rank
  proved require row.has(job, job_at(layout.jobs, at - 1), at)
  claim row.is_built(layout.jobs, before, at + 1) and layout.jobs[at] == job

  layout.add(bank, lane, job)
}

// A counter starts at one more than its allowance. A row's last lane has no allowance unless it's
// part of a chord, so its counter only shows that it was hit.
inline fn step_job(checked: CheckedMove, move: MoveId, index: Size, step: Step, kind: Kind) -> Job {
  require kind is not :button, kind is :tap or not step.is_tap()

  ends_motion = index == checked.step_count() - 1
  after_motion = if checked.buttons == 0 { 0 } else { checked.timing.press }
  start = match kind {
    :hold => checked.timing.slip + 1
    :fill => step.charge - 1  // The frame that starts the fill is a held frame too.
    else => 1 + if ends_motion { after_motion } else { checked.timing.step }
  }

  Job {
    kind,
    move,
    index,
    directions: step.directions,
    start,
    is_first: index == 0 and kind is :tap | :hold,
    is_last: ends_motion and checked.buttons == 0,
  }
}

inline fn button_job(checked: CheckedMove, move: MoveId, index: Size) -> Job {
  require index < button_count

  is_first_button = checked.buttons & ((Buttons(1) << index) - 1) == 0
  Job {
    kind: :button,
    move,
    index,
    start: 1 + if checked.buttons.count_ones() > 1 { checked.timing.chord } else { 0 },
    is_first: is_first_button and checked.step_count() == 0,
    is_last: checked.buttons >> index == 1,
    is_first_button,
    on_release: checked.on_release,
  }
}

pub spec fn Machine.is_for<banks>(self, moves: [Move], extra: ExtraTime) -> Bool {
  is_wired(@layout.jobs, @ranks, moves, extra)
    and are_ranks(@ranks, moves, banks * lane_count)
    and is_placement(@ranks, moves)
    and @ranks.size == moves.size
    and moves.size <= banks * lane_count
    and (every id, rank in @ranks {
      value_at(@buffers, rank) == moves[id].timing.buffer + extra.buffer
    })
    and (every id, rank in @ranks {
      @layout.owners[rank] == id and @buttons[rank] == moves[id].buttons
    })
    and every owner in @layout.owners { owner == 0 or owner < moves.size }
}

// Whether these are the ranks that `place` gives, which shows that extra time doesn't change them.
spec fn is_placement<banks>(ranks: [Rank<banks>], moves: [Move]) -> Bool {
  any widths: List<Size> {
    widths.size == moves.size
      and (every id, move in moves { 0 < widths[id] == width_of(move) })
      and place<banks>(moves, widths) returns placed
      and placed == ranks
  }
}
