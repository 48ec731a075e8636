// Why the jobs that the compiler makes for a move are the ones that its row should have.
part of compiler

// A move as the designer wrote it, and its row's last lane.
spec data Row { id: Size, move: Move, extra: ExtraTime, rank: Int }

spec fn Row.first(self) -> Int { @rank + 1 - width_of(@move) }

spec fn Row.is_from(self, catalog: Catalog) -> Bool {
  catalog.has_move(@id, @move, @extra) and @rank >= 0 and width_of(@move) <= @rank % lane_count + 1
}

spec fn Row.has(self, job: Job, below: Job, lane: Int) -> Bool {
  is_placed(job, below, lane, @rank, @id, @move, @extra)
}

// The row has its jobs below `end`, and the rest of it is free. Other lanes are as they were.
spec fn Row.is_built(self, jobs: [Job], before: [Job], end: Int) -> Bool {
  jobs.size == before.size and every lane in 0..jobs.size {
    if not @first() <= lane <= @rank {
      jobs[lane] == before[lane]
    } else if lane < end {
      @has(jobs[lane], job_at(jobs, lane - 1), lane)
    } else {
      jobs[lane] == Job {}
    }
  }
}

// Whether a job is the last for this many steps.
spec fn ends_steps(job: Job, count: Int) -> Bool {
  count == 0 or (job.kind is :tap | :full and job.index == count - 1)
}

// Whether a job is the last for all the steps, and the buttons below this one.
spec fn ends_buttons(job: Job, move: Move, button: Int) -> Bool {
  if every lower in 0..button { not has_bit(move.buttons, lower) } {
    return ends_steps(job, steps_of(move.motion).size)
  }

  job.kind is :button
    and job.index < button
    and every skipped in job.index + 1..button { not has_bit(move.buttons, skipped) }
}

proof fn width_is_as_written(catalog: Catalog, id: MoveId, move: Move, extra: ExtraTime) {
  require catalog.has_move(id, move, extra)
  claim row_width(catalog, id) == width_of(move) and width_of(move) > 0

  steps = catalog.steps(id)
  prove every count in 0..steps.size + 1 {
    lanes_of(steps_of(move.motion), count)
      == count + 2 * steps[..count].count(step => not step.is_tap())
  }
}

proof fn each_step_takes_a_lane(steps: [WrittenStep], fewer: Int, more: Int) {
  require 0 <= fewer <= more
  claim lanes_of(steps, fewer) + more - fewer <= lanes_of(steps, more)

  if fewer < more { each_step_takes_a_lane(steps, fewer, more - 1) }
}

proof fn steps_are_placed(catalog: Catalog, row: Row, index: Size, below: Job) {
  spec checked = catalog.moves[row.id]
  spec step = catalog.steps(row.id)[index]
  spec lane = row.first() + lanes_of(steps_of(row.move.motion), index)

  require row.is_from(catalog), index < checked.step_count(), ends_steps(below, index)

  claim if step.is_tap() {
    lane <= row.rank and row.has(step_job(checked, row.id, index, step, :tap), below, lane)
  } else {
    hold = step_job(checked, row.id, index, step, :hold)
    fill = step_job(checked, row.id, index, step, :fill)
    lane + 2 <= row.rank
      and row.has(hold, below, lane)
      and row.has(fill, hold, lane + 1)
      and row.has(step_job(checked, row.id, index, step, :full), fill, lane + 2)
  }

  claim lanes_of(steps_of(row.move.motion), index + 1)
    == lanes_of(steps_of(row.move.motion), index) + if step.is_tap() { 1 } else { 3 }

  written = steps_of(row.move.motion)
  each_step_takes_a_lane(written, index + 1, written.size)
}

proof fn button_is_placed(catalog: Catalog, row: Row, index: Size, below: Job) {
  spec buttons = row.move.buttons
  spec lane = row.rank + 1 - buttons_from(buttons, index)

  require row.is_from(catalog), index < button_count, ends_buttons(below, row.move, index)

  claim has_bit(buttons, index) == ((buttons >> index) & 1 != 0)
  claim buttons_from(buttons, index)
    == buttons_from(buttons, index + 1) + Int(has_bit(buttons, index))
  claim if has_bit(buttons, index) {
    row.first() <= lane <= row.rank
      and row.has(button_job(catalog.moves[row.id], row.id, index), below, lane)
  }

  button_bits(buttons, index)
}

proof fn button_bits(buttons: Buttons, index: Size) {
  spec is_lowest = every lower in 0..button_count { lower >= index or not has_bit(buttons, lower) }
  spec is_highest = every higher in 0..button_count {
    higher <= index or not has_bit(buttons, higher)
  }

  require index < button_count

  claim buttons_from(buttons, index)
    == buttons_from(buttons, index + 1) + Int(has_bit(buttons, index)) by bits
  claim buttons_from(buttons, index) <= buttons.count_ones() by bits
  claim is_lowest == (buttons & ((Buttons(1) << index) - 1) == 0) by bits
  claim is_lowest == (buttons_from(buttons, index) == buttons.count_ones()) by bits
  claim is_highest == (buttons_from(buttons, index + 1) == 0) by bits
  claim (is_highest and has_bit(buttons, index)) == (buttons >> index == 1) by bits
}
