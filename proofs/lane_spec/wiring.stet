// What it means for lanes' jobs to be those of a list of moves.
import ../../counters { lane_count }
import ../../input { Buttons, button_count }
import ../../jobs { Job }
import ../../motion { is_set_of }
import ../../moves { ExtraTime, Move }
import ../../notation { WrittenStep, steps_of }
import ../../rules { allowances_of, outranks }

// How many lanes the first `count` steps take.
pub spec fn lanes_of(steps: [WrittenStep], count: Int) -> Int {
  claim max(min(count, steps.size), 0) <= result <= 3 * max(count, 0)

  if count <= 0 { return 0 }
  lanes_of(steps, count - 1)
    + if steps.get(count - 1) is some(step) and step.charge != 0 { 3 } else { 1 }
}

pub spec fn width_of(move: Move) -> Int {
  lanes_of(steps_of(move.motion), steps_of(move.motion).size) + move.buttons.count_ones()
}

// How many of the buttons are this one or higher.
pub spec fn buttons_from(buttons: Buttons, button: Int) -> Int {
  if 0 <= button < button_count { (buttons >> button).count_ones() } else { 0 }
}

// Whether a job is a part of this move, whatever its timing.
pub spec fn is_part_of(job: Job, move: Move) -> Bool {
  steps = steps_of(move.motion)
  if job.kind is :button {
    return has_bit(move.buttons, job.index)
      and job.on_release == move.on_release
      and (not job.on_release or (steps.size > 0 and move.buttons.count_ones() == 1))
      and job.is_first_button == (every lower in 0..job.index { not has_bit(move.buttons, lower) })
      and job.is_first == (job.is_first_button and steps.size == 0)
      and job.is_last
        == (every higher in job.index + 1..button_count { not has_bit(move.buttons, higher) })
  }

  step = steps.get(job.index) else return false
  job.kind is not :unused
    and (job.kind is :tap) == (step.charge == 0)
    and (step.charge == 0 or step.charge > 1)
    and is_set_of(job.directions, step.digits)
    and job.is_first == (job.index == 0 and job.kind is :tap | :hold)
    and job.is_last == (job.index == steps.size - 1 and move.buttons == 0 and job.kind is :tap)
    and not job.is_first_button
    and not job.on_release
}

// What a lane's counter starts at.
pub spec fn start_of(job: Job, move: Move, extra: ExtraTime) -> Int {
  allowances = allowances_of(move, extra)
  steps = steps_of(move.motion)
  match job.kind {
    :tap | :full => 1
      + if job.index < steps.size - 1 {
        allowances.step
      } else if move.buttons != 0 {
        allowances.press
      } else {
        0
      }
    :hold => 1 + allowances.slip
    :fill => (steps.get(job.index)?.charge else 1) - 1
    :button => 1 + if move.buttons.count_ones() > 1 { allowances.chord } else { 0 }
    :unused => 0
  }
}

// Whether a job is the part of its move that comes right after the one below.
pub spec fn comes_after(job: Job, below: Job, move: Move) -> Bool {
  ends_a_step = below.kind is :tap | :full
  match job.kind {
    :tap | :hold => ends_a_step and below.index == job.index - 1
    :fill => below.kind is :hold and below.index == job.index
    :full => below.kind is :fill and below.index == job.index
    :button if job.is_first_button => ends_a_step and below.index == steps_of(move.motion).size - 1
    :button => below.kind is :button
      and below.index < job.index
      and every skipped in below.index + 1..job.index { not has_bit(move.buttons, skipped) }
    :unused => false
  }
}

// Whether a lane's job is right for the row of move `id`, which ends at `rank`.
pub spec fn is_placed(
  job: Job,
  below: Job,
  lane: Int,
  rank: Int,
  id: Int,
  move: Move,
  extra: ExtraTime,
) -> Bool {
  opaque

  job.move == id
    and is_part_of(job, move)
    and job.start == start_of(job, move, extra)
    and job.is_first == (lane == rank + 1 - width_of(move))
    and job.is_last == (lane == rank)
    and (job.is_first or comes_after(job, below, move))
    and (job.kind is :button) == (lane > rank - move.buttons.count_ones())
    and (job.kind is not :button or lane == rank + 1 - buttons_from(move.buttons, job.index))
}

pub spec fn job_at(jobs: [Job], lane: Int) -> Job { jobs.get(lane) else Job {} }

// Each row is inside one bank, and they're in order of priority.
pub spec fn are_ranks(ranks: [u32], moves: [Move], lanes: Int) -> Bool {
  ranks.size == moves.size
    and (every id, rank in ranks {
      rank < lanes and 0 < width_of(moves[id]) <= rank % lane_count + 1
    })
    and every id in 0..moves.size {
      every other in 0..moves.size {
        if outranks(moves, id, other) { ranks[id] + width_of(moves[other]) <= ranks[other] }
      }
    }
}

pub spec fn is_in_row(ranks: [u32], moves: [Move], id: Int, lane: Int) -> Bool {
  0 <= id < moves.size and id < ranks.size and ranks[id] - width_of(moves[id]) < lane <= ranks[id]
}

// The first `count` moves have their rows, and no other lane has a job.
pub spec fn has_rows(
  jobs: [Job],
  ranks: [u32],
  moves: [Move],
  extra: ExtraTime,
  count: Int,
) -> Bool {
  (every lane, job in jobs {
    job == Job {} or (job.move < count and is_in_row(ranks, moves, job.move, lane))
  })
    and every id in 0..count {
      every lane in 0..jobs.size {
        if is_in_row(ranks, moves, id, lane) {
          is_placed(jobs[lane], job_at(jobs, lane - 1), lane, ranks[id], id, moves[id], extra)
        }
      }
    }
}

pub spec fn is_wired(jobs: [Job], ranks: [u32], moves: [Move], extra: ExtraTime) -> Bool {
  opaque

  are_ranks(ranks, moves, jobs.size) and has_rows(jobs, ranks, moves, extra, moves.size)
}
