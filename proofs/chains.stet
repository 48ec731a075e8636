// Why the compiler's rows are whole, as a bank needs them to be.
import ../counters { lane_count }
import ../jobs { Job }
import ../moves { ExtraTime, Move }
import ./lane_spec/board { has_one_below, is_chained, may_follow }
import ./lane_spec/wiring { is_in_row, is_placed, is_wired, job_at }

// All that the wiring says about one lane.
pub proof fn lane_is_placed(jobs: [Job], ranks: [u32], moves: [Move], extra: ExtraTime, lane: Int) {
  spec job = job_at(jobs, lane)

  require is_wired(jobs, ranks, moves, extra)

  claim job == Job {}
    or (is_in_row(ranks, moves, job.move, lane)
      and is_placed(
        job,
        job_at(jobs, lane - 1),
        lane,
        ranks[job.move],
        job.move,
        moves[job.move],
        extra,
      ))
}

pub proof fn row_is_placed(
  jobs: [Job],
  ranks: [u32],
  moves: [Move],
  extra: ExtraTime,
  id: Int,
  lane: Int,
) {
  require is_wired(jobs, ranks, moves, extra), is_in_row(ranks, moves, id, lane)
  claim 0 <= lane < jobs.size and lane / lane_count == ranks[id] / lane_count
  claim is_placed(jobs[lane], job_at(jobs, lane - 1), lane, ranks[id], id, moves[id], extra)
}

proof fn lane_follows(jobs: [Job], ranks: [u32], moves: [Move], extra: ExtraTime, lane: Int) {
  spec job = job_at(jobs, lane)
  spec below = job_at(jobs, lane - 1)

  require is_wired(jobs, ranks, moves, extra)

  claim may_follow(job, below)
  claim lane % lane_count != 0 or not has_one_below(job)

  lane_is_placed(jobs, ranks, moves, extra, lane)
  lane_is_placed(jobs, ranks, moves, extra, lane - 1)
}

pub proof fn wired_is_chained(jobs: [Job], ranks: [u32], moves: [Move], extra: ExtraTime) {
  require is_wired(jobs, ranks, moves, extra)
  claim is_chained(jobs)

  prove every lane in 0..jobs.size + 1 {
    may_follow(job_at(jobs, lane), job_at(jobs, lane - 1))
      and (lane % lane_count != 0 or not has_one_below(job_at(jobs, lane)))
  } by {
    lane_follows(jobs, ranks, moves, extra, lane)
  }
}
