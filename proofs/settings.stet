// Why a game can begin with any reader, and go on with another whose timing differs.
import ../input { Direction, direction_count }
import ../jobs { Job }
import ../moves { ExtraTime, Move }
import ../rules { Game }
import ./chains { lane_is_placed, row_is_placed }
import ./choosing { Tables, follows, has_contest, has_kept }
import ./counting { agrees, all_agree, change_on, time_left }
import ./lane_spec/board { Board }
import ./lane_spec/snapshot { blank }
import ./lane_spec/wiring { is_wired, job_at }

pub proof fn blank_follows(game: Game, tables: Tables, jobs: [Job], extra: ExtraTime) {
  spec state = blank(jobs, game.held)

  require is_wired(jobs, tables.ranks, game.moves, extra)

  claim follows(game, tables, state, -1)
}

spec fn is_same_part(one: Job, other: Job) -> Bool {
  one.kind == other.kind
    and one.move == other.move
    and one.index == other.index
    and one.is_first == other.is_first
    and (one.kind is not :hold or every direction in 0..direction_count {
      has_bit(one.directions, direction) == has_bit(other.directions, direction)
    })
}

// A row's last lane is the same whatever the timing, and each lane decides the one below it.
proof fn keeps_its_part(
  jobs: [Job],
  retimed: [Job],
  ranks: [u32],
  moves: [Move],
  extra: ExtraTime,
  other: ExtraTime,
  lane: Int,
) {
  require is_wired(jobs, ranks, moves, extra), is_wired(retimed, ranks, moves, other)
  decreases max(jobs.size - lane, 0)
  claim is_same_part(job_at(jobs, lane), job_at(retimed, lane))

  (job, twin) = (job_at(jobs, lane), job_at(retimed, lane))
  lane_is_placed(jobs, ranks, moves, extra, lane)
  if job == Job {} {
    if twin != Job {} { row_is_placed(jobs, ranks, moves, extra, twin.move, lane) }
    return
  }

  row_is_placed(retimed, ranks, moves, other, job.move, lane)
  if lane < ranks[job.move] {
    row_is_placed(jobs, ranks, moves, extra, job.move, lane + 1)
    row_is_placed(retimed, ranks, moves, other, job.move, lane + 1)
    keeps_its_part(jobs, retimed, ranks, moves, extra, other, lane + 1)
  }
}

pub proof fn can_take_over(
  game: Game,
  ranks: [u32],
  board: Board,
  retimed: Board,
  stick: Direction,
  frame: Int,
) {
  require is_wired(board.jobs, ranks, game.moves, game.extra_on(frame - 1))
  require is_wired(retimed.jobs, ranks, game.moves, game.extra_on(frame))
  require retimed.jobs.size == board.jobs.size, retimed.counts == board.counts
  claim not all_agree(game, board, frame - 1) or all_agree(game, retimed, frame - 1)
  claim not board.is_settled(stick) or retimed.is_settled(stick)

  prove every lane in 0..board.jobs.size { is_same_part(board.job(lane), retimed.job(lane)) } by {
    keeps_its_part(
      board.jobs,
      retimed.jobs,
      ranks,
      game.moves,
      game.extra_on(frame - 1),
      game.extra_on(frame),
      lane,
    )
  }
}
