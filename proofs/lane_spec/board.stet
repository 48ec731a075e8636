// The files in this folder are the *lane spec*, which never runs. It says what a frame does one
// lane at a time. The code is proved to follow it, and it's proved to follow rules.stet.
//
// This is its account of bank.stet, with only one way to read a frame.
import ../../bank { Change }
import ../../counters { lane_count }
import ../../input { Buttons, Direction, all_buttons, direction_count }
import ../../jobs { Job }
import ../../rules { permits }
import ./wiring { job_at }

// Each lane's job and counter, across all the banks.
pub spec data Board { jobs: [Job], counts: [Int] }

pub spec fn Board.job(self, lane: Int) -> Job { job_at(@jobs, lane) }

pub spec fn Board.count(self, lane: Int) -> Int { @counts.get(lane) else 0 }

pub spec fn Board.is_on(self, stick: Direction, lane: Int) -> Bool {
  has_bit(@job(lane).directions, Int(stick))
}

pub spec fn Board.ticked(self, stick: Direction, lane: Int) -> Int {
  max(@count(lane) - @job(lane).tick(@is_on(stick, lane)), 0)
}

pub spec fn Board.is_live(self, stick: Direction, lane: Int) -> Bool { @ticked(stick, lane) > 0 }

// Whether the stick begins the step that has this lane.
pub spec fn Board.is_reached(self, change: Change, lane: Int) -> Bool {
  @job(lane).kind is :tap | :hold
    and @is_on(change.stick, lane)
    and (@job(lane).is_first or (change.has_moved() and @is_live(change.stick, lane - 1)))
}

pub spec fn Board.is_hit_by_stick(self, change: Change, lane: Int) -> Bool {
  stick = change.stick
  match @job(lane).kind {
    :tap => @is_reached(change, lane)
    :hold => @is_reached(change, lane) or (@is_on(stick, lane) and @is_live(stick, lane))
    :fill => @is_reached(change, lane - 1) and not @is_live(stick, lane - 1)
    :full => @is_on(stick, lane - 2) and @is_live(stick, lane - 2) and not @is_live(stick, lane - 1)
    :unused | :button => false
  }
}

pub spec fn asks_for(job: Job, buttons: Buttons) -> Bool {
  job.kind is :button and has_bit(buttons, job.index)
}

// The first button of the row that has this button lane.
pub spec fn lowest_button(jobs: [Job], lane: Int) -> Int {
  claim result <= lane

  if lane <= 0 or job_at(jobs, lane).is_first_button { lane } else { lowest_button(jobs, lane - 1) }
}

// Whether a row's motion lets it take a press, given its first button.
pub spec fn Board.is_ready(self, change: Change, lane: Int) -> Bool {
  @job(lane).is_first or @is_hit_by_stick(change, lane - 1) or @is_live(change.stick, lane - 1)
}

pub spec fn Board.is_hit(self, change: Change, lane: Int) -> Bool {
  @is_hit_by_stick(change, lane)
    or (asks_for(@job(lane), change.pressed) and @is_ready(change, lowest_button(@jobs, lane)))
}

pub spec fn Board.next_count(self, change: Change, lane: Int) -> Int {
  uncleared = if asks_for(@job(lane), change.pressed) { 0 } else { @ticked(change.stick, lane) }
  if @is_hit(change, lane) { max(uncleared, Int(@job(lane).start)) } else { uncleared }
}

pub spec fn Board.after(self, change: Change) -> Board {
  opaque

  claim result.jobs == @jobs and result.counts.size == @jobs.size
  claim every lane in 0..@jobs.size { result.counts[lane] == @next_count(change, lane) }

  Board { jobs: @jobs, counts: range_list(0, @jobs.size).map(lane => @next_count(change, lane)) }
}

// Whether a row's buttons are all counting and usable, and one has just been pressed.
pub spec fn Board.has_chord(self, pressed: Buttons, usable: Buttons, last: Int) -> Bool {
  lowest = lowest_button(@jobs, last)
  (every lane in lowest..last + 1 { @count(lane) > 0 and asks_for(@job(lane), usable) })
    and any lane in lowest..last + 1 { asks_for(@job(lane), pressed) }
}

// Whether this lane begins a step that has the direction, where the step before doesn't.
pub spec fn is_inside(jobs: [Job], stick: Direction, lane: Int) -> Bool {
  job = job_at(jobs, lane)
  job.kind is :tap | :hold
    and has_bit(job.directions, Int(stick))
    and (job.is_first or not has_bit(job_at(jobs, lane - 1).directions, Int(stick)))
}

// Whether the stick has moved, other than from inside this lane's step.
pub spec fn Board.is_fresh(self, change: Change, lane: Int) -> Bool {
  change.has_moved() and not is_inside(@jobs, change.came_from, lane)
}

// Whether letting go of one of these buttons on the latest frame completed this lane's gesture.
pub spec fn Board.has_let_go(self, released: Buttons, lane: Int) -> Bool {
  @job(lane).on_release and asks_for(@job(lane), released) and @count(lane - 1) > 0
}

// Whether a change completes the gesture that ends in this lane, with only the `usable` buttons.
pub spec fn Board.completes(self, change: Change, usable: Buttons, lane: Int) -> Bool {
  @completes_by_hit(change, usable, lane)
    or (@job(lane).is_last and @after(change).has_let_go(change.released & usable, lane))
}

pub spec fn Board.completes_by_hit(self, change: Change, usable: Buttons, lane: Int) -> Bool {
  @job(lane).is_last
    and if @job(lane).kind is :button {
      @after(change).has_chord(change.pressed, usable, lane)
    } else {
      @is_fresh(change, lane) and @is_reached(change, lane)
    }
}

// The same for the change that led to this board, with any buttons.
pub spec fn Board.has_completed(self, change: Change, lane: Int) -> Bool {
  @has_completed_by_hit(change, lane) or (@job(lane).is_last and @has_let_go(change.released, lane))
}

pub spec fn Board.has_completed_by_hit(self, change: Change, lane: Int) -> Bool {
  @job(lane).is_last
    and if @job(lane).kind is :button {
      @has_chord(change.pressed, all_buttons, lane)
    } else {
      @is_fresh(change, lane) and @is_on(change.stick, lane) and @count(lane) > 0
    }
}

// Every charge that the stick is on is in progress, and begins its row.
pub spec fn Board.is_settled(self, stick: Direction) -> Bool {
  every lane in 0..@jobs.size {
    if @job(lane).kind is :hold and @is_on(stick, lane) { @job(lane).is_first and @count(lane) > 0 }
  }
}

// Whether this is the last lane of a row that has any of these buttons.
pub spec fn needs(jobs: [Job], buttons: Buttons, last: Int) -> Bool {
  opaque

  job_at(jobs, last).is_last
    and job_at(jobs, last).kind is :button
    and any lane in lowest_button(jobs, last)..last + 1 { asks_for(job_at(jobs, lane), buttons) }
}

// Whether a lane asks for one of these presses, for a move that's allowed.
pub spec fn could_use(job: Job, presses: Buttons, set: [Bool]?) -> Bool {
  asks_for(job, presses) and permits(set, job.move)
}

// The highest counter among the lanes below `limit` that could use one of these presses.
pub spec fn Board.longest(self, presses: Buttons, set: [Bool]?, limit: Int) -> Int {
  opaque

  claim every lane in 0..limit {
    if could_use(@job(lane), presses, set) { @count(lane) <= result }
  }

  claim result == 0 or any lane in 0..limit {
    could_use(@job(lane), presses, set) and @count(lane) == result
  }

  claim result >= 0

  if limit <= 0 { return 0 }
  max(
    @longest(presses, set, limit - 1),
    if could_use(@job(limit - 1), presses, set) { @count(limit - 1) } else { 0 },
  )
}

// Whether the jobs make whole rows, none of which crosses the end of a bank.
pub spec fn is_chained(jobs: [Job]) -> Bool {
  opaque

  every lane in 0..jobs.size + 1 {
    may_follow(job_at(jobs, lane), job_at(jobs, lane - 1))
      and (lane % lane_count != 0 or not has_one_below(job_at(jobs, lane)))
  }
}

pub spec fn has_one_below(job: Job) -> Bool { job.kind is not :unused and not job.is_first }

pub spec fn may_follow(job: Job, below: Job) -> Bool {
  is_whole(job)
    and has_one_below(job) == (below.kind is not :unused and not below.is_last)
    and (job.kind is :fill) == (below.kind is :hold)
    and (job.kind is :full) == (below.kind is :fill)
    and (job.kind is :button and not job.is_first_button)
      == (below.kind is :button and not below.is_last)
    and (job.kind is not :fill | :full or every direction in 0..direction_count {
      has_bit(job.directions, direction) == has_bit(below.directions, direction)
    })
}

pub spec fn is_whole(job: Job) -> Bool {
  (if job.kind is :unused { job == Job {} } else { job.start > 0 })
    and (not job.is_first or job.kind is :tap | :hold or job.is_first_button)
    and (not job.is_last or job.kind is :tap | :button)
    and (not job.is_first_button or job.kind is :button)
    and (not job.on_release or (job.is_last and not job.is_first))
}
