// What a layout's tables mean, in terms of its lanes' jobs.
part of bank

spec fn Pointed.serves<banks>(self, jobs: [Job], direction: Int) -> Bool {
  jobs.size == banks * lane_count and every bank in 0..banks {
    every lane in 0..lane_count {
      job = jobs[bank * lane_count + lane]
      is_on = has_bit(job.directions, direction)
      @ticks[bank].values[lane] == job.tick(is_on)
        and @thresholds[bank].values[lane] == (if is_on { job.threshold() } else { 0 })
        and has_bit(@lanes[bank], lane) == (is_on and job.kind is :tap | :hold)
        and has_bit(@holds[bank], lane) == (is_on and job.kind is :hold)
    }
  }
}

// The sets are of the four buttons from `lowest` up.
spec fn serves_buttons<banks>(sets: ByButtons<banks>, jobs: [Job], lowest: Int) -> Bool {
  jobs.size == banks * lane_count and every set in 0..16 {
    every bank in 0..banks {
      every lane in 0..lane_count {
        job = jobs[bank * lane_count + lane]
        has_bit(sets[set][bank], lane)
          == (job.kind is :button
            and lowest <= job.index < lowest + 4
            and has_bit(u64(set), job.index - lowest))
      }
    }
  }
}
