// Why each of the three paths through a frame does to a bank what the lane spec does to its
// lanes. A bank's lowest lane is `base`.
part of bank

spec fn marks_buttons(lanes: Lanes, jobs: [Job], base: Int, buttons: Buttons) -> Bool {
  every lane in 0..lane_count {
    has_bit(lanes, lane) == asks_for(job_at(jobs, base + lane), buttons)
  }
}

spec fn marks_inside(lanes: Lanes, jobs: [Job], base: Int, stick: Direction) -> Bool {
  every lane in 0..lane_count { has_bit(lanes, lane) == is_inside(jobs, stick, base + lane) }
}

proof fn finds_the_inside(
  jobs: [Job],
  stick: Direction,
  base: Int,
  rows: Rows,
  steps: Lanes,
  holds: Lanes,
) {
  spec inside = steps & ~rows.following(steps, holds)

  require is_chained(jobs), rows.serve(jobs, base)
  require every lane in 0..lane_count {
    job = job_at(jobs, base + lane)
    is_on = has_bit(job.directions, Int(stick))
    has_bit(steps, lane) == (is_on and job.kind is :tap | :hold)
      and has_bit(holds, lane) == (is_on and job.kind is :hold)
  }

  claim marks_inside(inside, jobs, base, stick)

  // A charge's three lanes have the same directions.
  prove every lane in 0..lane_count {
    has_bit(inside, lane) == is_inside(jobs, stick, base + lane)
  } by {
    at = base + lane
    prove may_follow(job_at(jobs, at), job_at(jobs, at - 1))
    if lane >= 1 { prove may_follow(job_at(jobs, at - 1), job_at(jobs, at - 2)) }
    if lane >= 2 { prove may_follow(job_at(jobs, at - 2), job_at(jobs, at - 3)) }
  }
}

spec fn View.shows(self, board: Board, change: Change, base: Int) -> Bool {
  stick = change.stick
  @rows.serve(board.jobs, base)
    and marks_inside(@was_inside, board.jobs, base, change.came_from)
    and every lane in 0..lane_count {
      (kind, is_on) = (board.job(base + lane).kind, board.is_on(stick, base + lane))
      has_bit(@pointed, lane) == (is_on and kind is :tap | :hold)
        and has_bit(@holds, lane) == (is_on and kind is :hold)
        and has_bit(@live, lane) == board.is_live(stick, base + lane)
    }
}

// Whether these are a bank's counters once they have ticked, with its starts and thresholds.
spec fn are_ticked(
  board: Board,
  stick: Direction,
  base: Int,
  ticked: Counters,
  thresholds: Counters,
  starts: Counters,
) -> Bool {
  every lane in 0..lane_count {
    at = base + lane
    ticked.values[lane] == board.ticked(stick, at)
      and starts.values[lane] == board.job(at).start
      and thresholds.values[lane]
        == if board.is_on(stick, at) { board.job(at).threshold() } else { 0 }
  }
}

// Whether these are the lanes that the stick restarts, and the gestures that it completes.
spec fn is_steered(
  board: Board,
  change: Change,
  base: Int,
  restart: Lanes,
  matched: Lanes,
) -> Bool {
  every lane in 0..lane_count {
    at = base + lane
    has_bit(restart, lane) == board.is_hit_by_stick(change, at)
      and has_bit(matched, lane)
        == (board.job(at).is_last and board.is_fresh(change, at) and board.is_reached(change, at))
  }
}

proof fn finds_the_hits(board: Board, change: Change, base: Int, view: View) {
  spec hits = view.hits(change.has_moved())

  require is_chained(board.jobs), view.shows(board, change, base)

  claim is_steered(board, change, base, hits.steps | hits.fills, hits.matched)
  claim every lane in 0..lane_count {
    not has_bit(hits.fills, lane) or board.job(base + lane).kind is :fill
  }

  reached = (view.pointed & view.rows.first)
    | (entered(view.pointed, change.has_moved()) & (view.live <<% 1))
  prove every lane in 0..lane_count {
    has_bit(entered(view.pointed, change.has_moved()), lane)
      == (change.has_moved() and has_bit(view.pointed, lane))
  }

  prove every lane in 0..lane_count {
    has_bit(reached, lane) == board.is_reached(change, base + lane)
  }

  prove every lane in 0..lane_count {
    has_bit(hits.fills, lane)
      == (board.job(base + lane).kind is :fill and board.is_hit_by_stick(change, base + lane))
  }

  prove every lane in 0..lane_count {
    has_bit((((view.holds & view.live) <<% 1) & ~view.live) <<% 1, lane)
      == (board.job(base + lane).kind is :full and board.is_hit_by_stick(change, base + lane))
  }
}

spec fn is_read(
  board: Board,
  change: Change,
  usable: Buttons,
  base: Int,
  effects: Effects,
) -> Bool {
  every lane in 0..lane_count {
    has_bit(effects.restart, lane) == board.is_hit(change, base + lane)
      and has_bit(effects.uncleared, lane) != asks_for(board.job(base + lane), change.pressed)
      and has_bit(effects.matched, lane) == board.completes_by_hit(change, usable, base + lane)
  }
}

proof fn reads_a_bank(
  board: Board,
  change: Change,
  usable: Buttons,
  base: Int,
  view: View,
  pressed: Lanes,
  free: Lanes,
) {
  require is_chained(board.jobs), view.shows(board, change, base)
  require marks_buttons(pressed, board.jobs, base, change.pressed),
    marks_buttons(free, board.jobs, base, usable)
  claim is_read(board, change, usable, base, view.read(change.has_moved(), pressed, free))

  hits = view.hits(change.has_moved())
  finds_the_hits(board, change, base, view)
  rows_have_carriers(view.rows, board.jobs, base)
  prove every lane in 0..lane_count {
    has_bit(view.ready(hits), lane)
      == (board.job(base + lane).is_first_button and board.is_ready(change, base + lane))
  } by {
    unfold is_chained(board.jobs)
  }

  widens_to_all_buttons(view.rows, board.jobs, base, view.ready(hits))
  presses = pressed & view.rows.buttons_from(view.ready(hits))
  prove every lane in 0..lane_count {
    has_bit(presses, lane)
      == (board.job(base + lane).kind is :button and board.is_hit(change, base + lane))
  }

  gathered = (presses | (view.live & ~pressed)) & free
  after = board.after(change)
  prove every lane in 0..lane_count {
    has_bit(gathered, lane)
      == (after.count(base + lane) > 0 and asks_for(board.job(base + lane), usable))
  }

  finds_chords(view.rows, after, base, change.pressed, usable, gathered, presses)
}

proof fn finds_chords(
  rows: Rows,
  board: Board,
  base: Int,
  pressed: Buttons,
  usable: Buttons,
  gathered: Lanes,
  presses: Lanes,
) {
  require rows.serve(board.jobs, base), rows.have_carriers(board.jobs, base)
  require every lane in 0..lane_count {
    job = board.job(base + lane)
    has_bit(gathered, lane) == (board.count(base + lane) > 0 and asks_for(job, usable))
      and (not has_bit(presses, lane) or job.kind is :button)
      and (not has_bit(gathered, lane) or has_bit(presses, lane) == asks_for(job, pressed))
  }

  claim every lane in 0..lane_count {
    job = board.job(base + lane)
    has_bit(rows.with_all_buttons(gathered) & rows.with_any_button(presses), lane)
      == (job.is_last and job.kind is :button and board.has_chord(pressed, usable, base + lane))
  }

  finds_all_buttons(rows, board.jobs, base, gathered)
  finds_any_button(rows, board.jobs, base, presses)
  prove every lane in base..base + lane_count {
    has_bit(gathered, lane - base) == (board.count(lane) > 0 and asks_for(board.job(lane), usable))
      and (not has_bit(gathered, lane - base)
        or has_bit(presses, lane - base) == asks_for(board.job(lane), pressed))
  }
}

// Whether these are a bank's counters after the change.
spec fn leads_to(board: Board, change: Change, base: Int, counters: Counters) -> Bool {
  every lane in 0..lane_count {
    counters.values[lane] == board.next_count(change, base + lane)
  }
}

proof fn rests_a_bank(
  board: Board,
  stick: Direction,
  base: Int,
  ticked: Counters,
  thresholds: Counters,
  starts: Counters,
) {
  spec change = Change.at_rest(stick)

  require is_chained(board.jobs), board.is_settled(stick)
  require 0 <= base, base + lane_count <= board.jobs.size, base % lane_count == 0
  require every count in board.counts { 0 <= count <= 255 }
  require are_ticked(board, stick, base, ticked, thresholds, starts)

  claim leads_to(board, change, base, ticked.restarted_under(thresholds, starts))

  prove may_follow(board.job(base + lane_count), board.job(base + lane_count - 1))
  prove every lane in 0..lane_count {
    below = ticked.values[if lane == 0 { lane_count - 1 } else { lane - 1 }]
    (below < thresholds.values[lane]) == board.is_hit(change, base + lane)
  } by {
    if lane > 0 {
      prove may_follow(board.job(base + lane - 1), board.job(base + lane - 2))
    }
  }
}

proof fn finds_the_matches(
  board: Board,
  change: Change,
  base: Int,
  rows: Rows,
  counted: Lanes,
  pointed: Lanes,
  was_inside: Lanes,
  pressed: Lanes,
) {
  spec completed = rows.with_all_buttons(counted & rows.buttons) | (counted & ~rows.buttons)
  spec triggered =
    rows.with_any_button(pressed) | (entered(pointed, change.has_moved()) & ~was_inside & rows.last)

  require is_chained(board.jobs), rows.serve(board.jobs, base)
  require marks_buttons(pressed, board.jobs, base, change.pressed)
  require marks_inside(was_inside, board.jobs, base, change.came_from)
  require every lane in 0..lane_count {
    at = base + lane
    has_bit(counted, lane) == (board.count(at) > 0)
      and has_bit(pointed, lane)
        == (board.is_on(change.stick, at) and board.job(at).kind is :tap | :hold)
  }

  claim every lane in 0..lane_count {
    has_bit(completed & triggered, lane) == board.has_completed_by_hit(change, base + lane)
  }

  finds_chords(rows, board, base, change.pressed, all_buttons, counted & rows.buttons, pressed)
  finds_any_button(rows, board.jobs, base, pressed)
  prove every lane in 0..lane_count {
    has_bit(entered(pointed, change.has_moved()), lane)
      == (change.has_moved() and has_bit(pointed, lane))
  }
}

proof fn finds_the_needs(rows: Rows, jobs: [Job], base: Int, buttons: Buttons, lanes: Lanes) {
  require is_chained(jobs), rows.serve(jobs, base), marks_buttons(lanes, jobs, base, buttons)
  claim every lane in 0..lane_count {
    has_bit(rows.with_any_button(lanes), lane) == needs(jobs, buttons, base + lane)
  }

  finds_any_button(rows, jobs, base, lanes)
  prove every lane in base..base + lane_count {
    has_bit(lanes, lane - base) == asks_for(job_at(jobs, lane), buttons)
  }
}
