// What a reader's state means in the lane spec, and why its shortcuts are safe.
part of gestures

// The buttons that are down, and those of them that are armed.
spec fn State.buttons_down<banks>(self) -> (Buttons, Buttons) { (@previous.buttons, @armed) }

internal spec fn Reader.is_for<banks>(self, move_list: [Move], extra: ExtraTime) -> Bool {
  @fingerprint == moves.fingerprint(move_list)
    and @release_buttons == moves.buttons_on_release(move_list, move_list.size)
    and @machine.is_for(move_list, extra)
}

internal spec fn Reader.tables<banks>(self) -> Tables {
  Tables { ranks: @machine.ranks, buttons: @machine.buttons, buffers: @machine.buffers }
}

// The arbiter and the trail are behind by the frames of a rest.
internal spec fn Reader.snapshot<banks>(self, state: State<banks>) -> Snapshot {
  at_rest = Change.at_rest(state.previous.stick)
  Snapshot {
    board: state.progress.board(@machine.layout),
    buttons_down: state.previous.buttons,
    armed: state.armed,
    change: if state.rested > 0 { at_rest } else { state.latest_change() },
    unspent: state.arbiter.unspent,
    line: state.arbiter.line(state.rested),
    kept: state.keeper.lanes(),
    had_set: state.set_use is :with_set,
  }
}

internal spec fn Reader.resume<banks>(self, state: State<banks>) -> Snapshot {
  if state.fingerprint == @fingerprint {
    @snapshot(state)
  } else {
    blank(@machine.layout.jobs, state.previous)
  }
}

spec fn as_int(rank: u32?) -> Int? {
  if rank is some(found) { Int(found) } else { none }
}

spec fn Reader.frame_result<banks>(self, state: State<banks>, chosen: Rank<banks>?) -> FrameResult {
  FrameResult { state: @snapshot(state), chosen: as_int(chosen) }
}

// A state may only rest if its charges have settled, and its leader has to wait.
spec fn Reader.is_sound<banks>(self, state: State<banks>) -> Bool {
  state.rest_limit == 0
    or (state.progress.board(@machine.layout).is_settled(state.previous.stick)
      and (state.arbiter.leader is none or state.rested < state.arbiter.wait))
}

internal spec fn Reader.can_trust<banks>(self, state: State<banks>) -> Bool {
  state.fingerprint != @fingerprint or @is_sound(state)
}

// Whether a frame ended as this one of the lane spec did.
spec fn Reader.has_played<banks>(
  self,
  played: FrameResult,
  state: State<banks>,
  move: MoveId?,
) -> Bool {
  @is_sound(state)
    and @snapshot(state) == played.state
    and if played.chosen is some(rank) {
      0 <= rank < banks * lane_count and move == Int(@machine.layout.owners[rank])
    } else {
      move is none
    }
}

spec fn Reader.has_read<banks>(
  self,
  before: State<banks>,
  change: Change,
  state: State<banks>,
  move: MoveId?,
) -> Bool {
  state.fingerprint == before.fingerprint
    and state.buttons_down() == before.buttons_down()
    and (not @is_sound(before)
      or @has_played(
        @snapshot(before).read(@machine.buttons, @machine.buffers, change),
        state,
        move,
      ))
}

// After any frame, a charge that the stick is on is in progress if it begins its row.
proof fn settles(board: Board, change: Change) {
  spec after = board.after(change)

  require is_chained(board.jobs)

  claim every lane in 0..board.jobs.size {
    job = board.job(lane)
    not (job.kind is :hold and job.is_first and board.is_on(change.stick, lane))
      or after.count(lane) > 0
  }
}

proof fn rest_is_quiet(state: Snapshot, buttons: [Buttons], buffers: [Counters]) {
  spec change = Change.at_rest(state.change.stick)
  spec rested = Snapshot { ..state, change, board: state.board.after(change) }

  require is_chained(state.board.jobs), state.board.is_settled(change.stick)
  require state.line.leader is not some(_) or (state.line.leader?.wait else 0) > 0

  claim state.read(buttons, buffers, change)
    == FrameResult { state: rested, chosen: none }.end(buttons, none, none)
  claim rested.board.is_settled(change.stick)
  claim every rank in 0..buttons.size { not renews(rested.board, buttons, change, rank) }

  prove first_completed(state.board, change, state.unspent, state.line, state.board.jobs.size)
    is none
}

// Whether this is the lowest of the lanes, or none if there are none.
spec fn is_lowest(first: Int?, lanes: [Lanes]) -> Bool {
  (if first is some(lane) {
    0 <= lane < lanes.size * lane_count and has_bit(lanes[lane / lane_count], lane % lane_count)
  })
    and every lane in 0..(first else (lanes.size * lane_count)) {
      not has_bit(lanes[lane / lane_count], lane % lane_count)
    }
}

proof fn finds_the_first(
  first: Int?,
  matched: [Lanes],
  board: Board,
  change: Change,
  usable: Buttons,
  line: Line,
) {
  spec count = matched.size * lane_count

  require is_lowest(first, matched)
  require every bank, lanes in matched {
    every lane in 0..lane_count {
      has_bit(lanes, lane) == makes_anew(board, change, usable, line, bank * lane_count + lane)
    }
  }

  claim first == first_completed(board, change, usable, line, count)

  prove every lane in 0..count {
    has_bit(matched[lane / lane_count], lane % lane_count)
      == makes_anew(board, change, usable, line, lane)
  }
}

proof fn finds_the_best(first: Int?, rivals: [Lanes], sifting: Sifting) {
  spec count = rivals.size * lane_count

  require is_lowest(first, rivals)
  require every bank in 0..rivals.size {
    every lane in 0..lane_count {
      has_bit(rivals[bank], lane) == sifting.competes(bank * lane_count + lane)
    }
  }

  claim first == sifting.first(count)
}
