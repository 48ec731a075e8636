// The bit-parallel state machine. A bank runs 64 lanes at once, each with a bit and a counter.
//
// An input *hits* a lane when it does what that lane's job asks. That raises the lane's counter to
// one more than its allowance. Each frame begins by counting down, and a lane is *live* if that
// leaves it above zero. A live lane lets the one above it be hit.
//
// A bank never hears which move was chosen, so a match depends only on the inputs and the move's
// own timing. That's why more time can't take a match away.
import masks
import ./counters { Counters, Lane, Lanes, lane_count }
import ./input {
  Button, Buttons, Direction, Directions, all_buttons, button_count, direction_count,
}
import ./jobs { Job }
import ./move_set { MoveSet, members_of }
import ./proofs/lane_spec/board {
  Board, asks_for, could_use, is_chained, is_inside, lowest_button, may_follow, needs,
}
import ./proofs/lane_spec/wiring { job_at }
import ./rules { permits }

part proofs/carries, proofs/layout, proofs/paths

// What the lanes are for. It never changes during play. Each field has all the banks side by side,
// so that a loop over them becomes vector instructions.
pub type Layout<banks> {
  // Each lane's job, counted across all the banks. The other fields say the same in bits.
  pub readonly jobs: ProofOnly<List<Job>>,
  // The move whose row has each lane, counted in the same way.
  pub readonly owners: [u32; banks * lane_count] = [0; banks * lane_count],
  starts: [Counters; banks] = [Counters {}; banks],
  by_direction: [Pointed<banks>; direction_count] = [Pointed<banks> {}; direction_count],
  // The lanes that ask for any of a set of buttons, by the low and the high half of the set.
  by_low_buttons: ByButtons<banks> = [[0; banks]; 16],
  by_high_buttons: ByButtons<banks> = [[0; banks]; 16],
  // The two ends of each move's row.
  first: [Lanes; banks] = [0; banks],
  last: [Lanes; banks] = [0; banks],
  // The button lanes, and the lowest of them in each row.
  buttons: [Lanes; banks] = [0; banks],
  first_button: [Lanes; banks] = [0; banks],
  // Those that letting go can complete.
  on_release: [Lanes; banks] = [0; banks],
  // Whether the thresholds cover each direction. They can't tell if a hold is live, so they only
  // serve a charge that begins its row, whose hold is hit whenever the stick is on it.
  pub readonly can_rest: [Bool; direction_count] = [true; direction_count],
}
  claim @jobs.size == banks * lane_count
  claim every lane, job in @jobs { @owners[lane] == job.move }
  claim every bank in 0..banks {
    every lane in 0..lane_count {
      job = @jobs[bank * lane_count + lane]
      @starts[bank].values[lane] == job.start
        and has_bit(@first[bank], lane) == job.is_first
        and has_bit(@last[bank], lane) == job.is_last
        and has_bit(@buttons[bank], lane) == (job.kind is :button)
        and has_bit(@first_button[bank], lane) == job.is_first_button
        and has_bit(@on_release[bank], lane) == job.on_release
    }
  }
  claim every direction in 0..direction_count { @by_direction[direction].serves(@jobs, direction) }
  claim serves_buttons(@by_low_buttons, @jobs, 0) and serves_buttons(@by_high_buttons, @jobs, 4)
  claim every direction in 0..direction_count {
    if @can_rest[direction] {
      every job in @jobs {
        not (job.kind is :hold and has_bit(job.directions, direction)) or job.is_first
      }
    }
  }

type ByButtons<banks> = [[Lanes; banks]; 16]

// What the lanes do while the stick points in one direction.
type Pointed<banks> {
  // How far each counts down.
  ticks: [Counters; banks] = [Counters { values: [1; lane_count] }; banks],
  // While the stick rests here, a lane is hit if the counter below it is under this threshold.
  thresholds: [Counters; banks] = [Counters {}; banks],
  // The lanes that ask for the direction, and those of them that begin a charge.
  lanes: [Lanes; banks] = [0; banks],
  holds: [Lanes; banks] = [0; banks],
}

pub fn Layout.new<banks>() -> Layout<banks> {
  claim every job in result.jobs { job == Job {} }

  Layout { jobs: proof_only(range_list(0, banks * lane_count).map(_ => Job {})) }
}

// Gives a job to a lane that has none.
pub inline fn Layout.add<banks>(edit self, bank: Size, lane: Lane, job: Job) {
  require bank < banks
  proved require job.move < banks * lane_count
  proved require @jobs[bank * lane_count + lane] == Job {}
  claim @jobs == (old @jobs).with_item_at(bank * lane_count + lane, job)

  @owners[bank * lane_count + lane] = u32(job.move)
  @starts[bank].values[lane] = job.start
  @first[bank] = with_lane(@first[bank], lane, job.is_first)
  @last[bank] = with_lane(@last[bank], lane, job.is_last)
  @buttons[bank] = with_lane(@buttons[bank], lane, job.kind is :button)
  @first_button[bank] = with_lane(@first_button[bank], lane, job.is_first_button)
  @on_release[bank] = with_lane(@on_release[bank], lane, job.on_release)

  spec before = @jobs
  spec after = @jobs.with_item_at(bank * lane_count + lane, job)
  if job.kind is :button {
    if job.index < 4 {
      add_button(edit @by_low_buttons, bank, lane, job.index)
    } else {
      add_button(edit @by_high_buttons, bank, lane, job.index - 4)
    }
  } else {
    for direction in 0..direction_count {
      invariant every other in 0..direction { @by_direction[other].serves(after, other) }
      invariant every other in direction..direction_count {
        @by_direction[other].serves(before, other)
      }

      is_on = job.directions & (Directions(1) << direction) != 0
      @by_direction[direction].add(bank, lane, job, is_on)
      if is_on and job.kind is :hold and not job.is_first { @can_rest[direction] = false }
    }
  }

  @jobs = proof_only(after)
}

inline fn Pointed.add<banks>(edit self, bank: Size, lane: Lane, job: Job, is_on: Bool) {
  require bank < banks

  @ticks[bank].values[lane] = job.tick(is_on)
  if not is_on { return }
  @thresholds[bank].values[lane] = job.threshold()
  @lanes[bank] = with_lane(@lanes[bank], lane, job.kind is :tap | :hold)
  @holds[bank] = with_lane(@holds[bank], lane, job.kind is :hold)
}

inline fn add_button<banks>(edit sets: ByButtons<banks>, bank: Size, lane: Lane, button: Size) {
  require bank < banks, button < 4
  claim every set in 0..16 {
    every other in 0..banks {
      every at in 0..lane_count {
        has_bit(sets[set][other], at)
          == (has_bit(old sets[set][other], at)
            or (other == bank and at == lane and has_bit(u64(set), button)))
      }
    }
  }

  for set in 0..16 {
    invariant every done in 0..set {
      every other in 0..banks {
        every at in 0..lane_count {
          has_bit(sets[done][other], at)
            == (has_bit(old sets[done][other], at)
              or (other == bank and at == lane and has_bit(u64(done), button)))
        }
      }
    }

    sets[set][bank] = with_lane(sets[set][bank], lane, (set >> button) & 1 != 0)
  }
}

inline fn with_lane(lanes: Lanes, lane: Lane, is_added: Bool) -> Lanes {
  claim every at in 0..lane_count {
    has_bit(result, at) == (has_bit(lanes, at) or (is_added and at == lane))
  }

  lanes | (u64(Int(is_added)) << lane)
}

// How a frame's input differs from the one before. Of the buttons that were let go, it only has
// those that could finish a move.
pub data Change { came_from: Direction, stick: Direction, pressed: Buttons, released: Buttons = 0 }

pub inline fn Change.has_moved(self) -> Bool { @stick != @came_from }

pub spec fn Change.at_rest(stick: Direction) -> Change {
  Change { came_from: stick, stick, pressed: 0 }
}

pub data Banks<banks> { counters: [Counters; banks] = [Counters {}; banks] }

// Reads any frame. Returns the last lane of each gesture that matched, with presses of none but the
// `usable` buttons.
pub inline fn Banks.advance<banks>(
  edit self,
  layout: Layout<banks>,
  change: Change,
  usable: Buttons,
) -> [Lanes; banks] {
  spec before = (old self).board(layout)
  proved require is_chained(layout.jobs)
  claim @board(layout) == before.after(change)
  claim are_completed(result, before, change, usable)

  pointed = layout.by_direction[Int(change.stick)]
  live = @live(pointed)
  var restart = [Lanes(0); banks], uncleared = [Lanes(0); banks], matched = [Lanes(0); banks]
  for bank in 0..banks {
    invariant every done in 0..bank {
      is_read(before, change, usable, done * lane_count, Effects {
        restart: restart[done],
        uncleared: uncleared[done],
        matched: matched[done],
      })
    }

    view = layout.view(pointed, change.came_from, bank, live[bank])
    pressed = layout.by_buttons(bank, change.pressed)
    free = layout.by_buttons(bank, usable)
    prove view.shows(before, change, bank * lane_count)
    proof reads_a_bank(before, change, usable, bank * lane_count, view, pressed, free)

    effects = view.read(change.has_moved(), pressed, free)
    (restart[bank], uncleared[bank], matched[bank]) =
      (effects.restart, effects.uncleared, effects.matched)
  }

  for bank in 0..banks {
    invariant every done in 0..bank { leads_to(before, change, done * lane_count, @counters[done]) }

    // The later banks still have the counters that `before` describes.
    invariant every left in bank..banks { @counters[left] == (old self).counters[left] }

    prove are_ticked(
      before,
      change.stick,
      bank * lane_count,
      @counters[bank].minus(pointed.ticks[bank]),
      pointed.thresholds[bank],
      layout.starts[bank],
    )
    ticked = @counters[bank].minus(pointed.ticks[bank]).only(uncleared[bank])
    @counters[bank].set(ticked.restarted(restart[bank], layout.starts[bank]))
  }

  prove @board(layout) == before.after(change)
  if change.released == 0 { return matched }
  for bank in 0..banks {
    invariant are_completed(matched[..bank], before, change, usable)
    invariant every left in bank..banks {
      every lane in 0..lane_count {
        has_bit(matched[left], lane)
          == before.completes_by_hit(change, usable, left * lane_count + lane)
      }
    }

    matched[bank] |= @let_go(layout, bank, change.released & usable)
  }

  matched
}

// The last lane of each gesture that's finished by letting go of one of these buttons on the latest
// frame. That changes no counter, and only needs the motion's last one to be running.
inline fn Banks.let_go<banks>(self, layout: Layout<banks>, bank: Size, released: Buttons) -> Lanes {
  spec board = @board(layout)
  require bank < banks
  proved require is_chained(layout.jobs)
  claim every lane in 0..lane_count {
    at = bank * lane_count + lane
    has_bit(result, lane) == (board.job(at).is_last and board.has_let_go(released, at))
  }

  layout.by_buttons(bank, released) & layout.on_release[bank] & (@counters[bank].running() <<% 1)
}

// Does what `advance` would when the stick has moved and no button has changed.
pub inline fn Banks.steer<banks>(
  edit self,
  layout: Layout<banks>,
  came_from: Direction,
  stick: Direction,
) -> [Lanes; banks] {
  spec before = (old self).board(layout)
  spec change = Change { came_from, stick, pressed: 0 }
  proved require is_chained(layout.jobs) and stick != came_from
  claim @board(layout) == before.after(change)
  claim every usable: Buttons { are_completed(result, before, change, usable) }

  pointed = layout.by_direction[Int(stick)]
  live = @live(pointed)
  var restart = [Lanes(0); banks], matched = [Lanes(0); banks]
  for bank in 0..banks {
    invariant every done in 0..bank {
      is_steered(before, change, done * lane_count, restart[done], matched[done])
    }

    view = layout.view(pointed, came_from, bank, live[bank])
    prove view.shows(before, change, bank * lane_count)
    proof finds_the_hits(before, change, bank * lane_count, view)

    hits = view.hits(has_moved: true)
    restart[bank] = hits.steps | hits.fills
    matched[bank] = hits.matched
  }

  for bank in 0..banks {
    invariant every done in 0..bank { leads_to(before, change, done * lane_count, @counters[done]) }

    prove are_ticked(
      before,
      stick,
      bank * lane_count,
      @counters[bank].minus(pointed.ticks[bank]),
      pointed.thresholds[bank],
      layout.starts[bank],
    )
    ticked = @counters[bank].minus(pointed.ticks[bank])
    @counters[bank].set(ticked.restarted(restart[bank], layout.starts[bank]))
  }

  matched
}

// Does what `advance` would when neither the stick nor a button has changed. Nothing can match
// then. The direction has to be one where the stick can rest.
pub inline fn Banks.rest<banks>(edit self, layout: Layout<banks>, stick: Direction) {
  spec before = (old self).board(layout)
  spec change = Change.at_rest(stick)
  claim if is_chained(layout.jobs) and before.is_settled(stick) {
    @board(layout) == before.after(change)
  }

  pointed = layout.by_direction[Int(stick)]
  spec can_rest = is_chained(layout.jobs) and before.is_settled(stick)
  for bank in 0..banks {
    invariant every done in 0..bank {
      not can_rest or leads_to(before, change, done * lane_count, @counters[done])
    }

    ticked = @counters[bank].minus(pointed.ticks[bank])
    proof if can_rest {
      rests_a_bank(
        before,
        stick,
        bank * lane_count,
        ticked,
        pointed.thresholds[bank],
        layout.starts[bank],
      )
    }

    @counters[bank].set(ticked.restarted_under(pointed.thresholds[bank], layout.starts[bank]))
  }
}

// The last lane of each gesture that matched on the latest frame, which had this change. A counter
// is still above zero if its lane was live or was hit on that frame.
pub inline fn Banks.matched<banks>(
  self,
  layout: Layout<banks>,
  bank: Size,
  change: Change,
) -> Lanes {
  require bank < banks
  proved require is_chained(layout.jobs)
  claim every lane in 0..lane_count {
    has_bit(result, lane) == @board(layout).has_completed(change, bank * lane_count + lane)
  }

  rows = layout.rows(bank)
  counted = @counters[bank].running()
  proof finds_the_matches(
    @board(layout),
    change,
    bank * lane_count,
    rows,
    counted,
    layout.by_direction[Int(change.stick)].lanes[bank],
    layout.inside(bank, change.came_from),
    layout.by_buttons(bank, change.pressed),
  )
  completed = rows.with_all_buttons(counted & rows.buttons) | (counted & ~rows.buttons)
  (completed & layout.triggered(bank, change)) | @let_go(layout, bank, change.released)
}

// For how many more frames an allowed chord among the lowest `lane_limit` lanes of all the banks
// could use one of these presses.
pub inline fn Banks.chord_frames_left<banks>(
  self,
  layout: Layout<banks>,
  presses: Buttons,
  lane_limit: Int,
  allowed: MoveSet<banks>?,
) -> u8 {
  spec board = @board(layout)
  spec members = members_of(allowed)
  claim result == max(board.longest(presses, members, lane_limit) - 1, 0)

  var open = [Lanes(0); banks]
  for bank in 0..banks {
    invariant every done in 0..bank {
      every lane in 0..lane_count {
        at = done * lane_count + lane
        @counters[done].values[lane] == 0
          or has_bit(open[done], lane)
            == (at < lane_limit and could_use(board.job(at), presses, members))
      }
    }

    open[bank] = layout.by_buttons(bank, presses) & ~lanes_from(lane_limit - bank * lane_count)
    if allowed is some(set) {
      open[bank] = layout.allowed(bank, open[bank] & @counters[bank].running(), set)
    }
  }

  var longest = Counters {}
  for bank in 0..banks {
    invariant every lane in 0..lane_count {
      longest.values[lane] <= board.longest(presses, members, lane_limit)
    }

    invariant every at in 0..min(bank * lane_count, lane_limit) {
      not could_use(board.job(at), presses, members)
        or board.count(at) <= longest.values[at % lane_count]
    }

    prove every lane in 0..lane_count {
      @counters[bank].values[lane] == board.count(bank * lane_count + lane)
    }

    longest = longest.max(@counters[bank].only(open[bank]))
  }

  longest.largest().saturating_sub(1)
}

// The lanes from this one up, which may be in another bank.
inline fn lanes_from(lowest: Int) -> Lanes {
  claim every lane in 0..lane_count { has_bit(result, lane) == (lane >= lowest) }

  if lowest >= lane_count { 0 } else { ~u64(0) <<% (max(lowest, 0) & 63) }
}

// Those of these lanes whose moves are in the set. It looks each one up, so ask about few.
pub inline fn Layout.allowed<banks>(self, bank: Size, lanes: Lanes, set: MoveSet<banks>) -> Lanes {
  spec base = bank * lane_count
  require bank < banks
  claim every lane in 0..lane_count {
    has_bit(result, lane)
      == (has_bit(lanes, lane) and permits(set.members(), @jobs[base + lane].move))
  }

  var left = lanes, found: Lanes = 0
  while left != 0 {
    decreases left
    invariant every at in 0..lane_count {
      if has_bit(left, at) {
        has_bit(lanes, at) and not has_bit(found, at)
      } else {
        has_bit(found, at) == (has_bit(lanes, at) and set.has(@owners[base + at]))
      }
    }

    lane = masks.first_set_bit(left)
    left = masks.clear_first_set_bit(left)
    found = with_lane(found, lane, set.has(@owners[bank * lane_count + lane]))
  }

  found
}

// The last lane of each gesture that letting go of these buttons does nothing for. `holder` gives
// the rank of any move that already has a button's press, which rules out that move and lower ones.
pub inline fn Layout.set_aside<banks>(
  self,
  released: Buttons,
  holder: pure fn(Button) -> Size?,
) -> [Lanes; banks] {
  claim every bank in 0..banks {
    every lane in 0..lane_count {
      at = bank * lane_count + lane
      job = @jobs[at]
      has_bit(result[bank], lane)
        == (job.on_release
          and asks_for(job, released)
          and holder(job.index) is some(rank)
          and rank <= at)
    }
  }

  var aside = [Lanes(0); banks]
  if released == 0 { return aside }
  for button in 0..button_count {
    invariant every bank in 0..banks {
      every lane in 0..lane_count {
        at = bank * lane_count + lane
        job = @jobs[at]
        has_bit(aside[bank], lane)
          == (job.on_release
            and asks_for(job, released)
            and job.index < button
            and holder(job.index) is some(rank)
            and rank <= at)
      }
    }

    press = u8(1) << button
    if released & press == 0 { continue }
    rank = holder(button) else continue
    for bank in 0..banks {
      aside[bank] |= @by_buttons(bank, press)
        & @on_release[bank]
        & lanes_from(rank - bank * lane_count)
    }
  }

  aside
}

// The last lane of each gesture that a change could complete, other than by letting go.
pub inline fn Layout.triggered<banks>(self, bank: Size, change: Change) -> Lanes {
  require bank < banks

  pointed = @by_direction[Int(change.stick)].lanes[bank]
  arrived = entered(pointed, change.has_moved()) & ~@inside(bank, change.came_from)
  @needing(bank, change.pressed) | (arrived & @last[bank])
}

// The steps that have this direction, where the step before doesn't. Going from it to another of a
// last step's directions is a wobble, and completes nothing.
inline fn Layout.inside<banks>(self, bank: Size, stick: Direction) -> Lanes {
  require bank < banks
  claim if is_chained(@jobs) { marks_inside(result, @jobs, bank * lane_count, stick) }

  pointed = @by_direction[Int(stick)]
  (lanes, holds) = (pointed.lanes[bank], pointed.holds[bank])
  proof if is_chained(@jobs) {
    finds_the_inside(@jobs, stick, bank * lane_count, @rows(bank), lanes, holds)
  }

  lanes & ~@rows(bank).following(lanes, holds)
}

// The last lane of each move that needs any of these buttons.
pub inline fn Layout.needing<banks>(self, bank: Size, buttons: Buttons) -> Lanes {
  require bank < banks
  claim if is_chained(@jobs) {
    every lane in 0..lane_count {
      has_bit(result, lane) == needs(@jobs, buttons, bank * lane_count + lane)
    }
  }

  proof if is_chained(@jobs) {
    finds_the_needs(@rows(bank), @jobs, bank * lane_count, buttons, @by_buttons(bank, buttons))
  }

  @rows(bank).with_any_button(@by_buttons(bank, buttons))
}

inline fn Banks.live<banks>(self, pointed: Pointed<banks>) -> [Lanes; banks] {
  claim every bank in 0..banks {
    result[bank] == @counters[bank].minus(pointed.ticks[bank]).running()
  }

  var live = [Lanes(0); banks]
  for bank in 0..banks {
    live[bank] = @counters[bank].minus(pointed.ticks[bank]).running()
  }

  live
}

// One bank as a frame begins: the lanes and holds that the stick is on, the steps that it was
// inside on the frame before, and the lanes that are live.
type View { rows: Rows, pointed: Lanes, holds: Lanes, was_inside: Lanes, live: Lanes }

inline fn Layout.view<banks>(
  self,
  pointed: Pointed<banks>,
  came_from: Direction,
  bank: Size,
  live: Lanes,
) -> View {
  require bank < banks

  View {
    rows: @rows(bank),
    pointed: pointed.lanes[bank],
    holds: pointed.holds[bank],
    was_inside: @inside(bank, came_from),
    live,
  }
}

// What the stick hits: steps, fills that begin, and the last lanes of moves with no buttons.
type Hits { steps: Lanes, fills: Lanes, matched: Lanes }

inline fn View.hits(self, has_moved: Bool) -> Hits {
  arrived = entered(@pointed, has_moved)

  // A motion's first direction can be held for any time. The others count when the stick arrives.
  reached = (@pointed & @rows.first) | (arrived & (@live <<% 1))
  still_held = @holds & @live
  charged = ((still_held <<% 1) & ~@live) <<% 1
  Hits {
    steps: reached | still_held | charged,
    fills: (reached & @holds & ~@live) <<% 1,
    matched: reached & arrived & @rows.last & ~@was_inside,
  }
}

// The counters that a frame restarts and that it doesn't clear, and the gestures that it completes.
type Effects { restart: Lanes, uncleared: Lanes, matched: Lanes }

inline fn View.read(self, has_moved: Bool, pressed: Lanes, usable: Lanes) -> Effects {
  hits = @hits(has_moved)
  presses = pressed & @rows.buttons_from(@ready(hits))
  gathered = (presses | (@live & ~pressed)) & usable
  Effects {
    restart: hits.steps | hits.fills | presses,
    // Only a button's latest press counts, so a new one clears its lanes even where it doesn't hit.
    uncleared: ~pressed,
    matched: hits.matched | (@rows.with_all_buttons(gathered) & @rows.with_any_button(presses)),
  }
}

// The first button of each row that could take a press.
inline fn View.ready(self, hits: Hits) -> Lanes {
  (((hits.steps | @live) <<% 1) | @rows.first) & @rows.first_button
}

inline fn entered(pointed: Lanes, has_moved: Bool) -> Lanes {
  pointed & (u64(0) -% u64(Int(has_moved)))
}

inline fn Layout.by_buttons<banks>(self, bank: Size, buttons: Buttons) -> Lanes {
  require bank < banks
  claim marks_buttons(result, @jobs, bank * lane_count, buttons)

  @by_low_buttons[buttons & 15][bank] | @by_high_buttons[buttons >> 4][bank]
}

// One bank's part of a layout.
type Rows { first: Lanes, last: Lanes, buttons: Lanes, first_button: Lanes }

inline fn Layout.rows<banks>(self, bank: Size) -> Rows {
  require bank < banks

  Rows {
    first: @first[bank],
    last: @last[bank],
    buttons: @buttons[bank],
    first_button: @first_button[bank],
  }
}

// Picks out the steps that come right after these ones, of which `holds` are the charges.
inline fn Rows.following(self, steps: Lanes, holds: Lanes) -> Lanes {
  ((steps <<% 1) | (holds <<% 3)) & ~@first
}

// The helpers below work on all rows at once, by sending a carry up through each row's buttons.
// Leaving out the last button gives the carry a place to stop, short of the next row.
inline fn Rows.carriers(self) -> Lanes { @buttons & ~@last }

// Widens some rows' first buttons to all of their buttons.
inline fn Rows.buttons_from(self, first_buttons: Lanes) -> Lanes {
  (@carriers() +% first_buttons) ^ @carriers()
}

// The last lane of each row whose buttons are all among these button lanes.
inline fn Rows.with_all_buttons(self, lanes: Lanes) -> Lanes {
  ((lanes & @carriers()) +% @first_button) & lanes & @last
}

// The last lane of each row that has one of these button lanes.
inline fn Rows.with_any_button(self, lanes: Lanes) -> Lanes {
  (((lanes & @carriers()) +% @carriers()) | lanes) & @last
}

// The jobs and counters, as the lane spec has them.
pub spec fn Banks.board<banks>(self, layout: Layout<banks>) -> Board {
  opaque

  claim result.jobs == layout.jobs and are_counts(result.counts, @counters)

  counts = range_list(0, banks * lane_count)
    .map(lane => Int(@counters[lane / lane_count].values[lane % lane_count]))
  Board { jobs: layout.jobs, counts }
}

// Whether these are just the lanes whose gestures a change completes.
pub spec fn are_completed(matched: [Lanes], board: Board, change: Change, usable: Buttons) -> Bool {
  every bank, lanes in matched {
    every lane in 0..lane_count {
      has_bit(lanes, lane) == board.completes(change, usable, bank * lane_count + lane)
    }
  }
}

pub spec fn are_counts(counts: [Int], counters: [Counters]) -> Bool {
  counts.size == counters.size * lane_count and every lane, count in counts {
    count == counters[lane / lane_count].values[lane % lane_count]
  }
}
