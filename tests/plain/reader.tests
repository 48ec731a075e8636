// The reader, written plainly and not tuned. The package has to give the same answers to the letter
// (tests/same_answers.tests). The two share only their public types.
import gestures { CompileError, ExtraTime, Fault, Frames, Input, Move, MoveId, MoveSet, NearMiss }
import masks
import ./arbiter { Arbiter, Match }
import ./bank { Bank, Change }
import ./compiler { Machine, Rank }
import ./counters { Lanes, lane_count }
import ./faults
import ./keeper { Keeper }
import ./moves { CheckedMove }
import ./trail { Trail }

// Each bank has room for about 20 moves. If there are too few, `new` says how many it needs.
pub type Reader<banks> { checked_moves: List<CheckedMove>, machine: Machine<banks> } where banks > 0

// One player's progress through every move.
pub type State<banks> {
  progress: [Bank; banks],
  arbiter: Arbiter = Arbiter.new(),
  keeper: Keeper = Keeper {},
  // The latest frame's number, and the moves that it allowed.
  frame: Int = -1,
  allowed: MoveSet<banks>? = none,
  // Its matches by letting go that did nothing.
  set_aside: List<Rank> = [],
  recent: Trail = Trail.new(),
  previous: Input = Input {},
  before_previous: Input = Input {},
}

State is Equal

// Compiles the moves for one player. Readers whose moves differ only in their timing can take over
// each other's states, so a setting can change in the middle of a match.
pub fn Reader.new<banks>(move_list: [Move], extra: ExtraTime = ExtraTime {}) -> Reader<banks>
    fails CompileError {
  require banks > 0

  checked_moves = move_list.map(move => moves.check(move, extra))
  Reader { machine: compiler.compile<banks>(checked_moves), checked_moves }
}

// A player whose stick is at rest, with no button down.
pub fn State.new<banks>() -> State<banks> { State { progress: [Bank {}; banks] } }

// Reads one frame, and returns the move that comes out on it, if any.
pub fn Reader.advance<banks>(
  self,
  edit state: State<banks>,
  now: Input,
  allowed: MoveSet<banks>? = none,
) -> MoveId? {
  change = Change {
    left: state.previous.stick,
    stick: now.stick,
    has_moved: now.stick != state.previous.stick,
    pressed: now.buttons & ~state.previous.buttons,
    released: state.previous.buttons & ~now.buttons,
  }

  state.before_previous = state.previous
  state.previous = now
  state.recent.record(change)
  (state.frame, state.allowed) = (state.frame + 1, allowed)
  dismissed = state.arbiter.dismiss(rank => @allows(allowed, rank))
  state.keeper.begin_frame(dismissed, state.frame)
  state.arbiter.begin_frame(change.pressed)

  // A leader that's already free to go comes out first, and doesn't compete with what follows it.
  earlier = @give_move(edit state)
  var matches = List<Match>()
  for index in 0..banks {
    state.progress[index].advance(@machine.layouts[index], change)
    matches += @matches_in(index, state.progress[index].matched, state.frame)
  }

  state.set_aside = matches
    .filter(
      made => @checked_moves[@machine.owners[made.rank]].on_release
        and made.presses & change.released != 0
        and state.arbiter.covers(made)
    )
    .map(made => made.rank)
  matches.retain(made => not state.set_aside.has(made.rank))
  for made in matches {
    state.arbiter.note_match(made.rank)
    state.keeper.replace(made.rank)
  }

  state.keeper.end_using(change.pressed | ~state.arbiter.unspent)
  woken = state.keeper.wake(rank => @allows(allowed, rank))
  for made in (woken + matches).sorted_by(made => made.rank) {
    if @allows(allowed, made.rank) {
      state.arbiter.offer(made)
    } else {
      state.keeper.kept.push(made)
    }
  }

  rank = earlier else @give_move(edit state)
  state.keeper.end_using(~state.arbiter.unspent)
  state.keeper.end_frame(state.frame)
  @machine.owners[try rank]
}

// Whether the latest frame completed a move's gesture, even if another move outranked it.
pub fn Reader.has_matched<banks>(self, state: State<banks>, move: MoveId) -> Bool {
  require move < @move_count()

  rank = @machine.ranks[move]
  counters.includes(state.progress[rank / lane_count].matched, rank % lane_count)
}

// The moves that the player nearly made on the latest frame, highest priority first. No fault is
// more than `margin` frames. This searches and allocates, so leave it out of a rollback's replay.
pub fn Reader.near_misses<banks>(self, state: State<banks>, margin: Frames = 15) -> List<NearMiss> {
  var misses = List<NearMiss>()
  for move in 0..@checked_moves.size {
    overtaken: List<List<Fault>> = state.arbiter.overtakers(@machine.ranks[move])
      .map(winner => [Fault { cause: :outranked_by(@machine.owners[winner]) }])
    for found in @faults_of_kept(move, state, margin)
        + overtaken
        + [@faults_of(move, state, margin)] {
      if not found.is_empty() { misses.push(NearMiss { move, faults: found }) }
    }
  }

  misses.sorted_by(miss => @machine.ranks[miss.move])
}

// Puts one of this reader's near misses into words, as in "fireball: the press came 2 frames late".
pub fn Reader.explain<banks>(self, miss: NearMiss) -> Text {
  require miss.move < @move_count()

  reasons = miss.faults.map(fault => faults.describe(fault, miss.move, @checked_moves))
  "{@checked_moves[miss.move].name}: {reasons.join(", and ")}"
}

pub fn Reader.move_count<banks>(self) -> Size { @checked_moves.size }

fn Reader.faults_of<banks>(self, move: MoveId, state: State<banks>, margin: Frames) -> List<Fault> {
  rank = @machine.ranks[move]
  if state.set_aside.has(rank) { return [] }
  if not @has_matched(state, move) {
    if @checked_moves[move].wobbles_from(state.before_previous.stick) { return [] }
    if state.arbiter.is_futile(rank, @checked_moves[move].buttons) { return [] }
    return faults.diagnose(@checked_moves[move], state.recent, margin) else []
  }

  if @allows(state.allowed, rank) { @loss(move, state) } else { [] }
}

// The faults of each of a move's gestures that has just stopped being kept, or was too early.
fn Reader.faults_of_kept<banks>(
  self,
  move: MoveId,
  state: State<banks>,
  margin: Frames,
) -> List<List<Fault>> {
  rank = @machine.ranks[move]
  var found = List<List<Fault>>()
  for refused in state.keeper.refused {
    if refused == rank { found.push([Fault { cause: :not_allowed }]) }
  }

  if state.keeper.woken.has(rank) { found.push(@loss(move, state)) }
  for made in state.keeper.early {
    frames = state.frame - made.last_frame
    is_near =
      frames <= margin and @checked_moves[move].timing.buffer + frames <= moves.max_allowance
    if made.rank == rank and is_near { found.push([Fault { cause: :too_early, frames }]) }
  }

  found
}

fn Reader.loss<banks>(self, move: MoveId, state: State<banks>) -> List<Fault> {
  match state.arbiter.verdict(@machine.ranks[move], @checked_moves[move].buttons) {
    :accepted => []
    :outranked_by(winner) => [Fault { cause: :outranked_by(@machine.owners[winner]) }]
    :press_already_used => [Fault { cause: :press_already_used }]
  }
}

fn Reader.allows<banks>(self, allowed: MoveSet<banks>?, rank: Rank) -> Bool {
  allowed?.has(@machine.owners[rank]) else true
}

fn Reader.matches_in<banks>(self, bank_index: Size, matched: Lanes, frame: Int) -> List<Match> {
  ranks_in(bank_index, matched).map(rank => {
    checked = @checked_moves[@machine.owners[rank]]
    Match { rank, presses: checked.buttons, last_frame: frame + checked.timing.buffer }
  })
}

fn ranks_in(bank_index: Size, lanes: Lanes) -> List<Rank> {
  var left = lanes, ranks = List<Rank>()
  while left != 0 {
    ranks.push(Rank(bank_index * lane_count + masks.first_set_bit(left)))
    left = masks.clear_first_set_bit(left)
  }

  ranks
}

inline fn Reader.give_move<banks>(self, edit state: State<banks>) -> Rank? {
  state.arbiter.give_move(leader => @is_contested(state.progress, leader, state.allowed))
}

// Whether an allowed chord that outranks the leader could still use one of its presses.
fn Reader.is_contested<banks>(
  self,
  progress: [Bank; banks],
  leader: Match,
  allowed: MoveSet<banks>?,
) -> Bool {
  for index in 0..banks {
    open = ranks_in(index, progress[index].open_chords(@machine.layouts[index], leader.presses))
    if open.any(rank => rank < leader.rank and @allows(allowed, rank)) { return true }
  }

  false
}
