// Turns matches into moves, and sees that no press is used twice.
//
// A match can't always come out at once, since its press may be the start of a better chord. So up
// to two wait in a line. The first is the *leader*, and leaves once no such chord is possible.
import ./compiler { Rank }
import ./input { Button, Buttons, Rest, button_count }
import ./proofs/lane_spec/snapshot { Line, Waiting }

// The frames that are left of a buffer, or minus those since it ran out. It stops at `hopeless`,
// which no longer buffer could make up for.
pub const hopeless = -255
pub type BufferLeft = i16 where hopeless <= it <= 255

pub data Match<banks> {
  rank: Rank<banks>,
  // Those of the move's buttons that haven't been pressed again since it matched.
  presses: Buttons,
  // For how many more frames it could be kept, if it had to leave the line.
  buffer: BufferLeft,
}

pub type Arbiter<banks> {
  pub readonly leader: Match<banks>? = none,
  pub readonly second: Match<banks>? = none,
  // The rank of the move that each button's latest press triggered, which only serves near misses,
  // and the buttons whose latest press has triggered none.
  spent_on: [u32; button_count] = [0; button_count],
  pub readonly unspent: Buttons = 0,
  // For how many frames a better chord could still use one of the leader's presses, and one of the
  // second's. Frames of rest aren't taken off until they're over.
  pub readonly wait: u8 = 0,
  pub readonly second_wait: u8 = 0,
  // What has happened since `begin_frame`, to explain losses by: the match that came out, the one
  // that was offered, and those in line that it competed with. Their presses are kept apart, which
  // takes less room than whole matches.
  offered_presses: Buttons = 0,
  opponents_presses: [Buttons; 2] = [0, 0],
  came_out: Match<banks>? = none,
  offered: Rank<banks>? = none,
  opponents: [Rank<banks>?; 2] = [none, none],
}

Arbiter is Equal

pub fn Arbiter.new<banks>() -> Arbiter<banks> { Arbiter<banks> {} }

// Begins a frame that follows some frames of rest. `wait_for` says how long a match has to wait,
// which only changes with a press or with a new set of allowed moves.
pub inline fn Arbiter.begin_frame<banks>(
  edit self,
  rested: Rest,
  pressed: Buttons,
  has_new_set: Bool,
  wait_for: pure fn(Match<banks>) -> u8,
) {
  @came_out = none
  @offered = none
  @opponents = [none, none]
  @unspent |= pressed
  @wait = @wait.saturating_sub(rested)
  if edit @leader is some(leader) {
    leader.use_buffer(rested)
    if has_new_set or leader.presses & pressed != 0 {
      leader.presses &= ~pressed
      @wait = wait_for(leader)
    }
  }

  if edit @second is some(second) {
    @second_wait = @second_wait.saturating_sub(rested)
    second.use_buffer(rested)
    if has_new_set or second.presses & pressed != 0 {
      second.presses &= ~pressed
      @second_wait = wait_for(second)
    }
  }
}

// Takes the matches that aren't allowed out of the line, and returns them.
pub inline fn Arbiter.dismiss<banks>(
  edit self,
  is_allowed: pure fn(Rank<banks>) -> Bool,
) -> [Match<banks>?; 2] {
  var dismissed: [Match<banks>?; 2] = [none, none]
  if @second is some(second) and not is_allowed(second.rank) { dismissed[1] = @second.take() }
  if @leader is some(leader) and not is_allowed(leader.rank) {
    dismissed[0] = leader
    @move_up()
  }

  dismissed
}

// Counts a frame. `is_renewed` says whether a move was made again on it, or had a button pressed,
// after which its earlier gesture can't be kept.
pub inline fn Arbiter.tick<banks>(edit self, is_renewed: pure fn(Rank<banks>) -> Bool) {
  @wait = @wait.saturating_sub(1)
  @second_wait = @second_wait.saturating_sub(1)
  if edit @leader is some(leader) { leader.tick(is_renewed(leader.rank)) }
  if edit @second is some(second) { second.tick(is_renewed(second.rank)) }
}

inline fn Match.tick<banks>(edit self, is_renewed: Bool) {
  if is_renewed { @buffer = hopeless } else { @use_buffer(1) }
}

inline fn Match.use_buffer<banks>(edit self, frames: u8) {
  @buffer = max(@buffer - i16(frames), hopeless)
}

pub inline fn Arbiter.can_spend<banks>(self, presses: Buttons) -> Bool { presses & ~@unspent == 0 }

// A match competes with those in line that share one of its presses, or else for second place. If
// it outranks them all, it takes the earliest one's place.
pub inline fn Arbiter.offer<banks>(edit self, rival: Match<banks>, wait: u8) {
  claim @line(0) == (old self).line(0)
    .join(Waiting { rank: rival.rank, presses: rival.presses, wait, buffer: max(rival.buffer, 0) })

  (@offered, @offered_presses) = (rival.rank, rival.presses)
  if @leader is none {
    (@leader, @wait) = (rival, wait)
    return
  }

  contests_first = shares(@leader, rival.presses)
  contests_second = not contests_first or shares(@second, rival.presses)
  @opponents = [
    if contests_first { @leader?.rank } else { none },
    if contests_second { @second?.rank } else { none },
  ]
  @opponents_presses = [@leader?.presses else 0, @second?.presses else 0]
  if @blocker() is not none { return }

  if contests_first {
    (@leader, @wait) = (rival, wait)
    if contests_second { @second = none }
  } else {
    (@second, @second_wait) = (rival, wait)
  }
}

// The first of the opponents that the offered match didn't outrank.
inline fn Arbiter.blocker<banks>(self) -> Rank<banks>? {
  offered = try @offered
  if @opponents[0] is some(rank) and rank <= offered { return rank }
  if @opponents[1] is some(rank) and rank <= offered { return rank }
  none
}

// The matches that lost their places in line on the latest frame.
pub inline fn Arbiter.overtaken<banks>(self) -> [Rank<banks>?; 2] {
  if @blocker() is none { @opponents } else { [none, none] }
}

inline fn shares<banks>(place: Match<banks>?, presses: Buttons) -> Bool {
  place is some(other) and other.presses & presses != 0
}

// Whether there's a leader with nothing to wait for. The sum saves a branch that's hard to predict.
pub inline fn Arbiter.is_due<banks>(self) -> Bool { Int(@wait) + Int(@leader is none) == 0 }

// Lets the leader come out, unless it has to keep waiting.
pub inline fn Arbiter.give_move<banks>(edit self) -> Rank<banks>? {
  if @is_due() { @spend() } else { none }
}

// Lets the leader come out if its wait ends with this frame of a rest.
pub inline fn Arbiter.give_move_during<banks>(edit self, rested: Rest) -> Rank<banks>? {
  if @wait == rested { @spend() } else { none }
}

inline fn Arbiter.spend<banks>(edit self) -> Rank<banks>? {
  leader = try @leader
  @unspent &= ~leader.presses
  for button in 0..button_count {
    is_spent = leader.presses & (u8(1) << button) != 0
    @spent_on[button] = if is_spent { leader.rank } else { @spent_on[button] }
  }

  @move_up()
  @came_out = leader
  leader.rank
}

inline fn Arbiter.move_up<banks>(edit self) {
  (@leader, @wait) = (@second, @second_wait)
  @second = none
}

// The rank of the move that a button's latest press has made, or is in line as.
pub inline fn Arbiter.holder<banks>(self, button: Button) -> Size? {
  claim if has_bit(@unspent, button) { result == @line(0).holder(button) }

  press = u8(1) << button
  if @unspent & press == 0 { return Int(@spent_on[button]) }
  if @leader is some(leader) and leader.presses & press != 0 { return Int(leader.rank) }
  if @second is some(second) and second.presses & press != 0 { return Int(second.rank) }
  none
}

// The same, as it was when the latest frame's gestures came to compete.
pub inline fn Arbiter.holder_before_offer<banks>(self, button: Button) -> Size? {
  press = u8(1) << button
  for place, opponent in @opponents {
    if opponent is some(rank) and @opponents_presses[place] & press != 0 { return Int(rank) }
  }

  if @offered is not none and @offered_presses & press != 0 { none } else { @holder(button) }
}

pub type Verdict<banks> = accepted | outranked_by(Rank<banks>) | press_already_used

// What became of a move with these buttons that matched or was overtaken on the latest frame.
pub fn Arbiter.verdict<banks>(self, rank: Rank<banks>, buttons: Buttons) -> Verdict<banks> {
  if @offered == rank {
    return if @blocker() is some(winner) { :outranked_by(winner) } else { :accepted }
  }

  if @offered is some(winner) and winner < rank { return :outranked_by(winner) }

  // It would have been offered, if a press hadn't been spent.
  for place in [@leader, @second, @came_out] {
    if place is some(winner) and winner.rank < rank and shares(place, buttons) {
      return :outranked_by(winner.rank)
    }
  }

  :press_already_used
}

// Whether one of these buttons' presses has made this move or a better one, or is in line as this
// move. No allowance would then let it have that press.
pub inline fn Arbiter.has_used_a_press<banks>(self, rank: Rank<banks>, buttons: Buttons) -> Bool {
  var used: Buttons = 0
  for button, owner in @spent_on { used |= u8(Int(owner <= rank)) << button }
  used & ~@unspent & buttons != 0
    or [@leader, @second].any(place => place?.rank == rank and shares(place, buttons))
}

// The line as the lane spec has it, after some frames of rest.
pub spec fn Arbiter.line<banks>(self, rested: Int) -> Line {
  Line { leader: in_line(@leader, @wait, rested), second: in_line(@second, @second_wait, rested) }
}

pub spec fn in_line<banks>(place: Match<banks>?, wait: Int, rested: Int) -> Waiting? {
  waiting = try place
  Waiting {
    rank: waiting.rank,
    presses: waiting.presses,
    wait: max(wait - rested, 0),
    buffer: max(waiting.buffer - rested, 0),
  }
}
