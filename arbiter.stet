// Turns matches into moves, and sees that no press is used twice.
//
// A match can't always come out at once, since its press may be the start of a better chord. So up
// to two wait in a line. The first is the *leader*, and leaves once no such chord is possible.
import ./compiler { Rank }
import ./input { Button, Buttons, Rest, button_count }
import ./proofs/lane_spec/snapshot { Line, Waiting }

// The frames that are left of a buffer, or minus those since it ran out. It stops at `hopeless`,
// which no longer buffer could make up for.
pub const hopeless = -255
pub type BufferLeft = i16 where hopeless <= it <= 255

pub data Match<banks> {
  rank: Rank<banks>,
  // Those of the move's buttons that haven't been pressed again since it matched.
  presses: Buttons,
  // For how many more frames it could be kept, if it had to leave the line.
  buffer: BufferLeft,
}

pub type Arbiter<banks> {
  pub readonly leader: Match<banks>? = none,
  pub readonly second: Match<banks>? = none,
  // The rank of the move that each button's latest press triggered, which only serves near misses,
  // and the buttons whose latest press has triggered none.
  spent_on: [u32; button_count] = [0; button_count],
  pub readonly unspent: Buttons = 0,
  // For how many frames a better chord could still use one of the leader's presses, and one of the
  // second's. Frames of rest aren't taken off until they're over.
  pub readonly wait: u8 = 0,
  pub readonly second_wait: u8 = 0,
}

Arbiter is Equal

pub fn Arbiter.new<banks>() -> Arbiter<banks> { Arbiter<banks> {} }

// Begins a frame that follows some frames of rest. `wait_for` says how long a match has to wait,
// which only changes with a press or with a new set of allowed moves.
pub inline fn Arbiter.begin_frame<banks>(
  edit self,
  rested: Rest,
  pressed: Buttons,
  has_new_set: Bool,
  wait_for: pure fn(Match<banks>) -> u8,
) {
  @unspent |= pressed
  @wait = @wait.saturating_sub(rested)
  if edit @leader is some(leader) {
    leader.use_buffer(rested)
    if has_new_set or leader.presses & pressed != 0 {
      leader.presses &= ~pressed
      @wait = wait_for(leader)
    }
  }

  if edit @second is some(second) {
    @second_wait = @second_wait.saturating_sub(rested)
    second.use_buffer(rested)
    if has_new_set or second.presses & pressed != 0 {
      second.presses &= ~pressed
      @second_wait = wait_for(second)
    }
  }
}

// Takes the matches that aren't allowed out of the line, and returns them.
pub inline fn Arbiter.dismiss<banks>(
  edit self,
  is_allowed: pure fn(Rank<banks>) -> Bool,
) -> [Match<banks>?; 2] {
  var dismissed: [Match<banks>?; 2] = [none, none]
  if @second is some(second) and not is_allowed(second.rank) { dismissed[1] = @second.take() }
  if @leader is some(leader) and not is_allowed(leader.rank) {
    dismissed[0] = leader
    @move_up()
  }

  dismissed
}

// Counts a frame. `is_renewed` says whether a move was made again on it, or had a button pressed,
// after which its earlier gesture can't be kept.
pub inline fn Arbiter.tick<banks>(edit self, is_renewed: pure fn(Rank<banks>) -> Bool) {
  @wait = @wait.saturating_sub(1)
  @second_wait = @second_wait.saturating_sub(1)
  if edit @leader is some(leader) { leader.tick(is_renewed(leader.rank)) }
  if edit @second is some(second) { second.tick(is_renewed(second.rank)) }
}

inline fn Match.tick<banks>(edit self, is_renewed: Bool) {
  if is_renewed { @buffer = hopeless } else { @use_buffer(1) }
}

inline fn Match.use_buffer<banks>(edit self, frames: u8) {
  @buffer = max(@buffer - i16(frames), hopeless)
}

pub inline fn Arbiter.can_spend<banks>(self, presses: Buttons) -> Bool { presses & ~@unspent == 0 }

// If a match outranks all of its opponents, it takes the earliest one's place. The caller passes
// the standing, which is quicker than working it out twice.
pub inline fn Arbiter.offer<banks>(
  edit self,
  rival: Match<banks>,
  wait: u8,
  standing: Standing<banks>,
) {
  proved require standing == @standing()
  claim @line(0) == (old self).line(0)
    .join(Waiting { rank: rival.rank, presses: rival.presses, wait, buffer: max(rival.buffer, 0) })

  if @leader is none {
    (@leader, @wait) = (rival, wait)
    return
  }

  opponents = standing.opponents(rival.presses)
  if blocker(opponents, rival.rank) is not none { return }
  if opponents[0] is none {
    (@second, @second_wait) = (rival, wait)
  } else {
    (@leader, @wait) = (rival, wait)
    if opponents[1] is not none { @second = none }
  }
}

// All that a new gesture has to reckon with: the rank and the presses in each place in line, and
// the presses that are unspent. That takes less room than whole matches.
pub data Standing<banks> {
  ranks: [Rank<banks>?; 2] = [none, none],
  presses: [Buttons; 2] = [0, 0],
  unspent: Buttons = 0,
}

pub inline fn Arbiter.standing<banks>(self) -> Standing<banks> {
  // The line is usually empty, and this is quicker.
  if @leader is none and @second is none { return Standing<banks> { unspent: @unspent } }
  Standing {
    ranks: [@leader?.rank, @second?.rank],
    presses: [@leader?.presses else 0, @second?.presses else 0],
    unspent: @unspent,
  }
}

// A match competes with those in line that share one of its presses, or else for second place.
pub inline fn Standing.opponents<banks>(self, presses: Buttons) -> [Rank<banks>?; 2] {
  if @presses[0] & presses == 0 { return [none, @ranks[1]] }
  [@ranks[0], if @presses[1] & presses != 0 { @ranks[1] } else { none }]
}

// The first of a match's opponents that it doesn't outrank.
pub inline fn blocker<banks>(opponents: [Rank<banks>?; 2], rival: Rank<banks>) -> Rank<banks>? {
  if opponents[0] is some(rank) and rank <= rival { return rank }
  if opponents[1] is some(rank) and rank <= rival { return rank }
  none
}

pub inline fn shares<banks>(place: Match<banks>?, presses: Buttons) -> Bool {
  place is some(other) and other.presses & presses != 0
}

// Whether there's a leader with nothing to wait for. The sum saves a branch that's hard to predict.
pub inline fn Arbiter.is_due<banks>(self) -> Bool { Int(@wait) + Int(@leader is none) == 0 }

// Lets the leader come out, unless it has to keep waiting.
pub inline fn Arbiter.give_move<banks>(edit self) -> Match<banks>? {
  if @is_due() { @spend() } else { none }
}

// Lets the leader come out if its wait ends with this frame of a rest.
pub inline fn Arbiter.give_move_during<banks>(edit self, rested: Rest) -> Match<banks>? {
  if @wait == rested { @spend() } else { none }
}

inline fn Arbiter.spend<banks>(edit self) -> Match<banks>? {
  leader = try @leader
  @unspent &= ~leader.presses
  for button in 0..button_count {
    is_spent = leader.presses & (u8(1) << button) != 0
    @spent_on[button] = if is_spent { leader.rank } else { @spent_on[button] }
  }

  @move_up()
  leader
}

inline fn Arbiter.move_up<banks>(edit self) {
  (@leader, @wait) = (@second, @second_wait)
  @second = none
}

// The rank of the move that a button's latest press had made, or was in line as, at some point in
// the latest frame.
pub inline fn Arbiter.holder<banks>(self, standing: Standing<banks>, button: Button) -> Size? {
  claim if standing == @standing() and has_bit(@unspent, button) {
    result == @line(0).holder(button)
  }

  press = u8(1) << button
  if standing.unspent & press == 0 { return Int(@spent_on[button]) }
  if standing.presses[0] & press != 0 { return Int(try standing.ranks[0]) }
  if standing.presses[1] & press != 0 { return Int(try standing.ranks[1]) }
  none
}

// Whether one of these buttons' presses has made this move or a better one, or is in line as this
// move. No allowance would then let it have that press.
pub inline fn Arbiter.has_used_a_press<banks>(self, rank: Rank<banks>, buttons: Buttons) -> Bool {
  var used: Buttons = 0
  for button, owner in @spent_on { used |= u8(Int(owner <= rank)) << button }
  used & ~@unspent & buttons != 0
    or [@leader, @second].any(place => place?.rank == rank and shares(place, buttons))
}

// The line as the lane spec has it, after some frames of rest.
pub spec fn Arbiter.line<banks>(self, rested: Int) -> Line {
  Line { leader: in_line(@leader, @wait, rested), second: in_line(@second, @second_wait, rested) }
}

pub spec fn in_line<banks>(place: Match<banks>?, wait: Int, rested: Int) -> Waiting? {
  waiting = try place
  Waiting {
    rank: waiting.rank,
    presses: waiting.presses,
    wait: max(wait - rested, 0),
    buffer: max(waiting.buffer - rested, 0),
  }
}
