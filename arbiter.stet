// Turns matches into moves, and sees that no press is used twice.
//
// A match can't always come out at once, since its press may be the start of a better chord. So the
// best match so far is kept as the *leader*, until no such chord is still possible.
import ./compiler { Rank }
import ./input { Buttons, Rest }

// `presses` has those of the move's buttons that haven't been pressed again since it matched.
pub data Match<banks> { rank: Rank<banks>, presses: Buttons }

pub type Arbiter<banks> {
  // The buttons whose latest press hasn't triggered a move.
  pub readonly unspent: Buttons = 0,
  pub readonly leader: Match<banks>? = none,
  // For how many frames a better chord could still use one of the leader's presses. Frames of rest
  // aren't taken off until they're over.
  pub readonly wait: u8 = 0,
  // The leaders that came out and that were overtaken since `begin_frame`, to explain losses by.
  released: Rank<banks>? = none,
  pub readonly overtaken: Rank<banks>? = none,
}

Arbiter is Equal

pub fn Arbiter.new<banks>() -> Arbiter<banks> { Arbiter<banks> {} }

// Begins a frame that follows some frames of rest. `wait_for` says how long a match has to wait.
pub inline fn Arbiter.begin_frame<banks>(
  edit self,
  rested: Rest,
  pressed: Buttons,
  wait_for: pure fn(Match<banks>) -> u8,
) {
  @released = none
  @overtaken = none
  @unspent |= pressed
  @wait = @wait.saturating_sub(rested)
  if edit @leader is some(leader) and leader.presses & pressed != 0 {
    leader.presses &= ~pressed
    @wait = wait_for(leader)
  }
}

pub inline fn Arbiter.tick<banks>(edit self) { @wait = @wait.saturating_sub(1) }

fn Arbiter.can_spend<banks>(self, presses: Buttons) -> Bool { presses & ~@unspent == 0 }

// The match takes the lead if its presses are unspent, and it outranks the leader.
pub inline fn Arbiter.offer<banks>(
  edit self,
  rival: Match<banks>,
  wait_for: pure fn(Match<banks>) -> u8,
) {
  if not @can_spend(rival.presses) { return }
  if @leader is some(leader) {
    if leader.rank <= rival.rank { return }
    @overtaken = leader.rank
  }

  @leader = rival
  @wait = wait_for(rival)
}

// Whether there's a leader with nothing to wait for. The sum saves a branch that's hard to predict.
pub inline fn Arbiter.is_due<banks>(self) -> Bool { Int(@wait) + Int(@leader is none) == 0 }

// Lets the leader come out, unless it has to keep waiting.
pub inline fn Arbiter.release<banks>(edit self) -> Rank<banks>? {
  if @is_due() { @spend() } else { none }
}

// Lets the leader come out if its wait ends with this frame of a rest.
pub inline fn Arbiter.release_during<banks>(edit self, rested: Rest) -> Rank<banks>? {
  if @wait == rested { @spend() } else { none }
}

inline fn Arbiter.spend<banks>(edit self) -> Rank<banks>? {
  leader = try @leader
  @unspent &= ~leader.presses
  @leader = none
  @released = leader.rank
  leader.rank
}

pub type Verdict<banks> = accepted | outranked_by(Rank<banks>) | press_already_used

// What became of a move that matched or was overtaken on the latest frame.
pub fn Arbiter.verdict<banks>(self, rank: Rank<banks>) -> Verdict<banks> {
  if @leader?.rank == rank or @released == rank { return :accepted }
  if @leader is some(leader) and leader.rank < rank { return :outranked_by(leader.rank) }
  if @released is some(winner) and winner < rank { return :outranked_by(winner) }
  :press_already_used
}
