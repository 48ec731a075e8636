// Turns matches into moves, and sees that no press is used twice.
//
// A match can't always come out at once, since its press may be the start of a better chord. So the
// best match so far is kept as the *leader*, until no such chord is still possible.
import gestures { Buttons }
import ./compiler { Rank }

// `presses` has those of the move's buttons that haven't been pressed again since it matched.
pub data Match { rank: Rank, presses: Buttons }

pub type Arbiter {
  // The buttons whose latest press hasn't triggered a move.
  pub readonly unspent: Buttons = 0,
  pub readonly leader: Match? = none,
  // The leaders that came out and that were overtaken on the latest frame, to explain losses by.
  released: Rank? = none,
  pub readonly overtaken: Rank? = none,
}

Arbiter is Equal

pub fn Arbiter.new() -> Arbiter { Arbiter {} }

pub fn Arbiter.begin_frame(edit self, pressed: Buttons) {
  @released = none
  @overtaken = none
  @unspent |= pressed
  if edit @leader is some(leader) { leader.presses &= ~pressed }
}

fn Arbiter.can_spend(self, presses: Buttons) -> Bool { presses & ~@unspent == 0 }

// The match takes the lead if its presses are unspent, and it outranks the leader.
pub fn Arbiter.offer(edit self, rival: Match) {
  if not @can_spend(rival.presses) { return }
  if @leader is some(leader) {
    if leader.rank <= rival.rank { return }
    @overtaken = leader.rank
  }

  @leader = rival
}

// Lets the leader come out and spends its presses, unless it has to keep waiting.
pub fn Arbiter.release(edit self, must_wait: pure fn(Match) -> Bool) -> Rank? {
  leader = try @leader
  if must_wait(leader) { return none }
  @unspent &= ~leader.presses
  @leader = none
  @released = leader.rank
  leader.rank
}

pub type Verdict = accepted | outranked_by(Rank) | press_already_used

// What became of a move that matched or was overtaken on the latest frame.
pub fn Arbiter.verdict(self, rank: Rank) -> Verdict {
  if @leader?.rank == rank or @released == rank { return :accepted }
  if @leader is some(leader) and leader.rank < rank { return :outranked_by(leader.rank) }
  if @released is some(winner) and winner < rank { return :outranked_by(winner) }
  :press_already_used
}
