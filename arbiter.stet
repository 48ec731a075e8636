// Turns matches into moves, and sees that no press is used twice.
//
// A match can't always come out at once, since its press may be the start of a better chord. So the
// best match so far is kept as the *leader*, until no such chord is still possible.
import ./compiler { Rank }
import ./input { Buttons }

// `presses` has those of the move's buttons that haven't been pressed again since it matched.
pub data Match { rank: Rank, presses: Buttons }

pub type Arbiter {
  // The buttons whose latest press hasn't triggered a move.
  pub readonly unspent: Buttons = 0,
  pub readonly leader: Match? = none,
}

pub fn Arbiter.new() -> Arbiter { Arbiter {} }

pub fn Arbiter.add_presses(edit self, pressed: Buttons) {
  @unspent |= pressed
  if edit @leader is some(leader) { leader.presses &= ~pressed }
}

pub fn Arbiter.can_spend(self, presses: Buttons) -> Bool { presses & ~@unspent == 0 }

// The match takes the lead if its presses are unspent, and it outranks the leader.
pub fn Arbiter.offer(edit self, rival: Match) {
  if @leader is some(leader) and leader.rank <= rival.rank { return }
  if @can_spend(rival.presses) { @leader = rival }
}

// Lets the leader come out and spends its presses, unless it has to keep waiting.
pub fn Arbiter.release(edit self, must_wait: pure fn(Match) -> Bool) -> Rank? {
  leader = try @leader
  if must_wait(leader) { return none }
  @unspent &= ~leader.presses
  @leader = none
  leader.rank
}
