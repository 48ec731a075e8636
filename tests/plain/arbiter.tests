// Turns matches into moves, and sees that no press is used twice.
//
// A match can't always come out at once, since its press may be the start of a better chord. So up
// to two wait in a line. The first is the *leader*, and leaves once no such chord is possible.
import gestures { Buttons }
import ./compiler { Rank }

// `presses` has those of the move's buttons that haven't been pressed again since it matched.
// It's renewed once any has been, or its move has matched again. Its buffer ends with `last_frame`.
pub data Match { rank: Rank, presses: Buttons, last_frame: Int, is_renewed: Bool = false }

pub type Arbiter {
  // The buttons whose latest press hasn't triggered a move.
  pub readonly unspent: Buttons = 0,
  line: List<Match> = [],
  // Those that have come out, and still have a button's latest press.
  given: List<Match> = [],
  // To explain losses by: the match that came out on the latest frame, that frame's best, the
  // winner for each of its rivals that was dropped, and those in line that the best overtook.
  came_out: Match? = none,
  best: Rank? = none,
  winners: Map<Rank, Rank> = Map(),
  overtaken: List<Match> = [],
}

Arbiter is Equal

pub fn Arbiter.new() -> Arbiter { Arbiter {} }

pub fn Arbiter.dismiss(edit self, is_allowed: fn(Rank) -> Bool) -> List<Match> {
  dismissed = @line.filter(waiting => not is_allowed(waiting.rank))
  @line.retain(waiting => is_allowed(waiting.rank))
  dismissed
}

pub fn Arbiter.note_match(edit self, rank: Rank) {
  for edit waiting in @line {
    if waiting.rank == rank { waiting.is_renewed = true }
  }
}

pub fn Arbiter.begin_frame(edit self, pressed: Buttons) {
  @came_out = none
  @best = none
  @winners = Map()
  @overtaken = []
  @unspent |= pressed
  for edit waiting in @line {
    if waiting.presses & pressed != 0 { waiting.is_renewed = true }
    waiting.presses &= ~pressed
  }

  for edit made in @given { made.presses &= ~pressed }
  @given.retain(made => made.presses != 0)
}

// Whether one of this match's presses has made its move or a better one, or is in line as one.
pub fn Arbiter.covers(self, made: Match) -> Bool {
  (@given + @line).any(other => other.rank <= made.rank and other.presses & made.presses != 0)
}

fn Arbiter.can_spend(self, presses: Buttons) -> Bool { presses & ~@unspent == 0 }

// A frame's matches have to be offered best first.
pub fn Arbiter.offer(edit self, rival: Match) {
  if not @can_spend(rival.presses) { return }
  if @best is some(best) {
    @winners[rival.rank] = best
    return
  }

  @best = rival.rank
  var opponents = @line.filter(waiting => waiting.presses & rival.presses != 0)
  var place = @line.find_where(waiting => opponents.has(waiting)) else @line.size
  if place == 2 { (opponents, place) = ([@line[1]], 1) }
  if opponents.first_where(waiting => waiting.rank <= rival.rank) is some(winner) {
    @winners[rival.rank] = winner.rank
    return
  }

  @overtaken = copy opponents
  @line.remove_range(place, place + opponents.size)
  @line.insert(place, rival)
}

// Lets the leader come out and spends its presses, unless it has to keep waiting.
pub fn Arbiter.give_move(edit self, must_wait: pure fn(Match) -> Bool) -> Rank? {
  if must_wait(try @line.first()) { return none }
  leader = @line.remove(0)
  @unspent &= ~leader.presses
  @came_out = leader
  @given.push(leader)
  leader.rank
}

pub type Verdict = accepted | outranked_by(Rank) | press_already_used

// The winner, for each of a move's gestures that lost its place in line on the latest frame.
pub fn Arbiter.overtakers(self, rank: Rank) -> List<Rank> {
  @overtaken.filter(loser => loser.rank == rank).filter_map(_ => @best)
}

// What became of a move that was offered on the latest frame.
pub fn Arbiter.verdict(self, rank: Rank, buttons: Buttons) -> Verdict {
  if @winners.get(rank) is some(winner) { return :outranked_by(winner) }
  if @best == rank { return :accepted }
  if @best is some(best) and best < rank { return :outranked_by(best) }

  var others = copy @line
  if @came_out is some(came_out) { others.push(came_out) }
  winner = others.first_where(other => other.rank < rank and other.presses & buttons != 0)
    else return :press_already_used
  :outranked_by(winner.rank)
}

// Whether a failed attempt at this move is at a chord that couldn't have had one of its presses.
pub fn Arbiter.is_futile(self, rank: Rank, buttons: Buttons) -> Bool {
  owners = @given.filter(made => made.rank <= rank) + @line.filter(made => made.rank == rank)
  buttons.count_ones() > 1 and owners.any(made => made.presses & buttons != 0)
}
