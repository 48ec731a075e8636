// What happened in the line on the latest frame that was read in full. It only serves to explain
// near misses, and has no say in which moves come out.
import ./arbiter { Arbiter, Match, Standing, blocker, shares }
import ./compiler { Machine, Rank }
import ./counters { Lanes, lane_count }

pub data Recap<banks> {
  // How things stood when the frame's gestures came to compete. Most frames don't need it, so
  // it's only recorded if a button was let go or a gesture was offered.
  standing: Standing<banks> = Standing<banks> {},
  // The best of those gestures, which was offered to the line, and the match that came out.
  offered: Rank<banks>? = none,
  came_out: Match<banks>? = none,
}

pub inline fn Recap.begin_frame<banks>(edit self) { (@offered, @came_out) = (none, none) }

// The last lane of each match that lost its place in line.
pub inline fn Recap.overtaken<banks>(self, machine: Machine<banks>) -> [Lanes; banks] {
  var lanes = [Lanes(0); banks]
  offered = @offered else return lanes
  opponents = @standing.opponents(machine.buttons[offered])
  if blocker(opponents, offered) is not none { return lanes }
  for place in opponents {
    rank = place else continue
    lanes[rank / lane_count] |= u64(1) << (rank % lane_count)
  }

  lanes
}

pub type Verdict<banks> = accepted | outranked_by(Rank<banks>) | press_already_used

// What became of a gesture that was allowed, and matched, had its turn or was overtaken.
pub fn Recap.verdict<banks>(
  self,
  machine: Machine<banks>,
  arbiter: Arbiter<banks>,
  rank: Rank<banks>,
) -> Verdict<banks> {
  buttons = machine.buttons[rank]
  if @offered == rank {
    winner = blocker(@standing.opponents(buttons), rank) else return :accepted
    return :outranked_by(winner)
  }

  if @offered is some(winner) and winner < rank { return :outranked_by(winner) }

  // It would have been offered, if a press hadn't been spent.
  for place in [arbiter.leader, arbiter.second, @came_out] {
    if place is some(winner) and winner.rank < rank and shares(place, buttons) {
      return :outranked_by(winner.rank)
    }
  }

  :press_already_used
}
