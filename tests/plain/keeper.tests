// Gestures that matched while their moves weren't allowed, or that had to leave the line.
import ./arbiter { Match }
import ./compiler { Rank }

pub data Keeper {
  kept: List<Match> = [],
  // Those whose buffers have run out, until their moves are allowed.
  overdue: List<Match> = [],
  // On the latest frame: those that ended without competing, those that competed, and those that
  // would have with a longer buffer.
  refused: List<Rank> = [],
  woken: List<Rank> = [],
  early: List<Match> = [],
}

pub fn Keeper.begin_frame(edit self, dismissed: [Match], frame: Int) {
  self = Keeper { kept: @kept, overdue: @overdue }
  for made in dismissed {
    if not made.is_renewed and frame <= made.last_frame {
      @kept.push(made)
      continue
    }

    @refused.push(made.rank)
    if not made.is_renewed { @overdue.push(made) }
  }
}

// A new match takes the place of its move's earlier gesture.
pub fn Keeper.replace(edit self, rank: Rank) {
  @kept.retain(made => made.rank != rank)
  @overdue.retain(made => made.rank != rank)
}

pub fn Keeper.end_using(edit self, buttons: u8) {
  @refused += @kept.filter(made => made.presses & buttons != 0).map(made => made.rank)
  @kept.retain(made => made.presses & buttons == 0)
  @overdue.retain(made => made.presses & buttons == 0)
}

// Gives up the gestures whose moves are allowed, and returns those that compete.
pub fn Keeper.wake(edit self, is_allowed: fn(Rank) -> Bool) -> List<Match> {
  rivals = @kept.filter(made => is_allowed(made.rank))
  @woken = rivals.map(made => made.rank)
  @early = @overdue.filter(made => is_allowed(made.rank))
  @kept.retain(made => not is_allowed(made.rank))
  @overdue.retain(made => not is_allowed(made.rank))
  rivals
}

pub fn Keeper.end_frame(edit self, frame: Int) {
  run_out = @kept.filter(made => made.last_frame == frame)
  @kept.retain(made => made.last_frame > frame)
  @refused += run_out.map(made => made.rank)
  @overdue += run_out
}
