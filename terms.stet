// Steers a search toward the faults that a chord's presses can share.
//
// The reading that's closest for one press may be a poor one for the chord, since a fault that two
// presses have in common only counts once. So where they disagree, the search goes on twice: with a
// fault *granted*, so that it costs a press nothing more, and with that fault *barred*.
import ./faults { Cause, Fault }

// How many frames of a fault are granted, and the most that aren't barred.
pub data Leeway { cause: Cause, granted: u8 = 0, most: u8 = 255 }

pub inline fn Leeway.cost(self, frames: Int) -> Int { max(frames, @granted) - @granted }

// There's at most one for each cause.
pub type Terms { leeways: List<Leeway> = [] }

pub inline fn Terms.new() -> Terms { Terms {} }

pub inline fn Terms.leeway(self, cause: Cause) -> Leeway {
  @leeways.first_where(leeway => leeway.cause == cause) else Leeway { cause }
}

pub inline fn Terms.granted(self) -> Int { @leeways.sum(leeway => Int(leeway.granted)) }

// The terms that bar and that grant the costliest of these faults, unless they all cost nothing.
pub fn Terms.split(self, found: [Fault]) -> List<Terms> {
  fault = found.max_by(fault => @leeway(fault.cause).cost(fault.frames)) else return []
  leeway = @leeway(fault.cause)
  if not leeway.granted < fault.frames <= leeway.most { return [] }
  frames = u8(fault.frames)
  [@using(Leeway { ..leeway, most: frames - 1 }), @using(Leeway { ..leeway, granted: frames })]
}

fn Terms.using(self, leeway: Leeway) -> Terms {
  Terms { leeways: @leeways.filter(other => other.cause != leeway.cause) + [leeway] }
}
