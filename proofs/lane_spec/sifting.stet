// The lane spec of keeper.stet: one lane at a time, and without near misses.
import ../../bank { Change }
import ../../counters { Counters, value_at }
import ../../input { Buttons, all_buttons }
import ../../jobs { Job }
import ../../rules { permits }
import ./board { Board, needs }
import ./snapshot { Line, makes_anew }

// A frame whose gestures are about to compete. The board hasn't read it yet, and `kept` has what
// was left of each kept gesture's buffer after the frame before.
pub spec data Sifting {
  board: Board,
  buffers: [Counters],
  change: Change,
  unspent: Buttons,
  line: Line,
  set: [Bool],
  kept: [Int?],
}

pub spec fn Sifting.is_new(self, lane: Int) -> Bool {
  makes_anew(@board, @change, all_buttons, @line, lane)
}

// What's left of the buffer of this lane's gesture, if it has a new one or one that's still kept.
pub spec fn Sifting.gesture(self, lane: Int) -> Int? {
  if needs(@board.jobs, ~@unspent, lane) { return none }
  if @is_new(lane) { return value_at(@buffers, lane) }
  if needs(@board.jobs, @change.pressed, lane) { return none }
  left = try (@kept.get(lane) else none)
  max(left - 1, 0)
}

pub spec fn Sifting.allows(self, lane: Int) -> Bool { permits(@set, @board.job(lane).move) }

pub spec fn Sifting.competes(self, lane: Int) -> Bool {
  @gesture(lane) is not none and @allows(lane)
}

// The lowest lane below `limit` whose gesture competes.
pub spec fn Sifting.first(self, limit: Int) -> Int? {
  opaque

  claim if result is some(lane) { 0 <= lane < limit and @competes(lane) }
  claim every lane in 0..(result else limit) { not @competes(lane) }

  if limit <= 0 { return none }
  if @first(limit - 1) is some(lane) { return lane }
  if @competes(limit - 1) { limit - 1 } else { none }
}

pub spec fn Sifting.if_barred(self, lane: Int) -> Int? {
  if @allows(lane) { none } else { @gesture(lane) }
}

// The gestures that aren't allowed.
pub spec fn Sifting.barred(self) -> [Int?] {
  opaque

  claim result.size == @board.jobs.size
  claim every lane in 0..@board.jobs.size { result[lane] == @if_barred(lane) }

  range_list(0, @board.jobs.size).map(lane => @if_barred(lane))
}

pub spec fn if_lasting(kept: [Int?], jobs: [Job], unspent: Buttons, lane: Int) -> Int? {
  left = try (kept.get(lane) else none)
  if left > 0 and not needs(jobs, ~unspent, lane) { left } else { none }
}

// Those that are left as the frame ends.
pub spec fn still_kept(kept: [Int?], jobs: [Job], unspent: Buttons) -> [Int?] {
  opaque

  claim result.size == kept.size
  claim every lane in 0..kept.size { result[lane] == if_lasting(kept, jobs, unspent, lane) }

  range_list(0, kept.size).map(lane => if_lasting(kept, jobs, unspent, lane))
}
