// What each lane is for.
//
// A move has a row of neighboring lanes: its steps, lowest first, and then its buttons. A tap or
// a button takes one lane, and a charge takes three. Its *hold* is live until the stick has been
// away for too long, its *fill* counts the frames that are still to be held, and the third is hit
// once it's *full*.
import ./input { Directions, button_count }

pub type Kind = unused | tap | hold | fill | full | button

pub data Job {
  kind: Kind = :unused,
  // The move, and the position of its step or its button.
  move: Size = 0,
  index: Size = 0,
  directions: Directions = 0,
  // What the lane's counter starts at.
  start: u8 = 0,
  // Whether it's at either end of its row, or is the row's lowest button.
  is_first: Bool = false,
  is_last: Bool = false,
  is_first_button: Bool = false,
  // Whether letting go of its button completes the row, which then has no other button.
  on_release: Bool = false,
} where kind is not :button or (index < button_count and directions == 0)

// A hold stands still while the stick is on it, and a fill while it isn't.
pub inline fn Job.tick(self, is_on: Bool) -> u8 {
  match @kind {
    :hold => u8(Int(not is_on))
    :fill => u8(Int(is_on))
    :unused | :tap | :full | :button => 1
  }
}

// While the stick rests on a lane's direction, it's hit if the counter below it is under this.
pub inline fn Job.threshold(self) -> u8 {
  match @kind {
    // Below a first lane is a last one or an unused one, which is under 255 once it has ticked.
    :tap | :hold => if @is_first { 255 } else { 0 }
    :full => 1  // The fill has run out.
    :unused | :fill | :button => 0
  }
}
