// What a player does on one frame.

// The stick's position, as the fighter faces. The digit is its place on a numeric keypad.
pub table Direction | digit: u8 | label: Str {
  down_back         | '1'       | "down-back"
  down              | '2'       | "down"
  down_forward      | '3'       | "down-forward"
  back              | '4'       | "back"
  neutral           | '5'       | "neutral"
  forward           | '6'       | "forward"
  up_back           | '7'       | "up-back"
  up                | '8'       | "up"
  up_forward        | '9'       | "up-forward"
}

pub const direction_count = 9
pub const button_count = 8

// A set of directions, with a bit for each in the table's order.
pub type Directions = u16

// A set of buttons, with one bit for each. The game chooses what the bits mean.
pub type Buttons = u8
pub const all_buttons: Buttons = 0xff

// One button's bit in such a set.
pub type Button = Int where 0 <= it < button_count

// The stick, and the buttons that are down. A press is the first frame on which a button is down.
pub data Input { stick: Direction = :neutral, buttons: Buttons = 0 }

// A number of frames in a row on which the stick stayed where it was, and no button did anything
// that a move could use. A longer rest is counted as several.
pub const longest_rest = 254
pub type Rest = u8 where it <= longest_rest
