// Recognizes a fighting game's moves from its stick and buttons, one frame at a time.

pub module

import ./input

pub type Direction = input.Direction
pub type Buttons = input.Buttons
pub type Input = input.Input
