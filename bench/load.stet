// Two fighters' moves, and the inputs of a person who plays them.
import gestures { Buttons, Direction, ExtraTime, Input, Move }
import random { Rng }

pub const banks = 4
pub const round_frames = 99 * 60
pub const extra_time = ExtraTime { step: 6, press: 6, chord: 4, slip: 3 }

const punches: List<Buttons> = [1, 2, 4]
const kicks: List<Buttons> = [8, 16, 32]

// A fighter whose special moves are mostly motions.
pub fn striker() -> List<Move> {
  common_moves(["2", "6"], "236236", "632146")
    + special("Fireball", "236", punches)
    + special("Uppercut", "623", punches)
    + special("Whirlwind", "214", kicks)
    + special("Flame Wave", "41236", punches)
    + special("Axe Kick", "421", kicks)
    + special("Dash Punch", "1/4/7(40) 6", kicks)
}

// A fighter whose special moves are mostly charges.
pub fn guard() -> List<Move> {
  common_moves(["1/2/3", "4"], "1/4/7(45) 646", "214214")
    + special("Sonic Blade", "1/4/7(45) 6", punches)
    + special("Flip Kick", "1/2/3(45) 7/8/9", kicks)
    + special("Slam", "63214", punches)
    + special("Slide", "236", kicks)
    + special("Knee", "623", kicks)
    + special("Parry Stance", "252", punches)
}

fn common_moves(leans: [Str], super: Str, ultra: Str) -> List<Move> {
  var moves: List<Move> = [
    Move { name: "Dash", motion: "656" },
    Move { name: "Back Dash", motion: "454" },
    Move { name: "Throw", buttons: 1 | 8, priority: 2 },
    Move { name: "Parry", buttons: 2 | 16, priority: 2 },
    Move { name: "Impact", buttons: 4 | 32, priority: 2 },
    Move { name: "Back Throw", motion: "4", buttons: 1 | 8, priority: 3 },
    Move { name: "Spin", buttons: 1 | 2 | 4, priority: 3 },
    Move { name: "Taunt", buttons: 8 | 16 | 32, priority: 3 },
    Move { name: "Ultra", motion: ultra, buttons: 8 | 16 | 32, priority: 9 },
  ]

  for button in punches {
    moves.push(Move { name: "Super", motion: super, buttons: button, priority: 8 })
  }

  for button in punches + kicks {
    moves.push(Move { name: "Normal {button}", buttons: button })
    for motion in leans + ["7/8/9"] {
      moves.push(Move { name: "Command {button}", motion, buttons: button, priority: 1 })
    }
  }

  moves
}

// Three strengths, and a stronger one on two buttons.
fn special(name: Str, motion: Str, buttons: [Buttons]) -> List<Move> {
  [
    Move { name: "Light {name}", motion, buttons: buttons[0], priority: 4 },
    Move { name: "Medium {name}", motion, buttons: buttons[1], priority: 4 },
    Move { name: "Heavy {name}", motion, buttons: buttons[2], priority: 4 },
    Move { name: "EX {name}", motion, buttons: buttons[0] | buttons[1], priority: 5 },
  ]
}

// Fills `inputs` with a round, in which a move is attempted about twice a second.
pub fn record(edit rng: Rng, moves: [Move], edit inputs: List<Input>, length: Size = round_frames) {
  inputs.clear()
  while inputs.size < length {
    attempt(edit rng, moves[rng.below(moves.size)], edit inputs)
    stick = if rng.below(2) == 0 { Direction.neutral } else { any_direction(edit rng) }
    inputs.grow_by(usual_hold(edit rng), Input { stick })
  }

  inputs.truncate(length)
}

type Manner = clean | slow | shaky

fn attempt(edit rng: Rng, move: Move, edit inputs: List<Input>) {
  manner: Manner = match rng.below(6) {
    0 => :slow
    1 => :shaky
    else => :clean
  }

  var input = Input {}
  for word in move.motion.words() {
    (digits, charge) = word.cut('(')
    if digits.has('/') {
      input.stick = Direction.all[digits[2 * rng.below((digits.size + 1) / 2)] - '1']
      frames = if charge is none { step_hold(edit rng, manner) } else { rng.between(45, 60) }
      hold(edit rng, input, frames, manner, edit inputs)
      continue
    }

    for digit in digits.bytes {
      input.stick = Direction.all[digit - '1']
      if manner is :shaky and rng.below(5) == 0 { continue }
      hold(edit rng, input, step_hold(edit rng, manner), manner, edit inputs)
    }
  }

  for index in 0..6 {
    button = u8(1) << index
    if move.buttons & button == 0 { continue }
    if input.buttons != 0 {
      inputs.grow_by(rng.below(if manner is :clean { 2 } else { 7 }), input)
    }

    input.buttons |= button
  }

  inputs.grow_by(usual_hold(edit rng), input)
}

// A shaky hand sometimes strays in the middle of a hold.
fn hold(edit rng: Rng, input: Input, frames: Int, manner: Manner, edit inputs: List<Input>) {
  if manner is :shaky and rng.below(2) == 0 {
    inputs.grow_by(max(2, frames / 2), input)
    inputs.grow_by(rng.between(2, 4), Input { stick: any_direction(edit rng) })
    inputs.grow_by(max(2, frames / 2), input)
  } else {
    inputs.grow_by(frames, input)
  }
}

fn step_hold(edit rng: Rng, manner: Manner) -> Int {
  rng.between(2, if manner is :slow { 16 } else { 4 })
}

// From 2 to 30 frames, and mostly short.
fn usual_hold(edit rng: Rng) -> Int {
  rng.between(2, if rng.below(6) == 0 { 30 } else { 7 })
}

fn any_direction(edit rng: Rng) -> Direction { Direction.all[rng.below(9)] }
