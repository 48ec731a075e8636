// Makes up move lists, and a sloppy player who attempts them. Uniform noise would seldom match.
import gestures { Direction, ExtraTime, Input, Move, MoveSet, Reader, State, Timing }
import random { Rng }
import ./model { PlainMove, PlainStep }

pub const banks = 4

pub data Game { moves: List<PlainMove>, inputs: List<Input> }

// `pace` is the usual length of an allowance or a hold, in frames.
pub fn invent(edit rng: Rng, move_count: Int, pace: Int, length: Int) -> Game {
  moves = List.filled_by(move_count, _ => invent_move(edit rng, pace))
  var inputs = List<Input>()
  while inputs.size < length {
    attempt(edit rng, moves[rng.below(move_count)], pace, edit inputs)
  }

  // Whatever is waiting at the end gets time to come out.
  inputs.grow_by(2 * pace + 2, Input {})
  Game { moves, inputs }
}

// A player with no extra time, or with some that may keep changing. In the last two, the game bars
// moves, and the player's extra time is fixed or keeps changing.
pub type Kind = busy | extra_time | sets | sets_and_changes

pub fn any_game(seed: u32, kind: Kind) -> Game {
  has_sets = kind is :sets | :sets_and_changes
  var rng = random.new(seed)
  move_count = 1 + rng.below(if has_sets { 14 } else { 20 })
  var game = invent(edit rng, move_count, pace: 6, length: 200)
  match kind {
    :busy => {}
    :extra_time => game = with_extra_time(game, seed, most: 8)
    :sets => game.vary_extra_time(edit rng, calm: Int.max_value(), most: 12)
    :sets_and_changes => game.vary_extra_time(edit rng, calm: 10, most: 12)
  }

  if has_sets {
    calm = [2, 5, 15][rng.below(3)]
    game.vary_allowed(edit rng, calm)
  }

  game
}

// The player's extra time stays as it is, or else keeps changing.
pub fn with_extra_time(take game: Game, seed: u32, most: Int) -> Game {
  var rng = random.new(seed ^ 2)
  calm = [2, 10, 1_000_000][rng.below(3)]
  game.vary_extra_time(edit rng, calm, most)
  game
}

// The player mashes, so the line is often full, and has a move that's being tried again.
pub fn crowded(seed: u32) -> Game {
  var rng = random.new(seed), game = invent(edit rng, move_count: 8, pace: 3, length: 200)
  for edit input in game.inputs { input.buttons ^= u8(rng.below(256) & rng.below(256)) }
  game.vary_extra_time(edit rng, calm: Int.max_value(), most: 6)
  if rng.below(2) == 0 { game.vary_allowed(edit rng, calm: 15) }
  game
}

pub fn describe(move: PlainMove) -> Move {
  steps = move.steps.map(step => {
    digits = step.directions.map(direction => "{Int(direction) + 1}").join("/")
    if step.charge > 0 { "{digits}({step.charge})" } else { digits }
  })

  buttons = u8(move.buttons.sum(button => Int(button)))
  Move {
    name: "",
    motion: steps.join(" "),
    buttons,
    priority: move.priority,
    timing: move.timing,
    on_release: move.on_release,
  }
}

pub fn reader_for(moves: [PlainMove], extra: ExtraTime = ExtraTime {}) -> Reader<banks> {
  Reader<banks>.new(moves.map(describe), extra)
}

// Gives the player a setting, which changes once in `calm` frames on average. It may go up or down.
pub fn Game.vary_extra_time(edit self, edit rng: Rng, calm: Int, most: Int) {
  // Whatever is waiting at the end may now need longer.
  @inputs.grow_by(most, Input {})

  var extra = ExtraTime {}
  settings = List.filled_by(@inputs.size, frame => {
    if frame == 0 or rng.below(calm) == 0 {
      any = List.filled_by(5, _ => rng.below(2) * rng.below(most + 1))
      extra = ExtraTime { step: any[0], press: any[1], chord: any[2], slip: any[3], buffer: any[4] }
    }

    extra
  })

  for edit move in @moves { move.extra = settings }
}

// Has the game bar some moves for good and some for a while, and all of them during a recovery.
// Each of those spells lasts for about `calm` frames.
pub fn Game.vary_allowed(edit self, edit rng: Rng, calm: Int) {
  recovering = spells(edit rng, @inputs.size, calm)
  metered = spells(edit rng, @inputs.size, 4 * calm)
  for edit move in @moves {
    own = spells(edit rng, @inputs.size, calm)
    kind = rng.below(12)
    move.allowed = List.filled_by(@inputs.size, frame => match kind {
      0 => not metered[frame]
      1..=4 => not (metered[frame] and own[frame])
      5 => true
      else => not recovering[frame]
    })
  }
}

fn spells(edit rng: Rng, length: Int, calm: Int) -> List<Bool> {
  var is_on = rng.below(2) == 0
  List.filled_by(length, _ => {
    if rng.below(calm) == 0 { is_on = not is_on }
    is_on
  })
}

pub fn Game.extra_on(self, frame: Int) -> ExtraTime { @moves[0].extra.get(frame) else ExtraTime {} }

// When all moves are allowed, the game seldom gives a set.
pub fn Game.set_on(self, frame: Int) -> MoveSet<banks>? {
  var set = MoveSet<banks>.all()
  for id, move in @moves {
    if not move.is_allowed(frame) { set.remove(id) }
  }

  is_needless = @moves[0].allowed.is_empty() or frame % 7 > 0
  if set == MoveSet<banks>.all() and is_needless { none } else { set }
}

// What the package makes of a game: each move's matches, and each frame's chosen move.
pub data Outcome { matched: List<List<Bool>>, chosen: List<Int?> }

pub fn Game.play(self) -> Outcome {
  var extra = ExtraTime {}, reader = reader_for(@moves)
  var state = State<banks>.new(), chosen = List<Int?>()
  var matched = List.filled(@moves.size, List<Bool>())
  for frame, input in @inputs {
    setting = @extra_on(frame)
    if setting != extra {
      // Half of the changes come as extra time, and half in the moves' own timing.
      extra = setting
      reader = if frame % 2 == 0 {
        reader_for(@moves, setting)
      } else {
        reader_for(@moves.map(move => PlainMove { ..move, timing: move.timing_on(frame) }))
      }
    }

    chosen.push(reader.advance(edit state, input, @set_on(frame)))
    for move in 0..@moves.size { matched[move].push(reader.has_matched(state, move)) }
  }

  Outcome { matched, chosen }
}

// With few buttons, moves often compete.
const all_buttons: List<u8> = [1, 2, 16, 128]

fn invent_move(edit rng: Rng, pace: Int) -> PlainMove {
  var steps = List.filled_by(rng.below(4), _ => invent_step(edit rng, pace)), buttons = List<u8>()
  for button in all_buttons {
    if rng.below(5) < 2 { buttons.push(button) }
  }

  if buttons.is_empty() {
    steps.push(PlainStep { ..invent_step(edit rng, pace), charge: 0 })
  }

  timing = Timing {
    step: 1 + rng.below(pace),
    press: rng.below(pace + 1),
    chord: rng.below(pace + 1),
    slip: rng.below(pace + 1),
    buffer: rng.below(pace + 1),
  }

  on_release = not steps.is_empty() and buttons.size == 1 and rng.below(3) > 0
  PlainMove { steps, buttons, priority: steps.size + rng.below(4), timing, on_release }
}

fn invent_step(edit rng: Rng, pace: Int) -> PlainStep {
  directions = List.filled_by(1 + rng.below(3), _ => any_direction(edit rng))
  PlainStep { directions, charge: if rng.below(4) == 0 { 2 + rng.below(pace) } else { 0 } }
}

fn any_direction(edit rng: Rng) -> Direction { Direction.all[rng.below(9)] }

fn attempt(edit rng: Rng, move: PlainMove, pace: Int, edit inputs: List<Input>) {
  var input = Input {}

  // The player may put the button down first, whether or not the move has the option.
  lets_go = move.buttons.size == 1 and rng.below(if move.on_release { 2 } else { 6 }) == 0
  if lets_go { input.buttons = move.buttons[0] }
  for step in move.steps {
    for _ in 0..if step.charge > 0 { 3 } else { 1 } {
      input.stick = step.directions[rng.below(step.directions.size)]
      if rng.below(6) == 0 { input.stick = any_direction(edit rng) }
      inputs.grow_by(1 + rng.below(pace * 2 / 3), input)
    }
  }

  var order = copy move.buttons
  if lets_go {
    // It may come up on the very frame of the last direction, or as another is pressed.
    if rng.below(4) == 0 and edit inputs.last() is some(last) { last.buttons = 0 }
    input.buttons = 0
    order.clear()
  }

  if rng.below(3) == 0 { order.push(all_buttons[rng.below(all_buttons.size)]) }
  rng.shuffle(edit order)
  for button in order {
    input.buttons = if rng.below(4) == 0 { button } else { input.buttons | button }
    inputs.grow_by(rng.below(pace / 2), input)
  }

  inputs.push(input)
}
