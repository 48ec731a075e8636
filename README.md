# gestures
This package reads a fighting game's moves from the stick and the buttons, and can give more time to players with slower or less steady hands. You describe the moves, and give it one input on each frame. It tells you which move comes out, or what went wrong with an attempt. All that it remembers is in one small value, which you can copy on every frame for rollback.

## A first program
Add the package with `stet add DIR local/gestures`, where DIR is this folder.

A `Reader` holds a list of moves and one player's extra time, and never changes. A `State` holds that player's progress. The `<1>` sets their size, and is enough for about 20 moves.

```stet
import local/gestures { Direction, ExtraTime, Input, Move, Reader, State }

const punch: u8 = 1

const moves = [
  Move { name: "Jab", buttons: punch },
  Move { name: "Fireball", motion: "236", buttons: punch, priority: 1 },
]

// The player goes from down to down-forward, lingers for 11 frames, and then punches forward.
fn play(reader: Reader<1>) {
  var state = State<1>.new()
  _ = reader.advance(edit state, Input { stick: Direction.down })
  for _ in 0..11 { _ = reader.advance(edit state, Input { stick: :down_forward }) }

  if reader.advance(edit state, Input { stick: :forward, buttons: punch }) is some(move) {
    Console.print("{moves[move].name} came out.")
  }

  for miss in reader.near_misses(state) { Console.print("  {reader.explain(miss)}") }
}

fn main() {
  play(Reader<1>.new(moves))
  play(Reader<1>.new(moves, ExtraTime { step: 3 }))
}
```

The player is too slow for a fireball at first, and gets one with three extra frames:

```text
Jab came out.
  Fireball: step 3 (forward) came 3 frames late
Fireball came out.
  Jab: Fireball took priority
```

To roll back, save the state with `saved = state`, restore it with `state = copy saved`, and give the inputs again. demo/main.stet does that in a small training mode, which you can run with `stet run demo/main.stet`.

## Describing a move
A move has a *motion* of the stick, some buttons, or both. A motion is a list of *steps* in keypad notation. Forward is the way that the fighter faces, so mirror the stick before you pass it in.

    7 8 9      236          down, down-forward, forward
    4 5 6      2 7/8/9      down, and then any upward direction
    1 2 3      1/4/7(45) 6  any backward direction held for 45 frames, and then forward

A step that has to be held is a *charge*. The player can hold a charge or the first step for any time. Other steps count when the stick arrives, and stray directions in between are forgiven.

`buttons` has a bit for each of eight buttons, and a move with several is a *chord*. Their presses can come in any order, and needn't overlap. A move with no buttons, such as a dash (`656`), ends on its last step.

The player's inputs for a move are a *gesture*, which *matches* if it's within the move's *allowances*. Each move's `Timing` gives those, and a player's `ExtraTime` adds to them.

| Allowance | The most frames | Default |
|-|-|-|
| `step` | from one step to the next | 8 |
| `press` | from the last step to each press | 8 |
| `chord` | from a chord's first press to its last | 2 |
| `slip` | for which the stick may leave a charge at a time, which pauses it | 0 |
| `buffer` | from the match until the game allows the move | 0 |

## Which move comes out
When gestures compete, the highest priority wins, and a tie goes to the move that's listed first. At most one move comes out on a frame, and a press that has made one can't be part of another. `has_matched` says whether a gesture matched, whichever move won.

So that a slow chord still works, a match waits while a better chord could still use one of its presses. A jab on punch waits to see whether it becomes a throw on punch and kick. A match that's waiting is *in line*, and the line has two places.

## Allowing only some moves
A game can give `advance` the set of moves that are allowed on a frame, for example to bar one while a meter is empty. With no set, all are allowed. Sets aren't part of the state, so give them again in a rollback.

```stet
var allowed = MoveSet<1>.all()  // There are also empty() and of([0, 1]).
allowed.remove(1)               // A move is its position in the list.
move = reader.advance(edit state, input, allowed)
```

A gesture that matches while its move isn't allowed is *kept* for the length of its buffer, and a lower move may take its press meanwhile. A move in line that stops being allowed is kept in the same way. Each move can have one kept gesture. A gesture has its *turn* on the first frame that its move is allowed, and competes once, on that frame.

## Finishing a move by letting go
With `on_release: true`, the player can also put the button down first, make the motion, and let go within the `press` allowance. The move needs a motion and exactly one button.

Letting go isn't another press. If the press has already made this move or a better one, or is in line as one, the new match is *set aside*. It then counts for `has_matched`, and does nothing else.

## Near misses
`near_misses` lists the attempts that failed on the latest frame and the gestures that ended without a move. `explain` puts one into words:

    Fireball: step 2 (down-forward) was missed
    Throw: the presses were 5 frames too far apart
    Super: it wasn't allowed
    Fireball: it was made 3 frames too early

An input is near if it's off by at most `margin` frames, which is 15 unless you say. Where an attempt can be read in several ways, you get the reading that's off by the fewest frames in all. There are three limits:

- The state remembers the last 32 positions of the stick. A longer attempt can still match, but may go unexplained or be judged by those positions alone.
- The search for a chord's closest reading stops after 64 passes, which takes a long motion that could have been made in very many ways. The frames that it then names are enough, but may not be the fewest.
- "Too early" names the frames that this move's own buffer lacked. A player's extra time lengthens every buffer, so it may give the press to a lower move that's allowed sooner.

## Changing readers
Readers whose moves differ only in names and timing can take over each other's states, so a setting can change in mid-round. Any other reader starts the state over, and `can_continue` tells you beforehand. Lists are told apart by a 64-bit hash, which catches mistakes but not a forgery.

## Size and speed
The number in `Reader<1>` counts *banks*. A bank has 64 small counters, called *lanes*, which all advance together. A step or a button takes one lane, a charge takes three, and a move has to fit in one bank. `Reader.new` tells you if it needs more banks. An allowance can be at most 254 frames, including extra time, and a charge at most 255.

A state takes 160 bytes for each bank, and 208 more. A reader of 60 moves takes about 15 KB, and a few microseconds to make. These are the best times of repeated runs of bench/main.stet, on a shared server with AVX2. With AVX-512, a frame takes up to a third less.

| Moves | Banks | State | A frame | A frame with a set | A rollback of 8 frames | A frame with near misses |
|-|-|-|-|-|-|-|
| 30 | 2 | 528 bytes | 10 ns | 33 ns | 0.11 µs | 35 ns |
| 300 | 19 | 3,248 bytes | 36 ns | 175 ns | 0.50 µs | 240 ns |

A frame on which nothing changes takes a shortcut, unless it has a set or follows one that did. So give no set when all moves are allowed. The shortcut is also off while the stick is on a charge that isn't a first step, which makes those frames about three times slower. Letting go with `on_release` costs about as much as a press. A two-player round of 99 seconds, with rollbacks, takes about 0.5 ms (bench/replay.stet).

## What's proved
NOTES.md has the finer rules. rules.stet states the rules for matches and moves as short definitions, notation.stet says what a motion means, and glossary.stet has the other terms. The claims are in proved.stet, which is the place to start reading. proofs/ only has their reasons.

These hold for any list that `Reader.new` accepts and any inputs, even if the extra time and the set change on every frame:

- A gesture matches exactly when it's made within its allowances, and each frame gives exactly the move that the rules choose (`play`).
- With `on_release`, letting go matches just when it's within the allowance (`letting_go_matches_in_time`). Without it, letting go never matches (`letting_go_needs_the_option`).
- A move of one step and no buttons never matches if the stick was already on that step (`a_wobble_repeats_no_jump`).
- More time, or turning on `on_release`, keeps every match on the same frame (`more_time_keeps_every_match`). Its move may still come out later or not at all, since a better gesture may now match too.
- A move only comes out for a gesture that was made (`every_move_was_made`), and only when it's allowed (`only_an_allowed_move_comes_out`).
- One press gives at most one move (`a_press_gives_at_most_one_move`).
- A match that's set aside doesn't compete, isn't kept, and takes nothing from an earlier gesture (`letting_go_costs_a_tap_nothing`).
- Any other match has its turn if its move is allowed within its buffer, unless the player first makes it again or presses one of its buttons (`a_gesture_has_its_turn`).
- After a gesture's turn, the next move to come out is its own or a better one. If two are left in line, one other move may go first (`the_highest_priority_wins`).
- A gesture that has its turn gives its own move, unless a rival that's at least as good shares its press, competes on the same frame or contests second place in line (`no_gesture_is_swallowed`). The rival needn't come out, or even be allowed.
- A move that comes out does so within two frames of its turn, plus the longest chord allowance for each chord in the list. It only waits for more than one such allowance if it's right behind another move in line (`every_move_was_made`).
- Restoring a state and repeating the inputs and sets with the same reader gives the same moves on the same frames (`rollback_repeats_the_moves`).
- A state from other moves starts over, if the two lists hash differently. A button that's already down then isn't a press, and letting go of it finishes nothing (`play`).
- A `MoveSet` has just the moves that were put in it and not removed.
- `Reader.new`, `advance`, `has_matched`, `near_misses` and `explain` never panic, if a `MoveId` that you pass is one of the reader's. `Reader.new`, `advance` and `near_misses` always end, and `advance` never allocates or reads outside state.

The proofs have limits:

- The claims on priority and on rivals promise nothing if the move, or the better one, stops being allowed while it's in line. Nor do they if one of the gesture's presses has made a move by its turn. A lower move can only take that press while the gesture is barred or kept, or before the player lets go.
- They're checked for 1, 3 and 16 banks, and not for other numbers.
- They don't say that a list is accepted. Extra time that takes any allowance past 254 frames gets the whole list refused.
- They don't cover running out of memory, or a state whose bytes were damaged outside Stet.
- `stet add` still lists some run-time checks, since it doesn't read the claims that rule them out. None is in `advance`, and it lists no `panic` and no loop that may not end.

## What's only tested
- All that near misses say is only tested. The tests check that an attempt would have matched with the frames that are named, that near attempts are explained, and that each dropped gesture is reported once, unless it was set aside. Most of them keep the timing fixed. A chord is held against all of its readings for up to three steps and three buttons.
- Tests check which lists `Reader.new` accepts, the words of each refusal, and that neither more time nor `on_release` needs more banks.
- Tests check that the hash tells different moves apart, and ignores names and timing. So `can_continue`, and a change to a move's own `Timing` during play, are only tested too.
- The proofs are about the source, so the optimized vector code is only tested, by test/replay.sh and test/recovery.sh.

Drawn games are also played against two versions that are written apart from the code. tests/model.tests guards against a slip in rules.stet, and tests/plain/ is a plain version of the package that has to give the same answers in the same words.

## What's checked at run time
A call panics if a number that's given as `Frames` is out of range, or if a `MoveId` is. For `has_matched` and `explain`, that has to be less than `move_count()`. To put one in a `MoveSet` or remove it, it has to be less than 64 for each bank.
