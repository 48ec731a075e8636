# gestures
A forgiving reader of a fighting game's moves. Describe direction sequences, held charges and button chords, and give it one input for each frame. It says which move comes out, and what went wrong with an attempt that didn't. Each player can have extra time, and the whole state is a plain value that you can copy every frame.

Add it with `stet add DIR local/gestures`, where DIR is this folder.

```stet
import local/gestures { Direction, ExtraTime, Input, Move, Reader, State }

const punch: u8 = 1
const kick: u8 = 2

const moves = [
  Move { name: "Jab", buttons: punch },
  Move { name: "Throw", buttons: punch | kick, priority: 1 },
  Move { name: "Fireball", motion: "236", buttons: punch, priority: 2 },
  Move { name: "Boom", motion: "1/4/7(45) 6", buttons: punch, priority: 2 },
]

fn main() {
  reader = Reader<1>.new(moves, ExtraTime { step: 6, chord: 4 })
  var state = State<1>.new()
  for stick in [Direction.down, :down_forward, :forward] {
    _ = reader.advance(edit state, Input { stick })
  }

  saved = state  // Save, guess wrongly that nothing was pressed, and roll back.
  for _ in 0..30 { _ = reader.advance(edit state, Input {}) }
  state = copy saved

  if reader.advance(edit state, Input { stick: :forward, buttons: punch }) is some(move) {
    Console.print(moves[move].name)  // Fireball
  }

  for miss in reader.near_misses(state) {
    Console.print(reader.explain(miss))  // Jab: Fireball took priority
  }
}
```

demo/main.stet is a small training mode, with an empty meter and a recovery: `stet build demo/main.stet -o tmp/demo && tmp/demo`.

## Describing a move
A motion is written in keypad notation, as the fighter faces, so mirror the stick before you pass it in.

    7 8 9      236          down, down-forward, forward
    4 5 6      2 7/8/9      down, and then any upward direction
    1 2 3      1/4/7(45) 6  any backward direction held for 45 frames, and then forward

The first direction and any charge can be held for as long as the player likes. Other steps count when the stick arrives, and stray directions in between are forgiven. `buttons` has a bit for each of eight buttons. A move needs a press of each of its own, in any order, and they needn't overlap. A move with no buttons, such as a dash (`656`), matches when its last direction arrives. For such a move, a wobble between two directions of the last step is neither a match nor a near miss, unless the direction that's left also belongs to the step before. So 8, 9, 8 is one jump on `7/8/9`.

Each move has a `Timing`, in frames, and a player's `ExtraTime` adds to it.

| Allowance | The most frames | Default |
|-|-|-|
| `step` | from one step of the motion to the next | 8 |
| `press` | from the motion's last step to each press, or to letting go | 8 |
| `chord` | from a chord's first press to its last | 2 |
| `slip` | for which the stick may leave a charge at a time, which pauses it | 0 |
| `buffer` | from the gesture's match until its move is allowed | 0 |

## Letting go
With `on_release`, the player can also put the button down first, make the motion, and let go.

```stet
Move { name: "Fireball", motion: "236", buttons: punch, priority: 2, on_release: true }
```

The gesture then also matches on the first frame that its button is up again, if that's on the frame of the motion's last step or within the `press` allowance after it. The button may have been down for any time. Such a match competes, waits or is kept like any other, and its buffer runs from that frame. The option needs a motion and exactly one button, and `Reader.new` refuses any other move that has it.

Letting go isn't another press, so it depends on what became of the one that put the button down:

- If that press has made this move or a better one, or is in line as one, the match is *set aside*. It counts for `has_matched`, but it doesn't compete, isn't kept, replaces nothing and isn't reported. A move that leaves the line as that frame begins, because it isn't allowed, isn't in line.
- If it has made a lower move, such as a jab, the gesture matches but gives no second move, and is reported as a match that was dropped.
- Otherwise it's a new gesture. So a press whose gesture is kept, or ended without a move, has a second chance.

Letting go without a match is never a near miss.

## Which move comes out
The highest priority wins, and a tie goes to the move that's listed first. A press that has made a move can't be part of another.

So that a slow chord still works, a match waits while a chord that outranks it could still use one of its presses. Above, Jab waits out Throw's `chord` allowance, or until punch is pressed again, while Fireball comes out at once. Up to two moves wait, in a line:

- Of the gestures that compete on one frame, only the best goes on.
- If it shares a press with any waiting moves, it competes with those alone. If it outranks them all, it takes the earliest one's place, and they're dropped. Otherwise it's dropped.
- If it shares none, it joins the end of the line, whatever its priority. If two are already waiting, it has to outrank the second, and takes its place.
- Only the first in line comes out, and at most one on a frame. One that's free when a frame begins leaves before that frame's gestures compete.

`has_matched` says whether a gesture was completed, whichever move won.

## Allowed moves
With each frame's input, a game may give the set of moves that are allowed on that frame. With no set, all are. What matches doesn't depend on it.

```stet
const no_meter = MoveSet<1>.of([0, 1])  // Prepare a set from positions in the list,

var allowed = MoveSet<1>.all()          // or start from all() or empty(),
allowed.remove(2)                       // and add or remove a move at a time.
move = reader.advance(edit state, input, allowed)
```

A set is a plain value with the same number of banks as its reader. It isn't part of the state, so give the sets again in a rollback, as you do the inputs.

- A gesture that matches while its move isn't allowed is *kept*. It takes no place in line and spends no press, so a lower move may use that press. Every move can have one kept at once.
- On the first frame that its move is allowed, it has its *turn*. It competes once, as if it had matched on that frame, but with its own presses.
- It ends without competing when the last frame of its `buffer` is over, when one of its presses has made a move, or when one of its buttons is pressed again. A new match of the same move replaces it, unless that's set aside.
- A move in line only waits for chords that are allowed on the current frame.
- A move in line that isn't allowed leaves as the frame begins, before anything comes out. It's then kept, with its buffer counted from its match. It ends at once if any of those endings has already happened, or its move has had another match that wasn't set aside.

## Near misses
`near_misses` lists the attempts that ended on the latest frame and failed, each with its causes and by how many frames. `explain` puts one into words:

    Fireball: step 3 (forward) came 5 frames late, and the press came 3 frames late
    Fireball: step 2 (down-forward) was missed
    Throw: the presses were 5 frames too far apart

It also reports short or broken charges, and each match that's dropped, with the move that beat it. Each gesture or attempt has its own near miss, so a frame can report one move twice. A move in line isn't a near miss. Nor is a failed attempt at a chord, if one of its presses has already made that move or one that outranks it. An input is near if it's off by at most `margin` frames, which is 15 unless you say. The state remembers the last 32 stick positions for this. If an attempt may have begun before those, no direction is called missed, and no charge that reaches back that far is called short. It may go unexplained, or have its timing judged by those positions alone. It can still match.

A near miss has the faults of one reading of the attempt, the one that's off by the fewest frames in all. For a chord, that reading has to serve all of its presses. The search for it stops after 64 passes, which takes a long motion that the stick could have made in very many ways. The frames that it then names are enough, but may not be the fewest.

A direction isn't called missed if the stick made the whole motion in order by the time of the press, whatever it rolled through on the way. The attempt is told what came late, or nothing if that's past the margin. Going back to the first direction can begin a second try, which is judged by itself.

A failed attempt is explained whether or not its move is allowed. A kept gesture isn't a near miss, but one that ends without competing is reported on that frame as `:not_allowed`, even if no input changed. One that's replaced isn't. If a longer buffer would have let it compete when its move is next allowed, it's reported then too, as `:too_early`, within the margin.

    Super: it wasn't allowed
    Fireball: it was made 3 frames too early

Those are the frames that this move's own `buffer` lacked. A player's extra time lengthens every move's buffer, so it may not help: a lower move that's allowed sooner may take the press.

## Changing readers
Readers whose moves differ only in their names and timing can take over each other's states, so a setting can change in mid-round. Any other reader starts the state over: gestures in progress, kept ones and waiting moves are dropped, and a button or a direction that's still held isn't a new press or arrival. Nor does letting go of that button finish a move. Until then, it finds no matches or near misses there. `reader.can_continue(state)` tells you beforehand. Moves are told apart by a 64-bit hash, which catches mistakes but not a forgery.

## Size and speed
Moves are compiled into *banks* of 64 *lanes*. Each lane has a bit and a one-byte counter, and a bank's lanes all advance together (bank.stet). A step or a button takes one lane, a charge takes three, and a move has to fit in one bank. You choose the number of banks, as in `Reader<2>`, and `new` tells you if it needs more. The counters limit an allowance to 254 frames, and a charge to 255.

A state takes 160 bytes for each bank, and 208 more. A reader of 60 moves takes about 15 KB, and a few microseconds to make.

A frame is cheapest when the stick stays put and nothing is pressed. Letting go of a button that has a move with `on_release` costs about as much as a press, and the option takes no lane. The shortcut for a still frame is off while the stick is on a charge that isn't its motion's first step, which makes those frames about three times slower. A frame with a set has no shortcut, and nor does the one after it, so give none when all moves are allowed. `near_misses` only searches on a frame with a press, or one where the stick ends a move that has no buttons.

These are the best times of seven runs of bench/main.stet, on a shared server with AVX2. With AVX-512, a frame takes from a tenth to a third less.

| Moves | Banks | State | A frame | A frame with a set | A rollback of 8 frames | A frame with near misses |
|-|-|-|-|-|-|-|
| 30 | 2 | 528 bytes | 12 ns | 40 ns | 0.13 µs | 40 ns |
| 300 | 19 | 3,248 bytes | 40 ns | 250 ns | 0.55 µs | 270 ns |

bench/replay.stet plays whole rounds as an online game would, with two players of 60 moves each, saves, rollbacks and some training. A round of 99 seconds takes about 0.5 ms, including the game's own saving and restoring.

## What's proved
rules.stet states the rules above as short definitions, and notation.stet says what a motion means. The claims about them are in proved.stet, and are the place to start reading. proofs/ only has their reasons.

They hold for any list of moves that `Reader.new` accepts and for any inputs, and the player's extra time and the game's set may change on any frame.

**What matches**
- **A gesture matches exactly when it's made within its allowances,** and each frame gives exactly the move that the rules choose. That runs from the designer's list to what `advance` and `has_matched` return (`play`).
- **With `on_release`, letting go matches just when it's within the allowance,** however long ago the button was pressed (`letting_go_matches_in_time`). **Without it, letting go never matches** (`letting_go_needs_the_option`).
- **A wobble repeats no jump.** A move that's only one step, with no buttons, never matches if the stick was already on that step (`a_wobble_repeats_no_jump`).
- **More time keeps every match,** on the same frame, whether it comes from a move's timing or from a player's extra time. So does turning on `on_release` (`more_time_keeps_every_match`).

A match isn't yet a move. With more time, or with `on_release` turned on, a move that used to come out may come later or not at all. For example, a better gesture may now match too, or the move may stop being allowed while it waits.

**What comes out**
- **A move only comes out for a gesture that was made,** with a press of each of its buttons (`every_move_was_made`).
- **A move never comes out when it isn't allowed** (`only_an_allowed_move_comes_out`).
- **One press gives at most one move,** whatever is waiting, kept or let go (`a_press_gives_at_most_one_move`).
- **Once a press has a move out or in line, letting go of it only matches,** for that move and any lower one. The match doesn't compete, isn't kept, replaces no kept gesture and shortens no buffer (`letting_go_costs_a_tap_nothing`). That it isn't reported is only tested.
- **An early gesture has its turn** on the first frame that its move is allowed, if that's within its buffer, and the player hasn't made it again or pressed one of its buttons. One that's allowed when it matches has its turn at once. A match that's set aside has no turn, and doesn't count as making it again (`a_gesture_has_its_turn`).
- **The highest priority wins.** After a gesture's turn, the next move to come out is its own or a better one. If two are left waiting, one other move may go first (`the_highest_priority_wins`).
- **A wait swallows no move.** A gesture that has its turn gives its own move, unless it has a rival that's at least as good. A rival shares its press, competes on the same frame, or contests second place in line (`no_gesture_is_swallowed`). A match that's set aside is no rival, but a rival doesn't have to come out. So this rule promises nothing if a better move that isn't allowed matches with the same press.
- **A wait ends.** A move that comes out does so within two frames of its turn, plus the longest chord allowance for each chord in the list. It only waits for more than one such allowance if it's right behind another move in line (`every_move_was_made`).

The rules on priority and on swallowed moves also promise nothing in these cases:
- The move, or the better one that would have come out, stops being allowed while it's in line.
- One of the gesture's presses has made a move by its turn. A lower move can only take a press while the gesture's own move isn't allowed, while the gesture is still kept, or before the player finishes it by letting go.

**States, sets and panics**
- **Restoring a saved state** and repeating the inputs and sets with the same reader gives the same moves on the same frames, whatever was waiting or kept (`rollback_repeats_the_moves`).
- **A state from other moves starts over,** provided that the two lists hash differently, and then follows the same rules. A button that's already down isn't a press, and letting go of it finishes nothing (`play`).
- **A `MoveSet` has just the moves that were put in it,** by `all`, `of` or `add`, and not removed.
- **`Reader.new`, `advance`, `has_matched`, `near_misses` and `explain` never panic,** with any state, as long as a `MoveId` that you pass is one of the reader's. `Reader.new`, `advance` and `near_misses` always end. The compiler also checks that `advance` never allocates, and reads no clock or other outside state.

Where the proofs stop:
- They're checked for 1, 3 and 16 banks, and not for other numbers.
- They don't say that a list is accepted. Extra time that takes any allowance past 254 frames gets the whole list refused.
- They're about the source. The optimized vector code is only tested, by test/replay.sh and test/recovery.sh.
- They don't cover running out of memory, or a state whose bytes were damaged outside Stet.
- `stet add` still reports some guards, since it doesn't read the claims that rule them out. None is in `advance`, and it reports no `panic` and no loop that may not end.

## What's only tested
- Which lists `Reader.new` accepts, and the words of each refusal. That includes that neither more time nor `on_release` needs more banks.
- That the hash tells different moves apart, and ignores their names and their own timing (tests/other_moves.tests). So a change to a move's own `Timing` during play is only tested too, as is `can_continue`.
- All that near misses say. One would have matched with the frames that it names, and without the direction that it says was missed, and an attempt that the margin would have saved is explained, but for the cases under Near misses. Letting go without a match is never reported. Each dropped gesture is told what beat it, that hides no failed attempt, and neither a wobble nor a chord that couldn't have had its presses is reported (tests/rules.tests). A direction that came late or was forgotten isn't called missed, and a full charge isn't called short (tests/attempts.tests). A chord of up to three steps and three buttons has just the faults of its closest reading (tests/readings.tests). Those tests keep the timing fixed. Each dropped gesture is reported once, and a match that's set aside changes no near miss. Each kept gesture that ends or loses is reported, and one that was too early lacked just the frames that it names (tests/allowed_rules.tests).
- That the search by bit masks finds the same near misses, in the same words, as a plain search does. tests/plain/ keeps that version of the package, and tests/same_answers.tests compares the two on drawn games and on every short attempt at a few kinds of move.

tests/rules.tests and tests/allowed_rules.tests also play made-up games against a model that's written apart from rules.stet, with and without sets and changes of timing, which guards against a slip in the definitions.

## What's checked at run time
A `MoveId` that's given to `has_matched` or `explain` has to be less than `move_count()`, one that's put in a `MoveSet` or removed from it has to be less than 64 for each bank, and a number that's given as `Frames` has to be in range. Otherwise the call panics. Each call that takes a state compares its hash with the reader's.
