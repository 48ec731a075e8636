# Notes
There are no open questions. README.md explains the words that are used here.

## What must always hold
1. My gesture matches if I make it within its allowances, and not otherwise, whichever moves are allowed. Letting go matches just if the move has `on_release` and I let go within the `press` allowance, however long I held the button.
2. More time never costs me a gesture. It still matches on the same frame.
3. When my gestures compete, the highest priority wins, with any timing. I only lose a gesture to a lower move if its own move wasn't allowed, or that move came out with my press before I let go. While its move is allowed, I only lose it to one that shares its press, competes on the same frame or contests second place in line.
4. One press gives me at most one move, whatever is in line, kept or let go. Once my press has a move out or in line, letting go of it changes nothing for that move or a lower one, except that it matches.
5. A move never comes out on a frame when it isn't allowed. If it's allowed within my gesture's buffer, the gesture competes then, unless one of its presses has made a move, I've pressed one of its buttons again, or I've made it again. A match that's set aside doesn't count as making it again.
6. Restoring a saved state and repeating my inputs and the game's sets gives the same moves on the same frames, whatever was in line or kept when it was saved.
7. A state that was made with other moves never gives me a move that I didn't make.
8. A near miss tells me the truth about one reading of my attempt. With the extra frames that it names, my gesture would have matched, or if it was too early, it would have competed with that much more of its own move's buffer. It never calls a direction missed that I made in order in that attempt.
9. What happens to one gesture never hides the near miss of another attempt at that move. A chord's press that already has that move out or in line isn't part of another attempt.

## Other rules
### Matching
- A new state has the stick at neutral and no button down. So a button that's down on the first frame is a press, and any other direction is an arrival.
- Moving between two of a step's directions counts as arriving at it again, except on the last step of a move with no buttons. There it's a *wobble*, and is neither a match nor a near miss, unless the direction that's left also belongs to the step before. So 8, 9, 8 is one jump on `7/8/9`.
- Only a button's latest press counts toward a chord. A press before the motion's last step doesn't count for that move, except by letting go with `on_release`.
- A move uses up its presses, but not its motion. A second press in time repeats the move, and a charge survives if the stick returns within its slip allowance.

### The line
- Of the gestures that compete on one frame, only the best goes on. If it shares a press with any moves in line, it competes with those alone, and takes the earliest one's place if it outranks them all. If it shares none, it joins the end of the line, whatever its priority. If the line is full, it has to outrank the second, and takes its place. The losers are dropped.
- A move only waits for chords that are allowed on the current frame, and stops waiting on a press if I press that button again.
- Only the first in line comes out. As a frame begins, the moves that aren't allowed leave the line, and then a first that has nothing to wait for comes out. That frame's gestures compete afterward.

### Kept gestures
- A kept gesture takes no place in line and spends no press. On its turn it competes as if it had just matched, but with its own presses.
- It ends when its buffer is over, one of its presses makes a move, or I press one of its buttons again. A new match of its move replaces it, unless that's set aside.
- An ending on the very frame that its move is allowed comes before its turn. That's a new press of its button, or a lower move that comes out with its press as the frame begins.
- A gesture that leaves the line is kept for what's left of its buffer, even if it was kept before. It ends at once if any of those endings has already happened, or I've made it again. So does one that matches with a spent press while its move isn't allowed.

### Letting go
- I let go on the first frame that the button is up, which may be the frame of the last step. The buffer runs from that frame.
- The gesture is made with the press that put its button down, and only waits for a better chord that could still use that press.
- If that press has made a lower move, the gesture matches, gives no move and is reported. If the press's gesture is kept, or ended without a move, it has a second chance. That includes one that leaves the line as the frame begins.
- Letting go without a match is never a near miss.

### Changing readers
- Moves are the same if their order, priorities, buttons, motions and `on_release` are, with each motion written the same way. A charge's length is part of its motion.
- Starting over drops gestures in progress, kept ones and those in line. A button or a direction that's still held isn't a new press or arrival. Until the new reader advances the state, it finds no matches or near misses there.
- If the timing changes during play, allowances that are already running keep their old length. Making a step again never shortens one, and a charge in progress keeps a longer slip allowance until it has used it. A buffer runs from its own gesture's match, even while that's in line.
- Near misses are measured by the timing of the reader that's asked. One that was too early goes by the buffer that its gesture had when it matched.
- Two states that have had the same inputs, sets and timing are equal. After different inputs, they may be unequal even where they'd give the same moves.

### Near misses of gestures that matched
- A gesture that's kept or in line isn't a near miss. Each one that ends without a move has its own near miss, unless it's replaced or set aside. So one frame can report a move more than once, even in the same words. One that was kept or in line comes before a new match or a failed attempt at the same move.
- A move can lose to itself. If Heavy is second in line and I press heavy again, I'm told "Heavy: Heavy took priority".
- An allowed gesture that matches with a spent press is told of a better move that shares its frame, or that shares a press and is in line or coming out. Otherwise it's told that the press had made a move.
- A gesture that ends because its move is barred, and has no turn, is told on that frame that it wasn't allowed, even if no input changed. That includes one that leaves the line and ends because it had been made again. Only a gesture that's still kept when the new match comes counts as replaced.
- If a longer buffer would have given it a turn, it's also called too early when its move is next allowed. That has to be within the margin, and need a buffer of at most 254 frames.

### Near misses of failed attempts
- A failed attempt is explained whether or not its move is allowed.
- A failed chord, such as a slow one, isn't reported if one of its presses already has that chord out or in line, or has made a better move. A press hasn't made a move until that comes out, so a slow throw is reported while its punch waits as a better fireball.
- Any return to a motion's first direction can begin a second try, which is judged by itself. So on `236`, `2 5*17 3*17 2 6P` is told that down-forward was missed, which is closer than two steps that were each 10 frames late.
- A near miss has at most one missed direction, which is never the first or a charge. What's left has to be two steps or a charge. It counts as one frame more than the margin.
- No direction is missed in a try that had made every step in order by the first of its presses, however slowly, and whatever the stick rolled through. For this, a charge is made if it's within the margin. The try is told what came late, or nothing if that's past the margin.
- In a reading of a chord, as in a match, each press may follow its own arrival at a step. A fault counts once, with the most frames that any press needs.
- Faults come in the order of the motion, after a slow chord and before a late press.
- No direction is called missed in an attempt that may have begun in forgotten inputs. It may have if it reaches them when each step is put as early as its allowance and the margin let it be. A charge or a first direction goes back for as long as it was held. A memory that's just full counts as having forgotten.
- If a charge may have begun in forgotten inputs, a near miss doesn't call it short, or blame the steps that lead to it. The attempt goes unexplained.
