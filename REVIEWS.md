# Reviews

## 2027-01-09, at dd77b7b
Two bugs, both in what near misses say. I found no wrong match and no wrong move.

Inputs are written as in tests/helpers.tests: a keypad digit, the buttons that are down (P, K, H) and a repeat count. Frames count from 0. Timings and the margin are the defaults, and all moves are allowed, unless it's said.

### What I tried
- A caller outside the project, built optimized with and without AVX-512 and as a dev build, against a model of my own. That was 20,000 drawn games (13 million frames) with 1, 2, 4, 5, 8, 19 and 65 banks, up to 500 moves, allowances up to 254, sets, buffers, letting go, and a rollback on every frame. The builds agreed, and so did every match, move, "wasn't allowed" and "too early". Each failed attempt that I checked matched once its faults were forgiven.
- 150,000 attempts at common motions, with every direction made and the stick rolling between them. Of about 11,000 failures that I checked against a plain search, each got the closest reading.
- The ticket's eight cases, README.md's example, an empty list, odd and huge motions, and rows of 64 and 65 lanes. No two of 8,556 similar lists shared a hash. The slowest near misses that I could set up took 4 ms a frame.

### Bugs
**1. A direction that I made late is called missed, if the stick rolled through the next step's direction on the way.** A stick does that in going from forward to down.

- The only move is Super (`236236`, punch), and the input is `2*2 3*2 6*20 3*4 2*2 3*2 6P`.
  - Right answer: no near miss. All six directions came in order, and the second down was 16 frames late, which is one past the margin. NOTES.md says "One that came too late for the margin gives no near miss". With 16 extra step frames, this input gives Super. With `6*19` it's rightly "step 4 (down) came 15 frames late", and with `5*4` for `3*4` nothing is said.
  - Frame 32 reports "Super: step 4 (down) was missed, and step 5 (down-forward) came 12 frames late". With those 12 frames it still doesn't match.
- It also happens inside the margin. The only move is Uppercut (`623`, punch), the player has 26 extra press frames, and the input is `6*2 3*17 2*17 3P`.
  - Right answer: "step 2 (down) came 10 frames late, and step 3 (down-forward) came 9 frames late", which is what's said with no extra time. Down was held for 17 frames, and 10 extra step frames give Uppercut. README.md says that a direction that came late isn't called missed.
  - Frame 36 reports only "Uppercut: step 2 (down) was missed". So a slow player is told to mend the motion, and not which setting would help.

**2. A match with a spent press isn't reported, if the same move comes out of the line on that frame.** This one is small, since the player does get the first move.

- The list is Fireball (`236`, punch, priority 2, `on_release`), Kick (kick, 0) and Sweep (kick and heavy, 1). The input is `2 3K 6P*2 6`, which gives Kick on 3 and Fireball on 4.
  - Right answer: letting go on 4 is a second match, so frame 4 reports "Fireball: one of its presses had already made a move". README.md says so under Letting go, and NOTES.md says so of any allowed match with a spent press. Letting go a frame earlier or later is reported.
  - Frame 4 has Fireball matched, and no near miss.
- It doesn't need the option. With Jab (punch, 0), Throw (punch and kick, 1) and Dash (`656`, 1), `6P 5 6P 6K 5P` gives Throw on 4, and says nothing of the second Throw that matches there.

### For the owner to decide
These follow the rules as they're written, but could hurt a player. Fireball is `236` and punch at priority 2, with `on_release`, and EX is `236`, punch and kick at 3.

1. **Letting go doesn't help in a list with a plain move on the same button,** which most games have. With Jab, `5P*10 2P 3P 6` gives Jab on 0 and no Fireball.
2. **Turning on `on_release` can cost a move to a player who just taps the button.** Both of these have EX in the list, and 4 extra chord frames.
   - With 10 extra buffer frames and nothing allowed on frame 5, `2 3 6P*2 6` gives Fireball on 8 without the option, and nothing with it.
   - With Heavy (heavy, 0), `2 3 6P*2 6H` gives Fireball on 8 and Heavy on 9 without the option. With it, Heavy is lost to the second Fireball match, which is then dropped too. NOTES.md doesn't mention this one.
3. **With the option, a good tap is followed by a complaint.** `2 3 6P*4 5` gives Fireball on 2. If the game then allows nothing while the fighter throws it, frame 6 reports "Fireball: it wasn't allowed". With EX in the list, `2 3 6P 5` reports "Fireball: Fireball took priority". And putting the button down during the motion, as in `2 3P 6P 6`, reports "step 3 (forward) was missed" two frames before Fireball comes out.
4. **Extra chord time can still cost a move.** With Jab, Throw and 8 extra chord frames, punch on 0 gives nothing if no move is allowed on frame 6, unless the player has extra buffer time too. Without extra time, it gives Jab on 2. A third gesture during such a wait also loses one of the three.
5. **A shaky hand gets no explanation.** On `1/4/7(45) 6`, a steady charge of 40 frames is told that it was 5 short. One that wobbles between 4 and 1 on each frame overflows the 32 remembered positions, and is told nothing.
6. **One long allowance can make a player's setting refuse the whole list,** even if the move never uses it. A plain button move with a `step` of 250 does that with 8 extra step frames.
7. **A button that's held while the game changes lists finishes nothing** when it's let go in time, and nothing is reported.
