# Reviews

## 2027-01-09, at dd77b7b
Two bugs, both in what near misses say. I found no wrong match and no wrong move.

Inputs are written as in tests/helpers.tests: a keypad digit, the buttons that are down (P, K, H) and a repeat count. Frames count from 0. Timings and the margin are the defaults, and all moves are allowed, unless it's said.

### What I tried
- A caller outside the project, built optimized with and without AVX-512 and as a dev build, against a model of my own. That was 20,000 drawn games (13 million frames) with 1, 2, 4, 5, 8, 19 and 65 banks, up to 500 moves, allowances up to 254, sets, buffers, letting go, and a rollback on every frame. The builds agreed, and so did every match, move, "wasn't allowed" and "too early". Each failed attempt that I checked matched once its faults were forgiven.
- 150,000 attempts at common motions, with every direction made and the stick rolling between them. Of about 11,000 failures that I checked against a plain search, each got the closest reading.
- The ticket's eight cases, README.md's example, an empty list, odd and huge motions, and rows of 64 and 65 lanes. No two of 8,556 similar lists shared a hash. The slowest near misses that I could set up took 4 ms a frame.

### Bugs
**1. A direction that I made late is called missed, if the stick rolled through the next step's direction on the way.** A stick does that in going from forward to down.

- The only move is Super (`236236`, punch), and the input is `2*2 3*2 6*20 3*4 2*2 3*2 6P`.
  - Right answer: no near miss. All six directions came in order, and the second down was 16 frames late, which is one past the margin. NOTES.md says "One that came too late for the margin gives no near miss". With 16 extra step frames, this input gives Super. With `6*19` it's rightly "step 4 (down) came 15 frames late", and with `5*4` for `3*4` nothing is said.
  - Frame 32 reports "Super: step 4 (down) was missed, and step 5 (down-forward) came 12 frames late". With those 12 frames it still doesn't match.
- It also happens inside the margin. The only move is Uppercut (`623`, punch), the player has 26 extra press frames, and the input is `6*2 3*17 2*17 3P`.
  - Right answer: "step 2 (down) came 10 frames late, and step 3 (down-forward) came 9 frames late", which is what's said with no extra time. Down was held for 17 frames, and 10 extra step frames give Uppercut. README.md says that a direction that came late isn't called missed.
  - Frame 36 reports only "Uppercut: step 2 (down) was missed". So a slow player is told to mend the motion, and not which setting would help.

**2. A match with a spent press isn't reported, if the same move comes out of the line on that frame.** This one is small, since the player does get the first move.

- The list is Fireball (`236`, punch, priority 2, `on_release`), Kick (kick, 0) and Sweep (kick and heavy, 1). The input is `2 3K 6P*2 6`, which gives Kick on 3 and Fireball on 4.
  - Right answer: letting go on 4 is a second match, so frame 4 reports "Fireball: one of its presses had already made a move". README.md says so under Letting go, and NOTES.md says so of any allowed match with a spent press. Letting go a frame earlier or later is reported.
  - Frame 4 has Fireball matched, and no near miss.
- It doesn't need the option. With Jab (punch, 0), Throw (punch and kick, 1) and Dash (`656`, 1), `6P 5 6P 6K 5P` gives Throw on 4, and says nothing of the second Throw that matches there.

### For the owner to decide
These follow the rules as they're written, but could hurt a player. Fireball is `236` and punch at priority 2, with `on_release`, and EX is `236`, punch and kick at 3.

1. **Letting go doesn't help in a list with a plain move on the same button,** which most games have. With Jab, `5P*10 2P 3P 6` gives Jab on 0 and no Fireball.
2. **Turning on `on_release` can cost a move to a player who just taps the button.** Both of these have EX in the list, and 4 extra chord frames.
   - With 10 extra buffer frames and nothing allowed on frame 5, `2 3 6P*2 6` gives Fireball on 8 without the option, and nothing with it.
   - With Heavy (heavy, 0), `2 3 6P*2 6H` gives Fireball on 8 and Heavy on 9 without the option. With it, Heavy is lost to the second Fireball match, which is then dropped too. NOTES.md doesn't mention this one.
3. **With the option, a good tap is followed by a complaint.** `2 3 6P*4 5` gives Fireball on 2. If the game then allows nothing while the fighter throws it, frame 6 reports "Fireball: it wasn't allowed". With EX in the list, `2 3 6P 5` reports "Fireball: Fireball took priority". And putting the button down during the motion, as in `2 3P 6P 6`, reports "step 3 (forward) was missed" two frames before Fireball comes out.
4. **Extra chord time can still cost a move.** With Jab, Throw and 8 extra chord frames, punch on 0 gives nothing if no move is allowed on frame 6, unless the player has extra buffer time too. Without extra time, it gives Jab on 2. A third gesture during such a wait also loses one of the three.
5. **A shaky hand gets no explanation.** On `1/4/7(45) 6`, a steady charge of 40 frames is told that it was 5 short. One that wobbles between 4 and 1 on each frame overflows the 32 remembered positions, and is told nothing.
6. **One long allowance can make a player's setting refuse the whole list,** even if the move never uses it. A plain button move with a `step` of 250 does that with 8 extra step frames.
7. **A button that's held while the game changes lists finishes nothing** when it's let go in time, and nothing is reported.

## 2027-01-09, at 4b8ea69
Three more bugs, all in what near misses say. Again I found no wrong match and no wrong move. The code hasn't changed since the review above, so its two bugs stand, and aren't repeated. Inputs are written in the same way.

### What I tried
- 6,000 drawn games (2.4 million frames) in which the list, each move's own timing, the extra time and the set all change during play, with ties and the largest and smallest priorities. Every match and move agreed with a model of my own.
- 100,000 shaky attempts with charges, slips and chords of up to three buttons, at margins from 0 to 254, against a search of every reading. Each of the 42,551 that were explained matched once its faults were forgiven, and none that the margin would have saved went unexplained. The only other finding was 116 directions called missed, though a costlier reading had them all. Those that I read were mostly second tries, or like bug 1 above.
- A caller that adds the package with `stet add`, built for JavaScript, for Wasm, with `--min`, as a release with 4 banks, and with 128 and 512 banks. All gave the same moves and words on 240,000 frames. It also builds for aarch64, which I couldn't run.

### Bugs
**1. A failed chord is blamed for faults from two different readings at once,** if the stick moves between its presses. So the player is sent to a setting that they don't need. NOTES.md says that the near miss is the reading "that's off by the fewest frames in all". It wasn't for 360 of the attempts above, all of them chords, including some on `236` and `623`.

- The only move is Flip (`2(40) 7/8/9`, punch and kick), and the input is `2*40 8*12 9K 9 8P`.
  - Right answer: only "step 2 (up-back or up or up-forward) came 5 frames late". Both presses are in time after the 9, and 5 extra step frames alone give Flip.
  - Frame 54 reports "the press came 4 frames late, and step 2 (up-back or up or up-forward) came 5 frames late". With 4 extra press frames, it's told that the press came 2 frames late.
- The only move is Burst (`2(45)`, punch and kick), and the input is `2*10 3*2 2*42 2K 2P`.
  - Right answer: only "the stick slipped off step 1 (down) for 2 frames too long". With 2 extra slip frames alone it gives Burst, since down was held for 53 frames by the first press.
  - Frame 55 adds "and step 1 (down) needed holding for 1 frame more".

**2. A gesture is called too early by frames that wouldn't have let it compete,** if a lower move with the same press is allowed first.

- The list is Jab (punch, priority 0) and Fireball (`236`, punch, 2), and the input is `2 3 6P 5*20`. Nothing is allowed on 0 to 5, and only Jab on 6 and 7, as when the last fireball is still on the screen.
  - Frame 8 reports "Fireball: it was made 6 frames too early". With 6 extra buffer frames, Jab comes out on 6, and Fireball is told that it wasn't allowed. Any extra buffer gives Jab or nothing.
  - Right answer: nothing about Fireball on 8. Rule 6 in NOTES.md says that "with the extra frames that it names, my gesture would have … competed".
  - The report is true if the designer lengthens Fireball's buffer alone, which a player's extra time can't do. If that's all that the owner means, it's rule 6 that's wrong.

**3. A failed attempt isn't explained, if an earlier gesture of the same move loses its place in line on that frame.** This one is small and rare.

- The list is Jab (punch, 0), Heavy (heavy, 0), Throw (punch and kick, 1) and Dash (`656`, -1), with 12 extra chord frames. The input is `5P 6 5 6 5*9 6H`.
  - Right answer: frame 13 reports "Dash: Heavy took priority" for the first dash, and "Dash: step 3 (forward) came 1 frame late" for the second, as it does with no heavy. README.md says that an attempt that the margin would have saved is explained.
  - It reports only the first.

### For the owner to decide
1. **Extra buffer time can turn a special into a jab.** Take bug 2's list, input and sets, and give Fireball a `buffer` of 6. That gives Fireball on 8 with no extra time, and Jab on 6 with 4 extra buffer frames. Rule 2 allows it, but it falls on the player who asked for help.
2. **A state can't be written to a file or sent.** It's a plain value, but a caller can't encode it as bytes. So a saved replay can't hold checkpoints, and a spectator who joins late needs the earlier inputs. SPEC.md only asks that it can be copied.
3. **A charge that's held while the game changes lists is called short.** On `4(45) 6` and punch, with `4*60 6P` and a new list from frame 25, the player is told to hold for 10 frames more. Elsewhere, a charge that began in forgotten inputs isn't blamed.
4. **Every jab from a block is a near miss.** With Jab and that charge move, `4*60 4P` gives Jab, and reports "step 2 (forward) was missed". A training mode would nag a player who never meant to try it.
5. **A player can be coached toward a move that's never allowed.** With Jab, Kick and Throw, and Throw barred throughout, `5P 5*5 5K` reports "Throw: the presses were 4 frames too far apart". The ticket asked for that, so the game has to filter these itself.
