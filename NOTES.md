# Notes

## Open questions
- **Where does a second try begin?** Whenever the stick comes back to the motion's first direction, since nothing tells that from a wobble. So on `236`, `2 5*17 3*17 2 6P` is told that down-forward was missed, which is closer than two steps that were each 10 frames late.
- **Should I hear of a slow chord, if one of its presses has already made that chord, or is in line as it?** I don't, as README.md says. Rule 14 could be read as asking for it, but then a jab just after a throw would be called a slow throw.

## What must always hold
1. If I make a gesture within its allowances, it matches, and if I don't, it doesn't, whichever moves are allowed.
2. More time never costs me a gesture: it still matches on the same frame, and never loses to a move of lower priority, unless its own move wasn't allowed, or that move came out with my press before I let go.
3. One press of a button gives me at most one move, even while two moves are waiting, however many kept gestures share it, and even if letting go of it matches too.
4. Restoring a saved state and repeating my inputs and the game's sets gives the same moves on the same frames, whatever was waiting or kept when it was saved.
5. When my gestures compete, the one with the highest priority wins. While its move is allowed, my gesture is only lost to one that shares its press or competes on the same frame, or in a contest for second place in line.
6. A near miss tells me the truth: with the extra frames that it names, my gesture would have matched, or competed if it was too early. "Too early" names the frames that this move's own buffer lacked. My extra time lengthens every buffer, so a lower move that's allowed sooner may then take the press.
7. A state that was made with other moves never gives me a move that I didn't make.
8. A move never comes out on a frame when it isn't allowed.
9. If my gesture's move is allowed within its buffer, it competes then, unless one of its presses has made a move, I've pressed one of its buttons again, or I've made it again. A match that rule 12 sets aside is no new gesture.
10. With `on_release`, letting go within the `press` allowance matches, however long I held the button, and letting go outside it doesn't.
11. Letting go never matches a move that doesn't have `on_release`.
12. Once my press has a move out or in line, letting go of it changes nothing for that move or a lower one, except that it matches.
13. A near miss describes one reading of my attempt, and never calls a direction missed that I made in order in that attempt.
14. What happens to one gesture never hides the near miss of another attempt at that move. A chord's press that already has that move out or in line isn't part of another attempt.

## Other rules
- A press hasn't made a move until that move comes out. So a slow throw is reported while its punch waits as a better fireball. If the move in line is that same chord, nothing is reported.
- A move can lose to itself. If Heavy is second in line and I press heavy again, I'm told "Heavy: Heavy took priority".
- A gesture that matches with a spent press while its move isn't allowed ends at once, and is told that it wasn't allowed.
- A kept gesture that has joined the line is kept again if its move stops being allowed, for what's left of its buffer.
- Each gesture that ends without a move has its own near miss, unless it's replaced or set aside. So one frame can report a move more than once, even in the same words. One that was kept or in line comes before a new match or a failed attempt at the same move.
- A move that leaves the line, and ends because it had been made again, is told that it wasn't allowed. Only a gesture that's still kept when the new match comes counts as replaced.
- A kept gesture doesn't compete if an ending comes on the very frame that its move is allowed. A new press of its button comes first, and so does a lower move that's free as the frame begins and shares its press. I'm told that it wasn't allowed.
- A gesture that I finish by letting go is made with the press that put its button down. It only waits for a better chord that could still use that press.
- No gesture is called too early if it would have needed a buffer of over 254 frames.
- An allowed gesture that matches with a press that's already spent is told of a better move that shares its frame, or that shares a press and is in line or coming out. Otherwise it's told that the press had made a move.
- A move uses up its presses, but not its motion. A second press in time repeats the move, and a charge survives if the stick returns within its slip allowance.
- A new state has the stick at neutral and no button down, so a button that's down on the first frame is a press, and any other direction is an arrival.
- Two states that have had the same inputs, sets and timing are equal. After different inputs, they may be unequal even where they'd give the same moves.
- Moves are the same if their order, priorities, buttons, motions and `on_release` are, with each motion written the same way. A charge's length is part of its motion.
- Only a button's latest press counts toward a chord, and a press before the motion's last step doesn't count for that move, except by letting go with `on_release`.
- Moving between two of a step's directions counts as arriving at it again, except for the wobble in README.md.
- If the timing changes during play, allowances that are already running keep their old length. Making a step again never shortens one, and a charge in progress keeps a longer slip allowance until it has used it. A buffer runs from its own gesture's match, even while that's in line. Near misses are measured by the timing of the reader that's asked, except for one that was too early, which goes by the buffer that its gesture had when it matched.
- A near miss has at most one skipped direction, which is never the first or a charge. What's left has to be two steps or a charge. None is missed in a try that had made every step in order by the first of its presses, however slowly. For this, a charge is made if it's within the margin. A direction that came too late for the margin gives no near miss.
- An attempt may have begun in forgotten inputs if it reaches them when each step is put as early as its allowance and the margin let it be. A charge or a first direction goes back for as long as it was held. A memory that's just full counts as having forgotten.
- If a charge may have begun in inputs that the state has forgotten, a near miss doesn't call it short, or blame the steps that lead to it. The attempt goes unexplained.
- Where an attempt can be read in several ways, the near miss is the one that's off by the fewest frames in all. A missed direction counts as one more than the margin. Its faults come in the order of the motion, after a slow chord and before a late press.
- In a reading of a chord, as in a match, each press may follow its own arrival at a step. A fault counts once, with the most frames that any press needs.
