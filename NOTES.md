# Notes

## Open questions
- **Has a press "made" a move that's still waiting in line?** It hasn't until that move comes out, as elsewhere in the rules. So a slow throw is reported while its punch waits as a better fireball, though more time would only have had the throw dropped. If the move in line is that same chord, nothing is reported, since a move in line isn't a near miss.
- **What should I be told when a move loses to itself?** If Heavy is second in line and I press heavy again, the new one doesn't outrank it, and is dropped. Each drop is reported, so I'm told "Heavy: Heavy took priority", though a Heavy is still in line. Saying nothing would lose a press without a word.

## What must always hold
1. If I make a gesture within its allowances, it matches, and if I don't, it doesn't.
2. More time never costs me a gesture: it still matches on the same frame, and never loses to a move of lower priority.
3. One press of a button gives me at most one move, even while two moves are waiting.
4. Restoring a saved state and repeating my inputs gives the same moves on the same frames, even if two were waiting when it was saved.
5. When my gestures compete, the one with the highest priority wins. My gesture is only lost to one that shares its press or its frame, or in a contest for second place in line.
6. A near miss tells me the truth: with the extra frames that it names, my gesture would have matched.
7. A state that was made with other moves never gives me a move that I didn't make.

## Other rules
- A gesture that matches with a press that's already spent is told of a better move that shares its frame, or that shares a press and is in line or coming out. Otherwise it's told that the press had made a move.
- A move uses up its presses, but not its motion. A second press in time repeats the move, and a charge survives if the stick returns within its slip allowance.
- A new state has the stick at neutral and no button down, so a button that's down on the first frame is a press, and any other direction is an arrival.
- Two states that have had the same inputs and timing are equal. After different inputs, they may be unequal even where they'd give the same moves.
- Moves are the same if their order, priorities, buttons and motions are, with each motion written the same way. A charge's length is part of its motion.
- Only a button's latest press counts toward a chord, and a press before the motion's last step doesn't count for that move.
- Moving between two of a step's directions counts as arriving at it again, except for the wobble in README.md.
- If the timing changes during play, allowances that are already running keep their old length. Making a step again never shortens one, and a charge in progress keeps a longer slip allowance until it has used it. Near misses are measured by the timing of the reader that's asked.
- A near miss has at most one skipped direction, which is never the first or a charge. What's left has to be two steps or a charge. A direction is only missed if it didn't come in its turn, or hadn't come by one of the presses. One that came too late for the margin gives no near miss.
- An attempt may have begun in forgotten inputs if it reaches them when each step is put as early as its allowance and the margin let it be. A charge or a first direction goes back for as long as it was held. A memory that's just full counts as having forgotten.
- If a charge may have begun in inputs that the state has forgotten, a near miss doesn't call it short, or blame the steps that lead to it. The attempt goes unexplained.
- Where an attempt can be read in several ways, the near miss is the one that's off by the fewest frames in all.
