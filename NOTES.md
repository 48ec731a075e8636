# Notes

## Open questions
- **May a single press be delayed?** One press may trigger only one move, so a jab can't come out and then turn into a throw. A move therefore waits while a chord that outranks it could still use its press. A long chord allowance thus delays the plain moves on that chord's buttons.
- **Should a waiting move compete with inputs that have nothing to do with it?** It does, and the loser never comes out. With 8 extra frames for chords, a jab swallows a lower move on another button 6 frames later, and a higher dash swallows the jab. With no extra time, both come out. The alternative is to let the waiting move go first when the two share no press, which would spoil a chord for a player who brushes another button.
- **Should a wobble repeat a move that has no buttons?** It does: a jump on `7/8/9` comes out three times for up, up-forward, up, and a dash comes out again if the stick dips off forward and returns in time. The first could be stopped by counting only an arrival from outside a step's directions, but then a step could no longer be reached from another of its own directions.
- **Should a press be allowed to come early?** There's no allowance for that. A press one frame before the motion's last step gives the plain move, whatever the extra time. Forgiving it would delay plain moves, as chords do.
- **Should a press that has made a move be part of a near miss?** It can be. A throw and then a jab 6 frames later reports a throw whose presses were 4 frames too far apart. With 4 more frames that gesture would match, but couldn't come out.
- **Is a memory of 32 stick positions enough for near misses?** A tremor can overflow it. A shaky charge then goes unexplained, and with allowances of about a second, a motion of taps can be blamed for a direction that was made and forgotten. Each further position would add 2 bytes to a state. Saying nothing whenever the start might be forgotten would lose true explanations too.
- **Should a move use up its motion as well as its presses?** It doesn't: a second press in time repeats the move, and a charge survives if the stick returns within its slip allowance. Otherwise a looser allowance could use a motion up early, and stop a later match.
- **What should a reader do with a state from other moves?** It starts the state over, since a panic would end a game in mid-round. A game that wants to treat that as an error can ask `can_continue`.

## What must always hold
1. If I make a gesture within its allowances, it matches, and if I don't, it doesn't.
2. More time never costs me a gesture: it still matches on the same frame, and never loses to a move of lower priority.
3. One press of a button gives me at most one move.
4. Restoring a saved state and repeating my inputs gives the same moves on the same frames.
5. When my gestures compete, the one with the highest priority wins.
6. A near miss tells me the truth: with the extra frames that it names, my gesture would have matched.
7. A state that was made with other moves never gives me a move that I didn't make.

## Other rules
- At most one move comes out on a frame. If a waiting move is let go on the frame that another matches, the newer one follows on the next.
- A new state has the stick at neutral and no button down, so a button that's down on the first frame is a press, and any other direction is an arrival.
- Two states that have had the same inputs and timing are equal. After different inputs, they may be unequal even where they'd give the same moves.
- Moves are the same if their order, priorities, buttons and motions are, with each motion written the same way. A charge's length is part of its motion.
- Only a button's latest press counts toward a chord, and a press before the motion's last step doesn't count for that move.
- Moving between two of a step's directions counts as arriving at it again.
- If the timing changes during play, allowances that are already running keep their old length. Making a step again never shortens one, and a charge in progress keeps a longer slip allowance until it has used it. Near misses are measured by the timing of the reader that's asked.
- A near miss has at most one skipped direction, which is never the first or a charge. What's left has to be two steps or a charge. A direction is only missed if it didn't come in its turn, or hadn't come by one of the presses. One that came too late for the margin gives no near miss.
- If a charge may have begun in inputs that the state has forgotten, a near miss doesn't call it short, or blame the steps that lead to it. The attempt goes unexplained.
- Where an attempt can be read in several ways, the near miss is the one that's off by the fewest frames in all.
