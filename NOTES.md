# Notes

## Open questions
- The spec says that tiny porters survive falls, but not what happens to the others. Here a bad fall knocks the porter out for three seconds, and the run goes on.
- The spec doesn't say which run is best if the minute runs out. Here more keys beat fewer, then the earlier last delivery wins, and a tie leaves the old ghost.
- The spec doesn't say what becomes of a saved ghost when the course or the movement changes. Here its moves are played under the new rules, so it may score less than it did, and a worse run can then replace it. Tests catch such a change, but the file doesn't record one. It could instead be set aside, or be replayed under its own rules.
- Once the boards are broken, a porter of 1.8 m or less who falls into the vault can't jump out, and can only start again. The boards could be mended as shelves are, or the vault could have a ladder.
- A giant who falls over 3 m onto the edge of the boards breaks them and is unhurt, even though the stone under his other foot stops him. It could knock him out instead.
- A fall that knocks him out at a door still delivers its key, and the message speaks only of the key. The key could wait until he's up.
- If the folder that `--ghost` names doesn't exist, the player finds out only when a record can't be saved. The game could make the folder, or refuse to start.

## Rules that must always hold
1. Walking a stretch of corridor and returning along it gives me back exactly the size I had, even if I use a service passage in between.
2. The corridor shrinks me just as it shrinks itself, and a service passage never changes my size.
3. I'm never inside a wall, however I grow.
4. An opening lets me through exactly when my outline, as it is now, fits.
5. A floor breaks exactly when I stand on it and weigh more than it holds.
6. When I'm tiny no fall hurts me, and when I'm large no draft moves me.
7. The ghost does just what I did in my best run, and a worse run never replaces it.

## Other rules
- He starts at 1.8 m and 72 kg, and his weight goes with the cube of his height. Larger porters run faster and jump higher.
- Squeezing takes him down to three fifths of his height, and of his speed while he's on his feet. It doesn't make him narrower, so a hatch judges him by his width.
- The corridor won't take him below 25 mm. He stops there, and can walk back.
- A shelf holds 20 kg, and is mended four seconds after it breaks. The boards over the vault hold 250 kg, and stay broken. He can pass through either from below or from the side, and neither feels his weight while he's going up.
- A fall of over 3 m knocks out anyone over 60 cm. A floor that gives way, or a ladder that he grabs, breaks the fall.
- Drafts push anyone under about 90 cm, and the smaller he is, the more. The vent lifts him only under about 42 cm.
- A key is delivered when he stands at its door, and the rooms can be taken in any order.
- The clock starts at the first move, and stops while the game is paused or suspended. A frame that takes over a fifth of a second counts as only that, so a stall doesn't use up the minute.
- Only a run that reaches its last key or the end of the minute, with at least one key, can become the ghost.
- A ghost file that can't be read is left alone, and the game says so and exits with 1. A failed save is shown and tried again, and exits with 1 if it still fails at the end.
