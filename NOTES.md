# Notes

## Rules that must always hold
1. Walking a stretch of corridor and returning along it gives me back exactly the size I had, even if I use a service passage in between.
2. The corridor shrinks me just as it shrinks itself, and a service passage never changes my size.
3. I'm never inside a wall, however I grow.
4. An opening lets me through exactly when my outline, as it is now, fits.
5. A floor breaks exactly when I stand on it and weigh more than it holds.
6. When I'm tiny no fall hurts me, and when I'm large no draft moves me.
7. The ghost does just what I did in my best run of that shift, and a worse run never replaces it.
8. A ghost that I've saved always delivers the same keys at the same times. The course, the movement and each shift's starting height and rule never change, so its file has no record of them.
9. While the clock runs and I'm knocked out, the screen says so.
10. The game never tells me that I'm stuck when I can get out.
11. A run on one shift never changes another shift's best, and I never lose a medal.
12. A door takes its key exactly when I stand at it, it's waiting, and the shift's rule allows it.
13. After B, the run goes on exactly as it would have from that tick if I'd never made the dropped moves. B never changes the shift, and never moves the clock forward.
14. Opening the game and quitting without a record never makes or changes a ghost file.
15. At 80 by 24 or more, every waiting room has its label on the screen, whole.

## Other rules
These are the ones that neither SPEC.md nor README.md gives.

### The porter
- Larger porters run faster and jump higher. The smaller he is, the harder a draft pushes him, and the vent lifts him only under about 42 cm.
- Squeezing takes him down to three fifths of his height, and of his speed while he's on his feet. It doesn't make him narrower, so a hatch judges him by his width.
- He can pass through a shelf or the boards from below or from the side.
- A fall is measured from the highest that he has been since a floor or a ladder last held him. A floor that gives way breaks it even at its edge.
- The vault has no ladder, and a porter under 2.22 m can't jump out of it. The clock runs on, and the run counts if he waits for its end.
- A door takes its key even if he's knocked out there. A guest judges his height to the millimeter, but the top line rounds down, so 15.5 cm shows as 15 cm and is too tall for room 1.

### The clock and B
- The clock stops while the game is suspended. A frame that takes over a fifth of a second counts as only that, so a stall doesn't use up the minute.
- B does nothing before the clock starts, and the line of keys names it only after that. It clears the news, and drops a move that was made at the very tick that it goes back to. If B goes back from a record, the run that goes on has to beat that record, and any run is saved without its dropped moves.

### The screen
- In a run, the bottom line has the first of these that applies: a knockout, with the room, the time and the lead over the ghost if that fall delivered a key; news of a key; that he's stuck in the vault; other news; the hint for the first room that's still waiting.
- He's told that he's stuck, that B goes back and that R starts again, once a late jump from the cellar's edge can't save him, and room 5 has its key or would refuse him.
- News shows for two seconds, unless there's newer news, and a door's refusal for as long as he stands there too. "No room that way" goes as soon as he's moving again, and interrupts other news only for its last three ticks.
- The hints go in the shift's own order, on the bottom line and the map: 1 to 5 on Day, 3, 1, 2, 4, 5 on Night, 5 to 1 on Countdown, and 4, 2, 3, 1, 5 on Fussy guests.
- An arrow shows at a ladder that ↑ or ↓ would take him to, but not once he has taken it or while he's knocked out.
- Each waiting room has a label, as does the ghost once the clock has started, and he has one on the map. One whose place is out of sight is at the screen's edge, and points to it.
- Where two labels would overlap or touch, one moves to the nearest free place: along its edge if it's a pointer, and otherwise up or down, upward by choice. "you" has first claim, then the rooms by number, and then "G". If there's no free place, the label is left out.
- Before and after a run, the screen lists the shifts, each with its medal, or else how many keys its best run delivered. It gives the chosen one's rule, best run and medal times. A record counts there as soon as its run ends. In a run or a pause, it only names the shift and its medal times.
- In a narrow window, the top line drops first the title or best run, then "squeezing", the weight and the height. Below 24 columns, the clock and the rooms are cut short.
- The verdict on a run with no medal says that bronze takes all five keys.

### The ghost file
- A tie keeps the old ghost. If another game has saved an equally good run, the file keeps that one, and the verdict still says "A new best!".
- A record is saved within half a second, and is called a new best until then. A save that finds a better run in the file counts as one that succeeded.
- A failed save is tried again, whichever shift is chosen by then. Its message comes before the warning that records can't be saved, and the game exits with 1 if it still fails at the end. Another game that's saving as this one opens is no reason to warn.
- The game says why on standard error, changes nothing and exits with 1 if the file can't be read, if its folder doesn't exist, or if none of `--ghost`, `$XDG_STATE_HOME` and `$HOME` says where it is. A missing file in a folder that exists is a first game.
