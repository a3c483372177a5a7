# Notes

## Open questions
1. What should the verdict say if another game has saved an equally good run? The file keeps that one, but it isn't better, and the file does hold my score. So the verdict still says "A new best!".

## Rules that must always hold
1. Walking a stretch of corridor and returning along it gives me back exactly the size I had, even if I use a service passage in between.
2. The corridor shrinks me just as it shrinks itself, and a service passage never changes my size.
3. I'm never inside a wall, however I grow.
4. An opening lets me through exactly when my outline, as it is now, fits.
5. A floor breaks exactly when I stand on it and weigh more than it holds.
6. When I'm tiny no fall hurts me, and when I'm large no draft moves me.
7. The ghost does just what I did in my best run of that shift, and a worse run never replaces it.
8. A ghost that I've saved always delivers the same keys at the same times. The course, the movement and each shift's starting height and rule never change, so its file has no record of them.
9. While the clock runs and I'm knocked out, the screen says so.
10. The game never tells me that I'm stuck when I can get out.
11. A run on one shift never changes another shift's best, and I never lose a medal.
12. A door takes its key exactly when I stand at it, it's waiting, and the shift's rule allows it.
13. After B, the run goes on exactly as it would have from that tick if I'd never made the dropped moves.
14. B never changes the shift, and never moves the clock forward.
15. Opening the game and quitting without a record never makes or changes a ghost file.
16. At 80 by 24 or more, every waiting room has its label on the screen, whole.

## Other rules
- He weighs 72 kg at 1.8 m, and his weight goes with the cube of his height. Larger porters run faster and jump higher.
- Squeezing takes him down to three fifths of his height, and of his speed while he's on his feet. It doesn't make him narrower, so a hatch judges him by his width.
- The corridor won't take him below 25 mm. He stops there, and can walk back.
- A shelf holds 20 kg, and is mended four seconds after it breaks. The boards over the vault hold 250 kg, and stay broken. He can pass through either from below or from the side, and neither feels his weight while he's going up.
- The vault has no ladder, and a porter under 2.22 m can't jump out of it. Once he's past saving by a late jump from the cellar's edge, and room 5 has its key or would refuse him, the bottom line says that he's too small to get out, that B goes back and that R starts again. Only news of a key or a knockout comes before that, and not room 5's refusal. The clock runs on, and the run counts if he waits for its end.
- A fall of over 3 m knocks out anyone over 60 cm for three seconds, and the run goes on. A floor that gives way, even at its edge, or a ladder that he grabs, breaks the fall.
- Drafts push anyone under about 90 cm, and the smaller he is, the more. The vent lifts him only under about 42 cm.
- A key is delivered when he stands at its door, even if he's knocked out there. Only Countdown has an order.
- A guest judges his full height to the millimeter, even if he's squeezing. The status bar rounds down, so 15.5 cm shows there as 15 cm, and is too tall for room 1.
- A door that refuses him goes on waiting. The bottom line says which room is next or what height the guest wants, while he stands there and for two seconds more, unless there's newer news.
- While he plays, the bottom line has the hint for the first room that's still waiting, unless there's news. That goes by the shift's own order, as the map's list does: 1 to 5 on Day, 3, 1, 2, 4, 5 on Night, 5 to 1 on Countdown, and 4, 2, 3, 1, 5 on Fussy guests. Following the hints leaves five seconds to spare. An arrow shows at a ladder that ↑ or ↓ would take him to, but not once he has taken it or while he's knocked out.
- Each waiting room has a label, as does the ghost once the clock has started, and he has one on the map. One whose place is out of sight is at the screen's edge, and points to it. Where two would overlap or touch, one moves to the nearest free place: along its edge if it's a pointer, and otherwise up or down, upward by choice. Ladders' arrows never move, and then "you" has first claim, the rooms by number, and "G". On a screen too small to have a free place, the label is left out.
- While he's knocked out, the bottom line says so in place of any other news. If that fall delivered a key, it also gives the room, the time and the lead over the ghost, within 80 columns.
- The clock starts at the first move, and stops while the game is paused or suspended. A frame that takes over a fifth of a second counts as only that, so a stall doesn't use up the minute.
- B works in a run, in a pause and after the end, and the line of keys names it then. It leaves an ordinary pause 90 ticks earlier, with the ghost at that tick too. Moves made at that tick or later are dropped, and any news goes. With 90 ticks or fewer on the clock it does what R does, and before the clock starts it does nothing.
- After B, a record that the run has just set stays, is saved, and is the ghost from there. The run that goes on has to beat it.
- A run in which he went back counts like any other, by its own clock, and is saved without the dropped moves.
- Keys 1 to 4 leave a shift ready to start, before the clock starts or after a run ends. In a run or a pause they do nothing. R keeps the shift.
- Before and after a run, the screen lists the shifts, each with its number and its medal, or else how many keys its best run delivered. It gives the chosen one's rule, best run and medal times. A record counts there as soon as its run ends. In a run or a pause, it names the shift.
- In a narrow window, what doesn't fit on the top line goes whole: first the title or best run, then "squeezing", the weight and the height. The clock and the five rooms take 24 columns, and below that they're cut short.
- The verdict on a run with no medal says that bronze takes all five keys.
- A shift's best run has the most keys, and then the earliest last delivery. A tie keeps the old ghost.
- Only a run that reaches its last key or the end of the minute, with at least one key, can become the ghost.
- All four shifts' ghosts are in one file, and a save changes only its own shift's. A file from before there were shifts holds Day's. The list of shifts and the ghost take in other games' records only when the game opens.
- Once a save has found a better run of the shift in the file, the verdict on a record that it beats says that another game saved a better run, in place of "A new best! R races its ghost." That counts as a save that succeeded. Until the save, which comes within half a second, the record is called a new best.
- If the folder that `--ghost` names doesn't exist, the game names it on standard error, makes nothing and exits with 1. A missing file in a folder that exists is a first game.
- The game looks once, as it opens, at whether a save would work. If not, as with a read-only file or folder or a link into a missing folder, it starts anyway, and before each run the bottom line says that records can't be saved, in place of its opening words. That goes once any save succeeds, and a failed save's message comes first. Another game that's saving at that moment is no reason to warn.
- A ghost file that can't be read is left alone, and the game says so and exits with 1. A failed save is shown and tried again, whichever shift is chosen by then, and exits with 1 if it still fails at the end.
