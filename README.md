# The Shrinking Corridor

A game for the terminal. You're a hotel porter with five keys and one minute, and the corridor really does get smaller: walk to its far end and you're a quarter of your height. The cellar below it and the air duct above it leave your size alone. So go out by the corridor and back by a passage to stay tiny, or loop the other way to become a giant.

Giants leap the gap and crash through floors. Tiny porters squeeze into the mouse hole, ride drafts and fall unhurt. There are four shifts, and your best run of each comes back as a ghost to race.

    stet build
    tmp/main
    tmp/main --ghost mine.json --shift 3

It looks best in a true-color terminal of at least 80 by 24. All four best runs are kept in the file that `--ghost` names, or else in shrinking-corridor/ghost.json under `$XDG_STATE_HOME` or ~/.local/state. If you name a file in a folder that doesn't exist, the game says so and won't start. If it can't save there for another reason, such as a folder that you can't write in or a link into a missing one, it starts, and the bottom line says so before each run, until a save succeeds. It looks only once, as it opens, so a failure that arises later, such as a full disk, shows only at a save.

Several games can share the file. If a save finds that another has put a better run of the shift there, that one stays, and the verdict says so. The list of shifts and the ghost go by this game's own bests until you open it again. A file from before there were shifts holds Day's best, but once this game has saved a record there, the older game can't read it.

| Key | What it does |
|-|-|
| ← → or A D | Run, and keep running. You squeeze under low things by yourself |
| Space | Jump |
| ↑ or W | Climb a nearby ladder, or else jump |
| ↓ or S | Go down a nearby ladder, or else stop |
| M, P or Esc | Pause, and see the map with a hint for each room |
| 1 to 4 | Choose a shift, before the clock starts or after a run ends |
| B | Go back three seconds, and pause |
| R | Start the same shift again |
| Q | Quit |

B works in a run, in a pause and after the end, as often as you like. The ghost goes back with you, and the moves that you made in those seconds are dropped. In the first three seconds it starts again, as R does. There's no penalty: the run counts by its own clock. If you go back from the end of a run that set a record, the record stays, and is the ghost that you race from there.

## Shifts and medals
Each shift has the same hotel, starting place, five doors and minute, and its own hints and ghost. The rules of size, walls, floors, falls and drafts hold on all of them. The game opens on Day, or on the shift that `--shift` names.

| Shift | Starting height | Its rule | Silver | Gold |
|-|-|-|-|-|
| 1 Day | 1.8 m | Any order, any size. | 42 s | 35 s |
| 2 Night | 55 cm | Any order, any size. | 53 s | 46 s |
| 3 Countdown | 1.8 m | The keys go in the order 5, 4, 3, 2, 1. | 56 s | 51 s |
| 4 Fussy guests | 3.6 m | Room 1 takes its key only at 15 cm or less, room 2 at 80 cm or more, and room 5 at 60 cm or less. | 56 s | 51 s |

A guest judges your full height, even if you're squeezing. A door that refuses you goes on waiting, and the bottom line says why.

All five keys earn bronze, and finishing in the table's time or less earns silver or gold. A shift's medal is that of its best run.

## What's proved
The game moves in ticks, 30 to a second. These rules hold at every tick, on every shift, whatever you press. Going back with B or starting again can undo what has happened in a run, such as a broken floor, a knockout or a delivered key.

The time of each delivery decides medals and records. That it's the time on the clock when you reached the door is only tested.

**Size**
- If you stay in the corridor and come back to the same place, you're exactly as tall as you were. The corridor counts from its carpet up to the floor of the duct, so it includes the lobby, and jumping doesn't take you out of it.
- In the corridor, your height is in proportion to your distance from the vanishing point, to within a millimeter. It doesn't change in the lobby or on the far landing.
- A service passage keeps your height, to the micrometer. That no rounding builds up over several loops is only tested.
- You weigh 72 kg at 1.8 m, and your weight goes with the cube of your height.

**Walls and openings**
- No part of your outline is ever inside a wall. You pass only where your squeezed outline fits, at the size that you'd have there, at every millimeter of the way.
- A wall stops you only where that outline would touch it. The only other limits are that you stay between 25 mm and 10 m tall, and within 100 m of the lobby.
- Growth can stop you, but there's always room to go straight back the way you came.

**Floors**
- A shelf breaks only when your feet are on it and you weigh over 20 kg, and the boards over 250 kg. They always do then, even if you're running, unless you're passing them on the way up.
- You never drop through a whole floor, except through a trapdoor on a ladder that you've taken. A broken floor doesn't hold you up.
- A shelf is back after four seconds, and the boards never are.

**Falls and drafts**
- A fall of over 3 m knocks you out for three seconds if you land at over 60 cm, unless a floor gives way under you. Nothing else knocks you out. A fall is measured from the highest that you've been since a floor or a ladder last held you. You can't run or climb until the three seconds are up. That you can't jump then, or in midair, is only tested.
- You're standing exactly when you've come down on something that holds you, and aren't on a ladder.
- Only your own running, jumping and climbing, gravity and the drafts move you. At 90 cm or more, you move just as you would in still air.
- At 60 cm or less, any draft that you're in pushes you its way. Outside the drafts, the air is still.

**Keys and the ghost**
- A key is delivered exactly when you stand at a door that's waiting for it and the shift's rule allows it, and never counts twice. You can't stand on a shelf that has just broken.
- Playing a run's moves again gives exactly the same run, tick for tick.
- The ghost that you race has the moves of the chosen shift's best run, plays by that shift's rule, and keeps time with you, even after B. That it makes each move on time, and so is just where that run was, is only tested.
- One run beats another exactly when it has more keys, or as many with an earlier last one. Nothing swaps a shift's best run for a worse one, and starting again after a record makes it the best.
- Only a finished run with at least one key is saved. The one other write is the trial save as the game opens, which is never finished. That it leaves no file behind and changes none is only tested.
- A save changes the file only if the new run beats the file's best for that shift. It then stores exactly the new run's moves, and leaves the other shifts as they were. Reading and writing the file, and replaying it to find its score, are only tested.

**Shifts and medals**
- A run has a medal exactly when it has delivered five keys, and the time of the last key decides which medal, as the table says.
- While the game is open, a run on one shift never changes another shift's best, and no shift's medal is lost or gets worse. A run that beats another never has a lesser medal, so a save can't lose one either.
- Choosing a shift does nothing in a run or a pause. Otherwise it leaves that shift ready to start, and keeps every shift's best, and every record that's waiting to be saved. Nothing else changes the shift.

**The bottom line**
- While the clock runs and you're knocked out, it begins with "Knocked out!".
- If it says that you're too small to get out of the vault, no move can get your feet as high as the cellar's floor again, and room 5 has its key or would refuse you.
- While the clock runs, it has the hint for the first room that's still waiting, in the map's order, unless you're knocked out or stuck, or there's news, such as a delivery or a broken shelf. That news goes after two seconds is only tested.
- The verdict on a record ends by saying that another game saved a better run if that shift's last save kept one that beats it, and otherwise by calling it a new best. A failed save's message comes before either. That the game is told which run a save kept is only tested.

**Labels**
- Once the labels are arranged, none covers another or a ladder's arrow, and no arrow has moved. None is lost or pushed off the screen, as long as the hotel has a row for each label and arrow. At 80 by 24 it has at least 13 rows, for at most eight. That count, which labels are due, that one moves only if it must and stays close by, and drawing them are only tested.

**The clock**
- Between one key press and the next, a running clock keeps real time to within a tick, as long as each frame takes under a fifth of a second. It stands still while the game is waiting or paused. That moving or pausing doesn't make it gain or lose time is only tested.

**Going back**
- With over three seconds gone, going back pauses the game and clears the news. The run is exactly as it was three seconds earlier: the clock, your place, size and motion, the floors and the keys. Moves made at that tick or later are dropped, and the run goes on as if you'd never made them, however often you go back.
- With three seconds or less gone, it leaves the shift ready to start. Before the clock starts, it changes nothing.
- It never changes the shift or moves the clock forward, and keeps every shift's best, and every record that's waiting to be saved.

## What's only tested
- The course itself, and how fast he runs, jumps, falls and climbs, and how hard the drafts blow. The proofs take those, and each shift's starting height, as they're written. Each shift's hints lead to all five rooms with five seconds to spare, and only a large porter clears the gap.
- That each key does what the table says, in either case, and that other letters and digits do nothing. That `--shift` opens its shift, and refuses any other.
- That old ghosts still do what they did. Six saved runs in src/old_ghosts, with every shift among them, are replayed tick for tick, and so is random play at nine sizes all over the hotel.
- That a record does get saved, even if you choose another shift while its save is failing, and is raced in the next game. That an older file is read as Day's best. The file survives other games that save at the same time, crashes and a failing disk.
- That the clock is told the time at each frame, and which keys start and pause it.
- That the bottom line does tell you when you're stuck, names B before R, gives the key of a fall that knocked you out, and fits in 80 columns when it does.
- That the bottom line says which room is next or what height a guest wants, and what the verdict says of medals.
- That the game won't start if the ghost's folder is missing, and otherwise warns exactly when a save would fail. Read-only files and folders are tried only on a simulated disk.
- The screen, including the list of shifts and the line of keys, that it fits in 80 by 24, that the top line loses only whole parts down to 24 columns, where the player, the ghost and the floors are painted, that the bottom line is drawn, and that an arrow shows at a ladder in reach.

The proofs say nothing about a call that panics. Arithmetic and indexes that aren't proved safe are checked at run time.
