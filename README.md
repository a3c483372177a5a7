# The Shrinking Corridor

A game for the terminal. You're a hotel porter with five keys and one minute, and the corridor really does get smaller: walk to its far end and you're a quarter of your height. The cellar below it and the air duct above it leave your size alone. So go out by the corridor and back by a passage to stay tiny, or loop the other way to become a giant.

Giants leap the gap and crash through floors. Tiny porters squeeze into the mouse hole, ride drafts and fall unhurt. Your best run comes back as a ghost to race.

    stet build
    tmp/main
    tmp/main --ghost mine.json

It looks best in a true-color terminal of at least 80 by 24. The best run is kept in the file that `--ghost` names, or else in shrinking-corridor/ghost.json under `$XDG_STATE_HOME` or ~/.local/state. If you name a file in a folder that doesn't exist, the game says so and won't start.

| Key | What it does |
|-|-|
| ← → or A D | Run, and keep running. You squeeze under low things by yourself |
| Space | Jump |
| ↑ or W | Climb a nearby ladder, or else jump |
| ↓ or S | Go down a nearby ladder, or else stop |
| M, P or Esc | Pause, and see the map with a hint for each room |
| R | Start again |
| Q | Quit |

## What's proved
These hold for every tick of a run, whatever you press.

**Size**
- If you stay in the corridor and come back to the same place, you're exactly as tall as you were. You're in it at any level from its carpet to the floor of the duct, even in the lobby or in midair.
- In the corridor, your height is in proportion to your distance from the vanishing point, to within a millimeter. It doesn't change in the lobby or on the far landing.
- A service passage keeps your height, to the micrometer. That no rounding builds up over several loops is only tested.
- You weigh 72 kg at 1.8 m, and your weight goes with the cube of your height.

**Walls and openings**
- No part of your outline is ever inside a wall. You pass only where your squeezed outline fits, at the size that you'd have there, at every millimeter of the way.
- A wall stops you only where that outline would touch it. The only other limits are that you stay between 25 mm and 10 m tall, and within 100 m of the lobby.
- Growth can stop you, but there's always room to go straight back the way you came.

**Floors**
- A shelf breaks only when your feet are on it and you weigh over 20 kg, and the boards over 250 kg. They always do then, whether you're running or not, unless you went up in that tick and didn't land.
- You never drop through a whole floor, except through a trapdoor on a ladder that you've taken. A broken floor doesn't hold you up.
- A shelf is back after four seconds, and the boards never are.

**Falls and drafts**
- A fall of over 3 m knocks you out for three seconds if you land at over 60 cm, unless a floor gives way under you. Nothing else knocks you out. A fall is measured from the highest that you've been since a floor or a ladder last held you. No key gets you up sooner, short of starting over.
- You're standing exactly when you've come down on something that holds you, and aren't on a ladder.
- Only your own running, jumping and climbing, gravity and the drafts move you. At 90 cm or more, you move just as you would in still air.
- At 60 cm or less, any draft that you're in pushes you its way. Outside the drafts, the air is still.

**Keys and the ghost**
- A key is delivered exactly when you stand at a door that's waiting for it, and never counts twice. You can't stand on a shelf that has just broken.
- A ghost that's given a run's moves is the same as that run after each move and each tick. The one that you race has the best run's moves, and keeps time with you.
- One run beats another exactly when it has more keys, or as many with an earlier last one. Nothing swaps the best run for a worse one, and starting again after a record makes it the best.
- Only a finished run with at least one key is saved, and nothing else writes a file. A save keeps what's in the file unless the new run beats it, and otherwise writes exactly the new run's moves. Reading and writing the file, and replaying it to find its score, are only tested.

**The bottom line**
- While the clock runs and you're knocked out, it begins with "Knocked out!".
- If it says that you're too small to get out of the vault, no keys can get your feet as high as the cellar's floor again, short of starting over.
- While the clock runs, if there's no news and you're neither knocked out nor stuck, it has the hint for the first room that's still waiting. That news goes after two seconds is only tested.

**The clock**
- While you play, it stays within a thirtieth of a second of real time, as long as each frame takes under a fifth of a second. It stands still while the game is waiting or paused.

## What's only tested
- The course itself, and how fast he runs, jumps, falls and climbs, and how hard the drafts blow. The proofs take those as they're written. The hints lead to all five rooms with time to spare, and only a large porter clears the gap.
- That each key does what the table says, in either case, and that other letters and digits do nothing.
- That a ghost's tick makes all the moves that are due, and that loading one plays it to its end.
- That old ghosts still do what they did. Two saved runs in src/old_ghosts are replayed tick for tick, and so is random play at nine sizes all over the hotel.
- That a record does get saved, and is raced in the next game. The file survives other games that save at the same time, crashes and a failing disk.
- That the clock is told the time at each frame, and which keys start and pause it.
- That the bottom line does tell you when you're stuck, gives the key of a fall that knocked you out, and fits in 80 columns when it does.
- That the game won't start if the ghost's folder is missing.
- The screen, including where the player, the ghost and the floors are painted, that the bottom line is drawn, and that an arrow shows at a ladder in reach.

The proofs say nothing about a call that panics. Arithmetic and indexes that aren't proved safe are checked at run time.
