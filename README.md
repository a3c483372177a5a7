# The Shrinking Corridor

This is a game for the terminal. You're a hotel porter with five keys to deliver in one minute, and the corridor really does get smaller: walk to its far end and you're a quarter of your height. The cellar below it and the air duct above it leave your size alone. So you go out by the corridor and back by a passage to stay tiny, or loop the other way to become a giant.

Each room takes a different size to reach. Giants leap the gap and crash through floors, while tiny porters squeeze into the mouse hole, ride drafts and fall unhurt. Deliver all five keys to earn a medal, and then race the ghost of your best run for a better one.

## Your first key
You need Stet to build the game, and it looks best in a true-color terminal of at least 80 by 24. Run these from the project's top folder:

    stet build
    tmp/main

1. The game opens on a map of the hotel, with a hint for each room. The clock waits for your first move.
2. Press → once. You run along the corridor until a trolley stops you, and the bottom line says "No room that way."
3. Press Space. You jump the trolley and run on, shrinking as you go.
4. About five seconds later you squeeze through the mouse hole at the far end, and the bottom line says "Room 1 has its key!"

Press ← to turn back from the wall, and the bottom line soon gives the hint for room 2. Follow it, or press Q to quit.

## The keys
| Key | What it does |
|-|-|
| ← → or A D | Run, and keep running. You squeeze under low things by yourself |
| Space | Jump |
| ↑ or W | Climb a nearby ladder, or else jump |
| ↓ or S | Go down a nearby ladder, or else stop |
| M, P or Esc | Pause, and see the map with a hint for each room |
| 1 to 4 | Choose a shift, before the clock starts or after a run ends |
| B | Go back three seconds, and pause |
| R | Start the same shift again |
| Q | Quit |

B works in a run, in a pause and after the end, as often as you like. The ghost goes back with you, and the moves that you made in those seconds are dropped. In the first three seconds it starts again, as R does. There's no penalty, since the run counts by its own clock. If you go back from the end of a run that set a record, the record stays, and is the ghost that you race from there.

## How the hotel works
- **Size.** In the corridor, your height is in proportion to your distance from its vanishing point, even while you jump. It doesn't change in the lobby, on the far landing or in a passage. You can't shrink below 25 mm.
- **Weight.** You weigh 72 kg at 1.8 m, and your weight goes with the cube of your height. A shelf holds 20 kg, and is mended four seconds after it breaks. The boards over the vault hold 250 kg, and stay broken.
- **Falls.** A fall of over 3 m knocks you out for three seconds if you're over 60 cm tall, unless a floor gives way under you. You can't run, jump or climb until you get up.
- **Drafts.** They blow you about when you're small, and can't move you at 90 cm or more.

## Shifts and medals
There are four shifts. Each has the same hotel, starting place, five doors and minute, and its own hints and ghost. The game opens on Day, or on the shift that you name, as in `tmp/main --shift 3`.

| Shift | Starting height | Its rule | Silver | Gold |
|-|-|-|-|-|
| 1 Day | 1.8 m | Any order, any size. | 42 s | 35 s |
| 2 Night | 55 cm | Any order, any size. | 53 s | 46 s |
| 3 Countdown | 1.8 m | The keys go in the order 5, 4, 3, 2, 1. | 56 s | 51 s |
| 4 Fussy guests | 3.6 m | Room 1 takes its key only at 15 cm or less, room 2 at 80 cm or more, and room 5 at 60 cm or less. | 56 s | 51 s |

A guest judges your full height, even if you're squeezing. A door that refuses you goes on waiting, and the bottom line says why.

All five keys earn bronze, and finishing in the table's time or less earns silver or gold. A shift's medal is that of its best run.

## Your best runs
A run counts once it reaches its last key or the end of the minute, if it has delivered a key. A shift's best run is the one with the most keys, and then the earliest last one.

All four are saved in shrinking-corridor/ghost.json, under `$XDG_STATE_HOME` or else ~/.local/state. To use another file, name it in a folder that exists, as in `tmp/main --ghost mine.json`. The game looks once, as it opens, at whether it can save there. If it can't, it starts anyway, and the bottom line says so before each run until a save succeeds.

Several games can share the file. If another has saved a better run of the shift, that one stays, and the verdict says so. You go on racing this game's own bests until you open it again. A file from before there were shifts holds Day's best, but the older game can't read it once this one has saved a record there.

## What's proved
The compiler proves these for every shift and whatever you press, at each of the game's 30 ticks a second. B and R can undo what has happened in a run. The proofs say nothing about a call that panics, and arithmetic and indexes that aren't proved safe are checked as the game runs.

- **Size.** If you stay in the corridor and come back to the same place, you're exactly as tall as you were. The corridor keeps you in proportion to within a millimeter, and a passage keeps your height.
- **Walls.** You're never inside a wall. You pass only where your squeezed outline fits, and a wall stops you only where that outline would touch it. Growth can stop you, but you can always walk back.
- **Floors.** A shelf or the boards break exactly when your feet are on them and you're too heavy, unless you're on the way up. You never drop through a whole floor, except by a ladder's trapdoor.
- **Falls and drafts.** You're knocked out by just the falls that are described above. Any draft that you're in pushes you at 60 cm or less, and none moves you at 90 cm or more.
- **Keys and medals.** A door takes its key exactly when you stand at it, it's waiting, and the shift's rule allows it. A run's medal follows from its recorded deliveries as the table says.
- **Replays.** Playing a run's moves again gives exactly the same run. With over three seconds gone, B gives the very run that there was three seconds earlier, and B never changes the shift or moves the clock forward.
- **Best runs.** While the game is open, no best run is swapped for a worse one, no medal is lost, and a run on one shift never changes another's best. Only a finished run with a key is saved, and a save picks it over the run that it finds only if it's better.
- **The clock.** Between key presses, it keeps to within a tick of the times that it's told, as long as each frame takes under a fifth of a second.
- **Messages.** While the clock runs and you're knocked out, the bottom line's message says so. It never says that you're stuck in the vault when you can get out.
- **Labels.** Arranging the labels leaves none covering another, and loses none if there's a row for each.

## What's only tested
- The course is only tested, as are your speeds and starting heights. Following each shift's hints delivers all five keys with five seconds to spare.
- Tests check that no rounding builds up in your height over several loops, and that you can't jump in midair or while you're knocked out.
- They check that a delivery gets the time on the clock, that the ghost on the screen makes each move on time, and that old ghosts still do what they did.
- They check each key and option, and that the clock is told the real time and neither gains nor loses when you move or pause.
- They check all reading and writing of the ghost file: that a record gets there, is scored rightly and is raced next time, and that the file survives other games, a crash and a failing disk. The warning that records can't be saved is tested too, with read-only files only on a simulated disk.
- They check what's drawn, including the picture, the top line, the list of shifts, which labels show and where, and the other messages, and that it all fits in 80 by 24.

To run the proofs and the tests, use `stet prove` and `stet test --scripts`. `stet prove --list-claims` lists all that's proved, and NOTES.md has the game's finer rules.
