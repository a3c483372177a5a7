# The Shrinking Corridor

A game for the terminal. You're a hotel porter with five keys and one minute, and the corridor really does get smaller: walk to its far end and you're a quarter of your height. The cellar below it and the air duct above it leave your size alone. So go out by the corridor and back by a passage to stay tiny, or loop the other way to become a giant.

Giants leap the gap and crash through floors. Tiny porters squeeze into the mouse hole, ride drafts and fall unhurt. Your best run comes back as a ghost to race.

    stet build
    tmp/main
    tmp/main --ghost mine.json

It looks best in a true-color terminal of at least 80 by 24. The best run is kept in the file that `--ghost` names, or else in shrinking-corridor/ghost.json under `$XDG_STATE_HOME` or ~/.local/state.

| Key | What it does |
|-|-|
| ← → or A D | Run, and keep running. You squeeze under low things by yourself |
| Space | Jump |
| ↑ or W | Climb a nearby ladder, or else jump |
| ↓ or S | Go down a nearby ladder, or else stop |
| M, P or Esc | Pause, and see the map with a hint for each room |
| R | Start again |
| Q | Quit |

## What's proved
- Whatever keys you press, if you stay in the corridor and come back to the same place, you're exactly as tall as you were.
- In the corridor, your height is in proportion to your distance from the vanishing point, to within a millimeter. In a service passage it doesn't change.
- No part of your outline is ever inside a wall. Growth can stop you, but there's always room to take your last step back.
- A wall stops you only if your squeezed outline, at the size that you'd have there, would touch it. The only other limits on a step are that you stay between 25 mm and 10 m tall, and within 100 m of the lobby.
- A shelf or the boards break only when you're on them and over their limit, and you're never left standing on one that you're too heavy for. Working out your weight from your height is only tested.
- No fall knocks out a porter of 60 cm or less, and one of 90 cm or more feels no draft.
- One run beats another exactly when it has more keys, or as many with an earlier last one. Starting again never swaps the best run for a worse one.

## What's only tested
- Running, jumping, climbing, landing on shelves and being blown about.
- The hints lead to all five rooms with time to spare, and only a large porter clears the gap.
- The ghost repeats its run tick for tick.
- The saved run survives worse runs, other games that save at the same time, crashes and a failing disk.
- The keys, the clock and the screen.

Arithmetic and indexes that aren't proved safe are checked at run time.
