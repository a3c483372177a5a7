# Reviews

## 2027-01-08, after B was added (d98782b)
**No bug found.**

What I tried:
- **Play.** 400 random games over all four shifts, with 7,422 presses of B, in runs and after the end. Each press gave the run that there was 90 ticks before, and the same ghost too, except after a record (1 below). Each finished run replayed exactly from its moves. Of 14,065 screens at 80 by 24, none had a line cut short.
- **The built game, on a terminal.** B in a run, in a pause and 25 times at once, a key held for a whole minute, Ctrl-Z, resizing, and a screen of 480 by 130, on which the minute took 60.1 s.
- **Leaving just as a record is set,** by Q, B and Q, Ctrl-C, SIGTERM and closing the terminal. The record was saved each time.
- **The ghost file.** Two games saving different shifts at once, an old-style file, 360,000 moves, and links to a file, a missing file and a folder. A file that's empty, or isn't a ghost, is refused. One that's cut short during a run, or whose folder goes, is reported, and the record is saved if that's mended before the game ends.

For the owner to decide:
1. **B after a record changes the ghost** (the open question in NOTES.md). With a Day best of 35.03 s, finish in 31.57 s and press B. The record stays, but the ghost is now that very run, at the porter's own place, and each "3.47 s ahead of the ghost" becomes "level with the ghost". The ticket says only that the ghost goes back to the same tick.
2. **A file that can't be saved shows only after a record** (NOTES.md names this). With `--ghost` a link into a missing folder, the game starts as usual. After the run it says that the best run isn't saved, and quitting loses it, with exit code 1. NOTES.md says the same of a read-only folder, which I couldn't try.
3. **"A new best!" can be said of a run that isn't kept** (NOTES.md: a game learns of other games' records only when it opens). If a better run of the shift gets into the file meanwhile, the file rightly keeps that one, and the player isn't told.
4. **The line for being stuck in the vault names only R,** which throws the run away. B would take the fall back and keep the earlier keys.
5. **The usual ghost.json can't be a link out of its folder,** as it might be among synced files. The game says that access is denied, and won't start. Linking the whole folder works, and so does naming a link with `--ghost`.
6. **The game from before shifts refuses a file that this one has saved** (README.md says so). It leaves the file alone.
