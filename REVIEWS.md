# Reviews

## 2027-01-08, after B was added (d98782b)
**No bug found.**

What I tried:
- **Play.** 400 random games over all four shifts, with 7,422 presses of B, in runs and after the end. Each press gave the run that there was 90 ticks before, and the same ghost too, except after a record (1 below). Each finished run replayed exactly from its moves. Of 14,065 screens at 80 by 24, none had a line cut short.
- **The built game, on a terminal.** B in a run, in a pause and 25 times at once, a key held for a whole minute, Ctrl-Z, resizing, and a screen of 480 by 130, on which the minute took 60.1 s.
- **Leaving just as a record is set,** by Q, B and Q, Ctrl-C, SIGTERM and closing the terminal. The record was saved each time.
- **The ghost file.** Two games saving different shifts at once, an old-style file, 360,000 moves, and links to a file, a missing file and a folder. A file that's empty, or isn't a ghost, is refused. One that's cut short during a run, or whose folder goes, is reported, and the record is saved if that's mended before the game ends.

For the owner to decide:
1. **B after a record changes the ghost** (the open question in NOTES.md). With a Day best of 35.03 s, finish in 31.57 s and press B. The record stays, but the ghost is now that very run, at the porter's own place, and each "3.47 s ahead of the ghost" becomes "level with the ghost". The ticket says only that the ghost goes back to the same tick.
2. **A file that can't be saved shows only after a record** (NOTES.md names this). With `--ghost` a link into a missing folder, the game starts as usual. After the run it says that the best run isn't saved, and quitting loses it, with exit code 1. NOTES.md says the same of a read-only folder, which I couldn't try.
3. **"A new best!" can be said of a run that isn't kept** (NOTES.md: a game learns of other games' records only when it opens). If a better run of the shift gets into the file meanwhile, the file rightly keeps that one, and the player isn't told.
4. **The line for being stuck in the vault names only R,** which throws the run away. B would take the fall back and keep the earlier keys.
5. **The usual ghost.json can't be a link out of its folder,** as it might be among synced files. The game says that access is denied, and won't start. Linking the whole folder works, and so does naming a link with `--ghost`.
6. **The game from before shifts refuses a file that this one has saved** (README.md says so). It leaves the file alone.

## 2027-01-08, a second look at the same code (3204493)
**No bug found.** The six points above still stand, and I didn't repeat those trials.

What I tried:
- **The far corners of the hotel.** 8.9 million ticks of random play on all four shifts, restarted from places already reached, with lobby sizes from 28 mm to 4.4 m. Nothing panicked, he never hung on his way to a ladder or moved while knocked out, and "too large for this hatch" and "you'd vanish" came only where they're true.
- **What the screen points to.** Every tick of each shift's gold run at 80 by 24, and the map in 525 pauses along them. The porter was always in view. For the rooms' labels, see 1 below.
- **Where the ghost is kept.** 32 ways to start the built game, of which 22 were played to a saved record. Among them were an empty `$XDG_STATE_HOME`, no `$HOME`, a linked home, `.local` or `state` folder, names with spaces, `*` or bytes that aren't UTF-8, a name of 255 bytes, and a file with a byte-order mark, which kept its other shift. Another program's JSON and a newer version's file are refused. A file keeps its permissions.
- **Terminals and keys.** `NO_COLOR`, `TERM=dumb` and `linux`, the C locale, and sizes down to 1 by 1. Both codes for an arrow work. Pasted text, focus reports and function keys aren't taken for moves. Two seconds under Ctrl-Z cost nothing on the clock. A record was saved even while the terminal took no output.

For the owner to decide:
1. **On Countdown and Fussy guests, room 1's pointer can hide that of the room he's heading for.** Labels at the same spot on the screen's edge cover each other, and the lowest number wins, which suits only Day's order. In Fussy guests' gold run, from tick 795 to 900, the hint is for room 3, but the screen has "1>" and no "3>". In Countdown's, room 3's label is missing for 3.5 s in all, as at tick 702. On the map, a waiting room's number was missing in 16 of the 525 pauses. No rule promises these labels.
2. **A slow connection slows the minute** (NOTES.md: a slow frame counts as a fifth of a second). In true color at 80 by 24, running draws about 550 KB a second. On a line of 30 KB a second the minute took 67 s, and the run was saved as a record like any other.
3. **A relative `$XDG_STATE_HOME` is followed from the current folder,** so the medals would seem lost if the game were started from another. The XDG rules say to ignore such a value.
4. **With piped input, the refusal doesn't say why.** `echo hi | tmp/main` says "can't use the terminal: the path or the operation is invalid".
