# Notes

## Open questions
- The spec says that tiny porters survive falls, but not what happens to the others. Here a bad fall knocks the porter out for three seconds, and the run goes on.
- The spec doesn't say which run is best if the minute runs out. Here more keys beat fewer, then the earlier last delivery wins, and a tie leaves the old ghost.

## Rules that must always hold
1. Walking a stretch of corridor and returning along it gives me back exactly the size I had.
2. The corridor shrinks me just as it shrinks itself, and a service passage never changes my size.
3. I'm never inside a wall, however I grow.
4. An opening lets me through exactly when my outline, as it is now, fits.
5. A floor breaks exactly when I stand on it and weigh more than it holds.
6. When I'm tiny no fall hurts me, and when I'm large no draft moves me.
7. The ghost does just what I did in my best run, and a worse run never replaces it.
