# Notes

## Open questions
None.

## Rules that must always hold
1. A clear cell is never replaced by a cloudy one or by an older clear one, whichever helper
   finishes first. The one exception is that a withdrawal empties the cells that name its scene.
2. Every filled cell names exactly one scene, and that scene covers the cell.
3. A fallback piece is kept until its rival has actually proved clear.
4. A helper is only started on a piece that would improve the picture, and no more helpers run
   than were asked for.
5. A crash or a power failure loses no scene, and never leaves a tile half written.
6. The worker never replaces a scene's file, and only removes an exact copy of one in done/.
7. In one run, no piece is tried again before its wait is over, and "try later" never sends a scene
   to failed/.
8. Waiting, for room or for another try, never loses a scene or a fallback, even across a crash.
9. The scenes taken up never count for more than `--max-cells`.
10. Once the worker has closed a request, no tile names that scene, however late a helper answers.
11. A withdrawal makes no cell worse but those that named that scene.
12. A crash at any point loses neither a request nor a runner-up. The next start finishes the job.
13. A cell keeps its revision across restarts, even once that scene's file has been cleared out.
14. Where no scene has a revision, revisions change no answer and no tile.
15. A higher revision's cloud never takes a clear cell, whichever is corrected first.
16. Replacing the folder under a worker never puts an older clear view over a newer one.
17. The worker never gives a scene's file another scene's name.

## Other rules
- A tile names each cell's source, and holds no pixels. Helpers keep the corrected imagery, and a
  renderer follows the tile to it.
- Cloud fills an empty cell, and is marked cloudy. Cloud that's newer, or of the same time and a
  higher revision, replaces cloud if its piece is corrected anyway. No helper is started for that.
- Between two scenes of the same capture time and sky, the higher revision takes the cell. If their
  revisions are equal too, the first to be corrected keeps it.
- A revision is read as `x` and `y` are. So `2.0` counts as 2, but `2e0` and `null` are rejected.
- A piece is worth the staleness that it takes off its cells, added up over those cells.
- Clearing a cloudy or empty cell is worth a year of staleness, and no cell is worth more. Cloud in
  an empty cell is worth one second, and so is a clear cell that only gains a revision.
- Between pieces of equal worth, and in the line for room, the newer capture goes first, and then
  the higher revision.
- A piece waits as a fallback while better ones, running or waiting, promise all its cells.
- A rough mask is enough to overtake a running piece, which stays as a fallback.
- After three cancels on a tile with no answer in between, its helpers are left to finish, so that
  a stream of better scenes can't keep it stale.
- A canceled helper counts toward `--helpers` until it has exited. Whatever it prints, and however
  it exits, that costs its piece no try and no wait.
- The helper's mask overrules the rough one, either way. A piece whose rough mask promises nothing
  is never looked at.
- A helper fails if it exits with an error, times out, leaves a process running for 2 seconds or
  prints anything but the mask. A restart resets the count of tries.
- A helper that exits with 75 by itself hasn't failed, whatever it printed or left running. One that
  prints more than a mask has a second to exit, and is then stopped. Once it's been stopped for that
  or for its time limit, it has failed, even if it then exits with 75.
- If a time limit runs out after a helper has exited, its processes get SIGTERM and SIGKILL as it
  would have. The try fails, unless it had exited with 75. It can be canceled until they've gone.
- A scene that only gets "try later" keeps its room, even if that holds up the whole line.
- A piece that waits for its next try holds back only worse pieces. One that promises just as much
  goes ahead, and the first to be corrected keeps the cells.
- Time limits and the SIGKILL are checked between one file and the next. They can be late by the
  time that it takes to handle one file, or to rank the scenes that were just taken up.
- A helper that can't be started, a damaged tile or a disk error stops the worker. Its scenes stay
  in working/.
- A scene is rejected if it's dated over an hour ahead, since it would hold its cells for good.
- A scene whose name is in done/ or failed/ is rejected, but an exact copy of a readable file in
  done/ counts as done. Those folders may be cleared out, and their names are then no longer
  checked.
- A file is judged once it's in working/, when it's taken up, and again at each start. So one that's
  replaced before it's taken up counts as its replacement. A clock that's far behind, or a lower
  `--max-cells`, can reject unfinished scenes, which start afresh if they're moved back.
- A scene has arrived, and has a place in line, once the worker has seen it in the inbox. While a
  batch is taken in, the work goes on, but no scene is taken up until all of the batch is in line.
- A file whose name is in working/ waits in the inbox until that scene has moved on, even if that
  one is waiting for room, and even if it's an exact copy. Only a copy of one in done/ is a repeat.
- The inbox is read twice a second. Only regular files that end in .json count. One that doesn't
  parse is rejected once it has stayed the same for 10 seconds.
- Once the worker has seen a request, it finishes it, even if the request's file is taken away. It
  then leaves an empty one in withdrawn/. Meanwhile a scene of that name waits in the inbox.
- A withdrawal reads every tile, so any damaged one stops the worker, and the request stays.
- A name is "unknown" if no tile and none of the six folders of scenes has it, rejected/ included.
- If a withdrawn scene has a link or a folder in place of its file, that moves to withdrawn/.
- A withdrawn scene's helpers count toward `--helpers` until they've exited.
- A runner-up only competes again on the tiles where its own footprint covers an emptied cell. A
  piece that had been dropped during a wait sits out the rest of it, and has three tries again.
- A withdrawal doesn't bring back a piece that was given up in that run, even if its scene is still
  in working/.
- Runners-up from done/ only join the line when the search has found them all. A file there that
  exceeds `--max-cells` is only logged if it's a runner-up.
- A request that comes during a search has its cells emptied before that search goes on.
- A folder belongs to one machine, and only one worker can use it at a time. On NFS or SMB the lock
  may not keep out another machine's.
- Only the worker touches tiles/.
