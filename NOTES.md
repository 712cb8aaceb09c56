# Notes

## Rules that must always hold
1. A clear cell is never replaced by a cloudy one, even of a higher revision, or by an older clear
   one. That holds whichever helper finishes first, and even if the folder is replaced under the
   worker. The one exception is that a withdrawal empties the cells that name its scene, and it
   makes no other cell worse.
2. Every filled cell names exactly one scene, and that scene covers the cell. The cell keeps that
   scene's revision across restarts, even once the scene's file has been cleared out.
3. A fallback piece is kept until its rival has actually proved clear.
4. No scene, fallback, request or runner-up is lost by a crash or a power failure at any point, or
   by waiting for room or for another try. No tile is ever left half written, and the next start
   finishes the job.
5. The worker never replaces a scene's file or gives it another scene's name, and only removes an
   exact copy of one in done/.
6. A helper is only started on a piece that would improve the picture. No more helpers run than
   were asked for, and the scenes taken up never count for more than `--max-cells`.
7. In one run, no piece is tried again before its wait is over, and "try later" never sends a scene
   to failed/.
8. Once the worker has closed a request, no tile names that scene, however late a helper answers.

## Other rules

### Cells and pieces
- Cloud fills an empty cell, and is marked cloudy. No helper is started to put cloud over cloud,
  even if it's newer.
- Between two scenes of the same capture time, revision and sky, the first to be corrected keeps
  the cell.
- A piece whose rough mask promises nothing is never looked at.
- A piece is worth the staleness that it takes off its cells, added up over those cells. Clearing a
  cloudy or empty cell is worth a year, and no cell is worth more. Cloud in an empty cell is worth
  one second. Between pieces of equal worth, the newer capture goes first, and then the higher
  revision.
- A piece waits as a fallback while better ones, running or waiting, promise all its cells. One
  that waits for its next try holds back only worse pieces, so one that promises just as much goes
  ahead.
- A rough mask is enough to overtake a running piece, which stays as a fallback. But after three
  cancels on a tile with no answer in between, its helpers are left to finish, so that a stream of
  better scenes can't keep it stale.

### Helpers
- A helper fails if it exits with an error, times out or prints anything but the mask. A restart
  resets the count of tries.
- A helper that exits with 75 by itself hasn't failed, whatever it printed. One that prints more
  than a mask has a second to exit, and is then stopped. Once it's been stopped for that or for its
  time limit, it has failed, even if it then exits with 75.
- If a time limit runs out after a helper has exited, its processes get SIGTERM and SIGKILL as it
  would have. The try fails, unless it had exited with 75. It can be canceled until they've gone.
- A helper that's canceled, or whose scene is withdrawn, counts toward `--helpers` until it has
  exited.
- Time limits and the SIGKILL are checked between one file and the next. They can be late by the
  time that it takes to handle one file, or to rank the scenes that were just taken up.

### Scenes
- The inbox is read twice a second. Only regular files that end in .json count. One that doesn't
  parse is rejected once it has stayed the same for 10 seconds.
- A scene is rejected if it's dated over an hour ahead, since it would hold its cells for good.
- A revision is read as `x` and `y` are. So `2.0` counts as 2, but `2e0` and `null` are rejected.
- A scene whose name is taken is rejected, but an exact copy of a readable file in done/ counts as
  done. done/ and failed/ may be cleared out, and their names are then no longer checked.
- A file whose name is in working/ waits in the inbox until that scene has moved on, even if that
  one is waiting for room, and even if it's an exact copy.
- A file is judged once it's in working/, when it's taken up, and again at each start. So one that's
  replaced before it's taken up counts as its replacement. A clock that's far behind, or a lower
  `--max-cells`, can reject unfinished scenes, which start afresh if they're moved back.
- A scene has arrived, and has a place in line, once the worker has seen it in the inbox. While a
  batch is taken in, the work goes on, but no scene is taken up until all of the batch is in line.

### Withdrawals
- Once the worker has seen a request, it finishes it, even if the request's file is taken away. It
  then leaves an empty one in withdrawn/. Meanwhile a scene of that name waits in the inbox.
- A request that comes during the search for runners-up has its cells emptied before that search
  goes on.
- A file in any of the six folders of scenes, even rejected/, keeps a name from being "unknown".
- If a withdrawn scene has a link or a folder in place of its file, that moves to withdrawn/.
- Runners-up from done/ only join the line when the search has found them all. A file there that
  exceeds `--max-cells` is only logged if it's a runner-up.
- A runner-up's piece that had been dropped during a wait sits out the rest of it, and has three
  tries again. One that was given up in that run doesn't come back, even if its scene is still in
  working/.

### The folder
- A helper that can't be started, a damaged tile or a disk error stops the worker, and its scenes
  stay in working/. A withdrawal reads every tile, so any damaged one stops it, and the request
  stays.
- A folder belongs to one machine, and only one worker can use it at a time. On NFS or SMB the lock
  may not keep out another machine's.
