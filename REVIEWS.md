# Reviews

## 2027-01-09, of 58052df
Tried on the built program, with real helpers:
- 300 random nights of arrivals, repeats, revisions, wrong masks, 75s, withdrawals, little room,
  SIGTERM and SIGKILL. Every cell ended with the best clear view that was left, and no scene or
  request was lost.
- Odd names, capture times, revisions, extra fields and options, the grid's far corner, tiles of 1
  and of 1,024, and 1,000 helpers at once.
- Helpers that hang, flood, leave a process, ignore their input or answer after their time limit.
- A second worker, a tile cut short, links in and among the folders, and scenes piled on one tile.

Power cuts and unreadable files weren't tried. Revisions showed no bug.

### Bugs
Unless it says otherwise, each run is `--once --tile-size 2` with a helper that runs `cat`. Scene
`a` is `{"captured":"2026-06-01T10:00:00Z","x":0,"y":0,"mask":["..",".."]}`, and `w` is the same a
month later.

**1. A link in done/ is passed over in silence by a withdrawal, and a repeat of it stops every run.**
- Input: run `a`, and then `w`. Move `done/a.json` to an archive, and leave a symbolic link to it.
  Then either (i) put `withdraw/w.txt`, or (ii) send `a.json` to the inbox again.
- Right: (i) `a` refills the cells, or the log says why not. README.md says that a file in done/
  "that can't be read as a scene" stays "and is logged". (ii) The repeat counts as done or is
  rejected, and the other work goes on.
- Seen: (i) The whole log is `"w": withdrawn from 4 cells in 1 tile`, the exit code is 0, and all
  four cells stay null. (ii) The worker exits with 1, saying `done/a.json": access is denied`, and
  so does each later start. No other scene is taken in and no withdrawal is carried out. That's so
  even if the archive is inside the worker's folder.

**2. Undoing a withdrawal fails if the worker was stopped just as that finished.**
- Input: run `a` with a clear mask of 40 by 40. Start the worker without `--once`, put
  `withdraw/a.txt`, and send SIGTERM as soon as `withdrawn/a.txt` exists (polling each millisecond).
  Undo it as README.md says: remove `withdrawn/a.txt`, and move `withdrawn/a.json` to the inbox. Run.
- Right: `a` fills its cells again. README.md only asks you to wait until the request is in
  withdrawn/, and there's no request now.
- Seen, in 3 tries of 3: `"a": withdrawn from 0 cells in 0 tiles`, and then `"a": rejected: a scene
  of this name was withdrawn`. It exits with 3, the name is barred again, and the cells stay empty.
  With the 2 by 2 mask, it took place in 1 of 3 tries with SIGTERM, and 2 of 2 with SIGKILL.

**3. The time grows with the square of the number of scenes on a tile.**
- Input: the default options, and clear scenes of 64 by 64 at 0, 0, captured six hours apart. The
  helper always finds one cell cloudy, as it might a white roof: `sed '1s/^./#/'`.
- Right: about the same time for each piece. With `--max-cells 200000`, the same 4,000 helpers give
  the same tile in 33 s.
- Seen: 4 s for 500 scenes, 12 s for 1,000 and 215 s for 4,000. Likewise, 256 such scenes side by
  side with `--tile-size 1024` and `cat` took 80 s, and 14 s with `--max-cells 4200000`. It only
  matters where helpers are quick.

### For the owner to decide
README.md or NOTES.md allows each of these. Each was tried, and could hurt.
- **Should a piece that a helper has found clear be judged by its rough mask again?** Say that `b`'s
  rough mask is all cloud, but its helper finds it clear. A newer, cloudy `c` follows, and then `w`.
  Withdrawing `w` leaves the cells cloudy, from `c`, though they were clear before `w` came. `b` is
  called back, but gets no helper. In the same way, a higher revision of `b` with the same rough
  mask goes to done/ with no helper and no cell.
- **Should a withdrawal call back, or at least log, a scene in failed/?** One that had failed on
  another tile held four clear cells until `w` took them. Withdrawing `w` left them empty, with exit
  code 0 and no word of that scene.
- **Should a runner-up that exceeds `--max-cells` get another chance?** It's logged once, the exit
  code is 0, and a later run with enough room leaves the cells empty.
- **Should a higher revision's cloud take a clear cell?** It doesn't, so the tile goes on showing as
  clear what the supplier has since marked as cloud. This is the open question in NOTES.md.
- **Should one scene that only gets 75 hold up the line?** With no room for a second, an unrelated
  scene was never started.
- **Should a broken helper fail the whole backlog?** One that always exits with an error, even 127
  for a missing command, sends every scene to failed/ after its three tries.
- **Should a name be checked against the tiles once done/ is cleared out?** A different scene under
  an old name was accepted, and one tile then listed that name with two capture times.
- **How is a damaged tile to be mended?** It stops the worker. If you remove it, it counts as empty,
  and a scene from 2020 filled cells that had been clear from 2026. Nothing in done/ is called back.

### Also noticed
- A link in the inbox or in withdraw/ is ignored with no log line, and `--once` exits with 0.
- A scene whose file name isn't UTF-8 is accepted, but the tile gives it another name: the byte E9
  becomes U+10FEE9. The worker can still withdraw it, but a renderer won't find it by that name.
- Once in the random nights, a start right after a SIGKILL said that another worker was using the
  folder. It didn't recur in 60 tries.

## 2027-01-09, a second review, of 4785441
The code is the same, and this looked where the first review didn't:
- Power cuts, in simulation: at each file operation of two withdrawals among arrivals, a repeat and
  a revision, and 3,000 runs with three kills or cuts in a row. Each ended with the right tiles.
- 1,187 runs of the built program, with a disk error, a full disk, a denied open or a SIGKILL at one
  system call. The next start mended all but four, each of which was denied a scene's file and
  logged that.
- Unreadable files, a folder replaced while in use, a log that's closed or full, too few file
  descriptors, `nohup`, a suspended worker, and helpers that use process pools or signal their
  group.
- Every ASCII character that a name can have, capture times from the year 0 and under a millisecond
  apart, 100 MB of extra fields, a scene of 160,000 tiles (its first 2,000 pieces), a withdrawal
  over 200 overlapping scenes, and 8,000 scenes through one worker, which stayed under 8 MB.

No real power cut or network disk was tried.

### Bugs
Scenes `a` and `w` are as above, and each run has `--tile-size 2`.

**1. If the folder is replaced by a copy, a second worker gets in, and an older clear view replaces
a newer one.**
- Input: the helper is `case $1 in */old.json) sleep 3;; esac; cat`. Send `a` as `old.json`, and
  start a worker on `m` without `--once`. A second later, run
  `cp -a m m.new; mv m m.old; mv m.new m`, send `w` as `new.json`, and start another worker on `m`.
- Right: only one of them goes on writing in `m`, and the cells end with `new`. NOTES.md says that
  only one worker can use a folder at a time, and rule 1 forbids the older view. Without the copy,
  the second is refused.
- Seen, in 9 tries of 10: both run. The tile shows `new`, clear from July, and then `old`, clear
  from June. Both scenes are in done/, so `new` gets no other turn, and neither log has a warning.
  In the tenth, the second worker exited with 1 over a missing receipt. The cells also go back to
  `old` if `m` is a link that's switched to the copy, as in a move to a larger disk. And they do
  with one worker alone, if the folder that's put in place already shows `new`.

**2. A repeat of a scene that's unreadable in done/ stops every run.** This is the first review's
bug 1 (ii), but it needs no link.
- Input: run `a`, and then `chmod 0 done/a.json`. Send `a` again, along with a scene `b` at `x` 2.
  Run `--once` without root's right to read any file.
- Right: the repeat is rejected or left aside, and `b` is corrected. An unreadable file holds up
  nothing else when it's in the inbox, or when a withdrawal finds it in done/.
- Seen: it exits with 1, saying `done/a.json": access is denied`, and so does the next start. `b`
  stays in the inbox.

### For the owner to decide
README.md or NOTES.md allows each of these. Each was tried, and could hurt.
- **Should a helper's own processes get a moment to exit?** A correct Python helper that maps its
  rows through `with multiprocessing.get_context("forkserver").Pool(2)` prints the mask and exits
  with 0. It fails with "it left a process running", and 10 scenes of 10 went to failed/. With
  `"spawn"`, 9 did. A bash helper that logs by `exec 2> >(cat >>log)` failed 4 of its 14 tries. Only
  NOTES.md gives this rule, so a helper's author who reads README.md won't know of it.
- **Should a scene that's kept as `NAME.2.json` come back under that name?** Withdraw `a`, and let
  its supplier send it twice more. Then try again, as README.md says, by `mv rejected/* inbox`. The
  withdrawn imagery fills its cells again as `a.2`, though `a` is still barred. Likewise, if a scene
  was accepted as `a.2` in that way, withdrawing `a` logs "withdrawn from 0 cells", exits with 0 and
  leaves it showing.
- **Should "already withdrawn" be checked against the tiles?** Put `a.txt` in withdrawn/ by mistake,
  which is one letter from withdraw/, and then put it in the right place. The real request is
  removed as "already withdrawn", the exit code is 0, and the tile still shows `a`, against rule 10.
- **Should later requests put off an earlier one's refilling for as long as they keep coming?** With
  25,600 tiles, one request had its cells refilled in 1.3 s. When another followed each second for
  a minute, the first one's cells were empty, and its request open, for 61 s.
- **Should a runner-up that can't be read just then get another chance?** It's logged once, the
  request is closed and the exit code is 0. If it was only denied for a moment, a later run still
  leaves a worse view in its cells. A scene in done/ from before revisions, whose helper used a
  field such as `"revision": "r1"`, is passed over in the same way.

### Also noticed
- A folder that something else makes in withdrawing/, such as a NAS's `@eaDir`, is taken for a
  request. It's removed, its name is barred, and `--once` exits with 3.
- A FOLDER of `m/.` is refused as an invalid path, though `.`, `m/` and `m/../n` work.
