# Notes

## Open questions
- **Do tiles hold pixels?** The spec gives a scene no pixels, so a tile says which scene each cell
  comes from. Helpers keep the corrected imagery, and a renderer follows the tile to it.
- **"The most stale or cloudy cells": the most cells, or the stalest?** Both count. A piece is worth
  the time by which it moves its cells forward, added up over those cells.
- **Does a scene overtake another by its rough mask, or only once it's corrected?** By its rough
  mask, which frees the helper sooner. The overtaken piece stays as a fallback.

## Rules that must always hold
1. A clear cell is never replaced by a cloudy one or by an older clear one, whichever helper
   finishes first.
2. Every filled cell names exactly one scene, and that scene covers the cell.
3. A fallback piece is kept until its rival has actually proved clear.
4. A helper is only started on a piece that would improve the picture, and no more helpers run
   than were asked for.
5. A crash or a power failure loses no scene, and never leaves a tile half written.
