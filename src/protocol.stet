// What a helper is sent, and what it has to print. Both are masks of the piece's window.
import ./cells { Mask }
import ./masks
import ./pieces { Piece }

// The rough mask, for the helper's standard input.
pub fn question(piece: Piece) -> List<u8> {
  window = piece.window
  var text = List<u8>()
  for y in window.y..window.y + window.height {
    first = pieces.cell_index(window.x, y, piece.tile_size)
    for sky in piece.rough[first..first + window.width] { text.push(masks.mark_of(sky)) }
    text.push('\n')
  }

  text
}

// No valid answer is longer than this, even with CR LF after each row.
pub fn max_answer_bytes(piece: Piece) -> Int { (piece.window.width + 2) * piece.window.height }

// Returns the mask that a helper printed, or none if it isn't a mask of the piece's window.
pub fn read_answer(piece: Piece, output: [u8]) -> Mask? {
  // Whatever a helper says, a scene can't fill a cell outside its footprint.
  claim if result is some(found) { pieces.is_in_footprint(found, piece) }

  window = piece.window
  rows = (try output.utf8()).lines()
  if rows.size != window.height { return none }

  var found: Mask = List.filled(piece.rough.size, none)
  for down, row in rows {
    if row.size != window.width or not masks.is_row(row) { return none }
    first = pieces.cell_index(window.x, window.y + down, piece.tile_size)
    for across, mark in row.bytes {
      if piece.rough[first + across] is not none { found[first + across] = masks.sky_of(mark) }
    }
  }

  found
}
