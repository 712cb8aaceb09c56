// Cloud masks as text, which is how scenes and helpers give them: one mark for each cell.
import ./cells { Sky }

const marks = ascii_set(".#-")

pub fn is_row(row: [u8]) -> Bool { row.all(mark => marks.has(mark)) }

pub table sky_of(mark: u8) -> Sky? {
  '.'  => :clear
  '#'  => :cloudy
  '-'  => none
  else => panic("rows are checked by is_row first")
}

pub table mark_of(sky: Sky?) -> u8 {
  some(:clear)  => '.'
  some(:cloudy) => '#'
  none          => '-'
}
