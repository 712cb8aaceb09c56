// Short ways to write scenes and tiles in tests.
import ./cells { Cell, Mask, Source }

pub fn source(scene: Str, day: Int) -> Frozen<Source> {
  Frozen.of(Source { scene, captured: Moment.epoch() + 24h * day })
}

// Reads "." as clear and "#" as cloudy. Anything else is outside the footprint.
pub fn mask(marks: Str) -> Mask {
  marks.bytes.map(mark => match mark {
    '.' => some(cells.Sky.clear)
    '#' => some(cells.Sky.cloudy)
    else => none
  })
}

// Gives each cell's scene, in capitals if it's clear, or "-" if it has none.
pub fn picture(shown: [Cell]) -> Text {
  shown
    .map(cell => match cell {
      :empty => copy "-"
      :filled(:clear, from) => from.scene.upper_ascii()
      :filled(:cloudy, from) => copy from.scene
    })
    .join("")
}
