import ./cells { Sky }
import ./samples { mask }

fn file(x: Int, y: Int, rows: Str) -> Text {
  `{"captured":"2027-01-08T03:00:00Z",` + "\"x\":{x},\"y\":{y},\"mask\":{rows}}"
}

test "a scene is cut at the tiles' edges, and a tile outside its footprint gets no piece" {
  cut = parse(file(1, 3, `[".#.", "-.#"]`)).cut("a", 2)
  expect cut.map(piece => piece.place.name()) == ["0_1", "1_1", "1_2"]
  expect cut.map(piece => piece.rough) == [mask("---."), mask("--#."), mask(".#--")]
  expect cut[1].window == Window { x: 2, y: 3, width: 2, height: 1 }
}

type Few = Int where 1 <= it <= 5

test "each cell of the footprint lands in its own place, once" (
  x: u32,
  y: u32,
  size: Few,
  skies: [[Sky?; 4]; 3],
) {
  rows = skies.map(row => row.map(sky => "{Char(masks.mark_of(sky))}").join(""))
  var landed = List<(Int, Int, Sky)>(), given = List<(Int, Int, Sky)>()
  for piece in parse(file(x, y, json.encode(rows))).cut("a", size) {
    for i, sky in piece.rough {
      Place { column, row } = piece.place
      if sky is some(seen) {
        landed.push((row * size + i / size, column * size + i % size, seen))
      }
    }
  }

  for down, row in skies {
    for across, sky in row {
      if sky is some(seen) { given.push((Int(y) + down, Int(x) + across, seen)) }
    }
  }

  expect landed.sorted_by(cell => (cell.0, cell.1)) == given
}

test "a scene counts for every tile that its rectangle touches, even outside its footprint" {
  expect parse(file(1, 3, `[".--", "---"]`)).cell_count(2) == 16
  expect parse(file(2, 2, `["..", ".."]`)).cell_count(2) == 4
  expect parse(file(4294967295, 4294967295, `[".."]`)).cell_count(1024) == 2 * 1024 * 1024
}

test "a bad mask or position is refused" {
  expect parse(file(0, 0, each(`[]`, `[""]`, `["..", "."]`, `[".x"]`, `["é"]`))) fails Invalid {
    ..,
  }

  expect parse(file(each(-1, 1 << 32), 0, `["."]`)) fails Invalid { .. }
  expect parse(`{"x":0,"y":0,"mask":["."]}`) fails Invalid { .. }
}

fn revised(revision: Str) -> Text { file(0, 0, `["."], "revision": ` + revision) }

test "a scene's revision is 0 unless it gives one" (revision: u32) {
  expect parse(file(0, 0, `["."]`)).revision == 0
  expect parse(revised("{revision}")).cut("a", 2)[0].source.revision == revision
  expect parse(revised(each("4294967295", "4294967295.0"))).revision == 4294967295
}

test "any other revision is refused, with a reason that says so" {
  bad = each("-1", "4294967296", "1".repeat(30), "1.5", "2e0", `"2"`, "null", "true", "[2]", `{}`)
  _ = parse(revised(bad)) catch Invalid { reason } {
    expect reason.contains("revision")
    return
  }

  expect false
}

test "a scene may have fields of its own for the helpers" {
  expect parse(file(0, 0, `["."], "imagery": "a.tif"`)).cut("a", 2).size == 1
}

test "a capture time may be an hour ahead of the clock, and no more" {
  scene = parse(file(0, 0, `["."]`))
  expect not scene.is_from_future(scene.captured - 1h)
  expect scene.is_from_future(scene.captured - 1h - 1s)
}
