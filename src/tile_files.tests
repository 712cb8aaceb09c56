import ./samples { mask, source }

const published = `{"size":2,"sources":[`
  + `{"scene":"a","captured":"1970-01-02T00:00:00.000Z","sky":"clear"},`
  + `{"scene":"a","captured":"1970-01-02T00:00:00.000Z","sky":"cloudy"}`
  + `],"cells":[0,1,null,0]}`

test "a published tile names every cell's source, and no scene that has been replaced" {
  var tile = Tile.empty(2)
  _ = tile.merge(source("gone", 0), mask(".#--"))
  _ = tile.merge(source("a", 1), mask(".#-."))
  expect encode(tile, 2) == published + "\n"
}

test "a source's revision is written after its time, and is left out if it's 0" {
  var tile = Tile.empty(2)
  _ = tile.merge(source("a", 1), mask(".#--"))
  _ = tile.merge(source("a", 1, revision: 4294967295), mask("--.-"))
  expect encode(tile, 2)
    == `{"size":2,"sources":[`
      + `{"scene":"a","captured":"1970-01-02T00:00:00.000Z","sky":"clear"},`
      + `{"scene":"a","captured":"1970-01-02T00:00:00.000Z","sky":"cloudy"},`
      + `{"scene":"a","captured":"1970-01-02T00:00:00.000Z","revision":4294967295,"sky":"clear"}`
      + `],"cells":[0,1,2,null]}`
      + "\n"
}

test "a tile from before there were revisions opens, and is written as it was" {
  tile = decode(published, 2)
  expect tile.cells[0] == Cell.of(:clear, source("a", 1, revision: 0))
  expect encode(tile, 2) == published + "\n"
}

type Day = Int where -3 <= it <= 3

test "a tile reads back as it was" (answers: List<(Text, Day, Revision, [Sky?; 4])>) {
  var tile = Tile.empty(2)
  for (scene, day, revision, found) in answers {
    _ = tile.merge(source(scene, day, revision), copy found[..])
  }

  expect decode(encode(tile, 2), 2).cells == tile.cells
}

test "a damaged tile is refused" {
  expect decode(published, 3) fails Damaged { reason: "it isn't 3 by 3 cells" }
  expect decode(published.replace("null,", ""), 2) fails Damaged { reason: "it isn't 2 by 2 cells" }
  expect decode(published.replace("null", "2"), 2) fails Damaged { reason: "it has no source 2" }
  expect decode(published.replace(`"sky"`, `"revision":-1,"sky"`), 2) fails Damaged { .. }
  expect decode(published[..each(0..published.size)], 2) fails Damaged { .. }
}
