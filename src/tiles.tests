import ./samples { mask, picture, source }

test "cloud fills a hole, and any clear view replaces cloud" {
  var tile = Tile.empty(2)
  expect tile.merge(source("b", 2), mask("##.-")) == 3 and picture(tile.cells) == "bbB-"
  expect tile.merge(source("a", 1), mask(".#.#")) == 2 and picture(tile.cells) == "AbBa"
}

test "a newer scene replaces clear cells only where it's clear itself" {
  var tile = Tile.empty(2)
  _ = tile.merge(source("a", 1), mask("...#"))
  expect tile.merge(source("b", 2), mask(".#-#")) == 2 and picture(tile.cells) == "BAAb"
}

test "a scene of the same moment and revision doesn't displace the one that's there" {
  var tile = Tile.empty(2)
  revision: u32 = each(0, 2)
  _ = tile.merge(source("a", 1, revision), mask("..##"))
  expect tile.merge(source("b", 1, revision), mask(".#.#")) == 1 and picture(tile.cells) == "AABa"
}

// Merges two answers into an empty tile, in each order.
fn merged(a: (Frozen<Source>, Str), b: (Frozen<Source>, Str)) -> Text {
  var tile = Tile.empty(2)
  for (from, marks) in each([a, b], [b, a]) { _ = tile.merge(from, mask(marks)) }
  picture(tile.cells)
}

test "a higher revision takes the cells that it covers, unless that puts cloud over a clear one" {
  (first, second) = (source("a", 1, revision: each(0, 9)), source("b", 1, revision: 10))
  expect merged((first, ".#.#"), (second, ".#--")) == "BbAa"
  expect merged((first, ".#--"), (second, "#..#")) == "ABBb"
}

test "a newer capture beats any revision of an older one" {
  expect merged((source("a", 1, revision: 4294967295), "..##"), (source("b", 2), "..##")) == "BBbb"
}

test "a withdrawal empties a scene's clear and cloudy cells, and no others" {
  var tile = Tile.empty(2)
  _ = tile.merge(source("a", 1), mask("-.-#"))
  _ = tile.merge(source("b", 2), mask(".-#-"))
  tile.withdraw(Set.of<Text>(["b", "c"]))
  expect picture(tile.cells) == "-A-a"
}
