import ./samples { mask, picture, source }

test "cloud fills a hole, and any clear view replaces cloud" {
  var tile = Tile.empty(2)
  expect tile.merge(source("b", 2), mask("##.-")) == 3 and picture(tile.cells) == "bbB-"
  expect tile.merge(source("a", 1), mask(".#.#")) == 2 and picture(tile.cells) == "AbBa"
}

test "a newer scene replaces clear cells only where it's clear itself" {
  var tile = Tile.empty(2)
  _ = tile.merge(source("a", 1), mask("...#"))
  expect tile.merge(source("b", 2), mask(".#-#")) == 2 and picture(tile.cells) == "BAAb"
}

test "a scene of the same moment doesn't displace the one that's there" {
  var tile = Tile.empty(2)
  _ = tile.merge(source("a", 1), mask("..##"))
  expect tile.merge(source("b", 1), mask(".#.#")) == 1 and picture(tile.cells) == "AABa"
}

test "a withdrawal empties a scene's clear and cloudy cells, and no others" {
  var tile = Tile.empty(2)
  _ = tile.merge(source("a", 1), mask("-.-#"))
  _ = tile.merge(source("b", 2), mask(".-#-"))
  tile.withdraw(Set.of<Text>(["b", "c"]))
  expect picture(tile.cells) == "-A-a"
}
