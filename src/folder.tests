import clock { FakeRandom }
import file_details
import system { Disks, FakeDisk }
import ./samples { mask, picture, source }

with Fs, Disk, Disks, FileInfo, FileControl = FakeDisk.new(), Random = FakeRandom.new()

const corner = Place { column: 0, row: 3 }

test "a tile is empty until it's published" {
  home = Folder.open("m", 2)
  var tile = home.load_tile(corner)
  expect picture(tile.cells) == "----"
  _ = tile.merge(source("a", 1), mask(".#-."))
  home.publish(corner, tile)
  expect picture(home.load_tile(corner).cells) == "Aa-A"
}

test "a damaged tile isn't taken for an empty one" {
  home = Folder.open("m", 2)
  io.save("m/tiles/0_3.json", "")
  expect home.load_tile(corner) fails Unusable.damaged("tiles/0_3.json", _)
}

test "the first run fixes the tile size" {
  expect Folder.open("m", 2).tile_size == 2
  expect Folder.open("m", none).tile_size == 2
  expect Folder.open("m", 3) fails Unusable.other_tile_size(2)
}

test "a second worker is kept out" {
  _first = Folder.open("m", 2)
  expect Folder.open("m", 2) fails Unusable.in_use
}

test "only visible JSON files are scenes" {
  home = Folder.open("m", 2)
  for name in ["a.json", ".b.json", "c.tif"] { io.save("m/inbox/{name}", "") }
  io.make_folders("m/inbox/d.json")
  expect home.scenes(:inbox).map(found => found.0) == ["a"]
}

test "a tile that can't be read isn't taken for an empty one" {
  home = Folder.open("m", 2)
  home.publish(corner, Tile.empty(2))
  Fs.denied.push("m/tiles/0_3.json")
  expect home.load_tile(corner) fails io.Error { reason: :denied, .. }
}

test "a damaged grid.json isn't replaced" {
  _ = Folder.open("m", 2)
  io.save("m/grid.json", "")
  expect Folder.open("m", 3) fails Unusable.damaged("grid.json", _)
}

test "a move makes a tray again if it was cleared away, and says if the scene has gone" {
  home = Folder.open("m", 2)
  io.save("m/working/a.json", "")
  io.remove_tree("m/done")
  expect home.move_and_drop_receipts("a", :working, :done) and io.exists("m/done/a.json")
  expect not home.move_and_drop_receipts("a", :working, :done)
}

test "a scene leaves its tray, even if the next one has a hard link to it" {
  home = Folder.open("m", 2)
  io.save("m/working/a.json", "")
  file_details.make_hard_link("m/working/a.json", "m/rejected/a.json")
  expect home.move_and_drop_receipts("a", :working, :rejected) and not io.exists("m/working/a.json")
}

// The longest name makes a file's name as long as it can be, and so does the wide one, in
// characters of two bytes. The long one just leaves room for a number of one digit.
type Name = short | numbered | suffixed | long | longest | wide

// A file is put in one tray, and moved to another. It may be a hard link to the one that's there.
data Move { name: Name, to: Tray, is_link: Bool }

test "every move takes the file out of its tray, and loses or misnames none" (moves: List<Move>) {
  home = Folder.open("m", 2)
  var sent = List<Text>()
  for i, move in moves {
    name = match move.name {
      :short => copy "a"
      :numbered => copy "a.2"
      :suffixed => copy "a.json"
      :long => "a".repeat(248)
      :longest => "a".repeat(250)
      :wide => "é".repeat(125)
    }

    to: Tray = if move.to is :inbox { :rejected } else { move.to }
    if move.is_link and home.has(to, name) {
      file_details.make_hard_link(home.scene_file(to, name), home.scene_file(:inbox, name))
    } else {
      io.save(home.scene_file(:inbox, name), "{name}/{i}")
    }

    sent.push(io.read_text(home.scene_file(:inbox, name)))
    expect home.move_and_drop_receipts(name, :inbox, to) and home.scenes(:inbox).is_empty()
  }

  var kept = List<Text>()
  for tray in Tray.all {
    for file in io.list_names("m/{tray.name}") {
      contents = io.read_text("m/{tray.name}/{file}")
      kept.push(contents)

      // If the inbox would take the file for a scene, it's the one that was sent.
      if file.strip_suffix(".json") is some(name) { expect contents.starts_with("{name}/") }
    }
  }

  expect kept.sorted() == sent.sorted()
}
