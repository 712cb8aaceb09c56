// The mosaic itself, in tiles/.
part of folder

fn Folder.tiles(self) -> io.Folder { @anchor.subfolder(layout.tiles) }

pub fn Folder.tile_places(self) -> List<Place> {
  @tiles().list_names().filter_map(file => layout.place_of_tile(file))
}

// A damaged tile is an error. If it were taken as empty, its clear cells would be replaced.
pub fn Folder.load_tile(self, place: Place) -> Tile {
  // The tile is what this place's own file decodes to, unless that file is missing.
  claim before io.Folder.read(within, file, _) {
    (any Folder.tiles(_) returned opened { identical(opened, within) })
      and last layout.tile_file(at) returned named
      and at == place
      and named == file
  }

  claim if succeeds {
    io.Folder.read failed io.Error { reason: :missing, .. }
      or (last io.Folder.read returned saved
        and last tile_files.decode(decoded, _) returned tile
        and decoded == saved
        and tile == result)
  }

  opened = @tiles()
  contents = opened.read(layout.tile_file(place)) catch io.Error { reason: :missing, .. } {
    return Tile.empty(@tile_size)
  }

  tile_files.decode(contents, @tile_size) catch e {
    fail Unusable.damaged("{layout.tiles}/{layout.tile_file(place)}", e.reason)
  }
}

pub fn Folder.publish(self, place: Place, tile: Tile) {
  // This place's own file is replaced in one step, and is on the disk when this returns.
  claim never uses files except [files.read, io.Folder.open_to_edit, io.Folder.save]
  claim before io.Folder.save(within, file, saved, _, durable) {
    (any Folder.tiles(_) returned opened { identical(opened, within) })
      and last layout.tile_file(at) returned named
      and at == place
      and named == file
      and durable
      and saved == tile_files.encode(tile, @tile_size)
  }

  claim if succeeds { io.Folder.save returned _ }

  @tiles().save(layout.tile_file(place), tile_files.encode(tile, @tile_size))
}
