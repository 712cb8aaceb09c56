// The requests to withdraw scenes, and a record in withdrawing/ for each that's under way. That
// holds a file for each tile where the scene has lost cells, since the tile itself no longer says
// which those were.
part of folder

// The scenes that someone has asked to withdraw.
pub fn Folder.requests(self) -> List<Text> {
  asked = @anchor.find_subfolder(layout.withdraw) else return []
  named_files(asked, layout.requested_scene).map(((name, _)) => copy name)
}

pub fn Folder.is_withdrawn(self, scene: Str) -> Bool {
  @anchor.has(Tray.withdrawn.name, layout.request_file(scene))
}

fn Folder.withdrawing(self) -> io.Folder { @anchor.subfolder(layout.withdrawing) }

pub fn Folder.begin_withdrawal(self, scene: Str) {
  @anchor.make_subfolder(layout.withdrawing).make_folders(scene)
}

pub fn Folder.begun_withdrawals(self) -> List<Text> {
  @withdrawing().list_names().filter(name => not layout.is_hidden(name))
}

pub fn Folder.record_loss(self, scene: Str, place: Place, emptied: [Bool]) {
  marks = emptied.map(is_emptied => if is_emptied { u8('1') } else { u8('0') })
  @withdrawing().save(layout.loss_file(scene, place), marks)
}

pub fn Folder.read_loss(self, scene: Str, place: Place) -> List<Bool> {
  marks = @withdrawing().read(layout.loss_file(scene, place))
  if marks.size != @tile_size * @tile_size {
    file = "{layout.withdrawing}/{layout.loss_file(scene, place)}"
    fail Unusable.damaged(file, "it isn't the size of a tile")
  }

  marks.map(mark => mark == '1')
}

// The tiles where a scene has lost cells, in this run or an earlier one.
pub fn Folder.losses(self, scene: Str) -> List<Place> {
  @withdrawing().list_names(scene).filter_map(name => Place.from_name(name))
}

// Moves the request to withdrawn/, or puts an empty one there if someone has taken it away. If an
// earlier one is there, that stays and this one is removed.
pub fn Folder.close_withdrawal(self, scene: Str) {
  closed = @anchor.make_subfolder(Tray.withdrawn.name)
  file = layout.request_file(scene)
  if closed.exists(file) {
    if @anchor.find_subfolder(layout.withdraw) is some(asked) { asked.remove(file) }
  } else {
    @anchor.subfolder(layout.withdraw)
        .rename_new(file, file, into: closed) catch io.Error { reason: :missing, .. } {
      closed.save(file, [])
    }
  }

  @withdrawing().remove_tree(scene)
}
