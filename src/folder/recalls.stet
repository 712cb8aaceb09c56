// A recall lists the tiles that a runner-up was called back from done/ for. It's kept with that
// scene's receipts, and is dropped with them.
part of folder

// The only tiles that a scene competes for, or none if it wasn't called back, and so has them all.
pub fn Folder.read_recall(self, scene: Str) -> Set<Place>? {
  receipts = try @anchor.find_subfolder(layout.receipts)
  saved = receipts.read_text(layout.recall_file(scene)) catch io.Error { reason: :missing, .. } {
    return none
  }

  Set.of(saved.lines().filter_map(name => Place.from_name(name)))
}

fn Folder.save_recall(self, scene: Str, places: Set<Place>) {
  names = places.map(place => place.name())
  @anchor.subfolder(layout.receipts).save(layout.recall_file(scene), names.join("\n"))
}

// Moves a scene from done/ to working/, to compete for just these tiles. Returns as `move` does.
pub fn Folder.move_back_to_working(self, scene: Str, places: Set<Place>) -> Bool {
  @drop_receipts(scene)
  @anchor.make_subfolder(layout.receipts).make_folders(scene)
  @save_recall(scene, places)
  @withdrawing().save(layout.calling_back_flag, [], durable: false)
  was_there = @move(scene, :done, :working)
  @withdrawing().remove(layout.calling_back_flag, durable: false)
  was_there
}

// Lets a scene in working/ compete for these tiles again, the next time that it's taken up. They
// lose their receipts, and are added to its recall if it has one.
pub fn Folder.mark_unfinished(self, scene: Str, places: Set<Place>) {
  if @read_recall(scene) is some(earlier) { @save_recall(scene, earlier.union(places)) }
  receipts = @anchor.find_subfolder(layout.receipts) else return
  for place in places {
    receipts.remove(layout.receipt_file(scene, place), durable: false)
  }

  receipts.sync(scene)
}
