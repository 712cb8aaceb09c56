// A receipt is an empty file which says that a piece has been corrected and its tile published.
// Without it, a restart would believe the rough mask again. Losing one only repeats some work.
part of folder

pub fn Folder.add_receipt(self, scene: Str, place: Place) {
  receipts = @anchor.make_subfolder(layout.receipts)
  receipts.make_folders(scene, durable: false)
  receipts.save(layout.receipt_file(scene, place), [], durable: false)
}

pub fn Folder.has_receipt(self, scene: Str, place: Place) -> Bool {
  @anchor.has(layout.receipts, layout.receipt_file(scene, place))
}

// Receipts only hold for one stay in working/, so they're dropped as a scene comes there from the
// inbox, and as it leaves. Returns false if someone has taken the file away.
pub fn Folder.move_and_drop_receipts(self, scene: Str, from: Tray, to: Tray) -> Bool {
  claim never uses files except [Folder.move, Folder.drop_receipts]

  if from is :inbox and to is :working { @drop_receipts(scene) }
  was_there = @move(scene, from, to)

  // If these went first, a crash could free a runner-up to compete on all of its tiles.
  if from is :working { @drop_receipts(scene) }
  was_there
}

fn Folder.drop_receipts(self, scene: Str) {
  if @anchor.has(layout.receipts, scene) { @anchor.subfolder(layout.receipts).remove_tree(scene) }
}
