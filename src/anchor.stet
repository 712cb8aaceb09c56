// Holds on to the folder that the worker started on. Its files are reached through the open folder
// and not by path, so no change can land in another folder that has been put in its place.
import io

pub type Anchor { pub readonly path: Path, opened: io.Folder, identity: io.Stat }

pub data Replaced {}

pub Replaced is Shown {
  fn text(self) -> LogLine { "the folder was replaced" }
}

// Makes the folder if it's missing.
pub fn Anchor.open(path: Path) -> Anchor {
  opened = io.Folder.open_or_create(path)
  identity = opened.stat() else fail Replaced {}
  Anchor { path, opened, identity }
}

// Fails unless the path still leads to the folder.
pub fn Anchor.check(self) {
  // A link that has been switched may lead beyond the program's limits, or round in a loop.
  found = io.stat(@path) catch io.Error { reason: :denied | :invalid, .. } { none }
  if not (found is some(stat) and stat.is_same_file(@identity)) { fail Replaced {} }
}

pub fn Anchor.top(self) -> read io.Folder {
  @check()
  @opened
}

pub fn Anchor.subfolder(self, name: Str) -> io.Folder {
  @top().subfolder(name) catch io.Error { reason: :link, .. } { @follow_link(name) }
}

// A subfolder may be a link to another place in the folder. Only a path can follow that, so the
// path is checked again afterward.
fn Anchor.follow_link(self, name: Str) -> io.Folder {
  linked = io.Folder.open_to_edit("{@path}/{name}") catch e {
    @check()
    fail e
  }

  @check()
  linked
}

// Returns none if the subfolder has been cleared away.
pub fn Anchor.find_subfolder(self, name: Str) -> io.Folder? {
  @subfolder(name) catch io.Error { reason: :missing, .. } { return none }
}

pub fn Anchor.make_subfolder(self, name: Str) -> io.Folder {
  if @find_subfolder(name) is some(found) { return found }
  @top().make_folders(name)
  @subfolder(name)
}

// Whether anything in a subfolder has this name, even a broken link.
pub fn Anchor.has(self, subfolder: Str, name: Str) -> Bool {
  @find_subfolder(subfolder) is some(found) and found.exists(name)
}
