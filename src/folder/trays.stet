// The scenes' files. One moves between the trays by renames, so it's in one of them whenever the
// worker stops.
part of folder

// The path to give a helper. It fails if that would lead into another folder.
pub fn Folder.scene_file(self, tray: Tray, scene: Str) -> Path {
  @anchor.check()
  "{@anchor.path}/{tray.name}/{layout.scene_file(scene)}"
}

// The scenes in a tray, by name.
pub fn Folder.scenes(self, tray: Tray) -> List<(Text, io.Stat)> {
  named_files(@anchor.subfolder(tray.name), layout.scene_of)
}

// Every name that done/ holds, even by a link or a folder. All of done/ may have been cleared away.
pub fn Folder.done_scenes(self) -> List<Text> {
  done = @anchor.find_subfolder(Tray.done.name) else return []
  done.list_names().filter_map(file => layout.scene_of(file))
}

pub fn Folder.has(self, tray: Tray, scene: Str) -> Bool {
  // A request's name may be too long for a scene's file.
  @anchor.has(tray.name, layout.scene_file(scene)) catch io.Error { reason: :invalid, .. } { false }
}

// A file is read whole before --max-cells can be applied to it, so only this limits the memory that
// reading takes.
const max_scene_bytes = 1 << 30

// Why a scene can't be read, when its file is at fault and not the disk. `no_file` covers one that
// has gone or is changing, and anything that isn't a regular file.
pub table Unreadable | reason: Str {
  no_file            | "it can't be read"
  denied             | "it can't be read"
  too_large          | "it has over 1 GiB"
}

// Fails with Unreadable if the file is at fault.
pub fn Folder.read_scene(self, tray: Tray, scene: Str) -> List<u8> {
  @anchor.subfolder(tray.name).read(layout.scene_file(scene), max_scene_bytes) catch io.Error(e) {
    match e.reason {
      :missing | :changed | :link | :is_folder | :not_file => fail Unreadable.no_file
      :denied => fail Unreadable.denied
      :too_large => fail Unreadable.too_large
      else => fail e
    }
  }
}

// Whether done/ has a readable file of this name, with just these contents.
pub fn Folder.has_done(self, scene: Str, contents: [u8]) -> Bool {
  earlier = @read_scene(:done, scene) catch Unreadable(_) { return false }
  earlier == contents
}

// Only moves the file. Returns false if someone has taken it away. They may have cleared out the
// target too.
fn Folder.move(self, scene: Str, from: Tray, to: Tray) -> Bool {
  // It never replaces or removes a scene's file.
  claim never uses files except [
    files.read,
    io.Folder.open_to_edit,
    io.Folder.make_folders,
    io.Folder.rename_new,
  ]

  // `rename_new` would go ahead, and a batch of moves would outlast the time to stop the helpers.
  if tasks.is_canceled() { fail io.error(@anchor.path, :canceled) }
  target = @anchor.make_subfolder(to.name)
  file = free_file(target, scene)
  source = @anchor.find_subfolder(from.name) else return false
  source.rename_new(layout.scene_file(scene), file, into: target) catch io.Error(e) {
    if e.reason is :missing { return false }
    fail e
  }

  true
}

// NAME.json, or if the tray has that, NAME.json.2, NAME.json.3 and so on, which are no scene's.
fn free_file(tray: io.Folder, scene: Str) -> Text {
  var file = layout.scene_file(scene), number = 1
  while tray.exists(file) {
    number += 1
    file = layout.numbered_file(scene, number)
  }

  file
}

// Removes a file from working/, which has to be a copy of one in done/.
pub fn Folder.remove_copy(self, scene: Str) {
  @anchor.subfolder(Tray.working.name).remove(layout.scene_file(scene))
}
