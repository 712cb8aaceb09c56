// A pass through the files of a folder, one at a time, on behalf of some withdrawn scenes. A scene
// that joins once it has begun waits for the next pass, so that it misses no file.

pub type Pass<T> {
  waiting: Set<Text> = Set(),
  pub readonly scenes: Set<Text> = Set(),
  left: Deque<T> = Deque(),
}

pub fn Pass.new<T>() -> Pass<T> { Pass<T> {} }

pub fn Pass.is_idle(self) -> Bool { @waiting.is_empty() and @scenes.is_empty() }
pub fn Pass.has_begun(self) -> Bool { not @scenes.is_empty() }

pub fn Pass.join(edit self, scenes: [Text]) { @waiting.extend(scenes) }

// Begins a pass for all the scenes that are waiting. `list` is given those, and finds the files.
pub fn Pass.begin<T: Owned, E>(edit self, list: fn(Set<Text>) -> List<T> fails E) {
  require not @has_begun()

  for file in take list(@waiting) { @left.push_back(file) }
  @scenes = replace(edit @waiting, Set())
}

pub fn Pass.next(edit self) -> T? { @left.pop_front() }

// Returns the scenes that the pass was for.
pub fn Pass.end(edit self) -> List<Text> {
  require @left.is_empty()

  replace(edit @scenes, Set()).into_list()
}
