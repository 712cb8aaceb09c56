// Keeps track of the requests that aren't closed yet, and says what to do for them next.
//
// A request goes through two passes, which it shares with any others that are waiting. A sweep of
// tiles/ empties its scene's cells, and then a search of working/ and done/ finds the runners-up.
import ./backlog { Backlog }
import ./folder { Folder }
import ./losses { Losses }
import ./passes { Pass }
import ./pieces { Place }

// What this run has done for one request.
pub data Tally { cells: Size = 0, tiles: Size = 0, has_moved_file: Bool = false }

pub type Withdrawals {
  tallies: Map<Text, Tally> = Map(),  // One for each open request, by its scene's name.
  pub readonly sweep: Pass<Place> = Pass.new(),
  search: Pass<Text> = Pass.new(),
  pub readonly losses: Losses = Losses.new(),  // Of the scenes that the search is for.
}

// These are in the order that one request meets them.
pub type Step =
  | begin_sweep
  | sweep_tile(Place)
  | end_sweep
  | begin_search
  | search_scene(Text)
  | end_search

pub fn Withdrawals.new() -> Withdrawals { Withdrawals {} }

pub fn Withdrawals.is_empty(self) -> Bool { @tallies.is_empty() }
pub fn Withdrawals.has(self, scene: Str) -> Bool { @tallies.has(scene) }

// A request only gets its steps once it has also been passed to `queue_for_sweep`.
pub fn Withdrawals.open(edit self, scene: Str) { @tallies[scene] = Tally {} }

pub fn Withdrawals.queue_for_sweep(edit self, scenes: [Text]) { @sweep.join(scenes) }

// Call this while a request is open. A sweep goes ahead of a search, even one that has begun, so
// that bad cells don't stay up meanwhile.
pub fn Withdrawals.next_step(edit self) -> Step {
  if not @sweep.is_idle() {
    if not @sweep.has_begun() { return :begin_sweep }
    return if @sweep.next() is some(place) { :sweep_tile(place) } else { :end_sweep }
  }

  if not @search.has_begun() { return :begin_search }
  if @search.next() is some(scene) { :search_scene(scene) } else { :end_search }
}

pub fn Withdrawals.begin_sweep(edit self, home: Folder) { @sweep.begin(_ => home.tile_places()) }
pub fn Withdrawals.end_sweep(edit self) { @search.join(@sweep.end()) }

pub fn Withdrawals.begin_search(edit self, home: Folder, in_working: Backlog) {
  @search.begin(withdrawn => {
    @losses = Losses.load(home, withdrawn)
    if @losses.is_empty() { [] } else { in_working.scenes() + home.done_scenes() }
  })
}

// Returns the requests that can now be closed.
pub fn Withdrawals.end_search(edit self) -> List<Text> {
  @losses = Losses.new()
  @search.end()
}

pub fn Withdrawals.close(edit self, scene: Str) -> Tally {
  @tallies.swap_remove(scene) else panic("the request is open")
}

pub fn Withdrawals.count_moved_file(edit self, scene: Str) { @tallies[scene].has_moved_file = true }

pub fn Withdrawals.count_tile(edit self, scene: Str, emptied_cells: Size) {
  edit tally = @tallies[scene]
  tally.cells += emptied_cells
  tally.tiles += 1
}
