// The scenes in working/, each of which is taken up or waits in line for room. Only those that are
// taken up have their pieces and tiles in memory.
import ./cells { Edition }

pub type CellLimit = Int where it >= 1

// What's remembered of a scene while it waits. `cells` is what it will count for.
pub data Arrival { name: Text, edition: Edition, cells: Size }

pub fn Arrival.goes_before(self, other: Arrival) -> Bool {
  // This spells out the order, so that a slip in Edition's can't change the claim too.
  claim result
    == ((@edition.captured, @edition.revision, other.name[..])
      > (other.edition.captured, other.edition.revision, @name[..]))

  if @edition == other.edition { @name < other.name } else { @edition > other.edition }
}

pub type Backlog {
  pub readonly max_cells: CellLimit,
  line: Heap<Arrival> = Heap(),
  held: List<Arrival> = [],  // These join the line together, when `admit_held` is called.
  // What each scene counts for now, which is 0 until it's taken up. It's public for the sake of
  // claims, and code should ask `room_of`.
  pub readonly counts: Map<Text, Size> = Map(),
  total: Int = 0,
}
  claim @total == @counts.values().sum() and @total <= @max_cells

  // No scene waits for more room than there will ever be.
  claim every arrival in @line.items() { arrival.cells <= @max_cells }
  claim every arrival in @held { arrival.cells <= @max_cells }
  claim is_heap(@line.items(), Arrival.goes_before)

pub fn Backlog.new(max_cells: CellLimit) -> Backlog { Backlog { max_cells } }

pub fn Backlog.is_empty(self) -> Bool { @counts.is_empty() }
pub fn Backlog.has(self, scene: Str) -> Bool { @counts.has(scene) }
pub fn Backlog.scenes(self) -> List<Text> { @counts.keys() }

// The room that a scene has been given, or none if it isn't taken up.
pub fn Backlog.room_of(self, scene: Str) -> Size? {
  cells = try @counts.get(scene)
  if cells > 0 { cells } else { none }
}

// Puts a scene in line.
pub fn Backlog.add(edit self, take arrival: Arrival) {
  require not @counts.has(arrival.name), arrival.cells <= @max_cells

  claim is_permutation(@line.items(), (old @line).items() + [old arrival])
  claim every scene, cells in old @counts { @counts.get(scene) == cells }

  @counts[arrival.name] = 0
  @line.push(arrival, Arrival.goes_before)
}

// Keeps a scene out of the line for now, since newer ones may be yet to come.
pub fn Backlog.hold(edit self, take arrival: Arrival) {
  require not @counts.has(arrival.name), arrival.cells <= @max_cells

  claim @held == old @held + [old arrival] and @line.items() == (old @line).items()
  claim every scene, cells in old @counts { @counts.get(scene) == cells }

  @counts[arrival.name] = 0
  @held.push(arrival)
}

pub fn Backlog.admit_held(edit self) {
  claim is_permutation(@line.items(), (old @line).items() + old @held) and @held.is_empty()
  claim identical(@counts, old @counts)

  for at, arrival in @held {
    invariant is_permutation(@line.items(), (old @line).items() + @held[..at])

    @line.push(arrival, Arrival.goes_before)
  }

  @held.clear()
}

// Whether there's room for the first in line.
pub fn Backlog.has_next(self) -> Bool {
  // The line never stalls while nothing is taken up.
  claim result or @line.is_empty() or @total > 0

  @line.peek() is some(first) and first.cells <= @max_cells - @total
}

// Counts the first in line as taken up, if there's room for it.
pub fn Backlog.take_next(edit self) -> Arrival? {
  claim (result is not none) == (old self).has_next()
  claim if result is some(first) {
    @counts.get(first.name) == first.cells
      and is_permutation(@line.items() + [first], (old @line).items())
      and every other in (old @line).items() { not other.goes_before(first) }
  } else {
    identical(self, old self)
  }

  claim every scene, cells in old @counts { result?.name == scene or @counts.get(scene) == cells }

  if not @has_next() { return none }
  first = try @line.pop(Arrival.goes_before)
  if @counts.put(first.name, first.cells) != 0 { panic("a scene is only in line once") }
  @total += first.cells
  first
}

// Forgets a scene that was taken up, which frees its room.
pub fn Backlog.release(edit self, scene: Str) {
  claim @line.items() == (old @line).items()
  claim every other, cells in old @counts { other == scene or @counts.get(other) == cells }

  @total -= @counts.swap_remove(scene) else panic("the scene was taken up")
}

// Forgets a scene, whether it's taken up, in line or not here at all.
pub fn Backlog.withdraw(edit self, scene: Str) {
  // No other scene loses its room or its place in line.
  claim not @counts.has(scene)
  claim every other, cells in old @counts { other == scene or @counts.get(other) == cells }
  claim every arrival in (old @line).items() { arrival.name == scene or @line.items().has(arrival) }
  claim every arrival in old @held { arrival.name == scene or @held.has(arrival) }

  if not @has(scene) { return }
  @held.retain(arrival => arrival.name != scene)
  @line.retain(arrival => arrival.name != scene, Arrival.goes_before)
  @release(scene)
}
