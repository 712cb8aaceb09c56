// The cells that withdrawals have emptied. Only their tiles' places are held in memory, since a
// withdrawn scene needn't fit in --max-cells.
import ./folder { Folder }
import ./pieces { Place }
import ./scenes { Scene }

pub type Losses { withdrawn_at: Map<Place, List<Text>> = Map() }

pub fn Losses.new() -> Losses { Losses {} }

pub fn Losses.load(home: Folder, withdrawn: Set<Text>) -> Losses {
  var losses = Losses {}
  for name in withdrawn {
    for place in home.losses(name) { losses.withdrawn_at.get_or_insert(place, []).push(name) }
  }

  losses
}

pub fn Losses.is_empty(self) -> Bool { @withdrawn_at.is_empty() }

// The tiles where a scene's footprint covers an emptied cell.
pub fn Losses.covered_by(self, home: Folder, scene: Scene) -> Set<Place> {
  var covered = Set<Place>()
  for place, names in @withdrawn_at {
    if not scene.touches(place, home.tile_size) { continue }
    if names.any(name => scene.covers_any(home.read_loss(name, place), place, home.tile_size)) {
      covered.add(place)
    }
  }

  covered
}
