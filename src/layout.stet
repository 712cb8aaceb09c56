// The names of everything in a mosaic's folder. Earlier builds' folders have to open, and users'
// scripts rely on these too, so none of them can change.
//
//   grid.json                       the size of a tile
//   TRAY/SCENE.json                 a scene, in one of the six trays
//   tiles/PLACE.json                a published tile
//   receipts/SCENE/PLACE            a piece that has been corrected
//   receipts/SCENE/recalled-for     the tiles that a scene was called back for
//   withdraw/SCENE.txt              a request to withdraw a scene
//   withdrawing/SCENE/PLACE         the cells that a withdrawal under way has emptied
//   withdrawing/.calling-back       the flag for a move from done/ to working/
//   withdrawn/SCENE.txt             a request that has been carried out
import ./pieces { Place }

// The subfolders that hold scenes. A scene only moves to an earlier one if it's called back.
pub type Tray = inbox | working | done | failed | rejected | withdrawn

pub const tiles = "tiles"
pub const withdraw = "withdraw"
pub const withdrawing = "withdrawing"
pub const receipts = "receipts"

pub const grid_file = "grid.json"
pub const calling_back_flag = ".calling-back"

const scene_suffix = ".json"
const tile_suffix = ".json"
const request_suffix = ".txt"
const max_file_name_bytes = 255

pub fn scene_file(scene: Str) -> Text { "{scene}{scene_suffix}" }
pub fn tile_file(place: Place) -> Text { "{place.name()}{tile_suffix}" }
pub fn receipt_file(scene: Str, place: Place) -> Text { "{scene}/{place.name()}" }
pub fn recall_file(scene: Str) -> Text { "{scene}/recalled-for" }
pub fn request_file(scene: Str) -> Text { "{scene}{request_suffix}" }
pub fn loss_file(scene: Str, place: Place) -> Text { "{scene}/{place.name()}" }

// NAME.json.2 and so on, which are no scene's files. The name is cut short if it has to be.
pub fn numbered_file(scene: Str, number: Int) -> Text {
  suffix = "{scene_suffix}.{number}"
  "{scene.first_bytes(max_file_name_bytes - suffix.size)}{suffix}"
}

// A hidden file may be one that's still being copied in.
pub fn is_hidden(file: Str) -> Bool { file.starts_with(".") }

// These go back from a file's name, and return none if it isn't of that kind.
pub fn scene_of(file: Str) -> Text? { visible_stem(file, scene_suffix) }
pub fn requested_scene(file: Str) -> Text? { visible_stem(file, request_suffix) }
pub fn place_of_tile(file: Str) -> Place? { Place.from_name(try file.strip_suffix(tile_suffix)) }

fn visible_stem(file: Str, suffix: Str) -> Text? {
  if is_hidden(file) { none } else { copy try file.strip_suffix(suffix) }
}
