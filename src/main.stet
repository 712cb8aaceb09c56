// mosaic FOLDER --helper PROGRAM [--helpers N] [--timeout DURATION] [--retry-after DURATION]
//   [--max-cells N] [--tile-size N] [--once]
import cli
import exec
import io
import sockets
import ./backlog { CellLimit }
import ./folder { Folder }
import ./helpers { Helpers }
import ./schedule { HelperCount }
import ./tiles { TileSize }
import ./worker

// Files are only changed by these, and by the helpers. Only the worker removes a scene, publishes
// or starts a helper.
claim never uses files except [
  files.read,
  io.Folder.open_to_edit,
  Folder.open,
  Folder.move_and_drop_receipts,
  Folder.remove_copy,
  Folder.add_receipt,
  Folder.publish,
  Folder.begin_withdrawal,
  Folder.record_loss,
  Folder.move_back_to_working,
  Folder.mark_unfinished,
  Folder.close_withdrawal,
  exec.start,
]

// No file is changed by its path, which may have come to lead into another folder.
claim never uses files except [
  files.read,
  io.Folder.open_or_create,
  io.Folder.open_to_edit,
  io.Folder.lock,
  io.Folder.make_folders,
  io.Folder.save,
  io.Folder.rename_new,
  io.Folder.remove,
  io.Folder.remove_tree,
  io.Folder.sync,
  exec.start,
]

claim never uses Folder.remove_copy except [worker.run]
claim never uses Folder.publish except [worker.run]
claim never uses exec.start except [worker.run]

// Keeps the tiles in FOLDER/tiles fresh from the scenes that arrive in FOLDER/inbox.
data Options {
  top: cli.File,
  helper: cli.Setting,  // the program that corrects one piece of a scene
  max_helpers: HelperCount = 4,  // how many pieces to correct at once
  timeout: Period = 10m,  // the time limit for each piece
  retry_after: Period = 5m,  // how long a piece waits for its next try
  max_cells: CellLimit = 150_000_000,  // how many cells' worth of scenes to take up at once
  tile_size: TileSize?,  // the cells along a tile's side, which is 64 for a new folder
  once: Bool,  // exit when there's nothing left to do
}

Options is cli.Cli {
  top as "FOLDER"
  helper as "--helper PROGRAM"
  max_helpers as "--helpers N"
  timeout as "--timeout DURATION"
  retry_after as "--retry-after DURATION"
  max_cells as "--max-cells N"
}

type Period = Duration where it > 0s, "must be more than 0s"

fn serve(options: Options) -> u8 {
  home = Folder.open(options.top.path(), options.tile_size)
  pool = Helpers.new(options.helper, options.timeout)
  until: worker.Until = if options.once { :idle } else { :canceled }
  limits = worker.Limits {
    max_helpers: options.max_helpers,
    retry_after: options.retry_after,
    max_cells: options.max_cells,
  }

  trouble = worker.run(home, pool, limits, until)
  var exit_code: u8 = 0
  if trouble.scenes_set_aside > 0 {
    exit_code =
      io.report(3, "mosaic: scenes that failed or were rejected: {trouble.scenes_set_aside}")
  }

  if trouble.unknown_scenes > 0 {
    exit_code = io.report(3, "mosaic: requests that named no scene: {trouble.unknown_scenes}")
  }

  exit_code
}

fn main() -> u8 {
  options = cli.read<Options>("mosaic") catch e { return cli.report(e) }

  // A signal cancels the work, which then needs long enough to stop its helpers.
  (exit_code, received) = sockets.until_signal([:int, :term, :hup], helpers.grace * 2, () => {
    serve(options) catch e { io.report(1, "mosaic: {e}") }
  })

  if received is some(signal) { Signals.exit_with_signal(signal) }
  exit_code
}
