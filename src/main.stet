// Delivers a folder tree to devices with stricter limits on names and sizes. README.md describes
// the protocol.
import cli
import io
import net
import system
import tasks
import server/config
import server/listener
import server/saved_state
import server/saved_state_disk
import ./download
import ./quota { OpenNames, Quotas }
import ./readers { database }
import ./talk
import ./visit { LatestScan, Scans }

// **There's no other way to a download,** or to a reader's names, than by the visit that checks
// their token and saves their new names.
claim never uses download.plan except [visit.plan_and_save]
claim never uses readers.saved_names except [visit.plan_and_save]
claim never uses visit.plan_and_save except [visit.open]

data Options is cli.Cli {
  listen: net.Address,   // where readers connect
  collection: cli.File,  // the folder to deliver
  data: cli.File,        // the folder that keeps each reader's names
}

fn run_listener(address: net.Address, root: Path) {
  has_listened = listener.serve(
    address.host,
    address.port,
    talk.options,
    port => Console.line("listening on {address.line_with_port(port)}"),
    connection => talk.handle_connection(edit connection, root),
    talk.send_goodbye,
  )
  if not has_listened { tasks.quit(1) }
}

// The exit code is 2 for a bad option, 3 if the data is in use, 4 if it's damaged, and 1 for any
// other failure.
fn main() {
  system.private_file_modes()  // so that this machine's other users can't read what it saves
  options = cli.read<Options>("names-that-fit")
  root = options.collection.path()
  if io.is_within(options.data.path(), root) {
    fail config.exit_error(2, "--data is inside --collection, where readers could download it")
  }

  with saved_state.Store = saved_state_disk.open_in(database, options.data.path()) {
    with Scans = LatestScan(root), Quotas = OpenNames() {
      database.upkeep().run(() => run_listener(options.listen, root))
    }
  }
}
