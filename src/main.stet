import cli
import net
import system
import tasks
import server/config
import server/listener
import server/saved_state
import server/saved_state_disk
import ./storage { database }
import ./talk
import ./upkeep

type Capacity = Size where it > 0

// Holds unfinished uploads, and frees space by trimming those least likely to be resumed. TOKENS
// lists the site's and the operators' tokens, as NAME:TOKEN,NAME:TOKEN.
data Options is cli.Cli {
  listen: net.Address,  // where clients connect
  capacity: Capacity,   // the size of the holding area, in bytes
  data: cli.File?,      // the folder that holds the uploads (data by default)
}

pub fn main() {
  system.private_file_modes()  // so that this machine's other users can't read what it saves
  options = cli.read<Options>("uploads")
  tokens = config.tokens_from_env("TOKENS")
  folder: Path = options.data?.path() else "data"
  with saved_state.Store = saved_state_disk.open_in(database, folder) {
    database.upkeep().run(() => {
      upkeep.end_interrupted_attempts()
      set_capacity(options.capacity)
      serve(options.listen, tokens)
    })
  }
}

fn set_capacity(capacity: Capacity) {
  if capacity == database.state().capacity { return }
  storage.change((state, _) => state.resize(capacity)) catch :full {
    fail config.invalid("--capacity", "is too small for the uploads that have to be kept")
  }
}

fn serve(address: net.Address, tokens: config.Tokens) {
  has_listened = listener.serve(
    address.host,
    address.port,
    talk.options,
    port => Console.line("listening on {address.line_with_port(port)}"),
    connection => talk.handle_connection(edit connection, tokens),
    talk.send_goodbye,
    background: upkeep.run,
  )
  if not has_listened { tasks.quit(1) }
}
