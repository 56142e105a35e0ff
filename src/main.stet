import cli
import codec
import net
import system
import tasks
import server/auth_throttle
import server/config
import server/listener
import server/saved_state
import server/saved_state_disk
import ./attempts
import ./connected { Connected, Register }
import ./resizing
import ./sender
import ./staff
import ./state { Startup }
import ./storage { database }
import ./talk
import ./upkeep
import ./upload { HoldTime }

// Whatever is saved as a piece was read from its sender's connection, and is saved as it came.
claim before state.State.add_piece(_, _, _, _, bytes, _) inside sender.receive_piece {
  any listener.Connection.read_exact(_, _) returned received { received == bytes }
}

// An upload is only created, read, released or cancelled for a caller with a valid token.
claim before staff.run(_, _) inside talk.handle_connection {
  auth_throttle.verify_token_text returned :valid(_)
}

claim never uses state.State.read_piece except [staff.run]
claim never uses upload.Upload.release except [staff.run]
claim never uses state.State.create except [staff.run]
claim never uses state.State.cancel except [staff.run]
claim never uses upload.Upload.cancel except [state.State.cancel]

// The same goes for choosing the policy, resetting the trials' figures and changing the holding
// time.
claim never uses state.State.switch_policy except [staff.run]
claim never uses state.State.reset_trial_figures except [staff.run]
claim never uses state.State.change_hold except [staff.run]
claim never uses upload.Upload.change_hold except [state.State.change_hold]

// The holding area only changes its size as the server starts.
claim never uses state.State.resize except [set_capacity]

// Once the server is up, and short of a cancel, an attempt is only ended by its own connection, or
// after that has closed.
claim never uses upload.Upload.leave except [sender.serve, attempts.end_abandoned]
claim never uses upload.Upload.cut_off except [attempts.cut_off_all]

// These start a holding time, so they're only for what the listener runs.
claim never uses upload.Upload.leave except [serve]
claim never uses upload.Upload.start_hold except [serve]

// Only a PUT or a PAUSE gives up an earlier holding time.
claim never uses upload.Upload.drop_earlier_hold except [upload.Upload.add_piece, state.State.pause]
claim never uses state.State.pause except [sender.receive_pieces]

type Capacity = Int where 1 <= it <= 1 << 50

// Holds unfinished uploads, and frees space by trimming those least likely to be resumed. TOKENS
// lists the site's and the operators' tokens, as NAME:TOKEN,NAME:TOKEN.
data Options is cli.Cli {
  listen: net.Address,   // where clients connect
  capacity: Capacity,    // the size of the holding area, in bytes
  hold: HoldTime = 15m,  // how long an upload is safe after its sender leaves, up to 24h
  data: cli.File?,       // the folder that holds the uploads (data by default)
}

pub fn main() {
  system.private_file_modes()  // so that this machine's other users can't read what it saves
  options = cli.read<Options>("uploads")
  tokens = config.tokens_from_env("TOKENS")
  folder: Path = options.data?.path() else "data"
  with saved_state.Store = saved_state_disk.open_in(database, folder), Connected = Register() {
    database.upkeep().run(() => {
      attempts.cut_off_all()
      set_capacity(options.capacity)
      serve(options.listen, tokens, Startup { id: codec.hex(Random.bytes(16)), hold: options.hold })
    })
  }
}

fn set_capacity(capacity: Capacity) {
  while database.state().capacity != capacity {
    storage.change_even_if_full(
      (state, tx) => resizing.step_toward(edit state, capacity, tx.now)
    ) catch :full {
      fail config.invalid("--capacity", "is too small for the uploads that have to be kept")
    }
  }
}

fn serve(address: net.Address, tokens: config.Tokens, startup: Startup) {
  has_listened = listener.serve(
    address.host,
    address.port,
    talk.options,
    port => {
      Console.line("listening on {address.line_with_port(port)}")
      upkeep.start_holding_times()
    },
    connection => talk.handle_connection(edit connection, tokens, startup),
    talk.send_goodbye,
    background: upkeep.run,
  )
  if not has_listened { tasks.quit(1) }
}
