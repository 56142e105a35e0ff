// Handles one connection, whose first line says who is calling.
import net
import tasks
import server/config
import server/listener
import ./protocol
import ./rejection { Rejection }
import ./sender
import ./staff
import ./state { Startup }
import ./upload

pub const options: listener.Options = listener.Options {
  idle_timeout: 60s,
  request_read_timeout: 2m,  // so that a sender can't keep a reservation by trickling bytes
  shutdown_timeout: 4s,
  files_per_connection: 0,
  memory_per_connection: 4 * upload.piece_size,
}

// A rejection that gets this far closes the connection, so that what follows it never runs.
pub fn handle_connection(
  edit connection: listener.Connection,
  tokens: config.Tokens,
  startup: Startup,
) {
  {
    match protocol.parse_greeting(protocol.next_line(edit connection)) {
      :open(ticket) => sender.serve(edit connection, ticket.upload_id(), startup)
      :auth(token) => staff.serve(edit connection, token, tokens, startup)
    }
  } catch Rejection(reason) {
    connection.send("ERR {reason.name}\n")
  }
}

pub fn send_goodbye(socket: net.Conn, reason: listener.EndReason) {
  match reason {
    :full => _ = Net.write(socket, "ERR busy\n")
    :too_long => _ = Net.write(socket, "ERR syntax\n")
    :draining | :idle | :stopped(_) | :closed | :aborted => {}
  }
}
