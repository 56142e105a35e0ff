// Handles one connection, whose first line says who is calling.
import net
import tasks
import server/config
import server/listener
import ./protocol
import ./rejection { Rejection }
import ./staff

pub const options: listener.Options = listener.Options { shutdown_timeout: 4s }

// A rejection that gets this far closes the connection, so that what follows it never runs.
pub fn handle_connection(edit connection: listener.Connection, tokens: config.Tokens) {
  {
    match protocol.parse_greeting(protocol.next_line(edit connection)) {
      :auth(token) => staff.serve(edit connection, token, tokens)
    }
  } catch Rejection(reason) {
    connection.send("ERR {reason.name}\n")
  }
}

pub fn send_goodbye(socket: net.Conn, reason: listener.EndReason) {
  match reason {
    :full => _ = Net.write(socket, "ERR busy\n")
    :too_long => _ = Net.write(socket, "ERR syntax\n")
    :draining | :idle | :stopped(_) | :closed | :aborted => {}
  }
}
