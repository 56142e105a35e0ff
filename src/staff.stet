// Talks to the classifieds site or to an operator.
import server/auth_throttle
import server/config
import server/listener
import ./protocol { StaffCommand }
import ./rejection { Rejection }
import ./storage { database }
import ./ticket
import ./upload { UploadSize }

pub fn serve(edit connection: listener.Connection, token: Str, tokens: config.Tokens) {
  if auth_throttle.verify_token_text(connection.socket, token, tokens) is not :valid(_) {
    fail Rejection.denied
  }

  connection.send("OK\n")
  loop {
    command = protocol.parse_staff_command(protocol.next_line(edit connection))
    reply = run(command) catch reason { "ERR {reason.name}\n" }
    connection.send(reply)
  }
}

fn run(command: StaffCommand) -> Text {
  match command {
    :create(size) => create(UploadSize.of(size) else fail Rejection.size)
    :status(id) => {
      found = database.state().upload(id)
      "OK {found.phase.word()} {found.stored()} {found.size}\n"
    }
  }
}

fn create(size: UploadSize) -> Text {
  new_ticket = ticket.new_ticket()
  id = new_ticket.upload_id()
  storage.change((state, tx) => state.create(id, size, tx.now))
  "OK {id} {Text(new_ticket)}\n"
}
