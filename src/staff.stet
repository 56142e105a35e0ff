// Talks to the classifieds site or to an operator.
import server/auth_throttle
import server/config
import server/listener
import ./attempts
import ./policy { Policy }
import ./protocol { StaffCommand }
import ./rejection { Rejection }
import ./reports
import ./state { Startup, State }
import ./storage { database }
import ./ticket { UploadId }
import ./upload { AttemptId, HoldTime, UploadSize }

const max_listed = 1_000

pub fn serve(
  edit connection: listener.Connection,
  token: Str,
  tokens: config.Tokens,
  startup: Startup,
) {
  if auth_throttle.verify_token_text(connection.socket, token, tokens) is not :valid(_) {
    fail Rejection.denied
  }

  connection.send("OK\n")
  loop {
    command = protocol.parse_staff_command(protocol.next_line(edit connection))
    reply = run(command, startup) catch reason { line("ERR {reason.name}") }
    connection.send(reply)
  }
}

// Returns the reply.
fn run(command: StaffCommand, startup: Startup) -> List<u8> {
  claim before State.cancel(_, cancelled, _) { command is :cancel(named) and named == cancelled }

  match command {
    :create(size) => create_upload(UploadSize.of(size) else fail Rejection.size)
    :status(id) => {
      found = database.state().upload(id)
      line("OK {found.phase.word()} {found.stored()} {found.size}")
    }
    :finished =>
      listing(database.state().finished_uploads(max_listed).map(((id, row)) => "{id} {row.size}"))
    :read_piece(id, offset) => {
      bytes = storage.read_piece(id, offset)
      concat(["OK {bytes.size}\n", bytes])
    }
    :release(id) => release_upload(id)
    :cancel(id) => cancel_upload(id)
    :report => listing(reports.summary(database.state()))
    :odds => listing(reports.odds_table(database.state(), Clock.now()))
    :policy => line("OK {database.state().policy.name}")
    :switch_policy(chosen) => switch_policy(chosen)
    :trials => listing(reports.trials(database.state()))
    :reset_trials => reset_trials()
    :hold => line("OK {database.state().hold_in_force(startup).seconds()}")
    :change_hold(hold) => change_hold(hold, startup)
  }
}

fn create_upload(size: UploadSize) -> List<u8> {
  new_ticket = ticket.new_ticket()
  id = new_ticket.upload_id()
  storage.change((state, tx) => state.create(id, size, tx.now))
  line("OK {id} {Text(new_ticket)}")
}

fn release_upload(id: UploadId) -> List<u8> {
  storage.change_even_if_full((state, tx) => state.release(id, tx.now))
  clear(id)
  line("OK")
}

fn cancel_upload(id: UploadId) -> List<u8> {
  // It's only confirmed once it's saved and the last piece has gone.
  claim if succeeds {
    State.cancel(id: id) returned _ and State.clear_some(id: id) returned true
  }

  storage.change_even_if_full((state, tx) => state.cancel(id, tx.now))
  clear(id)
  line("OK")
}

// Removes every piece of an unwanted upload. If this is cut short, upkeep removes the rest.
fn clear(id: UploadId) {
  loop {
    is_empty = storage.change_even_if_full((state, tx) => state.clear_some(id, tx.now))
    if is_empty { return }
  }
}

fn switch_policy(chosen: Policy) -> List<u8> {
  storage.change_even_if_full((state, _) => state.switch_policy(chosen))
  line("OK {chosen.name}")
}

fn reset_trials() -> List<u8> {
  storage.change_even_if_full((state, _) => state.reset_trial_figures())
  line("OK")
}

fn change_hold(hold: HoldTime, startup: Startup) -> List<u8> {
  var gone = Set<AttemptId>()
  attempts.each_abandoned((_, attempt) => { gone.add(attempt) })
  storage.change_even_if_full((state, _) => state.change_hold(startup, hold, gone))
  line("OK {hold.seconds()}")
}

fn line(text: Str) -> List<u8> { concat([text, "\n"]) }

fn listing(lines: [Text]) -> List<u8> {
  line("OK {lines.size}") + lines.flat_map(text => line(text))
}
