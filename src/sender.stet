// Talks to somebody who is sending a video. Each connection makes one attempt at one upload.
import server/listener
import ./admission
import ./attempts { LiveAttempt }
import ./protocol
import ./rejection { Rejection }
import ./state { Startup }
import ./storage
import ./ticket { UploadId }
import ./upload { Upload }

pub fn serve(edit connection: listener.Connection, id: UploadId, startup: Startup) {
  make_attempt(edit connection, id, startup) catch Rejection(reason) {
    // After a cancel, any other reason would only have the sender try again.
    is_cancelled = storage.database.state().uploads.get(id)?.phase is some(:cancelled)
    fail if is_cancelled { Rejection.cancelled } else { reason }
  }
}

fn make_attempt(edit connection: listener.Connection, id: UploadId, startup: Startup) {
  attempt = attempts.connect(id)
  opened = open_upload(attempt, startup)
  if opened.is_done() { return connection.send("DONE\n") }
  hold = opened.attempt()?.promised else panic("a sender who was let in has an attempt")
  connection.send("OK {opened.stored()} {opened.size} {upload.piece_size} {hold.seconds()}\n")
  receive_pieces(edit connection, attempt) catch listener.EndReason.closed {
    attempt.hang_up()
    fail listener.EndReason.closed
  }
}

// Goes on until the upload is finished or its sender pauses.
fn receive_pieces(edit connection: listener.Connection, attempt: LiveAttempt) {
  loop {
    connection.flush()  // Don't hold a confirmation back for the pieces that are queued behind it.
    match protocol.parse_sender_command(protocol.next_line(edit connection)) {
      :put(offset, length) => {
        grown = receive_piece(edit connection, attempt, offset, length)
        if grown.is_done() { return connection.send("DONE\n") }
        connection.send("OK {grown.stored()}\n")
      }
      :pause => {
        paused = storage.change_even_if_full(
          (state, tx) => state.pause(attempt.upload_id, attempt.id, tx.now)
        )
        return connection.send("OK {paused.stored()}\n")
      }
    }
  }
}

// The reply describes the upload as the last change left it. It's protected from the first one on.
fn open_upload(attempt: LiveAttempt, startup: Startup) -> Upload {
  (upload_id, id) = (attempt.upload_id, attempt.id)
  var opened = storage.change((state, tx) => {
    admission.admit(edit state, upload_id, id, state.hold_in_force(startup), tx.now)
    admission.proceed(edit state, upload_id, id, tx.now)
  })

  while opened.phase is :admitted(_) {
    opened = storage.change((state, tx) => admission.proceed(edit state, upload_id, id, tx.now))
  }

  opened
}

fn receive_piece(
  edit connection: listener.Connection,
  attempt: LiveAttempt,
  offset: Int,
  length: Int,
) -> Upload {
  if not (1 <= length <= upload.piece_size) { fail Rejection.piece }
  bytes = connection.read_exact(length)
  storage.change(
    (state, tx) => state.add_piece(attempt.upload_id, attempt.id, offset, bytes, tx.now)
  )
}
