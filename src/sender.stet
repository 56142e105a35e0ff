// Talks to somebody who is sending a video. Each connection makes one attempt at one upload.
import codec
import server/listener
import ./admission
import ./connected { Connected }
import ./protocol
import ./rejection { Rejection }
import ./state { Startup }
import ./storage
import ./ticket { UploadId }
import ./upload { AttemptId, Upload }

// However the connection ends, dropping this ends its turn.
unique type Turn { upload_id: UploadId, id: AttemptId } cleanup end_turn(upload_id, id)

// A shutdown leaves the attempt for the restart to end, as a crash does, so that the holding time
// doesn't run while the sender can't return.
pub fn end_turn(upload_id: UploadId, attempt: AttemptId) {
  Connected.leave(upload_id, attempt)
  if not listener.is_stopping() { end_attempt(upload_id, attempt) }
}

fn end_attempt(upload_id: UploadId, attempt: AttemptId) {
  // `change` has logged any failure, and upkeep tries again.
  storage.change_even_if_full(
    (state, tx) => state.end_attempt(upload_id, attempt, tx.now)
  ) catch _ {}
}

pub fn serve(edit connection: listener.Connection, id: UploadId, startup: Startup) {
  take_turn(edit connection, id, startup) catch Rejection(reason) {
    // After a cancel, any other reason would only have the sender try again.
    is_cancelled = storage.database.state().uploads.get(id)?.phase is some(:cancelled)
    fail if is_cancelled { Rejection.cancelled } else { reason }
  }
}

fn take_turn(edit connection: listener.Connection, id: UploadId, startup: Startup) {
  attempt = codec.hex(Random.bytes(16))
  if not Connected.join(id, attempt) { fail Rejection.busy }

  // This comes before any change, since one that seems to fail may still be saved.
  turn = Turn { upload_id: id, id: attempt }
  opened = open_upload(id, turn.id, startup)
  if opened.is_done() { return connection.send("DONE\n") }
  hold = opened.attempt()?.promised else panic("a sender who was let in has an attempt")
  connection.send("OK {opened.stored()} {opened.size} {upload.piece_size} {hold.seconds()}\n")
  receive_pieces(edit connection, turn) catch listener.EndReason.closed {
    // Hanging up is the sender's own doing, even during a shutdown.
    as_cleanup(() => end_attempt(id, turn.id))
    fail listener.EndReason.closed
  }
}

// Goes on until the upload is finished or its sender pauses.
fn receive_pieces(edit connection: listener.Connection, turn: Turn) {
  loop {
    connection.flush()  // Don't hold a confirmation back for the pieces that are queued behind it.
    match protocol.parse_sender_command(protocol.next_line(edit connection)) {
      :put(offset, length) => {
        grown = receive_piece(edit connection, turn, offset, length)
        if grown.is_done() { return connection.send("DONE\n") }
        connection.send("OK {grown.stored()}\n")
      }
      :pause => {
        paused =
          storage.change_even_if_full((state, tx) => state.pause(turn.upload_id, turn.id, tx.now))
        return connection.send("OK {paused.stored()}\n")
      }
    }
  }
}

// The reply describes the upload as the last change left it. It's protected from the first one on.
fn open_upload(id: UploadId, attempt: AttemptId, startup: Startup) -> Upload {
  var opened = storage.change((state, tx) => {
    admission.admit(edit state, id, attempt, state.hold_in_force(startup), tx.now)
    admission.proceed(edit state, id, attempt, tx.now)
  })

  while opened.phase is :admitted(_) {
    opened = storage.change((state, tx) => admission.proceed(edit state, id, attempt, tx.now))
  }

  opened
}

fn receive_piece(
  edit connection: listener.Connection,
  turn: Turn,
  offset: Int,
  length: Int,
) -> Upload {
  if not (1 <= length <= upload.piece_size) { fail Rejection.piece }
  bytes = connection.read_exact(length)
  storage.change((state, tx) => state.add_piece(turn.upload_id, turn.id, offset, bytes, tx.now))
}
