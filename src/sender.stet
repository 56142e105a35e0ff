// Talks to somebody who is sending a video. Each connection makes one attempt at one upload.
import codec
import server/listener
import ./protocol
import ./rejection { Rejection }
import ./storage
import ./ticket { UploadId }
import ./upload { AttemptId, Upload }

// However the connection ends, dropping this ends its attempt.
unique type Attempt { upload_id: UploadId, id: AttemptId } cleanup end_attempt(upload_id, id)

fn end_attempt(upload_id: UploadId, attempt: AttemptId) {
  // `change` has logged any failure, and upkeep ends an attempt that has gone silent.
  _ = storage.change((state, tx) => {
    tx.allow_when_full()
    state.end_attempt(upload_id, attempt, tx.now)
  }) catch _ {}
}

pub fn serve(edit connection: listener.Connection, id: UploadId) {
  // This comes first, since a change that seems to fail may still be saved.
  attempt = Attempt { upload_id: id, id: codec.hex(Random.bytes(16)) }
  opened = storage.change((state, tx) => state.open(id, attempt.id, tx.now))
  if opened.is_done() { return connection.send("DONE\n") }
  connection.send("OK {opened.stored()} {opened.size} {upload.piece_size}\n")

  loop {
    connection.flush()  // Don't hold a confirmation back for the pieces that are queued behind it.
    match protocol.parse_sender_command(protocol.next_line(edit connection)) {
      :put(offset, length) => {
        grown = receive_piece(edit connection, attempt, offset, length)
        if grown.is_done() { return connection.send("DONE\n") }
        connection.send("OK {grown.stored()}\n")
      }
      :pause => {
        paused = storage.change((state, tx) => {
          tx.allow_when_full()
          state.end_attempt(id, attempt.id, tx.now) else fail Rejection.ended
        })

        return connection.send("OK {paused.stored()}\n")
      }
    }
  }
}

fn receive_piece(
  edit connection: listener.Connection,
  attempt: Attempt,
  offset: Int,
  length: Int,
) -> Upload {
  if not (1 <= length <= upload.piece_size) { fail Rejection.piece }
  bytes = connection.read_exact(length)
  storage.change(
    (state, tx) => state.add_piece(attempt.upload_id, attempt.id, offset, bytes, tx.now)
  )
}
