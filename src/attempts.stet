// Ties each attempt to its connection, and ends it once that has gone. Ending one changes nothing
// if its last piece, a PAUSE, a takeover or a cancel already has.
import codec
import server/listener
import ./connected { Connected }
import ./rejection { Rejection }
import ./storage { database }
import ./ticket { UploadId }
import ./upload { AttemptId }

// An attempt that's listed as connected. However the connection ends, dropping this ends it too.
pub unique type LiveAttempt { pub readonly upload_id: UploadId, pub readonly id: AttemptId }
  cleanup disconnect(upload_id, id)

// Call this before the attempt's first change, since one that seems to fail may still be saved.
pub fn connect(upload_id: UploadId) -> LiveAttempt {
  id = codec.hex(Random.bytes(16))
  if not Connected.join(upload_id, id) { fail Rejection.busy }
  LiveAttempt { upload_id, id }
}

fn disconnect(upload_id: UploadId, id: AttemptId) {
  Connected.leave(upload_id, id)
  end_unless_stopping(upload_id, id)
}

// Hanging up is the sender's own doing, so it ends the attempt even during a shutdown.
pub fn LiveAttempt.hang_up(take self) {
  (upload_id, id) = (copy @upload_id, copy @id)
  Connected.leave(upload_id, id)
  @cancel_cleanup()
  as_cleanup(() => end(upload_id, id))
}

// A shutdown leaves the attempt for the restart to cut off, as a crash does, so that the holding
// time doesn't run while the sender can't return.
fn end_unless_stopping(upload_id: UploadId, id: AttemptId) {
  if not listener.is_stopping() { end(upload_id, id) }
}

fn end(upload_id: UploadId, id: AttemptId) {
  // Any failure has been logged, and `end_abandoned` tries again.
  storage.change_even_if_full((state, tx) => state.end_attempt(upload_id, id, tx.now)) catch _ {}
}

// An attempt is abandoned if it's saved as being under way but its connection has gone, as happens
// after a disk fault or during a shutdown.
pub fn each_abandoned(act: fn(UploadId, AttemptId)) {
  for (upload_id, id) in database.state().attempts() {
    if not Connected.has(upload_id, id) { act(upload_id, id) }
  }
}

pub fn end_abandoned() {
  claim before end(of, ended) { last Connected.has(of, ended) returned false }

  each_abandoned((upload_id, id) => end_unless_stopping(upload_id, id))
}

// Call this before listening. The attempts that a crash or a shutdown cut off still have their
// reservations.
pub fn cut_off_all() {
  // Any failure has been logged, and `end_abandoned` then finds these attempts.
  storage.change_even_if_full((state, tx) => state.cut_off_all_attempts(tx.now)) catch _ {}
}
