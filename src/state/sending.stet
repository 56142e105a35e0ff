// An attempt's steps, from its OPEN to its end.
part of state

// Begins an attempt, which is owed its room until `reserve_if_free` finds it.
pub fn State.open(edit self, id: UploadId, attempt: AttemptId, hold: HoldTime, now: Moment) {
  var opened = @upload(id)
  @record_return(opened, now)
  opened.open(attempt, hold, now)
  @save(id, opened)
}

// Makes an admitted upload active, if all that it's owed is free. Returns the upload as it now is.
pub fn State.reserve_if_free(edit self, id: UploadId) -> Upload {
  var waiting = @upload(id)
  if waiting.owed() > @free() { return waiting }
  waiting.activate()
  @save(id, waiting)
  waiting
}

pub fn State.add_piece(
  edit self,
  id: UploadId,
  attempt: AttemptId,
  offset: Int,
  bytes: [u8],
  now: Moment,
) -> Upload {
  claim if succeeds {
    @holds(id, offset, bytes) and result.stored() == offset + bytes.size
  }

  claim if succeeds {
    (old @uploads).row(id) is some(row) and row.is_sent_by(attempt)
  }

  var grown = @upload(id)
  position = grown.pieces
  grown.add_piece(attempt, offset, bytes.size, now)
  @pieces.put((id, position), Piece { bytes })
  @save(id, grown)
  grown
}

// Ends an attempt as its sender asked, which gives up any earlier holding time.
pub fn State.pause(edit self, id: UploadId, attempt: AttemptId, now: Moment) -> Upload {
  var paused = @uploads.get(id) else fail Rejection.ended
  if not paused.is_sent_by(attempt) { fail Rejection.ended }
  paused.drop_earlier_hold()
  paused.leave(now)
  @save(id, paused)
  paused
}

// Ends an attempt whose connection closed without a PAUSE, so any earlier holding time stands.
// Changes nothing if that attempt isn't under way.
pub fn State.end_attempt(edit self, id: UploadId, attempt: AttemptId, now: Moment) {
  var ended = @uploads.get(id) else return
  if not ended.is_sent_by(attempt) { return }
  ended.leave(now)
  @save(id, ended)
}

// Ends the attempts that were under way when the server last stopped.
pub fn State.cut_off_all_attempts(edit self, now: Moment) {
  for (id, _) in @attempts() {
    invariant @counts_same_pieces(old self)

    var ended = @uploads.get(id) else panic("an attempt was just found in the table")
    ended.cut_off(now)
    @save(id, ended)
  }
}

// The attempts that are saved as being under way.
pub fn State.attempts(self) -> List<(UploadId, AttemptId)> {
  @uploads.all_by(it => it.phase).under("active").to_list().map(((id, row)) => {
    attempt = row.attempt() else panic("an active upload has an attempt")
    (id, attempt.id)
  })
}
