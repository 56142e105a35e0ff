// The saved data. Other modules can read it, but only change it through the methods here.
import server/saved_state
import server/store
import ./rejection { Rejection }
import ./ticket { UploadId }
import ./upload { AttemptId, Upload, UploadSize }

const max_uploads = 1_000_000

data Piece { bytes: List<u8> }

pub type State {
  pub readonly uploads: store.Table<UploadId, Upload> = store.Table(max_rows: max_uploads),
  pieces: store.Table<(UploadId, Int), Piece, store.OnDisk> = store.Table(),  // by position
}

pub State is store.Tables

pub State is saved_state.Stored {
  fn rules(_before: State, _after: State, edit _tx: saved_state.Tx) {}
}

pub fn State.upload(self, id: UploadId) -> Upload { @uploads.get(id) else fail Rejection.unknown }

pub fn State.create(edit self, id: UploadId, size: UploadSize, now: Moment) {
  if @uploads.size() >= max_uploads { fail Rejection.too_many }
  @uploads.insert(id, Upload(size, now))
}

// ## Sending

// Begins an attempt, unless nothing is left to send. Returns the upload as it now is.
pub fn State.open(edit self, id: UploadId, attempt: AttemptId, now: Moment) -> Upload {
  var opened = @upload(id)
  if opened.is_done() { return opened }
  opened.open(attempt, now)
  @uploads.put(id, opened)
  opened
}

pub fn State.add_piece(
  edit self,
  id: UploadId,
  attempt: AttemptId,
  offset: Int,
  bytes: [u8],
  now: Moment,
) -> Upload {
  var grown = @upload(id)
  position = grown.pieces
  grown.add_piece(attempt, offset, bytes.size, now)
  @pieces.put((id, position), Piece { bytes })
  @uploads.put(id, grown)
  grown
}

// Returns none, and changes nothing, if that attempt isn't under way.
pub fn State.end_attempt(edit self, id: UploadId, attempt: AttemptId, now: Moment) -> Upload? {
  var paused = try @uploads.get(id)
  if not paused.is_sent_by(attempt) { return none }
  paused.leave(now)
  @uploads.put(id, paused)
  paused
}
