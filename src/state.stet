// The saved data. Other modules can read it, but only change it through the methods here.
import server/saved_state
import server/store
import ./rejection { Rejection }
import ./ticket { UploadId }
import ./upload { Upload, UploadSize }

const max_uploads = 1_000_000

pub type State {
  pub readonly uploads: store.Table<UploadId, Upload> = store.Table(max_rows: max_uploads),
}

pub State is store.Tables

pub State is saved_state.Stored {
  fn rules(_before: State, _after: State, edit _tx: saved_state.Tx) {}
}

pub fn State.upload(self, id: UploadId) -> Upload { @uploads.get(id) else fail Rejection.unknown }

pub fn State.create(edit self, id: UploadId, size: UploadSize, now: Moment) {
  if @uploads.size() >= max_uploads { fail Rejection.too_many }
  @uploads.insert(id, Upload { size, since: now })
}
