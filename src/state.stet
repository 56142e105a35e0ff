// The saved data. Other modules can read it, but only change it through the methods here and
// in the parts. Whom to let in and whom to trim is decided elsewhere.
part state/indexes, state/rules, state/specs
part state/sending, state/holding, state/clearing, state/history, state/on_paper

import server/saved_state
import server/store
import ./forecast { band_ends, Cohort, Endings, Evidence, Forecast }
import ./policy { holders, per_policy, Policy, policy_count }
import ./rejection { Rejection }
import ./row_rules {
  grows_by_sending, honors_promise, is_trim, moves_in_order, promised_until, remembers,
  spares_protected,
}
import ./score { Recent, Scores }
import ./ticket { UploadId }
import ./upload { piece_size, Attempt, AttemptId, HoldTime, Upload, UploadSize }

const max_uploads = 1_000_000

// A change holds the pieces that it removes in memory, and other changes wait for it. So any more
// than this are removed in several.
pub const pieces_per_change = 128

data Piece { bytes: List<u8> }

pub type State {
  pub readonly uploads: store.Table<UploadId, Upload, store.InMemory, UploadIndexes> =
    store.Table(max_rows: max_uploads),
  pieces: store.Table<(UploadId, Int), Piece, store.OnDisk> = store.Table(),  // by position
  endings: store.Table<Cohort, Endings> = store.Table(),
  pub readonly capacity: Size = 0,  // The size of the holding area, in bytes.
  pub readonly stored: Int = 0,     // This and the next four are totals over the uploads.
  pub readonly reserved: Int = 0,
  pub readonly owed: Int = 0,
  baseline_room: Int = 0,
  trial_surplus: [Int; policy_count] = [0; policy_count],
  pub readonly scores: Scores = Scores {},
  pub readonly policy: Policy = :odds,
  changed_hold: ChangedHold? = none,
}

pub State is store.Tables

pub fn State.new() -> State { State {} }

pub fn State.upload(self, id: UploadId) -> Upload { @uploads.get(id) else fail Rejection.unknown }

pub fn State.create(edit self, id: UploadId, size: UploadSize, now: Moment) {
  if size > @capacity { fail Rejection.size }
  if @uploads.size() >= @uploads.max_rows { fail Rejection.too_many }
  @uploads.insert(id, Upload(size, now))
}

// Replaces an upload's row, and keeps the totals in step.
fn State.save(edit self, id: UploadId, take row: Upload) {
  earlier = @uploads.get(id) else panic("only an upload that was just read is saved")
  @stored += row.stored() - earlier.stored()
  @reserved += row.reserved() - earlier.reserved()
  @owed += row.owed() - earlier.owed()
  @baseline_room += row.baseline_room() - earlier.baseline_room()
  for trial in Policy.all {
    @trial_surplus[Int(trial)] += row.trial_surplus(trial) - earlier.trial_surplus(trial)
  }

  @uploads.put(id, row)
}

// ## The holding area

pub fn State.free(self) -> Int { @capacity - @stored - @reserved }

pub fn State.resize(edit self, capacity: Size) {
  if @stored + @reserved > capacity { fail Rejection.full }
  @capacity = capacity
}

// ## Collecting and cancelling

// Those that have waited longest come first.
pub fn State.finished_uploads(self, limit: Size) -> List<(UploadId, Upload)> {
  @uploads.all_by(it => it.phase).under("finished").limit(limit).to_list()
}

pub fn State.read_piece(self, id: UploadId, offset: Int) -> List<u8> {
  claim if succeeds { @holds(id, offset, result) }

  found = @upload(id)
  if found.phase is :cancelled { fail Rejection.cancelled }
  if not found.is_done() { fail Rejection.unfinished }
  if found.phase is :released { fail Rejection.released }
  if not (0 <= offset < found.size) or offset % piece_size != 0 { fail Rejection.piece }
  piece = @pieces.get((id, offset / piece_size)) else panic("a finished upload has every piece")
  piece.bytes
}

// Ends a finished upload's protection, so that a later change can remove its pieces.
pub fn State.release(edit self, id: UploadId, now: Moment) {
  var released = @upload(id)
  released.release(now)
  @save(id, released)
}

// Frees what's reserved for an unfinished upload or owed to it, and ends its protection, so that a
// later change can remove its pieces.
pub fn State.cancel(edit self, id: UploadId, now: Moment) {
  claim succeeds == ((old @uploads).row(id) is some(row) and row.phase is not :finished | :released)
  claim if succeeds { @uploads.row(id) is some(row) and row.phase is :cancelled }
  claim @uploads.differs_only_at(old @uploads, id) and @scores == old @scores

  found = @upload(id)
  var cancelled = copy found
  cancelled.cancel(now)
  @record_no_return(found)
  @save(id, cancelled)
}

// ## Trimming

pub fn State.switch_policy(edit self, policy: Policy) {
  claim identical(self, State { ..old self, policy })

  @policy = policy
}

pub fn State.trim(edit self, id: UploadId, count: Size, now: Moment) {
  @remove_pieces(id, count, now)
  @scores.add_trim(count * piece_size)
}

// This is the only place where pieces are removed.
fn State.remove_pieces(edit self, id: UploadId, count: Size, now: Moment) {
  claim if succeeds { @free() <= (old self).free() + count * piece_size }
  claim if succeeds {
    @spares(old self, now) and @uploads.differs_only_at(old @uploads, id)
  }

  claim if succeeds { @capacity == old @capacity and @owed == old @owed }
  claim if succeeds and (old self).fits_area() { @fits_area() }
  claim if succeeds and (old self).has_its_pieces() { @has_its_pieces() }
  claim if succeeds { @has_no_new_bytes(old self) }

  var trimmed = @upload(id)
  end = trimmed.pieces
  trimmed.trim(count, now)
  for position in trimmed.pieces..end {
    invariant every other: UploadId, at: Int {
      if other == id and trimmed.pieces <= at < position {
        @pieces.row((other, at)) is none
      } else {
        identical(@pieces.row((other, at)), (old @pieces).row((other, at)))
      }
    }

    @pieces.remove((id, position))
  }

  @save(id, trimmed)
}
