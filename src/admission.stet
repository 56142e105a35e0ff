// Lets a sender in. Making room can take several changes, and other senders arrive between them. So
// the first change decides, and from then on the room is owed to the sender whom it admitted.
import ./baseline
import ./rejection { Rejection }
import ./state { pieces_per_change, State }
import ./ticket { UploadId }
import ./trials
import ./trimming
import ./upload { AttemptId, HoldTime, piece_size, Upload }

// Begins an attempt, unless nothing is left to send. `hold` is the holding time in force. Call
// `proceed` next, in the same change.
pub fn admit(edit state: State, id: UploadId, attempt: AttemptId, hold: HoldTime, now: Moment) {
  // A sender is only told to try later if waiting could help, and only told to give up if it can't.
  claim if (old state).uploads.row(id) is some(row) {
    if row.phase is :cancelled {
      fails Rejection.cancelled
    } else if row.size <= old state.capacity {
      never fails Rejection.size
    } else {
      fails Rejection.size or (succeeds and row.phase is :finished | :released)
    }
  }

  claim if fails { identical(state, old state) }
  claim identical(state, old state) or state.has_only_opened(old state, id, now)
  claim if (old state).fits_area() { state.fits_area() }
  claim if (old state).has_its_pieces() { state.has_its_pieces() }

  found = state.upload(id)
  if found.is_done() { return }
  if found.phase is :cancelled { fail Rejection.cancelled }
  if found.size > state.capacity { fail Rejection.size }  // The area has shrunk since its creation.
  is_takeover = found.attempt() is not none
  if not is_takeover and not trimming.can_free(state, state.owed + found.missing(), id, now) {
    fail Rejection.full
  }

  state.open(id, attempt, hold, now)
  baseline.fit(edit state, now)
  if not is_takeover { trials.fit(edit state, now) }
}

// Trims toward the room that the upload is owed, and reserves it once it's all free. Returns the
// upload as it now is. For as long as that's `:admitted`, call this again in a new change.
pub fn proceed(
  edit state: State,
  id: UploadId,
  attempt: AttemptId,
  now: Moment,
  max_pieces: Size = pieces_per_change,
) -> Upload {
  // The sender's reply is made from the result, so it has to describe what's saved.
  claim if succeeds {
    state.uploads.row(id) is some(row) and result.stored() == min(row.pieces * piece_size, row.size)
  }

  claim if succeeds and result.phase is :active(told) {
    state.uploads.row(id) is some(row) and row.phase == :active(told)
  }

  claim if succeeds {
    state.spares_or_activates(old state, id, now) and state.has_no_new_bytes(old state)
  }

  claim if succeeds {
    state.has_only_cleared(old state) or state.has_nothing_to_clear()
  }

  claim if succeeds and (old state).fits_area() {
    state.fits_area()
      and (state.has_only_cleared(old state)
        or state.capacity - state.stored - state.reserved - state.owed < piece_size)
  }

  claim if succeeds and (old state).has_its_pieces() { state.has_its_pieces() }

  found = state.upload(id)
  if found.is_done() { return found }
  if not found.is_sent_by(attempt) { fail Rejection.ended }
  if found.phase is :active(_) { return found }

  // So whatever is trimmed here is for room that's owed.
  prove if state.fits_area() { found.owed() <= state.owed }
  trimming.make_room(edit state, found.owed(), now, max_pieces)
  state.reserve_if_free(id)
}
