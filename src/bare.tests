// Senders for the tests that work on a bare State, with no server around it. They take the same
// steps as sender.stet does.
import ./admission
import ./state { State }
import ./upload { HoldTime, piece_size }

// Every attempt of theirs has this id.
pub const attempt = "only"

// Opens an unfinished upload whose room can be made in one change. `hold` is the time in force.
pub fn let_in(edit state: State, id: Str, now: Moment, hold: HoldTime = 0s) {
  admission.admit(edit state, id, attempt, hold, now)
  expect admission.proceed(edit state, id, attempt, now).phase is :active(_)
}

// Adds that many pieces, or all that are missing if those are fewer.
pub fn add_pieces(edit state: State, id: Str, count: Int, now: Moment) {
  for _ in 0..count {
    row = state.upload(id)
    if row.is_done() { return }
    bytes = List.filled(min(piece_size, row.missing()), u8(0))
    _ = state.add_piece(id, attempt, row.stored(), bytes, now)
  }
}

pub fn hang_up(edit state: State, id: Str, now: Moment) { state.end_attempt(id, attempt, now) }

// Creates an upload, and sends some of its pieces. Its sender stays connected.
pub fn arrive(edit state: State, id: Str, sent: Int, of: Int, now: Moment, hold: HoldTime = 0s) {
  state.create(id, of * piece_size, now)
  let_in(edit state, id, now, hold)
  add_pieces(edit state, id, sent, now)
}

// The same, but its sender then hangs up.
pub fn abandon(edit state: State, id: Str, sent: Int, of: Int, now: Moment, hold: HoldTime = 0s) {
  arrive(edit state, id, sent, of, now, hold)
  hang_up(edit state, id, now)
}

// Its sender returns, and sends all that's missing.
pub fn finish(edit state: State, id: Str, now: Moment) {
  let_in(edit state, id, now)
  add_pieces(edit state, id, state.upload(id).missing().ceil_div(piece_size), now)
}

// The site releases a finished upload whose pieces can be removed in one change.
pub fn collect(edit state: State, id: Str, now: Moment) {
  state.release(id, now)
  expect state.clear_some(id, now)
}
