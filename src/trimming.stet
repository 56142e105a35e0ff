// Chooses what to trim: the bytes that the policy finds least promising, however large their upload
// is.
import server/store
import ./forecast { Cohort, cohorts, Forecast }
import ./policy { Holder, Policy }
import ./rejection { Rejection }
import ./state { pieces_per_change, State }
import ./ticket { UploadId }
import ./upload { piece_size, Upload }

pub data Candidate { id: UploadId, cohort: Cohort, left_at: Moment, pieces: Size }

// Removes at most `max_pieces` toward having `needed` bytes free, beginning with what's left of any
// released or cancelled upload. Until that much is free, call it again in a new change. It fails
// without removing anything if that much can't be freed.
pub fn make_room(
  edit state: State,
  needed: Int,
  now: Moment,
  max_pieces: Size = pieces_per_change,
) {
  // It never frees a whole piece more than it was asked for.
  claim if succeeds {
    state.free() <= max((old state).free(), needed + piece_size - 1)
  }

  claim if needed <= (old state).free() { identical(state, old state) }
  claim if succeeds {
    state.capacity == old state.capacity and state.owed == old state.owed
  }

  claim if succeeds {
    state.spares(old state, now) and state.has_no_new_bytes(old state)
  }

  claim if succeeds {
    state.has_only_cleared(old state) or state.has_nothing_to_clear()
  }

  claim if succeeds and (old state).fits_area() { state.fits_area() }
  claim if succeeds and (old state).has_its_pieces() { state.has_its_pieces() }

  if needed <= state.free() { return }
  if not can_free(state, needed, none, now) { fail Rejection.full }

  var left = min(shortfall(state, needed), max_pieces)
  if state.next_to_clear() is some(unwanted) {
    _ = state.clear_some(unwanted, now, left)
    return
  }

  for candidate in least_promising(state, :server, state.forecast(now), left, now) {
    invariant 0 <= left and state.free() + left * piece_size < needed + piece_size
    invariant state.spares(old state, now) and state.has_no_new_bytes(old state)

    count = min(candidate.pieces, left)
    state.trim(candidate.id, count, now)
    left -= count
    if left == 0 { break }
  }
}

// The pieces that have to go before `needed` bytes are free.
fn shortfall(state: State, needed: Int) -> Int { (needed - state.free()).ceil_div(piece_size) }

// Whether clearing and trimming could leave `needed` bytes free, without touching `spared`.
pub fn can_free(state: State, needed: Int, spared: UploadId?, now: Moment) -> Bool {
  var pieces = state.exposed_pieces(now)
  if spared is some(id) and state.uploads.get(id) is some(row) and not row.is_protected(now) {
    pieces -= row.pieces
  }

  needed <= state.free() + state.left_to_clear() + pieces * piece_size
}

// The lowest is trimmed first, and among equals the longest idle. Within a cohort, this never rises
// with idle time.
fn rank(policy: Policy, forecast: Forecast, cohort: Cohort, idle: Duration) -> F64 {
  match policy {
    :odds => forecast.chance(cohort, idle)
    :soon => forecast.returns_per_hour(cohort, idle)
    :idle => 0.0
  }
}

// Within a cohort, the longest idle are the least promising. So there's no need to look past those
// that have enough pieces between them.
pub fn least_promising(
  state: State,
  holder: Holder,
  forecast: Forecast,
  pieces: Int,
  now: Moment,
) -> List<Candidate> {
  order = if holder is :trial(trial) { trial } else { state.policy }
  candidates = state.holds_in_use().flat_map(hold => cohorts.flat_map(cohort => {
    group = state.uploads.all_by(it => it.away_with_pieces).under((holder.key(), hold, cohort))
    longest_idle(group, hold, pieces, now, row => row.pieces_of(holder))
  }))

  candidates.sorted_by(it => (rank(order, forecast, it.cohort, now - it.left_at), it.left_at))
}

// Walks a group of away uploads that all have that `least_hold`, the longest idle first. Returns
// those that may be trimmed, until they have that many pieces between them.
pub fn longest_idle<Key: store.SavedKey>(
  take group: store.Iter<UploadId, Upload, store.InMemory, store.ByIndex<Key>>,
  least_hold: Duration,
  pieces: Int,
  now: Moment,
  pieces_of: fn(Upload) -> Size,
) -> List<Candidate> {
  var candidates = List<Candidate>(), found = 0
  for entry in take group {
    if found >= pieces { break }
    row = entry.value()

    // This one is still held, and so are all the rest, since they left later.
    if now < row.since + least_hold { break }

    // Where `least_hold` was rounded down, this one may still be held although a later one isn't.
    if row.is_protected(now) { continue }

    cohort = row.cohort() else panic("only uploads whose senders are away are in these groups")
    candidates.push(Candidate {
      id: entry.key(),
      cohort,
      left_at: row.since,
      pieces: pieces_of(row),
    })

    found += pieces_of(row)
  }

  candidates
}
