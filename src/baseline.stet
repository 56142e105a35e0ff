// Runs the baseline on paper. It drops whole uploads, the longest idle first. It has the same
// holding area as the real server, keeps the same promises, and sees every sender leave and return
// at the same point.
import ./state { State }
import ./trimming
import ./upload { piece_size }

// Drops uploads until the baseline fits in the holding area.
pub fn fit(edit state: State, now: Moment) {
  claim state.spares(old state, now) and state.has_same_pieces(old state)
  claim state.area() == (old state).area()
  claim if (old state).fits_area() { state.fits_area() }
  claim if (old state).has_its_pieces() { state.has_its_pieces() }

  var left = state.baseline_excess().ceil_div(piece_size)
  if left <= 0 { return }
  for candidate in oldest(state, left, now) {
    state.drop_from_baseline(candidate.id)
    left -= candidate.pieces
    if left <= 0 { break }
  }
}

// The uploads that may be dropped, the longest idle first, as far as that many pieces at least.
fn oldest(state: State, pieces: Int, now: Moment) -> List<trimming.Candidate> {
  candidates = state.holds_in_use().flat_map(hold => {
    group = state.uploads.all_by(it => it.away_in_baseline).under(hold)
    trimming.longest_idle(group, hold, pieces, now, row => row.baseline_room() / piece_size)
  })

  candidates.sorted_by(it => it.left_at)
}
