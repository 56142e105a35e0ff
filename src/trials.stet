// Runs every policy on paper. A trial has its own count of each away upload's pieces, and shares
// the real area, promises and history.
import ./policy { Policy }
import ./state { State }
import ./trimming
import ./upload { piece_size }

// Has each trial trim the fewest pieces that make it fit in the holding area.
pub fn fit(edit state: State, now: Moment) {
  claim state.differs_only_in_trials(old state)
  claim if (old state).fits_area() { state.fits_area() }
  claim if (old state).has_its_pieces() { state.has_its_pieces() }
  claim state.spares(old state, now)

  overfull = Policy.all.filter(trial => state.trial_excess(trial) > 0)
  if overfull.is_empty() { return }

  forecast = state.forecast(now)
  for trial in overfull {
    var left = state.trial_excess(trial).ceil_div(piece_size)
    for candidate in trimming.least_promising(state, :trial(trial), forecast, left, now) {
      count = min(candidate.pieces, left)
      state.trim_trial(trial, candidate.id, count, now)
      left -= count
      if left == 0 { break }
    }
  }
}
