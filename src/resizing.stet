// Gives the holding area another size, which can take several changes.
import ./baseline
import ./policy { Policy }
import ./rejection { Rejection }
import ./state { State }
import ./trials
import ./trimming
import ./upload

// The area gives up what each step frees. Until it has that size, call this again in a new change.
// The first step fails, and changes nothing, if what has to be kept won't fit.
//
// A trial may hold far more than the server, and the store limits the rows that a change edits. So
// no step has a trial trim more than `max_on_paper` bytes, which is what one sender can need.
pub fn step_toward(
  edit state: State,
  capacity: Size,
  now: Moment,
  max_on_paper: upload.UploadSize = upload.max_size,
) {
  proof state.owed_is_never_negative()
  if capacity >= state.capacity {
    state.resize(capacity)
    return baseline.fit(edit state, now)
  }

  if not trimming.can_free(state, state.capacity - capacity, none, now) { fail Rejection.full }

  var spare = state.capacity
  for trial in Policy.all { spare = min(spare, max(-state.trial_excess(trial), 0)) }
  goal = max(capacity, state.capacity - spare - max_on_paper)
  trimming.make_room(edit state, state.capacity - goal, now)
  state.resize(max(goal, state.stored + state.reserved))
  baseline.fit(edit state, now)
  trials.fit(edit state, now)
}
