// Gives the holding area another size, which can take several changes.
import ./state { State }
import ./trials
import ./trimming

// The area gives up what each step frees. Until it has that size, call this again in a new change.
pub fn step_toward(edit state: State, capacity: Size, now: Moment) {
  proof state.owed_is_never_negative()
  is_lowering = capacity < state.capacity
  trimming.make_room(edit state, state.capacity - capacity, now)
  state.resize(max(capacity, state.stored + state.reserved), now)
  if is_lowering { trials.fit(edit state, now) }
}
