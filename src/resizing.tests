import ./admission
import ./upload { piece_size }

const left_at = Moment.epoch()

// The area has room for a million pieces. Ten senders have left after one, with no holding time,
// and one with an hour's.
fn after_leaving() -> State {
  var state = State()
  state.resize(1_000_000 * piece_size)
  for number in 0..=10 {
    (id, hold) = ("{number}", if number == 10 { 1h } else { 0s })
    state.create(id, 2 * piece_size, left_at)
    admission.admit(edit state, id, "only", hold, left_at)
    _ = admission.proceed(edit state, id, "only", left_at)
    _ = state.add_piece(id, "only", 0, "x".repeat(piece_size), left_at)
    state.end_attempt(id, "only", left_at)
  }

  state
}

test "the trials are trimmed in steps too, even where the server has nothing to trim" {
  var state = after_leaving(), discarded = List<Int>()
  for number in 0..10 { state.trim("{number}", 1, left_at) }
  while state.capacity != piece_size {
    step_toward(edit state, piece_size, left_at, max_on_paper: 3 * piece_size)
    discarded.push(state.scores.recent.trials[0].discarded / piece_size)
  }

  expect discarded == [3, 6, 9, 10]
}

test "nobody is trimmed in an early step toward a size that can't be reached" {
  var state = after_leaving()
  expect step_toward(edit state, piece_size - 1, left_at, max_on_paper: piece_size) fails :full
  expect state.stored == 11 * piece_size and state.capacity == 1_000_000 * piece_size
}

test "a trial that can't fit, since the clock was set back, doesn't keep the area from shrinking" {
  var state = after_leaving()
  for number in 0..=10 { state.trim("{number}", 1, left_at + 1h) }
  for _ in 0..11 {
    step_toward(edit state, 1, left_at - 1h, max_on_paper: piece_size)
  }

  expect state.capacity == 1 and state.trial_excess(:odds) == 11 * piece_size - 1
}
