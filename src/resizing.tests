import ./bare
import ./upload { piece_size }

const left_at = Moment.epoch()

// The area has room for a million pieces. Ten senders have left after one, with no holding time,
// and one with an hour's.
fn after_leaving() -> State {
  var state = State()
  state.resize(1_000_000 * piece_size)
  for number in 0..=10 {
    bare.abandon(edit state, "{number}", 1, of: 2, left_at, if number == 10 { 1h } else { 0s })
  }

  state
}

test "the trials are trimmed in steps too, even where the server has nothing to trim" {
  var state = after_leaving(), discarded = List<Int>()
  for number in 0..10 { state.trim("{number}", 1, left_at) }
  while state.capacity != piece_size {
    step_toward(edit state, piece_size, left_at, max_on_paper: 3 * piece_size)
    discarded.push(state.scores.recent.trials[0].discarded / piece_size)
  }

  expect discarded == [3, 6, 9, 10]
}

test "nobody is trimmed in an early step toward a size that can't be reached" {
  var state = after_leaving()
  expect step_toward(edit state, piece_size - 1, left_at, max_on_paper: piece_size) fails :full
  expect state.stored == 11 * piece_size and state.capacity == 1_000_000 * piece_size
}

test "a trial that can't fit, since the clock was set back, doesn't keep the area from shrinking" {
  var state = after_leaving()
  for number in 0..=10 { state.trim("{number}", 1, left_at + 1h) }
  for _ in 0..11 {
    step_toward(edit state, 1, left_at - 1h, max_on_paper: piece_size)
  }

  expect state.capacity == 1 and state.trial_excess(:odds) == 11 * piece_size - 1
}
