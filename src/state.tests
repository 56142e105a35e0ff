const left_at = Moment.epoch()

// slow/largest.py reaches the real limit.
expect State().uploads.max_rows == 1_000_000

test "no upload is created while the server remembers as many as it can" {
  var state = State { uploads: store.Table(max_rows: 2), capacity: 1 }
  for id in ["ann", "bo"] { state.create(id, 1, left_at) }
  expect state.create("cy", 1, left_at) fails :too_many

  expect state.do_chore(left_at + 168h)
  expect state.create("cy", 1, left_at + 168h) succeeds
}

// ## Breaking each rule in `State.rules` on purpose, which the commands never do

// Returns whether the rules allow this edit, a while after Ann sent one piece of two and left.
fn is_allowed(later: Duration, make_edit: fn(edit State) fails Rejection) -> Bool {
  var before = State {}
  before.resize(2 * piece_size, left_at)
  before.create("ann", 2 * piece_size, left_at)
  _ = before.open("ann", Attempt { id: "first", promised: 15m }, left_at)
  _ = before.add_piece("ann", "first", 0, "x".repeat(piece_size), left_at)
  _ = before.end_attempt("ann", "first", left_at)

  var after = copy before, tx = saved_state.fake_tx("", left_at + later)
  make_edit(edit after)
  saved_state.run_rules(before, after, edit tx)
  tx.broken_rule is none
}

test "an upload can be trimmed from the moment that its holding time ends" {
  expect not is_allowed(15m - 1ms, state => state.trim("ann", 1, left_at + 1h))
  expect is_allowed(15m, state => state.trim("ann", 1, left_at + 1h))
}

test "a holding time can't be cut short" {
  expect not is_allowed(1m, state => {
    _ = state.open("ann", Attempt { id: "second", promised: 0s }, left_at)
    _ = state.end_attempt("ann", "second", left_at)
  })
}

test "the totals have to add up, and to fit" {
  expect not is_allowed(1h, state => { state.stored -= 1 })
  expect not is_allowed(1h, state => { state.reserved += 1 })
  expect not is_allowed(1h, state => { state.capacity = piece_size - 1 })
  expect is_allowed(1h, state => { state.capacity = piece_size })
}
