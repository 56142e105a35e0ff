// The policy starts with no history, and meets a crowd whose habits it has to learn.
import random
import ./admission
import ./state { State }
import ./upload { piece_size }

const video_pieces = 8

// The sender goes on until the server holds that many pieces, and then leaves.
fn send(edit state: State, id: Text, pieces: Int, now: Moment) {
  bytes = List.filled(piece_size, u8(0))
  admission.admit(edit state, id, "only", 15m, now)
  for position in admission.proceed(edit state, id, "only", now).pieces..pieces {
    _ = state.add_piece(id, "only", position * piece_size, bytes, now)
  }

  state.end_attempt(id, "only", now)
}

test "when those who got furthest tend to return, far less is resent than by dropping the oldest" {
  var state = State(), rng = random.new(1), now = Moment.epoch()
  var returning = List<(Moment, Text)>()
  state.resize(64 * piece_size)
  for number in 0..1_000 {
    now += 20m
    id = "video-{number}"
    has_got_far = rng.below(4) == 0
    state.create(id, video_pieces * piece_size, now)
    send(edit state, id, if has_got_far { 6 } else { 3 }, now)
    if rng.below(100) < (if has_got_far { 80 } else { 5 }) {
      returning.push((now + 1h * (2 + rng.below(9)), id))
    }

    for (_, returned) in returning.filter(it => it.0 <= now) {
      send(edit state, returned, video_pieces, now)
      state.release(returned, now)
      expect state.clear_some(returned, now)
    }

    returning.retain(it => it.0 > now)
    while state.do_chore(now) {}
  }

  expect 2 * state.scores.policy.lost < state.scores.baseline.lost
}
