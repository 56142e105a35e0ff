// The policy starts with no history, and meets a crowd whose habits it has to learn.
import random
import ./bare
import ./state { State }
import ./upload { piece_size }

test "when those who got furthest tend to return, far less is resent than by dropping the oldest" {
  var state = State(), rng = random.new(1), now = Moment.epoch()
  var returning = List<(Moment, Text)>()
  state.resize(64 * piece_size)
  for number in 0..1_000 {
    now += 20m
    id = "video-{number}"
    has_got_far = rng.below(4) == 0
    bare.abandon(edit state, id, if has_got_far { 6 } else { 3 }, of: 8, now, hold: 15m)
    if rng.below(100) < (if has_got_far { 80 } else { 5 }) {
      returning.push((now + 1h * (2 + rng.below(9)), id))
    }

    for (_, returned) in returning.filter(it => it.0 <= now) {
      bare.finish(edit state, returned, now)
      bare.collect(edit state, returned, now)
    }

    returning.retain(it => it.0 > now)
    while state.do_chore(now) {}
  }

  expect 2 * state.scores.real.lost < state.scores.baseline.lost
}
