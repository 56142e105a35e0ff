import sim
import ./admission
import ./resizing
import ./upload { Attempt }

const attempt = Attempt { id: "only", promised: 0s }

// Lets the sender in if there's room, a piece to each change, and has them send some.
fn visit(edit state: State, id: Text, now: Moment) {
  promised = sim.one_of([0s, 15m, 2h])
  admission.admit(edit state, id, Attempt { ..attempt, promised }, now) catch _ { return }
  while admission.proceed(edit state, id, attempt.id, now, max_pieces: 1).phase is :admitted(_) {}
  for _ in 0..Sim.below(4) {
    row = state.upload(id)
    if row.is_done() { return }
    bytes = List.filled(min(piece_size, row.missing()), u8(0))
    _ = state.add_piece(id, attempt.id, row.stored(), bytes, now)
  }

  if Sim.below(3) > 0 { _ = state.end_attempt(id, attempt.id, now) }
}

// Unlike in the model, senders leave at the same moment, the clock goes back, and upkeep stops
// between clearing an upload and forgetting it.
fn take_any_step(edit state: State, edit now: Moment) {
  id = "video-{Sim.below(16)}"
  if not state.uploads.has(id) {
    state.create(id, (2 + Sim.below(5)) * piece_size - Sim.below(2), now)
  }

  match Sim.below(20) {
    0..=2 => for (finished, _) in state.finished_uploads(99) { state.release(finished, now) }
    3..=5 => now += sim.one_of([-1h, 15m, 2h, 9h, 60h, 100h])
    6..=7 => _ = state.do_chore(now)
    8 => state.cancel(id, now) catch _ {}
    9 => {
      state.end_all_attempts(now)
      capacity = (6 + Sim.below(9)) * piece_size + Sim.below(2)
      while state.capacity != capacity {
        resizing.step_toward(edit state, capacity, now) catch :full { break }
      }
    }
    else => visit(edit state, id, now)
  }
}

test "with only ever one policy, its trial holds what's really stored and has the real figures" {
  simulate(() => {
    var state = State(), now = Moment.epoch()
    chosen = sim.one_of(Policy.all)
    state.switch_policy(chosen)
    state.resize(10 * piece_size, now)
    for _ in 0..200 {
      take_any_step(edit state, edit now)
      expect state.scores.recent.trials[Int(chosen)] == state.scores.policy
      expect state.uploads.all().values().all(row => row.pieces_of(:trial(chosen)) == row.pieces)
    }
  })
}
