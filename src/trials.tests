import sim
import tasks
import server/scenarios { day, kill, move_clock, power_loss, start, wait }
import ./admission
import ./bare
import ./client {
  abandon, ask, create, deliver, piece, pieces_held, reported, three_who_rank_differently,
  trials_are_zero, tried, Video, with_hold,
}
import ./resizing

with scenarios

test "TRIALS shows what each policy would have cost" {
  with_hold(0s, () => {
    away = three_who_rank_differently()
    expect trials_are_zero()
    expect (reported("returns"), reported("saved")) == ("2", "196608 196608")

    deliver("di", 5)
    expect pieces_held(away) == [1, 1, 3]
    expect tried("discarded") == "65536 65536 65536 65536 65536"
    expect away[1].open() == "OK 65536 262144 65536 0"
    expect ask("TRIALS") == """
      OK 6
      returns               1
      compared           real          odds          soon          idle        oldest
      discarded         65536         65536         65536         65536         65536
      saved             65536         65536        131072        131072        131072
      lost              65536         65536             0             0             0
      setbacks              1             1             0             0             0
      """
  })
}

test "a trial trims when it has to, even if the server doesn't" {
  with_hold(0s, () => {
    away = three_who_rank_differently()
    deliver("di", 5)
    expect away[2].cancel() == "OK"
    expect create("ed", 8 * piece).open() == "OK 0 524288 65536 0"
    expect pieces_held(away[..2]) == [1, 1]
    expect tried("discarded") == "65536 65536 131072 65536 65536"
  })
}

test "a reset zeroes the figures for good, and leaves what the trials hold, REPORT and ODDS" {
  with_hold(0s, () => {
    away = three_who_rank_differently()
    deliver("di", 5)
    shown = (ask("REPORT"), ask("ODDS"))
    expect (ask("POLICY idle"), ask("TRIALS reset")) == ("OK idle", "OK")
    kill()
    start([])
    expect ask("POLICY") == "OK idle" and (ask("REPORT"), ask("ODDS")) == shown

    expect away[0].open() == "OK 65536 262144 65536 0"
    power_loss()
    start([])
    expect (tried("returns"), tried("discarded")) == ("1", "0 0 0 0 0")
    expect (tried("saved"), tried("lost")) == ("65536 65536 65536 0 0", "0 0 0 65536 65536")
    expect (reported("returns"), reported("discarded")) == ("3", "65536 65536")
  })
}

test "a sender who leaves again has all of their pieces in every trial" {
  with_hold(0s, () => {
    ann = three_who_rank_differently()[0]
    deliver("di", 5)
    ann.send_up_to(1)
    expect ann.pause() == "OK 65536" and ask("TRIALS reset") == "OK"
    ann.send_up_to(1)
    expect tried("saved") == "65536 65536 65536 65536 65536"
  })
}

test "forgetting frees an upload's room in every trial, and adds to no figure" {
  with_hold(0s, () => {
    away = three_who_rank_differently()
    deliver("di", 7)
    expect pieces_held(away) == [1, 0, 2]  // So Bo's pieces are only in some trials.
    expect ask("TRIALS reset") == "OK"
    move_clock(day * 7)
    wait(20s)
    _ = abandon("ed", 2, of: 3)
    deliver("flo", 8)
    expect trials_are_zero()
  })
}

test "a takeover scores nothing, even in a trial that the clock kept from fitting" {
  with_hold(5m, () => {
    away = three_who_rank_differently()
    move_clock(10m)
    deliver("di", 5)
    expect away[2].cancel() == "OK" and ask("TRIALS reset") == "OK"
    move_clock(-10m)

    // The server has room for Ed. The trial of `soon` hasn't, and Ann and Bo are held again.
    ed = create("ed", 8 * piece)
    expect ed.open() == "OK 0 524288 65536 300"
    move_clock(10m)
    expect Video { ..ed, name: "mobile" }.open() == "OK 0 524288 65536 300"
    expect trials_are_zero()

    expect ed.cancel() == "OK" and create("flo", 8 * piece).open() == "OK 0 524288 65536 300"
    expect tried("discarded") == "0 0 65536 0 0"
  })
}

test "a switch, a reset and two senders at once leave the trials as one order or another would" {
  with_hold(0s, () => {
    away = three_who_rank_differently()
    (di, ed) = (create("di", 3 * piece), create("ed", 2 * piece))
    for name in ["switcher", "resetter"] { _ = client.send(name, "AUTH {client.site_token}") }
    replies = simulate(
      only: [],
      () => tasks.all(
        () => client.send("switcher", "POLICY idle"),
        () => client.send("resetter", "TRIALS reset"),
        () => di.open(),
        () => ed.open(),
      ),
    )
    expect replies == ("OK idle", "OK", "OK 0 196608 65536 0", "OK 0 131072 65536 0")
    expect pieces_held(away) is [1, 1, 3] | [0, 2, 3]
    expect tried("discarded") is "0 0 0 0 0" | "65536 65536 65536 65536 65536"
  })
}

// ## One policy all along

// Lets the sender in if there's room, a piece to each change, and has them send some.
fn make_attempt(edit state: State, id: Text, now: Moment) {
  hold = sim.one_of([0s, 15m, 2h])
  admission.admit(edit state, id, bare.attempt, hold, now) catch _ { return }
  while admission.proceed(edit state, id, bare.attempt, now, max_pieces: 1).phase is :admitted(_) {}
  bare.add_pieces(edit state, id, Sim.below(4), now)
  if Sim.below(3) > 0 { bare.hang_up(edit state, id, now) }
}

// Unlike in the model, senders leave at the same moment, the clock goes back, and upkeep stops
// between clearing an upload and forgetting it.
fn take_any_step(edit state: State, edit now: Moment) {
  id = "video-{Sim.below(16)}"
  if not state.uploads.has(id) {
    state.create(id, (2 + Sim.below(5)) * piece_size - Sim.below(2), now)
  }

  match Sim.below(20) {
    0..=2 => for (finished, _) in state.finished_uploads(99) { state.release(finished, now) }
    3..=5 => now += sim.one_of([-1h, 15m, 2h, 9h, 60h, 100h])
    6..=7 => _ = state.do_chore(now)
    8 => state.cancel(id, now) catch _ {}
    9 => {
      state.cut_off_all_attempts(now)
      capacity = (6 + Sim.below(9)) * piece_size + Sim.below(2)
      while state.capacity != capacity {
        resizing.step_toward(edit state, capacity, now) catch :full { break }
      }

      state.start_holds(now)
    }
    else => make_attempt(edit state, id, now)
  }
}

test "with only ever one policy, its trial holds what's really stored and has the real figures" {
  simulate(() => {
    var state = State(), now = Moment.epoch()
    chosen = sim.one_of(Policy.all)
    state.switch_policy(chosen)
    state.resize(10 * piece_size)
    for _ in 0..200 {
      take_any_step(edit state, edit now)
      expect state.scores.recent.trials[Int(chosen)] == state.scores.real
      expect state.uploads.all().values().all(row => row.pieces_of(:trial(chosen)) == row.pieces)
    }
  })
}

test "a sender who arrives while an upload is being forgotten has the trials trim as the server does" {
  var state = State(), now = Moment.epoch()
  state.resize(4 * piece_size)
  bare.abandon(edit state, "ann", 3, of: 4, now)
  now += 168h
  cleared = each(0..=3)
  _ = state.clear_some("ann", now, max_pieces: cleared)

  bare.arrive(edit state, "bo", 0, of: 4, now)
  expect state.scores.real.discarded == (3 - cleared) * piece_size
  expect state.scores.recent.trials.all(score => score == state.scores.real)
}
