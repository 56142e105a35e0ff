import server/scenarios { close, move_clock, power_loss, send_sigterm, start }
import ./client {
  abandon, ask, create, deliver, flags, piece, pieces_held, send, site_token,
  three_who_rank_differently, trials_are_zero, tried, with_hold, with_server,
}

with scenarios

test "the policy is odds until it's switched, and a switch survives a power failure" {
  name = each(Policy.all).name
  with_server(4, () => {
    expect ask("POLICY") == "OK odds"
    expect ask("POLICY {name}") == "OK {name}"
    power_loss()
    start([])
    expect ask("POLICY") == "OK {name}"
  })
}

test "each policy trims in its own order, and a switch changes nothing else" {
  (name, expected) = each(("odds", [1, 1, 3]), ("soon", [1, 2, 2]), ("idle", [0, 2, 3]))
  with_hold(0s, () => {
    away = three_who_rank_differently()
    shown = (ask("REPORT"), ask("ODDS"), ask("TRIALS"))
    expect ask("POLICY {name}") == "OK {name}"
    expect (ask("REPORT"), ask("ODDS"), ask("TRIALS")) == shown

    deliver("di", 5)
    expect pieces_held(away) == expected
    expect away[1].open() == "OK {expected[1] * piece} 262144 65536 0"
    expect tried("lost") == "{(2 - expected[1]) * piece} 65536 0 0 0"
    expect tried("setbacks") == "{2 - expected[1]} 1 0 0 0"
  })
}

test "the trim at a restart goes by the chosen policy" {
  with_hold(0s, () => {
    away = three_who_rank_differently()
    expect ask("POLICY soon") == "OK soon"
    send_sigterm()
    start(flags(4 * piece) + ["--hold", "0s"])
    expect pieces_held(away) == [1, 2, 1]
    expect tried("discarded") == "131072 131072 131072 131072 196608"
  })
}

test "so does the rest of a long trim" {
  with_server(300, () => {
    regular = abandon("regular", 3, of: 4)
    move_clock(2h)
    regular.finish()
    expect ask("RELEASE {regular.id}") == "OK"

    // Ann is in the regular's cohort, so `odds` begins with Bo although she left first.
    away = [abandon("ann", 30, of: 40), abandon("bo", 150, of: 250)]
    large = create("large", 260 * piece)
    move_clock(1h)
    expect send("operator", "AUTH {site_token}") == "OK"
    large.begin_opening()
    expect send("operator", "POLICY idle") == "OK idle"
    expect large.await_reply() == "OK 0 {large.size} 65536 900"
    expect pieces_held(away) == [30 - 12, 150 - 128]
  })
}

test "no policy and no switch trims an upload that's active or held" {
  is_active = each(false, true)
  with_hold(15m, () => {
    (ann, bo) = (create("ann", 8 * piece), create("bo", 8 * piece))
    ann.send_up_to(6)
    if not is_active { expect ann.pause() == "OK 393216" }
    for name in ["soon", "idle", "odds"] {
      expect ask("POLICY {name}") == "OK {name}"
      expect bo.open() == "ERR full"
      expect ann.pieces_held() == 6 and trials_are_zero()
    }
  })
}

test "a wrong line changes neither the policy nor any figure, and nor does one without a token" {
  with_hold(0s, () => {
    _ = three_who_rank_differently()
    deliver("di", 5)
    lines = ["POLICY", "POLICY idle", "TRIALS", "TRIALS reset"]
    senders = lines.map(line => create("sender of {line}", 5))
    for sender in senders { sender.send_up_to(0) }
    shown = ask("TRIALS")
    for line in ["POLICY oldest", "POLICY IDLE", "POLICY soon idle", "TRIALS 7", "TRIALS reset 7"] {
      expect ask(line) == "ERR syntax"
    }

    for i, line in lines {
      expect send("stranger", line) == "ERR syntax"
      close("stranger")
      expect send(senders[i].name, line) == "ERR syntax"
    }

    expect (ask("POLICY"), ask("TRIALS")) == ("OK odds", shown)
  })
}

expect per_policy(policy => policy)[..] == Policy.all[..]
