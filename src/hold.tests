// Changing the holding time by HOLD.
import server/scenarios { close, kill, move_clock, send_sigterm, start, wait }
import ./client {
  abandon, ask, create, piece, send, site_token, trials_are_zero, tried, Video, with_hold,
  with_server,
}

with scenarios

// The area only has room for Bo once Ann, who has sent six pieces and is connected, is trimmed.
fn ann_and_bo() -> (Video, Video) {
  (ann, bo) = (create("ann", 8 * piece), create("bo", 8 * piece))
  ann.send_up_to(6)
  (ann, bo)
}

test "the holding time is the setting until it's changed, and then OPEN gives the new one" {
  with_server(10, () => {
    expect send("operator", "AUTH {site_token}") == "OK"
    expect send("operator", "HOLD") == "OK 900"
    expect send("operator", "HOLD 60") == "OK 60"
    expect ask("HOLD") == "OK 60"
    expect create("ann", 8 * piece).open() == "OK 0 524288 65536 60"
  })
}

test "it's given in whole seconds, as OPEN gives it" {
  with_hold(1900ms, () => {
    expect ask("HOLD") == "OK 1"
    expect create("ann", 1).open() == "OK 0 1 65536 1"
  })
}

test "a shorter time lets a later sender be trimmed sooner" {
  with_hold(15m, () => {
    expect ask("HOLD 0") == "OK 0"
    ann = create("ann", 8 * piece)
    expect ann.open() == "OK 0 524288 65536 0"
    for index in 0..6 { expect ann.put(index) == "OK {(index + 1) * piece}" }
    expect ann.pause() == "OK 393216"
    expect create("bo", 8 * piece).open() == "OK 0 524288 65536 0"
    expect ann.status() == "OK away 131072 524288"
  })
}

test "a longer time holds a sender who is connected as it changes, on paper too" {
  with_hold(0s, () => {
    (ann, bo) = ann_and_bo()
    expect ask("HOLD 600") == "OK 600"
    expect ann.put(6) == "OK 458752"
    expect ann.pause() == "OK 458752"
    left_at = Clock.now()
    for later in [0s, 599s] {
      move_clock(left_at + later - Clock.now())  // Requests take time too.
      expect bo.open() == "ERR full"
      expect ann.status() == "OK away 458752 524288" and trials_are_zero()
    }

    move_clock(left_at + 600s - Clock.now())
    expect bo.open() == "OK 0 524288 65536 600"
    expect tried("discarded") == "327680 327680 327680 327680 458752"
  })
}

test "it doesn't hold one who has already left" {
  with_hold(0s, () => {
    (ann, bo) = ann_and_bo()
    expect ann.pause() == "OK 393216"
    expect ask("HOLD 600") == "OK 600"
    expect bo.open() == "OK 0 524288 65536 600"
    expect ann.status() == "OK away 131072 524288"
  })
}

test "a sender gets the time in force as they leave, and not the longest that there has been" {
  with_hold(0s, () => {
    (_, bo) = ann_and_bo()
    expect (ask("HOLD 600"), ask("HOLD 5")) == ("OK 600", "OK 5")
    close("ann")
    wait(1s)
    expect bo.open() == "ERR full"
    wait(5s)
    expect bo.open() == "OK 0 524288 65536 5"
  })
}

test "a restart brings back the setting, but whoever was cut off gets the time then in force" {
  is_crash = each(true, false)
  with_hold(0s, () => {
    (_, bo) = ann_and_bo()
    expect ask("HOLD 600") == "OK 600"
    if is_crash { kill() } else { send_sigterm() }
    move_clock(1h)
    start([])
    expect ask("HOLD") == "OK 0"
    move_clock(599s)
    expect bo.open() == "ERR full"
    move_clock(1s)
    expect bo.open() == "OK 0 524288 65536 0"
  })
}

test "a wrong line changes nothing, and without a token the time is neither shown nor changed" {
  with_server(10, () => {
    expect ask("HOLD 86400") == "OK 86400"
    too_long: List<Text> = ["86401", "9223372036854775807", "99999999999999999999"]
    for rest in too_long + ["-1", "15m", "60 60", "+60", "1.5"] {
      expect ask("HOLD {rest}") == "ERR syntax"
    }

    ann = create("ann", 1)
    for line in ["HOLD", "HOLD 60"] {
      expect send("stranger", line) == "ERR syntax"
      close("stranger")
      expect ann.open() == "OK 0 1 65536 86400"
      expect send("ann", line) == "ERR syntax"
    }

    expect ask("HOLD") == "OK 86400"
  })
}

test "a change trims nobody, cuts nobody off, and changes no figure" {
  with_hold(1m, () => {
    _ = abandon("trimmed", 7, of: 8)
    move_clock(1h)
    _ = abandon("held", 2, of: 4)
    ann = create("ann", 3 * piece)
    ann.send_up_to(1)
    shown = (ask("REPORT"), ask("ODDS"), ask("TRIALS"))
    for seconds in [0, 86_400, 60] {
      expect ask("HOLD {seconds}") == "OK {seconds}"
      expect (ask("REPORT"), ask("ODDS"), ask("TRIALS")) == shown
    }

    expect (ann.put(1), ann.put(2)) == ("OK 131072", "DONE")
  })
}
