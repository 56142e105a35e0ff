// A sender is held for the time in force as their attempt ends, or for the one that their OPEN gave
// if that's longer.
import tasks
import server/scenarios { close, kill, move_clock, set_disk_fault, start, wait }
import ../client {
  abandon, ask, create, flags, piece, send, site_token, trials_are_zero, tried, Video, with_hold,
  with_server,
}
import ./helpers { ann_and_bo, expect_held_until, restart_after, Stop }

with scenarios

test "a shorter time lets a later sender be trimmed sooner" {
  with_hold(15m, () => {
    expect ask("HOLD 0") == "OK 0"
    ann = create("ann", 8 * piece)
    expect ann.open() == "OK 0 524288 65536 0"
    for index in 0..6 { expect ann.put(index) == "OK {(index + 1) * piece}" }
    expect ann.pause() == "OK 393216"
    expect create("bo", 8 * piece).open() == "OK 0 524288 65536 0"
    expect ann.status() == "OK away 131072 524288"
  })
}

test "a longer time holds a sender who is connected as it changes, on paper too" {
  with_hold(0s, () => {
    (ann, bo) = ann_and_bo()
    expect ask("HOLD 600") == "OK 600"
    expect ann.put(6) == "OK 458752"
    expect ann.pause() == "OK 458752"
    end = Clock.now() + 600s
    expect trials_are_zero()
    expect_held_until(end, ann, bo, told: 600, pieces: 7)
    expect tried("discarded") == "327680 327680 327680 327680 458752"
  })
}

test "it doesn't hold one who has already left" {
  with_hold(0s, () => {
    (ann, bo) = ann_and_bo()
    expect ann.pause() == "OK 393216"
    expect ask("HOLD 600") == "OK 600"
    expect bo.open() == "OK 0 524288 65536 600"
    expect ann.status() == "OK away 131072 524288"
  })
}

test "a sender gets the time in force as they leave, and not the longest that there has been" {
  with_hold(0s, () => {
    (_, bo) = ann_and_bo()
    expect (ask("HOLD 600"), ask("HOLD 5")) == ("OK 600", "OK 5")
    close("ann")
    wait(1s)
    expect bo.open() == "ERR full"
    wait(5s)
    expect bo.open() == "OK 0 524288 65536 5"
  })
}

test "a restart brings back the setting, but whoever was cut off gets the time then in force" {
  stop = each(Stop.crash, Stop.shutdown)
  with_hold(0s, () => {
    (ann, bo) = ann_and_bo()
    expect ask("HOLD 600") == "OK 600"
    restart_after(stop, 1h)
    end = Clock.now() + 600s
    expect ask("HOLD") == "OK 0"
    expect_held_until(end, ann, bo, told: 0)
  })
}

test "a promise outlasts a crash, and a restart with a shorter holding time" {
  with_server(2, () => {
    create("ann", 2 * piece).send_up_to(1)
    kill()
    move_clock(1h)
    start(flags(2 * piece) + ["--hold", "0s"])
    bo = create("bo", 2 * piece)
    move_clock(14m)
    expect bo.open() == "ERR full"
    move_clock(1m)
    expect bo.open() == "OK 0 131072 65536 0"
  })
}

type Ending = pause | hang_up | silence | wrong_line | crash | shutdown

test "however an attempt ends, its sender gets a longer time, and keeps a promise over a shorter one" {
  (ending, (told, changed)) = (each(Ending.all), each((1m, 4m), (4m, 0s)))
  with_hold(told, () => {
    (ann, bo) = ann_and_bo()
    expect ask("HOLD {changed.seconds()}") == "OK {changed.seconds()}"
    match ending {
      :pause => expect ann.pause() == "OK 393216"
      :hang_up => close("ann")
      :silence => wait(62s)
      :wrong_line => expect send("ann", "HOLD 0") == "ERR syntax"
      :crash => restart_after(:power_failure, 1h, flags(10 * piece) + ["--hold", "10m"])
      :shutdown => restart_after(:shutdown, 1h, flags(10 * piece) + ["--hold", "10m"])
    }

    wait(100ms)
    end = Clock.now() + 4m
    in_force = if ending is :crash | :shutdown { 10m } else { changed }
    expect trials_are_zero()
    expect_held_until(end, ann, bo, told: in_force.seconds(), margin: 3s)
  })
}

test "a time that OPEN gave is a promise even if HOLD had set it, until another attempt replaces it" {
  reopens = each(false, true)
  with_hold(0s, () => {
    expect ask("HOLD 240") == "OK 240"
    (ann, bo) = ann_and_bo()
    expect ask("HOLD 60") == "OK 60"
    if reopens {
      expect send("ann-again", "OPEN {ann.ticket}") == "OK 393216 524288 65536 60"
      expect ask("HOLD 0") == "OK 0"
      expect Video { ..ann, name: "ann-again" }.put(6) == "OK 458752"
      close("ann-again")
    }

    close("ann")
    wait(100ms)
    left_at = Clock.now()
    expect trials_are_zero()
    if reopens {
      expect_held_until(left_at + 1m, ann, bo, told: 0, pieces: 7)
    } else {
      expect_held_until(left_at + 4m, ann, bo, told: 60)
    }
  })
}

// ## Faults and races

test "a sender who has left keeps their time, even if a disk fault hid that they had" {
  (is_hidden, seconds) = (each(false, true), each(0, 600))
  with_hold(0s, () => {
    (ann, bo) = ann_and_bo()
    expect ask("HOLD 240") == "OK 240"
    if is_hidden { set_disk_fault(:error) }
    close("ann")
    wait(1s)
    set_disk_fault(:ok)
    expect scenarios.becomes_true(5s, () => ask("HOLD {seconds}") == "OK {seconds}")
    expect ann.status() == "OK {if is_hidden { "active" } else { "away" }} 393216 524288"
    wait(15s)
    expect trials_are_zero()
    expect_held_until(Clock.now() + 4m, ann, bo, told: seconds, margin: 20s)
  })
}

test "a restart on a full disk brings back the setting, and whoever was cut off keeps their time" {
  with_hold(0s, () => {
    (ann, bo) = ann_and_bo()
    expect ask("HOLD 240") == "OK 240"
    kill()
    set_disk_fault(:full)
    start([])
    expect ask("HOLD") == "OK 0"
    set_disk_fault(:ok)
    wait(15s)
    expect trials_are_zero()
    expect_held_until(Clock.now() + 4m, ann, bo, told: 0, margin: 20s)
  })
}

test "a sender who is waiting for room is told the new time, and is held for just that" {
  (earlier, changed) = each((0, 240), (240, 60))
  with_server(300, () => {
    _ = abandon("ann", 290, of: 300)
    (large, rival) = (create("large", 300 * piece), create("rival", 300 * piece))
    move_clock(1h)
    expect ask("HOLD {earlier}") == "OK {earlier}"
    expect send("operator", "AUTH {site_token}") == "OK"
    large.begin_opening()
    expect send("operator", "HOLD {changed}") == "OK {changed}"
    expect large.await_reply() == "OK 0 {large.size} 65536 {changed}"
    set_disk_fault(:ok)
    expect large.put(0) == "OK 65536"
    expect (ask("HOLD 0"), large.pause()) == ("OK 0", "OK 65536")
    end = Clock.now() + 1s * changed
    expect ask("TRIALS reset") == "OK" and trials_are_zero()
    expect_held_until(end, large, rival, told: 0, pieces: 1)
  })
}

test "a sender who opens as two operators change it gets what they were told, or the last change" {
  with_hold(0s, () => {
    (ann, bo) = (create("ann", 8 * piece), create("bo", 10 * piece))
    for name in ["one", "other"] { expect send(name, "AUTH {site_token}") == "OK" }
    replies = simulate(
      only: [],
      () => tasks.all(
        () => ann.open(),
        () => send("one", "HOLD 60"),
        () => send("other", "HOLD 120"),
      ),
    )
    expect (replies.1, replies.2) == ("OK 60", "OK 120")
    told = replies.0.strip_prefix("OK 0 524288 65536 ")?.to_int() else panic("OPEN failed")
    last = ask("HOLD").strip_prefix("OK ")?.to_int() else panic("HOLD failed")
    expect told is 0 | 60 | 120 and last is 60 | 120
    expect (ann.put(0), ann.pause()) == ("OK 65536", "OK 65536")
    end = Clock.now() + 1s * max(told, last)
    expect trials_are_zero()
    expect_held_until(end, ann, bo, told: last, pieces: 1)
  })
}

test "whatever fails during a change, one that was confirmed holds whoever is cut off" {
  set_time_limit(120s)
  with_hold(0s, () => {
    (ann, bo) = (create("ann", 2 * piece), create("bo", 10 * piece))
    ann.send_up_to(1)
    reply = simulate(() => {
      _ = send("operator", "AUTH {site_token}")
      send("operator", "HOLD 240")
    })

    restart_after(:power_failure, 0s)
    end = Clock.now() + 4m
    expect ask("HOLD") == "OK 0"
    if bo.open() == "ERR full" {
      expect trials_are_zero()
      expect_held_until(end, ann, bo, told: 0, pieces: 1, margin: 1m)
    } else {
      expect reply != "OK 240"
    }
  })
}
