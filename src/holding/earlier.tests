// When a sender opens their upload again, their earlier holding time stands until a PUT or a PAUSE
// succeeds.
import server/scenarios { close, day, move_clock, set_disk_fault, wait }
import ../client {
  abandon, ask, create, flags, piece, send, site_token, Video, with_hold, with_server,
}
import ../main
import ./helpers { ann_and_bo, expect_held_until, restart_after, Stop }

with scenarios

test "an OPEN that's cut off while room is being made leaves the earlier holding time" {
  stop: Stop? = each(some(Stop.crash), some(Stop.power_failure), some(Stop.shutdown), none)
  with_server(700, () => {
    (ann, bo) = (abandon("ann", 6, of: 700), create("bo", 700 * piece))
    paused_at = Clock.now()
    expect ask("HOLD 0") == "OK 0"
    _ = abandon("cy", 689, of: 690)
    ann.begin_opening()
    wait(1s)
    if stop is some(how) {
      restart_after(how, 1m)
    } else {
      set_disk_fault(:error)
      expect ann.await_reply() == "ERR down"
      set_disk_fault(:ok)
      wait(1m)
    }

    expect_held_until(paused_at + 900s, ann, bo, told: if stop is none { 0 } else { 900 })
  })
}

// Ann was told 900 s and paused. 100 s later, that's changed and she opens her upload again.
// Returns her, Bo, and when the 900 s end.
fn back_after_pausing(hold_seconds: Int) -> (Video, Video, Moment) {
  (bo, ann) = (create("bo", 8 * piece), abandon("ann", 6, of: 8))
  end = Clock.now() + 900s
  move_clock(100s)
  expect ask("HOLD {hold_seconds}") == "OK {hold_seconds}"
  expect ann.open() == "OK 393216 524288 65536 {hold_seconds}"
  (ann, bo, end)
}

type Ending = hang_up | hang_up_twice | silence | wrong_line | wrong_piece | half_a_piece

test "so does an attempt that ends with no PUT or PAUSE that succeeded" {
  ending = each(Ending.all)
  with_hold(15m, () => {
    (ann, bo, end) = back_after_pausing(0)
    match ending {
      :hang_up => {}
      :hang_up_twice => expect ann.open() == "OK 393216 524288 65536 0"
      :silence => wait(62s)
      :wrong_line => expect send("ann", "HOLD 0") == "ERR syntax"
      :wrong_piece => expect ann.put(7) == "ERR piece"
      :half_a_piece => expect send("ann", "PUT 393216 65536\nsome of it") == ""
    }

    close("ann")
    expect_held_until(end, ann, bo, told: 0)
  })
}

test "or that a stop ends, and the earlier time runs on while the server is down" {
  stop = each(Stop.all)
  with_hold(15m, () => {
    (ann, bo, end) = back_after_pausing(0)
    restart_after(stop, 1m)
    expect_held_until(end, ann, bo, told: 900)
  })
}

test "the attempt's own time counts if it ends later, even though it's shorter" {
  with_hold(15m, () => {
    (ann, bo, _) = back_after_pausing(850)
    close("ann")
    wait(100ms)
    expect_held_until(Clock.now() + 850s, ann, bo, told: 850)
  })
}

test "a PUT or a PAUSE that succeeds replaces the earlier time" {
  pauses = each(true, false)
  with_hold(15m, () => {
    (ann, bo, _) = back_after_pausing(0)
    if pauses { expect ann.pause() == "OK 393216" } else { expect ann.put(6) == "OK 458752" }
    close("ann")
    expect bo.open() == "OK 0 524288 65536 0"
    expect ann.status() == "OK away 131072 524288"
  })
}

test "after a takeover the earlier time counts from then, whatever the old connection does" {
  with_hold(15m, () => {
    (ann, bo) = ann_and_bo()
    expect ask("HOLD 0") == "OK 0"
    wait(30s)
    expect send("ann-again", "OPEN {ann.ticket}") == "OK 393216 524288 65536 0"
    end = Clock.now() + 900s
    wait(20s)
    if each(false, true) { expect ann.pause() == "ERR ended" }
    close("ann-again")
    expect_held_until(end, ann, bo, told: 0)
  })
}

test "for a sender who was still waiting for room, it's the time that was in force at the takeover" {
  scenarios.run(main.main, settings: flags(700 * piece) + ["--hold", "0s"], () => {
    (ann, bo) = (abandon("ann", 6, of: 700), create("bo", 700 * piece))
    _ = abandon("cy", 689, of: 690)
    expect send("operator", "AUTH {site_token}") == "OK"
    expect send("operator", "HOLD 600") == "OK 600"
    ann.begin_opening()
    again = Video { ..ann, name: "ann-again" }
    again.begin_opening()
    taken_over_at = Clock.now()
    expect send("operator", "HOLD 0") == "OK 0"
    expect ann.await_reply() == "ERR ended"
    expect again.await_reply() == "OK 393216 45875200 65536 0"
    set_disk_fault(:ok)
    close("ann-again")
    expect_held_until(taken_over_at + 600s, ann, bo, told: 0)
  })
}

test "whatever fails during a return, the earlier time stands" {
  set_time_limit(120s)
  with_hold(15m, () => {
    (bo, ann) = (create("bo", 10 * piece), abandon("ann", 1, of: 2))
    end = Clock.now() + 900s
    expect ask("HOLD 0") == "OK 0"
    _ = simulate(() => ann.open())

    restart_after(:power_failure, 1m)
    move_clock(end - 1s - Clock.now())
    expect (bo.open(), ann.pieces_held()) == ("ERR full", 1)
  })
}

test "a PUT or a PAUSE that the disk refuses doesn't replace it" {
  with_hold(15m, () => {
    (ann, bo, end) = back_after_pausing(0)
    set_disk_fault(each(:full, :error))
    expect (if each(true, false) { ann.pause() } else { ann.put(6) }) == "ERR down"
    set_disk_fault(:ok)
    wait(1m)
    expect_held_until(end, ann, bo, told: 0)
  })
}

test "an earlier time that the clock has put far ahead doesn't stop others from being forgotten" {
  with_hold(15m, () => {
    move_clock(day * 30)
    ann = abandon("ann", 6, of: 8)
    move_clock(day * -30)
    ann.send_up_to(6)
    close("ann")
    wait(1s)
    unopened = create("bo", 1)
    move_clock(day * 7)
    wait(20s)
    expect (ann.status(), unopened.status()) == ("OK away 393216 524288", "ERR unknown")
  })
}
