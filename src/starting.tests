// Starting up doesn't spend the holding time of a sender whom a stop cut off.
import server/scenarios {
  checkpoint, close, kill, listen_at, move_clock, send_sigterm, set_disk_fault, start, wait,
}
import ./client { abandon, create, flags, piece, with_hold }
import ./holding/helpers { ann_and_bo, expect_held_until }
import ./main

with scenarios

fn settings(room: Int) -> List<Text> { flags(room * piece) + ["--hold", "2s"] }

fn start_too_small() {
  since = checkpoint()
  start(settings(1))
  expect since.exit_codes() == [2]
}

fn start_with_port_in_use() {
  since = checkpoint()
  listen_at("squatter", 8090)
  start(settings(10))
  expect since.exit_codes() == [1]
  close("squatter")
}

test "a start that takes long to lower the area leaves them their whole time" {
  scenarios.run(main.main, settings: settings(400), () => {
    _ = abandon("large", 390, of: 391)
    wait(3s)
    (ann, bo) = ann_and_bo()
    send_sigterm()
    set_disk_fault(:slow(400ms))
    start(settings(10))
    end = Clock.now() + 2s
    expect bo.open() == "ERR full"
    set_disk_fault(:ok)
    expect_held_until(end, ann, bo, told: 2, margin: 200ms)
  })
}

test "so do starts that exit, because the area is too small for them or the port is in use" {
  with_hold(2s, () => {
    (ann, bo) = ann_and_bo()
    send_sigterm()
    start_too_small()
    wait(3s)
    start_too_small()
    start_with_port_in_use()
    wait(3s)
    start(settings(10))
    expect_held_until(Clock.now() + 2s, ann, bo, told: 2, margin: 200ms)
  })
}

test "a start only needs room for the pieces that they've sent" {
  with_hold(2s, () => {
    (ann, _) = ann_and_bo()
    kill()
    start(settings(6))
    expect ann.status() == "OK away 393216 524288"
  })
}

test "a time of 0 protects nobody from a start" {
  with_hold(0s, () => {
    (ann, _) = ann_and_bo()
    kill()
    start(settings(1))
    expect ann.status() == "OK away 65536 524288"
  })
}

test "once the server has listened, the time runs on while it's down" {
  with_hold(2s, () => {
    (ann, bo) = ann_and_bo()
    kill()
    start([])
    expect bo.open() == "ERR full"
    kill()
    wait(2s)
    start([])
    expect (bo.open(), ann.pieces_held()) == ("OK 0 524288 65536 2", 2)
  })
}

// On this disk a start takes some 12 s. The port is in use, in case it's quicker.
fn start_and_kill(after: Duration) {
  listen_at("squatter", 8090)
  set_disk_fault(:slow(1s), optional: true)
  process = scenarios.start_command("--listen 127.0.0.1:8090 --capacity {9 * piece} --hold 2s")
  wait(after)
  process.signal(:kill)
  expect process.wait_for_exit(10s) is not none
  set_disk_fault(:ok)
  close("squatter")
}

type Downtime = Duration where 0s <= it <= 400h
type Lifetime = Int where 0 <= it <= 12
type Mishap = too_small | port_in_use | killed(seconds: Lifetime)

test "whatever comes between a stop and the next time that it listens, they lose nothing" (
  is_crash: Bool,
  mishaps: [(Mishap, Downtime); 3],
) {
  set_time_limit(120s)
  with_hold(2s, () => {
    (ann, bo) = ann_and_bo()
    if is_crash { kill() } else { send_sigterm() }
    for (mishap, downtime) in mishaps {
      match mishap {
        :too_small => start_too_small()
        :port_in_use => start_with_port_in_use()
        :killed(seconds) => start_and_kill(1s * seconds)
      }

      move_clock(downtime)
    }

    start(settings(10))
    expect_held_until(Clock.now() + 2s, ann, bo, told: 2, margin: 200ms)
    wait(20s)
    expect ann.status() == "OK away 131072 524288"  // Nor have her seven days been spent.
  })
}

test "whatever fails as it starts, they keep their pieces, and their time does run out" {
  set_time_limit(120s)
  with_hold(1h, () => {
    (ann, bo) = (create("ann", 2 * piece), create("bo", 10 * piece))
    ann.send_up_to(1)
    kill()
    simulate(() => start([]))

    wait(1m)
    expect (bo.open(), ann.status()) == ("ERR full", "OK away 65536 131072")
    move_clock(1h)
    expect bo.open() == "OK 0 655360 65536 3600"
  })
}

test "if the disk fails just as it listens, they stay held until that can be saved" {
  with_hold(2s, () => {
    (ann, bo) = ann_and_bo()
    kill()
    start_too_small()
    set_disk_fault(:full)
    start(settings(10))
    wait(5s)
    set_disk_fault(:ok)
    expect (bo.open(), ann.status()) == ("ERR full", "OK away 393216 524288")
    wait(15s)
    expect bo.open() == "OK 0 524288 65536 2"
  })
}
