// A holding time starts as its sender leaves or, if a stop cut them off, when the server next
// listens.
import tasks
import server/scenarios {
  checkpoint, close, day, kill, listen_at, move_clock, send_sigterm, set_disk_fault, start, wait,
  write_bytes,
}
import ../client { abandon, create, flags, piece, send, Video, with_hold, with_server }
import ../main
import ./helpers { ann_and_bo, expect_held_until, restart_after, Stop }

with scenarios

test "the holding time of a sender whom a shutdown cuts off starts once the server is back" {
  with_hold(3s, () => {
    (ann, bo) = ann_and_bo()
    send_sigterm()
    wait(4s)
    start([])
    expect bo.open() == "ERR full"
    expect ann.status() == "OK away 393216 524288"

    wait(4s)
    expect bo.open() == "OK 0 524288 65536 3"
    expect ann.status() == "OK away 131072 524288"
  })
}

test "that of a sender who paused just before it goes by the clock" {
  with_hold(3s, () => {
    bo = create("bo", 8 * piece)
    ann = abandon("ann", 6, of: 8)
    send_sigterm()
    wait(4s)
    start([])
    expect bo.open() == "OK 0 524288 65536 3"
    expect ann.status() == "OK away 131072 524288"
  })
}

test "a sender who leaves after a jump of the clock still gets the whole holding time" {
  with_server(2, () => {
    ann = create("ann", 2 * piece)
    ann.send_up_to(1)
    move_clock(day * 30)
    wait(20s)
    expect ann.pause() == "OK 65536"
    bo = create("bo", 2 * piece)
    move_clock(14m)
    expect bo.open() == "ERR full"
    expect ann.open() == "OK 65536 131072 65536 900"
  })
}

// ## Every way to be connected as the server stops, and to leave

// Stalls in the middle of a piece, which makes a shutdown wait for as long as it may.
fn Video.stall(self, index: Int) { _ = write_bytes(@name, "PUT {index * piece} 65536\n", 1ms) }

type Activity = silent | in_a_line | in_a_piece | saving_a_piece | taken_over

test "whoever is connected when the server stops has all of their holding time after the restart" {
  (activity, stop) = (each(Activity.all), each(Stop.shutdown, Stop.crash))
  uptime = each(0s, 3s, 6s, 9s)  // With one of these, upkeep has a round during the shutdown.
  with_server(4, () => {
    (ann, slow) = (create("ann", 3 * piece), create("slow", piece))
    ann.send_up_to(1)
    slow.send_up_to(0)
    slow.stall(0)
    wait(uptime)
    match activity {
      :silent => {}
      :in_a_line => _ = write_bytes("ann", "PU", 1ms)
      :in_a_piece => ann.stall(1)
      :saving_a_piece => {
        set_disk_fault(:slow(1s))
        _ = write_bytes("ann", "PUT 65536 65536\n{ann.contents(1)}", 100ms)
      }
      :taken_over => {
        Video { ..ann, name: "ann-again" }.send_up_to(1)
        close("ann")
      }
    }

    restart_after(stop, 1h)
    end = Clock.now() + 15m
    pieces = ann.pieces_held()
    expect pieces == 1 or (pieces == 2 and activity is :saving_a_piece)
    expect_held_until(end, ann, create("rival", 4 * piece), told: 900, pieces: pieces)
  })
}

test "so has a sender who is waiting for room" {
  with_server(700, () => {
    ann = abandon("ann", 1, of: 700)
    _ = abandon("bo", 690, of: 699)
    move_clock(1h)
    ann.begin_opening()
    restart_after(:shutdown, 1h)
    end = Clock.now() + 15m
    expect_held_until(end, ann, create("rival", 700 * piece), told: 900, pieces: 1)
  })
}

test "whoever pauses or hangs up keeps to the clock, even if the shutdown has begun" {
  (pauses, has_begun) = (each(false, true), each(false, true))
  with_server(4, () => {
    ann = create("ann", 3 * piece)
    ann.send_up_to(1)
    ann.stall(1)
    _ = tasks.all(
      () => {
        wait(if has_begun { 0s } else { 2s })
        send_sigterm()
      },
      () => {
        wait(1s)
        if pauses {
          expect send("ann", "{ann.contents(1)}PAUSE") == "OK 131072\nOK 131072"
        } else {
          close("ann")
        }
      },
    )

    move_clock(1h)
    start([])
    expect create("rival", 4 * piece).open() == "OK 0 262144 65536 900"
  })
}

// ## Starts that are slow, or that fail

fn settings(room: Int) -> List<Text> { flags(room * piece) + ["--hold", "2s"] }

fn start_too_small() {
  since = checkpoint()
  start(settings(1))
  expect since.exit_codes() == [2]
}

fn start_with_port_in_use() {
  since = checkpoint()
  listen_at("squatter", 8090)
  start(settings(10))
  expect since.exit_codes() == [1]
  close("squatter")
}

test "a start that takes long to lower the area leaves them their whole time" {
  scenarios.run(main.main, settings: settings(400), () => {
    _ = abandon("large", 390, of: 391)
    wait(3s)
    (ann, bo) = ann_and_bo()
    send_sigterm()
    set_disk_fault(:slow(400ms))
    start(settings(10))
    end = Clock.now() + 2s
    expect bo.open() == "ERR full"
    set_disk_fault(:ok)
    expect_held_until(end, ann, bo, told: 2, margin: 200ms)
  })
}

test "so do starts that exit, because the area is too small for them or the port is in use" {
  with_hold(2s, () => {
    (ann, bo) = ann_and_bo()
    send_sigterm()
    start_too_small()
    wait(3s)
    start_too_small()
    start_with_port_in_use()
    wait(3s)
    start(settings(10))
    expect_held_until(Clock.now() + 2s, ann, bo, told: 2, margin: 200ms)
  })
}

test "a start only needs room for the pieces that they've sent" {
  with_hold(2s, () => {
    (ann, _) = ann_and_bo()
    kill()
    start(settings(6))
    expect ann.status() == "OK away 393216 524288"
  })
}

test "a time of 0 protects nobody from a start" {
  with_hold(0s, () => {
    (ann, _) = ann_and_bo()
    kill()
    start(settings(1))
    expect ann.status() == "OK away 65536 524288"
  })
}

test "once the server has listened, the time runs on while it's down" {
  with_hold(2s, () => {
    (ann, bo) = ann_and_bo()
    kill()
    start([])
    expect bo.open() == "ERR full"
    kill()
    wait(2s)
    start([])
    expect (bo.open(), ann.pieces_held()) == ("OK 0 524288 65536 2", 2)
  })
}

// On this disk a start takes some 12 s. The port is in use, in case it's quicker.
fn start_and_kill(after: Duration) {
  listen_at("squatter", 8090)
  set_disk_fault(:slow(1s), optional: true)
  process = scenarios.start_command("--listen 127.0.0.1:8090 --capacity {9 * piece} --hold 2s")
  wait(after)
  process.signal(:kill)
  expect process.wait_for_exit(10s) is not none
  set_disk_fault(:ok)
  close("squatter")
}

type Downtime = Duration where 0s <= it <= 400h
type Lifetime = Int where 0 <= it <= 12
type Mishap = too_small | port_in_use | killed(seconds: Lifetime)

test "whatever comes between a stop and the next time that it listens, they lose nothing" (
  is_crash: Bool,
  mishaps: [(Mishap, Downtime); 3],
) {
  set_time_limit(120s)
  with_hold(2s, () => {
    (ann, bo) = ann_and_bo()
    if is_crash { kill() } else { send_sigterm() }
    for (mishap, downtime) in mishaps {
      match mishap {
        :too_small => start_too_small()
        :port_in_use => start_with_port_in_use()
        :killed(seconds) => start_and_kill(1s * seconds)
      }

      move_clock(downtime)
    }

    start(settings(10))
    expect_held_until(Clock.now() + 2s, ann, bo, told: 2, margin: 200ms)
    wait(20s)
    expect ann.status() == "OK away 131072 524288"  // Nor have her seven days been spent.
  })
}

test "whatever fails as it starts, they keep their pieces, and their time does run out" {
  set_time_limit(120s)
  with_hold(1h, () => {
    (ann, bo) = (create("ann", 2 * piece), create("bo", 10 * piece))
    ann.send_up_to(1)
    kill()
    simulate(() => start([]))

    wait(1m)
    expect (bo.open(), ann.status()) == ("ERR full", "OK away 65536 131072")
    move_clock(1h)
    expect bo.open() == "OK 0 655360 65536 3600"
  })
}

test "if the disk fails just as it listens, they stay held until that can be saved" {
  with_hold(2s, () => {
    (ann, bo) = ann_and_bo()
    kill()
    start_too_small()
    set_disk_fault(:full)
    start(settings(10))
    wait(5s)
    set_disk_fault(:ok)
    expect (bo.open(), ann.status()) == ("ERR full", "OK away 393216 524288")
    wait(15s)
    expect bo.open() == "OK 0 524288 65536 2"
  })
}
