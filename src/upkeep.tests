import server/scenarios { close, day, kill, move_clock, set_disk_fault, start, wait }
import ./client { abandon, ask, create, piece, with_hold, with_server }
import ./main

with scenarios

test "a crash ends every attempt, and frees its reservation" {
  with_server(4, () => {
    ann = create("ann", 4 * piece)
    ann.send_up_to(1)
    kill()
    start([])
    expect ann.status() == "OK away 65536 262144"
    create("bo", 3 * piece).finish()
  })
}

test "an attempt whose end couldn't be saved is ended later" {
  with_server(4, () => {
    ann = create("ann", 4 * piece)
    ann.send_up_to(1)
    set_disk_fault(:error)
    close("ann")
    wait(1s)
    set_disk_fault(:ok)
    wait(6m)
    expect ann.status() == "OK away 65536 262144"
  })
}

test "a slow sender stays active for as long as pieces keep coming" {
  with_server(12, () => {
    ann = create("ann", 12 * piece)
    ann.send_up_to(0)
    for index in 0..11 {
      wait(50s)
      expect ann.put(index) == "OK {(index + 1) * piece}"
    }
  })
}

test "a connected sender isn't trimmed when the clock jumps ahead" {
  scenarios.run(main.main, settings: client.flags(2 * piece) + ["--hold", "0s"], () => {
    (ann, bo) = (create("ann", 2 * piece), create("bo", 2 * piece))
    ann.send_up_to(1)
    move_clock(6m)
    wait(20s)
    expect (bo.open(), ann.pieces_held()) == ("ERR full", 1)
    expect ann.put(1) == "DONE"
  })
}

type Jump = Duration where -1_000h <= it <= 1_000h
type Event = move_clock(Jump) | connect | hang_up | hang_up_unsaved
type Events = List<Event> where it.size <= 8

test "an upload is active just while its sender is connected, whatever the clock does" (
  events: Events,
) {
  set_time_limit(120s)
  with_server(4, () => {
    ann = create("ann", 4 * piece)
    ann.send_up_to(1)
    var is_connected = true
    for event in events {
      match event {
        :move_clock(jump) => move_clock(jump)
        :connect => {
          ann.send_up_to(1)
          is_connected = true
        }
        :hang_up | :hang_up_unsaved => if is_connected {
          if event is :hang_up_unsaved { set_disk_fault(:error) }
          close("ann")
          wait(1s)
          set_disk_fault(:ok)
          is_connected = false
        }
      }

      wait(25s)
      status = ann.status()
      if not is_connected and status == "ERR unknown" { return }  // Its seven days are over.
      expect status == "OK {if is_connected { "active" } else { "away" }} 65536 262144"

      // This keeps the connection from going idle, without adding a piece.
      if is_connected { ann.send_up_to(1) }
    }
  })
}

test "each attempt starts the seven days again, even once every piece has been trimmed" {
  with_server(2, () => {
    ann = abandon("ann", 1, of: 2)
    move_clock(day * 6)
    _ = abandon("bo", 0, of: 2)
    for _ in 0..2 {
      expect ann.open() == "OK 0 131072 65536 900"
      expect ann.pause() == "OK 0"
      move_clock(day * 6)
      wait(20s)
    }

    ann.finish()
    expect ann.arrived_intact()
  })
}

test "an OPEN that's refused for lack of room doesn't" {
  with_hold(0s, () => {
    ann = abandon("ann", 1, of: 8)
    paused_at = Clock.now()
    create("uncollected", 4 * piece).finish()
    for _ in 0..6 {
      move_clock(day)
      expect ann.open() == "ERR full"
    }

    move_clock(paused_at + day * 7 - Clock.now())
    wait(20s)
    expect ann.open() == "ERR unknown"
  })
}

test "an upload is forgotten after seven idle days, unless it's waiting for the site" {
  with_server(4, () => {
    (unopened, away) = (create("ann", 5), create("bo", 2 * piece))
    (finished, released) = (create("cy", piece), create("di", 5))
    away.send_up_to(1)
    close("bo")
    for video in [finished, released] { video.finish() }
    expect ask("RELEASE {released.id}") == "OK"

    move_clock(day * 7 - 1m)
    wait(20s)
    for video in [unopened, away, released] { expect video.status().starts_with("OK") }

    wait(1m)
    for video in [unopened, away, released] { expect video.status() == "ERR unknown" }
    expect away.open() == "ERR unknown"
    expect finished.arrived_intact()
    create("ed", 3 * piece).finish()
  })
}
