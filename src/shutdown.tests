// Whose holding time a shutdown uses up, and whose it doesn't.
import tasks
import server/scenarios {
  close, kill, move_clock, send_sigterm, set_disk_fault, start, wait, write_bytes,
}
import ./client { abandon, create, piece, Video, with_hold, with_server }

with scenarios

test "the holding time of a sender whom a shutdown cuts off starts once the server is back" {
  with_hold(3s, () => {
    (ann, bo) = (create("ann", 8 * piece), create("bo", 8 * piece))
    ann.send_up_to(6)
    send_sigterm()
    wait(4s)
    start([])
    expect bo.open() == "ERR full"
    expect ann.status() == "OK away 393216 524288"

    wait(4s)
    expect bo.open() == "OK 0 524288 65536 3"
    expect ann.status() == "OK away 131072 524288"
  })
}

test "that of a sender who paused just before it goes by the clock" {
  with_hold(3s, () => {
    bo = create("bo", 8 * piece)
    ann = abandon("ann", 6, of: 8)
    send_sigterm()
    wait(4s)
    start([])
    expect bo.open() == "OK 0 524288 65536 3"
    expect ann.status() == "OK away 131072 524288"
  })
}

// ## Every way to be connected as the server stops, and to leave

// Stalls in the middle of a piece, which makes a shutdown wait for as long as it may.
fn Video.stall(self, index: Int) { _ = write_bytes(@name, "PUT {index * piece} 65536\n", 1ms) }

// Starts the server an hour later. Returns how many whole minutes Ann is then safe for.
fn minutes_held(ann: Video, capacity: Int) -> Int {
  set_disk_fault(:ok)
  move_clock(1h)
  start([])
  rival = create("rival", capacity)
  var minutes = 0
  while rival.open() == "ERR full" and minutes < 20 {
    expect ann.pieces_held() > 0
    move_clock(1m)
    minutes += 1
  }

  minutes
}

type Activity = silent | in_a_line | in_a_piece | saving_a_piece | taken_over

test "whoever is connected when the server stops has all of their holding time after the restart" {
  (activity, is_crash) = (each(Activity.all), each(false, true))
  uptime = each(0s, 3s, 6s, 9s)  // With one of these, upkeep has a round during the shutdown.
  with_server(4, () => {
    (ann, slow) = (create("ann", 3 * piece), create("slow", piece))
    ann.send_up_to(1)
    slow.send_up_to(0)
    slow.stall(0)
    wait(uptime)
    match activity {
      :silent => {}
      :in_a_line => _ = write_bytes("ann", "PU", 1ms)
      :in_a_piece => ann.stall(1)
      :saving_a_piece => {
        set_disk_fault(:slow(1s))
        _ = write_bytes("ann", "PUT 65536 65536\n{ann.contents(1)}", 100ms)
      }
      :taken_over => {
        Video { ..ann, name: "ann-again" }.send_up_to(1)
        close("ann")
      }
    }

    if is_crash { kill() } else { send_sigterm() }
    expect minutes_held(ann, 4 * piece) == 15
  })
}

test "so has a sender who is waiting for room" {
  with_server(700, () => {
    ann = abandon("ann", 1, of: 700)
    _ = abandon("bo", 690, of: 699)
    move_clock(1h)
    ann.begin_opening()
    send_sigterm()
    expect minutes_held(ann, 700 * piece) == 15
  })
}

test "whoever pauses or hangs up keeps to the clock, even if the shutdown has begun" {
  (pauses, has_begun) = (each(false, true), each(false, true))
  with_server(4, () => {
    ann = create("ann", 3 * piece)
    ann.send_up_to(1)
    ann.stall(1)
    _ = tasks.all(
      () => {
        wait(if has_begun { 0s } else { 2s })
        send_sigterm()
      },
      () => {
        wait(1s)
        if pauses {
          expect client.send("ann", "{ann.contents(1)}PAUSE") == "OK 131072\nOK 131072"
        } else {
          close("ann")
        }
      },
    )

    expect minutes_held(ann, 4 * piece) == 0
  })
}
