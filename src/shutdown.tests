// Whose holding time a shutdown uses up, and whose it doesn't.
import tasks
import server/scenarios {
  close, move_clock, send_sigterm, set_disk_fault, start, wait, write_bytes,
}
import ./client { abandon, create, piece, Video, with_hold, with_server }
import ./holding/helpers { ann_and_bo, expect_held_until, restart_after, Stop }

with scenarios

test "the holding time of a sender whom a shutdown cuts off starts once the server is back" {
  with_hold(3s, () => {
    (ann, bo) = ann_and_bo()
    send_sigterm()
    wait(4s)
    start([])
    expect bo.open() == "ERR full"
    expect ann.status() == "OK away 393216 524288"

    wait(4s)
    expect bo.open() == "OK 0 524288 65536 3"
    expect ann.status() == "OK away 131072 524288"
  })
}

test "that of a sender who paused just before it goes by the clock" {
  with_hold(3s, () => {
    bo = create("bo", 8 * piece)
    ann = abandon("ann", 6, of: 8)
    send_sigterm()
    wait(4s)
    start([])
    expect bo.open() == "OK 0 524288 65536 3"
    expect ann.status() == "OK away 131072 524288"
  })
}

// ## Every way to be connected as the server stops, and to leave

// Stalls in the middle of a piece, which makes a shutdown wait for as long as it may.
fn Video.stall(self, index: Int) { _ = write_bytes(@name, "PUT {index * piece} 65536\n", 1ms) }

type Activity = silent | in_a_line | in_a_piece | saving_a_piece | taken_over

test "whoever is connected when the server stops has all of their holding time after the restart" {
  (activity, stop) = (each(Activity.all), each(Stop.shutdown, Stop.crash))
  uptime = each(0s, 3s, 6s, 9s)  // With one of these, upkeep has a round during the shutdown.
  with_server(4, () => {
    (ann, slow) = (create("ann", 3 * piece), create("slow", piece))
    ann.send_up_to(1)
    slow.send_up_to(0)
    slow.stall(0)
    wait(uptime)
    match activity {
      :silent => {}
      :in_a_line => _ = write_bytes("ann", "PU", 1ms)
      :in_a_piece => ann.stall(1)
      :saving_a_piece => {
        set_disk_fault(:slow(1s))
        _ = write_bytes("ann", "PUT 65536 65536\n{ann.contents(1)}", 100ms)
      }
      :taken_over => {
        Video { ..ann, name: "ann-again" }.send_up_to(1)
        close("ann")
      }
    }

    restart_after(stop, 1h)
    end = Clock.now() + 15m
    pieces = ann.pieces_held()
    expect pieces == 1 or (pieces == 2 and activity is :saving_a_piece)
    expect_held_until(end, ann, create("rival", 4 * piece), told: 900, pieces: pieces)
  })
}

test "so has a sender who is waiting for room" {
  with_server(700, () => {
    ann = abandon("ann", 1, of: 700)
    _ = abandon("bo", 690, of: 699)
    move_clock(1h)
    ann.begin_opening()
    restart_after(:shutdown, 1h)
    end = Clock.now() + 15m
    expect_held_until(end, ann, create("rival", 700 * piece), told: 900, pieces: 1)
  })
}

test "whoever pauses or hangs up keeps to the clock, even if the shutdown has begun" {
  (pauses, has_begun) = (each(false, true), each(false, true))
  with_server(4, () => {
    ann = create("ann", 3 * piece)
    ann.send_up_to(1)
    ann.stall(1)
    _ = tasks.all(
      () => {
        wait(if has_begun { 0s } else { 2s })
        send_sigterm()
      },
      () => {
        wait(1s)
        if pauses {
          expect client.send("ann", "{ann.contents(1)}PAUSE") == "OK 131072\nOK 131072"
        } else {
          close("ann")
        }
      },
    )

    move_clock(1h)
    start([])
    expect create("rival", 4 * piece).open() == "OK 0 262144 65536 900"
  })
}
