// What happens while room is being made for a sender, in several changes.
import tasks
import server/scenarios { kill, move_clock, set_disk_fault, start, wait }
import ./bare
import ./client { abandon, create, piece, Video, with_server }

with scenarios

test "a latecomer can't take the room that others are being trimmed for" {
  with_server(300, () => {
    ann = abandon("ann", 290, of: 300)
    (large, small) = (create("large", 300 * piece), create("small", piece))
    move_clock(1h)
    large.begin_opening()
    expect small.open() == "ERR full"
    expect large.await_reply() == "OK 0 {large.size} 65536 900"
    expect ann.pieces_held() == 0
  })
}

test "a latecomer who fits beside them is let in, and doesn't wait for their trimming" {
  with_server(400, () => {
    ann = abandon("ann", 399, of: 400)
    (large, small) = (create("large", 398 * piece), create("small", 2 * piece))
    move_clock(1h)
    large.begin_opening()
    expect small.open() == "OK 0 131072 65536 900"
    expect ann.pieces_held() > 0
    expect large.await_reply() == "OK 0 {large.size} 65536 900"
    expect ann.pieces_held() == 0
  })
}

test "a latecomer doesn't trim the pieces of a sender who is waiting for room" {
  with_server(450, () => {
    ann = abandon("ann", 10, of: 300)
    move_clock(48h)
    bo = abandon("bo", 439, of: 440)
    cy = create("cy", 150 * piece)
    move_clock(1h)
    ann.begin_opening()
    expect cy.open() == "OK 0 {cy.size} 65536 900"
    expect ann.await_reply() == "OK 655360 {ann.size} 65536 900"
    expect bo.pieces_held() == 0
  })
}

test "a connection that takes over gets the room that was being made for the old one" {
  with_server(300, () => {
    _ = abandon("ann", 290, of: 300)
    on_wifi = create("wifi", 300 * piece)
    move_clock(1h)
    on_wifi.begin_opening()
    expect Video { ..on_wifi, name: "mobile" }.open() == "OK 0 {on_wifi.size} 65536 900"
    expect on_wifi.await_reply() == "ERR ended"
  })
}

test "room isn't kept for a sender whom a crash or a disk fault cut off while it was being made" {
  is_crash = each(true, false)
  with_server(300, () => {
    ann = abandon("ann", 290, of: 300)
    large = create("large", 300 * piece)
    move_clock(1h)
    large.begin_opening()
    wait(1s)
    if is_crash {
      kill()
      set_disk_fault(:ok)
      start([])
    } else {
      set_disk_fault(:error)
      expect large.await_reply() == "ERR down"
      wait(5s)
      set_disk_fault(:ok)
      wait(6m)
    }

    expect large.status() == "OK away 0 {large.size}"
    expect ann.pieces_held() < 290
    ann.finish()
    expect ann.arrived_intact()
  })
}

test "if the clock is set back into a holding time, the trimming stops and nothing stays owed" {
  with_server(300, () => {
    ann = abandon("ann", 290, of: 300)
    large = create("large", 300 * piece)
    move_clock(1h)
    large.begin_opening()
    move_clock(-1h)
    expect large.await_reply() == "ERR full"
    set_disk_fault(:ok)
    wait(5s)
    expect ann.open() == "OK {162 * piece} {ann.size} 65536 900"
  })
}

test "of two large senders who arrive at once, one gets in, and only that one's room is trimmed" {
  set_time_limit(120s)
  with_server(140, () => {
    ann = abandon("ann", 139, of: 140)
    videos = [create("bo", 130 * piece), create("cy", 135 * piece)]
    move_clock(1h)
    replies = simulate(only: [], () => tasks.map(videos, video => video.open()))
    expect (replies[0], replies[1], ann.pieces_held()) is ("OK 0 8519680 65536 900", "ERR full", 10)
      | ("ERR full", "OK 0 8847360 65536 900", 5)
  })
}

test "a sender who is waiting for room can't send yet, and isn't given up on however long it takes" {
  var state = State(), now = Moment.epoch()
  state.resize(4 * piece)
  bare.abandon(edit state, "ann", 3, of: 4, now)
  state.create("bo", 4 * piece, now)
  admit(edit state, "bo", bare.attempt, 0s, now)
  now += 4m
  expect proceed(edit state, "bo", bare.attempt, now, max_pieces: 1).phase is :admitted(_)
  expect bare.add_pieces(edit state, "bo", 1, now) fails :ended
  while state.do_chore(now + 1_000h) {}
  expect state.owed == 4 * piece
}
