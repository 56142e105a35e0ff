import tasks
import server/scenarios { day, kill, move_clock, send_sigterm, set_disk_fault, start, wait }
import ./client { abandon, ask, create, flags, piece, Video, with_server }

with scenarios

test "nothing is trimmed in the holding time, and then only what's needed" {
  with_server(5, () => {
    ann = abandon("ann", 3, of: 4)
    bo = create("bo", 2 * piece + 1)
    move_clock(14m)
    expect bo.open() == "ERR full"
    move_clock(1m)
    bo.finish()
    expect ann.pieces_held() == 2

    expect ask("RELEASE {bo.id}") == "OK"
    expect ann.open() == "OK 131072 262144 65536 900"
    ann.finish()
    expect ann.arrived_intact()
  })
}

test "a sender is let in however many changes the trimming takes, and no piece too many goes" {
  trimmed = each(128, 129, 200, 257)  // One change trims 128 at most.
  with_server(300, () => {
    (ann, bo) = (abandon("ann", 130, of: 131), abandon("bo", 130, of: 131))
    move_clock(1h)
    cy = create("cy", (40 + trimmed) * piece)
    expect cy.open() == "OK 0 {cy.size} 65536 900"
    expect (ann.pieces_held(), bo.pieces_held()) == (max(130 - trimmed, 0), min(260 - trimmed, 130))
  })
}

test "nobody is trimmed for a sender who still wouldn't fit" {
  with_server(5, () => {
    ann = abandon("ann", 1, of: 2)
    move_clock(1h)
    create("active", 2 * piece).send_up_to(1)
    create("finished", piece).finish()
    expect create("bo", 3 * piece).open() == "ERR full"
    expect ann.pieces_held() == 1
  })
}

test "nor for one who would need several changes, and be one byte short after the last" {
  with_server(140, () => {
    ann = abandon("ann", 135, of: 140)
    move_clock(1h)
    create("finished", 1).finish()
    expect create("bo", 140 * piece).open() == "ERR full"
    expect ann.pieces_held() == 135
  })
}

test "a returning sender's own pieces aren't trimmed to make room for the rest" {
  with_server(4, () => {
    ann = abandon("ann", 2, of: 4)
    bo = abandon("bo", 1, of: 2)
    move_clock(1h)
    expect ann.open() == "OK 131072 262144 65536 900"
    expect bo.pieces_held() == 0
  })
}

test "with no history the longest idle goes first, but a record of returning protects it" {
  has_history = each(false, true)
  with_server(8, () => {
    if has_history {
      regular = abandon("regular", 3, of: 4)
      _ = abandon("quitter", 0, of: 4)
      move_clock(4h)
      regular.finish()
      expect ask("RELEASE {regular.id}") == "OK"
    }

    nearly_done = abandon("ann", 3, of: 4)
    barely_begun = abandon("bo", 1, of: 5)
    move_clock(2h)
    create("cy", 5 * piece).send_up_to(0)
    expect (nearly_done.pieces_held(), barely_begun.pieces_held())
      == if has_history { (3, 0) } else { (2, 1) }
  })
}

test "a smaller holding area is trimmed to fit, in as many changes as that takes" {
  with_server(140, () => {
    ann = abandon("ann", 135, of: 140)
    send_sigterm()
    move_clock(1h)
    start(flags(3 * piece))
    expect ann.pieces_held() == 3
  })
}

test "a sender who returns just as their room is wanted is told what's really left" {
  with_server(4, () => {
    ann = abandon("ann", 2, of: 3)
    bo = create("bo", 3 * piece)
    move_clock(1h)
    replies = simulate(only: [], () => tasks.all(() => ann.open(), () => bo.open()))
    expect (replies.0, replies.1, ann.pieces_held()) is (
      "OK 131072 196608 65536 900",
      "ERR full",
      2,
    ) | ("ERR full", "OK 0 196608 65536 900", 1)
  })
}

// ## Pieces that are about to be removed anyway

// Sends RELEASE on a slow disk, and returns once it's saved but before any piece is removed.
fn Video.begin_releasing(self) {
  expect client.send("collector", "AUTH {client.site_token}") == "OK"
  set_disk_fault(:slow(1s))
  _ = scenarios.write_bytes("collector", "RELEASE {@id}\n", 1ms)
  expect scenarios.becomes_true(5s, () => @status() == "OK released {@size} {@size}")
}

test "nobody is trimmed or refused for room that a release is still freeing" {
  (wanted, is_crash) = (each(150, 250), each(false, true))
  with_server(302, () => {
    ann = abandon("ann", 2, of: 3)
    (collected, bo) = (create("collected", 300 * piece), create("bo", wanted * piece))
    collected.finish()
    move_clock(1h)
    collected.begin_releasing()
    if is_crash {
      kill()
      set_disk_fault(:ok)
      start([])
    }

    expect bo.open() == "OK 0 {bo.size} 65536 900"
    expect ann.pieces_held() == 2
  })
}

test "a release that a crash cut short doesn't stand in the way of a smaller holding area" {
  with_server(302, () => {
    ann = abandon("ann", 2, of: 3)
    collected = create("collected", 300 * piece)
    collected.finish()
    move_clock(1h)
    collected.begin_releasing()
    kill()
    set_disk_fault(:ok)
    start(flags(3 * piece))
    expect ann.pieces_held() == 2
  })
}

test "an upload whose seven days ran out while the server was down goes before any other" {
  with_server(40, () => {
    // Those who got far come back late, and those who didn't never do.
    regulars = List.filled_by(4, _ => abandon("regular", 3, of: 4))
    for _ in 0..20 { _ = abandon("quitter", 0, of: 4) }
    move_clock(day * 5)
    for regular in regulars {
      regular.finish()
      expect ask("RELEASE {regular.id}") == "OK"
    }

    _ = abandon("expired", 3, of: 4)
    move_clock(day * 3)
    wait(20s)
    ann = abandon("ann", 1, of: 5)
    send_sigterm()
    move_clock(day * 5)
    start(flags(3 * piece))
    expect ann.pieces_held() == 1
  })
}
