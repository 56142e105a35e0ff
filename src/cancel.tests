import tasks
import server/scenarios {
  becomes_true, day, kill, move_clock, power_loss, set_disk_fault, start, wait, write_bytes,
}
import ./client { abandon, ask, create, piece, reported, send, Video, with_hold, with_server }

with scenarios

// The rows of ODDS in which any absence has ended, as far as their `returned` and `lost`.
fn endings() -> List<Text> {
  rows = ask("ODDS").lines()[2..].map(line => line.words().list()[..4].join(" "))
  rows.filter(row => not row.ends_with(" 0 0"))
}

test "a held upload can be cancelled for good, and its sender counts once as never returning" {
  with_hold(15m, () => {
    ann = abandon("ann", 3, of: 8)
    for _ in 0..2 { expect ann.cancel() == "OK" }
    kill()
    start([])
    expect ann.open() == "ERR cancelled"
    expect ask("READ {ann.id} 0") == "ERR cancelled"
    expect ask("RELEASE {ann.id}") == "ERR cancelled"
    expect ann.status() == "OK cancelled 0 524288"
    expect ["cancelled", "stored", "returns"].map(name => reported(name)) == ["1", "0", "0"]
    expect endings() == ["25-49% 1 0 1"]
  })
}

test "a cancel frees its room under both policies, and isn't a trim under either" {
  with_hold(0s, () => {
    (ann, bo) = (abandon("ann", 3, of: 8), abandon("bo", 4, of: 6))
    expect bo.cancel() == "OK"
    expect create("cy", 7 * piece).open() == "OK 0 458752 65536 0"
    expect ann.status() == "OK away 196608 524288"
    expect reported("discarded") == "0 0"
  })
}

test "only the site can cancel, and only an upload that isn't finished" {
  with_hold(15m, () => {
    (unopened, ann, bo) = (create("unopened", 5), create("ann", piece + 5), create("bo", 5))
    expect unopened.cancel() == "OK"
    expect ask("CANCEL nobody") == "ERR unknown"

    ann.finish()
    expect ann.cancel() == "ERR finished"
    expect ann.arrived_intact()
    expect ask("RELEASE {ann.id}") == "OK"
    expect ann.cancel() == "ERR released"
    expect ann.open() == "DONE"

    expect send("stranger", "CANCEL {bo.id}") == "ERR syntax"
    bo.send_up_to(0)
    expect send("bo", "CANCEL {bo.id}") == "ERR syntax"
    expect bo.status() == "OK away 0 5"
    expect endings().is_empty()
  })
}

test "an upload is forgotten seven days after its first cancel, and isn't counted again then" {
  with_hold(15m, () => {
    ann = abandon("ann", 3, of: 8)
    move_clock(day * 3)
    expect ann.cancel() == "OK"
    move_clock(day * 7 - 1m)
    wait(20s)
    expect ann.cancel() == "OK"

    wait(1m)
    expect [ann.status(), ann.open(), ann.cancel()].all(reply => reply == "ERR unknown")
    expect endings() == ["25-49% 1 0 1"]
  })
}

test "a cancelled upload's sender is told so even if the area has become too small for it" {
  with_hold(15m, () => {
    ann = abandon("ann", 3, of: 8)
    expect ann.cancel() == "OK"
    kill()
    start(client.flags(piece))
    expect ann.open() == "ERR cancelled"
  })
}

// ## Senders who are connected

test "an active upload's room is free at once, and its sender hears of it at their next request" {
  with_hold(15m, () => {
    (ann, bo) = (create("ann", 10 * piece), create("bo", 1))
    ann.send_up_to(2)
    expect bo.open() == "ERR full"
    expect ann.cancel() == "OK"
    expect bo.open() == "OK 0 1 65536 900"
    expect ann.put(2) == "ERR cancelled"
    expect ann.status() == "OK cancelled 0 655360"
    expect (reported("cancelled"), reported("discarded")) == ("1", "0 0")
    expect endings().is_empty()
  })
}

test "every connection of the ticket hears of it, whatever it asks, and is closed" {
  request = each("PUT 0 3\nabc", "PUT 1 2\nbc", "PUT 0 0\n", "PAUSE\n", "HELLO\n")
  with_hold(15m, () => {
    ann = create("ann", 3)
    names = List.filled_by(8, number => "ann-{number}")
    for name in names { Video { ..ann, name }.send_up_to(0) }
    expect ann.cancel() == "OK"
    expect ann.open() == "ERR cancelled"  // It would otherwise be one connection too many.
    for name in names {
      reply = write_bytes(name, request, 1s)
      expect reply.bytes() == "ERR cancelled\n" and reply.is_closed()
    }

    expect ann.status() == "OK cancelled 0 3"
  })
}

test "only a line that's too long to be read gets another refusal" {
  (length, expected) = each((1_024, "ERR cancelled\n"), (1_025, "ERR syntax\n"))
  with_hold(0s, () => {
    ann = create("ann", 8 * piece)
    ann.send_up_to(0)
    expect ann.cancel() == "OK"
    reply = write_bytes("ann", "{"x".repeat(length)}\n", 1s)
    expect reply.bytes() == expected and reply.is_closed()
  })
}

test "a request that arrives while the cancel is being saved is refused once it's saved" {
  request = each("PUT 0 3\nabc", "PAUSE\n")
  with_hold(15m, () => {
    ann = create("ann", 3)
    ann.send_up_to(0)
    expect send("canceller", "AUTH {client.site_token}") == "OK"
    set_disk_fault(:slow(1s))
    _ = write_bytes("canceller", "CANCEL {ann.id}\n", 100ms)
    expect client.send_bytes("ann", request) == "ERR cancelled"
    power_loss()
    set_disk_fault(:ok)
    start([])
    expect ann.status() == "OK cancelled 0 3"
  })
}

test "an OPEN that's waiting for room is refused, and nobody is trimmed for it any more" {
  with_server(400, () => {
    ann = abandon("ann", 390, of: 400)
    large = create("large", 400 * piece)
    move_clock(1h)
    large.begin_opening()
    expect large.cancel() == "OK"
    expect large.await_reply() == "ERR cancelled"
    expect ann.open() == "OK {262 * piece} {ann.size} 65536 900"
  })
}

test "when a last piece races with a cancel, either the video is whole or nothing is stored" {
  with_hold(15m, () => {
    ann = create("ann", piece + 5)
    ann.send_up_to(1)
    expect send("canceller", "AUTH {client.site_token}") == "OK"
    replies = simulate(
      only: [],
      () => tasks.all(() => ann.put(1), () => send("canceller", "CANCEL {ann.id}")),
    )
    if replies.0 == "DONE" {
      expect replies.1 == "ERR finished" and ann.arrived_intact()
    } else {
      expect (replies.0, replies.1, reported("stored")) == ("ERR cancelled", "OK", "0")
    }
  })
}

// ## While a long upload's pieces are being removed

// Ann's two pieces could be trimmed, and a held upload fills the rest of the area. Returns both
// once the second one's cancel is saved, on a slow disk, but before any of its pieces is removed.
fn begin_cancelling() -> (Video, Video) {
  ann = abandon("ann", 2, of: 3)
  move_clock(1h)
  unwanted = abandon("unwanted", 299, of: 300)
  expect send("canceller", "AUTH {client.site_token}") == "OK"
  set_disk_fault(:slow(1s))
  _ = write_bytes("canceller", "CANCEL {unwanted.id}\n", 1ms)
  expect becomes_true(5s, () => unwanted.status() == "OK cancelled {299 * piece} {unwanted.size}")
  (ann, unwanted)
}

test "neither a cancel nor a repeat of it is confirmed until the last piece has gone" {
  is_repeat = each(false, true)
  with_server(302, () => {
    (_, unwanted) = begin_cancelling()
    expect (if is_repeat { unwanted.cancel() } else { client.send_bytes("canceller", "") }) == "OK"
    power_loss()
    set_disk_fault(:ok)
    start([])
    expect unwanted.pieces_held() == 0
  })
}

test "nobody is trimmed or refused for room that a cancel is still freeing" {
  (wanted, is_crash) = (each(150, 300), each(false, true))
  with_server(302, () => {
    bo = create("bo", wanted * piece)
    (ann, _) = begin_cancelling()
    if is_crash {
      kill()
      set_disk_fault(:ok)
      start([])
    }

    expect bo.open() == "OK 0 {bo.size} 65536 900"
    expect (ann.pieces_held(), reported("discarded")) == (2, "0 0")
  })
}

test "a cancel that a crash cut short is finished by upkeep, or by a smaller holding area" {
  is_smaller = each(false, true)
  with_server(302, () => {
    (ann, unwanted) = begin_cancelling()
    kill()
    set_disk_fault(:ok)
    start(client.flags(if is_smaller { 2 * piece } else { 302 * piece }))
    if not is_smaller { wait(20s) }
    expect (ann.pieces_held(), unwanted.pieces_held()) == (2, 0)
  })
}
