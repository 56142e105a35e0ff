import tasks
import server/scenarios { close, wait, write_bytes }
import ./client { abandon, ask, create, piece, send, send_bytes, Video, with_hold, with_server }

with scenarios

test "a sender who returns is told exactly where to continue" {
  with_server(4, () => {
    video = create("ann", 2 * piece + 5)
    expect video.open() == "OK 0 131077 65536 900"
    expect video.put(0) == "OK 65536"
    expect video.status() == "OK active 65536 131077"
    expect video.pause() == "OK 65536"
    expect video.status() == "OK away 65536 131077"

    expect video.open() == "OK 65536 131077 65536 900"
    expect video.put(1) == "OK 131072"
    expect video.put(2) == "DONE"
    expect video.status() == "OK finished 131077 131077"
    expect video.open() == "DONE"
  })
}

test "nothing checks that a sender who returns has the same video" {
  with_hold(0s, () => {
    one = abandon("one", 1, of: 2)
    other = Video { ..one, name: "other" }
    expect other.open() == "OK 65536 131072 65536 0"
    expect other.put(1) == "DONE"
    expect ask("READ {one.id} 0") == "OK 65536\n{one.contents(0)}"
    expect ask("READ {one.id} 65536") == "OK 65536\n{other.contents(1)}"
  })
}

test "half a piece doesn't count, whether the sender hangs up or goes silent" {
  with_server(4, () => {
    video = create("ann", 2 * piece)
    for is_silent in [false, true] {
      expect video.open() == "OK 0 131072 65536 900"
      expect send_bytes("ann", "PUT 0 65536\nsome of it") == ""
      if is_silent { wait(61s) } else { close("ann") }
      expect video.status() == "OK away 0 131072"
    }
  })
}

test "a sender may be silent for up to a minute" {
  with_server(4, () => {
    video = create("ann", 2 * piece)
    video.send_up_to(0)
    wait(58s)
    expect video.put(0) == "OK 65536"
    wait(61s)
    expect video.status() == "OK away 65536 131072"
  })
}

test "a request has two minutes to arrive, however steadily its bytes trickle in" {
  (opening, ending, reply) = each(("PUT 0 7\n", "abc", "DONE"), ("PAUSE", "\n", "OK 0"))
  is_late = each(false, true)
  with_server(4, () => {
    video = create("ann", 7)
    video.send_up_to(0)
    _ = write_bytes("ann", opening, 1ms)
    for _ in 0..4 {
      wait(29s)
      expect not write_bytes("ann", " ", 1ms).is_closed()
    }

    if is_late {
      wait(6s)
      expect video.status() == "OK away 0 7"
    } else {
      expect send_bytes("ann", ending) == reply
    }
  })
}

test "only the next piece is accepted, and only whole" {
  with_server(4, () => {
    video = create("ann", piece + 3)
    expect video.open() == "OK 0 65539 65536 900"
    expect video.put(0) == "OK 65536"
    for (request, expected) in [
      ("PUT 0 3\nabc", "ERR piece\n"),
      ("PUT 65537 2\nbc", "ERR piece\n"),
      ("PUT 65536 2\nab", "ERR piece\n"),
      ("PUT 65536 4\nabcd", "ERR piece\n"),
      ("PUT 65536 0\n", "ERR piece\n"),
      ("PUT 65536 65537\n", "ERR piece\n"),
      ("PUT 9223372036854775807 3\nabc", "ERR piece\n"),
      ("CREATE 5\n", "ERR syntax\n"),
    ] {
      expect video.open() == "OK 65536 65539 65536 900"
      reply = write_bytes("ann", request, 1s)
      expect reply.bytes() == expected
      expect reply.is_closed()
    }
  })
}

test "an upload's id doesn't open it" {
  with_server(4, () => {
    expect send("stranger", "OPEN {create("ann", 5).id}") == "ERR unknown"
  })
}

test "a new connection takes over, and the old one can neither add to the upload nor end it" {
  with_server(4, () => {
    on_wifi = create("wifi", 2 * piece)
    on_mobile = Video { ..on_wifi, name: "mobile" }
    expect on_wifi.open() == "OK 0 131072 65536 900"
    expect on_mobile.open() == "OK 0 131072 65536 900"
    expect (if each(true, false) { on_wifi.put(0) } else { on_wifi.pause() }) == "ERR ended"
    expect on_mobile.status() == "OK active 0 131072"
    expect on_mobile.put(0) == "OK 65536"
  })
}

type Ending = goes_silent | stalls_in_a_line | stalls_in_a_piece | hangs_up

test "a ticket holds eight connections at most, whatever they do, and gets in if it has fewer" (
  endings: [Ending; 16],
) {
  set_time_limit(120s)
  with_server(4, () => {
    video = create("ann", 2 * piece)
    var left_open = 0
    for number, ending in endings {
      name = "ann-{number}"
      reply = send(name, "OPEN {video.ticket}")
      expect reply == if left_open < 8 { "OK 0 131072 65536 900" } else { "ERR busy" }
      if left_open == 8 { continue }
      match ending {
        :goes_silent => {}
        :stalls_in_a_line => _ = write_bytes(name, "PU", 1ms)
        :stalls_in_a_piece => _ = write_bytes(name, "PUT 0 65536\nsome of it", 1ms)
        :hangs_up => close(name)
      }

      if ending is not :hangs_up { left_open += 1 }
    }

    create("bo", 1).finish()
    wait(61s)
    video.finish()
  })
}

test "of many connections that a ticket opens at once, eight get in, and one of those can send" {
  with_server(4, () => {
    video = create("ann", 2 * piece)
    rivals = List.filled_by(10, number => Video { ..video, name: "ann-{number}" })
    replies = simulate(only: [], () => tasks.map(rivals, rival => rival.open()))
    expect replies.count(it => it == "OK 0 131072 65536 900") == 8
    expect replies.count(it => it == "ERR busy") == 2
    expect rivals.count(rival => rival.put(0) == "OK 65536") == 1
  })
}

test "when a piece races with a takeover, the new connection is told whether it counted" {
  with_server(4, () => {
    first = create("first", 2 * piece)
    second = Video { ..first, name: "second" }
    expect first.open() == "OK 0 131072 65536 900"
    replies = simulate(only: [], () => tasks.all(() => first.put(0), () => second.open()))
    expect replies is ("OK 65536", "OK 65536 131072 65536 900")
      | ("ERR ended", "OK 0 131072 65536 900")
  })
}

test "the rest of an upload is reserved for just as long as its sender is connected" {
  with_server(4, () => {
    (ann, bo) = (create("ann", 4 * piece), create("bo", 3 * piece))
    ann.send_up_to(1)
    expect bo.open() == "ERR full"
    expect Video { ..ann, name: "ann-again" }.open() == "OK 65536 262144 65536 900"

    close("ann-again")
    expect bo.open() == "OK 0 196608 65536 900"
    expect ann.open() == "ERR full"
    bo.finish()
    expect ann.open() == "ERR full"
    expect ask("RELEASE {bo.id}") == "OK"
    ann.finish()
  })
}

test "of three senders who arrive at once, only the two who fit get in" {
  with_server(4, () => {
    videos = ["ann", "bo", "cy"].map(name => create(name, 2 * piece))
    replies = simulate(only: [], () => tasks.map(videos, video => video.open()))
    expect replies.sorted() == ["ERR full", "OK 0 131072 65536 900", "OK 0 131072 65536 900"]
  })
}
