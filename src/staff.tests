import server/scenarios { close, write_bytes }
import ./client { ask, create, piece, send, site_token, with_hold, with_server }

with scenarios

test "the site collects finished uploads in order, and releases them" {
  with_server(4, () => {
    (ann, bo) = (create("ann", piece + 7), create("bo", 3))
    expect ask("FINISHED") == "OK 0"
    bo.finish()
    ann.finish()
    expect ask("FINISHED") == "OK 2\n{bo.id} 3\n{ann.id} 65543"
    expect ann.arrived_intact() and bo.arrived_intact()

    for _ in 0..2 { expect ask("RELEASE {ann.id}") == "OK" }
    expect ann.status() == "OK released 0 65543"
    expect ask("READ {ann.id} 0") == "ERR released"
    expect ask("FINISHED") == "OK 1\n{bo.id} 3"
  })
}

test "FINISHED lists the 1,000 that have waited longest" {
  set_time_limit(120s)
  with_server(1, () => {
    videos = List.filled_by(1_001, _ => create("ann", 1))
    for video in videos { video.finish() }
    lines = videos[..1_000].map(video => "{video.id} 1")
    expect ask("FINISHED") == "OK 1000\n{lines.join("\n")}"
  })
}

test "a line that isn't a command closes the connection, and what follows it never runs" {
  with_server(4, () => {
    video = create("ann", 3)
    video.finish()
    expect send("site", "AUTH {site_token}") == "OK"
    reply = write_bytes("site", "DELETE\nRELEASE {video.id}\n", 1s)
    expect reply.bytes() == "ERR syntax\n" and reply.is_closed()
    close("site")
    expect video.arrived_intact()
  })
}

test "a line may have extra spaces and a carriage return, but its words' case matters" {
  with_hold(0s, () => {
    expect send("operator", "AUTH {site_token}\r") == "OK"
    expect send("operator", "  HOLD   60 \r") == "OK 60"
    expect send("operator", "hold") == "ERR syntax"
  })
}

test "a sender who missed the last reply isn't asked to send a released upload again" {
  with_server(4, () => {
    video = create("ann", 3)
    video.finish()
    expect ask("RELEASE {video.id}") == "OK"
    expect video.open() == "DONE"
  })
}

test "an unfinished upload can't be read or released, and a read has to begin at a piece" {
  with_server(4, () => {
    video = create("ann", 2 * piece)
    video.send_up_to(1)
    expect ask("READ {video.id} 0") == "ERR unfinished"
    expect ask("RELEASE {video.id}") == "ERR unfinished"
    expect ask("RELEASE nobody") == "ERR unknown"

    video.finish()
    for offset in [1, 2 * piece] { expect ask("READ {video.id} {offset}") == "ERR piece" }
  })
}

test "releasing a long upload removes all of it" {
  with_server(130, () => {
    video = create("ann", 130 * piece)
    video.finish()
    expect ask("RELEASE {video.id}") == "OK"
    expect video.status() == "OK released 0 {video.size}"
  })
}
