import server/scenarios {
  checkpoint, count_writes_containing, power_loss, send_sigterm, set_disk_fault, start, write_bytes,
}
import ./client { abandon, ask, create, flags, reported, send, site_token, with_hold, with_server }

with scenarios

test "a created upload survives a power failure, and its ticket is never saved" {
  with_server(4, () => {
    video = create("ann", 500)
    power_loss()
    start([])
    expect video.status() == "OK unopened 0 500"
    expect ask("STATUS {video.ticket}") == "ERR unknown"
    expect count_writes_containing(video.id) > 0
    expect count_writes_containing(video.ticket) == 0
  })
}

test "a size has to be in range" {
  with_server(4, () => {
    expect ask("CREATE 0") == "ERR size"
    expect ask("CREATE 2147483649") == "ERR size"
    expect ask("CREATE 262145") == "ERR size"  // It could never fit.
    expect ask("CREATE -1") == "ERR syntax"
    expect ask("CREATE 99999999999999999999") == "ERR syntax"
  })
}

test "an upload may have 2 GiB and no more, however large the holding area is" {
  with_server(100_000, () => {
    expect create("ann", 2_147_483_648).open() == "OK 0 2147483648 65536 900"
    expect ask("CREATE 2147483649") == "ERR size"
  })
}

test "a holding time may be 24 hours and no more" {
  with_server(4, () => {
    send_sigterm()
    since = checkpoint()
    start(flags(100) + ["--hold", "86401s"])
    expect since.exit_codes() == [2]

    start(flags(100) + ["--hold", "24h"])
    expect create("ann", 1).open() == "OK 0 1 65536 86400"
  })
}

test "without the token, nothing runs and the connection is closed" {
  with_server(4, () => {
    for (lines, expected) in [
      ("CREATE 5\n", "ERR syntax\n"),
      ("AUTH guess\nCREATE 5\n", "ERR denied\n"),
      ("\nAUTH {site_token}\n", "ERR syntax\n"),
      ("AUTH {"x".repeat(2_000)}\n", "ERR syntax\n"),
    ] {
      reply = write_bytes("stranger", lines, 1s)
      expect reply.bytes() == expected
      expect reply.is_closed()
      scenarios.close("stranger")
    }
  })
}

test "the server starts with a token that has a space or over 1,019 bytes, but it can't sign in" {
  (token, reply) = each(
    ("x".repeat(1_019), "OK"),
    ("x".repeat(1_020), "ERR syntax"),
    ("{site_token} {site_token}", "ERR syntax"),
  )
  scenarios.run(main, settings: flags(655_360, token) + ["--hold", "0s"], () => {
    expect send("site", "AUTH {token}") == reply
  })
}

test "a sender gets nothing of another's video, and a wrong guess is answered like any other" {
  with_server(4, () => {
    (ann, bo) = (create("ann", 5), create("bo", 5))
    ann.finish()
    for command in ["READ {ann.id} 0", "STATUS {ann.id}", "RELEASE {ann.id}", "FINISHED"] {
      bo.send_up_to(0)
      expect send("bo", command) == "ERR syntax"
    }

    for guess in ["guess", ann.id, ann.ticket[..31], site_token[..15], "{site_token}0"] {
      for (command, reply) in [("OPEN", "ERR unknown"), ("AUTH", "ERR denied")] {
        expect send("stranger", "{command} {guess}") == reply
        scenarios.close("stranger")
      }
    }

    expect send("stranger", "AUTH {bo.ticket}") == "ERR denied"
    expect ann.arrived_intact()
  })
}

test "no token, ticket or video reaches the log, even when the disk fails" {
  with_server(4, () => {
    since = checkpoint()
    video = create("ann", 50)
    video.send_up_to(0)
    set_disk_fault(:error)
    expect video.put(0) == "ERR down"
    expect ask("CREATE 5") == "ERR down"
    set_disk_fault(:ok)

    expect since.places_reached("can't save a change") == [:log]
    for secret in [site_token, video.ticket, video.contents(0)] {
      expect since.places_reached(secret).is_empty()
    }
  })
}

test "the holding area can be resized at a restart, but not to less than it has to keep" {
  with_server(4, () => {
    create("ann", 100).finish()
    send_sigterm()
    since = checkpoint()
    start(flags(99))
    expect since.exit_codes() == [2]
    expect since.was_logged("too small")

    start(flags(101))
    expect create("bo", 2).open() == "ERR full"
    expect create("cy", 1).open() == "OK 0 1 65536 900"
  })
}

test "a start that can't listen still trims to its capacity" {
  with_hold(0s, () => {
    ann = abandon("ann", 6, of: 8)
    send_sigterm()
    since = checkpoint()
    scenarios.listen_at("squatter", 8090)
    start(flags(131_072) + ["--hold", "0s"])
    expect since.exit_codes() == [1]

    scenarios.close("squatter")
    start(flags(655_360) + ["--hold", "0s"])
    expect ann.open() == "OK 131072 524288 65536 0"
  })
}

test "an upload that's larger than a lowered area is told so, and resumes if the area grows" {
  with_hold(0s, () => {
    ann = abandon("ann", 3, of: 8)
    send_sigterm()
    start(flags(327_680) + ["--hold", "0s"])
    expect ann.open() == "ERR size"
    expect ann.status() == "OK away 196608 524288"
    expect reported("returns") == "0"

    send_sigterm()
    start(flags(655_360) + ["--hold", "0s"])
    expect ann.open() == "OK 196608 524288 65536 0"
  })
}
