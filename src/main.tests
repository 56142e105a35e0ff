// These tests run the real main on a simulated network, disk and clock.
import server/scenarios { count_writes_containing, power_loss, start, write_bytes }

with scenarios

const site_token = "0123456789abcdef"

fn with_server(scenario: fn()) {
  scenarios.run(
    main,
    settings: ["--listen", "127.0.0.1:8090", "TOKENS=site:{site_token}"],
    scenario,
  )
}

// Sends a line on the named connection, which stays open. Returns the reply, which is empty if
// there wasn't one.
fn send(connection: Str, line: Str) -> Text {
  write_bytes(connection, "{line}\n", 10s).bytes().utf8_lossy().trim_end()
}

// Sends one command as the site, on a connection of its own.
fn ask(command: Str) -> Text {
  expect send("site", "AUTH {site_token}") == "OK"
  reply = send("site", command)
  scenarios.close("site")
  reply
}

data Created { id: Text, ticket: Text }

fn create(size: Int) -> Created {
  reply = ask("CREATE {size}")
  ["OK", id, ticket] = reply.words().list() else panic("CREATE got {reply}")
  Created { id, ticket }
}

fn status(upload: Created) -> Text { ask("STATUS {upload.id}") }

test "a created upload survives a power failure, and its ticket is never saved" {
  with_server(() => {
    video = create(500)
    power_loss()
    start([])
    expect status(video) == "OK 500"
    expect ask("STATUS {video.ticket}") == "ERR unknown"
    expect count_writes_containing(video.id) > 0
    expect count_writes_containing(video.ticket) == 0
  })
}

test "a size has to be in range" {
  with_server(() => {
    expect ask("CREATE 0") == "ERR size"
    expect ask("CREATE 2147483649") == "ERR size"
    expect ask("CREATE -1") == "ERR syntax"
    expect ask("CREATE 99999999999999999999") == "ERR syntax"
  })
}

test "without the token, nothing runs and the connection is closed" {
  with_server(() => {
    for (lines, expected) in [
      ("CREATE 5\n", "ERR syntax\n"),
      ("AUTH guess\nCREATE 5\n", "ERR denied\n"),
      ("\nAUTH {site_token}\n", "ERR syntax\n"),
      ("AUTH {"x".repeat(2_000)}\n", "ERR syntax\n"),
    ] {
      reply = write_bytes("stranger", lines, 1s)
      expect reply.bytes() == expected
      expect reply.is_closed()
      scenarios.close("stranger")
    }
  })
}
