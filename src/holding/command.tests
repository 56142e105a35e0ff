// HOLD shows and changes the time in force. It needs a token, and changes nothing else.
import server/scenarios { close, move_clock }
import ../client { abandon, ask, create, piece, send, site_token, with_hold, with_server }

with scenarios

test "the holding time is the setting until it's changed, and then OPEN gives the new one" {
  with_server(10, () => {
    expect send("operator", "AUTH {site_token}") == "OK"
    expect send("operator", "HOLD") == "OK 900"
    expect send("operator", "HOLD 60") == "OK 60"
    expect ask("HOLD") == "OK 60"
    expect create("ann", 8 * piece).open() == "OK 0 524288 65536 60"
  })
}

test "it's given in whole seconds, as OPEN gives it" {
  with_hold(1900ms, () => {
    expect ask("HOLD") == "OK 1"
    expect create("ann", 1).open() == "OK 0 1 65536 1"
  })
}

test "a wrong line changes nothing, and without a token the time is neither shown nor changed" {
  with_server(10, () => {
    expect ask("HOLD 86400") == "OK 86400"
    too_long: List<Text> = ["86401", "9223372036854775807", "99999999999999999999"]
    for rest in too_long + ["-1", "15m", "60 60", "+60", "1.5"] {
      expect ask("HOLD {rest}") == "ERR syntax"
    }

    ann = create("ann", 1)
    for line in ["HOLD", "HOLD 60"] {
      expect send("stranger", line) == "ERR syntax"
      close("stranger")
      expect ann.open() == "OK 0 1 65536 86400"
      expect send("ann", line) == "ERR syntax"
    }

    expect ask("HOLD") == "OK 86400"
  })
}

test "a change trims nobody, cuts nobody off, and changes no figure" {
  with_hold(1m, () => {
    _ = abandon("trimmed", 7, of: 8)
    move_clock(1h)
    _ = abandon("held", 2, of: 4)
    ann = create("ann", 3 * piece)
    ann.send_up_to(1)
    shown = (ask("REPORT"), ask("ODDS"), ask("TRIALS"))
    for seconds in [0, 86_400, 60] {
      expect ask("HOLD {seconds}") == "OK {seconds}"
      expect (ask("REPORT"), ask("ODDS"), ask("TRIALS")) == shown
    }

    expect (ann.put(1), ann.put(2)) == ("OK 131072", "DONE")
  })
}
