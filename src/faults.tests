// Each of these runs many times, with a different fault inside `simulate`: a crash, a power loss, a
// full disk or a failed sync, at each write and sync in turn.
import server/scenarios { move_clock, power_loss, start, wait }
import ./client { abandon, create, piece, with_server }

with scenarios

test "whatever fails, a confirmed piece is kept, and the upload can be finished intact" {
  set_time_limit(120s)
  with_server(4, () => {
    ann = create("ann", piece + 5)
    ann.send_up_to(0)
    reply = simulate(() => ann.put(0))

    power_loss()
    start([])
    status = ann.status()
    expect status == "OK away 65536 65541" or (status == "OK away 0 65541" and reply != "OK 65536")
    ann.finish()
    expect ann.arrived_intact()
  })
}

test "whatever fails during a trim, the trimmed sender is never told of a piece that's gone" {
  set_time_limit(120s)
  with_server(3, () => {
    ann = abandon("ann", 2, of: 3)
    bo = create("bo", 2 * piece)
    move_clock(1h)
    _ = simulate(() => bo.open())

    power_loss()
    start([])
    ann.finish()
    expect ann.arrived_intact()
  })
}

test "whatever fails during a release, the upload is either intact or its room is freed" {
  set_time_limit(120s)
  with_server(2, () => {
    ann = create("ann", piece + 5)
    ann.finish()
    reply = simulate(() => {
      _ = client.send("collector", "AUTH {client.site_token}")
      client.send("collector", "RELEASE {ann.id}")
    })

    wait(20s)
    if ann.status() != "OK released 0 65541" { expect reply != "OK" and ann.arrived_intact() }
  })
}

test "whatever fails during a cancel, the upload either can be finished or is gone for good" {
  set_time_limit(120s)
  with_server(2, () => {
    ann = create("ann", piece + 5)
    ann.send_up_to(1)
    reply = simulate(() => {
      _ = client.send("canceller", "AUTH {client.site_token}")
      client.send("canceller", "CANCEL {ann.id}")
    })

    power_loss()
    start([])
    if reply != "OK" { wait(20s) }  // Upkeep removes what's left of one that wasn't confirmed.
    if ann.status() == "OK cancelled 0 65541" {
      expect ann.open() == "ERR cancelled"
      create("bo", 2 * piece).finish()
    } else {
      expect reply != "OK" and ann.status() == "OK away 65536 65541"
      ann.finish()
      expect ann.arrived_intact()
    }
  })
}

test "whatever fails during a trim, the trials' figures are saved with it or not at all" {
  set_time_limit(120s)
  with_server(3, () => {
    ann = abandon("ann", 2, of: 3)
    bo = create("bo", 2 * piece)
    move_clock(1h)
    reply = simulate(() => bo.open())

    power_loss()
    start([])
    outcome = (ann.pieces_held(), client.tried("discarded"))
    expect outcome == (1, "65536 65536 65536 65536 131072")
      or (outcome == (2, "0 0 0 0 0") and not reply.starts_with("OK"))
  })
}

test "whatever fails during a switch, one that was confirmed is kept" {
  set_time_limit(120s)
  with_server(2, () => {
    reply = simulate(() => {
      _ = client.send("operator", "AUTH {client.site_token}")
      client.send("operator", "POLICY soon")
    })

    power_loss()
    start([])
    kept = client.ask("POLICY")
    expect kept == "OK soon" or (kept == "OK odds" and reply != "OK soon")
  })
}
