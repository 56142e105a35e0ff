import server/scenarios { day, kill, move_clock, start, wait }
import ./client { abandon, ask, create, piece, reported, send, with_hold }

with scenarios

// The rows of ODDS in which any absence has ended, as far as their `returned` and `lost`.
fn endings() -> List<Text> {
  rows = ask("ODDS").lines()[2..].map(line => line.words().list()[..4].join(" "))
  rows.filter(row => not row.ends_with(" 0 0"))
}

test "a held upload can be cancelled for good, and its sender counts once as never returning" {
  with_hold(15m, () => {
    ann = abandon("ann", 3, of: 8)
    for _ in 0..2 { expect ann.cancel() == "OK" }
    kill()
    start([])
    expect ann.open() == "ERR cancelled"
    expect ask("READ {ann.id} 0") == "ERR cancelled"
    expect ask("RELEASE {ann.id}") == "ERR cancelled"
    expect ann.status() == "OK cancelled 0 524288"
    expect ["cancelled", "stored", "returns"].map(name => reported(name)) == ["1", "0", "0"]
    expect endings() == ["25-49% 1 0 1"]
  })
}

test "a cancel frees its room under both policies, and isn't a trim under either" {
  with_hold(0s, () => {
    (ann, bo) = (abandon("ann", 3, of: 8), abandon("bo", 4, of: 6))
    expect bo.cancel() == "OK"
    expect create("cy", 7 * piece).open() == "OK 0 458752 65536 0"
    expect ann.status() == "OK away 196608 524288"
    expect reported("discarded") == "0 0"
  })
}

test "only the site can cancel, and only an upload that isn't finished" {
  with_hold(15m, () => {
    (unopened, ann, bo) = (create("unopened", 5), create("ann", piece + 5), create("bo", 5))
    expect unopened.cancel() == "OK"
    expect ask("CANCEL nobody") == "ERR unknown"

    ann.finish()
    expect ann.cancel() == "ERR finished"
    expect ann.arrived_intact()
    expect ask("RELEASE {ann.id}") == "OK"
    expect ann.cancel() == "ERR released"
    expect ann.open() == "DONE"

    expect send("stranger", "CANCEL {bo.id}") == "ERR syntax"
    bo.send_up_to(0)
    expect send("bo", "CANCEL {bo.id}") == "ERR syntax"
    expect bo.status() == "OK away 0 5"
    expect endings().is_empty()
  })
}

test "an upload is forgotten seven days after its first cancel, and isn't counted again then" {
  with_hold(15m, () => {
    ann = abandon("ann", 3, of: 8)
    move_clock(day * 3)
    expect ann.cancel() == "OK"
    move_clock(day * 7 - 1m)
    wait(20s)
    expect ann.cancel() == "OK"

    wait(1m)
    expect [ann.status(), ann.open(), ann.cancel()].all(reply => reply == "ERR unknown")
    expect endings() == ["25-49% 1 0 1"]
  })
}

test "a cancelled upload's sender is told so even if the area has become too small for it" {
  with_hold(15m, () => {
    ann = abandon("ann", 3, of: 8)
    expect ann.cancel() == "OK"
    kill()
    start(client.flags(piece))
    expect ann.open() == "ERR cancelled"
  })
}
