// Whose holding time a shutdown uses up, and whose it doesn't.
import server/scenarios { send_sigterm, start, wait }
import ./client { abandon, create, piece, with_hold }

with scenarios

test "the holding time of a sender whom a shutdown cuts off starts at the restart" {
  with_hold(3s, () => {
    (ann, bo) = (create("ann", 8 * piece), create("bo", 8 * piece))
    ann.send_up_to(6)
    send_sigterm()
    wait(4s)
    start([])
    expect bo.open() == "ERR full"
    expect ann.status() == "OK away 393216 524288"

    wait(4s)
    expect bo.open() == "OK 0 524288 65536 3"
    expect ann.status() == "OK away 131072 524288"
  })
}

test "that of a sender who paused just before it goes by the clock" {
  with_hold(3s, () => {
    bo = create("bo", 8 * piece)
    ann = abandon("ann", 6, of: 8)
    send_sigterm()
    wait(4s)
    start([])
    expect bo.open() == "OK 0 524288 65536 3"
    expect ann.status() == "OK away 131072 524288"
  })
}
