// What the tests of the holding time share.
import server/scenarios { kill, move_clock, power_loss, send_sigterm, set_disk_fault, start }
import ../client { ask, create, piece, Video }

// Ann has sent six pieces and is connected. Ten pieces of room only fit Bo once she's trimmed.
pub fn ann_and_bo() -> (Video, Video) {
  (ann, bo) = (create("ann", 8 * piece), create("bo", 8 * piece))
  ann.send_up_to(6)
  (ann, bo)
}

// Until `end`, the held upload keeps its pieces, really and on paper, and so its rival is kept out.
// Then the rival gets in, and is told a holding time of `told` seconds. A test can't know just when
// the server acted, so the server's own end may be earlier by less than `margin`.
pub fn expect_held_until(
  end: Moment,
  held: Video,
  rival: Video,
  told: Int,
  pieces: Int = 6,
  margin: Duration = 1s,
) {
  trials = ask("TRIALS")
  expect rival.open() == "ERR full"
  move_clock(end - margin - Clock.now())
  expect rival.open() == "ERR full"
  expect held.status() == "OK away {pieces * piece} {held.size}" and ask("TRIALS") == trials

  move_clock(end - Clock.now())
  expect rival.open() == "OK 0 {rival.size} 65536 {told}"
}

pub type Stop = crash | power_failure | shutdown

// The server comes back on a working disk, with its earlier settings unless others are given.
pub fn restart_after(stop: Stop, downtime: Duration, settings: List<Text> = []) {
  match stop {
    :crash => kill()
    :power_failure => power_loss()
    :shutdown => send_sigterm()
  }

  set_disk_fault(:ok)
  move_clock(downtime)
  start(settings)
}
