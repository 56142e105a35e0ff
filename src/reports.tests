import server/scenarios { day, move_clock, power_loss, start, wait }
import ./client { abandon, ask, create, piece, three_who_rank_differently, with_hold, with_server }

with scenarios

test "ODDS shows what was learned from each absence, even after a power failure" {
  with_server(8, () => {
    (ann, bo) = (create("ann", 4 * piece), create("bo", 4 * piece))
    ann.send_up_to(3)
    bo.send_up_to(0)
    for video in [ann, bo] { expect video.pause().starts_with("OK") }
    move_clock(2h)
    ann.finish()
    move_clock(day * 7)
    wait(20s)
    power_loss()
    start([])

    lines = ask("ODDS").lines()
    expect lines[0] == "OK 13"
    expect lines[1]
      == "sent     attempts returned lost       0m  15m   1h   3h   6h  12h  24h  48h  96h"
    expect lines[2].words().list()[..4] == ["0-24%", "1", "0", "1"]
    expect lines[11].words().list()[..4] == ["75-99%", "1", "1", "0"]

    // Over an hour: 1 - (1 - (1 + 5 * 1.5 / 7) / 6) * (1 - 0.5 / 6)^6. After three, only the last
    // factor.
    expect lines[11].words().list()[6..8] == ["61%", "41%"]
  })
}

test "ODDS counts the senders who have only just left" {
  with_hold(0s, () => {
    _ = three_who_rank_differently()
    lines = ask("ODDS").lines()
    expect [5, 8, 11].map(at => Text(lines[at].words().list()[4])) == ["68%", "61%", "62%"]
  })
}

test "REPORT compares the policy with dropping the oldest" {
  with_server(8, () => {
    (ann, bo) = (abandon("ann", 3, of: 4), abandon("bo", 2, of: 3))
    move_clock(2h)

    // This needs one piece of Ann's. The baseline drops all three.
    cy = create("cy", 4 * piece)
    cy.finish()
    expect ask("RELEASE {cy.id}") == "OK"
    ann.send_up_to(3)
    bo.finish()
    _ = create("di", 1)

    expect ask("REPORT") == """
      OK 15
      unopened              1
      active                1
      away                  0
      finished              1
      released              1
      cancelled             0
      capacity         524288
      stored           393216
      reserved          65536
      returns               2
      compared         policy        oldest
      discarded         65536        196608
      saved            262144        131072
      lost              65536        196608
      setbacks              1             1
      """
  })
}
