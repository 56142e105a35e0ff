// The estimates of a young server, most of whose senders left too recently to be given up on.
import ./bare
import ./forecast
import ./reports
import ./state { State }
import ./upload { piece_size }

const started_at = Moment.epoch()

// Each sends one piece and pauses. `line` is theirs in ODDS.
table Group | pieces: Int | line: Int {
  x         | 5           | 1
  y         | 2           | 7
}

fn send_and_pause(edit state: State, id: Text, group: Group, now: Moment) {
  bare.arrive(edit state, id, 1, of: group.pieces, now)
  _ = state.pause(id, bare.attempt, now)
}

fn percent_shown(state: State, group: Group, heading: Str, now: Moment) -> Int {
  lines = reports.odds_table(state, now).map(line => line.words().map(word => Text(word)))
  column = lines[0].find(heading) else panic("ODDS has no such column")
  lines[group.line][column].trim_suffix("%").to_int() else panic("that isn't a chance")
}

test "on the sixth day, those who seldom return are rated so, and are trimmed first" {
  var state = State(), now = started_at, returning = List<(Moment, Text)>()
  state.resize(100 * piece_size)
  delays = [2h, 8h, 18h, 30h, 60h, 100h]
  for tick in 0..1_440 {
    send_and_pause(edit state, "x-{tick}", :x, now)
    if tick % 10 == 0 { returning.push((now + delays[tick / 10 % 6], "x-{tick}")) }
    if tick % 20 == 10 { send_and_pause(edit state, "y-{tick}", :y, now) }
    if tick % 40 == 10 { returning.push((now + delays[tick / 40 % 6], "y-{tick}")) }

    now += 6m
    for (_, id) in returning.filter(it => it.0 == now) {
      bare.finish(edit state, id, now)
      bare.collect(edit state, id, now)
    }
  }

  expect (percent_shown(state, :x, "0m", now) - 12).abs() <= 2
  expect (percent_shown(state, :y, "0m", now) - 45).abs() <= 2
  expect (percent_shown(state, :x, "96h", now) - 3).abs() <= 2

  bare.arrive(edit state, "everything", 0, of: 100, now)
  state.cancel("everything", now)
  send_and_pause(edit state, "x", :x, now + 1s)
  send_and_pause(edit state, "y", :y, now + 2s)
  bare.arrive(edit state, "large", 0, of: 99, now + 3s)
  expect (state.upload("x").stored(), state.upload("y").stored()) == (0, 65_536)
}

test "in the first minutes, a few returns don't make it certain that the rest will follow" {
  var state = State(), now = started_at + 10m
  state.resize(2_000 * piece_size)
  for (group, left, returned) in [(Group.x, 1_000, 100), (Group.y, 20, 10)] {
    for number in 0..left {
      send_and_pause(edit state, "{group}-{number}", group, started_at)
    }

    for number in 0..returned { bare.finish(edit state, "{group}-{number}", now) }
  }

  expect (percent_shown(state, :x, "0m", now), percent_shown(state, :y, "0m", now)) == (65, 81)
}

// It's negative if the clock has been set back.
type Idle = Duration where -1h <= it < 168h
type Earlier = List<(Group, Idle, Bool)> where it.size <= 6

test "one more sender who's away lowers everyone's estimates, however recently they left" (
  earlier: Earlier,
  group: Group,
  idle: Idle,
) {
  var state = State(), now = started_at + 1_000h
  state.resize(100 * piece_size)
  for number, (their_group, their_idle, returns) in earlier {
    send_and_pause(edit state, "{number}", their_group, now - their_idle)
    if returns { bare.finish(edit state, "{number}", now) }
  }

  without = state.forecast(now)
  send_and_pause(edit state, "away", group, now - idle)
  counted = state.forecast(now)
  for cohort in forecast.cohorts {
    expect counted.chance(cohort, idle) < without.chance(cohort, idle)
    expect counted.returns_per_hour(cohort, idle) <= without.returns_per_hour(cohort, idle)
  }
}
