import bytes
import codec
import ./admission
import ./bare
import ./score
import ./trimming
import ./upload { HoldTime }

const left_at = Moment.epoch()

// slow/largest.py reaches the real limit.
expect State().uploads.max_rows == 1_000_000

expect upload.max_size / piece_size < 1 << piece_count_bits

test "no upload is created while the server remembers as many as it can" {
  var state = State { uploads: store.Table(max_rows: 2), capacity: 1 }
  for id in ["ann", "bo"] { state.create(id, 1, left_at) }
  expect state.create("cy", 1, left_at) fails :too_many

  expect state.do_chore(left_at + 168h)
  expect state.create("cy", 1, left_at + 168h) succeeds
}

test "the seven days of a sender who was cut off don't start until the server listens" {
  var state = active()
  state.cut_off_all_attempts(left_at)
  listens_at = left_at + 192h
  expect state.next_chore(listens_at) is none

  state.start_holds(listens_at)
  expect state.next_chore(listens_at + 168h - 1ms) is none
  while state.do_chore(listens_at + 168h) {}
  expect state.upload("ann") fails :unknown
}

test "a sender can still return after others have run up the report's figures" {
  // Reopening a 2 GiB upload 2^25 times gets here, and that takes about two hours.
  var state = away()
  state.scores.real.saved = 1 << 56
  state.open("ann", bare.attempt, 15m, left_at)
  expect state.reserve_if_free("ann").stored() == piece_size
  expect (state.scores.real.saved, state.scores.baseline.saved) == (1 << 56, piece_size)
}

test "the trials' figures stop growing there too" {
  full = score.Score { discarded: 1 << 56, saved: 1 << 56, lost: 1 << 56, setbacks: 1 << 56 }
  recent = Recent { returns: 1 << 56, real: full, trials: [full; policy_count], baseline: full }
  var scores = Scores { recent }
  scores.add_return(2, 1, 1, [1; policy_count])
  scores.add_trim(1)
  scores.add_baseline_drop(1)
  for trial in Policy.all { scores.add_trial_trim(trial, 1) }
  expect scores.recent == recent
}

test "in a row from before there were trials, each holds what's really stored" {
  // That build saved this for a sender who left after three pieces, and then lost one to a trim.
  saved = codec.from_hex("85731bab1cdf3078e8fcfa010002c1b1d3835736a07bb48f001b00e9a435031a000004")
  row = bytes.try_decode<Upload>(saved else []) else panic("the row is unreadable")
  expect holders.all(holder => row.pieces_of(holder) == 2)
  expect row.baseline_room() == 3 * piece_size
}

test "a sender who was connected to a build from before HOLD gets what that promised" {
  // That build saved this for a sender who had been told 15 minutes.
  saved =
    codec.from_hex("85731bab1cdf3078e8fcfa010001c15a4082d85d76d74566697273741b00e9a4351a000002")
  var row = bytes.try_decode<Upload>(saved else []) else panic("the row is unreadable")
  row.leave(left_at)
  expect promised_until(row, left_at) == left_at + 15m
}

type Unfinished = Int where 0 <= it < upload.max_size / piece_size
type Absences = List<(Unfinished, HoldTime)> where it.size <= 6

test "the pieces that may be trimmed add up as they do one upload at a time" (
  absences: Absences,
  later: HoldTime,
) {
  var state = State { capacity: upload.max_size }
  for number, (pieces, hold) in absences {
    state.create("{number}", upload.max_size, left_at)
    state.save("{number}", left_after(pieces, upload.max_size, hold, left_at))
  }

  expect state.exposed_pieces(left_at + later)
    == absences.sum(((pieces, hold)) => if hold <= later { pieces } else { 0 })
}

fn left_after(pieces: Int, size: UploadSize, hold: HoldTime, now: Moment) -> Upload {
  var row = Upload(size, now)
  row.open(bare.attempt, hold, now)
  row.activate()
  for position in 0..pieces {
    row.add_piece(bare.attempt, position * piece_size, piece_size, now)
  }

  row.leave(now)
  row
}

// ## A crowded holding area
//
// Every other change waits while a sender is let in or refused, so that mustn't take longer as the
// area gets more uploads. If it did, these tests would run out of time.

const crowd_size = 100_000
const opens = 20_000
const newcomers = 1_000

// Adds uploads whose senders left after one piece. To save memory, only their rows are there.
fn State.add_crowd(edit self, name: Str, count: Int, hold: HoldTime, now: Moment) {
  @add_rows(name, count, left_after(1, 2 * piece_size, hold, now))
}

fn State.add_rows(edit self, name: Str, count: Int, row: Upload) {
  for number in 0..count {
    @create("{name}-{number}", row.size, row.since)
    @save("{name}-{number}", row)
  }
}

test "senders are refused quickly, however many uploads are being held" {
  set_time_limit(60s)
  var state = State { capacity: crowd_size * piece_size }
  state.add_crowd("held", crowd_size, 24h, left_at)
  state.create("ann", piece_size, left_at)
  for _ in 0..opens {
    expect admission.admit(edit state, "ann", bare.attempt, 15m, left_at) fails :full
  }
}

test "or however many could be trimmed, if that's still too few" {
  set_time_limit(60s)
  var state = State { capacity: upload.max_size }
  state.add_crowd("exposed", upload.max_size / piece_size - 1, 0s, left_at)
  state.add_crowd("held", 1, 24h, left_at)
  state.create("ann", upload.max_size, left_at)
  for _ in 0..opens {
    expect admission.admit(edit state, "ann", bare.attempt, 15m, left_at) fails :full
  }
}

fn State.let_in(edit self, count: Int) {
  for number in 0..count {
    bare.arrive(edit self, "new-{number}", 0, of: 1, left_at + 1h, hold: 15m)
  }
}

// The area is full, so the server and every trial have to trim for each of these senders.
fn State.let_in_newcomers(edit self) {
  @let_in(newcomers)
  expect @scores.recent.trials.all(score => score.discarded == newcomers * piece_size)
}

fn let_in_beside_held(held_at: Moment) {
  var state = State { capacity: (crowd_size + newcomers) * piece_size }
  state.add_crowd("held", crowd_size, 24h, held_at)
  state.add_crowd("exposed", newcomers, 0s, left_at)
  state.let_in_newcomers()
}

test "and they're let in quickly, if the held uploads are newer than the rest" {
  set_time_limit(120s)
  let_in_beside_held(left_at + 1m)
}

test "or older, as after a restart that shortened the holding time" {
  set_time_limit(120s)
  let_in_beside_held(left_at - 1m)
}

test "or if the server has trimmed half of the uploads, and the trials the other half" {
  set_time_limit(120s)
  var state = State { capacity: crowd_size / 2 * piece_size }
  var stored = left_after(1, 2 * piece_size, 0s, left_at - 1m)
  var on_paper = left_after(1, 2 * piece_size, 0s, left_at)
  for trial in Policy.all { stored.trim_trial(trial, 1, left_at) }
  stored.drop_from_baseline()
  on_paper.trim(1, left_at)
  state.add_rows("stored", crowd_size / 2, stored)
  state.add_rows("on-paper", crowd_size / 2, on_paper)
  state.let_in_newcomers()
}

// Above, the estimates take most of the time, and leave too few senders to show up one walk over
// the crowd for each. The next two leave the estimates out. A walk takes some 25 ms, so with one
// for each of `opens` they'd need eight times their limit.
test "the baseline makes room for a sender without looking through the held uploads" {
  set_time_limit(60s)
  var state = State { capacity: (crowd_size + opens) * piece_size }
  var only_in_baseline = left_after(1, 2 * piece_size, 0s, left_at)
  only_in_baseline.trim(1, left_at)
  only_in_baseline.drop_trial_surplus()
  state.add_crowd("held", crowd_size, 24h, each(left_at + 1m, left_at - 1m))
  state.add_rows("trimmed", opens, only_in_baseline)
  state.let_in(opens)
  expect state.scores.baseline.discarded == opens * piece_size
}

test "and so do the server and the trials" {
  set_time_limit(60s)
  var state = State { capacity: (crowd_size + 1) * piece_size }
  state.add_crowd("held", crowd_size, 24h, each(left_at + 1m, left_at - 1m))
  state.add_crowd("exposed", 1, 0s, left_at)
  now = left_at + 1h
  forecast = state.forecast(now)
  for number in 0..opens {
    candidates = trimming.least_promising(state, holders[number % holders.size], forecast, 1, now)
    expect candidates.map(it => it.id) == ["exposed-0"]
  }
}

test "a sender who needs no room is let in quickly, however many holding times are in use" {
  set_time_limit(60s)
  var state = State { capacity: (crowd_size + opens) * piece_size }
  for seconds in 0..=86_400 { state.add_crowd("{seconds}", 1, 1s * seconds, left_at) }
  state.let_in(newcomers)
}

// Its sender left with that holding time, and later opened it with none and hung up.
fn held_over(hold: HoldTime, back_at: Moment) -> Upload {
  var row = left_after(1, 2 * piece_size, hold, left_at)
  row.open("second", 0s, back_at)
  row.leave(back_at)
  row
}

test "one who needs room is too, though each of many senders is held for what's left of a promise" {
  set_time_limit(120s)
  var state = State { capacity: (crowd_size + newcomers) * piece_size }
  for number in 0..crowd_size {
    state.add_rows("{number}", 1, held_over(24h, left_at + 10ms * number))
  }

  state.add_crowd("exposed", newcomers, 0s, left_at + 30m)
  state.let_in_newcomers()
}

test "one who's still held over doesn't hide a later one who isn't, really or on paper" {
  var state = State { capacity: 3 * piece_size }
  state.add_rows("held", 1, held_over(899s, left_at + 1ms))
  state.add_rows("exposed", 1, held_over(897s, left_at + 2ms))
  expect state.holds_in_use() == [896s]

  now = left_at + 898s
  bare.arrive(edit state, "bo", 0, of: 2, now, hold: 15m)
  for (id, pieces) in [("held-0", 1), ("exposed-0", 0)] {
    row = state.upload(id)
    expect holders.all(holder => row.pieces_of(holder) == pieces)
    expect row.baseline_room() == pieces * piece_size
  }
}

// ## Breaking each rule in `State.rules` on purpose, which the commands never do

// Ann's upload has two pieces, and fills the area. She's connected unless she has sent both.
fn after_sending(pieces: Int) -> State {
  var state = State {}
  state.resize(2 * piece_size)
  bare.arrive(edit state, "ann", pieces, of: 2, left_at, hold: 15m)
  state
}

fn active() -> State { after_sending(1) }

fn finished() -> State { after_sending(2) }

fn away() -> State {
  var state = active()
  bare.hang_up(edit state, "ann", left_at)
  state
}

// Makes an edit a while after Ann was last seen. Returns the first rule that it breaks, if any.
fn broken_rule(before: State, later: Duration, make_edit: fn(edit State) fails Rejection) -> Text? {
  var after = copy before, tx = saved_state.fake_tx("", left_at + later)
  make_edit(edit after)
  saved_state.run_rules(before, after, edit tx)
  (tx.broken_rule?.text()).map(line => copy Str(line))
}

const never_trimmed = "an active, held or uncollected upload is never trimmed"

// Admits Bo, and trims Ann's piece whether or not she's held.
fn trim_for_bo(later: Duration, size: UploadSize) -> Text? {
  broken_rule(away(), later, state => {
    state.create("bo", size, left_at + later)
    state.open("bo", bare.attempt, 15m, left_at + later)
    state.trim("ann", 1, left_at + 1h)
  })
}

test "an upload can be trimmed from the moment that its holding time ends" {
  expect trim_for_bo(15m - 1ms, 2 * piece_size) == never_trimmed
  expect trim_for_bo(15m, 2 * piece_size) is none
}

test "an upload can't be trimmed for nobody, or for a sender who would fit anyway" {
  needless = "nobody is trimmed if that leaves a piece of room to spare"
  expect broken_rule(away(), 1h, state => state.trim("ann", 1, left_at + 1h)) == needless
  expect trim_for_bo(1h, piece_size) == needless
  expect trim_for_bo(1h, piece_size + 1) is none
}

test "an upload can't be trimmed until the released ones have been cleared" {
  var before = away(), now = left_at + 1h
  before.resize(2 * piece_size + 1)
  before.create("cy", 1, left_at)
  bare.finish(edit before, "cy", left_at)
  before.release("cy", left_at)
  before.create("bo", 2 * piece_size, left_at)
  before.open("bo", bare.attempt, 15m, left_at)
  expect broken_rule(before, 1h, state => state.trim("ann", 1, now))
    == "nobody is trimmed while an unwanted upload still takes up room"

  expect before.clear_some("cy", now)
  expect broken_rule(before, 1h, state => state.trim("ann", 1, now)) is none
}

test "an active upload can't be trimmed, however long it has been active" {
  later = each(0s, 1h, 1_000h)
  expect broken_rule(active(), later, state => state.save("ann", after_sending(0).upload("ann")))
    == never_trimmed
  expect broken_rule(active(), later, state => state.uploads.remove("ann")) == never_trimmed
}

test "nor can one whose sender is waiting for room" {
  var waiting = away(), emptied = away()
  emptied.trim("ann", 1, left_at + 1h)
  waiting.open("ann", bare.attempt, 15m, left_at + 1h)
  emptied.open("ann", bare.attempt, 15m, left_at + 1h)
  expect broken_rule(waiting, 2h, state => state.save("ann", emptied.upload("ann")))
    == never_trimmed
}

test "a finished upload can't be trimmed until an earlier change has released it" {
  later = each(0s, 1h, 1_000h)
  now = left_at + later
  expect broken_rule(finished(), later, state => state.save("ann", away().upload("ann")))
    == never_trimmed
  expect broken_rule(finished(), later, state => state.uploads.remove("ann")) == never_trimmed
  expect broken_rule(finished(), later, state => {
    state.release("ann", now)
    _ = state.clear_some("ann", now)
  }) == never_trimmed

  var released = finished()
  released.release("ann", now)
  expect broken_rule(released, later, state => { _ = state.clear_some("ann", now) }) is none
}

test "a holding time can't be cut short" {
  expect broken_rule(away(), 1m, state => {
    state.open("ann", "second", 0s, left_at)
    _ = state.reserve_if_free("ann")
    _ = state.pause("ann", "second", left_at)
  }) == "only a cancel, a PUT or a PAUSE cuts a holding time short"
}

test "nor can a return or a takeover cut it short, before its sender has gone on" {
  var reopened = Upload(2 * piece_size, left_at)
  for _ in 0..2 { reopened.open("second", 0s, left_at) }
  var left = after_sending(0)
  bare.hang_up(edit left, "ann", left_at)
  for before in [after_sending(0), left] {
    expect broken_rule(before, 0s, state => state.save("ann", reopened))
      == "only a cancel, a PUT or a PAUSE cuts a holding time short"
  }
}

test "nor can a promise be lowered while the sender who was given it is still connected" {
  var lowered = Upload(2 * piece_size, left_at)
  lowered.open(bare.attempt, 15m - 1ms, left_at)
  lowered.activate()
  expect broken_rule(after_sending(0), 0s, state => state.save("ann", lowered))
    == "only a cancel, a PUT or a PAUSE cuts a holding time short"
}

const seven_days = "an upload is only forgotten after seven idle days"

fn forget_ann(edit state: State) {
  now = left_at + 1_000h
  while state.do_chore(now) {}
}

test "an upload can't be forgotten between the end of its holding time and of its seven days" {
  var unopened = State { capacity: 1 }, released = finished()
  unopened.create("ann", 1, left_at)
  released.release("ann", left_at)
  for before in [unopened, away(), released] {
    for later in [15m, 168h - 1ms] {
      expect broken_rule(before, later, state => forget_ann(edit state)) == seven_days
    }

    expect broken_rule(before, 168h, state => forget_ann(edit state)) is none
  }
}

test "the seven days can't be made to start early" {
  expect broken_rule(away(), 1h, state => state.create("bo", 1, left_at)) == seven_days
  expect broken_rule(finished(), 1h, state => state.release("ann", left_at)) == seven_days
  expect broken_rule(finished(), 1h, state => state.release("ann", left_at + 1h)) is none
}

const in_order =
  "an upload keeps its size, and is either finished and then released, or cancelled for good"

test "an unfinished upload can't be resized or released, and a release can't be undone" {
  var released = finished()
  released.release("ann", left_at)
  var unopened = State { capacity: 2 * piece_size }
  unopened.create("ann", 2 * piece_size, left_at)
  expect broken_rule(unopened, 0s, state => state.save("ann", Upload(1, left_at))) == in_order
  expect broken_rule(unopened, 0s, state => state.save("ann", released.upload("ann"))) == in_order
  expect broken_rule(released, 0s, state => state.save("ann", away().upload("ann"))) == in_order
}

fn cancelled() -> State {
  var state = active()
  state.cancel("ann", left_at)
  state
}

test "a finished upload can't be cancelled, and a cancel can't be undone" {
  var whole = finished(), emptied = cancelled()
  expect whole.cancel("ann", left_at) fails :finished
  whole.release("ann", left_at)
  expect broken_rule(whole, 0s, state => state.save("ann", cancelled().upload("ann"))) == in_order

  expect emptied.clear_some("ann", left_at)
  for revived in [active(), away(), finished()] {
    expect broken_rule(emptied, 0s, state => state.save("ann", revived.upload("ann"))) == in_order
  }

  expect broken_rule(emptied, 0s, state => state.save("ann", cancelled().upload("ann")))
    == "only an active upload gains a piece"
}

test "an active or a held upload keeps its pieces until an earlier change has cancelled it" {
  for before in [active(), away()] {
    expect broken_rule(before, 0s, state => state.cancel("ann", left_at)) is none
    expect broken_rule(before, 0s, state => {
      state.cancel("ann", left_at)
      _ = state.clear_some("ann", left_at)
    }) == never_trimmed
  }

  expect broken_rule(cancelled(), 0s, state => { _ = state.clear_some("ann", left_at) }) is none
}

test "a saved piece can't be given other bytes, even of the same length" {
  for before in [active(), away(), finished()] {
    expect broken_rule(before, 1h, state => {
      state.pieces.put(("ann", 0), Piece { bytes: "y".repeat(piece_size).into_bytes() })
    }) == "a saved piece's bytes never change"
  }

  expect broken_rule(active(), 0s, state => {
    _ = state.add_piece("ann", bare.attempt, piece_size, "y".repeat(piece_size), left_at)
  }) is none
}

test "a trimmed piece can't be counted again unless its sender is back to send it" {
  var trimmed = away()
  trimmed.trim("ann", 1, left_at + 1h)
  expect broken_rule(trimmed, 1h, state => state.save("ann", away().upload("ann")))
    == "only an active upload gains a piece"
}

test "the totals have to add up, and to fit" {
  add_up = "the stored, reserved and owed bytes add up"
  fit = "stored and reserved bytes fit in the holding area"
  expect broken_rule(away(), 1h, state => { state.stored -= 1 }) == add_up
  expect broken_rule(away(), 1h, state => { state.reserved += 1 }) == add_up
  expect broken_rule(away(), 1h, state => { state.owed += 1 }) == add_up
  expect broken_rule(away(), 1h, state => { state.capacity = piece_size - 1 }) == fit
  expect broken_rule(away(), 1h, state => { state.capacity = piece_size }) is none
  expect broken_rule(active(), 1h, state => { state.capacity -= 1 }) == fit
}
