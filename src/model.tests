// Compares the State, the policies and their trials with a plain model, which has no indexes or
// running totals and trims one piece at a time. Only a Forecast's arithmetic is shared with the
// code.
import sim
import ./admission
import ./forecast { Cohort, Endings, Evidence, Forecast }
import ./policy { Policy }
import ./resizing
import ./row_rules { promised_until }
import ./score { Score }
import ./state { Startup, State }
import ./upload { HoldTime }

const piece = 65_536
const band_ends: [Duration; 9] = [15m, 1h, 3h, 6h, 12h, 24h, 48h, 96h, 168h]

type Stage = unopened | admitted | active | away | finished | released | cancelled

type Video {
  size: Int,
  since: Moment,
  stage: Stage = :unopened,
  attempts: Int = 0,
  told: Duration = 0s,  // the holding time that its latest OPEN gave
  // by the attempts that have ended, unless it's been replaced
  held_until: Moment = Moment.epoch(),
  hold_once_listening: Duration? = none,  // if a stop has cut its sender off
  stored: Int = 0,
  sent: Int = 0,                         // when its sender last left
  oldest_kept: Int = 0,                  // how much of that the baseline has
  trial_kept: Map<Policy, Int> = Map(),  // and each trial
}

data PastAbsence { cohort: Cohort, returned_after: Duration? }

type Model {
  now: Moment = Moment.epoch(),
  capacity: Int = 9 * piece + 100,
  policy: Policy = :odds,
  startup: Startup = Startup { id: "first", hold: 15m },
  hold: Duration = 15m,
  videos: Map<Text, Video> = Map(),
  past: List<PastAbsence> = [],
  discarded: Map<Text, Int> = Map(),  // These four go by the headings in TRIALS.
  saved: Map<Text, Int> = Map(),
  lost: Map<Text, Int> = Map(),
  setbacks: Map<Text, Int> = Map(),
}

fn Video.cohort(self) -> Cohort {
  Cohort { quarter: 4 * @sent / @size, attempts: min(@attempts, 3) }
}

fn Video.room(self) -> Int {
  if @stage is :active { @size } else { @stored }
}

fn Video.is_connected(self) -> Bool { @stage is :admitted | :active }

fn Video.committed_room(self) -> Int {
  if @is_connected() { @size } else { @stored }
}

fn Video.oldest_room(self) -> Int {
  if @stage is :away { @oldest_kept } else { @committed_room() }
}

fn Video.trial_room(self, trial: Policy) -> Int {
  if @stage is :away { @trial_kept[trial] } else { @committed_room() }
}

fn Video.is_exposed(self, now: Moment) -> Bool {
  @stage is :away and now >= @held_until and (@hold_once_listening else 0s) == 0s
}

fn Video.has_expired(self, now: Moment) -> Bool { now - @since >= 168h }

// There's no point in keeping the pieces of an upload that's about to be forgotten.
fn Video.rank(self, policy: Policy, forecast: Forecast, now: Moment) -> F64 {
  match policy {
    :idle => -(now - @since).float_seconds()
    :odds | :soon if @has_expired(now) => 0.0
    :odds => forecast.chance(@cohort(), now - @since)
    :soon => forecast.returns_per_hour(@cohort(), now - @since)
  }
}

fn Video.own_hold(self, in_force: Duration) -> Duration {
  if @stage is :active and @told > in_force { @told } else { in_force }
}

fn Video.hold_for(edit self, hold: Duration, now: Moment) {
  if now + hold > @held_until { @held_until = now + hold }
}

// Its sender has sent a PUT or a PAUSE.
fn Video.go_on(edit self) { @held_until = Moment.epoch() }

fn Video.leave(edit self, in_force: Duration, now: Moment) {
  @hold_for(@own_hold(in_force), now)
  @go_away(now)
}

fn Video.go_away(edit self, now: Moment) {
  @stage = :away
  @since = now
  @sent = @stored
  @oldest_kept = @stored
  for trial in Policy.all { @trial_kept[trial] = @stored }
}

fn Model.evidence(self, cohort: Cohort) -> Evidence {
  var evidence = Evidence { endings: Endings {} }
  for absence in @past.filter(it => it.cohort == cohort) {
    match absence.returned_after {
      some(idle) => evidence.endings.returns[band_ends[..8].count(end => end <= idle)] += 1
      none => evidence.endings.never_returned += 1
    }
  }

  for band, end in band_ends {
    evidence.still_away[band] = @videos.count(
      (_, it) => it.stage is :away and it.cohort() == cohort and @now - it.since >= end
    )
  }

  for video in @videos.values().filter(it => it.stage is :away and it.cohort() == cohort) {
    if video.has_expired(@now) { continue }
    evidence.partway[band_ends.count(end => end <= @now - video.since)] += 1
  }

  evidence
}

// The room that can't be trimmed away.
fn Model.kept_room(self, videos: Map<Text, Video>) -> Int {
  videos.values().sum(it => if it.is_exposed(@now) { 0 } else { it.committed_room() })
}

// Of the uploads that may be trimmed and have any bytes, the one that goes first under that policy.
fn Model.victim(self, policy: Policy, forecast: Forecast, bytes: fn(Video) -> Int) -> Text {
  @videos.keys()
      .filter(key => @videos[key].is_exposed(@now) and bytes(@videos[key]) > 0)
      .min_by(key => (@videos[key].rank(policy, forecast, @now), @videos[key].since))
    else panic("there was enough to trim")
}

fn Model.add_discarded(edit self, side: Str, bytes: Int) {
  @discarded.get_or_insert(side, 0) += bytes
}

fn Model.add_return(edit self, side: Str, sent: Int, kept: Int) {
  @saved.get_or_insert(side, 0) += kept
  @lost.get_or_insert(side, 0) += sent - kept
  @setbacks.get_or_insert(side, 0) += if kept < sent { 1 } else { 0 }
}

fn Model.fit_on_paper(edit self) {
  forecast = Forecast(cohort => @evidence(cohort))
  while @videos.values().sum(it => it.oldest_room()) > @capacity {
    victim = @victim(:idle, forecast, it => it.oldest_kept)
    @add_discarded("oldest", replace(edit @videos[victim].oldest_kept, 0))
  }

  for trial in Policy.all {
    while @videos.values().sum(it => it.trial_room(trial)) > @capacity {
      victim = @victim(trial, forecast, it => it.trial_kept[trial])
      @videos[victim].trial_kept[trial] -= piece
      @add_discarded(trial.name, piece)
    }
  }
}

fn Model.trim_piece(edit self, forecast: Forecast) {
  victim = @victim(@policy, forecast, it => it.stored)
  @videos[victim].stored -= piece
  @add_discarded("real", piece)
}

// Returns whether the sender was let in.
fn Model.open(edit self, id: Text) -> Bool {
  var video = copy @videos[id]
  if video.stage is :finished | :released { return true }
  if @kept_room(@videos.filter((other, _) => other != id)) + video.size > @capacity { return false }

  if video.stage is :away {
    @past.push(PastAbsence { cohort: video.cohort(), returned_after: @now - video.since })
    @add_return("real", video.sent, video.stored)
    @add_return("oldest", video.sent, video.oldest_kept)
    for trial, kept in video.trial_kept { @add_return(trial.name, video.sent, kept) }
  }

  if video.is_connected() { video.hold_for(video.own_hold(@hold), @now) }
  stage: Stage = if video.stage is :active { :active } else { :admitted }
  @videos[id] = Video { ..video, stage, since: @now, attempts: video.attempts + 1, told: @hold }
  @fit_on_paper()
  true
}

// Returns false if what has to be kept doesn't fit. Nobody is connected.
fn Model.resize(edit self, capacity: Int) -> Bool {
  if @kept_room(@videos) > capacity { return false }
  @capacity = capacity
  @fit_on_paper()
  forecast = Forecast(cohort => @evidence(cohort))
  while @videos.values().sum(it => it.room()) > capacity { @trim_piece(forecast) }
  true
}

fn Model.has_room_for(self, id: Text) -> Bool {
  @videos.values().sum(it => it.room()) + @videos[id].size - @videos[id].stored <= @capacity
}

// Whoever else has come or gone since a sender was let in, there's always enough left to trim.
fn Model.make_room(edit self, id: Text, max_pieces: Int) {
  if @videos[id].stage is not :admitted { return }
  forecast = Forecast(cohort => @evidence(cohort))
  for _ in 0..max_pieces {
    if @has_room_for(id) { break }
    @trim_piece(forecast)
  }

  if @has_room_for(id) {
    @videos[id] = Video { ..@videos[id], stage: :active, told: @hold }
  }
}

// Call this only for an upload that isn't finished or released.
fn Model.cancel(edit self, id: Text) {
  video = copy @videos[id]
  if video.stage is :cancelled { return }
  if video.stage is :away {
    @past.push(PastAbsence { cohort: video.cohort(), returned_after: none })
  }

  @videos[id] = Video { ..video, stage: :cancelled, stored: 0, since: @now }
}

fn Model.forget_idle(edit self) {
  for id in @videos.keys() {
    video = copy @videos[id]
    if video.stage is :finished or not video.has_expired(@now) { continue }
    if video.stage is :away {
      @past.push(PastAbsence { cohort: video.cohort(), returned_after: none })
    }

    @videos.swap_remove(id)
  }
}

// ## Taking each step in both

fn left_to_clear(state: State) -> Int {
  rows = state.uploads.all().values()
  rows.sum(row => if row.phase is :released | :cancelled { row.stored() } else { 0 })
}

// In the model a release or a cancel frees its room at once, so a change that clears some of it
// isn't a step.
fn take_step(edit state: State, edit model: Model, id: Text, max_pieces: Size) {
  loop {
    earlier = left_to_clear(state)
    row = admission.proceed(edit state, id, "only", model.now, max_pieces)
    if row.phase is not :admitted(_) or left_to_clear(state) == earlier { break }
  }

  model.make_room(id, max_pieces)
  send_some(edit state, edit model, id)
}

// The sender opens the upload, and sends some pieces if one change makes enough room.
fn make_attempt(edit state: State, edit model: Model, id: Text, max_pieces: Size) {
  hold = state.hold_in_force(model.startup)
  if model.videos[id].stage is :cancelled {
    expect admission.admit(edit state, id, "only", hold, model.now) fails :cancelled
    return
  }

  if not model.open(id) {
    expect admission.admit(edit state, id, "only", hold, model.now) fails :full
    return
  }

  admission.admit(edit state, id, "only", hold, model.now)
  take_step(edit state, edit model, id, max_pieces)
}

// One of the senders who are waiting for room gets another change.
fn proceed(edit state: State, edit model: Model, max_pieces: Size) {
  waiting = model.videos.keys().filter(id => model.videos[id].stage is :admitted)
  if waiting.is_empty() { return }
  take_step(edit state, edit model, waiting[Sim.below(waiting.size)], max_pieces)
}

// The sender may then stay connected.
fn send_some(edit state: State, edit model: Model, id: Text) {
  if model.videos[id].stage is not :active { return }
  edit video = model.videos[id]
  for _ in 0..Sim.below(4) {
    length = min(piece, video.size - video.stored)
    _ = state.add_piece(id, "only", video.stored, List.filled(length, u8(0)), model.now)
    video.go_on()
    video.stored += length
    if video.stored == video.size {
      video.stage = :finished
      return
    }
  }

  if Sim.below(4) == 0 { return }
  if Sim.below(2) == 0 {
    state.end_attempt(id, "only", model.now)
  } else {
    _ = state.pause(id, "only", model.now)
    video.go_on()
  }

  video.leave(model.hold, model.now)
}

// A release may be cut short before its pieces are removed.
fn collect(edit state: State, edit model: Model) {
  for (id, _) in state.finished_uploads(99) {
    state.release(id, model.now)
    if Sim.below(2) == 0 { expect state.clear_some(id, model.now) }
    model.videos[id] = Video { ..model.videos[id], stage: :released, stored: 0, since: model.now }
  }
}

// So may a cancel.
fn cancel(edit state: State, edit model: Model, id: Text) {
  match model.videos[id].stage {
    :finished => expect state.cancel(id, model.now) fails :finished
    :released => expect state.cancel(id, model.now) fails :released
    :unopened | :admitted | :active | :away | :cancelled => {
      state.cancel(id, model.now)
      if Sim.below(2) == 0 { expect state.clear_some(id, model.now) }
      model.cancel(id)
    }
  }
}

// Whoever is still connected leaves first. No two leave at once, so there's always an oldest.
fn let_time_pass(edit state: State, edit model: Model, stays: Text? = none) {
  for id in model.videos.keys() {
    if not model.videos[id].is_connected() or stays == id { continue }
    model.now += 1ms
    state.end_attempt(id, "only", model.now)
    model.videos[id].leave(model.hold, model.now)
  }

  model.now += sim.one_of([15m, 15m, 2h, 2h, 9h, 60h])
}

fn any_hold() -> HoldTime { sim.one_of([0s, 15m, 2h]) }

fn change_hold(edit state: State, edit model: Model) {
  hold = any_hold()
  state.change_hold(model.startup, hold, Set())
  model.hold = hold
}

// The stop cuts one sender off, if any is connected, and it takes a while to listen again.
fn restart(edit state: State, edit model: Model) {
  cut_off = model.videos.keys().first_where(id => model.videos[id].is_connected())
  let_time_pass(edit state, edit model, stays: cut_off)
  state.cut_off_all_attempts(model.now)
  if cut_off is some(id) {
    edit video = model.videos[id]
    video.hold_once_listening = video.own_hold(model.hold)
    video.go_away(model.now)
  }

  model.startup = Startup { id: "{model.now}", hold: any_hold() }
  model.hold = model.startup.hold
  model.now += sim.one_of([1ms, 20m, 3h])
  resize(edit state, edit model)

  model.now += sim.one_of([1ms, 20m])
  state.start_holds(model.now)
  for _, edit video in model.videos {
    hold = video.hold_once_listening.take() else continue
    video.hold_for(hold, model.now)
    video.since = model.now
  }
}

// The largest video still fits in the new area.
fn resize(edit state: State, edit model: Model) {
  capacity = (6 + Sim.below(7)) * piece + Sim.below(2) * 100
  max_on_paper = sim.one_of([piece + 1, 99 * piece])
  if not model.resize(capacity) {
    expect resizing.step_toward(edit state, capacity, model.now, max_on_paper) fails :full
    return
  }

  while state.capacity != capacity {
    resizing.step_toward(edit state, capacity, model.now, max_on_paper)
  }
}

fn Model.score(self, side: Str) -> Score {
  Score {
    discarded: @discarded.get(side) else 0,
    saved: @saved.get(side) else 0,
    lost: @lost.get(side) else 0,
    setbacks: @setbacks.get(side) else 0,
  }
}

fn switch_policy(edit state: State, edit model: Model) {
  model.policy = sim.one_of(Policy.all)
  state.switch_policy(model.policy)
}

fn expect_same(state: State, model: Model) {
  expect state.uploads.size() == model.videos.size
  for id, video in model.videos {
    row = state.upload(id)
    stage = if row.phase is :admitted(_) { "admitted" } else { row.phase.word() }
    expect stage == video.stage.name
    if video.stage is not :released | :cancelled { expect row.stored() == video.stored }
    if video.stage is :active { expect row.attempt()?.promised == video.told }
    if video.stage is :away {
      expect promised_until(row, model.now) == video.held_until
      for trial, kept in video.trial_kept { expect row.pieces_of(:trial(trial)) * piece == kept }
    }
  }

  expect state.stored + state.reserved - left_to_clear(state)
    == model.videos.values().sum(it => it.room())
  expect state.owed == model.videos.values().sum(it => it.committed_room() - it.room())
  scores = state.scores
  expect scores.real == scores.recent.real == model.score("real")
  expect scores.baseline == scores.recent.baseline == model.score("oldest")
  for trial in Policy.all {
    expect scores.recent.trials[Int(trial)] == model.score(trial.name)
  }

  expect scores.returns
    == scores.recent.returns
    == model.past.count(it => it.returned_after is not none)
}

// `max_pieces` is the most that one change may trim.
fn compare_with_model(max_pieces: Size) {
  simulate(() => {
    var state = State(), model = Model {}
    state.resize(model.capacity)
    for _ in 0..150 {
      id = "video-{Sim.below(12)}"
      if not model.videos.has(id) {
        size = (2 + Sim.below(5)) * piece - Sim.below(2)
        state.create(id, size, model.now)
        model.videos[id] = Video { size, since: model.now }
      }

      if Sim.below(2) == 0 { change_hold(edit state, edit model) }
      match Sim.below(6) {
        0 => collect(edit state, edit model)
        1 => let_time_pass(edit state, edit model)
        else => make_attempt(edit state, edit model, id, max_pieces)
      }

      // A cancelled upload is out of play for seven days, so these are rare.
      if Sim.below(25) == 0 { cancel(edit state, edit model, id) }

      if Sim.below(20) == 0 { switch_policy(edit state, edit model) }
      if Sim.below(20) == 0 { restart(edit state, edit model) }

      model.now += 1ms
      if Sim.below(2) == 0 { proceed(edit state, edit model, max_pieces) }

      model.now += 1ms
      if Sim.below(4) == 0 {  // Upkeep may be far behind, as it is after a restart.
        while state.do_chore(model.now) {}
        model.forget_idle()
        expect left_to_clear(state) == 0
      }

      expect_same(state, model)
    }

    for cohort in forecast.cohorts {
      expect state.evidence(cohort, model.now) == model.evidence(cohort)
    }
  })
}

// These are separate tests, so that each gets all of a simulation's runs.
test "who gets in, what's trimmed and what's reported all match a plain model" {
  compare_with_model(128)
}

test "they also match when each change trims one piece, with other senders in between" {
  compare_with_model(1)
}

test "they also match when each change trims two pieces" { compare_with_model(2) }
