// The saved data. Other modules can read it, but only change it through the methods here.
import server/saved_state
import server/store
import ./forecast { band_ends, Cohort, Endings, Evidence, Forecast }
import ./policy { holders, per_policy, Policy, policy_count }
import ./rejection { Rejection }
import ./row_rules {
  grows_by_sending, honors_promise, is_trim, moves_in_order, promised_until, remembers,
  spares_protected,
}
import ./score { Recent, Scores }
import ./ticket { UploadId }
import ./upload { piece_size, Attempt, AttemptId, HoldTime, Upload, UploadSize }

const max_uploads = 1_000_000

// A change holds the pieces that it removes in memory, and other changes wait for it. So any more
// than this are removed in several.
pub const pieces_per_change = 128

const piece_count_bits = 16  // enough for any PieceCount

data Piece { bytes: List<u8> }

// One start of the server, and its `--hold`. Each has another id.
pub data Startup { id: Text, hold: HoldTime }

// This is saved together with the attempts that it changes, so that none can begin in between. It
// names its startup, so that the next one doesn't need a working disk to be rid of it.
data ChangedHold { startup_id: Text, hold: HoldTime }

pub data UploadIndexes {
  phase: store.Index<(Text, Moment)>,
  chore_due: store.Index<Moment>,
  away: store.Index<(Cohort, Moment)>,

  // Holding times differ. Among uploads with the same `least_hold`, those that are still inside it
  // come last, so a walk can stop at the first of them.
  hold: store.Index<Duration>,
  away_with_pieces: store.Index<(Int, Duration, Cohort, Moment)>,  // first by Holder.key
  away_in_baseline: store.Index<(Duration, Moment)>,

  // An index can count a range without walking it, but can't add one up. So an upload is listed by
  // the end of its holding time once for each bit that's set in its number of pieces.
  piece_bits: store.Index<(Int, Moment)>,
  to_clear: store.Index<Bool>,  // Unwanted uploads that still have pieces, all under `true`.
  cut_off: store.Index<Bool>,   // Likewise, those whose holding time is yet to start.
}

pub UploadIndexes is store.Indexes<UploadId, Upload> {
  fn add_keys(edit self, _id: UploadId, row: Upload) {
    @phase.add((row.phase.word(), row.since))
    if row.chore_due() is some(due) { @chore_due.add(due) }
    if row.is_unwanted() and row.pieces > 0 { @to_clear.add_amount(true, row.stored()) }
    :away(absence) = row.phase else return
    cohort = row.cohort() else return
    @away.add((cohort, row.since))
    if absence.unstarted_hold is not none { @cut_off.add(true) }
    if row.least_hold() is some(hold) {
      @hold.add(hold)
      add_holders(edit @away_with_pieces, row, hold, cohort)
      if row.baseline_room() > 0 { @away_in_baseline.add((hold, row.since)) }
      add_bits(edit @piece_bits, row.pieces, absence.held_until)
    }
  }
}

fn add_holders(
  edit index: store.Index<(Int, Duration, Cohort, Moment)>,
  row: Upload,
  hold: Duration,
  cohort: Cohort,
) {
  for holder in holders {
    if row.pieces_of(holder) > 0 { index.add((holder.key(), hold, cohort, row.since)) }
  }
}

fn add_bits(edit index: store.Index<(Int, Moment)>, pieces: Int, held_until: Moment) {
  for bit in 0..piece_count_bits {
    if (pieces >> bit) & 1 == 1 { index.add((bit, held_until)) }
  }
}

pub type State {
  pub readonly uploads: store.Table<UploadId, Upload, store.InMemory, UploadIndexes> =
    store.Table(max_rows: max_uploads),
  pieces: store.Table<(UploadId, Int), Piece, store.OnDisk> = store.Table(),  // by position
  endings: store.Table<Cohort, Endings> = store.Table(),
  pub readonly capacity: Size = 0,  // The size of the holding area, in bytes.
  pub readonly stored: Int = 0,     // This and the next four are totals over the uploads.
  pub readonly reserved: Int = 0,
  pub readonly owed: Int = 0,
  baseline_room: Int = 0,
  trial_surplus: [Int; policy_count] = [0; policy_count],
  pub readonly scores: Scores = Scores {},
  pub readonly policy: Policy = :odds,
  changed_hold: ChangedHold? = none,
}

pub State is store.Tables

pub fn State.new() -> State { State {} }

pub State is saved_state.Stored {
  // These are proved of every change, including any that's added later.
  fn rules(before: State, after: State, edit tx: saved_state.Tx) {
    kept_protected = tx.keeps_rule(
      "an active, held or uncollected upload is never trimmed",
      after.uploads.all_changes(before.uploads, (_, a, b) => spares_protected(a, b, tx.now)),
    )
    proved require kept_protected

    kept_promises = tx.keeps_rule(
      "only a cancel cuts a holding time short",
      after.uploads.all_changes(before.uploads, (_, a, b) => honors_promise(a, b, tx.now)),
    )
    proved require kept_promises

    kept_records = tx.keeps_rule(
      "an upload is only forgotten after seven idle days",
      after.uploads.all_changes(before.uploads, (_, a, b) => remembers(a, b, tx.now)),
    )
    proved require kept_records

    kept_order = tx.keeps_rule(
      "an upload keeps its size, and is either finished and then released, or cancelled for good",
      after.uploads.all_changes(before.uploads, (_, a, b) => moves_in_order(a, b)),
    )
    proved require kept_order

    kept_growth = tx.keeps_rule(
      "only an active upload gains a piece",
      after.uploads.all_changes(before.uploads, (_, a, b) => grows_by_sending(a, b)),
    )
    proved require kept_growth

    keeps_bytes = after.pieces.all_changes(before.pieces, (_, a, b) => a is none or b is none)
    tx.guard_rule("a saved piece's bytes never change", keeps_bytes)

    stored_change = after.uploads.total_change(before.uploads, row => row.stored())
    reserved_change = after.uploads.total_change(before.uploads, row => row.reserved())
    owed_change = after.uploads.total_change(before.uploads, row => row.owed())
    totals_add_up = stored_change == i128(after.stored) - before.stored
      and reserved_change == i128(after.reserved) - before.reserved
      and owed_change == i128(after.owed) - before.owed
    tx.guard_rule("the stored, reserved and owed bytes add up", totals_add_up)

    fits = after.stored + after.reserved <= after.capacity
    tx.guard_rule("stored and reserved bytes fit in the holding area", fits)

    trims_nobody = after.uploads.all_changes(before.uploads, (_, a, b) => not is_trim(a, b, tx.now))
    is_needed =
      trims_nobody or after.capacity - after.stored - after.reserved - after.owed < piece_size
    tx.guard_rule("nobody is trimmed if that leaves a piece of room to spare", is_needed)

    clears_first = trims_nobody or after.uploads.count_by(it => it.to_clear, true) == 0
    tx.guard_rule("nobody is trimmed while an unwanted upload still takes up room", clears_first)

    if not tx.skips_proof {
      proved require if before.fits_area() { is_needed }
      proved require trims_nobody or after.has_nothing_to_clear()
      proved require if before.fits_area() { after.fits_area() }
      proved require if before.has_its_pieces() { keeps_bytes }
      proved require if before.has_its_pieces() { after.has_its_pieces() }
    }
  }
}

pub spec fn State.fits_area(self) -> Bool {
  @stored == @uploads.sum(row => row.stored())
    and @reserved == @uploads.sum(row => row.reserved())
    and @owed == @uploads.sum(row => row.owed())
    and @stored + @reserved <= @capacity
}

// The pieces on disk are exactly those that the uploads say they have, each at its full length.
pub spec fn State.has_its_pieces(self) -> Bool {
  every id: UploadId, position: Int {
    if @uploads.row(id) is some(row) and 0 <= position < row.pieces {
      @pieces.row((id, position)) is some(piece)
        and piece.bytes.size == min(piece_size, row.size - position * piece_size)
    } else {
      @pieces.row((id, position)) is none
    }
  }
}

spec fn is_spared(row: Upload, kept: Upload, now: Moment) -> Bool {
  (kept.size, kept.since, kept.attempts) == (row.size, row.since, row.attempts)
    and kept.pieces <= row.pieces
    and (kept.phase == row.phase or (kept.phase is :away(_) and row.phase is :away(_)))
    and promised_until(kept, now) == promised_until(row, now)
    and (if row.is_protected(now) { kept.is_protected(now) and kept.pieces == row.pieces })
}

spec fn is_opened(row: Upload, opened: Upload, now: Moment) -> Bool {
  (opened.size, opened.since, opened.attempts) == (row.size, now, row.attempts + 1)
    and row.phase is not :finished | :released | :cancelled
    and opened.phase is :admitted(_) | :active(_)
    and promised_until(opened, now) is some(end)
    and end >= (promised_until(row, now) else end)
}

spec fn is_activated(row: Upload, active: Upload) -> Bool {
  (active.size, active.since, active.attempts, active.pieces)
      == (row.size, row.since, row.attempts, row.pieces)
    and row.phase is :admitted(attempt)
    and active.phase
      == :active(Attempt { ..attempt, promised: max(attempt.promised, attempt.in_force) })
}

// Every upload is still there to be resumed, for as long as it was, and none that's protected has
// lost a piece.
pub spec fn State.spares(self, before: State, now: Moment) -> Bool {
  every id: UploadId {
    if before.uploads.row(id) is some(row) {
      @uploads.row(id) is some(kept) and is_spared(row, kept, now)
    } else {
      @uploads.row(id) is none
    }
  }
}

// As in `spares`, except that this upload's sender has begun a new attempt. No piece has come or
// gone.
pub spec fn State.has_only_opened(self, before: State, opened: UploadId, now: Moment) -> Bool {
  @has_same_pieces(before) and every id: UploadId {
    match (before.uploads.row(id), @uploads.row(id)) {
      (some(row), some(kept)) => if id == opened {
        is_opened(row, kept, now)
      } else {
        is_spared(row, kept, now)
      }
      (none, none) => true
      else => false
    }
  }
}

// As in `spares`, except that this upload's sender may have been given their room.
pub spec fn State.spares_or_activates(self, before: State, waiting: UploadId, now: Moment) -> Bool {
  every id: UploadId {
    match (before.uploads.row(id), @uploads.row(id)) {
      (some(row), some(kept)) =>
        is_spared(row, kept, now) or (id == waiting and is_activated(row, kept))
      (none, none) => true
      else => false
    }
  }
}

// Every piece that's saved was there before, with the same bytes.
pub spec fn State.has_no_new_bytes(self, before: State) -> Bool {
  every key: (UploadId, Int) {
    @pieces.row(key) is none or identical(@pieces.row(key), before.pieces.row(key))
  }
}

// The piece that begins at this offset is saved, and these are its bytes.
pub spec fn State.holds(self, id: UploadId, offset: Int, bytes: [u8]) -> Bool {
  offset % piece_size == 0
    and @pieces.row((id, offset / piece_size)) is some(piece)
    and piece.bytes == bytes
}

pub spec fn State.has_nothing_to_clear(self) -> Bool {
  every id: UploadId {
    if @uploads.row(id) is some(row) and row.phase is :released | :cancelled { row.pieces == 0 }
  }
}

// Only released and cancelled uploads have lost any pieces.
pub spec fn State.has_only_cleared(self, before: State) -> Bool {
  every id: UploadId {
    if before.uploads.row(id) is some(row) and row.phase is not :released | :cancelled {
      @uploads.row(id)?.pieces == some(row.pieces)
    }
  }
}

// No upload has gained or lost a piece.
spec fn State.counts_same_pieces(self, before: State) -> Bool {
  every id: UploadId { @uploads.row(id)?.pieces == before.uploads.row(id)?.pieces }
}

// Nor has any piece on disk changed.
pub spec fn State.has_same_pieces(self, before: State) -> Bool {
  @counts_same_pieces(before) and identical(@pieces, before.pieces)
}

// Nothing has changed but what the trials hold, and their figures.
pub spec fn State.differs_only_in_trials(self, before: State) -> Bool {
  identical(@pieces, before.pieces)
    and identical(@endings, before.endings)
    and (@area(), @baseline_room, @policy) == (before.area(), before.baseline_room, before.policy)
    and @scores.differs_only_in_trials(before.scores)
    and every id: UploadId {
      match before.uploads.row(id) {
        some(row) => @uploads.row(id) is some(kept) and kept.is_really(row)
        none => @uploads.row(id) is none
      }
    }
}

spec fn State.differs_only_in_holds(self, before: State) -> Bool {
  every id: UploadId {
    match before.uploads.row(id) {
      some(row) => @uploads.row(id) is some(kept) and kept.differs_only_in_hold(row)
      none => @uploads.row(id) is none
    }
  }
}

pub spec fn State.area(self) -> (Size, Int, Int, Int) { (@capacity, @stored, @reserved, @owed) }

pub proof fn new_state_is_sound() { claim State {}.fits_area() and State {}.has_its_pieces() }

pub proof fn State.owed_is_never_negative(self) {
  claim if @fits_area() { @owed >= 0 }
}

pub fn State.upload(self, id: UploadId) -> Upload { @uploads.get(id) else fail Rejection.unknown }

pub fn State.create(edit self, id: UploadId, size: UploadSize, now: Moment) {
  if size > @capacity { fail Rejection.size }
  if @uploads.size() >= @uploads.max_rows { fail Rejection.too_many }
  @uploads.insert(id, Upload(size, now))
}

// Replaces an upload's row, and keeps the totals in step.
fn State.save(edit self, id: UploadId, take row: Upload) {
  earlier = @uploads.get(id) else panic("only an upload that was just read is saved")
  @stored += row.stored() - earlier.stored()
  @reserved += row.reserved() - earlier.reserved()
  @owed += row.owed() - earlier.owed()
  @baseline_room += row.baseline_room() - earlier.baseline_room()
  for trial in Policy.all {
    @trial_surplus[Int(trial)] += row.trial_surplus(trial) - earlier.trial_surplus(trial)
  }

  @uploads.put(id, row)
}

// ## The holding area

pub fn State.free(self) -> Int { @capacity - @stored - @reserved }

// The bytes of released and cancelled uploads that haven't been removed yet.
pub fn State.left_to_clear(self) -> Size { @uploads.sum_by(it => it.to_clear, true) }

pub fn State.next_to_clear(self) -> UploadId? {
  claim match result {
    some(id) => @uploads.row(id) is some(row) and row.is_unwanted()
    none => @has_nothing_to_clear()
  }

  @uploads.all_with_key(it => it.to_clear, true).limit(1).keys().first()
}

pub fn State.resize(edit self, capacity: Size) {
  if @stored + @reserved > capacity { fail Rejection.full }
  @capacity = capacity
}

// ## Sending

// Begins an attempt, which is owed its room until `reserve_if_free` finds it.
pub fn State.open(edit self, id: UploadId, attempt: AttemptId, hold: HoldTime, now: Moment) {
  var opened = @upload(id)
  @record_return(opened, now)
  opened.open(attempt, hold, now)
  @save(id, opened)
}

// Makes an admitted upload active, if all that it's owed is free. Returns the upload as it now is.
pub fn State.reserve_if_free(edit self, id: UploadId) -> Upload {
  var waiting = @upload(id)
  if waiting.owed() > @free() { return waiting }
  waiting.activate()
  @save(id, waiting)
  waiting
}

pub fn State.add_piece(
  edit self,
  id: UploadId,
  attempt: AttemptId,
  offset: Int,
  bytes: [u8],
  now: Moment,
) -> Upload {
  claim if succeeds {
    @holds(id, offset, bytes) and result.stored() == offset + bytes.size
  }

  claim if succeeds {
    (old @uploads).row(id) is some(row) and row.is_sent_by(attempt)
  }

  var grown = @upload(id)
  position = grown.pieces
  grown.add_piece(attempt, offset, bytes.size, now)
  @pieces.put((id, position), Piece { bytes })
  @save(id, grown)
  grown
}

pub fn State.pause(edit self, id: UploadId, attempt: AttemptId, now: Moment) -> Upload {
  var paused = @uploads.get(id) else fail Rejection.ended
  if not paused.is_sent_by(attempt) { fail Rejection.ended }
  paused.drop_earlier_hold()
  paused.leave(now)
  @save(id, paused)
  paused
}

// Ends it in any other way. Changes nothing if that attempt isn't under way.
pub fn State.end_attempt(edit self, id: UploadId, attempt: AttemptId, now: Moment) {
  var ended = @uploads.get(id) else return
  if not ended.is_sent_by(attempt) { return }
  ended.leave(now)
  @save(id, ended)
}

// ## The holding time

pub fn State.hold_in_force(self, startup: Startup) -> HoldTime {
  if @changed_hold is some(changed) and changed.startup_id == startup.id {
    changed.hold
  } else {
    startup.hold
  }
}

// Puts it in force for new attempts, and for those under way whose senders aren't `gone`.
pub fn State.change_hold(edit self, startup: Startup, hold: HoldTime, gone: Set<AttemptId>) {
  claim @hold_in_force(startup) == hold

  // Nobody is trimmed or cut off, no figure changes, and nor does a promise or an away upload.
  claim identical(self, State { ..old self, uploads: @uploads, changed_hold: @changed_hold })
  claim @differs_only_in_holds(old self)

  @changed_hold = ChangedHold { startup_id: startup.id, hold }
  for (id, attempt) in @attempts() {
    if gone.has(attempt) { continue }
    var connected = @uploads.get(id) else panic("an attempt was just found in the table")
    connected.change_hold(hold)
    @save(id, connected)
  }
}

// ## Collecting and cancelling

// Those that have waited longest come first.
pub fn State.finished_uploads(self, limit: Size) -> List<(UploadId, Upload)> {
  @uploads.all_by(it => it.phase).under("finished").limit(limit).to_list()
}

pub fn State.read_piece(self, id: UploadId, offset: Int) -> List<u8> {
  claim if succeeds { @holds(id, offset, result) }

  found = @upload(id)
  if found.phase is :cancelled { fail Rejection.cancelled }
  if not found.is_done() { fail Rejection.unfinished }
  if found.phase is :released { fail Rejection.released }
  if not (0 <= offset < found.size) or offset % piece_size != 0 { fail Rejection.piece }
  piece = @pieces.get((id, offset / piece_size)) else panic("a finished upload has every piece")
  piece.bytes
}

// Ends a finished upload's protection, so that a later change can remove its pieces.
pub fn State.release(edit self, id: UploadId, now: Moment) {
  var released = @upload(id)
  released.release(now)
  @save(id, released)
}

// Frees what's reserved for an unfinished upload or owed to it, and ends its protection, so that a
// later change can remove its pieces.
pub fn State.cancel(edit self, id: UploadId, now: Moment) {
  claim succeeds == ((old @uploads).row(id) is some(row) and row.phase is not :finished | :released)
  claim if succeeds { @uploads.row(id) is some(row) and row.phase is :cancelled }
  claim @uploads.differs_only_at(old @uploads, id) and @scores == old @scores

  found = @upload(id)
  var cancelled = copy found
  cancelled.cancel(now)
  @record_no_return(found)
  @save(id, cancelled)
}

// Removes some pieces of an upload that nobody needs. Returns true once none is left.
pub fn State.clear_some(
  edit self,
  id: UploadId,
  now: Moment,
  max_pieces: Size = pieces_per_change,
) -> Bool {
  claim if succeeds {
    @uploads.row(id) is some(row) and result == (row.pieces == 0)
  }

  claim if succeeds {
    @uploads.differs_only_at(old @uploads, id) and @scores == old @scores
  }

  found = @upload(id)
  if not found.is_unwanted() and now < found.since + upload.remembered_for {
    panic("only an unwanted or an expired upload is cleared")
  }

  @remove_pieces(id, min(found.pieces, max_pieces), now)

  // Otherwise a trial would trim for room that the server has got by clearing.
  var cleared = @upload(id)
  cleared.drop_trial_surplus()
  @save(id, cleared)
  found.pieces <= max_pieces
}

// ## Upkeep

// The attempts that are saved as being under way.
pub fn State.attempts(self) -> List<(UploadId, AttemptId)> {
  @uploads.all_by(it => it.phase).under("active").to_list().map(((id, row)) => {
    attempt = row.attempt() else panic("an active upload has an attempt")
    (id, attempt.id)
  })
}

pub fn State.cut_off_all_attempts(edit self, now: Moment) {
  for (id, _) in @attempts() {
    invariant @counts_same_pieces(old self)

    var ended = @uploads.get(id) else panic("an attempt was just found in the table")
    ended.cut_off(now)
    @save(id, ended)
  }
}

pub fn State.unstarted_holds(self) -> List<UploadId> {
  @uploads.all_with_key(it => it.cut_off, true).keys()
}

pub fn State.start_holds(edit self, now: Moment) {
  for id in @unstarted_holds() {
    invariant @counts_same_pieces(old self)

    var waiting = @uploads.get(id) else panic("it was just found in the table")
    waiting.start_hold(now)
    @save(id, waiting)
  }
}

pub fn State.next_chore(self, now: Moment) -> UploadId? {
  @uploads.all_by(it => it.chore_due).through(now).limit(1).keys().first()
}

// Takes one step for the upload whose chore is most overdue. Returns false if none is due.
pub fn State.do_chore(edit self, now: Moment) -> Bool {
  id = @next_chore(now) else return false
  overdue = @upload(id)
  if overdue.pieces > 0 { _ = @clear_some(id, now) } else { @forget(id, overdue, now) }

  true
}

fn State.forget(edit self, id: UploadId, row: Upload, now: Moment) {
  require row.pieces == 0 and not row.is_protected(now)

  @record_no_return(row)
  @baseline_room -= row.baseline_room()
  for trial in Policy.all { @trial_surplus[Int(trial)] -= row.trial_surplus(trial) }
  @uploads.remove(id)
}

// ## Past returns

fn State.endings_of(self, cohort: Cohort) -> Endings { @endings.get(cohort) else Endings {} }

fn State.record_return(edit self, row: Upload, now: Moment) {
  cohort = row.cohort() else return
  var endings = @endings_of(cohort)
  endings.add_return(now - row.since)
  @endings.put(cohort, endings)
  if row.phase is :away(absence) {
    trials_kept = per_policy(trial => Size(row.pieces_of(:trial(trial)) * piece_size))
    @scores.add_return(absence.bytes_sent(), row.stored(), row.baseline_room(), trials_kept)
  }
}

fn State.record_no_return(edit self, row: Upload) {
  cohort = row.cohort() else return
  var endings = @endings_of(cohort)
  endings.never_returned += 1
  @endings.put(cohort, endings)
}

pub fn State.evidence(self, cohort: Cohort, now: Moment) -> Evidence {
  var evidence = Evidence { endings: @endings_of(cohort) }
  var reached = @uploads.all_by(it => it.away).under(cohort).count()
  for band, end in band_ends {
    outlasted = @uploads.all_by(it => it.away).under(cohort).through((cohort, now - end)).count()
    evidence.still_away[band] = outlasted
    evidence.partway[band] = reached - outlasted
    reached = outlasted
  }

  evidence
}

pub fn State.forecast(self, now: Moment) -> Forecast { Forecast(cohort => @evidence(cohort, now)) }

// ## Trimming

pub fn State.switch_policy(edit self, policy: Policy) {
  claim identical(self, State { ..old self, policy })

  @policy = policy
}

// The pieces of all the uploads whose senders are away, and whose holding time is over.
pub fn State.exposed_pieces(self, now: Moment) -> Int {
  var pieces = 0
  for bit in 0..piece_count_bits {
    pieces += @uploads.all_by(it => it.piece_bits).under(bit).through((bit, now)).count() << bit
  }

  pieces
}

// Each `least_hold` among the senders who are away. There are seldom more than a few, and making
// room takes longer with each.
pub fn State.holds_in_use(self) -> List<Duration> {
  var holds = List<Duration>()
  loop {
    next = @uploads.all_by(it => it.hold).after(holds.last()).limit(1).values()
    holds.push(next.first()?.least_hold() else return holds)
  }
}

pub fn State.trim(edit self, id: UploadId, count: Size, now: Moment) {
  @remove_pieces(id, count, now)
  @scores.add_trim(count * piece_size)
}

// This is the only place where pieces are removed.
fn State.remove_pieces(edit self, id: UploadId, count: Size, now: Moment) {
  claim if succeeds { @free() <= (old self).free() + count * piece_size }
  claim if succeeds {
    @spares(old self, now) and @uploads.differs_only_at(old @uploads, id)
  }

  claim if succeeds { @capacity == old @capacity and @owed == old @owed }
  claim if succeeds and (old self).fits_area() { @fits_area() }
  claim if succeeds and (old self).has_its_pieces() { @has_its_pieces() }
  claim if succeeds { @has_no_new_bytes(old self) }

  var trimmed = @upload(id)
  end = trimmed.pieces
  trimmed.trim(count, now)
  for position in trimmed.pieces..end {
    invariant every other: UploadId, at: Int {
      if other == id and trimmed.pieces <= at < position {
        @pieces.row((other, at)) is none
      } else {
        identical(@pieces.row((other, at)), (old @pieces).row((other, at)))
      }
    }

    @pieces.remove((id, position))
  }

  @save(id, trimmed)
}

// ## The baseline and the trials, which are only on paper

// The bytes by which the baseline overfills the holding area.
pub fn State.baseline_excess(self) -> Int { @baseline_room - @left_to_clear() - @capacity }

pub fn State.drop_from_baseline(edit self, id: UploadId) {
  var dropped = @uploads.get(id) else panic("a candidate was just found in the table")
  @scores.add_baseline_drop(dropped.baseline_room())
  dropped.drop_from_baseline()
  @save(id, dropped)
}

// The bytes by which a trial overfills the holding area. On paper, a sender's room is taken as soon
// as they're admitted, and an unwanted upload's is free at once.
pub fn State.trial_excess(self, trial: Policy) -> Int {
  @owed - @free() - @left_to_clear() + @trial_surplus[Int(trial)] * piece_size
}

pub fn State.trim_trial(edit self, trial: Policy, id: UploadId, count: Size, now: Moment) {
  claim @differs_only_in_trials(old self)
  claim if (old self).fits_area() { @fits_area() }

  var trimmed = @uploads.get(id) else panic("a candidate was just found in the table")
  trimmed.trim_trial(trial, count, now)
  @save(id, trimmed)
  @scores.add_trial_trim(trial, count * piece_size)
}

pub fn State.reset_trial_figures(edit self) {
  claim identical(self, State { ..old self, scores: Scores { ..old @scores, recent: Recent {} } })

  @scores.recent = Recent {}
}
