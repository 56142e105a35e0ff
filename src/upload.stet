// One upload, and the steps that it can take. Other modules can't write its fields.
//
// An unfinished upload is safe from trimming during each `Attempt`, and then until the `held_until`
// of the `Absence` that follows. Every attempt becomes an absence by `Attempt.end`, and its holding
// time starts by `Absence.start_hold`: at once if the sender left, and when the server next listens
// if a stop cut them off.
import bytes { Bytes }
import ./forecast { Cohort }
import ./policy { Holder, per_policy, Policy, policy_count }
import ./rejection { Rejection }

pub const piece_size = 64 << 10
pub const max_size = 2 << 30

// How long the server remembers an upload that nothing happens to.
pub const remembered_for = 168h

pub type UploadSize = Int where 1 <= it <= max_size
pub type PieceCount = Int where 0 <= it <= max_size / piece_size

// Each connection makes one attempt at sending. The id tells it from a connection that it replaced.
pub type AttemptId = Text

// How long an upload is safe from trimming after its sender leaves.
pub type HoldTime = Duration where 0s <= it <= 24h

pub data Attempt {
  id: AttemptId,
  promised: HoldTime,  // What OPEN tells its sender. It's 0 while they're waiting for room.

  // The server's holding time, which HOLD may have changed since. The default is only for rows from
  // before there was HOLD, whose senders get just what they were promised.
  in_force: HoldTime = 0s,

  // When the holding time from earlier attempts ends. It stands until a PUT or a PAUSE succeeds.
  earlier_until: Moment? = none,
}

pub data Absence {
  held_until: Moment,
  reached: PieceCount,  // How far the sender had got, whatever has been trimmed since.
  is_dropped_by_baseline: Bool = false,  // See baseline.stet.

  // Whether `held_until` is from an earlier attempt. This only serves the indexes, which round such
  // times in `least_hold`, and has no say in who is safe.
  is_held_over: Bool = false,

  // The last attempt's holding time, until it starts. One that's above 0 protects meanwhile.
  unstarted_hold: HoldTime? = none,

  // How many more pieces each policy's trial holds than the server does, or fewer if it's negative.
  // So in a row from before there were trials, they all hold what's really stored.
  trial_surplus: [Int; policy_count] = [0; policy_count],
}

pub fn Absence.bytes_sent(self) -> Size { @reached * piece_size }

// This attempt's own holding time. A shorter one in force doesn't take back a promise.
fn Attempt.hold(self) -> HoldTime { max(@promised, @in_force) }

// The absence that follows this attempt. Its holding time is yet to start.
fn Attempt.end(self, reached: PieceCount, now: Moment) -> Absence {
  var absence = Absence { held_until: @earlier_until else now, reached, unstarted_hold: @hold() }
  absence.hold_until(now)
  absence
}

// Changes nothing if it has already started.
fn Absence.start_hold(edit self, now: Moment) {
  if @unstarted_hold.take() is some(hold) { @hold_until(now + hold) }
}

// An earlier attempt's time stands if it ends later.
fn Absence.hold_until(edit self, end: Moment) {
  @is_held_over = @held_until > end
  @held_until = max(@held_until, end)
}

// Whether it's held for as long as the server doesn't listen.
pub fn Absence.is_held_till_listening(self) -> Bool { @unstarted_hold is some(hold) and hold > 0s }

pub type Phase =
  | unopened           // Its sender hasn't connected yet.
  | admitted(Attempt)  // Its sender is connected, and is waiting for room to be made.
  | active(Attempt)    // Its sender is connected, and may send.
  | away(Absence)      // Its sender has left, and may return.
  | finished           // It's whole, and is waiting for the site.
  | released           // The site has collected it. Only its sender may still want to hear that.
  | cancelled          // The site gave it up before it was finished.

pub type Upload {
  pub readonly size: UploadSize,
  pub readonly since: Moment,           // When it last changed its phase or made progress.
  pub readonly pieces: PieceCount = 0,  // The server holds this many, from the first on.
  pub readonly attempts: Size = 0,
  pub readonly phase: Phase = :unopened,
}
  // An upload is finished exactly when the server has all of it.
  claim match @phase {
    :unopened => @pieces == 0
    :admitted(_) | :active(_) => @pieces * piece_size < @size
    :away(absence) => @pieces <= absence.reached and absence.reached * piece_size < @size
    :finished => (@pieces - 1) * piece_size < @size <= @pieces * piece_size
    :released => (@pieces - 1) * piece_size < @size
    :cancelled => @pieces * piece_size < @size
  }

  // No trial holds more than was sent, or less than nothing.
  claim if @phase is :away(absence) {
    every surplus in absence.trial_surplus { 0 <= @pieces + surplus <= absence.reached }
  }

pub Upload is Bytes

pub fn Upload.new(size: UploadSize, now: Moment) -> Upload { Upload { size, since: now } }

// The bytes that the server holds, which is also the offset that its sender continues from.
pub fn Upload.stored(self) -> Size { min(@pieces * piece_size, @size) }

pub fn Upload.missing(self) -> Size { @size - @stored() }

// An active sender has room set aside for all that's missing, so it can always finish.
pub fn Upload.reserved(self) -> Size {
  claim if @phase is :active(_) { @stored() + result == @size } else { result == 0 }

  if @phase is :active(_) { @missing() } else { 0 }
}

// The room that its sender was admitted to, and that isn't set aside yet.
pub fn Upload.owed(self) -> Size {
  claim if @phase is :admitted(_) { @stored() + result == @size } else { result == 0 }

  if @phase is :admitted(_) { @missing() } else { 0 }
}

// The room that this upload would take up under the baseline.
pub fn Upload.baseline_room(self) -> Size {
  :away(absence) = @phase else return @stored() + @reserved() + @owed()
  if absence.is_dropped_by_baseline { 0 } else { absence.bytes_sent() }
}

// The pieces that a trial holds beyond the server's. They only differ while the sender is away.
pub fn Upload.trial_surplus(self, trial: Policy) -> Int {
  if @phase is :away(absence) { absence.trial_surplus[Int(trial)] } else { 0 }
}

pub fn Upload.pieces_of(self, holder: Holder) -> Int {
  match holder {
    :server => @pieces
    :trial(trial) => @pieces + @trial_surplus(trial)
  }
}

// The two are the same, apart from what the trials hold.
pub spec fn Upload.is_really(self, other: Upload) -> Bool {
  (@size, @since, @pieces, @attempts) == (other.size, other.since, other.pieces, other.attempts)
    and match (@phase, other.phase) {
      (:away(a), :away(b)) => Absence { ..a, trial_surplus: b.trial_surplus } == b
      else => @phase == other.phase
    }
}

// The two are the same, apart from the holding time that's in force for a connected sender.
pub spec fn Upload.differs_only_in_hold(self, other: Upload) -> Bool {
  (@size, @since, @pieces, @attempts) == (other.size, other.since, other.pieces, other.attempts)
    and match (@phase, other.phase) {
      (:admitted(a), :admitted(b)) | (:active(a), :active(b)) =>
        Attempt { ..a, in_force: b.in_force } == b
      else => @phase == other.phase
    }
}

// This is none unless the sender is connected.
pub fn Upload.attempt(self) -> read Attempt? {
  match @phase {
    :admitted(attempt) | :active(attempt) => attempt
    :unopened | :away(_) | :finished | :released | :cancelled => none
  }
}

pub fn Upload.is_sent_by(self, attempt: AttemptId) -> Bool {
  // The claims and the code both call this, so only this would notice a mistake in it.
  claim result == (@phase is :admitted(current) | :active(current) and current.id == attempt)

  @attempt() is some(current) and current.id == attempt
}

pub fn Upload.is_done(self) -> Bool { @phase is :finished | :released }

// Whether the site has said that its pieces can go.
pub fn Upload.is_unwanted(self) -> Bool { @phase is :released | :cancelled }

// Whether all of its pieces have to be kept.
pub fn Upload.is_protected(self, now: Moment) -> Bool {
  // The rules and the code both call this, so only these claims would notice a mistake in it.
  claim if @phase is :admitted(_) | :active(_) | :finished { result }
  claim if @phase is :away(absence) {
    result == (now < absence.held_until or (absence.unstarted_hold else 0s) > 0s)
  }

  match @phase {
    :admitted(_) | :active(_) | :finished => true
    :away(absence) => now < absence.held_until or absence.is_held_till_listening()
    :unopened | :released | :cancelled => false
  }
}

// When it would stop being safe, if its sender had left by now and their holding time had started.
fn Upload.end_of_hold(self, now: Moment) -> Moment? {
  var absence = match @phase {
    :admitted(attempt) | :active(attempt) => attempt.end(@pieces, now)
    :away(current) => current
    :unopened | :finished | :released | :cancelled => return none
  }

  absence.start_hold(now)
  absence.held_until
}

// This is none unless the sender is away.
pub fn Upload.cohort(self) -> Cohort? {
  :away(absence) = @phase else return none
  Cohort { quarter: 4 * absence.bytes_sent() / @size, attempts: min(@attempts, 3) }
}

// When the server next has to clear or forget this upload without being asked.
pub fn Upload.chore_due(self) -> Moment? {
  match @phase {
    :admitted(_) | :active(_) | :finished => none
    :unopened => @since + remembered_for
    :away(absence) if absence.unstarted_hold is not none => none

    // An earlier holding time can outlast the seven days, if the clock has been set back.
    :away(absence) => max(@since + remembered_for, absence.held_until)
    :released | :cancelled => if @pieces > 0 { @since } else { @since + remembered_for }
  }
}

// Begins an attempt. It replaces any that's under way, since a phone that changes networks comes
// back before the server can tell that its old connection is dead.
pub fn Upload.open(edit self, id: AttemptId, in_force: HoldTime, now: Moment) {
  require not @is_done() and @phase is not :cancelled
  claim @phase is :admitted(_) | :active(_)

  has_room = @phase is :active(_)
  @phase = :admitted(Attempt { id, promised: 0s, in_force, earlier_until: @end_of_hold(now) })
  @attempts += 1
  @since = now
  if has_room { @activate() }
}

// Its sender has their room, and is promised the holding time in force.
pub fn Upload.activate(edit self) {
  claim old @phase is :admitted(waiting)
    and @phase is :active(told)
    and told.promised == max(waiting.promised, waiting.in_force)

  :admitted(attempt) = @phase else panic("only an admitted sender waits for room")
  @phase = :active(Attempt { ..attempt, promised: attempt.hold() })
}

pub fn Upload.change_hold(edit self, hold: HoldTime) {
  claim @phase is :admitted(attempt) | :active(attempt) and attempt.in_force == hold

  match edit @phase {
    :admitted(attempt) | :active(attempt) => attempt.in_force = hold
    :unopened | :away(_) | :finished | :released | :cancelled =>
      panic("only a connected sender's holding time changes")
  }
}

pub fn Upload.add_piece(edit self, attempt: AttemptId, offset: Int, length: Int, now: Moment) {
  claim @phase == old @phase
    or @phase is :finished
    or (old @phase is :active(told) and @phase == :active(Attempt { ..told, earlier_until: none }))

  if @phase is not :active(_) or not @is_sent_by(attempt) { fail Rejection.ended }
  if offset != @stored() or length != min(piece_size, @size - offset) { fail Rejection.piece }

  @drop_earlier_hold()
  @pieces += 1
  if offset + length == @size { @phase = :finished }
  @since = now
}

// Its sender has gone on from OPEN's reply, and so has accepted the holding time in it.
pub fn Upload.drop_earlier_hold(edit self) {
  :active(attempt) = edit @phase else fail Rejection.ended
  attempt.earlier_until = none
}

pub fn Upload.leave(edit self, now: Moment) {
  // The attempt's holding time starts now. It's the one in force, and never less than was promised.
  // An earlier one that still stands counts if it ends later.
  claim old @phase is :admitted(ended) | :active(ended)
    and @phase is :away(absence)
    and absence.held_until
      == max(now + max(ended.promised, ended.in_force), ended.earlier_until else now)

  claim every trial: Policy { @pieces_of(:trial(trial)) == old @pieces }

  attempt = @attempt() else panic("only a connected sender can leave")
  var absence = attempt.end(@pieces, now)
  absence.start_hold(now)
  @phase = :away(absence)
  @since = now
}

// Ends an attempt that a stop has cut off, without starting its holding time.
pub fn Upload.cut_off(edit self, now: Moment) {
  claim old @phase is :admitted(ended) | :active(ended)
    and @phase is :away(absence)
    and absence.unstarted_hold == some(max(ended.promised, ended.in_force))
    and absence.held_until == max(now, ended.earlier_until else now)

  claim every trial: Policy { @pieces_of(:trial(trial)) == old @pieces }

  attempt = @attempt() else panic("only a connected sender is cut off")
  @phase = :away(attempt.end(@pieces, now))
  @since = now
}

// A sender who was cut off can connect again, so their holding time and their seven days start.
pub fn Upload.start_hold(edit self, now: Moment) {
  claim old @phase is :away(waiting)
    and waiting.unstarted_hold is some(hold)
    and @phase is :away(started)
    and started.unstarted_hold is none
    and started.held_until == max(now + hold, waiting.held_until)

  :away(absence) = edit @phase else panic("a sender who was cut off is away")
  if absence.unstarted_hold is none { panic("a holding time only starts once") }
  absence.start_hold(now)
  @since = now
}

pub fn Upload.release(edit self, now: Moment) {
  if @phase is :cancelled { fail Rejection.cancelled }
  if not @is_done() { fail Rejection.unfinished }
  if @phase is :released { return }
  @phase = :released
  @since = now
}

// The rules let a cancel break any promise, so the other steps claim that they never lead to one.
pub fn Upload.cancel(edit self, now: Moment) {
  match @phase {
    :unopened | :admitted(_) | :active(_) | :away(_) => {
      @phase = :cancelled
      @since = now
    }
    :finished => fail Rejection.finished
    :released => fail Rejection.released
    :cancelled => {}
  }
}

// Gives up the last pieces, so that what's left is still the start of the video.
pub fn Upload.trim(edit self, count: Size, now: Moment) {
  require not @is_protected(now) and count <= @pieces
  claim if old @phase is :away(_) {
    every trial: Policy {
      @pieces_of(:trial(trial)) == (old self).pieces_of(:trial(trial))
    }
  }

  @pieces -= count
  if edit @phase is :away(absence) {
    // The trials keep theirs.
    absence.trial_surplus = per_policy(trial => absence.trial_surplus[Int(trial)] + count)
  }
}

pub fn Upload.trim_trial(edit self, trial: Policy, count: Size, now: Moment) {
  require not @is_protected(now) and count <= @pieces_of(:trial(trial))

  :away(absence) = edit @phase else panic("a trial only trims an upload whose sender is away")
  absence.trial_surplus[Int(trial)] -= count
}

// Leaves no trial with more pieces than the server has.
pub fn Upload.drop_trial_surplus(edit self) {
  if edit @phase is :away(absence) {
    absence.trial_surplus = per_policy(trial => min(absence.trial_surplus[Int(trial)], 0))
  }
}

pub fn Upload.drop_from_baseline(edit self) {
  :away(absence) = @phase else panic("the baseline only drops an upload whose sender is away")
  @phase = :away(Absence { ..absence, is_dropped_by_baseline: true })
}

pub fn Phase.word(self) -> Str {
  match self {
    :unopened => "unopened"
    :admitted(_) | :active(_) => "active"
    :away(_) => "away"
    :finished => "finished"
    :released => "released"
    :cancelled => "cancelled"
  }
}
