// What one change may do to one upload. `State.rules` asks these of every row that it edits.
// `earlier` is none for a row that's added, and `later` for one that's removed.
import ./upload { Upload }

pub fn spares_protected(earlier: Upload?, later: Upload?, now: Moment) -> Bool {
  row = earlier else return true
  not row.is_protected(now) or (later is some(kept) and kept.pieces >= row.pieces)
}

// When the promised holding time ends, or would end if it started now. This is the rules' own
// reckoning, so don't have the steps in upload.stet call it.
pub fn promised_until(row: Upload, now: Moment) -> Moment? {
  match row.phase {
    :admitted(attempt) | :active(attempt) => {
      own_end = now + attempt.promised
      max(own_end, attempt.earlier_until else own_end)
    }
    :away(absence) => match absence.unstarted_hold {
      some(hold) => max(absence.held_until, now + hold)
      none => absence.held_until
    }
    :unopened | :finished | :released | :cancelled => none
  }
}

pub fn honors_promise(earlier: Upload?, later: Upload?, now: Moment) -> Bool {
  row = earlier else return true
  promised = promised_until(row, now) else return true
  kept = later else return promised <= now
  if kept.phase is :finished | :cancelled { return true }
  end = promised_until(kept, now) else return false

  // A sender who goes on from OPEN's reply has accepted the time in it. A row doesn't show whether
  // they left by PAUSE, so main.stet claims that.
  goes_on = kept.attempts == row.attempts and (kept.pieces > row.pieces or kept.phase is :away(_))
  end >= promised or (goes_on and row.phase is :active(told) and end >= now + told.promised)
}

// `since` is when the seven days begin, so a change can't set it to any time but now.
pub fn remembers(earlier: Upload?, later: Upload?, now: Moment) -> Bool {
  match (earlier, later) {
    (some(row), none) => has_expired(row, now)
    (some(row), some(kept)) =>
      kept.since == now or (kept.since == row.since and kept.phase.word() == row.phase.word())
    (none, some(created)) => created.since == now
    (none, none) => true
  }
}

pub fn moves_in_order(earlier: Upload?, later: Upload?) -> Bool {
  row = earlier else return true
  kept = later else return true
  kept.size == row.size and match row.phase {
    :unopened | :admitted(_) | :active(_) | :away(_) => kept.phase is not :released
    :finished => kept.phase is :finished | :released
    :released => kept.phase is :released
    :cancelled => kept.phase is :cancelled
  }
}

pub fn grows_by_sending(earlier: Upload?, later: Upload?) -> Bool {
  (later?.pieces else 0) <= (earlier?.pieces else 0) or earlier?.phase is some(:active(_))
}

// Clearing a released, a cancelled or an expired upload isn't a trim.
pub fn is_trim(earlier: Upload?, later: Upload?, now: Moment) -> Bool {
  row = earlier else return false
  (later?.pieces else 0) < row.pieces
    and row.phase is not :released | :cancelled
    and not has_expired(row, now)
}

// This has its own figure, so that the rules don't share a mistake in `Upload.chore_due`.
fn has_expired(row: Upload, now: Moment) -> Bool { now - row.since >= 168h }
