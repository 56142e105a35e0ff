// The terms that the claims are written in. None of this runs.
part of state

pub spec fn State.fits_area(self) -> Bool {
  @stored == @uploads.sum(row => row.stored())
    and @reserved == @uploads.sum(row => row.reserved())
    and @owed == @uploads.sum(row => row.owed())
    and @stored + @reserved <= @capacity
}

// The pieces on disk are exactly those that the uploads say they have, each at its full length.
pub spec fn State.has_its_pieces(self) -> Bool {
  every id: UploadId, position: Int {
    if @uploads.row(id) is some(row) and 0 <= position < row.pieces {
      @pieces.row((id, position)) is some(piece)
        and piece.bytes.size == min(piece_size, row.size - position * piece_size)
    } else {
      @pieces.row((id, position)) is none
    }
  }
}

spec fn is_spared(row: Upload, kept: Upload, now: Moment) -> Bool {
  (kept.size, kept.since, kept.attempts) == (row.size, row.since, row.attempts)
    and kept.pieces <= row.pieces
    and (kept.phase == row.phase or (kept.phase is :away(_) and row.phase is :away(_)))
    and promised_until(kept, now) == promised_until(row, now)
    and (if row.is_protected(now) { kept.is_protected(now) and kept.pieces == row.pieces })
}

spec fn is_opened(row: Upload, opened: Upload, now: Moment) -> Bool {
  (opened.size, opened.since, opened.attempts) == (row.size, now, row.attempts + 1)
    and row.phase is not :finished | :released | :cancelled
    and opened.phase is :admitted(_) | :active(_)
    and promised_until(opened, now) is some(end)
    and end >= (promised_until(row, now) else end)
}

spec fn is_activated(row: Upload, active: Upload) -> Bool {
  (active.size, active.since, active.attempts, active.pieces)
      == (row.size, row.since, row.attempts, row.pieces)
    and row.phase is :admitted(attempt)
    and active.phase
      == :active(Attempt { ..attempt, promised: max(attempt.promised, attempt.in_force) })
}

// Every upload is still there to be resumed, for as long as it was, and none that's protected has
// lost a piece.
pub spec fn State.spares(self, before: State, now: Moment) -> Bool {
  every id: UploadId {
    if before.uploads.row(id) is some(row) {
      @uploads.row(id) is some(kept) and is_spared(row, kept, now)
    } else {
      @uploads.row(id) is none
    }
  }
}

// As in `spares`, except that this upload's sender has begun a new attempt. No piece has come or
// gone.
pub spec fn State.has_only_opened(self, before: State, opened: UploadId, now: Moment) -> Bool {
  @has_same_pieces(before) and every id: UploadId {
    match (before.uploads.row(id), @uploads.row(id)) {
      (some(row), some(kept)) => if id == opened {
        is_opened(row, kept, now)
      } else {
        is_spared(row, kept, now)
      }
      (none, none) => true
      else => false
    }
  }
}

// As in `spares`, except that this upload's sender may have been given their room.
pub spec fn State.spares_or_activates(self, before: State, waiting: UploadId, now: Moment) -> Bool {
  every id: UploadId {
    match (before.uploads.row(id), @uploads.row(id)) {
      (some(row), some(kept)) =>
        is_spared(row, kept, now) or (id == waiting and is_activated(row, kept))
      (none, none) => true
      else => false
    }
  }
}

// Every piece that's saved was there before, with the same bytes.
pub spec fn State.has_no_new_bytes(self, before: State) -> Bool {
  every key: (UploadId, Int) {
    @pieces.row(key) is none or identical(@pieces.row(key), before.pieces.row(key))
  }
}

// The piece that begins at this offset is saved, and these are its bytes.
pub spec fn State.holds(self, id: UploadId, offset: Int, bytes: [u8]) -> Bool {
  offset % piece_size == 0
    and @pieces.row((id, offset / piece_size)) is some(piece)
    and piece.bytes == bytes
}

pub spec fn State.has_nothing_to_clear(self) -> Bool {
  every id: UploadId {
    if @uploads.row(id) is some(row) and row.phase is :released | :cancelled { row.pieces == 0 }
  }
}

// Only released and cancelled uploads have lost any pieces.
pub spec fn State.has_only_cleared(self, before: State) -> Bool {
  every id: UploadId {
    if before.uploads.row(id) is some(row) and row.phase is not :released | :cancelled {
      @uploads.row(id)?.pieces == some(row.pieces)
    }
  }
}

// No upload has gained or lost a piece.
spec fn State.counts_same_pieces(self, before: State) -> Bool {
  every id: UploadId { @uploads.row(id)?.pieces == before.uploads.row(id)?.pieces }
}

// Nor has any piece on disk changed.
pub spec fn State.has_same_pieces(self, before: State) -> Bool {
  @counts_same_pieces(before) and identical(@pieces, before.pieces)
}

// Nothing has changed but what the trials hold, and their figures.
pub spec fn State.differs_only_in_trials(self, before: State) -> Bool {
  identical(@pieces, before.pieces)
    and identical(@endings, before.endings)
    and (@area(), @baseline_room, @policy) == (before.area(), before.baseline_room, before.policy)
    and @scores.differs_only_in_trials(before.scores)
    and every id: UploadId {
      match before.uploads.row(id) {
        some(row) => @uploads.row(id) is some(kept) and kept.is_really(row)
        none => @uploads.row(id) is none
      }
    }
}

spec fn State.differs_only_in_holds(self, before: State) -> Bool {
  every id: UploadId {
    match before.uploads.row(id) {
      some(row) => @uploads.row(id) is some(kept) and kept.differs_only_in_hold(row)
      none => @uploads.row(id) is none
    }
  }
}

pub spec fn State.area(self) -> (Size, Int, Int, Int) { (@capacity, @stored, @reserved, @owed) }

pub proof fn new_state_is_sound() { claim State {}.fits_area() and State {}.has_its_pieces() }

pub proof fn State.owed_is_never_negative(self) {
  claim if @fits_area() { @owed >= 0 }
}
