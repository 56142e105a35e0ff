// Clears and forgets the uploads that nobody needs any more.
part of state

// The bytes of released and cancelled uploads that haven't been removed yet.
pub fn State.left_to_clear(self) -> Size { @uploads.sum_by(it => it.to_clear, true) }

pub fn State.next_to_clear(self) -> UploadId? {
  claim match result {
    some(id) => @uploads.row(id) is some(row) and row.is_unwanted()
    none => @has_nothing_to_clear()
  }

  @uploads.all_with_key(it => it.to_clear, true).limit(1).keys().first()
}

// Removes some pieces of an upload that nobody needs. Returns true once none is left.
pub fn State.clear_some(
  edit self,
  id: UploadId,
  now: Moment,
  max_pieces: Size = pieces_per_change,
) -> Bool {
  claim if succeeds {
    @uploads.row(id) is some(row) and result == (row.pieces == 0)
  }

  claim if succeeds {
    @uploads.differs_only_at(old @uploads, id) and @scores == old @scores
  }

  found = @upload(id)
  if not found.is_unwanted() and now < found.since + upload.remembered_for {
    panic("only an unwanted or an expired upload is cleared")
  }

  @remove_pieces(id, min(found.pieces, max_pieces), now)

  // Otherwise a trial would trim for room that the server has got by clearing.
  var cleared = @upload(id)
  cleared.drop_trial_surplus()
  @save(id, cleared)
  found.pieces <= max_pieces
}

pub fn State.next_chore(self, now: Moment) -> UploadId? {
  @uploads.all_by(it => it.chore_due).through(now).limit(1).keys().first()
}

// Takes one step for the upload whose chore is most overdue. Returns false if none is due.
pub fn State.do_chore(edit self, now: Moment) -> Bool {
  id = @next_chore(now) else return false
  overdue = @upload(id)
  if overdue.pieces > 0 { _ = @clear_some(id, now) } else { @forget(id, overdue, now) }

  true
}

fn State.forget(edit self, id: UploadId, row: Upload, now: Moment) {
  require row.pieces == 0 and not row.is_protected(now)

  @record_no_return(row)
  @baseline_room -= row.baseline_room()
  for trial in Policy.all { @trial_surplus[Int(trial)] -= row.trial_surplus(trial) }
  @uploads.remove(id)
}
