// What no change to the saved data may do.
part of state

pub State is saved_state.Stored {
  // These are proved of every change, including any that's added later.
  fn rules(before: State, after: State, edit tx: saved_state.Tx) {
    kept_protected = tx.keeps_rule(
      "an active, held or uncollected upload is never trimmed",
      after.uploads.all_changes(before.uploads, (_, a, b) => spares_protected(a, b, tx.now)),
    )
    proved require kept_protected

    kept_promises = tx.keeps_rule(
      "only a cancel, a PUT or a PAUSE cuts a holding time short",
      after.uploads.all_changes(before.uploads, (_, a, b) => honors_promise(a, b, tx.now)),
    )
    proved require kept_promises

    kept_records = tx.keeps_rule(
      "an upload is only forgotten after seven idle days",
      after.uploads.all_changes(before.uploads, (_, a, b) => remembers(a, b, tx.now)),
    )
    proved require kept_records

    kept_order = tx.keeps_rule(
      "an upload keeps its size, and is either finished and then released, or cancelled for good",
      after.uploads.all_changes(before.uploads, (_, a, b) => moves_in_order(a, b)),
    )
    proved require kept_order

    kept_growth = tx.keeps_rule(
      "only an active upload gains a piece",
      after.uploads.all_changes(before.uploads, (_, a, b) => grows_by_sending(a, b)),
    )
    proved require kept_growth

    keeps_bytes = after.pieces.all_changes(before.pieces, (_, a, b) => a is none or b is none)
    tx.guard_rule("a saved piece's bytes never change", keeps_bytes)

    stored_change = after.uploads.total_change(before.uploads, row => row.stored())
    reserved_change = after.uploads.total_change(before.uploads, row => row.reserved())
    owed_change = after.uploads.total_change(before.uploads, row => row.owed())
    totals_add_up = stored_change == i128(after.stored) - before.stored
      and reserved_change == i128(after.reserved) - before.reserved
      and owed_change == i128(after.owed) - before.owed
    tx.guard_rule("the stored, reserved and owed bytes add up", totals_add_up)

    fits = after.stored + after.reserved <= after.capacity
    tx.guard_rule("stored and reserved bytes fit in the holding area", fits)

    trims_nobody = after.uploads.all_changes(before.uploads, (_, a, b) => not is_trim(a, b, tx.now))
    is_needed =
      trims_nobody or after.capacity - after.stored - after.reserved - after.owed < piece_size
    tx.guard_rule("nobody is trimmed if that leaves a piece of room to spare", is_needed)

    clears_first = trims_nobody or after.uploads.count_by(it => it.to_clear, true) == 0
    tx.guard_rule("nobody is trimmed while an unwanted upload still takes up room", clears_first)

    if not tx.skips_proof {
      proved require if before.fits_area() { is_needed }
      proved require trims_nobody or after.has_nothing_to_clear()
      proved require if before.fits_area() { after.fits_area() }
      proved require if before.has_its_pieces() { keeps_bytes }
      proved require if before.has_its_pieces() { after.has_its_pieces() }
    }
  }
}
