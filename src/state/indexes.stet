// The indexes of the uploads, which let a change find what it needs without walking over the rest.
part of state

const piece_count_bits = 16  // enough for any PieceCount

pub data UploadIndexes {
  phase: store.Index<(Text, Moment)>,
  chore_due: store.Index<Moment>,
  away: store.Index<(Cohort, Moment)>,

  // Holding times differ. Among uploads with the same `least_hold`, those that are still inside it
  // come last, so a walk can stop at the first of them.
  hold: store.Index<Duration>,
  away_with_pieces: store.Index<(Int, Duration, Cohort, Moment)>,  // first by Holder.key
  away_in_baseline: store.Index<(Duration, Moment)>,

  // An index can count a range without walking it, but can't add one up. So an upload is listed by
  // the end of its holding time once for each bit that's set in its number of pieces.
  piece_bits: store.Index<(Int, Moment)>,
  to_clear: store.Index<Bool>,  // Unwanted uploads that still have pieces, all under `true`.
  cut_off: store.Index<Bool>,   // Likewise, those whose holding time is yet to start.
}

pub UploadIndexes is store.Indexes<UploadId, Upload> {
  fn add_keys(edit self, _id: UploadId, row: Upload) {
    @phase.add((row.phase.word(), row.since))
    if row.chore_due() is some(due) { @chore_due.add(due) }
    if row.is_unwanted() and row.pieces > 0 { @to_clear.add_amount(true, row.stored()) }
    :away(absence) = row.phase else return
    cohort = row.cohort() else return
    @away.add((cohort, row.since))
    if absence.unstarted_hold is not none { @cut_off.add(true) }
    if least_hold(row) is some(hold) {
      @hold.add(hold)
      add_holders(edit @away_with_pieces, row, hold, cohort)
      if row.baseline_room() > 0 { @away_in_baseline.add((hold, row.since)) }
      add_bits(edit @piece_bits, row.pieces, absence.held_until)
    }
  }
}

fn add_holders(
  edit index: store.Index<(Int, Duration, Cohort, Moment)>,
  row: Upload,
  hold: Duration,
  cohort: Cohort,
) {
  for holder in holders {
    if row.pieces_of(holder) > 0 { index.add((holder.key(), hold, cohort, row.since)) }
  }
}

fn add_bits(edit index: store.Index<(Int, Moment)>, pieces: Int, held_until: Moment) {
  for bit in 0..piece_count_bits {
    if (pieces >> bit) & 1 == 1 { index.add((bit, held_until)) }
  }
}

// An upload is held for at least this long after its sender left. This is none unless they're away,
// and the clock alone decides when it may be trimmed.
//
// Making room takes longer with each value that's in use. What's left of an earlier holding time is
// different for every sender, so that's rounded down.
fn least_hold(row: Upload) -> Duration? {
  :away(absence) = row.phase else return none
  if absence.is_held_till_listening() { return none }
  hold = absence.held_until - row.since
  if absence.is_held_over { rounded_down(hold) } else { hold }
}

// This has some 120 results up to 24h, and takes off less than a second or a ninth.
fn rounded_down(hold: Duration) -> Duration {
  var step = 1s
  while hold / step >= 16 { step = step * 2 }
  step * (hold / step)
}

expect [999ms, 15_999ms, 17s, 899s, 24h].map(it => rounded_down(it))
  == [0s, 15s, 16s, 896s, 81_920s]

// The pieces of all the uploads whose senders are away, and whose holding time is over.
pub fn State.exposed_pieces(self, now: Moment) -> Int {
  var pieces = 0
  for bit in 0..piece_count_bits {
    pieces += @uploads.all_by(it => it.piece_bits).under(bit).through((bit, now)).count() << bit
  }

  pieces
}

// Each `least_hold` among the senders who are away. There are seldom more than a few, and making
// room takes longer with each.
pub fn State.holds_in_use(self) -> List<Duration> {
  var holds = List<Duration>()
  loop {
    next = @uploads.all_by(it => it.hold).after(holds.last()).limit(1).values()
    row = next.first() else return holds
    holds.push(least_hold(row) else panic("the index only lists uploads that have one"))
  }
}
