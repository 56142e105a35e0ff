// How past absences ended, which is what the estimates are made from.
part of state

fn State.endings_of(self, cohort: Cohort) -> Endings { @endings.get(cohort) else Endings {} }

fn State.record_return(edit self, row: Upload, now: Moment) {
  cohort = row.cohort() else return
  var endings = @endings_of(cohort)
  endings.add_return(now - row.since)
  @endings.put(cohort, endings)
  if row.phase is :away(absence) {
    trials_kept = per_policy(trial => Size(row.pieces_of(:trial(trial)) * piece_size))
    @scores.add_return(absence.bytes_sent(), row.stored(), row.baseline_room(), trials_kept)
  }
}

fn State.record_no_return(edit self, row: Upload) {
  cohort = row.cohort() else return
  var endings = @endings_of(cohort)
  endings.never_returned += 1
  @endings.put(cohort, endings)
}

pub fn State.evidence(self, cohort: Cohort, now: Moment) -> Evidence {
  var evidence = Evidence { endings: @endings_of(cohort) }
  var reached = @uploads.all_by(it => it.away).under(cohort).count()
  for band, end in band_ends {
    outlasted = @uploads.all_by(it => it.away).under(cohort).through((cohort, now - end)).count()
    evidence.still_away[band] = outlasted
    evidence.partway[band] = reached - outlasted
    reached = outlasted
  }

  evidence
}

pub fn State.forecast(self, now: Moment) -> Forecast { Forecast(cohort => @evidence(cohort, now)) }
