// The accounts of the baseline and the trials. baseline.stet and trials.stet choose whom they trim.
part of state

// The bytes by which the baseline overfills the holding area.
pub fn State.baseline_excess(self) -> Int { @baseline_room - @left_to_clear() - @capacity }

pub fn State.drop_from_baseline(edit self, id: UploadId) {
  var dropped = @uploads.get(id) else panic("a candidate was just found in the table")
  @scores.add_baseline_drop(dropped.baseline_room())
  dropped.drop_from_baseline()
  @save(id, dropped)
}

// The bytes by which a trial overfills the holding area. On paper, a sender's room is taken as soon
// as they're admitted, and an unwanted upload's is free at once.
pub fn State.trial_excess(self, trial: Policy) -> Int {
  @owed - @free() - @left_to_clear() + @trial_surplus[Int(trial)] * piece_size
}

pub fn State.trim_trial(edit self, trial: Policy, id: UploadId, count: Size, now: Moment) {
  claim @differs_only_in_trials(old self)
  claim if (old self).fits_area() { @fits_area() }

  var trimmed = @uploads.get(id) else panic("a candidate was just found in the table")
  trimmed.trim_trial(trial, count, now)
  @save(id, trimmed)
  @scores.add_trial_trim(trial, count * piece_size)
}

pub fn State.reset_trial_figures(edit self) {
  claim identical(self, State { ..old self, scores: Scores { ..old @scores, recent: Recent {} } })

  @scores.recent = Recent {}
}
