// How well a way of freeing space has served the senders: really, in each trial, and under the
// baseline.

// Senders can run these figures up at will, and keeping score must never fail a request.
must not panic

import bytes { Bytes }
import ./policy { Policy, policy_count }

pub data Score {
  discarded: Size = 0,  // Bytes that were given up to make room.
  saved: Size = 0,      // Bytes that were still there when their sender returned.
  lost: Size = 0,       // Bytes that weren't, and had to be sent again.
  setbacks: Size = 0,   // Returns that found any bytes gone.
}

// The figures since the operator last reset them, with those of each policy's trial.
pub data Recent {
  returns: Size = 0,
  real: Score = Score {},
  trials: [Score; policy_count] = [Score {}; policy_count],
  baseline: Score = Score {},
}

// The figures for all time.
pub data Scores {
  returns: Size = 0,
  real: Score = Score {},
  baseline: Score = Score {},
  recent: Recent = Recent {},
}

pub Scores is Bytes { real as "policy" }  // its name in the saved data

pub spec fn Scores.differs_only_in_trials(self, other: Scores) -> Bool {
  Scores { ..self, recent: Recent { ..@recent, trials: other.recent.trials } } == other
}

// `sent` is what the sender had sent when they left. The others are what each side still had.
pub fn Scores.add_return(
  edit self,
  sent: Size,
  real_kept: Size,
  baseline_kept: Size,
  trials_kept: [Size; policy_count],
) {
  require real_kept <= sent and baseline_kept <= sent
  require every kept in trials_kept { kept <= sent }

  @returns.increment_capped()
  @real.add_return(sent, real_kept)
  @baseline.add_return(sent, baseline_kept)

  @recent.returns.increment_capped()
  @recent.real.add_return(sent, real_kept)
  @recent.baseline.add_return(sent, baseline_kept)
  for position, kept in trials_kept { @recent.trials[position].add_return(sent, kept) }
}

pub fn Scores.add_trim(edit self, bytes: Size) {
  @real.add_discarded(bytes)
  @recent.real.add_discarded(bytes)
}

pub fn Scores.add_baseline_drop(edit self, bytes: Size) {
  @baseline.add_discarded(bytes)
  @recent.baseline.add_discarded(bytes)
}

pub fn Scores.add_trial_trim(edit self, trial: Policy, bytes: Size) {
  @recent.trials[Int(trial)].add_discarded(bytes)
}

fn Score.add_discarded(edit self, bytes: Size) { @discarded.add_capped(bytes) }

fn Score.add_return(edit self, sent: Size, kept: Size) {
  require kept <= sent

  @saved.add_capped(kept)
  @lost.add_capped(sent - kept)
  if kept < sent { @setbacks.increment_capped() }
}
