// How well a way of freeing space has served the senders.
//
// The server's own policy is compared with a baseline, which drops whole uploads, the longest idle
// first. The baseline exists only on paper. It has the same holding area, keeps the same promises,
// and sees every sender leave and return at the same point as the real server does.

// Senders can run these figures up at will, and keeping score must never fail a request.
must not panic

pub data Score {
  discarded: Size = 0,  // Bytes that were given up to make room.
  saved: Size = 0,      // Bytes that were still there when their sender returned.
  lost: Size = 0,       // Bytes that weren't, and had to be sent again.
  setbacks: Size = 0,   // Returns that found any bytes gone.
}

pub data Scores { returns: Size = 0, policy: Score = Score {}, baseline: Score = Score {} }

// `sent` is what the sender had sent when they left. The others are what each side still had.
pub fn Scores.add_return(edit self, sent: Size, policy_kept: Size, baseline_kept: Size) {
  require policy_kept <= sent and baseline_kept <= sent

  @returns.increment_capped()
  @policy.add_return(sent, policy_kept)
  @baseline.add_return(sent, baseline_kept)
}

pub fn Score.add_discarded(edit self, bytes: Size) { @discarded.add_capped(bytes) }

fn Score.add_return(edit self, sent: Size, kept: Size) {
  require kept <= sent

  @saved.add_capped(kept)
  @lost.add_capped(sent - kept)
  if kept < sent { @setbacks.increment_capped() }
}
