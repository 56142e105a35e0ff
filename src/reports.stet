// What an operator is shown.
import ./forecast { band_count, band_start, Cohort, cohorts }
import ./policy { Policy }
import ./score { Recent, Score, Scores }
import ./state { State }

// How the holding area is used, and how the policy compares with dropping the oldest.
pub fn summary(state: State) -> List<Text> {
  Scores { returns, real, baseline, recent: _ } = copy state.scores
  upload_counts = ["unopened", "active", "away", "finished", "released", "cancelled"].map(
    phase => figures(phase, [state.uploads.all_by(it => it.phase).under(phase).count()])
  )

  upload_counts
    + [
      figures("capacity", [state.capacity]),
      figures("stored", [state.stored]),
      figures("reserved", [state.reserved]),
    ]
    + comparison(returns, ["policy", "oldest"], [real, baseline])
}

// What each policy would have cost since the last reset, beside what really happened.
pub fn trials(state: State) -> List<Text> {
  Recent { returns, real, trials: on_paper, baseline } = copy state.scores.recent
  names = Policy.all.map(policy => Text(policy.name))
  comparison(returns, ["real"] + names + ["oldest"], [real] + on_paper + [baseline])
}

fn comparison(returns: Size, headings: [Text], scores: [Score]) -> List<Text> {
  [
    figures("returns", [returns]),
    summary_row("compared", headings),
    figures("discarded", scores.map(it => it.discarded)),
    figures("saved", scores.map(it => it.saved)),
    figures("lost", scores.map(it => it.lost)),
    figures("setbacks", scores.map(it => it.setbacks)),
  ]
}

fn figures(name: Str, numbers: [Int]) -> Text {
  summary_row(name, numbers.map(number => "{number}"))
}

fn summary_row(name: Str, cells: [Text]) -> Text {
  "{name.pad_end(9)} {cells.map(cell => cell.pad_start(13)).join(" ")}"
}

// A table of what has been seen of each cohort, and its chance of a return at each idle time.
pub fn odds_table(state: State, now: Moment) -> List<Text> {
  forecast = state.forecast(now)
  idle_times = List.filled_by(band_count, band => band_start(band))
  var lines: List<Text> = [
    odds_row(["sent", "attempts", "returned", "lost"], idle_times.map(idle => label(idle))),
  ]
  for cohort in cohorts {
    endings = state.evidence(cohort, now).endings
    lines.push(
      odds_row(
        [
          sent_label(cohort),
          attempts_label(cohort),
          "{endings.returns.sum()}",
          "{endings.never_returned}",
        ],
        idle_times.map(idle => "{(100.0 * forecast.chance(cohort, idle)).to_fixed(0)}%"),
      )
    )
  }

  lines
}

fn odds_row(facts: [Text], chances: [Text]) -> Text {
  (facts.map(cell => cell.pad_end(8)) + chances.map(cell => cell.pad_start(4))).join(" ")
}

fn label(idle: Duration) -> Text {
  if idle < 1h { "{idle / 1m}m" } else { "{idle / 1h}h" }
}

fn sent_label(cohort: Cohort) -> Text { "{25 * cohort.quarter}-{25 * cohort.quarter + 24}%" }

fn attempts_label(cohort: Cohort) -> Text {
  if cohort.attempts == 3 { "3+" } else { "{cohort.attempts}" }
}
