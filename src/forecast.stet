// Estimates the chance that a sender will return, from how earlier absences went.
//
// It's a life table. Idle time is cut into bands, and each band has a return rate: of the senders
// who were still away as it began, the share who came back during it. A sender returns unless they
// stay away through every band that's left. One who is partway through a band counts in it as half
// of one who stayed away through it.

// Senders are compared with those who left at a similar point.
pub type Quarter = Int where 0 <= it <= 3   // How many whole quarters of the video they had sent.
pub type Attempts = Int where 1 <= it <= 3  // 3 stands for any more too.
pub data Cohort { quarter: Quarter, attempts: Attempts }

pub Cohort is Ordered

pub const cohorts: List<Cohort> =
  List.filled_by(12, i => Cohort { quarter: i / 3, attempts: i % 3 + 1 })

// Saved counts go by a band's position, so changing these needs a migration.
pub const band_count = 9
pub const band_ends: [Duration; band_count] = [15m, 1h, 3h, 6h, 12h, 24h, 48h, 96h, 168h]

// A rate that rests on a few absences mostly reflects luck. So each is mixed with this many
// imaginary absences: a cohort's with the rate of all senders, and theirs with a first guess.
const prior_weight = 5.0
const first_guess = 0.1

fn band_of(idle: Duration) -> Size { band_ends.find_where(end => idle < end) else band_count - 1 }

pub fn band_start(band: Size) -> Duration {
  if band == 0 { 0s } else { band_ends[band - 1] }
}

// How a cohort's absences have ended.
pub data Endings { returns: [Size; band_count] = [0; band_count], never_returned: Size = 0 }

pub fn Endings.add_return(edit self, idle: Duration) { @returns[band_of(idle)] += 1 }

// All that's known of a cohort. `still_away` counts the senders who are away now and have outlasted
// each band, and `partway` those who are in it. Without them a young server would know only of
// those who came back.
pub data Evidence {
  endings: Endings,
  still_away: [Size; band_count] = [0; band_count],
  partway: [Size; band_count] = [0; band_count],
}

// The absences that have reached a band, counted in halves.
fn Evidence.observed_halves(self, band: Size) -> Int {
  whole = @endings.returns[band..].sum() + @endings.never_returned + @still_away[band]
  2 * whole + @partway[band]
}

fn smoothed_rate(returns: Int, observed_halves: Int, prior: F64) -> F64 {
  (F64(returns) + prior * prior_weight) / (F64(observed_halves) / 2.0 + prior_weight)
}

type ByBand = [F64; band_count]

// What to expect of a cohort's senders once they've reached each band.
data Outlook { chances: ByBand, returns_per_hour: ByBand }

pub type Forecast { outlooks: Map<Cohort, Outlook> }

pub fn Forecast.new(evidence_for: fn(Cohort) -> Evidence) -> Forecast {
  evidence = cohorts.map(cohort => evidence_for(cohort))
  overall_rates = List.filled_by(
    band_count,
    band => smoothed_rate(
      evidence.sum(it => it.endings.returns[band]),
      evidence.sum(it => it.observed_halves(band)),
      first_guess,
    ),
  )

  var outlooks = Map<Cohort, Outlook>()
  for i, cohort in cohorts {
    rates = rates_by_band(evidence[i], overall_rates)
    outlooks[cohort] = Outlook {
      chances: chances_by_band(rates),
      returns_per_hour: returns_per_hour_by_band(rates),
    }
  }

  Forecast { outlooks }
}

fn rates_by_band(evidence: Evidence, overall_rates: [F64]) -> ByBand {
  var rates = [0.0; band_count]
  for band in 0..band_count {
    rates[band] = smoothed_rate(
      evidence.endings.returns[band],
      evidence.observed_halves(band),
      overall_rates[band],
    )
  }

  rates
}

fn chances_by_band(rates: ByBand) -> ByBand {
  var chances = [0.0; band_count], stays_away = 1.0
  for band in reverse 0..band_count {
    stays_away *= 1.0 - rates[band]
    chances[band] = 1.0 - stays_away
  }

  chances
}

fn returns_per_hour_by_band(rates: ByBand) -> ByBand {
  var figures = [0.0; band_count], lowest = F64.infinity()
  for band in 0..band_count {
    lowest = min(lowest, best_returns_per_hour(rates, band))
    figures[band] = lowest
  }

  figures
}

// For a sender at the start of that band, the highest chance per hour of waiting to any band's end.
fn best_returns_per_hour(rates: ByBand, first: Size) -> F64 {
  var best = 0.0, stays_away = 1.0
  for last in first..band_count {
    stays_away *= 1.0 - rates[last]
    hours = (band_ends[last] - band_start(first)).float_seconds() / 3_600.0
    best = max(best, (1.0 - stays_away) / hours)
  }

  best
}

// Within a cohort, this never rises with idle time.
pub fn Forecast.chance(self, cohort: Cohort, idle: Duration) -> F64 {
  figure_at(@outlook(cohort).chances, idle)
}

// Nor does this.
pub fn Forecast.returns_per_hour(self, cohort: Cohort, idle: Duration) -> F64 {
  figure_at(@outlook(cohort).returns_per_hour, idle)
}

fn Forecast.outlook(self, cohort: Cohort) -> read Outlook {
  @outlooks.get(cohort) else panic("`cohorts` lists every cohort")
}

fn figure_at(figures: ByBand, idle: Duration) -> F64 {
  if idle >= band_ends[band_count - 1] { return 0.0 }  // The upload is about to be forgotten.
  figures[band_of(idle)]
}
