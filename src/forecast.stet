// Estimates the chance that a sender will return, from how earlier absences went.
//
// It's a life table. Idle time is cut into bands, and each band has a return rate: of the senders
// who were still away as it began, the share who came back during it. A sender returns unless they
// stay away through every band that's left.

// Senders are compared with those who left at a similar point.
pub type Quarter = Int where 0 <= it <= 3   // How many whole quarters of the video they had sent.
pub type Attempts = Int where 1 <= it <= 3  // 3 stands for any more too.
pub data Cohort { quarter: Quarter, attempts: Attempts }

pub Cohort is Ordered

pub const cohorts: List<Cohort> =
  List.filled_by(12, i => Cohort { quarter: i / 3, attempts: i % 3 + 1 })

// Saved counts go by a band's position, so changing these needs a migration.
pub const band_count = 9
pub const band_ends: [Duration; band_count] = [15m, 1h, 3h, 6h, 12h, 24h, 48h, 96h, 168h]

// A rate that rests on a few absences mostly reflects luck. So each is mixed with this many
// imaginary absences: a cohort's with the rate of all senders, and theirs with a first guess.
const prior_weight = 5.0
const first_guess = 0.1

fn band_of(idle: Duration) -> Size { band_ends.find_where(end => idle < end) else band_count - 1 }

pub fn band_start(band: Size) -> Duration {
  if band == 0 { 0s } else { band_ends[band - 1] }
}

// How a cohort's absences have ended.
pub data Endings { returns: [Size; band_count] = [0; band_count], never_returned: Size = 0 }

pub fn Endings.add_return(edit self, idle: Duration) { @returns[band_of(idle)] += 1 }

// All that's known of a cohort. `still_away` counts the senders who are away now and have outlasted
// each band. Without them a young server would know only of those who came back.
pub data Evidence { endings: Endings, still_away: [Size; band_count] }

// The absences that are known to have ended in a return during a band, or to have outlasted it.
fn Evidence.observed(self, band: Size) -> Int {
  @endings.returns[band..].sum() + @endings.never_returned + @still_away[band]
}

fn smoothed_rate(returns: Int, observed: Int, prior: F64) -> F64 {
  (F64(returns) + prior * prior_weight) / (F64(observed) + prior_weight)
}

// For each cohort, the chance of a return after reaching each band.
pub type Forecast { chances: Map<Cohort, [F64; band_count]> }

pub fn Forecast.new(evidence_for: fn(Cohort) -> Evidence) -> Forecast {
  evidence = cohorts.map(cohort => evidence_for(cohort))
  overall_rates = List.filled_by(
    band_count,
    band => smoothed_rate(
      evidence.sum(it => it.endings.returns[band]),
      evidence.sum(it => it.observed(band)),
      first_guess,
    ),
  )

  var chances = Map<Cohort, [F64; band_count]>()
  for i, cohort in cohorts {
    chances[cohort] = chances_by_band(evidence[i], overall_rates)
  }

  Forecast { chances }
}

fn chances_by_band(evidence: Evidence, overall_rates: [F64]) -> [F64; band_count] {
  var chances = [0.0; band_count], stays_away = 1.0
  for band in reverse 0..band_count {
    rate =
      smoothed_rate(evidence.endings.returns[band], evidence.observed(band), overall_rates[band])
    stays_away *= 1.0 - rate
    chances[band] = 1.0 - stays_away
  }

  chances
}

// Within a cohort, this never rises with idle time.
pub fn Forecast.chance(self, cohort: Cohort, idle: Duration) -> F64 {
  if idle >= band_ends[band_count - 1] { return 0.0 }  // The upload is about to be forgotten.
  chances = @chances.get(cohort) else panic("`cohorts` lists every cohort")
  chances[band_of(idle)]
}
