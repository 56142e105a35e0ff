import ./upload

const early = Cohort { quarter: 0, attempts: 1 }
const late = Cohort { quarter: 3, attempts: 1 }
const unseen = Cohort { quarter: 1, attempts: 2 }

// `returned` senders came back after two hours, and `lost` never did.
fn seen(returned: Size, lost: Size) -> Evidence {
  var endings = Endings { never_returned: lost }
  for _ in 0..returned { endings.add_return(2h) }
  Evidence { endings }
}

fn forecast_from(of_early: Evidence, of_late: Evidence) -> Forecast {
  Forecast(cohort => if cohort == early {
    of_early
  } else if cohort == late {
    of_late
  } else {
    seen(0, 0)
  })
}

fn is_near(chance: F64, expected: F64) -> Bool { (chance - expected).abs() < 0.01 }

expect [-1h, 0s, 899s, 15m, 167h, 168h, 9_000h].map(idle => band_of(idle)) == [0, 0, 0, 1, 8, 8, 8]
expect band_ends[band_count - 1] == upload.remembered_for

test "with no history, only idle time matters" {
  forecast = forecast_from(seen(0, 0), seen(0, 0))
  expect forecast.chance(early, 2h) == forecast.chance(late, 2h)
  expect is_near(forecast.chance(early, 2h), 1.0 - 0.9.powi(7))
  expect is_near(forecast.chance(early, 100h), 0.1)
}

test "with a long history, the chance is the share who returned after being idle that long" {
  forecast = forecast_from(seen(100, 900), seen(800, 200))
  expect is_near(forecast.chance(early, 20m), 0.1)
  expect is_near(forecast.chance(late, 20m), 0.8)
  expect is_near(forecast.chance(late, 3h), 0.0)
  expect is_near(forecast.chance(unseen, 20m), 0.45)
}

test "one return is not taken for a certainty" {
  forecast = forecast_from(seen(1, 0), seen(80, 20))
  expect forecast.chance(early, 20m) < 0.9
}

test "senders who are still away count against a cohort, in the bands that they've outlasted" {
  var waiting = seen(100, 0)
  for band in 0..band_count { waiting.still_away[band] = 900 }
  expect is_near(forecast_from(waiting, seen(0, 0)).chance(early, 20m), 0.1)
}

test "and in the band that they're in, two count as one who has outlasted it" {
  var halfway = seen(100, 0), through = seen(100, 0)
  halfway.partway[2] = 900
  through.still_away[2] = 450
  for cohort in [early, unseen] {
    expect forecast_from(halfway, seen(8, 2)).outlook(cohort)
      == forecast_from(through, seen(8, 2)).outlook(cohort)
  }
}

test "a chance is between 0 and 1, and never rises with idle time" (
  of_early: Evidence,
  of_late: Evidence,
) {
  forecast = forecast_from(of_early, of_late)
  for cohort in cohorts {
    var earlier = 1.0
    for band in 0..band_count {
      chance = forecast.chance(cohort, band_start(band))
      expect 0.0 <= chance <= earlier
      earlier = chance
    }
  }
}

// ## Returns per hour

fn per_hour_in_first_bands(forecast: Forecast, cohort: Cohort) -> List<Text> {
  [0s, 15m, 1h].map(idle => forecast.returns_per_hour(cohort, idle).to_fixed(3))
}

test "with no history, the returns per hour are the first guess over the band's length" {
  forecast = forecast_from(seen(0, 0), seen(0, 0))
  expect per_hour_in_first_bands(forecast, early) == ["0.400", "0.133", "0.050"]
  expect forecast.returns_per_hour(early, 14m) == forecast.returns_per_hour(early, 0s)
  expect forecast.returns_per_hour(early, 168h - 1ms).to_fixed(5) == "0.00139"
  expect forecast.returns_per_hour(early, 168h) == 0.0
}

test "a later band's returns count toward an earlier band's figure, and never rise above it" {
  var prompt = seen(0, 0)
  for _ in 0..5 { prompt.endings.add_return(30m) }
  expect per_hour_in_first_bands(forecast_from(prompt, seen(0, 0)), early)
    == ["0.781", "0.781", "0.050"]

  rates = rates_by_band(prompt, [0.05, 0.55] + List.filled(7, 0.1))
  expect rates[..2].map(rate => rate.to_fixed(3)) == ["0.025", "0.775"]
  expect best_returns_per_hour(rates, 1).to_fixed(3) == "1.033"
}

test "the returns per hour are never negative, and never rise with idle time" (
  of_early: Evidence,
  of_late: Evidence,
) {
  forecast = forecast_from(of_early, of_late)
  for cohort in cohorts {
    var earlier = 4.0  // Everyone is back within the first quarter of an hour.
    for band in 0..band_count {
      figure = forecast.returns_per_hour(cohort, band_start(band))
      expect 0.0 <= figure <= earlier
      earlier = figure
    }
  }
}

// In `three_who_rank_differently`, one sender of each of two cohorts came straight back, and one
// never did. One of each of the three has just left.
test "the returns per hour can rank cohorts in another order than their chances" {
  in_quarter = [1, 2, 3].map(quarter => Cohort { quarter, attempts: 1 })
  forecast = Forecast(cohort => {
    var evidence = seen(0, if cohort == in_quarter[1] { 1 } else { 0 })
    if in_quarter[..2].has(cohort) { evidence.endings.add_return(0s) }
    if in_quarter.has(cohort) { evidence.partway[0] = 1 }
    evidence
  })

  expect in_quarter.map(it => forecast.chance(it, 0s).to_fixed(2)) == ["0.68", "0.61", "0.62"]
  expect in_quarter.map(it => forecast.returns_per_hour(it, 0s).to_fixed(2))
    == ["1.43", "1.24", "0.96"]
}
