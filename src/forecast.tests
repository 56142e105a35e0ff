import ./upload

const early = Cohort { quarter: 0, attempts: 1 }
const late = Cohort { quarter: 3, attempts: 1 }
const unseen = Cohort { quarter: 1, attempts: 2 }

// `returned` senders came back after two hours, and `lost` never did.
fn seen(returned: Size, lost: Size) -> Evidence {
  var endings = Endings { never_returned: lost }
  for _ in 0..returned { endings.add_return(2h) }
  Evidence { endings, still_away: [0; band_count] }
}

fn forecast_from(of_early: Evidence, of_late: Evidence) -> Forecast {
  Forecast(cohort => if cohort == early {
    of_early
  } else if cohort == late {
    of_late
  } else {
    seen(0, 0)
  })
}

fn is_near(chance: F64, expected: F64) -> Bool { (chance - expected).abs() < 0.01 }

expect [-1h, 0s, 899s, 15m, 167h, 168h, 9_000h].map(idle => band_of(idle)) == [0, 0, 0, 1, 8, 8, 8]
expect band_ends[band_count - 1] == upload.remembered_for

test "with no history, only idle time matters" {
  forecast = forecast_from(seen(0, 0), seen(0, 0))
  expect forecast.chance(early, 2h) == forecast.chance(late, 2h)
  expect is_near(forecast.chance(early, 2h), 1.0 - 0.9.powi(7))
  expect is_near(forecast.chance(early, 100h), 0.1)
}

test "with a long history, the chance is the share who returned after being idle that long" {
  forecast = forecast_from(seen(100, 900), seen(800, 200))
  expect is_near(forecast.chance(early, 20m), 0.1)
  expect is_near(forecast.chance(late, 20m), 0.8)
  expect is_near(forecast.chance(late, 3h), 0.0)
  expect is_near(forecast.chance(unseen, 20m), 0.45)
}

test "one return is not taken for a certainty" {
  forecast = forecast_from(seen(1, 0), seen(80, 20))
  expect forecast.chance(early, 20m) < 0.9
}

test "senders who are still away count against a cohort, in the bands that they've outlasted" {
  var waiting = seen(100, 0)
  for band in 0..band_count { waiting.still_away[band] = 900 }
  expect is_near(forecast_from(waiting, seen(0, 0)).chance(early, 20m), 0.1)
}

test "a chance is between 0 and 1, and never rises with idle time" (
  of_early: Evidence,
  of_late: Evidence,
) {
  forecast = forecast_from(of_early, of_late)
  for cohort in cohorts {
    var earlier = 1.0
    for band in 0..band_count {
      chance = forecast.chance(cohort, band_start(band))
      expect 0.0 <= chance <= earlier
      earlier = chance
    }
  }
}
