// The orders in which uploads can be trimmed. A policy says who is least promising, and no more.
import ./forecast { Cohort, Forecast }

pub type Policy =
  | odds  // A byte that's kept saves a resend only if its sender returns.
  | soon  // It also takes up room for as long as they're away.
  | idle  // The history may mislead.

// The lowest is trimmed first, and among equals the longest idle. Within a cohort, this never rises
// with idle time.
pub fn Policy.promise(self, forecast: Forecast, cohort: Cohort, idle: Duration) -> F64 {
  match self {
    :odds => forecast.chance(cohort, idle)
    :soon => forecast.returns_per_hour(cohort, idle)
    :idle => 0.0
  }
}
