// What a contract pays for, and what it takes off.
import json { Json }
import sql { Row }

// These limits are far beyond any real contract, and keep a month's totals within an Int.
pub type Centavos = Int where 0 <= it <= 10_000_000
pub type Meters = Int where 1 <= it <= 1_000_000
pub type Percent = Int where 0 <= it <= 100
pub type Leeway = Int where 0 <= it <= 3600

pub data Terms {
  centavos_per_km: Centavos,

  // A bus is on time if it leaves no earlier and no later than this.
  on_time_early_seconds: Leeway,
  on_time_late_seconds: Leeway,

  // Beyond these it doesn't count for the trip at all.
  max_early_seconds: Leeway,
  max_late_seconds: Leeway,

  // Nor does a bus that covered less than this much of the route.
  min_distance_percent: Percent,

  // A bus is bunched if it follows the one before by less than this much of the scheduled gap.
  bunching_gap_percent: Percent,

  off_schedule_deduction_percent: Percent,
  bunched_deduction_percent: Percent,
  rush_fine_centavos: Centavos,
  quiet_fine_centavos: Centavos,
}
  where on_time_early_seconds <= max_early_seconds and on_time_late_seconds <= max_late_seconds,
    "an on-time limit can't be wider than its max"

pub Terms is Json
pub Terms is Row
