// Route days for the tests of the rules.
import ./route_day { RouteDay, Run, RushPeriod, Trip }
import ./service_day { ClockTime, Second }
import ./terms { Meters, Terms }

pub const usual_terms = Terms {
  centavos_per_km: 500,
  on_time_early_seconds: 60,
  on_time_late_seconds: 300,
  max_early_seconds: 300,
  max_late_seconds: 900,
  min_distance_percent: 20,
  bunching_gap_percent: 25,
  off_schedule_deduction_percent: 10,
  bunched_deduction_percent: 30,
  rush_fine_centavos: 2000,
  quiet_fine_centavos: 500,
}

pub fn at(clock: Str) -> Second { (ClockTime.read(clock) else panic("that's a time")).second }

pub fn bus(clock: Str, meters: Meters = 10_000) -> Run { Run { at: at(clock), meters } }

pub fn buses(clocks: Str) -> List<Run> { clocks.words().map(clock => bus(clock)) }

// A route of 10 km, whose rush hour is from 07:00 to 09:00.
pub fn day_of(timetable: Str, runs: [Run]) -> RouteDay {
  RouteDay {
    terms: usual_terms,
    route_meters: 10_000,
    rush_hours: [
      RushPeriod {
        from: ClockTime { second: at("07:00") },
        until: ClockTime { second: at("09:00") },
      },
    ],
    trips: timetable.words().map(clock => Trip { at: at(clock) }),
    runs: copy runs,
  }
}
