// Route days for the tests of the rules.
import time { Date }
import ./order_day { OrderDay }
import ./route_day { RouteDay, Run, RushPeriod, Trip }
import ./service_day { ClockTime, Second }
import ./terms { Meters, Percent, Terms }

pub const usual_terms = Terms {
  centavos_per_km: 500,
  on_time_early_seconds: 60,
  on_time_late_seconds: 300,
  max_early_seconds: 300,
  max_late_seconds: 900,
  min_distance_percent: 20,
  bunching_gap_percent: 25,
  off_schedule_deduction_percent: 10,
  bunched_deduction_percent: 30,
  rush_fine_centavos: 2000,
  quiet_fine_centavos: 500,
}

pub fn at(clock: Str) -> Second { (ClockTime.read(clock) else panic("that's a time")).second }

pub fn bus(clock: Str, meters: Meters = 10_000) -> Run { Run { at: at(clock), meters } }

pub fn buses(clocks: Str) -> List<Run> { clocks.words().map(clock => bus(clock)) }

fn period(from: Str, until: Str) -> RushPeriod {
  RushPeriod { from: ClockTime { second: at(from) }, until: ClockTime { second: at(until) } }
}

// A route of 10 km, whose rush hour is from 07:00 to 09:00.
pub fn day_of(timetable: Str, runs: [Run]) -> RouteDay {
  RouteDay {
    terms: usual_terms,
    route_meters: 10_000,
    rush_hours: [period("07:00", "09:00")],
    trips: timetable.words().map(clock => Trip { at: at(clock) }),
    runs: copy runs,
  }
}

// It's 2026-12-01, and the records' ids count from 1.
pub fn order_day_of(take day: RouteDay) -> OrderDay {
  OrderDay {
    date: Date { year: 2026, month: 12, day: 1 },
    record_ids: List.filled_by(day.runs.size, index => Int(index) + 1),
    route_day: day,
    dropped_trips: [],
  }
}

// ## Generated days
// The times are a few minutes on each side of 09:00, so that they often tie.

pub type RushHours = ending | starting | brief | with_a_break | overlapping

fn RushHours.periods(self) -> List<RushPeriod> {
  match self {
    :ending => [period("07:00", "09:00")]
    :starting => [period("09:00", "11:00")]
    :brief => [period("08:56", "09:03")]
    :with_a_break => [period("09:02", "11:00"), period("07:00", "08:57")]
    :overlapping => [period("08:52", "09:01"), period("08:58", "09:07")]
  }
}

type Step = Int where 0 <= it <= 11
type Length = tiny | half | whole | detour

pub data SmallDay {
  trips: List<(Step, Step)>,
  runs: List<(Step, Length, Step)>,
  early: (Step, Step),
  late: (Step, Step),
  min_distance_percent: Percent,
}

// The limits are whole minutes, so that buses often leave right on them.
pub fn SmallDay.terms(self) -> Terms {
  Terms {
    ..usual_terms,
    on_time_early_seconds: @early.0 * 60,
    max_early_seconds: (@early.0 + @early.1) * 60,
    on_time_late_seconds: @late.0 * 60,
    max_late_seconds: (@late.0 + @late.1) * 60,
    min_distance_percent: @min_distance_percent,
  }
}

pub fn SmallDay.built(self, rush_hours: RushHours, contract: Terms) -> RouteDay {
  var trips = @trips.first_items(5)
    .map(((step, luck)) => Trip { at: at("08:48") + step * 120, is_struck: luck == 7 })
    .sorted_by(trip => trip.at)
  trips.dedup_by(trip => trip.at)
  runs = @runs.first_items(6).map(((step, length, luck)) => Run {
    at: at("08:49") + step * 120 + luck % 2 * 60,
    meters: match length {
      :tiny => 1999
      :half => 5000
      :whole => 10_000
      :detour => 12_000
    },
    is_struck: luck == 7,
  })

  RouteDay {
    terms: contract,
    route_meters: 10_000,
    rush_hours: rush_hours.periods(),
    trips,
    runs: runs.sorted_by(run => run.at),
  }
}
