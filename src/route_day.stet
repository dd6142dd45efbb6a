// All that decides what one route earns on one service day.
import json { Json }
import ./service_day { ClockTime, Second }
import ./terms { Meters, Terms }

// It includes `from`, and doesn't include `until`.
pub data RushPeriod { from: ClockTime, until: ClockTime }
  where from.second < until.second, "must end after it begins, and before 03:00"

pub RushPeriod is Json

// A scheduled trip. It's struck if a challenge to it was upheld. It has an excuse_id if it's
// excused.
pub data Trip { at: Second, is_struck: Bool = false, excuse_id: Int? = none }

// A trip that an operator says that it ran. It's struck if an upheld challenge lists its record.
pub data Run { at: Second, meters: Meters, is_struck: Bool = false }

// A timetable has one trip a minute at most.
pub const max_trips = 1440

pub data RouteDay {
  terms: Terms,
  route_meters: Meters,
  rush_hours: List<RushPeriod>,
  trips: List<Trip>,
  runs: List<Run>,
}
  where trips.size <= max_trips
    and (every i in 1..trips.size { trips[i - 1].at < trips[i].at })
    and (every i in 1..runs.size { runs[i - 1].at <= runs[i].at })

pub spec fn differ_only_in_excuses(first: RouteDay, second: RouteDay) -> Bool {
  first.terms == second.terms
    and first.route_meters == second.route_meters
    and first.rush_hours == second.rush_hours
    and first.runs == second.runs
    and first.trips.size == second.trips.size
    and every i, trip in first.trips {
      trip.at == second.trips[i].at and trip.is_struck == second.trips[i].is_struck
    }
}

// `without` is `day` less its run at position `short`, which is under the contract's minimum.
pub spec fn lacks_only_a_short_bus(without: RouteDay, day: RouteDay, short: Int) -> Bool {
  day.runs.get(short) is some(bus)
    and bus.meters * 100 < day.route_meters * day.terms.min_distance_percent
    and without.terms == day.terms
    and without.route_meters == day.route_meters
    and without.rush_hours == day.rush_hours
    and without.trips == day.trips
    and without.runs.size == day.runs.size - 1
    and every i, run in day.runs {
      i == short or without.runs[position_without(short, i)] == run
    }
}

pub spec fn position_without(removed: Int, position: Int) -> Int {
  if position <= removed { position } else { position - 1 }
}

pub fn RouteDay.is_rush(self, at: Second) -> Bool {
  claim result == any period in @rush_hours { period.from.second <= at < period.until.second }

  @rush_hours.any(period => at >= period.from.second and at < period.until.second)
}

pub fn RouteDay.is_on_time(self, trip: Trip, run: Run) -> Bool {
  -@terms.on_time_early_seconds <= run.at - trip.at <= @terms.on_time_late_seconds
}

// A detour or a longer route earns nothing more than what was ordered.
pub fn RouteDay.covered_meters(self, run: Run) -> Meters { min(run.meters, @route_meters) }
