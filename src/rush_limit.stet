// How far quiet buses can change the count of rush trips served. One can free a rush bus from a
// quiet trip, and so move a whole row of matches. But the count stays within a limit that no quiet
// bus has any part in.
part proofs/rush_limit

import ./alignment { is_valid }
import ./route_day { RouteDay, RushPeriod }

// Any part of a day, or all of it. It includes both ends.
pub spec data Stretch { first: Int, last: Int }

// The stretch's rush trips that are served number at most the rush buses within their reach, and
// one more for each time that rush hour begins or ends there.
pub spec fn is_kept(day: RouteDay, matches: [Size?], stretch: Stretch) -> Bool {
  opaque
  served_rush_trips(day, matches, stretch).size
    <= rush_buses(day, stretch).size + beginnings(day, stretch).size + endings(day, stretch).size
}

spec fn served_rush_trips(day: RouteDay, matches: [Size?], stretch: Stretch) -> [Int] {
  range_list(0, matches.size).filter(trip => {
    is_served_rush_trip(day, matches, trip)
      and day.trips.get(trip) is some(scheduled)
      and stretch.first <= scheduled.at <= stretch.last
  })
}

spec fn is_served_rush_trip(day: RouteDay, matches: [Size?], trip: Int) -> Bool {
  matches.get(trip) is some(some(_))
    and day.trips.get(trip) is some(scheduled)
    and day.is_rush(scheduled.at)
}

spec fn rush_buses(day: RouteDay, stretch: Stretch) -> [Int] {
  range_list(0, day.runs.size).filter(run => {
    day.runs.get(run) is some(bus)
      and not bus.is_struck
      and day.is_rush(bus.at)
      and is_in_reach(day, stretch, bus.at)
  })
}

spec fn beginnings(day: RouteDay, stretch: Stretch) -> [RushPeriod] {
  day.rush_hours.filter(period => is_in_reach(day, stretch, period.from.second))
}

spec fn endings(day: RouteDay, stretch: Stretch) -> [RushPeriod] {
  day.rush_hours.filter(period => is_in_reach(day, stretch, period.until.second))
}

spec fn is_in_reach(day: RouteDay, stretch: Stretch, at: Int) -> Bool {
  stretch.first - day.terms.max_early_seconds <= at <= stretch.last + day.terms.max_late_seconds
}
