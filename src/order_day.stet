// One service day of one order, laid out from its timetable, records, rulings and grants.
import json { AsText }
import settings
import sql { Row }
import time { Date }
import ./alignment
import ./bounds { Bounds }
import ./orders { Order }
import ./route_day { RouteDay, Run, Trip }
import ./service_day { CityClock, ClockTime, Second }
import ./terms { Meters, Terms }

pub data OrderDay {
  date: Date,
  route_day: RouteDay,
  record_ids: List<Int>,  // The id of each of the route day's runs.

  // The trips that a change of holidays took out of the timetable, but that are still fined for a
  // false record (NOTES.md). They're kept apart, so that they change no other trip's match or gap.
  dropped_trips: List<Trip>,
}

pub data Departure is Row { id: Int, day: Date, second: Second, meters: Meters }

// An upheld challenge has one of these for each record that it lists, or else one with no record.
pub data Strike is Row { day: Date, scheduled: ClockTime, record_id: Int? }

pub data Grant is Row { excuse_id: Int, granted: AsText<Bounds> }

// `records` are the day's own, in order of departure. `strikes` and `grants` may be of any of the
// order's days.
pub fn lay_out(
  order: Order,
  contract: Terms,
  date: Date,
  records: [Departure],
  strikes: [Strike],
  grants: [Grant],
) -> OrderDay {
  spec day = result.route_day
  spec ordered = order.timetables.value.on(date)
  claim result.date == date
    and day.terms == contract
    and day.route_meters == order.route_meters
    and day.rush_hours == ordered.rush_hours
  claim is_permutation(day.trips.map(trip => trip.at), ordered.departures.map(at => at.second))
  claim every trip in day.trips {
    trip.is_struck
      == any strike in strikes { strike.day == date and strike.scheduled.second == trip.at }
  }

  // A trip is excused if a grant covers it, unless an upheld challenge to it lists a false record.
  claim every trip in day.trips {
    (trip.excuse_id is not none)
      == ((any grant in grants { bounds.is_within(grant.granted.value, date, trip.at) })
        and not has_false_record(strikes, date, trip.at))
  }

  claim every trip in day.trips {
    if trip.excuse_id is some(id) {
      any grant in grants {
        grant.excuse_id == id and bounds.is_within(grant.granted.value, date, trip.at)
      }
    }
  }

  // Of the grants that cover a trip, it shows the lowest id.
  claim every trip in day.trips {
    every grant in grants {
      if trip.excuse_id is some(id) and bounds.is_within(grant.granted.value, date, trip.at) {
        id <= grant.excuse_id
      }
    }
  }

  // No change of holidays lets off a false record, and no other trip outside the timetable is owed.
  claim every at: Second {
    (any trip in result.dropped_trips { trip.at == at })
      == (has_false_record(strikes, date, at)
        and not any due in ordered.departures { due.second == at })
  }

  claim every trip in result.dropped_trips { trip.is_struck and trip.excuse_id is none }

  claim day.runs.size == records.size and result.record_ids.size == records.size
  claim every i, record in records {
    result.record_ids[i] == record.id
      and day.runs[i].at == record.second
      and day.runs[i].meters == record.meters
      and day.runs[i].is_struck == any strike in strikes { strike.record_id == record.id }
  }

  struck_trips = Set.of(strikes.map(strike => (strike.day, strike.scheduled.second)))
  struck_records = Set.of(strikes.filter_map(strike => strike.record_id))
  falsified_trips = Set.of(
    strikes
      .filter(strike => strike.record_id is not none)
      .map(strike => (strike.day, strike.scheduled.second))
  )
  prove every at: Second {
    falsified_trips.has((date, at)) == has_false_record(strikes, date, at)
  }

  // After a change of holidays two grants may cover one trip, which then shows the lower id.
  own_grants =
    grants.filter(grant => grant.granted.value.has_day(date)).sorted_by(grant => grant.excuse_id)
  timetable = order.timetables.value.on(date)
  times = timetable.departures.map(at => at.second).sorted()
  prove every at: Second {
    times.has(at) == any due in timetable.departures { due.second == at }
  }

  route_day = RouteDay {
    terms: contract,
    route_meters: order.route_meters,
    rush_hours: timetable.rush_hours,
    trips: times.map(at => Trip {
      at,
      is_struck: struck_trips.has((date, at)),
      excuse_id: if falsified_trips.has((date, at)) {
        none
      } else {
        own_grants.first_where(grant => grant.granted.value.covers(date, at))?.excuse_id
      },
    }),
    runs: records.map(record => Run {
      at: record.second,
      meters: record.meters,
      is_struck: struck_records.has(record.id),
    }),
  }

  prove route_day.trips.map(trip => trip.at) == times
  OrderDay {
    date,
    route_day,
    record_ids: records.map(record => record.id),
    dropped_trips: dropped_trips(falsified_trips, date, times),
  }
}

fn dropped_trips(falsified: Set<(Date, Second)>, date: Date, scheduled: [Second]) -> List<Trip> {
  claim every at: Second {
    (any trip in result { trip.at == at }) == (falsified.has((date, at)) and not scheduled.has(at))
  }

  claim every trip in result { trip.is_struck and trip.excuse_id is none }

  falsified.keys()
    .filter(((day, at)) => day == date and not scheduled.has(at))
    .map(((_, at)) => Trip { at, is_struck: true })
    .sorted_by(trip => trip.at)
}

spec fn has_false_record(strikes: [Strike], date: Date, at: Int) -> Bool {
  any strike in strikes {
    strike.day == date and strike.scheduled.second == at and strike.record_id is not none
  }
}

pub fn OrderDay.is_in_timetable(self, scheduled: Second) -> Bool {
  @route_day.trips.any(trip => trip.at == scheduled)
}

// Until then, a bus could still come for the trip.
pub fn OrderDay.is_due(self, scheduled: Second) -> Bool {
  start = settings.Given<CityClock>.get().start_of(@date)
  Clock.now() > start + 1s * (scheduled + @route_day.terms.max_late_seconds)
}

// Nobody waits for a dropped trip, whatever the time.
pub fn OrderDay.is_awaited(self, scheduled: Second) -> Bool {
  not @is_due(scheduled) and not @dropped_trips.any(trip => trip.at == scheduled)
}

// Returns the ids of the records that a ruling on this trip may call false.
pub fn OrderDay.records_in_reach(self, scheduled: Second) -> Set<Int> {
  require @record_ids.size == @route_day.runs.size
  claim every id: Int {
    result.has(id) == any i, run in @route_day.runs {
      @record_ids[i] == id
        and run.at >= scheduled - @route_day.terms.max_early_seconds
        and run.at <= scheduled + @route_day.terms.max_late_seconds
    }
  }

  // No record that could be paid for the trip is beyond the auditor's reach.
  claim every index, trip in @route_day.trips {
    every run, id in @record_ids {
      if trip.at == scheduled and alignment.is_allowed(@route_day, index, run) { result.has(id) }
    }
  }

  contract = @route_day.terms
  var ids = Set<Int>()
  for index, run in @route_day.runs {
    if -contract.max_early_seconds <= run.at - scheduled <= contract.max_late_seconds {
      ids.add(@record_ids[index])
    }
  }

  ids
}
