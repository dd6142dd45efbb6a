// A day as callers see it. Closed days are saved in this form, so a new field needs a default.
import format
import json { Json }
import time { Date }
import ./order_day { OrderDay }
import ./pricing { Faults, Outcome }
import ./route_day { Trip }
import ./service_day { ClockTime }

// A struck trip is one that an upheld challenge made missing.
pub type Status = served | missing | struck

pub data TripView {
  scheduled: ClockTime,
  is_rush: Bool,
  status: Status,
  record_id: Int?,
  delay_seconds: Int?,
  faults: format.Flat<Faults>,
  covered_meters: Int,
  earned_centavos: Int,
  deduction_centavos: Int,
  fine_centavos: Int,
  excuse_id: Int?,
  waived_centavos: Int,
}

pub data DayView { route: Text, day: Date, trips: List<TripView>, unmatched_record_ids: List<Int> }

pub DayView is Json { is_saved = true }

// A trip that has no bus is left out until it's due.
pub fn of(day: OrderDay, route: Str, outcomes: [Outcome], is_due: fn(Trip) -> Bool) -> DayView {
  var trips = List<TripView>()
  for index, trip in day.route_day.trips {
    outcome = outcomes[index]
    if outcome.run is not none or is_due(trip) { trips.push(view_of(day, trip, outcome)) }
  }

  for index, outcome in pricing.assess(day.dropped) {
    trips.push(view_of(day, day.dropped.trips[index], outcome))
  }

  trips.sort_by(trip => trip.scheduled.second)
  matched = Set.of(trips.filter_map(trip => trip.record_id))
  unmatched_record_ids = day.record_ids.filter(record_id => not matched.has(record_id))
  DayView { route, day: day.date, trips, unmatched_record_ids }
}

fn view_of(day: OrderDay, trip: Trip, outcome: Outcome) -> TripView {
  TripView {
    scheduled: ClockTime { second: trip.at },
    is_rush: day.route_day.is_rush(trip.at),
    status: if trip.is_struck { :struck } else if outcome.run is none { :missing } else { :served },
    record_id: outcome.run.map(run => day.record_ids[run]),
    delay_seconds: outcome.run.map(run => day.route_day.runs[run].at - trip.at),
    faults: format.Flat(outcome.faults),
    covered_meters: outcome.covered_meters,
    earned_centavos: outcome.earned,
    deduction_centavos: outcome.deduction,
    fine_centavos: outcome.fine,
    excuse_id: trip.excuse_id,
    waived_centavos: outcome.waived,
  }
}
