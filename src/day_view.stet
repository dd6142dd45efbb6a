// A day as callers see it. Closed days are saved in this form, so a new field needs a default.
import format
import json { Json }
import time { Date }
import ./priced_day { PricedDay, PricedTrip }
import ./pricing { Faults }
import ./service_day { ClockTime }

// A struck trip is one that an upheld challenge made missing.
pub type Status = served | missing | struck

pub data TripView {
  scheduled: ClockTime,
  is_rush: Bool,
  status: Status,
  record_id: Int?,
  delay_seconds: Int?,
  faults: format.Flat<Faults>,
  covered_meters: Int,
  earned_centavos: Int,
  deduction_centavos: Int,
  fine_centavos: Int,
  excuse_id: Int?,
  waived_centavos: Int,
}

pub data DayView { route: Text, day: Date, trips: List<TripView>, unmatched_record_ids: List<Int> }

pub DayView is Json { is_saved = true }

pub fn of(route: Str, day: PricedDay) -> DayView {
  var trips = day.trips.map(trip_view)
  trips.sort_by(trip => trip.scheduled.second)
  DayView { route, day: day.date, trips, unmatched_record_ids: day.unmatched_record_ids() }
}

fn trip_view(trip: PricedTrip) -> TripView {
  PricedTrip { scheduled, is_rush, outcome, record_id, delay_seconds } = trip
  TripView {
    scheduled: ClockTime { second: scheduled.at },
    is_rush,
    status: if scheduled.is_struck {
      :struck
    } else if record_id is none {
      :missing
    } else {
      :served
    },
    record_id,
    delay_seconds,
    faults: format.Flat(outcome.faults),
    covered_meters: outcome.covered_meters,
    earned_centavos: outcome.earned,
    deduction_centavos: outcome.deduction,
    fine_centavos: outcome.fine,
    excuse_id: scheduled.excuse_id,
    waived_centavos: outcome.waived,
  }
}
