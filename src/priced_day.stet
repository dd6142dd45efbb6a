// What an order's day comes to: every trip that's owed, with its record and its amounts. Whatever
// shows a day, adds it up or asks which bus served a trip starts from this.
import time { Date }
import ./order_day { OrderDay }
import ./pricing { Outcome }
import ./route_day { Trip }
import ./service_day { Second }
import ./terms { Meters }

pub data PricedTrip {
  scheduled: Trip,
  is_rush: Bool,
  outcome: Outcome,

  // These are none unless a bus satisfied the trip.
  record_id: Int?,
  delay_seconds: Int?,
}

// Only `of` can make one, so its claims hold of every day that's shown or added up.
pub type PricedDay {
  pub readonly date: Date,
  pub readonly route_meters: Meters,
  pub readonly trips: List<PricedTrip>,
  record_ids: List<Int>,
}

pub fn of(day: OrderDay) -> PricedDay {
  spec assessed = pricing.assess(day.route_day)
  claim result.date == day.date and result.route_meters == day.route_day.route_meters

  // It has the timetable's trips, then the dropped ones, and no others.
  claim result.trips.size == assessed.size + day.dropped_trips.size
  claim every i, outcome in assessed {
    result.trips[i].scheduled == day.route_day.trips[i] and result.trips[i].outcome == outcome
  }

  claim every i, trip in day.dropped_trips {
    result.trips[assessed.size + i].scheduled == trip
      and result.trips[assessed.size + i].outcome == pricing.missed(day.route_day, trip)
  }

  claim every trip in result.trips {
    trip.record_id == if trip.outcome.run is some(run) { day.record_ids.get(run) } else { none }
  }

  outcomes = pricing.assess(day.route_day)
  timetabled =
    List.filled_by(outcomes.size, i => priced_trip(day, day.route_day.trips[i], outcomes[i]))
  dropped =
    day.dropped_trips.map(trip => priced_trip(day, trip, pricing.missed(day.route_day, trip)))
  PricedDay {
    date: day.date,
    route_meters: day.route_day.route_meters,
    trips: timetabled + dropped,
    record_ids: day.record_ids,
  }
}

fn priced_trip(day: OrderDay, scheduled: Trip, outcome: Outcome) -> PricedTrip {
  PricedTrip {
    scheduled,
    is_rush: day.route_day.is_rush(scheduled.at),
    outcome,
    record_id: outcome.run.map(run => day.record_ids[run]),
    delay_seconds: outcome.run.map(run => day.route_day.runs[run].at - scheduled.at),
  }
}

// Returns the id of the record that satisfied the trip at this time, if any did.
pub fn PricedDay.record_id_at(self, scheduled: Second) -> Int? {
  (try @trips.first_where(trip => trip.scheduled.at == scheduled)).record_id
}

pub fn PricedDay.trip_served_by(self, record_id: Int) -> Trip? {
  @trips.first_where(trip => trip.record_id == record_id)?.scheduled
}

pub fn PricedDay.paid_record_ids(self) -> List<Int> { @trips.filter_map(trip => trip.record_id) }

pub fn PricedDay.unmatched_record_ids(self) -> List<Int> {
  paid = Set.of(@paid_record_ids())
  @record_ids.filter(id => not paid.has(id))
}
