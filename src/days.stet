// Loads an order's days, and shows how each trip was matched. Nothing of that is stored until
// its month is closed, so an open day always follows the records as they are.
import format
import json { AsText, Json }
import settings
import sql { Row }
import time { Date }
import server/db { Tx }
import server/http
import server/verbs { Verbs }
import ./access { Viewer }
import ./alignment
import ./bounds { Bounds }
import ./closed_days
import ./contracts { Contract }
import ./orders { Order }
import ./pricing { Faults, Outcome }
import ./route_day { RouteDay, Run, Trip }
import ./service_day { CityClock, ClockTime, Second }
import ./terms { Meters, Terms }

pub fn add_routes(edit router: http.Router<Text>) {
  router.query("GET /orders/:id/days/:day", show_day)
}

pub data LoadedDay {
  date: Date,
  route_day: RouteDay,
  record_ids: List<Int>,  // The id of each of the route day's runs.

  // The trips that a change of holidays took out of the timetable, but that are still fined for a
  // false record (NOTES.md). They're kept apart, so that they change no other trip's match or gap.
  dropped: RouteDay,
}

data Departure is Row { id: Int, day: Date, second: Second, meters: Meters }

// An upheld challenge has one of these for each record that it lists, or else one with no record.
data Strike is Row { day: Date, scheduled: ClockTime, record_id: Int? }

data Grant is Row { excuse_id: Int, granted: AsText<Bounds> }

// Returns the order's days from `first` to `last`, which have to be within its span.
pub fn load(edit tx: Tx, viewer: Viewer, order: Order, first: Date, last: Date) -> List<LoadedDay> {
  contract = tx.find<Contract>(access.contracts(viewer), order.contract_id)
    else panic("an order has a contract")

  // No two records tie in all of these, since a company has a vehicle on one trip at a time.
  departures = tx.all<Departure>("""
    select id, day, second, meters from {access.records(viewer)}
    where order_id = {order.id} and day between {first} and {last}
    order by second, departed_at, meters desc, vehicle collate "C"
    """)
  strikes = tx.all<Strike>("""
    select day, scheduled, false_record.record_id from {access.challenges(viewer)}
    left join {access.false_records(viewer)} on challenge_id = challenge.id
    where order_id = {order.id} and day between {first} and {last} and status = 'upheld'
    """)
  grants = tx.all<Grant>("""
    select id as excuse_id, granted from {access.excuses(viewer)}
    where order_id = {order.id} and first_day <= {last} and last_day >= {first} and granted is not null
    """)
  by_day = departures.group_by(departure => departure.day)
  first.through(last)
    .map(date => lay_out(order, contract.terms, date, by_day.get(date) else [], strikes, grants))
}

// `records` are the day's own, in order of departure. `strikes` and `grants` may be of any of the
// order's days.
fn lay_out(
  order: Order,
  contract: Terms,
  date: Date,
  records: [Departure],
  strikes: [Strike],
  grants: [Grant],
) -> LoadedDay {
  spec day = result.route_day
  spec ordered = order.timetables.value.on(date)
  claim result.date == date
    and day.terms == contract
    and day.route_meters == order.route_meters
    and day.rush_hours == ordered.rush_hours
  claim is_permutation(day.trips.map(trip => trip.at), ordered.departures.map(at => at.second))
  claim every trip in day.trips {
    trip.is_struck
      == any strike in strikes { strike.day == date and strike.scheduled.second == trip.at }
  }

  // A trip is excused if a grant covers it, unless an upheld challenge to it lists a false record.
  claim every trip in day.trips {
    (trip.excuse_id is not none)
      == ((any grant in grants { bounds.is_within(grant.granted.value, date, trip.at) })
        and not has_false_record(strikes, date, trip.at))
  }

  claim every trip in day.trips {
    if trip.excuse_id is some(id) {
      any grant in grants {
        grant.excuse_id == id and bounds.is_within(grant.granted.value, date, trip.at)
      }
    }
  }

  // Of the grants that cover a trip, it shows the lowest id.
  claim every trip in day.trips {
    every grant in grants {
      if trip.excuse_id is some(id) and bounds.is_within(grant.granted.value, date, trip.at) {
        id <= grant.excuse_id
      }
    }
  }

  // No change of holidays lets off a false record, and no other trip outside the timetable is owed.
  claim every at: Second {
    (any trip in result.dropped.trips { trip.at == at })
      == (has_false_record(strikes, date, at)
        and not any due in ordered.departures { due.second == at })
  }

  claim every trip in result.dropped.trips { trip.is_struck and trip.excuse_id is none }
  claim result.dropped.terms == contract
    and result.dropped.route_meters == order.route_meters
    and result.dropped.rush_hours == ordered.rush_hours

  claim day.runs.size == records.size and result.record_ids.size == records.size
  claim every i, record in records {
    result.record_ids[i] == record.id
      and day.runs[i].at == record.second
      and day.runs[i].meters == record.meters
      and day.runs[i].is_struck == any strike in strikes { strike.record_id == record.id }
  }

  struck_trips = Set.of(strikes.map(strike => (strike.day, strike.scheduled.second)))
  struck_records = Set.of(strikes.filter_map(strike => strike.record_id))
  falsified_trips = Set.of(
    strikes
      .filter(strike => strike.record_id is not none)
      .map(strike => (strike.day, strike.scheduled.second))
  )
  prove every at: Second {
    falsified_trips.has((date, at)) == has_false_record(strikes, date, at)
  }

  // After a change of holidays two grants may cover one trip, which then shows the lower id.
  own_grants =
    grants.filter(grant => grant.granted.value.has_day(date)).sorted_by(grant => grant.excuse_id)
  timetable = order.timetables.value.on(date)
  times = timetable.departures.map(at => at.second).sorted()
  route_day = RouteDay {
    terms: contract,
    route_meters: order.route_meters,
    rush_hours: timetable.rush_hours,
    trips: times.map(at => Trip {
      at,
      is_struck: struck_trips.has((date, at)),
      excuse_id: if falsified_trips.has((date, at)) {
        none
      } else {
        own_grants.first_where(grant => grant.granted.value.covers(date, at))?.excuse_id
      },
    }),
    runs: records.map(record => Run {
      at: record.second,
      meters: record.meters,
      is_struck: struck_records.has(record.id),
    }),
  }

  prove route_day.trips.map(trip => trip.at) == times
  dropped = RouteDay { ..route_day, trips: dropped_trips(falsified_trips, date, times), runs: [] }
  LoadedDay { date, route_day, record_ids: records.map(record => record.id), dropped }
}

fn dropped_trips(falsified: Set<(Date, Second)>, date: Date, scheduled: [Second]) -> List<Trip> {
  claim every at: Second {
    (any trip in result { trip.at == at }) == (falsified.has((date, at)) and not scheduled.has(at))
  }

  claim every trip in result { trip.is_struck and trip.excuse_id is none }

  falsified.keys()
    .filter(((day, at)) => day == date and not scheduled.has(at))
    .map(((_, at)) => Trip { at, is_struck: true })
    .sorted_by(trip => trip.at)
}

spec fn has_false_record(strikes: [Strike], date: Date, at: Int) -> Bool {
  any strike in strikes {
    strike.day == date and strike.scheduled.second == at and strike.record_id is not none
  }
}

pub fn load_one(edit tx: Tx, viewer: Viewer, order: Order, date: Date) -> LoadedDay {
  order.refuse_day_outside(date)
  var days = load(edit tx, viewer, order, date, date)
  days.pop() else panic("one day was loaded")
}

// Gives `on_day` each order's days from `first` to `last`, with one order's in memory at a time.
pub fn load_each(
  edit tx: Tx,
  viewer: Viewer,
  first: Date,
  last: Date,
  on_day: fn(edit Tx, Order, LoadedDay),
) {
  in_force = tx.all<Order>("""
    select * from {access.orders(viewer)} where first_day <= {last} and last_day >= {first} order by id
    """)
  for order in in_force {
    (from, through) = (max(first, order.first_day), min(last, order.last_day))
    for day in load(edit tx, viewer, order, from, through) { on_day(edit tx, order, day) }
  }
}

// Until then, a bus could still come for the trip.
pub fn LoadedDay.is_due(self, trip: Trip) -> Bool {
  start = settings.Given<CityClock>.get().start_of(@date)
  Clock.now() > start + 1s * (trip.at + @route_day.terms.max_late_seconds)
}

// Returns the ids of the records that a ruling on this trip may call false.
pub fn LoadedDay.records_in_reach(self, scheduled: Second) -> Set<Int> {
  require @record_ids.size == @route_day.runs.size
  claim every id: Int {
    result.has(id) == any i, run in @route_day.runs {
      @record_ids[i] == id
        and run.at >= scheduled - @route_day.terms.max_early_seconds
        and run.at <= scheduled + @route_day.terms.max_late_seconds
    }
  }

  // No record that could be paid for the trip is beyond the auditor's reach.
  claim every index, trip in @route_day.trips {
    every run, id in @record_ids {
      if trip.at == scheduled and alignment.is_allowed(@route_day, index, run) { result.has(id) }
    }
  }

  contract = @route_day.terms
  var ids = Set<Int>()
  for index, run in @route_day.runs {
    if -contract.max_early_seconds <= run.at - scheduled <= contract.max_late_seconds {
      ids.add(@record_ids[index])
    }
  }

  ids
}

// ## Showing a day

// A struck trip is one that an upheld challenge made missing.
pub type Status = served | missing | struck

pub data TripView {
  scheduled: ClockTime,
  is_rush: Bool,
  status: Status,
  record_id: Int?,
  delay_seconds: Int?,
  faults: format.Flat<Faults>,
  covered_meters: Int,
  earned_centavos: Int,
  deduction_centavos: Int,
  fine_centavos: Int,
  excuse_id: Int?,
  waived_centavos: Int,
}

pub data DayView { route: Text, day: Date, trips: List<TripView>, unmatched_record_ids: List<Int> }

pub DayView is Json { is_saved = true }

fn show_day(viewer: Viewer, edit tx: Tx, id: Int, day: Date) -> DayView {
  order = orders.find(edit tx, viewer, id)
  if closed_days.find(edit tx, viewer, order, day) is some(saved) { return saved }
  loaded = load_one(edit tx, viewer, order, day)
  loaded.view(order.route, pricing.assess(loaded.route_day), trip => loaded.is_due(trip))
}

// A trip that has no bus is left out until it's due.
pub fn LoadedDay.view(self, route: Str, outcomes: [Outcome], is_due: fn(Trip) -> Bool) -> DayView {
  var trips = List<TripView>()
  for index, trip in @route_day.trips {
    outcome = outcomes[index]
    if outcome.run is not none or is_due(trip) { trips.push(@view_of(trip, outcome)) }
  }

  for index, outcome in pricing.assess(@dropped) {
    trips.push(@view_of(@dropped.trips[index], outcome))
  }

  trips.sort_by(trip => trip.scheduled.second)
  matched = Set.of(trips.filter_map(trip => trip.record_id))
  unmatched_record_ids = @record_ids.filter(record_id => not matched.has(record_id))
  DayView { route, day: @date, trips, unmatched_record_ids }
}

fn LoadedDay.view_of(self, trip: Trip, outcome: Outcome) -> TripView {
  TripView {
    scheduled: ClockTime { second: trip.at },
    is_rush: @route_day.is_rush(trip.at),
    status: if trip.is_struck { :struck } else if outcome.run is none { :missing } else { :served },
    record_id: outcome.run.map(run => @record_ids[run]),
    delay_seconds: outcome.run.map(run => @route_day.runs[run].at - trip.at),
    faults: format.Flat(outcome.faults),
    covered_meters: outcome.covered_meters,
    earned_centavos: outcome.earned,
    deduction_centavos: outcome.deduction,
    fine_centavos: outcome.fine,
    excuse_id: trip.excuse_id,
    waived_centavos: outcome.waived,
  }
}
