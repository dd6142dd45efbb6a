// Adds up a month's days, into each company's payment and the service at each route and hour.
part proofs/ledger

import json { Json }
import sql { Row }
import ./priced_day { PricedDay, PricedTrip }
import ./pricing { Outcome }
import ./service_day

// How some scheduled trips were served. A trip can have more than one fault.
pub data Service is Json, Row {
  trips: Int = 0,
  missing: Int = 0,
  missing_excused: Int = 0,  // These are among the missing, since riders still waited.
  shortened: Int = 0,
  off_schedule: Int = 0,
  bunched: Int = 0,
  scheduled_meters: Int = 0,
  covered_meters: Int = 0,
}

fn Service.add(edit self, outcome: Outcome, route_meters: Int) {
  @trips += 1
  if outcome.run is none { @missing += 1 }
  if outcome.run is none and outcome.is_excused { @missing_excused += 1 }
  if outcome.faults.is_shortened { @shortened += 1 }
  if outcome.faults.is_off_schedule { @off_schedule += 1 }
  if outcome.faults.is_bunched { @bunched += 1 }
  @scheduled_meters += route_meters
  @covered_meters += outcome.covered_meters
}

// `after` is `before` with just these trips added.
spec fn adds_trips(
  before: Service,
  after: Service,
  outcomes: [Outcome],
  route_meters: Int,
) -> Bool {
  after.trips == before.trips + outcomes.size
    and after.missing == before.missing + outcomes.count(outcome => outcome.run is none)
    and after.missing_excused
      == before.missing_excused
        + outcomes.count(outcome => outcome.run is none and outcome.is_excused)
    and after.shortened == before.shortened + outcomes.count(outcome => outcome.faults.is_shortened)
    and after.off_schedule
      == before.off_schedule + outcomes.count(outcome => outcome.faults.is_off_schedule)
    and after.bunched == before.bunched + outcomes.count(outcome => outcome.faults.is_bunched)
    and after.scheduled_meters == before.scheduled_meters + outcomes.size * route_meters
    and after.covered_meters
      == before.covered_meters + outcomes.sum(outcome => outcome.covered_meters)
}

// ## Payments

data Account {
  service: Service = Service {},
  earned: Int = 0,
  deductions: Int = 0,
  fines: Int = 0,
  waived: Int = 0,
}

fn Account.add(edit self, outcomes: [Outcome], route_meters: Int) {
  claim @earned == old @earned + outcomes.sum(outcome => outcome.earned)
  claim @deductions == old @deductions + outcomes.sum(outcome => outcome.deduction)
  claim @fines == old @fines + outcomes.sum(outcome => outcome.fine)
  claim @waived == old @waived + outcomes.sum(outcome => outcome.waived)
  claim adds_trips(old @service, @service, outcomes, route_meters)

  for outcome in outcomes { @service.add(outcome, route_meters) }

  @earned += outcomes.sum(outcome => outcome.earned)
  @deductions += outcomes.sum(outcome => outcome.deduction)
  @fines += outcomes.sum(outcome => outcome.fine)
  @waived += outcomes.sum(outcome => outcome.waived)
}

pub data Payment is Json, Row {
  company_id: Int,
  service: Service,
  earned_centavos: Int,
  deductions_centavos: Int,
  fines_centavos: Int,
  waived_centavos: Int,  // What grants lifted, which is in neither of those two.
  payable_centavos: Int,
  uncollected_centavos: Int,  // The fines that there was no payment left to take from.
}

spec fn settles(payment: Payment, account: Account) -> Bool {
  payment.service == account.service
    and payment.earned_centavos == account.earned
    and payment.deductions_centavos == account.deductions
    and payment.fines_centavos == account.fines
    and payment.waived_centavos == account.waived
    and payment.payable_centavos - payment.uncollected_centavos
      == account.earned - account.deductions - account.fines
    and min(payment.payable_centavos, payment.uncollected_centavos) == 0
}

fn Account.payment(self, company_id: Int) -> Payment {
  claim result.company_id == company_id and settles(result, self)

  balance = @earned - @deductions - @fines
  Payment {
    company_id,
    service: @service,
    earned_centavos: @earned,
    deductions_centavos: @deductions,
    fines_centavos: @fines,
    waived_centavos: @waived,
    payable_centavos: max(balance, 0),
    uncollected_centavos: max(-balance, 0),
  }
}

// ## Routes and hours

// The trips that were scheduled to leave in one hour of the clock, on any day of the month.
pub data RouteHour is Json, Row { route: Text, hour: Int, company_id: Int, service: Service }

fn Service.lost_meters(self) -> i128 { i128(@scheduled_meters) - @covered_meters }

fn Service.irregular(self) -> i128 { i128(@off_schedule) + @bunched }

// The larger share of distance lost comes first, then the larger share of irregular buses, and then
// the busier hour. Shares are compared by cross-multiplying in 128 bits, so that nothing is rounded
// or overflows.
fn Service.is_worse_than(self, other: Service) -> Bool {
  claim result == ranks_above(self, other)

  (@lost_meters() * other.scheduled_meters, @irregular() * other.trips, @trips)
    > (other.lost_meters() * @scheduled_meters, other.irregular() * @trips, other.trips)
}

// ## The month

// A route, an hour of the clock and a company.
type HourKey = (Text, Int, Int)

pub type Ledger { accounts: Map<Int, Account> = Map(), hours: Map<HourKey, Service> = Map() }
  // So an hour's shares are never of nothing, and can be put in order.
  claim every _, service in @hours { has_trips(service) }

spec fn has_trips(service: Service) -> Bool { service.trips > 0 and service.scheduled_meters > 0 }

pub fn Ledger.new() -> Ledger {
  claim result.accounts.is_empty() and result.hours.is_empty()

  Ledger {}
}

pub fn Ledger.add_day(edit self, company_id: Int, route: Str, day: PricedDay) {
  // The company's totals grow by just what the day's trips come to.
  spec outcomes = day.trips.map(trip => trip.outcome)
  spec before = (old @accounts).get(company_id) else Account {}
  claim @accounts.get(company_id) is some(after)
    and after.earned == before.earned + outcomes.sum(outcome => outcome.earned)
    and after.deductions == before.deductions + outcomes.sum(outcome => outcome.deduction)
    and after.fines == before.fines + outcomes.sum(outcome => outcome.fine)
    and after.waived == before.waived + outcomes.sum(outcome => outcome.waived)
    and adds_trips(before.service, after.service, outcomes, day.route_meters)

  // One company's day never changes another's payment.
  claim every other: Int {
    if other != company_id { @accounts.get(other) == (old @accounts).get(other) }
  }

  // Each trip is counted under its route, its scheduled hour and its company, and nowhere else.
  claim every key: HourKey {
    adds_trips(
      (old @hours).get(key) else Service {},
      @hours.get(key) else Service {},
      trips_under(key, company_id, route, day.trips),
      day.route_meters,
    )
  }

  edit account = @accounts.get_or_insert(company_id, Account {})
  account.add(day.trips.map(trip => trip.outcome), day.route_meters)
  for index, trip in day.trips {
    invariant every _, service in @hours { has_trips(service) }
    invariant every key: HourKey {
      adds_trips(
        (old @hours).get(key) else Service {},
        @hours.get(key) else Service {},
        trips_under(key, company_id, route, day.trips[..index]),
        day.route_meters,
      )
    }

    hour: Int = service_day.clock_hour(trip.scheduled.at)
    edit service = @hours.get_or_insert((copy route, hour, company_id), Service {})
    service.add(trip.outcome, day.route_meters)
  }
}

spec fn trips_under(key: HourKey, company_id: Int, route: Str, trips: [PricedTrip]) -> [Outcome] {
  last = trips.last() else return []
  earlier = trips_under(key, company_id, route, trips[..trips.size - 1])
  since_midnight = (last.scheduled.at + 3 * 3600) % 86_400
  if key.0 == route and key.1 == since_midnight / 3600 and key.2 == company_id {
    earlier + [last.outcome]
  } else {
    earlier
  }
}

pub fn Ledger.payments(self) -> List<Payment> {
  // Each company is listed once, in order, with its own totals.
  claim every id, _ in @accounts {
    any payment in result { payment.company_id == id }
  }

  claim every i in 1..result.size { result[i - 1].company_id < result[i].company_id }
  claim every payment in result {
    @accounts.get(payment.company_id) is some(account) and settles(payment, account)
  }

  @accounts.map((id, account) => account.payment(id)).sorted_by(payment => payment.company_id)
}

// Returns each route and hour that had any fault, worst first.
pub fn Ledger.worst_served(self) -> List<RouteHour> {
  claim every key, service in @hours {
    if has_fault(service) {
      any row in result { key_of(row) == key }
    }
  }

  claim every row in result {
    @hours.get(key_of(row)) == row.service and has_fault(row.service)
  }

  claim result.all_distinct(row => key_of(row))
  claim is_worst_first(result)

  var rows = List<RouteHour>()
  for (route, hour, company_id), service in @hours {
    if service.lost_meters() > 0 or service.irregular() > 0 {
      rows.push(RouteHour { route, hour, company_id, service })
    }
  }

  rows.sort_by(row => (row.route[..], row.hour, row.company_id))
  sort_worst_first(edit rows)
  rows
}

fn sort_worst_first(edit rows: [RouteHour]) {
  proved require every row in rows { has_trips(row.service) }
  claim is_permutation(rows, old rows) and is_worst_first(rows)

  proof ranking_is_an_order(rows)
  prove every a in rows {
    every b in rows { a.service.is_worse_than(b.service) returns _ }
  }

  rows.sort_with((a, b) => a.service.is_worse_than(b.service))
  prove every row in rows { has_trips(row.service) }
  prove rows.sorted((a, b) => a.service.is_worse_than(b.service))
}

spec fn is_worst_first(rows: [RouteHour]) -> Bool {
  every later in 0..rows.size {
    every earlier in 0..later { not ranks_above(rows[later].service, rows[earlier].service) }
  }
}

spec fn key_of(row: RouteHour) -> HourKey { (row.route, row.hour, row.company_id) }

spec fn has_fault(service: Service) -> Bool {
  service.covered_meters < service.scheduled_meters or service.off_schedule + service.bunched > 0
}

spec fn ranks_above(a: Service, b: Service) -> Bool {
  more_covered = a.covered_meters * b.scheduled_meters - b.covered_meters * a.scheduled_meters
  if more_covered != 0 { return more_covered < 0 }
  more_irregular = (a.off_schedule + a.bunched) * b.trips - (b.off_schedule + b.bunched) * a.trips
  if more_irregular != 0 { return more_irregular > 0 }
  a.trips > b.trips
}
